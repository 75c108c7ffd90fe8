#!/bin/sh
# Plans a coast's whole register, 30,000 moorings in 1,886 conditions. The sums are those of what
# the program wrote when it still solved every mooring in every condition (commit c073ccc), with
# the least length for a cut and the count of missing marks added to it.
set -e
. "$(dirname "$0")/helpers.sh"

scattered_harbor count=30000 columns=174 spacing=70 scatter=0:20 depth=2:7 chain=16:26 \
  chain_weight=8:35 rope=2:8 small=5:11 big=12:18 big_share=0.142857 > coast.csv
plan_within 30 coast.csv --chart --svg coast.svg > report

expect_sum() {
  test "$(cksum < "$1")" = "$2" || { echo "$1 has changed: $(cksum < "$1")"; exit 1; }
}

expect_sum coast.csv '1772706829 2388582'
expect_sum report '410422683 4840441'
expect_sum coast.svg '3724064703 18890016'

# No label fits on so large a chart.
troubled=$(awk '/^Anchors lifted/, /^Suggestions/ { print $1; if ($2 == "/") print $3 }' report |
  grep '^M[0-9]' | sort -u | grep -c .)
grep -q "^No room to mark $troubled of $troubled moorings with" report

# With five weights of chain, the findings are the same, and the closing line counts what's cleared.
plan_within 30 coast.csv --chains 10,15,20,30,45 --chart > refitted

findings_in() {
  sed -E '/^Suggestions/,$d; s/  (Cleared by|#[0-9].*|blocked by .*|nothing found)$//' "$1"
}

test "$(findings_in refitted | cksum)" = "$(findings_in report | cksum)"
cleared=$(sed -n '/^Anchors lifted/,/^Conflicts/p' refitted | grep -c '  #[0-9]*$')
test "$cleared" -gt 3000
grep -q "^These clear [0-9]* of 23908 conflicts and $cleared of 4142 lifted anchors" refitted

# In whole meters, the same moorings get the same weights. Each chain is rounded up, or left as it was
# with a warning.
plan_within 30 coast.csv --chains 10,15,20,30,45 --whole-meters --chart > rounded
test "$(findings_in rounded | cksum)" = "$(findings_in report | cksum)"

refits_in() {
  refit='^#[0-9]+  On (M[0-9]+) .* new chain: (.*) m at (.*) kg.m.'
  warning=" Cut it to length: there's no room for (.*) m."
  sed -nE "s/$refit($warning)?\$/\1 \2 \3 \5/p" "$1"
}

refits_in refitted > chosen
refits_in rounded | paste chosen - | awk '
  $1 != $4 || $3 != $6 || ($5 != $2 && $5 != int($2 + 0.95)) { print "wrong refit: " $0; wrong++ }
  $7 != ($5 == int($5) ? "" : int($5) + 1 ".00") { print "wrong warning: " $0; wrong++ }
  $5 > $2 { longer++ }
  END { exit wrong || longer < 2000 }'
