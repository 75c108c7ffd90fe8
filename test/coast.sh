#!/bin/sh
# Plans a coast's whole register, 30,000 moorings in 1,886 conditions. The sums are those of what
# the program wrote when it still solved every mooring in every condition (commit c073ccc), with
# the least length for a cut added to it.
set -e
set -u

awk '
  function between(low, high) {
    seed = (seed * 16807) % 2147483647
    return low + (high - low) * seed / 2147483647
  }

  BEGIN {
    seed = 42
    print "mooring,x,y,depth,chain,chain_weight,rope,rope_weight,boat,length,beam,height,draft"
    for (at = 0; at < 30000; at++) {
      size = between(0, 7) < 1 ? between(12, 18) : between(5, 11)
      x = at % 174 * 70 + between(0, 20)
      y = int(at / 174) * 70 + between(0, 20)
      depth = between(2, 7)
      chain = between(16, 26)
      weight = between(8, 35)
      printf "M%d,%.2f,%.2f,%.2f,%.2f,%.1f,%.2f,0.05,", at, x, y, depth, chain, weight, between(2, 8)
      printf "Boat %d,%.2f,%.2f,%.2f,%.2f\n", at, size, size / 3.2, size / 7, size / 7
    }
  }' > coast.csv

winds=$(awk 'BEGIN { for (at = 0; at <= 45; at++) printf "%s%d", at ? "," : "", at }')
tides=$(awk 'BEGIN { for (at = 0; at <= 40; at++) printf "%s%.1f", at ? "," : "", at / 10 }')
code=0
"$PROGRAM" coast.csv --winds "$winds" --tides "$tides" --chart --svg coast.svg > report || code=$?
test "$code" = 1

expect_sum() {
  test "$(cksum < "$1")" = "$2" || { echo "$1 has changed: $(cksum < "$1")"; exit 1; }
}

expect_sum coast.csv '1772706829 2388582'
grep -v '^No room to mark' report > without-note
expect_sum without-note '3406454994 4840361'
expect_sum coast.svg '3724064703 18890016'

# No label fits on so large a chart.
troubled=$(awk '/^Anchors lifted/, /^Suggestions/ { print $1; if ($2 == "/") print $3 }' report |
  grep '^M[0-9]' | sort -u | grep -c .)
grep -q "^No room to mark $troubled of $troubled moorings with" report

# With five weights of chain, the findings are the same, and the closing line counts what's cleared.
code=0
timeout 30 "$PROGRAM" coast.csv --winds "$winds" --tides "$tides" --chains 10,15,20,30,45 \
  --chart > refitted || code=$?
test "$code" = 1

findings_in() {
  sed -E '/^Suggestions/,$d; s/  (Cleared by|#[0-9].*|blocked by .*|nothing found)$//' "$1"
}

test "$(findings_in refitted | cksum)" = "$(findings_in report | cksum)"
cleared=$(sed -n '/^Anchors lifted/,/^Conflicts/p' refitted | grep -c '  #[0-9]*$')
test "$cleared" -gt 3000
grep -q "^These clear [0-9]* of 23908 conflicts and $cleared of 4142 lifted anchors" refitted

# In whole meters, the same moorings get the same weights. Each chain is rounded up, or left as it was
# with a warning.
code=0
timeout 30 "$PROGRAM" coast.csv --winds "$winds" --tides "$tides" --chains 10,15,20,30,45 \
  --whole-meters --chart > rounded || code=$?
test "$code" = 1
test "$(findings_in rounded | cksum)" = "$(findings_in report | cksum)"

refits_in() {
  refit='^#[0-9]+  On (M[0-9]+) .* new chain: (.*) m at (.*) kg.m.'
  warning=" Cut it to length: there's no room for (.*) m."
  sed -nE "s/$refit($warning)?\$/\1 \2 \3 \5/p" "$1"
}

refits_in refitted > chosen
refits_in rounded | paste chosen - | awk '
  $1 != $4 || $3 != $6 || ($5 != $2 && $5 != int($2 + 0.95)) { print "wrong refit: " $0; wrong++ }
  $7 != ($5 == int($5) ? "" : int($5) + 1 ".00") { print "wrong warning: " $0; wrong++ }
  $5 > $2 { longer++ }
  END { exit wrong || longer < 2000 }'
