#!/bin/sh
# Plans a harbor of 10,000 moorings, several times the size of any real one, in 99 conditions.
set -e
. "$(dirname "$0")/helpers.sh"

scattered_harbor count=10000 columns=100 spacing=68 scatter=0:22 depth=2:6 chain=18:24 \
  chain_weight=14:40 rope=2:6 small=5:10 big=13:19 big_share=0.15 > harbor.csv
expect_exit 1 timeout 60 "$PROGRAM" harbor.csv --winds 0,4,8,12,16,20,24,28,32,36,40 \
  --tides 0,0.4,0.8,1.2,1.6,2,2.4,2.8,3.2 --chart --svg harbor.svg
mv out report

grep -q '^Swing circles: 10000$' report
grep -q '>Boat 9999</text>' harbor.svg
grep -q 'shorten the' report
grep -q 'Swap Boat' report

# Each pair is named once, whichever way around.
awk '$2 == "/" { print ($1 < $3 ? $1 " " $3 : $3 " " $1) }' report | sort > pairs
test -z "$(uniq -d pairs)"
grep -q "^Conflicts: $(grep -c . pairs)\$" report
grep -q "^These clear [0-9]* of $(grep -c . pairs) conflicts" report
