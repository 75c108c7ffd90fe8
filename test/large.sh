#!/bin/sh
# Plans a harbor of 10,000 moorings, several times the size of any real one, in 99 conditions.
set -e
set -u

awk -v count="${MOORINGS:-10000}" '
  function between(low, high) {
    seed = (seed * 16807) % 2147483647
    return low + (high - low) * seed / 2147483647
  }

  BEGIN {
    seed = 42
    side = int(sqrt(count))
    print "mooring,x,y,depth,chain,chain_weight,rope,rope_weight,boat,length,beam,height,draft"
    for (at = 0; at < count; at++) {
      size = between(0, 1) < 0.15 ? between(13, 19) : between(5, 10)
      printf "M%d,%.2f,%.2f,%.2f,", at, at % side * 68 + between(0, 22),
        int(at / side) * 68 + between(0, 22), between(2, 6)
      printf "%.2f,%.1f,%.2f,0.05,", between(18, 24), between(14, 40), between(2, 6)
      printf "Boat %d,%.2f,%.2f,%.2f,%.2f\n", at, size, size / 3.2, size / 7, size / 7
    }
  }' > harbor.csv

code=0
timeout 60 "$PROGRAM" harbor.csv --winds 0,4,8,12,16,20,24,28,32,36,40 \
  --tides 0,0.4,0.8,1.2,1.6,2,2.4,2.8,3.2 --chart --svg harbor.svg > report || code=$?
test "$code" = 1

grep -q '^Swing circles: 10000$' report
grep -q '>Boat 9999</text>' harbor.svg
grep -q 'shorten the' report
grep -q 'Swap Boat' report

# Each pair is named once, whichever way around.
awk '$2 == "/" { print ($1 < $3 ? $1 " " $3 : $3 " " $1) }' report | sort > pairs
test -z "$(uniq -d pairs)"
grep -q "^Conflicts: $(grep -c . pairs)\$" report
grep -q "^These clear [0-9]* of $(grep -c . pairs) conflicts" report
