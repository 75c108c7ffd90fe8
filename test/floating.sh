#!/bin/sh
# Plans 30,000 floating ropes in 1,886 conditions. In 7 m of water, each reaches an exact number of
# centimeters. Solving those by bisection would take over half a minute, in place of under a second.
set -e
set -u

awk '
  BEGIN {
    print "mooring,x,y,depth,chain,chain_weight,rope,rope_weight,boat,length,beam,height,draft"
    for (at = 0; at < 30000; at++) {
      printf "M%d,%d,%d,7,0,0,25,0,Tern,8,3,1.2,1\n", at, at % 174 * 60, int(at / 174) * 60
    }
  }' > harbor.csv

winds=$(awk 'BEGIN { for (at = 0; at <= 45; at++) printf "%s%d", at ? "," : "", at }')
tides=$(awk 'BEGIN { for (at = 0; at <= 40; at++) printf "%s%.1f", at ? "," : "", at / 10 }')
code=0
timeout 10 "$PROGRAM" harbor.csv --winds "$winds" --tides "$tides" --chains 4.5,7,14,20,40 \
  --whole-meters > report || code=$?
test "$code" = 1 || { echo "exit code $code"; exit 1; }
test "$(grep -c '^M[0-9]* *Tern  *22.00 m  *32.00 m$' report)" = 30000
