#!/bin/sh
# Plans 30,000 floating ropes in 1,886 conditions. In 7 m of water, each reaches an exact number of
# centimeters. Solving those by bisection would take over half a minute, in place of under a second.
set -e
. "$(dirname "$0")/helpers.sh"

awk -v header="$header" '
  BEGIN {
    print header
    for (at = 0; at < 30000; at++) {
      printf "M%d,%d,%d,7,0,0,25,0,Tern,8,3,1.2,1\n", at, at % 174 * 60, int(at / 174) * 60
    }
  }' > harbor.csv

plan_within 10 harbor.csv --chains 4.5,7,14,20,40 --whole-meters > report
test "$(grep -c '^M[0-9]* *Tern  *22.00 m  *32.00 m$' report)" = 30000
