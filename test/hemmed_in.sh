#!/bin/sh
# Plans 30,000 moorings in 1,886 conditions, a sixth of them lifted. Each dinghy's mooring would do
# for any of 10,000 yachts, if a refit next to it hadn't taken the room. Trying every one of those
# swaps would take about a minute.
set -e
. "$(dirname "$0")/helpers.sh"

awk -v header="$header" '
  BEGIN {
    print header
    yacht = "2,12,300,0,0,Yacht,25,4,1.5,1"
    for (at = 0; at < 5000; at++) {
      x = at % 70 * 400
      y = int(at / 70) * 400
      printf "A%d,%d,%d,%s\n", at, x, y, yacht
      printf "B%d,%d,%d,%s\n", at, x + 60, y, yacht
      printf "C%d,%d,%d,2,12,300,0,0,Dinghy,3,2,0.5,0.3\n", at, x, y + 200
      printf "D%d,%d,%d,2,3,4,0,0,Sloop,9,3,1.5,1\n", at, x + 55, y + 200
      printf "E%d,%d,%d,%s\n", at, x + 200, y, yacht
      printf "F%d,%d,%d,%s\n", at, x + 200, y + 200, yacht
    }
  }' > harbor.csv

plan_within 15 harbor.csv --chains 4.5,7,12,20,30 > report
grep -q '^These clear 0 of 5000 conflicts and 5000 of 5000 lifted anchors' report
