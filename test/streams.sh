#!/bin/sh
# A link to a register doesn't get it replaced, though a standard stream has it open for reading.
set -u

cat > harbor.csv <<END
mooring,x,y,depth,chain,chain_weight,rope,rope_weight,boat,length,beam,height,draft
A1,0,0,4,30,8,6,0.03,Tern,9,3,1.5,1.4
END
ln -s north.csv link

failures=0
for stream in 1 2; do
  cp harbor.csv north.csv
  eval "\"\$PROGRAM\" harbor.csv -w 10 -t 0 --svg link > out 2> err $stream< north.csv"
  code=$?
  test $code = 3 && cmp -s north.csv harbor.csv && continue
  echo "--svg link $stream< north.csv: exit code $code, and it holds $(head -c 7 north.csv)"
  failures=$((failures + 1))
done

test $failures = 0 || { echo "$failures ways went wrong"; exit 1; }
