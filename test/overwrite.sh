#!/bin/sh
# However the harbor file is read, and whatever name --svg has for it, it's never replaced. A
# file that has the same contents is refused too, but not as the harbor's own.
set -u

cat > original <<END
mooring,x,y,depth,chain,chain_weight,rope,rope_weight,boat,length,beam,height,draft
A1,0,0,4,30,8,6,0.03,Tern,9,3,1.5,1.4
END
mkdir folder
ln -s harbor.csv soft
ln -s . here

failures=0
for harbor in harbor.csv soft hard '- < harbor.csv' '- < soft' '- < hard' '/dev/stdin < harbor.csv'; do
  for svg in harbor.csv folder/../harbor.csv here/harbor.csv soft hard twin new; do
    rm -f harbor.csv hard twin new
    cp original harbor.csv
    cp original twin
    ln harbor.csv hard
    eval "\"\$PROGRAM\" --winds 10 --tides 0 --svg $svg $harbor" > out 2> err
    code=$?
    case $svg in
      new) test $code = 0 && grep -q '^<svg' new ;;
      twin) test $code = 2 && grep -q 'only replaces a drawing' err && cmp -s twin original ;;
      *) test $code = 2 && grep -q "the harbor's own file" err ;;
    esac && cmp -s harbor.csv original && cmp -s hard original && continue
    echo "--svg $svg $harbor: exit code $code: $(cat err)"
    failures=$((failures + 1))
  done
done

test $failures = 0 || { echo "$failures ways went wrong"; exit 1; }
