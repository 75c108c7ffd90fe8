#!/bin/sh
# However the harbor file is read, and whatever name --svg has for it, it's never replaced. A
# file that has the same contents is refused too, but not as the harbor's own.
. "$(dirname "$0")/helpers.sh"

small_harbor > original
mkdir folder
ln -s harbor.csv soft
ln -s . here

for harbor in harbor.csv soft hard '- < harbor.csv' '- < soft' '- < hard' '/dev/stdin < harbor.csv'; do
  for svg in harbor.csv folder/../harbor.csv here/harbor.csv soft hard twin new; do
    rm -f harbor.csv hard twin new
    cp original harbor.csv
    cp original twin
    ln harbor.csv hard
    eval "swing --svg $svg $harbor" > out 2> err
    code=$?
    case $svg in
      new) test $code = 0 && grep -q '^<svg' new ;;
      twin) test $code = 2 && grep -q 'only replaces a drawing' err && cmp -s twin original ;;
      *) test $code = 2 && grep -q "the harbor's own file" err ;;
    esac && cmp -s harbor.csv original && cmp -s hard original || run_failed "--svg $svg $harbor"
  done
done

expect_no_failures
