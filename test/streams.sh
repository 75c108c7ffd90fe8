#!/bin/sh
# However the standard streams have a register open, and whatever name --svg has for it, it's never
# replaced. It's left as it was, unless a stream that the shell opened for writing adds to it.
. "$(dirname "$0")/helpers.sh"

small_harbor > harbor.csv
swing harbor.csv --svg drawing > report || exit 1

cp harbor.csv north.csv
ln north.csv hard
ln -s north.csv link
ln -s link far
ln -s hard link-to-hard
ln -s . here

begins_with() { cat "$@" > wanted; head -c "$(($(wc -c < wanted)))" north.csv | cmp -s - wanted; }

is_right() {
  test north.csv -ef hard && begins_with harbor.csv || return 1
  case "$svg $output $error" in
    north.csv* | hard*) test $code = 2 ;;
    *' 1>>north.csv '*) test $code = 0 && cat harbor.csv drawing report | cmp -s - north.csv ;;
    *' 1>out 2>>north.csv') test $code = 0 && cat harbor.csv drawing | cmp -s - north.csv ;;
    *' 2>>north.csv') test $code = 3 && begins_with harbor.csv drawing ;;
    *'<north.csv'*) test $code = 3 && cmp -s north.csv harbor.csv ;;
    *) test $code = 2 && cmp -s north.csv harbor.csv ;;
  esac
}

for svg in north.csv hard link far link-to-hard here/link /dev/fd/3; do
  for output in '1>out' '1<north.csv' '1>>north.csv' '1>&-'; do
    for error in '2>err' '2<north.csv' '2>>north.csv' '2>&-'; do
      rm north.csv hard
      cp harbor.csv north.csv
      ln north.csv hard
      eval "swing harbor.csv --svg $svg $output $error 0<north.csv 3<north.csv"
      code=$?
      is_right ||
        failed "--svg $svg $output $error: exit code $code, and it holds $(head -c 7 north.csv)"
    done
  done
done

expect_no_failures
