#!/bin/sh
# However the report is sent to a file, and whatever name --svg has for that file, either the run is
# refused and writes nothing, or the whole report is there.
. "$(dirname "$0")/helpers.sh"

small_harbor > harbor.csv

: > empty
echo '<svg></svg>' > old-drawing
ln -s . here
ln -s out soft
ln -s /dev/stdout stream

for run in '0 0' '33 1'; do
  tide=${run% *} usual_code=${run#* }
  swing harbor.csv --svg drawing > report
  for contents in empty old-drawing; do
    for redirection in '>' '>>'; do
      if [ $redirection = '>' ]; then kept=empty; else kept=$contents; fi
      for svg in out here/out "$PWD/out" hard /dev/stdout /dev/fd/1 /dev/fd/3 stream soft twin; do
        rm -f out hard twin
        cp $contents out
        cp $contents twin
        ln out hard
        eval "swing harbor.csv --svg \"\$svg\" $redirection out 3>&1 2> err"
        code=$?
        case $svg in
          /dev/stdout | /dev/fd/* | stream | soft)
            test $code = $usual_code && cat $kept drawing report | cmp -s - out ;;
          twin) test $code = $usual_code && cat $kept report | cmp -s - out && cmp -s twin drawing ;;
          *) test $code = 2 && grep -q 'the report is going to' err && cmp -s "$svg" $kept ;;
        esac && cmp -s out hard || run_failed "--svg $svg $redirection out, which held $contents"
      done
    done
  done

  swing harbor.csv --svg /dev/stdout | cat > out
  cat drawing report | cmp - out || failed "--svg /dev/stdout, down a pipe"

  # A device isn't replaced, so both may go to the same one.
  swing harbor.csv --svg /dev/null > /dev/null
  test $? = $usual_code || failed "/dev/null was refused"
done

expect_no_failures
