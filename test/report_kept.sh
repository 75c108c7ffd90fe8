#!/bin/sh
# However the report is sent to a file, and whatever name --svg has for that file, either the run is
# refused and writes nothing, or the whole report is there.
set -u

cat > harbor.csv <<END
mooring,x,y,depth,chain,chain_weight,rope,rope_weight,boat,length,beam,height,draft
A1,0,0,4,30,8,6,0.03,Tern,9,3,1.5,1.4
END
swing() { "$PROGRAM" harbor.csv --winds 10 --tides $tides "$@"; }

: > empty
echo '<svg></svg>' > old-drawing
ln -s . here
ln -s out soft
ln -s /dev/stdout stream

failures=0
for run in '0 0' '33 1'; do
  tides=${run% *} usual_code=${run#* }
  swing --svg drawing > report
  for contents in empty old-drawing; do
    for redirection in '>' '>>'; do
      if [ $redirection = '>' ]; then kept=empty; else kept=$contents; fi
      for svg in out here/out "$PWD/out" hard /dev/stdout /dev/fd/1 /dev/fd/3 stream soft twin; do
        rm -f out hard twin
        cp $contents out
        cp $contents twin
        ln out hard
        eval "swing --svg \"\$svg\" $redirection out 3>&1 2> err"
        code=$?
        case $svg in
          /dev/stdout | /dev/fd/* | stream | soft)
            test $code = $usual_code && cat $kept drawing report | cmp -s - out ;;
          twin) test $code = $usual_code && cat $kept report | cmp -s - out && cmp -s twin drawing ;;
          *) test $code = 2 && grep -q 'the report is going to' err && cmp -s "$svg" $kept ;;
        esac && cmp -s out hard && continue
        echo "--svg $svg $redirection out, which held $contents: exit code $code: $(cat err)"
        failures=$((failures + 1))
      done
    done
  done

  swing --svg /dev/stdout | cat > out
  cat drawing report | cmp - out || failures=$((failures + 1))

  # A device isn't replaced, so both may go to the same one.
  swing --svg /dev/null > /dev/null
  test $? = $usual_code || { echo "/dev/null was refused"; failures=$((failures + 1)); }
done

test $failures = 0 || { echo "$failures ways went wrong"; exit 1; }
