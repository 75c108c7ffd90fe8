#!/bin/sh
# However --svg comes to a file, it replaces it just if it's empty or a drawing. Pipes, devices and
# the standard streams aren't files to be replaced, so they always get the drawing.
. "$(dirname "$0")/helpers.sh"

small_harbor > harbor.csv
swing harbor.csv --svg drawing > report || exit 1

is_refused() { test $code = 2 && test ! -s out && grep -q 'only replaces a drawing' err; }

: > empty
echo '<svg></svg>' > old-drawing
echo 'Chain on A was renewed in May.' > note
ln -s target soft
ln -s soft softer.svg
ln -s . here

for contents in empty old-drawing note harbor.csv; do
  for svg in target here/target soft softer.svg hard; do
    rm -f target hard
    cp $contents target
    ln target hard
    cat harbor.csv | swing - --svg $svg > out 2> err
    code=$?
    case $contents in
      empty | old-drawing) test $code = 0 && cmp -s $svg drawing && cmp -s out report ;;
      *) is_refused && cmp -s $svg $contents && cmp -s target $contents ;;
    esac || run_failed "--svg $svg, which holds $contents"
  done
done

cp note target
swing harbor.csv --svg /dev/fd/3 > out 2> err 3<> target
code=$?
is_refused && cmp -s target note || run_failed "a note on another descriptor"

# As with tee, the file is only filled once the program has started.
rm target
{ sleep 1; tee target < harbor.csv; } | swing - --svg target > out 2> err
code=$?
is_refused && cmp -s target harbor.csv || run_failed "a harbor that's saved as it's piped"

mkfifo pipe
timeout 20 cat pipe > piped &
swing harbor.csv --svg pipe > out 2> err
code=$?
wait
test $code = 0 && cmp -s piped drawing && cmp -s out report || run_failed "a named pipe"

swing harbor.csv --svg /dev/null > out 2> err
code=$?
test $code = 0 && cmp -s out report || run_failed /dev/null

cp note out
swing harbor.csv --svg /dev/stdout >> out 2> err
code=$?
test $code = 0 && cat note drawing report | cmp -s - out || run_failed "/dev/stdout, added to a note"

cp note err
swing harbor.csv --svg /dev/stderr > out 2>> err
code=$?
test $code = 0 && cat note drawing | cmp -s - err || run_failed "/dev/stderr, added to a note"

# A link to a stream's file is taken for that stream, so it's added to, and not replaced.
cp note target
swing harbor.csv --svg soft > out 2>> target
code=$?
test $code = 0 && cat note drawing | cmp -s - target || run_failed "a link to standard error's file"

expect_no_failures
