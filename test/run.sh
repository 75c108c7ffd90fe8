#!/bin/sh
# Tests the output and exit codes of the built program, $PROGRAM. It runs in an empty folder.
set -e
. "$(dirname "$0")/helpers.sh"

small_harbor > harbor.csv
expect_exit 0 "$PROGRAM" harbor.csv --winds 10,30 --tides 0,3
expect_text out 'Lines too short at high tide: none'

expect_exit 0 "$PROGRAM" harbor.csv --winds 10 --tides 0 --chart --svg harbor.svg
expect_text out 'North is up'
expect_text harbor.svg '>Tern</text>'

# A drawing that goes through a link or down a pipe is the same one.
ln -s linked.svg link.svg
expect_exit 0 "$PROGRAM" harbor.csv --winds 10 --tides 0 --svg link.svg
test -L link.svg
cmp linked.svg harbor.svg
"$PROGRAM" harbor.csv --winds 10 --tides 0 --svg /dev/stdout | sed -n '1,/^<.svg>/p' | cmp - harbor.svg

expect_exit 1 "$PROGRAM" - --winds 10 --tides 0,33 < harbor.csv
expect_text out 'Lines too short at high tide: 1'

# The drawing isn't saved over a harbor that comes by standard input.
cp harbor.csv only-copy.csv
expect_exit 2 "$PROGRAM" - --winds 10 --tides 0 --svg only-copy.csv < only-copy.csv
cmp only-copy.csv harbor.csv

# Nor is it saved over the report, which is going to the file out.
expect_exit 2 "$PROGRAM" harbor.csv --winds 10 --tides 0 --svg out
expect_text err 'the file that the report is going to'
test ! -s out

expect_exit 2 "$PROGRAM" missing --winds 10 --tides 0
expect_text err 'no such file or folder'

expect_exit 0 "$PROGRAM" --help
expect_text out usage
