# What the scripts share. Each starts in an empty folder, with the built program in $PROGRAM.
set -u

header=mooring,x,y,depth,chain,chain_weight,rope,rope_weight,boat,length,beam,height,draft

# Prints a harbor of one mooring, which has no problem in a breeze at an ordinary tide.
small_harbor() { printf '%s\n' "$header" A1,0,0,4,30,8,6,0.03,Tern,9,3,1.5,1.4; }

# Runs the program in a breeze, at the tide in $tide.
tide=0
swing() { "$PROGRAM" --winds 10 --tides "$tide" "$@"; }

# Reports a case that went wrong, and carries on. A script that uses this ends with expect_no_failures.
failures=0
failed() {
  echo "$1"
  failures=$((failures + 1))
}

# The same, for a run that left its exit code in $code and its messages in the file err.
run_failed() { failed "$1: exit code $code: $(cat err)"; }

expect_no_failures() { test $failures = 0 || { echo "$failures ways went wrong"; exit 1; }; }

# Runs a command, saves what it prints in the files out and err, and checks its exit code.
expect_exit() {
  expected_code=$1
  shift
  code=0
  "$@" > out 2> err || code=$?
  if [ "$code" != "$expected_code" ]; then
    echo "$*: expected exit code $expected_code, but got $code: $(cat err)" >&2
    exit 1
  fi
}

expect_text() {
  grep -qF -- "$2" "$1" || { echo "expected '$2' in $1, but got: $(cat "$1")"; exit 1; }
}

# These come to 1,886 conditions.
many_winds=$(awk 'BEGIN { for (at = 0; at <= 45; at++) printf "%s%d", at ? "," : "", at }')
many_tides=$(awk 'BEGIN { for (at = 0; at <= 40; at++) printf "%s%.1f", at ? "," : "", at / 10 }')

# Takes a time limit in seconds, and then the program's arguments. Prints the report for all of those
# conditions, which has to have a problem.
plan_within() {
  seconds=$1
  shift
  expect_exit 1 timeout "$seconds" "$PROGRAM" --winds "$many_winds" --tides "$many_tides" "$@"
  cat out
}

# Prints a harbor whose moorings are scattered about a grid, the same one each time. Each argument is
# NAME=NUMBER or NAME=LOW:HIGH. `big_share` of the boats have a length in `big`, and the rest in `small`.
scattered_harbor() {
  echo "$header"
  awk '
    function within(range, ends) {
      split(range, ends, ":")
      seed = (seed * 16807) % 2147483647
      return ends[1] + (ends[2] - ends[1]) * seed / 2147483647
    }

    END {
      seed = 42
      for (at = 0; at < count; at++) {
        size = within("0:1") < big_share ? within(big) : within(small)
        printf "M%d,%.2f,", at, at % columns * spacing + within(scatter)
        printf "%.2f,", int(at / columns) * spacing + within(scatter)
        printf "%.2f,", within(depth)
        printf "%.2f,", within(chain)
        printf "%.1f,", within(chain_weight)
        printf "%.2f,0.05,", within(rope)
        printf "Boat %d,%.2f,%.2f,%.2f,%.2f\n", at, size, size / 3.2, size / 7, size / 7
      }
    }' "$@" /dev/null
}
