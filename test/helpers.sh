# What the scripts share. Each starts in an empty folder, with the built program in $PROGRAM.
set -u

header=mooring,x,y,depth,chain,chain_weight,rope,rope_weight,boat,length,beam,height,draft

# Prints a harbor of one mooring, which has no problem in a breeze at an ordinary tide.
small_harbor() { printf '%s\n' "$header" A1,0,0,4,30,8,6,0.03,Tern,9,3,1.5,1.4; }

# Runs the program in a breeze, at the tide in $tide.
tide=0
swing() { "$PROGRAM" --winds 10 --tides "$tide" "$@"; }

# Reports a case that went wrong, and carries on. A script that uses this ends with expect_no_failures.
failures=0
failed() {
  echo "$1"
  failures=$((failures + 1))
}

# The same, for a run that left its exit code in $code and its messages in the file err.
run_failed() { failed "$1: exit code $code: $(cat err)"; }

expect_no_failures() { test $failures = 0 || { echo "$failures ways went wrong"; exit 1; }; }

# Runs a command, saves what it prints in the files out and err, and checks its exit code.
expect_exit() {
  expected_code=$1
  shift
  code=0
  "$@" > out 2> err || code=$?
  if [ "$code" != "$expected_code" ]; then
    echo "$*: expected exit code $expected_code, but got $code: $(cat err)"
    exit 1
  fi
}

expect_text() {
  grep -qF -- "$2" "$1" || { echo "expected '$2' in $1, but got: $(cat "$1")"; exit 1; }
}
