# Helpers for the scripts that run $PROGRAM. A run is stopped after $SECONDS_ALLOWED, if that's set.

# Runs the tool, saves what it prints in the files out and err, and checks its exit code.
expect_exit() {
  expected_code=$1
  shift
  code=0
  timeout "${SECONDS_ALLOWED:-120}" "$PROGRAM" "$@" > out 2> err || code=$?
  if [ "$code" != "$expected_code" ]; then
    echo "$*: expected exit code $expected_code, but got $code: $(cat err)"
    exit 1
  fi
}

expect_line() {
  grep -qE -- "$2" "$1" || { echo "expected '$2' in $1, but got: $(tail -n 3 "$1")"; exit 1; }
}

expect_refusal() {
  expect_exit 4 "$@"
  expect_line err '`f[0-9]*` .* too many sets of locks'
  [ ! -s out ] || { echo "$*: something was printed before the refusal"; exit 1; }
}

# Writes a chain of $1 functions that each call the next with and without a lock, and then run $2.
chain() {
  awk -v n="$1" -v last="$2" 'BEGIN {
    print "shared x lock a, b, gate"
    for (i = 0; i < n; i++) {
      call = "f" i + 1 "()"
      print "lock m" i " fn f" i "() { if ? { with m" i " { " call " } } else { " call " } }"
    }
    print "fn f" n "() { " last " } fn main() { spawn f0(); f0() }"
  }' > sets.par
}
