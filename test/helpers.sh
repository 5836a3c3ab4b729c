# Helpers for the scripts that run $PROGRAM. A run is stopped after $SECONDS_ALLOWED, if that's set.

clean='0 races, 0 lock cycles, 0 lock misuses'

# Runs the tool, saves what it prints in the files out and err, and checks its exit code.
expect_exit() {
  expected_code=$1
  shift
  code=0
  timeout "${SECONDS_ALLOWED:-120}" "$PROGRAM" "$@" > out 2> err || code=$?
  if [ "$code" != "$expected_code" ]; then
    echo "$*: expected exit code $expected_code, but got $code: $(cat err)"
    exit 1
  fi
}

expect_line() {
  grep -qE -- "$2" "$1" || { echo "expected '$2' in $1, but got: $(tail -n 3 "$1")"; exit 1; }
}

# Checks the report's last line, and the exit code that goes with it.
expect_summary() {
  case $1 in "$clean") expected=0 ;; "$clean, "*) expected=4 ;; *) expected=1 ;; esac
  expect_exit $expected "$2"
  summary=$(tail -n 1 out)
  [ "$summary" = "$1" ] || { echo "$2: expected '$1', but got '$summary'"; exit 1; }
}

expect_refusal() {
  expect_exit 4 "$@"
  expect_line err '`f[0-9]*` .* too many sets of locks'
  [ ! -s out ] || { echo "$*: something was printed before the refusal"; exit 1; }
}

# Writes a chain of $1 functions that each call the next with and without a lock, and then run $2.
chain() {
  awk -v n="$1" -v last="$2" 'BEGIN {
    print "shared x lock a, b, gate"
    for (i = 0; i < n; i++) {
      call = "f" i + 1 "()"
      print "lock m" i " fn f" i "() { if ? { with m" i " { " call " } } else { " call " } }"
    }
    print "fn f" n "() { " last " } fn main() { spawn f0(); f0() }"
  }' > sets.par
}

# Writes 2^40 rings that each need more than the two threads that run at once, so the effort runs
# out with 121 waits undecided. Before those, main runs $1, which may use the declarations in $2.
ladder() {
  awk -v first="$1" -v declarations="$2" 'BEGIN { n = 40
    for (i = 0; i <= n; i++) print "lock m" i ", left" i ", right" i
    print "fn two(lock a, lock b, lock c) { with a { with b {} } with b { with c {} } } fn f() {"
    for (i = 0; i < n; i++) {
      print "two(m" i ", left" i ", m" i + 1 ") two(m" i ", right" i ", m" i + 1 ")"
    }
    print "with m" n " { with m0 {} } }"
    print declarations
    print "fn main() { " first " while ? { t = spawn f() f() join t } }"
  }' > ladder.par
}
