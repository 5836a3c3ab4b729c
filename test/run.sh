#!/bin/sh
# Tests the output and exit codes of the built program, $PROGRAM. It runs in an empty folder.
set -eu
. "$(dirname "$0")/helpers.sh"

echo 'shared x lock a fn main() { spawn f() f() } fn f() { with a { x += 1 } }' > safe.par
expect_exit 0 safe.par
expect_line out 'guarded by a'

echo 'shared x fn main() { spawn f() f() } fn f() { x += 1 }' > racy.par
expect_exit 1 - < racy.par
expect_line out 'race on x'

expect_exit 2 missing
expect_line err 'no such file or folder'

expect_exit 0 --help
expect_line out usage
