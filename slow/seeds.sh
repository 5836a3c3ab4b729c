#!/bin/sh
# Usage: slow/seeds.sh [FIRST END]
#
# Runs the random tests' checks on each seed from FIRST up to END, for every kind of program, and
# names the seeds that fail. It takes about 35 minutes as it is, so `stet test` doesn't run it.
set -eu
cd "$(dirname "$0")/.."
first=${1:-0}
end=${2:-20000}
status=0

# Takes a file of tests, and the arguments for its check_program that come before the tally.
sweep() {
  echo "$2"
  result=$(stet eval "$1" --for 24h \
    "fn check(seed: Int) { var tally = Tally {}; check_program($2, edit tally) }" \
    "check(each($first..$end))") || status=1
  echo "$result"

  # Running out of time or of cases doesn't make eval fail.
  case $result in *"weren't tried"*) status=1 ;; esac
}

for has_parameters in false true; do
  sweep src/report.tests "every_statement.from_seed(seed, $has_parameters)"
  sweep src/cycles.tests "nested_locks.from_seed(seed, $has_parameters), few_threads"
done
sweep src/cycles.tests "gated_rings.from_seed(seed), many_threads"
sweep src/cycles.tests "staggered_rings.from_seed(seed), many_threads"
sweep src/cycles.tests "replaced_handles.from_seed(seed), few_threads"

# The same kinds again, with locks that are taken shared.
sweep src/report.tests "every_statement.from_seed(seed, seed % 2 == 1).with_readers(seed)"
sweep src/cycles.tests \
  "nested_locks.from_seed(seed, seed % 2 == 1).with_readers(seed), few_threads"
sweep src/cycles.tests "gated_rings.from_seed(seed).with_readers(seed), many_threads"
sweep src/cycles.tests "staggered_rings.from_seed(seed).with_readers(seed), many_threads"
sweep src/cycles.tests "readers_and_writers.from_seed(seed), many_threads"

# And again, with locks that are downgraded.
edits="with_readers(seed).with_downgrades(seed)"
sweep src/report.tests "every_statement.from_seed(seed, seed % 2 == 1).$edits"
sweep src/cycles.tests "nested_locks.from_seed(seed, seed % 2 == 1).$edits, few_threads"
sweep src/cycles.tests "gated_rings.from_seed(seed).$edits, many_threads"
sweep src/cycles.tests "staggered_rings.from_seed(seed).$edits, many_threads"
sweep src/cycles.tests "readers_and_writers.from_seed(seed).with_downgrades(seed), many_threads"
sweep src/cycles.tests "rings_across_downgrade.from_seed(seed), many_threads"
sweep src/cycles.tests "downgraded_gates.from_seed(seed), many_threads"
exit $status
