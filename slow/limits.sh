#!/bin/sh
# Checks that the programs of test/hard.sh each end within ten seconds. That depends on the machine
# and on how busy it is, so `stet test` allows them much longer.
set -eu
cd "$(dirname "$0")/.."
project=$PWD
folder=$(mktemp -d)
trap 'rm -r "$folder"' EXIT
stet build -o "$folder/racecheck"
cd "$folder"
PROGRAM=$folder/racecheck SECONDS_ALLOWED=10 "$project/test/hard.sh"
