#!/bin/sh
# Tests the output and exit codes of the built program, $PROGRAM. It runs in an empty folder.
set -eu

# Runs a command, saves what it prints in the files out and err, and checks its exit code.
expect_exit() {
  expected_code=$1
  shift
  code=0
  "$@" > out 2> err || code=$?
  if [ "$code" != "$expected_code" ]; then
    echo "$*: expected exit code $expected_code, but got $code: $(cat err)"
    exit 1
  fi
}

expect_text() {
  grep -qF -- "$2" "$1" || { echo "expected '$2' in $1, but got: $(cat "$1")"; exit 1; }
}

printf 'climber,route,outcome\nAnn,Roof,success\n' > log.csv
printf 'grade,from\nV0,-1\nV1,0\n' > scale.csv

expect_exit 0 "$PROGRAM" log.csv --scale scale.csv
expect_text out 'The fit converged.'
expect_text out 'Ann      V1        1.32'

expect_exit 1 "$PROGRAM" log.csv --scale scale.csv --max-iterations 1
expect_text out 'did NOT converge'

# A report that's lost is an error, whether or not the fit converged.
with_full_disk() { "$@" > /dev/full; }
with_no_output() { "$@" >&-; }
for lose_output in with_full_disk with_no_output; do
  for iterations in 200 1; do
    expect_exit 3 $lose_output "$PROGRAM" log.csv --scale scale.csv --max-iterations $iterations
    expect_text err 'the report is incomplete'
  done
done

expect_exit 2 "$PROGRAM" missing --scale scale.csv
expect_text err 'no such file or folder'

expect_exit 2 "$PROGRAM" log.csv
expect_text err '--scale'

expect_exit 0 "$PROGRAM" --help
expect_text out usage
