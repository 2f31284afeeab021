#!/bin/sh
# Tests the output and exit codes of the built program, $PROGRAM. It runs in an empty folder.
set -eu

# Runs a command, saves what it prints in the files out and err, and checks its exit code.
expect_exit() {
  expected_code=$1
  shift
  code=0
  "$@" > out 2> err || code=$?
  if [ "$code" != "$expected_code" ]; then
    echo "$*: expected exit code $expected_code, but got $code: $(cat err)"
    exit 1
  fi
}

expect_text() {
  grep -qF -- "$2" "$1" || { echo "expected '$2' in $1, but got: $(cat "$1")"; exit 1; }
}

printf 'distance_m,level\n0,1\n0.25,1\n0.5,1\n' > run.csv
printf 'name,earlier_m,new_m\nbridge,0,0\n' > anchors.csv
expect_exit 0 "$PROGRAM" align run.csv run.csv anchors.csv
expect_text out '0.000 to 0.500 m: the signals are too flat to match'

printf 'switch,100,150\n' >> anchors.csv
expect_exit 1 "$PROGRAM" align run.csv run.csv anchors.csv
expect_text out 'bridge (0.000 m) and switch (100.000 m)'

expect_exit 2 "$PROGRAM" align missing run.csv anchors.csv
expect_text err 'no such file or folder'

expect_exit 0 "$PROGRAM" --help
expect_text out usage
