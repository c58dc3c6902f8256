#!/bin/sh
# Tests the output and exit codes of the built program, $PROGRAM. It runs in an empty folder.
set -eu

# Runs a command, saves what it prints in the files out and err, and checks its exit code.
expect_exit() {
  expected_code=$1
  shift
  code=0
  "$@" > out 2> err || code=$?
  if [ "$code" != "$expected_code" ]; then
    echo "$*: expected exit code $expected_code, but got $code: $(cat err)"
    exit 1
  fi
}

expect_text() {
  grep -qF -- "$2" "$1" || { echo "expected '$2' in $1, but got: $(cat "$1")"; exit 1; }
}

cat > run.csv <<'END'
vial,type,internal standard,caffeine area,caffeine known
Cal 1,calibrant,100,10,1
Cal 2,calibrant,100,100,10
QC 1,control,100,50,5
Tea,sample,200,50,
QC 2,control,100,55,5
END

expect_exit 0 "$PROGRAM" run.csv --tolerance 10
expect_text out 'control tolerance: 10%'
expect_text out '2.5  valid'

expect_exit 1 "$PROGRAM" - --tolerance 5 < run.csv
expect_text out 'invalid  control after it failed (QC 2, line 6)'

expect_exit 2 "$PROGRAM" missing --tolerance 10
expect_text err 'no such file or folder'

if [ -e /dev/full ]; then
  expect_exit 3 sh -c '"$PROGRAM" run.csv --tolerance 10 > /dev/full'
  expect_text err 'the output is incomplete'
fi

expect_exit 0 "$PROGRAM" --help
expect_text out usage
expect_text out 'exclusion reason'
