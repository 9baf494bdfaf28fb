#!/bin/sh
# Tests the output and exit codes of the built program, $PROGRAM. It runs in an empty folder.
set -e

# Runs a command, saves what it prints in the files out and err, and checks its exit code.
expect_exit() {
  expected_code=$1
  shift
  code=0
  "$@" > out 2> err || code=$?
  if [ "$code" != "$expected_code" ]; then
    echo "$*: expected exit code $expected_code, but got $code: $(cat err)"
    exit 1
  fi
}

expect_text() {
  grep -qF -- "$2" "$1" || { echo "expected '$2' in $1, but got: $(cat "$1")"; exit 1; }
}

printf '> psu UNLOCK open sesame\n< psu status=ok\n> psu READ\n< psu volts=1.0\n' > session
echo 'psu volts 0.1' > tolerances

sed 's/1.0/1.1/' session > fakes
expect_exit 0 "$PROGRAM" session tolerances --fakes fakes
expect_text out 'PASSED: 2 of 2 steps answered, 0 mismatches'

sed 's/1.0/1.11/' session > fakes
expect_exit 1 "$PROGRAM" session tolerances --fakes fakes
expect_text out 'step 2 (line 3), psu: volts: expected 1.0 within 0.1, saw 1.11'

sed 's/sesame/barley/' session > fakes
expect_exit 3 "$PROGRAM" session tolerances --fakes fakes
if grep -E 'sesame|barley' out err; then exit 1; fi

expect_exit 2 "$PROGRAM" missing tolerances --fakes fakes
expect_text err 'no such file or folder'

expect_exit 0 "$PROGRAM" --help
expect_text out usage
