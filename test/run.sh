#!/bin/sh
# Tests the exit codes of the built program, $PROGRAM, and its files on a real disk.
set -eu

# Runs a command, saves what it prints in the files out and err, and checks its exit code.
expect_exit() {
  expected_code=$1
  shift
  code=0
  "$@" > out 2> err || code=$?
  if [ "$code" != "$expected_code" ]; then
    echo "$*: expected exit code $expected_code, but got $code: $(cat err)"
    exit 1
  fi
}

cat > ridge.json <<'END'
{"id": "ridge", "hiker": "Hana", "device": "sat-1", "checkpoints": ["2027-03-01T12:00:00Z"],
 "contacts": [{"name": "Ann", "address": "sms:1"}]}
END

expect_exit 0 "$PROGRAM" add ridge.json
test -f data/trips/ridge.json
ls -ld data/trips | grep -q '^drwx------'

expect_exit 0 "$PROGRAM" add ridge.json --data elsewhere
test -f elsewhere/trips/ridge.json

expect_exit 1 "$PROGRAM" add missing.json
expect_exit 2 "$PROGRAM" hike
expect_exit 0 "$PROGRAM" --help
