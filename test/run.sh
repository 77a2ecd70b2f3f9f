#!/bin/sh
# Tests the built program, $PROGRAM, with real files, locks and time. It runs in an empty folder.
set -eu

# Runs the program, saves what it prints in the files out and err, and checks its exit code.
expect_exit() {
  expected_code=$1
  shift
  code=0
  "$PROGRAM" "$@" > out 2> err || code=$?
  if [ "$code" != "$expected_code" ]; then
    echo "$*: expected exit code $expected_code, but got $code: $(cat err)"
    exit 1
  fi
}

expect_text() {
  grep -qF -- "$2" "$1" || { echo "expected '$2' in $1, but got: $(cat "$1")"; exit 1; }
}

umask 002
expect_exit 0 show init --wall north:400x250 --wall south:300x200 --painter Ann --painter Bob \
  --gap 10 --standard-canvas 50x40 --first-deadline 2999-05-01T18:00:00+02:00 --turn-time 24h

# Deadlines are shown in the reader's own time zone.
export TZ=JST-9
expect_exit 0 show status
expect_text out '2999-05-02 01:00:00 JST'

expect_exit 3 . status
expect_text err 'has no show'
