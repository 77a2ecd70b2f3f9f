#!/bin/sh
# Tests the built program, $PROGRAM, with real files, locks and time. It runs in an empty folder.
set -eu

# Runs the program, saves what it prints in the files out and err, and checks its exit code.
expect_exit() {
  expected_code=$1
  shift
  code=0
  "$PROGRAM" "$@" > out 2> err || code=$?
  if [ "$code" != "$expected_code" ]; then
    echo "$*: expected exit code $expected_code, but got $code: $(cat err)"
    exit 1
  fi
}

expect_text() {
  grep -qF -- "$2" "$1" || { echo "expected '$2' in $1, but got: $(cat "$1")"; exit 1; }
}

expect_mode() {
  mode=$(stat -c %a "$1")
  test "$mode" = "$2" || { echo "expected $1 to have mode $2, but it has $mode"; exit 1; }
}

umask 002
expect_exit 0 show init --wall north:400x250 --wall south:300x200 --painter Ann --painter Bob \
  --gap 10 --standard-canvas 50x40 --first-deadline 2999-05-01T18:00:00+02:00 --turn-time 24h

# Deadlines are shown in the reader's own time zone.
export TZ=JST-9
expect_exit 0 show status
expect_text out '2999-05-02 01:00:00 JST'
expect_exit 0 show extend Ann 1 2999-05-02T00:00:00Z
expect_text out 'Ann, round 1: deadline 2999-05-02 09:00:00 JST'

# An unknown time zone is found before the extension is saved.
(export TZ=No/Where; expect_exit 2 show extend Ann 1 2999-05-02T01:00:00Z)
expect_exit 0 show status
expect_text out '2999-05-02 09:00:00 JST'

expect_exit 3 . status
expect_text err 'has no show'

# A save keeps the file writable by the group, whatever the painter's umask is.
(umask 077; expect_exit 0 show canvas Ann 1 100x80)
expect_mode show/turns.json 664

# A shared folder's group may write the file, even if init is run with the usual umask.
mkdir -m 2775 shared
(umask 022; expect_exit 0 shared init --wall north:400x250 --painter Ann --gap 10 \
  --standard-canvas 50x40 --first-deadline 2999-05-01T18:00:00Z --turn-time 24h)
expect_mode shared/turns.json 664

# The first deadline is decades away, so only a change in the folder can wake the watcher.
timeout 60 "$PROGRAM" show watch > watched &
watcher=$!
expect_exit 0 show pass Bob 1
until grep -q passed watched; do kill -0 $watcher; sleep 0.1; done

# Of many answers for one turn, exactly one is accepted.
answerers=
for left in $(seq 0 10 290); do
  "$PROGRAM" show wish Ann 1 "north:$left-400" >> accepted 2>> refused &
  answerers="$answerers $!"
done
for answerer in $answerers; do wait "$answerer" || test $? = 1; done
test "$(wc -l < accepted)" = 1
test "$(grep -cF "$(cut -d ' ' -f 4- accepted)" refused)" = 29
wait $watcher
expect_text watched "$(cat accepted)"

# An answer that starts in time, but gets the lock after the deadline, is late.
deadline=$(($(date +%s) + 5))
expect_exit 0 late init --wall north:400x250 --painter Ann --gap 10 --standard-canvas 50x40 \
  --first-deadline "$(date -u -d "@$deadline" +%FT%TZ)" --turn-time 0s
flock late sh -c "touch locked; until [ \$(date +%s) -ge $deadline ]; do sleep 0.1; done" &
until [ -e locked ]; do sleep 0.1; done
expect_exit 1 late wish Ann 1 north:200-400 --canvas 90x60
expect_text err 'already used: hangs at north:0-50'
wait
