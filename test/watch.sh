#!/bin/sh
# Changes where a running watch's path leads, with real links and pipes.
set -eu

# Starts a show in top/spring, with the link current, and passes the turn that watch prints first.
start_show() {
  rm -rf top old copy current out err code
  "$PROGRAM" top/spring init --wall north:400x250 --painter Ann --painter Bob --gap 10 \
    --standard-canvas 50x40 --first-deadline 2999-05-01T18:00:00Z --turn-time 24h > /dev/null
  "$PROGRAM" top/spring pass Ann 1 > /dev/null
  ln -s top/spring current
}

start_watch() {
  (timeout 30 "$PROGRAM" "$1" watch > out 2> err || echo $? > code) &
  until [ -s out ]; do kill -0 $!; sleep 0.1; done
}

expect_stop() {
  timeout 5 sh -c 'until [ -s code ]; do sleep 0.1; done' || { echo "$1: watch went on"; exit 1; }
  if [ "$(cat code)" != 3 ] || ! grep -qF 'start it again' err; then
    echo "$1: watch ended with $(cat code): $(cat err)"
    exit 1
  fi
}

start_show
start_watch current
cp -R top/spring copy
ln -sfn copy current
"$PROGRAM" current pass Bob 1 > /dev/null
expect_stop 'a link to a copy'
test "$(cat out)" = 'Ann, round 1: passed'

start_show
start_watch top/spring
mv top old
cp -R old top
expect_stop 'a replaced folder above the show'

# A removal takes the file first, and the watch may see that while the folder is still there.
start_show
start_watch top/spring
rm top/spring/turns.json
sleep 0.5
rm -r top/spring
expect_stop 'a removed folder'

start_show
start_watch top/spring
mv top/spring old
mv old top/spring
expect_stop 'a folder that was moved away and back'

# The 2,000 turns that come due together are more than a pipe holds, and nobody reads this one.
rm -rf top code
"$PROGRAM" top/spring init --wall north:200000x250 --painter Ann --painter Bob --rounds 1000 \
  --gap 10 --standard-canvas 50x40 --first-deadline "$(date -u -d '+4 seconds' +%FT%TZ)" \
  --turn-time 0s > /dev/null
mkfifo pipe
(timeout 30 "$PROGRAM" current watch > pipe 2> err || echo $? > code) &
exec 3< pipe
read -r first_line <&3
sleep 0.5
rm current
expect_stop 'a reader that has stopped'
