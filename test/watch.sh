#!/bin/sh
# Changes where a running watch's path leads, with real links, locks and pipes.
set -eu

# Starts a show in top/spring, with the link current, and passes the turn that watch prints first.
start_show() {
  rm -rf top old copy current out err code
  "$PROGRAM" top/spring init --wall north:400x250 --painter Ann --painter Bob --rounds 1000 \
    --gap 10 --standard-canvas 50x40 --first-deadline 2999-05-01T18:00:00Z --turn-time 24h \
    > /dev/null
  "$PROGRAM" top/spring pass Ann 1 > /dev/null
  ln -s top/spring current
}

start_watch() {
  (timeout 30 "$PROGRAM" "$1" watch > out 2> err || echo $? > code) &
  until [ -s out ]; do kill -0 $!; sleep 0.1; done
}

expect_stop() {
  timeout 5 sh -c 'until [ -s code ]; do sleep 0.1; done' || { echo "$1: watch went on"; exit 1; }
  if [ "$(cat code)" != 3 ] || ! grep -qF 'start it again' err; then
    echo "$1: watch ended with $(cat code): $(cat err)"
    exit 1
  fi
}

start_show
start_watch current
cp -R top/spring copy
ln -sfn copy current
"$PROGRAM" current pass Bob 1 > /dev/null
expect_stop 'a link to a copy'
test "$(cat out)" = 'Ann, round 1: passed'

start_show
start_watch top/spring
mv top old
cp -R old top
expect_stop 'a replaced folder above the show'
