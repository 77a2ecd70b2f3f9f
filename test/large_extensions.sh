#!/bin/sh
# Extends every turn of a show with the most rounds there can be, from the last one back.
set -eu

"$PROGRAM" show init --wall north:60000x300 --painter Ann --rounds 1000 --gap 10 \
  --standard-canvas 50x40 --first-deadline 2999-05-01T18:00:00Z --turn-time 1h > /dev/null

export TZ=UTC0
refusal=$("$PROGRAM" show extend Ann 1 9999-12-31T23:59:59Z 2>&1) || test $? = 1
echo "$refusal" | grep -qF 'Ann, round 2 might have to wait'
for round in $(seq 1000 -1 1); do
  "$PROGRAM" show extend Ann "$round" 9999-12-31T23:59:59Z > /dev/null
done
test "$("$PROGRAM" show status | grep -c '9999-12-31 23:59:59 UTC  waiting')" = 1000
