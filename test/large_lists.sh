#!/bin/sh
# Runs a show with the most rounds there can be, and a work for each, through each command.
set -eu

"$PROGRAM" show init --wall north:60000x300 --painter Ann --rounds 1000 --gap 10 \
  --standard-canvas 50x40 --first-deadline 2999-05-01T18:00:00Z --turn-time 1h > /dev/null

# The first turn holds up the others until the list is complete.
"$PROGRAM" show canvas Ann 1 50x40 > /dev/null

# Every turn has to skip this work, whose wishes are all too narrow.
"$PROGRAM" show work Ann Skipped 50x40 $(seq -f 'north:0-%g' 40) > /dev/null

for number in $(seq 1000); do
  "$PROGRAM" show work Ann "Study: $number" 50x40 north:0-50 --or-nearest > /dev/null
done
"$PROGRAM" show work Ann 'study: 1000' 50x40 $(seq -f 'north:0-%g' 10000) > /dev/null
test "$("$PROGRAM" show status | grep -c 'waiting for an earlier turn')" = 999
refusal=$("$PROGRAM" show canvas Ann 1000 50x40 2>&1) || test $? = 1
echo "$refusal" | grep -qF 'Ann, round 1000: this turn uses the list'

"$PROGRAM" show wish Ann 1 north > /dev/null
"$PROGRAM" show works Ann | grep -qFx 'Study: 999, 50x40: hangs at north:59940-59990 in round 1000'
test "$("$PROGRAM" show withdraw Ann 'Study: 1000' | wc -l)" = 1000
test "$("$PROGRAM" show watch | grep -c '(near wish 1): Study: ')" = 999
test "$("$PROGRAM" show plan | grep -c ': Study: ')" = 999
