#!/bin/sh
# Runs a show of 5,000 turns, far more than a cooperative has, through each command.
set -eu

"$PROGRAM" show init $(seq -f '--wall w%g:30000x300' 10) $(seq -f '--painter p%g' 250) \
  --rounds 20 --gap 10 --standard-canvas 50x40 --turn-time 0s \
  --first-deadline "$(date -u -d '+10 seconds' +%FT%TZ)" > /dev/null
refusal=$("$PROGRAM" show wish p1 1 $(seq -f 'w1:0-%g' 10000 -1 1) --final --canvas 40x40 2>&1) \
  || test $? = 1
echo "$refusal" | grep -qF "w1:0-39 can't hold a 40x40 canvas"
"$PROGRAM" show wish p1 1 w1 --final > /dev/null
"$PROGRAM" show canvas p1 20 40x40 > /dev/null
"$PROGRAM" show pass p2 20 > /dev/null
test "$("$PROGRAM" show watch | wc -l)" = 5000
test "$("$PROGRAM" show status | grep -c 'hangs at')" = 4999
test "$("$PROGRAM" show plan | grep -c '50x40')" = 4998
