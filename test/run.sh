#!/bin/sh
# Tries the built program, $PROGRAM, on real files. It runs in an empty folder.
set -eu

printf 'lot,stage,result\nB1,bale,\nY1,yarn,faulty\n' > lots.csv
printf 'from,to\nB1,Y1\n' > transfers.csv
"$PROGRAM" suspects lots.csv transfers.csv | grep -qF '1 common suspect.'
