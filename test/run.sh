#!/bin/sh
# Tries the built program, $PROGRAM, on real files. It runs in an empty folder.
set -eu

printf 'lot,stage,result\nB1,bale,\nY1,yarn,faulty\n' > lots.csv
printf 'from,to\nB1,Y1\n' > transfers.csv
"$PROGRAM" suspects lots.csv transfers.csv | grep -qF '1 common suspect.'

"$PROGRAM" draw lots.csv transfers.csv -o mill.svg
grep -qF 'B1 went into Y1' mill.svg

expect_exit() {
  expected=$1
  shift
  code=0
  "$@" || code=$?
  [ "$code" = "$expected" ] || { echo "$*: expected exit code $expected, but got $code"; exit 1; }
}

# A link is another way to name the records.
ln -s lots.csv link.svg
expect_exit 2 "$PROGRAM" draw lots.csv transfers.csv -o link.svg
grep -qF 'B1,bale' lots.csv
expect_exit 2 "$PROGRAM" draw link.svg transfers.csv -o lots.csv
grep -qF 'B1,bale' lots.csv

ln transfers.csv hard.svg
expect_exit 2 "$PROGRAM" draw lots.csv transfers.csv -o hard.svg
grep -qF 'B1,Y1' hard.svg

expect_exit 3 "$PROGRAM" draw lots.csv transfers.csv -o no/such/folder.svg
