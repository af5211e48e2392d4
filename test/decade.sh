#!/bin/sh
# Lists the suspects for ten years of a busy mill: 470,036 lots, of which 150,000 are marked. Waste
# from each blend's sliver goes into the next blend, so each yarn descends from all earlier bales.
set -eu

# This is processor time, so a busy machine doesn't matter. A run takes about 5 seconds.
ulimit -t 40

awk 'BEGIN {
  lots = "lots.csv"; transfers = "transfers.csv"; blends = 20000
  print "lot,stage,result" > lots
  print "from,to" > transfers
  for (n = 0; n < 36; n++) print "B" n ",bale," > lots
  for (blend = 0; blend < blends; blend++) {
    for (i = 36; i < 48; i++) print "B" (blend * 12 + i) ",bale," > lots
    print "M" blend ",blend," > lots
    for (i = 0; i < 48; i++) print "B" (blend * 12 + i) ",M" blend > transfers
    if (blend > 0) print "S" (blend * 3 - 3) ",M" blend > transfers
    for (i = 0; i < 3; i++) {
      print "S" (blend * 3 + i) ",sliver," > lots
      print "M" blend ",S" (blend * 3 + i) > transfers
    }
  }
  for (n = 0; n < blends * 7.5; n++) {
    print "Y" n ",yarn," (n == 75000 || n == 75023 ? "faulty" : "good") > lots
    for (i = 0; i < 3; i++) print "S" (int(n / 7.5) * 3 + i) ",Y" n > transfers
  }
}'

# The first faulty yarn comes from blend 10,000. So the suspects are the blends up to that one, their
# bales and their waste slivers, and the first bale went into every good yarn.
"$PROGRAM" suspects lots.csv transfers.csv > suspects.txt
grep -q '^140,050 common suspects' suspects.txt
grep -q '^B0 *bale *2 of 2 *149,998$' suspects.txt
