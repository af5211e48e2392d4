#!/bin/sh
# Lists the suspects for ten years of a busy mill: 470,036 lots, of which 150,000 are marked. Waste
# from each blend's sliver goes into the next blend, so each yarn descends from all earlier bales.
set -eu

# This is processor time, so a busy machine doesn't matter. The slower run takes about 12 seconds.
ulimit -t 60

# Two yarns have the result $1, and the rest have $2. The yarns are listed last, or if $3 is
# by_date, each after its blend.
list_suspects() {
  awk -v few="$1" -v most="$2" -v order="$3" '
    function add_yarns(end) {
      for (; yarn < end; yarn++) {
        print "Y" yarn ",yarn," (yarn == 75000 || yarn == 75023 ? few : most) > lots
        for (i = 0; i < 3; i++) print "S" (int(yarn / 7.5) * 3 + i) ",Y" yarn > transfers
      }
    }

    BEGIN {
      lots = "lots.csv"; transfers = "transfers.csv"; blends = 20000; yarn = 0
      print "lot,stage,result" > lots
      print "from,to" > transfers
      for (n = 0; n < 36; n++) print "B" n ",bale," > lots
      for (blend = 0; blend < blends; blend++) {
        for (i = 36; i < 48; i++) print "B" (blend * 12 + i) ",bale," > lots
        print "M" blend ",blend," > lots
        for (i = 0; i < 48; i++) print "B" (blend * 12 + i) ",M" blend > transfers
        if (blend > 0) print "S" (blend * 3 - 3) ",M" blend > transfers
        for (i = 0; i < 3; i++) {
          print "S" (blend * 3 + i) ",sliver," > lots
          print "M" blend ",S" (blend * 3 + i) > transfers
        }
        if (order == "by_date") add_yarns((blend + 1) * 7.5)
      }
      add_yarns(blends * 7.5)
    }'

  "$PROGRAM" suspects lots.csv transfers.csv > suspects.txt
}

expect_line() {
  grep -q -- "$1" "${2:-suspects.txt}" || { echo "expected a line that matches $1"; exit 1; }
}

# The first faulty yarn comes from blend 10,000. So the suspects are the blends up to that one, their
# bales and their waste slivers, and the first bale went into every good yarn.
list_suspects faulty good yarns_last
expect_line '^140,050 common suspects'
expect_line '^B0 *bale *2 of 2 *149,998$'

# The waste carries the suspects on to the last blend. So every blend and sliver is held, with the
# 120,048 suspect bales. The last 12 of those also went into blend 10,003, so they're the nearest.
sed '1s/$/,complaint/; 1!s/$/,/; s/faulty,$/faulty,neps/' lots.csv > season.csv
"$PROGRAM" hold season.csv transfers.csv --complaint neps > hold.txt
expect_line '^200,048 lots to hold.$' hold.txt
expect_line '^S59999 *sliver *B120036 (74,998 good) *19,994$' hold.txt

# Only the first blend, its 48 bales and its waste sliver lead to every yarn.
list_suspects good faulty by_date
expect_line '^50 common suspects'
expect_line '^B0 *bale *149,998 of 149,998 *2$'
