#!/bin/sh
# Runs a year of a busy mill through the built program: 47,036 lots and 162,000 transfers. Each
# blend takes 48 bales, and shares 36 of them with the blend before it.
set -eu

awk 'BEGIN {
  lots = "lots.csv"; transfers = "transfers.csv"; blends = 2000
  print "lot,stage,result" > lots
  print "from,to" > transfers
  for (n = 0; n < blends * 12 + 36; n++) print "B" n ",bale," > lots
  for (n = 0; n < blends; n++) {
    print "M" n ",blend," > lots
    for (i = 0; i < 48; i++) print "B" (n * 12 + i) ",M" n > transfers
  }
  for (n = 0; n < blends * 3; n++) {
    print "S" n ",sliver," > lots
    print "M" int(n / 3) ",S" n > transfers
  }
  for (n = 0; n < blends * 7.5; n++) {
    blend = int(n / 7.5)
    print "Y" n ",yarn," (n == 7500 || n == 7523 ? "faulty" : "good") > lots
    for (i = 0; i < 3; i++) print "S" (blend * 3 + i) ",Y" n > transfers
    print "M" blend ",Y" n > transfers
  }
}'

expect_count() {
  found=$(grep -c -- "$2" "$3" || true)
  [ "$found" = "$1" ] || { echo "expected $1 lines with $2 in $3, but found $found"; exit 1; }
}

# The faulty yarns come from blends 1000 and 1003, which share 12 bales. Those went into four
# blends, and so into 30 yarns, of which 28 are good.
"$PROGRAM" suspects lots.csv transfers.csv > suspects.txt
expect_count 1 '^12 common suspects' suspects.txt
expect_count 12 '^B120[34][0-9] *bale *2 of 2 *28$' suspects.txt

"$PROGRAM" draw lots.csv transfers.csv -o mill.svg
expect_count $(($(wc -l < transfers.csv) - 1)) "^<rect class='cell" mill.svg
expect_count 15000 "^<rect class='cell [a-z]* reference" mill.svg

# Those two yarns get the complaint neps, and three others get another. One of them is among the 30.
awk -F, -v OFS=, '{
  complaint = NR == 1 ? "complaint" : $3 == "faulty" ? "neps" : ""
  if ($1 == "Y100" || $1 == "Y7501" || $1 == "Y14000") { $3 = "faulty"; complaint = "shade" }
  print $0, complaint
}' lots.csv > season.csv

# The 12 bales are held with their 4 blends, their 12 slivers and the yarn that was set aside.
"$PROGRAM" hold season.csv transfers.csv --complaint neps > hold.txt
expect_count 1 '^Complaint: neps. Set aside: 3 other faulty lots.$' hold.txt
expect_count 1 '^29 lots to hold.$' hold.txt
expect_count 1 '^Y7501 *yarn *B12036 (27 good) *2$' hold.txt

# The picture has those four blends, with their 84 bales, 12 slivers and 30 yarns.
"$PROGRAM" draw season.csv transfers.csv --complaint neps -o neps.svg
expect_count 1 '>Showing 130 of 47,036 lots and 324 of 162,000 transfers.<' neps.svg
expect_count 324 "^<rect class='cell" neps.svg

# Every bale gets a tag, which the scanner records in place of its name.
tag_of='function tag_of(lot) { return lot ~ /^B/ ? sprintf("0412-%05d", 99999 - substr(lot, 2)) : "" }'
awk -F, -v OFS=, "$tag_of"'{ print $0, NR == 1 ? "tag" : tag_of($1) }' season.csv > tagged.csv
awk -F, -v OFS=, "$tag_of"'/^B/ { $1 = tag_of($1) } { print }' transfers.csv > scanned.csv
expect_count 96000 '^0412-' scanned.csv

"$PROGRAM" hold tagged.csv scanned.csv --tags --complaint neps | cmp - hold.txt
"$PROGRAM" draw tagged.csv scanned.csv --tags --complaint neps | cmp - neps.svg
for command in suspects draw; do
  "$PROGRAM" $command season.csv transfers.csv -o by_name
  "$PROGRAM" $command tagged.csv scanned.csv --tags -o by_tag
  cmp by_name by_tag
done
