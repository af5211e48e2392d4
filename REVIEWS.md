# Reviews

## 2027-01-08, at 725c042
One bug, on unusual input. None in `--tags`, the tracing, the hold list or the picture.

### What was tried
- 4,000 generated mills of up to 200 lots, against a model written for this review. It checked both
  lists, and the SVG's cells, lanes, colors and overlaps. The mills mixed all three options, all four
  separators, quotes, spaces, odd names, and transfers that repeat, skip stages or go back.
- Clashing tags, loops through tags, ditto marks, other encodings and line endings, and files that
  were empty, swapped or cut short. `-o` through links, `..`, pipes and a full disk.
- Stars, chains and loops of 200,000 lots, and a random mill of 470,000. That one was the slowest, at
  8 seconds for `hold`, and 18 seconds and 2 GB for `draw`.
- Two pictures in Chromium, one with Arabic and Hebrew names. A Tamil name ran out of its box and over
  two cells, but no Tamil font was at hand, so that's unconfirmed.

### Bug: tabs around the commas can lose a faulty mark, with no warning
The lots are lined up with tabs, and in the last row one tab is after `faulty` and not before it.

    printf 'lot\t,\tstage\t,\tresult\nB1\t,\tbale\t,\t\nB2\t,\tbale\t,\t\n' > lots.csv
    printf 'Y1\t,\tyarn\t,\tfaulty\nY2\t,\tyarn\t,faulty\t\n' >> lots.csv
    printf 'from,to\nB1,Y1\nB1,Y2\nB2,Y1\n' > transfers.csv
    tmp/main suspects lots.csv transfers.csv

- **Right:** two faulty lots and one suspect, B1, as with no tabs or with spaces in their place.
  NOTES.md says that tabs that don't separate cells are dropped, and that a suspect leads to every
  faulty lot. README.md allows such a file to be refused, but not to be misread.
- **Seen:** exit code 0, `Marked: 1 faulty`, and two suspects, B1 and B2. B2 never went into Y2.
  Likewise, in a file with semicolons, the row `B2\t;\tbale;\t\t` added a stage.

### For the owner to decide
These follow the rules as they're written, or no rule covers them.

1. **A complaint that's typed two ways loses some of its lots.** Y1 has `узелки` and Y2 has `Узелки`.
   B1 went into both and into a good yarn, and B2 into just Y1. `--complaint узелки` sets Y2 aside
   and ranks B2 first. A zero-width space, or a cell that says `neps, shade`, also sets a lot aside.
   The only sign is the count after `Set aside`. Should that line name the other complaints?
2. **The hold list doesn't say that a lot which was set aside is faulty.** Faulty Y2, of another
   complaint, is listed as `Y2  yarn  B1 (1 good)  1`, so it could be released once B1 is cleared.
   If this complaint's material didn't reach it, neither it nor its cone is listed. README.md warns
   of that, but the printed list doesn't.
3. **A second `--complaint` replaces the first.** `hold --complaint neps --complaint shade` lists just
   the lots for `shade`, though it does name that complaint. Should it be refused?
4. **A good lot that was made from a faulty one isn't held or mentioned,** as when faulty Y1 went into
   the cone C1, which is marked good.
5. **Ditto marks can still swallow a row.** With the header `from,to,shift,notes`, the row
   `B1,Y1,day,"` swallows `B1,Y2,"`, which is a cell short, and B1 is no longer a suspect. Without the
   dittos, the short row is refused. A full row is swallowed too, if just a CR ends the line above.
6. **A tag that loses its leading zero can be another lot's.** B1 has `0412` and B2 has `412`. If a
   spreadsheet shortens B1's tag in the transfers, B2 is blamed and B1 is cleared.
7. **A file that's cut short can still be read.** Lots that end at `Y2,yarn,` lose Y2's faulty mark,
   and transfers that end at `B2,Y1` in place of `B2,Y12` give the wrong lot.
8. **A header with the needed names under two separators can be misread,** and not just refused.
   Under `from,to,moved by; from; to`, the row `B1,Y1,Al; B2; Y1` is read as B2 into Y1.
9. **One lot under two names still hides a suspect,** if they're a Latin and a Cyrillic `B1`, or `B 1`
   with one space and with two. The answer is `No common suspect`, with both as near misses.
10. **The records can be overwritten** by a shell's `>`, or when they're piped in, as in
    `cat lots.csv | tmp/main suspects /dev/stdin transfers.csv -o lots.csv`.

The owner has already accepted the limits behind most of these. Two other known limits were as
README.md says: reused waste makes the hold list long, and a bale in every blend folds the blocks.

## 2027-01-08, at b74580c
Two bugs, both in the order of the picture's lots. Neither changes a suspect, a count or a lot to hold.
The code is as it was for the review above, so that one's bug is still open.

### What was tried
- The reordering, on about 3,000 generated mills: blocks with stray transfers, two raw materials, a
  stage that most material skips, and the order that NOTES.md gives for references.
- About 50 odd files and options: joined exports, byte order marks, stray end-of-file bytes, names of
  invisible characters, transfers typed backward, and options that are repeated or lack a value.
- Names with markup, emoji and other scripts. The SVG stayed well formed. Measured in Chromium, only a
  name of 12 circled digits ran out of its box. A year's picture (31 MB) took 17 seconds to open there.
- `-o` through a hard link and open descriptors, four runs saving one file at once, and runs that were
  killed. The records and the earlier picture always stayed whole.
- 450,000 lots and 1.5 million transfers, with tags, reused waste and good marks on every bale. Each
  command took from 12 to 21 seconds, with or without `--complaint`.

### Bug: a stage between the bales and the blends hides the blocks
Two laydowns take turns. B1 and B2 go into the odd blends, B3 and B4 into the even ones, and one lot
of polyester into all six.

    { echo lot,stage,result; for i in 1 2 3 4; do echo B$i,bale,; done; echo P1,polyester,
      for i in 1 2 3 4 5 6; do echo M$i,blend,; done; } > lots.csv
    { echo from,to; for i in 1 3 5; do printf "B1,M$i\nB2,M$i\nP1,M$i\n"; done
      for i in 2 4 6; do printf "B3,M$i\nB4,M$i\nP1,M$i\n"; done; } > transfers.csv
    tmp/main draw lots.csv transfers.csv -o mill.svg

- **Right:** two blocks, with M1, M3 and M5 together, and M2, M4 and M6. They're drawn so if P1's stage
  is `bale`, or with `--stages polyester,bale,blend`. SPEC.md says that the lots are reordered to reveal
  blocks, and README.md that they're found "even where material skips stages". It allows an order that
  isn't the best, and two stretches that are interleaved, but here no block is found at all.
- **Seen:** the blends come as M6, M1, M2, M3, M4, M5, so no two with the same bales are side by side.
  With 8 laydowns and 32 shuffled blends, the 8 blocks were in 26 to 31 pieces, in each of ten tries.
  Three or six lots of polyester did about the same.
- **Likewise for the bales:** add `D1,dye,` to examples/lots.csv, and `BA-102,D1` and `D1,BL-25` to
  its transfers, and draw with `--stages bale,dye,blend,sliver,roving,yarn`. The 11 groups of bales
  that went into the same blends, each of which was in one piece, are now in 30. No two of the four red
  suspects, which were side by side, are neighbors.

### Minor bug: a lot that's fed only by references can come before one that isn't

    printf 'lot,stage,result\nB1,bale,\nM1,blend,\nS1,sliver,\nS2,sliver,\nS3,sliver,\n' > lots.csv
    printf 'Y1,yarn,\nY2,yarn,\n' >> lots.csv
    printf 'from,to\nM1,S1\nB1,S2\nS3,Y1\nS1,Y2\nS2,Y1\nS2,Y2\n' > transfers.csv
    tmp/main draw lots.csv transfers.csv -o mill.svg

- **Right:** S1 before S2. They're in one family, and NOTES.md says that lots whose sources are all
  references come "after the lots that were fed by the stage before".
- **Seen:** S3, S2, S1. It happened in 50 of 3,000 small random mills. This picture reads well, so it
  may be the note that should change.

### For the owner to decide
These follow the rules as they're written, or no rule covers them.

1. **A transfer that's typed backward can clear the true source.** B1 went into the blends M1 and M2,
   each of which made a faulty yarn. With `M2,B1` in place of `B1,M2`, the row is taken as reused waste.
   M2 is ranked first, B1 is no longer a suspect, and neither list gives a sign. Should the summary
   count the transfers that go back a stage?
2. **One faulty lot with no transfers can empty the hold list.** In a mill with 6 lots to hold, marking
   one more yarn faulty before its transfers were entered gave `0 lots to hold`. It does warn that
   there's no common suspect, but neither list names the faulty lot that has no source.
3. **The list of suspects doesn't say that a suspect is marked good.** Good B1 and unmarked B2 both went
   into faulty Y1. Their rows read the same, and B1 is first. Only the staircase shows the mark.
4. **A few stray transfers break up many blocks.** With 50 separate lines of 21 lots, 50 strays among
   about 2,600 transfers left the blocks in a quarter more pieces, and 100 in nearly twice as many.
5. **A name or a tag of just invisible characters isn't blank.** A lot that's named by a zero-width
   space is accepted, and is listed as a suspect with no name.
6. **`--stages` can't name a stage with a comma in it,** such as `yarn, ring`, so the records are refused.
7. **More cases of the first review's gaps 1 and 9.** A ditto mark that a spreadsheet saved in the
   column `complaint` is another complaint, so its lot is set aside. `B-1` with a plain hyphen and with
   a no-break one (U+2011) are two lots, and hide a suspect.
