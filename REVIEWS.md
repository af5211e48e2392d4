# Reviews

## 2027-01-08, at 725c042
One bug, on unusual input. None in `--tags`, the tracing, the hold list or the picture.

### What was tried
- 4,000 generated mills of up to 200 lots, against a model written for this review. It checked both
  lists, and the SVG's cells, lanes, colors and overlaps. The mills mixed all three options, all four
  separators, quotes, spaces, odd names, and transfers that repeat, skip stages or go back.
- Clashing tags, loops through tags, ditto marks, other encodings and line endings, and files that
  were empty, swapped or cut short. `-o` through links, `..`, pipes and a full disk.
- Stars, chains and loops of 200,000 lots, and a random mill of 470,000. That one was the slowest, at
  8 seconds for `hold`, and 18 seconds and 2 GB for `draw`.
- Two pictures in Chromium, one with Arabic and Hebrew names. A Tamil name ran out of its box and over
  two cells, but no Tamil font was at hand, so that's unconfirmed.

### Bug: tabs around the commas can lose a faulty mark, with no warning
The lots are lined up with tabs, and in the last row one tab is after `faulty` and not before it.

    printf 'lot\t,\tstage\t,\tresult\nB1\t,\tbale\t,\t\nB2\t,\tbale\t,\t\n' > lots.csv
    printf 'Y1\t,\tyarn\t,\tfaulty\nY2\t,\tyarn\t,faulty\t\n' >> lots.csv
    printf 'from,to\nB1,Y1\nB1,Y2\nB2,Y1\n' > transfers.csv
    tmp/main suspects lots.csv transfers.csv

- **Right:** two faulty lots and one suspect, B1, as with no tabs or with spaces in their place.
  NOTES.md says that tabs that don't separate cells are dropped, and that a suspect leads to every
  faulty lot. README.md allows such a file to be refused, but not to be misread.
- **Seen:** exit code 0, `Marked: 1 faulty`, and two suspects, B1 and B2. B2 never went into Y2.
  Likewise, in a file with semicolons, the row `B2\t;\tbale;\t\t` added a stage.

### For the owner to decide
These follow the rules as they're written, or no rule covers them.

1. **A complaint that's typed two ways loses some of its lots.** Y1 has `узелки` and Y2 has `Узелки`.
   B1 went into both and into a good yarn, and B2 into just Y1. `--complaint узелки` sets Y2 aside
   and ranks B2 first. A zero-width space, or a cell that says `neps, shade`, also sets a lot aside.
   The only sign is the count after `Set aside`. Should that line name the other complaints?
2. **The hold list doesn't say that a lot which was set aside is faulty.** Faulty Y2, of another
   complaint, is listed as `Y2  yarn  B1 (1 good)  1`, so it could be released once B1 is cleared.
   If this complaint's material didn't reach it, neither it nor its cone is listed. README.md warns
   of that, but the printed list doesn't.
3. **A second `--complaint` replaces the first.** `hold --complaint neps --complaint shade` lists just
   the lots for `shade`, though it does name that complaint. Should it be refused?
4. **A good lot that was made from a faulty one isn't held or mentioned,** as when faulty Y1 went into
   the cone C1, which is marked good.
5. **Ditto marks can still swallow a row.** With the header `from,to,shift,notes`, the row
   `B1,Y1,day,"` swallows `B1,Y2,"`, which is a cell short, and B1 is no longer a suspect. Without the
   dittos, the short row is refused. A full row is swallowed too, if just a CR ends the line above.
6. **A tag that loses its leading zero can be another lot's.** B1 has `0412` and B2 has `412`. If a
   spreadsheet shortens B1's tag in the transfers, B2 is blamed and B1 is cleared.
7. **A file that's cut short can still be read.** Lots that end at `Y2,yarn,` lose Y2's faulty mark,
   and transfers that end at `B2,Y1` in place of `B2,Y12` give the wrong lot.
8. **A header with the needed names under two separators can be misread,** and not just refused.
   Under `from,to,moved by; from; to`, the row `B1,Y1,Al; B2; Y1` is read as B2 into Y1.
9. **One lot under two names still hides a suspect,** if they're a Latin and a Cyrillic `B1`, or `B 1`
   with one space and with two. The answer is `No common suspect`, with both as near misses.
10. **The records can be overwritten** by a shell's `>`, or when they're piped in, as in
    `cat lots.csv | tmp/main suspects /dev/stdin transfers.csv -o lots.csv`.

The owner has already accepted the limits behind most of these. Two other known limits were as
README.md says: reused waste makes the hold list long, and a bale in every blend folds the blocks.
