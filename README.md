# Cotton Lot Staircase

Draws a spinning mill's lots as a staircase of linked grids, so that a yarn complaint can be followed
back to its bales with no crossing lines. It highlights the sources that are common to all of the
complaints, and counts the good lots that each of them also went into.

## Running it

    stet build
    tmp/main draw examples/lots.csv examples/transfers.csv -o tmp/mill.svg
    tmp/main suspects examples/lots.csv examples/transfers.csv

`draw` makes the picture, which opens in a browser, and `suspects` lists the suspects as text. Both
print unless `-o` names a file. The exit code is 1 for a mistake in the records, 2 for a wrong
option or a file that can't be read, and 3 if the output couldn't be written.

## The records

There are two CSV files, in UTF-8. Other columns are ignored.

    lot,stage,result        from,to
    BA-1,bale,              BA-1,BL-1
    BL-1,blend,             BL-1,YN-1
    YN-1,yarn,faulty        BL-1,YN-2
    YN-2,yarn,good          BA-1,YN-2

A result is `good`, `faulty` or blank. The stages come in the order that they're first listed. If
your file is sorted another way, give the order, as in `--stages bale,blend,sliver,roving,yarn`.

Cells may be separated by commas, semicolons, tabs or bars, whichever finds the most of the needed
columns in the header. Spaces around a cell are dropped, whether or not it's quoted. If the header
has every needed name under two separators, as `from;to;moved by, from, to` does, the separator is
guessed, and a wrong guess can get good records refused. Tabs on both sides of each comma do that too.

A quoted cell may run over several lines. But so does a ditto mark (`"`), which would swallow the
rows below it. So the records are refused if a line that begins inside a cell holds at least as many
separators as a row needs, in quotes or not. A real note with such a line is refused too.

A lot that's listed twice is refused, even if its two names only look alike. They do if they match
once invisible characters are left out, every kind of space is taken as a plain one and dropped at
either end, and accents are put in one form (NFC). Case and real accents matter, and look-alike
letters from two alphabets still make two lots. A transfer has to give a name exactly as it's listed.

## Reading the picture

- Each grid joins two stages, and each cell is one transfer. Point at a cell to see its two lots.
- A lot's row or column runs through what went into it, then its name, and then what it went into.
- A round cell is a reference, for material that skipped stages. Its source gets an extra row or
  column in that grid, named in italics.
- A common suspect leads to every faulty lot. Those with the fewest good descendants are red, and
  the others are amber, as are their routes to the complaints.

## What's proved, and what's only tested

Proved, for any records and any order of the lots, if the program finishes:

- **The records** (src/records.stet, src/mill.stet). Once a row is split into cells, its lot or its
  transfer is added just as given. That's refused just when the lot's name is taken or looks like an
  earlier one, or the transfer names an unlisted lot. No two lots' names are the same or look alike,
  but which names look alike is only tested. Applying `--stages`, sorting the lots and merging
  repeated transfers lose no lot or transfer, add none, and leave each lot its name, stage and mark.
- **The grids** (src/layout.stet). Each transfer is exactly one cell, which is at its two lots, and
  there are no other cells. A lot has the same position in both grids that share it.
- **The page** (src/geometry.stet, src/picture.stet). Two positions get lanes that don't overlap. No
  grid covers another, no cell covers another, and no name's box covers a grid or another name's.
  Each cell gets one shape, in a box that's in line with the names of its two lots and with no other
  lot's. These proofs stop at the boxes that are passed to src/svg.stet.
- **The suspects** (src/tracing.stet). Each suspect leads to every faulty lot other than itself.
  Each lot that does so is a suspect, unless no other lot is faulty. A lot's counts of good and of
  faulty descendants include each such lot once.
- **The verdict** (src/report.stet). It lists each suspect once and no other lot, by fewest good
  descendants, then latest stage, then name, and its headline counts them. If there's none, the
  headline says so, and it lists just the near misses. This stops before the table is written.
- **The highlighted names** (src/highlights.stet, src/picture.stet). Just the suspects' names get the
  class for red or amber, and just those with the fewest good descendants get red. A suspect's name
  is followed by its count of good descendants.
- **Saving** (src/main.stet). Nothing is drawn or listed for records that were refused. A file is only
  saved after the system has said that it's neither of the two that were read. That doesn't cover a
  shell's `>`, records that are piped in, or another program that moves the files meanwhile.

Only tested, mostly by comparing generated mills with a slow model:

- Splitting the CSV files into rows and cells, passing each row on, the other refusals, their
  messages and lines, and the order of the stages. That includes that a quote never swallows a row
  without a refusal, and that spaces around a cell never change the answer.
- That records with no loop aren't refused as having one, and that a loop that's named is real.
- Writing the SVG and the report's text, that each name is drawn, and that right-to-left names stay
  in their places. The tests read the SVG back, by what each cell lines up with.
- Which cells are references, the colors of cells and lanes, the stages' tabs, the panel, and that
  everything fits on the page.
- Reordering, which is a heuristic. It finds the blocks in shuffled test mills, even where material
  skips stages, but needn't find the best order for every mill. One lot that goes into every blend
  can fold a season's blocks, so that two stretches of it are interleaved.

Checked on every run: no lot is recorded as going into itself, by any route.

Drawing 47,000 lots takes about half a second. The time grows with the lots times the marked lots, so
listing the suspects for 470,000 lots, of which 150,000 are marked, takes from 2 to 12 seconds.
