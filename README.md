# Cotton Lot Staircase

Draws a spinning mill's lots as a staircase of linked grids, so that a yarn complaint can be followed
back to its bales with no crossing lines. It highlights the sources that are common to all of the
complaints, and counts the good lots that each of them also went into.

## Running it

    stet build
    tmp/main draw examples/lots.csv examples/transfers.csv -o tmp/mill.svg
    tmp/main suspects examples/lots.csv examples/transfers.csv

`draw` makes the picture, which opens in a browser, and `suspects` lists the suspects as text. Both
print unless `-o` names a file. The exit code is 1 for a mistake in the records, 2 for a wrong
option or a file that can't be read, and 3 if the output couldn't be written.

## The records

There are two CSV files, in UTF-8. Other columns are ignored.

    lot,stage,result        from,to
    BA-1,bale,              BA-1,BL-1
    BL-1,blend,             BL-1,YN-1
    YN-1,yarn,faulty        BL-1,YN-2
    YN-2,yarn,good          BA-1,YN-2

A result is `good`, `faulty` or blank. The stages come in the order that they're first listed. If
your file is sorted another way, give the order, as in `--stages bale,blend,sliver,roving,yarn`.

## Reading the picture

- Each grid joins two stages, and each cell is one transfer. Point at a cell to see its two lots.
- A lot's row or column runs through what went into it, then its name, and then what it went into.
- A round cell is a reference, for material that skipped stages. Its source gets an extra row or
  column in that grid, named in italics.
- A common suspect leads to every faulty lot. Those with the fewest good descendants are red, and
  the others are amber, as are their routes to the complaints.

## What's proved, and what's only tested

Proved, for any records that were accepted and any order of the lots, if the program finishes:

- In the grids, each transfer is exactly one cell, which is at its two lots, and there are no other
  cells (src/layout.stet).
- A lot has the same position in both grids that share it (src/layout.stet).
- Each suspect leads to every faulty lot. Each lot that does so is a suspect, unless it's the only
  faulty lot itself (src/tracing.stet).
- A lot's counts of good and of faulty descendants include each such lot once (src/tracing.stet).

Only tested:

- Reading the CSV files, the messages, and that the output never replaces the records.
- Turning the grids and the findings into pixels, colors and text. The tests read the SVG back, by
  what each cell lines up with, and compare it with a slow model.
- Which cells are references, the order of the suspects, and the near misses.
- Reordering, which is a heuristic. It finds the blocks in shuffled test mills, but needn't find the
  best order for every mill.

Checked on every run: no lot is recorded as going into itself, by any route.

Drawing 47,000 lots takes about a second. The time grows with the lots times the marked lots, so
470,000 lots, of which 150,000 are marked, take about a minute.
