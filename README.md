# Cotton Lot Staircase

Draws a spinning mill's lots as a staircase of linked grids, so that a yarn complaint can be followed
back to its bales with no crossing lines. It highlights the sources that are common to all of the
complaints, and counts the good lots that each of them also went into. It can follow one complaint
by itself, and list the lots that mustn't ship.

## Running it

    stet build
    tmp/main draw examples/lots.csv examples/transfers.csv -o tmp/mill.svg
    tmp/main suspects examples/lots.csv examples/transfers.csv
    tmp/main hold examples/lots.csv examples/transfers.csv

`draw` makes the picture, which opens in a browser. `suspects` lists the suspects as text, and `hold`
lists the lots to hold. Each prints unless `-o` names a file. The exit code is 1 for a mistake in the
records, 2 for a wrong option, a complaint that no lot has or a file that can't be read, and 3 if
the output couldn't be written.

## The records

There are two CSV files, in UTF-8. Other columns are ignored.

    lot,stage,result        from,to
    BA-1,bale,              BA-1,BL-1
    BL-1,blend,             BL-1,YN-1
    YN-1,yarn,faulty        BL-1,YN-2
    YN-2,yarn,good          BA-1,YN-2

A result is `good`, `faulty` or blank. The stages come in the order that they're first listed. If
your file is sorted another way, give the order, as in `--stages bale,blend,sliver,roving,yarn`.

Cells may be separated by commas, semicolons, tabs or bars, whichever finds the most of the needed
columns in the header. Spaces around a cell are dropped, whether or not it's quoted. If commas,
semicolons or bars find every needed name, tabs don't separate cells, and are dropped as spaces are.

If the header has every needed name under two of those three, as `from;to;moved by, from, to` does,
the separator is guessed. A wrong guess can get good records refused, **or misread with no warning**,
so rename such a column.

A cell with nothing but invisible characters and spaces is blank. So it's refused as a lot, a stage, a
`from` or a `to`, and otherwise means no result, tag or complaint. Control characters are refused.

A quoted cell may run over several lines. But so does a ditto mark (`"`), which would swallow the
rows below it. So the records are refused if a line that begins inside a cell holds at least as many
separators as a row needs, in quotes or not. A real note with such a line is refused too.

A lot that's listed twice is refused, even if its two names only look alike. They do if they match
once invisible characters are left out, every kind of space is taken as a plain one and dropped at
either end, and accents are put in one form (NFC). Case and real accents matter, and look-alike
letters from two alphabets still make two lots. A transfer has to give a name exactly as it's listed.

## Giving tags in place of names

Every command takes `--tags`. The lots file then needs a column `tag`, with one tag or a blank in each
cell, and a transfer's `from` and `to` may each give a lot's name or its tag. A lot in any stage may
have one. Without the option, the column is ignored.

    lot,stage,result,tag        from,to
    BA-1,bale,,0412-7731        0412-7731,BL-1
    BL-1,blend,,                BL-1,PAL-9
    YN-1,yarn,faulty,PAL-9

A tag has to be given exactly as it's listed, so case and leading zeros matter. The lists, the picture
and the message about a loop show your names, just as if you'd written them out. The option works
together with `--complaint` and `--stages`.

A tag has to mean one lot. So the lots file is refused if a tag is another lot's tag or name, or only
looks like it, even if no transfer gives it.

## Reading the picture

- Each grid joins two stages, and each cell is one transfer. Point at a cell to see its two lots.
- A lot's row or column runs through what went into it, then its name, and then what it went into.
- A round cell is a reference, for material that skipped stages. Its source gets an extra row or
  column in that grid, named in italics.
- A common suspect leads to every faulty lot. Those with the fewest good descendants are red, and
  the others are amber, as are their routes to the complaints.

## The lots to hold

`hold` lists each unmarked lot that's a common suspect, or that a common suspect or a faulty lot leads
to by any route, even through a good lot. Near misses don't count.

    lot  stage  because of   steps
    C1   cone   Y1 (faulty)      1
    Y3   yarn   B1 (0 good)      1
    B1   bale   B1 (0 good)      0

The reason is a faulty lot if possible, and else the suspect with the fewest good descendants. The
steps are the fewest transfers from it. Rows with a faulty reason come first, and the rest go by their
reason's good descendants, fewest first. Ties go by latest stage, then fewest steps, then name.

A lot that's marked faulty before its transfers are entered can clear every suspect, and empty this
list. So whenever there's no common suspect, `hold` and `suspects` name each faulty lot that nothing
went into, in order of name, and leave out any that were set aside:

    0 lots to hold. With no common suspect, others may be at risk.
    Faulty Y4 has no recorded source.

## Following one complaint

Every command takes `--complaint NAME`. The lots file then needs a column `complaint`, with one name
or a blank in each cell. The lots with that name, whatever the case of A to Z, have to be marked
faulty. Other faulty lots are set aside and count as unmarked, and a line below the summary counts
them. Giving `--complaint` more than once is a wrong option, even with the same name.

The picture then shows just the complaint's lots, those that lead to one of them, and those that one
of them or a common suspect leads to, with the transfers between those. So every lot to hold is there.
The summary, the panel and the counts of good descendants are still those of the whole mill.

There are three limits:

- **One complaint's list isn't all that mustn't ship.** A faulty lot that was set aside is held only
  if this complaint's material reached it. The same goes for the lots that it went into. Check your
  own faulty marks, and run `hold` for each of the other complaints too.
- A lot belongs to one complaint. A cell that says `neps, shade` is one name, and matches neither.
- Reused waste makes the list and the picture long. If each blend's waste goes into the next, a
  suspect leads to every later lot, and every earlier bale leads to the complaint.

## What's proved, and what's only tested

The proofs hold for any records, if the program finishes. They cover what's worked out from the
records. Reading the files, and turning the answers into text and SVG, are only tested.

With `--complaint`, "faulty" below means just that complaint's lots. Other faulty lots count as
unmarked, so they aren't a reason to hold anything.

Proved:

- **The records** (src/records.stet, src/mill.stet). Each lot and transfer is kept just as it was
  read, and a repeated transfer counts once. Sorting the lots and applying `--stages` lose nothing,
  add nothing, and change no lot's name, stage or mark.
- **Names and tags** (src/records.stet). A lot is refused if its name or tag is, or looks like, an
  earlier lot's name or tag. A transfer is refused if it gives one that isn't listed. No others are
  refused for those reasons. A transfer finds the same lot by its tag as by its name. No name or tag
  that's accepted is just invisible characters and spaces.
- **The complaint** (src/records.stet). Just the lots with the chosen complaint count as faulty, and
  no good mark changes. A lot that has the complaint but isn't marked faulty is refused.
- **The suspects** (src/tracing.stet). Each suspect leads to every faulty lot other than itself.
  Each lot that does so is a suspect, unless no other lot is faulty. A lot's counts of good and of
  faulty descendants include each such lot once.
- **The list of suspects** (src/report.stet). It has each suspect once and no other lot, by fewest
  good descendants, then latest stage, then name, and its headline counts them. If there's none, the
  headline says so, and the list has just the near misses: the sources that account for the most
  faulty lots.
- **Missing sources** (src/report.stet). If there's no common suspect, each faulty lot that nothing
  went into is picked out once, in order of name, and no other lot is. If there's a common suspect,
  none is picked out.
- **The lots to hold** (src/holds.stet). Each unmarked lot that's a common suspect, or that a common
  suspect or a faulty lot leads to, is listed once, and no other lot is. Its reason and its steps are
  as described above. Among equally good reasons, it gets the nearest, and then the first by name.
- **What's shown** (src/excerpt.stet). Without `--complaint`, the picture has the whole mill. With it,
  it has just the lots described under "Following one complaint", each once, and just the transfers
  between them. So every route into the complaint's lots is whole.
- **The grids** (src/layout.stet). Each transfer that's shown is exactly one cell, and there are no
  other cells. A lot has the same position in both grids that share it.
- **The page** (src/geometry.stet, src/picture.stet). Each cell is in line with the names of its two
  lots, and with no other lot's. No grid covers another, no cell covers another, and no name's box
  covers a grid or another name's box.
- **The highlighted names** (src/highlights.stet, src/picture.stet). Just the suspects' names are red
  or amber, and just those with the fewest good descendants are red. A suspect's name is followed by
  its count of good descendants in the whole mill.
- **Saving** (src/main.stet). Nothing is drawn or listed for records that were refused. `-o` never
  saves over either of the two files that were read. That doesn't cover a shell's `>`, records that
  are piped in, or another program that moves the files meanwhile.

Only tested, mostly by comparing generated mills with a slow model:

- Reading the options and the files: choosing the separator, splitting the rows, finding the columns,
  reading `good` and `faulty`, and passing each row on. That includes the rules above for quotes,
  spaces and tabs. REVIEWS.md has some odd files that are misread without a refusal.
- Which names look alike or blank, the other refusals, their messages and lines, and the order of the
  stages.
- That choosing a complaint gives the same suspects and counts as blanking the other faulty marks,
  the numbers in the lines below the summary, and which stages a complaint's picture has.
- That whole files of tags get the same lists, picture and message about a loop as names do, that a
  blank isn't a tag, and that the column is ignored without `--tags`.
- The order of the lots to hold, and the warning that there's no common suspect.
- That records with no loop aren't refused as having one, and that a loop that's named is real.
- Writing out the two lists and the SVG, with the names that show when you point at a cell. That
  includes that each name is drawn, and that right-to-left names stay in their places.
- That a name fits in its box. The tests assume a fixed-width font, so a name in another may not.
- Which cells are references, the colors of cells, rows and columns, the stages' tabs, the panel,
  and that everything fits on the page.
- Reordering, which is a heuristic. It finds the blocks in shuffled test mills, even where material
  skips stages, or a stage such as polyester or dye stands between the bales and the blends. Blends
  that share bales stay one band when some yarn is ring-spun and some skips the roving. But it needn't
  find the best order for every mill:
  - In about one generated season in 1,000, a few blends are out of order. That can happen with or
    without rotor yarn, where a bale goes into three blends or more.
  - One bale that goes into every blend can fold a season's blocks, so that two stretches of it are
    interleaved. So can ring yarn that's spun from blends far apart.
  - With both ring and rotor yarn, the bales' band comes first and then the rovings. So a rotor yarn's
    cells may not be side by side, and blends with just the same bales aren't ordered by their yarns.
  - If the blends share no bales, a rotor yarn can still break up a band of rovings and ring yarns.

Checked on every run: no lot is recorded as going into itself, by any route.

Drawing 47,000 lots takes about half a second. The time grows with the lots times the marked lots, so
listing the suspects for 470,000 lots, of which 150,000 are marked, takes from 2 to 12 seconds.
Listing the lots to hold takes about as long.
