# Cotton Lot Staircase

This command helps a spinning mill's quality manager follow a yarn complaint back to its bales. You
give it the records of which lots went into which, with the good and the faulty yarn marked.

It finds the *common suspects*, which are the lots that lead to every faulty lot, and counts the good
lots that each of them also went into. It draws the mill as a staircase of linked grids, with no
crossing lines and with the suspects highlighted. It can also follow one complaint by itself, and list
the lots that mustn't ship.

The suspects, their counts, the lots to hold and the places of the cells are proved right for the
records as they were read. Reading the files, ordering the lots and writing out the answers are only
tested. There are [details below](#whats-proved-and-whats-only-tested). Some typing mistakes change
the answer with no warning, so read the [limits](#limits) before you release a lot.

## A small example

Run these lines in the project's folder. They build the program, and write a file of lots and a file
of transfers.

```sh
stet build

cat > tmp/lots.csv <<END
lot,stage,result
B1,bale,
B2,bale,
B3,bale,
M1,blend,
M2,blend,
Y1,yarn,faulty
Y2,yarn,faulty
Y3,yarn,good
Y4,yarn,
C1,cone,
END

cat > tmp/transfers.csv <<END
from,to
B1,M1
B2,M1
B2,M2
B3,M2
M1,Y1
M1,Y4
M2,Y2
M2,Y3
B1,Y2
Y1,C1
END
```

Ask which lots could have spoiled the two faulty yarns:

```sh
tmp/main suspects tmp/lots.csv tmp/transfers.csv
```

```text
10 lots in 4 stages, and 10 transfers. Marked: 2 faulty, 1 good.
2 common suspects. Each leads to every faulty lot. The fewer good descendants, the likelier.

lot  stage  faulty lots  good descendants
B1   bale        2 of 2                 0
B2   bale        2 of 2                 1
```

Both bales reached both faulty yarns. B2 also reached the good yarn Y3, so B1 is the likelier cause.
Now ask which lots mustn't ship:

```sh
tmp/main hold tmp/lots.csv tmp/transfers.csv
```

```text
10 lots in 4 stages, and 10 transfers. Marked: 2 faulty, 1 good.
6 lots to hold.

lot  stage  because of   steps
C1   cone   Y1 (faulty)      1
Y4   yarn   B1 (0 good)      2
M1   blend  B1 (0 good)      1
B1   bale   B1 (0 good)      0
M2   blend  B2 (1 good)      1
B2   bale   B2 (1 good)      0
```

These lines draw the staircases of this mill and of a larger one. They print nothing, and each picture
opens in a browser.

```sh
tmp/main draw tmp/lots.csv tmp/transfers.csv -o tmp/small.svg
tmp/main draw examples/lots.csv examples/transfers.csv -o tmp/mill.svg
```

## Reading the picture

- Each grid joins two stages, and each cell is one transfer. Point at a cell to see its two lots.
- A lot's row or column runs through what went into it, then its name, and then what it went into.
- A round cell is a reference, for material that skipped stages. Its source gets an extra row or
  column in that grid, named in italics.
- A common suspect leads to every faulty lot. Those with the fewest good descendants are red, and
  the others are amber, as are their routes to the complaints.

## The lots to hold

`hold` lists each unmarked lot that's a common suspect, or that a common suspect or a faulty lot leads
to by any route, even through a good lot.

The reason is a faulty lot if possible, and else the suspect with the fewest good descendants. The
steps are the fewest transfers from it. Rows with a faulty reason come first, and the rest go by their
reason's good descendants, fewest first. Ties go by latest stage, then fewest steps, then name.

## When there's no common suspect

`suspects` then lists the *near misses*, which are the sources that account for the most faulty lots.
A near miss isn't a reason to hold anything. Both `hold` and `suspects` also name each faulty lot that
nothing went into, in order of name, and leave out any that `--complaint` set aside:

    0 lots to hold. With no common suspect, others may be at risk.
    Faulty Y4 has no recorded source.

## Options and exit codes

Every command takes these options.

| Option | What it does |
|-|-|
| `-o FILE` | It saves the answer to the file, and prints nothing. |
| `--stages NAMES` | It gives the order of the stages. |
| `--complaint NAME` | It follows just one complaint. |
| `--tags` | It lets a transfer give a lot's tag in place of its name. |

The exit code is 1 for a mistake in the records. It's 2 for a wrong option, a complaint that no lot has
or a file that can't be read. It's 3 if the output couldn't be written.

### Giving the order of the stages

The stages come in the order that they're first listed. If your file is sorted another way, give the
order, as in `--stages bale,blend,sliver,roving,yarn`.

### Following one complaint

With `--complaint NAME`, the lots file needs a column `complaint`, with one name or a blank in each
cell. The lots with that name, whatever the case of A to Z, have to be marked faulty. Other faulty lots
are *set aside* and count as unmarked, and a line below the summary counts them. Giving `--complaint`
more than once is a wrong option, even with the same name.

The picture then shows just the complaint's lots, those that lead to one of them, and those that one
of them or a common suspect leads to, with the transfers between those. So every lot to hold is there.
The summary, the panel and the counts of good descendants are still those of the whole mill.

### Giving tags in place of names

With `--tags`, the lots file needs a column `tag`, with one tag or a blank in each cell. A transfer's
`from` and `to` may then each give a lot's name or its tag. A lot in any stage may have one. Without
the option, the column is ignored. Here are two such files, side by side:

    lot,stage,result,tag        from,to
    BA-1,bale,,0412-7731        0412-7731,BL-1
    BL-1,blend,,                BL-1,PAL-9
    YN-1,yarn,faulty,PAL-9

A tag has to be given exactly as it's listed, so case and leading zeros matter. The lists, the picture
and the message about a loop show your names, just as if you'd written them out. The option works
together with `--complaint` and `--stages`.

A tag has to mean one lot. So the lots file is refused if a tag is another lot's tag or name, or only
looks like it, even if no transfer gives it.

## The fine points of the files

Both files are CSV, in UTF-8. The lots file needs the columns `lot`, `stage` and `result`, and the
transfers file needs `from` and `to`. Other columns are ignored. A result is `good`, `faulty` or blank.

Cells may be separated by commas, semicolons, tabs or bars, whichever finds the most of the needed
columns in the header. Spaces around a cell are dropped, whether or not it's quoted. If commas,
semicolons or bars find every needed name, tabs don't separate cells, and are dropped as spaces are.

A cell with nothing but invisible characters and spaces is blank. So it's refused as a lot, a stage, a
`from` or a `to`, and otherwise means no result, tag or complaint. Control characters are refused.

A quoted cell may run over several lines. But so does a ditto mark (`"`), which would swallow the
rows below it. So the records are refused if a line that begins inside a cell holds at least as many
separators as a row needs, in quotes or not. A real note with such a line is refused too.

A lot that's listed twice is refused, even if its two names only look alike. They do if they match
once invisible characters are left out, every kind of space is taken as a plain one and dropped at
either end, and accents are put in one form (NFC). Case and real accents matter, and look-alike
letters from two alphabets still make two lots. A transfer has to give a name exactly as it's listed.

## Limits

### The lists may leave out what you need to know

- **One complaint's list isn't all that mustn't ship.** A faulty lot that was set aside is held only
  if this complaint's material reached it. The same goes for the lots that it went into. Check your
  own faulty marks, and run `hold` for each of the other complaints too.
- **A good lot that's made from a faulty one isn't held.**
- **The lists don't show every mark.** A suspect's row doesn't say that it's marked good, and the row
  of a lot that was set aside doesn't say that it's faulty.
- **A lot that's marked faulty before its transfers are entered can clear every suspect,** and empty
  the hold list. Both lists then name that lot.

### Some records are misread with no warning

- **A transfer that's typed backward is taken as reused waste,** and can clear the true source.
- **A complaint that's typed two ways, or as a ditto mark, has some of its lots set aside.** The only
  sign is the count after `Set aside`.
- **A lot belongs to one complaint.** A cell that says `neps, shade` is one name, and matches neither.
- **One lot that's typed two ways can be two lots, and hide a suspect.** That happens with two kinds
  of hyphen, with one space and with two, and with look-alike letters from two alphabets.
- **Ditto marks can still swallow a row** that's a cell short, or one that follows a lone carriage
  return (CR).
- **A file that's cut short can be read as other records,** as when `B2,Y12` ends at `B2,Y1`.
- **A tag that lost its leading zero can be read as another lot's,** if both `0412` and `412` are listed.
- **A column that's called something like `moved by, from, to` can hide the separator,** so rename it.
  A file with tabs is then split at the wrong separator. If the header has every needed name under two
  of the other separators, as `from;to;moved by, from, to` does, the separator is guessed. Either way,
  good records can be misread or refused.

### The picture isn't always the clearest one

None of these changes a suspect, a count or a lot to hold.

- Stray transfers break up blocks.
- One bale that goes into every blend can fold a season's blocks, so that two stretches of it are
  interleaved. So can ring yarn that's spun from blends far apart.
- In about one generated season in 1,000, a few blends are out of order. That can happen with or
  without rotor yarn, where a bale goes into three blends or more.
- With both ring and rotor yarn, the bales decide the order first and then the rovings. So a rotor
  yarn's cells may not be side by side, and blends with just the same bales aren't ordered by their
  yarns.
- If the blends share no bales, a rotor yarn can still break up a series of ring yarns that share
  rovings.
- The boxes are sized for a fixed-width font, so a name in another font may not fit.

### Other limits

- `-o` won't save over the records, but a shell's `>` will. Records that are piped in aren't
  protected either, and nor are files that another program moves meanwhile.
- `--stages` can't name a stage that has a comma.
- Reused waste makes a complaint's list and picture long. If each blend's waste goes into the next, a
  suspect leads to every later lot, and every earlier bale leads to the complaint.
- The time grows with the lots times the marked lots. Drawing 47,000 lots takes about half a second.
  Listing the suspects for 470,000 lots, of which 150,000 are marked, takes from 2 to 12 seconds, and
  listing the lots to hold takes about as long.

## What's proved, and what's only tested

The proofs hold for any records, if the program finishes. They cover what's worked out from the
records. Reading the files, and turning the answers into text and SVG, are only tested.

With `--complaint`, "faulty" below means just that complaint's lots. Other faulty lots count as
unmarked, so they aren't a reason to hold anything.

### Proved

- **The records** (src/ledger.stet, src/mill.stet). Each lot and transfer is kept just as it was
  read, and a repeated transfer counts once. Sorting the lots and applying `--stages` lose nothing,
  add nothing, and change no lot's name, stage or mark.
- **Names and tags** (src/ledger.stet). A lot is refused if its name or tag is, or looks like, an
  earlier lot's name or tag. A transfer is refused if it gives one that isn't listed. No others are
  refused for those reasons. A transfer finds the same lot by its tag as by its name. No name or tag
  that's accepted is just invisible characters and spaces.
- **The complaint** (src/records.stet). Just the lots with the chosen complaint count as faulty, and
  no good mark changes. A lot that has the complaint but isn't marked faulty is refused.
- **The suspects** (src/tracing.stet). Each suspect leads to every faulty lot other than itself.
  Each lot that does so is a suspect, unless no other lot is faulty. A lot's counts of good and of
  faulty descendants include each such lot once.
- **The list of suspects** (src/report.stet). It has each suspect once and no other lot, by fewest
  good descendants, then latest stage, then name, and its headline counts them. If there's none, the
  headline says so, and the list has just the near misses: the sources that account for the most
  faulty lots.
- **Missing sources** (src/report.stet). If there's no common suspect, each faulty lot that nothing
  went into is picked out once, in order of name, and no other lot is. If there's a common suspect,
  none is picked out.
- **The lots to hold** (src/holds.stet). Each unmarked lot that's a common suspect, or that a common
  suspect or a faulty lot leads to, is listed once, and no other lot is. Its reason and its steps are
  as described above. Among equally good reasons, it gets the nearest, and then the first by name.
- **What's shown** (src/excerpt.stet). Without `--complaint`, the picture has the whole mill. With it,
  it has just the lots described under "Following one complaint", each once, and just the transfers
  between them. So every route into the complaint's lots is whole.
- **The grids** (src/layout.stet). Each transfer that's shown is exactly one cell, and there are no
  other cells. A lot has the same position in both grids that share it.
- **The page** (src/geometry.stet, src/picture.stet). Each cell is in line with the names of its two
  lots, and with no other lot's. No grid covers another, no cell covers another, and no name's box
  covers a grid or another name's box.
- **The highlighted names** (src/highlights.stet, src/picture.stet). Just the suspects' names are red
  or amber, and just those with the fewest good descendants are red. A suspect's name is followed by
  its count of good descendants in the whole mill.
- **Saving** (src/main.stet). Nothing is drawn or listed for records that were refused. `-o` never
  saves over either of the two files that were read. That doesn't cover the cases under
  [Other limits](#other-limits).

### Checked on every run

The program checks that no lot is recorded as going into itself, by any route.

### Only tested

Most of these tests compare generated mills with a slow model.

- Tests cover reading the options and the files: choosing the separator, splitting the rows, finding
  the columns, reading `good` and `faulty`, and passing each row on. That includes the rules above for
  quotes, spaces and tabs.
- They cover which names look alike or blank, the other refusals, their messages and lines, and the
  order of the stages.
- They check that choosing a complaint gives the same suspects and counts as blanking the other faulty
  marks. They also check the numbers below the summary, and which stages a complaint's picture has.
- They check that whole files of tags get the same lists, picture and message about a loop as names
  do, that a blank isn't a tag, and that the column is ignored without `--tags`.
- They cover the order of the lots to hold, and the warning that there's no common suspect.
- They check that records with no loop aren't refused as having one, and that a named loop is real.
- They cover writing out the two lists and the SVG, with the names that show when you point at a cell.
  They check that each name is drawn and fits in its box, and that right-to-left names stay in their
  places.
- They cover which cells are references, the colors of cells, rows and columns, the stages' tabs and
  the panel, and check that everything fits on the page.
- Reordering is a heuristic, so it needn't find the best order for every mill. It finds the blocks in
  shuffled test mills, even where material skips stages, or a stage such as polyester or dye stands
  between the bales and the blends. Blends that share bales stay in order when some yarn is ring-spun
  and some skips the roving.
