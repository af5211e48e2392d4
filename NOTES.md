# Notes

## Rules that must always hold
1. Each transfer that I recorded between two lots in the picture is exactly one cell, and no cell
   shows a transfer that I didn't.
2. Every lot is in the picture, unless I choose a complaint. A complaint's picture has every route
   into its lots, whole.
3. A lot keeps the same position in both grids that share it, however the lots are reordered.
4. A lot is only called a suspect if it leads to every faulty lot. No lot that does so is missing from
   the suspects, even if its material skipped stages.
5. A suspect's count of good descendants includes each good lot once, however many routes lead there.
6. Every unmarked lot that a common suspect or a faulty lot leads to is on the hold list, once.
7. No complaint that I ask for is ignored. Choosing one gives the same suspects and counts as
   blanking the other faulty marks.
8. Records that can't be right are refused, and I'm told where. They're never drawn as if they were.
9. A line that could be a row of my records is never swallowed by another row's cell without a
   refusal.
10. Spaces around a cell, quoted or not, and tabs that don't separate cells never change the answer.
11. No name or tag that's accepted could mean two lots. So no two lots differ only by invisible
    characters, the kind of space, or how an accent was typed.
12. No name or tag that's accepted is just invisible characters and spaces.
13. Records that give tags get the same lists and the same picture as they would with our names
    written out.
14. The picture never overwrites my records.

## Other rules

### Rows and cells
- Spaces of any kind around a cell are dropped, inside or outside its quotes. Other text outside the
  quotes is refused, as is a quote in an unquoted cell.
- Rows of blank cells are skipped, whatever their width, and the first other row is the header. Case
  matters in the names of stages, but not in headers or results.
- A tab inside a name, or a mark of text direction such as U+200E, is a control character. A name that
  has one is refused for that, whether or not it looks like another lot's.
- `--complaint` and `--tags` each make their column a needed one, so a control character in any of its
  cells is refused.

### Lots and transfers
- Any lot may be marked, in any stage. Only the chosen complaint's lots have to be marked faulty.
- A transfer that's recorded twice, as for two deliveries, is one transfer with one cell. That's so
  even if it's recorded once by name and once by tag.
- A lot's tag may be its own name. A transfer from a lot's name to its own tag is a loop.

### Refusals
- These are refused too: no lots, an unknown result, a row that isn't as wide as the header, and a
  needed column that's missing or repeated.
- A refusal gives the file and the line, but for a loop it names the lots instead. A file that isn't
  UTF-8 gets the line of its first bad byte, and the exit code of a file that can't be read.
- A quote that would swallow a row is refused as that, on the line where its cell opens, even in the
  header or an empty row, and even if the cell is never closed or has text after it.
- Tags that clash are refused at the later lot's line. So one that's reused, as a pallet's might be,
  has to be blanked on all but one lot.
- A mistake in either file is reported before a complaint that no lot has.

### Options and stages
- If an option other than `--complaint` is given again, the last one counts.
- Spaces around the name after `--complaint` are dropped, as they are around a cell.
- `--stages` has to name each stage that has lots, once. A stage with no lots isn't drawn.
- If the first lots listed skip a stage, and `--stages` isn't given, that stage is drawn too late and
  its transfers become references. The same lots are suspects.
- Two stages whose names only look alike are two stages. The picture gets an extra step, and the
  same lots are suspects.

### The lists
- A faulty lot is a suspect only if it went into all of the other faulty lots, as a bad yarn does
  that's wound onto a bad cone. A lone faulty lot isn't its own suspect.
- A lot that's marked good can still be a suspect, and isn't its own descendant.
- Near misses aren't highlighted in the picture, and the exit code is still 0.
- If a faulty lot is the reason to hold another, its good descendants don't count, either in choosing
  the reason or in the rows' order.
- If nothing is faulty, `hold` prints what `suspects` does.
- In both lists and the picture, an invisible left-to-right mark (U+200E) follows the name of a lot,
  a stage or a complaint in Arabic, Hebrew or another right-to-left script, to keep it in its place.

### The picture
- "Corner to corner" means that the grids step down and right in turn, as in a quilt diagram. Two
  neighbors face each other across the names of the stage that they share, and a lot's row or column
  runs straight through both.
- Material that goes back a stage or stays in its stage, as reused waste and rework do, gets a
  reference cell, like material that skipped a stage.
- The panel lists the first 20 suspects, and the staircase highlights them all.
- Lots that any transfer links stay together, with the largest family first, so a lot with no
  transfers comes after them. Within a family, a lot is sorted by its sources in one stage: the one
  whose transfers to its own stage make the most blocks, even if they're references. The same goes
  for the lots that it went into. Nearer stages break ties, and material that goes back only counts
  for a lot that has no other source.
- Where blends that share bales go on by two routes, as their slivers do into rovings and rotor yarn,
  the stage that the routes leave keeps the order of its sources. What its lots went into only orders
  those with the same sources, by the nearest stage.
- A complaint's picture keeps the whole mill's order and colors of stages, and reorders the lots that
  it shows by the transfers that it shows. A cell there is square if the stages that its transfer
  skipped aren't drawn.
