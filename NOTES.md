# Notes

## Open questions about the spec
- **What does "corner to corner" look like?** The spec also wants a lot to keep its position in both
  of its grids. So the grids step down and right in turn, as in a quilt diagram. Two neighbors face
  each other across the names of the stage that they share, and a lot's row or column runs straight
  through both.
- **Can a faulty lot be a suspect?** Only if it went into all of the other faulty lots, as a bad
  yarn does that's wound onto a bad cone. A lone faulty lot isn't its own suspect.
- **What if the same transfer is recorded twice,** as for two deliveries? Both rows share one cell.
- **What if material goes back a stage, or stays in its stage,** as reused waste and rework do? It
  gets a reference cell, like material that skipped a stage.

## Rules that must always hold
1. Each transfer that I recorded between two lots in the picture is exactly one cell, and no cell
   shows a transfer that I didn't. Unless I choose a complaint, every lot is in the picture.
2. A lot keeps the same position in both grids that share it, however the lots are reordered.
3. A lot is only called a suspect if it leads to every faulty lot.
4. No lot that leads to every faulty lot is missing from the suspects, even if its material skipped
   stages.
5. A suspect's count of good descendants includes each good lot once, however many routes lead there.
6. Records that can't be right are refused, and I'm told where. They're never drawn as if they were.
7. The picture never overwrites my records.
8. A line that could be a row of my records is never swallowed by another row's cell without a
   refusal.
9. No two lots that are accepted differ only by invisible characters, the kind of space, or how an
   accent was typed.
10. Spaces around a cell, quoted or not, never change the answer.
11. Every unmarked lot that a common suspect or a faulty lot leads to is on the hold list, once.
12. A complaint's picture has every route into its lots, whole.
13. Choosing a complaint gives the same suspects and counts as blanking the other faulty marks.
14. Records that give tags get the same lists and the same picture as they would with our names
    written out.
15. No name or tag that's accepted could mean two lots.
16. Tabs that don't separate cells never change the answer.
17. No complaint that I ask for is ignored.
18. No accepted name or tag is just invisible characters and spaces.

## Other rules
- Any lot may be marked, in any stage. A lot that's marked good can still be a suspect, and isn't
  its own descendant.
- Suspects are listed by fewest good descendants, then latest stage, then name. The picture's panel
  lists the first 20, and its staircase highlights them all.
- If no source leads to every faulty lot, those that lead to the most are listed as near misses.
  They aren't highlighted, and the exit code is 0.
- Spaces of any kind around a cell are dropped, inside or outside its quotes, and so are tabs that
  don't separate cells. Other text outside the quotes is refused, as is a quote in an unquoted cell.
- Tabs lose even in a file that they were meant to separate, if a column's name is a list with every
  needed name in it, such as `moved by, from, to`. Its rows are then refused or misread.
- Rows of blank cells are skipped, whatever their width, and the first other row is the header. Case
  matters in the names of lots and stages, but not in headers or results.
- These are refused: no lots, a lot that's listed twice, a blank name, a name with a control
  character, an unknown result, a transfer that gives an unlisted name or tag, a row that isn't as
  wide as the header, a needed column that's missing or repeated, and a loop of transfers.
- Two stages whose names only look alike are two stages. The picture gets an extra step, and the
  same lots are suspects.
- A run of spaces inside a name isn't one space, so `B 1` with one space and with two are two lots,
  though a browser draws them alike.
- A tab or a mark of text direction, such as U+200E, is a control character. A name that has one is
  refused for that, whether or not it looks like another lot's.
- A quote that would swallow a row is refused as that, on the line where its cell opens, even in the
  header or an empty row, and even if the cell is never closed or has text after it.
- A refusal gives the file and the line, but for a loop it names the lots instead. A file that isn't
  UTF-8 gets the line of its first bad byte, and the exit code of a file that can't be read.
- In the picture and both lists, an invisible left-to-right mark (U+200E) follows the name of a lot,
  a stage or a complaint in Arabic, Hebrew or another right-to-left script, to keep it in its place.
- `--stages` has to name each stage that has lots, once. A stage with no lots isn't drawn.
- If the first lots listed skip a stage, and `--stages` isn't given, that stage is drawn too late and
  its transfers become references. The same lots are suspects.
- Lots that any transfer links stay together, with the largest family first, so a lot with no
  transfers comes after them. Within a family, a lot is sorted by its sources in one stage: the one
  whose transfers to its own stage make the most blocks, even if they're references. The same goes
  for the lots that it went into. Nearer stages break ties, and material that goes back only counts
  for a lot that has no other source.
- Where a band of blends that share bales goes on by two routes, as slivers do into rovings and rotor
  yarn, that stage keeps the order of its sources. What its lots went into only orders those with the
  same sources, by the nearest stage.
- With `--complaint`, the column `complaint` is a needed one, so a control character in any of its
  cells is refused. Only the chosen complaint's lots have to be marked faulty.
- Any option but `--complaint` may be given again, and the last one counts.
- Spaces around the name after `--complaint` are dropped, as they are around a cell. A mistake in
  either file is reported before a name that no lot has.
- Among reasons to hold a lot that are equally strong, the one with the fewest steps is given, and
  then the first by name. A faulty reason's good descendants don't count, there or in the rows' order.
- If there's no common suspect, `hold` says that others may be at risk. If nothing is faulty, it
  prints what `suspects` does.
- A complaint's picture keeps the whole mill's order and colors of stages, and reorders the lots
  that it shows by the transfers that it shows.
- Two complaints whose names only look alike are two. The other one's lots are set aside.
- A faulty lot that was set aside is held only if this complaint's material reached it, and its row
  doesn't say that it's faulty.
- In a complaint's picture, a transfer's cell is square if the stages that it skipped aren't drawn.
- With `--tags`, the column `tag` is a needed one, so a control character in any of its cells is
  refused. A lot's tag may be its own name. Tags that clash are refused at the later lot's line, so
  one that's reused, as a pallet's might be, has to be blanked on all but one lot.
- A transfer that's recorded once by name and once by tag is one transfer, and one from a lot's name
  to its own tag is a loop.
