// Which separator is chosen, by the header or by a guess, and when tabs are only padding.
import server/scenarios { CommandResult }
import ./helpers { Number, Sample, csv_of, transfers_of, two_lots }
import ./main { run_on }
import ./records { read }
import ./retyping { Divider, Padding, Sheet, Unseen }

test "commas in another column's name don't decide the separator" {
  expect transfers_of(read(two_lots, "from;to;kg, net, dry, total\n")) == []
}

test "a needed name inside another column's name doesn't decide the separator" {
  lots = "lot|stage|result|gin, lot, bale, year\nB|bale||Acme, 4, 17, 2026\n"
  expect read(lots, "from,to\n").lots.map(lot => copy lot.name) == ["B"]
}

// These leave out "result", since a header that has all three names by two separators is ambiguous.
type Word = lot | stage | gin

// An unused column, whose name and cells are lists. It goes before the others if `is_first`.
data Extra { divider: Divider, words: [Word?; 6], is_first: Bool }

fn Extra.added_to(self, row: [Text], is_header: Bool) -> List<Text> {
  words = @words.filter_map(word => word).map(word => if is_header { "{word.name}" } else { "1" })
  cell: List<Text> = [(["see"] + words + ["below"]).join("{Char(@divider.char)}")]
  if @is_first { cell + row } else { row + cell }
}

test "the records are the same with any separator and any other column" (
  sample: Sample,
  divider: Divider,
  extra: Extra,
  has_empty_rows: Bool,
) {
  var writer = csv.Writer.for_programs(divider.char)
  for number, row in csv.rows(sample.lots_csv(), ',') {
    if has_empty_rows { writer.write_row([" "]) }
    writer.write_row(extra.added_to(row, number == 0))
  }

  expect read(writer.take_text(), csv_of(sample.transfers()), sample.options()) == sample.mill()
}

test "tabs around the commas don't lose a faulty mark" with scenarios {
  lots = "lot\t,\tstage\t,\tresult\nB1\t,\tbale\t,\t\nB2\t,\tbale\t,\t\n"
    + "Y1\t,\tyarn\t,\tfaulty\nY2\t,\tyarn\t,faulty\t\n"
  expected = """
    4 lots in 2 stages, and 3 transfers. Marked: 2 faulty, 0 good.
    1 common suspect. Each leads to every faulty lot. The fewer good descendants, the likelier.

    lot  stage  faulty lots  good descendants
    B1   bale        2 of 2                 0

    """

  expect run_on("suspects", lots, "from,to\nB1,Y1\nB1,Y2\nB2,Y1\n")
    == CommandResult { stdout: expected }
}

test "tabs around semicolons and bars are dropped, in both files" with scenarios {
  lots = "lot\t;\tstage\t;\tresult\nB1\t;\tbale\t;\t\nB2\t;\tbale;\t\t\n"
    + "Y1\t;\tyarn\t;\tfaulty\nY2\t;\tyarn\t;\t\n"
  expected = """
    4 lots in 2 stages, and 3 transfers. Marked: 1 faulty, 0 good.
    3 lots to hold.

    lot  stage  because of   steps
    Y2   yarn   B2 (0 good)      1
    B1   bale   B1 (0 good)      0
    B2   bale   B2 (0 good)      0

    """

  expect run_on("hold", lots, "from\t|\tto\nB1\t|\tY1\nB2\t|\tY1\nB2\t|Y2\t\n")
    == CommandResult { stdout: expected }
}

test "tabs still separate cells if only the notes have commas" with scenarios {
  lots = "lot\tstage\tresult\tnotes, if any\nB1\tbale\t\twet, torn\nB2\tbale\t\t\n"
    + "Y1\tyarn\tfaulty\t\nY2\tyarn\tfaulty\t\n"
  expected = """
    4 lots in 2 stages, and 3 transfers. Marked: 2 faulty, 0 good.
    2 common suspects. Each leads to every faulty lot. The fewer good descendants, the likelier.

    lot  stage  faulty lots  good descendants
    Y1   yarn        2 of 2                 0
    B1   bale        2 of 2                 0

    """

  expect run_on("suspects", lots, "from\tto\nB1\tY1\nY1\tY2\nB2\tY2\n")
    == CommandResult { stdout: expected }
}

// Every name in the header has a tab on both sides, so tabs find the columns too.
test "tabs that line up the cells never change the answer" (
  sheet: Sheet,
  tabs: [(Number, Number); 7],
) {
  cells = sheet.cells()
  width = cells[0].size
  padded = List.filled_by(cells.size, row => List.filled_by(width, column => {
    (before, after) = tabs[(row * width + column) % tabs.size]
    least = Int(row == 0)
    cell = "\t".repeat(least + before % 2) + cells[row][column] + "\t".repeat(least + after % 2)
    cell.replace(sheet.separator(), "")
  }))

  expect sheet.answer_to(padded) == :accepted(sheet.sample.mill())
}

test "a space before a quote doesn't sway the guess between two separators" {
  transfers = "from;to;by, from, to\nB;Y;{each("", " ")}\"Ana, shed 1, shed 2\"\nB;Y;\nB;Y;\n"
  expect transfers_of(read(two_lots, transfers)) == ["B>Y"]
}

test "a row that only looks empty doesn't sway the guess between two separators" {
  empty = each(Unseen.all).text
  transfers = "{empty}\nfrom;to;by, from, to\n{empty}\n{empty}\nB;Y;\n"
  expect transfers_of(read(two_lots, transfers)) == ["B>Y"]
}

// The header fits two separators, so the guess may be wrong, but it has to be the same.
test "spaces and tabs never change which separator is guessed" (
  sample: Sample,
  is_comma: Bool,
  notes: [(Number, Bool); 3],
  paddings: [(Padding, Padding); 7],
) {
  divider: Divider = if is_comma { :comma } else { :semicolon }
  sheet = Sheet { sample, file: :transfers, divider, is_crlf: false }
  other = if is_comma { ";" } else { "," }
  var cells = sheet.cells()
  cells[0].push("by{other}from{other}to")
  for row in 1..cells.size {
    (items, is_quoted) = notes[row % notes.size]
    list = List.filled(items % 4, "1").join(other)
    cells[row].push(if is_quoted { "\"{list}\"" } else { list })
  }

  padded = List.filled_by(cells.size, row => List.filled_by(3, column => {
    (before, after) = paddings[(row * 3 + column) % paddings.size]
    "{before.text}{cells[row][column]}{after.text}"
  }))

  expect sheet.answer_to(padded) == sheet.answer_to(cells)
}

test "a guess that finds none of the columns isn't used" {
  transfers = "from,to,by; from; to; a|b|c|d|e|f\nB,Y,1|2|3|4|5|6\n"
  expect csv.guess_separator(transfers) == '|'
  expect transfers_of(read(two_lots, transfers)) == ["B>Y"]
}
