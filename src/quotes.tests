// Quoted cells, and ditto marks that would swallow a row.
import server/scenarios { CommandResult }
import ./helpers { Number, two_faulty_yarns, two_lots }
import ./main { refusal, run_on }
import ./problems { BadRecord }
import ./records { read }
import ./retyping { Sheet }

const swallows =
  "a quote here would swallow a row, so spell out a ditto mark, or put a note on one line"

test "ditto marks are refused where the first one opens a cell" with scenarios {
  transfers = "from,to,notes\nB2,Y1,night shift\nB1,Y1,\"\nB1,Y2,\"\nB2,Y2,\n"
  expect run_on("suspects", two_faulty_yarns, transfers)
    == refusal(1, "transfers.csv: line 3: {swallows}")
}

test "ditto marks between spaces are refused too, below a real note" with scenarios {
  lots = "lot;notes;stage;result\nB1;\"wet\nwhen opened\";bale;\nB2; \" ;bale;\nB3; \" ;bale;\n"
    + "Y1;;yarn;faulty\n"
  expect run_on("draw", lots, "from;to\nB1;Y1\n") == refusal(1, "lots.csv: line 4: {swallows}")
}

test "a note may run over lines that couldn't be rows" with scenarios {
  transfers = "from,to,notes\nB1,Y1,\"wet, dried, turned\n\novernight, then checked\"\n"
    + "B1,Y2,\"\"\"\"\nB2,Y2,\n"
  expected = """
    4 lots in 2 stages, and 3 transfers. Marked: 2 faulty, 0 good.
    1 common suspect. Each leads to every faulty lot. The fewer good descendants, the likelier.

    lot  stage  faulty lots  good descendants
    B1   bale        2 of 2                 0

    """

  expect run_on("suspects", two_faulty_yarns, transfers) == CommandResult { stdout: expected }
}

test "other text outside quotes is refused with its line" with scenarios {
  (cell, message) = each(
    ("\"Y2\" x", "there's text after a cell's closing quote"),
    ("\"Y\" \"2\"", "there's text after a cell's closing quote"),
    ("x \"Y2\"", "an unquoted cell contains a quote"),
    ("Y\"2", "an unquoted cell contains a quote"),
  )

  expect run_on("suspects", two_faulty_yarns, "from,to\nB1, \"Y1\"\nB2, \"Y1\" \nB1, {cell}\n")
    == refusal(1, "transfers.csv: line 4: {message}")
}

test "a quote that would swallow a row is refused there, however its cell ends" {
  below = each("", "B,Y,\"\n", "B,Y,\"\nB,Y,\"\n", "B,Y,\"wet\"\n", "B,\",wet\n")
  expect read(two_lots, "from,to,notes\nB,Y,\"\nB,Y,\n{below}") fails BadRecord {
    file: :transfers,
    line: 2,
    problem: :swallowed_row,
  }
}

test "a quote can't swallow a row in the header, or in an empty row above or below it" {
  (transfers, line) = each(
    ("from,to,\"\nB,Y,\"\n", 1),
    ("\";from;to\n\"wet\";B;Y\n", 1),
    ("\"\n\",\nfrom,to\n", 1),
    ("from\tto\n\"\n\t\n\"\n", 2),
  )

  expect read(two_lots, transfers) fails BadRecord(bad)
    and bad == BadRecord { file: :transfers, line, problem: :swallowed_row }
}

table Remark | text: Str {
  nothing    | ""
  plain      | "wet"
  quoted     | "\"wet\""
  ditto      | "\""
  left_open  | "\"wet"
  inches     | "5\""
}

test "whatever quotes are typed in a column of notes, no row is lost without a refusal" (
  sheet: Sheet,
  column: Number,
  remarks: [(Number, Remark); 3],
) {
  var cells = sheet.cells(), notes = List<Text>.filled(cells.size, "")
  for (row, remark) in remarks { notes[row % cells.size] = remark.text }
  for row, note in notes { cells[row].insert(column % (cells[row].size + 1), note) }

  records = sheet.read_as(sheet.typed(cells)) catch BadRecord(bad) {
    expect bad.file == sheet.file
    expect notes[bad.line - 1] is "\"" | "\"wet" | "5\""
    return
  }

  expect records == sheet.sample.mill()
}

type NotePart = word | separator | two_separators | other_separator | quote | line_break

fn quoted_note(parts: [NotePart], separator: Str) -> Text {
  texts = parts.map(part => match part {
    :word => "wet"
    :separator => "{separator}"
    :two_separators => separator.repeat(2)
    :other_separator => if separator == "," { ";" } else { "," }
    :quote => "\"\""
    :line_break => "\n"
  })

  "\"{texts.join("")}\""
}

// Two notes stand side by side in one row, which may be the header, so the second can open on a
// later line than its row does.
test "a long note is refused, where it opens, just if one of its lines could be a row" (
  sheet: Sheet,
  row: Number,
  column: Number,
  parts: [[NotePart; 6]; 2],
) {
  var cells = sheet.cells()
  noted_row = row % cells.size
  at = column % (cells[0].size + 1)
  notes = parts.map(note => quoted_note(note, sheet.separator()))
  for number in 0..cells.size {
    for note in notes.reversed() {
      cells[number].insert(at, if number == noted_row { note } else { "" })
    }
  }

  text = sheet.typed(cells)
  var opens_on = noted_row + 1
  for note in notes {
    inner_lines = text.lines()[opens_on..opens_on + note.count("\n")]
    if inner_lines.any(line => line.count(sheet.separator()) >= cells[0].size - 1) {
      expect sheet.read_as(text) fails BadRecord(bad)
        and bad == BadRecord { file: sheet.file, line: opens_on, problem: :swallowed_row }
      return
    }

    opens_on += inner_lines.size
  }

  expect sheet.read_as(text) == sheet.sample.mill()
}
