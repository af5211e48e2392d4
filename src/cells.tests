// Spaces around a cell, and the cells and rows that are blank.
import csv
import server/scenarios { CommandResult }
import ./helpers { Number, Season, csv_of, transfers_of, two_lots }
import ./main { refusal, run_on }
import ./mill { Loop }
import ./problems { BadRecord, File, UnknownComplaint }
import ./records { Options, read }
import ./retyping { Answer, Padding, Sheet, Unseen }

test "spaces outside quotes are dropped, in both files and their headers" with scenarios {
  lots = "\"lot\" , \"stage\" , \"result\"\n \"B1, top\" , bale, \"\"\nB2, \"bale\" ,\n"
    + "Y1, yarn, \"faulty\" \nY2, yarn, faulty\n"
  transfers = "from, \"to\"\n  \"B1, top\", \"Y1\"\n\"B1, top\" ,\"Y2\" \nB2, \"Y2\"\n"
  expected = """
    4 lots in 2 stages, and 3 transfers. Marked: 2 faulty, 0 good.
    1 common suspect. Each leads to every faulty lot. The fewer good descendants, the likelier.

    lot      stage  faulty lots  good descendants
    B1, top  bale        2 of 2                 0

    """

  expect run_on("suspects", lots, transfers) == CommandResult { stdout: expected }
}

data Style { before: Padding, is_quoted: Bool, after: Padding }

fn Sheet.styled(self, cell: Str, style: Style) -> Text {
  quote = if style.is_quoted { "\"" } else { "" }

  // Where tabs separate the cells, one isn't a space.
  "{style.before.text}{quote}{cell}{quote}{style.after.text}".replace(@separator(), "")
}

// One cell may be left blank, so that refusals and their lines are compared too.
test "spaces around a cell, quoted or not, never change the answer" (
  sheet: Sheet,
  styles: [Style; 7],
  blanked: (Number, Number)?,
) {
  var cells = sheet.cells()
  width = cells[0].size
  if blanked is some((row, column)) { cells[row % cells.size][column % width] = "" }

  padded = List.filled_by(cells.size, row => List.filled_by(width, column => {
    sheet.styled(cells[row][column], styles[(row * width + column) % styles.size])
  }))

  expect sheet.answer_to(padded) == sheet.answer_to(cells)
}

test "an empty row is skipped, whatever its width, and even above the header" {
  separator = each(",", ";", "\t", "|")
  empty = each("", "  ", ",", ",,,,", " , ").replace(",", separator)
  transfers = each("{empty}\nfrom,to\nB,Y\n", "from,to\n{empty}\nB,Y\n{empty}")
  expect transfers_of(read(two_lots, transfers.replace(",", separator))) == ["B>Y"]
}

test "a tab between invisible characters is blank in an empty row, and refused in any other" {
  cell = "\u{200b}\t\u{200b}"
  expect transfers_of(read(two_lots, "from,to\n{cell},\nB,Y\n")) == ["B>Y"]
  expect read("lot,stage,result\nB,bale,{cell}\n", "from,to\n") fails BadRecord(bad)
    and bad == BadRecord { file: :lots, line: 2, problem: :unprintable("result") }
}

test "a row of just a mark of direction isn't empty" {
  expect read(two_lots, "from,to\n\u{200e},\n") fails BadRecord(bad)
    and bad == BadRecord { file: :transfers, line: 2, problem: :unprintable("from") }
}

test "a lot with no visible name is refused" with scenarios {
  lots = "lot,stage,result\nB1,bale,\n\u{200b},bale,\nY1,yarn,faulty\n"
  expect run_on("suspects", lots, "from,to\nB1,Y1\n\u{200b},Y1\n")
    == refusal(1, "lots.csv: line 3: \"lot\" is blank")
}

test "an invisible cell is no tag and no result" with scenarios {
  lots = "lot,stage,result,tag\nB1,bale,,\u{200b}\nB2,bale,\u{2060},0412\n"
    + "Y1,yarn,faulty,\u{200b} \u{ad}\n"
  expected = """
    3 lots in 2 stages, and 2 transfers. Marked: 1 faulty, 0 good.
    2 common suspects. Each leads to every faulty lot. The fewer good descendants, the likelier.

    lot  stage  faulty lots  good descendants
    B1   bale        1 of 1                 0
    B2   bale        1 of 1                 0

    """

  expect run_on("suspects --tags", lots, "from,to\nB1,Y1\n0412,Y1\n")
    == CommandResult { stdout: expected }
  expect run_on("suspects --tags", lots, "from,to\n\u{200b},Y1\n")
    == refusal(1, "transfers.csv: line 2: \"from\" is blank")
}

// Every column is read. One cell is emptied, or its whole row, and then each empty cell gets
// `blank`.
fn answer_with(blank: Str, season: Season, file: File, row: Int, column: Int?) -> Answer {
  var lots = csv.rows(season.lots_csv(), ',')
  for number, edit cells in lots {
    cells.push(if number == 0 { "tag" } else { "" })
  }

  var transfers = csv.rows(csv_of(season.sample.transfers()), ',')
  edit sheet = if file == :lots { lots } else { transfers }
  edit emptied = sheet[row % sheet.size]
  for at in 0..emptied.size {
    if column is none or column.map(n => n % emptied.size) == at { emptied[at] = "" }
  }

  texts = [lots, transfers].map(rows => {
    rows
      .map(cells => cells.map(cell => if cell == "" { blank } else { cell[..] }).join(","))
      .join("\n")
  })

  :accepted(read(texts[0], texts[1], Options { complaint: "neps", has_tags: true }) catch e {
    return match e {
      BadRecord(bad) => :refused(bad)
      UnknownComplaint(_) => :no_complaint
      Loop(_) => panic("a sample has no loop")
    }
  })
}

test "a cell of just invisible characters and spaces is read as an empty one" (
  season: Season,
  file: File,
  row: Number,
  column: Number?,
  parts: [Unseen; 3],
) {
  unseen = parts.map(part => part.text).join("")
  expect answer_with(unseen, season, file, row, column)
    == answer_with("", season, file, row, column)
}
