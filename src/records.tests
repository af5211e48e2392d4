import csv
import ./helpers { Number, Sample, Season, csv_of, has_route, transfers_of, two_lots }
import ./mill { Loop }
import ./problems { File }
import ./retyping { Answer, Padding, Sheet, Unseen }

test "each lot keeps its name, stage and mark, and each transfer is kept once" (sample: Sample) {
  records = sample.mill()
  expect records.stages == sample.drawn_stages()
  expect records.lots.map(lot => "{lot.name} {records.stages[lot.stage]} {lot.mark}").sorted()
    == List.filled_by(10, lot => "L{lot} {sample.stage_of(lot)} {sample.marks[lot]}")
  expect transfers_of(records).sorted()
    == Set.of(sample.transfers()).map(((from, to)) => "L{from}>L{to}").sorted()
}

test "a spreadsheet's export is read as it is" {
  records = read(
    "\u{feff}Stage; Lot ;Result;kg\r\nbale; B 1 ;;220,5\r\n;;;\r\nyarn;\"Y;1\";Faulty;90\r\n",
    "To\tFrom\nY;1\tB 1\n",
  )

  expect transfers_of(records) == ["B 1>Y;1"]
  expect records.lots[1].mark == :faulty
}

test "an empty row is skipped, whatever its width, and even above the header" {
  separator = each(",", ";", "\t", "|")
  empty = each("", "  ", ",", ",,,,", " , ").replace(",", separator)
  transfers = each("{empty}\nfrom,to\nB,Y\n", "from,to\n{empty}\nB,Y\n{empty}")
  expect transfers_of(read(two_lots, transfers.replace(",", separator))) == ["B>Y"]
}

test "other columns are ignored, even if two have the same name" {
  expect transfers_of(read(two_lots, "kg,from,kg,to\n220,B,90,Y\n")) == ["B>Y"]
  expect read(two_lots, "from,to,To\nB,Y,B\n") fails BadRecord {
    file: :transfers,
    line: 1,
    problem: :not_csv(:duplicate_column),
  }
}

data Style { before: Padding, is_quoted: Bool, after: Padding }

fn Sheet.styled(self, cell: Str, style: Style) -> Text {
  quote = if style.is_quoted { "\"" } else { "" }

  // Where tabs separate the cells, one isn't a space.
  "{style.before.text}{quote}{cell}{quote}{style.after.text}".replace(@separator(), "")
}

// One cell may be left blank, so that refusals and their lines are compared too.
test "spaces around a cell, quoted or not, never change the answer" (
  sheet: Sheet,
  styles: [Style; 7],
  blanked: (Number, Number)?,
) {
  var cells = sheet.cells()
  width = cells[0].size
  if blanked is some((row, column)) { cells[row % cells.size][column % width] = "" }

  padded = List.filled_by(cells.size, row => List.filled_by(width, column => {
    sheet.styled(cells[row][column], styles[(row * width + column) % styles.size])
  }))

  expect sheet.answer_to(padded) == sheet.answer_to(cells)
}

test "a mistake in the header is reported on the header's line" {
  expect read("\n\nlot,stage\nB,bale\n", "from,to\n") fails BadRecord {
    file: :lots,
    line: 3,
    problem: :missing_column("result"),
  }

  expect read("\nlot,stage,result\n", "from,to\n") fails BadRecord {
    file: :lots,
    line: 2,
    problem: :no_lots,
  }
}

test "a lot may be listed before its source, and a repeated transfer counts once" {
  records = read("lot,stage,result\nY,yarn,\nA,bale,\nB,bale,\n", "from,to\nA,Y\nB,Y\nA,Y\n")
  expect transfers_of(records) == ["A>Y", "B>Y"]
}

fn expect_bad_lots(rows: Str, line: Int, take problem: Problem) {
  expected = BadRecord { file: :lots, line, problem }
  expect read("lot,stage,result\n{rows}", "from,to\n") fails BadRecord(bad) and bad == expected
}

test "a bad lot is refused with its line" {
  expect_bad_lots("", 1, :no_lots)
  expect_bad_lots("B,bale,\n\nB,yarn,\n", 4, :repeated_lot("B"))
  expect_bad_lots(" ,bale,\n", 2, :blank("lot"))
  expect_bad_lots("B,,\n", 2, :blank("stage"))
  expect_bad_lots("B,bale,bad\n", 2, :unknown_result("bad"))
  expect_bad_lots("\"B\n1\",bale,\n", 2, :swallowed_row)
  expect_bad_lots("B,\"ba\nle\",\n", 2, :unprintable("stage"))
  expect_bad_lots("A,bale,\nB,bale\n", 3, :not_csv(:wrong_cell_count))
}

test "a bad transfer is refused with its own line, wherever it is" (
  sample: Sample,
  position: u8,
  gap: Number,
) {
  rows = csv_of(sample.transfers()).lines().map(row => "{row}\r\n" + " ,\n".repeat(gap % 3))
  at = 1 + Int(position) % rows.size
  above = rows[..at].join("")
  expect read(sample.lots_csv(), above + "L0,L10\n" + rows[at..].join("")) fails BadRecord(bad)
    and bad
      == BadRecord { file: :transfers, line: above.count("\n") + 1, problem: :unknown_lot("L10") }
}

test "a missing column is refused" {
  expect read("lot,stage\nB,bale\n", "from,to\n") fails BadRecord {
    file: :lots,
    line: 1,
    problem: :missing_column("result"),
  }

  expect read(two_lots, "") fails BadRecord {
    file: :transfers,
    line: 1,
    problem: :missing_column("from"),
  }
}

test "a transfer has to name listed lots" {
  expect read(two_lots, "from,to\nB,Y\n" + each("b,Y", "B,b")) fails BadRecord {
    file: :transfers,
    line: 3,
    problem: :unknown_lot("b"),
  }
}

test "a lot can't be made from itself" {
  expect read(two_lots, "from,to\nB,B\n") fails Loop { names: ["B"] }
  expect read(two_lots + "C,cone,\n", "from,to\nB,Y\nY,C\nC,B\n") fails Loop {
    names: ["Y", "C", "B"],
  }
}

// The extra transfers may go in any direction, or from a lot to itself.
test "just the records with a loop are refused, by naming one" (
  sample: Sample,
  extra: [(Number, Number)?; 3],
) {
  transfers = sample.transfers() + extra.filter_map(link => link.map(((a, b)) => (Int(a), Int(b))))
  recorded = Set.of(transfers).map(((from, to)) => "L{from}>L{to}")
  records = read(sample.lots_csv(), csv_of(transfers), sample.options()) catch Loop(found) {
    names = found.names
    expect not names.is_empty() and Set.of(names).size == names.size
    for at, name in names { expect recorded.has("{name}>{names[(at + 1) % names.size]}") }
    return
  }

  expect every lot in 0..10 { not has_route(transfers, lot, lot) }
  expect transfers_of(records).sorted() == recorded.sorted()
}

test "a loop is found however long it is, and wherever it's listed" {
  size = each(1, 2, 3, 9, 10)
  ring = List.filled_by(size, lot => (9 - lot, 9 - (lot + 1) % size))
  lots = "lot,stage,result\n" + List.filled_by(10, lot => "L{lot},s{lot % 3},\n").join("")
  expect read(lots, csv_of(ring)) fails Loop(found) and found.names.size == size
  expect read(lots, csv_of(ring[1..])).transfer_count() == size - 1
}

test "a damaged file is read or refused, without a panic" (position: u8, byte: u8, in_lots: Bool) {
  var lots = copy two_lots.bytes, transfers = copy "from,to\n\"B\",Y\n".bytes
  edit damaged = if in_lots { lots } else { transfers }
  damaged[Int(position) % damaged.size] = byte
  _ = read(lots.utf8_lossy(), transfers.utf8_lossy()) catch _ {}
}

// Every column is read. One cell is emptied, or its whole row, and then each empty cell gets
// `blank`.
fn answer_with(blank: Str, season: Season, file: File, row: Int, column: Int?) -> Answer {
  var lots = csv.rows(season.lots_csv(), ',')
  for number, edit cells in lots {
    cells.push(if number == 0 { "tag" } else { "" })
  }

  var transfers = csv.rows(csv_of(season.sample.transfers()), ',')
  edit sheet = if file == :lots { lots } else { transfers }
  edit emptied = sheet[row % sheet.size]
  for at in 0..emptied.size {
    if column is none or column.map(n => n % emptied.size) == at { emptied[at] = "" }
  }

  texts = [lots, transfers].map(rows => {
    rows
      .map(cells => cells.map(cell => if cell == "" { blank } else { cell[..] }).join(","))
      .join("\n")
  })

  :accepted(read(texts[0], texts[1], Options { complaint: "neps", has_tags: true }) catch e {
    return match e {
      BadRecord(bad) => :refused(bad)
      UnknownComplaint(_) => :no_complaint
      Loop(_) => panic("a sample has no loop")
    }
  })
}

test "a cell of just invisible characters and spaces is read as an empty one" (
  season: Season,
  file: File,
  row: Number,
  column: Number?,
  parts: [Unseen; 3],
) {
  unseen = parts.map(part => part.text).join("")
  expect answer_with(unseen, season, file, row, column)
    == answer_with("", season, file, row, column)
}

test "a tab between invisible characters is blank in an empty row, and refused in any other" {
  cell = "\u{200b}\t\u{200b}"
  expect transfers_of(read(two_lots, "from,to\n{cell},\nB,Y\n")) == ["B>Y"]
  expect_bad_lots("B,bale,{cell}\n", 2, :unprintable("result"))
}
