import csv
import ./helpers { Number, Sample, Season, csv_of, has_route, transfers_of, two_lots }
import ./mill { Loop }
import ./problems { File }

test "each lot keeps its name, stage and mark, and each transfer is kept once" (sample: Sample) {
  records = sample.mill()
  expect records.stages == sample.drawn_stages()
  expect records.lots.map(lot => "{lot.name} {records.stages[lot.stage]} {lot.mark}").sorted()
    == List.filled_by(10, lot => "L{lot} {sample.stage_of(lot)} {sample.marks[lot]}")
  expect transfers_of(records).sorted()
    == Set.of(sample.transfers()).map(((from, to)) => "L{from}>L{to}").sorted()
}

test "a spreadsheet's export is read as it is" {
  records = read(
    "\u{feff}Stage; Lot ;Result;kg\r\nbale; B 1 ;;220,5\r\n;;;\r\nyarn;\"Y;1\";Faulty;90\r\n",
    "To\tFrom\nY;1\tB 1\n",
  )

  expect transfers_of(records) == ["B 1>Y;1"]
  expect records.lots[1].mark == :faulty
}

test "an empty row is skipped, whatever its width, and even above the header" {
  separator = each(",", ";", "\t", "|")
  empty = each("", "  ", ",", ",,,,", " , ").replace(",", separator)
  transfers = each("{empty}\nfrom,to\nB,Y\n", "from,to\n{empty}\nB,Y\n{empty}")
  expect transfers_of(read(two_lots, transfers.replace(",", separator))) == ["B>Y"]
}

test "other columns are ignored, even if two have the same name" {
  expect transfers_of(read(two_lots, "kg,from,kg,to\n220,B,90,Y\n")) == ["B>Y"]
  expect read(two_lots, "from,to,To\nB,Y,B\n") fails BadRecord {
    file: :transfers,
    line: 1,
    problem: :not_csv(:duplicate_column),
  }
}

test "commas in another column's name don't decide the separator" {
  expect transfers_of(read(two_lots, "from;to;kg, net, dry, total\n")) == []
}

test "a needed name inside another column's name doesn't decide the separator" {
  lots = "lot|stage|result|gin, lot, bale, year\nB|bale||Acme, 4, 17, 2026\n"
  expect read(lots, "from,to\n").lots.map(lot => copy lot.name) == ["B"]
}

table Divider | char: csv.Separator {
  comma       | ','
  semicolon   | ';'
  tab         | '\t'
  bar         | '|'
}

// These leave out "result", since a header that has all three names by two separators is ambiguous.
type Word = lot | stage | gin

// An unused column, whose name and cells are lists. It goes before the others if `is_first`.
data Extra { divider: Divider, words: [Word?; 6], is_first: Bool }

fn Extra.added_to(self, row: [Text], is_header: Bool) -> List<Text> {
  words = @words.filter_map(word => word).map(word => if is_header { "{word.name}" } else { "1" })
  cell: List<Text> = [(["see"] + words + ["below"]).join("{Char(@divider.char)}")]
  if @is_first { cell + row } else { row + cell }
}

test "the records are the same with any separator and any other column" (
  sample: Sample,
  divider: Divider,
  extra: Extra,
  has_empty_rows: Bool,
) {
  var writer = csv.Writer.for_programs(divider.char)
  for number, row in csv.rows(sample.lots_csv(), ',') {
    if has_empty_rows { writer.write_row([" "]) }
    writer.write_row(extra.added_to(row, number == 0))
  }

  expect read(writer.take_text(), csv_of(sample.transfers()), sample.options()) == sample.mill()
}

// One of a sample's two files, as a table that a test can retype.
data Sheet { sample: Sample, file: File, divider: Divider, is_crlf: Bool }

fn Sheet.cells(self) -> List<List<Text>> {
  csv.rows(if @file == :lots { @sample.lots_csv() } else { csv_of(@sample.transfers()) }, ',')
}

fn Sheet.separator(self) -> Text { "{Char(@divider.char)}" }

// Joins the cells just as they are, and adds no quotes.
fn Sheet.typed(self, cells: [List<Text>]) -> Text {
  text = cells.map(row => row.join(@separator()) + "\n").join("")
  if @is_crlf { text.replace("\n", "\r\n") } else { text }
}

// Reads the sample's records, with `text` in place of this file.
fn Sheet.read_as(self, text: Str) -> Mill {
  match @file {
    :lots => read(text, csv_of(@sample.transfers()), @sample.options())
    :transfers => read(@sample.lots_csv(), text, @sample.options())
  }
}

table Remark | text: Str {
  nothing    | ""
  plain      | "wet"
  quoted     | "\"wet\""
  ditto      | "\""
  left_open  | "\"wet"
  inches     | "5\""
}

test "whatever quotes are typed in a column of notes, no row is lost without a refusal" (
  sheet: Sheet,
  column: Number,
  remarks: [(Number, Remark); 3],
) {
  var cells = sheet.cells(), notes = List<Text>.filled(cells.size, "")
  for (row, remark) in remarks { notes[row % cells.size] = remark.text }
  for row, note in notes { cells[row].insert(column % (cells[row].size + 1), note) }

  records = sheet.read_as(sheet.typed(cells)) catch BadRecord(bad) {
    expect bad.file == sheet.file
    expect notes[bad.line - 1] is "\"" | "\"wet" | "5\""
    return
  }

  expect records == sheet.sample.mill()
}

type NotePart = word | separator | two_separators | other_separator | quote | line_break

fn quoted_note(parts: [NotePart], separator: Str) -> Text {
  texts = parts.map(part => match part {
    :word => "wet"
    :separator => "{separator}"
    :two_separators => separator.repeat(2)
    :other_separator => if separator == "," { ";" } else { "," }
    :quote => "\"\""
    :line_break => "\n"
  })

  "\"{texts.join("")}\""
}

// Two notes stand side by side in one row, which may be the header, so the second can open on a
// later line than its row does.
test "a long note is refused, where it opens, just if one of its lines could be a row" (
  sheet: Sheet,
  row: Number,
  column: Number,
  parts: [[NotePart; 6]; 2],
) {
  var cells = sheet.cells()
  noted_row = row % cells.size
  at = column % (cells[0].size + 1)
  notes = parts.map(note => quoted_note(note, sheet.separator()))
  for number in 0..cells.size {
    for note in notes.reversed() {
      cells[number].insert(at, if number == noted_row { note } else { "" })
    }
  }

  text = sheet.typed(cells)
  var opens_on = noted_row + 1
  for note in notes {
    inner_lines = text.lines()[opens_on..opens_on + note.count("\n")]
    if inner_lines.any(line => line.count(sheet.separator()) >= cells[0].size - 1) {
      expect sheet.read_as(text) fails BadRecord(bad)
        and bad == BadRecord { file: sheet.file, line: opens_on, problem: :swallowed_row }
      return
    }

    opens_on += inner_lines.size
  }

  expect sheet.read_as(text) == sheet.sample.mill()
}

test "a quote that would swallow a row is refused there, however its cell ends" {
  below = each("", "B,Y,\"\n", "B,Y,\"\nB,Y,\"\n", "B,Y,\"wet\"\n", "B,\",wet\n")
  expect read(two_lots, "from,to,notes\nB,Y,\"\nB,Y,\n{below}") fails BadRecord {
    file: :transfers,
    line: 2,
    problem: :swallowed_row,
  }
}

test "a quote can't swallow a row in the header, or in an empty row above or below it" {
  (transfers, line) = each(
    ("from,to,\"\nB,Y,\"\n", 1),
    ("\";from;to\n\"wet\";B;Y\n", 1),
    ("\"\n\",\nfrom,to\n", 1),
    ("from\tto\n\"\n\t\n\"\n", 2),
  )

  expect read(two_lots, transfers) fails BadRecord(bad)
    and bad == BadRecord { file: :transfers, line, problem: :swallowed_row }
}

table Padding | text: Str {
  nothing     | ""
  space       | " "
  several     | " \u{2009} "
  no_break    | "\u{a0}"
  ideographic | "\u{3000}"
  tab         | "\t"
}

data Style { before: Padding, is_quoted: Bool, after: Padding }

fn Sheet.styled(self, cell: Str, style: Style) -> Text {
  quote = if style.is_quoted { "\"" } else { "" }

  // Where tabs separate the cells, one isn't a space.
  "{style.before.text}{quote}{cell}{quote}{style.after.text}".replace(@separator(), "")
}

type Answer = accepted(Mill) | refused(BadRecord) | no_complaint

fn Sheet.answer_to(self, cells: [List<Text>]) -> Answer {
  :accepted(@read_as(@typed(cells)) catch BadRecord(bad) { return :refused(bad) })
}

// One cell may be left blank, so that refusals and their lines are compared too.
test "spaces around a cell, quoted or not, never change the answer" (
  sheet: Sheet,
  styles: [Style; 7],
  blanked: (Number, Number)?,
) {
  var cells = sheet.cells()
  width = cells[0].size
  if blanked is some((row, column)) { cells[row % cells.size][column % width] = "" }

  padded = List.filled_by(cells.size, row => List.filled_by(width, column => {
    sheet.styled(cells[row][column], styles[(row * width + column) % styles.size])
  }))

  expect sheet.answer_to(padded) == sheet.answer_to(cells)
}

// Every name in the header has a tab on both sides, so tabs find the columns too.
test "tabs that line up the cells never change the answer" (
  sheet: Sheet,
  tabs: [(Number, Number); 7],
) {
  cells = sheet.cells()
  width = cells[0].size
  padded = List.filled_by(cells.size, row => List.filled_by(width, column => {
    (before, after) = tabs[(row * width + column) % tabs.size]
    least = Int(row == 0)
    cell = "\t".repeat(least + before % 2) + cells[row][column] + "\t".repeat(least + after % 2)
    cell.replace(sheet.separator(), "")
  }))

  expect sheet.answer_to(padded) == :accepted(sheet.sample.mill())
}

test "a space before a quote doesn't sway the guess between two separators" {
  transfers = "from;to;by, from, to\nB;Y;{each("", " ")}\"Ana, shed 1, shed 2\"\nB;Y;\nB;Y;\n"
  expect transfers_of(read(two_lots, transfers)) == ["B>Y"]
}

// The header fits two separators, so the guess may be wrong, but it has to be the same.
test "spaces and tabs never change which separator is guessed" (
  sample: Sample,
  is_comma: Bool,
  notes: [(Number, Bool); 3],
  paddings: [(Padding, Padding); 7],
) {
  divider: Divider = if is_comma { :comma } else { :semicolon }
  sheet = Sheet { sample, file: :transfers, divider, is_crlf: false }
  other = if is_comma { ";" } else { "," }
  var cells = sheet.cells()
  cells[0].push("by{other}from{other}to")
  for row in 1..cells.size {
    (items, is_quoted) = notes[row % notes.size]
    list = List.filled(items % 4, "1").join(other)
    cells[row].push(if is_quoted { "\"{list}\"" } else { list })
  }

  padded = List.filled_by(cells.size, row => List.filled_by(3, column => {
    (before, after) = paddings[(row * 3 + column) % paddings.size]
    "{before.text}{cells[row][column]}{after.text}"
  }))

  expect sheet.answer_to(padded) == sheet.answer_to(cells)
}

test "a mistake in the header is reported on the header's line" {
  expect read("\n\nlot,stage\nB,bale\n", "from,to\n") fails BadRecord {
    file: :lots,
    line: 3,
    problem: :missing_column("result"),
  }

  expect read("\nlot,stage,result\n", "from,to\n") fails BadRecord {
    file: :lots,
    line: 2,
    problem: :no_lots,
  }
}

test "a lot may be listed before its source, and a repeated transfer counts once" {
  records = read("lot,stage,result\nY,yarn,\nA,bale,\nB,bale,\n", "from,to\nA,Y\nB,Y\nA,Y\n")
  expect transfers_of(records) == ["A>Y", "B>Y"]
}

fn expect_bad_lots(rows: Str, line: Int, take problem: Problem) {
  expected = BadRecord { file: :lots, line, problem }
  expect read("lot,stage,result\n{rows}", "from,to\n") fails BadRecord(bad) and bad == expected
}

test "a bad lot is refused with its line" {
  expect_bad_lots("", 1, :no_lots)
  expect_bad_lots("B,bale,\n\nB,yarn,\n", 4, :repeated_lot("B"))
  expect_bad_lots(" ,bale,\n", 2, :blank("lot"))
  expect_bad_lots("B,,\n", 2, :blank("stage"))
  expect_bad_lots("B,bale,bad\n", 2, :unknown_result("bad"))
  expect_bad_lots("\"B\n1\",bale,\n", 2, :swallowed_row)
  expect_bad_lots("B,\"ba\nle\",\n", 2, :unprintable("stage"))
  expect_bad_lots("A,bale,\nB,bale\n", 3, :not_csv(:wrong_cell_count))
}

test "a bad transfer is refused with its own line, wherever it is" (
  sample: Sample,
  position: u8,
  gap: Number,
) {
  rows = csv_of(sample.transfers()).lines().map(row => "{row}\r\n" + " ,\n".repeat(gap % 3))
  at = 1 + Int(position) % rows.size
  above = rows[..at].join("")
  expect read(sample.lots_csv(), above + "L0,L10\n" + rows[at..].join("")) fails BadRecord(bad)
    and bad
      == BadRecord { file: :transfers, line: above.count("\n") + 1, problem: :unknown_lot("L10") }
}

test "a missing column is refused" {
  expect read("lot,stage\nB,bale\n", "from,to\n") fails BadRecord {
    file: :lots,
    line: 1,
    problem: :missing_column("result"),
  }

  expect read(two_lots, "") fails BadRecord {
    file: :transfers,
    line: 1,
    problem: :missing_column("from"),
  }
}

test "a transfer has to name listed lots" {
  expect read(two_lots, "from,to\nB,Y\n" + each("b,Y", "B,b")) fails BadRecord {
    file: :transfers,
    line: 3,
    problem: :unknown_lot("b"),
  }
}

test "a lot can't be made from itself" {
  expect read(two_lots, "from,to\nB,B\n") fails Loop { names: ["B"] }
  expect read(two_lots + "C,cone,\n", "from,to\nB,Y\nY,C\nC,B\n") fails Loop {
    names: ["Y", "C", "B"],
  }
}

// The extra transfers may go in any direction, or from a lot to itself.
test "just the records with a loop are refused, by naming one" (
  sample: Sample,
  extra: [(Number, Number)?; 3],
) {
  transfers = sample.transfers() + extra.filter_map(link => link.map(((a, b)) => (Int(a), Int(b))))
  recorded = Set.of(transfers).map(((from, to)) => "L{from}>L{to}")
  records = read(sample.lots_csv(), csv_of(transfers), sample.options()) catch Loop(found) {
    names = found.names
    expect not names.is_empty() and Set.of(names).size == names.size
    for at, name in names { expect recorded.has("{name}>{names[(at + 1) % names.size]}") }
    return
  }

  expect every lot in 0..10 { not has_route(transfers, lot, lot) }
  expect transfers_of(records).sorted() == recorded.sorted()
}

test "a loop is found however long it is, and wherever it's listed" {
  size = each(1, 2, 3, 9, 10)
  ring = List.filled_by(size, lot => (9 - lot, 9 - (lot + 1) % size))
  lots = "lot,stage,result\n" + List.filled_by(10, lot => "L{lot},s{lot % 3},\n").join("")
  expect read(lots, csv_of(ring)) fails Loop(found) and found.names.size == size
  expect read(lots, csv_of(ring[1..])).transfer_count() == size - 1
}

test "a damaged file is read or refused, without a panic" (position: u8, byte: u8, in_lots: Bool) {
  var lots = copy two_lots.bytes, transfers = copy "from,to\n\"B\",Y\n".bytes
  edit damaged = if in_lots { lots } else { transfers }
  damaged[Int(position) % damaged.size] = byte
  _ = read(lots.utf8_lossy(), transfers.utf8_lossy()) catch _ {}
}

table Unseen       | text: Str {
  zero_width_space | "\u{200b}"
  soft_hyphen      | "\u{ad}"
  hangul_filler    | "\u{3164}"
  tag              | "\u{e0041}"
  space            | " "
  no_break         | "\u{a0}"
}

// Every column is read. One cell is emptied, or its whole row, and then each empty cell gets
// `blank`.
fn answer_with(blank: Str, season: Season, file: File, row: Int, column: Int?) -> Answer {
  var lots = csv.rows(season.lots_csv(), ',')
  for number, edit cells in lots {
    cells.push(if number == 0 { "tag" } else { "" })
  }

  var transfers = csv.rows(csv_of(season.sample.transfers()), ',')
  edit sheet = if file == :lots { lots } else { transfers }
  edit emptied = sheet[row % sheet.size]
  for at in 0..emptied.size {
    if column is none or column.map(n => n % emptied.size) == at { emptied[at] = "" }
  }

  texts = [lots, transfers].map(rows => {
    rows
      .map(cells => cells.map(cell => if cell == "" { blank } else { cell[..] }).join(","))
      .join("\n")
  })

  :accepted(read(texts[0], texts[1], Options { complaint: "neps", has_tags: true }) catch e {
    return match e {
      BadRecord(bad) => :refused(bad)
      UnknownComplaint(_) => :no_complaint
      Loop(_) => panic("a sample has no loop")
    }
  })
}

test "a cell of just invisible characters and spaces is read as an empty one" (
  season: Season,
  file: File,
  row: Number,
  column: Number?,
  parts: [Unseen; 3],
) {
  unseen = parts.map(part => part.text).join("")
  expect answer_with(unseen, season, file, row, column)
    == answer_with("", season, file, row, column)
}

test "a row that only looks empty doesn't sway the guess between two separators" {
  empty = each(Unseen.all).text
  transfers = "{empty}\nfrom;to;by, from, to\n{empty}\n{empty}\nB;Y;\n"
  expect transfers_of(read(two_lots, transfers)) == ["B>Y"]
}

test "a guess that finds none of the columns isn't used" {
  transfers = "from,to,by; from; to; a|b|c|d|e|f\nB,Y,1|2|3|4|5|6\n"
  expect csv.guess_separator(transfers) == '|'
  expect transfers_of(read(two_lots, transfers)) == ["B>Y"]
}

test "a tab between invisible characters is blank in an empty row, and refused in any other" {
  cell = "\u{200b}\t\u{200b}"
  expect transfers_of(read(two_lots, "from,to\n{cell},\nB,Y\n")) == ["B>Y"]
  expect_bad_lots("B,bale,{cell}\n", 2, :unprintable("result"))
}
