// Reads the quality manager's two CSV files: one of lots, and one of transfers.
import csv
import unicode
import ./mill { Lot, Mark, Mill }

pub type File = lots | transfers

pub type Problem =
  | not_csv(csv.ErrorKind)
  | missing_column(Text)
  | blank(Text)
  | unprintable(Text)
  | repeated_lot(Text)
  | unknown_result(Text)
  | unknown_stage(Text)
  | unknown_lot(Text)
  | no_lots

pub data BadRecord { file: File, line: Int, problem: Problem }

pub fn Problem.message(self) -> Text {
  match self {
    :not_csv(kind) => "{kind.message()}"
    :missing_column(column) => "there's no column called \"{column}\""
    :blank(column) => "\"{column}\" is blank"
    :unprintable(column) => "\"{column}\" has a line break or another control character in it"
    :repeated_lot(name) => "the lot \"{name}\" is listed twice"
    :unknown_result(word) => "a result is good, faulty or blank, and not \"{word}\""
    :unknown_stage(name) => "\"{name}\" isn't one of the stages that were given"
    :unknown_lot(name) => "\"{name}\" isn't in the list of lots"
    :no_lots => "there are no lots below the header"
  }
}

// If `stage_order` is empty, the stages come in the order that they're first listed.
pub fn read(lots_csv: Str, transfers_csv: Str, stage_order: [Text] = []) -> Mill {
  var stages = Set<Text>(), names = Set<Text>(), lots = List<Lot>()
  each_row(:lots, lots_csv, ["lot", "stage", "result"], row => {
    name = name_in(row, "lot")
    if not names.add(name) { fail Problem.repeated_lot(name) }
    stage_name = name_in(row, "stage")
    if not stage_order.is_empty() and not stage_order.has(stage_name) {
      fail Problem.unknown_stage(stage_name)
    }

    stages.add(stage_name)
    stage = stages.position(stage_name) else panic("the stage was just added")
    lots.push(Lot { name, stage, mark: mark_in(row) })
  })

  if lots.is_empty() { fail BadRecord { file: :lots, line: 1, problem: :no_lots } }
  each_row(:transfers, transfers_csv, ["from", "to"], row => {
    from = lot_in(row, "from", names)
    to = lot_in(row, "to", names)
    lots[to].sources.push(from)
  })

  if stage_order.is_empty() { return Mill.of(stages.keys(), lots) }

  // A stage with no lots is left out, or every transfer across it would be a reference.
  ordered = Set.of(stage_order.filter(name => stages.has(name)))
  for edit lot in lots {
    lot.stage = ordered.position(stages.key_at(lot.stage)) else panic("each lot's stage was given")
  }

  Mill.of(ordered.keys(), lots)
}

// Passes each row to `handle`, and adds the file and the line to any problem.
fn each_row(file: File, text: Str, columns: [Str], handle: fn(csv.Reader) fails Problem) {
  var line = 1
  {
    var reader = csv.named_reader(text, csv.guess_separator(text))
    reader.rename_columns(name => unicode.trim(name).lower_ascii())
    for column in columns {
      if not reader.names.any(name => name == column) { fail Problem.missing_column(column) }
    }

    while reader.next() {
      line = reader.line

      // A spreadsheet saves an empty row as a line of separators.
      if not reader.row.all(cell => cell.is_blank()) { handle(reader) }
    }
  } catch e {
    match e {
      csv.ParseError(error) => fail BadRecord {
        file,
        line: error.line,
        problem: :not_csv(error.kind),
      }
      Problem(problem) => fail BadRecord { file, line, problem }
    }
  }
}

fn cell_in(row: csv.Reader, column: Str) -> Text {
  cell = unicode.trim(row.get(column) else panic("each_row found the column"))
  if cell.chars.any(c => c.is_unsafe_to_print()) { fail Problem.unprintable(column) }
  cell
}

fn name_in(row: csv.Reader, column: Str) -> Text {
  name = cell_in(row, column)
  if name.is_empty() { fail Problem.blank(column) }
  name
}

fn lot_in(row: csv.Reader, column: Str, names: Set<Text>) -> Size {
  name = name_in(row, column)
  names.position(name) else fail Problem.unknown_lot(name)
}

fn mark_in(row: csv.Reader) -> Mark {
  word = cell_in(row, "result")
  match word.lower_ascii() {
    "" => :unmarked
    "good" => :good
    "faulty" => :faulty
    else => fail Problem.unknown_result(word)
  }
}
