// Reads the quality manager's two CSV files: one of lots, and one of transfers.
import csv
import unicode
import ./ledger { Ledger }
import ./mill { Complaint, Mark, Mill }
import ./names { appearance, looks_blank }
import ./problems { BadRecord, File, Problem, UnknownComplaint }
import ./rows
import ./separator { separator_in }

// If `stage_order` is empty, the stages come in the order that they're first listed. If a
// `complaint` is chosen, only its lots stay faulty. If `has_tags`, a transfer may give a lot's tag
// in place of its name. The mill keeps no tags, so none can be shown.
pub fn read(
  lots_csv: Str,
  transfers_csv: Str,
  stage_order: [Text] = [],
  complaint: Str? = none,
  has_tags: Bool = false,
) -> Mill {
  // A name in the picture or the report can only mean one lot.
  claim if succeeds { result.lots.all_distinct(lot => lot.name) }
  claim if succeeds { result.lots.all_distinct(lot => appearance(lot.name)) }
  claim if succeeds {
    every lot in result.lots { not looks_blank(lot.name) }
  }

  var columns: List<Str> = ["lot", "stage", "result"]
  if complaint is not none { columns.push("complaint") }
  if has_tags { columns.push("tag") }

  var ledger = Ledger(), set_aside = 0
  last_line = each_row(:lots, lots_csv, columns, row => {
    name = name_in(row, "lot")
    stage_name = name_in(row, "stage")
    if not stage_order.is_empty() and not stage_order.has(stage_name) {
      fail Problem.unknown_stage(stage_name)
    }

    recorded = mark_in(row)
    mark = if complaint is some(chosen) {
      mark_under(chosen, recorded, cell_in(row, "complaint"))
    } else {
      recorded
    }

    if mark != recorded { set_aside += 1 }
    tag = if has_tags { tag_in(row) } else { none }
    ledger.add_lot(name, stage_name, mark, tag)
  })

  if ledger.lots.is_empty() {
    fail BadRecord { file: :lots, line: last_line, problem: :no_lots }
  }

  _ = each_row(:transfers, transfers_csv, ["from", "to"], row => {
    ledger.add_transfer(name_in(row, "from"), name_in(row, "to"))
  })

  if not stage_order.is_empty() { ledger.order_stages(stage_order) }
  var records = Mill.of(ledger.stages.keys(), ledger.lots)
  if complaint is some(name) {
    if records.count_marked(:faulty) == 0 { fail UnknownComplaint { name } }
    records.complaint = Complaint { name, set_aside }
  }

  records
}

// How a lot counts while the `chosen` complaint is followed, given its own mark and complaint.
fn mark_under(chosen: Str, recorded: Mark, complaint: Str) -> Mark {
  spec has_name = complaint.lower_ascii() == chosen.lower_ascii()
  claim fails == (has_name and recorded != :faulty)
  claim if succeeds {
    (result == :faulty) == has_name and (result == :good) == (recorded == :good)
  }

  is_chosen = complaint.equals_no_case_ascii(chosen)
  if is_chosen and recorded != :faulty { fail Problem.not_faulty(complaint) }
  if recorded == :faulty and not is_chosen { :unmarked } else { recorded }
}

data Row { header: [Text], cells: [Text] }

// Passes each row to `handle`, and adds the file and the line to any problem. Returns the line of
// the last row, or of the header if there are none.
fn each_row(file: File, text: Str, columns: [Str], handle: fn(Row) fails Problem) -> Int {
  separator = separator_in(text, columns)

  // The header is read twice, since a quote in it can swallow a row too.
  width = max(rows.header_in(text, separator).size, columns.size)
  var reader = rows.Reader(text, separator, width), line = 1
  {
    header = reader.next_as_header()
    if not header.is_empty() { line = reader.line }
    for column in columns {
      count = header.count(name => name == column)
      if count == 0 { fail Problem.missing_column(column) }
      if count > 1 { fail Problem.not_csv(:duplicate_column) }
    }

    while reader.next() {
      line = reader.line
      if reader.cells.size != header.size { fail Problem.not_csv(:wrong_cell_count) }
      handle(Row { header, cells: reader.cells })
    }
  } catch e {
    match e {
      csv.ParseError(error) => fail BadRecord {
        file,
        line: error.line,
        problem: :not_csv(error.kind),
      }
      rows.SwallowedRow(cell) => fail BadRecord { file, line: cell.line, problem: :swallowed_row }
      Problem(problem) => fail BadRecord { file, line, problem }
    }
  }

  line
}

// A cell that looks blank is returned as an empty one.
fn cell_in(row: Row, column: Str) -> Text {
  claim if succeeds { result.is_empty() or not looks_blank(result) }

  at = row.header.find_where(name => name == column) else panic("each_row found the column")
  cell = unicode.trim(row.cells[at])
  if cell.chars.any(c => c.is_unsafe_to_print()) { fail Problem.unprintable(column) }
  if looks_blank(cell) { "" } else { cell }
}

fn name_in(row: Row, column: Str) -> Text {
  name = cell_in(row, column)
  if name.is_empty() { fail Problem.blank(column) }
  name
}

fn tag_in(row: Row) -> Text? {
  tag = cell_in(row, "tag")
  if tag.is_empty() { none } else { tag }
}

fn mark_in(row: Row) -> Mark {
  word = cell_in(row, "result")
  match word.lower_ascii() {
    "" => :unmarked
    "good" => :good
    "faulty" => :faulty
    else => fail Problem.unknown_result(word)
  }
}
