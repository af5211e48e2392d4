// Finds the needed columns in a file's header, so that each row's cells can be read by name.
import csv
import ./cells
import ./names { looks_blank }
import ./problems { BadRecord, File, Problem }
import ./rows
import ./separator { separator_in }

pub type Row { header: [Text], cells: [Text] }

// What's in one of the needed columns, which is empty if the cell is blank.
pub fn Row.value(self, column: Str) -> Text {
  claim if succeeds { result.is_empty() or not looks_blank(result) }

  at = @header.find_where(name => name == column) else panic("each_row found the column")
  cells.value_of(@cells[at]) else fail Problem.unprintable(column)
}

pub fn Row.required(self, column: Str) -> Text {
  value = @value(column)
  if value.is_empty() { fail Problem.blank(column) }
  value
}

// Passes each row to `handle`, and adds the file and the line to any problem. Returns the line of
// the last row, or of the header if there are none.
pub fn each_row(file: File, text: Str, needed: [Str], handle: fn(Row) fails Problem) -> Int {
  separator = separator_in(text, needed)

  // The header is read twice, since a quote in it can swallow a row too.
  width = max(rows.header_in(text, separator).size, needed.size)
  var reader = rows.Reader(text, separator, width), line = 1
  {
    header = reader.next_as_header()
    if not header.is_empty() { line = reader.line }
    check_header(header, needed)

    while reader.next() {
      line = reader.line
      if reader.cells.size != header.size { fail Problem.not_csv(:wrong_cell_count) }
      handle(Row { header, cells: reader.cells })
    }
  } catch e {
    match e {
      csv.ParseError(error) => fail BadRecord {
        file,
        line: error.line,
        problem: :not_csv(error.kind),
      }
      rows.SwallowedRow(cell) => fail BadRecord { file, line: cell.line, problem: :swallowed_row }
      Problem(problem) => fail BadRecord { file, line, problem }
    }
  }

  line
}

fn check_header(header: [Text], needed: [Str]) {
  for column in needed {
    count = header.count(name => name == column)
    if count == 0 { fail Problem.missing_column(column) }
    if count > 1 { fail Problem.not_csv(:duplicate_column) }
  }
}
