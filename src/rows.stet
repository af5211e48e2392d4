// Splits CSV text into rows of cells. The library's reader doesn't say where a quoted cell opens,
// and only knows ASCII spaces, so it can't apply the rules for records that are typed by hand.
import csv
import scan
import unicode
import ./cells

// `cells` is the current row, and `line` is where it starts. `input_line` is where `input` is now.
pub type Reader {
  pub readonly cells: List<Text> = [],
  pub readonly line: Int = 1,
  input: scan.Scanner,
  input_line: Int = 1,
  separator: csv.Separator,
  unquoted_ends: AsciiSet,
  width: Int?,
}

// A quoted cell that opens on this line runs over a later one that could be a row.
pub data SwallowedRow { line: Int }

const quote_or_line_feed = ascii_set("\"\n")

// `width` is how many cells a row needs. Until that's known, a quoted cell may run over any line.
pub fn Reader.new(text: Str, separator: csv.Separator, width: Int? = none) -> Reader {
  Reader {
    input: scan.new(text.trim_prefix("\u{feff}")),
    separator,
    unquoted_ends: ascii_set_where(byte => byte == separator or byte is '"' | '\r' | '\n'),
    width,
  }
}

// Moves to the next row that isn't empty. A spreadsheet saves an empty row as a line of separators.
pub fn Reader.next(edit self) -> Bool {
  while not @input.is_at_end() {
    @line = @input_line
    @cells.clear()
    while @read_cell() {}
    if not @cells.all(cell => cells.is_blank(cell)) { return true }
  }

  false
}

// Moves to the next row, and returns its cells as the names of columns, or no names at the end.
pub fn Reader.next_as_header(edit self) -> List<Text> {
  if @next() { @cells.map(name => unicode.trim(name).lower_ascii()) } else { [] }
}

// The header as this separator splits it, or no names if it can't.
pub fn header_in(text: Str, separator: csv.Separator) -> List<Text> {
  var reader = Reader(text, separator)
  reader.next_as_header() catch _ { [] }
}

// Adds a cell to the row, and returns whether another follows it.
fn Reader.read_cell(edit self) -> Bool {
  @skip_spaces()
  is_quoted = @input.eat("\"")
  cell: Text = if is_quoted { @read_quoted() } else { @input.eat_until_one_of(@unquoted_ends) }
  @cells.push(cell)
  @skip_spaces()

  if @input.eat("\n") or @input.eat("\r\n") {
    @input_line += 1
    return false
  }

  after = @input.next() else return false
  if after == Char(@separator) { return true }
  kind: csv.ErrorKind = if after == '\r' {
    :bare_cr
  } else if is_quoted {
    :text_after_quote
  } else {
    :bare_quote
  }

  fail csv.ParseError { line: @input_line, kind }
}

// Whether this is a space of any kind, or a tab, that doesn't end a line.
pub fn is_padding(c: Char) -> Bool { c.is_space() and c is not '\r' | '\n' }

fn Reader.skip_spaces(edit self) {
  separator = Char(@separator)
  _ = @input.eat_chars_while(c => is_padding(c) and c != separator)
}

// Reads from just after a cell's opening quote to just after its closing one.
fn Reader.read_quoted(edit self) -> Text {
  opens_on = @input_line
  var cell = ""
  loop {
    cell.add(@input.eat_until_one_of(quote_or_line_feed))
    if @input.eat("\n") {
      if @could_line_be_row() { fail SwallowedRow { line: opens_on } }
      cell.push('\n')
      @input_line += 1
    } else if @input.eat("\"\"") {
      cell.push('"')
    } else if @input.eat("\"") {
      return cell
    } else {
      fail csv.ParseError { line: opens_on, kind: :unclosed_quote }
    }
  }
}

// Call this at the start of a line. It counts the separators in quotes too, since a stray quote
// above turns the line's own quotes inside out.
fn Reader.could_line_be_row(self) -> Bool {
  (line, _) = @input.rest.cut('\n')
  @width is some(width) and line.bytes.count(byte => byte == @separator) >= width - 1
}
