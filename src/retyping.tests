// Helpers for the tests that type one of a sample's files in other ways.
import csv
import ./helpers { Sample, csv_of }
import ./mill { Mill }
import ./problems { BadRecord, File }
import ./records { read }

pub table Divider | char: csv.Separator {
  comma           | ','
  semicolon       | ';'
  tab             | '\t'
  bar             | '|'
}

pub table Padding | text: Str {
  nothing         | ""
  space           | " "
  several         | " \u{2009} "
  no_break        | "\u{a0}"
  ideographic     | "\u{3000}"
  tab             | "\t"
}

pub table Unseen   | text: Str {
  zero_width_space | "\u{200b}"
  soft_hyphen      | "\u{ad}"
  hangul_filler    | "\u{3164}"
  tag              | "\u{e0041}"
  space            | " "
  no_break         | "\u{a0}"
}

// One of a sample's two files, as a table that a test can retype.
pub data Sheet { sample: Sample, file: File, divider: Divider, is_crlf: Bool }

pub fn Sheet.cells(self) -> List<List<Text>> {
  csv.rows(if @file == :lots { @sample.lots_csv() } else { csv_of(@sample.transfers()) }, ',')
}

pub fn Sheet.separator(self) -> Text { "{Char(@divider.char)}" }

// Joins the cells just as they are, and adds no quotes.
pub fn Sheet.typed(self, cells: [List<Text>]) -> Text {
  text = cells.map(row => row.join(@separator()) + "\n").join("")
  if @is_crlf { text.replace("\n", "\r\n") } else { text }
}

// Reads the sample's records, with `text` in place of this file.
pub fn Sheet.read_as(self, text: Str) -> Mill {
  match @file {
    :lots => read(text, csv_of(@sample.transfers()), @sample.options())
    :transfers => read(@sample.lots_csv(), text, @sample.options())
  }
}

pub type Answer = accepted(Mill) | refused(BadRecord) | no_complaint

pub fn Sheet.answer_to(self, cells: [List<Text>]) -> Answer {
  :accepted(@read_as(@typed(cells)) catch BadRecord(bad) { return :refused(bad) })
}
