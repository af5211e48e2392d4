// Works out what separates a file's cells. The header decides if it can. The library's guess only
// breaks a tie, since it goes by the shape of the rows, which lists in other columns can spoil.
import csv
import unicode
import ./rows

const separators: [csv.Separator; 4] = [',', ';', '\t', '|']

// `needed` are the names of the columns that the file should have.
pub fn separator_in(text: Str, needed: [Str]) -> csv.Separator {
  candidates = best_for_header(text, needed)
  if candidates is [only] { only } else { guess_from_rows(text, candidates) }
}

// The separators that find the most of the needed columns.
fn best_for_header(text: Str, needed: [Str]) -> List<csv.Separator> {
  most = separators.map(separator => columns_found(text, separator, needed)).max()
  best = separators.filter(separator => columns_found(text, separator, needed) == most)

  // If another separator finds every column, tabs only line the cells up.
  tabs_are_padding = most == needed.size and best.size > 1
  if tabs_are_padding { best.filter(separator => separator != '\t') } else { best }
}

fn columns_found(text: Str, separator: csv.Separator, needed: [Str]) -> Int {
  header = rows.header_in(text, separator)
  needed.count(column => header.has(column))
}

fn guess_from_rows(text: Str, candidates: [csv.Separator]) -> csv.Separator {
  visible = visible_text(text, keeps_tabs: candidates.has('\t'))
  guess = csv.guess_separator(visible)
  if not candidates.has(guess) { return candidates[0] }

  // A header that can't be split is refused, but a stray quote in it mustn't hide the separator.
  splits_header = not rows.header_in(text, guess).is_empty()
  if splits_header { guess } else { csv.guess_separator(visible.replace("\"", "")) }
}

// What can't be seen would sway the guess, which misses a quoted cell that follows a space, and
// counts a row that only looks empty.
fn visible_text(text: Str, keeps_tabs: Bool) -> Text {
  pieces = unicode.split_where(text, c => {
    if c == '\t' { not keeps_tabs } else { rows.is_padding(c) or unicode.is_default_ignorable(c) }
  })

  pieces.list().join("")
}
