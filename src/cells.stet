// Decides what a cell says, and whether it's blank.
import unicode
import ./names { looks_blank }

// Whether a cell is just spaces and invisible characters. A mark of direction is invisible too, but
// it's a control character, which has to be refused.
pub fn is_blank(cell: Str) -> Bool {
  looks_blank(cell) and not cell.chars.any(c => c.is_unsafe_to_print() and not c.is_space())
}

// The cell without the spaces around it, or none if that leaves a control character. A blank cell's
// value is empty.
pub fn value_of(cell: Str) -> Text? {
  claim if result is some(value) { value.is_empty() or not looks_blank(value) }

  trimmed = unicode.trim(cell)
  if trimmed.chars.any(c => c.is_unsafe_to_print()) { return none }
  if is_blank(trimmed) { "" } else { trimmed }
}
