// Says which names a reader can't tell apart.
import unicode

// Two names look alike if this is the same for both. It's only for comparing, and is never shown.
pub fn appearance(name: Str) -> Text {
  var visible = ""
  for c in name.chars {
    if not unicode.is_default_ignorable(c) {
      visible.push_char(if c.is_space() { ' ' } else { c })
    }
  }

  // These come last, since an invisible character may stand outside a space, or before an accent.
  unicode.nfc(visible.trim())
}

// Whether a reader would see nothing at all.
pub fn looks_blank(text: Str) -> Bool {
  text.chars.all(c => c.is_space() or unicode.is_default_ignorable(c))
}
