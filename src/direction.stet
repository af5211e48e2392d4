// Keeps names that are written from right to left in their place among other words.

// Returns a name that other words can follow. A browser would draw the next name or number on the
// far side of a right-to-left one, unless an invisible left-to-right mark ends it.
pub fn closed(name: Str) -> Text {
  if name.chars.any(c => is_right_to_left(c)) { "{name}\u{200e}" } else { "{name}" }
}

// These are the ranges that Unicode sets aside for such scripts.
fn is_right_to_left(c: Char) -> Bool {
  Int(c) is 0x590..=0x8ff | 0xfb1d..=0xfdff | 0xfe70..=0xfeff | 0x1_0800..=0x1_0fff
    | 0x1_e800..=0x1_efff
}
