import server/scenarios { CommandResult }
import ./main { refusal, run_on }
import ./problems { BadRecord }
import ./records { read }

// What a person sees, and three ways to type it. No two of these are the same to the program.
table Glyph   | plain: Str | other: Str         | third: Str {
  space       | " "        | "\u{a0}"           | "\u{3000}"
  e           | "e"        | "e"                | "e"
  capital     | "E"        | "E"                | "E"
  acute       | "\u{e9}"   | "e\u{301}"         | "e\u{34f}\u{301}"
  two_accents | "\u{1ec7}" | "e\u{323}\u{302}"  | "\u{ea}\u{200d}\u{323}"
  korean      | "\u{d55c}" | "\u{d558}\u{11ab}" | "\u{1112}\u{1161}\u{11ab}"
  cyrillic    | "\u{435}"  | "\u{435}"          | "\u{435}"
  full_width  | "\u{ff45}" | "\u{ff45}"         | "\u{ff45}"
}

table Invisible    | text: Str {
  nothing          | ""
  zero_width_space | "\u{200b}"
  soft_hyphen      | "\u{ad}"
  byte_order_mark  | "\u{feff}"
  tag              | "\u{e0041}"
}

type Position = Int where 0 <= it <= 2
data Typing { spelling: Position, before: Invisible, after: Invisible }

// The digit keeps a name from being blank.
fn name_of(parts: [Text]) -> Text { "{parts[0]}{parts[1]}1{parts[2]}" }

fn as_seen(glyphs: [Glyph]) -> Text { name_of(glyphs.map(glyph => "{glyph.plain}")).trim() }

fn as_typed(glyphs: [Glyph], typings: [Typing]) -> Text {
  name_of(List.filled_by(3, at => {
    (glyph, typing) = (glyphs[at], typings[at])
    spelled = [glyph.plain, glyph.other, glyph.third][typing.spelling]
    "{typing.before.text}{spelled}{typing.after.text}"
  }))
}

fn lots_called(first: Str, second: Str) -> Text {
  "lot,stage,result\n{first},bale,\nY,yarn,\n{second},blend,good\n"
}

test "a lot that's listed again under a name that looks alike is refused" with scenarios {
  (rows, line, first, second) = each(
    ("B1,bale,\nB1\u{200b},bale,\nY1,yarn,faulty\nY2,yarn,faulty\n", 3, "B1", "B1\u{200b}"),
    (
      "Per\u{fa} 1,bale,\nY1,yarn,faulty\nY2,yarn,faulty\nPeru\u{301}\u{a0}1,bale,\n",
      5,
      "Per\u{fa} 1",
      "Peru\u{301}\u{a0}1",
    ),
  )

  message = "the lot \"{second}\" is listed twice, under names that only look alike"
  expect run_on("suspects", "lot,stage,result\n{rows}", "from,to\n{first},Y1\n{second},Y2\n")
    == refusal(1, "lots.csv: line {line}: {message}")
}

test "case, accents and a space still tell lots apart" with scenarios {
  lots = "lot,stage,result\nPerú 1,bale,\nPeru 1,bale,\nperu 1,bale,\nPeru1,bale,\n"
    + "Y1,yarn,faulty\nY2,yarn,good\n"
  expected = """
    6 lots in 2 stages, and 4 transfers. Marked: 1 faulty, 1 good.
    2 common suspects. Each leads to every faulty lot. The fewer good descendants, the likelier.

    lot     stage  faulty lots  good descendants
    Perú 1  bale        1 of 1                 0
    Peru 1  bale        1 of 1                 1

    """

  expect run_on("suspects", lots, "from,to\nPerú 1,Y1\nPeru 1,Y1\nPeru 1,Y2\nperu 1,Y2\n")
    == CommandResult { stdout: expected }
}

test "a lot is refused just if it looks like an earlier one, and no name is respelled" (
  glyphs: [Glyph; 3],
  change: (Position, Glyph)?,
  typings: [[Typing; 3]; 2],
) {
  var changed = glyphs
  if change is some((at, glyph)) { changed[at] = glyph }
  first = as_typed(glyphs, typings[0])
  second = as_typed(changed, typings[1])
  lots = lots_called(first, second)

  if as_seen(glyphs) == as_seen(changed) {
    expect read(lots, "from,to\n") fails BadRecord { file: :lots, line: 4, .. }
  } else {
    expect read(lots, "from,to\n").lots.map(lot => lot.name[..])
      == [unicode.trim(first), "Y", unicode.trim(second)]
  }
}

// These are Default_Ignorable_Code_Point and White_Space, from Unicode's own lists.
const ignorable_ranges = [
  (0xad, 0xad),
  (0x34f, 0x34f),
  (0x61c, 0x61c),
  (0x115f, 0x1160),
  (0x17b4, 0x17b5),
  (0x180b, 0x180f),
  (0x200b, 0x200f),
  (0x202a, 0x202e),
  (0x2060, 0x206f),
  (0x3164, 0x3164),
  (0xfe00, 0xfe0f),
  (0xfeff, 0xfeff),
  (0xffa0, 0xffa0),
  (0xfff0, 0xfff8),
  (0x1_bca0, 0x1_bca3),
  (0x1_d173, 0x1_d17a),
  (0xe_0000, 0xe_0fff),
]

const spaces = "\t\u{b}\u{c} \u{85}\u{a0}\u{1680}\u{2000}\u{2001}\u{2002}\u{2003}\u{2004}\u{2005}"
  + "\u{2006}\u{2007}\u{2008}\u{2009}\u{200a}\u{2028}\u{2029}\u{202f}\u{205f}\u{3000}"

test "no invisible character and no kind of space makes a second lot" {
  var twins = spaces.char_list().map(space => "B{space}1")
  for (low, high) in ignorable_ranges {
    for code in low..=high {
      twins.push("B 1{Char.of(u32(code)) else panic("it's a character")}")
    }
  }

  for twin in twins {
    expect read(lots_called("B 1", twin), "from,to\n") fails BadRecord { line: 4, .. }
  }
}

test "no invisible character and no kind of space is a name by itself" {
  var unseen = spaces.char_list()
  for (low, high) in ignorable_ranges {
    for code in low..=high {
      unseen.push(Char.of(u32(code)) else panic("it's a character"))
    }
  }

  for c in unseen {
    expect read(lots_called("B", "\u{ad}{c}\u{ad}"), "from,to\n") fails BadRecord(bad)
      and bad.line == 4
      and bad.problem == if c.is_unsafe_to_print() { :unprintable("lot") } else { :blank("lot") }
  }
}

test "a transfer has to give a name exactly as it's listed" {
  name = each("Per\u{fa} 1\u{200b}", "Peru\u{301} 1", "Per\u{fa}\u{a0}1")
  expect read(lots_called("Per\u{fa} 1", "M"), "from,to\n{name},Y\n") fails BadRecord(bad)
    and bad == BadRecord { file: :transfers, line: 2, problem: :unknown_lot(name) }
}
