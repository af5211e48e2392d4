// The verdict and the key, which stand in the empty corner above the staircase.
import markup
import ./geometry { Rectangle }
import ./highlights { Highlight }
import ./mill { Mill }
import ./report { Verdict }
import ./svg { line_height }
import ./tracing { Finding }

const max_listed = 20
const padding = 16
const swatch_size = 14
const indent = 22
const baseline = 11  // below the top of a line

// A blank swatch only indents its line.
type Swatch = square(Text) | disc(Text) | blank

// `class` is the text's, and a swatch holds its own.
data Line { words: Text = "", class: Text = "", swatch: Swatch? = none }

pub type Panel { lines: List<Line> }

pub fn Panel.new(records: Mill, found: [Finding], highlights: [Highlight]) -> Panel {
  proved require tracing.are_findings(found, records.lots)

  verdict = report.verdict(records, found)
  opening: List<Line> = [
    Line { words: verdict.headline, class: "heading" },
    Line { words: verdict.advice },
  ]
  Panel { lines: opening + listing(records, found, highlights, verdict) + key() }
}

fn listing(
  records: Mill,
  found: [Finding],
  highlights: [Highlight],
  verdict: Verdict,
) -> List<Line> {
  if verdict.lots.is_empty() { return [] }
  listed = verdict.lots.first_items(max_listed)
  text = report.lot_table(records, found, listed)
  rows = text.lines()
  var lines: List<Line> = [Line {}, Line { words: rows[0], class: "columns", swatch: :blank }]
  for at, lot in listed {
    blame = highlights[lot].blame
    color = if blame.is_suspicious() { blame.name } else { "involved" }
    lines.push(Line { words: rows[at + 1], swatch: :square(color) })
  }

  if verdict.lots.size > listed.size {
    rest = (verdict.lots.size - listed.size).with_commas()
    lines.push(Line { words: "and {rest} more, which the suspects command lists" })
  }

  lines
}

fn key() -> List<Line> {
  [
    Line {},
    Line { words: "How to read it", class: "heading" },
    Line { words: "Each cell is one transfer. To follow a lot back, go left or up from its" },
    Line { words: "name to a cell, turn the corner, and go on to the source's name." },
    Line {},
    Line {
      words: "from a suspect with the fewest good descendants, toward a complaint",
      swatch: :square("likeliest"),
    },
    Line { words: "from another common suspect, toward a complaint", swatch: :square("suspect") },
    Line { words: "from any other source, toward a complaint", swatch: :square("involved") },
    Line { words: "leads to no complaint", swatch: :square("plain") },
    Line {
      words: "a reference: the lot in italics isn't from the stage just before",
      swatch: :disc("plain"),
    },
    Line { words: "✗ marked faulty", swatch: :square("faulty") },
    Line { words: "✓ marked good", swatch: :square("good") },
  ]
}

fn Line.indent(self) -> Int {
  if @swatch is none { 0 } else { indent }
}

pub fn Panel.width(self) -> Int {
  widest = @lines.map(line => line.indent() + svg.text_length(line.words)).max()
  (widest else panic("there's always a key")) + 2 * padding
}

pub fn Panel.height(self) -> Int { @lines.size * line_height + 2 * padding }

pub fn Panel.shapes(self, frame: Rectangle) -> List<Html> {
  var shapes: List<Html> = [svg.rectangle("panel", frame)]
  for at, line in @lines {
    (x, y) = (frame.x + padding, frame.y + padding + at * line_height)
    place = Rectangle { x, y, width: swatch_size, height: swatch_size }
    match line.swatch {
      some(:square(class)) => shapes.push(svg.mark(class, place, false, line.words))
      some(:disc(class)) => shapes.push(svg.mark(class, place, true, line.words))
      some(:blank) | none => {}
    }

    if not line.words.is_empty() {
      shapes.push(svg.text(line.class, x + line.indent(), y + baseline, line.words))
    }
  }

  shapes
}
