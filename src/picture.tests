// These tests read the SVG as a person would: by what each cell lines up with.
import unicode
import ./helpers { Sample, Season, mill_of, single_spaced }

// A rectangle, with the radius of its corners and the words that show when you point at it.
data Shape { classes: List<Text>, at: Rectangle, radius: Int, tip: Text? }

// A line of text, where it starts, and the shape that's drawn just before it, such as its plate.
data Writing { classes: List<Text>, words: Text, x: Int, y: Int, is_upright: Bool, shape: Shape? }

// A lot's name, and the box behind it.
data Label { name: Text, caption: Text, plate: Shape, is_row: Bool, is_reference: Bool }

// One part of the page, in the order that it's drawn.
data Layer { shapes: List<Shape> = [], texts: List<Writing> = [] }

// The panel is drawn last, beginning with its frame. `body` is all that comes before it.
data Seen { page: Rectangle, body: Layer, panel: Layer, labels: List<Label>, cells: List<Shape> }

fn attribute(line: Str, name: Str) -> Str {
  (_, rest) = line.cut_text(" {name}='")
  (rest else panic("no {name} in {line}")).cut('\'').0
}

fn number(line: Str, name: Str) -> Int { attribute(line, name).to_int() else panic("not a number") }

fn classes_in(line: Str) -> List<Text> { attribute(line, "class").words().map(word => "{word}") }

fn tip_in(line: Str) -> Str? {
  (try line.cut_text("<title>").1).strip_suffix("</title></rect>")
}

fn shape_in(line: Str) -> Shape {
  at = Rectangle {
    x: number(line, "x"),
    y: number(line, "y"),
    width: number(line, "width"),
    height: number(line, "height"),
  }

  Shape {
    classes: classes_in(line),
    at,
    radius: if line.contains(" rx='") { number(line, "rx") } else { 0 },
    tip: tip_in(line),
  }
}

fn writing_in(line: Str, take shape: Shape?) -> Writing {
  Writing {
    classes: classes_in(line),
    words: line.trim_suffix("</text>").cut('>').1 else panic("a tag ends"),
    x: number(line, "x"),
    y: number(line, "y"),
    is_upright: line.contains("rotate"),
    shape,
  }
}

fn Writing.shape_before(self) -> Shape { @shape else panic("no shape comes before {@words}") }

fn Layer.shapes_of(self, class: Str) -> List<Shape> {
  @shapes.filter(shape => shape.classes.has(class))
}

fn Layer.texts_of(self, class: Str) -> List<Writing> {
  @texts.filter(text => text.classes.has(class))
}

fn label_of(text: Writing) -> Label {
  plate = text.shape_before()
  expect overlap(plate.at, Rectangle { x: text.x, y: text.y, width: 1, height: 1 })
  Label {
    name: text.words.cut(' ').0,
    caption: text.words,
    plate,
    is_row: not text.is_upright,
    is_reference: text.classes.has("borrowed"),
  }
}

fn look_at(picture: Str) -> Seen {
  lines = picture.lines()
  page = Rectangle {
    x: 0,
    y: 0,
    width: number(lines[0], "width"),
    height: number(lines[0], "height"),
  }

  paper_at = lines.find_where(line => line.starts_with("<rect class='page'")) else panic("no page")
  panel_at =
    lines.find_where(line => line.starts_with("<rect class='panel'")) else panic("no panel")
  body = layer_of(lines[paper_at + 1..panel_at])
  Seen {
    page,
    body,
    panel: layer_of(lines[panel_at..]),
    labels: body.texts_of("name").map(text => label_of(text)),
    cells: body.shapes_of("cell"),
  }
}

fn layer_of(lines: [Str]) -> Layer {
  var layer = Layer {}
  for at, line in lines {
    if line.starts_with("<rect") { layer.shapes.push(shape_in(line)) }
    if line.starts_with("<text") {
      follows_shape = at > 0 and lines[at - 1].starts_with("<rect")
      layer.texts.push(writing_in(line, if follows_shape { shape_in(lines[at - 1]) } else { none }))
    }
  }

  layer
}

fn overlap(a: Rectangle, b: Rectangle) -> Bool {
  a.x < b.x + b.width and b.x < a.x + a.width and a.y < b.y + b.height and b.y < a.y + a.height
}

// The one name in this cell's row, or in its column, anywhere on the page.
fn Seen.in_line_with(self, cell: Rectangle, is_row: Bool) -> Label {
  line = if is_row {
    Rectangle { ..cell, x: 0, width: @page.width }
  } else {
    Rectangle { ..cell, y: 0, height: @page.height }
  }

  found = @labels.filter(label => overlap(label.plate.at, line))
  expect found.size == 1 and found[0].is_row == is_row
  found[0]
}

// Material flows right and down, so a cell's source is the name to its left or above it.
fn Seen.ends_of(self, cell: Shape) -> (Label, Label) {
  row = @in_line_with(cell.at, true)
  column = @in_line_with(cell.at, false)
  expect (row.plate.at.x < cell.at.x) != (column.plate.at.y < cell.at.y)
  if row.plate.at.x < cell.at.x { (row, column) } else { (column, row) }
}

test "each transfer is one cell, in line with the names of its two lots" (sample: Sample) {
  seen = look_at(draw(sample.mill()))
  shown = seen.cells.map(cell => {
    (from, to) = seen.ends_of(cell)
    "{from.name}>{to.name}"
  })

  recorded = Set.of(sample.transfers()).map(((from, to)) => "L{from}>L{to}")
  expect shown.sorted() == recorded.sorted()
}

test "a lot has one lane for both of its grids, and any other is a reference" (sample: Sample) {
  seen = look_at(draw(sample.mill()))
  own = seen.labels.filter(label => not label.is_reference).map(label => copy label.name)
  expect own.sorted() == List.filled_by(10, lot => "L{lot}")

  for cell in seen.cells {
    (from, to) = seen.ends_of(cell)
    expect not to.is_reference
    expect from.is_reference
      == (sample.step_of(number_of(from)) + 1 != sample.step_of(number_of(to)))
    expect cell.classes.has("reference") == from.is_reference
  }
}

test "the stages are named in order, each in line with its own lots" (sample: Sample) {
  seen = look_at(draw(sample.mill()))
  tabs = seen.body.texts_of("stage-name")
  expect tabs.map(tab => copy tab.words) == sample.drawn_stages()
  for label in seen.labels {
    if label.is_reference { continue }
    (tab, plate) = (tabs[sample.step_of(number_of(label))].shape_before().at, label.plate.at)
    expect if label.is_row { tab.x == plate.x } else { tab.y == plate.y }
  }
}

test "names and cells are on the page, and don't cover each other" (sample: Sample) {
  seen = look_at(draw(sample.mill()))
  boxes = seen.cells.map(cell => cell.at) + seen.labels.map(label => label.plate.at)
  for at, box in boxes {
    expect box.x >= 0 and box.y >= 0
    expect box.x + box.width <= seen.page.width and box.y + box.height <= seen.page.height
    expect not boxes[..at].any(other => overlap(box, other))
  }
}

test "a cell's tip names its two lots, and just the references are round" (sample: Sample) {
  seen = look_at(draw(sample.mill()))
  for cell in seen.cells {
    (from, to) = seen.ends_of(cell)
    expect cell.tip == "{from.name} went into {to.name}"
    expect (2 * cell.radius == cell.at.width) == from.is_reference
  }
}

test "each cell is on one grid, and grids cover no name and no other grid" (sample: Sample) {
  seen = look_at(draw(sample.mill()))
  grids = seen.body.shapes_of("grid").map(grid => grid.at)
  for cell in seen.cells { expect grids.count(grid => overlap(grid, cell.at)) == 1 }
  for at, grid in grids {
    expect not grids[..at].any(other => overlap(grid, other))
    expect not seen.labels.any(label => overlap(grid, label.plate.at))
  }
}

test "each name fits in its box" (sample: Sample) {
  for label in look_at(draw(sample.mill())).labels {
    room = if label.is_row { label.plate.at.width } else { label.plate.at.height }

    // At 11 pixels, a character of the fixed-width font is 6.6 wide.
    expect 66 * label.caption.char_count() <= 10 * room
  }
}

test "each color that the picture uses is in its style sheet" (sample: Sample) {
  picture = draw(sample.mill())
  for line in picture.lines().filter(line => line.starts_with("<rect")) {
    expect classes_in(line).any(class => picture.contains("\n.{class} \{ fill: #"))
  }
}

test "a name can't put markup in the picture" {
  picture = draw(mill_of("<script&:<b> Y:yarn:faulty", "<script&>Y"))
  expect picture.contains("&lt;script&amp;")
  expect not picture.contains("<script") and not picture.contains("<b>")
}

// Without the left-to-right mark, a browser draws the next number on the far side of the name.
test "a name in Arabic doesn't change places with the numbers after it" {
  picture = draw(mill_of("قطن:بالة Y:yarn:faulty", "قطن>Y"))
  expect picture.contains(">قطن\u{200e} · 0 good<")
  expect picture.contains(">قطن\u{200e}  بالة\u{200e}        1 of 1 ")
}

table Alphabet | letters: Str {
  latin        | "lot"
  arabic       | "قطن"
  urdu         | "کپاس"
  hebrew       | "כותנה"
  thaana       | "ކަފަ"
}

// Whether each right-to-left run ends before the next space. Only a left-to-right letter or mark
// ends one, and until then, whatever follows is drawn to its left.
fn keeps_its_order(line: Str) -> Bool {
  var is_reversed = false
  for c in line.chars {
    if c is 'a'..='z' | 'A'..='Z' | '\u{200e}' { is_reversed = false }
    if unicode.script(c) is :arabic | :hebrew | :thaana { is_reversed = true }
    if c == ' ' and is_reversed { return false }
  }

  true
}

test "words stay in order in the picture and the report, in any alphabet" (
  sample: Sample,
  of_lots: [Alphabet; 10],
  of_stages: Alphabet,
) {
  var renamed = sample.mill()
  renamed.stages = renamed.stages.map(stage => "{stage}{of_stages.letters}")
  for index in 0..10 {
    renamed.lots[index].name = "{of_lots[index].letters}-{index}"
  }

  seen = look_at(draw(renamed))
  for text in seen.body.texts + seen.panel.texts { expect keeps_its_order(text.words) }
  for line in report.suspect_list(renamed).lines() { expect keeps_its_order(line) }
  for line in report.hold_list(renamed).lines() { expect keeps_its_order(line) }
}

fn number_of(label: Label) -> Int { label.name[1..].to_int() else panic("names are L0 to L9") }

// The class that the spec's words give to a lot's name, if it's a suspect.
fn blame_class(sample: Sample, lot: Int) -> Str? {
  if not sample.is_suspect(lot) { return none }
  is_beaten = any other in 0..10 {
    sample.is_suspect(other) and sample.good_count(other) < sample.good_count(lot)
  }

  if is_beaten { "suspect" } else { "likeliest" }
}

test "just the suspects' names are highlighted, with their good descendants" (sample: Sample) {
  for label in look_at(draw(sample.mill())).labels {
    lot = number_of(label)
    blamed = label.plate.classes.filter(class => class == "suspect" or class == "likeliest")
    mark = match sample.marks[lot] {
      :unmarked => ""
      :good => " ✓"
      :faulty => " ✗"
    }

    if blame_class(sample, lot) is some(class) {
      expect blamed == [class]
      expect label.caption == "L{lot}{mark} · {sample.good_count(lot)} good"
    } else {
      expect blamed.is_empty() and label.caption == "L{lot}{mark}"
      expect label.plate.classes[1] == if mark.is_empty() { "pale" } else { sample.marks[lot].name }
    }
  }
}

// The class for material that passed through one lot on its way to another, which may be the same.
fn route_class(sample: Sample, from: Int, to: Int) -> Str {
  upstream = List.filled_by(10, lot => lot).filter(lot => lot == from or sample.descends(lot, from))
  if not sample.marked(:faulty).any(lot => lot == to or sample.descends(to, lot)) {
    "plain"
  } else if upstream.any(lot => blame_class(sample, lot) == "likeliest") {
    "likeliest"
  } else if upstream.any(lot => sample.is_suspect(lot)) {
    "suspect"
  } else {
    "involved"
  }
}

test "a cell's color says which routes to the faulty lots it's on" (sample: Sample) {
  seen = look_at(draw(sample.mill()))
  for cell in seen.cells {
    (source, target) = seen.ends_of(cell)
    expect cell.classes[1] == route_class(sample, number_of(source), number_of(target))
  }
}

test "just the lanes that suspect material took are tinted" (sample: Sample) {
  expect_tints(sample, draw(sample.mill()))
}

fn expect_tints(sample: Sample, picture: Str) {
  seen = look_at(picture)
  tints = seen.body.shapes_of("route")
  for cell in seen.cells {
    (source, target) = seen.ends_of(cell)
    under = tints.filter(tint => overlap(tint.at, cell.at)).map(tint => copy tint.classes[1])
    expected = [number_of(source), number_of(target)].map(lot => "{route_class(sample, lot, lot)}")
    expect under == expected.filter(class => class == "suspect" or class == "likeliest")
  }
}

test "routes from two suspects take the likelier one's color where they join" {
  lots = "A:bale B:bale C:bale M:blend N:blend F1:yarn:faulty F2:yarn:faulty G:yarn:good"
  seen = look_at(draw(mill_of(lots, "A>M B>M C>M A>N B>N B>G M>F1 N>F2")))
  colors = seen.cells.map(cell => {
    (from, to) = seen.ends_of(cell)
    "{from.name}>{to.name} {cell.classes[1]}"
  })

  expect colors.sorted().join(", ")
    == "A>M likeliest, A>N likeliest, B>G plain, B>M suspect, "
      + "B>N suspect, C>M involved, M>F1 likeliest, N>F2 likeliest"
}

// A mill with this many lots in each stage, all fed by the first lot of the stage before.
fn mill_sized(sizes: [Int]) -> Mill {
  var lots = "", transfers = ""
  for stage, size in sizes {
    for lot in 0..size {
      lots.add("L{stage}.{lot}:s{stage} ")
      if stage > 0 { transfers.add("L{stage - 1}.0>L{stage}.{lot} ") }
    }
  }

  mill_of(lots, transfers)
}

type StageSize = Int where 1 <= it <= 25

test "the panel is on the page, and covers nothing" (first: StageSize, rest: [StageSize?; 6]) {
  seen = look_at(draw(mill_sized([Int(first)] + rest.filter_map(size => size.map(n => Int(n))))))
  frame = seen.panel.shapes[0].at
  expect frame.x + frame.width <= seen.page.width and frame.y + frame.height <= seen.page.height
  expect not seen.body.shapes.any(other => overlap(frame, other.at))
}

test "the panel gives the verdict, and colors each lot as the staircase does" (sample: Sample) {
  texts = look_at(draw(sample.mill())).panel.texts
  expect texts[0].words == sample.headline()

  rows = texts
    .filter(text => text.words.starts_with("L"))
    .map(text => "{text.shape_before().classes.join(" ")}: {single_spaced(text.words)}")
  expect rows == sample.listed()
    .map(lot => "{blame_class(sample, lot) else "involved"}: {sample.table_row(lot)}")
}

test "the panel lists the likeliest suspects, and counts the rest" {
  bales = List.filled_by(23, n => "B{n.zero_pad(2)}")
  lots = bales.map(bale => "{bale}:bale ").join("") + "F:yarn:faulty G:yarn:good"
  picture = draw(mill_of(lots, bales.map(bale => "{bale}>F ").join("") + "B00>G"))
  expect picture.contains(">23 common suspects<") and picture.contains(">and 3 more,")
  expect picture.contains(">B20  bale        1 of 1                 0<")
  expect not picture.contains(">B00  bale")
}

test "a complaint's two lines are below the summary, on the page and clear of the rest" (
  season: Season,
  is_long: Bool,
) {
  var records = season.mill()
  if is_long {
    records.complaint = mill.Complaint { name: "neps".repeat(100), set_aside: 0 }
  }

  seen = look_at(draw(records))

  // Just the title and the lines below it have no plate.
  header = seen.body.texts.filter(text => text.shape is none)
  lines = header[1..]
  expect lines.size == 3 and lines[..2].map(line => copy line.words) == report.opening(records)

  sample = season.blanked()
  total = Set.of(sample.transfers()).size
  expect lines[2].words
    == "Showing {sample.complaint_lots().size} of 10 lots and "
      + "{sample.complaint_transfers().size} of {total} transfer{if total == 1 { "" } else { "s" }}."

  var bottom = 40
  for line in lines {
    expect line.y >= bottom + 11
    bottom = line.y
    expect 10 * line.x + 66 * line.words.size <= 10 * seen.page.width
  }

  for shape in seen.body.shapes + seen.panel.shapes { expect shape.at.y > bottom }
}

test "a complaint's picture has just its lots, and a cell for each transfer between them" (
  season: Season,
) {
  sample = season.blanked()
  seen = look_at(draw(season.mill()))
  own = seen.labels.filter(label => not label.is_reference).map(label => number_of(label))
  expect own.sorted() == sample.complaint_lots()

  stages = sample.complaint_stages()
  var shown = List<(Int, Int)>()
  for cell in seen.cells {
    (source, target) = seen.ends_of(cell)
    (from, to) = (number_of(source), number_of(target))
    shown.push((from, to))
    expect cell.classes[1] == route_class(sample, from, to)
    expect source.is_reference
      == (stages.find(sample.stage_of(from)).map(step => step + 1)
        != stages.find(sample.stage_of(to)))
  }

  expect shown.sorted() == sample.complaint_transfers()
}

test "a complaint's picture has every route into its lots, and every lot to hold" (season: Season) {
  sample = season.blanked()
  picture = draw(season.mill())
  for (from, to) in sample.transfers() {
    if sample.faulty_lots_at(to) > 0 { expect picture.count(">L{from} went into L{to}<") == 1 }
  }

  labels = look_at(picture).labels
  for row in sample.held() { expect labels.any(label => number_of(label) == row.lot) }
}

// The words of each text with this class, and its plate's classes, without their places on the
// page.
fn Seen.plates_of(self, class: Str) -> List<(Text, List<Text>)> {
  @body.texts_of(class).map(text => (copy text.words, text.shape_before().classes))
}

test "a complaint's stages, names and panel read as in the whole mill's picture" (season: Season) {
  sample = season.blanked()
  (part, whole) = (look_at(draw(season.mill())), look_at(draw(sample.mill())))
  expect part.plates_of("stage-name")
    == whole.plates_of("stage-name").filter(((stage, _)) => sample.complaint_stages().has(stage))
  expect Set.of(whole.plates_of("name")).has_all(Set.of(part.plates_of("name")))
  expect part.panel.texts.map(text => copy text.words)
    == whole.panel.texts.map(text => copy text.words)
}

test "a complaint's lanes are tinted as in the whole mill's picture" (season: Season) {
  expect_tints(season.blanked(), draw(season.mill()))
}

test "a near miss's good descendants are counted though they aren't shown" {
  records = Mill {
    ..mill_of("A:bale F1:yarn:faulty F2:yarn:faulty G:cone:good", "A>F1 A>G"),
    complaint: mill.Complaint { name: "neps", set_aside: 0 },
  }

  picture = draw(records)
  expect picture.contains(">Showing 3 of 4 lots and 1 of 2 transfers.<")
  expect picture.contains(">A    bale        1 of 2                 1<")
  expect not picture.contains(">G ✓<") and not picture.contains(">cone<")
}
