// Draws the staircase as SVG.
import markup
import ./direction
import ./excerpt { Excerpt }
import ./geometry { Band, Rectangle, Span, tab_width }
import ./highlights { Highlight }
import ./layout { Grid }
import ./mill { Mill }
import ./ordering
import ./page { Page, staircase_left }
import ./panel { Panel }
import ./report
import ./svg
import ./tracing { Finding }

const name_padding = 6   // from the end of a name's box to its text
const plate_gap = 2      // from the end of a name's box to its plate
const baseline_drop = 4  // from the middle of a plate to its text's baseline
const stage_colors = 6   // as in style.html

// The whole mill, what's been found out about each of its lots, and the part that's shown.
type Subject {
  records: read Mill,
  found: List<Finding>,
  highlights: List<Highlight>,
  shown: read Excerpt,
}
  claim tracing.are_findings(@found, @records.lots)
  claim highlights.blames_suspects(@highlights, @records.lots)
  claim excerpt.is_excerpt_of(@shown, @records)

// Grids and bands number the lots that are shown. This gives such a lot's index in the whole mill.
fn Subject.origin(self, lot: Size) -> Size { @shown.lot_origins[lot] }

pub fn draw(records: Mill) -> Text {
  claim draw_subject.calls.size == 1
  claim before draw_subject(subject) { subject.records == records }

  found = tracing.findings(records)
  shown = excerpt.to_show(records, found)
  draw_subject(Subject { records, found, highlights: highlights.of_lots(records, found), shown })
}

fn draw_subject(subject: Subject) -> Text {
  // Each of the shown grids has its cells drawn once, where its own two bands cross.
  claim add_cells.calls.size == subject.shown.part.stages.size
  claim before add_cells(_, _, grid, sources, targets) {
    number = add_cells.calls.size
    (last layout.grids(laid_out, _) returned grids
        and laid_out == subject.shown.part
        and grids.get(number) == grid)
      and last geometry.bands returned bands
      and bands.get(number) == sources
      and bands.get(number + 1) == targets
  }

  part = subject.shown.part
  page = Page { header: header_lines(subject) }
  grids = layout.grids(part, ordering.ranks(part))
  bands = geometry.bands(grids, staircase_left, page.staircase_top(), (number, lots) => {
    name_length(subject, number, lots)
  })

  panel = Panel(subject.records, subject.found, subject.highlights)
  panel_frame = page.frame_for(panel, bands)

  var shapes = page.header_shapes()
  for number, grid in grids {
    add_grid(edit shapes, subject, grid, bands[number], bands[number + 1])
  }

  for number, band in bands { add_names(edit shapes, subject, number, band) }
  shapes.append(panel.shapes(panel_frame))
  page.document(shapes, bands, panel_frame)
}

fn header_lines(subject: Subject) -> List<Text> {
  records = subject.records
  var lines = report.opening(records)
  if records.complaint is not none { lines.push(report.showing(subject.shown.part, records)) }
  lines
}

fn name_length(subject: Subject, band_number: Int, lots: [Size]) -> Size {
  longest =
    lots.map(lot => svg.text_length(caption(subject, subject.origin(lot)))).max() else return 0
  heading = if band_number > 0 { subject.shown.part.stages[band_number - 1] } else { "" }
  max(longest, svg.text_length(heading)) + 2 * name_padding
}

// A lot's name, with its mark, and with its count of good descendants if it's a suspect.
fn caption(subject: Subject, index: Size) -> Text {
  spec lots = subject.records.lots
  claim result.starts_with(lots[index].name)
  claim if tracing.is_common_source(lots, index) {
    result.ends_with(" · " + decimal_with_commas(tracing.good_descendants(lots, index)) + " good")
  }

  lot = subject.records.lots[index]
  found = subject.found[index]
  mark = match lot.mark {
    :unmarked => ""
    :good => " ✓"
    :faulty => " ✗"
  }

  count = if found.is_suspect { " · {found.good_count.with_commas()} good" } else { "" }
  "{direction.closed(lot.name)}{mark}{count}"
}

fn add_grid(edit shapes: List<Html>, subject: Subject, grid: Grid, sources: Band, targets: Band) {
  proved require geometry.is_sound(sources) and geometry.is_sound(targets)
  proved require geometry.cross_in(grid, sources, targets)

  add_background(edit shapes, sources, targets)
  add_routes(edit shapes, subject, sources, sources.lots.size, targets.own_lanes())
  add_routes(edit shapes, subject, targets, targets.first_reference, sources.all_lanes())
  add_cells(edit shapes, subject, grid, sources, targets)
}

// The background of the grid where two bands cross, with a hairline between its lanes.
fn add_background(edit shapes: List<Html>, sources: Band, targets: Band) {
  proved require geometry.is_sound(sources) and geometry.is_sound(targets)
  proved require sources.is_rows != targets.is_rows
  claim before svg.rectangle(_, at) { geometry.is_inside(at, geometry.grid_box(sources, targets)) }

  if sources.lots.is_empty() { return }
  own = sources.own_lanes()
  references = sources.lanes(sources.first_reference, sources.lots.size)
  for lanes in [own, references] {
    if lanes.start < lanes.end {
      shapes.push(svg.rectangle("grid", sources.rectangle(lanes, targets.own_lanes())))
    }
  }

  add_guides(edit shapes, sources, sources.lots.size, targets.own_lanes())
  add_guides(edit shapes, targets, targets.first_reference, sources.all_lanes())
}

fn add_guides(edit shapes: List<Html>, band: Band, lane_count: Int, along: Span) {
  for position in 1..lane_count {
    edge = band.lane(position).start
    shapes.push(svg.rectangle("guide", band.rectangle(Span { start: edge, end: edge + 1 }, along)))
  }
}

// Tints the lanes that suspect material took, for the eye to follow from one grid to the next.
fn add_routes(edit shapes: List<Html>, subject: Subject, band: Band, lane_count: Int, along: Span) {
  for position in 0..lane_count {
    route = subject.highlights[subject.origin(band.lots[position])].route
    if route.is_suspicious() {
      shapes.push(svg.rectangle("route {route.name}", band.rectangle(band.lane(position), along)))
    }
  }
}

fn add_cells(edit shapes: List<Html>, subject: Subject, grid: Grid, sources: Band, targets: Band) {
  proved require geometry.cross_in(grid, sources, targets)

  // Each of the grid's cells is drawn where its two lanes cross, and nothing else is drawn.
  claim shapes.size == old shapes.size + grid.cells.sum(cells => cells.size)
  claim svg.mark.calls.size == grid.cells.sum(cells => cells.size)
  claim every target, cells in grid.cells {
    every source in cells {
      any svg.mark(_, at, is_round, _) returned _ {
        at == geometry.cell_box(sources, source, targets, target)
          and is_round == (source >= grid.first_reference)
      }
    }
  }

  lots = subject.records.lots
  for target, cells in grid.cells {
    for source in cells {
      (from, to) = (subject.origin(grid.sources[source]), subject.origin(grid.targets[target]))
      at = geometry.cell_box(sources, source, targets, target)
      emphasis = highlights.of_transfer(subject.highlights[from], subject.highlights[to])
      is_reference = source >= grid.first_reference
      class = "cell {emphasis.name}{if is_reference { " reference" } else { "" }}"
      shapes.push(svg.mark(class, at, is_reference, "{lots[from].name} went into {lots[to].name}"))
    }
  }
}

// The first band has no stage of its own, and so no tab. It only holds references.
fn add_names(edit shapes: List<Html>, subject: Subject, band_number: Int, band: Band) {
  if band_number > 0 {
    add_stage_tab(edit shapes, subject.records, subject.shown.stage_origins[band_number - 1], band)
  }

  for position in 0..band.lots.size { add_name(edit shapes, subject, band, position) }
}

fn stage_class(stage: Int) -> Text { "stage{stage % stage_colors}" }

// The stage's name, just before its first lot's.
fn add_stage_tab(edit shapes: List<Html>, records: Mill, stage: Int, band: Band) {
  lane = Span { start: band.start - tab_width, end: band.start }
  plate = plate_in(band, lane)
  shapes.push(svg.rectangle(stage_class(stage), plate))
  shapes.push(text_on(plate, band, "stage-name", records.stages[stage]))
}

// The classes of the box behind a lot's name, and of the name itself.
fn name_colors(subject: Subject, index: Size) -> (Text, Text) {
  spec lots = subject.records.lots

  // Just the common sources are red or amber, and just the likeliest of them are red.
  claim (result.0 == "likeliest" or result.0 == "suspect") == tracing.is_common_source(lots, index)
  claim (result.0 == "likeliest") == highlights.is_likeliest(lots, index)

  lot = subject.records.lots[index]
  blame = subject.highlights[index].blame
  if blame.is_suspicious() {
    ("{blame.name}", "on-{blame.name}")
  } else if lot.mark != :unmarked {
    ("{lot.mark.name}", "on-{lot.mark.name}")
  } else {
    ("pale {stage_class(lot.stage)}", "on-pale")
  }
}

fn add_name(edit shapes: List<Html>, subject: Subject, band: Band, position: Int) {
  // A name is drawn in its own lane, in its own lot's colors and words.
  claim before svg.rectangle(class, plate) {
    geometry.is_inside(plate, band.name_box(position))
      and last name_colors(_, lot) returned colors
      and lot == subject.shown.lot_origins[band.lots[position]]
      and class == "plate " + colors.0
  }

  claim before text_on(plate, _, _, words) {
    svg.rectangle(at: plate) called
      and last caption(_, lot) returned text
      and lot == subject.shown.lot_origins[band.lots[position]]
      and words == text
  }

  claim shapes.size == old shapes.size + 2

  index = subject.origin(band.lots[position])
  (color, ink) = name_colors(subject, index)
  plate = plate_in(band, band.lane(position))
  borrowed = if position >= band.first_reference { " borrowed" } else { "" }
  shapes.push(svg.rectangle("plate {color}", plate))
  shapes.push(text_on(plate, band, "name {ink}{borrowed}", caption(subject, index)))
}

// The box behind a name, which leaves a little room around it.
fn plate_in(band: Band, lane: Span) -> Rectangle {
  along = Span { start: band.names.start + plate_gap, end: band.names.end - plate_gap }
  band.rectangle(Span { start: lane.start + 1, end: lane.end }, along)
}

fn text_on(plate: Rectangle, band: Band, class: Str, words: Str) -> Html {
  inset = name_padding - plate_gap
  thickness = if band.is_rows { plate.height } else { plate.width }
  baseline = thickness / 2 + baseline_drop
  if band.is_rows {
    svg.text(class, plate.x + inset, plate.y + baseline, words)
  } else {
    svg.upright_text(class, plate.x + baseline, plate.bottom() - inset, words)
  }
}
