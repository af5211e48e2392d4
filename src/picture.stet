// Draws the staircase as SVG.
import markup
import ./geometry { Band, Rectangle, Span }
import ./layout { Grid }
import ./mill { Mill }
import ./ordering
import ./report
import ./svg

const title = "Cotton lot staircase"
const margin = 24
const staircase_top = 100
const name_padding = 6
const tab_width = 18
const stage_colors = 6  // as in style.html

pub fn draw(records: Mill) -> Text {
  grids = layout.grids(records, ordering.ranks(records))
  bands = geometry.bands(grids, margin, staircase_top, (number, lots) => {
    name_length(records, number, lots)
  })

  summary = report.summary(records)
  var shapes: List<Html> = [svg.text("title", margin, 40, title), svg.text("", margin, 60, summary)]
  for number, grid in grids {
    add_grid(edit shapes, bands[number], bands[number + 1])
    add_cells(edit shapes, records, grid, bands[number], bands[number + 1])
  }

  for number, band in bands {
    if number > 0 { add_stage_tab(edit shapes, records, number - 1, band) }
    for position in 0..band.lots.size { add_name(edit shapes, records, band, position) }
  }

  last = bands[bands.size - 1]
  corner = last.rectangle(last.all_lanes(), last.names)
  width = max(corner.right(), margin + max(svg.text_length(summary), 2 * svg.text_length(title)))
  svg.document(width + margin, corner.bottom() + margin, title, shapes)
}

fn name_length(records: Mill, band_number: Int, lots: [Size]) -> Int {
  longest = lots.map(lot => svg.text_length(records.lots[lot].name)).max() else return 0
  heading = if band_number > 0 { svg.text_length(records.stages[band_number - 1]) } else { 0 }
  max(longest, heading) + 2 * name_padding
}

// The background of the grid where two bands cross, with a hairline between its lanes.
fn add_grid(edit shapes: List<Html>, sources: Band, targets: Band) {
  if sources.lots.is_empty() { return }
  own = sources.own_lanes()
  references = sources.lanes(sources.first_reference, sources.lots.size)
  for lanes in [own, references] {
    if lanes.start < lanes.end {
      shapes.push(svg.rectangle("grid", sources.rectangle(lanes, targets.own_lanes())))
    }
  }

  add_guides(edit shapes, sources, sources.lots.size, targets.own_lanes())
  add_guides(edit shapes, targets, targets.first_reference, sources.all_lanes())
}

fn add_guides(edit shapes: List<Html>, band: Band, lane_count: Int, along: Span) {
  for position in 1..lane_count {
    edge = band.lane(position).start
    shapes.push(svg.rectangle("guide", band.rectangle(Span { start: edge, end: edge + 1 }, along)))
  }
}

fn add_cells(edit shapes: List<Html>, records: Mill, grid: Grid, sources: Band, targets: Band) {
  for target, cells in grid.cells {
    for source in cells {
      from = records.lots[grid.sources[source]]
      to = records.lots[grid.targets[target]]
      at = sources.rectangle(sources.lane(source), targets.lane(target))
      is_reference = source >= grid.first_reference
      class = if is_reference { "cell reference" } else { "cell" }
      shapes.push(svg.mark(class, at, is_reference, "{from.name} went into {to.name}"))
    }
  }
}

fn stage_class(stage: Int) -> Text { "stage{stage % stage_colors}" }

// The stage's name, just before its first lot's.
fn add_stage_tab(edit shapes: List<Html>, records: Mill, stage: Int, band: Band) {
  lane = Span { start: band.start - tab_width, end: band.start }
  plate = plate_in(band, lane)
  shapes.push(svg.rectangle(stage_class(stage), plate))
  shapes.push(text_on(plate, band, "stage-name", records.stages[stage]))
}

fn add_name(edit shapes: List<Html>, records: Mill, band: Band, position: Int) {
  lot = records.lots[band.lots[position]]
  plate = plate_in(band, band.lane(position))
  class = if position >= band.first_reference { "name borrowed" } else { "name" }
  shapes.push(svg.rectangle("plate {stage_class(lot.stage)}", plate))
  shapes.push(text_on(plate, band, class, lot.name))
}

// The box behind a name, which leaves a little room around it.
fn plate_in(band: Band, lane: Span) -> Rectangle {
  along = Span { start: band.names.start + 2, end: band.names.end - 2 }
  band.rectangle(Span { start: lane.start + 1, end: lane.end }, along)
}

fn text_on(plate: Rectangle, band: Band, class: Str, words: Str) -> Html {
  inset = name_padding - 2
  if band.is_rows {
    svg.text(class, plate.x + inset, plate.y + plate.height / 2 + 4, words)
  } else {
    svg.upright_text(class, plate.x + plate.width / 2 + 4, plate.bottom() - inset, words)
  }
}
