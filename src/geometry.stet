// Joins the grids into a staircase, in pixels.
//
// Each stage is a band of lanes, one for each lot, and the bands are rows and columns in turn. A
// grid is where two bands cross. A lane runs straight through the grid of what went into its lot,
// then through the lot's name, and then through the grid of what the lot went into.
//
//     bale names | bales x blends
//                  blend names
//                  blends x slivers | sliver names | slivers x yarns
//                                                    yarn names
import ./layout { Grid }

const lane_width = 14
const reference_gap = 6

// A stage's name is on a tab, just before its band's first lane.
pub const tab_width = 18

pub data Rectangle { x: Int, y: Int, width: Int, height: Int }

pub fn Rectangle.right(self) -> Int { @x + @width }
pub fn Rectangle.bottom(self) -> Int { @y + @height }

// Whether two rectangles have no pixel in common.
pub spec fn are_apart(a: Rectangle, b: Rectangle) -> Bool {
  a.x + a.width <= b.x or b.x + b.width <= a.x or a.y + a.height <= b.y or b.y + b.height <= a.y
}

pub spec fn is_inside(inner: Rectangle, outer: Rectangle) -> Bool {
  outer.x <= inner.x
    and inner.x + inner.width <= outer.x + outer.width
    and outer.y <= inner.y
    and inner.y + inner.height <= outer.y + outer.height
}

// A stretch of one axis.
pub data Span { start: Int, end: Int }

// Band n holds the sources of grid n, and begins with the targets of grid n - 1.
pub data Band {
  is_rows: Bool,
  lots: List<Size>,
  first_reference: Size,
  start: Int,   // where the first lane begins, across the lanes
  names: Span,  // where the names are, along the lanes
}

// Where a band's last lane ends.
spec fn end_of(band: Band) -> Int {
  band.start
    + band.lots.size * lane_width
    + if band.first_reference < band.lots.size { reference_gap } else { 0 }
}

// Whether a band's parts are in order, at coordinates that an Int can hold.
pub spec fn is_sound(band: Band) -> Bool {
  band.first_reference <= band.lots.size
    and 0 <= band.start
    and end_of(band) <= Int.max_value()
    and 0 <= band.names.start <= band.names.end
}

pub fn Band.lane(self, position: Int) -> Span {
  claim result.start < result.end

  start = @start
    + position * lane_width
    + if position >= @first_reference { reference_gap } else { 0 }
  Span { start, end: start + lane_width }
}

// Two positions get lanes that don't overlap, and that come in the same order as they do.
pub proof fn lanes_are_apart(band: Band, first: Size, second: Size) {
  require is_sound(band), first < second < band.lots.size
  claim band.lane(first).end <= band.lane(second).start
}

// The lanes from `first` up to `end`.
pub fn Band.lanes(self, first: Int, end: Int) -> Span {
  if first == end { return Span { start: @start, end: @start } }
  Span { start: @lane(first).start, end: @lane(end - 1).end }
}

pub fn Band.own_lanes(self) -> Span { @lanes(0, @first_reference) }
pub fn Band.all_lanes(self) -> Span { @lanes(0, @lots.size) }

pub fn Band.rectangle(self, across: Span, along: Span) -> Rectangle {
  (x, y) = if @is_rows { (along, across) } else { (across, along) }
  Rectangle { x: x.start, y: y.start, width: x.end - x.start, height: y.end - y.start }
}

// The box for one lot's name.
pub fn Band.name_box(self, position: Int) -> Rectangle { @rectangle(@lane(position), @names) }

// The box for all of a band's names.
pub fn Band.names_box(self) -> Rectangle { @rectangle(@all_lanes(), @names) }

// The box for the cell where two lanes cross.
pub fn cell_box(sources: Band, source: Int, targets: Band, target: Int) -> Rectangle {
  sources.rectangle(sources.lane(source), targets.lane(target))
}

// The box for the grid where two bands cross.
pub fn grid_box(sources: Band, targets: Band) -> Rectangle {
  sources.rectangle(sources.all_lanes(), targets.own_lanes())
}

// Whether the bands are columns and rows in turn, and each band's names come after the lanes of the
// band before it, and before those of the band after it.
pub spec fn is_staircase(bands: [Band]) -> Bool {
  (every number, band in bands { band.is_rows == (number % 2 == 1) and is_sound(band) })
    and every number in 1..bands.size {
      end_of(bands[number - 1]) <= bands[number].names.start
        and bands[number - 1].names.end <= bands[number].start
    }
}

// Whether the lanes that cross in a grid are those of its sources and targets, in their positions.
pub spec fn cross_in(grid: Grid, sources: Band, targets: Band) -> Bool {
  sources.is_rows != targets.is_rows
    and sources.lots == grid.sources
    and sources.first_reference == grid.first_reference
    and targets.first_reference == grid.targets.size <= targets.lots.size
    and every at, lot in grid.targets { targets.lots[at] == lot }
}

// Returns one more band than there are grids, from the corner at `left` and `top`. `name_length`
// says how much room the names in a band need, given its number and its lots.
pub fn bands(
  grids: [Grid],
  left: Size,
  top: Size,
  name_length: fn(Int, [Size]) -> Size,
) -> List<Band> {
  proved require every grid in grids { grid.first_reference <= grid.sources.size }
  proved require every number in 1..grids.size {
    layout.follows(grids[number], grids[number - 1].targets)
  }

  claim result.size == grids.size + 1 and is_staircase(result)
  claim every number, grid in grids { cross_in(grid, result[number], result[number + 1]) }

  var placed = List<Band>(), start = Int(left), names_start = Int(top)
  for number in 0..grids.size + 1 {
    invariant placed.size == number and is_staircase(placed) and start >= 0 and names_start >= 0
    invariant if placed.last() is some(last) {
      start == last.names.end and names_start == end_of(last)
    }

    invariant every done in 0..min(number, grids.size) {
      placed[done].lots == grids[done].sources
        and placed[done].first_reference == grids[done].first_reference
    }

    (lots, first_reference) = if grids.get(number) is some(grid) {
      (copy grid.sources, grid.first_reference)
    } else {
      (copy grids[number - 1].targets, grids[number - 1].targets.size)
    }

    names = Span { start: names_start, end: names_start + name_length(number, lots) }
    band = Band { is_rows: number % 2 == 1, lots, first_reference, start, names }
    start = names.end
    names_start = band.all_lanes().end
    placed.push(band)
  }

  placed
}

// Of two bands that run the same way, the later one begins after the earlier one ends.
proof fn bands_step_on(bands: [Band], earlier: Size, later: Size) {
  require is_staircase(bands), earlier < later < bands.size
  decreases later
  claim if (later - earlier) % 2 == 0 {
    end_of(bands[earlier]) <= bands[later].start
      and bands[earlier].names.end <= bands[later].names.start
  } else {
    end_of(bands[earlier]) <= bands[later].names.start
      and bands[earlier].names.end <= bands[later].start
  }

  if earlier + 1 < later { bands_step_on(bands, earlier, later - 1) }
}

// No grid covers another.
pub proof fn grids_are_apart(bands: [Band], a: Size, b: Size) {
  require is_staircase(bands), a < b < bands.size - 1
  claim are_apart(grid_box(bands[a], bands[a + 1]), grid_box(bands[b], bands[b + 1]))

  bands_step_on(bands, a, b)
}

// No band's names cover a grid, or the names of another band.
pub proof fn names_are_apart(bands: [Band], a: Size, b: Size) {
  require is_staircase(bands), a < bands.size, b < bands.size
  claim if a != b { are_apart(bands[a].names_box(), bands[b].names_box()) }
  claim if b + 1 < bands.size {
    are_apart(bands[a].names_box(), grid_box(bands[b], bands[b + 1]))
  }

  if a < b { bands_step_on(bands, a, b) }
  if b < a { bands_step_on(bands, b, a) }
}

// Each cell is inside its grid, and covers no other cell there.
pub proof fn cells_are_apart(sources: Band, targets: Band, a: (Size, Size), b: (Size, Size)) {
  require is_sound(sources), is_sound(targets)
  require a.0 < sources.lots.size, a.1 < targets.first_reference
  require b.0 < sources.lots.size, b.1 < targets.first_reference
  claim is_inside(cell_box(sources, a.0, targets, a.1), grid_box(sources, targets))
  claim if a != b {
    are_apart(cell_box(sources, a.0, targets, a.1), cell_box(sources, b.0, targets, b.1))
  }
}

// Each name is among its band's names, and covers no other name there.
pub proof fn name_boxes_are_apart(band: Band, a: Size, b: Size) {
  require is_sound(band), a < band.lots.size, b < band.lots.size
  claim is_inside(band.name_box(a), band.names_box())
  claim if a != b { are_apart(band.name_box(a), band.name_box(b)) }
}

spec fn share_a_row(a: Rectangle, b: Rectangle) -> Bool {
  a.y < b.y + b.height and b.y < a.y + a.height
}

spec fn share_a_column(a: Rectangle, b: Rectangle) -> Bool {
  a.x < b.x + b.width and b.x < a.x + a.width
}

// Someone who follows a cell's row and column can't arrive at the wrong lot. The cell is in line
// with the names of its source and its target, and with no other name in the staircase.
pub proof fn cells_line_up(
  bands: [Band],
  grid: Size,
  source: Size,
  target: Size,
  band: Size,
  position: Size,
) {
  require is_staircase(bands), grid + 1 < bands.size, band < bands.size
  require source < bands[grid].lots.size,
    target < bands[grid + 1].first_reference,
    position < bands[band].lots.size

  spec cell = cell_box(bands[grid], source, bands[grid + 1], target)
  spec name = bands[band].name_box(position)
  claim (share_a_row(cell, name) or share_a_column(cell, name))
    == ((band, position) == (grid, source) or (band, position) == (grid + 1, target))

  if band < grid { bands_step_on(bands, band, grid) }
  if grid + 1 < band { bands_step_on(bands, grid + 1, band) }
}

// The x coordinate from which the page is clear of the staircase, from its top down to `bottom`.
pub fn clear_from(bands: [Band], bottom: Int) -> Int {
  var right = 0
  for band in bands {
    // Each band of rows is a step of the staircase, which ends where the next band's columns do.
    names = band.names_box()
    if band.is_rows and names.y >= bottom { break }
    right = max(right, names.right())
  }

  right
}
