// Joins the grids into a staircase, in pixels.
//
// Each stage is a band of lanes, one for each lot, and the bands are rows and columns in turn. A
// grid is where two bands cross. A lane runs straight through the grid of what went into its lot,
// then through the lot's name, and then through the grid of what the lot went into.
//
//     bale names | bales x blends
//                  blend names
//                  blends x slivers | sliver names | slivers x yarns
//                                                    yarn names
import ./layout { Grid }

const lane_width = 14
const reference_gap = 6

pub data Rectangle { x: Int, y: Int, width: Int, height: Int }

pub fn Rectangle.right(self) -> Int { @x + @width }
pub fn Rectangle.bottom(self) -> Int { @y + @height }

// A stretch of one axis.
pub data Span { start: Int, end: Int }

// Band n holds the sources of grid n, and begins with the targets of grid n - 1.
pub data Band {
  is_rows: Bool,
  lots: List<Size>,
  first_reference: Size,
  start: Int,   // where the first lane begins, across the lanes
  names: Span,  // where the names are, along the lanes
}

pub fn Band.lane(self, position: Int) -> Span {
  start = @start
    + position * lane_width
    + if position >= @first_reference { reference_gap } else { 0 }
  Span { start, end: start + lane_width }
}

// The lanes from `first` up to `end`.
pub fn Band.lanes(self, first: Int, end: Int) -> Span {
  if first == end { return Span { start: @start, end: @start } }
  Span { start: @lane(first).start, end: @lane(end - 1).end }
}

pub fn Band.own_lanes(self) -> Span { @lanes(0, @first_reference) }
pub fn Band.all_lanes(self) -> Span { @lanes(0, @lots.size) }

pub fn Band.rectangle(self, across: Span, along: Span) -> Rectangle {
  (x, y) = if @is_rows { (along, across) } else { (across, along) }
  Rectangle { x: x.start, y: y.start, width: x.end - x.start, height: y.end - y.start }
}

// Returns one more band than there are grids, from the corner at `left` and `top`. `name_length`
// says how much room the names in a band need, given its number and its lots.
pub fn bands(
  grids: [Grid],
  left: Int,
  top: Int,
  name_length: fn(Int, [Size]) -> Int,
) -> List<Band> {
  var placed = List<Band>(), start = left, names_start = top
  for number in 0..=grids.size {
    (lots, first_reference) = if grids.get(number) is some(grid) {
      (copy grid.sources, grid.first_reference)
    } else {
      (copy grids[number - 1].targets, grids[number - 1].targets.size)
    }

    names = Span { start: names_start, end: names_start + name_length(number, lots) }
    band = Band { is_rows: number % 2 == 1, lots, first_reference, start, names }
    start = names.end
    names_start = band.all_lanes().end
    placed.push(band)
  }

  placed
}

// The x coordinate from which the page is clear of the staircase, from its top down to `bottom`.
pub fn clear_from(bands: [Band], bottom: Int) -> Int {
  var right = 0
  for band in bands {
    // Each band of rows is a step of the staircase, which ends where the next band's columns do.
    names = band.rectangle(band.all_lanes(), band.names)
    if band.is_rows and names.y >= bottom { break }
    right = max(right, names.right())
  }

  right
}
