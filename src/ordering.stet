// Orders each stage's lots so that cells gather into blocks. This is a heuristic, and the layout is
// correct whatever it returns.
import graph
import ./gains { Flow, Gains }
import ./mill { Mill }

// Sweeps may cycle, so they're counted. They usually settle within a few rounds.
const rounds = 12

// The lots that a lot is sorted by in sweeps from one side. They're all in one stage, `skipped`
// stages beyond the next, and others may break `ties`. A lot that `is_pinned` follows its sources
// even in sweeps from the later side.
data Neighbors {
  lots: List<Size>,
  skipped: Int = 0,
  ties: List<Size> = [],
  is_pinned: Bool = false,
}

// Each lot's neighbors. On each side it follows the stage that makes the most blocks with its own,
// so that neither a stray transfer nor an additive, such as dye, can pull it out of its block.
data Links { earlier: List<Neighbors>, later: List<Neighbors> }

// Each stage's lots in order, each lot's position in its stage, and the number of its family.
data Order { stages: List<List<Size>>, positions: List<Int>, families: List<Int> }

// Returns each lot's position in its stage.
pub fn ranks(records: Mill) -> List<Int> {
  links = links_in(records)
  lanes = lanes_in(records, links)
  var order = first_order(records, links)
  var best = order.positions, least_spread = order.spread(lanes)

  // Walks stop at a pinned lot, so the two sides of its stage only line up after a sweep each way.
  first_to_compare = if links.later.any(side => side.is_pinned) { 2 } else { 0 }
  for sweep in 0..2 * rounds {
    if sweep % 2 == 0 {
      for stage in 0..records.stages.size { order.sort_stage(stage, links.earlier) }
    } else {
      for stage in reverse 0..records.stages.size { order.sort_stage(stage, links.later) }
    }

    spread = order.spread(lanes)
    if sweep < first_to_compare or spread <= least_spread {
      best = order.positions
      least_spread = spread
    }
  }

  best
}

// A transfer that goes back counts as skipping past the last stage and on from the first.
fn stages_skipped(records: Mill, from: Size, to: Size) -> Int {
  (records.lots[to].stage - records.lots[from].stage - 1).floor_mod(records.stages.size)
}

fn links_in(records: Mill) -> Links {
  flow = Flow(records)
  gains = Gains(records, flow)
  var links = Links {
    earlier: records.indexes().map(lot => {
      neighbors_among(records.lots[lot].sources, records, gains, source => (source, lot))
    }),
    later: records.indexes().map(lot => {
      neighbors_among(flow.targets[lot], records, gains, target => (lot, target))
    }),
  }

  // Lots of one stage that follow different stages are sorted apart, which would break up a band.
  // So where a band forks, what its lots went into only orders those that have the same sources.
  forks = stages_where_a_band_forks(records, links)
  for index, lot in records.lots {
    if not forks.has(lot.stage) or flow.sources[index].is_empty() { continue }
    nearest = in_earliest_stage(records, flow.targets[index])
    links.later[index] = Neighbors { ..links.earlier[index], ties: nearest, is_pinned: true }
  }

  links
}

fn in_earliest_stage(records: Mill, lots: [Size]) -> List<Size> {
  earliest = lots.map(lot => records.lots[lot].stage).min()
  lots.filter(lot => records.lots[lot].stage == earliest)
}

// A band forks where one of its lots follows a farther stage than another route does: one that
// leaves its stage, as sliver does for roving, or one that joins its target's, as ring yarn's does.
fn stages_where_a_band_forks(records: Mill, links: Links) -> Set<Size> {
  leaving = fewest_skipped(records, links.later)
  joining = fewest_skipped(records, links.earlier)

  // A lot is in a band if it mixes sources and shares one of them, or is made from such a lot.
  var is_in_band = List<Bool>(), forks = Set<Size>()
  for index, lot in records.lots {
    (sources, later) = (links.earlier[index].lots, links.later[index])
    is_in_band.push(sources.any(source => {
      is_in_band[source] or (sources.size > 1 and links.later[source].lots.size > 1)
    }))

    target = later.lots.first() else continue
    shortest = min(leaving[lot.stage], joining[records.lots[target].stage])
    if is_in_band[index] and later.skipped > shortest { forks.add(lot.stage) }
  }

  forks
}

// For each stage, the fewest stages that one of its lots skips to reach its neighbors on one side.
fn fewest_skipped(records: Mill, side: [Neighbors]) -> List<Int> {
  var fewest = List.filled(records.stages.size, records.stages.size)
  for index, lot in records.lots {
    if side[index].lots.is_empty() { continue }
    fewest[lot.stage] = min(fewest[lot.stage], side[index].skipped)
  }

  fewest
}

data Choice { lot: Size, gain: F64, skipped: Int }

// Chooses the stage with the most to gain, or the nearest of equals, and nearer ones break ties.
// Material that goes back gains nothing. `transfer` says which way it goes between the lot and one
// of `others`.
fn neighbors_among(
  others: [Size],
  records: Mill,
  gains: Gains,
  transfer: fn(Size) -> (Size, Size),
) -> Neighbors {
  choices = others.map(other => {
    (from, to) = transfer(other)
    gain = gains.between(records.lots[from].stage, records.lots[to].stage)
    Choice { lot: other, gain, skipped: stages_skipped(records, from, to) }
  })

  best = choices.min_by(choice => (-choice.gain, choice.skipped)) else return Neighbors { lots: [] }
  Neighbors {
    lots: choices.filter(choice => choice.skipped == best.skipped).map(choice => choice.lot),
    skipped: best.skipped,
    ties: choices.filter(choice => choice.skipped < best.skipped).map(choice => choice.lot),
  }
}

// Whether each of a transfer's two lots is sorted by the other.
fn Links.is_mutual(self, records: Mill, from: Size, to: Size) -> Bool {
  skipped = stages_skipped(records, from, to)
  records.goes_forward(from, to)
    and not @later[from].is_pinned
    and @later[from].skipped == skipped
    and @earlier[to].skipped == skipped
}

// Keeps each family of linked lots together. The parts of a family that no mutual link joins are
// each walked alone, or an additive or waste that's used all over the mill would fold them.
fn first_order(records: Mill, links: Links) -> Order {
  var order = Order {
    stages: List.filled(records.stages.size, List<Size>()),
    positions: List.filled(records.lots.size, 0),
    families: List.filled(records.lots.size, 0),
  }

  var steps = List.filled(records.lots.size, 0)
  for number, family in walks(records, (_, _) => true) {
    for step, lot in family {
      order.families[lot] = number
      steps[lot] = step
    }
  }

  parts = walks(records, (from, to) => links.is_mutual(records, from, to))
  for part in parts.sorted_by(part => (order.families[part[0]], steps[part[0]])) {
    for lot in part {
      edit stage = order.stages[records.lots[lot].stage]
      order.positions[lot] = stage.size
      stage.push(lot)
    }
  }

  order
}

// Each group of lots that the chosen transfers link, largest first, as walked from one of its far
// ends. Sweeps only refine an order, and would leave a long run of overlapping blends folded.
fn walks(records: Mill, is_chosen: fn(Size, Size) -> Bool) -> List<List<u32>> {
  var others = List.filled(records.lots.size, List<Size>())
  for index, lot in records.lots {
    for source in lot.sources {
      if not is_chosen(source, index) { continue }
      others[index].push(source)
      others[source].push(index)
    }
  }

  linked = graph.Graph.of(others, (edges, lots) => {
    for other in lots { edges.add(other) }
  })

  // Both walks keep their marks, so that each group only costs its own size.
  var scouted = List.filled(records.lots.size, false)
  var placed = List.filled(records.lots.size, false)
  var found = List<List<u32>>()
  for group in linked.connected_components().to_lists().sorted_by(group => -group.size) {
    // allow(slow-guard): the list of starts has one lot.
    far_end = linked.mark_reached(edit scouted, [group[0]], (_, _) => true).last()
      else panic("a group has a lot")
    found.push(linked.mark_reached(edit placed, [Int(far_end)], (_, _) => true))
  }

  found
}

// Sorts a stage by the mean position of each lot's neighbors on one side. Lots with the same
// neighbors end up side by side, and a lot with none stays where it is. Within a family, pinned
// lots come first, and lots that follow a farther stage come last, as the references' lanes do.
fn Order.sort_stage(edit self, stage: Int, neighbors: [Neighbors]) {
  var slots = List<Int>(), moving = List<(F64, List<Int>, List<Int>, Size)>()
  for slot, lot in @stages[stage] {
    if neighbors[lot].lots.is_empty() { continue }
    cells = neighbors[lot].lots.map(other => @positions[other]).sorted()
    ties = neighbors[lot].ties.map(other => @positions[other]).sorted()
    slots.push(slot)
    moving.push((F64(cells.sum()) / F64(cells.size), cells, ties, lot))
  }

  moving.sort_by(
    ((mean, cells, ties, lot)) => (
      @families[lot],
      not neighbors[lot].is_pinned,
      neighbors[lot].skipped,
      mean,
      cells[..],
      ties[..],
    )
  )
  for at, (_, _, _, lot) in moving {
    @stages[stage][slots[at]] = lot
    @positions[lot] = slots[at]
  }
}

// Each lot's mutual neighbors, on each side. An additive has none, so it can't favor an order that
// breaks the blocks up.
fn lanes_in(records: Mill, links: Links) -> List<List<Size>> {
  var lanes = List<List<Size>>()
  for lot in records.indexes() {
    lanes.push(links.earlier[lot].lots.filter(source => links.is_mutual(records, source, lot)))
    lanes.push(links.later[lot].lots.filter(target => links.is_mutual(records, lot, target)))
  }

  lanes.retain(lane => lane.size > 1)
  lanes
}

// The distance from a lane's first lot to its last, added up over every lane.
fn Order.spread(self, lanes: [List<Size>]) -> Int { lanes.sum(lane => @span_of(lane)) }

fn Order.span_of(self, lots: [Size]) -> Int {
  cells = lots.map(lot => @positions[lot])
  (some(first), some(last)) = (cells.min(), cells.max()) else return 0
  last - first
}
