// Orders each stage's lots so that cells gather into blocks. This is a heuristic, and the layout is
// correct whatever it returns.
import graph
import ./mill { Mill }

// Sweeps may cycle, so they're counted. They usually settle within a few rounds.
const rounds = 12

// The lots that a lot is sorted by on one side. They're all in one stage, `skipped` stages beyond
// the next.
data Neighbors { lots: List<Size>, skipped: Int = 0 }

// Each lot's neighbors. A lot follows its references only if nothing in the stage before went into
// it, so that a stray one can't pull it out of its block.
data Links { earlier: List<Neighbors>, later: List<Neighbors> }

// Each stage's lots in order, each lot's position in its stage, and the number of its family.
data Order { stages: List<List<Size>>, positions: List<Int>, families: List<Int> }

// Returns each lot's position in its stage.
pub fn ranks(records: Mill) -> List<Int> {
  links = links_in(records)
  var order = first_order(records)
  var best = order.positions, least_spread = order.spread(links)
  for sweep in 0..2 * rounds {
    if sweep % 2 == 0 {
      for stage in 0..records.stages.size { order.sort_stage(stage, links.earlier) }
    } else {
      for stage in reverse 0..records.stages.size { order.sort_stage(stage, links.later) }
    }

    spread = order.spread(links)
    if spread <= least_spread {
      best = order.positions
      least_spread = spread
    }
  }

  best
}

// A transfer that goes back counts as skipping past the last stage and on from the first.
fn stages_skipped(records: Mill, from: Size, to: Size) -> Int {
  (records.lots[to].stage - records.lots[from].stage - 1).floor_mod(records.stages.size)
}

fn is_next_stage(records: Mill, from: Size, to: Size) -> Bool {
  records.lots[from].stage + 1 == records.lots[to].stage
}

fn links_in(records: Mill) -> Links {
  var later = List.filled(records.lots.size, Neighbors { lots: [] })
  for index, lot in records.lots {
    for source in lot.sources {
      if is_next_stage(records, source, index) { later[source].lots.push(index) }
    }
  }

  Links { earlier: records.indexes().map(lot => nearest_sources(records, lot)), later }
}

fn nearest_sources(records: Mill, lot: Size) -> Neighbors {
  sources = records.lots[lot].sources
  skipped = sources.map(source => stages_skipped(records, source, lot)).min()
    else return Neighbors { lots: [] }
  Neighbors {
    lots: sources.filter(source => stages_skipped(records, source, lot) == skipped),
    skipped,
  }
}

// Keeps each family of linked lots together. The parts of a family that only references join are
// each walked alone, or waste that's reused all over the mill would fold them.
fn first_order(records: Mill) -> Order {
  var order = Order {
    stages: List.filled(records.stages.size, List<Size>()),
    positions: List.filled(records.lots.size, 0),
    families: List.filled(records.lots.size, 0),
  }

  var steps = List.filled(records.lots.size, 0)
  for number, family in walks(records, (_, _) => true) {
    for step, lot in family {
      order.families[lot] = number
      steps[lot] = step
    }
  }

  parts = walks(records, (from, to) => is_next_stage(records, from, to))
  for part in parts.sorted_by(part => (order.families[part[0]], steps[part[0]])) {
    for lot in part {
      edit stage = order.stages[records.lots[lot].stage]
      order.positions[lot] = stage.size
      stage.push(lot)
    }
  }

  order
}

// Each group of lots that the chosen transfers link, largest first, as walked from one of its far
// ends. Sweeps only refine an order, and would leave a long run of overlapping blends folded.
fn walks(records: Mill, is_chosen: fn(Size, Size) -> Bool) -> List<List<u32>> {
  var others = List.filled(records.lots.size, List<Size>())
  for index, lot in records.lots {
    for source in lot.sources {
      if not is_chosen(source, index) { continue }
      others[index].push(source)
      others[source].push(index)
    }
  }

  linked = graph.Graph.of(others, (edges, lots) => {
    for other in lots { edges.add(other) }
  })

  // Both walks keep their marks, so that each group only costs its own size.
  var scouted = List.filled(records.lots.size, false)
  var placed = List.filled(records.lots.size, false)
  var found = List<List<u32>>()
  for group in linked.connected_components().to_lists().sorted_by(group => -group.size) {
    // allow(slow-guard): the list of starts has one lot.
    far_end = linked.mark_reached(edit scouted, [group[0]], (_, _) => true).last()
      else panic("a group has a lot")
    found.push(linked.mark_reached(edit placed, [Int(far_end)], (_, _) => true))
  }

  found
}

// Sorts a stage by the mean position of each lot's neighbors on one side. Lots with the same
// neighbors end up side by side, and a lot with none stays where it is. Within a family, lots that
// follow references come last, as the references' lanes do.
fn Order.sort_stage(edit self, stage: Int, neighbors: [Neighbors]) {
  var slots = List<Int>(), moving = List<(F64, List<Int>, Size)>()
  for slot, lot in @stages[stage] {
    if neighbors[lot].lots.is_empty() { continue }
    cells = neighbors[lot].lots.map(other => @positions[other]).sorted()
    slots.push(slot)
    moving.push((F64(cells.sum()) / F64(cells.size), cells, lot))
  }

  moving.sort_by(((mean, cells, lot)) => (@families[lot], neighbors[lot].skipped, mean, cells[..]))
  for at, (_, _, lot) in moving {
    @stages[stage][slots[at]] = lot
    @positions[lot] = slots[at]
  }
}

// The distance from a lot's first neighbor to its last, added up over both sides of every lot.
fn Order.spread(self, links: Links) -> Int {
  links.earlier.sum(side => @span_of(side.lots)) + links.later.sum(side => @span_of(side.lots))
}

fn Order.span_of(self, lots: [Size]) -> Int {
  cells = lots.map(lot => @positions[lot])
  (some(first), some(last)) = (cells.min(), cells.max()) else return 0
  last - first
}
