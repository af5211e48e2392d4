// Orders each stage's lots so that cells gather into blocks. This is a heuristic, and the layout is
// correct whatever it returns.
import graph
import ./mill { Mill }

// Sweeps may cycle, so they're counted. They usually settle within a few rounds.
const rounds = 12

// For each lot, the lots that it shares a cell with. References are left out, since they have
// their own lanes.
data Links { earlier: List<List<Size>>, later: List<List<Size>> }

// Each stage's lots in order, and each lot's position in its stage.
data Order { stages: List<List<Size>>, positions: List<Int> }

// Returns each lot's position in its stage.
pub fn ranks(records: Mill) -> List<Int> {
  links = links_in(records)
  var order = first_order(records, links)
  var best = order.positions, least_spread = order.spread(links)
  for sweep in 0..2 * rounds {
    if sweep % 2 == 0 {
      for stage in 0..records.stages.size { order.sort_stage(stage, links.earlier) }
    } else {
      for stage in reverse 0..records.stages.size { order.sort_stage(stage, links.later) }
    }

    spread = order.spread(links)
    if spread <= least_spread {
      best = order.positions
      least_spread = spread
    }
  }

  best
}

fn links_in(records: Mill) -> Links {
  earlier = records.lots.map(lot => {
    lot.sources.filter(source => records.lots[source].stage + 1 == lot.stage)
  })

  var later = List.filled(records.lots.size, List<Size>())
  for lot, sources in earlier {
    for source in sources { later[source].push(lot) }
  }

  Links { earlier, later }
}

// Keeps each family of linked lots together, largest first, and walks through it from one of its
// far ends. Sweeps only refine an order, and would leave a long run of overlapping blends folded.
fn first_order(records: Mill, links: Links) -> Order {
  linked = graph.Graph.filled_by(records.lots.size, (edges, lot) => {
    for other in links.earlier[lot] + links.later[lot] { edges.add(other) }
  })

  var order = Order {
    stages: List.filled(records.stages.size, List<Size>()),
    positions: List.filled(records.lots.size, 0),
  }

  // Both walks keep their marks, so that each family only costs its own size.
  var scouted = List.filled(records.lots.size, false)
  var placed = List.filled(records.lots.size, false)
  for family in linked.connected_components().to_lists().sorted_by(family => -family.size) {
    // allow(slow-guard): the list of starts has one lot.
    far_end = linked.mark_reached(edit scouted, [family[0]], (_, _) => true).last()
      else panic("a family has a lot")
    for lot in linked.mark_reached(edit placed, [Int(far_end)], (_, _) => true) {
      edit stage = order.stages[records.lots[lot].stage]
      order.positions[lot] = stage.size
      stage.push(lot)
    }
  }

  order
}

// Sorts a stage by the mean position of each lot's neighbors on one side. Lots with the same
// neighbors end up side by side, and a lot with none stays where it is.
fn Order.sort_stage(edit self, stage: Int, neighbors: [List<Size>]) {
  var slots = List<Int>(), moving = List<(F64, List<Int>, Size)>()
  for slot, lot in @stages[stage] {
    if neighbors[lot].is_empty() { continue }
    cells = neighbors[lot].map(other => @positions[other]).sorted()
    slots.push(slot)
    moving.push((F64(cells.sum()) / F64(cells.size), cells, lot))
  }

  moving.sort_by(entry => (entry.0, entry.1[..]))
  for at, (_, _, lot) in moving {
    @stages[stage][slots[at]] = lot
    @positions[lot] = slots[at]
  }
}

// The distance from first cell to last, added up over every row and column of every grid.
fn Order.spread(self, links: Links) -> Int {
  links.earlier.sum(lots => @span_of(lots)) + links.later.sum(lots => @span_of(lots))
}

fn Order.span_of(self, lots: [Size]) -> Int {
  cells = lots.map(lot => @positions[lot])
  (some(first), some(last)) = (cells.min(), cells.max()) else return 0
  last - first
}
