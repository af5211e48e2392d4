// Orders each stage's lots so that cells gather into blocks. This is a heuristic, and the layout is
// correct whatever it returns. It has three steps.
//
// 1. Plan (sort_plan.stet). Each lot gets leaders to be sorted by: some of its sources, and some of
//    its targets, which are the lots that it went into. On each side they're in the stage that
//    makes the most blocks with its own (gains.stet), so that neither a stray transfer nor an
//    additive, such as dye, can pull it out of its block. A transfer is mutual if each of its lots
//    leads the other.
// 2. Walk. A family is the lots that any transfers link. Each is put in a first order by walking
//    along its mutual transfers from one end.
// 3. Sweep. A forward sweep sorts each stage by its sources, from the first stage to the last, and
//    a backward one by its targets. The order with the least spread is kept.
//
// A ribbon is a series of blends that share bales, and the lots that are made from them. Its blocks
// overlap along a grid's diagonal. It forks where it goes on by two routes, as slivers do into
// rovings and rotor yarn. Lots whose leaders are in different stages are sorted apart, which would
// break it up. So at a fork, the plan has the lots follow their sources in both sweeps.
import graph
import ./mill { Mill }
import ./sort_plan { Plan, Rule }

// Sweeps may cycle, so they're counted. They usually settle within a few rounds.
const rounds = 12

// Each stage's lots in order, each lot's position in its stage, and the number of its family.
data Order { stages: List<List<Size>>, positions: List<Int>, families: List<Int> }

// Returns each lot's position in its stage.
pub fn ranks(records: Mill) -> List<Int> {
  plan = Plan(records)
  var order = first_order(records, plan)
  for number in 0..plan.warm_up_sweeps { order.sweep(plan, number) }

  clusters = clusters_in(records, plan)
  var best = order.positions, least_spread = order.spread(clusters)
  for number in plan.warm_up_sweeps..2 * rounds {
    order.sweep(plan, number)
    spread = order.spread(clusters)
    if spread <= least_spread {
      best = order.positions
      least_spread = spread
    }
  }

  best
}

// Keeps each family together. The parts of a family that no mutual transfer joins are each walked
// alone, or an additive or waste that's used all over the mill would fold them.
fn first_order(records: Mill, plan: Plan) -> Order {
  var order = Order {
    stages: List.filled(records.stages.size, List<Size>()),
    positions: List.filled(records.lots.size, 0),
    families: List.filled(records.lots.size, 0),
  }

  var steps = List.filled(records.lots.size, 0)
  for number, family in walks(records, (_, _) => true) {
    for step, lot in family {
      order.families[lot] = number
      steps[lot] = step
    }
  }

  parts = walks(records, (from, to) => plan.is_mutual(records, from, to))
  for part in parts.sorted_by(part => (order.families[part[0]], steps[part[0]])) {
    for lot in part {
      edit stage = order.stages[records.lots[lot].stage]
      order.positions[lot] = stage.size
      stage.push(lot)
    }
  }

  order
}

// Each group of lots that the chosen transfers link, largest first, as walked from one of its far
// ends. Sweeps only refine an order, and would leave a long ribbon folded.
fn walks(records: Mill, is_chosen: fn(Size, Size) -> Bool) -> List<List<u32>> {
  var others = List.filled(records.lots.size, List<Size>())
  for index, lot in records.lots {
    for source in lot.sources {
      if not is_chosen(source, index) { continue }
      others[index].push(source)
      others[source].push(index)
    }
  }

  linked = graph.Graph.of(others, (edges, lots) => {
    for other in lots { edges.add(other) }
  })

  // Both walks keep their marks, so that each group only costs its own size.
  var scouted = List.filled(records.lots.size, false)
  var placed = List.filled(records.lots.size, false)
  var found = List<List<u32>>()
  for group in linked.connected_components().to_lists().sorted_by(group => -group.size) {
    // allow(slow-guard): the list of starts has one lot.
    far_end = linked.mark_reached(edit scouted, [group[0]], (_, _) => true).last()
      else panic("a group has a lot")
    found.push(linked.mark_reached(edit placed, [Int(far_end)], (_, _) => true))
  }

  found
}

// Sweeps go forward and backward in turn.
fn Order.sweep(edit self, plan: Plan, number: Int) {
  if number % 2 == 0 {
    for stage in 0..@stages.size { @sort_stage(stage, plan.forward) }
  } else {
    for stage in reverse 0..@stages.size { @sort_stage(stage, plan.backward) }
  }
}

// What a lot is sorted by, field by field. Within a family, lots that follow their sources come
// first, and lots that follow a farther stage come last, as references do in a grid.
data SortKey {
  family: Int,
  follows_targets: Bool,
  skipped: Int,
  leaders_mean: F64,
  leaders_at: List<Int>,
  tie_breakers_at: List<Int>,
  position: Int,  // so that equals keep their order
  lot: Size,
}

SortKey is Ordered

// Lots with the same leaders end up side by side, and a lot with none stays where it is.
fn Order.sort_stage(edit self, stage: Int, rules: [Rule]) {
  moving = @stages[stage].filter(lot => not rules[lot].leaders.is_empty())
  slots = moving.map(lot => @positions[lot])
  var keys = moving.map(lot => @sort_key(lot, rules[lot]))
  keys.sort()
  for at, key in keys {
    @stages[stage][slots[at]] = key.lot
    @positions[key.lot] = slots[at]
  }
}

fn Order.sort_key(self, lot: Size, rule: Rule) -> SortKey {
  leaders_at = @sorted_positions(rule.leaders)
  SortKey {
    family: @families[lot],
    follows_targets: rule.side == :targets,
    skipped: rule.skipped,
    leaders_mean: F64(leaders_at.sum()) / F64(leaders_at.size),
    leaders_at,
    tie_breakers_at: @sorted_positions(rule.tie_breakers),
    position: @positions[lot],
    lot,
  }
}

fn Order.sorted_positions(self, lots: [Size]) -> List<Int> {
  var positions = lots.map(lot => @positions[lot])
  positions.sort()
  positions
}

// The groups of two or more lots that should be side by side: each lot's mutual sources, and its
// mutual targets. An additive has none, so it can't favor an order that breaks the blocks up.
fn clusters_in(records: Mill, plan: Plan) -> List<List<Size>> {
  var clusters = List<List<Size>>()
  for lot in records.indexes() {
    clusters.push(plan.forward[lot].leaders.filter(source => plan.is_mutual(records, source, lot)))
    clusters.push(plan.backward[lot].leaders.filter(target => plan.is_mutual(records, lot, target)))
  }

  clusters.retain(cluster => cluster.size > 1)
  clusters
}

// The distance from a cluster's first lot to its last, added up over every cluster.
fn Order.spread(self, clusters: [List<Size>]) -> Int { clusters.sum(cluster => @span_of(cluster)) }

fn Order.span_of(self, cluster: [Size]) -> Int {
  var first = @positions[cluster[0]], last = first
  for lot in cluster[1..] {
    first = min(first, @positions[lot])
    last = max(last, @positions[lot])
  }

  last - first
}
