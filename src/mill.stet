// A mill's lots, and which went into which. The other modules refer to a lot by its index.
import graph

pub type Mark = unmarked | good | faulty

// `stage` is an index into the mill's stages, and `sources` are the lots that went into this one.
pub data Lot { name: Text, stage: Size, mark: Mark, sources: List<Size> = [] }

// The one complaint that's being followed. Only its lots are marked faulty, and `set_aside` counts
// the others that were, which are now unmarked.
pub data Complaint { name: Text, set_aside: Int }

// Each lot comes after its sources, so one pass from the end follows material all the way back.
pub data Mill { stages: List<Text>, lots: List<Lot>, complaint: Complaint? = none }
  where every lot in lots { lot.stage < stages.size },
    every index, lot in lots {
      every source in lot.sources { source < index }
    },
    every lot in lots {
      every i in 1..lot.sources.size { lot.sources[i - 1] < lot.sources[i] }
    }

// Each of these lots is recorded as going into the next, and the last as going into the first.
pub data Loop { names: List<Text> }

// Whether `after` is `before` with lot n moved to `moved_to[n]`. No lot is lost, added or merged
// with another, and each keeps its name, stage, mark and sources.
pub spec fn is_renumbering(before: [Lot], after: [Lot], moved_to: [Size]) -> Bool {
  after.size == before.size
    and moved_to.size == before.size
    and moved_to.all_distinct(index => index)
    and every index, lot in before {
      after.get(moved_to[index]) is some(moved) and is_same_lot(lot, moved, moved_to)
    }
}

// The sources are compared as sets, since a transfer that's recorded twice is kept once.
spec fn is_same_lot(before: Lot, after: Lot, moved_to: [Size]) -> Bool {
  after.name == before.name
    and after.stage == before.stage
    and after.mark == before.mark
    and (every source in before.sources {
      source < moved_to.size and after.sources.has(moved_to[source])
    })
    and every kept in after.sources {
      any source in before.sources { moved_to.get(source) == kept }
    }
}

proof fn names_stay_distinct(before: [Lot], after: [Lot], moved_to: [Size]) {
  require is_renumbering(before, after, moved_to)
  claim if before.all_distinct(lot => lot.name) { after.all_distinct(lot => lot.name) }

  pigeonhole_in_range(moved_to, index => index, 0, after.size)
}

// Takes lots in any order, whose sources are indexes into `lots`, and renumbers them.
pub fn Mill.of(stages: [Text], lots: [Lot]) -> Mill {
  claim if succeeds { result.stages == stages }
  claim if succeeds {
    any moved_to: List<Size> { is_renumbering(lots, result.lots, moved_to) }
  }

  claim if succeeds and lots.all_distinct(lot => lot.name) {
    result.lots.all_distinct(lot => lot.name)
  }

  made_from = graph.Graph.of(lots, (edges, lot) => {
    for source in lot.sources { edges.add(source) }
  })

  order = made_from.reverse_toposort() catch cycle {
    fail Loop { names: cycle.nodes.reversed().map(index => copy lots[index].name) }
  }

  new_index = inverse(order)
  sorted = order.map(index => with_sources_moved(lots[index], new_index))
  proof names_stay_distinct(lots, sorted, new_index)
  Mill { stages: copy stages, lots: sorted }
}

// Where each index is in `order`, which has them all.
fn inverse(order: [u32]) -> List<Size> {
  proved require every index in 0..order.size {
    any listed in order { listed == index }
  }

  claim result.size == order.size
  claim every index, at in result { at < order.size and order[at] == index }

  var positions = List<Size>.filled(order.size, 0)
  for at, index in order { positions[index] = at }

  positions
}

fn with_sources_moved(lot: Lot, new_index: [Size]) -> Lot {
  claim is_same_lot(lot, result, new_index)

  var sources = lot.sources.map(source => new_index[source]).sorted()
  sources.dedup()
  Lot { ..lot, sources }
}

pub fn Mill.transfer_count(self) -> Int { @lots.sum(lot => lot.sources.size) }

pub fn Mill.count_marked(self, mark: Mark) -> Int { @lots.count(lot => lot.mark == mark) }

pub fn Mill.indexes(self) -> List<Size> { List<Size>.filled_by(@lots.size, index => index) }

// Whether a transfer between these lots would go on to a later stage.
pub fn Mill.goes_forward(self, from: Size, to: Size) -> Bool { @lots[from].stage < @lots[to].stage }
