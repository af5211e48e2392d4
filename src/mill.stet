// A mill's lots, and which went into which. The other modules refer to a lot by its index.
import graph

pub type Mark = unmarked | good | faulty

// `stage` is an index into the mill's stages, and `sources` are the lots that went into this one.
pub data Lot { name: Text, stage: Size, mark: Mark, sources: List<Size> = [] }

// Each lot comes after its sources, so one pass from the end follows material all the way back.
pub data Mill { stages: List<Text>, lots: List<Lot> }
  where every lot in lots { lot.stage < stages.size },
    every index, lot in lots {
      every source in lot.sources { source < index }
    },
    every lot in lots {
      every i in 1..lot.sources.size { lot.sources[i - 1] < lot.sources[i] }
    }

// Each of these lots is recorded as going into the next, and the last as going into the first.
pub data Loop { names: List<Text> }

// Takes lots in any order, whose sources are indexes into `lots`, and renumbers them.
pub fn Mill.of(stages: [Text], lots: [Lot]) -> Mill {
  made_from = graph.Graph.of(lots, (edges, lot) => {
    for source in lot.sources { edges.add(source) }
  })

  order = made_from.reverse_toposort() catch cycle {
    fail Loop { names: cycle.nodes.reversed().map(index => copy lots[index].name) }
  }

  var new_index = List<Size>.filled(lots.size, 0)
  for at, index in order { new_index[index] = at }
  Mill { stages: copy stages, lots: order.map(index => renumbered(lots[index], new_index)) }
}

fn renumbered(lot: Lot, new_index: [Size]) -> Lot {
  var sources = lot.sources.map(source => new_index[source]).sorted()
  sources.dedup()
  Lot { ..lot, sources }
}

pub fn Mill.transfer_count(self) -> Int { @lots.sum(lot => lot.sources.size) }

pub fn Mill.count_marked(self, mark: Mark) -> Int { @lots.count(lot => lot.mark == mark) }

pub fn Mill.indexes(self) -> List<Size> { List<Size>.filled_by(@lots.size, index => index) }
