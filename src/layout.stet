// Puts each transfer in a grid. This deals in positions, and knows nothing of pixels.
import ./mill { Lot, Mill }

// What went into one stage. The first stage has a grid too, which is empty unless material came
// back to it.
pub data Grid {
  // One side: all the lots of the stage before, and then the references, which are the lots from
  // any other stage that went into this one.
  sources: List<Size>,
  first_reference: Size,

  // The other side: all the lots of this stage.
  targets: List<Size>,

  // For each target, where its cells are among `sources`.
  cells: List<List<Size>>,
}

// Whether `listed` has each lot of the stage once, and no other lot.
spec fn lists_stage(listed: [Size], lots: [Lot], stage: Int) -> Bool {
  (every lot in listed { lots.get(lot) is some(found) and found.stage == stage })
    and (every lot in 0..lots.size {
      if lots[lot].stage == stage {
        any other in listed { other == lot }
      }
    })
    and every i in 0..listed.size {
      every j in 0..i { listed[j] != listed[i] }
    }
}

// Whether reading each target's cells back gives just the lots that went into it.
spec fn shows_transfers(grid: Grid, lots: [Lot]) -> Bool {
  grid.cells.size == grid.targets.size and every i in 0..grid.targets.size {
    lots.get(grid.targets[i]) is some(lot) and names(grid.cells[i], grid.sources, lot.sources)
  }
}

// Whether there's one cell for each of `expected`, each in its place, and no two in the same place.
spec fn names(cells: [Size], sources: [Size], expected: [Size]) -> Bool {
  cells.size == expected.size
    and (every i in 0..cells.size { cells[i] < sources.size and sources[cells[i]] == expected[i] })
    and every i in 0..cells.size {
      every j in 0..i { cells[j] != cells[i] }
    }
}

// Returns a grid for each stage, with its lots in order of `rank`. The claims hold for any ranks.
pub fn grids(records: Mill, rank: [Int]) -> List<Grid> {
  require rank.size == records.lots.size
  claim result.size == records.stages.size
  claim every stage, grid in result { lists_stage(grid.targets, records.lots, stage) }
  claim every grid in result { shows_transfers(grid, records.lots) }
  claim every grid in result { grid.first_reference <= grid.sources.size }

  // A lot keeps its position from the grid where it's a target to the one where it's a source.
  claim every stage in 1..result.size { follows(result[stage], result[stage - 1].targets) }

  var built = List<Grid>(), previous = List<Size>()
  for stage in 0..records.stages.size {
    invariant built.size == stage and (stage == 0 or previous == built[stage - 1].targets)

    targets = lots_in_order(records, stage, rank)
    built.push(grid_between(records, previous, targets, rank))
    previous = targets
  }

  built
}

pub spec fn follows(grid: Grid, previous: [Size]) -> Bool {
  grid.first_reference == previous.size
    and previous.size <= grid.sources.size
    and every i in 0..previous.size { grid.sources[i] == previous[i] }
}

fn lots_in_order(records: Mill, stage: Size, rank: [Int]) -> List<Size> {
  require rank.size == records.lots.size
  claim lists_stage(result, records.lots, stage)

  records.indexes().filter(lot => records.lots[lot].stage == stage).sorted_by(lot => rank[lot])
}

fn grid_between(records: Mill, previous: [Size], targets: [Size], rank: [Int]) -> Grid {
  claim result.targets == targets and follows(result, previous)
  claim shows_transfers(result, records.lots)

  sources = previous + references(records, targets, rank)
  position = positions(sources)
  var cells = List<List<Size>>()
  for target in targets {
    cells.push(cells_for(records.lots[target], sources, position))
  }

  Grid { sources, first_reference: previous.size, targets: copy targets, cells }
}

// The lots that went into `targets` from anywhere but the stage before, grouped by stage.
fn references(records: Mill, targets: [Size], rank: [Int]) -> List<Size> {
  var found = Set<Size>()
  for target in targets {
    lot = records.lots[target]
    for source in lot.sources {
      if records.lots[source].stage + 1 != lot.stage { found.add(source) }
    }
  }

  found.keys().sorted_by(lot => (records.lots[lot].stage, rank[lot]))
}

fn positions(lots: [Size]) -> Map<Size, Size> {
  claim every lot, at in result { at < lots.size and lots[at] == lot }

  var position = Map<Size, Size>()
  for at, lot in lots { position[lot] = at }
  position
}

fn cells_for(lot: Lot, sources: [Size], position: Map<Size, Size>) -> List<Size> {
  proved require every source, at in position { at < sources.size and sources[at] == source }
  proved require every i in 1..lot.sources.size { lot.sources[i - 1] < lot.sources[i] }
  claim names(result, sources, lot.sources)

  lot.sources.map(source => {
    position.get(source) else panic("a source is in the stage before, or is a reference")
  })
}
