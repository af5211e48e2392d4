// Measures how much there is to gain by sorting the lots of two stages by each other.
import ./mill { Mill }

// For each lot, its sources in earlier stages, and its targets: the lots of later stages that it
// went into.
pub data Flow { sources: List<List<Size>>, targets: List<List<Size>> }

pub fn Flow.new(records: Mill) -> Flow {
  var sources = List.filled(records.lots.size, List<Size>())
  var targets = List.filled(records.lots.size, List<Size>())
  for index, lot in records.lots {
    for source in lot.sources {
      if not records.goes_forward(source, index) { continue }
      sources[index].push(source)
      targets[source].push(index)
    }
  }

  Flow { sources, targets }
}

// For a stage and a later one, how many gaps a perfect order would close between their cells.
pub type Gains { gaps: Map<(Size, Size), F64> }

pub fn Gains.new(records: Mill, flow: Flow) -> Gains {
  lots = records.indexes()
  senders = count_by_stage(records, lots.filter(lot => not flow.targets[lot].is_empty()))
  receivers = count_by_stage(records, lots.filter(lot => not flow.sources[lot].is_empty()))

  // Merging these loops would round the sums differently, which can change a picture's order.
  var gaps = Map<(Size, Size), F64>()
  for index, lot in records.lots {
    for earlier, cells in count_by_stage(records, flow.sources[index]) {
      gaps.get_or_insert((earlier, lot.stage), 0.0) += expected_gaps(cells, senders[earlier])
    }
  }

  for index, lot in records.lots {
    for later, cells in count_by_stage(records, flow.targets[index]) {
      gaps.get_or_insert((lot.stage, later), 0.0) += expected_gaps(cells, receivers[later])
    }
  }

  Gains { gaps }
}

// Material that goes back, or stays in its stage, gains nothing.
pub fn Gains.between(self, from_stage: Size, to_stage: Size) -> F64 {
  @gaps.get((from_stage, to_stage)) else 0.0
}

// The mean number of gaps between one lot's cells, if they're put in their places at random. There
// are none for a lot that goes into one lot, or into all of them as an additive does.
fn expected_gaps(cells: Int, places: Int) -> F64 {
  F64((cells - 1) * (places - cells)) / F64(places)
}

expect expected_gaps(2, 4) == 0.5
expect expected_gaps(1, 4) == 0.0 and expected_gaps(4, 4) == 0.0

fn count_by_stage(records: Mill, lots: [Size]) -> Map<Size, Int> {
  var counts = Map<Size, Int>()
  for lot in lots { counts.increment(records.lots[lot].stage) }
  counts
}
