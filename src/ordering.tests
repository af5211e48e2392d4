import random
import ./helpers { Sample, has_route, mill_of }
import ./mill { Lot }
import ./records { read }

// Blend n takes `bales_each` bales from number `n * step` on, and feeds three yarns of its own.
// Both files are shuffled.
fn shuffled_mill(seed: u64, blends: Int, bales_each: Int, step: Int) -> Mill {
  var rng = random.new(seed), transfers = List<Text>()
  var bales = List.filled_by((blends - 1) * step + bales_each, n => "B{n}:bale")
  var mixes = List.filled_by(blends, n => "M{n}:blend")
  var yarns = List.filled_by(3 * blends, n => "Y{n}:yarn")
  for blend in 0..blends {
    for n in 0..bales_each { transfers.push("B{blend * step + n}>M{blend}") }
    for n in 0..3 { transfers.push("M{blend}>Y{3 * blend + n}") }
  }

  rng.shuffle(edit bales)
  rng.shuffle(edit mixes)
  rng.shuffle(edit yarns)
  rng.shuffle(edit transfers)
  mill_of((bales + mixes + yarns).join(" "), transfers.join(" "))
}

// Whether the cells in each row and each column of each grid make one unbroken run.
fn has_solid_blocks(records: Mill) -> Bool {
  position = ranks(records)
  records.indexes().all(lot => {
    fed = records.indexes().filter(other => records.lots[other].sources.has(lot))
    is_run(records.lots[lot].sources.map(source => position[source]))
      and is_run(fed.map(other => position[other]))
  })
}

fn is_run(positions: [Int]) -> Bool {
  sorted = positions.sorted()
  every i in 1..sorted.size { sorted[i] == sorted[i - 1] + 1 }
}

test "separate blends become separate blocks" (seed: u64) {
  expect has_solid_blocks(shuffled_mill(seed, 4, 6, 6))
}

test "blends that carry bales over become one band" (seed: u64) {
  expect has_solid_blocks(shuffled_mill(seed, 8, 6, 2))
}

test "a long season of blends isn't folded" {
  expect has_solid_blocks(shuffled_mill(each(1, 2, 3), 60, 36, 8))
}

test "waste that goes back into every blend doesn't fold the band" (seed: u64) {
  season = shuffled_mill(seed, 12, 6, 2)
  waste = season.lots.size
  var lots = season.lots + [Lot { name: "waste", stage: 2, mark: :unmarked }]
  for edit lot in lots {
    if lot.stage == 1 { lot.sources.push(waste) }
  }

  // The bales are the first stage, and each blend's should still be side by side.
  reused = Mill.of(season.stages, lots)
  position = ranks(reused)
  for lot in reused.lots {
    bales = lot.sources.filter(source => reused.lots[source].stage == 0)
    expect is_run(bales.map(bale => position[bale]))
  }
}

test "rotor yarns, which skip the roving, gather into blocks too" {
  lots = "S:sliver T:sliver U:sliver R:roving ring:yarn T1:yarn U1:yarn idle:yarn T2:yarn U2:yarn"
  expect has_solid_blocks(mill_of(lots, "S>R R>ring T>T1 T>T2 U>U1 U>U2"))
}

// How many lots a production line has in each stage. It skips the stages where it has none.
type Batch = Int where 0 <= it <= 3
type Line = [Batch; 5]

// Each lot feeds all of its line's lots in the next stage that has any. The lots are shuffled.
fn mill_of_lines(lines: [Line], seed: u64) -> Mill {
  var rng = random.new(seed), lots: List<Text> = ["idle,s4,\n"], transfers = "from,to\n"
  for number, line in lines {
    var sources = List<Text>()
    for stage, size in line {
      if size == 0 { continue }
      batch = List.filled_by(size, lot => "L{number}.{stage}.{lot}")
      for lot in batch {
        lots.push("{lot},s{stage},\n")
        for source in sources { transfers.add("{source},{lot}\n") }
      }

      sources = batch
    }
  }

  rng.shuffle(edit lots)
  read("lot,stage,result\n" + lots.join(""), transfers, ["s0", "s1", "s2", "s3", "s4"])
}

test "each line becomes a block, whichever stages it skips" (lines: [Line; 4], seed: u64) {
  expect has_solid_blocks(mill_of_lines(lines, seed))
}

test "in each stage, linked lots are together and larger families come first" (sample: Sample) {
  both_ways = sample.transfers() + sample.transfers().map(((from, to)) => (to, from))
  lots = List.filled_by(10, lot => lot)
  family = lots.map(lot => lots.filter(other => other == lot or has_route(both_ways, lot, other)))

  sorted = sample.mill()
  rank = ranks(sorted)
  position = Map.of(sorted.indexes(), index => (copy sorted.lots[index].name, rank[index]))
  for stage in sample.drawn_stages() {
    drawn = lots.filter(lot => sample.stage_of(lot) == stage).sorted_by(lot => position["L{lot}"])
    var met = drawn.map(lot => copy family[lot])
    met.dedup()
    expect Set.of(met).size == met.size and met.map(members => -members.size).is_sorted()
  }
}

test "lots that feed nothing go last" {
  expect ranks(mill_of("A:bale B:bale M:blend", "B>M")) == [1, 0, 0]
}

test "each stage's positions count up from 0" (sample: Sample) {
  records = sample.mill()
  position = ranks(records)
  for stage in 0..records.stages.size {
    used =
      records.indexes().filter(lot => records.lots[lot].stage == stage).map(lot => position[lot])
    expect used.sorted() == List.filled_by(used.size, n => n)
  }
}
