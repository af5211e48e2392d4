import random
import ./helpers { Sample, has_route, mill_of }
import ./mill { Lot }
import ./records { Options, read }

// A season's lots, such as "B1", and its transfers, such as "B1>M1". A stage with no lots isn't in
// its mill.
data Spinning {
  stages: List<Text> = ["bale", "dye", "polyester", "blend", "sliver", "roving", "yarn"],
  lots: List<Text> = [],
  transfers: List<Text> = [],
}

// Y is for ring yarn, and O for rotor yarn, which skips the roving.
table stage_for(letter: Str) -> Str {
  "B"  => "bale"
  "D"  => "dye"
  "P"  => "polyester"
  "M"  => "blend"
  "S"  => "sliver"
  "R"  => "roving"
  else => "yarn"
}

fn names(letter: Str, first: Int, last: Int) -> List<Text> {
  List.filled_by(last - first + 1, n => "{letter}{first + n}")
}

fn Spinning.add(edit self, name: Str, sources: [Text]) {
  @lots.push(name)
  for source in sources { @transfers.push("{source}>{name}") }
}

fn Spinning.feed(edit self, source: Str, targets: [Text]) {
  for target in targets { @transfers.push("{source}>{target}") }
}

// Each sliver makes a roving, and each ring yarn is spun from a roving and the next.
fn Spinning.add_ring_yarns(edit self, slivers: [Text]) {
  for n, sliver in slivers { @add("R{n + 1}", [copy sliver]) }
  for n in 1..=slivers.size { @add("Y{n}", names("R", n, min(n + 1, slivers.size))) }
}

fn Spinning.shuffle(edit self, edit rng: random.Rng) {
  rng.shuffle(edit @lots)
  rng.shuffle(edit @transfers)
}

fn Spinning.shuffled(take self, seed: u64) -> Spinning {
  var rng = random.new(seed)
  @shuffle(edit rng)
  self
}

fn Spinning.mill(self) -> Mill {
  read(
    "lot,stage,result\n" + @lots.map(lot => "{lot},{stage_for(lot[..1])},\n").join(""),
    "from,to\n" + @transfers.join("\n").replace(">", ","),
    Options { stage_order: @stages },
  )
}

// Each blend takes `step` new bales, and shares the rest with the blend before it.
fn blend_season(blends: Int, bales_each: Int, step: Int) -> Spinning {
  var season = Spinning {}
  for bale in names("B", 1, (blends - 1) * step + bales_each) { season.add(bale, []) }
  for n in 0..blends {
    season.add("M{n + 1}", names("B", n * step + 1, n * step + bales_each))
  }

  season
}

// Each blend goes straight into three yarns of its own.
fn yarn_season(blends: Int, bales_each: Int, step: Int) -> Spinning {
  var season = blend_season(blends, bales_each, step)
  for n in 1..=3 * blends { season.add("Y{n}", ["M{n.ceil_div(3)}"]) }
  season
}

fn sliver_season(blends: Int, bales_each: Int, step: Int, slivers_each: Int) -> Spinning {
  var season = blend_season(blends, bales_each, step)
  for n in 1..=blends * slivers_each { season.add("S{n}", ["M{n.ceil_div(slivers_each)}"]) }
  season
}

fn ring_season(blends: Int) -> Spinning {
  var season = sliver_season(blends, 4, 2, 1)
  season.add_ring_yarns(names("S", 1, blends))
  season
}

// Each laydown is two bales, which both go into each of its own blends.
fn laydown_season(laydowns: Int, blends_each: Int) -> Spinning {
  var season = Spinning {}
  for bale in names("B", 1, 2 * laydowns) { season.add(bale, []) }
  for n in 1..=laydowns * blends_each {
    laydown = n.ceil_div(blends_each)
    season.add("M{n}", names("B", 2 * laydown - 1, 2 * laydown))
  }

  season
}

// Whether the cells in each row and each column of each grid make one unbroken run.
fn has_solid_blocks(records: Mill) -> Bool { is_solid_at(records, ranks(records)) }

fn is_solid_at(records: Mill, position: [Int]) -> Bool {
  records.indexes().all(lot => {
    fed = records.indexes().filter(other => records.lots[other].sources.has(lot))
    is_run(records.lots[lot].sources.map(source => position[source]))
      and is_run(fed.map(other => position[other]))
  })
}

fn is_run(positions: [Int]) -> Bool {
  sorted = positions.sorted()
  every i in 1..sorted.size { sorted[i] == sorted[i - 1] + 1 }
}

// Whether the blends run in order of number, up or down, and bales that went into the same blends
// are side by side.
fn is_one_ribbon(records: Mill) -> Bool {
  position = ranks(records)
  drawn = records.indexes().sorted_by(lot => position[lot])
  blends = drawn.map(lot => records.lots[lot]).filter(lot => lot.name.starts_with("M"))
  bales = drawn.filter(lot => records.lots[lot].name.starts_with("B"))
  var used_in = bales.map(bale => blends.map(blend => blend.sources.has(bale)))
  used_in.dedup()
  numbered = names("M", 1, blends.size)
  listed = blends.map(blend => copy blend.name)
  (listed == numbered or listed == numbered.reversed()) and Set.of(used_in).size == used_in.size
}

// How many runs of equal keys the lots of a stage are drawn in.
fn pieces_in<K: Equal + Copy>(records: Mill, stage: Str, key: fn(Size) -> K) -> Int {
  position = ranks(records)
  lots = records.indexes().filter(lot => records.stages[records.lots[lot].stage] == stage)
  lots.sorted_by(lot => position[lot]).chunks_by(key).size
}

fn pieces_of_blends(records: Mill) -> Int {
  pieces_in(records, "blend", blend => {
    records.lots[blend].sources.filter(source => records.lots[source].stage == 0)
  })
}

fn names_in_order(records: Mill) -> List<Text> {
  position = ranks(records)
  drawn = records.indexes().sorted_by(lot => (records.lots[lot].stage, position[lot]))
  drawn.map(lot => copy records.lots[lot].name)
}

test "separate blends become separate blocks" (seed: u64) {
  expect has_solid_blocks(yarn_season(4, 6, 6).shuffled(seed).mill())
}

test "blends that carry bales over become one ribbon" (seed: u64) {
  expect has_solid_blocks(yarn_season(8, 6, 2).shuffled(seed).mill())
}

test "a long season of blends isn't folded" {
  expect has_solid_blocks(yarn_season(60, 36, 8).shuffled(each(1, 2, 3)).mill())
}

test "waste that goes back into every blend doesn't fold the ribbon" (seed: u64) {
  season = yarn_season(12, 6, 2).shuffled(seed).mill()
  waste = season.lots.size
  var lots = season.lots + [Lot { name: "waste", stage: 2, mark: :unmarked }]
  for edit lot in lots {
    if lot.stage == 1 { lot.sources.push(waste) }
  }

  // The bales are the first stage, and each blend's should still be side by side.
  reused = Mill.of(season.stages, lots)
  position = ranks(reused)
  for lot in reused.lots {
    bales = lot.sources.filter(source => reused.lots[source].stage == 0)
    expect is_run(bales.map(bale => position[bale]))
  }
}

test "rotor yarns, which skip the roving, gather into blocks too" {
  lots = "S:sliver T:sliver U:sliver R:roving ring:yarn T1:yarn U1:yarn idle:yarn T2:yarn U2:yarn"
  expect has_solid_blocks(mill_of(lots, "S>R R>ring T>T1 T>T2 U>U1 U>U2"))
}

test "polyester that goes into every blend doesn't hide two laydowns that take turns" {
  lots = "B1:bale B2:bale B3:bale B4:bale P1:polyester "
    + "M1:blend M2:blend M3:blend M4:blend M5:blend M6:blend"
  odd = [1, 3, 5].map(n => "B1>M{n} B2>M{n} P1>M{n} ").join("")
  even = [2, 4, 6].map(n => "B3>M{n} B4>M{n} P1>M{n} ").join("")
  expect pieces_of_blends(mill_of(lots, odd + even)) == 2
}

test "eight laydowns are eight pieces, with one lot of polyester or three" (
  seed: u64,
  has_three: Bool,
  is_one_each: Bool,
) {
  var season = laydown_season(8, 4)
  polyester = names("P", 1, if has_three { 3 } else { 1 })
  for n, lot in polyester {
    season.add(lot, [])
    for blend in 0..32 {
      if not is_one_each or n == blend % polyester.size { season.feed(lot, ["M{blend + 1}"]) }
    }
  }

  records = season.shuffled(seed).mill()
  expect pieces_of_blends(records) == 8

  // Within a laydown, the blends that share their polyester are together too.
  expect pieces_in(records, "blend", blend => copy records.lots[blend].sources)
    == if has_three and is_one_each { 24 } else { 8 }
}

// A lot that's beside the main line, in one of two stages before the blends or two before the
// yarns. It may be made from an earlier lot, and it goes into one lot of a later stage, or all of
// them.
data SideLot { stage: SideStage, source: u8?, target: u8, is_in_all: Bool }
type SideStage = Int where it is 1 | 2 | 4 | 5

test "stages beside the main line leave its blocks whole" (
  seed: u64,
  is_ribbon: Bool,
  sides: [SideLot?; 4],
) {
  line = yarn_season(8, 6, if is_ribbon { 2 } else { 6 }).shuffled(seed).mill()
  var lots = line.lots.map(lot => Lot { ..lot, stage: 3 * lot.stage })
  for side in sides.filter_map(side => side) {
    earlier = line.indexes().filter(lot => lots[lot].stage < side.stage)
    later = line.indexes().filter(lot => lots[lot].stage > side.stage)
    target = later[Int(side.target) % later.size]
    for lot in later {
      is_fed = if side.is_in_all { lots[lot].stage == lots[target].stage } else { lot == target }
      if is_fed { lots[lot].sources.push(lots.size) }
    }

    var sources = List<Size>()
    if side.source is some(source) { sources.push(earlier[Int(source) % earlier.size]) }
    lots.push(Lot { name: "side {lots.size}", stage: side.stage, mark: :unmarked, sources })
  }

  whole = Mill.of(["bale", "s1", "s2", "blend", "s4", "s5", "yarn"], lots)
  rank = ranks(whole)
  position = Map.of(whole.indexes(), index => (copy whole.lots[index].name, rank[index]))
  expect is_solid_at(line, line.lots.map(lot => position[lot.name]))
}

const example_lots: Str = embed "../examples/lots.csv"
const example_transfers: Str = embed "../examples/transfers.csv"

test "one dyed lot doesn't scatter the example's bales" {
  stages: List<Text> = ["bale", "dye", "blend", "sliver", "roving", "yarn"]
  options = Options { stage_order: stages }
  dyed = read("{example_lots}D1,dye,\n", "{example_transfers}BA-102,D1\nD1,BL-25\n", options)
  blends = dyed.lots.filter(lot => stages[lot.stage] == "blend")
  expect pieces_in(dyed, "bale", bale => blends.map(blend => blend.sources.has(bale))) == 11
}

test "one rotor yarn doesn't fold a season's blends" {
  blends = each(6, 30)
  var season = ring_season(blends)
  season.add("O1", names("S", blends - 1, blends))
  expect is_one_ribbon(season.mill())
}

test "six rotor yarns, from one sliver or two, don't fold a season's blends" {
  var season = ring_season(12)
  for n, (first, last) in [(11, 12), (3, 3), (11, 11), (9, 9), (7, 7), (9, 10)] {
    season.add("O{n + 1}", names("S", first, last))
  }

  expect is_one_ribbon(season.mill())
}

test "two rotor yarns don't fold a shuffled season with two slivers for each blend" {
  lots = """
    B32 B19 B33 B39 B23 B7 Y2 B18 B13 B29 B35 B37 B20 S2 Y5 B31 B40 B16 B38 B27 B46 B1 B34 R6 R2 S6
    B8 Y7 M1 O1 B12 B3 Y4 B47 B10 B9 B44 B36 S4 B30 B14 R7 B26 B21 B45 B17 B28 B24 B15 B4 R5 B11 R1
    B2 Y1 R4 S7 B43 S1 B49 S5 S8 S3 B6 B50 Y3 M4 R3 B41 O2 R8 B42 Y6 B22 M3 B5 M2 Y8 B25 B48
    """

  transfers = """
    B20>M2 B42>M4 B15>M2 B36>M3 S2>O1 S2>R2 B16>M1 B40>M4 B36>M4 R7>Y7 S4>R4 B34>M4 B39>M4 M1>S2
    B12>M1 B49>M4 R8>Y8 R1>Y1 S3>R3 B47>M4 B41>M4 B15>M1 R3>Y2 S7>R7 S1>R1 M2>S3 B48>M4 B33>M3
    B23>M2 B39>M3 B25>M2 B18>M1 B40>M3 B38>M4 B29>M2 B28>M2 B44>M4 B23>M3 B7>M1 B29>M3 B11>M2 M4>S7
    B2>M1 R5>Y4 B45>M4 S8>R8 B26>M3 R2>Y2 B27>M3 M4>S8 B31>M4 B37>M3 B3>M1 B22>M2 S6>R6 B21>M3
    B31>M3 B19>M2 B1>M1 M3>S6 B43>M4 B17>M1 R7>Y6 B20>M1 B30>M2 B12>M2 B32>M4 M1>S1 B28>M3 B8>M1
    M2>S4 B35>M3 B5>M1 S5>O2 B30>M3 B6>M1 B32>M3 B4>M1 B27>M2 B26>M2 B37>M4 B16>M2 R3>Y3 M3>S5
    B24>M2 B13>M2 B33>M4 B50>M4 S1>O1 B24>M3 R6>Y5 B19>M1 B14>M1 B25>M3 B35>M4 R2>Y1 B14>M2 R8>Y7
    B9>M1 S6>O2 B22>M3 S5>R5 B17>M2 R4>Y4 B21>M2 B46>M4 B38>M3 B11>M1 B18>M2 R5>Y5 B10>M1 B34>M3
    R6>Y6 R4>Y3 B13>M1
    """

  season = Spinning {
    lots: lots.words().map(lot => "{lot}"),
    transfers: transfers.words().map(transfer => "{transfer}"),
  }

  expect is_one_ribbon(season.mill())
}

type Blends = Int where 4 <= it <= 30
type Few = Int where 1 <= it <= 4

// A rotor yarn is spun from any two slivers, or from one twice. They may make no roving.
data RotorYarn { slivers: [u8; 2], is_their_only_use: Bool }

test "a ribbon is whole whichever slivers skip the roving, with polyester and dye or without" (
  blends: Blends,
  bales_shared: Few,
  slivers_each: Few,
  rotor_yarns: List<RotorYarn>,
  has_polyester: Bool,
  dyed: (u8, u8)?,
  shuffled_by: u64?,
) {
  var season = sliver_season(blends, 2 * bales_shared, bales_shared, slivers_each)
  var for_rings = names("S", 1, blends * slivers_each)
  for n, yarn in rotor_yarns {
    slivers = yarn.slivers.map(pick => "S{Int(pick) % (blends * slivers_each) + 1}")
    season.add("O{n}", slivers)

    // S1 always makes a roving, so the mill spins both kinds.
    if yarn.is_their_only_use {
      for_rings.retain(sliver => sliver == "S1" or not slivers.has(sliver))
    }
  }

  season.add_ring_yarns(for_rings)
  if has_polyester {
    season.add("P1", [])
    season.feed("P1", names("M", 1, blends))
  }

  if dyed is some((bale, blend)) {
    season.add("D1", ["B{Int(bale) % ((blends + 1) * bales_shared) + 1}"])
    season.feed("D1", ["M{Int(blend) % blends + 1}"])
  }

  if shuffled_by is some(seed) { season = season.shuffled(seed) }
  expect is_one_ribbon(season.mill())
}

test "a ribbon is whole even if no ring yarn has been spun from the rovings yet" (seed: u64) {
  var season = sliver_season(12, 4, 2, 1)
  for n in 1..=12 { season.add("R{n}", ["S{n}"]) }
  for n, first in [3, 4, 9] { season.add("O{n}", names("S", first, first + 1)) }
  expect is_one_ribbon(season.shuffled(seed).mill())
}

// A bale may be in three blends or more here, which now and then misleads the order in any mill.
test "at most 3 of 1,000 seasons with ring and rotor yarn aren't whole" {
  set_time_limit(120s)
  var rng = random.new(1), broken = 0
  for number in 0..1000 {
    (blends, step, slivers_each) = (4 + rng.below(27), 1 + rng.below(4), 1 + rng.below(4))
    slivers = blends * slivers_each
    var season = sliver_season(blends, step + 1 + rng.below(2 * step), step, slivers_each)
    season.add_ring_yarns(names("S", 1, slivers))
    for n in 0..=rng.below(if number % 3 == 0 { 2 * slivers } else { 4 }) {
      first = 1 + rng.below(slivers)
      season.add("O{n}", names("S", first, min(first + rng.below(2), slivers)))
    }

    if number % 2 == 1 { season.shuffle(edit rng) }
    if not is_one_ribbon(season.mill()) { broken += 1 }
  }

  expect broken <= 3
}

test "rotor yarns make a ribbon of their own, if the blends share no bales" (seed: u64) {
  var season = sliver_season(8, 2, 2, 1)
  for n in 1..=8 {
    season.add("R{n}", ["S{n}"])
    season.add("Y{n}", ["R{n}"])
    season.add("O{n}", names("S", n, min(n + 1, 8)))
  }

  expect is_one_ribbon(season.shuffled(seed).mill())
}

test "slivers drawn from two laydowns put them in order, with polyester between" (seed: u64) {
  var season = laydown_season(6, 2)
  season.stages = ["bale", "blend", "polyester", "sliver"]
  season.add("P", [])
  for n in 1..=11 { season.add("S{n}", ["M{n}", "M{n + 1}", "P"]) }
  records = season.shuffled(seed).mill()
  position = ranks(records)
  for lot in records.lots {
    made_from = lot.sources.filter(source => records.lots[source].name != "P")
    expect is_run(made_from.map(source => position[source]))
  }
}

test "a mill with no references keeps its order" {
  records = mill_of(
    "A:bale B:bale C:bale D:bale E:bale K:blend L:blend M:blend N:blend X:yarn Y:yarn Z:yarn",
    "A>K A>M B>L B>N C>K C>L C>N D>M E>K E>N K>Y L>X L>Z M>Z N>X N>Y",
  )

  expect names_in_order(records).join("") == "BCEADLNKMXZY"
}

test "a mill with polyester, dye and rotor yarn keeps its order" {
  var season = sliver_season(4, 2, 1, 2)
  season.add_ring_yarns(names("S", 1, 7))
  season.add("O1", names("S", 7, 8))
  season.add("O2", ["S2", "S5"])
  season.add("P1", [])
  season.add("D1", ["B1"])
  season.feed("P1", names("M", 1, 4))
  season.feed("D1", ["M3"])
  expect names_in_order(season.shuffled(1).mill()).join(" ")
    == "B5 B4 B3 B2 B1 D1 P1 M4 M3 M2 M1 S7 S8 S6 S5 S4 S3 S2 S1 "
      + "R7 R6 R5 R4 R3 R2 R1 Y7 Y6 Y5 Y4 Y3 Y2 Y1 O1 O2"
}

// How many lots a production line has in each stage. It skips the stages where it has none.
type Batch = Int where 0 <= it <= 3
type Line = [Batch; 5]

// Each lot feeds all of its line's lots in the next stage that has any. The lots are shuffled.
fn mill_of_lines(lines: [Line], seed: u64) -> Mill {
  var rng = random.new(seed), lots: List<Text> = ["idle,s4,\n"], transfers = "from,to\n"
  for number, line in lines {
    var sources = List<Text>()
    for stage, size in line {
      if size == 0 { continue }
      batch = List.filled_by(size, lot => "L{number}.{stage}.{lot}")
      for lot in batch {
        lots.push("{lot},s{stage},\n")
        for source in sources { transfers.add("{source},{lot}\n") }
      }

      sources = batch
    }
  }

  rng.shuffle(edit lots)
  read("lot,stage,result\n" + lots.join(""), transfers, Options {
    stage_order: ["s0", "s1", "s2", "s3", "s4"],
  })
}

test "each line becomes a block, whichever stages it skips" (lines: [Line; 4], seed: u64) {
  expect has_solid_blocks(mill_of_lines(lines, seed))
}

test "in each stage, linked lots are together and larger families come first" (sample: Sample) {
  both_ways = sample.transfers() + sample.transfers().map(((from, to)) => (to, from))
  lots = List.filled_by(10, lot => lot)
  family = lots.map(lot => lots.filter(other => other == lot or has_route(both_ways, lot, other)))

  sorted = sample.mill()
  rank = ranks(sorted)
  position = Map.of(sorted.indexes(), index => (copy sorted.lots[index].name, rank[index]))
  for stage in sample.drawn_stages() {
    drawn = lots.filter(lot => sample.stage_of(lot) == stage).sorted_by(lot => position["L{lot}"])
    var met = drawn.map(lot => copy family[lot])
    met.dedup()
    expect Set.of(met).size == met.size and met.map(members => -members.size).is_sorted()
  }
}

test "lots that feed nothing go last" {
  expect ranks(mill_of("A:bale B:bale M:blend", "B>M")) == [1, 0, 0]
}

test "each stage's positions count up from 0" (sample: Sample) {
  records = sample.mill()
  position = ranks(records)
  for stage in 0..records.stages.size {
    used =
      records.indexes().filter(lot => records.lots[lot].stage == stage).map(lot => position[lot])
    expect used.sorted() == List.filled_by(used.size, n => n)
  }
}
