// Follows the marked lots back to their sources.
import ./mill { Lot, Mark, Mill }

pub spec fn went_into(lots: [Lot], from: Int, to: Int) -> Bool {
  lots.get(to) is some(lot) and any source in lot.sources { source == from }
}

// Whether a chain of transfers, which may be empty, runs from one lot to another. A lot only goes
// into later ones.
pub spec fn leads_to(lots: [Lot], from: Int, to: Int) -> Bool {
  decreases lots.size - from
  claim if result { from <= to }

  from == to
    or any next in from + 1..lots.size { went_into(lots, from, next) and leads_to(lots, next, to) }
}

// `leads_to` only looks at later lots. This shows that it misses no chain of transfers by doing so.
pub proof fn every_route_is_followed(records: Mill, route: [Size]) {
  require not route.is_empty(),
    every i in 1..route.size { went_into(records.lots, route[i - 1], route[i]) }
  decreases route.size
  claim leads_to(records.lots, route[0], route[route.size - 1])

  if route.size > 1 { every_route_is_followed(records, route[1..]) }
}

// `leads_to` goes by a route's first transfer. This goes by its last, for following material
// forward.
pub proof fn route_ends_at_a_source(records: Mill, from: Size, to: Size) {
  require to < records.lots.size
  decreases records.lots.size - from
  claim leads_to(records.lots, from, to)
    == (from == to
      or any source in records.lots[to].sources { leads_to(records.lots, from, source) })

  prove every next in from + 1..records.lots.size {
    leads_to(records.lots, next, to)
      == (next == to
        or any source in records.lots[to].sources { leads_to(records.lots, next, source) })
  } by {
    route_ends_at_a_source(records, next, to)
  }
}

spec fn is_marked(lots: [Lot], index: Int, mark: Mark) -> Bool {
  lots.get(index) is some(lot) and lot.mark == mark
}

// Whether a lot leads to every faulty lot, and there's one besides itself.
pub spec fn is_common_source(lots: [Lot], from: Int) -> Bool {
  (every to in 0..lots.size {
    if lots[to].mark == :faulty { leads_to(lots, from, to) }
  }) and any to in 0..lots.size { lots[to].mark == :faulty and to != from }
}

spec fn is_marked_descendant(lots: [Lot], from: Int, mark: Mark, to: Int) -> Bool {
  is_marked(lots, to, mark) and to != from and leads_to(lots, from, to)
}

// How many of the lots before `end` have this mark and descend from `from`. This counts lots, and
// not the routes to them.
spec fn descendant_count(lots: [Lot], from: Int, mark: Mark, end: Int) -> Int {
  decreases end
  claim result >= 0

  if end <= 0 { return 0 }
  last = end - 1
  descendant_count(lots, from, mark, last) + Int(is_marked_descendant(lots, from, mark, last))
}

pub spec fn good_descendants(lots: [Lot], from: Int) -> Int {
  descendant_count(lots, from, :good, lots.size)
}

// Marked lots are followed back in batches, with one bit of a word for each lot in the batch.
const batch_size = 64

// Whether a word's bits say which lots of the batch from `first` are marked descendants of `from`.
spec fn flags_descendants(word: u64, lots: [Lot], from: Int, mark: Mark, first: Int) -> Bool {
  every bit in 0..64 {
    has_bit(word, bit) == is_marked_descendant(lots, from, mark, first + bit)
  }
}

// Returns a word for each lot up to the end of the batch. Later lots can't lead to it.
fn batch_descendants(records: Mill, mark: Mark, first: Size) -> List<u64> {
  spec lots = records.lots
  claim result.size == min(first + batch_size, lots.size)
  claim every lot, word in result { flags_descendants(word, lots, lot, mark, first) }

  end = min(first + batch_size, records.lots.size)
  var words = List.filled(end, u64(0))
  for lot in reverse 0..end {
    // A bit is only set for a true descendant.
    invariant every i in 0..end {
      every bit in 0..64 {
        if has_bit(words[i], bit) { is_marked_descendant(lots, i, mark, first + bit) }
      }
    }

    // Each lot that's done has passed all that it leads to on to its sources.
    invariant every next in lot..end {
      every bit in 0..64 {
        if is_marked(lots, first + bit, mark) and leads_to(lots, next, first + bit) {
          (next == first + bit or has_bit(words[next], bit))
            and every source in lots[next].sources { has_bit(words[source], bit) }
        }
      }
    }

    var passed = words[lot]
    if lot >= first and records.lots[lot].mark == mark { passed |= u64(1) << (lot - first) }
    prove every bit in 0..64 {
      has_bit(passed, bit)
        == (is_marked(lots, first + bit, mark) and leads_to(lots, lot, first + bit))
    }

    if passed == 0 { continue }
    spec before = words
    for at, source in records.lots[lot].sources {
      invariant every i in 0..end {
        words[i] == if lots[lot].sources[..at].has(i) { before[i] | passed } else { before[i] }
      }

      words[source] |= passed
    }
  }

  words
}

// Counting the bits from `bit` on counts the rest of the batch's marked descendants.
proof fn bits_are_counted(word: u64, lots: [Lot], from: Int, mark: Mark, first: Size, bit: Size) {
  require flags_descendants(word, lots, from, mark, first), bit < 64
  decreases 64 - bit
  claim descendant_count(lots, from, mark, first + bit) + (word >> bit).count_ones()
    == descendant_count(lots, from, mark, first + 64)

  if bit < 63 { bits_are_counted(word, lots, from, mark, first, bit + 1) }
}

// For each lot, how many of its descendants have this mark.
fn descendant_counts(records: Mill, mark: Mark) -> List<Int> {
  spec lots = records.lots
  claim result.size == lots.size
  claim every lot in 0..result.size { result[lot] == descendant_count(lots, lot, mark, lots.size) }

  var counts = List.filled(records.lots.size, 0), first = 0
  while first < records.lots.size {
    // Each marked lot is in one batch, in which it adds at most 1 to any count.
    invariant first >= 0
      and every i in 0..counts.size { counts[i] == descendant_count(lots, i, mark, first) }

    if records.lots[first].mark != mark {
      first += 1
      continue
    }

    words = batch_descendants(records, mark, first)
    prove every lot, word in words {
      descendant_count(lots, lot, mark, first) + word.count_ones()
        == descendant_count(lots, lot, mark, first + 64)
    } by {
      bits_are_counted(word, lots, lot, mark, first, 0)
    }

    for lot, word in words { counts[lot] += word.count_ones() }
    first += batch_size
  }

  counts
}

// Counting a lot's faulty descendants is enough to tell whether it leads to all of the faulty lots.
proof fn count_is_full(lots: [Lot], from: Int, end: Int) {
  require 0 <= end <= lots.size, from >= 0
  decreases end

  spec others = lots[..end].count(lot => lot.mark == :faulty)
    - Int(from < end and is_marked(lots, from, :faulty))
  claim 0 <= descendant_count(lots, from, :faulty, end) <= others
  claim (descendant_count(lots, from, :faulty, end) == others) == every to in 0..end {
    if lots[to].mark == :faulty { leads_to(lots, from, to) }
  }

  claim (others > 0) == any to in 0..end { lots[to].mark == :faulty and to != from }
  if end > 0 { count_is_full(lots, from, end - 1) }
}

// Whether a lot is faulty, or leads to one that is.
pub spec fn is_involved(lots: [Lot], from: Int) -> Bool {
  any to in 0..lots.size { lots[to].mark == :faulty and leads_to(lots, from, to) }
}

pub proof fn involvement_is_counted(lots: [Lot], found: [Finding], lot: Size) {
  require are_findings(found, lots), lot < lots.size
  claim is_involved(lots, lot) == (found[lot].faulty_count > 0 or lots[lot].mark == :faulty)
}

// What's known of one lot. The counts are of its descendants.
pub data Finding { faulty_count: Int, good_count: Int, is_suspect: Bool }

// Whether there's a finding for each lot, and all that it says is true.
pub spec fn are_findings(found: [Finding], lots: [Lot]) -> Bool {
  found.size == lots.size and every lot, finding in found {
    finding.good_count == good_descendants(lots, lot)
      and finding.faulty_count == descendant_count(lots, lot, :faulty, lots.size)
      and finding.is_suspect == is_common_source(lots, lot)
  }
}

pub fn findings(records: Mill) -> List<Finding> {
  spec lots = records.lots
  claim are_findings(result, lots)

  faulty_total = records.count_marked(:faulty)
  faulty = descendant_counts(records, :faulty)
  good = descendant_counts(records, :good)
  var found = List<Finding>()
  for index, lot in records.lots {
    invariant found.size == index

    proof count_is_full(lots, index, lots.size)
    others = faulty_total - Int(lot.mark == :faulty)
    is_suspect = others > 0 and faulty[index] == others
    found.push(Finding { faulty_count: faulty[index], good_count: good[index], is_suspect })
  }

  found
}

// Whether `listed` has each lot that passes the test once, and no other lot.
pub spec fn lists_once(listed: [Size], lot_count: Int, is_wanted: fn(Int) -> Bool) -> Bool {
  listed.all_distinct(lot => lot)
    and (every lot in listed { lot < lot_count and is_wanted(lot) })
    and every lot in 0..lot_count {
      if is_wanted(lot) { listed.has(lot) }
    }
}

// Whether the lots are in order of fewest good descendants, then latest stage, then name.
pub spec fn is_ranked(listed: [Size], lots: [Lot], found: [Finding]) -> Bool {
  (every lot in listed { lot < lots.size and lot < found.size }) and every i in 1..listed.size {
    (a, b) = (listed[i - 1], listed[i])
    if found[a].good_count != found[b].good_count {
      found[a].good_count < found[b].good_count
    } else if lots[a].stage != lots[b].stage {
      lots[a].stage > lots[b].stage
    } else {
      lots[a].name <= lots[b].name
    }
  }
}

// Good yarn speaks for a lot, so the fewer good descendants it has, the likelier it is. Among
// equals, a later stage is nearer to the faulty lots, and comes first.
fn likeliest_first(records: Mill, found: [Finding], lots: [Size]) -> List<Size> {
  claim is_permutation(result, lots)
  claim if every lot in lots { lot < records.lots.size and lot < found.size } {
    is_ranked(result, records.lots, found)
  }

  lots.sorted_by(
    lot => (found[lot].good_count, -records.lots[lot].stage, records.lots[lot].name[..])
  )
}

pub fn ranked_suspects(records: Mill, found: [Finding]) -> List<Size> {
  require found.size == records.lots.size
  claim lists_once(result, found.size, lot => found[lot].is_suspect)
  claim is_ranked(result, records.lots, found)

  likeliest_first(records, found, records.indexes().filter(lot => found[lot].is_suspect))
}

// How many faulty lots a fault in this lot would account for, including the lot itself.
pub fn faulty_lots_explained(lot: Lot, found: Finding) -> Int {
  found.faulty_count + Int(lot.mark == :faulty)
}

spec fn accounts_for(lots: [Lot], found: [Finding], lot: Int) -> Int {
  (found.get(lot)?.faulty_count else 0) + Int(is_marked(lots, lot, :faulty))
}

// Whether a lot went into a faulty one, and no other that did so accounts for more faulty lots.
pub spec fn is_nearest(lots: [Lot], found: [Finding], lot: Int) -> Bool {
  0 <= lot < found.size and found[lot].faulty_count > 0 and every other in 0..found.size {
    if found[other].faulty_count > 0 {
      accounts_for(lots, found, other) <= accounts_for(lots, found, lot)
    }
  }
}

// The sources that account for the most faulty lots, for when none accounts for all.
pub fn near_misses(records: Mill, found: [Finding]) -> List<Size> {
  require found.size == records.lots.size
  claim lists_once(result, found.size, lot => is_nearest(records.lots, found, lot))
  claim is_ranked(result, records.lots, found)

  sources = records.indexes().filter(lot => found[lot].faulty_count > 0)
  most =
    sources.map(lot => faulty_lots_explained(records.lots[lot], found[lot])).max() else return []
  prove every lot in 0..found.size { sources.has(lot) == (found[lot].faulty_count > 0) }
  prove every lot in sources { accounts_for(records.lots, found, lot) <= most }
  prove any lot in sources { accounts_for(records.lots, found, lot) == most }
  prove every lot in 0..found.size {
    is_nearest(records.lots, found, lot)
      == (found[lot].faulty_count > 0 and accounts_for(records.lots, found, lot) == most)
  }

  nearest = sources.filter(lot => faulty_lots_explained(records.lots[lot], found[lot]) == most)
  prove lists_once(nearest, found.size, lot => is_nearest(records.lots, found, lot))
  likeliest_first(records, found, nearest)
}
