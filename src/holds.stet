// Follows faulty and suspect material forward, to the lots that mustn't ship.
import ./mill { Lot, Mill }
import ./tracing { Finding }

// A faulty lot or a common suspect, and how many transfers it's away from the lot that it taints.
pub data Reason { lot: Size, steps: Size }

pub data Held { lot: Size, reason: Reason }

spec fn is_cause(lots: [Lot], lot: Int) -> Bool {
  0 <= lot < lots.size and (lots[lot].mark == :faulty or tracing.is_common_source(lots, lot))
}

// Whether a faulty lot or a common suspect is this lot, or leads to it.
pub spec fn is_at_risk(lots: [Lot], lot: Int) -> Bool {
  any from in 0..lots.size { is_cause(lots, from) and tracing.leads_to(lots, from, lot) }
}

proof fn risk_is_passed_on(records: Mill, lot: Size) {
  require lot < records.lots.size

  spec lots = records.lots
  claim is_at_risk(lots, lot)
    == (is_cause(lots, lot) or any source in lots[lot].sources { is_at_risk(lots, source) })

  prove every from in 0..lots.size {
    tracing.leads_to(lots, from, lot)
      == (from == lot or any source in lots[lot].sources { tracing.leads_to(lots, from, source) })
  } by {
    tracing.route_ends_at_a_source(records, from, lot)
  }
}

// Whether a chain of just this many transfers runs from one lot to another.
spec fn has_route(lots: [Lot], from: Int, to: Int, steps: Int) -> Bool {
  decreases steps

  if steps <= 0 { return steps == 0 and from == to }
  lots.get(to) is some(lot)
    and any source in lot.sources { has_route(lots, from, source, steps - 1) }
}

// Faulty lots come first, and then suspects by their good descendants.
spec fn is_surer(lots: [Lot], a: Int, b: Int) -> Bool {
  lots.get(b)?.mark != :faulty
    and (lots.get(a)?.mark == :faulty
      or tracing.good_descendants(lots, a) < tracing.good_descendants(lots, b))
}

// Whether another cause, at this many steps, would be a better reason.
spec fn is_beaten(lots: [Lot], reason: Reason, other: Int, steps: Int) -> Bool {
  if is_surer(lots, other, reason.lot) { return true }
  if is_surer(lots, reason.lot, other) { return false }
  if steps != reason.steps { return steps < reason.steps }
  lots.get(other) is some(a) and lots.get(reason.lot) is some(b) and a.name < b.name
}

spec fn is_reason_for(lots: [Lot], reason: Reason, lot: Int) -> Bool {
  is_cause(lots, reason.lot) and has_route(lots, reason.lot, lot, reason.steps)
}

// Whether no cause of the lot, by any route, is a better reason than `best`.
spec fn is_unbeaten(lots: [Lot], best: Reason?, lot: Int) -> Bool {
  every other in 0..lots.size {
    every steps: Int {
      if is_cause(lots, other) and has_route(lots, other, lot, steps) {
        best is some(reason) and not is_beaten(lots, reason, other, steps)
      }
    }
  }
}

// The lower this is, the surer a reason is. A faulty lot is surer than any suspect.
fn doubt(records: Mill, found: [Finding], lot: Size) -> Int {
  if records.lots[lot].mark == :faulty { -1 } else { found[lot].good_count }
}

fn is_stronger(records: Mill, found: [Finding], a: Reason, b: Reason) -> Bool {
  proved require tracing.are_findings(found, records.lots)
  claim result == is_beaten(records.lots, b, a.lot, a.steps)

  (doubt(records, found, a.lot), a.steps, records.lots[a.lot].name[..])
    < (doubt(records, found, b.lot), b.steps, records.lots[b.lot].name[..])
}

// For each lot, whatever its mark, the strongest reason that is or leads to it. One more step
// doesn't change which of two reasons is stronger, so a lot only has to pass on its strongest.
pub fn reasons(records: Mill, found: [Finding]) -> List<Reason?> {
  proved require tracing.are_findings(found, records.lots)

  spec lots = records.lots
  claim result.size == lots.size
  claim every lot, reason in result { (reason is not none) == is_at_risk(lots, lot) }
  claim every lot, best in result {
    is_unbeaten(lots, best, lot) and if best is some(reason) { is_reason_for(lots, reason, lot) }
  }

  var strongest = List<Reason?>()
  for index, lot in records.lots {
    invariant strongest.size == index
    invariant every done, reason in strongest { (reason is not none) == is_at_risk(lots, done) }
    invariant every done, best in strongest {
      is_unbeaten(lots, best, done)
        and if best is some(reason) { is_reason_for(lots, reason, done) }
    }

    proof risk_is_passed_on(records, index)
    var best: Reason? = none
    if lot.mark == :faulty or found[index].is_suspect { best = Reason { lot: index, steps: 0 } }
    for at, source in lot.sources {
      invariant if best is some(reason) { is_reason_for(lots, reason, index) }
      invariant if is_cause(lots, index) {
        best is some(reason) and not is_beaten(lots, reason, index, 0)
      }

      invariant every done in lot.sources[..at] {
        if strongest[done] is some(other) {
          best is some(reason) and not is_beaten(lots, reason, other.lot, other.steps + 1)
        }
      }

      passed = strongest[source] else continue
      offered = Reason { lot: passed.lot, steps: passed.steps + 1 }
      if best is some(kept) and not is_stronger(records, found, offered, kept) { continue }
      best = offered
    }

    prove is_unbeaten(lots, best, index)
    strongest.push(best)
  }

  strongest
}

// The unmarked lots that have a reason. Among equally sure ones, a later stage is nearer to
// shipping, and comes first.
pub fn to_hold(records: Mill, found: [Finding]) -> List<Held> {
  proved require tracing.are_findings(found, records.lots)

  spec lots = records.lots

  // Each unmarked lot that's at risk is listed once, and no other lot is.
  claim result.all_distinct(row => row.lot)
  claim every row in result { row.lot < lots.size }
  claim every lot in 0..lots.size {
    (any row in result { row.lot == lot })
      == (lots[lot].mark == :unmarked and is_at_risk(lots, lot))
  }

  // Each has the best of its reasons, with the fewest steps from that one.
  claim every row in result {
    is_reason_for(lots, row.reason, row.lot) and is_unbeaten(lots, row.reason, row.lot)
  }

  strongest = reasons(records, found)
  held = records.indexes()
    .filter(lot => records.lots[lot].mark == :unmarked and strongest[lot] is not none)
    .map(lot => Held { lot, reason: strongest[lot] else panic("the lot has a reason") })

  held.sorted_by(
    row => (
      doubt(records, found, row.reason.lot),
      -records.lots[row.lot].stage,
      row.reason.steps,
      records.lots[row.lot].name[..],
    )
  )
}
