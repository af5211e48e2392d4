// Follows faulty and suspect material forward, to the lots that mustn't ship.
import ./mill { Mill }
import ./tracing { Finding }

// A faulty lot or a common suspect, and how many transfers it's away from the lot that it taints.
pub data Reason { lot: Size, steps: Size }

pub data Held { lot: Size, reason: Reason }

// The lower this is, the surer a reason is. A faulty lot is surer than any suspect.
fn doubt(records: Mill, found: [Finding], lot: Size) -> Int {
  if records.lots[lot].mark == :faulty { -1 } else { found[lot].good_count }
}

fn is_stronger(records: Mill, found: [Finding], a: Reason, b: Reason) -> Bool {
  (doubt(records, found, a.lot), a.steps, records.lots[a.lot].name[..])
    < (doubt(records, found, b.lot), b.steps, records.lots[b.lot].name[..])
}

// For each lot, whatever its mark, the strongest reason that is or leads to it. One more step
// doesn't change which of two reasons is stronger, so a lot only has to pass on its strongest.
pub fn reasons(records: Mill, found: [Finding]) -> List<Reason?> {
  var strongest = List<Reason?>()
  for index, lot in records.lots {
    var best: Reason? = none
    if lot.mark == :faulty or found[index].is_suspect { best = Reason { lot: index, steps: 0 } }
    for source in lot.sources {
      passed = strongest[source] else continue
      offered = Reason { lot: passed.lot, steps: passed.steps + 1 }
      if best is some(kept) and not is_stronger(records, found, offered, kept) { continue }
      best = offered
    }

    strongest.push(best)
  }

  strongest
}

// The unmarked lots that have a reason. Among equally sure ones, a later stage is nearer to
// shipping, and comes first.
pub fn to_hold(records: Mill, found: [Finding]) -> List<Held> {
  var held = List<Held>()
  for lot, strongest in reasons(records, found) {
    if strongest is some(reason) and records.lots[lot].mark == :unmarked {
      held.push(Held { lot, reason })
    }
  }

  held.sorted_by(
    row => (
      doubt(records, found, row.reason.lot),
      -records.lots[row.lot].stage,
      row.reason.steps,
      records.lots[row.lot].name[..],
    )
  )
}
