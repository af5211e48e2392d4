// Cuts out the part of a mill that the picture shows.
import ./holds
import ./mill { Lot, Mill }
import ./tracing { Finding }

// `part` is a mill of its own, so that it's ordered and laid out as any other is. The origins say
// where each of its lots and stages is in the whole mill.
pub data Excerpt { part: Mill, lot_origins: List<Size>, stage_origins: List<Size> }

// The whole mill is shown, unless a complaint is being followed. Then it's the lots that lead to a
// faulty one, and those that a faulty lot or a common suspect is or leads to.
spec fn is_shown(records: Mill, lot: Int) -> Bool {
  records.complaint is none
    or tracing.is_involved(records.lots, lot)
    or holds.is_at_risk(records.lots, lot)
}

// Whether each lot of the part has its origin's name, mark and stage, and the part has just the
// transfers that are recorded between its lots.
spec fn is_cut_from(shown: Excerpt, whole: Mill) -> Bool {
  shown.part.lots.size == shown.lot_origins.size and every at, lot in shown.part.lots {
    whole.lots.get(shown.lot_origins[at]) is some(original)
      and lot.name == original.name
      and lot.mark == original.mark
      and shown.stage_origins.get(lot.stage) == original.stage
      and every from, origin in shown.lot_origins {
        lot.sources.has(from) == original.sources.has(origin)
      }
  }
}

pub spec fn is_excerpt_of(shown: Excerpt, records: Mill) -> Bool {
  tracing.lists_once(shown.lot_origins, records.lots.size, lot => is_shown(records, lot))
    and is_cut_from(shown, records)
    and if records.complaint is none { shown.part == records }
}

// Someone who follows a faulty lot back never comes to a gap: each transfer on the way is shown.
pub proof fn routes_are_whole(shown: Excerpt, records: Mill, route: [Size], step: Size) {
  require is_excerpt_of(shown, records), step + 1 < route.size
  require every i in 1..route.size { tracing.went_into(records.lots, route[i - 1], route[i]) }
  require records.lots.get(route[route.size - 1])?.mark == :faulty
  claim any from, source in shown.lot_origins {
    any to, target in shown.lot_origins {
      source == route[step] and target == route[step + 1] and shown.part.lots[to].sources.has(from)
    }
  }

  tracing.every_route_is_followed(records, route[step + 1..])
  prove tracing.is_involved(records.lots, route[step]) and shown.lot_origins.has(route[step])
  prove tracing.is_involved(records.lots, route[step + 1])
    and shown.lot_origins.has(route[step + 1])
}

pub fn to_show(records: Mill, found: [Finding]) -> Excerpt {
  proved require tracing.are_findings(found, records.lots)
  claim is_excerpt_of(result, records)

  if records.complaint is none {
    stage_origins = List<Size>.filled_by(records.stages.size, stage => stage)
    return Excerpt { part: records, lot_origins: records.indexes(), stage_origins }
  }

  reasons = holds.reasons(records, found)
  prove every lot in 0..records.lots.size {
    is_shown(records, lot) == (found[lot].faulty_count > 0 or reasons[lot] is not none)
  } by {
    tracing.involvement_is_counted(records.lots, found, lot)
  }

  shown = records.indexes().filter(lot => found[lot].faulty_count > 0 or reasons[lot] is not none)
  cut_out(records, shown)
}

// Keeps these lots, their stages and the transfers between them, all in the same order.
fn cut_out(records: Mill, lot_origins: [Size]) -> Excerpt {
  proved require lot_origins.all_distinct(lot => lot)
  claim result.lot_origins == lot_origins and is_cut_from(result, records)

  var stage_origins = lot_origins.map(lot => records.lots[lot].stage).sorted()
  stage_origins.dedup()

  lot_places = partial_inverse(lot_origins, records.lots.size)
  stage_places = partial_inverse(stage_origins, records.stages.size)
  lots = lot_origins.map(origin => lot_in_part(records.lots[origin], lot_places, stage_places))
  stages = stage_origins.map(origin => copy records.stages[origin])
  Excerpt { part: Mill { stages, lots }, lot_origins: copy lot_origins, stage_origins }
}

// For each index below `count`, where it is in `kept`, if it's there.
fn partial_inverse(kept: [Size], count: Size) -> List<Size?> {
  claim result.size == count
  claim every index, place in result {
    if place is some(at) { kept.get(at) == index } else { not kept.has(index) }
  }

  var places = List<Size?>.filled(count, none)
  for at, index in kept { places[index] = at }
  places
}

fn lot_in_part(lot: Lot, lot_places: [Size?], stage_places: [Size?]) -> Lot {
  stage = stage_places[lot.stage] else panic("a lot's stage is kept with it")
  Lot { ..lot, stage, sources: lot.sources.filter_map(source => lot_places[source]) }
}
