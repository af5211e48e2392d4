// Cuts out the part of a mill that the picture shows.
import ./holds
import ./mill { Lot, Mill }
import ./tracing { Finding }

// `part` is a mill of its own, so that it's ordered and laid out as any other is. The origins say
// where each of its lots and stages is in the whole mill.
pub data Excerpt { part: Mill, lot_origins: List<Size>, stage_origins: List<Size> }

// The whole mill, unless a complaint is being followed. Then it's the lots that lead to a faulty
// one, and those that a faulty lot or a common suspect is or leads to.
pub fn to_show(records: Mill, found: [Finding]) -> Excerpt {
  proved require tracing.are_findings(found, records.lots)

  if records.complaint is none {
    stage_origins = List<Size>.filled_by(records.stages.size, stage => stage)
    return Excerpt { part: records, lot_origins: records.indexes(), stage_origins }
  }

  reasons = holds.reasons(records, found)
  shown = records.indexes().filter(lot => found[lot].faulty_count > 0 or reasons[lot] is not none)
  cut_out(records, shown)
}

// Keeps these lots, their stages and the transfers between them, all in the same order.
fn cut_out(records: Mill, lot_origins: [Size]) -> Excerpt {
  var stage_origins = lot_origins.map(lot => records.lots[lot].stage).sorted()
  stage_origins.dedup()

  lot_places = places_in(lot_origins, records.lots.size)
  stage_places = places_in(stage_origins, records.stages.size)
  lots = lot_origins.map(origin => renumbered(records.lots[origin], lot_places, stage_places))
  stages = stage_origins.map(origin => copy records.stages[origin])
  Excerpt { part: Mill { stages, lots }, lot_origins: copy lot_origins, stage_origins }
}

// For each index below `count`, where it is in `kept`, if it's there.
fn places_in(kept: [Size], count: Size) -> List<Size?> {
  var places = List<Size?>.filled(count, none)
  for at, index in kept { places[index] = at }
  places
}

fn renumbered(lot: Lot, lot_places: [Size?], stage_places: [Size?]) -> Lot {
  stage = stage_places[lot.stage] else panic("a lot's stage is kept with it")
  Lot { ..lot, stage, sources: lot.sources.filter_map(source => lot_places[source]) }
}
