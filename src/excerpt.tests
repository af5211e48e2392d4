import ./helpers { Sample, Season }

fn shown_of(records: Mill) -> Excerpt { to_show(records, tracing.findings(records)) }

test "without a complaint, the whole mill is shown" (sample: Sample) {
  records = sample.mill()
  shown = shown_of(records)
  expect shown.part == records and shown.lot_origins == records.indexes()
  expect shown.stage_origins.map(stage => copy records.stages[stage]) == records.stages
}

test "a complaint's lots, stages and transfers match a slow model" (season: Season) {
  sample = season.blanked()
  part = shown_of(season.mill()).part
  expect part.stages == sample.complaint_stages()
  expect part.lots.map(lot => "{lot.name} {part.stages[lot.stage]} {lot.mark}").sorted()
    == sample.complaint_lots().map(lot => "L{lot} {sample.stage_of(lot)} {sample.marks[lot]}")

  transfers =
    part.lots.flat_map(lot => lot.sources.map(from => "{part.lots[from].name}>{lot.name}"))
  expect transfers.sorted() == sample.complaint_transfers().map(((from, to)) => "L{from}>L{to}")
}

test "the origins lead back to the same lots and stages" (season: Season) {
  records = season.mill()
  shown = shown_of(records)
  expect shown.lot_origins.map(lot => copy records.lots[lot].name)
    == shown.part.lots.map(lot => copy lot.name)
  expect shown.stage_origins.map(stage => copy records.stages[stage]) == shown.part.stages
}
