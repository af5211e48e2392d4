import ./helpers { Sample, Season, mill_of }

// Each lot to hold, its reason and its steps, in the list's order.
fn rows_of(records: Mill) -> List<Text> {
  to_hold(records, tracing.findings(records)).map(row => {
    "{records.lots[row.lot].name} {records.lots[row.reason.lot].name} {row.reason.steps}"
  })
}

test "material is followed through good lots and references, and marked lots aren't listed" {
  lots = "B:bale M:blend:good W:bale F:yarn:faulty Y:yarn"
  expect rows_of(mill_of(lots, "B>F B>M M>W W>Y")) == ["Y B 3", "B B 0", "W B 2"]
}

test "a near miss holds nothing, but a faulty lot does" {
  lots = "A:bale F1:yarn:faulty F2:yarn:faulty F3:yarn:faulty Y:yarn C:cone"
  expect rows_of(mill_of(lots, "A>F1 A>F2 A>Y F3>C")) == ["C F3 1"]
}

test "a faulty lot is the reason even if a suspect is nearer" {
  lots = "B:bale F:yarn:faulty C:cone P:pallet"
  expect rows_of(mill_of(lots, "B>F F>C C>P B>P")) == ["P F 2", "C F 1", "B B 0"]
}

test "a faulty lot's good descendants don't count, for the reason or for the order" {
  lots = "F1:yarn:faulty F2:yarn:faulty A:cone B:cone G:cone:good"
  expect rows_of(mill_of(lots, "F1>G F1>A F2>A F2>B")) == ["A F1 1", "B F2 1"]
}

test "the suspect with fewer good descendants is the reason even if another is nearer" {
  lots = "A:bale B:bale M:blend F:yarn:faulty G:yarn:good Y:yarn"
  expect rows_of(mill_of(lots, "A>F B>F A>G A>Y B>M M>Y")) == ["Y B 2", "M B 1", "B B 0", "A A 0"]
}

test "a suspect that's marked good isn't held, but is a reason" {
  expect rows_of(mill_of("B:bale:good F:yarn:faulty Y:yarn", "B>F B>Y")) == ["Y B 1"]
}

fn modeled_rows(sample: Sample) -> List<Text> {
  sample.held().map(row => "L{row.lot} L{row.reason} {row.steps}")
}

test "the lots to hold match a slow model" (sample: Sample) {
  expect rows_of(sample.mill()) == modeled_rows(sample)
}

test "the lots to hold for one complaint match a slow model" (season: Season) {
  expect rows_of(season.mill()) == modeled_rows(season.blanked())
}
