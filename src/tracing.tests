import ./helpers { Sample, mill_of }

// Each suspect and its count of good descendants, likeliest first.
fn suspects(lots: Str, transfers: Str) -> List<Text> {
  records = mill_of(lots, transfers)
  found = findings(records)
  ranked_suspects(records, found).map(lot => "{records.lots[lot].name} {found[lot].good_count}")
}

test "a good lot that's reached by several routes counts once" {
  lots = "B:bale M1:blend M2:blend F:yarn:faulty G:yarn:good"
  expect suspects(lots, "B>M1 B>M2 M1>G M2>G B>G M1>F") == ["M1 1", "B 1"]
}

test "material that skipped a stage is followed" {
  lots = "A:bale B:bale M:blend F1:yarn:faulty F2:yarn:faulty"
  expect suspects(lots, "A>M B>M M>F1 A>F2") == ["A 0"]
}

test "fewer good descendants come first, then later stages, then names" {
  lots = "C:bale B:bale A:bale M:blend F:yarn:faulty G:yarn:good"
  expect suspects(lots, "A>M B>M C>M M>F A>G") == ["M 0", "B 0", "C 0", "A 1"]
}

test "there's no suspect without a faulty lot, or without a common source" {
  expect suspects("B:bale G:yarn:good", "B>G") == []
  expect suspects("A:bale B:bale F1:yarn:faulty F2:yarn:faulty", "A>F1 B>F2") == []
  expect suspects("B:bale F1:yarn:faulty F2:yarn:faulty", "B>F1") == []
}

test "a faulty lot is a suspect only for other faulty lots" {
  expect suspects("B:bale Y:yarn:faulty", "B>Y") == ["B 0"]
  expect suspects("B:bale Y:yarn:faulty C:cone:faulty", "B>Y Y>C") == ["Y 0", "B 0"]
}

test "a good lot isn't its own descendant" {
  expect suspects("Y:yarn:good C:cone:faulty", "Y>C") == ["Y 0"]
}

test "descendants are counted once on either side of a batch's edge" {
  size = each(63, 64, 65, 128, 129)
  chain = List.filled_by(size, n => "G{n}:yarn:good ").join("")
  links = List.filled_by(size - 1, n => "G{n}>G{n + 1} B>G{n} ").join("")
  records = mill_of("B:bale {chain}", links)
  expect findings(records).map(found => found.good_count) == List.filled_by(size + 1, n => size - n)
}

test "the findings match a slow model" (sample: Sample) {
  records = sample.mill()
  found = findings(records)
  for lot in 0..10 {
    index = records.lots.find_where(listed => listed.name == "L{lot}") else panic("it's listed")
    expect found[index] == Finding {
      faulty_count: sample.marked(:faulty).count(to => sample.descends(lot, to)),
      good_count: sample.marked(:good).count(to => sample.descends(lot, to)),
      is_suspect: sample.is_suspect(lot),
    }
  }
}
