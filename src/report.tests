import ./helpers { Sample, Season, mill_of, single_spaced }

test "without a faulty lot there's nothing to follow" {
  expect suspect_list(mill_of("B:bale Y:yarn:good", "B>Y")) == """
    2 lots in 2 stages, and 1 transfer. Marked: 0 faulty, 1 good.
    No complaints. Mark a lot as faulty to follow it back.

    """
}

test "a faulty lot may have no recorded source" {
  expect suspect_list(mill_of("Y:yarn:faulty", "")) == """
    1 lot in 1 stage, and 0 transfers. Marked: 1 faulty, 0 good.
    No common suspect. No source is recorded for any faulty lot.
    Faulty Y has no recorded source.

    """
}

test "a lot with no source is named as it is in the tables" {
  expect suspect_list(mill_of("عقد:yarn:faulty", ""))
    .ends_with("Faulty عقد\u{200e} has no recorded source.\n")
}

test "without a common suspect, the nearest misses are listed as such" {
  lots = "A:bale B:bale C:bale F1:yarn:faulty F2:yarn:faulty F3:yarn:faulty G:yarn:good"
  expect suspect_list(mill_of(lots, "A>F1 A>F2 A>G B>F2 B>F3 C>F1")) == """
    7 lots in 2 stages, and 6 transfers. Marked: 3 faulty, 1 good.
    No common suspect. No source leads to every faulty lot. These lead to the most.

    lot  stage  faulty lots  good descendants
    B    bale        2 of 3                 0
    A    bale        2 of 3                 1

    """
}

test "a faulty suspect accounts for itself" {
  expect suspect_list(mill_of("Y:yarn:faulty C:cone:faulty", "Y>C")) == """
    2 lots in 2 stages, and 1 transfer. Marked: 2 faulty, 0 good.
    1 common suspect. Each leads to every faulty lot. The fewer good descendants, the likelier.

    lot  stage  faulty lots  good descendants
    Y    yarn        2 of 2                 0

    """
}

test "the report matches a slow model" (sample: Sample) {
  report = suspect_list(sample.mill())
  lines = report.lines()
  numbers = lines[0].words().filter_map(word => word.to_int())
  expect numbers == [
    10,
    sample.drawn_stages().size,
    Set.of(sample.transfers()).size,
    sample.marked(:faulty).size,
    sample.marked(:good).size,
  ]
  expect lines[1].starts_with("{sample.headline()}. ")
  rows = sample.listed().map(lot => sample.table_row(lot))
  titles: List<Text> = ["", "lot stage faulty lots good descendants"]
  expect lines[2..].map(line => single_spaced(line))
    == sample.missing_sources() + if rows.is_empty() { [] } else { titles + rows }
}

test "a complaint's line follows the summary, and the rest is as if the others were blank" (
  season: Season,
) {
  count = season.set_aside().size
  line = "Complaint: Neps. Set aside: {count} other faulty lot{if count == 1 { "" } else { "s" }}."
  (first, some(rest)) =
    suspect_list(season.blanked().mill()).cut('\n') else panic("there's a summary")
  expect suspect_list(season.mill()) == "{first}\n{line}\n{rest}"
}

test "a complaint's name and number are written as the others are" {
  records = Mill {
    ..mill_of("Y:yarn:faulty", ""),
    complaint: mill.Complaint { name: "عقد", set_aside: 1200 },
  }

  expect opening(records)[1] == "Complaint: عقد\u{200e}. Set aside: 1,200 other faulty lots."
}

test "without a faulty lot, the hold list says what the list of suspects does" {
  records = mill_of("B:bale Y:yarn:good", "B>Y")
  expect hold_list(records) == suspect_list(records)
}

test "the hold list's numbers have commas, and its columns go by the names' widths" {
  chain = List.filled_by(1000, n => "G{n}:yarn:good ").join("")
  links = List.filled_by(999, n => "G{n}>G{n + 1} ").join("")
  records = mill_of("棉花包:bale F:yarn:faulty {chain} C:cone", "棉花包>F 棉花包>G0 {links} G999>C")
  expect hold_list(records) == """
    1,003 lots in 3 stages, and 1,002 transfers. Marked: 1 faulty, 1,000 good.
    2 lots to hold.

    lot     stage  because of           steps
    C       cone   棉花包 (1,000 good)  1,001
    棉花包  bale   棉花包 (1,000 good)      0

    """
}

test "the hold list matches a slow model" (season: Season) {
  sample = season.blanked()
  rows = sample.held().map(row => {
    is_faulty = sample.marks[row.reason] == :faulty
    evidence = if is_faulty { "faulty" } else { "{sample.good_count(row.reason)} good" }
    "L{row.lot} {sample.stage_of(row.lot)} L{row.reason} ({evidence}) {row.steps}"
  })

  var count = if rows.size == 1 { "1 lot to hold." } else { "{rows.size} lots to hold." }
  if every lot in 0..10 { not sample.is_suspect(lot) } {
    count.add(" With no common suspect, others may be at risk.")
  }

  listed = hold_list(season.mill())
  lines = listed.lines().map(line => single_spaced(line))
  titles: List<Text> = ["", "lot stage because of steps"]
  expect lines[..3] == opening(season.mill()) + [count]
  expect lines[3..] == sample.missing_sources() + if rows.is_empty() { [] } else { titles + rows }
}
