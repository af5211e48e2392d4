// The option --tags, from reading its column to the answers.
import server/scenarios { CommandResult }
import ./helpers { Number, Season, csv_of, transfers_of }
import ./main { refusal, run_on, scanned_transfers, tagged_lots }
import ./mill { Loop, Mill }
import ./problems { BadRecord, Problem }
import ./records { Options, read }

const few_tagged_lots =
  "lot,stage,result,tag\nB,bale,,0412-a\nM,blend,,\nY,yarn,good,Y\nC,cone,,PAL-9\n"

fn read_tagged(lots_csv: Str, transfer_rows: Str = "") -> Mill {
  read(lots_csv, "from,to\n{transfer_rows}", Options { has_tags: true })
}

test "with --tags, the suspects are shown by name, and ties go by name" with scenarios {
  expected = """
    8 lots in 3 stages, and 7 transfers. Marked: 2 faulty, 1 good.
    4 common suspects. Each leads to every faulty lot. The fewer good descendants, the likelier.

    lot  stage  faulty lots  good descendants
    M1   blend       2 of 2                 0
    B1   bale        2 of 2                 0
    B2   bale        2 of 2                 0
    B3   bale        2 of 2                 1

    """

  expect run_on("suspects --tags", tagged_lots, scanned_transfers)
    == CommandResult { stdout: expected }
}

test "--tags works with --complaint and --stages" with scenarios {
  lots = "Tag;lot;stage;result;complaint\nPAL-9;Y1;yarn;faulty;neps\n;Y2;yarn;faulty;neps\n"
    + " PAL-7 ;Y3;yarn;;\nPAL-8;Y4;yarn;faulty;shade\n;M1;blend;;\n0412-7731;B1;bale;;\n"
    + "0412-7732;B2;bale;;\n;C1;cone;;\n"
  transfers = "from;to\n0412-7731 ;M1\nB2;M1\nM1;PAL-9\nM1;Y2\nM1;PAL-7\n0412-7732;PAL-8\nY1;C1\n"
  expected = """
    8 lots in 4 stages, and 7 transfers. Marked: 2 faulty, 0 good.
    Complaint: neps. Set aside: 1 other faulty lot.
    6 lots to hold.

    lot  stage  because of   steps
    C1   cone   Y1 (faulty)      1
    Y3   yarn   M1 (0 good)      1
    Y4   yarn   B2 (0 good)      1
    M1   blend  M1 (0 good)      0
    B1   bale   B1 (0 good)      0
    B2   bale   B2 (0 good)      0

    """

  expect run_on("hold --tags --complaint neps --stages bale,blend,yarn,cone", lots, transfers)
    == CommandResult { stdout: expected }
}

// The tags sort in the opposite order to the names. The extra transfer may close a loop.
test "records that give tags get the same answer as with the names written out" (
  season: Season,
  is_tagged: [Bool; 10],
  is_scanned: [Bool; 7],
  extra: (Number, Number)?,
  is_followed: Bool,
) with scenarios {
  tags = List.filled_by(10, lot => if is_tagged[lot] { "0412-{9 - lot}" } else { "" })
  plain_lots = season.lots_csv()
  var lots = "lot,stage,result,complaint,tag\n"
  for row, line in plain_lots.lines()[1..] {
    lots.add("{line},{tags[(row + season.sample.first_listed) % 10]}\n")
  }

  var transfers = season.sample.transfers()
  if extra is some((from, to)) { transfers.push((from, to)) }
  cells = transfers.flat_map(((from, to)) => [from, to])
  var scanned = "from,to\n"
  for at, lot in cells {
    scanned.add(if is_tagged[lot] and is_scanned[at % 7] { tags[lot] } else { "L{lot}" })
    scanned.add(if at % 2 == 0 { "," } else { "\n" })
  }

  stages = season.sample.stage_option()
  var options = if is_followed { " --complaint neps" } else { "" }
  if not stages.is_empty() { options.add(" --stages {stages.join(",")}") }
  for command in ["draw", "suspects", "hold"] {
    by_name = run_on("{command}{options}", plain_lots, csv_of(transfers))
    expect by_name.exit_code == 0 or by_name.stderr.contains("can't go into itself")
    expect run_on("{command}{options} --tags", lots, scanned) == by_name
    expect run_on("{command}{options}", lots, csv_of(transfers)) == by_name
  }
}

test "a transfer that's given by name and again by tag counts once" {
  expect transfers_of(read_tagged(few_tagged_lots, "B,C\n0412-a,C\nB,PAL-9\n0412-a,PAL-9\nM,Y\n"))
      .sorted()
    == ["B>C", "M>Y"]
}

test "a loop through tags is named by its lots" {
  expect read_tagged(few_tagged_lots, "B,0412-a\n") fails Loop { names: ["B"] }
  expect read_tagged(few_tagged_lots, "0412-a,PAL-9\nPAL-9,0412-a\n") fails Loop {
    names: ["C", "B"],
  }
}

test "without --tags, a tag is an unlisted lot" with scenarios {
  expect run_on("suspects", tagged_lots, scanned_transfers)
    == refusal(1, "transfers.csv: line 2: \"0412-7733\" isn't in the list of lots")
}

test "--tags needs its column" with scenarios {
  expect run_on("draw --tags", "lot,stage,result\nB1,bale,\nY1,yarn,faulty\n", "from,to\nB1,Y1\n")
    == refusal(1, "lots.csv: line 1: there's no column called \"tag\"")
}

test "the column of tags is read as the others are" {
  lots = " TAG ;lot;stage;result\r\n\u{a0}\"04, 12\" ;B;bale;\r\n\" \";M;blend;\r\n ;Y;yarn;\r\n"
  expect transfers_of(read_tagged(lots, " \"04, 12\" ,Y\n")) == ["B>Y"]
}

test "a bad column of tags is refused just if tags are read" {
  header = "lot,stage,result,tag\n"
  (lots, line, problem) = each(
    ("lot,stage,result\nA,bale,\n", 1, Problem.missing_column("tag")),
    ("lot,stage,result,tag,Tag\nA,bale,,7,7\n", 1, Problem.not_csv(:duplicate_column)),
    ("{header}A,bale,,7\t1\n", 2, Problem.unprintable("tag")),
    ("{header}A,bale,,7\nM,blend,,\nY,yarn,,7\n", 4, Problem.taken_tag("7", "A")),
    ("{header}A,bale,,7 1\nB,bale,,7\u{a0}1\n", 3, Problem.taken_tag("7\u{a0}1", "A")),
    ("{header}A,bale,,B\nB,bale,,\n", 3, Problem.taken_tag("B", "A")),
    ("{header}A,bale,,B\u{200b}\nB,bale,,\n", 3, Problem.taken_tag("B", "A")),
    ("{header}A,bale,,\nB,bale,,A\n", 3, Problem.tag_is_name("A")),
    ("{header}A,bale,,\nB,bale,,A\u{200b}\n", 3, Problem.tag_is_name("A\u{200b}")),
  )

  expect read_tagged(lots) fails BadRecord(bad) and bad == BadRecord { file: :lots, line, problem }
  expect read(lots, "from,to\n").lots[0].name == "A"
}

test "a tag has to be given exactly as it's listed, and a blank isn't one" {
  cell = each("412-a", "0412-A", "0412-a\u{200b}", "0412", "")
  (row, column) = each(("{cell},Y", "from"), ("B,{cell}", "to"))
  problem: Problem = if cell == "" { :blank(column) } else { :unknown_lot(cell) }
  expect read_tagged(few_tagged_lots, "0412-a,M\n{row}\n") fails BadRecord(bad)
    and bad == BadRecord { file: :transfers, line: 3, problem }
}

test "a tag without its leading zero is refused with its line" with scenarios {
  expect run_on("suspects --tags", tagged_lots, "from,to\n0412-7733,M1\n412-7731,M1\nM1,Y1\n")
    == refusal(1, "transfers.csv: line 3: \"412-7731\" isn't in the list of lots")
}

test "a blank cell doesn't mean a lot that has no tag" with scenarios {
  lots = "lot,stage,result,tag\nB1,bale,,0412-7731\nM1,blend,,\nY1,yarn,faulty,PAL-9\n"
  expect run_on("hold --tags", lots, "from,to\n0412-7731,M1\n,PAL-9\n")
    == refusal(1, "transfers.csv: line 3: \"from\" is blank")
}

test "a name or a tag that could mean two lots is refused with its line" with scenarios {
  (row, message) = each(
    ("B4,bale,,0412-7731", "\"0412-7731\" is, or looks like, the tag of the lot \"B2\""),
    ("0412-7731,bale,,", "\"0412-7731\" is, or looks like, the tag of the lot \"B2\""),
    ("B4,bale,,M1", "the tag \"M1\" is, or looks like, another lot's name"),
    ("B2,bale,,0412-7731", "the lot \"B2\" is listed twice"),
  )

  expect run_on("draw --tags", "{tagged_lots}{row}\n", scanned_transfers)
    == refusal(1, "lots.csv: line 10: {message}")
}

test "a tag may be its own lot's name, but not a later lot's" with scenarios {
  lots = "lot,stage,result,tag\nB1,bale,,B1\nB2,bale,,Y1\nY1,yarn,faulty,\n"
  expect run_on("hold --tags", lots, "from,to\nB1,Y1\n")
    == refusal(1, "lots.csv: line 4: \"Y1\" is, or looks like, the tag of the lot \"B2\"")
}

// These are few, so that they often clash. The last only looks like the first.
table Label | text: Str   | seen: Str {
  seven     | "7"         | "7"
  padded    | "07"        | "07"
  small     | "b"         | "b"
  capital   | "B"         | "B"
  pallet    | "PAL-9"     | "PAL-9"
  gin       | "0412-7731" | "0412-7731"
  twin      | "7\u{200b}" | "7"
}

test "lots are refused just if a name or a tag could mean two, and else each finds its own" (
  lots: [(Label, Label?); 3],
) {
  labels = lots.map(((name, tag)) => [name, tag else name])
  rows = lots.map(((name, tag)) => "{name.text},bale,,{tag?.text else ""}\n")
  lots_csv = "lot,stage,result,tag\n{rows.join("")}Y,yarn,,\n"
  for row, own in labels {
    earlier = labels[..row].flat_map(pair => pair.map(label => label.seen))
    if own.any(label => earlier.has(label.seen)) {
      expect read_tagged(lots_csv) fails BadRecord(bad)
        and bad.file == :lots
        and bad.line == row + 2
      return
    }
  }

  for own in labels {
    for label in own {
      expect transfers_of(read_tagged(lots_csv, "{label.text},Y\n")) == ["{own[0].text}>Y"]
    }
  }
}
