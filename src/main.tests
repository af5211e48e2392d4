// These tests run the real main on a simulated machine. Each option, and each rule for reading the
// files, has a file of its own, such as tags.tests or quotes.tests, which uses the helpers here.
import server/scenarios { CommandResult, read_file, run_command, write_file }

pub const lots_csv = """
  lot,stage,result
  B1,bale,
  B2,bale,
  B3,bale,
  M1,blend,
  M2,blend,
  Y1,yarn,faulty
  Y2,yarn,faulty
  Y3,yarn,good
  """

pub const transfers_csv = """
  from,to
  B1,M1
  B2,M1
  B2,M2
  B3,M2
  M1,Y1
  M2,Y2
  M2,Y3
  B1,Y2
  """

pub const tagged_lots = """
  lot,stage,result,tag
  B1,bale,,0412-7733
  B2,bale,,0412-7731
  B3,bale,,0412-7732
  M1,blend,,
  M2,blend,,
  Y1,yarn,faulty,
  Y2,yarn,faulty,
  Y3,yarn,good,

  """

pub const scanned_transfers =
  "from,to\n0412-7733,M1\n0412-7731,M1\n0412-7732,M1\n0412-7732,M2\nM1,Y1\nM1,Y2\nM2,Y3\n"

// Runs `scene` on a new machine that has just lots.csv and transfers.csv.
pub fn with_files(lots: Str, transfers: Str, scene: fn()) {
  files = [("lots.csv", lots.bytes), ("transfers.csv", transfers.bytes)]
  scenarios.run(main, autostart: false, files: files, scene)
}

// Runs one command on these records, on a machine of its own.
pub fn run_on(command: Str, lots: Str, transfers: Str) -> CommandResult {
  var answer: CommandResult? = none
  with_files(lots, transfers, () => { answer = run_command("{command} lots.csv transfers.csv") })
  answer else panic("the scene has run")
}

pub fn refusal(exit_code: u8, message: Str) -> CommandResult {
  CommandResult { exit_code, stderr: "staircase: {message}\n" }
}

test "the suspects are listed, likeliest first" with scenarios {
  expected = """
    8 lots in 3 stages, and 8 transfers. Marked: 2 faulty, 1 good.
    2 common suspects. Each leads to every faulty lot. The fewer good descendants, the likelier.

    lot  stage  faulty lots  good descendants
    B1   bale        2 of 2                 0
    B2   bale        2 of 2                 1

    """

  with_files(lots_csv, transfers_csv, () => {
    expect run_command("suspects lots.csv transfers.csv") == CommandResult { stdout: expected }
  })
}

test "a ring yarn and a rotor yarn have their suspects in common" with scenarios {
  var lots = "lot,stage,result\n", transfers = "from,to\n"
  for n in 1..=14 { lots.add("B{n},bale,\n") }
  for n, result in ["", "", "good", "faulty", "", "good"] {
    lots.add("M{n + 1},blend,\nS{n + 1},sliver,\nR{n + 1},roving,\nY{n + 1},yarn,{result}\n")
  }

  for n in 1..=6 {
    for bale in 2 * n - 1..=2 * n + 2 { transfers.add("B{bale},M{n}\n") }
    transfers.add("M{n},S{n}\nS{n},R{n}\nR{n},Y{n}\n")
    if n < 6 { transfers.add("R{n + 1},Y{n}\n") }
  }

  expected = """
    39 lots in 5 stages, and 49 transfers. Marked: 2 faulty, 2 good.
    6 common suspects. Each leads to every faulty lot. The fewer good descendants, the likelier.

    lot  stage   faulty lots  good descendants
    S5   sliver       2 of 2                 0
    M5   blend        2 of 2                 0
    B10  bale         2 of 2                 1
    B11  bale         2 of 2                 1
    B12  bale         2 of 2                 1
    B9   bale         2 of 2                 1

    """

  expect run_on("suspects", "{lots}O1,yarn,faulty\n", "{transfers}S5,O1\nS6,O1\n")
    == CommandResult { stdout: expected }
}

test "suspects with Chinese and Hebrew names are listed in straight columns" with scenarios {
  (hebrew, chinese) = ("כותנה", "綿花一")
  lots = "lot;stage;result\n{hebrew};bale;\n{chinese};bale;\nM1;blend;\nM2;blend;\n"
    + "Y1;yarn;FAULTY\nY2;yarn;Good\n"
  transfers = "from|to\n{hebrew}|M1\n{hebrew}|M2\n{hebrew}|M1\n{chinese}|Y1\nM1|Y1\nM1|Y2\nM2|Y2\n"
  expected = """
    6 lots in 3 stages, and 6 transfers. Marked: 1 faulty, 1 good.
    3 common suspects. Each leads to every faulty lot. The fewer good descendants, the likelier.

    lot     stage  faulty lots  good descendants
    {chinese}  bale        1 of 1                 0
    M1      blend       1 of 1                 1
    {hebrew}\u{200e}   bale        1 of 1                 1

    """

  expect run_on("suspects", lots, transfers) == CommandResult { stdout: expected }
}

test "reused waste is followed, and ties go to the fewest steps and then the name" with scenarios {
  lots = "lot,stage,result\nB2,bale,\nB1,bale,\nM1,blend,\nM2,blend,\nS1,sliver,\nS2,sliver,\n"
    + "S3,sliver,\nY1,yarn,faulty\nY2,yarn,faulty\nY3,yarn,\nY4,yarn,\nY5,yarn,\nC1,cone,\n"
  transfers = "from,to\nB1,M1\nB2,M1\nM1,S1\nM1,S2\nS1,Y1\nS2,Y2\nS1,M2\nM2,S3\nS3,Y3\nS2,Y4\n"
    + "S3,Y5\nB2,Y5\nB1,Y5\nY2,C1\nY1,C1\nB2,C1\n"
  expected = """
    13 lots in 5 stages, and 16 transfers. Marked: 2 faulty, 0 good.
    11 lots to hold.

    lot  stage   because of   steps
    C1   cone    Y1 (faulty)      1
    Y5   yarn    B1 (0 good)      1
    Y4   yarn    M1 (0 good)      2
    Y3   yarn    M1 (0 good)      4
    S1   sliver  M1 (0 good)      1
    S2   sliver  M1 (0 good)      1
    S3   sliver  M1 (0 good)      3
    M1   blend   M1 (0 good)      0
    M2   blend   M1 (0 good)      2
    B1   bale    B1 (0 good)      0
    B2   bale    B2 (0 good)      0

    """

  expect run_on("hold", lots, transfers) == CommandResult { stdout: expected }
}

test "with nothing to hold, there's no table" with scenarios {
  lots =
    "lot,stage,result,complaint\nB1,bale,,\nY1,yarn,faulty,neps\nY2,yarn,good,\nC1,cone,good,\n"
  expected = """
    4 lots in 3 stages, and 2 transfers. Marked: 1 faulty, 2 good.
    Complaint: neps. Set aside: 0 other faulty lots.
    0 lots to hold. With no common suspect, others may be at risk.
    Faulty Y1 has no recorded source.

    """

  expect run_on("hold --complaint neps", lots, "from,to\nB1,Y2\nY1,C1\n")
    == CommandResult { stdout: expected }
}

test "the hold list names the faulty lot with no source that emptied it" with scenarios {
  lots = "lot,stage,result\nB1,bale,\nM1,blend,\nY1,yarn,faulty\nY2,yarn,faulty\nY3,yarn,\n"
    + "Y4,yarn,faulty\n"
  expected = """
    6 lots in 3 stages, and 4 transfers. Marked: 3 faulty, 0 good.
    0 lots to hold. With no common suspect, others may be at risk.
    Faulty Y4 has no recorded source.

    """

  expect run_on("hold", lots, "from,to\nB1,M1\nM1,Y1\nM1,Y2\nM1,Y3\n")
    == CommandResult { stdout: expected }
}

test "a refusal says where the mistake is" with scenarios {
  with_files(lots_csv, transfers_csv, () => {
    write_file("typo.csv", "from,to\nB1,M9\n")
    write_file("loop.csv", "from,to\nB1,M1\nM1,B1\n")
    expect run_command("suspects lots.csv typo.csv")
      == refusal(1, "typo.csv: line 2: \"M9\" isn't in the list of lots")
    expect run_command("suspects typo.csv transfers.csv")
      == refusal(1, "typo.csv: line 1: there's no column called \"lot\"")
    expect run_command("suspects lots.csv loop.csv")
      == refusal(1, "loop.csv: a lot can't go into itself: M1 > B1 > M1")
    expect run_command("suspects lots.csv gone.csv")
      == refusal(2, "gone.csv: no such file or folder")
  })
}

test "each kind of bad lot has its own message, and nothing is drawn" with scenarios {
  (rows, message) = each(
    ("", "line 1: there are no lots below the header"),
    ("B,bale,\nB,yarn,\n", "line 3: the lot \"B\" is listed twice"),
    ("B,,\n", "line 2: \"stage\" is blank"),
    ("B\u{1b},bale,\n", "line 2: \"lot\" has a line break or another control character in it"),
    ("B,bale,Bad\n", "line 2: a result is good, faulty or blank, and not \"Bad\""),
    ("B,bale\n", "line 2: a row has a different number of cells than the header"),
  )

  with_files(lots_csv, transfers_csv, () => {
    write_file("bad.csv", "lot,stage,result\n{rows}")
    expect run_command("draw bad.csv transfers.csv") == refusal(1, "bad.csv: {message}")
  })
}

test "a file that isn't UTF-8 is refused with its line" with scenarios {
  with_files(lots_csv, transfers_csv, () => {
    // This is how Excel's plain CSV format saves "Cañete" on a Western computer.
    write_file("excel.csv", concat(["from,to,note\r\nB1,M1,\r\nB2,M1,Ca", [0xf1], "ete\r\n"]))
    expect run_command("draw lots.csv excel.csv")
      == refusal(2, "excel.csv: line 3: this isn't UTF-8, so save the file as CSV in UTF-8")
  })
}

test "a stray byte anywhere in either file is refused with its line" (
  in_lots: Bool,
  position: u8,
  byte: u8,
) with scenarios {
  (file, text) = if in_lots { ("lots.csv", lots_csv) } else { ("transfers.csv", transfers_csv) }
  at = Int(position) % (text.size + 1)
  line = text[..at].count("\n") + 1
  with_files(lots_csv, transfers_csv, () => {
    // No byte from 0x80 up is UTF-8 by itself.
    write_file(file, concat([text[..at], [byte | 0x80], text[at..]]))
    refused = run_command("draw lots.csv transfers.csv")
    expect refused.exit_code == 2 and refused.stdout == ""
    expect refused.stderr.starts_with("staircase: {file}: line {line}: ")
  })
}

test "the picture is printed or saved" with scenarios {
  with_files(lots_csv, transfers_csv, () => {
    printed = run_command("draw lots.csv transfers.csv").stdout
    expect printed.starts_with("<svg ") and printed.count("<rect class='cell") == 8
    expect run_command("draw lots.csv transfers.csv -o mill.svg") == CommandResult {}
    expect read_file("mill.svg") == printed
  })
}

const small_mill_svg: Str = embed "../test/small_mill.svg"

test "a small mill's whole picture is as expected, byte for byte" with scenarios {
  expect run_on("draw", "{lots_csv}\n", "{transfers_csv}\n")
    == CommandResult { stdout: small_mill_svg }
}

test "the output never replaces the records" with scenarios {
  out = each("lots.csv", "./transfers.csv")
  with_files(lots_csv, transfers_csv, () => {
    expect run_command("{each("draw", "suspects", "hold")} lots.csv transfers.csv -o {out}")
      == refusal(2, "{out}: the output would replace the records")
    expect read_file("lots.csv") == lots_csv and read_file("transfers.csv") == transfers_csv
  })
}

test "records that the output would have replaced still get their answer" with scenarios {
  lots = "lot,stage,result\nB1,bale,\nY2,yarn,faulty\nY10,yarn,faulty\nY3,yarn,good\n"
  expected = """
    4 lots in 2 stages, and 1 transfer. Marked: 2 faulty, 1 good.
    No common suspect. No source is recorded for any faulty lot.
    Faulty Y10 has no recorded source.
    Faulty Y2 has no recorded source.

    """

  with_files(lots, "from,to\nB1,Y3\n", () => {
    expect run_command("draw lots.csv transfers.csv -o ./transfers.csv")
      == refusal(2, "./transfers.csv: the output would replace the records")
    expect run_command("suspects lots.csv transfers.csv") == CommandResult { stdout: expected }
  })
}

test "a picture that can't be saved is reported" with scenarios {
  with_files(lots_csv, transfers_csv, () => {
    expect run_command("draw lots.csv transfers.csv -o gone/mill.svg")
      == refusal(3, "gone/mill.svg: no such file or folder")
  })
}

test "bad records leave an earlier picture alone" with scenarios {
  with_files(lots_csv, transfers_csv, () => {
    write_file("mill.svg", "earlier")
    expect run_command("draw lots.csv lots.csv -o mill.svg").exit_code == 1
    expect read_file("mill.svg") == "earlier"
  })
}

test "--stages may have spaces around its names" {
  expect stage_names("bale, open end ,yarn") == ["bale", "open end", "yarn"]
}

test "any option but --complaint may be given again, and the last one counts" with scenarios {
  once = run_on("draw --tags --stages bale,blend,yarn", tagged_lots, scanned_transfers)
  twice = "draw --tags --stages yarn -o a.svg --tags --stages bale,blend,yarn -o b.svg"
  with_files(tagged_lots, scanned_transfers, () => {
    expect run_command("{twice} lots.csv transfers.csv") == CommandResult {}
    expect read_file("a.svg") is none and read_file("b.svg") == once.stdout
  })
}
