// The option --complaint, from reading its column to the answers.
import server/scenarios { CommandResult, run_command, write_file }
import ./helpers { Number, Season, csv_of }
import ./main { refusal, run_on, with_files }
import ./mill { Complaint, Loop, Mill }
import ./problems { BadRecord, Problem, UnknownComplaint }
import ./records { Options, read }

const season_lots = """
  lot,stage,result,complaint
  B1,bale,,
  B2,bale,,
  B3,bale,,
  M1,blend,,
  M2,blend,,
  M3,blend,,
  Y1,yarn,faulty,neps
  Y2,yarn,faulty,Neps
  Y3,yarn,,
  Y4,yarn,good,
  Y5,yarn,faulty,shade
  Y6,yarn,faulty,
  C1,cone,,
  C2,cone,,

  """

const season_transfers =
  "from,to\nB1,M1\nB2,M1\nB2,M2\nB3,M3\nM1,Y1\nM1,Y2\nM1,Y3\nM2,Y4\nM2,Y5\nM3,Y6\nY1,C1\nY4,C2\n"

fn run_on_season(command: Str) -> CommandResult { run_on(command, season_lots, season_transfers) }

fn faulty_under(complaint: Str, lots_csv: Str) -> List<Text> {
  records = read(lots_csv, "from,to\n", Options { complaint: complaint })
  records.lots.filter(lot => lot.mark == :faulty).map(lot => copy lot.name)
}

test "--complaint sets the other faulty lots aside" with scenarios {
  expected = """
    14 lots in 4 stages, and 12 transfers. Marked: 2 faulty, 1 good.
    Complaint: neps. Set aside: 2 other faulty lots.
    3 common suspects. Each leads to every faulty lot. The fewer good descendants, the likelier.

    lot  stage  faulty lots  good descendants
    M1   blend       2 of 2                 0
    B1   bale        2 of 2                 0
    B2   bale        2 of 2                 1

    """

  expect run_on_season("suspects --complaint {each("neps", "' neps\u{a0}'")}")
    == CommandResult { stdout: expected }
}

test "choosing a complaint gives the same lots as blanking the other faulty marks" (
  season: Season,
) {
  complaint = Complaint { name: "Neps", set_aside: season.set_aside().size }
  expect season.mill() == Mill { ..season.blanked().mill(), complaint }
}

test "the complaints are ignored unless one is chosen" (season: Season) {
  expect read(season.lots_csv(), csv_of(season.sample.transfers()), season.sample.options())
    == season.as_recorded().mill()
}

test "the lots to hold for one complaint include a lot that was set aside" with scenarios {
  expected = """
    14 lots in 4 stages, and 12 transfers. Marked: 2 faulty, 1 good.
    Complaint: NEPS. Set aside: 2 other faulty lots.
    8 lots to hold.

    lot  stage  because of   steps
    C1   cone   Y1 (faulty)      1
    Y3   yarn   M1 (0 good)      1
    M1   blend  M1 (0 good)      0
    B1   bale   B1 (0 good)      0
    C2   cone   B2 (1 good)      3
    Y5   yarn   B2 (1 good)      2
    M2   blend  B2 (1 good)      1
    B2   bale   B2 (1 good)      0

    """

  expect run_on_season("hold --complaint NEPS") == CommandResult { stdout: expected }
}

test "with no common suspect, just what the faulty lots went into is held" with scenarios {
  expected = """
    14 lots in 4 stages, and 12 transfers. Marked: 4 faulty, 1 good.
    1 lot to hold. With no common suspect, others may be at risk.

    lot  stage  because of   steps
    C1   cone   Y1 (faulty)      1

    """

  expect run_on_season("hold") == CommandResult { stdout: expected }
}

test "faulty lots with no source are named in order, unless they were set aside" with scenarios {
  lots = "lot,stage,result,complaint\nB1,bale,,\nY5,yarn,faulty,neps\nY1,yarn,faulty,neps\n"
    + "Y2,yarn,faulty,neps\nY3,yarn,faulty,shade\nY4,yarn,faulty,neps\nC1,cone,,\n"
  transfers = "from,to\nB1,Y1\nB1,Y2\nY5,C1\n"
  expected = """
    7 lots in 3 stages, and 3 transfers. Marked: 4 faulty, 0 good.
    Complaint: neps. Set aside: 1 other faulty lot.
    No common suspect. No source leads to every faulty lot. These lead to the most.
    Faulty Y4 has no recorded source.
    Faulty Y5 has no recorded source.

    lot  stage  faulty lots  good descendants
    B1   bale        2 of 4                 0

    """

  expect run_on("suspects --complaint neps", lots, transfers) == CommandResult { stdout: expected }
  expect not run_on("draw --complaint neps", lots, transfers).stdout.contains("recorded source")
}

test "a complaint's picture says how much of the mill it shows" with scenarios {
  picture = run_on_season("draw --complaint neps").stdout
  expect picture.contains(">14 lots in 4 stages, and 12 transfers. Marked: 2 faulty, 1 good.<")
  expect picture.contains(">Complaint: neps. Set aside: 2 other faulty lots.<")
  expect picture.contains(">Showing 11 of 14 lots and 10 of 12 transfers.<")
  expect picture.count("<rect class='cell") == 10
  expect not run_on_season("draw").stdout.contains("Showing")
}

test "a mistake in the part that isn't shown is still refused" with scenarios {
  (row, message) = each(
    ("B3,M9", "line 14: \"M9\" isn't in the list of lots"),
    ("M3,B3", "a lot can't go into itself: M3 > B3 > M3"),
  )

  expect run_on("draw --complaint neps", season_lots, "{season_transfers}{row}\n")
    == refusal(1, "transfers.csv: {message}")
}

test "--complaint needs its column" with scenarios {
  lots = "lot,stage,result\nB1,bale,\nY1,yarn,faulty\n"
  expect run_on("draw --complaint neps", lots, "from,to\nB1,Y1\n")
    == refusal(1, "lots.csv: line 1: there's no column called \"complaint\"")
}

test "the column of complaints is read as the others are" {
  lots =
    " Complaint ;lot;stage;result\r\n\u{a0}\"neps, thick\" ;A;yarn;Faulty\r\n;B;yarn;faulty\r\n"
  expect faulty_under("neps, thick", lots) == ["A"]
}

test "only the case of A to Z is ignored in a complaint's name" {
  lots = "lot,stage,result,complaint\nA,yarn,faulty,Été\nB,yarn,faulty,ÉTé\nC,yarn,faulty,été\n"
  expect faulty_under("Été", lots) == ["A", "B"]
}

test "a bad column of complaints is refused just if a complaint is chosen" {
  (lots, line, problem) = each(
    ("lot,stage,result\nY,yarn,faulty\n", 1, Problem.missing_column("complaint")),
    (
      "lot,stage,result,complaint,Complaint\nY,yarn,faulty,neps,neps\n",
      1,
      Problem.not_csv(:duplicate_column),
    ),
    (
      "lot,stage,result,complaint\nY,yarn,faulty,neps\nB,bale,,a\tb\n",
      3,
      Problem.unprintable("complaint"),
    ),
    ("lot,stage,result,complaint\nY,yarn,good,neps\n", 2, Problem.not_faulty("neps")),
    (
      "lot,stage,result,complaint\nY,yarn,faulty,neps\nZ,yarn,,NEPS\n",
      3,
      Problem.not_faulty("NEPS"),
    ),
  )

  expect faulty_under("neps", lots) fails BadRecord(bad)
    and bad == BadRecord { file: :lots, line, problem }
  expect read(lots, "from,to\n").complaint is none
}

test "a lot of the complaint has to be marked faulty" with scenarios {
  lots = "lot,stage,result,complaint\nB1,bale,,\nY1,yarn,good,shade\nY2,yarn,faulty,neps\n"
    + "Y3,yarn,, Neps\n"
  expect run_on(
    "{each("draw", "suspects", "hold")} --complaint neps",
    lots,
    "from,to\nB1,Y1\nB1,Y2\nB1,Y3\n",
  ) == refusal(1, "lots.csv: line 5: this lot has the complaint \"Neps\", but isn't marked faulty")
}

test "--complaint has to name a complaint" with scenarios {
  expect run_on_season("suspects --complaint slubs")
    == refusal(2, "lots.csv: no lot has the complaint \"slubs\"")
  refused = run_on_season("suspects --complaint '{each("", " ", "\u{3000}")}'")
  expect refused.exit_code == 2 and refused.stdout == ""
  expect refused.stderr.contains("--complaint") and refused.stderr.contains("can't be blank")
}

test "a mistake in the records is reported before a complaint that no lot has" {
  lots = "lot,stage,result,complaint\nB,bale,,\nY,yarn,faulty,neps\n"
  expect read(lots, "from,to\nB,Z\n", Options { complaint: "slubs" }) fails BadRecord { .. }
  expect read(lots, "from,to\nB,Y\nY,B\n", Options { complaint: "slubs" }) fails Loop { .. }
  expect read(lots, "from,to\nB,Y\n", Options { complaint: "slubs" }) fails UnknownComplaint {
    name: "slubs",
  }
}

test "a second --complaint is a wrong option, even with the same name" with scenarios {
  lots = "lot,stage,result,complaint\nB1,bale,,\nB2,bale,,\nY1,yarn,faulty,neps\n"
    + "Y2,yarn,faulty,shade\nY3,yarn,,\nY4,yarn,,\n"
  options = "--complaint neps --complaint {each("shade", "neps")}"
  command = "{each("hold", "draw", "suspects")} {options}"
  refused = run_on(command, lots, "from,to\nB1,Y1\nB1,Y3\nB2,Y2\nB2,Y4\n")
  expect refused.exit_code == 2 and refused.stdout == ""
  expect refused.stderr.contains("--complaint")
}

type Verb = draw | suspects | hold
type Fault = neps | shade

// One use of --complaint, which goes before the first file, between the two or after them.
data Request { fault: Fault, is_joined: Bool, place: Number }

test "a complaint that's asked for is followed, unless there's more than one" (
  verb: Verb,
  first: Request,
  more: [Request?; 2],
) with scenarios {
  requests = more.filter_map(request => request) + [first]
  var words: List<Text> = [verb.name, "lots.csv", "transfers.csv"]
  for request in requests {
    sign = if request.is_joined { "=" } else { " " }
    words[request.place % 3].add(" --complaint{sign}{request.fault.name}")
  }

  with_files(season_lots, season_transfers, () => {
    answer = run_command(words.join(" "))
    if requests.size == 1 {
      expect answer.exit_code == 0 and answer.stdout.contains("Complaint: {first.fault.name}. ")
    } else {
      expect answer.exit_code == 2 and answer.stdout == "" and answer.stderr.contains("--complaint")
    }
  })
}

test "a value or a file that's called --complaint isn't a second use of it" with scenarios {
  with_files("", season_transfers, () => {
    write_file("--complaint", season_lots)
    expect run_command("hold --complaint neps --out=--complaint=x -- --complaint transfers.csv")
      == CommandResult {}
  })
}
