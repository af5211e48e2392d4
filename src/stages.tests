// The order of the stages, with --stages and without it.
import server/scenarios { CommandResult, run_command, write_file }
import ./main { lots_csv, refusal, run_on, transfers_csv, with_files }
import ./records { Options, read }

test "stages come in the order that they're first listed" {
  records =
    read("lot,stage,result\nB1,bale,\nY1,yarn,good\nB2,bale,\nY2,yarn,faulty\n", "from,to\n")
  expect records.stages == ["bale", "yarn"]
  expect records.lots.map(lot => "{lot.name} {lot.stage} {lot.mark}")
    == ["B1 0 unmarked", "Y1 1 good", "B2 0 unmarked", "Y2 1 faulty"]
}

test "stages may be given in another order, and one with no lots is left out" {
  options = Options { stage_order: ["bale", "blend", "yarn"] }
  records = read("lot,stage,result\nY,yarn,\nB,bale,\n", "from,to\n", options)
  expect records.stages == ["bale", "yarn"]
  expect records.lots.map(lot => "{lot.name} {lot.stage}") == ["Y 1", "B 0"]
}

test "--stages says which way the material flows" with scenarios {
  with_files(lots_csv, transfers_csv, () => {
    write_file("sorted.csv", "lot,stage,result\nC,cone,faulty\nY,yarn,\n")
    write_file("wound.csv", "from,to\nY,C\n")
    expect run_command("draw sorted.csv wound.csv").stdout.contains("'cell likeliest reference'")
    expect run_command("draw sorted.csv wound.csv --stages yarn,cone").stdout
      .contains("'cell likeliest'")
  })
}

test "the last --stages counts, and may name a stage with no lots" with scenarios {
  lots = "lot,stage,result\nY1,yarn,good\nY2,yarn,\nB1,bale,\n"
  expected = """
    3 lots in 2 stages, and 2 transfers. Marked: 0 faulty, 1 good.
    No complaints. Mark a lot as faulty to follow it back.

    """

  expect run_on("hold --stages bale --stages bale,blend,yarn", lots, "from,to\nB1,Y1\nB1,Y2\n")
    == CommandResult { stdout: expected }
}

test "--stages has to name each stage once" with scenarios {
  with_files(lots_csv, transfers_csv, () => {
    expect run_command("draw lots.csv transfers.csv --stages bale,yarn")
      == refusal(1, "lots.csv: line 5: \"blend\" isn't one of the stages that were given")
    refused = run_command("draw lots.csv transfers.csv --stages bale,blend,yarn,{each("", "bale")}")
    expect refused.exit_code == 2 and refused.stderr.contains("should name each stage once")
  })
}

test "a stage that --stages leaves out is refused with its line, below an empty row"
    with scenarios {
  lots = "lot,stage,result\nB1,bale,\n,,\nM1,blend,\nY1,yarn,faulty\n"
  expect run_on("draw --stages bale,yarn", lots, "from,to\nB1,M1\nM1,Y1\n")
    == refusal(1, "lots.csv: line 4: \"blend\" isn't one of the stages that were given")
}
