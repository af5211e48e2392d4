import server/scenarios
import ./helpers { Number, Sample, csv_of, has_route, transfers_of, two_lots }
import ./main { refusal, run_on }
import ./mill { Loop }

test "each lot keeps its name, stage and mark, and each transfer is kept once" (sample: Sample) {
  records = sample.mill()
  expect records.stages == sample.drawn_stages()
  expect records.lots.map(lot => "{lot.name} {records.stages[lot.stage]} {lot.mark}").sorted()
    == List.filled_by(10, lot => "L{lot} {sample.stage_of(lot)} {sample.marks[lot]}")
  expect transfers_of(records).sorted()
    == Set.of(sample.transfers()).map(((from, to)) => "L{from}>L{to}").sorted()
}

test "a lot may be listed before its source, and a repeated transfer counts once" {
  records = read("lot,stage,result\nY,yarn,\nA,bale,\nB,bale,\n", "from,to\nA,Y\nB,Y\nA,Y\n")
  expect transfers_of(records) == ["A>Y", "B>Y"]
}

fn expect_bad_lots(rows: Str, line: Int, take problem: Problem) {
  expected = BadRecord { file: :lots, line, problem }
  expect read("lot,stage,result\n{rows}", "from,to\n") fails BadRecord(bad) and bad == expected
}

test "a bad lot is refused with its line" {
  expect_bad_lots("", 1, :no_lots)
  expect_bad_lots("B,bale,\n\nB,yarn,\n", 4, :repeated_lot("B"))
  expect_bad_lots(" ,bale,\n", 2, :blank("lot"))
  expect_bad_lots("B,,\n", 2, :blank("stage"))
  expect_bad_lots("B,bale,bad\n", 2, :unknown_result("bad"))
  expect_bad_lots("\"B\n1\",bale,\n", 2, :swallowed_row)
  expect_bad_lots("B,\"ba\nle\",\n", 2, :unprintable("stage"))
  expect_bad_lots("A,bale,\nB,bale\n", 3, :not_csv(:wrong_cell_count))
}

test "a bad transfer is refused with its own line, wherever it is" (
  sample: Sample,
  position: u8,
  gap: Number,
) {
  rows = csv_of(sample.transfers()).lines().map(row => "{row}\r\n" + " ,\n".repeat(gap % 3))
  at = 1 + Int(position) % rows.size
  above = rows[..at].join("")
  expect read(sample.lots_csv(), above + "L0,L10\n" + rows[at..].join("")) fails BadRecord(bad)
    and bad
      == BadRecord { file: :transfers, line: above.count("\n") + 1, problem: :unknown_lot("L10") }
}

test "a transfer has to name listed lots" {
  expect read(two_lots, "from,to\nB,Y\n" + each("b,Y", "B,b")) fails BadRecord {
    file: :transfers,
    line: 3,
    problem: :unknown_lot("b"),
  }
}

test "a lot can't be made from itself" {
  expect read(two_lots, "from,to\nB,B\n") fails Loop { names: ["B"] }
  expect read(two_lots + "C,cone,\n", "from,to\nB,Y\nY,C\nC,B\n") fails Loop {
    names: ["Y", "C", "B"],
  }
}

test "waste that goes back into its own blend is a loop" with scenarios {
  lots = "lot,stage,result\nB1,bale,\nM1,blend,\nS1,sliver,\nY1,yarn,faulty\n"
  expect run_on("suspects", lots, "from,to\nB1,M1\nM1,S1\nS1,Y1\nS1,M1\n")
    == refusal(1, "transfers.csv: a lot can't go into itself: S1 > M1 > S1")
}

// The extra transfers may go in any direction, or from a lot to itself.
test "just the records with a loop are refused, by naming one" (
  sample: Sample,
  extra: [(Number, Number)?; 3],
) {
  transfers = sample.transfers() + extra.filter_map(link => link.map(((a, b)) => (Int(a), Int(b))))
  recorded = Set.of(transfers).map(((from, to)) => "L{from}>L{to}")
  records = read(sample.lots_csv(), csv_of(transfers), sample.options()) catch Loop(found) {
    names = found.names
    expect not names.is_empty() and Set.of(names).size == names.size
    for at, name in names { expect recorded.has("{name}>{names[(at + 1) % names.size]}") }
    return
  }

  expect every lot in 0..10 { not has_route(transfers, lot, lot) }
  expect transfers_of(records).sorted() == recorded.sorted()
}

test "a loop is found however long it is, and wherever it's listed" {
  size = each(1, 2, 3, 9, 10)
  ring = List.filled_by(size, lot => (9 - lot, 9 - (lot + 1) % size))
  lots = "lot,stage,result\n" + List.filled_by(10, lot => "L{lot},s{lot % 3},\n").join("")
  expect read(lots, csv_of(ring)) fails Loop(found) and found.names.size == size
  expect read(lots, csv_of(ring[1..])).transfer_count() == size - 1
}

test "a damaged file is read or refused, without a panic" (position: u8, byte: u8, in_lots: Bool) {
  var lots = copy two_lots.bytes, transfers = copy "from,to\n\"B\",Y\n".bytes
  edit damaged = if in_lots { lots } else { transfers }
  damaged[Int(position) % damaged.size] = byte
  _ = read(lots.utf8_lossy(), transfers.utf8_lossy()) catch _ {}
}
