// Reads the quality manager's two CSV files: one of lots, and one of transfers.
import ./columns { Row, each_row }
import ./ledger { Ledger }
import ./mill { Complaint, Mark, Mill }
import ./names { appearance, looks_blank }
import ./problems { BadRecord, Problem, UnknownComplaint }

pub data Options {
  // If this is empty, the stages come in the order that they're first listed.
  stage_order: List<Text> = [],

  // If a complaint is chosen, only its lots stay faulty.
  complaint: Text? = none,

  // Whether a transfer may give a lot's tag in place of its name. The mill keeps no tags, so none
  // can be shown.
  has_tags: Bool = false,
}

pub fn read(lots_csv: Str, transfers_csv: Str, options: Options = Options {}) -> Mill {
  // A name in the picture or the report can only mean one lot.
  claim if succeeds { result.lots.all_distinct(lot => lot.name) }
  claim if succeeds { result.lots.all_distinct(lot => appearance(lot.name)) }
  claim if succeeds {
    every lot in result.lots { not looks_blank(lot.name) }
  }

  var ledger = Ledger()
  set_aside = read_lots(edit ledger, lots_csv, options)
  read_transfers(edit ledger, transfers_csv)

  if not options.stage_order.is_empty() { ledger.order_stages(options.stage_order) }
  var records = Mill.of(ledger.stages.keys(), ledger.lots)
  if options.complaint is some(name) {
    if records.count_marked(:faulty) == 0 { fail UnknownComplaint { name } }
    records.complaint = Complaint { name, set_aside }
  }

  records
}

// Returns how many faulty lots were set aside.
fn read_lots(edit ledger: Ledger, text: Str, options: Options) -> Int {
  var set_aside = 0
  last_line = each_row(:lots, text, options.lot_columns(), row => {
    name = row.required("lot")
    stage_name = options.stage_in(row)
    recorded = recorded_mark(row)
    mark = options.counted_mark(row, recorded)
    if mark != recorded { set_aside += 1 }
    ledger.add_lot(name, stage_name, mark, options.tag_in(row))
  })

  if ledger.lots.is_empty() {
    fail BadRecord { file: :lots, line: last_line, problem: :no_lots }
  }

  set_aside
}

fn read_transfers(edit ledger: Ledger, text: Str) {
  _ = each_row(:transfers, text, ["from", "to"], row => {
    ledger.add_transfer(row.required("from"), row.required("to"))
  })
}

fn Options.lot_columns(self) -> List<Str> {
  var needed: List<Str> = ["lot", "stage", "result"]
  if @complaint is not none { needed.push("complaint") }
  if @has_tags { needed.push("tag") }
  needed
}

fn Options.stage_in(self, row: Row) -> Text {
  name = row.required("stage")
  if not @stage_order.is_empty() and not @stage_order.has(name) { fail Problem.unknown_stage(name) }
  name
}

fn Options.tag_in(self, row: Row) -> Text? {
  if not @has_tags { return none }
  tag = row.value("tag")
  if tag.is_empty() { none } else { tag }
}

fn Options.counted_mark(self, row: Row, recorded: Mark) -> Mark {
  chosen = @complaint else return recorded
  mark_under(chosen, recorded, row.value("complaint"))
}

// How a lot counts while the `chosen` complaint is followed, given its own mark and complaint.
fn mark_under(chosen: Str, recorded: Mark, complaint: Str) -> Mark {
  spec has_name = complaint.lower_ascii() == chosen.lower_ascii()
  claim fails == (has_name and recorded != :faulty)
  claim if succeeds {
    (result == :faulty) == has_name and (result == :good) == (recorded == :good)
  }

  is_chosen = complaint.equals_no_case_ascii(chosen)
  if is_chosen and recorded != :faulty { fail Problem.not_faulty(complaint) }
  if recorded == :faulty and not is_chosen { :unmarked } else { recorded }
}

fn recorded_mark(row: Row) -> Mark {
  word = row.value("result")
  match word.lower_ascii() {
    "" => :unmarked
    "good" => :good
    "faulty" => :faulty
    else => fail Problem.unknown_result(word)
  }
}
