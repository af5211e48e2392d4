// Reads the quality manager's two CSV files: one of lots, and one of transfers.
import ./columns { Row, each_row }
import ./ledger { Ledger }
import ./mill { Complaint, Mark, Mill }
import ./names { appearance, looks_blank }
import ./problems { BadRecord, Problem, UnknownComplaint }

// If `stage_order` is empty, the stages come in the order that they're first listed. If a
// `complaint` is chosen, only its lots stay faulty. If `has_tags`, a transfer may give a lot's tag
// in place of its name. The mill keeps no tags, so none can be shown.
pub fn read(
  lots_csv: Str,
  transfers_csv: Str,
  stage_order: [Text] = [],
  complaint: Str? = none,
  has_tags: Bool = false,
) -> Mill {
  // A name in the picture or the report can only mean one lot.
  claim if succeeds { result.lots.all_distinct(lot => lot.name) }
  claim if succeeds { result.lots.all_distinct(lot => appearance(lot.name)) }
  claim if succeeds {
    every lot in result.lots { not looks_blank(lot.name) }
  }

  var columns: List<Str> = ["lot", "stage", "result"]
  if complaint is not none { columns.push("complaint") }
  if has_tags { columns.push("tag") }

  var ledger = Ledger(), set_aside = 0
  last_line = each_row(:lots, lots_csv, columns, row => {
    name = row.required("lot")
    stage_name = row.required("stage")
    if not stage_order.is_empty() and not stage_order.has(stage_name) {
      fail Problem.unknown_stage(stage_name)
    }

    recorded = mark_in(row)
    mark = if complaint is some(chosen) {
      mark_under(chosen, recorded, row.value("complaint"))
    } else {
      recorded
    }

    if mark != recorded { set_aside += 1 }
    tag = if has_tags { tag_in(row) } else { none }
    ledger.add_lot(name, stage_name, mark, tag)
  })

  if ledger.lots.is_empty() {
    fail BadRecord { file: :lots, line: last_line, problem: :no_lots }
  }

  _ = each_row(:transfers, transfers_csv, ["from", "to"], row => {
    ledger.add_transfer(row.required("from"), row.required("to"))
  })

  if not stage_order.is_empty() { ledger.order_stages(stage_order) }
  var records = Mill.of(ledger.stages.keys(), ledger.lots)
  if complaint is some(name) {
    if records.count_marked(:faulty) == 0 { fail UnknownComplaint { name } }
    records.complaint = Complaint { name, set_aside }
  }

  records
}

// How a lot counts while the `chosen` complaint is followed, given its own mark and complaint.
fn mark_under(chosen: Str, recorded: Mark, complaint: Str) -> Mark {
  spec has_name = complaint.lower_ascii() == chosen.lower_ascii()
  claim fails == (has_name and recorded != :faulty)
  claim if succeeds {
    (result == :faulty) == has_name and (result == :good) == (recorded == :good)
  }

  is_chosen = complaint.equals_no_case_ascii(chosen)
  if is_chosen and recorded != :faulty { fail Problem.not_faulty(complaint) }
  if recorded == :faulty and not is_chosen { :unmarked } else { recorded }
}

fn tag_in(row: Row) -> Text? {
  tag = row.value("tag")
  if tag.is_empty() { none } else { tag }
}

fn mark_in(row: Row) -> Mark {
  word = row.value("result")
  match word.lower_ascii() {
    "" => :unmarked
    "good" => :good
    "faulty" => :faulty
    else => fail Problem.unknown_result(word)
  }
}
