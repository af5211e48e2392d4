// The findings in words.
import unicode
import ./direction
import ./holds { Held }
import ./mill { Mill }
import ./tracing { Finding }

// A conclusion, and the lots that it's about, likeliest first.
pub data Verdict { headline: Text, advice: Text, lots: List<Size> = [] }

// The lines that every answer begins with.
pub fn opening(records: Mill) -> List<Text> {
  complaint = records.complaint else return [summary(records)]
  others = complaint.set_aside.with_noun("other faulty lot", "other faulty lots")
  [summary(records), "Complaint: {direction.closed(complaint.name)}. Set aside: {others}."]
}

fn summary(records: Mill) -> Text {
  lots = records.lots.size.with_noun("lot", "lots")
  stages = records.stages.size.with_noun("stage", "stages")
  transfers = records.transfer_count().with_noun("transfer", "transfers")
  faulty = records.count_marked(:faulty).with_commas()
  good = records.count_marked(:good).with_commas()
  "{lots} in {stages}, and {transfers}. Marked: {faulty} faulty, {good} good."
}

// Says how much of the mill is in a picture of one part.
pub fn showing(part: Mill, whole: Mill) -> Text {
  lots = whole.lots.size.with_noun("lot", "lots")
  transfers = whole.transfer_count().with_noun("transfer", "transfers")
  shown_transfers = part.transfer_count().with_commas()
  "Showing {part.lots.size.with_commas()} of {lots} and {shown_transfers} of {transfers}."
}

pub fn verdict(records: Mill, found: [Finding]) -> Verdict {
  proved require tracing.are_findings(found, records.lots)

  spec lots = records.lots
  spec has_suspect = any lot in 0..lots.size { tracing.is_common_source(lots, lot) }
  spec has_faulty_lot = any lot in lots { lot.mark == :faulty }

  // If there are common sources, they're what's listed and counted.
  claim if has_suspect {
    tracing.lists_once(result.lots, lots.size, lot => tracing.is_common_source(lots, lot))
      and result.headline == result.lots.size.with_noun("common suspect", "common suspects")
  }

  // Otherwise the headline says so, and a near miss can't be taken for a suspect.
  claim if has_faulty_lot and not has_suspect {
    tracing.lists_once(result.lots, lots.size, lot => tracing.is_nearest(lots, found, lot))
      and result.headline == "No common suspect"
  }

  claim if not has_faulty_lot {
    result.lots.is_empty() and result.headline == "No complaints"
  }

  claim tracing.is_ranked(result.lots, lots, found)

  if records.count_marked(:faulty) == 0 {
    return Verdict { headline: "No complaints", advice: "Mark a lot as faulty to follow it back." }
  }

  suspects = tracing.ranked_suspects(records, found)
  if not suspects.is_empty() {
    return Verdict {
      headline: suspects.size.with_noun("common suspect", "common suspects"),
      advice: "Each leads to every faulty lot. The fewer good descendants, the likelier.",
      lots: suspects,
    }
  }

  nearest = tracing.near_misses(records, found)
  advice = if nearest.is_empty() {
    "No source is recorded for any faulty lot."
  } else {
    "No source leads to every faulty lot. These lead to the most."
  }

  Verdict { headline: "No common suspect", advice, lots: nearest }
}

// A line of titles and then a line for each of `lots`, in columns.
pub fn lot_table(records: Mill, found: [Finding], lots: [Size]) -> Text {
  faulty_total = records.count_marked(:faulty).with_commas()
  var rows: List<[Text; 4]> = [["lot", "stage", "faulty lots", "good descendants"]]
  for index in lots {
    lot = records.lots[index]
    rows.push([
      direction.closed(lot.name),
      direction.closed(records.stages[lot.stage]),
      "{tracing.faulty_lots_explained(lot, found[index]).with_commas()} of {faulty_total}",
      found[index].good_count.with_commas(),
    ])
  }

  in_columns(rows, first_number: 2)
}

fn hold_table(records: Mill, found: [Finding], held: [Held]) -> Text {
  var rows: List<[Text; 4]> = [["lot", "stage", "because of", "steps"]]
  for row in held {
    lot = records.lots[row.lot]
    reason = records.lots[row.reason.lot]
    good = found[row.reason.lot].good_count
    evidence = if reason.mark == :faulty { "faulty" } else { "{good.with_commas()} good" }
    rows.push([
      direction.closed(lot.name),
      direction.closed(records.stages[lot.stage]),
      "{direction.closed(reason.name)} ({evidence})",
      row.reason.steps.with_commas(),
    ])
  }

  in_columns(rows, first_number: 3)
}

// Aligns the columns of names to the left, and those from `first_number` on to the right.
// unicode.format_table would drop the marks that close right-to-left names.
fn in_columns(rows: [[Text; 4]], first_number: Int) -> Text {
  var widths = [0; 4], text = ""
  for row in rows {
    for at, cell in row { widths[at] = max(widths[at], unicode.display_width(cell)) }
  }

  for row in rows {
    for at, cell in row {
      if at > 0 { text.add("  ") }
      width = widths[at]
      text.add(
        if at < first_number {
          unicode.pad_end(cell, width)
        } else {
          unicode.pad_start(cell, width)
        }
      )
    }

    text.push('\n')
  }

  text
}

// With no common suspect, the faulty lots that nothing went into. One whose transfers haven't been
// entered yet is enough to clear every suspect.
fn unsourced(records: Mill, found: [Finding]) -> List<Size> {
  proved require tracing.are_findings(found, records.lots)

  spec lots = records.lots
  spec has_suspect = any lot in 0..lots.size { tracing.is_common_source(lots, lot) }
  claim tracing.lists_once(result, lots.size, lot => {
    not has_suspect
      and lots.get(lot) is some(own)
      and own.mark == :faulty
      and own.sources.is_empty()
  })

  claim every i in 1..result.size { lots[result[i - 1]].name <= lots[result[i]].name }

  if found.any(lot => lot.is_suspect) { return [] }
  records.indexes()
    .filter(lot => records.lots[lot].mark == :faulty and records.lots[lot].sources.is_empty())
    .sorted_by(lot => records.lots[lot].name[..])
}

// The lines above either list's table.
fn heading(records: Mill, found: [Finding], conclusion: Str) -> Text {
  proved require tracing.are_findings(found, records.lots)

  var lines = "{opening(records).join("\n")}\n{conclusion}\n"
  for lot in unsourced(records, found) {
    lines.add("Faulty {direction.closed(records.lots[lot].name)} has no recorded source.\n")
  }

  lines
}

pub fn suspect_list(records: Mill) -> Text {
  found = tracing.findings(records)
  Verdict { headline, advice, lots } = verdict(records, found)
  above = heading(records, found, "{headline}. {advice}")
  if lots.is_empty() { above } else { "{above}\n{lot_table(records, found, lots)}" }
}

pub fn hold_list(records: Mill) -> Text {
  if records.count_marked(:faulty) == 0 { return suspect_list(records) }

  found = tracing.findings(records)
  held = holds.to_hold(records, found)
  has_suspect = found.any(lot => lot.is_suspect)
  warning = if has_suspect { "" } else { " With no common suspect, others may be at risk." }
  above = heading(records, found, "{held.size.with_noun("lot", "lots")} to hold.{warning}")
  if held.is_empty() { above } else { "{above}\n{hold_table(records, found, held)}" }
}
