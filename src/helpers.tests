// Small generated mills, and a slow model of the spec that shares no code with the program.
import ./mill { Mark, Mill }
import ./records { Options }

pub type Number = Int where 0 <= it <= 9
pub type Stage = Int where 0 <= it <= 4

// Ten lots, called L0 to L9. A link goes from its lower number to its higher, so there's no loop,
// but it may skip stages, go back or stay in a stage. The lots are listed from `first_listed` on.
pub data Sample {
  stages: [Stage; 10],
  marks: [Mark; 10],
  links: List<(Number, Number)>,
  first_listed: Number,

  // With these, --stages names all five stages, in the order of their keys.
  stage_keys: [Stage; 5]?,
}

pub fn Sample.stage_option(self) -> List<Text> {
  keys = @stage_keys else return []
  List.filled_by(5, stage => stage).sorted_by(stage => keys[stage]).map(stage => "s{stage}")
}

pub fn Sample.options(self) -> Options { Options { stage_order: @stage_option() } }

// The stages that have lots, from first to last.
pub fn Sample.drawn_stages(self) -> List<Text> {
  var listed = List<Text>()
  for row in 0..10 { listed.push_unique(@stage_of((row + @first_listed) % 10)) }
  if @stage_keys is none { listed } else { @stage_option().filter(stage => listed.has(stage)) }
}

pub fn Sample.stage_of(self, lot: Int) -> Text { "s{@stages[lot]}" }

// How far down the staircase a lot's stage is.
pub fn Sample.step_of(self, lot: Int) -> Int {
  @drawn_stages().find(@stage_of(lot)) else panic("a stage with a lot is drawn")
}

pub fn Sample.transfers(self) -> List<(Int, Int)> {
  @links.filter(((a, b)) => a != b).map(((a, b)) => (Int(min(a, b)), Int(max(a, b))))
}

pub fn Sample.lots_csv(self) -> Text {
  var text = "lot,stage,result\n"
  for row in 0..10 {
    lot = (row + @first_listed) % 10
    result = if @marks[lot] == :unmarked { "" } else { @marks[lot].name }
    text.add("L{lot},{@stage_of(lot)},{result}\n")
  }

  text
}

pub fn csv_of(transfers: [(Int, Int)]) -> Text {
  "from,to\n" + transfers.map(((from, to)) => "L{from},L{to}\n").join("")
}

pub fn Sample.mill(self) -> Mill { records.read(@lots_csv(), csv_of(@transfers()), @options()) }

// Whether one or more transfers lead from one lot to the other.
pub fn has_route(transfers: [(Int, Int)], from: Int, to: Int) -> Bool {
  var reached = Set<Int>()
  for _ in 0..10 {
    for (a, b) in transfers {
      if a == from or reached.has(a) { reached.add(b) }
    }
  }

  reached.has(to)
}

pub fn Sample.descends(self, from: Int, to: Int) -> Bool { has_route(@transfers(), from, to) }

pub fn Sample.marked(self, mark: Mark) -> List<Int> {
  List.filled_by(10, lot => lot).filter(lot => @marks[lot] == mark)
}

pub fn Sample.is_suspect(self, lot: Int) -> Bool {
  others = @marked(:faulty).filter(other => other != lot)
  not others.is_empty() and others.all(other => @descends(lot, other))
}

pub fn Sample.good_count(self, lot: Int) -> Int { @marked(:good).count(to => @descends(lot, to)) }

pub fn Sample.faulty_lots_at(self, lot: Int) -> Int {
  @marked(:faulty).count(to => to == lot or @descends(lot, to))
}

// The suspects, or else the near misses, likeliest first.
pub fn Sample.listed(self) -> List<Int> {
  lots = List.filled_by(10, lot => lot)
  suspects = lots.filter(lot => @is_suspect(lot))
  sources = lots.filter(lot => @marked(:faulty).any(to => @descends(lot, to)))
  nearest =
    sources.filter(lot => sources.all(other => @faulty_lots_at(other) <= @faulty_lots_at(lot)))
  listed = if suspects.is_empty() { nearest } else { suspects }
  listed.sorted_by(lot => (@good_count(lot), -@step_of(lot), lot))
}

// A lot's row in the table of suspects, with one space between columns.
pub fn Sample.table_row(self, lot: Int) -> Text {
  "L{lot} {@stage_of(lot)} {@faulty_lots_at(lot)} of {@marked(:faulty).size} {@good_count(lot)}"
}

pub fn Sample.headline(self) -> Text {
  match List.filled_by(10, lot => lot).count(lot => @is_suspect(lot)) {
    0 => if @marked(:faulty).is_empty() { "No complaints" } else { "No common suspect" }
    1 => "1 common suspect"
    count => "{count} common suspects"
  }
}

// The lines that follow one which says that there's no common suspect.
pub fn Sample.missing_sources(self) -> List<Text> {
  if any lot in 0..10 { @is_suspect(lot) } { return [] }
  @marked(:faulty)
    .filter(lot => @transfers().all(((_, to)) => to != lot))
    .map(lot => "Faulty L{lot} has no recorded source.")
}

// The fewest transfers from one lot to another, if it is or leads to it.
pub fn Sample.steps(self, from: Int, to: Int) -> Int? {
  var reached: List<Int> = [from]
  for steps in 0..10 {
    if reached.has(to) { return steps }
    reached = Set.of(@transfers().filter(link => reached.has(link.0)).map(link => link.1)).keys()
  }

  none
}

pub data HeldLot { lot: Int, reason: Int, steps: Int }

// The lots to hold, in the list's order.
pub fn Sample.held(self) -> List<HeldLot> {
  var for_faulty = List<HeldLot>(), for_suspects = List<HeldLot>()
  for lot in @marked(:unmarked) {
    routes = List
      .filled_by(10, reason => reason)
      .filter_map(reason => @steps(reason, lot).map(steps => HeldLot { lot, reason, steps }))
    faulty = routes.filter(row => @marks[row.reason] == :faulty)
    suspects = routes.filter(row => @is_suspect(row.reason))
    if faulty.min_by(row => (row.steps, row.reason)) is some(row) {
      for_faulty.push(row)
    } else if suspects.min_by(row => (@good_count(row.reason), row.steps, row.reason))
        is some(row) {
      for_suspects.push(row)
    }
  }

  for_faulty.sort_by(row => (-@step_of(row.lot), row.steps, row.lot))
  for_suspects.sort_by(row => (@good_count(row.reason), -@step_of(row.lot), row.steps, row.lot))
  for_faulty + for_suspects
}

// The lots in the picture, if the faulty ones are the complaint that's followed.
pub fn Sample.complaint_lots(self) -> List<Int> {
  lots = List.filled_by(10, lot => lot)
  faulty = @marked(:faulty)
  causes = faulty + lots.filter(lot => @is_suspect(lot))
  lots.filter(lot => {
    faulty.has(lot)
      or faulty.any(to => @descends(lot, to))
      or causes.any(from => @descends(from, lot))
  })
}

pub fn Sample.complaint_stages(self) -> List<Text> {
  stages = @complaint_lots().map(lot => @stage_of(lot))
  @drawn_stages().filter(stage => stages.has(stage))
}

pub fn Sample.complaint_transfers(self) -> List<(Int, Int)> {
  lots = @complaint_lots()
  Set.of(@transfers()).keys().filter(((from, to)) => lots.has(from) and lots.has(to)).sorted()
}

pub table Filed | cell: Str {
  blank         | ""
  shade         | "shade"
  longer        | "neps 2"
  neps          | "neps"
  capitals      | " NEPS"
}

// A sample with a column of complaints, of which neps is followed. The lot `reported` always has
// it.
pub data Season { sample: Sample, filed: [Filed; 10], reported: Number }

fn Season.mark_of(self, lot: Int) -> Mark {
  if lot == @reported { :faulty } else { @sample.marks[lot] }
}

fn Season.filed_for(self, lot: Int) -> Filed {
  if lot == @reported { return :neps }
  if @mark_of(lot) != :faulty and @filed[lot] is :neps | :capitals { :blank } else { @filed[lot] }
}

// The faulty lots that don't have neps.
pub fn Season.set_aside(self) -> List<Int> {
  List
    .filled_by(10, lot => lot)
    .filter(lot => @mark_of(lot) == :faulty and @filed_for(lot) is not :neps | :capitals)
}

// The sample with every faulty mark, whatever its complaint.
pub fn Season.as_recorded(self) -> Sample {
  var recorded = copy @sample
  recorded.marks[@reported] = :faulty
  recorded
}

// The sample with the other faulty marks blanked by hand.
pub fn Season.blanked(self) -> Sample {
  var blanked = @as_recorded()
  for lot in @set_aside() { blanked.marks[lot] = :unmarked }
  blanked
}

pub fn Season.lots_csv(self) -> Text {
  plain = @as_recorded().lots_csv()
  var text = "lot,stage,result,complaint\n"
  for row, line in plain.lines()[1..] {
    text.add("{line},{@filed_for((row + @sample.first_listed) % 10).cell}\n")
  }

  text
}

pub fn Season.mill(self) -> Mill {
  options = Options { ..@sample.options(), complaint: "Neps" }
  records.read(@lots_csv(), csv_of(@sample.transfers()), options)
}

pub fn single_spaced(line: Str) -> Text { line.words().list().join(" ") }

// Builds a mill from words, such as "B:bale Y:yarn:good" and "B>Y".
pub fn mill_of(lots: Str, transfers: Str) -> Mill {
  lot_rows = lots.words().map(word => {
    word.replace(":", ",") + if word.count(":") == 1 { ",\n" } else { "\n" }
  })

  transfer_rows = transfers.words().map(word => word.replace(">", ",") + "\n")
  records.read("lot,stage,result\n" + lot_rows.join(""), "from,to\n" + transfer_rows.join(""))
}

pub const two_lots = "lot,stage,result\nB,bale,\nY,yarn,good\n"

pub const two_faulty_yarns =
  "lot,stage,result\nB1,bale,\nB2,bale,\nY1,yarn,faulty\nY2,yarn,faulty\n"

// Each transfer as a word, such as "B>Y".
pub fn transfers_of(records: Mill) -> List<Text> {
  records.lots.flat_map(lot => lot.sources.map(source => "{records.lots[source].name}>{lot.name}"))
}
