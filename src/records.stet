// Reads the quality manager's two CSV files: one of lots, and one of transfers.
import csv
import unicode
import ./mill { Complaint, Lot, Mark, Mill }
import ./names { appearance, looks_blank }
import ./rows

pub type File = lots | transfers

pub type Problem =
  | not_csv(csv.ErrorKind)
  | swallowed_row
  | missing_column(Text)
  | blank(Text)
  | unprintable(Text)
  | repeated_lot(Text)
  | look_alike_lot(Text)
  | taken_tag(label: Text, owner: Text)
  | tag_is_name(Text)
  | unknown_result(Text)
  | unknown_stage(Text)
  | unknown_lot(Text)
  | not_faulty(Text)
  | no_lots

pub data BadRecord { file: File, line: Int, problem: Problem }

// The records are sound, but no lot has the complaint that was chosen.
pub data UnknownComplaint { name: Text }

pub fn Problem.message(self) -> Text {
  match self {
    :not_csv(kind) => "{kind.message()}"
    :swallowed_row =>
      "a quote here would swallow a row, so spell out a ditto mark, or put a note on one line"
    :missing_column(column) => "there's no column called \"{column}\""
    :blank(column) => "\"{column}\" is blank"
    :unprintable(column) => "\"{column}\" has a line break or another control character in it"
    :repeated_lot(name) => "the lot \"{name}\" is listed twice"
    :look_alike_lot(name) => "the lot \"{name}\" is listed twice, under names that only look alike"
    :taken_tag(label, owner) => "\"{label}\" is, or looks like, the tag of the lot \"{owner}\""
    :tag_is_name(tag) => "the tag \"{tag}\" is, or looks like, another lot's name"
    :unknown_result(word) => "a result is good, faulty or blank, and not \"{word}\""
    :unknown_stage(name) => "\"{name}\" isn't one of the stages that were given"
    :unknown_lot(name) => "\"{name}\" isn't in the list of lots"
    :not_faulty(complaint) => "this lot has the complaint \"{complaint}\", but isn't marked faulty"
    :no_lots => "there are no lots below the header"
  }
}

// The rows that have been accepted so far. A lot's index is its position in `names` and in
// `appearances`, and its stage is a position in `stages`. `tags` and `tag_appearances` give the
// index of each lot that has a tag. A label is a name or a tag.
type Ledger {
  stages: Set<Text> = Set(),
  names: Set<Text> = Set(),
  appearances: Set<Text> = Set(),
  tags: Map<Text, Size> = Map(),
  tag_appearances: Map<Text, Size> = Map(),
  lots: List<Lot> = [],
}
  claim @names.size == @lots.size and @lots.all_distinct(lot => lot.name)
  claim @appearances.size == @lots.size and @lots.all_distinct(lot => appearance(lot.name))
  claim every index, lot in @lots {
    lot.name == @names.key_at(index)
      and appearance(lot.name) == @appearances.key_at(index)
      and lot.stage < @stages.size
  }
  claim every tag, owner in @tags {
    owner < @lots.size and @tag_appearances.get(appearance(tag)) == owner
  }
  claim every seen, _ in @tag_appearances {
    any tag, _ in @tags { appearance(tag) == seen }
  }

  // Each label can be seen.
  claim every lot in @lots { not looks_blank(lot.name) }
  claim every tag, _ in @tags { not looks_blank(tag) }

  // No label could mean two lots, even to a reader.
  claim every tag, owner in @tags {
    (every index, lot in @lots { index == owner or appearance(lot.name) != appearance(tag) })
      and every other, index in @tags { index == owner or appearance(other) != appearance(tag) }
  }

spec fn Ledger.is_called(self, index: Int, label: Str) -> Bool {
  @lots.get(index) is some(lot) and (lot.name == label or @tags.get(label) == index)
}

spec fn Ledger.is_listed(self, label: Str) -> Bool {
  any index in 0..@lots.size { @is_called(index, label) }
}

spec fn Ledger.has_label_like(self, label: Str) -> Bool {
  (any lot in @lots { appearance(lot.name) == appearance(label) })
    or any tag, _ in @tags { appearance(tag) == appearance(label) }
}

// Adds the lot just as it's given, unless its name or its tag is an earlier lot's label, or looks
// like one.
fn Ledger.add_lot(edit self, name: Str, stage_name: Str, mark: Mark, tag: Str?) {
  proved require not looks_blank(name) and not looks_blank(stage_name)
  proved require if tag is some(label) { not looks_blank(label) }
  claim fails
    == ((old self).has_label_like(name)
      or (tag is some(label) and (old self).has_label_like(label)))
  claim if succeeds {
    @lots.last() is some(lot)
      and @lots == old @lots + [lot]
      and lot.name == name
      and @stages.key_at(lot.stage) == stage_name
      and lot.mark == mark
      and lot.sources.is_empty()
  }

  // The tag means this lot, and no other tag is added, lost or moved.
  claim every label: Text {
    if succeeds and tag == label {
      @tags.get(label) == old @lots.size
    } else {
      @tags.get(label) == (old @tags).get(label)
    }
  }

  // The earlier lots' stages keep their meaning.
  claim (old @stages).items().is_prefix_of(@stages.items())

  if @names.has(name) { fail Problem.repeated_lot(name) }
  @check_no_tag_like(name)
  if tag is some(label) {
    @check_no_tag_like(label)
    if @appearances.has(appearance(label)) { fail Problem.tag_is_name(label) }
  }

  if not @appearances.add(appearance(name)) { fail Problem.look_alike_lot(name) }
  if tag is some(label) {
    @tags[label] = @lots.size
    @tag_appearances[appearance(label)] = @lots.size
  }

  @names.add(name)
  @stages.add(stage_name)
  stage = @stages.position(stage_name) else panic("the stage was just added")
  @lots.push(Lot { name, stage, mark })
}

fn Ledger.check_no_tag_like(self, label: Str) {
  // Most records have no tags, and an appearance takes time to work out.
  if @tags.is_empty() { return }
  if @tag_appearances.get(appearance(label)) is some(owner) {
    fail Problem.taken_tag(label, @lots[owner].name)
  }
}

fn Ledger.index_of(self, label: Str) -> Int {
  // Any of a lot's labels finds that lot, so its tag does just what its name does.
  claim every index in 0..@lots.size { @is_called(index, label) == (succeeds and result == index) }

  @names.position(label) else @tags.get(label) else fail Problem.unknown_lot(label)
}

// Adds a source to the lot called `to` and changes nothing else, unless a label isn't listed.
fn Ledger.add_transfer(edit self, from: Str, to: Str) {
  claim succeeds == (@is_listed(from) and @is_listed(to))
  claim identical(@stages, old @stages) and identical(@tags, old @tags)
  claim @lots.size == old @lots.size
  claim every index, lot in @lots {
    before = (old @lots)[index]
    lot == Lot { ..before, sources: lot.sources }
      and if succeeds and @is_called(index, to) {
        lot.sources.last() is some(source)
          and @is_called(source, from)
          and lot.sources == before.sources + [source]
      } else {
        lot.sources == before.sources
      }
  }

  source = @index_of(from)
  target = @index_of(to)
  @lots[target].sources.push(source)
}

// Renumbers the stages. One with no lots is left out, or every transfer across it would be a
// reference.
fn Ledger.order_stages(edit self, stage_order: [Text]) {
  claim @lots.size == old @lots.size
  claim every index, lot in @lots {
    before = (old @lots)[index]
    lot == Lot { ..before, stage: lot.stage }
      and @stages.key_at(lot.stage) == (old @stages).key_at(before.stage)
  }

  ordered = Set.of(stage_order.filter(name => @stages.has(name)))
  for edit lot in @lots {
    lot.stage = ordered.position(@stages.key_at(lot.stage)) else panic("each lot's stage was given")
  }

  @stages = ordered
}

// If `stage_order` is empty, the stages come in the order that they're first listed. If a
// `complaint` is chosen, only its lots stay faulty. If `has_tags`, a transfer may give a lot's tag
// in place of its name. The mill keeps no tags, so none can be shown.
pub fn read(
  lots_csv: Str,
  transfers_csv: Str,
  stage_order: [Text] = [],
  complaint: Str? = none,
  has_tags: Bool = false,
) -> Mill {
  // A name in the picture or the report can only mean one lot.
  claim if succeeds { result.lots.all_distinct(lot => lot.name) }
  claim if succeeds { result.lots.all_distinct(lot => appearance(lot.name)) }
  claim if succeeds {
    every lot in result.lots { not looks_blank(lot.name) }
  }

  var columns: List<Str> = ["lot", "stage", "result"]
  if complaint is not none { columns.push("complaint") }
  if has_tags { columns.push("tag") }

  var ledger = Ledger {}, set_aside = 0
  last_line = each_row(:lots, lots_csv, columns, row => {
    name = name_in(row, "lot")
    stage_name = name_in(row, "stage")
    if not stage_order.is_empty() and not stage_order.has(stage_name) {
      fail Problem.unknown_stage(stage_name)
    }

    recorded = mark_in(row)
    mark = if complaint is some(chosen) {
      mark_under(chosen, recorded, cell_in(row, "complaint"))
    } else {
      recorded
    }

    if mark != recorded { set_aside += 1 }
    tag = if has_tags { tag_in(row) } else { none }
    ledger.add_lot(name, stage_name, mark, tag)
  })

  if ledger.lots.is_empty() {
    fail BadRecord { file: :lots, line: last_line, problem: :no_lots }
  }

  _ = each_row(:transfers, transfers_csv, ["from", "to"], row => {
    ledger.add_transfer(name_in(row, "from"), name_in(row, "to"))
  })

  if not stage_order.is_empty() { ledger.order_stages(stage_order) }
  var records = Mill.of(ledger.stages.keys(), ledger.lots)
  if complaint is some(name) {
    if records.count_marked(:faulty) == 0 { fail UnknownComplaint { name } }
    records.complaint = Complaint { name, set_aside }
  }

  records
}

// How a lot counts while the `chosen` complaint is followed, given its own mark and complaint.
fn mark_under(chosen: Str, recorded: Mark, complaint: Str) -> Mark {
  spec has_name = complaint.lower_ascii() == chosen.lower_ascii()
  claim fails == (has_name and recorded != :faulty)
  claim if succeeds {
    (result == :faulty) == has_name and (result == :good) == (recorded == :good)
  }

  is_chosen = complaint.equals_no_case_ascii(chosen)
  if is_chosen and recorded != :faulty { fail Problem.not_faulty(complaint) }
  if recorded == :faulty and not is_chosen { :unmarked } else { recorded }
}

data Row { header: [Text], cells: [Text] }

// Passes each row to `handle`, and adds the file and the line to any problem. Returns the line of
// the last row, or of the header if there are none.
fn each_row(file: File, text: Str, columns: [Str], handle: fn(Row) fails Problem) -> Int {
  separator = separator_in(text, columns)

  // The header is read twice, since a quote in it can swallow a row too.
  width = max(header_in(text, separator).size, columns.size)
  var reader = rows.Reader(text, separator, width), line = 1
  {
    header = next_as_header(edit reader)
    if not header.is_empty() { line = reader.line }
    for column in columns {
      count = header.count(name => name == column)
      if count == 0 { fail Problem.missing_column(column) }
      if count > 1 { fail Problem.not_csv(:duplicate_column) }
    }

    while reader.next() {
      line = reader.line
      if reader.cells.size != header.size { fail Problem.not_csv(:wrong_cell_count) }
      handle(Row { header, cells: reader.cells })
    }
  } catch e {
    match e {
      csv.ParseError(error) => fail BadRecord {
        file,
        line: error.line,
        problem: :not_csv(error.kind),
      }
      rows.SwallowedRow(cell) => fail BadRecord { file, line: cell.line, problem: :swallowed_row }
      Problem(problem) => fail BadRecord { file, line, problem }
    }
  }

  line
}

fn next_as_header(edit reader: rows.Reader) -> List<Text> {
  if reader.next() { reader.cells.map(name => unicode.trim(name).lower_ascii()) } else { [] }
}

const separators: [csv.Separator; 4] = [',', ';', '\t', '|']

// The separator that finds the most of the columns. The library's guess only breaks a tie, since it
// goes by the shape of the rows, which empty rows and lists in other columns can spoil.
fn separator_in(text: Str, columns: [Str]) -> csv.Separator {
  most = separators.map(separator => columns_found(text, separator, columns)).max()
  var best = separators.filter(separator => columns_found(text, separator, columns) == most)

  // If another separator finds every column, tabs only line the cells up.
  if most == columns.size and best.size > 1 { best.retain(separator => separator != '\t') }
  if best is [only] { return only }

  // What can't be seen would sway the guess, which misses a quoted cell that follows a space, and
  // counts a row that only looks empty.
  keeps_tabs = best.has('\t')
  unspaced = unicode
    .split_where(text, c => {
      if c == '\t' { not keeps_tabs } else { rows.is_padding(c) or unicode.is_default_ignorable(c) }
    })
    .list()
    .join("")
  guess = csv.guess_separator(unspaced)
  if not best.has(guess) { return best[0] }
  if not header_in(text, guess).is_empty() { return guess }

  // A header that can't be split is refused, but a stray quote in it mustn't hide the separator.
  csv.guess_separator(unspaced.replace("\"", ""))
}

fn columns_found(text: Str, separator: csv.Separator, columns: [Str]) -> Int {
  header = header_in(text, separator)
  columns.count(column => header.has(column))
}

// The header as this separator splits it, or no names if it can't.
fn header_in(text: Str, separator: csv.Separator) -> List<Text> {
  var reader = rows.Reader(text, separator)
  next_as_header(edit reader) catch _ { [] }
}

// A cell that looks blank is returned as an empty one.
fn cell_in(row: Row, column: Str) -> Text {
  claim if succeeds { result.is_empty() or not looks_blank(result) }

  at = row.header.find_where(name => name == column) else panic("each_row found the column")
  cell = unicode.trim(row.cells[at])
  if cell.chars.any(c => c.is_unsafe_to_print()) { fail Problem.unprintable(column) }
  if looks_blank(cell) { "" } else { cell }
}

fn name_in(row: Row, column: Str) -> Text {
  name = cell_in(row, column)
  if name.is_empty() { fail Problem.blank(column) }
  name
}

fn tag_in(row: Row) -> Text? {
  tag = cell_in(row, "tag")
  if tag.is_empty() { none } else { tag }
}

fn mark_in(row: Row) -> Mark {
  word = cell_in(row, "result")
  match word.lower_ascii() {
    "" => :unmarked
    "good" => :good
    "faulty" => :faulty
    else => fail Problem.unknown_result(word)
  }
}
