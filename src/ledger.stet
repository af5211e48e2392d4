// Collects the lots and transfers as they're read, so that each name or tag means one lot.
import ./mill { Lot, Mark }
import ./names { appearance, looks_blank }
import ./problems { Problem }

// The rows that have been accepted so far. A lot's index is its position in `names` and in
// `appearances`, and its stage is a position in `stages`. `tags` and `tag_appearances` give the
// index of each lot that has a tag. A label is a name or a tag.
pub type Ledger {
  pub readonly stages: Set<Text> = Set(),
  names: Set<Text> = Set(),
  appearances: Set<Text> = Set(),
  tags: Map<Text, Size> = Map(),
  tag_appearances: Map<Text, Size> = Map(),
  pub readonly lots: List<Lot> = [],
}
  claim @names.size == @lots.size and @lots.all_distinct(lot => lot.name)
  claim @appearances.size == @lots.size and @lots.all_distinct(lot => appearance(lot.name))
  claim every index, lot in @lots {
    lot.name == @names.key_at(index)
      and appearance(lot.name) == @appearances.key_at(index)
      and lot.stage < @stages.size
  }
  claim every tag, owner in @tags {
    owner < @lots.size and @tag_appearances.get(appearance(tag)) == owner
  }
  claim every seen, _ in @tag_appearances {
    any tag, _ in @tags { appearance(tag) == seen }
  }

  // Each label can be seen.
  claim every lot in @lots { not looks_blank(lot.name) }
  claim every tag, _ in @tags { not looks_blank(tag) }

  // No label could mean two lots, even to a reader.
  claim every tag, owner in @tags {
    (every index, lot in @lots { index == owner or appearance(lot.name) != appearance(tag) })
      and every other, index in @tags { index == owner or appearance(other) != appearance(tag) }
  }

pub fn Ledger.new() -> Ledger { Ledger {} }

spec fn Ledger.is_called(self, index: Int, label: Str) -> Bool {
  @lots.get(index) is some(lot) and (lot.name == label or @tags.get(label) == index)
}

spec fn Ledger.is_listed(self, label: Str) -> Bool {
  any index in 0..@lots.size { @is_called(index, label) }
}

spec fn Ledger.has_label_like(self, label: Str) -> Bool {
  (any lot in @lots { appearance(lot.name) == appearance(label) })
    or any tag, _ in @tags { appearance(tag) == appearance(label) }
}

// Adds the lot just as it's given, unless its name or its tag is an earlier lot's label, or looks
// like one.
pub fn Ledger.add_lot(edit self, name: Str, stage_name: Str, mark: Mark, tag: Str?) {
  proved require not looks_blank(name) and not looks_blank(stage_name)
  proved require if tag is some(label) { not looks_blank(label) }
  claim fails
    == ((old self).has_label_like(name)
      or (tag is some(label) and (old self).has_label_like(label)))
  claim if succeeds {
    @lots.last() is some(lot)
      and @lots == old @lots + [lot]
      and lot.name == name
      and @stages.key_at(lot.stage) == stage_name
      and lot.mark == mark
      and lot.sources.is_empty()
  }

  // The tag means this lot, and no other tag is added, lost or moved.
  claim every label: Text {
    if succeeds and tag == label {
      @tags.get(label) == old @lots.size
    } else {
      @tags.get(label) == (old @tags).get(label)
    }
  }

  // The earlier lots' stages keep their meaning.
  claim (old @stages).items().is_prefix_of(@stages.items())

  if @names.has(name) { fail Problem.repeated_lot(name) }
  @check_no_tag_like(name)
  if tag is some(label) {
    @check_no_tag_like(label)
    if @appearances.has(appearance(label)) { fail Problem.tag_is_name(label) }
  }

  if not @appearances.add(appearance(name)) { fail Problem.look_alike_lot(name) }
  if tag is some(label) {
    @tags[label] = @lots.size
    @tag_appearances[appearance(label)] = @lots.size
  }

  @names.add(name)
  @stages.add(stage_name)
  stage = @stages.position(stage_name) else panic("the stage was just added")
  @lots.push(Lot { name, stage, mark })
}

fn Ledger.check_no_tag_like(self, label: Str) {
  // Most records have no tags, and an appearance takes time to work out.
  if @tags.is_empty() { return }
  if @tag_appearances.get(appearance(label)) is some(owner) {
    fail Problem.taken_tag(label, @lots[owner].name)
  }
}

fn Ledger.index_of(self, label: Str) -> Int {
  // Any of a lot's labels finds that lot, so its tag does just what its name does.
  claim every index in 0..@lots.size { @is_called(index, label) == (succeeds and result == index) }

  @names.position(label) else @tags.get(label) else fail Problem.unknown_lot(label)
}

// Adds a source to the lot called `to` and changes nothing else, unless a label isn't listed.
pub fn Ledger.add_transfer(edit self, from: Str, to: Str) {
  claim succeeds == (@is_listed(from) and @is_listed(to))
  claim identical(@stages, old @stages) and identical(@tags, old @tags)
  claim @lots.size == old @lots.size
  claim every index, lot in @lots {
    before = (old @lots)[index]
    lot == Lot { ..before, sources: lot.sources }
      and if succeeds and @is_called(index, to) {
        lot.sources.last() is some(source)
          and @is_called(source, from)
          and lot.sources == before.sources + [source]
      } else {
        lot.sources == before.sources
      }
  }

  source = @index_of(from)
  target = @index_of(to)
  @lots[target].sources.push(source)
}

// Renumbers the stages. One with no lots is left out, or every transfer across it would be a
// reference.
pub fn Ledger.order_stages(edit self, stage_order: [Text]) {
  claim @lots.size == old @lots.size
  claim every index, lot in @lots {
    before = (old @lots)[index]
    lot == Lot { ..before, stage: lot.stage }
      and @stages.key_at(lot.stage) == (old @stages).key_at(before.stage)
  }

  ordered = Set.of(stage_order.filter(name => @stages.has(name)))
  for edit lot in @lots {
    lot.stage = ordered.position(@stages.key_at(lot.stage)) else panic("each lot's stage was given")
  }

  @stages = ordered
}
