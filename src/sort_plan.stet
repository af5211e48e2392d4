// Decides which lots each lot is sorted by. ordering.stet has the overview, and explains the terms.
import ./gains { Flow, Gains }
import ./mill { Mill }

pub type Side = sources | targets

// How a sweep sorts one lot.
pub data Rule {
  side: Side,                     // where the leaders are
  skipped: Int = 0,               // how many stages lie between theirs and the lot's
  leaders: List<Size> = [],       // with none, the lot stays where it is
  tie_breakers: List<Size> = [],  // these order the lots that have the same leaders
}

// Each lot's rule in a forward sweep, and in a backward one. `warm_up_sweeps` is how many sweeps it
// takes before the order is fit to be drawn.
pub data Plan { forward: List<Rule>, backward: List<Rule>, warm_up_sweeps: Int }

pub fn Plan.new(records: Mill) -> Plan {
  flow = Flow(records)
  gains = Gains(records, flow)
  lots = records.indexes()
  by_sources = lots.map(lot => best_rule(records, gains, lot, :sources, records.lots[lot].sources))
  by_targets = lots.map(lot => best_rule(records, gains, lot, :targets, flow.targets[lot]))

  forks = stages_where_a_ribbon_forks(records, by_sources, by_targets)
  var backward = List<Rule>()
  for lot, usual in take by_targets {
    if forks.has(records.lots[lot].stage) and not flow.sources[lot].is_empty() {
      backward.push(rule_at_fork(records, by_sources[lot], flow.targets[lot]))
    } else {
      backward.push(usual)
    }
  }

  // No mutual transfer crosses a fork, so its two sides only line up after a sweep each way.
  has_fork = backward.any(rule => rule.side == :sources)
  Plan { forward: by_sources, backward, warm_up_sweeps: if has_fork { 2 } else { 0 } }
}

// Whether each of a transfer's two lots is sorted by the other.
pub fn Plan.is_mutual(self, records: Mill, from: Size, to: Size) -> Bool {
  skipped = stages_skipped(records, from, to)
  records.goes_forward(from, to)
    and @backward[from].follows(:targets, skipped)
    and @forward[to].follows(:sources, skipped)
}

fn Rule.follows(self, side: Side, skipped: Int) -> Bool { @side == side and @skipped == skipped }

// A transfer that goes back counts as skipping past the last stage and on from the first.
fn stages_skipped(records: Mill, from: Size, to: Size) -> Int {
  (records.lots[to].stage - records.lots[from].stage - 1).floor_mod(records.stages.size)
}

data Candidate { lot: Size, gain: F64, skipped: Int }

// `linked` are the lot's sources or its targets. Those in the stage with the most to gain lead it,
// or in the nearest of equal stages. Any in nearer stages than that break ties.
fn best_rule(records: Mill, gains: Gains, lot: Size, side: Side, linked: [Size]) -> Rule {
  candidates = linked.map(other => {
    (from, to) = if side == :sources { (other, lot) } else { (lot, other) }
    gain = gains.between(records.lots[from].stage, records.lots[to].stage)
    Candidate { lot: other, gain, skipped: stages_skipped(records, from, to) }
  })

  best = candidates.min_by(other => (-other.gain, other.skipped)) else return Rule { side }
  Rule {
    side,
    skipped: best.skipped,
    leaders: candidates.filter(other => other.skipped == best.skipped).map(other => other.lot),
    tie_breakers: candidates.filter(other => other.skipped < best.skipped).map(other => other.lot),
  }
}

// The lot keeps its sources as its leaders, and its targets in the nearest stage only break ties.
fn rule_at_fork(records: Mill, by_sources: Rule, targets: [Size]) -> Rule {
  nearest_stage = targets.map(lot => records.lots[lot].stage).min()
  nearest = targets.filter(lot => records.lots[lot].stage == nearest_stage)
  Rule { ..by_sources, tie_breakers: nearest }
}

// A ribbon forks where one of its lots follows a farther stage than another route does: one that
// leaves its stage, as sliver does for roving, or one that joins its target's, as ring yarn's does.
fn stages_where_a_ribbon_forks(records: Mill, by_sources: [Rule], by_targets: [Rule]) -> Set<Size> {
  leaving = fewest_skipped(records, by_targets)
  joining = fewest_skipped(records, by_sources)
  is_in_ribbon = ribbon_membership(by_sources, by_targets)

  var forks = Set<Size>()
  for index, lot in records.lots {
    target = by_targets[index].leaders.first() else continue
    shortest = min(leaving[lot.stage], joining[records.lots[target].stage])
    if is_in_ribbon[index] and by_targets[index].skipped > shortest { forks.add(lot.stage) }
  }

  forks
}

// A lot is in a ribbon if it mixes sources and shares one of them, or is made from such a lot.
fn ribbon_membership(by_sources: [Rule], by_targets: [Rule]) -> List<Bool> {
  var is_in_ribbon = List<Bool>()
  for rule in by_sources {
    is_mixed = rule.leaders.size > 1
    is_in_ribbon.push(rule.leaders.any(source => {
      is_in_ribbon[source] or (is_mixed and by_targets[source].leaders.size > 1)
    }))
  }

  is_in_ribbon
}

// For each stage, the fewest stages that one of its lots skips to reach its leaders.
fn fewest_skipped(records: Mill, rules: [Rule]) -> List<Int> {
  var fewest = List.filled(records.stages.size, records.stages.size)
  for index, lot in records.lots {
    if rules[index].leaders.is_empty() { continue }
    fewest[lot.stage] = min(fewest[lot.stage], rules[index].skipped)
  }

  fewest
}
