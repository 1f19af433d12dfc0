// The record of the remedies that a map has applied, and why.

import ./policy { Cause, Load }

// How many lines are kept, besides the failed reseeds. Without a limit, keys that came and went
// would fill memory.
const max_lines = 64

// A remedy, and what came of it. Growing, shrinking and reseeding rebuild every bucket, and make
// trees of those that are crowded afterward.
pub type Outcome =
  | grew(after: Load)
  | reseeded(after: Load, helped: Bool, largest_bucket: LargestBucket)
  | treeified(times: Size)
  | shrank(after: Load)

// How many entries the largest bucket held just before a reseed, and just after it.
pub data LargestBucket { before: Size, after: Size }

pub LargestBucket is Shown {
  fn text(self) -> Text {
    "largest bucket {@before.with_commas()} before and {@after.with_commas()} after"
  }
}

// `load` is what the map measured when it chose. For trees, that's the latest time.
pub data Decision { cause: Cause, load: Load, outcome: Outcome }

pub Decision is Shown {
  fn text(self) -> Text {
    action: Text = match @outcome {
      :grew(after) => "Grew to {describe_table(after)}"
      :shrank(after) => "Shrank to {describe_table(after)}"
      :reseeded(after, true, largest) =>
        "Reseeded, which helped ({after.crowded.with_commas()} left crowded, {largest})"
      :reseeded(after, false, largest) =>
        "Reseeded, which didn't help ({after.crowded.with_commas()} left crowded, {largest})"
      :treeified(1) => "Made a tree"
      :treeified(times) => "Made a tree (the latest of {times.with_commas()})"
    }

    "At {@load}: {@cause.explanation()}. {action}."
  }
}

fn describe_table(load: Load) -> Text {
  "{load.buckets.with_commas()} buckets ({load.crowded.with_commas()} left crowded)"
}

// These never drop out of the history. The caller limits how many there are.
fn Decision.is_failed_reseed(self) -> Bool { @outcome is :reseeded(_, false, _) }

// The remedies whose lines have dropped out of the history.
pub data Totals { growths: Size = 0, shrinks: Size = 0, helpful_reseeds: Size = 0, trees: Size = 0 }

pub Totals is Shown {
  fn text(self) -> Text {
    counts = [
      @growths.with_noun("growth"),
      @shrinks.with_noun("shrink"),
      @helpful_reseeds.with_noun("helpful reseed"),
      @trees.with_noun("tree"),
    ]

    counts.join(", ")
  }
}

fn Totals.add(edit self, outcome: Outcome) {
  proved require outcome is not :reseeded(_, false, _)
  claim every kind: Kind {
    @total(kind) == (old self).total(kind) + kind.count_in(outcome)
  }

  match outcome {
    :grew(_) => @growths = add_counts(@growths, 1)
    :shrank(_) => @shrinks = add_counts(@shrinks, 1)
    :reseeded(_, true, _) => @helpful_reseeds = add_counts(@helpful_reseeds, 1)
    :reseeded(_, false, _) => never
    :treeified(times) => @trees = add_counts(@trees, times)
  }
}

pub type History { pub readonly earlier: Totals, pub readonly decisions: List<Decision> }
  claim @decisions.count(each => each.can_drop_out()) <= 64

pub fn History.new() -> History { History { earlier: Totals {}, decisions: [] } }

// Adds a line, and moves the one that it pushes past the limit into the totals.
pub fn History.record(edit self, decision: Decision) {
  claim @has_added(decision, old self) and @decisions.last() == decision
  claim every kind: Kind {
    @total(kind) == (old self).total(kind) + kind.count_in(decision.outcome)
  }

  claim every other: Cause {
    other == decision.cause or @has_nothing_new_on(other, old self)
  }

  @decisions.push(decision)
  if decision.is_failed_reseed() { return }
  at = line_past_the_limit(@decisions) else return

  // That line is the oldest that can drop out, and the other lines still count all that it didn't.
  spec all = @decisions
  prove all[..at].count(each => each.can_drop_out()) == 0
  prove all.find_where(each => each.can_drop_out()) == at
  @earlier.add(@decisions.remove(at).outcome)
  prove @decisions == all.without(at)
  prove every kind: Kind {
    @decisions.sum(each => kind.count_in(each.outcome))
      == all.sum(each => kind.count_in(each.outcome)) - kind.count_in(all[at].outcome)
  }
}

// This searches from the end, so that it doesn't visit the old failed reseeds over and over.
fn line_past_the_limit(decisions: [Decision]) -> Size? {
  claim if result is some(at) {
    at < decisions.size
      and decisions[at].can_drop_out()
      and decisions[at + 1..].count(each => each.can_drop_out()) == 64
  } else {
    decisions.count(each => each.can_drop_out()) <= 64
  }

  var newer = 0
  for at, decision in reverse decisions {
    // `newer` counts the lines so far that can drop out.
    invariant newer == decisions[at..].count(each => each.can_drop_out()) and newer <= 64

    if decision.is_failed_reseed() { continue }
    if newer == max_lines { return at }
    newer += 1
  }

  none
}

// An attacker can have a bucket made into a tree over and over. So between two rebuilds, the trees
// for one cause share a decision, or they would push the other lines out of the history.
pub fn History.record_tree(edit self, cause: Cause, load: Load) {
  claim @has_counted_tree(cause, load, old self)
  claim every kind: Kind { @total(kind) == (old self).total(kind) + Int(kind == :tree) }
  claim every other: Cause { other == cause or @has_nothing_new_on(other, old self) }

  for edit decision in reverse @decisions {
    :treeified(times) = decision.outcome else break
    if decision.cause == cause {
      decision = Decision { cause, load, outcome: :treeified(add_counts(times, 1)) }
      return
    }
  }

  @record(Decision { cause, load, outcome: :treeified(1) })
}

fn add_counts(a: Size, b: Size) -> Size { Size.of(a + b) else too_many_remedies() }

fn too_many_remedies() -> never {
  panic("one line of the report can't count more than 2^56 remedies of a kind")
}

// The claims above are written in terms of these definitions.

spec fn Decision.can_drop_out(self) -> Bool { @outcome is not :reseeded(_, false, _) }

// The line has gone at the end. If that made more than 64 besides the failed reseeds, the oldest of
// those has gone into the totals.
pub spec fn History.has_added(self, decision: Decision, before: History) -> Bool {
  opaque

  all = before.decisions + [decision]
  if all.count(each => each.can_drop_out()) <= 64 {
    return @decisions == all and @earlier == before.earlier
  }

  at = all.find_where(each => each.can_drop_out()) else return false
  @decisions == all.without(at) and every kind: Kind {
    @earlier.total(kind) == before.earlier.total(kind) + kind.count_in(all[at].outcome)
  }
}

// One more tree has been counted. It went on its cause's line if there has been one since the last
// rebuild, with no other change, and otherwise on a new line.
pub spec fn History.has_counted_tree(self, cause: Cause, load: Load, before: History) -> Bool {
  was = before.decisions
  latest = was.find_last_where(each => each.cause == cause or each.outcome is not :treeified(_))
  if latest is some(at) and was[at].outcome is :treeified(times) {
    return Size.of(times + 1) is some(more)
      and @earlier == before.earlier
      and @decisions == was.with_item_at(at, Decision { cause, load, outcome: :treeified(more) })
  }

  @has_added(Decision { cause, load, outcome: :treeified(1) }, before)
}

// Each line with this cause was there before.
pub spec fn History.has_nothing_new_on(self, cause: Cause, before: History) -> Bool {
  opaque

  every line: Decision {
    line.cause != cause
      or @decisions.count(each => each == line) <= before.decisions.count(each => each == line)
  }
}

pub spec type Kind = growth | shrink | helpful_reseed | failed_reseed | tree

// How many remedies of a kind the totals and the lines account for together.
pub spec fn History.total(self, kind: Kind) -> Int {
  opaque

  @earlier.total(kind) + @decisions.sum(each => kind.count_in(each.outcome))
}

spec fn Totals.total(self, kind: Kind) -> Int {
  match kind {
    :growth => @growths
    :shrink => @shrinks
    :helpful_reseed => @helpful_reseeds
    :failed_reseed => 0
    :tree => @trees
  }
}

pub spec fn Kind.count_in(self, outcome: Outcome) -> Int {
  match outcome {
    :grew(_) => Int(self == :growth)
    :shrank(_) => Int(self == :shrink)
    :reseeded(_, true, _) => Int(self == :helpful_reseed)
    :reseeded(_, false, _) => Int(self == :failed_reseed)
    :treeified(times) => if self == :tree { times } else { 0 }
  }
}
