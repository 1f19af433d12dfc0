// The record of each remedy that a map has applied, and why.

import ./policy { Cause, Load }

// A remedy, and what came of it. Growing, shrinking and reseeding rebuild every bucket, and make
// trees of those that are crowded afterward.
pub type Outcome =
  | grew(after: Load)
  | reseeded(after: Load, helped: Bool, largest_bucket: LargestBucket)
  | treeified(times: Size)
  | shrank(after: Load)

// How many entries the largest bucket held just before a reseed, and just after it.
pub data LargestBucket { before: Size, after: Size }

pub LargestBucket is Shown {
  fn text(self) -> Text {
    "largest bucket {@before.with_commas()} before and {@after.with_commas()} after"
  }
}

// `load` is what the map measured when it chose. For trees, that's the latest time.
pub data Decision { cause: Cause, load: Load, outcome: Outcome }

pub Decision is Shown {
  fn text(self) -> Text {
    action: Text = match @outcome {
      :grew(after) => "Grew to {describe_table(after)}"
      :shrank(after) => "Shrank to {describe_table(after)}"
      :reseeded(after, true, largest) =>
        "Reseeded, which helped ({after.crowded.with_commas()} left crowded, {largest})"
      :reseeded(after, false, largest) =>
        "Reseeded, which didn't help ({after.crowded.with_commas()} left crowded, {largest})"
      :treeified(1) => "Made a tree"
      :treeified(times) => "Made a tree (the latest of {times.with_commas()})"
    }

    "At {@load}: {@cause.explanation()}. {action}."
  }
}

fn describe_table(load: Load) -> Text {
  "{load.buckets.with_commas()} buckets ({load.crowded.with_commas()} left crowded)"
}

pub type History { pub readonly decisions: List<Decision> }

pub fn History.new() -> History { History { decisions: [] } }

pub fn History.record(edit self, decision: Decision) { @decisions.push(decision) }

// An attacker can have a bucket made into a tree over and over. So between two rebuilds, the trees
// for one cause share a decision, or the history could be made to fill memory.
pub fn History.record_tree(edit self, cause: Cause, load: Load) {
  claim @has_counted_tree(cause, load, old self)
  claim every at, decision in @decisions {
    decision.cause == cause or (old @decisions).get(at) == decision
  }

  for edit decision in reverse @decisions {
    :treeified(times) = decision.outcome else break
    if decision.cause == cause {
      more = Size.of(times + 1) else too_many_trees()
      decision = Decision { cause, load, outcome: :treeified(more) }
      return
    }
  }

  @record(Decision { cause, load, outcome: :treeified(1) })
}

fn too_many_trees() -> never {
  panic("one line of the report can't count more than 2^56 trees")
}

// One more tree has been counted, and nothing else has changed. It went on its cause's line if
// there has been one since the last rebuild, and otherwise on a new line.
pub spec fn History.has_counted_tree(self, cause: Cause, load: Load, before: History) -> Bool {
  was = before.decisions
  latest = was.find_last_where(each => each.cause == cause or each.outcome is not :treeified(_))
  if latest is some(at) and was[at].outcome is :treeified(times) {
    return Size.of(times + 1) is some(more)
      and @decisions == was.with_item_at(at, Decision { cause, load, outcome: :treeified(more) })
  }

  @decisions == was + [Decision { cause, load, outcome: :treeified(1) }]
}
