// Keeps track of which target bytes are missing, and which of those are on their way, as a few long
// runs. A run starts and ends on a missing byte, and only has gaps that are worth fetching. So a
// caller who plans again after each reply doesn't pay each time for every target.
//
// The runs start in lists, which are quicker to change. They move to sets, which are quicker to
// plan from, at the first mark or once plans have wasted enough time on the lists. That makes no
// difference to any plan, and only this file chooses between the two.

part of planner

type Runs = lists(RunLists) | sets(RunSets)

fn Runs.of(targets: [ByteRange], prices: Prices) -> Runs {
  proved require ascend(targets)

  :lists(RunLists.of(targets, prices))
}

fn Runs.supply(edit self, range: ByteRange, targets: [ByteRange], prices: Prices) {
  proved require @are_runs_of(targets, prices) and range.size() > 0

  match edit self {
    :lists(lists) => lists.supply(range, targets, prices)
    :sets(sets) => sets.supply(range, targets, prices)
  }
}

fn Runs.mark_sent(edit self, range: ByteRange, targets: [ByteRange], prices: Prices) {
  proved require @are_runs_of(targets, prices)

  if self is :lists(_) { @change_to_sets(targets, prices) }
  if edit self is :sets(sets) { sets.mark_sent(range, targets) }
}

fn Runs.release(edit self, range: ByteRange, targets: [ByteRange], prices: Prices) {
  proved require @are_runs_of(targets, prices)

  if edit self is :sets(sets) { sets.release(range, targets) }
}

// Returns runs of the missing bytes that aren't on their way. They may have holes, which are gaps
// in which some target bytes have come.
fn Runs.unsent(self, targets: [ByteRange], prices: Prices) -> List<ByteRange> {
  proved require @are_runs_of(targets, prices)
  claim @has_unsent_runs(result, targets, prices)

  match self {
    :lists(lists) => lists.runs_left(targets, prices)
    :sets(sets) => sets.unsent.ranges()
  }
}

// Splits the unsent runs at their holes, so that all the target bytes in them are unsent.
fn Runs.without_holes(
  self,
  take unsent: List<ByteRange>,
  targets: [ByteRange],
  prices: Prices,
) -> List<ByteRange> {
  proved require @are_runs_of(targets, prices) and @has_unsent_runs(unsent, targets, prices)
  claim are_runs_of(result, targets, prices)
  claim every at: Int {
    (includes(result, at) and includes(targets, at)) == (@lacks(at, targets) and not @is_marked(at))
  }

  match self {
    :lists(_) => unsent
    :sets(sets) => sets.without_holes(unsent, targets, prices)
  }
}

// Notes that joining the unsent runs gave a plan of `range_count` ranges.
fn Runs.note_plan(edit self, range_count: Size, targets: [ByteRange], prices: Prices) {
  proved require @are_runs_of(targets, prices)
  claim @are_runs_of(targets, prices) and @has_the_bytes_of(old self, targets)

  if edit self is :lists(lists) and not lists.pay_for_plan(range_count) {
    @change_to_sets(targets, prices)
  }
}

fn Runs.change_to_sets(edit self, targets: [ByteRange], prices: Prices) {
  proved require @are_runs_of(targets, prices)
  claim never panics except [sorted.SortedMap.count_one_more]
  claim @are_runs_of(targets, prices) and @has_the_bytes_of(old self, targets) and self is :sets(_)

  if self is :lists(lists) {
    self = :sets(RunSets.of(lists.runs_left(targets, prices), targets, prices))
  }
}

spec fn Runs.are_runs_of(self, targets: [ByteRange], prices: Prices) -> Bool {
  ascend(targets) and match self {
    :lists(lists) => lists.are_runs_of(targets, prices)
    :sets(sets) => sets.are_runs_of(targets, prices)
  }
}

spec fn Runs.lacks(self, at: Int, targets: [ByteRange]) -> Bool {
  match self {
    :lists(lists) => includes(targets, at) and lists.has_left(at)
    :sets(sets) => sets.lacks(at, targets)
  }
}

// Whether a byte that it lacks is on its way.
spec fn Runs.is_marked(self, at: Int) -> Bool { self is :sets(sets) and not sets.unsent.has(at) }

// Whether it lacks the same bytes as `other`, and the same ones are on their way.
spec fn Runs.has_the_bytes_of(self, other: Runs, targets: [ByteRange]) -> Bool {
  every at: Int {
    @lacks(at, targets) == other.lacks(at, targets)
      and (not @lacks(at, targets) or @is_marked(at) == other.is_marked(at))
  }
}

spec fn Runs.has_unsent_runs(
  self,
  unsent: [ByteRange],
  targets: [ByteRange],
  prices: Prices,
) -> Bool {
  match self {
    :lists(lists) => are_runs_of(unsent, targets, prices)
      and every at: Int { includes(unsent, at) == lists.has_left(at) }
    :sets(sets) => sets.unsent.is_listed_by(unsent)
  }
}
