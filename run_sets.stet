// Keeps a planner's runs in sets, where a range can be looked up or changed without a pass over the
// rest. A reply doesn't split a run if the hole that it leaves is worth fetching. So a plan only
// goes through its own ranges, and the marked ones that they pass over.

part of planner

type RunSets {
  runs: RangeSet,    // The missing bytes, and the gaps between them that are worth fetching.
  holes: RangeSet,   // Those of the gaps in which something has come.
  unsent: RangeSet,  // The parts of `runs` that aren't on their way.
}

fn RunSets.of(runs: [ByteRange], targets: [ByteRange], prices: Prices) -> RunSets {
  proved require ascend(targets) and are_runs_of(runs, targets, prices)
  claim never panics except [sorted.SortedMap.count_one_more]
  claim result.are_runs_of(targets, prices)
  claim every at: Int {
    result.unsent.has(at) == result.runs.has(at)
      and (result.runs.has(at) and not result.holes.has(at)) == includes(runs, at)
  }

  joined = join(runs, prices)
  unsent = RangeSet.of(joined)
  RunSets { runs: unsent, holes: RangeSet.of(subtract(joined, runs)), unsent }
}

fn RunSets.supply(edit self, range: ByteRange, targets: [ByteRange], prices: Prices) {
  proved require ascend(targets) and @are_runs_of(targets, prices) and range.size() > 0
  claim never panics except [sorted.SortedMap.count_one_more]
  claim @are_runs_of(targets, prices)
  claim every at: Int {
    @lacks(at, targets) == ((old self).lacks(at, targets) and not (range.start <= at < range.end))
      and (not @lacks(at, targets) or @unsent.has(at) == (old @unsent).has(at))
  }

  gap = @gap_around(range, targets)
  @holes.remove(gap)
  if not (is_worth_fetching(gap.size(), prices) and @runs.surrounds(gap)) {
    @runs.remove(gap)
    @unsent.remove(gap)
    return
  }

  @holes.insert(gap)
  if @unsent.contains(gap.start - 1) and @unsent.contains(gap.end) {
    @unsent.add(gap)
  } else {
    @unsent.remove(gap)
  }
}

fn RunSets.mark_sent(edit self, range: ByteRange, targets: [ByteRange]) {
  proved require ascend(targets) and @are_nested(targets)
  claim never panics except [sorted.SortedMap.count_one_more]
  claim @are_nested(targets) and identical(self, RunSets { ..old self, unsent: @unsent })
  claim every at: Int {
    if @lacks(at, targets) {
      @unsent.has(at) == ((old @unsent).has(at) and not (range.start <= at < range.end))
    }
  }

  @unsent.remove(@gap_around(range, targets))
}

fn RunSets.release(edit self, range: ByteRange, targets: [ByteRange]) {
  proved require ascend(targets) and @are_nested(targets)
  claim never panics except [sorted.SortedMap.count_one_more]
  claim @are_nested(targets) and identical(self, RunSets { ..old self, unsent: @unsent })
  claim every at: Int {
    if @lacks(at, targets) {
      @unsent.has(at) == ((old @unsent).has(at) or range.start <= at < range.end)
    }
  }

  // A gap at either end only comes back if the byte beyond it isn't on its way.
  before = @gap_around(ByteRange { start: range.start, end: range.start }, targets)
  after = @gap_around(ByteRange { start: range.end, end: range.end }, targets)
  start = if @unsent.contains(before.start - 1) { before.start } else { before.end }
  end = if @unsent.contains(after.end) { after.end } else { after.start }
  if start >= end { return }
  @unsent.add_all(@runs.within(ByteRange { start, end }))
}

// Splits the unsent runs at their holes, as they'd be in the lists.
fn RunSets.without_holes(
  self,
  take runs: List<ByteRange>,
  targets: [ByteRange],
  prices: Prices,
) -> List<ByteRange> {
  proved require @are_runs_of(targets, prices) and @unsent.is_listed_by(runs)
  claim never panics
  claim are_runs_of(result, targets, prices)
  claim every at: Int {
    includes(result, at) == (@unsent.has(at) and not @holes.has(at))
  }

  prove every run in runs { includes(runs, run.start) and includes(runs, run.end - 1) }
  parts = @holes.cut_out_of(runs)
  prove every part in parts {
    includes(parts, part.start) and includes(parts, part.end - 1)
  }

  parts
}

// Widens a range, and extends it over any hole that it then touches.
fn RunSets.gap_around(self, range: ByteRange, targets: [ByteRange]) -> ByteRange {
  proved require ascend(targets) and @are_nested(targets)
  claim never panics
  claim lies_between(result, targets) and result.start <= range.start and range.end <= result.end
  claim not @holes.has(result.start - 1) and not @holes.has(result.end)
  claim every at: Int {
    if @is_outside_gaps(at, targets) {
      (result.start <= at < result.end) == (range.start <= at < range.end)
    }
  }

  @holes.extend(widen(range, targets))
}
