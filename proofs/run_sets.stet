// Why the sets' runs only pass over gaps that are worth fetching.

part of planner

// Whether a byte is in a target, and isn't in a hole.
spec fn RunSets.is_outside_gaps(self, at: Int, targets: [ByteRange]) -> Bool {
  includes(targets, at) and not @holes.has(at)
}

// Lists those bytes that are before `end`, each as a range of its own.
spec fn RunSets.outside_gaps(self, end: Size, targets: [ByteRange]) -> [ByteRange] {
  claim ascend(result) and every range in result { range.end <= end }
  claim every at: Int {
    includes(result, at) == (at < end and @is_outside_gaps(at, targets))
  }

  decreases end

  if end == 0 { return [] }
  earlier = @outside_gaps(end - 1, targets)
  if @is_outside_gaps(end - 1, targets) {
    earlier + [ByteRange { start: end - 1, end }]
  } else {
    earlier
  }
}

spec fn RunSets.lacks(self, at: Int, targets: [ByteRange]) -> Bool {
  @is_outside_gaps(at, targets) and @runs.has(at)
}

// Whether each run starts and ends on a byte that's lacked, and has only gaps worth fetching.
spec fn RunSets.are_runs_of(self, targets: [ByteRange], prices: Prices) -> Bool {
  @are_nested(targets)
    and (every at: Int {
      if @runs.has(at) and not includes(targets, at) and not @holes.has(at) {
        is_cheap_to_pass(at, targets, prices)
      }
    })
    and every at: Int {
      if @holes.has(at) {
        any hole: ByteRange {
          @holes.has_whole(hole) and is_in_cheap_gap(at, hole.start, hole.end, prices)
        }
      }
    }
}

// Whether the other sets lie in `runs`, and each hole has a target byte on each side.
spec fn RunSets.are_nested(self, targets: [ByteRange]) -> Bool {
  @ends_outside_gaps(@runs, targets)
    and @ends_outside_gaps(@unsent, targets)
    and (every at: Int {
      if @unsent.has(at) or @holes.has(at) { @runs.has(at) }
    })
    and every at: Int {
      if @holes.has(at) {
        (@holes.has(at - 1) or includes(targets, at - 1))
          and (@holes.has(at + 1) or includes(targets, at + 1))
      }
    }
}

spec fn RunSets.ends_outside_gaps(self, runs: RangeSet, targets: [ByteRange]) -> Bool {
  every at: Int {
    if runs.has(at) and not @is_outside_gaps(at, targets) { runs.has(at - 1) and runs.has(at + 1) }
  }
}

// If the holes are taken out of the target bytes, they're gaps like any others.
proof fn holes_are_gaps(
  sets: RunSets,
  runs: [ByteRange],
  outside_gaps: [ByteRange],
  targets: [ByteRange],
  prices: Prices,
) {
  require ascend(targets), ascend(outside_gaps), sets.are_runs_of(targets, prices)
  require sets.unsent.is_listed_by(runs)
  require every at: Int {
    includes(outside_gaps, at) == sets.is_outside_gaps(at, targets)
  }

  claim are_runs_of(runs, outside_gaps, prices)

  prove every at: Int {
    every hole: ByteRange {
      if sets.holes.has_whole(hole) and is_in_cheap_gap(at, hole.start, hole.end, prices) {
        is_cheap_to_pass(at, outside_gaps, prices)
      }
    }
  } by {
    inner_gap_is_cheap(at, hole, outside_gaps, prices)
  }

  prove every at: Int {
    if is_cheap_to_pass(at, targets, prices) and not sets.holes.has(at) {
      is_cheap_to_pass(at, outside_gaps, prices)
    }
  } by {
    gap = cheap_gap_at(at, targets, prices)
    prove not sets.holes.has(gap.start - 1) and not sets.holes.has(gap.end)
  }
}
