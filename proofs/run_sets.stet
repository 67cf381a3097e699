// Why the sets' runs only pass over gaps that are worth fetching.

part of planner

// Whether a byte is needed, and isn't in a hole.
spec fn RunSets.is_kept(self, at: Int, needed: [ByteRange]) -> Bool {
  includes(needed, at) and not @holes.has(at)
}

// Lists those bytes that are before `end`, each as a range of its own.
spec fn RunSets.kept_before(self, end: Size, needed: [ByteRange]) -> [ByteRange] {
  claim ascend(result) and every range in result { range.end <= end }
  claim every at: Int { includes(result, at) == (at < end and @is_kept(at, needed)) }
  decreases end

  if end == 0 { return [] }
  earlier = @kept_before(end - 1, needed)
  if @is_kept(end - 1, needed) { earlier + [ByteRange { start: end - 1, end }] } else { earlier }
}

spec fn RunSets.lacks(self, at: Int, needed: [ByteRange]) -> Bool {
  @is_kept(at, needed) and @missing.has(at)
}

// Whether each run starts and ends on a byte that's lacked, and has only gaps worth fetching.
spec fn RunSets.are_runs_of(self, needed: [ByteRange], prices: Prices) -> Bool {
  @are_nested(needed)
    and (every at: Int {
      if @missing.has(at) and not includes(needed, at) and not @holes.has(at) {
        is_cheap_to_pass(at, needed, prices)
      }
    })
    and every at: Int {
      if @holes.has(at) {
        any hole: ByteRange {
          @holes.has_whole(hole) and is_in_cheap_gap(at, hole.start, hole.end, prices)
        }
      }
    }
}

// Whether the other sets lie in `missing`, and each hole has a needed byte on each side.
spec fn RunSets.are_nested(self, needed: [ByteRange]) -> Bool {
  @has_kept_ends(@missing, needed)
    and @has_kept_ends(@unsent, needed)
    and (every at: Int {
      if @unsent.has(at) or @holes.has(at) { @missing.has(at) }
    })
    and every at: Int {
      if @holes.has(at) {
        (@holes.has(at - 1) or includes(needed, at - 1))
          and (@holes.has(at + 1) or includes(needed, at + 1))
      }
    }
}

spec fn RunSets.has_kept_ends(self, runs: RangeSet, needed: [ByteRange]) -> Bool {
  every at: Int {
    if runs.has(at) and not @is_kept(at, needed) { runs.has(at - 1) and runs.has(at + 1) }
  }
}

// If the holes are taken out of the needed bytes, they're gaps like any others.
proof fn unsent_has_runs_of_kept(
  sets: RunSets,
  runs: [ByteRange],
  kept: [ByteRange],
  needed: [ByteRange],
  prices: Prices,
) {
  require ascend(needed), ascend(kept), sets.are_runs_of(needed, prices)
  require sets.unsent.is_listed_by(runs)
  require every at: Int { includes(kept, at) == sets.is_kept(at, needed) }
  claim are_runs_of(runs, kept, prices)

  prove every at: Int {
    every hole: ByteRange {
      if sets.holes.has_whole(hole) and is_in_cheap_gap(at, hole.start, hole.end, prices) {
        is_cheap_to_pass(at, kept, prices)
      }
    }
  } by {
    inner_gap_is_cheap(at, hole, kept, prices)
  }

  prove every at: Int {
    if is_cheap_to_pass(at, needed, prices) and not sets.holes.has(at) {
      is_cheap_to_pass(at, kept, prices)
    }
  } by {
    gap = cheap_gap_at(at, needed, prices)
    prove not sets.holes.has(gap.start - 1) and not sets.holes.has(gap.end)
  }
}
