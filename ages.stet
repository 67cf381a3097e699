// Keeps a cache's chunks in the order that they should be forgotten in.

import sorted { SortedMap }

// When a chunk was last supplied or used, and when it was last supplied.
pub data Stamp { used: Int, supplied: Int }

// The chunk with the lowest rank goes first. Of those that one round used, that's the one that was
// supplied first. Going straight to their offsets would let a long chunk stay for ever for the sake
// of one record, while the lower ones kept pushing each other out.
pub fn Stamp.rank(self, offset: Int) -> (Int, Int, Int) { (@used, @supplied, offset) }

// A chunk is named by its offset.
pub type Ages {
  pub readonly stamps: Map<Int, Stamp> = Map(),
  ranks: SortedMap<(Int, Int, Int), ()> = SortedMap.new(),
}
  claim @ranks.is_valid()
  claim every offset, stamp in @stamps { @ranks.has(stamp.rank(offset)) }
  claim every rank in @ranks.entries() {
    @stamps.get(rank.key.2) == Stamp { used: rank.key.0, supplied: rank.key.1 }
  }

pub fn Ages.new() -> Ages { Ages {} }

pub fn Ages.set(edit self, offset: Int, stamp: Stamp) {
  claim every other: Int {
    @stamps.get(other) == if other == offset { some(stamp) } else { (old @stamps).get(other) }
  }

  if @stamps.put(offset, stamp) is some(earlier) { _ = @ranks.remove(earlier.rank(offset)) }
  _ = @ranks.put(stamp.rank(offset), ())
}

pub fn Ages.remove(edit self, offset: Int) {
  claim every other: Int {
    @stamps.get(other) == if other == offset { none } else { (old @stamps).get(other) }
  }

  if @stamps.swap_remove(offset) is some(stamp) { _ = @ranks.remove(stamp.rank(offset)) }
}

// Returns the chunk with the lowest rank, and its stamp.
pub fn Ages.oldest(self) -> (Int, Stamp)? {
  claim if result is some((offset, stamp)) {
    @stamps.get(offset) == stamp
      and every other, its in @stamps { stamp.rank(offset) <= its.rank(other) }
  } else {
    every offset: Int { not @stamps.has(offset) }
  }

  (used, supplied, offset) = (try @ranks.first()).key
  (offset, Stamp { used, supplied })
}

// Makes the times in the stamps small, and returns one that's later than them all.
pub fn Ages.renumber(edit self) -> Int {
  proved require every _, stamp in @stamps { stamp.supplied <= stamp.used }
  claim never panics except [sorted.SortedMap.count_one_more]
  claim @has_order_of(old self)
  claim every _, stamp in @stamps { stamp.supplied <= stamp.used < result }

  before = copy @stamps
  var times = List<Int>()
  for _, stamp in before {
    invariant every other, its in before {
      _rest.has(other) or (times.has(its.used) and times.has(its.supplied))
    }

    times.push(stamp.used)
    times.push(stamp.supplied)
  }

  times.sort()
  prove every _, stamp in before { times.has(stamp.used) and times.has(stamp.supplied) }
  for offset, stamp in before {
    invariant every other: Int {
      @stamps.get(other)
        == if before.get(other) is some(was) and not _rest.has(other) {
          some(was.placed_in(times))
        } else {
          before.get(other)
        }
    }

    @set(offset, stamp.placed_in(times))
  }

  prove every _, a in before {
    every _, b in before {
      (place(a.used, times) < place(b.used, times)) == (a.used < b.used)
        and (place(a.supplied, times) < place(b.supplied, times)) == (a.supplied < b.supplied)
    }
  } by {
    places_keep_order(a.used, b.used, times)
    places_keep_order(a.supplied, b.supplied, times)
  }

  times.size + 1
}

fn Stamp.placed_in(self, times: [Int]) -> Stamp {
  Stamp { used: place(@used, times), supplied: place(@supplied, times) }
}

// Returns how many of some ascending times are before one.
fn place(time: Int, times: [Int]) -> Int { times.partition_point(other => other < time) }

proof fn places_keep_order(a: Int, b: Int, times: [Int]) {
  require times.is_sorted(), times.has(a), times.has(b)
  claim (place(a, times) < place(b, times)) == (a < b)
}

// Whether it has the same chunks as `before`, and every two of their times compare as they did.
pub spec fn Ages.has_order_of(self, before: Ages) -> Bool {
  (every offset: Int { @stamps.has(offset) == before.stamps.has(offset) })
    and every a, was_a in before.stamps {
      every b, was_b in before.stamps {
        @stamps.get(a) is some(is_a)
          and @stamps.get(b) is some(is_b)
          and (is_a.used < is_b.used) == (was_a.used < was_b.used)
          and (is_a.supplied < is_b.supplied) == (was_a.supplied < was_b.supplied)
      }
    }
}
