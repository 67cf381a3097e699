// Keeps a cache's chunks in the order that they should be forgotten in.

import sorted { SortedMap }

// When a chunk was last supplied or used, and when it was last supplied.
pub data Stamp { used: Int, supplied: Int }

// The chunk with the lowest rank goes first. Of those that one round used, that's the one that was
// supplied first. Going straight to their offsets would let a long chunk stay for ever for the sake
// of one record, while the lower ones kept pushing each other out.
pub fn Stamp.rank(self, offset: Int) -> (Int, Int, Int) { (@used, @supplied, offset) }

// A chunk is named by its offset.
pub type Ages {
  pub readonly stamps: Map<Int, Stamp> = Map(),
  ranks: SortedMap<(Int, Int, Int), ()> = SortedMap.new(),
}
  claim @ranks.is_valid()
  claim every offset, stamp in @stamps { @ranks.has(stamp.rank(offset)) }
  claim every rank in @ranks.entries() {
    @stamps.get(rank.key.2) == Stamp { used: rank.key.0, supplied: rank.key.1 }
  }

pub fn Ages.new() -> Ages { Ages {} }

pub fn Ages.set(edit self, offset: Int, stamp: Stamp) {
  claim every other: Int {
    @stamps.get(other) == if other == offset { some(stamp) } else { (old @stamps).get(other) }
  }

  if @stamps.put(offset, stamp) is some(earlier) { _ = @ranks.remove(earlier.rank(offset)) }
  _ = @ranks.put(stamp.rank(offset), ())
}

pub fn Ages.remove(edit self, offset: Int) {
  claim every other: Int {
    @stamps.get(other) == if other == offset { none } else { (old @stamps).get(other) }
  }

  if @stamps.swap_remove(offset) is some(stamp) { _ = @ranks.remove(stamp.rank(offset)) }
}

// Returns the chunk with the lowest rank, and its stamp.
pub fn Ages.oldest(self) -> (Int, Stamp)? {
  claim if result is some((offset, stamp)) {
    @stamps.get(offset) == stamp
      and every other, its in @stamps { stamp.rank(offset) <= its.rank(other) }
  } else {
    every offset: Int { not @stamps.has(offset) }
  }

  (used, supplied, offset) = (try @ranks.first()).key
  (offset, Stamp { used, supplied })
}
