// Why a round's counts are right, and its pieces have the bytes that were supplied.

part of round

spec fn are_in_order(slots: [Slot]) -> Bool {
  (every slot in slots { slot.piece.entry.range.start < slot.piece.entry.range.end })
    and every i in 0..slots.size {
      every j in 0..i {
        slots[j].piece.entry.range.end <= slots[i].piece.entry.range.start
      }
    }
}

spec fn awaiting(slots: [Slot], piece: Piece) -> Int {
  slots.count(slot => slot.bytes_left > 0 and slot.piece == piece)
}

// Whether the slot's count is right, and it shares no chunk with another slot.
spec fn Slot.agrees_with(self, parts: SparseBytes) -> Bool {
  range = @piece.entry.range
  (@bytes_left == 0 or @bytes_left == parts.lacking(range.start, range.end))
    and parts.is_cut_at(range.start)
    and parts.is_cut_at(range.end)
}

spec fn Slot.lacks(self, at: Int, parts: SparseBytes) -> Bool {
  @bytes_left > 0
    and @piece.entry.range.start <= at < @piece.entry.range.end
    and not parts.holds(at)
}

spec fn differ_only_in(range: ByteRange, now: SparseBytes, before: SparseBytes) -> Bool {
  (every at: Int {
    range.start <= at < range.end or now.holds(at) == before.holds(at)
  })
    and every at: Int {
      if before.is_cut_at(at) and not (range.start < at < range.end) { now.is_cut_at(at) }
    }
}

// Whether each byte that's held now was held before, or is in the reply, with the same value.
spec fn keeps_only(now: SparseBytes, before: SparseBytes, reply: Span) -> Bool {
  every at: Int {
    every byte: u8 {
      if now.has_byte(at, byte) { before.has_byte(at, byte) or reply.has_byte(at, byte) }
    }
  }
}

// The same, of the bytes that are given for a range.
spec fn is_made_of(range: ByteRange, bytes: [u8], before: SparseBytes, reply: Span) -> Bool {
  bytes.size == range.end - range.start and every i, byte in bytes {
    before.has_byte(range.start + i, byte) or reply.has_byte(range.start + i, byte)
  }
}

spec fn Arrival.is_made_of(self, before: SparseBytes, reply: Span) -> Bool {
  is_made_of(@piece.entry.range, @bytes, before, reply)
}

// The next two say the same of what's taken from a cache.
spec fn copies_only(now: SparseBytes, before: SparseBytes, cache: SparseBytes) -> Bool {
  every at: Int {
    every byte: u8 {
      if now.has_byte(at, byte) { before.has_byte(at, byte) or cache.has_byte(at, byte) }
    }
  }
}

spec fn Arrival.is_copied_from(self, before: SparseBytes, cache: SparseBytes) -> Bool {
  range = @piece.entry.range
  @bytes.size == range.end - range.start and every i, byte in @bytes {
    before.has_byte(range.start + i, byte) or cache.has_byte(range.start + i, byte)
  }
}

proof fn lacking_is_same(a: SparseBytes, b: SparseBytes, start: Size, end: Size) {
  require every at in start..end { a.holds(at) == b.holds(at) }
  claim a.lacking(start, end) == b.lacking(start, end)
  decreases end

  if start < end { lacking_is_same(a, b, start, end - 1) }
}

proof fn adding_lacks_fewer(
  before: SparseBytes,
  now: SparseBytes,
  range: ByteRange,
  added: ByteRange,
) {
  require range.start <= added.start, added.end <= range.end
  require every at: Int {
    now.holds(at) == (before.holds(at) or added.start <= at < added.end)
  }

  claim now.lacking(range.start, range.end)
    == before.lacking(range.start, range.end) - before.lacking(added.start, added.end)

  // Cut the range in three, both before and now. The middle lacks nothing now, and the two ends are
  // as they were.
  sparse.lacking_splits(before, range.start, added.start, range.end)
  sparse.lacking_splits(before, added.start, added.end, range.end)
  sparse.lacking_splits(now, range.start, added.start, range.end)
  sparse.lacking_splits(now, added.start, added.end, range.end)  // The second cut.
  lacking_is_same(before, now, range.start, added.start)         // The part before.
  lacking_is_same(before, now, added.end, range.end)             // The part after.
  sparse.lacking_counts(now, added.start, added.end)
}
