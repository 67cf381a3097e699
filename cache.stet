// Holds what a reader was given, and makes room by forgetting what has gone longest without being
// supplied or used. It tracks that for each chunk, which is up to 64 KiB from one reply.

import sorted
import ./ages { Ages, Stamp }
import ./byte_range { ByteRange }
import ./sparse { Span, SparseBytes, chunk_overhead }

pub type Cache {
  pub readonly bytes: SparseBytes = SparseBytes.new(),
  ages: Ages = Ages.new(),
  now: Int = 0,  // Moves on with each reply and each round.
}
  claim every offset: Int { @ages.stamps.has(offset) == @bytes.has_chunk_at(offset) }

pub fn Cache.new() -> Cache { Cache {} }

// Makes what's supplied or used from here on newer than all that came before.
pub fn Cache.tick(edit self) { @now = @now.checked_add(1) else clock_has_run_out() }

pub fn clock_has_run_out() -> never { panic("a reader has had 2^63 replies and rounds") }

// Keeps the span's bytes too, and then forgets the oldest until the rest take no more than `limit`
// bytes of memory.
pub fn Cache.add_with_limit(edit self, span: Span, limit: Size) {
  claim every at: Int {
    if @bytes.holds(at) { (old @bytes).holds(at) or span.includes(at) }
  }

  claim every at: Int {
    every byte: u8 {
      if @bytes.has_byte(at, byte) { (old @bytes).has_byte(at, byte) or span.has_byte(at, byte) }
    }
  }

  claim @bytes.footprint <= limit

  // It only forgets a byte if it has no room left for one.
  claim every at: Int {
    if ((old @bytes).holds(at) or span.includes(at)) and not @bytes.holds(at) {
      @bytes.is_full(limit)
    }
  }

  claim never panics except [sorted.SortedMap.count_one_more, clock_has_run_out]
  claim terminates

  // The start of a very long span would only be copied to be forgotten.
  last = span.bytes.last_items(limit)
  kept = Span { offset: span.range().end - last.size, bytes: last }
  @tick()
  @add(kept)
  spec added = self
  @shrink_to(limit)

  // If the span was cut, then the cache can't even hold the rest of it.
  prove if 0 < limit < span.bytes.size { added.bytes.footprint > limit } by {
    sparse.takes_more_room(added.bytes, kept.offset, kept.offset + limit)
  }
}

// Notes that a round needs a range, and returns whether any of it is held.
pub fn Cache.use(edit self, range: ByteRange) -> Bool {
  claim never panics except [sorted.SortedMap.count_one_more]
  claim identical(@bytes, old @bytes)
  claim if not result {
    every at in range.start..range.end { not @bytes.holds(at) }
  }

  offsets = @bytes.chunk_offsets(range)
  for offset in offsets {
    stamp = @ages.stamps.get(offset) else never
    if stamp.used < @now { @ages.set(offset, Stamp { ..stamp, used: @now }) }
  }

  not offsets.is_empty()
}

// Forgets the bytes in `range`, and any others that are in the same chunks.
pub fn Cache.discard(edit self, range: ByteRange) {
  claim never panics
  claim @bytes.is_part_of(old @bytes)
  claim every at in range.start..range.end { not @bytes.holds(at) }

  offsets = @bytes.chunk_offsets(range)
  for i, offset in offsets {
    invariant every other: Int {
      @ages.stamps.get(other)
        == if is_among(other, offsets[..i]) { none } else { (old @ages).stamps.get(other) }
    }

    @ages.remove(offset)
  }

  @bytes.discard(range)
}

fn Cache.add(edit self, span: Span) {
  claim every at: Int {
    @bytes.holds(at) == ((old @bytes).holds(at) or span.includes(at))
  }

  claim @bytes.is_made_of(old @bytes, span)

  @bytes.add(span)
  offsets = @bytes.chunk_offsets(span.range())
  for i, offset in offsets {
    invariant every other: Int {
      @ages.stamps.get(other)
        == if is_among(other, offsets[..i]) {
          some(Stamp { used: @now, supplied: @now })
        } else {
          (old @ages).stamps.get(other)
        }
    }

    @ages.set(offset, Stamp { used: @now, supplied: @now })
  }
}

fn Cache.shrink_to(edit self, limit: Size) {
  claim @bytes.has_values_of(old @bytes)
  claim @bytes.footprint <= limit
  claim if (old @bytes).footprint > limit {
    @bytes.is_full(limit)
  } else {
    identical(self, old self)
  }

  while @bytes.footprint > limit {
    invariant @bytes.has_values_of(old @bytes)
    invariant identical(self, old self)
      or ((old @bytes).footprint > limit and @bytes.is_full(limit))
    decreases @bytes.footprint

    @trim_oldest(@bytes.footprint - limit)
  }
}

// Forgets the first `count` bytes of the oldest chunk, or all of it if it has no more.
fn Cache.trim_oldest(edit self, count: Int) {
  proved require 0 < count <= @bytes.footprint
  claim @bytes.has_values_of(old @bytes)
  claim (old @bytes).footprint - count - chunk_overhead <= @bytes.footprint < (old @bytes).footprint

  proof sparse.some_chunk_takes_room(@bytes)
  (offset, stamp) = @ages.oldest() else never
  @ages.remove(offset)
  if @bytes.trim_chunk(offset, count) { @ages.set(offset + count, stamp) }
}

spec fn is_among(offset: Int, offsets: [Size]) -> Bool {
  any each in offsets { each == offset }
}
