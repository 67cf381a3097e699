// Holds what a reader was given, and makes room by forgetting what has gone longest without being
// supplied or used. It tracks that for each chunk, which is up to 64 KiB from one reply.

import sorted
import ./ages { Ages, Stamp }
import ./byte_range { ByteRange }
import ./sparse { Span, SparseBytes, chunk_overhead, max_chunk_size }

pub type Cache {
  pub readonly bytes: SparseBytes = SparseBytes.new(),
  ages: Ages = Ages.new(),
  now: Int = 0,  // Moves on with each reply and each round.
}
  claim every offset: Int { @ages.stamps.has(offset) == @bytes.has_chunk_at(offset) }
  claim every _, stamp in @ages.stamps { stamp.supplied <= stamp.used <= @now }

// The most that a cache's footprint may be.
pub type Limit = Int where it >= 0

pub fn Cache.new() -> Cache { Cache {} }

// Returns the limit for a cache of about `cache_bytes`. The overhead is set for small chunks, whose
// memory is mostly that. This gives back all but 64 bytes of it for each whole chunk that fits, so
// that long replies don't pay for them.
pub fn limit_for(cache_bytes: Size) -> Limit {
  claim cache_bytes <= result <= cache_bytes + cache_bytes / 300

  cache_bytes + cache_bytes / max_chunk_size * (chunk_overhead - 64)
}

// Makes what's supplied or used from here on newer than all that came before.
pub fn Cache.tick(edit self) {
  claim never panics except [sorted.SortedMap.count_one_more]
  claim @has_ticked() and identical(@bytes, old @bytes) and @ages.has_order_of(old @ages)

  // Only the order of the stamps matters, so a clock that has run out can start again.
  @now = @now.checked_add(1) else @ages.renumber()
}

// Keeps the span's bytes too, and then forgets the oldest until the rest take no more than `limit`
// bytes of memory.
pub fn Cache.add_with_limit(edit self, span: Span, limit: Limit) {
  proved require @has_ticked()
  claim every at: Int {
    if @bytes.holds(at) { (old @bytes).holds(at) or span.includes(at) }
  }

  claim every at: Int {
    every byte: u8 {
      if @bytes.has_byte(at, byte) { (old @bytes).has_byte(at, byte) or span.has_byte(at, byte) }
    }
  }

  claim @bytes.footprint <= limit

  // It only forgets a byte if it has no room left for one.
  claim every at: Int {
    if ((old @bytes).holds(at) or span.includes(at)) and not @bytes.holds(at) {
      @bytes.is_full(limit)
    }
  }

  // Every byte that it keeps is newer than one that it forgets, or as old and higher.
  claim every at: Int {
    every stamp: Stamp {
      if (old self).has_stamp(at, stamp) and not @bytes.holds(at) { @is_newer_than(stamp, at) }
    }
  }

  claim every at: Int {
    if span.includes(at) and not @bytes.holds(at) { @is_newer_than(@fresh(), at) }
  }

  // The span's bytes are now the newest, even those that were held. Distant ones are as they were.
  claim @now == old @now
  claim every at: Int {
    every stamp: Stamp {
      if @has_stamp(at, stamp) {
        if span.includes(at) {
          stamp == @fresh()
        } else {
          is_near(at, span.range()) or (old self).has_stamp(at, stamp)
        }
      }
    }
  }

  claim never panics except [sorted.SortedMap.count_one_more]
  claim terminates

  // The start of a very long span would only be copied to be forgotten.
  last = span.bytes.last_items(limit)
  kept = Span { offset: span.range().end - last.size, bytes: last }
  @add(kept)
  spec added = self
  @shrink_to(limit)

  // If the span was cut, then the cache can't even hold the rest of it.
  prove if 0 < limit < span.bytes.size { added.bytes.footprint > limit } by {
    sparse.takes_more_room(added.bytes, kept.offset, kept.offset + limit)
  }

  prove if 0 < limit < span.bytes.size { @is_newer_than(@fresh(), kept.offset) } by {
    if every at in kept.offset..kept.offset + limit { @bytes.holds(at) } {
      sparse.takes_more_room(@bytes, kept.offset, kept.offset + limit)
    }
  }
}

// Notes that a round needs a range, and returns whether any of it is held.
pub fn Cache.use(edit self, range: ByteRange) -> Bool {
  claim never panics except [sorted.SortedMap.count_one_more]
  claim identical(@bytes, old @bytes)
  claim if not result {
    every at in range.start..range.end { not @bytes.holds(at) }
  }

  // The range's held bytes count as used now. Distant ones are as they were.
  claim every at: Int {
    every stamp: Stamp {
      if (old self).has_stamp(at, stamp) {
        if range.start <= at < range.end {
          @has_stamp(at, Stamp { ..stamp, used: @now })
        } else {
          is_near(at, range) or @has_stamp(at, stamp)
        }
      }
    }
  }

  offsets = @bytes.chunk_offsets(range)
  for i, offset in offsets {
    invariant every other: Int {
      @ages.stamps.get(other)
        == if is_among(other, offsets[..i]) and (old @ages).stamps.get(other) is some(earlier) {
          some(Stamp { ..earlier, used: @now })
        } else {
          (old @ages).stamps.get(other)
        }
    }

    stamp = @ages.stamps.get(offset) else never
    if stamp.used < @now { @ages.set(offset, Stamp { ..stamp, used: @now }) }
  }

  not offsets.is_empty()
}

// Forgets the bytes in `range`, and any others that are in the same chunks.
pub fn Cache.discard(edit self, range: ByteRange) {
  claim never panics
  claim @bytes.is_part_of(old @bytes)
  claim every at in range.start..range.end { not @bytes.holds(at) }

  offsets = @bytes.chunk_offsets(range)
  for i, offset in offsets {
    invariant every other: Int {
      @ages.stamps.get(other)
        == if is_among(other, offsets[..i]) { none } else { (old @ages).stamps.get(other) }
    }

    @ages.remove(offset)
  }

  @bytes.discard(range)
}

fn Cache.add(edit self, span: Span) {
  claim every at: Int {
    @bytes.holds(at) == ((old @bytes).holds(at) or span.includes(at))
  }

  claim @bytes.is_made_of(old @bytes, span)
  claim @now == old @now
  claim every at: Int {
    if span.includes(at) { @has_stamp(at, @fresh()) }
  }

  claim every at: Int {
    every stamp: Stamp {
      if (old self).has_stamp(at, stamp) { @has_stamp(at, stamp) or @has_stamp(at, @fresh()) }
    }
  }

  claim every at: Int {
    every stamp: Stamp {
      if @has_stamp(at, stamp) {
        if span.includes(at) {
          stamp == @fresh()
        } else {
          is_near(at, span.range()) or (old self).has_stamp(at, stamp)
        }
      }
    }
  }

  @bytes.add(span)
  offsets = @bytes.chunk_offsets(span.range())
  for i, offset in offsets {
    invariant every other: Int {
      @ages.stamps.get(other)
        == if is_among(other, offsets[..i]) {
          some(Stamp { used: @now, supplied: @now })
        } else {
          (old @ages).stamps.get(other)
        }
    }

    @ages.set(offset, Stamp { used: @now, supplied: @now })
  }
}

fn Cache.shrink_to(edit self, limit: Limit) {
  claim @bytes.has_values_of(old @bytes) and @is_newest_of(old self)
  claim @bytes.footprint <= limit
  claim if (old @bytes).footprint > limit {
    @bytes.is_full(limit)
  } else {
    identical(self, old self)
  }

  while @bytes.footprint > limit {
    invariant @bytes.has_values_of(old @bytes) and @is_newest_of(old self)
    invariant identical(self, old self)
      or ((old @bytes).footprint > limit and @bytes.is_full(limit))
    decreases @bytes.footprint

    @trim_oldest(@bytes.footprint - limit)
  }
}

// Forgets the first `count` bytes of the oldest chunk, or all of it if it has no more.
fn Cache.trim_oldest(edit self, count: Int) {
  proved require 0 < count <= @bytes.footprint
  claim @bytes.has_values_of(old @bytes) and @is_newest_of(old self)
  claim (old @bytes).footprint - count - chunk_overhead <= @bytes.footprint < (old @bytes).footprint

  proof sparse.some_chunk_takes_room(@bytes)
  (offset, stamp) = @ages.oldest() else never
  @ages.remove(offset)
  if @bytes.trim_chunk(offset, count) { @ages.set(offset + count, stamp) }
}

// Whether nothing has been supplied or used since the last tick.
pub spec fn Cache.has_ticked(self) -> Bool {
  every _, stamp in @ages.stamps { stamp.used < @now }
}

// The stamp of what the latest reply supplied.
pub spec fn Cache.fresh(self) -> Stamp { Stamp { used: @now, supplied: @now } }

// Whether the byte at an offset is held, and has this stamp.
pub spec fn Cache.has_stamp(self, at: Int, stamp: Stamp) -> Bool {
  any offset: Int {
    @bytes.is_in_chunk(at, offset) and @ages.stamps.get(offset) == stamp
  }
}

// Whether all that it holds ranks after a byte at `at` with this stamp.
pub spec fn Cache.is_newer_than(self, stamp: Stamp, at: Int) -> Bool {
  every offset, other in @ages.stamps {
    (stamp.used, stamp.supplied, at) < (other.used, other.supplied, offset)
  }
}

// Whether a byte could share a chunk with one in `range`.
pub spec fn is_near(at: Int, range: ByteRange) -> Bool {
  range.start - max_chunk_size < at < range.end + max_chunk_size - 1
}

// Whether it holds just the newest of the bytes that `whole` does, with the same stamps.
spec fn Cache.is_newest_of(self, whole: Cache) -> Bool {
  @now == whole.now and every at: Int {
    every stamp: Stamp {
      if @has_stamp(at, stamp) {
        whole.has_stamp(at, stamp)
      } else {
        not whole.has_stamp(at, stamp) or @is_newer_than(stamp, at)
      }
    }
  }
}

spec fn is_among(offset: Int, offsets: [Size]) -> Bool {
  any each in offsets { each == offset }
}
