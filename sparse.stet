// Keeps scattered parts of an object, which may arrive in any order and overlap.

part proofs/sparse

import sorted { SortedMap }
import ./byte_range { ByteRange, ascend, includes, subtract, largest_object }

// A long reply is kept as several chunks, so that forgetting a part of it copies only a little.
pub const max_chunk_size = 64 << 10

// What a chunk's allocation, its place in the map and its age in a cache take, so that tiny ones
// count too. That was measured as 130 to 230 bytes, depending on how full the maps are.
pub const chunk_overhead = 256

// The chunks are keyed by their offsets.
pub type SparseBytes {
  chunks: SortedMap<Size, List<u8>> = SortedMap.new(),
  pub readonly footprint: Int = 0,
}
  claim @chunks.is_valid()
  claim are_apart(@chunks.entries())
  claim every chunk in @chunks.entries() { chunk.value.size <= max_chunk_size }
  claim @footprint == @chunks.entries().sum(chunk => chunk.value.size + chunk_overhead)

// Some of an object's bytes, and the offset of the first.
pub data Span { offset: Size, bytes: [u8] } where bytes.size <= largest_object - offset

pub fn Span.range(self) -> ByteRange { ByteRange { start: @offset, end: @offset + @bytes.size } }

// Returns the part of the span that's in `range`, if any is.
pub fn Span.clip(self, range: ByteRange) -> Span? {
  from self

  common = try @range().overlap(range)
  Span { offset: common.start, bytes: @bytes[common.start - @offset..common.end - @offset] }
}

pub fn SparseBytes.new() -> SparseBytes { SparseBytes {} }

// Keeps those of the span's bytes that aren't held yet, and returns how many that was.
pub fn SparseBytes.add(edit self, span: Span) -> ignorable Size {
  claim every at: Int { @holds(at) == ((old self).holds(at) or span.includes(at)) }
  claim @is_made_of(old self, span) and (old self).is_part_of(self)
  claim result == (old self).lacking(span.offset, span.offset + span.bytes.size)

  if span.bytes.is_empty() { return 0 }

  held = @within(span.range()).map(part => part.range())
  gaps = subtract([span.range()], held)
  prove every at: Int { includes(gaps, at) == (span.includes(at) and not @holds(at)) }
  proof gaps_add_up(self, gaps, span.offset, span.offset + span.bytes.size)

  var added = 0
  for i, gap in gaps {
    invariant every at: Int {
      @holds(at) == ((old self).holds(at) or includes(gaps[..i], at))
    }

    invariant added == gaps[..i].sum(each => each.end - each.start)

    @fill_gap(gap, span)
    added += gap.size()
  }

  added
}

// Returns what's held of `range`, in order.
pub fn SparseBytes.within(self, range: ByteRange) -> List<Span> {
  from self
  claim are_in_order(result)
  claim every span in result {
    range.start <= span.offset and span.offset + span.bytes.size <= range.end
  }

  claim every at in range.start..range.end {
    if @holds(at) {
      any span in result { span.includes(at) }
    }
  }

  claim every span in result { @has_span(span) }

  chunks = @overlapping(range)
  parts = chunks.filter_map(chunk => chunk.clip(range))
  prove every chunk in chunks { chunk.clip(range) is not none }
  prove parts.size == chunks.size
  parts
}

pub fn SparseBytes.holds_all(self, range: ByteRange) -> Bool {
  proved require range.start < range.end
  claim result == every at in range.start..range.end { @holds(at) }

  gaps = subtract([range], @within(range).map(part => part.range()))
  prove every at: Int {
    includes(gaps, at) == (range.start <= at < range.end and not @holds(at))
  }

  prove if gaps.size > 0 { includes(gaps, gaps[0].start) }
  gaps.is_empty()
}

// Returns the bytes of a range that's wholly held.
pub fn SparseBytes.gather(self, range: ByteRange) -> List<u8> {
  proved require every at in range.start..range.end { @holds(at) }
  claim result.size == range.end - range.start
  claim every i, byte in result { @has_byte(range.start + i, byte) }

  parts = @within(range)
  var bytes = List<u8>()
  bytes.reserve(range.size())
  for i, part in parts {
    invariant range.start + bytes.size
      == if i == 0 { range.start } else { parts[i - 1].offset + parts[i - 1].bytes.size }

    prove range.start + bytes.size < range.end and @holds(range.start + bytes.size)
    bytes.extend(part.bytes)
  }

  bytes
}

// Forgets the bytes in `range`, and any others that are in the same chunks.
pub fn SparseBytes.discard(edit self, range: ByteRange) {
  claim @is_part_of(old self)
  claim every at in range.start..range.end { not @holds(at) }
  claim if (old self).is_cut_at(range.start) and (old self).is_cut_at(range.end) {
    every at: Int {
      @holds(at) == ((old self).holds(at) and not (range.start <= at < range.end))
    }
  }

  claim every chunk in (old self).chunks.entries() {
    @has_entry(chunk) == not overlaps(chunk.key, chunk.value, range)
  }

  offsets = @chunk_offsets(range)
  for i, offset in offsets {
    invariant every chunk in @chunks.entries() {
      (old self).has_entry(chunk) and not offsets[..i].has(chunk.key)
    }

    invariant every chunk in (old self).chunks.entries() {
      @has_entry(chunk) or offsets[..i].has(chunk.key)
    }

    @remove_chunk(offset)
  }
}

// Returns where each chunk that has bytes in `range` starts.
pub fn SparseBytes.chunk_offsets(self, range: ByteRange) -> List<Size> {
  claim never panics
  claim every i in 0..result.size {
    every j in 0..i { result[j] < result[i] }
  }

  claim every offset in result { @has_chunk_at(offset) }
  claim every chunk in @chunks.entries() {
    result.has(chunk.key) == overlaps(chunk.key, chunk.value, range)
  }

  @overlapping(range).map(chunk => chunk.offset)
}

// Forgets the first `count` bytes of the chunk at `offset`, and returns whether it had any more.
pub fn SparseBytes.trim_chunk(edit self, offset: Size, count: Int) -> Bool {
  proved require @has_chunk_at(offset) and count > 0
  claim never panics except [sorted.SortedMap.count_one_more]
  claim @has_values_of(old self)
  claim old @footprint - count - chunk_overhead <= @footprint < old @footprint
  claim every other: Int {
    @has_chunk_at(other)
      == (((old self).has_chunk_at(other) and other != offset)
        or (result and other == offset + count))
  }

  claim if result {
    not (old self).has_chunk_at(offset + count) and offset + count <= largest_object
  }

  claim every at: Int {
    every start: Int {
      @is_in_chunk(at, start)
        == if result and start == offset + count {
          (old self).is_in_chunk(at, offset) and at >= start
        } else {
          (old self).is_in_chunk(at, start) and start != offset
        }
    }
  }

  claim if not result {
    every at: Int {
      if (old self).is_in_chunk(at, offset) { at < offset + count }
    }
  }

  chunk = @chunks.remove(offset) else never
  @footprint -= chunk.size + chunk_overhead
  if count < chunk.size { @put_chunk(offset + count, chunk[count..]) }
  count < chunk.size
}

fn SparseBytes.fill_gap(edit self, gap: ByteRange, span: Span) {
  proved require span.offset <= gap.start and gap.end <= span.offset + span.bytes.size
  proved require every at in gap.start..gap.end { not @holds(at) }
  claim every at: Int {
    @holds(at) == ((old self).holds(at) or gap.start <= at < gap.end)
  }

  claim @is_made_of(old self, span) and (old self).is_part_of(self)

  var start = gap.start
  while start < gap.end {
    invariant gap.start <= start <= gap.end

    end = min(start + max_chunk_size, gap.end)
    @put_chunk(start, span.bytes[start - span.offset..end - span.offset])
    start = end
  }
}

fn SparseBytes.put_chunk(edit self, offset: Size, bytes: [u8]) {
  proved require 0 < bytes.size <= min(max_chunk_size, largest_object - offset)
  proved require every at in offset..offset + bytes.size { not @holds(at) }
  claim every at: Int {
    @holds(at) == ((old self).holds(at) or offset <= at < offset + bytes.size)
  }

  claim @is_made_of(old self, Span { offset, bytes }) and (old self).is_part_of(self)

  prove every chunk in @chunks.entries() {
    chunk.key + chunk.value.size <= offset or offset + bytes.size <= chunk.key
  } by {
    prove @holds(chunk.key)
  }

  proof footprint_is_bounded(@chunks.entries())
  _ = @chunks.put(offset, copy bytes)
  @footprint += bytes.size + chunk_overhead
}

fn SparseBytes.remove_chunk(edit self, offset: Size) {
  proved require any chunk in @chunks.entries() { chunk.key == offset }
  claim never panics
  claim every chunk in @chunks.entries() { (old self).has_entry(chunk) and chunk.key != offset }
  claim every chunk in (old self).chunks.entries() { @has_entry(chunk) or chunk.key == offset }

  chunk = @chunks.remove(offset) else never
  @footprint -= chunk.size + chunk_overhead
}

fn SparseBytes.overlapping(self, range: ByteRange) -> List<Span> {
  from self
  claim are_in_order(result)
  claim every span in result {
    @has_chunk(span) and overlaps(span.offset, span.bytes, range)
  }

  claim every chunk in @chunks.entries() {
    if overlaps(chunk.key, chunk.value, range) {
      any span in result { span.is_chunk(chunk) }
    }
  }

  proof @chunks.is_ascending_when_valid()
  earlier = @chunks.iter().less_than(range.end)
  spec chunks = earlier.entries()
  proof earlier.is_ascending_when_valid()
  var found = List<Span>()
  for entry in earlier.descending() {
    invariant found.size <= chunks.size
      and identical(_rest.entries(), chunks[..chunks.size - found.size])
    invariant every i, span in found {
      span.is_chunk(chunks[chunks.size - 1 - i]) and overlaps(span.offset, span.bytes, range)
    }

    chunk = Span { offset: entry.key, bytes: entry.value }
    if chunk.range().overlap(range) is none { break }
    found.push(chunk)
  }

  found.reverse()
  found
}

pub spec fn Span.includes(self, at: Int) -> Bool { @offset <= at < @offset + @bytes.size }

pub spec fn Span.has_byte(self, at: Int, byte: u8) -> Bool {
  @includes(at) and @bytes[at - @offset] == byte
}

// Whether the byte at an offset is held.
pub spec fn SparseBytes.holds(self, at: Int) -> Bool {
  any chunk in @chunks.entries() { chunk.key <= at < chunk.key + chunk.value.size }
}

// Whether it's held, and has this value.
pub spec fn SparseBytes.has_byte(self, at: Int, byte: u8) -> Bool {
  any chunk in @chunks.entries() {
    chunk.key <= at < chunk.key + chunk.value.size and chunk.value[at - chunk.key] == byte
  }
}

// Whether one more byte, in a chunk of its own, would take it past `limit`.
pub spec fn SparseBytes.is_full(self, limit: Int) -> Bool {
  @footprint + 1 + chunk_overhead > limit
}

// Whether each byte that it holds is one that `whole` does, with the same value.
pub spec fn SparseBytes.has_values_of(self, whole: SparseBytes) -> Bool {
  (every at: Int {
    if @holds(at) { whole.holds(at) }
  })
    and every at: Int {
      every byte: u8 {
        if @has_byte(at, byte) { whole.has_byte(at, byte) }
      }
    }
}

pub spec fn SparseBytes.has_chunk_at(self, offset: Int) -> Bool {
  any chunk in @chunks.entries() { chunk.key == offset }
}

// Whether the byte at `at` is in a chunk that starts at `offset`.
pub spec fn SparseBytes.is_in_chunk(self, at: Int, offset: Int) -> Bool {
  any chunk in @chunks.entries() {
    chunk.key == offset and offset <= at < offset + chunk.value.size
  }
}

// How many of the bytes from `start` up to `end` aren't held.
pub spec fn SparseBytes.lacking(self, start: Int, end: Int) -> Int {
  claim 0 <= result <= max(end - start, 0)
  decreases end - start

  if end <= start { return 0 }
  @lacking(start, end - 1) + if @holds(end - 1) { 0 } else { 1 }
}

// Whether each chunk is one that `before` had, or a part of the span.
pub spec fn SparseBytes.is_made_of(self, before: SparseBytes, span: Span) -> Bool {
  every chunk in @chunks.entries() {
    before.has_entry(chunk) or appears_at(span.bytes, chunk.value, chunk.key - span.offset)
  }
}

// Whether each chunk is one that `whole` has.
pub spec fn SparseBytes.is_part_of(self, whole: SparseBytes) -> Bool {
  every chunk in @chunks.entries() { whole.has_entry(chunk) }
}

// Whether no chunk has bytes on both sides of an offset.
pub spec fn SparseBytes.is_cut_at(self, at: Int) -> Bool {
  every chunk in @chunks.entries() { not (chunk.key < at < chunk.key + chunk.value.size) }
}

// Whether all of the span's bytes are held, with the values that it has.
pub spec fn SparseBytes.has_span(self, span: Span) -> Bool {
  every at in span.offset..span.offset + span.bytes.size {
    @holds(at) and @has_byte(at, span.bytes[at - span.offset])
  }
}

// Whether each span has at least one byte, and lies wholly after the ones before it.
pub spec fn are_in_order(spans: [Span]) -> Bool {
  (every span in spans { span.bytes.size > 0 }) and every i in 0..spans.size {
    every j in 0..i { spans[j].offset + spans[j].bytes.size <= spans[i].offset }
  }
}
