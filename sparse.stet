// Keeps scattered parts of an object, which may arrive in any order and overlap.

import sorted { SortedMap }
import ./byte_range { ByteRange, subtract }

// A long reply is kept as several chunks, so that it can be forgotten a little at a time.
const max_chunk_size = 64 << 10

// Roughly what a chunk's allocation and its place in the map take, so that tiny ones count too.
const chunk_overhead = 64

// The chunks are keyed by their offsets. None is empty, and no two overlap.
pub type SparseBytes { chunks: SortedMap<Size, List<u8>> = SortedMap.new(), footprint: Size = 0 }

// Some of an object's bytes, and the offset of the first.
pub data Span { offset: Size, bytes: [u8] }

pub fn Span.range(self) -> ByteRange { ByteRange { start: @offset, end: @offset + @bytes.size } }

// Returns the part of the span that's in `range`, if any is.
pub fn Span.clip(self, range: ByteRange) -> Span? {
  from self

  common = try @range().overlap(range)
  Span { offset: common.start, bytes: @bytes[common.start - @offset..common.end - @offset] }
}

pub fn SparseBytes.new() -> SparseBytes { SparseBytes {} }

// Keeps those of the span's bytes that aren't held yet, and returns how many that was.
pub fn SparseBytes.add(edit self, span: Span) -> ignorable Size {
  if span.bytes.is_empty() { return 0 }

  var added = 0
  for gap in subtract([span.range()], @within(span.range()).map(held => held.range())) {
    for start in gap.start..gap.end by max_chunk_size {
      end = min(start + max_chunk_size, gap.end)
      _ = @chunks.put(start, copy span.bytes[start - span.offset..end - span.offset])
      @footprint += end - start + chunk_overhead
    }

    added += gap.size()
  }

  added
}

// Returns what's held of `range`, in order.
pub fn SparseBytes.within(self, range: ByteRange) -> List<Span> {
  from self

  @overlapping(range).filter_map(chunk => chunk.clip(range))
}

// Returns all the ranges that are held, in order.
pub fn SparseBytes.ranges(self) -> List<ByteRange> {
  @chunks.iter().map((offset, bytes) => Span { offset, bytes }.range())
}

// Forgets the bytes in `range`, and any others that are in the same chunks.
pub fn SparseBytes.discard(edit self, range: ByteRange) {
  for offset in @overlapping(range).map(chunk => chunk.offset) { @remove_chunk(offset) }
}

// Keeps the span's bytes too, and then forgets the lowest offsets until the rest take no more than
// `limit` bytes of memory.
pub fn SparseBytes.add_with_limit(edit self, span: Span, limit: Size) {
  // The start of a very long span would only be copied to be forgotten.
  kept = span.bytes.last_items(limit)
  @add(Span { offset: span.range().end - kept.size, bytes: kept })
  while @footprint > limit {
    @remove_chunk(@chunks.first()?.key else panic("only chunks have a footprint"))
  }
}

fn SparseBytes.remove_chunk(edit self, offset: Size) {
  chunk = @chunks.remove(offset) else panic("the offset is a chunk's")
  @footprint -= chunk.size + chunk_overhead
}

fn SparseBytes.overlapping(self, range: ByteRange) -> List<Span> {
  from self

  var found = List<Span>()
  for entry in @chunks.iter().less_than(range.end).descending() {
    chunk = Span { offset: entry.key, bytes: entry.value }
    if chunk.range().overlap(range) is none { break }
    found.push(chunk)
  }

  found.reverse()
  found
}
