// Why the chunks stay apart, and what they hold.

part of sparse

type Chunk = sorted.Entry<Size, List<u8>>

// Whether no chunk is empty or ends past the largest offset, and no two overlap.
spec fn are_apart(chunks: [Chunk]) -> Bool {
  (every chunk in chunks { 0 < chunk.value.size <= largest_object - chunk.key })
    and every a in chunks {
      every b in chunks {
        if a.key < b.key { a.key + a.value.size <= b.key }
      }
    }
}

spec fn overlaps(offset: Int, bytes: [u8], range: ByteRange) -> Bool {
  max(offset, range.start) < min(offset + bytes.size, range.end)
}

spec fn Span.is_chunk(self, chunk: Chunk) -> Bool { @offset == chunk.key and @bytes == chunk.value }

spec fn SparseBytes.has_chunk(self, span: Span) -> Bool {
  any chunk in @chunks.entries() { span.is_chunk(chunk) }
}

// The gaps' sizes add up to the number of bytes that aren't held.
proof fn gaps_add_up(sparse: SparseBytes, gaps: [ByteRange], start: Size, end: Size) {
  require ascend(gaps), start <= end
  require every at: Int {
    includes(gaps, at) == (start <= at < end and not sparse.holds(at))
  }

  claim gaps.sum(each => each.end - each.start) == sparse.lacking(start, end)
  decreases gaps.size

  last = gaps.last() else {
    lacking_counts(sparse, start, end)
    return
  }

  prove includes(gaps, last.start) and includes(gaps, last.end - 1)
  gaps_add_up(sparse, gaps[..gaps.size - 1], start, last.start)
  lacking_splits(sparse, start, last.start, end)
  lacking_splits(sparse, last.start, last.end, end)
  lacking_counts(sparse, last.start, last.end)
  lacking_counts(sparse, last.end, end)
}

pub proof fn lacking_splits(sparse: SparseBytes, start: Size, middle: Size, end: Size) {
  require start <= middle <= end
  claim sparse.lacking(start, end) == sparse.lacking(start, middle) + sparse.lacking(middle, end)
  decreases end

  if middle < end { lacking_splits(sparse, start, middle, end - 1) }
}

pub proof fn lacking_counts(sparse: SparseBytes, start: Size, end: Size) {
  require start <= end
  claim (sparse.lacking(start, end) == 0) == every at in start..end { sparse.holds(at) }
  claim (sparse.lacking(start, end) == end - start)
    == every at in start..end { not sparse.holds(at) }
  decreases end

  if start < end { lacking_counts(sparse, start, end - 1) }
}

spec fn SparseBytes.has_entry(self, chunk: Chunk) -> Bool {
  any own in @chunks.entries() { identical(own, chunk) }
}

// So the footprint fits in an Int, since a map has at most 2^48 entries.
proof fn footprint_is_bounded(chunks: [Chunk]) {
  require are_apart(chunks), sorted.is_ascending(chunks)
  claim chunks.sum(chunk => chunk.value.size + chunk_overhead)
    <= chunk_overhead * chunks.size
      + if chunks.last() is some(last) { last.key + last.value.size } else { 0 }

  if chunks.size > 0 { footprint_is_bounded(chunks[..chunks.size - 1]) }
}

pub proof fn some_chunk_takes_room(sparse: SparseBytes) {
  require sparse.footprint > 0
  claim any offset: Int { sparse.has_chunk_at(offset) }

  prove sparse.has_chunk_at(sparse.chunks.entries()[0].key)
}

// So a span that's as long as a limit doesn't fit in it.
pub proof fn takes_more_room(sparse: SparseBytes, start: Int, end: Int) {
  require start < end, every at in start..end { sparse.holds(at) }
  claim sparse.footprint > end - start

  holding_takes_room(sparse.chunks.entries(), start, end)
}

proof fn holding_takes_room(chunks: [Chunk], start: Int, end: Int) {
  require are_apart(chunks), sorted.is_ascending(chunks), start < end
  require every at in start..end {
    any chunk in chunks { chunk.key <= at < chunk.key + chunk.value.size }
  }

  claim chunks.sum(chunk => chunk.value.size + chunk_overhead) > end - start
  decreases chunks.size

  last = chunks.last() else return
  if start < last.key {
    holding_takes_room(chunks[..chunks.size - 1], start, min(end, last.key))
  }
}
