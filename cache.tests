import ./sparse { chunk_overhead, max_chunk_size }
import ./tests/helpers { range }

type Offset = Int where 0 <= it < 40

fn Cache.ranges(self) -> List<ByteRange> {
  @bytes.within(range(0, 1 << 56)).map(span => span.range())
}

fn Cache.starts(self) -> List<Int> { @ranges().map(held => held.start) }

test "a limit forgets a reply's lowest offsets, and no more than it has to" {
  var cache = Cache.new()
  limit = 3 * (max_chunk_size + chunk_overhead)
  cache.add_with_limit(Span { offset: 0, bytes: List.filled(3 * max_chunk_size, u8(1)) }, limit)
  expect cache.bytes.footprint == limit

  cache.add_with_limit(Span { offset: 1 << 30, bytes: "a" }, limit)
  expect cache.starts() == [1 + chunk_overhead, max_chunk_size, 2 * max_chunk_size, 1 << 30]
}

test "a chunk that's used or supplied again outlasts the rest of its reply" {
  var cache = Cache.new()
  limit = 3 * (max_chunk_size + chunk_overhead)
  cache.add_with_limit(Span { offset: 0, bytes: List.filled(3 * max_chunk_size, u8(1)) }, limit)
  if each(true, false) {
    cache.tick()
    expect cache.use(range(max_chunk_size - 1, max_chunk_size))
  } else {
    cache.add_with_limit(Span { offset: max_chunk_size - 1, bytes: [1] }, limit)
  }

  // What's left of a trimmed chunk is as old as it was, so the second reply trims it too.
  for offset in [1 << 30, 1 << 31] { cache.add_with_limit(Span { offset, bytes: "a" }, limit) }
  expect cache.starts()
    == [0, max_chunk_size + 2 * (1 + chunk_overhead), 2 * max_chunk_size, 1 << 30, 1 << 31]
}

test "what's held never takes more than the limit" (additions: List<(Offset, List<u8>)>, kept: u8) {
  var cache = Cache.new()
  limit = 4 * Int(kept) + each(0..4)
  for (offset, bytes) in additions {
    cache.add_with_limit(Span { offset, bytes }, limit)
    expect cache.ranges().sum(held => held.size() + chunk_overhead) == cache.bytes.footprint
    expect cache.bytes.footprint <= limit
  }
}
