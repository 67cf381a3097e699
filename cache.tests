import ./sparse { chunk_overhead, max_chunk_size }
import ./tests/helpers { every_byte, range }

type Offset = Int where 0 <= it < 40

fn Cache.ranges(self) -> List<ByteRange> { @bytes.within(every_byte).map(span => span.range()) }

fn Cache.supply(edit self, span: Span, limit: Limit) {
  @tick()
  @add_with_limit(span, limit)
}

fn Cache.starts(self) -> List<Int> { @ranges().map(held => held.start) }

test "a limit forgets a reply's lowest offsets, and no more than it has to" {
  var cache = Cache.new()
  limit = 3 * (max_chunk_size + chunk_overhead)
  cache.supply(Span { offset: 0, bytes: List.filled(3 * max_chunk_size, u8(1)) }, limit)
  expect cache.bytes.footprint == limit

  cache.supply(Span { offset: 1 << 30, bytes: "a" }, limit)
  expect cache.starts() == [1 + chunk_overhead, max_chunk_size, 2 * max_chunk_size, 1 << 30]
}

test "a chunk that's used or supplied again outlasts the rest of its reply" {
  var cache = Cache.new()
  limit = 3 * (max_chunk_size + chunk_overhead)
  cache.supply(Span { offset: 0, bytes: List.filled(3 * max_chunk_size, u8(1)) }, limit)
  if each(true, false) {
    cache.tick()
    expect cache.use(range(max_chunk_size - 1, max_chunk_size))
  } else {
    cache.supply(Span { offset: max_chunk_size - 1, bytes: [1] }, limit)
  }

  // What's left of a trimmed chunk is as old as it was, so the second reply trims it too.
  for offset in [1 << 30, 1 << 31] { cache.supply(Span { offset, bytes: "a" }, limit) }
  expect cache.starts()
    == [0, max_chunk_size + 2 * (1 + chunk_overhead), 2 * max_chunk_size, 1 << 30, 1 << 31]
}

test "what's held never takes more than the limit" (additions: List<(Offset, List<u8>)>, room: u8) {
  var cache = Cache.new()
  limit = 4 * Int(room) + each(0..4)
  for (offset, bytes) in additions {
    cache.supply(Span { offset, bytes }, limit)
    expect cache.ranges().sum(held => held.size() + chunk_overhead) == cache.bytes.footprint
    expect cache.bytes.footprint <= limit
  }
}

test "a cache whose clock runs out forgets just what it would have" (
  steps: List<(Offset, Offset, Bool)>,
  ticks_left: Offset,
) {
  var usual = Cache.new(), late = Cache { now: Int.max_value() - ticks_left }
  for (offset, size, is_reply) in steps {
    usual.step(range(offset, offset + size % 4), is_reply)
    late.step(range(offset, offset + size % 4), is_reply)
    expect late.ranges() == usual.ranges()
    expect late.ages.oldest()?.0 == usual.ages.oldest()?.0
  }
}

fn Cache.step(edit self, part: ByteRange, is_reply: Bool) {
  if is_reply {
    @supply(Span { offset: part.start, bytes: List.filled(part.size(), u8(1)) }, 5 * chunk_overhead)
  } else {
    @tick()
    _ = @use(range(part.start, part.end + 10))
  }
}
