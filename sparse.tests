import random
import ./tests/helpers { every_byte }

type Offset = Int where 0 <= it < 40

fn SparseBytes.ranges(self) -> List<ByteRange> { @within(every_byte).map(span => span.range()) }

// The bytes that a list of spans has, by offset.
fn flattened(spans: [Span]) -> List<(Int, u8)> {
  spans.flat_map(span => List.filled_by(span.bytes.size, i => (span.offset + i, span.bytes[i])))
}

test "a sparse store keeps the first value that it's given for each byte" (
  additions: List<(Offset, List<u8>)>,
  start: Offset,
  size: Offset,
) {
  var sparse = SparseBytes.new(), model = Map<Int, u8>()
  for (offset, bytes) in additions {
    size_before = model.size
    for i, byte in bytes { _ = model.get_or_insert(offset + i, byte) }
    expect sparse.add(Span { offset, bytes }) == model.size - size_before
  }

  held = model.map((offset, byte) => (offset, byte)).sorted()
  offsets = sparse.ranges().flat_map(range => List.filled_by(range.size(), i => range.start + i))
  expect offsets == held.map(pair => pair.0)

  range = ByteRange { start, end: start + size }
  expect flattened(sparse.within(range)) == held.filter(pair => start <= pair.0 < start + size)
}

test "a span of several chunks reads back, around what was already held" {
  var rng = random.new(1), sparse = SparseBytes.new()
  object = rng.bytes(6 * max_chunk_size)
  island = 2 * max_chunk_size + each(-1, 0, 1, 1000)
  sparse.add(Span { offset: island, bytes: object[island..island + 5] })
  expect sparse.add(Span { offset: 7, bytes: object[7..] }) == object.size - 7 - 5

  held = sparse.within(ByteRange { start: 0, end: object.size })
  expect held.all(span => span.bytes == object[span.offset..span.range().end])
  expect concat(held.map(span => span.bytes)) == object[7..]
}

test "discarding a range drops the chunks that overlap it, and not those that only touch it" {
  var sparse = SparseBytes.new()
  for offset in [0, 4, 8, 12] { sparse.add(Span { offset, bytes: "abcd" }) }
  sparse.discard(ByteRange { start: 7, end: 12 })
  expect sparse.ranges() == [ByteRange { start: 0, end: 4 }, ByteRange { start: 12, end: 16 }]
}
