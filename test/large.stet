// Writes and reads large objects, and checks every record. It prints how long each job took, but
// leaves judging speed to test/speed.stet. An argument multiplies the sizes. Records are worked out
// from their offsets, so only the index is stored.

import byteranges { ByteRange, Prices, Reader, RequestLimit, Writer }
import random

// Replies are supplied in parts of this size, as a download would deliver them.
const part_size = 64 << 10

const no_limit = 1 << 56

type Object { record_count: Size, record_size: Size, tail: List<u8> }

// Returns some of the records' bytes. Each group of eight holds its own position.
fn data_bytes(start: Size, end: Size) -> List<u8> {
  var bytes = List<u8>()
  for word in start / 8..end.ceil_div(8) { bytes.put_le64(u64(word)) }
  copy bytes[start % 8..][..end - start]
}

fn Object.write(record_count: Size, record_size: Size) -> Object {
  started = Clock.monotonic()
  var writer = Writer.new()
  for number in 0..record_count {
    writer.add(data_bytes(number * record_size, (number + 1) * record_size))
    if writer.buffered() >= part_size { _ = writer.drain() }
  }

  _ = writer.drain()
  tail = writer.finish()
  Console.print(
    "wrote {record_count} records of {record_size} bytes in {Clock.monotonic() - started}"
  )
  Object { record_count, record_size, tail }
}

fn Object.data_size(self) -> Size { @record_count * @record_size }

// No round has both data and index, so a range is all in one of them.
fn Object.get(self, range: ByteRange) -> List<u8> {
  if range.start < @data_size() { return data_bytes(range.start, range.end) }
  copy @tail[range.start - @data_size()..range.end - @data_size()]
}

// Reads every `step`th record, with each round's parts supplied in a random order.
// With a limit, it also marks each request, and plans again after each part.
fn Object.read(self, step: Size, per_request: Size, limit: RequestLimit = no_limit) {
  started = Clock.monotonic()
  size = @data_size() + @tail.size
  var reader = Reader.new(size, Prices { per_request, per_byte: 1 }, longest_request: limit)
  var is_delivered = List.filled(@record_count.ceil_div(step), false)
  var rng = random.new(1), requests = 0
  reader.want(List.filled_by(is_delivered.size, i => i * step))
  while not reader.is_done() {
    var parts = List<ByteRange>()
    for range in reader.plan() {
      requests += 1
      if range.size() > limit { panic("a range is too long") }
      if limit != no_limit { reader.mark_sent(range) }
      for start in range.start..range.end by part_size {
        parts.push(ByteRange { start, end: min(start + part_size, range.end) })
      }
    }

    rng.shuffle(edit parts)
    for i, part in parts {
      reader.supply(part.start, @get(part))
      if limit != no_limit and i < parts.size - 1 {
        reader.release(part)
        if not reader.plan().is_empty() { panic("a range was planned twice") }
      }

      while reader.next() is some(record) {
        start = record.number * @record_size
        if record.bytes != data_bytes(start, start + @record_size) { panic("a record is wrong") }
        if record.number % step != 0 { panic("a record wasn't wanted") }
        if replace(edit is_delivered[record.number / step], true) { panic("a record came twice") }
      }
    }
  }

  if is_delivered.has(false) { panic("a record is missing") }
  Console.print(
    "  read {is_delivered.size} by {requests} requests in {Clock.monotonic() - started}"
  )
}

fn main() {
  scale = if Env.args() is [arg] { arg.to_int() else panic("the scale is a number") } else { 1 }

  many = Object.write(scale * 500_000, 50)
  many.read(step: 1, per_request: 10_000)
  many.read(step: 10, per_request: 0)
  many.read(step: 100_003, per_request: 10_000)
  many.read(step: 2, per_request: 1_000_000, limit: 1 << 20)
  many.read(step: 10, per_request: 0, limit: 32)

  huge = Object.write(5, scale * 5_000_000)
  huge.read(step: 4, per_request: 10_000)
  huge.read(step: 4, per_request: 10_000, limit: 1 << 20)

  // The last records and all of the index are more than 4 GiB into this one, at any scale.
  long = Object.write(44_000, 100_000)
  long.read(step: 999, per_request: 10_000)
}
