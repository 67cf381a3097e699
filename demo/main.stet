// Writes 100,000 records, and then reads five of them as if the object were far away.

import byteranges { Prices, Reader, Writer }

fn write_readings() -> List<u8> {
  var object = List<u8>(), writer = Writer.new()
  for number in 0..100_000 {
    writer.add("reading {number} is {number * 7919 % 1000}")

    // A real program would upload each part, and not keep it.
    if writer.buffered() >= 1 << 20 { object.append(writer.drain()) }
  }

  object + writer.finish()
}

fn main() {
  object = write_readings()
  Console.print("The object has {object.size.with_commas()} bytes.")

  // One request costs as much as 10,000 bytes do.
  var reader = Reader.new(object.size, Prices { per_request: 10_000, per_byte: 1 })
  for wanted in [[90_000, 12, 40], [30, 90_001]] {
    Console.print("\nWanted: {wanted}")
    reader.want(wanted)
    while not reader.is_done() {
      // A real program would send a round's requests together, and supply each reply as it came.
      for range in reader.plan() {
        Console.print("  fetch {range.size()} bytes at {range.start}")
        reader.supply(range.start, object[range.start..range.end])
      }

      while reader.next() is some(record) {
        Console.print("  record {record.number}: {record.bytes.utf8_lossy()}")
      }
    }
  }
}
