import codec
import ./byte_range { largest_object }
import ./reader { Reader }
import ./tests/helpers { Transcript, free_requests, numbered }

// These bytes were worked out apart from this package, from the description in layout.stet. Objects
// that are already stored depend on them, so a change here needs a new version in the footer.
test "an object has the layout that's described" {
  expected = [
    "6162636465",                                        // The records
    "0002614ad0920099e9d851",                            // The block that lists records 0 and 1
    "020325487f96",                                      // The block that lists record 2
    "050bfa2b8d530670e91347",                            // The root
    "030000000000000016000000000000002100000000000000",  // The footer
    "34e53cfe02000000ec8f09c642524731",
  ]

  var writer = Writer.new(2)
  for record in ["ab", "", "cde"] { writer.add(record) }
  expect codec.hex(writer.finish()).bytes == concat(expected.map(hex => hex.bytes))
}

test "an object without records is just a footer" {
  expect layout.decode_footer(Writer.new().finish(), 0).record_count == 0
}

test "records stream out at once, and draining doesn't change the object" (
  steps: List<(List<u8>, Bool)>,
) {
  var whole = Writer.new(3), streaming = Writer.new(3), stored = List<u8>(), written = List<u8>()
  for number, (record, should_drain) in steps {
    whole.add(record)
    expect streaming.add(record) == number
    written.extend(record)
    expect streaming.buffered() == written.size - stored.size
    if should_drain {
      stored.append(streaming.drain())
      expect stored == written
    }
  }

  expect stored + streaming.finish() == whole.finish()
}

// The writer starts as if it had drained `base` bytes that no record needs.
test "records read back from far into a huge object" {
  base = each((1 << 32) - 25, 1 << 32, 1 << 40, largest_object - 1000)
  records = numbered(7)
  var writer = Writer { output: Output { position: base }, index: Level { fanout: 2 } }
  for record in records { writer.add(record) }
  tail = writer.finish()

  var reader = Reader.new(base + tail.size, free_requests), read = Transcript {}
  reader.want([0, 1, 2, 3, 4, 5, 6])
  while not reader.is_done() {
    for asked in reader.plan() {
      expect asked.start >= base
      reader.supply(asked.start, tail[asked.start - base..asked.end - base])
    }

    read.take_answers(edit reader)
  }

  expect read.records.sorted().map(pair => pair.1) == records
}
