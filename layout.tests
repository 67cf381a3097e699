import ./byte_range { largest_object }

test "an index block reads back" (first_start: u32, pieces: List<(u32, u32)>) {
  var block = List<u8>(), entries = List<Entry>(), start: Size = first_start
  put_block_start(edit block, start)
  for (size, sum) in pieces {
    entry = Entry { range: ByteRange { start, end: start + size }, checksum: sum }
    put_entry(edit block, entry)
    entries.push(entry)
    start += size
  }

  expect decode_block(block, start, entries.size) == entries
  expect decode_block(block, start, entries.size + 1) fails :malformed_index
  expect decode_block(block + [0], start, entries.size) fails :malformed_index

  // A block can only list pieces that come before it.
  if start > 0 {
    expect decode_block(block, start - 1, entries.size) fails :malformed_index
  }
}

test "an index block keeps offsets and sizes of more than 32 bits" {
  start = each(0, 0xffff_ffff, 1 << 32, (1 << 55) - 1)
  range = ByteRange { start, end: start + each(1, 1 << 32, (1 << 55) + 1) }
  var block = List<u8>()
  put_block_start(edit block, start)
  put_entry(edit block, Entry { range, checksum: 9 })
  expect decode_block(block, range.end, 1) == [Entry { range, checksum: 9 }]
}

test "a huge count or size in a short block is refused" {
  expect decode_block([0, 1, 0, 0, 0, 0], 100, largest_object) fails :malformed_index

  var block: List<u8> = [1]
  leb128.put(edit block, 0xffff_ffff_ffff_ffff)
  block.put_le32(0)
  expect decode_block(block, largest_object, 1) fails :malformed_index
}

// The value is from another implementation of XXH64. Objects that are already stored depend on it.
test "a long piece's checksum is the XXH64 of all of it" {
  expect checksum(List.filled_by(3_000_007, at => u8(at % 251))) == 0xdb2c_c174
}

test "a footer reads back" (footer: Footer) {
  expect decode_footer(encode_footer(footer), footer.root.range.end) == footer
}

fn sample_footer() -> List<u8> {
  root = Entry { range: ByteRange { start: 70, end: 100 }, checksum: 9 }
  encode_footer(Footer { record_count: 5, fanout: 8, root })
}

test "a change to any byte of a footer is noticed" {
  at = each(0..footer_size)
  var bytes = sample_footer()
  bytes[at] ^= 0x10
  if at < 36 {
    expect decode_footer(bytes, 100) fails :damaged
  } else {
    expect decode_footer(bytes, 100) fails :unknown_format
  }
}

test "a footer that has moved is refused" {
  expect decode_footer(sample_footer(), each(99, 101)) fails :wrong_size
}

test "a forged footer with an impossible count, root or fanout is refused" {
  (at, value) = each((4, 0xffff_ffff), (8, 101), (28, 1))
  var bytes = sample_footer()
  bytes.store_le32(at, u32(value))
  bytes.store_le32(32, checksum(bytes[..32]))
  expect decode_footer(bytes, 100) fails :malformed_index
}

fn shape(record_count: Size, fanout: Fanout) -> Footer {
  Footer {
    record_count,
    fanout,
    root: Entry { range: ByteRange { start: 0, end: 0 }, checksum: 0 },
  }
}

test "the index has just enough levels" {
  expect [0, 1, 2, 3, 4, 9, 10].map(count => shape(count, 3).root_level()) == [0, 0, 1, 1, 2, 2, 3]
  expect shape(largest_object, 2).root_level() == 56
  expect shape(largest_object, 0xffff_ffff).root_level() == 2
}

test "only a level's last block lists fewer pieces than the fanout" {
  expect [0, 1, 2, 3].map(number => shape(10, 3).entry_count(1, number)) == [3, 3, 3, 1]
  expect [0, 1].map(number => shape(10, 3).entry_count(2, number)) == [3, 1]
  expect shape(10, 3).entry_count(3, 0) == 2
}
