// Damaged bytes are reported and never delivered, and a retry gets the record.

import byteranges { Prices, Reader, Reason, footer_size }
import crc
import random
import ./helpers {
  Transcript, fetch, fetch_anew, free_requests, numbered, object_of, random_records, range, series,
}

const seven = [0, 1, 2, 3, 4, 5, 6]

test "damage to any byte is reported, and a retry with good bytes gets the record" {
  records = numbered(7)
  object = object_of(records, 2)
  var damaged = copy object
  damaged[each(0..object.size)] ^= 0x04

  var reader = Reader.new(object.size, free_requests)
  first = fetch(edit reader, damaged, seven)
  expect not first.refusals.is_empty()
  expect first.refusals.all(pair => pair.1 is :damaged | :unknown_format)

  retry = fetch(edit reader, object, first.refusals.map(pair => pair.0))
  expect (first.records + retry.records).sorted() == seven.map(number => (number, records[number]))
}

test "damage anywhere in a long record is reported, and a retry gets the record" {
  records = random_records([300_000, 10])
  object = object_of(records, 2)
  var damaged = copy object
  damaged[each(0, 4095, 4096, 65_535, 65_536, 150_001, 299_968, 299_999)] ^= 0x80

  var reader = Reader.new(object.size, free_requests)
  first = fetch(edit reader, damaged, [0, 1])
  expect first.refusals == [(0, :damaged)] and first.records == [(1, records[1])]
  expect fetch(edit reader, object, [0]).records == [(0, records[0])]
}

test "damage anywhere in a long index block is reported, even far from the wanted entry" {
  // The root is the only block, and has five bytes for each record.
  var object = object_of(List.filled(20_000, [7]), 20_000)
  edit root = object[20_000..object.size - footer_size]
  expect root.size == 100_001
  root[each(4097, 50_000, 65_537, 100_000)] ^= 1
  expect fetch_anew(object, [0]).refusals == [(0, :damaged)]
}

test "damage costs only the records that depend on it" {
  var object = object_of(numbered(7), 2)
  object[0] ^= 1   // This is in record 0.
  object[82] ^= 1  // This is in the block that lists records 2 and 3.
  read = fetch_anew(object, seven)
  expect read.numbers() == [1, 4, 5, 6]
  expect read.refusals == [2, 3, 0].map(number => (number, Reason.damaged))
}

test "damage in a gap costs the record there one request" {
  records = numbered(7)
  object = object_of(records, 8)
  var damaged = copy object
  damaged[15] ^= 1  // This is in record 1.

  var reader = Reader.new(object.size, Prices { per_request: 11, per_byte: 1 })
  expect fetch(edit reader, damaged, [0, 2]).numbers() == [0, 2]
  expect fetch(edit reader, object, [1])
    == Transcript { rounds: [[range(10, 20)]], records: [(1, records[1])] }
}

test "bad bytes that are held for every piece on a record's way don't fail it" {
  // The footer, the record's block and the record are far apart, and the root is by the footer.
  records = random_records(List.filled(100_000, 1))
  object = object_of(records, 1024)
  var reader = Reader.new(object.size, free_requests)
  reader.supply(0, List.filled(object.size, u8(0)))
  expect fetch(edit reader, object, [0]).records == [(0, records[0])]
}

test "no mix of good and bad replies delivers wrong bytes, or costs a later read a record" (
  seed: u32,
  cache_bytes: u16,
) {
  var rng = random.new(seed)
  records = List.filled_by(1 + rng.below(27), _ => rng.bytes(rng.below(3) * rng.below(9)))
  object = object_of(records, 3)
  prices = Prices { per_request: rng.below(30), per_byte: rng.below(3) }
  var reader = Reader.new(object.size, prices, cache_bytes), read = Transcript {}
  for _ in 0..200 {
    start = rng.below(object.size)
    reply = object[start..].first_items(rng.below(80))
    match rng.below(6) {
      0 => reader.want([rng.below(records.size)])
      1 => { _ = reader.plan() }
      2 => read.take_answers(edit reader)
      3 => reader.supply(start, rng.bytes(reply.size))
      else => reader.supply(start, reply)
    }
  }

  read.records.append(fetch(edit reader, object, []).records)
  expect read.records.all(pair => pair.1 == records[pair.0])

  // The server is healthy now, so each record comes at the first try.
  var numbers = series(0, records.size)
  rng.shuffle(edit numbers)
  for batch in numbers.chunks(1 + rng.below(records.size)) {
    later = fetch(edit reader, object, batch)
    expect later.refusals == []
    expect later.records.sorted() == batch.sorted().map(number => (number, records[number]))
  }
}

test "a reader keeps to the first sound footer that it reads, even another object's" {
  records = numbered(7)
  object = object_of(records, 2)
  var reader = Reader.new(object.size, free_requests)
  reader.supply(object.size - footer_size, object_of(records.reversed(), 2).last_items(footer_size))
  for _ in 0..10 {
    expect fetch(edit reader, object, [0]).refusals == [(0, :damaged)]
  }
}

test "an object that's replaced partway through isn't mixed with the old one" {
  records = numbered(7)
  object = object_of(records, 2)
  var reader = Reader.new(object.size, free_requests)
  _ = fetch(edit reader, object, [0])
  read = fetch(edit reader, object_of(records.reversed(), 2), [1, 6])
  expect read.records == [] and read.refusals.size == 2
}

test "records that end with their own CRC can't be mistaken for each other" {
  records = numbered(2).map(record => concat([record, crc.crc32c(0, record).le_bytes()]))
  var object = object_of(records, 2)
  object[..28].rotate_left(14)
  expect fetch_anew(object, [0, 1]).records == []
}

test "something that isn't a whole object is refused" {
  object = object_of(numbered(7), 2)
  expect fetch_anew(object[..each(0, 1, 39, 40, 100)], [0]).refusals == [(0, :unknown_format)]
  expect fetch_anew(object[1..], [0]).refusals == [(0, :wrong_size)]
}
