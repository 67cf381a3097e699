// Bytes that a reader holds aren't asked for again.

import byteranges { Prices, Reader }
import ./helpers {
  answers, fetch, free_requests, numbered, object_of, random_records, range, series, supply,
  supply_rounds,
}

test "a later read reuses the index" {
  object = object_of(numbered(100), 10)
  var reader = Reader.new(object.size, free_requests)
  _ = fetch(edit reader, object, [42])
  expect fetch(edit reader, object, [47]).rounds == [[range(470, 480)]]
}

test "a record that came in a gap, or was delivered before, needs no request" {
  object = object_of(numbered(100), 10)
  var reader = Reader.new(object.size, Prices { per_request: 11, per_byte: 1 })
  _ = fetch(edit reader, object, [42, 44])
  read = fetch(edit reader, object, [43, 44])
  expect read.rounds == [] and read.numbers() == [43, 44]
}

test "supplying the object's end in advance saves the rounds for the index" {
  object = object_of(numbered(100), 10)
  var reader = Reader.new(object.size, free_requests)
  reader.supply(995, object[995..])
  expect fetch(edit reader, object, [3, 99]).rounds == [[range(30, 40), range(990, 995)]]
}

test "a cache keeps the index from an end that's too long for it" {
  // The index and the footer take less than 26,000 bytes.
  object = object_of(random_records(List.filled(5000, 50)), 1024)
  (cache_bytes, tail_size) = each((65_536, 65_536), (32_768, 32_768), (70_000, 200_000))
  var reader = Reader.new(object.size, free_requests, cache_bytes)
  reader.supply(object.size - tail_size, object.last_items(tail_size))
  expect fetch(edit reader, object, [7]).rounds == [[range(350, 400)]]
}

test "a scan that's longer than the cache pushes the index out" {
  object = object_of(numbered(100), 10)
  var reader = Reader.new(object.size, free_requests, cache_bytes: 1000)
  _ = fetch(edit reader, object, series(0, 100))
  expect fetch(edit reader, object, [5]).rounds
    == [[range(1518, 1570)], [range(1000, 1051)], [range(50, 60)]]
}

test "by default the cache holds 64 MiB, less a little for its own use" {
  mib = 1 << 20
  object = object_of([[1], List.filled(64 * mib + each(-100_000, 0), u8(2)), [3]], 4)
  var reader = Reader.new(object.size, free_requests)
  reader.supply(0, object)
  read = fetch(edit reader, object, [0, 2])
  expect read.numbers() == [0, 2]
  expect read.rounds == if object.size < 64 * mib { [] } else { [[range(0, 1)]] }
}

test "with no cache, part of a record is still kept, and can be left out of a reply" {
  object = object_of([copy "0123456789".bytes], 2)
  var reader = Reader.new(object.size, Prices { per_request: 5, per_byte: 1 }, cache_bytes: 0)
  reader.want([0])
  supply_rounds(edit reader, object, 1)
  expect reader.plan() == [range(0, 10)]

  reader.supply(0, "01")
  reader.supply(4, "45")
  expect reader.plan() == [range(2, 10)]

  reader.supply(6, "6789")
  reader.supply(2, "23")
  read = answers(edit reader)
  expect read.records == [(0, copy "0123456789".bytes)] and reader.is_done()
}

test "records are read from any part of a long reply that was held" {
  records = random_records([10, 200_000, 10, 65_536, 70_000, 10])
  object = object_of(records, 2)
  var reader = Reader.new(object.size, free_requests)
  reader.supply(0, object)
  read = fetch(edit reader, object, [0, 1, 2, 3, 4, 5])
  expect read.rounds == [] and read.refusals == []
  expect read.records.sorted().map(pair => pair.1) == records
}

test "a long record is put together from long parts, in any order" {
  records = random_records([500_000])
  object = object_of(records, 2)
  var reader = Reader.new(object.size, free_requests, cache_bytes: each(0, 100_000, 1 << 20))
  reader.want([0])
  supply_rounds(edit reader, object, 1)
  expect reader.plan() == [range(0, 500_000)]

  var parts = [range(0, 150_000), range(140_000, 300_001), range(300_001, 500_000)]
  parts.rotate_left(each(0..3))
  for part in parts { supply(edit reader, object, part) }
  read = answers(edit reader)
  expect read.refusals == [] and read.records == [(0, records[0])]
}
