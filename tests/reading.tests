// What a plain read asks for and delivers.

import byteranges {
  OutsideObject, Prices, Reader, Reason, Unreadable, Writer, footer_size, record_count,
}
import ./helpers {
  fetch, fetch_anew, free_requests, numbered, object_of, range, series, supply_rounds,
}

test "every record reads back, whatever the index's shape" {
  records = numbered(each(0..30))
  numbers = series(0, records.size)
  read = fetch_anew(object_of(records, each(2, 3, 5, 1024)), numbers)
  expect read.records.sorted() == numbers.map(number => (number, records[number]))
}

test "a reader asks for the footer, each level of the index and then the data" {
  object = object_of(numbered(100), 10)
  rounds = fetch_anew(object, [42, 7, 44, 7], Prices { per_request: 11, per_byte: 1 }).rounds
  expect rounds == [
    [range(object.size - 40, object.size)],
    [range(1518, 1570)],
    [range(1000, 1051), range(1206, 1258)],
    [range(70, 80), range(420, 450)],
  ]
}

test "by default, one index block lists 1,024 records" {
  (count, rounds) = each((1024, 3), (1025, 4))
  var writer = Writer.new()
  for record in numbered(count) { writer.add(record) }
  read = fetch_anew(writer.finish(), [count - 1])
  expect read.rounds.size == rounds and read.records == [(count - 1, numbered(count)[count - 1])]
}

test "a gap is fetched exactly when it's cheaper than a request, however dear that is" {
  gap = each(100, 20_000, 1_000_000)
  per_byte = each(1, 1 << 40)
  object = object_of([[1], List.filled(gap, u8(2)), [3]], 4)
  dearer = fetch_anew(object, [0, 2], Prices { per_request: gap * per_byte + 1, per_byte })
  expect dearer.rounds.last() == [range(0, gap + 2)]
  equal = fetch_anew(object, [0, 2], Prices { per_request: gap * per_byte, per_byte })
  expect equal.rounds.last() == [range(0, 1), range(gap + 1, gap + 2)]
}

test "a reader asks for nothing until something is wanted" {
  var reader = Reader.new(1000, free_requests)
  expect reader.plan() == [] and reader.is_done() and reader.next() is none
}

test "an empty record needs no request of its own" {
  read = fetch_anew(object_of([[1], [], [2]], 4), [1])
  expect read.records == [(1, [])] and read.rounds.size == 2
}

test "a number with no record is refused, and the others are still delivered" {
  read = fetch_anew(object_of(numbered(3), 2), [3, 1, -1, Int.max_value(), 3])
  expect read.numbers() == [1]
  expect read.refusals == [3, -1, Int.max_value()].map(number => (number, Reason.no_such_record))
  expect fetch_anew(object_of([], 2), [0]).refusals == [(0, :no_such_record)]
}

test "a record that's wanted again after its delivery is delivered again" {
  object = object_of(numbered(9), 2)
  var reader = Reader.new(object.size, free_requests)
  expect fetch(edit reader, object, [4]).numbers() == [4]
  expect fetch(edit reader, object, [4, 8]).numbers() == [4, 8]
}

test "a steady flow of new wants doesn't hold up an earlier one" {
  object = object_of(numbered(100), 10)
  var reader = Reader.new(object.size, free_requests)
  for number in [0, 20, 40, 60] {
    reader.want([number])
    supply_rounds(edit reader, object, 1)
  }

  expect reader.next()?.number == 0
}

test "a reply outside the object is refused" {
  var reader = Reader.new(100, free_requests)
  offset = each(-1, 98, Int.max_value(), Int.min_value())
  expect reader.supply(offset, "abc") fails OutsideObject { offset, size: 3 }
  expect reader.supply(97, "abc") succeeds
}

test "failures say what went wrong" {
  problem = Unreadable { number: 7, reason: :no_such_record }
  expect "{problem}" == "can't read record 7: the object has no record with that number"
  expect "{OutsideObject { offset: 98, size: 3 }}".starts_with("the reply of 3 bytes at 98")
}

test "an object's end says how many records it has" {
  count = each(0, 1, 50)
  object = object_of(numbered(count), 4)
  expect record_count(object.size, object.last_items(each(footer_size, 1000))) == count
  expect record_count(object.size, object.last_items(footer_size - 1)) fails :unknown_format
  expect record_count(object.size + each(-1, 1), object) fails :wrong_size
}
