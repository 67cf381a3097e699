// Giving up on a range fails only the pieces that still lack a byte in it.

import byteranges { Reader }
import ./helpers {
  Transcript, answers, data_plan, every_byte, fetch, first_block, footer, large_object, padded,
  plan_reaching, range, second_block, supply, usual_prices,
}

test "giving up costs only the record that lacks bytes, and a late reply is held" {
  object = large_object()
  var reader = Reader.new(object.size, usual_prices)
  _ = fetch(edit reader, object, [5])
  expect data_plan(edit reader, object, [4, 5, 6, 50]) == [range(800, 1400), range(10_000, 10_200)]
  reader.want([70_000])
  supply(edit reader, object, range(800, 1100))
  reader.give_up(range(800, 1400))
  read = answers(edit reader)
  expect read.numbers() == [4, 5] and read.refusals == [(6, :unavailable)]
  expect reader.plan() == [range(10_000, 10_200)]

  supply(edit reader, object, range(800, 1400))
  expect answers(edit reader) == Transcript {}
  rest = fetch(edit reader, object, [])
  expect rest.numbers() == [50, 70_000] and rest.refusals == []
  expect fetch(edit reader, object, [6]) == Transcript { records: [(6, padded(6))] }
}

test "giving up on a byte of an index block fails the numbers under it" {
  object = large_object()
  var reader = Reader.new(object.size, usual_prices)
  expect plan_reaching(edit reader, object, [5, 1000, 2000], first_block)
    == [range(first_block.start, second_block.end)]
  reader.want([7])  // This waits for the next trip down the index.
  reader.give_up(range(first_block.start, first_block.start + 1))
  expect answers(edit reader) == Transcript { refusals: [(5, :unavailable), (1000, :unavailable)] }
  expect reader.plan() == [second_block]
  rest = fetch(edit reader, object, [])
  expect rest.records == [(2000, padded(2000)), (7, padded(7))] and rest.refusals == []
}

test "giving up on the footer fails every waiting number, and wanting one again retries it" {
  object = large_object()
  var reader = Reader.new(object.size, usual_prices)
  reader.want([5, -1])
  expect reader.plan() == [footer]
  reader.give_up(footer)
  expect answers(edit reader) == Transcript { refusals: [(5, :unavailable), (-1, :unavailable)] }
  expect reader.is_done() and reader.plan() == []
  expect fetch(edit reader, object, [5]).records == [(5, padded(5))]
}

test "giving up keeps the part of a record that came" {
  object = large_object()
  var reader = Reader.new(object.size, usual_prices)
  _ = data_plan(edit reader, object, [5])
  supply(edit reader, object, range(1000, 1100))

  // These are a part that came, a gap, an empty range and a range outside the object.
  for other in [
    range(0, 1100),
    range(1200, 5000),
    range(1150, 1150),
    range(1 << 55, every_byte.end),
  ] {
    reader.give_up(other)
  }

  expect answers(edit reader) == Transcript {} and reader.plan() == [range(1100, 1200)]
  reader.give_up(every_byte)
  expect answers(edit reader) == Transcript { refusals: [(5, :unavailable)] }
  expect fetch(edit reader, object, [5])
    == Transcript { rounds: [[range(1100, 1200)]], records: [(5, padded(5))] }
}

test "records that are wanted one at a time avoid the gap that failed them" {
  object = large_object()
  var reader = Reader.new(object.size, usual_prices)
  expect data_plan(edit reader, object, [4, 6]) == [range(800, 1400)]
  reader.give_up(range(800, 1400))
  expect answers(edit reader) == Transcript { refusals: [(4, :unavailable), (6, :unavailable)] }
  for number in [4, 6] {
    expect fetch(edit reader, object, [number]) == Transcript {
      rounds: [[range(200 * number, 200 * number + 200)]],
      records: [(number, padded(number))],
    }
  }
}

test "a record that's given up on in its extra round is reported once, and can be wanted again" {
  object = large_object()
  var reader = Reader.new(object.size, usual_prices)
  reader.supply(1000, List.filled(200, u8(0)))
  expect data_plan(edit reader, object, [5]) == [range(1000, 1200)] and reader.next() is none
  reader.give_up(range(1000, 1200))
  expect answers(edit reader) == Transcript { refusals: [(5, :unavailable)] } and reader.is_done()
  expect fetch(edit reader, object, [5])
    == Transcript { rounds: [[range(1000, 1200)]], records: [(5, padded(5))] }
}
