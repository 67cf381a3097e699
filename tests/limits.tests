// No planned range is longer than the reader's limit, and the plan is the cheapest within it.

import byteranges { Reader }
import ./helpers { fetch, first_block, large_object, range, usual_prices }

test "the plan is cheaper than the one without a limit would be if it were cut up" {
  object = large_object()
  var reader = Reader.new(object.size, usual_prices, longest_request: 1000)
  read = fetch(edit reader, object, [0, 3, 4, 5, 6])
  [_, _, block, records] = read.rounds else panic("there are four rounds")
  expect block.size == 7 and range(block[0].start, block[6].end) == first_block
  expect records == [range(0, 200), range(600, 1400)]
  expect read.numbers() == [0, 3, 4, 5, 6]
}

test "a range may end in the middle of a record" {
  object = large_object()
  var reader = Reader.new(object.size, usual_prices, longest_request: 500)
  read = fetch(edit reader, object, [0, 1, 2, 4])
  expect read.rounds.last() == [range(0, 500), range(500, 1000)] and read.numbers() == [0, 1, 2, 4]
}

test "the limit applies to the footer and the index too" {
  object = large_object()
  (limit, count) = each((16, 3), (1, 40))
  var reader = Reader.new(object.size, usual_prices, longest_request: limit)
  read = fetch(edit reader, object, [0, 1, 2, 4])
  expect read.rounds[0].size == count and read.rounds[0].sum(asked => asked.size()) == 40
  expect read.rounds.all(plan => plan.all(asked => asked.size() <= limit))
  expect read.numbers() == [0, 1, 2, 4]
}
