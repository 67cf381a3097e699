// No planned range is longer than the reader's limit, and the plan is the cheapest within it.

import byteranges { Reader }
import random
import ./helpers {
  answers, fetch, first_block, large_object, object_of, plan_reaching, range, series, supply,
  usual_prices,
}

test "the plan is cheaper than the one without a limit would be if it were cut up" {
  object = large_object()
  var reader = Reader.new(object.size, usual_prices, longest_request: 1000)
  read = fetch(edit reader, object, [0, 3, 4, 5, 6])
  [_, _, block, records] = read.rounds else panic("there are four rounds")
  expect block.size == 7 and range(block[0].start, block[6].end) == first_block
  expect records == [range(0, 200), range(600, 1400)]
  expect read.numbers() == [0, 3, 4, 5, 6]
}

test "a range may end in the middle of a record" {
  object = large_object()
  var reader = Reader.new(object.size, usual_prices, longest_request: 500)
  read = fetch(edit reader, object, [0, 1, 2, 4])
  expect read.rounds.last() == [range(0, 500), range(500, 1000)] and read.numbers() == [0, 1, 2, 4]
}

test "the limit applies to the footer and the index too" {
  object = large_object()
  (limit, count) = each((16, 3), (1, 40))
  var reader = Reader.new(object.size, usual_prices, longest_request: limit)
  read = fetch(edit reader, object, [0, 1, 2, 4])
  expect read.rounds[0].size == count and read.rounds[0].sum(asked => asked.size()) == 40
  expect read.rounds.all(plan => plan.all(asked => asked.size() <= limit))
  expect read.numbers() == [0, 1, 2, 4]
}

test "a million records are planned under a limit, and again after each reply" {
  set_time_limit(120s)
  object = object_of(List.filled(2_000_000, List.filled(10, u8(7))), 1024)
  limit = each(1_000_000, 1000)
  var reader = Reader.new(object.size, usual_prices, longest_request: limit)
  records = range(0, 2_000_000 * 10)
  var plan = plan_reaching(edit reader, object, series(0, 1_000_000, step: 2), records)
  expect plan == List.filled_by(records.end / limit, i => range(i * limit, (i + 1) * limit - 10))
  for asked in plan { reader.mark_sent(asked) }

  var rng = random.new(1)
  rng.shuffle(edit plan)
  for asked in plan {
    supply(edit reader, object, asked)
    expect reader.plan() == []
  }

  expect answers(edit reader).numbers() == series(0, 1_000_000, step: 2) and reader.is_done()
}
