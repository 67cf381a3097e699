// A cancelled want gets no answer, and nothing more is fetched just for it.

import byteranges { Reader, Unreadable }
import ./helpers {
  Transcript, answers, block_of_70_000, data_plan, fetch, first_block, footer, large_object, padded,
  plan_reaching, range, root, supply, usual_prices,
}

fn records(numbers: [Int]) -> List<(Int, List<u8>)> { numbers.map(n => (n, padded(n))) }

test "the next plan is the cheapest for the records that aren't cancelled" {
  object = large_object()
  var reader = Reader.new(object.size, usual_prices)
  expect data_plan(edit reader, object, [0, 4, 8]) == [range(0, 1800)]
  reader.cancel([4])
  expect fetch(edit reader, object, [])
    == Transcript { rounds: [[range(0, 200), range(1600, 1800)]], records: records([8, 0]) }
}

test "the next plan under a limit is the cheapest for the records that aren't cancelled" {
  object = large_object()
  var reader = Reader.new(object.size, usual_prices, longest_request: 500)
  expect data_plan(edit reader, object, [0, 1, 2, 4]) == [range(0, 500), range(500, 1000)]
  reader.cancel([2])
  expect fetch(edit reader, object, [])
    == Transcript { rounds: [[range(0, 400), range(800, 1000)]], records: records([4, 0, 1]) }
}

test "a number that's cancelled before its index block's round costs nothing" {
  object = large_object()
  var reader = Reader.new(object.size, usual_prices)
  rounds = [footer, root, first_block, range(1000, 1200)]
  (before, is_planned) = each((0, false), (0, true), (1, false), (1, true), (2, false))
  reader.want([5, 70_000])
  for asked in rounds[..before] {
    expect reader.plan() == [asked]
    supply(edit reader, object, asked)
  }

  if is_planned { _ = reader.plan() }
  reader.cancel([70_000])
  expect fetch(edit reader, object, [])
    == Transcript { rounds: rounds[before..].map(asked => [asked]), records: records([5]) }
}

test "an index block is needed until all the numbers under it are cancelled" {
  object = large_object()
  var reader = Reader.new(object.size, usual_prices)
  others: List<Int> = each([], [70_001, 69_999])
  expect plan_reaching(edit reader, object, others + [5, 70_000], first_block)
    == [first_block, block_of_70_000]
  reader.cancel(others)
  expect reader.plan() == [first_block, block_of_70_000]
  reader.cancel([70_000])
  expect fetch(edit reader, object, [])
    == Transcript { rounds: [[first_block], [range(1000, 1200)]], records: records([5]) }
}

test "records and failures that were ready are dropped" {
  object = large_object()
  var reader = Reader.new(object.size, usual_prices)
  expect data_plan(edit reader, object, [5, 6, -1]) == [range(1000, 1400)]
  supply(edit reader, object, range(1000, 1400))
  reader.cancel([6, -1, 6, 99])
  expect answers(edit reader) == Transcript { records: records([5]) } and reader.is_done()
}

test "a round with nothing to wait for is over, and its late reply is held" {
  object = large_object()
  var reader = Reader.new(object.size, usual_prices)
  plan = data_plan(edit reader, object, [10, 50])
  expect plan == [range(2000, 2200), range(10_000, 10_200)]
  for asked in plan { reader.mark_sent(asked) }
  reader.want([70_000])
  supply(edit reader, object, range(2000, 2200))
  expect answers(edit reader) == Transcript { records: records([10]) } and reader.plan() == []

  reader.cancel([50])
  expect reader.plan() == [block_of_70_000]
  supply(edit reader, object, range(10_000, 10_400))
  expect answers(edit reader) == Transcript {}
  rest = fetch(edit reader, object, [])
  expect rest.records == records([70_000]) and rest.refusals == []
  expect fetch(edit reader, object, [51]) == Transcript { records: records([51]) }
}

test "the footer isn't needed once nothing is waiting for it" {
  object = large_object()
  var reader = Reader.new(object.size, usual_prices)
  reader.want([5])
  expect reader.plan() == [footer]
  reader.cancel([5])
  expect reader.is_done() and reader.plan() == [] and reader.next() is none
  expect fetch(edit reader, object, [6]).records == records([6])
}

test "the footer stays on its way for a number that was wanted later" {
  var reader = Reader.new(footer.end, usual_prices)
  reader.want([5])
  expect reader.plan() == [footer]
  reader.mark_sent(footer)
  reader.want([6])
  reader.cancel([5])
  expect reader.plan() == []
  reader.give_up(footer)
  expect answers(edit reader) == Transcript { refusals: [(6, :unavailable)] }
}

test "a number that's wanted again gets one new answer, and never the one that was dropped" {
  object = large_object()
  var reader = Reader.new(object.size, usual_prices)
  expect data_plan(edit reader, object, [5, 50, 90]).size == 3
  reader.give_up(range(1000, 1200))
  for _ in 0..each(1, 3) {
    reader.cancel([5, 50])
    reader.want([5, 50])
  }

  expect fetch(edit reader, object, []) == Transcript {
    rounds: [[range(18_000, 18_200)], [range(1000, 1200), range(10_000, 10_200)]],
    records: records([90, 50, 5]),
  }
}

test "a number that's wanted again gets only its new failure, if the footer fails both wants" {
  var reader = Reader.new(footer.end, usual_prices)
  reader.want([5])
  expect reader.plan() == [footer]
  reader.supply(footer.start, List.filled(40, u8(0)))
  reader.want([6])
  expect reader.plan() == [footer]
  reader.cancel([5])
  reader.want([5])
  reader.give_up(footer)
  expect answers(edit reader) == Transcript { refusals: [(6, :unavailable), (5, :unavailable)] }
}

test "a cancelled record isn't fetched again for its old bad bytes, and its neighbor stays held" {
  object = large_object()
  var reader = Reader.new(object.size, usual_prices)
  reader.supply(1000, List.filled(200, u8(0)) + object[1200..1400])
  expect data_plan(edit reader, object, [5, 50]) == [range(10_000, 10_200)]
  reader.cancel([5])
  expect fetch(edit reader, object, [6])
    == Transcript { rounds: [[range(10_000, 10_200)]], records: records([50, 6]) }
}

test "cancelling keeps the part of a record that came" {
  object = large_object()
  var reader = Reader.new(object.size, usual_prices)
  _ = data_plan(edit reader, object, [5])
  supply(edit reader, object, range(1000, 1100))
  reader.cancel([Int.min_value(), 5, Int.max_value()])
  expect fetch(edit reader, object, [5])
    == Transcript { rounds: [[range(1100, 1200)]], records: records([5]) }
}

test "a pool that releases its queued ranges after a cancel only sends those still of use" {
  object = large_object()
  var reader = Reader.new(object.size, usual_prices)
  queued = data_plan(edit reader, object, [10, 50, 90])
  for asked in queued { reader.mark_sent(asked) }
  reader.cancel([10, 50])
  for asked in queued { reader.release(asked) }
  expect queued.size == 3 and reader.plan() == [range(18_000, 18_200)]
}

test "a late bad reply to a cancelled request counts as supplied for the new want" {
  object = large_object()
  var reader = Reader.new(object.size, usual_prices)
  reader.mark_sent(data_plan(edit reader, object, [5])[0])
  reader.cancel([5])
  expect data_plan(edit reader, object, [5]) == [range(1000, 1200)]
  reader.supply(1000, List.filled(200, u8(0)))
  expect answers(edit reader) == Transcript { refusals: [(5, :damaged)] }
}

test "a ready record that's cancelled and wanted again comes after the other ready answers" {
  object = large_object()
  var reader = Reader.new(object.size, usual_prices)
  plan = data_plan(edit reader, object, [90, -1, 10, 50, 30])
  expect plan == [2000, 6000, 10_000, 18_000].map(start => range(start, start + 200))
  supply(edit reader, object, plan[2])
  reader.give_up(plan[1])
  supply(edit reader, object, plan[3])
  supply(edit reader, object, plan[0])
  reader.cancel([50])
  reader.want([50])
  expect reader.plan() == []

  expect reader.next() fails Unreadable { number: -1, reason: :no_such_record }
  expect reader.next() fails Unreadable { number: 30, reason: :unavailable }
  expect answers(edit reader) == Transcript { records: records([90, 10, 50]) }
}

test "a plan under a limit follows what's held, marked, cancelled and released" {
  object = large_object()
  var reader = Reader.new(object.size, usual_prices, longest_request: 700)
  _ = fetch(edit reader, object, [5])
  reader.want([4, 5, 6, 9])
  expect reader.plan() == [range(800, 1400), range(1800, 2000)]
  reader.mark_sent(range(800, 1000))
  expect reader.plan() == [range(1200, 1400), range(1800, 2000)]
  reader.cancel([6])
  expect reader.plan() == [range(1800, 2000)]
  reader.release(range(800, 1000))
  expect fetch(edit reader, object, [])
    == Transcript { rounds: [[range(800, 1000), range(1800, 2000)]], records: records([5, 9, 4]) }
}
