// Each of these reads is quick unless its work grows with the square of its size. In that case it
// runs into the limit that every test has. test/speed.stet times the largest reads by a real clock.

import byteranges { ByteRange, Prices, Reader }
import random
import ./helpers {
  Transcript, answers, fetch, free_requests, no_limit, object_of, plan_reaching, range, series,
  supply, supply_rounds, usual_prices,
}

test "planning again after each short reply doesn't go through every record" {
  count = 200_000
  object = object_of(List.filled(count, [7]), 1024)
  var reader = Reader.new(object.size, Prices { per_request: 100, per_byte: 1 })
  var read = Transcript {}
  reader.want(series(0, count))
  while not reader.is_done() {
    for asked in reader.plan() {
      reader.supply(asked.start, object[asked.start..asked.end].first_items(4))
    }

    read.take_answers(edit reader)
  }

  expect read.records.size == count
}

// The caller fetches a round in a few streams, a byte at a time, and asks for a plan after each.
// No plan has more ranges than there are streams, so each should take only a little work.
test "a short plan is quick, whatever the records, the prices and the order of the replies" {
  size = 120_000
  (record_size, step) = each((1, 1), (1, 3), (size / 2, 1))
  (streams, is_backwards, per_byte) = each((1, false, 1), (4, true, 1), (4, false, 0))
  count = size / record_size
  object = object_of(List.filled(count, List.filled(record_size, u8(7))), 1024)
  var reader = Reader.new(object.size, Prices { per_request: 100, per_byte })
  reader.supply(size, object[size..])
  reader.want(series(0, count / step, step))

  length = size / streams
  for done in 0..length {
    for stream in 0..streams {
      expect reader.plan().size <= streams
      at = stream * length + if is_backwards { length - 1 - done } else { done }
      supply(edit reader, object, range(at, at + 1))
    }
  }

  read = answers(edit reader)
  expect read.records.size == count / step and reader.is_done()
}

// Returns an object of one-byte records, and a reader that holds its index and wants every other.
fn every_other(
  count: Size,
  prices: Prices,
  longest_request: Size = no_limit,
) -> (List<u8>, Reader) {
  object = object_of(List.filled(2 * count, [7]), 1024)
  var reader = Reader.new(object.size, prices, longest_request: longest_request)
  reader.supply(2 * count, object[2 * count..])
  reader.want(series(0, count, step: 2))
  (object, reader)
}

test "marking and releasing a long range for each short reply doesn't go through every record" {
  var (object, reader) = every_other(100_000, Prices { per_request: 100, per_byte: 1 })
  while reader.plan() is [asked] {
    reader.mark_sent(asked)
    supply(edit reader, object, range(asked.start, asked.start + 1))
    reader.release(asked)
  }

  expect answers(edit reader).records.size == 100_000
}

test "many requests can be marked, and then fail in any order, with a plan after each" {
  var (object, reader) = every_other(100_000, free_requests)
  var plan = reader.plan(), rng = random.new(1)
  rng.shuffle(edit plan)
  for asked in plan { reader.mark_sent(asked) }
  for asked in plan { reader.release(asked) }
  expect reader.plan().size == 100_000

  reader.mark_sent(range(0, object.size))
  for asked in plan {
    reader.release(asked)
    expect reader.plan() == [asked]
    if asked.start % 4 == 0 { supply(edit reader, object, asked) } else { reader.give_up(asked) }
  }

  read = answers(edit reader)
  expect read.records.size == 50_000 and read.refusals.size == 50_000
}

// The ways in which a record can stop being needed.
type Ending = supplied | marked_and_supplied | cancelled | given_up

fn end_record(edit reader: Reader, object: [u8], number: Size, ending: Ending) {
  record = range(number, number + 1)
  if ending is :marked_and_supplied { reader.mark_sent(record) }
  match ending {
    :supplied | :marked_and_supplied => supply(edit reader, object, record)
    :cancelled => reader.cancel([number])
    :given_up => reader.give_up(record)
  }
}

// Some of the records are held already, and the others end one at a time, with a plan after each.
// Every hole that they leave is worth passing over, so each plan is one range.
test "a short plan is quick, however many holes it passes over and whatever made them" {
  count = 200_000
  (held_chance, is_shuffled, limit) =
    each((0.5, false, no_limit), (0.0, true, no_limit), (0.3, true, count))
  (ending, is_pooled) = (each(Ending.all), each(false, true))
  var rng = random.new(1)
  object = object_of(List.filled(count, [7]), 1024)
  prices = Prices { per_request: count, per_byte: 1 }
  var reader = Reader.new(object.size, prices, longest_request: limit)
  reader.supply(count, object[count..])
  var numbers = List<Size>()
  for number in 0..count {
    if rng.chance(held_chance) {
      supply(edit reader, object, range(number, number + 1))
    } else {
      numbers.push(number)
    }
  }

  if is_shuffled { rng.shuffle(edit numbers) }
  reader.want(series(0, count))
  for number in numbers {
    [asked] = reader.plan() else panic("a plan is one range")
    expect asked.start <= number < asked.end
    if is_pooled { reader.mark_sent(asked) }
    end_record(edit reader, object, number, ending)
    if is_pooled { reader.release(asked) }
  }

  read = answers(edit reader)
  expect read.records.size
    == count - if ending is :cancelled | :given_up { numbers.size } else { 0 }
  expect read.refusals.size == if ending is :given_up { numbers.size } else { 0 }
  expect reader.is_done()
}

test "a short plan is quick after one reply has brought most of a long one" {
  var (object, reader) = every_other(600_000, free_requests)
  expect reader.plan().size == 600_000
  supply(edit reader, object, range(1, object.size))
  for _ in 0..100_000 { expect reader.plan() == [range(0, 1)] }
}

test "a pool that marks only what it sends doesn't have every record cut up again for each reply" {
  var (object, reader) = every_other(500_000, Prices { per_request: 1_000_000, per_byte: 1 }, 200)
  var flying = List<ByteRange>(), rng = random.new(1)
  loop {
    for asked in reader.plan().first_items(16 - flying.size) {
      reader.mark_sent(asked)
      flying.push(asked)
    }

    if flying.is_empty() { break }
    ended = flying.swap_remove(rng.below(flying.size))
    if rng.chance(0.98) { supply(edit reader, object, ended) }
    reader.release(ended)
  }

  expect answers(edit reader).records.size == 500_000
}

test "a million records are planned under a limit, and again after each reply" {
  set_time_limit(120s)
  object = object_of(List.filled(2_000_000, List.filled(10, u8(7))), 1024)
  limit = each(1_000_000, 1000)
  var reader = Reader.new(object.size, usual_prices, longest_request: limit)
  records = range(0, 2_000_000 * 10)
  var plan = plan_reaching(edit reader, object, series(0, 1_000_000, step: 2), records)
  expect plan == List.filled_by(records.end / limit, i => range(i * limit, (i + 1) * limit - 10))
  for asked in plan { reader.mark_sent(asked) }

  var rng = random.new(1)
  rng.shuffle(edit plan)
  for asked in plan {
    supply(edit reader, object, asked)
    expect reader.plan() == []
  }

  expect answers(edit reader).numbers() == series(0, 1_000_000, step: 2) and reader.is_done()
}

test "cancelling one number doesn't go through the others, wherever they've got to" {
  count = 200_000
  object = object_of(List.filled(count, [7]), 1024)
  var reader = Reader.new(object.size, free_requests)
  reader.want(series(0, count))

  // The rounds are for the footer, two levels of the index and the records.
  supply_rounds(edit reader, object, each(0..=4))
  _ = reader.plan()
  (first, step) = each((0, 1), (count - 1, -1))
  for number in series(first, count, step) {
    reader.cancel([number])
    if number % 2 == 0 {
      reader.want([number])
      reader.cancel([number])
    }
  }

  expect reader.is_done() and reader.plan() == [] and reader.next() is none
}

// The three queries are under one index block, and the last record is under another.
test "cancelling a query is quick, whatever was cancelled before and wherever each had got to" {
  size = 100_000
  object = object_of(List.filled(3 * size + 1, [7]), 3 * size)
  var reader = Reader.new(object.size, free_requests, cache_bytes: 0)
  _ = fetch(edit reader, object, [0])
  var queries = List.filled_by(3, i => series(i * size, size))

  // The first query's answers are ready. The others are at the root, the block or the records.
  reader.want(queries[0])
  supply_rounds(edit reader, object, 3)
  reader.want(queries[1] + queries[2] + [3 * size])
  supply_rounds(edit reader, object, each(0..3))
  for choices in reverse 1..=3 {
    _ = reader.plan()
    reader.cancel(queries.remove(each(0..choices)))
  }

  expect fetch(edit reader, object, []).numbers() == [3 * size]
}

test "untaken answers don't slow a query, wherever it's cancelled, and even if it's repeated" {
  (untaken, queries) = (200_000, 30_000)
  object = object_of(List.filled(untaken + queries, [7]), 64)
  var reader = Reader.new(object.size, free_requests, cache_bytes: 0)
  reader.want(series(0, untaken))
  supply_rounds(edit reader, object, 5)

  // It's cancelled at the root, a level below, its record, or once its answer is ready.
  (rounds, step) = (each(0, 1, 3, 4), each(0, 1))
  for number in series(untaken, queries, step) {
    reader.want([number])
    supply_rounds(edit reader, object, rounds)
    _ = reader.plan()
    reader.cancel([number])
  }

  read = fetch(edit reader, object, [untaken])
  expect read.numbers() == series(0, untaken + 1) and read.refusals == []
}

test "cancelling one untaken answer and wanting it again doesn't go through the others" {
  count = 200_000
  object = object_of(List.filled(count, [7]), 64)
  var reader = Reader.new(object.size, free_requests)
  reader.want(series(0, count))
  supply_rounds(edit reader, object, 5)
  again = series(0, count / 5, step: 5)
  for number in again {
    reader.cancel([number])
    reader.want([number])
    expect reader.plan() == []
  }

  numbers = answers(edit reader).records.map(pair => pair.0)
  expect numbers == series(0, count).filter(number => number % 5 != 0) + again
}
