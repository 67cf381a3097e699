// Bad bytes that a reader holds from before a round are fetched again, and not reported.

import byteranges { Prices, Reader, Reason }
import random
import ./helpers {
  Transcript, fetch, first_block, footer, large_object, numbered, object_of, padded, range, root,
  series, usual_prices,
}

test "one long bad reply doesn't cost the records in its gaps" {
  object = large_object()
  var zeroed = copy object
  zeroed[..first_block.start].fill(0)

  var reader = Reader.new(object.size, Prices { per_request: 1_000_000, per_byte: 1 })
  first = fetch(edit reader, zeroed, series(0, 50, step: 2000))
  expect first.rounds.last() == [range(0, 19_600_200)]
  expect first.refusals == series(0, 50, step: 2000).map(number => (number, Reason.damaged))

  others = series(1000, 49, step: 2000)
  expect fetch(edit reader, object, others) == Transcript {
    rounds: [[range(200_000, 19_400_200)]],
    records: others.map(number => (number, padded(number))),
  }
}

test "a bad footer, index and record that were supplied in advance are each fetched again" {
  object = large_object()
  var reader = Reader.new(object.size, usual_prices)
  reader.supply(0, List.filled(object.size, u8(0)))
  expect fetch(edit reader, object, [5]) == Transcript {
    rounds: [[footer], [root], [first_block], [range(1000, 1200)]],
    records: [(5, padded(5))],
  }
}

test "a record that was partly held is fetched again whole" {
  object = large_object()
  var reader = Reader.new(object.size, usual_prices)
  reader.supply(1000, List.filled(100, u8(0)))
  read = fetch(edit reader, object, [5])
  expect read.rounds[3..] == [[range(1100, 1200)], [range(1000, 1200)]]
  expect read.records == [(5, padded(5))] and read.refusals == []
}

test "a record that's damaged in the object takes one request, and is then reported once" {
  var object = large_object()
  object[1100] ^= 1
  var reader = Reader.new(object.size, usual_prices)
  first = fetch(edit reader, object, [4, 6])
  expect first.numbers() == [4, 6] and first.rounds.last() == [range(800, 1400)]
  for _ in 0..2 {
    expect fetch(edit reader, object, [5])
      == Transcript { rounds: [[range(1000, 1200)]], refusals: [(5, :damaged)] }
  }
}

test "a read ends with one answer for each number, even if every reply is bad" (seed: u32) {
  var rng = random.new(seed)
  object = object_of(numbered(27), 3)  // The index has three levels.
  var reader = Reader.new(object.size, Prices { per_request: rng.below(30), per_byte: 1 })

  // Some of the object's end is held and sound, so that a read can get down to any level.
  sound_from = rng.below(object.size + 1)
  reader.supply(sound_from, object[sound_from..])
  numbers = series(0, 27).filter(_ => rng.chance(0.5))
  var read = Transcript {}
  reader.want(numbers)
  for _ in 0..2 * 5 {
    // Bad bytes also come unasked, so the cache always has some to offer.
    reader.supply(0, rng.bytes(rng.below(object.size + 1)))
    for asked in reader.plan() { reader.supply(asked.start, rng.bytes(asked.size())) }
  }

  read.take_answers(edit reader)
  expect reader.is_done()
    and (read.numbers() + read.refusals.map(pair => pair.0)).sorted() == numbers
}

test "a held footer is fetched again, whichever way it's wrong" {
  records = numbered(7)
  object = object_of(records, 2)
  tail = range(object.size - 40, object.size)
  var changed = copy object[tail.start..]
  changed[0] ^= 1
  shorter = object_of(numbered(6), 2)
  (held, reason) = each(
    (changed, Reason.damaged),
    (List.filled(40, u8(0)), Reason.unknown_format),
    (copy shorter.last_items(40), Reason.wrong_size),
  )

  var reader = Reader.new(object.size, usual_prices)
  reader.supply(tail.start, held)
  var other = copy reader
  read = fetch(edit reader, object, [3])
  expect read.rounds[0] == [tail] and read.records == [(3, records[3])] and read.refusals == []

  // If the stored one is the same, it's reported after that one request.
  expect fetch(edit other, concat([object[..tail.start], held]), [3])
    == Transcript { rounds: [[tail]], refusals: [(3, reason)] }
}
