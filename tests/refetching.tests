// Bad bytes that a reader holds from before a round are fetched again, and not reported.

import byteranges { Prices, Reader, Reason }
import ./helpers { Transcript, fetch, large_object, padded, range, series, usual_prices }

test "one long bad reply doesn't cost the records in its gaps" {
  object = large_object()
  var zeroed = copy object
  zeroed[..20_000_000].fill(0)

  var reader = Reader.new(object.size, Prices { per_request: 1_000_000, per_byte: 1 })
  first = fetch(edit reader, zeroed, series(0, 50, step: 2000))
  expect first.rounds.last() == [range(0, 19_600_200)]
  expect first.refusals == series(0, 50, step: 2000).map(number => (number, Reason.damaged))

  others = series(1000, 49, step: 2000)
  expect fetch(edit reader, object, others) == Transcript {
    rounds: [[range(200_000, 19_400_200)]],
    records: others.map(number => (number, padded(number))),
  }
}

test "a bad footer, index and record that were supplied in advance are each fetched again" {
  object = large_object()
  var reader = Reader.new(object.size, usual_prices)
  reader.supply(0, List.filled(20_601_011, u8(0)))
  expect fetch(edit reader, object, [5]) == Transcript {
    rounds: [
      [range(20_600_971, 20_601_011)],
      [range(20_600_379, 20_600_971)],
      [range(20_000_000, 20_006_145)],
      [range(1000, 1200)],
    ],
    records: [(5, padded(5))],
  }
}

test "a record that was partly held is fetched again whole" {
  object = large_object()
  var reader = Reader.new(object.size, usual_prices)
  reader.supply(1000, List.filled(100, u8(0)))
  read = fetch(edit reader, object, [5])
  expect read.rounds[3..] == [[range(1100, 1200)], [range(1000, 1200)]]
  expect read.records == [(5, padded(5))] and read.refusals == []
}

test "a record that's damaged in the object takes one request, and is then reported once" {
  var object = large_object()
  object[1100] ^= 1
  var reader = Reader.new(object.size, usual_prices)
  first = fetch(edit reader, object, [4, 6])
  expect first.numbers() == [4, 6] and first.rounds.last() == [range(800, 1400)]
  for _ in 0..2 {
    expect fetch(edit reader, object, [5])
      == Transcript { rounds: [[range(1000, 1200)]], refusals: [(5, :damaged)] }
  }
}
