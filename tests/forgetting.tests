// A full cache forgets first what has gone longest without being supplied or used.

import byteranges { Reader }
import ./helpers { fetch, large_object, padded, range, series, usual_prices }

const mib = 1 << 20

test "after a scan, records from earlier in the object are still cached" {
  object = large_object()
  var reader = Reader.new(object.size, usual_prices, cache_bytes: mib)
  _ = fetch(edit reader, object, series(80_000, 10_000))
  numbers = series(0, 100, step: 10)
  _ = fetch(edit reader, object, numbers)
  for _ in 1..100 {
    read = fetch(edit reader, object, numbers)
    expect read.rounds == [] and read.numbers() == numbers
  }
}

test "a record that's read between scans stays cached" {
  object = large_object()
  var reader = Reader.new(object.size, usual_prices, cache_bytes: mib)
  _ = fetch(edit reader, object, [0])
  for first in 50_000..70_000 by 1000 {
    _ = fetch(edit reader, object, series(first, 1000))
    read = fetch(edit reader, object, [0])
    expect read.rounds == [] and read.records == [(0, padded(0))]
  }
}

test "an end that's supplied in advance, and fills the cache, keeps its index" {
  object = large_object()
  var reader = Reader.new(object.size, usual_prices, cache_bytes: 65_536)
  reader.supply(object.size - 65_536, object.last_items(65_536))
  expect fetch(edit reader, object, [99_999]).rounds == [[range(19_999_800, 20_000_000)]]
}
