// A full cache forgets first what has gone longest without being supplied or used.

import byteranges { Reader }
import random
import ./helpers {
  fetch, free_requests, large_object, object_of, padded, range, series, supply, usual_prices,
}

const mib = 1 << 20

test "after a scan, records from earlier in the object are still cached" {
  object = large_object()
  var reader = Reader.new(object.size, usual_prices, cache_bytes: mib)
  _ = fetch(edit reader, object, series(80_000, 10_000))
  numbers = series(0, 100, step: 10)
  _ = fetch(edit reader, object, numbers)
  for _ in 1..100 {
    read = fetch(edit reader, object, numbers)
    expect read.rounds == [] and read.numbers() == numbers
  }
}

test "a record that's read between scans stays cached" {
  object = large_object()
  var reader = Reader.new(object.size, usual_prices, cache_bytes: mib)
  _ = fetch(edit reader, object, [0])
  for first in 50_000..70_000 by 1000 {
    _ = fetch(edit reader, object, series(first, 1000))
    read = fetch(edit reader, object, [0])
    expect read.rounds == [] and read.records == [(0, padded(0))]
  }
}

test "an end that's supplied in advance, and fills the cache, keeps its index" {
  object = large_object()
  var reader = Reader.new(object.size, usual_prices, cache_bytes: 65_536)
  reader.supply(object.size - 65_536, object.last_items(65_536))
  expect fetch(edit reader, object, [99_999]).rounds == [[range(19_999_800, 20_000_000)]]
}

// Returns an object of 3,000 records of 1,000 bytes each.
fn long_records() -> List<u8> { object_of(List.filled(3000, List.filled(1000, u8(7))), 100) }

// Three records and their index take at most ten parts of 64 KiB, which leaves room for each scan.
test "records that keep being read stay cached, wherever they and the scans are" (seed: u32) {
  var rng = random.new(seed)
  object = long_records()
  var reader = Reader.new(object.size, usual_prices, cache_bytes: mib)
  _ = fetch(edit reader, object, series(rng.below(1500), rng.below(1500)))
  favorites = List.filled_by(3, _ => rng.below(3000))
  _ = fetch(edit reader, object, favorites)
  for _ in 0..10 {
    _ = fetch(edit reader, object, series(rng.below(2800), rng.below(200)))
    expect fetch(edit reader, object, favorites).rounds == []
  }
}

// Some of these records are in each part that the scan left, so every part keeps being used. The
// cache still has to find room for the others, and not just swap them with each other for ever.
test "a read that fits in the cache soon makes no requests, whatever filled it" (seed: u32) {
  var rng = random.new(seed)
  object = long_records()
  var reader = Reader.new(object.size, usual_prices, cache_bytes: mib)
  first = rng.below(1800)
  _ = fetch(edit reader, object, series(first, 1200))
  favorites = series(first, 30, step: 40) + List.filled_by(rng.below(100), _ => rng.below(3000))
  for _ in 0..10 { _ = fetch(edit reader, object, favorites) }
  expect fetch(edit reader, object, favorites).rounds == []
}

// Measured by hand, a part really takes up to 230 bytes more than its size.
test "a cache holds no more small replies than its memory has room for" {
  size = each(1, 200)
  object = object_of(List.filled(20_000, List.filled(size, u8(7))), 1024)
  var reader = Reader.new(object.size, free_requests, cache_bytes: mib)
  for number in 0..20_000 {
    supply(edit reader, object, range(number * size, (number + 1) * size))
  }

  [.., missing] = fetch(edit reader, object, series(0, 20_000)).rounds else panic("no rounds")
  held = 20_000 - missing.sum(asked => asked.size()) / size
  expect mib * 3 / 4 < held * (size + 230) <= mib
}
