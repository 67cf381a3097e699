// A record or an index block that's longer than the reader's largest piece is refused. The tests
// that forge an object are in ../forging.tests.

import byteranges { Prices, Reader }
import ./helpers {
  Transcript, fetch, first_block, footer, large_object, object_of, padded, random_records, range,
  root, usual_prices,
}

test "an index block that's too long costs only the numbers under it, each time they're wanted" {
  object = large_object()
  var reader = Reader.new(object.size, usual_prices, largest_piece: 6145)
  expect fetch(edit reader, object, [5, 2000]) == Transcript {
    rounds: [[footer], [root], [first_block], [range(1000, 1200)]],
    records: [(5, padded(5))],
    refusals: [(2000, :too_large)],
  }

  expect fetch(edit reader, object, [2000]) == Transcript { refusals: [(2000, :too_large)] }
}

test "the footer is fetched even if it's longer than the largest piece" {
  object = large_object()
  var reader = Reader.new(object.size, usual_prices, largest_piece: 0)
  expect fetch(edit reader, object, [5])
    == Transcript { rounds: [[footer]], refusals: [(5, :too_large)] }
}

test "a record that's too long is refused even if it's held, and its neighbors stay held" {
  object = object_of(random_records([10, 101, 10]), 1024)
  var reader = Reader.new(object.size, usual_prices, largest_piece: 100)
  reader.supply(0, object)
  expect fetch(edit reader, object, [1]) == Transcript { refusals: [(1, :too_large)] }
  read = fetch(edit reader, object, [0, 2])
  expect read.rounds == [] and read.numbers() == [0, 2]
}

test "a range passes over a refused record, like any other gap, when that's cheaper" {
  (size, plan) = each((999, [range(0, 1019)][..]), (1000, [range(0, 10), range(1010, 1020)][..]))
  object = object_of(random_records([10, size, 10]), 1024)
  var reader = Reader.new(object.size, usual_prices, largest_piece: 100)
  read = fetch(edit reader, object, [0, 1, 2])
  expect read.rounds[2] == plan and read.numbers() == [0, 2] and read.refusals == [(1, :too_large)]
}

test "where bytes are free, a range passes over a refused record unless the limit stops it" {
  object = object_of(random_records([10, 5000, 10]), 1024)
  prices = Prices { per_request: 1, per_byte: 0 }
  unlimited = Reader.new(object.size, prices, largest_piece: 100)
  limited = Reader.new(object.size, prices, longest_request: 1000, largest_piece: 100)
  var (reader, plan) =
    each((unlimited, [range(0, 5020)][..]), (limited, [range(0, 10), range(5010, 5020)][..]))
  read = fetch(edit reader, object, [0, 1, 2])
  expect read.rounds[2] == plan and read.numbers() == [0, 2] and read.refusals == [(1, :too_large)]
}

test "with a largest piece of 0, only the footer is fetched, even if it's all of the object" {
  (object, expected) = each(
    (object_of([[]], 1024), Transcript { rounds: [[range(0, 40)]], records: [(0, [])] }),
    (object_of([[7]], 1024), Transcript { rounds: [[range(1, 41)]], refusals: [(0, :too_large)] }),
    (
      List.filled(39, u8(0)),
      Transcript { rounds: [[range(0, 39)]], refusals: [(0, :unknown_format)] },
    ),
    (List<u8>(), Transcript { refusals: [(0, :unknown_format)] }),
  )

  var reader = Reader.new(object.size, usual_prices, largest_piece: 0)
  expect fetch(edit reader, object, [0]) == expected
}
