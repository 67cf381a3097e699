// Each of these reads is quick unless its work grows with the square of its size. In that case it
// runs into the limit that every test has.

import byteranges { Prices, Reader }
import ./helpers { Transcript, object_of }

test "planning again after each short reply doesn't go through every record" {
  count = 200_000
  object = object_of(List.filled(count, [7]), 1024)
  var reader = Reader.new(object.size, Prices { per_request: 100, per_byte: 1 })
  var read = Transcript {}
  reader.want(List.filled_by(count, number => number))
  while not reader.is_done() {
    for asked in reader.plan() {
      reader.supply(asked.start, object[asked.start..asked.end].first_items(4))
    }

    read.take_answers(edit reader)
  }

  expect read.records.size == count
}
