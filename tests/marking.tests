// Bytes that are on their way aren't planned again until they're released.

import byteranges { Prices, Reader }
import ./helpers {
  answers, data_plan, every_byte, fetch, footer, large_object, range, supply, usual_prices,
}

test "a released range is planned again, without the part that came" {
  object = large_object()
  var reader = Reader.new(object.size, usual_prices)
  plan = data_plan(edit reader, object, [10, 50, 90])
  expect plan == [range(2000, 2200), range(10_000, 10_200), range(18_000, 18_200)]
  for _ in 0..each(1, 3) {
    for asked in plan { reader.mark_sent(asked) }
  }

  expect reader.plan() == [] and not reader.is_done()
  supply(edit reader, object, range(10_000, 10_100))
  expect reader.plan() == []
  reader.release(range(10_000, 10_200))
  expect reader.plan() == [range(10_100, 10_200)]

  for reply in [range(10_100, 10_200), plan[0], plan[2]] { supply(edit reader, object, reply) }
  expect answers(edit reader).numbers() == [10, 50, 90] and reader.is_done()
}

test "a range passes over bytes that are on their way only if that's cheaper" {
  object = large_object()
  per_request = each(1000, 100)
  var reader = Reader.new(object.size, Prices { per_request, per_byte: 1 })
  expect data_plan(edit reader, object, [0, 1, 2]) == [range(0, 600)]
  reader.mark_sent(range(200, 400))
  expect reader.plan()
    == if per_request == 1000 { [range(0, 600)] } else { [range(0, 200), range(400, 600)] }
}

test "marks end with their round" {
  object = large_object()
  var reader = Reader.new(object.size, usual_prices, cache_bytes: 0)
  expect data_plan(edit reader, object, [4, 6]) == [range(800, 1400)]
  reader.mark_sent(range(800, 1400))
  supply(edit reader, object, range(800, 1000))
  supply(edit reader, object, range(1200, 1400))
  expect answers(edit reader).numbers() == [4, 6]
  expect data_plan(edit reader, object, [5]) == [range(1000, 1200)]
}

test "a mark does nothing to a round that's still to come" {
  object = large_object()
  var reader = Reader.new(object.size, usual_prices)
  reader.want([5])
  reader.mark_sent(every_byte)
  expect reader.plan() == [footer]
  reader.mark_sent(every_byte)
  supply(edit reader, object, footer)
  expect fetch(edit reader, object, []).numbers() == [5]
}
