// Times some large reads, and fails if one takes too long. tests/speed.tests has more of each kind,
// at smaller sizes.

import byteranges { ByteRange, Prices, Reader, Writer }
import random

const usual_prices = Prices { per_request: 1000, per_byte: 1 }
const reply_size = 1400

data Untrue { what: Text }
type Read { object: [u8], record_size: Size, reader: Reader, delivered: List<Int> = [] }

fn write(record_count: Size, record_size: Size) -> List<u8> {
  var writer = Writer.new()
  for number in 0..record_count { writer.add(number.zero_pad(record_size)) }
  writer.finish()
}

fn series(first: Int, count: Size, step: Int = 1) -> List<Int> {
  List.filled_by(count, i => first + i * step)
}

fn insist(holds: Bool, what: Str) {
  if not holds { fail Untrue { what } }
}

fn report(what: Str, started: MonotonicTime, limit: Duration) {
  took = Clock.monotonic() - started
  Console.print("{what} took {took}")
  insist(took < limit, "{what} takes under {limit}")
}

fn Read.new(object: [u8], record_size: Size, prices: Prices = usual_prices) -> Read {
  Read { object, record_size, reader: Reader.new(object.size, prices) }
}

fn Read.supply(edit self, range: ByteRange) {
  @reader.supply(range.start, @object[range.start..range.end])
}

// Supplies each plan until there's none, or one is `last`.
fn Read.supply_until(edit self, last: [ByteRange] = []) {
  loop {
    plan = @reader.plan()
    if plan == last { return }
    insist(not plan.is_empty(), "some plan is {last}")
    for range in plan { @supply(range) }
  }
}

fn Read.take_answers(edit self) {
  while @reader.next() is some(record) {
    digits = record.bytes.last_items(10)
    insist(record.bytes.size == @record_size and digits.to_int() == record.number, "it's right")
    @delivered.push(record.number)
  }
}

fn Read.expect_delivered(edit self, numbers: [Int]) {
  @take_answers()
  insist(@delivered.take().sorted() == numbers and @reader.is_done(), "each record comes once")
}

fn read_with_a_warm_cache() {
  object = write(1_000_000, 200)
  var read = Read.new(object, 200)
  read.reader.want(series(0, 100_000, step: 10))
  read.supply_until()
  read.expect_delivered(series(0, 100_000, step: 10))

  started = Clock.monotonic()
  read.reader.want(series(0, 1_000_000))
  read.supply_until([ByteRange { start: 200, end: 200_000_000 }])
  while not read.reader.is_done() {
    first = read.reader.plan()[0]
    read.supply(ByteRange { start: first.start, end: min(first.start + reply_size, first.end) })
    read.take_answers()
  }

  report("a read with a warm cache", started, 5s)
  read.expect_delivered(series(0, 1_000_000))
}

fn read_out_of_order() {
  object = write(2_000_000, 200)
  whole = ByteRange { start: 0, end: 400_000_000 }
  var starts = series(0, whole.end.ceil_div(reply_size), reply_size), rng = random.new(1)
  rng.shuffle(edit starts)

  started = Clock.monotonic()
  var read = Read.new(object, 200, Prices { per_request: 1_000_000, per_byte: 1 })
  read.reader.want(series(0, 2_000_000))
  read.supply_until([whole])
  for start in starts {
    read.supply(ByteRange { start, end: min(start + reply_size, whole.end) })
    _ = read.reader.plan()
    read.take_answers()
  }

  report("a read with shuffled replies", started, 10s)
  read.expect_delivered(series(0, 2_000_000))
}

// Wants every other record, and once those are planned, cancels all but the first and the last.
fn cancel_most_of_a_million(object: [u8]) {
  first = ByteRange { start: 0, end: 10 }
  last = ByteRange { start: 19_999_980, end: 19_999_990 }

  started = Clock.monotonic()
  var read = Read.new(object, 10)
  read.reader.want(series(0, 1_000_000, step: 2))
  read.supply_until([ByteRange { start: first.start, end: last.end }])
  var cancelled = series(2, 999_998, step: 2), rng = random.new(1)
  rng.shuffle(edit cancelled)
  for numbers in cancelled.chunks(10_000) {
    read.reader.cancel(numbers)
    plan = read.reader.plan()
    insist(plan[0].start == first.start and plan.last()?.end == last.end, "a plan keeps its ends")
  }

  insist(read.reader.plan() == [first, last], "just the two records that are left are planned")
  for (replies, numbers) in [([first, last], [0, 1_999_998]), ([last, first], [1_999_998, 0])] {
    var ending = copy read
    for reply in replies { ending.supply(reply) }
    ending.take_answers()
    insist(ending.delivered == numbers and ending.reader.is_done(), "they come as their bytes do")
  }

  report("cancelling most of a million", started, 10s)
}

fn cancel_ready_answers(object: [u8]) {
  var read = Read.new(object, 10)
  read.reader.want(series(0, 100_000))
  read.supply_until()
  read.reader.want(series(200_000, 100_000) + series(400_000, 100_000) + [1_999_999])
  block = ByteRange { start: 30_013_756, end: 30_019_340 }
  insist(read.reader.plan() == [block], "the plan is the index block of 1999999")
  for first in [400_000, 200_000, 0] {
    started = Clock.monotonic()
    read.reader.cancel(series(first, 100_000))
    insist(read.reader.plan() == [block], "the plan stays the same")
    report("cancelling from {first}", started, 1s)
  }

  read.supply_until()
  read.expect_delivered([1_999_999])
}

fn cancel_with_answers_untaken(object: [u8]) {
  var read = Read.new(object, 10)
  read.reader.want(series(0, 1_000_000))
  read.supply_until()

  started = Clock.monotonic()
  for query in 0..10_000 {
    read.reader.want([1_100_000 + 7 * query])
    _ = read.reader.plan()
    read.reader.cancel([1_100_000 + 7 * query])
    insist(read.reader.next()?.number == query, "the oldest answer comes first")
  }

  report("cancelling with answers untaken", started, 2s)
  read.expect_delivered(series(10_000, 990_000))
}

fn main() {
  read_with_a_warm_cache()
  read_out_of_order()

  object = write(2_000_000, 10)
  cancel_most_of_a_million(object)
  cancel_ready_answers(object)
  cancel_with_answers_untaken(object)
}
