// Runs a reader beside a model that tracks each byte, with a caller who wants records at any time,
// and loses, cuts, repeats and reorders its replies.

import byteranges { ByteRange, Prices, Reader }
import random
import ./helpers { fetch, object_of, range }

type Model {
  fanout: Int,
  levels: List<List<ByteRange>>,  // Where each piece is. The records come first.
  supplied: List<Bool>,
  owed: Set<Int> = Set(),
  queued: List<Int> = [],
  batch: List<Int> = [],
}

fn varint_size(n: Int) -> Int {
  if n < 128 { 1 } else { 1 + varint_size(n / 128) }
}

fn Model.new(records: [List<u8>], fanout: Int) -> Model {
  var levels = List<List<ByteRange>>(), sizes = records.map(record => Int(record.size)), end = 0
  loop {
    var level = List<ByteRange>()
    for size in sizes {
      level.push(range(end, end + size))
      end += size
    }

    levels.push(level)
    if level.size == 1 {
      return Model { fanout, levels, supplied: List.filled(end + 40, false) }
    }

    sizes = level.chunks(fanout).map(listed => {
      varint_size(listed[0].start) + listed.sum(piece => varint_size(piece.size()) + 4)
    })
  }
}

fn Model.lacking(self, pieces: [ByteRange]) -> List<Bool> {
  var lacking = List.filled(@supplied.size, false)
  for piece in pieces {
    for at in piece.start..piece.end { lacking[at] = not @supplied[at] }
  }

  lacking
}

// Marks the bytes that the next round has to fetch, if the reader forgets nothing.
fn Model.next_round(edit self) -> List<Bool> {
  footer = @lacking([range(@supplied.size - 40, @supplied.size)])
  if footer.has(true) and not @owed.is_empty() { return footer }
  loop {
    for level, pieces in reverse @levels {
      lacking = @lacking(@batch.map(number => pieces[number / @fanout.pow(level)]))
      if lacking.has(true) { return lacking }
    }

    @batch = @queued.take()
    if @batch.is_empty() { return @lacking([]) }
  }
}

// The lowest cost of the bytes so far, with a request still open and with none.
fn lowest_cost(must_fetch: [Bool], prices: Prices) -> Int {
  var open: Int = prices.per_request, closed = 0
  for is_needed in must_fetch {
    open = min(open, closed + prices.per_request) + prices.per_byte
    closed = if is_needed { open } else { min(open, closed) }
  }

  closed
}

fn run(seed: u32, cache_bytes: Size?) {
  var rng = random.new(seed)
  records = List.filled_by(1 + rng.below(30), _ => rng.bytes(rng.below(4) * rng.below(8)))
  fanout = 2 + rng.below(4)
  prices = Prices { per_request: rng.below(40), per_byte: rng.below(4) }
  object = object_of(records, fanout)
  var model = Model.new(records, fanout)
  expect model.supplied.size == object.size

  var reader = Reader.new(object.size, prices, cache_bytes else (1 << 30))
  var asked = List<ByteRange>()
  for _ in 0..150 {
    match rng.below(8) {
      0 => {
        numbers = List.filled_by(rng.below(5), _ => rng.below(records.size))
        reader.want(numbers)
        for number in numbers {
          if model.owed.add(number) { model.queued.push(number) }
        }
      }
      1 | 2 => {
        plan = reader.plan()
        asked = asked.last_items(2) + plan  // Some replies are to earlier rounds.
        if cache_bytes is none { expect_cheapest(plan, model.next_round(), prices) }
      }
      3 => if reader.next() is some(record) {
        expect model.owed.swap_remove(record.number) and record.bytes == records[record.number]
      }
      else => if rng.choice(asked) is some(whole) {
        start = if rng.chance(0.2) { whole.start + rng.below(whole.size()) } else { whole.start }
        end = if rng.chance(0.2) { start + rng.below(whole.end - start) } else { whole.end }
        reader.supply(start, object[start..end])
        model.supplied[start..end].fill(true)
      }
    }

    expect reader.is_done() == model.owed.is_empty()
  }

  rest = fetch(edit reader, object, [])
  expect rest.records.sorted()
    == model.owed.keys().sorted().map(number => (number, records[number]))
  expect reader.plan() == [] and reader.next() is none
}

fn expect_cheapest(plan: [ByteRange], must_fetch: [Bool], prices: Prices) {
  var left = copy must_fetch
  for asked in plan {
    expect left[asked.start] and left[asked.end - 1]
    left[asked.start..asked.end].fill(false)
  }

  expect not left.has(true)
  cost = plan.sum(asked => prices.per_request + asked.size() * prices.per_byte)
  expect cost == lowest_cost(must_fetch, prices)
}

test "each round is the cheapest way to get the bytes that were never supplied" (seed: u32) {
  run(seed, none)
}

test "each wanted record is delivered once, however little the cache holds" (seed: u32, kept: u8) {
  run(seed, 4 * Int(kept))
}
