// Runs a reader beside a model that tracks each byte, with a caller who wants records at any time,
// and loses, cuts, repeats and reorders its replies.

import byteranges { ByteRange, Prices, Reader }
import random
import ./helpers { fetch, object_of, range }

type Model {
  fanout: Int,
  levels: List<List<ByteRange>>,  // Where each piece is. The records come first.
  cache: Cache,
  missing: List<Bool>,  // Marks the bytes that the current round still has to fetch.
  has_footer: Bool = false,
  levels_left: Size = 0,  // How many levels the batch has yet to start on.
  owed: Set<Int> = Set(),
  queued: List<Int> = [],
  batch: List<Int> = [],
}

// Each new run of bytes in a reply counts as 64 more than its size.
type Cache { limit: Size, is_held: List<Bool>, runs: List<ByteRange> = [] }

fn Cache.add(edit self, reply: ByteRange) {
  var at = max(reply.start, reply.end - @limit)
  while at < reply.end {
    end = at + (@is_held[at..reply.end].find(true) else (reply.end - at))
    if at < end { @runs.push(range(at, end)) }
    @is_held[at..end].fill(true)
    at = end + 1
  }

  @runs.sort_by(run => run.start)
  while @runs.sum(run => run.size() + 64) > @limit {
    lowest = @runs.remove(0)
    @is_held[lowest.start] = false
    if lowest.size() > 1 { @runs.insert(0, range(lowest.start + 1, lowest.end)) }
  }
}

fn varint_size(n: Int) -> Int {
  if n < 128 { 1 } else { 1 + varint_size(n / 128) }
}

fn Model.new(records: [List<u8>], fanout: Int, cache_bytes: Size) -> Model {
  var levels = List<List<ByteRange>>(), sizes = records.map(record => Int(record.size)), end = 0
  loop {
    var level = List<ByteRange>()
    for size in sizes {
      level.push(range(end, end + size))
      end += size
    }

    levels.push(level)
    if level.size == 1 {
      unmarked = List.filled(end + 40, false)
      cache = Cache { limit: cache_bytes, is_held: unmarked }
      return Model { fanout, levels, cache, missing: unmarked }
    }

    sizes = level.chunks(fanout).map(listed => {
      varint_size(listed[0].start) + listed.sum(piece => varint_size(piece.size()) + 4)
    })
  }
}

fn Model.start_round(edit self, pieces: [ByteRange]) {
  for piece in pieces {
    for at in piece.start..piece.end { @missing[at] = not @cache.is_held[at] }
  }
}

// Moves on until a round has something to fetch, or nothing more is wanted.
fn Model.advance(edit self) {
  while not @missing.has(true) {
    if @levels_left > 0 {
      @levels_left -= 1
      per_piece = @fanout.pow(@levels_left)
      @start_round(@batch.map(number => @levels[@levels_left][number / per_piece]))
    } else if @queued.is_empty() {
      break
    } else if @has_footer {
      @batch = @queued.take()
      @levels_left = @levels.size
    } else {
      @has_footer = true
      @start_round([range(@missing.size - 40, @missing.size)])
    }
  }
}

fn Model.supply(edit self, reply: ByteRange) {
  @missing[reply.start..reply.end].fill(false)
  @cache.add(reply)
}

// The lowest cost of the bytes so far, with a request still open and with none.
fn lowest_cost(must_fetch: [Bool], prices: Prices) -> Int {
  var open: Int = prices.per_request, closed = 0
  for is_needed in must_fetch {
    open = min(open, closed + prices.per_request) + prices.per_byte
    closed = if is_needed { open } else { min(open, closed) }
  }

  closed
}

fn run(seed: u32, cache_bytes: Size) {
  var rng = random.new(seed)
  records = List.filled_by(1 + rng.below(30), _ => rng.bytes(rng.below(4) * rng.below(8)))
  fanout = 2 + rng.below(4)
  unit = [1, 1000, 1 << 40][rng.below(3)]
  prices = Prices { per_request: rng.below(40 * unit), per_byte: rng.below(4 * unit) }
  object = object_of(records, fanout)
  var model = Model.new(records, fanout, cache_bytes)
  expect model.missing.size == object.size

  var reader = Reader.new(object.size, prices, cache_bytes)
  var asked = List<ByteRange>()
  for _ in 0..150 {
    match rng.below(8) {
      0 => {
        numbers = List.filled_by(rng.below(5), _ => rng.below(records.size))
        reader.want(numbers)
        for number in numbers {
          if model.owed.add(number) { model.queued.push(number) }
        }
      }
      1 | 2 => {
        plan = reader.plan()
        asked = asked.last_items(2) + plan  // Some replies are to earlier rounds.
        model.advance()
        expect_cheapest(plan, model.missing, prices)
      }
      3 => if reader.next() is some(record) {
        expect model.owed.swap_remove(record.number) and record.bytes == records[record.number]
      }
      else => if rng.choice(asked) is some(whole) {
        start = if rng.chance(0.2) { whole.start + rng.below(whole.size()) } else { whole.start }
        end = if rng.chance(0.2) { start + rng.below(whole.end - start) } else { whole.end }
        reader.supply(start, object[start..end])
        model.supply(range(start, end))
      }
    }

    expect reader.is_done() == model.owed.is_empty()
  }

  rest = fetch(edit reader, object, [])
  expect rest.records.sorted()
    == model.owed.keys().sorted().map(number => (number, records[number]))
  expect reader.plan() == [] and reader.next() is none
}

fn expect_cheapest(plan: [ByteRange], must_fetch: [Bool], prices: Prices) {
  var left = copy must_fetch
  for asked in plan {
    expect left[asked.start] and left[asked.end - 1]
    left[asked.start..asked.end].fill(false)
  }

  expect not left.has(true)
  cost = plan.sum(asked => prices.per_request + asked.size() * prices.per_byte)
  expect cost == lowest_cost(must_fetch, prices)
}

test "each round is the cheapest way to get the bytes that were never supplied" (seed: u32) {
  run(seed, 1 << 30)
}

test "with a small cache, records come once, and only forgotten bytes twice" (seed: u32, kept: u8) {
  run(seed, 4 * Int(kept))
}
