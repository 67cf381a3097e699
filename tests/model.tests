// Runs a reader beside a model that tracks each byte, with a caller who wants records at any time,
// and loses, cuts, repeats, reorders and damages its replies, and may mark, release or give up on
// ranges, and cancel numbers.

import byteranges { ByteRange, Prices, Reader }
import random
import ./cheapest { expect_cheapest }
import ./helpers { object_of, range, supply }

type Model {
  fanout: Int,
  largest_piece: Size,
  levels: List<List<ByteRange>>,  // Where each piece is. The records come first.
  cache: Cache,
  missing: List<Bool>,  // Marks the bytes that the current round still has to fetch.
  is_sent: List<Bool>,
  is_wrong: List<Bool>,     // Marks the bad ones among those that it has.
  open: List<Fetch> = [],   // The round's unfinished pieces.
  again: List<Fetch> = [],  // Those that failed with old bytes, for one extra round.
  has_footer: Bool = false,
  levels_left: Size = 0,  // How many levels the batch has yet to start on.
  owed: Set<Int> = Set(),
  queued: List<Int> = [],
  batch: List<Int> = [],
  ready: Map<Int, Outcome> = Map(),
}

type Outcome = sound | bad | given_up | too_large

// A piece, and the wanted numbers that are found through it.
type Fetch { range: ByteRange, numbers: List<Int>, has_old_bytes: Bool = false }

// Each new run of bytes in a reply counts as 256 more than its size, and is used as a whole.
type Cache {
  limit: Size,
  is_held: List<Bool>,
  is_wrong: List<Bool>,
  runs: List<Run> = [],
  now: Int = 0,  // Counts replies and rounds.
}

type Run { range: ByteRange, used: Int, supplied: Int }

fn Cache.add(edit self, reply: ByteRange, wrong: ByteRange) {
  @now += 1
  @runs = @runs.map(run => {
    if run.range.overlap(reply) is none { run } else { Run { ..run, used: @now, supplied: @now } }
  })

  var at = max(reply.start, reply.end - @limit)
  while at < reply.end {
    end = at + (@is_held[at..reply.end].find(true) else (reply.end - at))
    if at < end {
      @runs.push(Run { range: range(at, end), used: @now, supplied: @now })
    }

    @is_held[at..end].fill(true)
    for added in at..end { @is_wrong[added] = wrong.start <= added < wrong.end }
    at = end + 1
  }

  @runs.sort_by(run => (run.used, run.supplied, run.range.start))
  while @runs.sum(run => run.range.size() + 256) > @limit {
    oldest = @runs.remove(0)
    @is_held[oldest.range.start] = false
    rest = range(oldest.range.start + 1, oldest.range.end)
    if rest.size() > 0 { @runs.insert(0, Run { ..oldest, range: rest }) }
  }
}

fn Cache.use_all(edit self, pieces: [ByteRange]) {
  @now += 1
  for edit run in @runs {
    if pieces.any(piece => run.range.overlap(piece) is not none) { run.used = @now }
  }
}

fn Cache.forget(edit self, piece: ByteRange) {
  for run in @runs {
    if run.range.overlap(piece) is not none { @is_held[run.range.start..run.range.end].fill(false) }
  }

  @runs.retain(run => run.range.overlap(piece) is none)
}

fn varint_size(n: Int) -> Int {
  if n < 128 { 1 } else { 1 + varint_size(n / 128) }
}

fn Model.new(records: [List<u8>], fanout: Int, cache_bytes: Size, largest_piece: Size) -> Model {
  var levels = List<List<ByteRange>>(), sizes = records.map(record => Int(record.size)), end = 0
  loop {
    var level = List<ByteRange>()
    for size in sizes {
      level.push(range(end, end + size))
      end += size
    }

    levels.push(level)
    if level.size == 1 {
      unmarked = List.filled(end + 40, false)
      cache = Cache { limit: cache_bytes, is_held: unmarked, is_wrong: unmarked }
      return Model {
        fanout,
        largest_piece,
        levels,
        cache,
        missing: unmarked,
        is_sent: unmarked,
        is_wrong: unmarked,
      }
    }

    sizes = level.chunks(fanout).map(listed => {
      varint_size(listed[0].start) + listed.sum(piece => varint_size(piece.size()) + 4)
    })
  }
}

fn Model.start_round(edit self, take pieces: List<Fetch>) {
  @is_sent.fill(false)
  for edit piece in pieces {
    for at in piece.range.start..piece.range.end {
      @missing[at] = not @cache.is_held[at]
      @is_wrong[at] = @cache.is_wrong[at]
    }

    piece.has_old_bytes = @cache.is_held[piece.range.start..piece.range.end].has(true)
  }

  @cache.use_all(pieces.map(piece => piece.range))
  @open = pieces
  @check_finished_pieces()
}

fn Model.check_finished_pieces(edit self) {
  for piece in @open.take() {
    if @missing[piece.range.start..piece.range.end].has(true) {
      @open.push(piece)
    } else if not @is_wrong[piece.range.start..piece.range.end].has(true) {
      @has_footer = true
      if @levels_left == 0 { @answer(piece.numbers, :sound) }
    } else if piece.has_old_bytes {
      @again.push(piece)
    } else {
      @cache.forget(piece.range)
      @refuse(piece, :bad)
    }
  }
}

fn Model.give_up(edit self, lost: ByteRange) {
  for piece in @open.take() {
    if piece.range.overlap(lost) is some(common) and @missing[common.start..common.end].has(true) {
      @missing[piece.range.start..piece.range.end].fill(false)
      @refuse(piece, :given_up)
    } else {
      @open.push(piece)
    }
  }
}

fn Model.cancel(edit self, numbers: [Int]) {
  for number in numbers {
    @owed.swap_remove(number)
    _ = @ready.swap_remove(number)
  }

  @queued.retain(number => not numbers.has(number))
  @batch.retain(number => not numbers.has(number))
  @open = @still_needed(@open.take(), numbers)
  @again = @still_needed(@again.take(), numbers)
}

fn Model.still_needed(edit self, take pieces: List<Fetch>, cancelled: [Int]) -> List<Fetch> {
  var needed = List<Fetch>()
  for piece in pieces {
    numbers = piece.numbers.filter(number => not cancelled.has(number))
    if (if @has_footer { numbers } else { @queued }).is_empty() {
      @missing[piece.range.start..piece.range.end].fill(false)
    } else {
      needed.push(Fetch { ..piece, numbers })
    }
  }

  needed
}

fn Model.refuse(edit self, piece: Fetch, outcome: Outcome) {
  @answer(if @has_footer { piece.numbers } else { @queued.take() }, outcome)
}

fn Model.answer(edit self, numbers: [Int], outcome: Outcome) {
  for number in numbers { @ready[number] = outcome }
  @batch.retain(number => not numbers.has(number))
}

// Moves on until a round has something to fetch, or nothing more is wanted.
fn Model.advance(edit self) {
  while @open.is_empty() {
    if not @again.is_empty() {
      for piece in @again { @cache.forget(piece.range) }
      @start_round(@again.take())
    } else if @levels_left > 0 {
      @levels_left -= 1
      per_piece = @fanout.pow(@levels_left)
      groups = @batch.group_by(number => number / per_piece)
      pieces = groups.map((i, numbers) => Fetch { range: @levels[@levels_left][i], numbers })
      for piece in pieces {
        if piece.range.size() > @largest_piece { @refuse(piece, :too_large) }
      }

      @start_round(pieces.filter(piece => piece.range.size() <= @largest_piece))
    } else if @queued.is_empty() {
      break
    } else if @has_footer {
      @batch = @queued.take()
      @levels_left = @levels.size
    } else {
      @start_round([Fetch { range: range(@missing.size - 40, @missing.size), numbers: [] }])
    }
  }
}

fn Model.supply(edit self, reply: ByteRange, wrong: ByteRange) {
  for at in reply.start..reply.end {
    if replace(edit @missing[at], false) { @is_wrong[at] = wrong.start <= at < wrong.end }
  }

  @cache.add(reply, wrong)
  @check_finished_pieces()
}

const large_cache = 1 << 30

// Returns up to 3 KB, which is room for a few replies.
fn small_cache(room: u8) -> Size { 12 * Int(room) }

// How a run's reader is made, and what its caller does.
type Setup {
  cache_bytes: Size,
  largest_piece: Size = 4 << 30,
  bad_chance: F64 = 0.0,     // How likely each reply is to be damaged.
  cancel_chance: F64 = 0.0,  // How likely each step is to cancel some numbers.
  is_pooled: Bool = false,   // Whether it marks, releases and gives up, mostly under a limit.
}

fn run(seed: u32, setup: Setup) {
  Setup { cache_bytes, largest_piece, bad_chance, cancel_chance, is_pooled } = setup
  var rng = random.new(seed)
  records = List.filled_by(1 + rng.below(30), _ => rng.bytes(rng.below(4) * rng.below(8)))
  fanout = 2 + rng.below(4)
  unit = [1, 1000, 1 << 40][rng.below(3)]
  prices = Prices { per_request: rng.below(40 * unit), per_byte: rng.below(4 * unit) }
  object = object_of(records, fanout)
  var model = Model.new(records, fanout, cache_bytes, largest_piece)
  expect model.missing.size == object.size

  limit = if is_pooled and rng.chance(0.7) { 1 + rng.below(60) } else { Int.max_value() }
  var reader = Reader.new(object.size, prices, cache_bytes, limit, largest_piece)
  var asked = List<ByteRange>()
  for _ in 0..150 {
    match rng.below(8) {
      0 => {
        numbers = List.filled_by(rng.below(5), _ => rng.below(records.size))
        want_both(edit reader, edit model, numbers)
      }
      // Some replies are to earlier rounds.
      1 | 2 => asked = asked.last_items(2) + plan_both(edit reader, edit model, prices, limit)
      3 => expect_answer(edit reader, edit model, records)
      else => if rng.choice(asked) is some(whole) {
        start = if rng.chance(0.2) { whole.start + rng.below(whole.size()) } else { whole.start }
        end = if rng.chance(0.2) { start + rng.below(whole.end - start) } else { whole.end }
        first_wrong = start + rng.below(end - start + 1)
        wrong_size = if rng.chance(bad_chance) { 1 + rng.below(end - start + 1) } else { 0 }
        wrong = range(first_wrong, min(first_wrong + wrong_size, end))
        var reply = copy object[start..end]
        for at in wrong.start..wrong.end { reply[at - start] ^= 0x55 }
        reader.supply(start, reply)
        model.supply(range(start, end), wrong)
      }
    }

    if is_pooled { manage_pool(edit reader, edit model, edit rng, asked) }
    if rng.chance(cancel_chance) { cancel_some(edit reader, edit model, edit rng, records.size) }
    expect reader.is_done() == model.owed.is_empty()
  }

  reader.release(range(0, object.size))
  model.is_sent.fill(false)
  while not model.owed.is_empty() {
    for whole in plan_both(edit reader, edit model, prices, limit) {
      supply(edit reader, object, whole)
      model.supply(whole, range(0, 0))
    }

    expect_answer(edit reader, edit model, records)
  }

  expect reader.is_done() and reader.plan() == [] and reader.next() is none
}

// May do something to a range that was asked for, or to any other.
fn manage_pool(edit reader: Reader, edit model: Model, edit rng: random.Rng, asked: [ByteRange]) {
  var chosen = rng.choice(asked) else range(0, model.missing.size)
  if rng.chance(0.5) {
    start = max(chosen.start - 3 + rng.below(chosen.size() + 3), 0)
    chosen = range(start, min(start + rng.below(20), model.missing.size))
  }

  match rng.below(20) {
    0 => {
      reader.give_up(chosen)
      model.give_up(chosen)
    }
    1..=8 => {
      reader.mark_sent(chosen)
      model.is_sent[chosen.start..chosen.end].fill(true)
    }
    9..=14 => {
      reader.release(chosen)
      model.is_sent[chosen.start..chosen.end].fill(false)
    }
    else => {}
  }
}

// Cancels some numbers, most of which are owed, and may want some of them again.
fn cancel_some(edit reader: Reader, edit model: Model, edit rng: random.Rng, record_count: Size) {
  owed = model.owed.keys()
  numbers = List.filled_by(rng.below(4), _ => rng.choice(owed) else rng.below(record_count))
  cancelled = numbers + [rng.below(record_count + 2) - 1]
  reader.cancel(cancelled)
  model.cancel(cancelled)
  want_both(edit reader, edit model, numbers.first_items(rng.below(3)))
}

fn want_both(edit reader: Reader, edit model: Model, numbers: [Int]) {
  reader.want(numbers)
  for number in numbers {
    if model.owed.add(number) { model.queued.push(number) }
  }
}

fn plan_both(
  edit reader: Reader,
  edit model: Model,
  prices: Prices,
  limit: Int,
) -> List<ByteRange> {
  plan = reader.plan()
  model.advance()
  unsent = List.filled_by(model.missing.size, at => model.missing[at] and not model.is_sent[at])
  expect_cheapest(plan, unsent, prices, limit)
  plan
}

fn expect_answer(edit reader: Reader, edit model: Model, records: [List<u8>]) {
  answer = reader.next() catch problem {
    expect problem.reason is :damaged | :unknown_format | :unavailable | :too_large
    outcome: Outcome = match problem.reason {
      :unavailable => :given_up
      :too_large => :too_large
      else => :bad
    }

    expect model.owed.swap_remove(problem.number)
    expect model.ready.swap_remove(problem.number) == outcome
    return
  }

  if answer is some(record) {
    expect model.owed.swap_remove(record.number) and record.bytes == records[record.number]
    expect model.ready.swap_remove(record.number) == :sound
  } else {
    expect model.ready.is_empty()
  }
}

test "each round is the cheapest way to get the bytes that were never supplied" (seed: u32) {
  run(seed, Setup { cache_bytes: large_cache })
}

test "with a small cache, records come once, and only forgotten bytes twice" (seed: u32, room: u8) {
  run(seed, Setup { cache_bytes: small_cache(room) })
}

test "a piece is only reported for bad bytes from its own round" (seed: u32, room: u8) {
  run(seed, Setup { cache_bytes: each(small_cache(room), large_cache), bad_chance: 0.4 })
}

test "a caller with a pool gets the model's plans and answers" (seed: u32, room: u8) {
  run(seed, Setup {
    cache_bytes: each(small_cache(room), large_cache),
    bad_chance: each(0.0, 0.2),
    is_pooled: true,
  })
}

test "a caller who cancels gets the model's plans and answers" (seed: u32, room: u8) {
  run(seed, Setup {
    cache_bytes: each(small_cache(room), large_cache),
    bad_chance: each(0.0, 0.3),
    cancel_chance: each(0.05, 0.3),
    is_pooled: each(false, true),
  })
}

test "a caller with a small largest piece gets the model's plans and answers" (
  seed: u32,
  room: u8,
  largest: u8,
) {
  run(seed, Setup {
    cache_bytes: each(small_cache(room), large_cache),
    largest_piece: largest % 30,
    bad_chance: 0.1,
    cancel_chance: each(0.0, 0.1),
    is_pooled: each(false, true),
  })
}
