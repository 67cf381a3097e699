import random
import ./byte_range { largest_object }
import ./tests/cheapest { expect_cheapest }

fn ranges(pairs: [(Size, Size)]) -> List<ByteRange> {
  pairs.map(((start, end)) => ByteRange { start, end })
}

fn plan(targets: [ByteRange], held: [ByteRange], prices: Prices) -> List<ByteRange> {
  var planner = Planner.new(targets, prices, no_limit)
  for range in held { planner.supply(range) }
  planner.plan()
}

const ten_bytes_a_request = Prices { per_request: 30, per_byte: 3 }

test "a gap is fetched only if it costs less than a request" {
  targets = ranges([(0, 1), (10, 11), (21, 22)])
  expect plan(targets, [], ten_bytes_a_request) == ranges([(0, 11), (21, 22)])
}

test "held bytes are left out, unless passing over them is cheaper" {
  held = ranges([(0, 5), (20, 22), (40, 60), (95, 120)])
  expect plan(ranges([(0, 100)]), held, ten_bytes_a_request) == ranges([(5, 40), (60, 95)])
}

test "free requests join only ranges that touch, and free bytes join everything" {
  targets = ranges([(0, 2), (2, 4), (5, 6)])
  expect plan(targets, [], Prices { per_request: 0, per_byte: 1 }) == ranges([(0, 4), (5, 6)])
  expect plan(targets, [], Prices { per_request: 1, per_byte: 0 }) == ranges([(0, 6)])
}

test "the largest prices and gaps don't overflow" {
  targets = ranges([(0, 1), (1 << 55, largest_object)])
  most = Int.max_value()
  expect plan(targets, [], Prices { per_request: most, per_byte: most }) == targets
  expect plan(targets, [], Prices { per_request: most, per_byte: 1 })
    == ranges([(0, largest_object)])
}

// Makes a range for each run of marked bytes, and also cuts a run at each multiple of `cut`.
fn runs(is_marked: [Bool], cut: Int) -> List<ByteRange> {
  var found = List<ByteRange>()
  for at, marked in is_marked {
    if not marked { continue }
    start = if at % cut != 0 and is_marked[at - 1] {
      found.remove(found.size - 1).start
    } else {
      at
    }

    found.push(ByteRange { start, end: at + 1 })
  }

  found
}

data Byte { is_target: Bool, is_held: Bool }
type SmallPrice = Int where 0 <= it <= 12

test "no plan is cheaper than the planner's, whatever is held" (
  bytes: List<Byte>,
  per_request: SmallPrice,
  per_byte: SmallPrice,
) {
  prices = Prices { per_request, per_byte }
  is_missing = bytes.map(byte => byte.is_target and not byte.is_held)
  targets = runs(bytes.map(byte => byte.is_target), 5)
  requests = plan(targets, runs(bytes.map(byte => byte.is_held), 3), prices)
  expect_cheapest(requests, is_missing, prices)
}

type Offset = Int where 0 <= it <= 40

test "no plan is cheaper after any of some replies, which may overlap or be empty" (
  is_target: [Bool; 40],
  replies: List<(Offset, Offset)>,
  per_request: SmallPrice,
  per_byte: SmallPrice,
) {
  prices = Prices { per_request, per_byte }
  var planner = Planner.new(runs(is_target, 5), prices, no_limit), is_missing = is_target
  for (start, size) in replies {
    end = min(start + size % 8, 40)
    planner.supply(ByteRange { start, end })
    is_missing[start..end].fill(false)
    expect_cheapest(planner.plan(), is_missing, prices)
  }
}

type Change = supply | mark | release

fn Planner.apply(edit self, change: Change, range: ByteRange) {
  match change {
    :supply => @supply(range)
    :mark => @mark_sent(range)
    :release => @release(range)
  }
}

test "no plan within a limit is cheaper after any replies, marks and releases" (
  is_target: [Bool; 40],
  changes: List<(Change, Offset, Offset)>,
  per_request: SmallPrice,
  per_byte: SmallPrice,
  longest: Offset,
) {
  prices = Prices { per_request, per_byte }
  limit = each(no_limit, 1 + longest, 1 + longest % 8)
  var planner = Planner.new(runs(is_target, 5), prices, limit)
  var unlimited = Planner.new(runs(is_target, 5), prices, no_limit)
  var is_missing = is_target, is_sent = [false; 40]
  for (change, start, size) in changes {
    range = ByteRange { start, end: min(start + size % 14, 40) }
    planner.apply(change, range)
    unlimited.apply(change, range)
    if change is :supply { is_missing[start..range.end].fill(false) }
    is_sent[start..range.end].fill(change is :mark)
    unsent = List.filled_by(40, at => is_missing[at] and not is_sent[at])
    (requests, whole) = (planner.plan(), unlimited.plan())
    expect_cheapest(requests, unsent, prices, limit)
    expect requests == whole or whole.any(asked => asked.size() > limit)
  }
}

test "changing to sets makes no difference to any plan, whenever it's done" (seed: u32) {
  var rng = random.new(seed)
  prices = Prices { per_request: rng.below(30), per_byte: rng.below(3) }
  targets = runs(List.filled_by(120, _ => rng.chance(0.8)), 5)
  var listed = Planner.new(targets, prices, each(no_limit, 1 + rng.below(60)))
  var changed = copy listed
  change_at = rng.below(30)
  for step in 0..60 {
    if step == change_at { changed.runs.change_to_sets(changed.targets, prices) }
    start = rng.below(120)
    reply = ByteRange { start, end: start + rng.below(6) }
    listed.supply(reply)
    changed.supply(reply)
    expect changed.plan() == listed.plan()
  }

  expect listed.runs is :lists(_)
}

test "what's left of a plan is only used again while it's the cheapest" (seed: u32) {
  var rng = random.new(seed)
  prices = Prices { per_request: rng.below(30), per_byte: rng.below(3) }
  limit = 1 + rng.below(15)
  var is_missing = List.filled_by(120, _ => rng.chance(0.6)), is_sent = List.filled(120, false)
  var planner = Planner.new(runs(is_missing, 5), prices, limit), sent = List<ByteRange>()
  for _ in 0..30 {
    requests = planner.plan()
    unsent = List.filled_by(120, at => is_missing[at] and not is_sent[at])
    expect_cheapest(requests, unsent, prices, limit)

    // Take the first request, the last, any, or a part of any. Or release one that was sent.
    change = [Change.supply, :mark, :mark, :release][rng.below(4)]
    pool = if change is :release { sent } else { requests }
    if pool.is_empty() { continue }
    var range = pool[[0, pool.size - 1, rng.below(pool.size)][rng.below(3)]]
    if rng.chance(0.3) {
      start = range.start + rng.below(range.size())
      range = ByteRange { start, end: start + 1 + rng.below(range.end - start) }
    }

    planner.apply(change, range)
    if change is :supply { is_missing[range.start..range.end].fill(false) }
    if change is :mark { sent.push(range) }
    is_sent[range.start..range.end].fill(change is :mark)
  }
}
