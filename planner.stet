// Chooses the cheapest requests that fetch some ranges of bytes, which are its targets. It joins
// the missing bytes over each gap that costs less than a request. If that makes a request too long,
// limiting.stet cuts them to fit instead.

part limiting, runs, run_lists, run_sets, proofs/limiting, proofs/planner, proofs/run_sets

import sorted
import ./byte_range { ByteRange, ascend, clip, includes, subtract, to_the_end }
import ./cutting { Plan, RequestLimit, cover, cut, fit, no_limit }
import ./range_set { RangeSet }

pub type Price = Int where it >= 0

// A request for n bytes costs `per_request + n * per_byte`. Only the ratio of the two matters, so
// use any unit of money or time that's small enough to make both of them whole numbers.
pub data Prices { per_request: Price, per_byte: Price }

pub type Planner {
  pub readonly prices: Prices,
  pub readonly limit: RequestLimit,
  targets: List<ByteRange>,  // All the bytes that it began with, even those that have come.
  runs: Runs,                // Those that are still missing.
  earlier: Earlier = Earlier {},
}
  claim @runs.are_runs_of(@targets, @prices)
  claim @earlier.is_sound(@targets, @prices, @limit)
  claim every pub method { @prices == old @prices and @limit == old @limit }

pub fn Planner.new(targets: [ByteRange], prices: Prices, limit: RequestLimit) -> Planner {
  proved require ascend(targets)
  claim result.prices == prices and result.limit == limit
  claim every at: Int {
    result.lacks(at) == includes(targets, at) and not result.is_sent(at)
  }

  // When requests are free, only ranges that touch are joined.
  merged = join(targets, Prices { per_request: 0, per_byte: 1 })
  runs = Runs.of(merged, prices)
  Planner { prices, limit, targets: merged, runs }
}

// Notes that some bytes have come, or are no longer needed.
pub fn Planner.supply(edit self, range: ByteRange) {
  claim never panics except [sorted.SortedMap.count_one_more]
  claim every at: Int {
    @lacks(at) == ((old self).lacks(at) and not (range.start <= at < range.end))
  }

  claim every at: Int { @is_sent(at) == ((old self).is_sent(at) and @lacks(at)) }

  if range.size() > 0 { @runs.supply(range, @targets, @prices) }
}

// Notes that the missing bytes in a range are on their way.
pub fn Planner.mark_sent(edit self, range: ByteRange) {
  claim never panics except [sorted.SortedMap.count_one_more]
  claim @lacks_the_same_as(old self)
  claim every at: Int {
    @is_sent(at) == (@lacks(at) and ((old self).is_sent(at) or range.start <= at < range.end))
  }

  if range.size() > 0 { @runs.mark_sent(range, @targets, @prices) }
}

// Notes that the bytes in a range are no longer on their way.
pub fn Planner.release(edit self, range: ByteRange) {
  claim never panics except [sorted.SortedMap.count_one_more]
  claim @lacks_the_same_as(old self)
  claim every at: Int {
    @is_sent(at) == ((old self).is_sent(at) and not (range.start <= at < range.end))
  }

  @runs.release(range, @targets, @prices)
}

// Returns the cheapest ranges that include every byte that's missing and isn't on its way.
pub fn Planner.plan(edit self) -> List<ByteRange> {
  claim @plans_as(old self)
  claim never panics except [sorted.SortedMap.count_one_more]
  claim @is_served_by(result)

  // The other plans include those whose requests overlap or are out of order.
  claim every other: List<ByteRange> {
    if @is_served_by(other) { cost(result, @prices) <= cost(other, @prices) }
  }

  // Whatever the prices, no byte is asked for twice, and any that isn't to be fetched is only
  // passed over.
  claim ascend(result)
  claim every range in result { @is_unsent(range.start) and @is_unsent(range.end - 1) }

  // With no limit they depend only on those bytes, and not on earlier plans.
  claim if @limit >= no_limit { @is_joined_by(result) }

  unsent = @runs.unsent(@targets, @prices)
  joined = join(unsent, @prices)
  if joined.any(range => range.size() > @limit) { return @cut_to_limit(unsent) }

  proof joined_runs_are_the_plan(self, unsent, joined)
  @runs.note_plan(joined.size, @targets, @prices)
  joined
}

// Extends a range as far as the nearest target byte on each side, so that a run that it's cut out
// of still starts and ends on target bytes.
fn widen(range: ByteRange, targets: [ByteRange]) -> ByteRange {
  proved require ascend(targets)
  claim never panics
  claim lies_between(result, targets) and result.start <= range.start and range.end <= result.end
  claim every at: Int {
    if includes(targets, at) {
      (result.start <= at < result.end) == (range.start <= at < range.end)
    }
  }

  before = targets[..targets.partition_point(other => other.start < range.start)]
  after = targets[targets.partition_point(other => other.end <= range.end)..]
  ByteRange {
    start: if before.last() is some(previous) { min(previous.end, range.start) } else { 0 },
    end: if after.first() is some(next) { max(next.start, range.end) } else { to_the_end },
  }
}

// Each gap is either fetched or costs one more request, whatever is done about the other gaps. So
// choosing the cheaper for each gap gives the cheapest plan.
fn join(missing: [ByteRange], prices: Prices) -> List<ByteRange> {
  proved require ascend(missing)
  claim are_runs_of(result, missing, prices)
  claim every at: Int {
    if includes(missing, at) { includes(result, at) }
  }

  claim cost(result, prices) == least_cost(missing, to_the_end, prices)
  claim are_far_apart(result, prices)
  claim every range in result {
    (any first in missing { first.start == range.start })
      and any last in missing { last.end == range.end }
  }

  var requests = List<ByteRange>()
  for i, range in missing {
    invariant if i > 0 { requests[requests.size - 1].end == missing[i - 1].end }
    invariant cost(requests, prices) == least_cost(missing[..i], to_the_end, prices)

    if requests.last() is some(last) and is_worth_fetching(range.start - last.end, prices) {
      requests[requests.size - 1] = ByteRange { start: last.start, end: range.end }
    } else {
      requests.push(range)
    }
  }

  requests
}

fn is_worth_fetching(gap: Size, prices: Prices) -> Bool {
  gap == 0 or i128(gap) * i128(prices.per_byte) < i128(prices.per_request)
}

pub spec fn cost(requests: [ByteRange], prices: Prices) -> Int {
  requests.sum(range => prices.per_request + (range.end - range.start) * prices.per_byte)
}

// Whether a byte is in a target, and hasn't come.
pub spec fn Planner.lacks(self, at: Int) -> Bool { @runs.lacks(at, @targets) }

// Whether it's also on its way.
pub spec fn Planner.is_sent(self, at: Int) -> Bool { @lacks(at) and @runs.is_marked(at) }

pub spec fn Planner.is_unsent(self, at: Int) -> Bool { @lacks(at) and not @is_sent(at) }

pub spec fn Planner.lacks_the_same_as(self, other: Planner) -> Bool {
  every at: Int { @lacks(at) == other.lacks(at) }
}

// Whether it has the same bytes to plan as `other`, at the same prices.
pub spec fn Planner.plans_as(self, other: Planner) -> Bool {
  @lacks_the_same_as(other)
    and (every at: Int { @is_sent(at) == other.is_sent(at) })
    and @prices == other.prices
    and @limit == other.limit
}

// Whether some requests have exactly the unsent bytes, and the gaps between those that cost less
// than a request. If they ascend, only one list does.
pub spec fn Planner.is_joined_by(self, requests: [ByteRange]) -> Bool {
  (every i in 1..requests.size { requests[i - 1].end < requests[i].start }) and every at: Int {
    includes(requests, at) == (@is_unsent(at) or any gap: ByteRange { @joins_over(at, gap) })
  }
}

spec fn Planner.joins_over(self, at: Int, gap: ByteRange) -> Bool {
  is_in_cheap_gap(at, gap.start, gap.end, @prices)
    and @is_unsent(gap.start - 1)
    and @is_unsent(gap.end)
}

pub spec fn Planner.is_served_by(self, requests: [ByteRange]) -> Bool {
  fit(requests, @limit) and every at: Int {
    if @is_unsent(at) { includes(requests, at) }
  }
}
