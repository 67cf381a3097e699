// Chooses the cheapest requests that fetch some bytes.

part limiting, run_sets, proofs/limiting, proofs/planner, proofs/run_sets

import sorted
import ./byte_range { ByteRange, ascend, clip, includes, subtract, to_the_end }
import ./cutting { Plan, RequestLimit, cover, cut, fit, no_limit }
import ./range_set { RangeSet }

pub type Price = Int where it >= 0

// A request for n bytes costs `per_request + n * per_byte`. Only the ratio of the two matters, so
// use any unit of money or time that's small enough to make both of them whole numbers.
pub data Prices { per_request: Price, per_byte: Price }

// How many runs a planner goes through for each reply, on average. More would make replies slower,
// and fewer would leave more of them for each plan to sort.
const runs_per_reply = 16

// Going through about this many runs in a list takes as long as changing one in a set.
const runs_per_change = 64

// Keeps track of which target bytes are still missing, as a few long runs. So a caller who plans
// again after each reply doesn't pay each time for every target.
pub type Planner {
  pub readonly prices: Prices,
  pub readonly limit: RequestLimit,
  targets: List<ByteRange>,  // All the bytes that it began with, even those that have come.
  runs: List<ByteRange>,  // The missing bytes, and gaps between them that are worth fetching.
  supplied: List<ByteRange> = [],  // What has come, and hasn't been cut out of the runs yet.
  savings: Int,  // How many more runs plans may waste time on, before sets would have been quicker.

  // This takes the place of `runs` and `supplied` from the first mark on, or once the savings are
  // spent. Sets are slower to change, so a caller who marks nothing and seldom plans never has
  // them.
  sets: RunSets? = none,
  earlier: Earlier = Earlier {},
}
  claim ascend(@targets) and are_runs_of(@runs, @targets, @prices)
  claim every range in @supplied { lies_between(range, @targets) }
  claim if @sets is some(sets) { sets.are_runs_of(@targets, @prices) }
  claim @earlier.is_sound(@targets, @prices, @limit)
  claim every pub method { @prices == old @prices and @limit == old @limit }

pub fn Planner.new(targets: [ByteRange], prices: Prices, limit: RequestLimit) -> Planner {
  proved require ascend(targets)
  claim result.prices == prices and result.limit == limit
  claim every at: Int {
    result.lacks(at) == includes(targets, at) and not result.is_sent(at)
  }

  // When requests are free, only ranges that touch are joined.
  merged = join(targets, Prices { per_request: 0, per_byte: 1 })
  runs = join(merged, prices)
  Planner { prices, limit, targets: merged, runs, savings: runs.size * runs_per_change }
}

// Notes that some bytes have come, or are no longer needed.
pub fn Planner.supply(edit self, range: ByteRange) {
  claim never panics except [sorted.SortedMap.count_one_more]
  claim every at: Int {
    @lacks(at) == ((old self).lacks(at) and not (range.start <= at < range.end))
  }

  claim every at: Int { @is_sent(at) == ((old self).is_sent(at) and @lacks(at)) }

  if range.size() == 0 { return }
  if edit @sets is some(sets) { return sets.supply(range, @targets, @prices) }

  @supplied.push(widen(range, @targets))
  @savings = @savings.saturating_add(runs_per_change)

  // Cutting takes a pass over all the runs, so it waits until several replies can share the work.
  if @supplied.size > @runs.size / runs_per_reply {
    @runs = @runs_left()
    @supplied.clear()
  }
}

// Notes that the missing bytes in a range are on their way.
pub fn Planner.mark_sent(edit self, range: ByteRange) {
  claim never panics except [sorted.SortedMap.count_one_more]
  claim @lacks_the_same_as(old self)
  claim every at: Int {
    @is_sent(at) == (@lacks(at) and ((old self).is_sent(at) or range.start <= at < range.end))
  }

  if range.size() == 0 { return }
  if @sets is none { @change_to_sets() }
  edit sets = @sets else never
  sets.mark_sent(range, @targets)
}

// Notes that the bytes in a range are no longer on their way.
pub fn Planner.release(edit self, range: ByteRange) {
  claim never panics except [sorted.SortedMap.count_one_more]
  claim @lacks_the_same_as(old self)
  claim every at: Int {
    @is_sent(at) == ((old self).is_sent(at) and not (range.start <= at < range.end))
  }

  if edit @sets is some(sets) { sets.release(range, @targets) }
}

// Returns the cheapest ranges that include every byte that's missing and isn't on its way.
pub fn Planner.plan(edit self) -> List<ByteRange> {
  claim @plans_as(old self)
  claim never panics except [sorted.SortedMap.count_one_more]
  claim @is_served_by(result)

  // The other plans include those whose requests overlap or are out of order.
  claim every other: List<ByteRange> {
    if @is_served_by(other) { cost(result, @prices) <= cost(other, @prices) }
  }

  // Whatever the prices, no byte is asked for twice, and any that isn't to be fetched is only
  // passed over.
  claim ascend(result)
  claim every range in result { @is_unsent(range.start) and @is_unsent(range.end - 1) }

  // With no limit they depend only on those bytes, and not on earlier plans.
  claim if @limit >= no_limit { @is_joined_by(result) }

  runs = if @sets is some(sets) { sets.unsent.ranges() } else { @runs_left() }
  whole = join(runs, @prices)
  if whole.all(range => range.size() <= @limit) {
    proof joined_runs_are_the_plan(self, runs, whole)
    if @sets is none { @pay_for_plan(whole.size) }
    return whole
  }

  parts = if @sets is some(sets) { sets.without_holes(runs, @targets, @prices) } else { runs }
  prove every at: Int {
    @is_unsent(at) == (includes(parts, at) and includes(@targets, at))
  }

  requests = plan_in_groups(parts, @targets, @prices, @limit, @earlier)
  @earlier = Earlier { runs: parts, requests }
  requests
}

// A plan from the lists goes through every run, however few ranges it has.
fn Planner.pay_for_plan(edit self, range_count: Size) {
  proved require @sets is none
  claim never panics except [sorted.SortedMap.count_one_more]
  claim @plans_as(old self)

  wasted = max(@runs.size - 2 * range_count, 0)
  if wasted <= @savings { @savings -= wasted } else { @change_to_sets() }
}

fn Planner.change_to_sets(edit self) {
  proved require @sets is none
  claim never panics except [sorted.SortedMap.count_one_more]
  claim @plans_as(old self) and @sets is not none

  @sets = RunSets.of(@runs_left(), @targets, @prices)
  @runs = []
  @supplied = []
}

fn Planner.runs_left(self) -> List<ByteRange> {
  claim never panics
  claim are_runs_of(result, @targets, @prices)
  claim every at: Int {
    includes(result, at) == (includes(@runs, at) and not includes(@supplied, at))
  }

  var supplied = copy @supplied
  supplied.sort_by_int(range => range.start)
  subtract(@runs, supplied)
}

// Extends a range as far as the nearest target byte on each side, so that a run that it's cut out
// of still starts and ends on target bytes.
fn widen(range: ByteRange, targets: [ByteRange]) -> ByteRange {
  proved require ascend(targets)
  claim never panics
  claim lies_between(result, targets) and result.start <= range.start and range.end <= result.end
  claim every at: Int {
    if includes(targets, at) {
      (result.start <= at < result.end) == (range.start <= at < range.end)
    }
  }

  before = targets[..targets.partition_point(other => other.start < range.start)]
  after = targets[targets.partition_point(other => other.end <= range.end)..]
  ByteRange {
    start: if before.last() is some(previous) { min(previous.end, range.start) } else { 0 },
    end: if after.first() is some(next) { max(next.start, range.end) } else { to_the_end },
  }
}

// Each gap is either fetched or costs one more request, whatever is done about the other gaps. So
// choosing the cheaper for each gap gives the cheapest plan.
fn join(missing: [ByteRange], prices: Prices) -> List<ByteRange> {
  proved require ascend(missing)
  claim are_runs_of(result, missing, prices)
  claim every at: Int {
    if includes(missing, at) { includes(result, at) }
  }

  claim cost(result, prices) == least_cost(missing, to_the_end, prices)
  claim are_far_apart(result, prices)
  claim every range in result {
    (any first in missing { first.start == range.start })
      and any last in missing { last.end == range.end }
  }

  var requests = List<ByteRange>()
  for i, range in missing {
    invariant if i > 0 { requests[requests.size - 1].end == missing[i - 1].end }
    invariant cost(requests, prices) == least_cost(missing[..i], to_the_end, prices)

    if requests.last() is some(last) and is_worth_fetching(range.start - last.end, prices) {
      requests[requests.size - 1] = ByteRange { start: last.start, end: range.end }
    } else {
      requests.push(range)
    }
  }

  requests
}

fn is_worth_fetching(gap: Size, prices: Prices) -> Bool {
  gap == 0 or i128(gap) * i128(prices.per_byte) < i128(prices.per_request)
}

pub spec fn cost(requests: [ByteRange], prices: Prices) -> Int {
  requests.sum(range => prices.per_request + (range.end - range.start) * prices.per_byte)
}

// Whether a byte is in a target, and hasn't come.
pub spec fn Planner.lacks(self, at: Int) -> Bool {
  includes(@targets, at)
    and if @sets is some(sets) {
      sets.runs.has(at) and not sets.holes.has(at)
    } else {
      includes(@runs, at) and not includes(@supplied, at)
    }
}

// Whether it's also on its way.
pub spec fn Planner.is_sent(self, at: Int) -> Bool {
  @lacks(at) and @sets is some(sets) and not sets.unsent.has(at)
}

pub spec fn Planner.is_unsent(self, at: Int) -> Bool { @lacks(at) and not @is_sent(at) }

pub spec fn Planner.lacks_the_same_as(self, other: Planner) -> Bool {
  every at: Int { @lacks(at) == other.lacks(at) }
}

// Whether it has the same bytes to plan as `other`, at the same prices.
pub spec fn Planner.plans_as(self, other: Planner) -> Bool {
  @lacks_the_same_as(other)
    and (every at: Int { @is_sent(at) == other.is_sent(at) })
    and @prices == other.prices
    and @limit == other.limit
}

// Whether some requests have exactly the unsent bytes, and the gaps between those that cost less
// than a request. If they ascend, only one list does.
pub spec fn Planner.is_joined_by(self, requests: [ByteRange]) -> Bool {
  (every i in 1..requests.size { requests[i - 1].end < requests[i].start }) and every at: Int {
    includes(requests, at) == (@is_unsent(at) or any gap: ByteRange { @joins_over(at, gap) })
  }
}

spec fn Planner.joins_over(self, at: Int, gap: ByteRange) -> Bool {
  is_in_cheap_gap(at, gap.start, gap.end, @prices)
    and @is_unsent(gap.start - 1)
    and @is_unsent(gap.end)
}

pub spec fn Planner.is_served_by(self, requests: [ByteRange]) -> Bool {
  fit(requests, @limit) and every at: Int {
    if @is_unsent(at) { includes(requests, at) }
  }
}
