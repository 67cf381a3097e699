// Why no plan is cheaper than the planner's.
//
// `least_cost` charges each byte of a run its price, and the start of each run the lesser of a
// request and the gap before it. The planner's requests cost exactly those charges. Any request at
// all costs at least the charges on the bytes that it fetches, so any plan that fetches them all
// costs at least as much. A plan may skip a gap inside a run, but the extra request costs more.

part of planner

// Whether each run starts and ends on a target byte, and has only gaps that are worth fetching.
spec fn are_runs_of(runs: [ByteRange], targets: [ByteRange], prices: Prices) -> Bool {
  ascend(runs)
    and (every run in runs {
      includes(targets, run.start) and includes(targets, run.end - 1)
    })
    and every at: Int {
      if includes(runs, at) and not includes(targets, at) { is_cheap_to_pass(at, targets, prices) }
    }
}

spec fn is_cheap_to_pass(at: Int, targets: [ByteRange], prices: Prices) -> Bool {
  any i in 1..targets.size {
    is_in_cheap_gap(at, targets[i - 1].end, targets[i].start, prices)
  }
}

spec fn is_in_cheap_gap(at: Int, start: Int, end: Int, prices: Prices) -> Bool {
  start <= at < end and (end - start) * prices.per_byte < prices.per_request
}

// Whether the byte on each side of a range is in a target, if there can be a byte there.
spec fn lies_between(range: ByteRange, targets: [ByteRange]) -> Bool {
  (range.start == 0 or includes(targets, range.start - 1))
    and (range.end == to_the_end or includes(targets, range.end))
}

// The charges on the missing bytes before `end`.
spec fn least_cost(missing: [ByteRange], end: Int, prices: Prices) -> Int {
  last = missing.last() else return 0
  earlier = missing[..missing.size - 1]
  if end <= last.start { return least_cost(earlier, end, prices) }

  to_reach = if earlier.last() is some(previous) {
    min(prices.per_request, (last.start - previous.end) * prices.per_byte)
  } else {
    prices.per_request
  }

  least_cost(earlier, end, prices) + to_reach + (min(end, last.end) - last.start) * prices.per_byte
}

// The request needn't even go past the last missing byte, which makes the induction work.
proof fn a_request_pays_its_charges(missing: [ByteRange], start: Int, end: Int, prices: Prices) {
  require ascend(missing), start <= end
  claim least_cost(missing, end, prices) - least_cost(missing, start, prices)
    <= prices.per_request + (end - start) * prices.per_byte

  // Going on from a byte that's charged takes no new request.
  claim if includes(missing, start - 1) {
    least_cost(missing, end, prices) - least_cost(missing, start, prices)
      <= (end - start) * prices.per_byte
  }

  decreases missing.size

  last = missing.last() else return
  earlier = missing[..missing.size - 1]
  if end <= last.start {
    a_request_pays_its_charges(earlier, start, end, prices)
  } else if earlier.last() is some(previous) and start < previous.end {
    a_request_pays_its_charges(earlier, start, previous.end, prices)
  }
}

// What a plan pays for those of its requests that start before `end`.
spec fn cost_before(requests: [ByteRange], end: Int, prices: Prices) -> Int {
  last = requests.last() else return 0
  cost_before(requests[..requests.size - 1], end, prices)
    + if last.start < end {
      prices.per_request + (last.end - last.start) * prices.per_byte
    } else {
      0
    }
}

proof fn cost_before_grows(requests: [ByteRange], start: Int, end: Int, prices: Prices) {
  require start <= end
  claim 0 <= cost_before(requests, start, prices) <= cost_before(requests, end, prices)
  claim cost_before(requests, end, prices) <= cost(requests, prices)
  claim every range in requests {
    if start <= range.start < end {
      cost_before(requests, start, prices)
          + prices.per_request
          + (range.end - range.start) * prices.per_byte
        <= cost_before(requests, end, prices)
    }
  }

  if requests.size > 0 {
    cost_before_grows(requests[..requests.size - 1], start, end, prices)
  }
}

// Takes away the request that fetches the last byte, or just that byte if none does. A request that
// starts partway through a run may follow a gap, and its price then covers the gap's charges.
proof fn no_plan_is_cheaper(
  runs: [ByteRange],
  targets: [ByteRange],
  other: [ByteRange],
  end: Size,
  prices: Prices,
) {
  require ascend(targets), are_runs_of(runs, targets, prices)
  require includes(targets, end - 1) or not includes(runs, end - 1)
  require every at: Int {
    if includes(runs, at) and includes(targets, at) { includes(other, at) }
  }

  claim least_cost(runs, end, prices) <= cost_before(other, end, prices) <= cost(other, prices)
  decreases end

  if end == 0 { return }
  if other.first_where(range => range.start < end <= range.end) is some(request) {
    follows_gap = includes(runs, request.start - 1) and not includes(targets, request.start - 1)
    start = if follows_gap {
      gap_start(runs, targets, request.start - 1, prices)
    } else {
      request.start
    }

    no_plan_is_cheaper(runs, targets, other, start, prices)
    a_request_pays_its_charges(runs, start, end, prices)
    cost_before_grows(other, start, end, prices)
  } else {
    no_plan_is_cheaper(runs, targets, other, end - 1, prices)
  }
}

// Where the gap starts that a byte of a run is in.
spec fn gap_start(runs: [ByteRange], targets: [ByteRange], at: Size, prices: Prices) -> Size {
  require ascend(targets), are_runs_of(runs, targets, prices)
  require includes(runs, at), not includes(targets, at)
  claim includes(runs, result - 1) and includes(targets, result - 1)
  claim is_in_cheap_gap(at, result, at + 1, prices)

  targets.last_where(range => range.end <= at)?.end else 0
}

// Whether no gap between the requests is worth fetching.
spec fn are_far_apart(requests: [ByteRange], prices: Prices) -> Bool {
  every i in 1..requests.size {
    requests[i - 1].end < requests[i].start
      and (requests[i].start - requests[i - 1].end) * prices.per_byte >= prices.per_request
  }
}

// A gap is no wider than any two target bytes around it are apart.
proof fn inner_gap_is_cheap(at: Int, gap: ByteRange, targets: [ByteRange], prices: Prices) {
  require ascend(targets), is_in_cheap_gap(at, gap.start, gap.end, prices)
  require includes(targets, gap.start - 1), includes(targets, gap.end), not includes(targets, at)
  claim is_cheap_to_pass(at, targets, prices)
}

// The whole gap that a byte is in.
spec fn cheap_gap_at(at: Int, targets: [ByteRange], prices: Prices) -> ByteRange {
  require ascend(targets), is_cheap_to_pass(at, targets, prices)
  claim is_in_cheap_gap(at, result.start, result.end, prices)
  claim includes(targets, result.start - 1) and includes(targets, result.end)
  claim any range in targets { range.end == result.start }
  claim any range in targets { range.start == result.end }
  claim every other in result.start..result.end { not includes(targets, other) }

  i = targets.find_where(range => range.start > at) else 0
  ByteRange { start: targets[i - 1].end, end: targets[i].start }
}

proof fn joining_takes_the_cheap_gaps(
  planner: Planner,
  whole: [ByteRange],
  runs: [ByteRange],
  targets: [ByteRange],
) {
  require ascend(targets), are_runs_of(runs, targets, planner.prices)
  require are_runs_of(whole, runs, planner.prices), are_far_apart(whole, planner.prices)
  require every at: Int {
    planner.is_unsent(at) == (includes(runs, at) and includes(targets, at))
      and (includes(whole, at) or not includes(runs, at))
  }

  claim planner.is_joined_by(whole)

  prove every at: Int {
    if includes(runs, at) and not includes(targets, at) {
      planner.joins_over(at, cheap_gap_at(at, targets, planner.prices))
    }
  }

  // Each gap that joining added is cheap, as the runs' own gaps are.
  prove every at: Int {
    if includes(whole, at) and not includes(runs, at) {
      planner.joins_over(at, cheap_gap_at(at, runs, planner.prices))
    }
  }

  // No cheap gap is left out, since the gap between two requests would then be cheap too.
  prove every at: Int {
    every gap: ByteRange {
      if planner.joins_over(at, gap) { includes(whole, at) }
    }
  } by {
    if not includes(whole, at) { inner_gap_is_cheap(at, gap, whole, planner.prices) }
  }
}

// Whether the runs come from the lists or the sets, joining them gives the plan, if that fits.
proof fn joined_runs_are_the_plan(planner: Planner, runs: [ByteRange], whole: [ByteRange]) {
  spec prices = planner.prices

  require planner.runs.has_unsent_runs(runs, planner.targets, prices)
  require are_runs_of(whole, runs, prices), are_far_apart(whole, prices), cover(whole, runs)
  require cost(whole, prices) == least_cost(runs, to_the_end, prices), fit(whole, planner.limit)
  require every range in whole {
    (any run in runs { run.start == range.start }) and any run in runs { run.end == range.end }
  }

  claim planner.is_served_by(whole) and planner.is_joined_by(whole)
  claim every range in whole {
    planner.is_unsent(range.start) and planner.is_unsent(range.end - 1)
  }

  claim every other: List<ByteRange> {
    if planner.is_served_by(other) { cost(whole, prices) <= cost(other, prices) }
  }

  outside_gaps = if planner.runs is :sets(sets) {
    sets.outside_gaps(to_the_end, planner.targets)
  } else {
    planner.targets[..]
  }

  if planner.runs is :sets(sets) {
    holes_are_gaps(sets, runs, outside_gaps, planner.targets, prices)
  }

  joining_is_cheapest(whole, runs, outside_gaps, prices, planner.limit)
  joining_takes_the_cheap_gaps(planner, whole, runs, outside_gaps)
}
