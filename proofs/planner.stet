// Why no plan is cheaper than the planner's.
//
// `least_cost` charges each byte of a run its price, and the start of each run the lesser of a
// request and the gap before it. The planner's requests cost exactly those charges. Any request at
// all costs at least the charges on the bytes that it fetches, so any plan that fetches them all
// costs at least as much. A plan may skip a gap inside a run, but the extra request costs more.

part of planner

// Whether each run starts and ends on a needed byte, and has only gaps that are worth fetching.
spec fn are_runs_of(runs: [ByteRange], needed: [ByteRange], prices: Prices) -> Bool {
  ascend(runs)
    and (every run in runs {
      includes(needed, run.start) and includes(needed, run.end - 1)
    })
    and every at: Int {
      if includes(runs, at) and not includes(needed, at) { is_cheap_to_pass(at, needed, prices) }
    }
}

spec fn is_cheap_to_pass(at: Int, needed: [ByteRange], prices: Prices) -> Bool {
  any i in 1..needed.size {
    is_in_cheap_gap(at, needed[i - 1].end, needed[i].start, prices)
  }
}

spec fn is_in_cheap_gap(at: Int, start: Int, end: Int, prices: Prices) -> Bool {
  start <= at < end and (end - start) * prices.per_byte < prices.per_request
}

// Whether the byte on each side of a range is needed, if there can be a byte there.
spec fn lies_between(range: ByteRange, needed: [ByteRange]) -> Bool {
  (range.start == 0 or includes(needed, range.start - 1))
    and (range.end == to_the_end or includes(needed, range.end))
}

// The charges on the missing bytes before `end`.
spec fn least_cost(missing: [ByteRange], end: Int, prices: Prices) -> Int {
  last = missing.last() else return 0
  earlier = missing[..missing.size - 1]
  if end <= last.start { return least_cost(earlier, end, prices) }

  to_reach = if earlier.last() is some(previous) {
    min(prices.per_request, (last.start - previous.end) * prices.per_byte)
  } else {
    prices.per_request
  }

  least_cost(earlier, end, prices) + to_reach + (min(end, last.end) - last.start) * prices.per_byte
}

// The request needn't even go past the last missing byte, which makes the induction work.
proof fn a_request_pays_its_charges(missing: [ByteRange], start: Int, end: Int, prices: Prices) {
  require ascend(missing), start <= end
  claim least_cost(missing, end, prices) - least_cost(missing, start, prices)
    <= prices.per_request + (end - start) * prices.per_byte

  // Going on from a byte that's charged takes no new request.
  claim if includes(missing, start - 1) {
    least_cost(missing, end, prices) - least_cost(missing, start, prices)
      <= (end - start) * prices.per_byte
  }

  decreases missing.size

  last = missing.last() else return
  earlier = missing[..missing.size - 1]
  if end <= last.start {
    a_request_pays_its_charges(earlier, start, end, prices)
  } else if earlier.last() is some(previous) and start < previous.end {
    a_request_pays_its_charges(earlier, start, previous.end, prices)
  }
}

// What a plan pays for those of its requests that start before `end`.
spec fn cost_before(requests: [ByteRange], end: Int, prices: Prices) -> Int {
  last = requests.last() else return 0
  cost_before(requests[..requests.size - 1], end, prices)
    + if last.start < end {
      prices.per_request + (last.end - last.start) * prices.per_byte
    } else {
      0
    }
}

proof fn cost_before_grows(requests: [ByteRange], start: Int, end: Int, prices: Prices) {
  require start <= end
  claim 0 <= cost_before(requests, start, prices) <= cost_before(requests, end, prices)
  claim cost_before(requests, end, prices) <= cost(requests, prices)
  claim every range in requests {
    if start <= range.start < end {
      cost_before(requests, start, prices)
          + prices.per_request
          + (range.end - range.start) * prices.per_byte
        <= cost_before(requests, end, prices)
    }
  }

  if requests.size > 0 {
    cost_before_grows(requests[..requests.size - 1], start, end, prices)
  }
}

// Takes away the request that fetches the last byte, or just that byte if none does. A request that
// starts partway through a run may follow a gap, and its price then covers the gap's charges.
proof fn no_plan_is_cheaper(
  runs: [ByteRange],
  needed: [ByteRange],
  other: [ByteRange],
  end: Size,
  prices: Prices,
) {
  require ascend(needed), are_runs_of(runs, needed, prices)
  require includes(needed, end - 1) or not includes(runs, end - 1)
  require every at: Int {
    if includes(runs, at) and includes(needed, at) { includes(other, at) }
  }

  claim least_cost(runs, end, prices) <= cost_before(other, end, prices) <= cost(other, prices)
  decreases end

  if end == 0 { return }
  if other.first_where(range => range.start < end <= range.end) is some(request) {
    follows_gap = includes(runs, request.start - 1) and not includes(needed, request.start - 1)
    start = if follows_gap {
      gap_start(runs, needed, request.start - 1, prices)
    } else {
      request.start
    }

    no_plan_is_cheaper(runs, needed, other, start, prices)
    a_request_pays_its_charges(runs, start, end, prices)
    cost_before_grows(other, start, end, prices)
  } else {
    no_plan_is_cheaper(runs, needed, other, end - 1, prices)
  }
}

// Where the gap starts that a byte of a run is in.
spec fn gap_start(runs: [ByteRange], needed: [ByteRange], at: Size, prices: Prices) -> Size {
  require ascend(needed), are_runs_of(runs, needed, prices)
  require includes(runs, at), not includes(needed, at)
  claim includes(runs, result - 1) and includes(needed, result - 1)
  claim is_in_cheap_gap(at, result, at + 1, prices)

  needed.last_where(range => range.end <= at)?.end else 0
}

// Whether no gap between the requests is worth fetching.
spec fn are_far_apart(requests: [ByteRange], prices: Prices) -> Bool {
  every i in 1..requests.size {
    requests[i - 1].end < requests[i].start
      and (requests[i].start - requests[i - 1].end) * prices.per_byte >= prices.per_request
  }
}

// A gap is no wider than any two needed bytes around it are apart.
proof fn inner_gap_is_cheap(at: Int, gap: ByteRange, needed: [ByteRange], prices: Prices) {
  require ascend(needed), is_in_cheap_gap(at, gap.start, gap.end, prices)
  require includes(needed, gap.start - 1), includes(needed, gap.end), not includes(needed, at)
  claim is_cheap_to_pass(at, needed, prices)
}

// The whole gap that a byte is in.
spec fn cheap_gap_at(at: Int, needed: [ByteRange], prices: Prices) -> ByteRange {
  require ascend(needed), is_cheap_to_pass(at, needed, prices)
  claim is_in_cheap_gap(at, result.start, result.end, prices)
  claim includes(needed, result.start - 1) and includes(needed, result.end)
  claim any range in needed { range.end == result.start }
  claim any range in needed { range.start == result.end }
  claim every other in result.start..result.end { not includes(needed, other) }

  i = needed.find_where(range => range.start > at) else 0
  ByteRange { start: needed[i - 1].end, end: needed[i].start }
}

proof fn joining_takes_the_cheap_gaps(
  planner: Planner,
  whole: [ByteRange],
  runs: [ByteRange],
  needed: [ByteRange],
) {
  require ascend(needed), are_runs_of(runs, needed, planner.prices)
  require are_runs_of(whole, runs, planner.prices), are_far_apart(whole, planner.prices)
  require every at: Int {
    planner.is_unsent(at) == (includes(runs, at) and includes(needed, at))
      and (includes(whole, at) or not includes(runs, at))
  }

  claim planner.is_joined_by(whole)

  prove every at: Int {
    if includes(runs, at) and not includes(needed, at) {
      planner.joins_over(at, cheap_gap_at(at, needed, planner.prices))
    }
  }

  prove every at: Int {
    if includes(whole, at) and not includes(runs, at) {
      planner.joins_over(at, cheap_gap_at(at, runs, planner.prices))
    }
  }

  // No cheap gap is left out, since the gap between two requests would then be cheap too.
  prove every at: Int {
    every gap: ByteRange {
      if planner.joins_over(at, gap) { includes(whole, at) }
    }
  } by {
    if not includes(whole, at) { inner_gap_is_cheap(at, gap, whole, planner.prices) }
  }
}

// Whether the runs come from the lists or the sets, joining them gives the plan, if that fits.
proof fn joined_runs_are_the_plan(planner: Planner, runs: [ByteRange], whole: [ByteRange]) {
  spec prices = planner.prices

  require if planner.sets is some(sets) {
    sets.unsent.is_listed_by(runs)
  } else {
    are_runs_of(runs, planner.needed, prices) and every at: Int {
      includes(runs, at) == (includes(planner.runs, at) and not includes(planner.supplied, at))
    }
  }

  require are_runs_of(whole, runs, prices), are_far_apart(whole, prices), cover(whole, runs)
  require cost(whole, prices) == least_cost(runs, to_the_end, prices), fit(whole, planner.limit)
  require every range in whole {
    (any run in runs { run.start == range.start }) and any run in runs { run.end == range.end }
  }

  claim planner.is_served_by(whole) and planner.is_joined_by(whole)
  claim every range in whole {
    planner.is_unsent(range.start) and planner.is_unsent(range.end - 1)
  }

  claim every other: List<ByteRange> {
    if planner.is_served_by(other) { cost(whole, prices) <= cost(other, prices) }
  }

  kept = if planner.sets is some(sets) {
    sets.kept_before(to_the_end, planner.needed)
  } else {
    planner.needed[..]
  }

  if planner.sets is some(sets) {
    unsent_has_runs_of_kept(sets, runs, kept, planner.needed, prices)
  }

  joining_is_cheapest(whole, runs, kept, prices, planner.limit)
  joining_takes_the_cheap_gaps(planner, whole, runs, kept)
}
