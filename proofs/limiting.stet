// Why the cheapest plans for some groups of runs make the cheapest plan for them all, and why a
// part of an earlier plan can be used again.

part of planner

// Whether some requests fit, and include every target byte in the runs.
spec fn serve(requests: [ByteRange], runs: [ByteRange], targets: [ByteRange], limit: Int) -> Bool {
  fit(requests, limit) and every at: Int {
    if includes(runs, at) and includes(targets, at) { includes(requests, at) }
  }
}

spec fn is_cheapest(
  requests: [ByteRange],
  runs: [ByteRange],
  targets: [ByteRange],
  prices: Prices,
  limit: Int,
) -> Bool {
  serve(requests, runs, targets, limit)
    and ascend(requests)
    and (every range in requests {
      includes(runs, range.start)
        and includes(targets, range.start)
        and includes(runs, range.end - 1)
        and includes(targets, range.end - 1)
    })
    and every other: Plan {
      if serve(other.requests, runs, targets, limit) {
        cost(requests, prices) <= cost(other.requests, prices)
      }
    }
}

proof fn is_no_dearer(
  requests: [ByteRange],
  other: Plan,
  runs: [ByteRange],
  targets: [ByteRange],
  prices: Prices,
  limit: Int,
) {
  require is_cheapest(requests, runs, targets, prices, limit),
    serve(other.requests, runs, targets, limit)
  claim cost(requests, prices) <= cost(other.requests, prices)
}

spec fn Earlier.is_sound(self, targets: [ByteRange], prices: Prices, limit: Int) -> Bool {
  ascend(@runs) and is_cheapest(@requests, @runs, targets, prices, limit)
}

proof fn joining_is_cheapest(
  whole: [ByteRange],
  runs: [ByteRange],
  targets: [ByteRange],
  prices: Prices,
  limit: Int,
) {
  require ascend(targets), are_runs_of(runs, targets, prices), are_runs_of(whole, runs, prices)
  require serve(whole, runs, targets, limit),
    cost(whole, prices) == least_cost(runs, to_the_end, prices)
  require every range in whole {
    includes(targets, range.start) and includes(targets, range.end - 1)
  }

  claim is_cheapest(whole, runs, targets, prices, limit)

  prove every other: Plan {
    if serve(other.requests, runs, targets, limit) {
      least_cost(runs, to_the_end, prices) <= cost(other.requests, prices)
    }
  } by {
    no_plan_is_cheaper(runs, targets, other.requests, to_the_end, prices)
  }
}

// Whether no gap between the runs costs more than a request.
spec fn are_close(runs: [ByteRange], prices: Prices) -> Bool {
  every i in 1..runs.size {
    (runs[i].start - runs[i - 1].end) * prices.per_byte <= prices.per_request
  }
}

proof fn close_runs_cost_one_request(runs: [ByteRange], prices: Prices) {
  require ascend(runs), are_close(runs, prices), runs.size > 0
  claim least_cost(runs, to_the_end, prices)
    == prices.per_request + (runs[runs.size - 1].end - runs[0].start) * prices.per_byte
  decreases runs.size

  if runs.size > 1 { close_runs_cost_one_request(runs[..runs.size - 1], prices) }
}

proof fn one_request_is_cheapest(
  span: ByteRange,
  runs: [ByteRange],
  targets: [ByteRange],
  prices: Prices,
  limit: Int,
) {
  require ascend(targets),
    are_runs_of(runs, targets, prices),
    are_close(runs, prices),
    runs.size > 0
  require span.start == runs[0].start,
    span.end == runs[runs.size - 1].end,
    span.end - span.start <= limit
  claim is_cheapest([span], runs, targets, prices, limit)

  close_runs_cost_one_request(runs, prices)
  prove every other: Plan {
    if serve(other.requests, runs, targets, limit) {
      least_cost(runs, to_the_end, prices) <= cost(other.requests, prices)
    }
  } by {
    no_plan_is_cheaper(runs, targets, other.requests, to_the_end, prices)
  }
}

// Whether no request can pass over the gap before a run, or it costs as much as another would.
spec fn are_parted_at(runs: [ByteRange], i: Int, prices: Prices, limit: Int) -> Bool {
  i <= 0 or i >= runs.size or is_parting(runs[i].start - runs[i - 1].end, prices, limit)
}

spec fn is_parting(gap: Int, prices: Prices, limit: Int) -> Bool {
  gap >= limit or gap * prices.per_byte >= prices.per_request
}

// The parts of some requests that are from `start` to `end`.
spec fn parts_between(requests: [ByteRange], start: Size, end: Size) -> [ByteRange] {
  last = requests.last() else return []
  earlier = parts_between(requests[..requests.size - 1], start, end)
  if max(last.start, start) >= min(last.end, end) { return earlier }
  earlier + [ByteRange { start: max(last.start, start), end: min(last.end, end) }]
}

proof fn parts_fetch_the_same(requests: [ByteRange], start: Size, end: Size, limit: Int) {
  require fit(requests, limit)
  claim fit(parts_between(requests, start, end), limit)
  claim every at in start..end {
    if includes(requests, at) { includes(parts_between(requests, start, end), at) }
  }

  decreases requests.size

  if requests.size > 0 {
    parts_fetch_the_same(requests[..requests.size - 1], start, end, limit)
  }
}

proof fn parting_costs_nothing(requests: [ByteRange], gap: ByteRange, prices: Prices, limit: Int) {
  require fit(requests, limit), is_parting(gap.end - gap.start, prices, limit)
  claim cost(parts_between(requests, 0, gap.start), prices)
      + cost(parts_between(requests, gap.end, to_the_end), prices)
    <= cost(requests, prices)
  decreases requests.size

  if requests.size > 0 {
    parting_costs_nothing(requests[..requests.size - 1], gap, prices, limit)
  }
}

proof fn groups_add_up(
  a: [ByteRange],
  b: [ByteRange],
  runs: [ByteRange],
  first: Int,
  end: Int,
  targets: [ByteRange],
  prices: Prices,
  limit: Int,
) {
  require ascend(runs), 0 <= first < end <= runs.size, are_parted_at(runs, first, prices, limit)
  require is_cheapest(a, runs[..first], targets, prices, limit)
  require is_cheapest(b, runs[first..end], targets, prices, limit)
  claim is_cheapest(a + b, runs[..end], targets, prices, limit)

  if first == 0 {
    prove a.size == 0

    return
  }

  gap = ByteRange { start: runs[first - 1].end, end: runs[first].start }

  prove every other: Plan {
    if serve(other.requests, runs[..end], targets, limit) {
      cost(a, prices) + cost(b, prices) <= cost(other.requests, prices)
    }
  } by {
    parts_fetch_the_same(other.requests, 0, gap.start, limit)
    parts_fetch_the_same(other.requests, gap.end, to_the_end, limit)

    // The other plan's part on each side of the gap serves that side, so it's no cheaper than ours.
    low = Plan { requests: parts_between(other.requests, 0, gap.start) }
    high = Plan { requests: parts_between(other.requests, gap.end, to_the_end) }
    is_no_dearer(a, low, runs[..first], targets, prices, limit)
    is_no_dearer(b, high, runs[first..end], targets, prices, limit)
    parting_costs_nothing(other.requests, gap, prices, limit)
  }
}

// Whether some requests are consecutive ones from a plan, and go from end to end of a span.
spec fn is_slice_for(requests: [ByteRange], plan: [ByteRange], span: ByteRange) -> Bool {
  requests.size > 0
    and requests[0].start == span.start
    and requests[requests.size - 1].end == span.end
    and any first in 0..=plan.size - requests.size {
      requests == plan[first..first + requests.size]
    }
}

// A cheaper plan for the span could take their place in the earlier one.
proof fn slices_are_cheapest(
  requests: [ByteRange],
  span: ByteRange,
  runs: [ByteRange],
  earlier: Earlier,
  targets: [ByteRange],
  prices: Prices,
  limit: Int,
) {
  require earlier.is_sound(targets, prices, limit), is_slice_for(requests, earlier.requests, span)
  require every at: Int {
    includes(runs, at) == (includes(earlier.runs, at) and span.start <= at < span.end)
  }

  claim is_cheapest(requests, runs, targets, prices, limit)

  plan = earlier.requests
  first = plan.find_where(range => range.start == span.start) else never
  end = first + requests.size
  prove end <= plan.size and requests == plan[first..end]
  prove every at: Int {
    includes(plan, at)
      == if span.start <= at < span.end {
        includes(requests, at)
      } else {
        includes(plan[..first], at) or includes(plan[end..], at)
      }
  }

  prove cost(plan, prices)
    == cost(plan[..first], prices) + cost(requests, prices) + cost(plan[end..], prices)
  prove every other: Plan {
    if serve(other.requests, runs, targets, limit) {
      cost(requests, prices) <= cost(other.requests, prices)
    }
  } by {
    changed = Plan { requests: plan[..first] + other.requests + plan[end..] }
    is_no_dearer(plan, changed, earlier.runs, targets, prices, limit)
  }
}
