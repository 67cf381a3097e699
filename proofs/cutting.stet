// Why no plan within a limit is cheaper than the best choice of stretches.
//
// Follow any plan from the first missing byte. While the byte after a request is missing too,
// another request has to fetch it. Once it isn't, those requests have cost at least as much as a
// stretch that ends there, and the same goes for the rest of the plan.

part of cutting

spec fn stretch_cost(size: Int, prices: Prices, limit: RequestLimit) -> Int {
  opaque
  (size + limit - 1) / limit * prices.per_request + size * prices.per_byte
}

spec fn price_at(offset: Int, prices: Prices, limit: RequestLimit) -> Int {
  opaque
  offset / limit * prices.per_request + offset * prices.per_byte
}

proof fn stretch_goes_by_phase(start: Size, end: Size, prices: Prices, limit: RequestLimit) {
  require start < end
  claim stretch_cost(end - start, prices, limit)
    == price_at(end, prices, limit)
      - price_at(start, prices, limit)
      + if end % limit > start % limit { prices.per_request } else { 0 }
  claim 0 <= stretch_cost(end - start, prices, limit) <= 1 << 120

  count = end / limit - start / limit + if end % limit > start % limit { 1 } else { 0 }
  prove (end - start + limit - 1) / limit == count
}

// Whether each choice from `first` on pays for its stretch and the rest, and none would be cheaper.
spec fn are_best_from(
  first: Int,
  choices: [Choice],
  missing: [ByteRange],
  prices: Prices,
  limit: RequestLimit,
) -> Bool {
  first >= 0
    and choices.size == missing.size + 1
    and choices[missing.size].cost == 0
    and (every i in first..missing.size {
      i < choices[i].next <= missing.size
        and 0 <= choices[i].cost <= 1 << 120
        and choices[i].cost
          >= stretch_cost(missing[choices[i].next - 1].end - missing[i].start, prices, limit)
            + choices[choices[i].next].cost
    })
    and every i in first..missing.size {
      every j in i..missing.size {
        choices[i].cost
          <= stretch_cost(missing[j].end - missing[i].start, prices, limit) + choices[j + 1].cost
      }
    }
}

spec fn Ends.has(self, phase: Int, choice: Choice) -> Bool {
  any end in @by_phase.entries() { end.key == phase and end.value == choice }
}

// Whether it has an end that's as good as one with this phase and cost.
spec fn Ends.offers(self, phase: Int, price: Int) -> Bool {
  any end in @by_phase.entries() { end.key <= phase and end.value.cost <= price }
}

// Whether each is the end of a range from `first` on, and none of those would be better.
spec fn Ends.are_those_from(
  self,
  first: Int,
  choices: [Choice],
  missing: [ByteRange],
  prices: Prices,
  limit: RequestLimit,
) -> Bool {
  first >= 0
    and choices.size == missing.size + 1
    and (every end in @by_phase.entries() {
      first < end.value.next <= missing.size
        and end.key == missing[end.value.next - 1].end % limit
        and end.value.cost
          == price_at(missing[end.value.next - 1].end, prices, limit) + choices[end.value.next].cost
    })
    and every j in first..missing.size {
      @offers(missing[j].end % limit, price_at(missing[j].end, prices, limit) + choices[j + 1].cost)
    }
}

// Whether some requests lie from `start` to `end`, and each starts a whole limit after the last.
spec fn is_packed(requests: [ByteRange], start: Int, end: Int, limit: Int) -> Bool {
  requests.size > 0
    and requests[0].start == start
    and requests[requests.size - 1].end == end
    and every i in 1..requests.size { requests[i - 1].start + limit <= requests[i].start }
}

spec fn is_cut_up_to(requests: [ByteRange], missing: [ByteRange], end: Int, limit: Int) -> Bool {
  missing.size > 0
    and fit(requests, limit)
    and ascend(requests)
    and is_packed(requests, missing[0].start, end, limit)
    and (every range in requests {
      includes(missing, range.start) and includes(missing, range.end - 1)
    })
    and every at: Int {
      if at < end and includes(missing, at) { includes(requests, at) }
    }
}

proof fn packing_counts(
  requests: [ByteRange],
  start: Int,
  end: Int,
  prices: Prices,
  limit: RequestLimit,
) {
  require ascend(requests), is_packed(requests, start, end, limit)
  claim start + (requests.size - 1) * limit <= requests[requests.size - 1].start
  claim cost(requests, prices)
    <= requests.size * prices.per_request + (end - start) * prices.per_byte
  decreases requests.size

  if requests.size > 1 {
    packing_counts(
      requests[..requests.size - 1],
      start,
      requests[requests.size - 2].end,
      prices,
      limit,
    )
  }
}

proof fn stretch_costs_no_more(
  requests: [ByteRange],
  start: Int,
  end: Int,
  prices: Prices,
  limit: RequestLimit,
) {
  require ascend(requests), is_packed(requests, start, end, limit)
  claim cost(requests, prices) <= stretch_cost(end - start, prices, limit)

  packing_counts(requests, start, end, prices, limit)
}

proof fn plans_join(
  a: [ByteRange],
  b: [ByteRange],
  missing: [ByteRange],
  first: Int,
  next: Int,
  limit: Int,
) {
  require ascend(missing), 0 <= first <= next <= missing.size
  require is_plan_for(a, missing[..first], limit), is_plan_for(b, missing[first..next], limit)
  claim is_plan_for(a + b, missing[..next], limit)
}

// What a plan pays for those of its requests that end after `at`.
spec fn cost_after(requests: [ByteRange], at: Int, prices: Prices) -> Int {
  last = requests.last() else return 0
  cost_after(requests[..requests.size - 1], at, prices)
    + if last.end > at {
      prices.per_request + (last.end - last.start) * prices.per_byte
    } else {
      0
    }
}

proof fn cost_after_falls(requests: [ByteRange], start: Int, end: Int, prices: Prices) {
  require start <= end
  claim 0 <= cost_after(requests, end, prices) <= cost_after(requests, start, prices)
  claim cost_after(requests, start, prices) <= cost(requests, prices)
  claim every range in requests {
    if start < range.end <= end {
      cost_after(requests, end, prices)
          + prices.per_request
          + (range.end - range.start) * prices.per_byte
        <= cost_after(requests, start, prices)
    }
  }

  if requests.size > 0 {
    cost_after_falls(requests[..requests.size - 1], start, end, prices)
  }
}

proof fn no_plan_beats(
  choices: [Choice],
  missing: [ByteRange],
  other: [ByteRange],
  prices: Prices,
  limit: RequestLimit,
) {
  require ascend(missing), are_best_from(0, choices, missing, prices, limit)
  require fit(other, limit), cover(other, missing)
  claim choices[0].cost <= cost(other, prices)

  start = missing.first()?.start else 0
  if missing.size > 0 {
    follow_plan(choices, missing, other, 0, start, 0, prices, limit)
  }
}

// The plan has got from the start of `missing[i]` to `at` by `count` requests.
proof fn follow_plan(
  choices: [Choice],
  missing: [ByteRange],
  other: [ByteRange],
  i: Int,
  at: Size,
  count: Int,
  prices: Prices,
  limit: RequestLimit,
) {
  require ascend(missing), are_best_from(0, choices, missing, prices, limit)
  require fit(other, limit), cover(other, missing)
  require 0 <= i < missing.size, 0 <= at - missing[i].start <= count * limit
  claim choices[i].cost
    <= count * prices.per_request
      + (at - missing[i].start) * prices.per_byte
      + cost_after(other, at, prices)
  decreases largest_object - at

  if includes(missing, at) {
    request = other.first_where(range => range.start <= at < range.end) else never
    follow_plan(choices, missing, other, i, request.end, count + 1, prices, limit)
    cost_after_falls(other, at, request.end, prices)
    return
  }

  next = missing.find_where(range => range.start > at) else missing.size
  prove i < next and missing[next - 1].end <= at
  fewest_requests(
    missing[next - 1].end - missing[i].start,
    at - missing[i].start,
    count,
    prices,
    limit,
  )
  if next < missing.size {
    follow_plan(choices, missing, other, next, missing[next].start, 0, prices, limit)
  }
}

proof fn fewest_requests(size: Int, reach: Int, count: Int, prices: Prices, limit: RequestLimit) {
  require 0 <= size <= reach <= count * limit
  claim stretch_cost(size, prices, limit) <= count * prices.per_request + reach * prices.per_byte
}
