// The helper that judges a plan, in slow and obvious ways that share no code with the planner.

import byteranges { ByteRange, Prices }
import ./helpers { no_limit }

// Expects a cheapest plan, within the limit, for the bytes that `must_fetch` marks.
pub fn expect_cheapest(
  plan: [ByteRange],
  must_fetch: [Bool],
  prices: Prices,
  limit: Int = no_limit,
) {
  var times_fetched = List.filled(must_fetch.size, 0)
  for i, asked in plan {
    expect must_fetch[asked.start] and must_fetch[asked.end - 1] and asked.size() <= limit
    for at in asked.start..asked.end { times_fetched[at] += 1 }

    // The ranges ascend, and only touch if together they'd pass the limit.
    if i > 0 and plan[i - 1].end >= asked.start {
      expect plan[i - 1].end == asked.start and asked.end - plan[i - 1].start > limit
    }
  }

  for at, times in times_fetched { expect times == 1 or not must_fetch[at] }

  cost = plan.sum(asked => prices.per_request + asked.size() * prices.per_byte)
  expect cost == lowest_cost(must_fetch, prices, limit)
  if limit >= must_fetch.size { expect cost == lowest_cost_without_limit(must_fetch, prices) }
}

// Tries every request that could fetch the last byte, and so every plan.
fn lowest_cost(must_fetch: [Bool], prices: Prices, limit: Int) -> Int {
  var lowest: List<Int> = [0]
  for last, is_needed in must_fetch {
    costs = List.filled_by(if is_needed { min(last + 1, limit) } else { 0 }, more => {
      lowest[last - more] + prices.per_request + (more + 1) * prices.per_byte
    })

    lowest.push(costs.min() else lowest[last])
  }

  lowest[must_fetch.size]
}

// This is a second opinion, by another method. It keeps the lowest cost of the bytes so far, with a
// request still open and with none.
fn lowest_cost_without_limit(must_fetch: [Bool], prices: Prices) -> Int {
  var open: Int = prices.per_request, closed = 0
  for is_needed in must_fetch {
    open = min(open, closed + prices.per_request) + prices.per_byte
    closed = if is_needed { open } else { min(open, closed) }
  }

  closed
}
