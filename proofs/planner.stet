// Why no plan is cheaper than the planner's.
//
// `least_cost` charges each missing byte its price, and the start of each run the lesser of a
// request and the gap before it. The planner's requests cost exactly those charges. Any request at
// all costs at least the charges on the bytes that it fetches, so any plan that fetches them all
// costs at least as much.

part of planner

// Whether the requests include all the missing bytes, and start and end on them.
spec fn is_joined(requests: [ByteRange], missing: [ByteRange]) -> Bool {
  ascend(requests)
    and (every at: Int {
      if includes(missing, at) { includes(requests, at) }
    })
    and every range in requests {
      includes(missing, range.start) and includes(missing, range.end - 1)
    }
}

// The charges on the missing bytes before `end`.
spec fn least_cost(missing: [ByteRange], end: Int, prices: Prices) -> Int {
  last = missing.last() else return 0
  earlier = missing[..missing.size - 1]
  if end <= last.start { return least_cost(earlier, end, prices) }

  to_reach = if earlier.last() is some(previous) {
    min(prices.per_request, (last.start - previous.end) * prices.per_byte)
  } else {
    prices.per_request
  }

  least_cost(earlier, end, prices) + to_reach + (min(end, last.end) - last.start) * prices.per_byte
}

// The request needn't even go past the last missing byte, which makes the induction work.
proof fn a_request_pays_its_charges(missing: [ByteRange], start: Int, end: Int, prices: Prices) {
  require ascend(missing), start <= end
  claim least_cost(missing, end, prices) - least_cost(missing, start, prices)
    <= prices.per_request + (end - start) * prices.per_byte

  decreases missing.size

  last = missing.last() else return
  earlier = missing[..missing.size - 1]
  if end <= last.start {
    a_request_pays_its_charges(earlier, start, end, prices)
  } else if earlier.last() is some(previous) and start < previous.end {
    a_request_pays_its_charges(earlier, start, previous.end, prices)
  }
}

// What a plan pays for those of its requests that start before `end`.
spec fn cost_before(requests: [ByteRange], end: Int, prices: Prices) -> Int {
  last = requests.last() else return 0
  cost_before(requests[..requests.size - 1], end, prices)
    + if last.start < end {
      prices.per_request + (last.end - last.start) * prices.per_byte
    } else {
      0
    }
}

proof fn cost_before_grows(requests: [ByteRange], start: Int, end: Int, prices: Prices) {
  require start <= end
  claim 0 <= cost_before(requests, start, prices) <= cost_before(requests, end, prices)
  claim cost_before(requests, end, prices) <= cost(requests, prices)
  claim every range in requests {
    if start <= range.start < end {
      cost_before(requests, start, prices)
          + prices.per_request
          + (range.end - range.start) * prices.per_byte
        <= cost_before(requests, end, prices)
    }
  }

  if requests.size > 0 {
    cost_before_grows(requests[..requests.size - 1], start, end, prices)
  }
}

// Takes away the request that fetches the last byte, or just that byte if none does.
proof fn no_plan_is_cheaper(missing: [ByteRange], other: [ByteRange], end: Size, prices: Prices) {
  require ascend(missing),
    every at: Int {
      if includes(missing, at) { includes(other, at) }
    }

  claim least_cost(missing, end, prices) <= cost_before(other, end, prices) <= cost(other, prices)
  decreases end

  if end == 0 { return }
  if other.first_where(range => range.start < end <= range.end) is some(request) {
    no_plan_is_cheaper(missing, other, request.start, prices)
    a_request_pays_its_charges(missing, request.start, end, prices)
    cost_before_grows(other, request.start, end, prices)
  } else {
    prove not includes(missing, end - 1)
    no_plan_is_cheaper(missing, other, end - 1, prices)
  }
}
