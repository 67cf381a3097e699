// Chooses the cheapest requests that fetch some bytes.

part proofs/planner

import ./byte_range { ByteRange, are_ascending, ascend, includes, subtract }

pub type Price = Int where it >= 0

// A request for n bytes costs `per_request + n * per_byte`. Only the ratio of the two matters, so
// use any unit of money or time that's small enough to make both of them whole numbers.
pub data Prices { per_request: Price, per_byte: Price }

// Returns the cheapest ranges that include every byte that's needed and isn't held.
pub fn plan(needed: [ByteRange], held: [ByteRange], prices: Prices) -> List<ByteRange> {
  require are_ascending(needed), are_ascending(held)

  claim fetches_missing(result, needed, held)

  // The other plans include those whose requests overlap or are out of order.
  claim every other: List<ByteRange> {
    if fetches_missing(other, needed, held) { cost(result, prices) <= cost(other, prices) }
  }

  // Whatever the prices, no byte is asked for twice, and any that isn't missing is only passed
  // over.
  claim ascend(result)
  claim every range in result {
    is_missing(range.start, needed, held) and is_missing(range.end - 1, needed, held)
  }

  missing = subtract(needed, held)
  prove every other: List<ByteRange> {
    if fetches_missing(other, needed, held) {
      least_cost(missing, 1 << 56, prices) <= cost(other, prices)
    }
  } by {
    no_plan_is_cheaper(missing, other, 1 << 56, prices)
  }

  join(missing, prices)
}

// Each gap is either fetched or costs one more request, whatever is done about the other gaps. So
// choosing the cheaper for each gap gives the cheapest plan.
fn join(missing: [ByteRange], prices: Prices) -> List<ByteRange> {
  proved require ascend(missing)
  claim is_joined(result, missing)
  claim cost(result, prices) == least_cost(missing, 1 << 56, prices)

  var requests = List<ByteRange>()
  for i, range in missing {
    invariant if i > 0 { requests[requests.size - 1].end == missing[i - 1].end }
    invariant cost(requests, prices) == least_cost(missing[..i], 1 << 56, prices)

    if requests.last() is some(last) and is_worth_fetching(range.start - last.end, prices) {
      requests[requests.size - 1] = ByteRange { start: last.start, end: range.end }
    } else {
      requests.push(range)
    }
  }

  requests
}

fn is_worth_fetching(gap: Size, prices: Prices) -> Bool {
  gap == 0 or i128(gap) * i128(prices.per_byte) < i128(prices.per_request)
}

pub spec fn cost(requests: [ByteRange], prices: Prices) -> Int {
  requests.sum(range => prices.per_request + (range.end - range.start) * prices.per_byte)
}

pub spec fn is_missing(at: Int, needed: [ByteRange], held: [ByteRange]) -> Bool {
  includes(needed, at) and not includes(held, at)
}

pub spec fn fetches_missing(requests: [ByteRange], needed: [ByteRange], held: [ByteRange]) -> Bool {
  every at: Int {
    if is_missing(at, needed, held) { includes(requests, at) }
  }
}
