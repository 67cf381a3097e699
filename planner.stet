// Chooses the cheapest requests that fetch some bytes.

import ./byte_range { ByteRange, are_ascending, subtract }

pub type Price = Int where it >= 0

// A request for n bytes costs `per_request + n * per_byte`. Only the ratio of the two matters, so
// use any unit of money or time that's small enough to make both of them whole numbers.
pub data Prices { per_request: Price, per_byte: Price }

// Returns the cheapest ranges that include every byte that's needed and isn't held.
pub fn plan(needed: [ByteRange], held: [ByteRange], prices: Prices) -> List<ByteRange> {
  require are_ascending(needed), are_ascending(held)

  join(subtract(needed, held), prices)
}

// Each gap is either fetched or costs one more request, whatever is done about the other gaps. So
// choosing the cheaper for each gap gives the cheapest plan.
fn join(missing: [ByteRange], prices: Prices) -> List<ByteRange> {
  var requests = List<ByteRange>()
  for range in missing {
    if requests.last() is some(last) and is_worth_fetching(range.start - last.end, prices) {
      requests[requests.size - 1] = ByteRange { start: last.start, end: range.end }
    } else {
      requests.push(range)
    }
  }

  requests
}

fn is_worth_fetching(gap: Size, prices: Prices) -> Bool {
  gap == 0 or i128(gap) * i128(prices.per_byte) < i128(prices.per_request)
}
