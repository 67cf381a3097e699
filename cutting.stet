// Chooses the cheapest requests that fetch some bytes, when no request may be longer than a limit.
//
// Requests that touch make a stretch, which starts where a missing range does and ends where one
// does. A stretch of n bytes takes n / limit requests, rounded up, wherever it's cut. So the only
// choice is which gaps to end a stretch at, and the work doesn't depend on how long the ranges are.

import sorted { SortedMap }
import ./byte_range { ByteRange, ascend }
import ./planner { Prices }

// The most bytes that one request may ask for.
pub type RequestLimit = Int where it >= 1

// No object is longer than this.
pub const no_limit = 1 << 56

// A cost, and the position of the missing range that follows the first stretch.
data Choice { cost: i128, next: Size }

// Returns the cheapest requests within the limit that include every missing byte.
pub fn cut(missing: [ByteRange], prices: Prices, limit: RequestLimit) -> List<ByteRange> {
  proved require ascend(missing)

  choices = choose_stretches(missing, prices, limit)
  var requests = List<ByteRange>(), first = 0
  while first < missing.size {
    decreases missing.size - first

    next = choices[first].next
    requests.append(cut_stretch(missing[first..next], limit))
    first = next
  }

  requests
}

// Makes each request as long as it can be, without starting or ending in a gap.
fn cut_stretch(missing: [ByteRange], limit: RequestLimit) -> List<ByteRange> {
  proved require ascend(missing)

  var requests = List<ByteRange>()
  for range in missing {
    var start = range.start
    while start < range.end {
      decreases range.end - start

      if requests.last() is some(last) and start - last.start < limit {
        start = last.start
        _ = requests.pop()
      }

      end = start + min(limit, range.end - start)
      requests.push(ByteRange { start, end })
      start = end
    }
  }

  requests
}

// Returns the best choice for each `missing[i..]`, including the empty one.
//
// A stretch costs the difference between `price_up_to` its two ends, and one more request if its
// end has the higher phase, which is an offset's remainder by the limit. So two lookups among the
// ends that have been seen find the best one for any start.
fn choose_stretches(missing: [ByteRange], prices: Prices, limit: RequestLimit) -> List<Choice> {
  proved require ascend(missing)

  var choices = List.filled(missing.size + 1, Choice { cost: 0, next: missing.size })
  var ends = Ends {}
  for i in reverse 0..missing.size {
    ByteRange { start, end } = missing[i]
    ends.add(end % limit, Choice {
      cost: price_up_to(end, prices, limit) + choices[i + 1].cost,
      next: i + 1,
    })

    overall = ends.cheapest_up_to(limit - 1) else never
    var best = Choice { ..overall, cost: overall.cost + prices.per_request }
    if ends.cheapest_up_to(start % limit) is some(early) and early.cost <= best.cost {
      best = early
    }

    choices[i] = Choice { ..best, cost: best.cost - price_up_to(start, prices, limit) }
  }

  choices
}

// The price of the bytes before an offset, and of the full requests that they'd make.
fn price_up_to(offset: Size, prices: Prices, limit: RequestLimit) -> i128 {
  i128(offset / limit) * i128(prices.per_request) + i128(offset) * i128(prices.per_byte)
}

// The places where a stretch could end, by phase. One is only kept if it's cheaper than all those
// with a lower phase.
type Ends { by_phase: SortedMap<Int, Choice> = SortedMap.new() }

fn Ends.add(edit self, phase: Int, choice: Choice) {
  if @cheapest_up_to(phase) is some(lower) and lower.cost <= choice.cost { return }
  while @first_from(phase) is some((higher, other)) and other.cost >= choice.cost {
    decreases @by_phase.size

    _ = @by_phase.remove(higher)
  }

  _ = @by_phase.put(phase, choice)
}

fn Ends.cheapest_up_to(self, phase: Int) -> Choice? {
  var lower = @by_phase.iter().at_most(phase).descending()
  (try lower.next()).value
}

fn Ends.first_from(self, phase: Int) -> (Int, Choice)? {
  var higher = @by_phase.iter().at_least(phase)
  entry = try higher.next()
  (entry.key, entry.value)
}

pub spec fn fit(requests: [ByteRange], limit: Int) -> Bool {
  every range in requests { range.end - range.start <= limit }
}
