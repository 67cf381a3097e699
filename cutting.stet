// Chooses the cheapest requests that fetch some bytes, when no request may be longer than a limit.
//
// Requests that touch make a stretch, which starts where a missing range does and ends where one
// does. A stretch of n bytes takes n / limit requests, rounded up, wherever it's cut. So the only
// choice is which gaps to end a stretch at, and the work doesn't depend on how long the ranges are.

part proofs/cutting

import sorted { SortedMap }
import ./byte_range { ByteRange, ascend, includes, largest_object }
import ./planner { Price, Prices, cost }

// The most bytes that one request may ask for.
pub type RequestLimit = Int where it >= 1

// Every request fits this.
pub const no_limit = largest_object

// A cost, and the position of the missing range that follows the first stretch.
data Choice { cost: i128, next: Size }

// Returns the cheapest requests within the limit that include every missing byte.
pub fn cut(missing: [ByteRange], prices: Prices, limit: RequestLimit) -> List<ByteRange> {
  proved require ascend(missing)
  claim never panics except [sorted.SortedMap.count_one_more]
  claim is_plan_for(result, missing, limit)
  claim every other: Plan {
    if fit(other.requests, limit) and cover(other.requests, missing) {
      cost(result, prices) <= cost(other.requests, prices)
    }
  }

  choices = choose_stretches(missing, prices, limit)
  prove every other: Plan {
    if fit(other.requests, limit) and cover(other.requests, missing) {
      choices[0].cost <= cost(other.requests, prices)
    }
  } by {
    no_plan_beats(choices, missing, other.requests, prices, limit)
  }

  var requests = List<ByteRange>(), first = 0
  while first < missing.size {
    invariant cost(requests, prices) + choices[first].cost <= choices[0].cost
    decreases missing.size - first

    next = choices[first].next
    stretch = cut_stretch(missing[first..next], limit)
    proof stretch_costs_no_more(stretch, missing[first].start, missing[next - 1].end, prices, limit)
    proof plans_join(requests, stretch, missing, first, next, limit)
    requests.append(stretch)
    first = next
  }

  requests
}

// Makes each request as long as it can be, without starting or ending in a gap.
fn cut_stretch(missing: [ByteRange], limit: RequestLimit) -> List<ByteRange> {
  proved require ascend(missing) and not missing.is_empty()
  claim never panics
  claim is_plan_for(result, missing, limit)
  claim is_packed(result, missing[0].start, missing[missing.size - 1].end, limit)

  var requests = List<ByteRange>()
  spec first = missing[0].start
  for i, range in missing {
    invariant if i == 0 {
      requests.is_empty()
    } else {
      is_cut_up_to(requests, missing, missing[i - 1].end, limit)
    }

    var start = range.start
    while start < range.end {
      invariant range.start <= start <= range.end
      invariant if start > range.start {
        is_cut_up_to(requests, missing, start, limit)
      } else if i == 0 {
        requests.is_empty()
      } else {
        is_cut_up_to(requests, missing, missing[i - 1].end, limit)
      }

      decreases range.end - start

      if requests.last() is some(last) and start - last.start < limit {
        start = last.start
        _ = requests.pop()
      }

      end = start + min(limit, range.end - start)
      requests.push(ByteRange { start, end })
      start = end
    }
  }

  requests
}

// Returns the best choice for each `missing[i..]`, including the empty one.
//
// A stretch costs the difference between `price_up_to` its two ends, and one more request if its
// end has the higher phase, which is an offset's remainder by the limit. So two lookups among the
// ends that have been seen find the best one for any start.
fn choose_stretches(missing: [ByteRange], prices: Prices, limit: RequestLimit) -> List<Choice> {
  proved require ascend(missing)
  claim never panics except [sorted.SortedMap.count_one_more]
  claim are_best_from(0, result, missing, prices, limit)

  var choices = List.filled(missing.size + 1, Choice { cost: 0, next: missing.size })
  var ends = Ends {}
  for i in reverse 0..missing.size {
    invariant are_best_from(i, choices, missing, prices, limit)
    invariant ends.are_those_from(i, choices, missing, prices, limit)

    ByteRange { start, end } = missing[i]
    onward = price_up_to(end, prices, limit) + choices[i + 1].cost
    ends.add(end % limit, Choice { cost: onward, next: i + 1 })
    prove ends.are_those_from(i, choices, missing, prices, limit)
    best = ends.best_for(start % limit, prices.per_request)
    prove every j in i..missing.size {
      stretch_cost(missing[j].end - start, prices, limit)
          == price_at(missing[j].end, prices, limit)
            - price_at(start, prices, limit)
            + (if missing[j].end % limit > start % limit { prices.per_request } else { 0 })
        and 0 <= stretch_cost(missing[j].end - start, prices, limit) <= 1 << 120
    } by {
      stretch_goes_by_phase(start, missing[j].end, prices, limit)
    }

    prove ends.offers(
      missing[missing.size - 1].end % limit,
      price_at(missing[missing.size - 1].end, prices, limit),
    )
    choices[i] = Choice { ..best, cost: best.cost - price_up_to(start, prices, limit) }
  }

  choices
}

// The price of the bytes before an offset, and of the full requests that they'd make.
fn price_up_to(offset: Size, prices: Prices, limit: RequestLimit) -> i128 {
  claim never panics
  claim result == price_at(offset, prices, limit) and 0 <= result <= 1 << 120

  i128(offset / limit) * i128(prices.per_request) + i128(offset) * i128(prices.per_byte)
}

// The places where a stretch could end, by phase.
type Ends { by_phase: SortedMap<Int, Choice> = SortedMap.new() }
  claim @by_phase.is_valid()
  claim every end in @by_phase.entries() { 0 <= end.value.cost <= 1 << 121 }

  // One is only kept if it's cheaper than all those with a lower phase.
  claim every a in @by_phase.entries() {
    every b in @by_phase.entries() {
      if a.key < b.key { a.value.cost > b.value.cost }
    }
  }

fn Ends.add(edit self, phase: Int, choice: Choice) {
  proved require 0 <= choice.cost <= 1 << 121
  claim never panics except [sorted.SortedMap.count_one_more]
  claim @offers(phase, choice.cost)
    and every end in (old @by_phase).entries() { @offers(end.key, end.value.cost) }
  claim every end in @by_phase.entries() {
    (old self).has(end.key, end.value) or (end.key == phase and end.value == choice)
  }

  if @cheapest_up_to(phase) is some(lower) and lower.cost <= choice.cost { return }
  while @first_from(phase) is some((higher, other)) and other.cost >= choice.cost {
    invariant every end in @by_phase.entries() { (old self).has(end.key, end.value) }
    invariant every end in (old @by_phase).entries() {
      @has(end.key, end.value) or (end.key >= phase and end.value.cost >= choice.cost)
    }

    decreases @by_phase.entries().size

    _ = @by_phase.remove(higher)
  }

  _ = @by_phase.put(phase, choice)
}

// Returns the cheapest, after adding `surcharge` to each whose phase is higher than `phase`.
fn Ends.best_for(self, phase: Int, surcharge: Price) -> Choice {
  proved require @by_phase.entries().size > 0
  claim never panics
  claim any end in @by_phase.entries() {
    result.next == end.value.next
      and result.cost >= end.value.cost + if end.key > phase { surcharge } else { 0 }
  }

  claim every end in @by_phase.entries() {
    result.cost <= end.value.cost + if end.key > phase { surcharge } else { 0 }
  }

  overall = @cheapest_up_to(Int.max_value()) else never
  if @cheapest_up_to(phase) is some(lower) and lower.cost <= overall.cost + surcharge {
    return lower
  }

  Choice { ..overall, cost: overall.cost + surcharge }
}

fn Ends.cheapest_up_to(self, phase: Int) -> Choice? {
  claim never panics
  claim if result is some(choice) {
    any end in @by_phase.entries() { end.key <= phase and end.value == choice }
  }

  claim every end in @by_phase.entries() {
    if end.key <= phase { result is some(choice) and choice.cost <= end.value.cost }
  }

  var lower = @by_phase.iter().at_most(phase).descending()
  (try lower.next()).value
}

fn Ends.first_from(self, phase: Int) -> (Int, Choice)? {
  claim never panics
  claim if result is some((key, choice)) { key >= phase and @has(key, choice) }
  claim every end in @by_phase.entries() {
    if end.key >= phase { result is some((key, _)) and key <= end.key }
  }

  var higher = @by_phase.iter().at_least(phase)
  entry = try higher.next()
  (entry.key, entry.value)
}

// Any requests at all. Unlike a list in the code, it can have any number of them.
pub spec data Plan { requests: List<ByteRange> }

pub spec fn fit(requests: [ByteRange], limit: Int) -> Bool {
  every range in requests { range.end - range.start <= limit }
}

pub spec fn cover(requests: [ByteRange], missing: [ByteRange]) -> Bool {
  every at: Int {
    if includes(missing, at) { includes(requests, at) }
  }
}

// Whether some requests fit, ascend, include every missing byte, and start and end on such bytes.
pub spec fn is_plan_for(requests: [ByteRange], missing: [ByteRange], limit: Int) -> Bool {
  fit(requests, limit)
    and ascend(requests)
    and cover(requests, missing)
    and every range in requests {
      includes(missing, range.start) and includes(missing, range.end - 1)
    }
}
