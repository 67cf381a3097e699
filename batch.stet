// The numbers that are going down the index together.
//
// Taking a cancelled number out of the list would need a pass over it. So `remove` only notes the
// number, which stays listed until the next `compact`.

import ./layout { RecordSpan }

pub type Batch {
  pub readonly listed: List<Size> = [],
  removed: Set<Int> = Set(),

  // By the number that a search started at, how far it got. All that it passed are removed, so the
  // next search from there can skip them.
  searched_to: Map<Size, Size> = Map(),
}
  claim rise(@listed)
  claim every first, end in @searched_to {
    first <= end and every number in @listed {
      if first <= number < end { @removed.has(number) }
    }
  }

pub fn Batch.empty() -> Batch { Batch {} }

// Takes numbers in any order.
pub fn Batch.of(take numbers: List<Size>) -> Batch {
  proved require every number: Int { count_in(numbers, number) <= 1 }
  claim never panics
  claim every number: Int { result.has(number) == is_in(old numbers, number) }
  claim result.is_compact()

  numbers.sort_by_int(number => number)
  prove every j in 0..numbers.size {
    every i in 0..j { numbers[i] < numbers[j] }
  } by {
    prove count_in(numbers, numbers[j]) <= 1
  }

  Batch { listed: numbers }
}

pub fn Batch.remove(edit self, number: Int) {
  claim never panics
  claim @listed == old @listed
  claim every other: Int { @has(other) == ((old self).has(other) and other != number) }

  @removed.add(number)
}

// Whether nothing has been removed since it was made or compacted.
pub fn Batch.is_compact(self) -> Bool { @removed.is_empty() }

pub fn Batch.compact(edit self) {
  claim never panics
  claim @is_compact() and every number: Int { @has(number) == (old self).has(number) }

  @listed.retain(number => not @removed.has(number))
  @removed = Set()
  @searched_to = Map()
}

// Returns the numbers in a span, including removed ones that are still listed.
pub fn Batch.listed_in(self, span: RecordSpan) -> [Size] {
  claim never panics
  claim rise(result)
  claim every number in result { @listed.has(number) and span.has(number) }
  claim every number in @listed {
    if span.has(number) { result.has(number) }
  }

  later = @listed[@listed.partition_point(number => number < span.first)..]
  later[..later.partition_point(number => number < span.end)]
}

// Returns the numbers in a span that haven't been removed, in ascending order.
pub fn Batch.left_in(self, span: RecordSpan) -> List<Int> {
  claim never panics
  claim every number: Int {
    result.count_of(number) == Int(@has(number) and span.has(number))
  }

  var numbers: List<Int> = @listed_in(span).map(number => number)
  if not @is_compact() { numbers.retain(number => not @removed.has(number)) }
  numbers
}

// Whether there are any of those. Asking about the same span again repeats none of the search.
pub fn Batch.has_any_left_in(edit self, span: RecordSpan) -> Bool {
  claim never panics
  claim @listed == old @listed and every number: Int { @has(number) == (old self).has(number) }
  claim result == any number in @listed { @has(number) and span.has(number) }

  first = @searched_to.get(span.first) else span.first
  if first >= span.end { return false }
  unsearched = RecordSpan { first, end: span.end }
  found: Size? = @listed_in(unsearched).first_where(number => not @removed.has(number))
  @searched_to[span.first] = found else span.end
  found is not none
}

pub spec fn Batch.has(self, number: Int) -> Bool {
  is_in(@listed, number) and not @removed.has(number)
}

pub spec fn count_in(numbers: [Size], number: Int) -> Int { numbers.count(each => each == number) }

spec fn is_in(numbers: [Size], number: Int) -> Bool {
  any each in numbers { each == number }
}

spec fn rise(numbers: [Size]) -> Bool {
  every j in 0..numbers.size {
    every i in 0..j { numbers[i] < numbers[j] }
  }
}
