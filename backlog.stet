// The numbers that are waiting for the next trip down the index. One can be taken out without a
// pass over the rest.

pub type Backlog {
  // A list is quicker to add to, so numbers only move to the set when one has to be found.
  earlier: Set<Int> = Set(),
  recent: List<Int> = [],
}
  claim every number: Int { Int(@earlier.has(number)) + @recent.count_of(number) <= 1 }

pub fn Backlog.new() -> Backlog { Backlog {} }

pub fn Backlog.is_empty(self) -> Bool {
  claim result == every number: Int { not @has(number) }

  @earlier.is_empty() and @recent.is_empty()
}

pub fn Backlog.push(edit self, number: Int) {
  proved require not @has(number)
  claim every other: Int { @has(other) == ((old self).has(other) or other == number) }

  @recent.push(number)
}

// Returns whether the number was there.
pub fn Backlog.remove(edit self, number: Int) -> Bool {
  claim never panics
  claim result == (old self).has(number)
  claim every other: Int { @has(other) == ((old self).has(other) and other != number) }

  @earlier.extend(@recent.take())
  @earlier.swap_remove(number)
}

// Empties it, and returns the numbers. They're in the order that they came, unless one was removed.
pub fn Backlog.take_all(edit self) -> List<Int> {
  claim never panics
  claim @is_empty()
  claim every number: Int { result.count_of(number) == Int((old self).has(number)) }

  if @earlier.is_empty() { return @recent.take() }
  replace(edit @earlier, Set()).into_list() + @recent.take()
}

pub spec fn Backlog.has(self, number: Int) -> Bool { @earlier.has(number) or @recent.has(number) }
