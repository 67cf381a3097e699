// A set of bytes, in which a range can be added, removed or looked up without a pass over the rest.

import sorted { SortedMap }
import ./byte_range { ByteRange, ascend, includes }

pub type RangeSet {
  ends: SortedMap<Size, Size> = SortedMap.new(),  // Where each range ends, by where it starts.
}
  claim @ends.is_valid()
  claim every range in @ends.entries() { range.key < range.value }

  // No two overlap or touch.
  claim every a in @ends.entries() {
    every b in @ends.entries() {
      if a.key < b.key { a.value < b.key }
    }
  }

pub fn RangeSet.of(ranges: [ByteRange]) -> RangeSet {
  claim every at: Int { result.has(at) == includes(ranges, at) }

  var set = RangeSet {}
  set.add_all(ranges)
  set
}

pub fn RangeSet.add_all(edit self, ranges: [ByteRange]) {
  claim every at: Int { @has(at) == ((old self).has(at) or includes(ranges, at)) }

  for range in ranges { @add(range) }
}

pub fn RangeSet.add(edit self, range: ByteRange) {
  claim never panics except [sorted.SortedMap.count_one_more]
  claim every at: Int {
    @has(at) == ((old self).has(at) or range.start <= at < range.end)
  }

  if range.size() == 0 { return }
  start = @range_at(range.start - 1)?.start else range.start
  end = @range_at(range.end)?.end else range.end
  joined = ByteRange { start, end }
  @remove(joined)
  @insert(joined)
}

fn RangeSet.insert(edit self, range: ByteRange) {
  proved require range.start < range.end
  proved require every at in range.start - 1..=range.end { not @has(at) }
  claim never panics except [sorted.SortedMap.count_one_more]
  claim every at: Int {
    @has(at) == ((old self).has(at) or range.start <= at < range.end)
  }

  prove every other in @ends.entries() { other.value < range.start or range.end < other.key } by {
    prove @has(other.key) and @has(other.value - 1)
  }

  _ = @ends.put(range.start, range.end)
}

pub fn RangeSet.remove(edit self, range: ByteRange) {
  claim never panics except [sorted.SortedMap.count_one_more]
  claim every at: Int {
    @has(at) == ((old self).has(at) and not (range.start <= at < range.end))
  }

  var end = range.end
  while range.start < end and @last_before(end) is some(last) and range.start < last.end {
    invariant end <= range.end and every at: Int {
      @has(at) == ((old self).has(at) and not (max(end, range.start) <= at < range.end))
    }

    decreases end

    _ = @ends.remove(last.start)
    if last.start < range.start { _ = @ends.put(last.start, range.start) }
    if end < last.end { _ = @ends.put(end, last.end) }
    end = last.start
  }
}

pub fn RangeSet.contains(self, at: Int) -> Bool {
  claim result == @has(at)

  @range_at(at) is not none
}

// Returns what it has of `range`, as the fewest ranges, in order.
pub fn RangeSet.within(self, range: ByteRange) -> List<ByteRange> {
  claim never panics
  claim ascend(result)
  claim every at: Int {
    includes(result, at) == (@has(at) and range.start <= at < range.end)
  }

  claim every part in result {
    (part.start == range.start or not @has(part.start - 1))
      and (part.end == range.end or not @has(part.end))
  }

  proof @ends.is_ascending_when_valid()
  earlier = @ends.iter().less_than(range.end)
  spec entries = earlier.entries()
  proof earlier.is_ascending_when_valid()
  var parts = List<ByteRange>()
  for entry in earlier.descending() {
    invariant parts.size <= entries.size
      and identical(_rest.entries(), entries[..entries.size - parts.size])
    invariant every i, part in parts {
      part.start == max(entries[entries.size - 1 - i].key, range.start)
        and part.end == min(entries[entries.size - 1 - i].value, range.end)
        and part.start < part.end
    }

    parts.push(ByteRange { start: entry.key, end: entry.value }.overlap(range) else break)
  }

  parts.reverse()
  parts
}

// Returns the whole range that a byte is in.
fn RangeSet.range_at(self, at: Int) -> ByteRange? {
  claim never panics
  claim (result is not none) == @has(at)
  claim if result is some(range) { range.start <= at < range.end and @has_whole(range) }

  if not (0 <= at < 1 << 56) { return none }
  last = try @last_before(at + 1)
  if at < last.end { last } else { none }
}

// Returns the last range that starts before an offset.
fn RangeSet.last_before(self, offset: Size) -> ByteRange? {
  claim never panics
  claim if result is some(last) {
    last.start < offset
      and any range in @ends.entries() { range.key == last.start and range.value == last.end }
  }

  claim every range in @ends.entries() {
    if range.key < offset { result is some(last) and range.key <= last.start }
  }

  var earlier = @ends.iter().less_than(offset).descending()
  entry = try earlier.next()
  ByteRange { start: entry.key, end: entry.value }
}

pub spec fn RangeSet.has(self, at: Int) -> Bool {
  any range in @ends.entries() { range.key <= at < range.value }
}

// Whether it has all of a range, and neither of the bytes beside it.
spec fn RangeSet.has_whole(self, range: ByteRange) -> Bool {
  not @has(range.start - 1)
    and not @has(range.end)
    and every at in range.start..range.end { @has(at) }
}
