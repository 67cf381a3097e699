// A set of bytes, in which a range can be added, removed or looked up without a pass over the rest.

import sorted { SortedMap }
import ./byte_range { ByteRange, ascend, includes }

pub type RangeSet {
  ends: SortedMap<Size, Size> = SortedMap.new(),  // Where each range ends, by where it starts.
}
  claim @ends.is_valid()
  claim every range in @ends.entries() { range.key < range.value }

  // No two overlap or touch.
  claim every a in @ends.entries() {
    every b in @ends.entries() {
      if a.key < b.key { a.value < b.key }
    }
  }

pub fn RangeSet.of(ranges: [ByteRange]) -> RangeSet {
  claim every at: Int { result.has(at) == includes(ranges, at) }

  var set = RangeSet {}
  for i, range in ranges {
    invariant every at: Int { set.has(at) == includes(ranges[..i], at) }

    set.add(range)
  }

  set
}

pub fn RangeSet.add(edit self, range: ByteRange) {
  claim never panics except [sorted.SortedMap.count_one_more]
  claim every at: Int {
    @has(at) == ((old self).has(at) or range.start <= at < range.end)
  }

  if range.size() == 0 { return }
  start = @range_at(range.start - 1)?.start else range.start
  end = @range_at(range.end)?.end else range.end
  @remove(ByteRange { start, end })
  _ = @ends.put(start, end)
}

pub fn RangeSet.remove(edit self, range: ByteRange) {
  claim never panics except [sorted.SortedMap.count_one_more]
  claim every at: Int {
    @has(at) == ((old self).has(at) and not (range.start <= at < range.end))
  }

  var end = range.end
  while range.start < end and @last_before(end) is some(last) and range.start < last.end {
    invariant end <= range.end and every at: Int {
      @has(at) == ((old self).has(at) and not (max(end, range.start) <= at < range.end))
    }

    decreases end

    _ = @ends.remove(last.start)
    if last.start < range.start { _ = @ends.put(last.start, range.start) }
    if end < last.end { _ = @ends.put(end, last.end) }
    end = last.start
  }
}

pub fn RangeSet.contains(self, at: Int) -> Bool {
  claim result == @has(at)

  @range_at(at) is not none
}

// Returns what it has of `range`, as the fewest ranges, in order.
pub fn RangeSet.within(self, range: ByteRange) -> List<ByteRange> {
  claim never panics
  claim ascend(result)
  claim every at: Int {
    includes(result, at) == (@has(at) and range.start <= at < range.end)
  }

  claim every part in result {
    (part.start == range.start or not @has(part.start - 1))
      and (part.end == range.end or not @has(part.end))
  }

  var parts = List<ByteRange>()
  for entry in @ends.iter().less_than(range.end).descending() {
    part = ByteRange { start: entry.key, end: entry.value }.overlap(range) else break
    parts.push(part)
  }

  parts.reverse()
  parts
}

// Returns the whole range that a byte is in.
fn RangeSet.range_at(self, at: Int) -> ByteRange? {
  if not (0 <= at < 1 << 56) { return none }
  last = try @last_before(at + 1)
  if at < last.end { last } else { none }
}

// Returns the last range that starts before an offset.
fn RangeSet.last_before(self, offset: Size) -> ByteRange? {
  claim never panics
  claim if result is some(last) {
    last.start < offset
      and any range in @ends.entries() { range.key == last.start and range.value == last.end }
  }

  claim every range in @ends.entries() {
    if range.key < offset { result is some(last) and range.key <= last.start }
  }

  var earlier = @ends.iter().less_than(offset).descending()
  entry = try earlier.next()
  ByteRange { start: entry.key, end: entry.value }
}

pub spec fn RangeSet.has(self, at: Int) -> Bool {
  any range in @ends.entries() { range.key <= at < range.value }
}
