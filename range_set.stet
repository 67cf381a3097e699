// A set of bytes, in which a range can be added, removed or looked up without a pass over the rest.

import sorted { SortedMap }
import ./byte_range { ByteRange, ascend, includes, largest_object }

pub type RangeSet {
  ends: SortedMap<Size, Size> = SortedMap.new(),  // Where each range ends, by where it starts.
}
  claim @ends.is_valid()
  claim every range in @ends.entries() { range.key < range.value }

  // No two overlap or touch.
  claim every a in @ends.entries() {
    every b in @ends.entries() {
      if a.key < b.key { a.value < b.key }
    }
  }

pub fn RangeSet.of(ranges: [ByteRange]) -> RangeSet {
  claim every at: Int { result.has(at) == includes(ranges, at) }

  var set = RangeSet {}
  set.add_all(ranges)
  set
}

pub fn RangeSet.add_all(edit self, ranges: [ByteRange]) {
  claim every at: Int { @has(at) == ((old self).has(at) or includes(ranges, at)) }

  for range in ranges { @add(range) }
}

pub fn RangeSet.add(edit self, range: ByteRange) {
  claim never panics except [sorted.SortedMap.count_one_more]
  claim every at: Int {
    @has(at) == ((old self).has(at) or range.start <= at < range.end)
  }

  if range.size() == 0 { return }
  joined = @extend(range)
  @remove(joined)
  @insert(joined)
}

// Returns a range together with any of the set's that it touches.
pub fn RangeSet.extend(self, range: ByteRange) -> ByteRange {
  claim never panics
  claim result.start <= range.start and range.end <= result.end
  claim not @has(result.start - 1) and not @has(result.end)
  claim every at in result.start..result.end { @has(at) or range.start <= at < range.end }

  start = @range_at(range.start - 1)?.start else range.start
  end = @range_at(range.end)?.end else range.end
  ByteRange { start, end }
}

// Adds a range that touches none of the set's.
pub fn RangeSet.insert(edit self, range: ByteRange) {
  proved require range.start < range.end
  proved require every at in range.start - 1..=range.end { not @has(at) }
  claim never panics except [sorted.SortedMap.count_one_more]
  claim every at: Int {
    @has(at) == ((old self).has(at) or range.start <= at < range.end)
  }

  prove every other in @ends.entries() { other.value < range.start or range.end < other.key } by {
    prove @has(other.key) and @has(other.value - 1)
  }

  _ = @ends.put(range.start, range.end)
}

pub fn RangeSet.remove(edit self, range: ByteRange) {
  claim never panics except [sorted.SortedMap.count_one_more]
  claim every at: Int {
    @has(at) == ((old self).has(at) and not (range.start <= at < range.end))
  }

  var end = range.end
  while range.start < end and @last_before(end) is some(last) and range.start < last.end {
    invariant end <= range.end and every at: Int {
      @has(at) == ((old self).has(at) and not (max(end, range.start) <= at < range.end))
    }

    decreases end

    if last.start < range.start {
      _ = @ends.put(last.start, range.start)
    } else {
      _ = @ends.remove(last.start)
    }

    if end < last.end { _ = @ends.put(end, last.end) }
    end = last.start
  }
}

pub fn RangeSet.contains(self, at: Int) -> Bool {
  claim result == @has(at)

  @range_at(at) is not none
}

// Whether it has all of a range, and the byte on each side.
pub fn RangeSet.surrounds(self, range: ByteRange) -> Bool {
  claim never panics
  claim result == every at in range.start - 1..=range.end { @has(at) }

  @range_at(range.start - 1) is some(around) and range.end < around.end
}

pub fn RangeSet.ranges(self) -> List<ByteRange> {
  claim never panics
  claim @is_listed_by(result)

  proof @ends.is_ascending_when_valid()
  spec entries = @ends.entries()
  var ranges = List<ByteRange>()
  ranges.reserve(@ends.size)
  for entry in @ends.iter() {
    invariant ranges.size <= entries.size and identical(_rest.entries(), entries[ranges.size..])
    invariant every i, range in ranges {
      range.start == entries[i].key and range.end == entries[i].value
    }

    ranges.push(ByteRange { start: entry.key, end: entry.value })
  }

  ranges
}

// Returns the parts of some ranges that it doesn't have. It can't have their first or last bytes.
pub fn RangeSet.cut_out_of(self, take ranges: List<ByteRange>) -> List<ByteRange> {
  proved require ascend(ranges)
  proved require every range in ranges { not @has(range.start) and not @has(range.end - 1) }
  claim never panics
  claim ascend(result) and every at: Int {
    includes(result, at) == (includes(old ranges, at) and not @has(at))
  }

  claim every part in result { @is_cut_from(old ranges, part) }

  if @ends.is_empty() { return ranges }
  var parts = List<ByteRange>()
  for i, range in ranges {
    invariant ascend(parts) and every at: Int {
      includes(parts, at) == (includes(ranges[..i], at) and not @has(at))
    }

    prove every part in parts { includes(parts, part.end - 1) and part.end <= range.start }
    @push_parts(range, edit parts)
  }

  parts
}

// Does that for one range, and appends the parts to a list.
fn RangeSet.push_parts(self, range: ByteRange, edit parts: List<ByteRange>) {
  proved require range.start < range.end and not @has(range.start) and not @has(range.end - 1)
  proved require ascend(parts) and every part in parts { part.end <= range.start }
  claim never panics
  claim ascend(parts) and every at: Int {
    includes(parts, at)
      == (includes(old parts, at) or (range.start <= at < range.end and not @has(at)))
  }

  claim every part in parts { (old parts).has(part) or @is_cut_from([range], part) }

  proof @ends.is_ascending_when_valid()
  inside = @ends.iter().at_least(range.start).less_than(range.end)
  proof inside.is_ascending_when_valid()
  spec entries = inside.entries()
  prove every entry in entries {
    @ends.entries().has(entry) and range.start <= entry.key < range.end
  }

  prove every entry in entries {
    range.start < entry.key < entry.value < range.end
      and @has(entry.value - 1)
      and @has(entry.key)
      and not @has(entry.value)
  }

  prove every i in 0..entries.size {
    every j in 0..i { entries[j].value < entries[i].key }
  }

  prove every at in range.start..range.end {
    @has(at) == any entry in entries { entry.key <= at < entry.value }
  }

  var start = range.start
  spec var done = 0
  for entry in inside {
    invariant 0 <= done <= entries.size and identical(_rest.entries(), entries[done..])
    invariant start == if done == 0 { range.start } else { entries[done - 1].value }
    invariant ascend(parts) and every part in parts { part.end <= start }
    invariant every part in parts { (old parts).has(part) or @is_cut_from([range], part) }
    invariant every at: Int {
      includes(parts, at)
        == (includes(old parts, at) or (range.start <= at < start and not @has(at)))
    }

    prove entry.key == entries[done].key and entry.value == entries[done].value
    prove every at in start..entry.value { @has(at) == (at >= entry.key) }
    spec done += 1
    parts.push(ByteRange { start, end: entry.key })
    start = entry.value
  }

  parts.push(ByteRange { start, end: range.end })
}

// Returns what it has of `range`, as the fewest ranges, in order.
pub fn RangeSet.within(self, range: ByteRange) -> List<ByteRange> {
  claim never panics
  claim ascend(result)
  claim every at: Int {
    includes(result, at) == (@has(at) and range.start <= at < range.end)
  }

  claim every part in result {
    (part.start == range.start or not @has(part.start - 1))
      and (part.end == range.end or not @has(part.end))
  }

  proof @ends.is_ascending_when_valid()
  earlier = @ends.iter().less_than(range.end)
  spec entries = earlier.entries()
  proof earlier.is_ascending_when_valid()
  var parts = List<ByteRange>()
  for entry in earlier.descending() {
    invariant parts.size <= entries.size
      and identical(_rest.entries(), entries[..entries.size - parts.size])
    invariant every i, part in parts {
      part.start == max(entries[entries.size - 1 - i].key, range.start)
        and part.end == min(entries[entries.size - 1 - i].value, range.end)
        and part.start < part.end
    }

    parts.push(ByteRange { start: entry.key, end: entry.value }.overlap(range) else break)
  }

  parts.reverse()
  parts
}

// Returns the whole range that a byte is in.
fn RangeSet.range_at(self, at: Int) -> ByteRange? {
  claim never panics
  claim (result is not none) == @has(at)
  claim if result is some(range) { range.start <= at < range.end and @has_whole(range) }

  if not (0 <= at < largest_object) { return none }
  last = try @last_before(at + 1)
  if at < last.end { last } else { none }
}

// Returns the last range that starts before an offset.
fn RangeSet.last_before(self, offset: Size) -> ByteRange? {
  claim never panics
  claim if result is some(last) {
    last.start < offset
      and any range in @ends.entries() { range.key == last.start and range.value == last.end }
  }

  claim every range in @ends.entries() {
    if range.key < offset { result is some(last) and range.key <= last.start }
  }

  var earlier = @ends.iter().less_than(offset).descending()
  entry = try earlier.next()
  ByteRange { start: entry.key, end: entry.value }
}

pub spec fn RangeSet.has(self, at: Int) -> Bool {
  any range in @ends.entries() { range.key <= at < range.value }
}

// Whether it has all of a range, and neither of the bytes beside it.
pub spec fn RangeSet.has_whole(self, range: ByteRange) -> Bool {
  not @has(range.start - 1)
    and not @has(range.end)
    and every at in range.start..range.end { @has(at) }
}

// Whether some ranges have just its bytes, in order, and no two of them touch.
pub spec fn RangeSet.is_listed_by(self, ranges: [ByteRange]) -> Bool {
  ascend(ranges)
    and (every at: Int { includes(ranges, at) == @has(at) })
    and every range in ranges { not @has(range.start - 1) and not @has(range.end) }
}

// Whether each end of a part is that end of one of the ranges, or touches a byte that it has.
pub spec fn RangeSet.is_cut_from(self, ranges: [ByteRange], part: ByteRange) -> Bool {
  (@has(part.start - 1) or any range in ranges { range.start == part.start })
    and (@has(part.end) or any range in ranges { range.end == part.end })
}
