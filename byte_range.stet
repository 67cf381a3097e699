// No object has more bytes than this, which is also the most that a Size can be.
pub const largest_object = 1 << 56

// A range that ends here goes on to the end of any object.
pub const to_the_end = largest_object

// The bytes from `start` up to, but not including, `end`.
pub data ByteRange { start: Size, end: Size } where start <= end

pub fn ByteRange.size(self) -> Size { @end - @start }

// Returns the bytes that are in both ranges, or none if there aren't any.
pub fn ByteRange.overlap(self, other: ByteRange) -> ByteRange? {
  start = max(@start, other.start)
  end = min(@end, other.end)
  if start < end { ByteRange { start, end } } else { none }
}

// Whether each range has at least one byte, and lies wholly after the one before it.
pub fn are_ascending(ranges: [ByteRange]) -> Bool {
  claim result == ascend(ranges)

  for i, range in ranges {
    if range.start == range.end or (i > 0 and ranges[i - 1].end > range.start) { return false }
  }

  true
}

// Returns the bytes that are needed and aren't held. The held ranges may overlap.
pub fn subtract(needed: [ByteRange], held: [ByteRange]) -> List<ByteRange> {
  proved require ascend(needed) and start_in_order(held)
  claim ascend(result) and every at: Int {
    includes(result, at) == (includes(needed, at) and not includes(held, at))
  }

  claim every range in result { is_cut_by(range, needed, held) }

  var missing = List<ByteRange>(), next = 0
  for range in needed {
    var start = range.start
    while start < range.end {
      invariant is_subtracted(missing, needed, held, next, start)
      invariant start == range.start
        or start == range.end
        or any other in held { other.end == start }
      decreases (held.size - next, range.end - start)

      if next == held.size or held[next].start >= range.end {
        missing.push(ByteRange { start, end: range.end })
        start = range.end
      } else if held[next].end <= start {
        next += 1
      } else {
        if start < held[next].start { missing.push(ByteRange { start, end: held[next].start }) }
        start = min(held[next].end, range.end)
      }
    }
  }

  missing
}

// Returns the parts of some ranges that are in `window`.
pub fn clip(ranges: [ByteRange], window: ByteRange) -> List<ByteRange> {
  proved require ascend(ranges) and window.start < window.end
  claim never panics
  claim ascend(result) and every at: Int {
    includes(result, at) == (includes(ranges, at) and window.start <= at < window.end)
  }

  later = ranges[ranges.partition_point(range => range.end <= window.start)..]
  overlapping = later[..later.partition_point(range => range.start < window.end)]
  overlapping.map(range => ByteRange {
    start: max(range.start, window.start),
    end: min(range.end, window.end),
  })
}

// Whether the byte at an offset is in any of the ranges.
pub spec fn includes(ranges: [ByteRange], at: Int) -> Bool {
  any range in ranges { range.start <= at < range.end }
}

pub spec fn ascend(ranges: [ByteRange]) -> Bool {
  (every range in ranges { range.start < range.end }) and every i in 0..ranges.size {
    every j in 0..i { ranges[j].end <= ranges[i].start }
  }
}

spec fn start_in_order(ranges: [ByteRange]) -> Bool {
  every i in 0..ranges.size {
    every j in 0..i { ranges[j].start <= ranges[i].start }
  }
}

// Whether each end of a range is that end of a needed one, or touches a held one.
spec fn is_cut_by(range: ByteRange, needed: [ByteRange], held: [ByteRange]) -> Bool {
  (needed.any(other => other.start == range.start) or held.any(other => other.end == range.start))
    and (needed.any(other => other.end == range.end) or held.any(other => other.start == range.end))
}

// Whether `subtract` has dealt with the bytes before `end`, and has no more use for `held[..next]`.
spec fn is_subtracted(
  missing: [ByteRange],
  needed: [ByteRange],
  held: [ByteRange],
  next: Int,
  end: Int,
) -> Bool {
  ascend(missing)
    and (every range in missing { range.end <= end })
    and (every i, range in held { i >= next or range.end <= end })
    and every at: Int {
      includes(missing, at) == (at < end and includes(needed, at) and not includes(held, at))
    }
}
