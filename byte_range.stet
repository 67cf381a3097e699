// The bytes from `start` up to, but not including, `end`.
pub data ByteRange { start: Size, end: Size } where start <= end

pub fn ByteRange.size(self) -> Size { @end - @start }

// Returns the bytes that are in both ranges, or none if there aren't any.
pub fn ByteRange.overlap(self, other: ByteRange) -> ByteRange? {
  start = max(@start, other.start)
  end = min(@end, other.end)
  if start < end { ByteRange { start, end } } else { none }
}

// Whether each range has at least one byte, and lies wholly after the one before it.
pub fn are_ascending(ranges: [ByteRange]) -> Bool {
  claim result == ascend(ranges)

  for i, range in ranges {
    if range.start == range.end or (i > 0 and ranges[i - 1].end > range.start) { return false }
  }

  true
}

// Returns the bytes that are needed and aren't held. Both lists have to be ascending.
pub fn subtract(needed: [ByteRange], held: [ByteRange]) -> List<ByteRange> {
  claim if ascend(needed) and ascend(held) {
    ascend(result) and every at: Int {
      includes(result, at) == (includes(needed, at) and not includes(held, at))
    }
  }

  spec is_sorted = ascend(needed) and ascend(held)
  var missing = List<ByteRange>(), next = 0
  for range in needed {
    var start = range.start
    while start < range.end {
      invariant if is_sorted { is_subtracted(missing, needed, held, next, start) }
      decreases (held.size - next, range.end - start)

      if next == held.size or held[next].start >= range.end {
        missing.push(ByteRange { start, end: range.end })
        start = range.end
      } else if held[next].end <= start {
        next += 1
      } else {
        if start < held[next].start { missing.push(ByteRange { start, end: held[next].start }) }
        start = min(held[next].end, range.end)
      }
    }
  }

  missing
}

// Whether the byte at an offset is in any of the ranges.
pub spec fn includes(ranges: [ByteRange], at: Int) -> Bool {
  any range in ranges { range.start <= at < range.end }
}

pub spec fn ascend(ranges: [ByteRange]) -> Bool {
  (every range in ranges { range.start < range.end }) and every i in 0..ranges.size {
    every j in 0..i { ranges[j].end <= ranges[i].start }
  }
}

// Whether `subtract` has dealt with the bytes before `end`, and has no more use for `held[..next]`.
spec fn is_subtracted(
  missing: [ByteRange],
  needed: [ByteRange],
  held: [ByteRange],
  next: Int,
  end: Int,
) -> Bool {
  ascend(missing)
    and (every range in missing { range.end <= end })
    and (every i, range in held { i >= next or range.end <= end })
    and every at: Int {
      includes(missing, at) == (at < end and includes(needed, at) and not includes(held, at))
    }
}
