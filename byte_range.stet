// The bytes from `start` up to, but not including, `end`.
pub data ByteRange { start: Size, end: Size } where start <= end

pub fn ByteRange.size(self) -> Size { @end - @start }

// Returns the bytes that are in both ranges, or none if there aren't any.
pub fn ByteRange.overlap(self, other: ByteRange) -> ByteRange? {
  start = max(@start, other.start)
  end = min(@end, other.end)
  if start < end { ByteRange { start, end } } else { none }
}

// Whether each range has at least one byte, and lies wholly after the one before it.
pub fn are_ascending(ranges: [ByteRange]) -> Bool {
  for i, range in ranges {
    if range.start == range.end or (i > 0 and ranges[i - 1].end > range.start) { return false }
  }

  true
}

// Returns the bytes that are needed and aren't held. Both lists have to be ascending.
pub fn subtract(needed: [ByteRange], held: [ByteRange]) -> List<ByteRange> {
  var missing = List<ByteRange>(), next = 0
  for range in needed {
    var start = range.start
    while start < range.end {
      if next == held.size or held[next].start >= range.end {
        missing.push(ByteRange { start, end: range.end })
        start = range.end
      } else if held[next].end <= start {
        next += 1
      } else {
        if start < held[next].start { missing.push(ByteRange { start, end: held[next].start }) }
        start = min(held[next].end, range.end)
      }
    }
  }

  missing
}
