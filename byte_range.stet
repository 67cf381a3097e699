// The bytes from `start` up to, but not including, `end`.
pub data ByteRange { start: Size, end: Size } where start <= end

pub fn ByteRange.size(self) -> Size { @end - @start }

// Returns the bytes that are in both ranges, or none if there aren't any.
pub fn ByteRange.overlap(self, other: ByteRange) -> ByteRange? {
  start = max(@start, other.start)
  end = min(@end, other.end)
  if start < end { ByteRange { start, end } } else { none }
}

// Whether each range has at least one byte, and lies wholly after the one before it.
pub fn are_ascending(ranges: [ByteRange]) -> Bool {
  for i, range in ranges {
    if range.start == range.end or (i > 0 and ranges[i - 1].end > range.start) { return false }
  }

  true
}
