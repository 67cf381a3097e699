type Offset = Int where 0 <= it <= 30

test "it has what was added and not removed, as the fewest ranges" (
  changes: List<(Offset, Offset, Bool)>,
  from: Offset,
  size: Offset,
) {
  var set = RangeSet.of([]), model = [false; 61]
  for (start, length, is_added) in changes {
    range = ByteRange { start, end: start + length % 12 }
    if is_added { set.add(range) } else { set.remove(range) }
    model[range.start..range.end].fill(is_added)
    for at, is_in in model { expect set.contains(at) == is_in }
  }

  var found = [false; 61]
  parts = set.within(ByteRange { start: from, end: from + size })
  for i, part in parts {
    expect part.size() > 0 and (i == 0 or parts[i - 1].end < part.start)
    found[part.start..part.end].fill(true)
  }

  for at, is_in in model { expect found[at] == (is_in and from <= at < from + size) }
}
