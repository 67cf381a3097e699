import ./tests/helpers { range }

type Offset = Int where 0 <= it <= 30

test "a range set has what was added and not removed, as the fewest ranges" (
  changes: List<(Offset, Offset, Bool)>,
  from: Offset,
  size: Offset,
) {
  var set = RangeSet.of([]), model = [false; 61]
  for (start, length, is_added) in changes {
    changed = range(start, start + length % 12)
    if is_added { set.add(changed) } else { set.remove(changed) }
    model[changed.start..changed.end].fill(is_added)
    for at, is_in in model { expect set.contains(at) == is_in }
  }

  var found = [false; 61]
  parts = set.within(ByteRange { start: from, end: from + size })
  for i, part in parts {
    expect part.size() > 0 and (i == 0 or parts[i - 1].end < part.start)
    found[part.start..part.end].fill(true)
  }

  for at, is_in in model { expect found[at] == (is_in and from <= at < from + size) }

  window = ByteRange { start: from, end: from + size }
  expect set.surrounds(window) == (from > 0 and not model[from - 1..window.end + 1].has(false))
}

test "a range set is cut out of the middle of some ranges" {
  set = RangeSet.of(List.filled_by(100, i => range(10 * i, 10 * i + 5)))
  expect set.cut_out_of([range(5, 27), range(507, 509)])
    == [range(5, 10), range(15, 20), range(25, 27), range(507, 509)]
}
