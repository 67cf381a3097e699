import random
import ./tests/cheapest { expect_cheapest }
import ./tests/helpers { range }

test "no plan within the limit is cheaper" (seed: u32) {
  var rng = random.new(seed), missing = List<ByteRange>(), is_missing = List<Bool>()
  (longest, widest) = (1 + rng.below(30), 1 + rng.below(8))
  for _ in 0..rng.below(40) {
    is_missing.grow_by(1 + rng.below(widest), false)
    start = is_missing.size
    is_missing.grow_by(1 + rng.below(longest), true)
    missing.push(range(start, is_missing.size))
  }

  unit = each(1, 1 << 40)
  prices = Prices { per_request: rng.below(60 * unit), per_byte: rng.below(4 * unit) }
  limit = 1 + rng.below(60)
  expect_cheapest(cut(missing, prices, limit), is_missing, prices, limit)
}

test "the largest prices, offsets and limits don't overflow" {
  most = Int.max_value()
  prices = Prices { per_request: most, per_byte: most }
  short = [range(0, 1), range(largest_object - 1, largest_object)]
  expect cut(short, prices, each(1, no_limit, most)) == short
  expect cut([range(0, largest_object)], prices, 1 << 55)
    == [range(0, 1 << 55), range(1 << 55, largest_object)]
}
