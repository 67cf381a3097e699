// This test looks inside a reader. Its other tests are in tests/ and forging.tests.

import random
import ./tests/helpers { free_requests, numbered, object_of }

test "a cache that keeps forgetting is never asked for what it still holds" (seed: u32, room: u8) {
  var rng = random.new(seed)
  object = object_of(numbered(30), 3)
  var reader = Reader.new(object.size, free_requests, 24 * Int(room))
  for _ in 0..60 {
    reader.want([rng.below(30)])
    plan = reader.plan()
    expect plan.all(asked => reader.cache.bytes.within(asked).is_empty())

    // Each reply starts somewhere near its range, and may fall short of it or run past it.
    for asked in plan {
      start = max(asked.start - rng.below(20), 0)
      reader.supply(start, object[start..].first_items(rng.below(60)))
    }

    _ = reader.next()
  }
}
