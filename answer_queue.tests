import random

fn record_of(number: Size, size: Size) -> Answer {
  :found(Record { number, bytes: List.filled(size, u8(7)) })
}

// The queue is long enough that most drops are only noted.
test "an answer queue gives the answers that a list would, in the same order" (seed: u32) {
  var rng = random.new(seed), queue = AnswerQueue.new(), model = List<Answer>()
  queue.clock = each(0, Int.max_value() - 3)  // The second soon runs out.
  for _ in 0..600 {
    match rng.below(8) {
      0 | 1 => {
        numbers = List.filled_by(rng.below(3), _ => rng.below(60))
        for number in numbers { queue.drop(number) }
        model.retain(answer => not numbers.has(answer.number()))
        if rng.chance(0.5) {
          queue.sweep_if_paid_for()
        } else {
          expect queue.pop() == if model.is_empty() { none } else { some(model.remove(0)) }
        }
      }
      else => {
        answer = record_of(rng.below(60), rng.below(80))
        queue.push(answer)
        model.push(answer)
      }
    }
  }

  for answer in model { expect queue.pop() == answer }
  expect queue.pop() is none
}

test "dropped records don't pile up behind many untaken answers" {
  var queue = AnswerQueue.new()
  for number in 0..10_000 { queue.push(record_of(number, 0)) }
  size = each(0, 100, 100_000)
  for _ in 0..5000 {
    queue.push(record_of(10_000, size))
    queue.drop(10_000)
    queue.sweep_if_paid_for()
    dropped = queue.waiting.size - 10_000
    expect dropped <= 2000 and dropped * size <= 500_000
  }
}
