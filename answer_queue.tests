import random

fn record_of(number: Size, size: Size) -> Answer {
  :found(Record { number, bytes: List.filled(size, u8(7)) })
}

// The queue is long enough that most drops are only noted.
test "it gives the answers that a list would, in the same order" (seed: u32) {
  var rng = random.new(seed), queue = AnswerQueue.new(), model = List<Answer>()
  for _ in 0..600 {
    numbers = Set.of(List.filled_by(rng.below(3), _ => rng.below(60)))
    match rng.below(8) {
      0 => {
        queue.drop_all(numbers)
        model.retain(answer => not numbers.has(answer.number()))
      }
      1 => {
        while model.first() is some(first) and numbers.has(first.number()) { model.remove(0) }
        expect queue.pop(numbers) == if model.is_empty() { none } else { some(model.remove(0)) }
      }
      else => {
        answer = record_of(rng.below(60), rng.below(80))
        queue.push(answer)
        model.push(answer)
      }
    }
  }

  for answer in model { expect queue.pop(Set()) == answer }
  expect queue.pop(Set()) is none
}

test "dropped records don't pile up behind many untaken answers" {
  var queue = AnswerQueue.new()
  for number in 0..10_000 { queue.push(record_of(number, 0)) }
  size = each(0, 100, 100_000)
  for _ in 0..5000 {
    queue.push(record_of(10_000, size))
    queue.drop_all(Set.of([10_000]))
    dropped = queue.entries.size - 10_000
    expect dropped <= 2000 and dropped * size <= 500_000
  }
}
