// The answers that are ready, in the order that they came.
//
// An answer is pushed when its record has passed its check, or is found to be unreadable. It then
// waits until `pop` hands it to the caller, or until its number is cancelled, which drops it.
//
// Finding a dropped answer would take a pass over the rest, so `drop` only notes the time. From
// then on, the number's earlier answers are hidden. They're freed when `pop` reaches them, or by a
// sweep, which waits until enough other work has been done to pay for its pass.

import ./layout { Reason }

pub data Record { number: Size, bytes: List<u8> }

// A wanted record won't be delivered. The reader carries on with the others. Want it again to
// retry.
pub data Unreadable { number: Int, reason: Reason }

pub Unreadable is Shown {
  fn text(self) -> Text { "can't read record {@number}: {@reason}" }
}

pub type Answer = found(Record) | unreadable(Unreadable)

// A drop pays for a sweep to go through this many answers.
const answers_per_drop = 8

// This many bytes of a new record pay for one. That's less than an answer itself takes, so dropped
// records can't pile up while new ones come.
const bytes_per_answer = 32

pub type AnswerQueue {
  waiting: Deque<StampedAnswer> = Deque(),
  clock: Int = 0,  // Moves on with each drop.

  // By number, when it was last dropped. It may have had a new answer since.
  dropped_at: Map<Int, Int> = Map(),
  sweep_budget: Int = 0,  // How many answers the next sweep has been paid to go through.
}
  claim every stamped in @waiting.items() { stamped.pushed_at <= @clock }
  claim every _, time in @dropped_at { time <= @clock }

type StampedAnswer { answer: Answer, pushed_at: Int }

pub fn AnswerQueue.new() -> AnswerQueue {
  claim every number: Int { result.count_for(number) == 0 }

  AnswerQueue {}
}

pub fn AnswerQueue.push(edit self, take answer: Answer) {
  claim never panics
  claim every number: Int {
    @count_for(number) == (old self).count_for(number) + Int(number == (old answer).number())
  }

  if not @dropped_at.is_empty() and answer is :found(record) {
    @sweep_budget = @sweep_budget.saturating_add(record.bytes.size / bytes_per_answer)
  }

  @waiting.push_back(StampedAnswer { answer, pushed_at: @clock })
}

// Takes out the oldest answer that hasn't been dropped.
pub fn AnswerQueue.pop(edit self) -> Answer? {
  claim never panics
  claim (result is none) == ((old self).count() == 0)
  claim @count() == max((old self).count() - 1, 0)
  claim every number: Int {
    @count_for(number) == (old self).count_for(number) - Int(result?.number() == number)
  }

  while @waiting.pop_front() is some(stamped) {
    invariant @count() == (old self).count()
    invariant every number: Int { @count_for(number) == (old self).count_for(number) }
    decreases @waiting.size

    if not is_dropped(stamped, @dropped_at) { return take stamped.answer }
  }

  none
}

// Drops the answers that a number has now, and not any that it gets later.
pub fn AnswerQueue.drop(edit self, number: Int) {
  claim never panics
  claim every other: Int {
    @count_for(other) == if other == number { 0 } else { (old self).count_for(other) }
  }

  if @waiting.is_empty() { return }
  if @clock == Int.max_value() { @sweep() }
  @clock += 1
  @dropped_at[number] = @clock
  @sweep_budget = @sweep_budget.saturating_add(answers_per_drop)
}

// Frees the dropped answers, if that has been paid for. It only saves memory.
pub fn AnswerQueue.sweep_if_paid_for(edit self) {
  claim never panics
  claim every number: Int { @count_for(number) == (old self).count_for(number) }

  if not @dropped_at.is_empty() and @sweep_budget >= @waiting.size { @sweep() }
}

// Frees the dropped answers, and starts the clock again.
fn AnswerQueue.sweep(edit self) {
  claim never panics
  claim @clock == 0 and every number: Int { @count_for(number) == (old self).count_for(number) }

  @waiting.retain(stamped => not is_dropped(stamped, @dropped_at))
  @dropped_at = Map()
  spec left = @waiting.items()
  for i in 0..@waiting.size {
    invariant @waiting.size == left.size and every j, stamped in @waiting.items() {
      stamped.answer.number() == left[j].answer.number() and (j >= i or stamped.pushed_at == 0)
    }

    @waiting[i].pushed_at = 0
  }

  @clock = 0
  @sweep_budget = 0
}

fn is_dropped(stamped: StampedAnswer, dropped_at: Map<Int, Int>) -> Bool {
  dropped_at.get(stamped.answer.number()) is some(time) and stamped.pushed_at < time
}

pub fn Answer.number(self) -> Int {
  match self {
    :found(record) => record.number
    :unreadable(problem) => problem.number
  }
}

// How many answers a number has.
pub spec fn AnswerQueue.count_for(self, number: Int) -> Int {
  @waiting.items().count(stamped => {
    stamped.answer.number() == number and not is_dropped(stamped, @dropped_at)
  })
}

// How many answers there are.
pub spec fn AnswerQueue.count(self) -> Int {
  @waiting.items().count(stamped => not is_dropped(stamped, @dropped_at))
}
