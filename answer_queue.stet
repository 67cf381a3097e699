// The answers that are ready, in the order that they came. Some can be dropped without a pass over
// the rest. They're only noted, and are swept out once enough other work has been done to pay for
// that pass.

import ./layout { Reason }

pub data Record { number: Size, bytes: List<u8> }

// A wanted record won't be delivered. The reader carries on with the others. Want it again to
// retry.
pub data Unreadable { number: Int, reason: Reason }

pub Unreadable is Shown {
  fn text(self) -> Text { "can't read record {@number}: {@reason}" }
}

pub type Answer = found(Record) | unreadable(Unreadable)

// A dropped number pays for going through this many answers.
const answers_per_drop = 8

// This many bytes of a new record pay for one. That's less than an answer itself takes, so dropped
// records can't pile up while new ones come.
const bytes_per_answer = 32

pub type AnswerQueue {
  entries: Deque<Entry> = Deque(),

  // How many answers have been paid for since the last sweep. It also serves as a clock.
  paid: Size = 0,

  // By number, when it was last dropped. It may have had a new answer since.
  dropped_at: Map<Int, Size> = Map(),
}
  claim every entry in @entries.items() { entry.added_at <= @paid }
  claim every _, time in @dropped_at { time <= @paid }

type Entry { answer: Answer, added_at: Size }

pub fn AnswerQueue.new() -> AnswerQueue {
  claim every number: Int { result.count_for(number) == 0 }

  AnswerQueue {}
}

pub fn AnswerQueue.push(edit self, take answer: Answer) {
  claim never panics
  claim every number: Int {
    @count_for(number) == (old self).count_for(number) + Int(number == (old answer).number())
  }

  if not @dropped_at.is_empty() and answer is :found(record) {
    payment = record.bytes.size / bytes_per_answer
    if @paid + payment < @entries.size { @paid += payment } else { @sweep(Set()) }
  }

  @entries.push_back(Entry { answer, added_at: @paid })
}

// Returns the first answer that isn't for one of the `skipped` numbers, and drops any before it.
pub fn AnswerQueue.pop(edit self, skipped: Set<Int>) -> Answer? {
  claim never panics
  claim (result is none) == ((old self).count_except(skipped) == 0)
  claim @count_except(skipped) == max((old self).count_except(skipped) - 1, 0)
  claim if result is some(answer) { not skipped.has(answer.number()) }
  claim every number: Int {
    skipped.has(number)
      or @count_for(number) == (old self).count_for(number) - Int(result?.number() == number)
  }

  while @entries.pop_front() is some(entry) {
    invariant @count_except(skipped) == (old self).count_except(skipped)
    invariant every number: Int {
      skipped.has(number) or @count_for(number) == (old self).count_for(number)
    }

    decreases @entries.size

    if is_kept(entry, @dropped_at, skipped) { return take entry.answer }
  }

  none
}

// Drops the answers that some numbers have now, and not any that they get later.
pub fn AnswerQueue.drop_all(edit self, numbers: Set<Int>) {
  claim never panics
  claim every number: Int {
    @count_for(number) == if numbers.has(number) { 0 } else { (old self).count_for(number) }
  }

  payment = numbers.size * answers_per_drop
  if @paid + payment >= @entries.size { return @sweep(numbers) }
  @paid += payment
  for number in numbers { @dropped_at[number] = @paid }
}

// Takes out the dropped answers, and those of some more numbers.
fn AnswerQueue.sweep(edit self, numbers: Set<Int>) {
  claim never panics
  claim every number: Int {
    @count_for(number) == if numbers.has(number) { 0 } else { (old self).count_for(number) }
  }

  @entries.retain(entry => is_kept(entry, @dropped_at, numbers))
  @dropped_at = Map()
  spec kept = @entries.items()
  for i in 0..@entries.size {
    invariant @entries.size == kept.size and every j, entry in @entries.items() {
      entry.answer.number() == kept[j].answer.number() and (j >= i or entry.added_at == 0)
    }

    @entries[i].added_at = 0
  }

  @paid = 0
}

fn is_kept(entry: Entry, dropped_at: Map<Int, Size>, skipped: Set<Int>) -> Bool {
  not is_dropped(entry, dropped_at) and not skipped.has(entry.answer.number())
}

fn is_dropped(entry: Entry, dropped_at: Map<Int, Size>) -> Bool {
  dropped_at.get(entry.answer.number()) is some(time) and entry.added_at < time
}

pub fn Answer.number(self) -> Int {
  match self {
    :found(record) => record.number
    :unreadable(problem) => problem.number
  }
}

// How many answers a number has.
pub spec fn AnswerQueue.count_for(self, number: Int) -> Int {
  @entries.items().count(entry => {
    entry.answer.number() == number and not is_dropped(entry, @dropped_at)
  })
}

// How many answers there are, apart from those for some numbers.
pub spec fn AnswerQueue.count_except(self, skipped: Set<Int>) -> Int {
  @entries.items().count(entry => is_kept(entry, @dropped_at, skipped))
}
