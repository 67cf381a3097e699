// What's proved of a whole read, through the calls that a user makes.

import sorted
import ./byte_range { ByteRange, includes }
import ./reader { Reader }

// Finishes a read that has nothing on its way, however its earlier replies were lost, cut or
// reordered, and returns the numbers that were answered. The object can have any bytes at all, and
// needn't be the one that those replies came from.
pub fn finish_reading(edit reader: Reader, object: [u8]) -> List<Int> {
  proved require reader.object_size() == object.size and reader.has_no_marks()
  claim never panics except [sorted.SortedMap.count_one_more]
  claim terminates

  // Each owed number gets one answer, and no other number gets any.
  claim every number: Int {
    result.count_of(number) == if (old reader).owes(number) { 1 } else { 0 }
  }

  var answered = List<Int>()
  while not reader.is_done() {
    invariant accounts_for(old reader, answered, reader) and reader.has_no_marks()
    decreases if reader.is_done() { 0 } else { 1 + reader.rounds_left() }

    fetch_round(edit reader, object)
    answered.append(take_answers(edit reader))
  }

  answered
}

// The same for any reader at all, once its requests have been released.
pub fn release_and_finish(edit reader: Reader, object: [u8]) -> List<Int> {
  proved require reader.object_size() == object.size
  claim never panics except [sorted.SortedMap.count_one_more]
  claim terminates
  claim every number: Int {
    result.count_of(number) == if (old reader).owes(number) { 1 } else { 0 }
  }

  reader.release(ByteRange { start: 0, end: object.size })
  finish_reading(edit reader, object)
}

// The same after cancelling some numbers, wherever they had got to. None of those gets an answer.
pub fn cancel_and_finish(edit reader: Reader, object: [u8], cancelled: [Int]) -> List<Int> {
  proved require reader.object_size() == object.size
  claim never panics except [sorted.SortedMap.count_one_more]
  claim terminates
  claim every number: Int {
    result.count_of(number)
      == if (old reader).owes(number) and not cancelled.has(number) { 1 } else { 0 }
  }

  reader.cancel(cancelled)
  release_and_finish(edit reader, object)
}

fn fetch_round(edit reader: Reader, object: [u8]) {
  proved require reader.object_size() == object.size and reader.has_no_marks()
  claim reader.object_size() == object.size and reader.has_no_marks()
  claim every number: Int { reader.owes(number) == (old reader).owes(number) }

  // Either that was a step towards the last round, or every answer is ready.
  claim reader.rounds_left() < (old reader).rounds_left() or every number: Int {
    if reader.owes(number) { reader.is_answered(number) }
  }

  ranges = reader.plan()
  spec planned = reader
  for i, range in ranges {
    invariant every number: Int { reader.owes(number) == planned.owes(number) }
    invariant every at: Int {
      reader.needs(at) == (planned.needs(at) and not includes(ranges[..i], at))
    }

    invariant reader.follows(planned) and reader.has_no_marks()
    invariant if i == 0 { identical(reader, planned) }

    reader.supply(range.start, object[range.start..range.end]) catch _ { never }
  }
}

fn take_answers(edit reader: Reader) -> List<Int> {
  claim terminates
  claim accounts_for(old reader, result, reader)
  claim every number: Int {
    if (old reader).is_answered(number) { not reader.owes(number) }
  }

  claim reader.object_size() == (old reader).object_size()
    and reader.rounds_left() == (old reader).rounds_left()
  claim if (old reader).has_no_marks() { reader.has_no_marks() }

  var answered = List<Int>()
  loop {
    decreases reader.answer_count()

    answer = reader.next() catch problem {
      answered.push(problem.number)
      continue
    }

    record = answer else return answered
    answered.push(record.number)
  }
}

// Whether each number that was owed `before` is either answered once or still owed.
spec fn accounts_for(before: Reader, answered: [Int], now: Reader) -> Bool {
  every number: Int {
    answered.count_of(number) + Int(now.owes(number)) == Int(before.owes(number))
  }
}
