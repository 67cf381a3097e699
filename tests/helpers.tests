import byteranges { ByteRange, Fanout, Prices, Reader, Reason, Writer }
import random

const largest_object = 1 << 56
pub const no_limit = largest_object
pub const every_byte = range(0, largest_object)

pub const usual_prices = Prices { per_request: 1000, per_byte: 1 }

// With these, a plan has exactly the bytes that the reader needs.
pub const free_requests = Prices { per_request: 0, per_byte: 1 }

pub fn object_of(records: [List<u8>], fanout: Fanout) -> List<u8> {
  var writer = Writer.new(fanout)
  for record in records { writer.add(record) }
  writer.finish()
}

// Returns records of ten bytes each, so that record n starts at byte 10 * n.
pub fn numbered(count: Size) -> List<List<u8>> {
  List.filled_by(count, number => copy "record {number.zero_pad(3)}".bytes)
}

// Returns records of random bytes, so that no part of one could pass for another part.
pub fn random_records(sizes: [Size]) -> List<List<u8>> {
  var rng = random.new(1)
  sizes.map(size => rng.bytes(size))
}

pub fn range(start: Size, end: Size) -> ByteRange { ByteRange { start, end } }

// Returns `count` numbers, from `first` on.
pub fn series(first: Int, count: Size, step: Int = 1) -> List<Int> {
  List.filled_by(count, i => first + i * step)
}

pub fn supply(edit reader: Reader, object: [u8], reply: ByteRange) {
  reader.supply(reply.start, object[reply.start..reply.end])
}

// Supplies each of the next `count` plans.
pub fn supply_rounds(edit reader: Reader, object: [u8], count: Size) {
  for _ in 0..count {
    for asked in reader.plan() { supply(edit reader, object, asked) }
  }
}

// What a reader has asked for and answered.
pub data Transcript {
  rounds: List<List<ByteRange>> = [],
  records: List<(Int, List<u8>)> = [],
  refusals: List<(Int, Reason)> = [],
}

pub fn Transcript.take_answers(edit self, edit reader: Reader) {
  loop {
    answer = reader.next() catch problem {
      @refusals.push((problem.number, problem.reason))
      continue
    }

    record = answer else return
    @records.push((record.number, record.bytes))
  }
}

pub fn Transcript.numbers(self) -> List<Int> { @records.map(pair => pair.0).sorted() }

// Takes the answers that are ready.
pub fn answers(edit reader: Reader) -> Transcript {
  var transcript = Transcript {}
  transcript.take_answers(edit reader)
  transcript
}

// Wants the numbers, and supplies each round's ranges, last first, until the reader is done.
pub fn fetch(edit reader: Reader, object: [u8], numbers: [Int]) -> Transcript {
  var transcript = Transcript {}
  reader.want(numbers)
  while not reader.is_done() {
    ranges = reader.plan()
    for asked in reverse ranges { supply(edit reader, object, asked) }
    if not ranges.is_empty() { transcript.rounds.push(ranges) }
    transcript.take_answers(edit reader)
  }

  transcript
}

// The same, with a new reader.
pub fn fetch_anew(object: [u8], numbers: [Int], prices: Prices = free_requests) -> Transcript {
  var reader = Reader.new(object.size, prices)
  fetch(edit reader, object, numbers)
}

// Returns the object that many tests share. It has 100,000 records, and record n is `padded(n)` and
// starts at byte 200 * n. Its index has two levels.
pub fn large_object() -> List<u8> { object_of(List.filled_by(100_000, padded), 1024) }

pub fn padded(number: Int) -> List<u8> { copy number.zero_pad(200).bytes }

// Where the large object's pieces are.
const all_records = range(0, 20_000_000)
pub const first_block = range(20_000_000, 20_006_145)  // This lists records 0 to 1,023.
pub const second_block = range(20_006_145, 20_012_292)
pub const block_of_70_000 = range(20_418_051, 20_424_199)
pub const root = range(20_600_379, 20_600_971)
pub const footer = range(20_600_971, 20_601_011)

// Wants the numbers, and supplies each plan until one has some of `goal`, which it returns.
pub fn plan_reaching(
  edit reader: Reader,
  object: [u8],
  numbers: [Int],
  goal: ByteRange,
) -> List<ByteRange> {
  reader.want(numbers)
  loop {
    plan = reader.plan()
    expect not plan.is_empty()
    if plan.any(asked => asked.overlap(goal) is not none) { return plan }
    for asked in plan { supply(edit reader, object, asked) }
  }
}

// Wants some of the large object's records, and returns the plan for those once the index is in.
pub fn data_plan(edit reader: Reader, object: [u8], numbers: [Int]) -> List<ByteRange> {
  plan_reaching(edit reader, object, numbers, all_records)
}
