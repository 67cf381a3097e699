// Reads records over a pool of connections. A request that fails is sent again, and one that keeps
// failing is given up on.

import byteranges { ByteRange, Prices, Reader, Record, Unreadable, Writer }
import tasks

const connections = 16
const attempts = 3
const request_ended = tasks.Notify.new()

// Provide this with your HTTP client or object store. A reply may be cut short.
port Store {
  get(range: ByteRange) within 30s -> got(List<u8>) | failed
}

data Answers { records: List<Record> = [], unreadable: List<Unreadable> = [] }

type Download {
  reader: Reader,
  waiting: Deque<ByteRange> = Deque(),    // These are marked, and need a free connection.
  failures: Map<ByteRange, Int> = Map(),  // How often each range has brought nothing.
  answers: Answers = Answers {},
}

shared port Shared = Download { advance, is_ready, next_request, end_request, take_answers }

// Queues whatever can be fetched now, and collects the answers that are ready. Marking the whole
// plan keeps the next one short.
fn Download.advance(edit self) {
  for range in @reader.plan() {
    @reader.mark_sent(range)
    @waiting.push_back(range)
  }

  loop {
    answer = @reader.next() catch problem {
      @answers.unreadable.push(problem)
      continue
    }

    @answers.records.push(answer else return)
  }
}

fn Download.is_ready(self) -> Bool { @reader.is_done() or not @waiting.is_empty() }

fn Download.next_request(edit self) -> ByteRange? {
  if @reader.is_done() { none } else { @waiting.pop_front() }
}

fn Download.end_request(edit self, range: ByteRange, reply: [u8]) {
  @reader.supply(range.start, reply.first_items(range.size())) catch _ {
    panic("a plan is inside the object")
  }

  if reply.is_empty() {
    edit failures = @failures.get_or_insert(range, 0)
    failures += 1
    if failures >= attempts { @reader.give_up(range) }
  }

  @reader.release(range)  // Whatever is still needed of it is in the next plan.
  @advance()
}

fn Download.take_answers(edit self) -> Answers { replace(edit @answers, Answers {}) }

fn run_connection() {
  while request_ended.wait_until(forever, () => Shared.is_ready()) {
    range = Shared.next_request() else return
    reply = if Store.get(range) is :got(bytes) { bytes } else { [] }
    Shared.end_request(range, reply)
    request_ended.wake_all()
  }
}

fn download(object_size: Size, numbers: [Int]) -> Answers {
  prices = Prices { per_request: 1_000_000, per_byte: 1 }
  var reader = Reader.new(object_size, prices, longest_request: 10_000)
  reader.want(numbers)
  with Shared = Download { reader } {
    Shared.advance()
    tasks.each_index(connections, _ => run_connection())
    Shared.take_answers()
  }
}

// Stands in for a distant store. It drops every seventh request, and can never read one byte.
shared type FlakyStore { object: List<u8>, lost_byte: Int, requests: Int = 0 }

FlakyStore is Store {
  fn get(edit self, range: ByteRange) -> Store.get {
    @requests += 1
    if @requests % 7 == 0 or range.start <= @lost_byte < range.end { return :failed }
    :got(copy @object[range.start..range.end])
  }
}

// Record n is n in decimal, padded to 1,000 bytes.
fn write_object(count: Size) -> List<u8> {
  var writer = Writer.new()
  for number in 0..count { writer.add(number.zero_pad(1000)) }
  writer.finish()
}

fn main() {
  object = write_object(1000)
  answers = with Store = FlakyStore { object, lost_byte: 500_000 } {
    download(object.size, List.filled_by(200, i => 5 * i))
  }

  Console.print("{answers.records.size} records came.")
  for problem in answers.unreadable { Console.print("{problem}") }
}
