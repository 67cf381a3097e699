// Follows wanted numbers down the index to their answers, given the bytes of each piece on the way.
//
// Wanted numbers are served in batches. A batch goes down the index from the root, and takes one
// round for each level, so that all of a level's ranges are planned together.

import ./byte_range { ByteRange }
import ./layout { Entry, Footer, Reason }
import ./round { Piece }

pub data Record { number: Size, bytes: List<u8> }

// A wanted record won't be delivered. The reader carries on with the others. Want it again to
// retry.
pub data Unreadable { number: Int, reason: Reason }

pub Unreadable is Shown {
  fn text(self) -> Text { "can't read record {@number}: {@reason}" }
}

type Answer = found(Record) | unreadable(Unreadable)

// A wanted number is in `queued`, then under a piece of the round or of `located`, and then in
// `answers`.
pub type Lookup {
  pub readonly object_size: Size,
  pub readonly owed: Set<Int> = Set(),  // The wanted numbers that `next` hasn't answered yet.
  footer: Footer? = none,  // While this is none, the only round is the one that fetches it.
  queued: List<Int> = [],  // The next batch.
  batch: List<Size> = [],  // The current batch, in ascending order.
  level: Size = 0,  // The level of the round's pieces.
  located: List<Piece> = [],  // The pieces that the batch needs from the level below.
  answers: Deque<Answer> = Deque(),
}

pub fn Lookup.new(object_size: Size) -> Lookup { Lookup { object_size } }

pub fn Lookup.want(edit self, numbers: [Int]) {
  for number in numbers {
    if @owed.add(number) { @queued.push(number) }
  }
}

// Returns a wanted record, or fails for one that can't be read. Returns none if no answer is ready.
pub fn Lookup.next(edit self) -> Record? fails Unreadable {
  answer = try @answers.pop_front()
  if not @owed.swap_remove(answer.number()) { panic("only a number that's owed is answered") }
  match take answer {
    :found(record) => record
    :unreadable(problem) => fail problem
  }
}

// Whether another round has to follow the current one.
pub fn Lookup.has_next_round(self) -> Bool { not @located.is_empty() or not @queued.is_empty() }

// Returns the next round's pieces. Pass each to `use_piece`, or failing that to `abandon`, before
// calling this again.
pub fn Lookup.next_round(edit self) -> List<Piece> {
  if not @located.is_empty() {
    @level -= 1
    return @located.take()
  }

  if @footer is some(footer) { return @start_batch(footer) }

  // The footer holds its own checksum.
  range = ByteRange { start: max(@object_size - layout.footer_size, 0), end: @object_size }
  [Piece { number: 0, entry: Entry { range, checksum: 0 } }]
}

fn Lookup.start_batch(edit self, footer: Footer) -> List<Piece> {
  @batch.clear()
  for number in @queued.take() {
    if 0 <= number < footer.record_count {
      @batch.push(number)
    } else {
      refuse(edit @answers, number, :no_such_record)
    }
  }

  @batch.sort_by_int(number => number)
  @level = footer.root_level()
  if @batch.is_empty() { [] } else { [Piece { number: 0, entry: footer.root }] }
}

// Checks a piece's bytes, and moves the numbers that depend on it one step on.
pub fn Lookup.use_piece(edit self, piece: Piece, take bytes: List<u8>) fails Reason {
  footer = @footer else {
    @footer = layout.decode_footer(bytes, piece.entry.range.start)
    return
  }

  if layout.checksum(bytes) != piece.entry.checksum { fail Reason.damaged }
  if @level == 0 {
    @answers.push_back(:found(Record { number: piece.number, bytes }))
    return
  }

  count = footer.entry_count(@level, piece.number)
  entries = layout.decode_block(bytes, piece.entry.range.start, count)
  per_child = footer.records_per_piece(@level - 1)
  var children = @batch_under(piece, footer).map(number => number / per_child)
  children.dedup()
  for number in children {
    @located.push(Piece { number, entry: entries[number % footer.fanout] })
  }
}

// Answers every wanted number that depends on a piece that can't be used.
pub fn Lookup.abandon(edit self, piece: Piece, reason: Reason) {
  numbers: List<Int> = if @footer is some(footer) {
    @batch_under(piece, footer).map(number => number)
  } else {
    @queued.take()
  }

  for number in numbers { refuse(edit @answers, number, reason) }
}

fn refuse(edit answers: Deque<Answer>, number: Int, reason: Reason) {
  answers.push_back(:unreadable(Unreadable { number, reason }))
}

// Returns the batch's numbers that are found through a piece of the current level.
fn Lookup.batch_under(self, piece: Piece, footer: Footer) -> [Size] {
  from self

  per_piece = footer.records_per_piece(@level)
  first = @batch.partition_point(number => number / per_piece < piece.number)
  @batch[first..@batch.partition_point(number => number / per_piece <= piece.number)]
}

fn Answer.number(self) -> Int {
  match self {
    :found(record) => record.number
    :unreadable(problem) => problem.number
  }
}
