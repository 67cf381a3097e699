// Finds wanted records in an object that its caller fetches for it, a few ranges at a time.
//
// Wanted numbers are served in batches. A batch goes down the index from the root, and takes one
// round for each level, so that all of a level's ranges are planned together.

import ./byte_range { ByteRange }
import ./layout { Entry, Footer, Reason }
import ./planner { Prices }
import ./round { Arrival, Piece, Round }
import ./sparse { Span, SparseBytes }

pub data Record { number: Size, bytes: List<u8> }

// A wanted record won't be delivered. The reader carries on with the others. Want it again to
// retry.
pub data Unreadable { number: Int, reason: Reason }

pub Unreadable is Shown {
  fn text(self) -> Text { "can't read record {@number}: {@reason}" }
}

// A reply that starts before the object or ends after it.
pub data OutsideObject { offset: Int, size: Size }

pub OutsideObject is Shown {
  fn text(self) -> Text {
    "the reply of {@size} bytes at {@offset} isn't inside the object"
  }
}

type Answer = found(Record) | unreadable(Unreadable)

// A wanted number is in `queued`, then under a piece of `round` or `located`, and then in
// `answers`.
pub type Reader {
  object_size: Size,
  prices: Prices,
  cache_bytes: Size,
  cache: SparseBytes = SparseBytes.new(),
  footer: Footer? = none,  // While this is none, the only round is the one that fetches it.
  owed: Set<Int> = Set(),  // The wanted numbers that `next` hasn't answered yet.
  queued: List<Int> = [],  // The next batch.
  batch: List<Size> = [],  // The current batch, in ascending order.
  level: Size = 0,         // The level of the round's pieces.
  round: Round = Round.empty(),
  located: List<Piece> = [],  // The pieces that the batch needs from the level below.
  answers: Deque<Answer> = Deque(),
}

// Makes a reader for an object of `object_size` bytes.
//
// It uses up to `cache_bytes` of memory to hold what it has been given, gaps included, for later
// rounds. It forgets the lowest offsets first, so data goes before the index, and the root goes
// last. Unfinished pieces and undelivered records are kept apart from that, and are never
// forgotten.
pub fn Reader.new(object_size: Size, prices: Prices, cache_bytes: Size = 64 << 20) -> Reader {
  Reader { object_size, prices, cache_bytes }
}

// Asks for records, in any order. A number that's already waiting for its answer is ignored.
// Numbers that come while earlier ones are being fetched wait for those, and are then fetched
// together.
pub fn Reader.want(edit self, numbers: [Int]) {
  claim every number: Int {
    @owed.has(number) == ((old @owed).has(number) or numbers.has(number))
  }

  for number in numbers {
    if @owed.add(number) { @queued.push(number) }
  }
}

// Whether `next` has answered every wanted number.
pub fn Reader.is_done(self) -> Bool { @owed.is_empty() }

// Returns the cheapest ranges that finish the current round, in ascending order. It doesn't know
// which requests are on their way, so call it again when each has been supplied or has failed.
// Records that the reader already holds become ready here, so call `next` even if it's empty.
pub fn Reader.plan(edit self) -> List<ByteRange> {
  claim @owed == old @owed

  while @round.is_finished() {
    if not @located.is_empty() {
      @level -= 1
      @start_round(@located.take())
    } else if @queued.is_empty() {
      break
    } else if @footer is some(footer) {
      @start_batch(footer)
    } else {
      // The footer holds its own checksum.
      range = ByteRange { start: max(@object_size - layout.footer_size, 0), end: @object_size }
      @start_round([Piece { number: 0, entry: Entry { range, checksum: 0 } }])
    }
  }

  @round.plan(@prices)
}

// Gives the reader the object's bytes from `offset` on. They needn't match a planned range: replies
// may come in any order, in parts, or more than once.
pub fn Reader.supply(edit self, offset: Int, bytes: [u8]) fails OutsideObject {
  claim @owed == old @owed
  claim fails == (offset < 0 or offset + bytes.size > @object_size)
  claim if fails { identical(self, old self) }

  if not (0 <= offset <= @object_size - bytes.size) {
    fail OutsideObject { offset, size: bytes.size }
  }

  reply = Span { offset, bytes }
  @cache.add_with_limit(reply, @cache_bytes)
  for arrival in take @round.accept(reply) { @settle(arrival) }
}

// Returns a wanted record, or fails for one that can't be read. Returns none if no answer is ready.
pub fn Reader.next(edit self) -> Record? fails Unreadable {
  // Only a record that's owed is delivered. It's then no longer owed, and all the others still are.
  claim if succeeds and result is some(record) {
    (old @owed).has(record.number) and every other: Int {
      @owed.has(other) == ((old @owed).has(other) and other != record.number)
    }
  }

  answer = try @answers.pop_front()
  number = match answer {
    :found(record) => record.number
    :unreadable(problem) => problem.number
  }

  if not @owed.swap_remove(number) { panic("only a number that's owed is answered") }
  match take answer {
    :found(record) => record
    :unreadable(problem) => fail problem
  }
}

fn Reader.start_batch(edit self, footer: Footer) {
  @batch.clear()
  for number in @queued.take() {
    if 0 <= number < footer.record_count {
      @batch.push(number)
    } else {
      @refuse(number, :no_such_record)
    }
  }

  @batch.sort_by_int(number => number)
  @level = footer.root_level()
  if not @batch.is_empty() { @start_round([Piece { number: 0, entry: footer.root }]) }
}

fn Reader.start_round(edit self, take pieces: List<Piece>) {
  for piece in pieces {
    if piece.entry.range.size() == 0 { @settle(Arrival { piece, bytes: [] }) }
  }

  pieces.retain(piece => piece.entry.range.size() > 0)
  pieces.sort_by_int(piece => piece.number)
  @round = Round.of(pieces) else {
    for piece in pieces { @abandon(piece, :malformed_index) }
    return
  }

  // The round gets its own copy of what's cached, as it does of each later reply. So it never asks
  // for a cached byte, and loses nothing when the cache forgets one.
  for piece in pieces {
    arrivals = @cache.within(piece.entry.range).flat_map(span => @round.accept(span))
    for arrival in take arrivals { @settle(arrival) }
  }
}

fn Reader.settle(edit self, take arrival: Arrival) {
  Arrival { piece, bytes } = take arrival
  @use_piece(piece, bytes) catch reason { @abandon(piece, reason) }
}

fn Reader.use_piece(edit self, piece: Piece, take bytes: List<u8>) fails Reason {
  footer = @footer else {
    @footer = layout.decode_footer(bytes, piece.entry.range.start)
    return
  }

  if layout.checksum(bytes) != piece.entry.checksum { fail Reason.damaged }
  if @level == 0 {
    @answers.push_back(:found(Record { number: piece.number, bytes }))
    return
  }

  count = footer.entry_count(@level, piece.number)
  entries = layout.decode_block(bytes, piece.entry.range.start, count)
  per_child = footer.records_per_piece(@level - 1)
  var children = @batch_under(piece, footer).map(number => number / per_child)
  children.dedup()
  for number in children {
    @located.push(Piece { number, entry: entries[number % footer.fanout] })
  }
}

// Answers every wanted number that depends on a piece that can't be used.
fn Reader.abandon(edit self, piece: Piece, reason: Reason) {
  @cache.discard(piece.entry.range)  // Otherwise a retry would get the same bad bytes.
  numbers: List<Int> = if @footer is some(footer) {
    @batch_under(piece, footer).map(number => number)
  } else {
    @queued.take()
  }

  for number in numbers { @refuse(number, reason) }
}

fn Reader.refuse(edit self, number: Int, reason: Reason) {
  @answers.push_back(:unreadable(Unreadable { number, reason }))
}

// Returns the batch's numbers that are found through a piece of the current level.
fn Reader.batch_under(self, piece: Piece, footer: Footer) -> [Size] {
  from self

  per_piece = footer.records_per_piece(@level)
  first = @batch.partition_point(number => number / per_piece < piece.number)
  @batch[first..@batch.partition_point(number => number / per_piece <= piece.number)]
}
