// Follows wanted numbers down the index to their answers, given the bytes of each piece on the way.
//
// A wanted number waits in the backlog, goes down the index in the batch, and then has an answer in
// the queue until `next` returns that. Cancelling takes it out of whichever one it's in, and each
// of the three has its own file, which says how that's kept quick.
//
// A batch goes down from the root, and takes one round for each level, so that all of a level's
// ranges are planned together.
//
// If a piece fails its check with bytes from before its round, the stored object may still be
// sound. So a level can take one extra round, which fetches all such pieces afresh.

part proofs/lookup

import ./answer_queue { AnswerQueue, Record, Unreadable }
import ./backlog { Backlog }
import ./batch { Batch, count_in }
import ./byte_range { ByteRange }
import ./layout { Entry, Footer, Reason }
import ./round { Piece }

// The footer is the only piece in its round.
const footer_number = 0

pub type Lookup {
  pub readonly object_size: Size,
  pub readonly owed: Set<Int> = Set(),  // The wants that are neither answered nor cancelled.
  footer: Footer? = none,  // While this is none, the only round is the one that fetches it.
  queued: Backlog = Backlog.new(),  // The next batch.
  batch: Batch = Batch.empty(),
  level: Size = 0,  // The level of the round's pieces.
  located: List<Piece> = [],  // The pieces that the batch needs from the level below.
  with_old_bytes: Set<Size> = Set(),  // The numbers of the round's pieces that got held bytes.
  to_refetch: List<Piece> = [],  // Those of them that failed.
  pub readonly is_refetching: Bool = false,  // Whether this is a level's extra round.
  answers: AnswerQueue = AnswerQueue.new(),

  // The round's pieces that haven't been used, refused or left for the extra round yet.
  pub readonly open: ProofOnly<List<Piece>> = proof_only([]),
}
  // An owed number is in exactly one place on the way to its answer, and no other number is in any.
  claim every number: Int {
    @places(number) == if @owed.has(number) { 1 } else { 0 }
  }

  // Every piece is inside the object, and is only fetched for the sake of an owed number.
  claim every piece in @open { piece.entry.range.end <= @object_size }
  claim every piece in @to_refetch { piece.entry.range.end <= @object_size }
  claim every piece in @located { piece.entry.range.end <= @object_size }
  claim if @footer is some(footer) {
    footer.root.range.end <= @object_size
      and @level <= layout.max_level
      and are_records(@batch, footer)
      and (every piece in @open { leads_to_wanted(piece, @level, @batch, footer) })
      and (every piece in @to_refetch { leads_to_listed(piece, @level, @batch, footer) })
      and every piece in @located {
        @level > 0 and leads_to_listed(piece, @level - 1, @batch, footer)
      }
  } else {
    @level == 0
      and @batch.listed.is_empty()
      and @located.is_empty()
      and @open.size + @to_refetch.size <= Int(not @queued.is_empty())
      and (every piece in @open { is_footer(piece, @object_size) })
      and every piece in @to_refetch { is_footer(piece, @object_size) }
  }

  // No piece is fetched a third time.
  claim if @is_refetching { @with_old_bytes.is_empty() and @to_refetch.is_empty() }

  claim every pub method { @object_size == old @object_size }
  claim every pub method except [want, cancel, next] { identical(@owed, old @owed) }

pub fn Lookup.new(object_size: Size) -> Lookup { Lookup { object_size } }

pub fn Lookup.want(edit self, numbers: [Int]) {
  claim every number: Int {
    @owed.has(number) == ((old @owed).has(number) or numbers.has(number))
  }

  claim @open == old @open
  claim every number: Int { @is_answered(number) == (old self).is_answered(number) }

  for number in numbers {
    if @owed.add(number) { @queued.push(number) }
  }
}

// Takes back a want. If a piece of the current level is now of no use, it returns that piece's
// number, and the round has to stop waiting for it.
pub fn Lookup.cancel(edit self, number: Int) -> Size? {
  claim never panics
  claim every other: Int {
    @owed.has(other) == ((old @owed).has(other) and other != number)
      and @is_answered(other) == ((old self).is_answered(other) and other != number)
  }

  // It closes just the pieces that no other number depends on.
  claim every piece in old @open {
    (result == piece.number) == not @is_wanted(piece) and every other: Int {
      @depends_on(other, piece) == ((old self).depends_on(other, piece) and other != number)
    }
  }

  claim every piece: Piece {
    @open.count_of(piece) == if result == piece.number { 0 } else { (old @open).count_of(piece) }
  }

  if not @owed.swap_remove(number) { return none }

  // A caller who's done has no reason to call `next`, which would free the dropped records.
  if @owed.is_empty() { @answers = AnswerQueue.new() }

  var unwanted: Size? = none
  if @queued.remove(number) {
    if @footer is none { unwanted = unwanted_footer(@queued, edit @to_refetch) }
  } else {
    @answers.drop(number)
    if @footer is some(footer) {
      unwanted = leave_batch(edit @batch, number, @level, @to_refetch, footer)
    }
  }

  @open = proof_only(@open.filter(piece => unwanted != piece.number))
  prove every piece in @open { @is_wanted(piece) } by {
    if @footer is some(footer) {
      prove leads_to_wanted(piece, @level, @batch, footer)
      prove every other: Int {
        if @batch.has(other) and footer.piece_over(other, @level) == piece.number {
          (old self).places(other) > 0 and other != number
        }
      }
    }
  }

  unwanted
}

// The footer is fetched for the whole backlog. If that's empty, this calls off any extra round for
// the footer, and returns its number.
fn unwanted_footer(queued: Backlog, edit to_refetch: List<Piece>) -> Size? {
  if not queued.is_empty() { return none }
  to_refetch.clear()
  footer_number
}

// Takes a number out of the batch. Returns the number of its piece in `level`, unless another of
// the batch's numbers is found through that.
fn leave_batch(
  edit batch: Batch,
  number: Int,
  level: Size,
  to_refetch: [Piece],
  footer: Footer,
) -> Size? {
  proved require are_records(batch, footer)
  claim never panics
  claim batch.listed == (old batch).listed
  claim every other: Int {
    if other == number {
      (old batch).has(other) or not batch.has(other)
    } else {
      batch.has(other) == (old batch).has(other)
    }
  }

  claim if batch.has(number) { level == 0 and to_refetch.is_empty() and result == number }
  claim if result is some(piece) { piece == footer.piece_over(number, level) }
  claim (result is none)
    == (not (0 <= number < footer.record_count) or any other in batch.listed {
      other != number
        and batch.has(other)
        and footer.piece_over(other, level) == footer.piece_over(number, level)
    })

  if not (0 <= number < footer.record_count) { return none }
  if level == 0 {
    // By now the batch only decides which records are fetched again. Usually there are none, and
    // then it's quicker to leave the number there.
    if not to_refetch.is_empty() { batch.remove(number) }
    return number
  }

  batch.remove(number)
  block = number / footer.records_per_piece(level)
  if batch.has_any_left_in(footer.records_under(level, block)) { none } else { block }
}

// Drops the pieces that were waiting for a later round just for numbers that are now cancelled.
fn Lookup.drop_unwanted_pieces(edit self) {
  proved require @open.is_empty()
  claim never panics
  claim @footer is none or @batch.is_compact()
  claim @to_refetch.size <= (old @to_refetch).size and @located.size <= (old @located).size
  claim if @footer is none { @to_refetch == old @to_refetch }
  claim every number: Int { @is_answered(number) == (old self).is_answered(number) }

  if @batch.is_compact() { return }
  footer = @footer else return
  @batch.compact()
  retain_wanted(edit @to_refetch, @level, @batch, footer)
  if @level > 0 { retain_wanted(edit @located, @level - 1, @batch, footer) }
}

// Leaves those of a level's pieces that one of the batch's numbers is found through.
fn retain_wanted(edit pieces: List<Piece>, level: Size, batch: Batch, footer: Footer) {
  proved require are_records(batch, footer)
  proved require every piece in pieces {
    any record in 0..footer.record_count { footer.piece_over(record, level) == piece.number }
  }

  claim never panics
  claim pieces.size <= (old pieces).size
  claim every piece in pieces {
    (old pieces).has(piece) and leads_to_listed(piece, level, batch, footer)
  }

  claim every number in batch.listed {
    count_over(pieces, number, level, footer) == count_over(old pieces, number, level, footer)
  }

  for i, piece in pieces.take() {
    invariant every number in batch.listed {
      count_over(pieces, number, level, footer)
        == count_over((old pieces)[..i], number, level, footer)
    }

    under = batch.listed_in(footer.records_under(level, piece.number))
    if not under.is_empty() { pieces.push(piece) }
  }
}

// Returns a wanted record, or fails for one that can't be read. Returns none if no answer is ready.
pub fn Lookup.next(edit self) -> Record? fails Unreadable {
  claim never panics
  claim if succeeds and result is some(record) { @has_answered(record.number, old self) }
  claim if fails problem { @has_answered(problem.number, old self) }
  claim (succeeds and result is none) == ((old self).answer_count() == 0)
  claim if succeeds and result is none { identical(@owed, old @owed) }
  claim @answer_count() == max((old self).answer_count() - 1, 0)
  claim @open == old @open and @rounds_left() == (old self).rounds_left()

  answer = try @answers.pop()
  if not @owed.swap_remove(answer.number()) { never }
  match take answer {
    :found(record) => record
    :unreadable(problem) => fail problem
  }
}

// Whether another round has to follow the current one.
pub fn Lookup.has_next_round(self) -> Bool {
  claim if not result and @open.is_empty() {
    every number in @owed { @is_answered(number) }
  }

  not @to_refetch.is_empty() or not @located.is_empty() or not @queued.is_empty()
}

// Returns the next round's pieces, each of which then goes to `use_piece`, `refetch` or
// `refuse_numbers_under`. Those that are too large are refused here, and left out.
pub fn Lookup.next_round(edit self, largest_piece: Size) -> List<Piece> {
  proved require @open.is_empty() and @has_next_round()
  claim never panics
  claim @rounds_left() < (old self).rounds_left()
  claim @has_open(result)
  claim every number: Int { result.count(piece => piece.number == number) <= 1 }
  claim every piece in result { @is_small_enough(piece, largest_piece) }

  var pieces = @open_next_pieces()
  proof open_pieces_differ(self)
  if @footer is none { return pieces }  // The footer is exempt.

  spec opened = self
  too_large = pieces.filter(piece => piece.entry.range.size() > largest_piece)
  if too_large.is_empty() { return pieces }
  for i, piece in too_large {
    invariant every other: Piece {
      @open.count_of(other) == pieces.count_of(other) - too_large[..i].count_of(other)
    }

    invariant @follows(opened)

    @refuse_numbers_under(piece, :too_large)
  }

  pieces.retain(piece => piece.entry.range.size() <= largest_piece)
  pieces
}

// Moves on to the level's extra round, or else the level below, or else a new batch or its footer.
fn Lookup.open_next_pieces(edit self) -> List<Piece> {
  proved require @open.is_empty() and @has_next_round()
  claim never panics
  claim result == @open
  claim @follows(old self) and @rounds_left() < (old self).rounds_left()

  // If all of the round's pieces have been cancelled, it's simply empty.
  (must_refetch, must_descend) = (not @to_refetch.is_empty(), not @located.is_empty())
  @drop_unwanted_pieces()
  @answers.sweep_if_paid_for()
  @with_old_bytes = Set()
  @is_refetching = must_refetch
  if @is_refetching {
    @open = proof_only(@to_refetch)
    return @to_refetch.take()
  }

  if must_descend {
    @level -= 1
    @open = proof_only(@located)
    return @located.take()
  }

  if @footer is some(footer) { return @start_batch(footer) }

  // The footer holds its own checksum.
  range = ByteRange { start: max(@object_size - layout.footer_size, 0), end: @object_size }
  pieces: List<Piece> = [Piece { number: footer_number, entry: Entry { range, checksum: 0 } }]
  @open = proof_only(pieces)
  pieces
}

fn Lookup.start_batch(edit self, footer: Footer) -> List<Piece> {
  proved require @footer == footer and @open.is_empty() and @located.is_empty()
  proved require @to_refetch.is_empty()
  claim never panics
  claim result == @open and @queued.is_empty() and @footer == footer
  claim identical(@owed, old @owed) and @object_size == old @object_size

  var numbers = List<Size>()
  queued = @queued.take_all()
  for i, number in queued {
    invariant every other: Int {
      count_in(numbers, other) + @answers.count_for(other)
        == queued[..i].count_of(other) + (old @answers).count_for(other)
    }

    if 0 <= number < footer.record_count {
      numbers.push(number)
    } else {
      refuse(edit @answers, number, :no_such_record)
    }
  }

  @batch = Batch.of(numbers)
  @level = footer.root_level()
  prove every number in @batch.listed { footer.piece_over(number, @level) == 0 }
  pieces: List<Piece> = if @batch.listed.is_empty() {
    []
  } else {
    [Piece { number: 0, entry: footer.root }]
  }

  @open = proof_only(pieces)
  pieces
}

// Checks a piece's bytes, and moves the numbers that depend on it one step on.
pub fn Lookup.use_piece(edit self, piece: Piece, take bytes: List<u8>) fails Reason {
  proved require @open.has(piece)
  claim never panics
  claim if succeeds { @has_closed(piece, old self) } else { identical(self, old self) }

  footer = @footer else {
    @footer = layout.decode_footer(bytes, piece.entry.range.start)
    @open = proof_only([])
    return
  }

  if layout.checksum(bytes) != piece.entry.checksum { fail Reason.damaged }
  if @level == 0 {
    @answers.push(:found(Record { number: piece.number, bytes }))
    @open = proof_only(without(@open, piece))
    return
  }

  children = @children(piece, bytes, footer)
  @located.extend(children)
  @open = proof_only(without(@open, piece))
}

// Returns the pieces that the batch needs of those that an index block lists.
fn Lookup.children(self, block: Piece, bytes: [u8], footer: Footer) -> List<Piece> fails Reason {
  proved require @footer == footer and @open.has(block) and @level > 0
  claim never panics
  claim if succeeds {
    every child in result {
      child.entry.range.end <= block.entry.range.start
        and leads_to_listed(child, @level - 1, @batch, footer)
    }
  }

  claim if succeeds {
    every number in @batch.listed {
      count_over(result, number, @level - 1, footer)
        == if footer.piece_over(number, @level) == block.number { 1 } else { 0 }
    }
  }

  count = footer.entry_count(@level, block.number)
  entries = layout.decode_block(bytes, block.entry.range.start, count)
  per_child = footer.records_per_piece(@level - 1)
  under = @batch.listed_in(footer.records_under(@level, block.number))
  var numbers = under.map(number => number / per_child)
  prove every j in 0..numbers.size {
    every i in 0..j { numbers[i] <= numbers[j] }
  }

  prove every number in @batch.listed {
    footer.piece_over(number, @level - 1) / footer.fanout == footer.piece_over(number, @level)
  } by {
    layout.pieces_nest(footer, number, @level)
  }

  numbers.dedup()
  prove every j in 0..numbers.size {
    every i in 0..j { numbers[i] < numbers[j] }
  }

  prove every child in numbers {
    any number in @batch.listed {
      footer.piece_over(number, @level) == block.number
        and footer.piece_over(number, @level - 1) == child
    }
  }

  prove every number in @batch.listed {
    numbers.has(footer.piece_over(number, @level - 1))
      == (footer.piece_over(number, @level) == block.number)
  }

  numbers.map(number => Piece { number, entry: entries[number % footer.fanout] })
}

// Notes that some of a piece's bytes come from before this round.
pub fn Lookup.note_old_bytes(edit self, piece: Piece) {
  proved require not @is_refetching

  @with_old_bytes.add(piece.number)
}

// Whether a piece's failure may be the fault of old bytes. An index is only called malformed after
// it has passed its checksum, so that's never their fault.
pub fn Lookup.should_refetch(self, piece: Piece, reason: Reason) -> Bool {
  reason is :damaged | :unknown_format | :wrong_size and @with_old_bytes.has(piece.number)
}

// Leaves a piece for the level's extra round.
pub fn Lookup.refetch(edit self, piece: Piece) {
  proved require @open.has(piece) and not @is_refetching
  claim never panics
  claim @has_closed(piece, old self)

  @to_refetch.push(piece)
  @open = proof_only(without(@open, piece))
}

// Answers every wanted number that depends on a piece that can't be used.
pub fn Lookup.refuse_numbers_under(edit self, piece: Piece, reason: Reason) {
  proved require @open.has(piece)
  claim never panics
  claim @has_closed(piece, old self)
  claim every number: Int {
    @is_answered(number) == ((old self).is_answered(number) or (old self).depends_on(number, piece))
  }

  claim every number: Int {
    every other: Piece {
      (old self).depends_on(number, piece)
        or @depends_on(number, other) == (old self).depends_on(number, other)
    }
  }

  numbers: List<Int> = if @footer is some(footer) {
    @batch.left_in(footer.records_under(@level, piece.number))
  } else {
    @queued.take_all()
  }

  spec earlier = @answers
  for i, number in numbers {
    invariant every other: Int {
      @answers.count_for(other) == earlier.count_for(other) + numbers[..i].count_of(other)
    }

    refuse(edit @answers, number, reason)
  }

  @open = proof_only(without(@open, piece))
  prove every other: Int { @places(other) == (old self).places(other) } by {
    if @footer is some(footer) { closing_counts_one_fewer(old self, piece, footer, other) }
  }
}

fn refuse(edit answers: AnswerQueue, number: Int, reason: Reason) {
  answers.push(:unreadable(Unreadable { number, reason }))
}

// In how many places a number is: waiting for the next batch, under a piece that's being fetched or
// is next to be, or answered and ready for `next`.
spec fn Lookup.places(self, number: Int) -> Int {
  fetching = if @footer is some(footer) and @batch.has(number) {
    count_over(@open, number, @level, footer)
      + count_over(@to_refetch, number, @level, footer)
      + count_over(@located, number, @level - 1, footer)
  } else {
    0
  }

  Int(@queued.has(number)) + fetching + @answers.count_for(number)
}

pub spec fn Lookup.is_answered(self, number: Int) -> Bool { @answers.count_for(number) > 0 }

// Whether a number is found through a piece of the current round.
pub spec fn Lookup.depends_on(self, number: Int, piece: Piece) -> Bool {
  footer = @footer else return @queued.has(number)
  @batch.has(number) and @owed.has(number) and footer.piece_over(number, @level) == piece.number
}

pub spec fn Lookup.is_wanted(self, piece: Piece) -> Bool {
  any number: Int { @depends_on(number, piece) }
}

// Whether a piece is no longer than `largest_piece`, or lies in the footer's bytes.
pub spec fn Lookup.is_small_enough(self, piece: Piece, largest_piece: Size) -> Bool {
  range = piece.entry.range
  range.size() <= largest_piece or range.start >= @object_size - layout.footer_size
}

// Whether the same numbers are owed as `before`, and they're no further from their answers.
pub spec fn Lookup.follows(self, before: Lookup) -> Bool {
  identical(@owed, before.owed)
    and @object_size == before.object_size
    and @rounds_left() <= before.rounds_left()
}

// How many answers are ready.
pub spec fn Lookup.answer_count(self) -> Int { @answers.count() }

// Whether a number was owed `before` and no longer is, and all the others still are.
pub spec fn Lookup.has_answered(self, number: Int, before: Lookup) -> Bool {
  before.owed.has(number) and before.is_answered(number) and every other: Int {
    @owed.has(other) == (before.owed.has(other) and other != number)
      and @is_answered(other) == (before.is_answered(other) and other != number)
  }
}

// Whether just these pieces are open, in any order.
pub spec fn Lookup.has_open(self, pieces: [Piece]) -> Bool {
  every piece: Piece { @open.count_of(piece) == pieces.count_of(piece) }
}

// Whether one of the pieces that were open `before` has been dealt with.
pub spec fn Lookup.has_closed(self, piece: Piece, before: Lookup) -> Bool {
  @rounds_left() <= before.rounds_left() and every other: Piece {
    @open.count_of(other) == before.open.count_of(other) - if other == piece { 1 } else { 0 }
  }
}

// The most rounds that can follow the current one, if nothing more is wanted. The footer and each
// level can take two.
pub spec fn Lookup.rounds_left(self) -> Int {
  claim result >= 0

  for_batch = 2 * @level + if @is_refetching { 0 } else { 1 }
  if @queued.is_empty() { return for_batch }
  for_footer = if @footer is none and @open.is_empty() and @to_refetch.is_empty() { 2 } else { 0 }
  for_batch + for_footer + 2 * (layout.max_level + 1)
}
