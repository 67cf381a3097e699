// Follows wanted numbers down the index to their answers, given the bytes of each piece on the way.
//
// Wanted numbers are served in batches. A batch goes down the index from the root, and takes one
// round for each level, so that all of a level's ranges are planned together.
//
// If a piece fails its check with bytes from before its round, the stored object may still be
// sound. So a level can take one extra round, which fetches all such pieces afresh.
//
// Taking a cancelled number out of the batch would need a pass over it. So it's only noted, and all
// such numbers are swept out together when the next round starts. Its answer, if it has one, is
// dropped at once, and answer_queue.stet tells the rest of an answer's life.

part proofs/lookup

import ./answer_queue { AnswerQueue, Record, Unreadable }
import ./backlog { Backlog }
import ./byte_range { ByteRange }
import ./layout { Entry, Footer, Reason }
import ./round { Piece }

// The footer is the only piece in its round.
const footer_number = 0

pub type Lookup {
  pub readonly object_size: Size,
  pub readonly owed: Set<Int> = Set(),  // The wants that are neither answered nor cancelled.
  footer: Footer? = none,  // While this is none, the only round is the one that fetches it.
  queued: Backlog = Backlog.new(),  // The next batch.
  batch: List<Size> = [],  // The current batch, in ascending order.
  level: Size = 0,  // The level of the round's pieces.
  located: List<Piece> = [],  // The pieces that the batch needs from the level below.
  with_old_bytes: Set<Size> = Set(),  // The numbers of the round's pieces that got held bytes.
  to_refetch: List<Piece> = [],  // Those of them that failed.
  pub readonly is_refetching: Bool = false,  // Whether this is a level's extra round.
  answers: AnswerQueue = AnswerQueue.new(),

  // The numbers that no longer count in the batch. One that has been wanted again is
  // in `queued`.
  cancelled: Set<Int> = Set(),

  // By piece, a number below which all under it are cancelled, so that none is searched twice.
  first_kept: Map<Size, Size> = Map(),

  // The round's pieces that haven't been used or abandoned yet.
  pub readonly open: ProofOnly<List<Piece>> = proof_only([]),
}
  // An owed number is in exactly one place on the way to its answer, and no other number is in any.
  claim every number: Int {
    @places(number) == if @owed.has(number) { 1 } else { 0 }
  }

  // Every piece is inside the object, and is only fetched for the sake of an owed number.
  claim every piece in @open { piece.entry.range.end <= @object_size }
  claim every piece in @to_refetch { piece.entry.range.end <= @object_size }
  claim every piece in @located { piece.entry.range.end <= @object_size }
  claim if @footer is some(footer) {
    footer.root.range.end <= @object_size
      and @level <= layout.max_level
      and is_batch(@batch, footer)
      and (every piece in @open { leads_to_kept(piece, @level, @batch, @cancelled, footer) })
      and (every piece in @to_refetch { leads_to_some(piece, @level, @batch, footer) })
      and every piece in @located {
        @level > 0 and leads_to_some(piece, @level - 1, @batch, footer)
      }
  } else {
    @level == 0
      and @batch.is_empty()
      and @located.is_empty()
      and @open.size + @to_refetch.size <= Int(not @queued.is_empty())
      and (every piece in @open { piece.number == footer_number })
      and every piece in @to_refetch { piece.number == footer_number }
  }

  // A search for a number that isn't cancelled never starts too late.
  claim if @cancelled.is_empty() { @first_kept.is_empty() }
  claim if @footer is some(footer) {
    every number in @batch {
      @cancelled.has(number)
        or number >= (@first_kept.get(footer.piece_over(number, @level)) else 0)
    }
  }

  // No piece is fetched a third time.
  claim if @is_refetching { @with_old_bytes.is_empty() and @to_refetch.is_empty() }

  claim every pub method { @object_size == old @object_size }
  claim every pub method except [want, cancel, next] { identical(@owed, old @owed) }

pub fn Lookup.new(object_size: Size) -> Lookup { Lookup { object_size } }

pub fn Lookup.want(edit self, numbers: [Int]) {
  claim every number: Int {
    @owed.has(number) == ((old @owed).has(number) or numbers.has(number))
  }

  claim @open == old @open
  claim every number: Int { @is_answered(number) == (old self).is_answered(number) }

  for number in numbers {
    if @owed.add(number) { @queued.push(number) }
  }
}

// Takes back a want. If a piece of the current level is now of no use, it returns that piece's
// number, and the round has to stop waiting for it.
pub fn Lookup.cancel(edit self, number: Int) -> Size? {
  claim never panics
  claim every other: Int {
    @owed.has(other) == ((old @owed).has(other) and other != number)
      and @is_answered(other) == ((old self).is_answered(other) and other != number)
  }

  // It closes just the pieces that no other number depends on.
  claim every piece in old @open {
    (result == piece.number) == not @is_wanted(piece) and every other: Int {
      @depends_on(other, piece) == ((old self).depends_on(other, piece) and other != number)
    }
  }

  claim every piece: Piece {
    @open.count_of(piece) == if result == piece.number { 0 } else { (old @open).count_of(piece) }
  }

  if not @owed.swap_remove(number) { return none }

  // A caller who's done has no reason to call `next`, which would free the dropped records.
  if @owed.is_empty() { @answers = AnswerQueue.new() }

  if @queued.remove(number) {
    if @footer is not none or not @queued.is_empty() { return none }
    @to_refetch.clear()
    @open = proof_only([])
    return footer_number
  }

  @answers.drop(number)
  @cancelled.add(number)
  footer = try @footer
  if not (0 <= number < footer.record_count) { return none }
  above = number / footer.records_per_piece(@level)
  if @level > 0 {
    under = batch_under(@batch, above, @level, footer)
    kept = find_kept(under, @first_kept.get(above) else 0, @cancelled)
    @first_kept[above] = kept else footer.record_count
    if kept is not none { return none }
  }

  @open = proof_only(@open.filter(piece => piece.number != above))
  above
}

// Returns the lowest of some ascending numbers that's at least `start` and isn't cancelled.
fn find_kept(numbers: [Size], start: Size, cancelled: Set<Int>) -> Size? {
  proved require numbers.is_sorted()
  claim never panics
  claim if result is some(kept) { numbers.has(kept) and not cancelled.has(kept) }
  claim every number in numbers {
    if number >= start and not cancelled.has(number) { result is some(kept) and kept <= number }
  }

  rest = numbers[numbers.partition_point(number => number < start)..]
  rest.first_where(number => not cancelled.has(number))
}

// Takes out the cancelled numbers, and the pieces that were still to be fetched just for them.
fn Lookup.sweep(edit self) {
  proved require @open.is_empty() or @footer is none
  claim never panics
  claim @cancelled.is_empty()
  claim @to_refetch.size <= (old @to_refetch).size and @located.size <= (old @located).size
  claim if @footer is none { @to_refetch == old @to_refetch }
  claim every number: Int { @is_answered(number) == (old self).is_answered(number) }

  if @cancelled.is_empty() { return }
  @batch.retain(number => not @cancelled.has(number))
  @cancelled = Set()
  @first_kept = Map()
  prove every number: Int {
    is_in(@batch, number) == (is_in(old @batch, number) and not (old @cancelled).has(number))
  }

  footer = @footer else return
  keep_needed(edit @to_refetch, @level, @batch, footer)
  if @level > 0 { keep_needed(edit @located, @level - 1, @batch, footer) }
}

// Keeps those of a level's pieces that one of the batch's numbers is found through.
fn keep_needed(edit pieces: List<Piece>, level: Size, batch: [Size], footer: Footer) {
  proved require is_batch(batch, footer)
  claim never panics
  claim pieces.size <= (old pieces).size
  claim every piece in pieces {
    (old pieces).has(piece) and leads_to_some(piece, level, batch, footer)
  }

  claim every number in batch {
    count_over(pieces, number, level, footer) == count_over(old pieces, number, level, footer)
  }

  for i, piece in pieces.take() {
    invariant every number in batch {
      count_over(pieces, number, level, footer)
        == count_over((old pieces)[..i], number, level, footer)
    }

    if not batch_under(batch, piece.number, level, footer).is_empty() { pieces.push(piece) }
  }
}

// Returns a wanted record, or fails for one that can't be read. Returns none if no answer is ready.
pub fn Lookup.next(edit self) -> Record? fails Unreadable {
  claim never panics
  claim if succeeds and result is some(record) { @has_answered(record.number, old self) }
  claim if fails problem { @has_answered(problem.number, old self) }
  claim (succeeds and result is none) == ((old self).answer_count() == 0)
  claim if succeeds and result is none { identical(@owed, old @owed) }
  claim @answer_count() == max((old self).answer_count() - 1, 0)
  claim @open == old @open and @rounds_left() == (old self).rounds_left()

  answer = try @answers.pop()
  if not @owed.swap_remove(answer.number()) { never }
  match take answer {
    :found(record) => record
    :unreadable(problem) => fail problem
  }
}

// Whether another round has to follow the current one.
pub fn Lookup.has_next_round(self) -> Bool {
  claim if not result and @open.is_empty() {
    every number in @owed { @is_answered(number) }
  }

  not @to_refetch.is_empty() or not @located.is_empty() or not @queued.is_empty()
}

// Returns the next round's pieces, each of which then goes to `use_piece`, `refetch` or `abandon`.
pub fn Lookup.next_round(edit self) -> List<Piece> {
  proved require @open.is_empty() and @has_next_round()
  claim never panics
  claim result == @open
  claim @rounds_left() < (old self).rounds_left()

  // If all of the round's pieces have been cancelled, it's simply empty.
  (must_refetch, must_descend) = (not @to_refetch.is_empty(), not @located.is_empty())
  @sweep()
  @answers.sweep_if_paid_for()
  @with_old_bytes = Set()
  @is_refetching = must_refetch
  if @is_refetching {
    @open = proof_only(@to_refetch)
    return @to_refetch.take()
  }

  if must_descend {
    @level -= 1
    @open = proof_only(@located)
    return @located.take()
  }

  if @footer is some(footer) { return @start_batch(footer) }

  // The footer holds its own checksum.
  range = ByteRange { start: max(@object_size - layout.footer_size, 0), end: @object_size }
  pieces: List<Piece> = [Piece { number: footer_number, entry: Entry { range, checksum: 0 } }]
  @open = proof_only(pieces)
  pieces
}

fn Lookup.start_batch(edit self, footer: Footer) -> List<Piece> {
  proved require @footer == footer and @open.is_empty() and @located.is_empty()
  proved require @to_refetch.is_empty() and @cancelled.is_empty()
  claim never panics
  claim result == @open and @queued.is_empty() and @footer == footer
  claim identical(@owed, old @owed) and @object_size == old @object_size

  @batch.clear()
  queued = @queued.take_all()
  for i, number in queued {
    invariant every other: Int {
      count_in(@batch, other) + @answers.count_for(other)
        == queued[..i].count_of(other) + (old @answers).count_for(other)
    }

    if 0 <= number < footer.record_count {
      @batch.push(number)
    } else {
      refuse(edit @answers, number, :no_such_record)
    }
  }

  spec unsorted = @batch
  @batch.sort_by_int(number => number)
  prove every other: Int { count_in(@batch, other) == count_in(unsorted, other) }
  prove every other: Int { count_in(@batch, other) <= (old self).places(other) }
  prove every j in 0..@batch.size {
    every i in 0..j { @batch[i] < @batch[j] }
  } by {
    prove count_in(@batch, @batch[j]) <= 1
  }

  @level = footer.root_level()
  prove every number in @batch { footer.piece_over(number, @level) == 0 }
  prove if @batch.size > 0 { footer.piece_over(@batch[0], @level) == 0 }
  pieces: List<Piece> = if @batch.is_empty() {
    []
  } else {
    [Piece { number: 0, entry: footer.root }]
  }

  @open = proof_only(pieces)
  prove every other: Int { @places(other) == (old self).places(other) }
  pieces
}

// Checks a piece's bytes, and moves the numbers that depend on it one step on.
pub fn Lookup.use_piece(edit self, piece: Piece, take bytes: List<u8>) fails Reason {
  proved require @open.has(piece)
  claim never panics
  claim if succeeds { @has_closed(piece, old self) } else { identical(self, old self) }

  footer = @footer else {
    @footer = layout.decode_footer(bytes, piece.entry.range.start)
    @open = proof_only([])
    return
  }

  if layout.checksum(bytes) != piece.entry.checksum { fail Reason.damaged }
  if @level == 0 {
    @answers.push(:found(Record { number: piece.number, bytes }))
    @open = proof_only(without(@open, piece))
    return
  }

  children = @children(piece, bytes, footer)
  @located.extend(children)
  @open = proof_only(without(@open, piece))
}

// Returns the pieces that the batch needs of those that an index block lists.
fn Lookup.children(self, block: Piece, bytes: [u8], footer: Footer) -> List<Piece> fails Reason {
  proved require @footer == footer and @open.has(block) and @level > 0
  claim never panics
  claim if succeeds {
    every child in result {
      child.entry.range.end <= block.entry.range.start
        and leads_to_some(child, @level - 1, @batch, footer)
    }
  }

  claim if succeeds {
    every number in @batch {
      count_over(result, number, @level - 1, footer)
        == if footer.piece_over(number, @level) == block.number { 1 } else { 0 }
    }
  }

  count = footer.entry_count(@level, block.number)
  entries = layout.decode_block(bytes, block.entry.range.start, count)
  per_child = footer.records_per_piece(@level - 1)
  under = batch_under(@batch, block.number, @level, footer)
  var numbers = under.map(number => number / per_child)
  prove every j in 0..numbers.size {
    every i in 0..j { numbers[i] <= numbers[j] }
  }

  prove every number in @batch {
    footer.piece_over(number, @level - 1) / footer.fanout == footer.piece_over(number, @level)
  } by {
    layout.pieces_nest(footer, number, @level)
  }

  numbers.dedup()
  prove every j in 0..numbers.size {
    every i in 0..j { numbers[i] < numbers[j] }
  }

  prove every child in numbers {
    any number in @batch {
      footer.piece_over(number, @level) == block.number
        and footer.piece_over(number, @level - 1) == child
    }
  }

  prove every number in @batch {
    numbers.has(footer.piece_over(number, @level - 1))
      == (footer.piece_over(number, @level) == block.number)
  }

  numbers.map(number => Piece { number, entry: entries[number % footer.fanout] })
}

// Notes that some of a piece's bytes come from before this round.
pub fn Lookup.note_old_bytes(edit self, piece: Piece) {
  proved require not @is_refetching

  @with_old_bytes.add(piece.number)
}

// Whether a piece's failure may be the fault of old bytes. An index is only called malformed after
// it has passed its checksum, so that's never their fault.
pub fn Lookup.should_refetch(self, piece: Piece, reason: Reason) -> Bool {
  reason is :damaged | :unknown_format | :wrong_size and @with_old_bytes.has(piece.number)
}

// Leaves a piece for the level's extra round.
pub fn Lookup.refetch(edit self, piece: Piece) {
  proved require @open.has(piece) and not @is_refetching
  claim never panics
  claim @has_closed(piece, old self)

  @to_refetch.push(piece)
  @open = proof_only(without(@open, piece))
}

// Answers every wanted number that depends on a piece that can't be used.
pub fn Lookup.abandon(edit self, piece: Piece, reason: Reason) {
  proved require @open.has(piece)
  claim never panics
  claim @has_closed(piece, old self)
  claim every number: Int {
    @is_answered(number) == ((old self).is_answered(number) or (old self).depends_on(number, piece))
  }

  claim every number: Int {
    every other: Piece {
      (old self).depends_on(number, piece)
        or @depends_on(number, other) == (old self).depends_on(number, other)
    }
  }

  numbers: List<Int> = if @footer is some(footer) {
    batch_under(@batch, piece.number, @level, footer)
      .filter(number => not @cancelled.has(number))
      .map(number => number)
  } else {
    @queued.take_all()
  }

  spec earlier = @answers
  for i, number in numbers {
    invariant every other: Int {
      @answers.count_for(other) == earlier.count_for(other) + numbers[..i].count_of(other)
    }

    refuse(edit @answers, number, reason)
  }

  @open = proof_only(without(@open, piece))
  prove every other: Int {
    if not @cancelled.has(other) {
      numbers.count_of(other) == Int((old self).depends_on(other, piece))
    }
  }

  prove every other: Int { @places(other) == (old self).places(other) } by {
    cases @cancelled.has(other)
    if @footer is some(footer) { closing_counts_one_fewer(old self, piece, footer, other) }
  }
}

fn refuse(edit answers: AnswerQueue, number: Int, reason: Reason) {
  answers.push(:unreadable(Unreadable { number, reason }))
}

// Returns the batch's numbers that are found through a piece.
fn batch_under(batch: [Size], piece_number: Size, level: Size, footer: Footer) -> [Size] {
  from batch
  proved require is_batch(batch, footer)
  claim never panics
  claim is_batch(result, footer)
  claim every number in result {
    batch.has(number) and footer.piece_over(number, level) == piece_number
  }

  claim every number in batch {
    if footer.piece_over(number, level) == piece_number { result.has(number) }
  }

  per_piece = footer.records_per_piece(level)
  first = batch.partition_point(number => number / per_piece < piece_number)
  batch[first..batch.partition_point(number => number / per_piece <= piece_number)]
}

// In how many places a number is: waiting for the next batch, under a piece that's being fetched or
// is next to be, or answered and ready for `next`.
spec fn Lookup.places(self, number: Int) -> Int {
  if @cancelled.has(number) { return Int(@queued.has(number)) + @answers.count_for(number) }
  fetching = if @footer is some(footer) and is_in(@batch, number) {
    count_over(@open, number, @level, footer)
      + count_over(@to_refetch, number, @level, footer)
      + count_over(@located, number, @level - 1, footer)
  } else {
    0
  }

  Int(@queued.has(number)) + fetching + @answers.count_for(number)
}

pub spec fn Lookup.is_answered(self, number: Int) -> Bool { @answers.count_for(number) > 0 }

// Whether a number is found through a piece of the current round.
pub spec fn Lookup.depends_on(self, number: Int, piece: Piece) -> Bool {
  footer = @footer else return @queued.has(number)
  is_in(@batch, number)
    and not @cancelled.has(number)
    and footer.piece_over(number, @level) == piece.number
}

pub spec fn Lookup.is_wanted(self, piece: Piece) -> Bool {
  any number: Int { @depends_on(number, piece) }
}

// Whether the same numbers are owed as `before`, and they're no further from their answers.
pub spec fn Lookup.follows(self, before: Lookup) -> Bool {
  identical(@owed, before.owed)
    and @object_size == before.object_size
    and @rounds_left() <= before.rounds_left()
}

// How many answers are ready.
pub spec fn Lookup.answer_count(self) -> Int { @answers.count() }

// Whether a number was owed `before` and no longer is, and all the others still are.
pub spec fn Lookup.has_answered(self, number: Int, before: Lookup) -> Bool {
  before.owed.has(number) and before.is_answered(number) and every other: Int {
    @owed.has(other) == (before.owed.has(other) and other != number)
      and @is_answered(other) == (before.is_answered(other) and other != number)
  }
}

// Whether one of the pieces that were open `before` has been dealt with.
pub spec fn Lookup.has_closed(self, piece: Piece, before: Lookup) -> Bool {
  @rounds_left() <= before.rounds_left() and every other: Piece {
    @open.count_of(other) == before.open.count_of(other) - if other == piece { 1 } else { 0 }
  }
}

// The most rounds that can follow the current one, if nothing more is wanted. The footer and each
// level can take two.
pub spec fn Lookup.rounds_left(self) -> Int {
  claim result >= 0

  for_batch = 2 * @level + if @is_refetching { 0 } else { 1 }
  if @queued.is_empty() { return for_batch }
  for_footer = if @footer is none and @open.is_empty() and @to_refetch.is_empty() { 2 } else { 0 }
  for_batch + for_footer + 2 * (layout.max_level + 1)
}
