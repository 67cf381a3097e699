// Finds wanted records in an object that its caller fetches for it, a few ranges at a time.

part starting, proofs/reader

import sorted
import ./answer_queue { Record, Unreadable }
import ./byte_range { ByteRange, ascend, includes }
import ./cache { Cache, limit_for }
import ./cutting { RequestLimit, fit, no_limit }
import ./layout { Reason }
import ./lookup { Lookup, open_piece_is_wanted, open_pieces_are_few }
import ./planner { Prices, cost }
import ./round { Arrival, Piece, Round, arrivals_of }
import ./sparse { Span }

// A reply that starts before the object or ends after it.
pub data OutsideObject { offset: Int, size: Size }

pub OutsideObject is Shown {
  fn text(self) -> Text {
    "the reply of {@size} bytes at {@offset} isn't inside the object"
  }
}

pub type Reader {
  prices: Prices,
  cache_bytes: Size,
  longest_request: RequestLimit,
  largest_piece: Size,
  lookup: Lookup,
  round: Round,
  cache: Cache = Cache.new(),
}
  claim @round.prices() == @prices and @round.limit() == @longest_request

  // The round is waiting for exactly the pieces that the owed numbers are waiting for.
  claim every piece: Piece { @lookup.open.count_of(piece) == @round.awaiting(piece) }

  // A byte that it needs is inside the object, and isn't in the cache.
  claim every at: Int {
    if @round.lacks(at) { 0 <= at < @lookup.object_size and not @cache.bytes.holds(at) }
  }

  // Whatever the object lists, it waits for no piece that's too long, apart from the footer.
  claim every piece in @lookup.open {
    piece.entry.range.size() <= @largest_piece
      or piece.entry.range.start >= @lookup.object_size - layout.footer_size
  }

  claim every pub method {
    @prices == old @prices
      and @longest_request == old @longest_request
      and @largest_piece == old @largest_piece
      and @lookup.object_size == old @lookup.object_size
  }

  claim every pub method except [plan, supply, mark_sent, release, give_up, cancel] {
    identical(@round, old @round)
  }

  // Nothing is ever on its way for a caller who marks nothing.
  claim every pub method except [mark_sent] {
    if (old self).has_no_marks() { @has_no_marks() }
  }

// Makes a reader for an object of `object_size` bytes.
//
// It uses about `cache_bytes` of memory, and at worst twice that, to hold what it has been given,
// gaps included, for later rounds. It forgets first what has gone longest without being supplied or
// used. Unfinished pieces and undelivered records are kept apart from that, and are never
// forgotten.
//
// No range that it plans is longer than `longest_request`. A record or an index block that's listed
// as longer than `largest_piece` isn't fetched, and its numbers are reported as `too_large`. Lower
// that for a server that you don't trust.
pub fn Reader.new(
  object_size: Size,
  prices: Prices,
  cache_bytes: Size = 64 << 20,
  longest_request: RequestLimit = no_limit,
  largest_piece: Size = 4 << 30,
) -> Reader {
  claim result.prices == prices and result.object_size() == object_size
  claim result.longest_request == longest_request and result.largest_piece == largest_piece
  claim every number: Int { not result.owes(number) }
  claim result.has_no_marks()

  round = Round.empty(prices, longest_request)
  lookup = Lookup.new(object_size)
  Reader { prices, cache_bytes, longest_request, largest_piece, lookup, round }
}

// Asks for records, in any order. A number that's already waiting for its answer is ignored.
// Numbers that come while earlier ones are being fetched wait for those, and are then fetched
// together.
pub fn Reader.want(edit self, numbers: [Int]) {
  claim never panics
  claim terminates
  claim every number: Int {
    @owes(number) == ((old self).owes(number) or numbers.has(number))
  }

  // It doesn't bring back an answer that was dropped.
  claim every number: Int { @is_answered(number) == (old self).is_answered(number) }

  @lookup.want(numbers)
}

// Takes back wants, in any order. They get no answers, even if those were ready, and nothing more
// is fetched just for them. A number that isn't waiting for its answer is ignored.
pub fn Reader.cancel(edit self, numbers: [Int]) {
  claim never panics except [sorted.SortedMap.count_one_more]
  claim terminates
  claim identical(@cache, old @cache) and @round.has_marks_of(old @round)

  // Just those numbers are no longer owed, and just their answers are dropped.
  claim every number: Int {
    @owes(number) == ((old self).owes(number) and not numbers.has(number))
      and @is_answered(number) == ((old self).is_answered(number) and not numbers.has(number))
  }

  // A byte is still needed just if it was needed for some other number.
  claim every at: Int {
    @needs(at) == any number: Int { (old self).needs_for(at, number) and not numbers.has(number) }
  }

  // In a large round, searches are quicker if each is near the last.
  var unneeded = List<Size>()
  in_order = numbers.sorted()
  for i, number in in_order {
    invariant every other: Int {
      @owes(other) == ((old self).owes(other) and not in_order[..i].has(other))
        and @is_answered(other) == ((old self).is_answered(other) and not in_order[..i].has(other))
    }

    invariant every piece: Piece {
      @lookup.open.count_of(piece)
        == if unneeded.has(piece.number) { 0 } else { @round.awaiting(piece) }
    }

    invariant every piece in (old @lookup).open {
      every other: Int {
        (@lookup.open.has(piece) and @lookup.depends_on(other, piece))
          == ((old @lookup).depends_on(other, piece) and not in_order[..i].has(other))
      }
    }

    if @lookup.cancel(number) is some(piece_number) { unneeded.push(piece_number) }
  }

  @round.drop_pieces(unneeded)
  prove every number: Int { in_order.has(number) == numbers.has(number) }
  prove every piece: Piece {
    (@round.awaiting(piece) > 0)
      == ((old @round).awaiting(piece) > 0 and any number: Int {
        (old @lookup).depends_on(number, piece) and not numbers.has(number)
      })
  } by {
    prove (@round.awaiting(piece) > 0) == @lookup.open.has(piece)
    if @lookup.open.has(piece) { open_piece_is_wanted(@lookup, piece) }
  }
}

// Whether `next` has answered every wanted number that wasn't cancelled.
pub fn Reader.is_done(self) -> Bool {
  claim result == every number: Int { not @owes(number) }

  @lookup.owed.is_empty()
}

// Returns the cheapest ranges for the bytes that the current round needs, in ascending order. It
// leaves out those that are marked as sent, so an empty plan may mean that it's waiting for
// replies. Records that the reader already holds become ready here, so call `next` even if it's
// empty.
pub fn Reader.plan(edit self) -> List<ByteRange> {
  claim @follows(old self)
  claim terminates

  // The exception, here and below, is a map's limit of 2^48 entries.
  claim never panics except [sorted.SortedMap.count_one_more]

  // The ranges fit the limit and include every unsent byte, and no others that do so cost less.
  claim @is_served_by(result)
  claim every other: List<ByteRange> {
    if @is_served_by(other) { cost(result, @prices) <= cost(other, @prices) }
  }

  // They're inside the object, don't overlap, and start and end on such bytes.
  claim ascend(result)
  claim every range in result {
    range.end <= @object_size() and @is_unsent(range.start) and @is_unsent(range.end - 1)
  }

  // With no limit, those bytes and the prices settle them, so an earlier plan makes no difference.
  claim if @longest_request >= no_limit { @round.is_joined_by(result) }

  // However the object is forged, their number is bounded by what the caller chose.
  claim result.size <= @lookup.owed.size * max(@largest_piece, layout.footer_size)

  // A round goes on until it has all its bytes, and each new one is a step towards the last.
  claim if (old @round).is_finished() {
    result.is_empty() or @lookup.rounds_left() < (old @lookup).rounds_left()
  } else {
    @waits_as(old self)
  }

  // Marks last as long as their round, and no longer.
  claim every at: Int { @is_sent(at) == (old self).is_sent(at) }

  // No owed number is stranded: with nothing to fetch or on its way, every answer is ready.
  claim if result.is_empty() and @has_no_marks() {
    every number: Int {
      if @owes(number) { @is_answered(number) }
    }
  }

  while @round.is_finished() and @lookup.has_next_round() {
    invariant identical(self, old self)
      or ((old @round).is_finished() and @lookup.rounds_left() < (old @lookup).rounds_left())
    invariant every at: Int { @is_sent(at) == (old self).is_sent(at) }
    decreases @lookup.rounds_left()

    @start_round()
  }

  prove if @round.is_finished() and @lookup.open.size > 0 { @round.awaiting(@lookup.open[0]) > 0 }

  requests = @round.plan()
  prove if requests.size > 0 { @round.lacks(requests[0].start) }
  proof few_bytes_are_needed(self, requests)
  requests
}

// Notes that a request for a range has been sent. The bytes in it that the current round needs are
// then on their way, and aren't planned again until they're released. Marks end with their round.
pub fn Reader.mark_sent(edit self, range: ByteRange) {
  claim @waits_as(old self)
  claim never panics except [sorted.SortedMap.count_one_more]
  claim terminates
  claim every at: Int {
    @is_sent(at) == (@needs(at) and ((old self).is_sent(at) or range.start <= at < range.end))
  }

  @round.mark_sent(range)
}

// Notes that a request has ended, in any way. Its bytes that are still needed are planned again,
// however often they were marked.
pub fn Reader.release(edit self, range: ByteRange) {
  claim @waits_as(old self)
  claim never panics except [sorted.SortedMap.count_one_more]
  claim terminates
  claim every at: Int {
    @is_sent(at) == ((old self).is_sent(at) and not (range.start <= at < range.end))
  }

  @round.release(range)
}

// Gives the reader the object's bytes from `offset` on. They needn't match a planned range: replies
// may come in any order, in parts, or more than once.
pub fn Reader.supply(edit self, offset: Int, bytes: [u8]) fails OutsideObject {
  claim @follows(old self)
  claim fails == (offset < 0 or offset + bytes.size > @lookup.object_size)
  claim if fails { identical(self, old self) }
  claim @round.has_marks_of(old @round)
  claim never panics except [sorted.SortedMap.count_one_more]
  claim terminates

  // The round needs none of these bytes again, however little the cache holds.
  claim if succeeds {
    every at: Int {
      @needs(at) == ((old self).needs(at) and not (offset <= at < offset + bytes.size))
    }
  }

  if not (0 <= offset <= @lookup.object_size - bytes.size) {
    fail OutsideObject { offset, size: bytes.size }
  }

  reply = Span { offset, bytes }
  @cache.tick()
  @cache.add_with_limit(reply, limit_for(@cache_bytes))
  settle_all(@round.accept(reply), edit @lookup, edit @cache)
}

// Gives up on a range that can't be fetched. Each record, index block or footer of the current
// round that still lacks a byte in it fails, and `next` reports the numbers that depend on those as
// `unavailable`. Everything else goes on.
pub fn Reader.give_up(edit self, range: ByteRange) {
  claim @follows(old self) and identical(@cache, old @cache)
  claim never panics except [sorted.SortedMap.count_one_more]
  claim terminates
  claim @round.has_marks_of(old @round)

  // It costs just the numbers that depend on the range's missing bytes, which are answered at once.
  claim every number: Int {
    @is_answered(number)
      == ((old self).is_answered(number) or any piece: Piece {
        (old @round).awaits_part_of(piece, range) and (old @lookup).depends_on(number, piece)
      })
  }

  // The failed pieces are no longer needed, and all the other bytes still are.
  claim every at: Int {
    @needs(at)
      == ((old self).needs(at) and not any piece: Piece {
        (old @round).awaits_part_of(piece, range) and piece.includes(at)
      })
  }

  pieces = @round.give_up(range)
  for i, piece in pieces {
    invariant every other: Piece {
      @lookup.open.count_of(other) == @round.awaiting(other) + pieces[i..].count_of(other)
    }

    invariant @lookup.follows(old @lookup) and identical(@cache, old @cache)
    invariant every number: Int {
      @lookup.is_answered(number)
        == ((old @lookup).is_answered(number)
          or any failed in pieces[..i] { (old @lookup).depends_on(number, failed) })
    }

    invariant every number: Int {
      every other: Piece {
        @lookup.is_answered(number)
          or @lookup.depends_on(number, other) == (old @lookup).depends_on(number, other)
      }
    }

    fail_piece(piece, :unavailable, edit @lookup, edit @cache)
  }
}

// Returns a wanted record, or fails for one that can't be read. Returns none if no answer is ready.
pub fn Reader.next(edit self) -> Record? fails Unreadable {
  claim never panics
  claim terminates

  // Only a number that's owed is answered. It's then no longer owed, and all the others still are.
  claim if succeeds and result is some(record) { @lookup.has_answered(record.number, old @lookup) }
  claim if fails problem { @lookup.has_answered(problem.number, old @lookup) }
  claim if succeeds and result is none { identical(@lookup.owed, old @lookup.owed) }

  // No answer that's ready is held back.
  claim (succeeds and result is none) == ((old self).answer_count() == 0)
  claim @answer_count() == max((old self).answer_count() - 1, 0)
  claim if succeeds and result is none {
    every number: Int { not (old self).is_answered(number) }
  }

  @lookup.next()
}

// Hands complete pieces to the lookup. One that fails its check is fetched again or reported.
fn settle_all(take arrivals: List<Arrival>, edit lookup: Lookup, edit cache: Cache) {
  proved require every piece: Piece { arrivals_of(arrivals, piece) <= lookup.open.count_of(piece) }
  claim every piece: Piece {
    lookup.open.count_of(piece)
      == (old lookup).open.count_of(piece) - arrivals_of(old arrivals, piece)
  }

  claim lookup.follows(old lookup) and cache.bytes.is_part_of((old cache).bytes)
  claim never panics

  spec all = arrivals
  for i, arrival in take arrivals {
    invariant every other: Piece {
      lookup.open.count_of(other)
        == (old lookup).open.count_of(other) - arrivals_of(all[..i], other)
    }

    Arrival { piece, bytes } = take arrival
    lookup.use_piece(piece, bytes) catch reason {
      if lookup.should_refetch(piece, reason) {
        lookup.refetch(piece)
      } else {
        fail_piece(piece, reason, edit lookup, edit cache)
      }
    }
  }
}

// Reports the numbers that depend on a piece of the round. The reader fails every piece this way.
fn fail_piece(piece: Piece, reason: Reason, edit lookup: Lookup, edit cache: Cache) {
  proved require lookup.open.has(piece)

  if blames_the_bytes(reason) { cache.discard(piece.entry.range) }
  lookup.refuse_numbers_under(piece, reason)
}

// Whether the cache has to forget a failed piece, so that a retry doesn't get the same bad bytes.
table blames_the_bytes(reason: Reason) -> Bool {
  :damaged or :wrong_size or :unknown_format or :malformed_index => true
  :unavailable or :too_large or :no_such_record                  => false
}

// Whatever was cancelled and when, a byte is only needed for a want that's still waiting for it.
pub proof fn needed_bytes_are_wanted(reader: Reader, at: Int) {
  require reader.needs(at)
  claim any number: Int {
    reader.needs_for(at, number) and reader.owes(number) and not reader.is_answered(number)
  }

  // The byte is in an open piece.
  prove any piece in reader.lookup.open { reader.round.awaits_byte_of(piece, at) }

  // Each of those has a number that's still on its way.
  prove every piece in reader.lookup.open {
    reader.lookup.is_wanted(piece) and every number: Int {
      if reader.lookup.depends_on(number, piece) {
        reader.owes(number) and not reader.is_answered(number)
      }
    }
  }
}

pub spec fn Reader.object_size(self) -> Size { @lookup.object_size }

// Whether a number was wanted, and hasn't been answered by `next` or cancelled since.
pub spec fn Reader.owes(self, number: Int) -> Bool { @lookup.owed.has(number) }

// Whether a number's answer is ready for `next`.
pub spec fn Reader.is_answered(self, number: Int) -> Bool { @lookup.is_answered(number) }

pub spec fn Reader.answer_count(self) -> Int { @lookup.answer_count() }

// The most rounds that it can take to answer every owed number, counting an unfinished one.
pub spec fn Reader.rounds_left(self) -> Int {
  @lookup.rounds_left() + if @round.is_finished() { 0 } else { 1 }
}

// Whether the same numbers are owed as `before`, and no more rounds are to follow than were then.
pub spec fn Reader.follows(self, before: Reader) -> Bool { @lookup.follows(before.lookup) }

// Whether the current round can't finish without the byte at an offset.
pub spec fn Reader.needs(self, at: Int) -> Bool { @round.lacks(at) }

// Whether it needs a byte, in a piece that a number is found through.
pub spec fn Reader.needs_for(self, at: Int, number: Int) -> Bool {
  @needs(at) and any piece: Piece {
    @round.awaits_byte_of(piece, at) and @lookup.depends_on(number, piece)
  }
}

// Whether it needs a byte that's on its way.
pub spec fn Reader.is_sent(self, at: Int) -> Bool { @round.is_sent(at) }

// Whether it needs a byte that isn't.
pub spec fn Reader.is_unsent(self, at: Int) -> Bool { @needs(at) and not @is_sent(at) }

pub spec fn Reader.has_no_marks(self) -> Bool {
  every at: Int { not @is_sent(at) }
}

// Whether it differs from `other` only in what it would plan for the bytes that they both need.
pub spec fn Reader.waits_as(self, other: Reader) -> Bool {
  identical(@lookup, other.lookup)
    and identical(@cache, other.cache)
    and @round.waits_as(other.round)
}

// Whether some requests fit the limit, and include every needed byte that isn't on its way.
pub spec fn Reader.is_served_by(self, requests: [ByteRange]) -> Bool {
  fit(requests, @longest_request) and every at: Int {
    if @is_unsent(at) { includes(requests, at) }
  }
}
