// Finds wanted records in an object that its caller fetches for it, a few ranges at a time.

import ./byte_range { ByteRange }
import ./layout { Reason }
import ./lookup { Lookup, Record, Unreadable }
import ./planner { Prices }
import ./round { Arrival, Piece, Round }
import ./sparse { Span, SparseBytes }

// A reply that starts before the object or ends after it.
pub data OutsideObject { offset: Int, size: Size }

pub OutsideObject is Shown {
  fn text(self) -> Text {
    "the reply of {@size} bytes at {@offset} isn't inside the object"
  }
}

pub type Reader {
  prices: Prices,
  cache_bytes: Size,
  lookup: Lookup,
  round: Round = Round.empty(),
  cache: SparseBytes = SparseBytes.new(),
}

// Makes a reader for an object of `object_size` bytes.
//
// It uses up to `cache_bytes` of memory to hold what it has been given, gaps included, for later
// rounds. It forgets the lowest offsets first, so data goes before the index, and the root goes
// last. Unfinished pieces and undelivered records are kept apart from that, and are never
// forgotten.
pub fn Reader.new(object_size: Size, prices: Prices, cache_bytes: Size = 64 << 20) -> Reader {
  Reader { prices, cache_bytes, lookup: Lookup.new(object_size) }
}

// Asks for records, in any order. A number that's already waiting for its answer is ignored.
// Numbers that come while earlier ones are being fetched wait for those, and are then fetched
// together.
pub fn Reader.want(edit self, numbers: [Int]) {
  claim every number: Int {
    @lookup.owed.has(number) == ((old @lookup.owed).has(number) or numbers.has(number))
  }

  @lookup.want(numbers)
}

// Whether `next` has answered every wanted number.
pub fn Reader.is_done(self) -> Bool { @lookup.owed.is_empty() }

// Returns the cheapest ranges that finish the current round, in ascending order. It doesn't know
// which requests are on their way, so call it again when each has been supplied or has failed.
// Records that the reader already holds become ready here, so call `next` even if it's empty.
pub fn Reader.plan(edit self) -> List<ByteRange> {
  claim @lookup.owed == old @lookup.owed

  while @round.is_finished() and @lookup.has_next_round() { @start_round() }
  @round.plan(@prices)
}

// Gives the reader the object's bytes from `offset` on. They needn't match a planned range: replies
// may come in any order, in parts, or more than once.
pub fn Reader.supply(edit self, offset: Int, bytes: [u8]) fails OutsideObject {
  claim @lookup.owed == old @lookup.owed
  claim fails == (offset < 0 or offset + bytes.size > @lookup.object_size)
  claim if fails { identical(self, old self) }

  if not (0 <= offset <= @lookup.object_size - bytes.size) {
    fail OutsideObject { offset, size: bytes.size }
  }

  reply = Span { offset, bytes }
  @cache.add_with_limit(reply, @cache_bytes)
  for arrival in take @round.accept(reply) { settle(arrival, edit @lookup, edit @cache) }
}

// Returns a wanted record, or fails for one that can't be read. Returns none if no answer is ready.
pub fn Reader.next(edit self) -> Record? fails Unreadable {
  // Only a record that's owed is delivered. It's then no longer owed, and all the others still are.
  claim if succeeds and result is some(record) {
    (old @lookup.owed).has(record.number) and every other: Int {
      @lookup.owed.has(other) == ((old @lookup.owed).has(other) and other != record.number)
    }
  }

  @lookup.next()
}

fn Reader.start_round(edit self) {
  var pieces = @lookup.next_round()
  for piece in pieces {
    if piece.entry.range.size() == 0 {
      settle(Arrival { piece, bytes: [] }, edit @lookup, edit @cache)
    }
  }

  pieces.retain(piece => piece.entry.range.size() > 0)
  pieces.sort_by_int(piece => piece.number)
  @round = Round.of(pieces) else {
    for piece in pieces { abandon(piece, :malformed_index, edit @lookup, edit @cache) }
    return
  }

  // The round gets its own copy of what's cached, as it does of each later reply. So it never asks
  // for a cached byte, and loses nothing when the cache forgets one.
  for piece in pieces {
    arrivals = @cache.within(piece.entry.range).flat_map(span => @round.accept(span))
    for arrival in take arrivals { settle(arrival, edit @lookup, edit @cache) }
  }
}

fn settle(take arrival: Arrival, edit lookup: Lookup, edit cache: SparseBytes) {
  Arrival { piece, bytes } = take arrival
  lookup.use_piece(piece, bytes) catch reason { abandon(piece, reason, edit lookup, edit cache) }
}

fn abandon(piece: Piece, reason: Reason, edit lookup: Lookup, edit cache: SparseBytes) {
  cache.discard(piece.entry.range)  // Otherwise a retry would get the same bad bytes.
  lookup.abandon(piece, reason)
}
