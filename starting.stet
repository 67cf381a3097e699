// Starts a reader's next round.

part of reader

fn Reader.start_round(edit self) {
  proved require @round.is_finished() and @lookup.has_next_round()
  claim @lookup.follows(old @lookup) and @lookup.rounds_left() < (old @lookup).rounds_left()
  claim @has_no_marks()
  claim @prices == old @prices and @longest_request == old @longest_request
  claim @largest_piece == old @largest_piece
  claim never panics except [sorted.SortedMap.count_one_more]

  var pieces = @lookup.next_round(@largest_piece)
  settle_empty(edit pieces, edit @lookup, edit @cache)
  prove every piece in pieces { @lookup.is_small_enough(piece, @largest_piece) }
  prove every piece in @lookup.open {
    pieces.has(piece) and @lookup.is_small_enough(piece, @largest_piece)
  }

  sort_by_number(edit pieces)

  // Only a forged index lists pieces that overlap or are out of order.
  @round = Round.of(pieces, @prices, @longest_request)
    else return fail_all(pieces, :malformed_index, edit @lookup, edit @cache)

  prove every piece in pieces { @lookup.open.has(piece) }
  @cache.tick()
  if @lookup.is_refetching {
    // Doing this any sooner would let a late reply put bad bytes back.
    forget_all(pieces, edit @cache)
  } else {
    copy_held_bytes(pieces, edit @round, edit @lookup, edit @cache)
  }
}

// Takes out the pieces that have no bytes to wait for, and settles them.
fn settle_empty(edit pieces: List<Piece>, edit lookup: Lookup, edit cache: Cache) {
  proved require lookup.has_open(pieces)
  claim never panics
  claim lookup.has_open(pieces) and lookup.follows(old lookup)
  claim pieces == (old pieces).filter(piece => piece.entry.range.size() > 0)

  empty = pieces.filter(piece => piece.entry.range.size() == 0)
  arrivals = empty.map(piece => Arrival { piece, bytes: [] })
  prove every piece: Piece { arrivals_of(arrivals, piece) == empty.count_of(piece) }
  settle_all(arrivals, edit lookup, edit cache)
  pieces.retain(piece => piece.entry.range.size() > 0)
}

fn sort_by_number(edit pieces: List<Piece>) {
  proved require every number: Int { pieces.count(piece => piece.number == number) <= 1 }
  claim never panics
  claim every piece: Piece { pieces.count_of(piece) == (old pieces).count_of(piece) }
  claim every j in 0..pieces.size {
    every i in 0..j { pieces[i].number < pieces[j].number }
  }

  pieces.sort_by_int(piece => piece.number)
  prove every j in 0..pieces.size {
    every i in 0..j { pieces[i].number != pieces[j].number }
  } by {
    number = pieces[j].number
    prove pieces.count(piece => piece.number == number) <= 1
  }
}

fn fail_all(pieces: [Piece], reason: Reason, edit lookup: Lookup, edit cache: Cache) {
  proved require lookup.has_open(pieces)
  claim never panics
  claim lookup.has_open([]) and lookup.follows(old lookup)

  for i, piece in pieces {
    invariant lookup.has_open(pieces[i..])

    fail_piece(piece, reason, edit lookup, edit cache)
  }
}

fn forget_all(pieces: [Piece], edit cache: Cache) {
  claim never panics
  claim every at: Int {
    if any piece in pieces { piece.includes(at) } { not cache.bytes.holds(at) }
  }

  for piece in pieces { cache.discard(piece.entry.range) }
}

// The round gets its own copy of what's cached, as it does of each later reply. So it never asks
// for a cached byte, and loses nothing when the cache forgets one.
fn copy_held_bytes(pieces: [Piece], edit round: Round, edit lookup: Lookup, edit cache: Cache) {
  proved require not lookup.is_refetching
  proved require every piece: Piece { lookup.open.count_of(piece) == round.awaiting(piece) }
  claim never panics except [sorted.SortedMap.count_one_more]
  claim lookup.follows(old lookup) and round.has_marks_of(old round)
  claim round.prices() == (old round).prices() and round.limit() == (old round).limit()
  claim every piece: Piece { lookup.open.count_of(piece) == round.awaiting(piece) }
  claim every piece in lookup.open { (old lookup).open.has(piece) }
  claim lacks_only_unheld(round, old round, pieces, cache)

  for i, piece in pieces {
    invariant every other: Piece { lookup.open.count_of(other) == round.awaiting(other) }
    invariant every other: Piece { round.awaiting(other) <= (old round).awaiting(other) }
    invariant lacks_only_unheld(round, old round, pieces[..i], cache)

    if cache.use(piece.entry.range) {
      lookup.note_old_bytes(piece)
      settle_all(round.accept_held(cache.bytes, piece.entry.range), edit lookup, edit cache)
    }
  }
}

// Whether a round lacks only bytes that it lacked `before`, and none that's held of these pieces.
spec fn lacks_only_unheld(round: Round, before: Round, pieces: [Piece], cache: Cache) -> Bool {
  every at: Int {
    if round.lacks(at) {
      before.lacks(at)
        and not (cache.bytes.holds(at) and any piece in pieces { piece.includes(at) })
    }
  }
}
