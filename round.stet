// Collects some pieces of an object from replies, which may come in any order and any sizes.

part proofs/round

import sorted
import ./byte_range { ByteRange, are_ascending, ascend, includes }
import ./cutting { RequestLimit, fit, no_limit }
import ./layout { Entry }
import ./planner { Planner, Prices, cost }
import ./sparse { Span, SparseBytes }

// A record or an index block, with its number in its level.
pub data Piece { number: Size, entry: Entry }

// A piece whose bytes have all come. They haven't been checked yet.
pub data Arrival { piece: Piece, bytes: List<u8> }

pub type Round {
  slots: List<Slot>,
  unfinished: Size,                        // How many of the slots still miss some bytes.
  parts: SparseBytes = SparseBytes.new(),  // What has come for those slots.
  planner: Planner,
}
  claim are_in_order(@slots)
  claim every i in 0..@slots.size {
    every j in 0..i { @slots[j].piece.number < @slots[i].piece.number }
  }

  claim @unfinished == @slots.count(slot => slot.bytes_left > 0)
  claim every slot in @slots { slot.agrees_with(@parts) }
  claim every at: Int { @planner.lacks(at) == @lacks(at) }
  claim every pub method {
    @prices() == (old self).prices() and @limit() == (old self).limit()
  }

// `bytes_left` counts the bytes that the round is still waiting for.
type Slot { piece: Piece, bytes_left: Size }

// Takes pieces in the order of their numbers. Returns none unless their bytes are in ascending
// order too, and none of them is empty or overlaps.
pub fn Round.of(pieces: [Piece], prices: Prices, limit: RequestLimit) -> Round? {
  proved require every i in 0..pieces.size {
    every j in 0..i { pieces[j].number < pieces[i].number }
  }

  claim (result is not none) == ascend(pieces.map(piece => piece.entry.range))
  claim if result is some(round) { round.prices() == prices and round.limit() == limit }
  claim if result is some(round) {
    every at: Int { not round.is_sent(at) }
  }

  claim if result is some(round) {
    every piece: Piece { round.awaiting(piece) == pieces.count_of(piece) }
  }

  claim if result is some(round) {
    every at: Int {
      round.lacks(at) == any piece in pieces { piece.includes(at) }
    }
  }

  ranges = pieces.map(piece => piece.entry.range)
  if not are_ascending(ranges) { return none }
  planner = Planner.new(ranges, prices, limit)
  slots = pieces.map(piece => Slot { piece, bytes_left: piece.entry.range.size() })
  Round { slots, unfinished: pieces.size, planner }
}

pub fn Round.empty(prices: Prices, limit: RequestLimit) -> Round {
  Round { slots: [], unfinished: 0, planner: Planner.new([], prices, limit) }
}

pub fn Round.is_finished(self) -> Bool {
  claim result == every piece: Piece { @awaiting(piece) == 0 }
  claim result == every at: Int { not @lacks(at) }

  @unfinished == 0
}

// Returns the cheapest requests for the bytes that are still missing, and aren't on their way.
pub fn Round.plan(edit self) -> List<ByteRange> {
  claim @waits_as(old self) and every at: Int { @is_sent(at) == (old self).is_sent(at) }
  claim if @limit() >= no_limit { @is_joined_by(result) }
  claim never panics except [sorted.SortedMap.count_one_more]
  claim @is_served_by(result)
  claim every other: List<ByteRange> {
    if @is_served_by(other) { cost(result, @prices()) <= cost(other, @prices()) }
  }

  claim ascend(result)
  claim every range in result { @is_unsent(range.start) and @is_unsent(range.end - 1) }

  @planner.plan()
}

pub fn Round.mark_sent(edit self, range: ByteRange) {
  claim @waits_as(old self)
  claim every at: Int {
    @is_sent(at) == (@lacks(at) and ((old self).is_sent(at) or range.start <= at < range.end))
  }

  @planner.mark_sent(range)
}

pub fn Round.release(edit self, range: ByteRange) {
  claim @waits_as(old self)
  claim every at: Int {
    @is_sent(at) == ((old self).is_sent(at) and not (range.start <= at < range.end))
  }

  @planner.release(range)
}

// Takes what it's missing from a reply, and returns the pieces that this completes.
pub fn Round.accept(edit self, reply: Span) -> List<Arrival> {
  claim never panics except [sorted.SortedMap.count_one_more]
  claim @has_marks_of(old self)
  claim every at: Int {
    @lacks(at) == ((old self).lacks(at) and not reply.includes(at))
  }

  claim every piece: Piece {
    (old self).awaiting(piece) == @awaiting(piece) + arrivals_of(result, piece)
  }

  // Each byte that it returns or keeps is one that was supplied for that offset.
  claim every arrival in result { arrival.is_made_of((old self).parts, reply) }
  claim keeps_only(@parts, (old self).parts, reply)

  var arrivals = List<Arrival>()
  first = @slots.partition_point(slot => slot.piece.entry.range.end <= reply.offset)
  spec before = @slots
  spec old_parts = @parts
  prove every k in 0..first { before[k].piece.entry.range.end <= reply.offset }
  prove every k in first..before.size { before[k].piece.entry.range.end > reply.offset }
  for i in first..@slots.size {
    invariant @slots.size == before.size
    invariant every k, slot in @slots { slot.piece == before[k].piece and slot.agrees_with(@parts) }
    invariant every k in i..before.size { @slots[k] == before[k] }
    invariant every k, slot in @slots {
      every at: Int {
        slot.lacks(at, @parts)
          == (before[k].lacks(at, old_parts) and not (k < i and reply.includes(at)))
      }
    }

    invariant @unfinished == @slots.count(slot => slot.bytes_left > 0) + arrivals.size
    invariant every piece: Piece {
      awaiting(before, piece) == awaiting(@slots, piece) + arrivals_of(arrivals, piece)
    }

    invariant every arrival in arrivals { arrival.is_made_of(old_parts, reply) }
    invariant keeps_only(@parts, old_parts, reply)

    part = reply.clip(@slots[i].piece.entry.range) else break
    if @slots[i].bytes_left > 0 and @slots[i].fill(part, edit @parts) is some(bytes) {
      arrivals.push(Arrival { piece: @slots[i].piece, bytes })
    }
  }

  @unfinished -= arrivals.size
  @planner.supply(reply.range())
  arrivals
}

// Does the same with what a cache holds of `range`.
pub fn Round.accept_held(edit self, cache: SparseBytes, range: ByteRange) -> List<Arrival> {
  claim never panics except [sorted.SortedMap.count_one_more]
  claim @has_marks_of(old self)
  claim every piece: Piece {
    (old self).awaiting(piece) == @awaiting(piece) + arrivals_of(result, piece)
  }

  claim every at: Int {
    @lacks(at) == ((old self).lacks(at) and not (range.start <= at < range.end and cache.holds(at)))
  }

  claim every arrival in result { arrival.is_copied_from((old self).parts, cache) }
  claim copies_only(@parts, (old self).parts, cache)

  var arrivals = List<Arrival>()
  spans = cache.within(range)
  for i, span in spans {
    invariant every at: Int {
      @lacks(at) == ((old self).lacks(at) and not any done in spans[..i] { done.includes(at) })
    }

    invariant every arrival in arrivals { arrival.is_copied_from((old self).parts, cache) }
    invariant copies_only(@parts, (old self).parts, cache) and @has_marks_of(old self)

    arrivals.append(@accept(span))
  }

  arrivals
}

// Stops waiting for each piece that lacks a byte in `range`, and returns those pieces.
pub fn Round.give_up(edit self, range: ByteRange) -> List<Piece> {
  claim never panics except [sorted.SortedMap.count_one_more]
  claim @has_marks_of(old self)
  claim every piece: Piece {
    (old self).awaiting(piece) == @awaiting(piece) + result.count_of(piece)
  }

  claim every piece: Piece { result.has(piece) == (old self).awaits_part_of(piece, range) }
  claim every at: Int {
    @lacks(at) == ((old self).lacks(at) and not any piece in result { piece.includes(at) })
  }

  var dropped = List<Piece>()
  first = @slots.partition_point(slot => slot.piece.entry.range.end <= range.start)
  spec before = @slots
  for i in first..@slots.size {
    invariant @slots.size == before.size
      and every k, slot in @slots { slot.piece == before[k].piece }

    invariant every at: Int {
      @lacks(at) == ((old self).lacks(at) and not any piece in dropped { piece.includes(at) })
    }

    invariant every piece in dropped { (old self).awaits_part_of(piece, range) }

    invariant every k in 0..i {
      every at in range.start..range.end { not (before[k].piece.includes(at) and @lacks(at)) }
    }

    piece = @slots[i].piece
    common = piece.entry.range.overlap(range) else break
    if @slots[i].bytes_left > 0 and not @parts.holds_all(common) {
      prove @awaiting(piece) > 0
      @drop_slot(i)
      dropped.push(piece)
    }
  }

  prove every at in range.start..range.end { not @lacks(at) }

  dropped
}

// Stops waiting for any pieces that have these numbers.
pub fn Round.drop_pieces(edit self, numbers: [Size]) {
  claim never panics except [sorted.SortedMap.count_one_more]
  claim @has_marks_of(old self)
  claim every piece: Piece {
    @awaiting(piece) == if numbers.has(piece.number) { 0 } else { (old self).awaiting(piece) }
  }

  claim every at: Int {
    @lacks(at) == ((old self).lacks(at) and any piece: Piece { @awaits_byte_of(piece, at) })
  }

  // Searching is mostly waiting for memory, and back-to-back searches can wait together.
  places = numbers.map(number => @slots.partition_point(slot => slot.piece.number < number))
  spec before = @slots
  for k, i in places {
    invariant @slots.size == before.size and every j, slot in @slots {
      slot.piece == before[j].piece
        and (slot.bytes_left > 0)
          == (before[j].bytes_left > 0 and not numbers[..k].has(slot.piece.number))
    }

    invariant every at: Int {
      @lacks(at)
        == ((old self).lacks(at)
          and any slot in @slots { slot.bytes_left > 0 and slot.piece.includes(at) })
    }

    if @slots.get(i) is some(slot) and slot.piece.number == numbers[k] and slot.bytes_left > 0 {
      @drop_slot(i)
    }
  }
}

fn Round.drop_slot(edit self, i: Int) {
  proved require 0 <= i < @slots.size and @slots[i].bytes_left > 0
  spec dropped = (old @slots)[i].piece
  claim never panics except [sorted.SortedMap.count_one_more]
  claim @slots == (old @slots).with_item_at(i, Slot { piece: dropped, bytes_left: 0 })
  claim every at: Int {
    @lacks(at) == ((old self).lacks(at) and not dropped.includes(at))
  }

  claim @has_marks_of(old self)
    and @prices() == (old self).prices()
    and @limit() == (old self).limit()

  range = @slots[i].piece.entry.range
  @slots[i].bytes_left = 0
  @unfinished -= 1
  @parts.discard(range)
  @planner.supply(range)
}

// Returns the piece's bytes if `part` was all that it lacked.
fn Slot.fill(edit self, part: Span, edit parts: SparseBytes) -> List<u8>? {
  proved require @bytes_left > 0 and @agrees_with(parts)
  proved require @piece.entry.range.start <= part.offset
  proved require part.offset + part.bytes.size <= @piece.entry.range.end
  claim never panics except [sorted.SortedMap.count_one_more]
  claim @piece == old @piece and @agrees_with(parts) and (result is none) == (@bytes_left > 0)
  claim every at: Int {
    @lacks(at, parts) == ((old self).lacks(at, old parts) and not part.includes(at))
  }

  claim differ_only_in(@piece.entry.range, parts, old parts)
  claim keeps_only(parts, old parts, part)
  claim if result is some(bytes) { is_made_of(@piece.entry.range, bytes, old parts, part) }

  range = @piece.entry.range

  // Most pieces come whole, and needn't be stored on the way.
  if @bytes_left == range.size() and part.range() == range {
    @bytes_left = 0
    return copy part.bytes
  }

  spec before = parts
  added = parts.add(part)
  proof adding_lacks_fewer(before, parts, range, part.range())
  prove keeps_only(parts, before, part)
  prove differ_only_in(range, parts, before)
  @bytes_left -= added
  if @bytes_left > 0 { return none }
  proof sparse.lacking_counts(parts, range.start, range.end)
  bytes = parts.gather(range)
  parts.discard(range)
  bytes
}

pub spec fn Round.prices(self) -> Prices { @planner.prices }

pub spec fn Round.limit(self) -> Int { @planner.limit }

// How many times the round is still waiting for a piece, which is 0 or 1.
pub spec fn Round.awaiting(self, piece: Piece) -> Int { awaiting(@slots, piece) }

// Whether a byte is in a piece that the round is waiting for, and hasn't come yet.
pub spec fn Round.lacks(self, at: Int) -> Bool {
  any slot in @slots { slot.lacks(at, @parts) }
}

// Whether the round is waiting for a piece, and lacks one of its bytes that's in `range`.
pub spec fn Round.awaits_part_of(self, piece: Piece, range: ByteRange) -> Bool {
  @awaiting(piece) > 0 and any at in range.start..range.end { piece.includes(at) and @lacks(at) }
}

// Whether the round is waiting for a piece that a byte is in.
pub spec fn Round.awaits_byte_of(self, piece: Piece, at: Int) -> Bool {
  @awaiting(piece) > 0 and piece.includes(at)
}

// Whether it lacks a byte that's on its way.
pub spec fn Round.is_sent(self, at: Int) -> Bool { @planner.is_sent(at) }

// Whether it lacks a byte that isn't.
pub spec fn Round.is_unsent(self, at: Int) -> Bool { @lacks(at) and not @is_sent(at) }

// Whether the bytes on their way are those that were `before`, and that it still lacks.
pub spec fn Round.has_marks_of(self, before: Round) -> Bool {
  every at: Int { @is_sent(at) == (before.is_sent(at) and @lacks(at)) }
}

// Whether it's waiting for the same pieces as `other`, and has the same parts of them.
pub spec fn Round.waits_as(self, other: Round) -> Bool {
  identical(@slots, other.slots) and identical(@parts, other.parts)
}

// Whether some requests fit the limit, and include every byte that's unsent.
pub spec fn Round.is_served_by(self, requests: [ByteRange]) -> Bool {
  fit(requests, @limit()) and every at: Int {
    if @is_unsent(at) { includes(requests, at) }
  }
}

// Whether they have exactly those bytes, and the gaps between them that cost less than a request.
pub spec fn Round.is_joined_by(self, requests: [ByteRange]) -> Bool {
  @planner.is_joined_by(requests)
}

pub spec fn arrivals_of(arrivals: [Arrival], piece: Piece) -> Int {
  arrivals.count(arrival => arrival.piece == piece)
}

pub spec fn Piece.includes(self, at: Int) -> Bool { @entry.range.start <= at < @entry.range.end }
