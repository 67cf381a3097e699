// Collects some pieces of an object from replies, which may come in any order and any sizes.

import ./byte_range { ByteRange, are_ascending }
import ./layout { Entry }
import ./planner { Prices }
import ./sparse { Span, SparseBytes }

// A record or an index block, with its number in its level.
pub data Piece { number: Size, entry: Entry }

// A piece whose bytes have all come. They haven't been checked yet.
pub data Arrival { piece: Piece, bytes: List<u8> }

pub type Round {
  slots: List<Slot>,
  unfinished: Size,                        // How many of the slots still miss some bytes.
  parts: SparseBytes = SparseBytes.new(),  // What has come for those slots.
}

type Slot { piece: Piece, missing: Size }

// Returns none unless the pieces are in ascending order, and none of them is empty or overlaps.
pub fn Round.of(pieces: [Piece]) -> Round? {
  if not are_ascending(pieces.map(piece => piece.entry.range)) { return none }
  slots = pieces.map(piece => Slot { piece, missing: piece.entry.range.size() })
  Round { slots, unfinished: pieces.size }
}

pub fn Round.empty() -> Round { Round { slots: [], unfinished: 0 } }

pub fn Round.is_finished(self) -> Bool { @unfinished == 0 }

// Returns the cheapest requests for the bytes that are still missing.
pub fn Round.plan(self, prices: Prices) -> List<ByteRange> {
  needed = @slots.filter_map(slot => if slot.missing > 0 { slot.piece.entry.range } else { none })

  // allow(slow-guard): checking the order takes one more pass over lists that were just built.
  planner.plan(needed, @parts.ranges(), prices)
}

// Takes what it's missing from a reply, and returns the pieces that this completes.
pub fn Round.accept(edit self, reply: Span) -> List<Arrival> {
  var arrivals = List<Arrival>()
  first = @slots.partition_point(slot => slot.piece.entry.range.end <= reply.offset)
  for edit slot in @slots[first..] {
    part = reply.clip(slot.piece.entry.range) else break
    if slot.missing > 0 and slot.fill(part, edit @parts) is some(bytes) {
      arrivals.push(Arrival { piece: slot.piece, bytes })
    }
  }

  @unfinished -= arrivals.size
  arrivals
}

// Returns the piece's bytes if `part` was all that it lacked.
fn Slot.fill(edit self, part: Span, edit parts: SparseBytes) -> List<u8>? {
  range = @piece.entry.range

  // Most pieces come whole, and needn't be stored on the way.
  if @missing == range.size() and part.range() == range {
    @missing = 0
    return copy part.bytes
  }

  @missing -= parts.add(part)
  if @missing > 0 { return none }
  bytes = concat(parts.within(range).map(span => span.bytes))
  parts.discard(range)
  bytes
}
