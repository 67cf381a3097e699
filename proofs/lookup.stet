// Why no wanted number is lost or answered twice on its way down the index.

part of lookup

spec fn are_records(batch: Batch, footer: Footer) -> Bool {
  every number in batch.listed { number < footer.record_count }
}

spec fn is_footer(piece: Piece, object_size: Size) -> Bool {
  piece.number == footer_number and piece.entry.range.start >= object_size - layout.footer_size
}

// How many of a level's pieces a record is found through.
spec fn count_over(pieces: [Piece], record: Int, level: Int, footer: Footer) -> Int {
  pieces.count(piece => piece.number == footer.piece_over(record, level))
}

spec fn leads_to_listed(piece: Piece, level: Int, batch: Batch, footer: Footer) -> Bool {
  any number in batch.listed { footer.piece_over(number, level) == piece.number }
}

spec fn leads_to_wanted(piece: Piece, level: Int, batch: Batch, footer: Footer) -> Bool {
  any number in batch.listed {
    footer.piece_over(number, level) == piece.number and batch.has(number)
  }
}

spec fn without(pieces: [Piece], piece: Piece) -> List<Piece> {
  if pieces.find(piece) is some(at) { pieces.without(at) } else { pieces }
}

proof fn closing_counts_one_fewer(lookup: Lookup, piece: Piece, footer: Footer, number: Int) {
  require lookup.open.has(piece)
  claim count_over(without(lookup.open, piece), number, lookup.level, footer)
    == count_over(lookup.open, number, lookup.level, footer)
      - if piece.number == footer.piece_over(number, lookup.level) { 1 } else { 0 }
}

pub proof fn open_piece_is_wanted(lookup: Lookup, piece: Piece) {
  require lookup.open.has(piece)
  claim lookup.is_wanted(piece)
}

// If two open pieces had the same number, a wanted number would be in two places.
proof fn open_pieces_differ(lookup: Lookup) {
  claim every number: Int { lookup.open.count(piece => piece.number == number) <= 1 }

  prove every piece in lookup.open {
    lookup.open.count(other => other.number == piece.number) <= 1
  }
}

// So each has an owed number of its own.
pub proof fn open_pieces_are_few(lookup: Lookup) {
  claim lookup.open.size <= lookup.owed.size

  footer = lookup.footer else return
  open_pieces_differ(lookup)
  above = lookup.owed.keys().map(number => footer.piece_over(number, lookup.level))
  prove every piece in lookup.open {
    any number in lookup.owed { footer.piece_over(number, lookup.level) == piece.number }
  }

  pigeonhole(lookup.open, piece => Int(piece.number), above)
}
