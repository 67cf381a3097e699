// Why no wanted number is lost or answered twice on its way down the index.

part of lookup

spec fn is_batch(numbers: [Size], footer: Footer) -> Bool {
  (every number in numbers { number < footer.record_count }) and every j in 0..numbers.size {
    every i in 0..j { numbers[i] < numbers[j] }
  }
}

spec fn is_in(batch: [Size], number: Int) -> Bool {
  any each in batch { each == number }
}

spec fn count_in(batch: [Size], number: Int) -> Int { batch.count(each => each == number) }

// How many of a level's pieces a record is found through.
spec fn count_over(pieces: [Piece], record: Int, level: Int, footer: Footer) -> Int {
  pieces.count(piece => piece.number == footer.piece_over(record, level))
}

spec fn leads_to_some(piece: Piece, level: Int, batch: [Size], footer: Footer) -> Bool {
  any number in batch { footer.piece_over(number, level) == piece.number }
}

spec fn leads_to_kept(
  piece: Piece,
  level: Int,
  batch: [Size],
  cancelled: Set<Int>,
  footer: Footer,
) -> Bool {
  any number in batch {
    footer.piece_over(number, level) == piece.number and not cancelled.has(number)
  }
}

spec fn without(pieces: [Piece], piece: Piece) -> List<Piece> {
  if pieces.find(piece) is some(at) { pieces.without(at) } else { pieces }
}

proof fn closing_counts_one_fewer(lookup: Lookup, piece: Piece, footer: Footer, number: Int) {
  require lookup.open.has(piece)
  claim count_over(without(lookup.open, piece), number, lookup.level, footer)
    == count_over(lookup.open, number, lookup.level, footer)
      - if piece.number == footer.piece_over(number, lookup.level) { 1 } else { 0 }
}

// If two open pieces had the same number, a wanted number would be in two places.
pub proof fn open_pieces_differ(lookup: Lookup) {
  claim every number: Int { lookup.open.count(piece => piece.number == number) <= 1 }

  prove every piece in lookup.open {
    lookup.open.count(other => other.number == piece.number) <= 1
  }
}

// So each has an owed number of its own.
pub proof fn open_pieces_are_few(lookup: Lookup) {
  claim lookup.open.size <= lookup.owed.size

  footer = lookup.footer else return
  open_pieces_differ(lookup)
  above = lookup.owed.keys().map(number => footer.piece_over(number, lookup.level))
  prove every piece in lookup.open {
    any number in lookup.owed { footer.piece_over(number, lookup.level) == piece.number }
  }

  pigeonhole(lookup.open, piece => Int(piece.number), above)
}
