// Why no object can make a plan grow without bound.

part of reader

// Each range starts on a different byte of a piece, and each piece is for a different number.
proof fn few_bytes_are_needed(reader: Reader, ranges: [ByteRange]) {
  require ascend(ranges), every range in ranges { reader.needs(range.start) }
  claim ranges.size <= reader.lookup.owed.size * max(reader.largest_piece, layout.footer_size)

  starts_fit_in(ranges, reader.lookup.open, max(reader.largest_piece, layout.footer_size))
  open_pieces_are_few(reader.lookup)
}

proof fn starts_fit_in(ranges: [ByteRange], pieces: [Piece], largest: Size) {
  require ranges.all_distinct(range => range.start)
  require every piece in pieces { piece.entry.range.size() <= largest }
  require every range in ranges {
    any piece in pieces { piece.includes(range.start) }
  }

  claim ranges.size <= pieces.size * largest
  decreases pieces.size

  last = pieces.last() else return
  inside = ranges.filter(range => last.includes(range.start))
  outside = ranges.filter(range => not last.includes(range.start))
  pigeonhole_in_range(inside, range => range.start, last.entry.range.start, last.entry.range.end)
  starts_fit_in(outside, pieces[..pieces.size - 1], largest)
}
