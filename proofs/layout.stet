// Why the index has few levels, and each of its blocks lists the pieces that it should.

part of layout

proof fn widths_double(footer: Footer, level: Size) {
  require level <= max_level
  claim footer.width(level) >= min(1 << level, footer.record_count)
  decreases level

  if level > 0 { widths_double(footer, level - 1) }
}

// Each piece is listed by just one block.
pub proof fn pieces_nest(footer: Footer, record: Size, level: Size) {
  require record < footer.record_count, level > 0
  claim footer.piece_over(record, level - 1) / footer.fanout == footer.piece_over(record, level)

  width = footer.width(level - 1)
  divides_twice(record, width, footer.fanout)
}

proof fn divides_twice(n: Size, a: Size, b: Size) {
  require a > 0, b > 0
  claim n / a / b == n / (a * b)
}

spec fn has_size_at(block: [u8], at: Int, size: Size) -> Bool {
  end = at + leb128.encoding(size).size
  0 <= at and end <= block.size and block[at..end] == leb128.encoding(size)
}

// Whether a block goes on with the first of some entries, and then has the rest.
spec fn has_entry_at(block: [u8], at: Int, entries: [Entry]) -> Bool {
  entry = entries.first() else return false
  size = entry.range.end - entry.range.start
  sum_at = at + leb128.encoding(size).size
  has_size_at(block, at, size)
    and sum_at + 4 <= block.size
    and block.load_le32(sum_at) == entry.checksum
    and block[sum_at + 4..] == encoded_all(entries[1..])
}
