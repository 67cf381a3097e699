// How an object's bytes are laid out.
//
//   level 0   the records, back to back
//   level 1   index blocks, each of which lists `fanout` records (the last may list fewer)
//   level 2   index blocks, each of which lists `fanout` blocks of level 1
//   …         and so on, up to the first level that has only one piece, which is the root
//   footer    40 bytes, which list the root
//
// A piece is a record or an index block, and each level numbers its pieces from 0. An index block:
//
//   varint    where its first piece starts. Each of the others follows the one before it
//   for each piece:
//     varint  its size
//     u32     its checksum
//
// The footer:
//
//   u64       the number of records
//   u64       where the root starts
//   u64       where the root ends, which is where the footer starts
//   u32       the root's checksum
//   u32       the fanout
//   u32       the checksum of the 32 bytes above
//   4 bytes   "BRG1", whose digit is the version of this layout
//
// Varints are unsigned LEB128, and other numbers are little-endian. Every piece's checksum is kept
// by its parent, so bytes from the wrong place or from another object are caught too.

part proofs/layout

import leb128
import xxh
import ./byte_range { ByteRange }

pub const footer_size = 40
const magic = "BRG1"

// The highest that a root can be, with 2^56 records and a fanout of 2.
pub const max_level = 56

// How many pieces an index block lists. The footer has 32 bits for it.
pub type Fanout = Int where 2 <= it <= 0xffff_ffff

// Where a piece is, and how to recognize it.
pub data Entry { range: ByteRange, checksum: u32 }

pub data Footer { record_count: Size, fanout: Fanout, root: Entry }

// The records from `first` up to, but not including, `end`.
pub data RecordSpan { first: Size, end: Size } where first <= end

// The level that the root is in. It's 0 if there's only one record, which is then the root.
pub fn Footer.root_level(self) -> Size {
  claim never panics
  claim terminates
  claim result <= max_level
  claim every record in 0..@record_count { @piece_over(record, result) == 0 }

  for level in 0..max_level {
    if @records_per_piece(level) >= @record_count { return level }
  }

  proof widths_double(self, max_level)
  max_level
}

// How many records are under each piece of a level, apart from its last, which may have fewer.
pub fn Footer.records_per_piece(self, level: Size) -> Size {
  claim result >= 1
  claim result == @width(level)

  var records: Size = 1
  for below in 0..level {
    invariant records == @width(below)

    if records > @record_count / @fanout { return max(@record_count, 1) }

    records *= @fanout
  }

  records
}

// Returns the records that are found through a piece, given its level and its number there.
pub fn Footer.records_under(self, level: Size, number: Size) -> RecordSpan {
  proved require any record in 0..@record_count { @piece_over(record, level) == number }
  claim never panics
  claim every record in 0..@record_count {
    result.has(record) == (@piece_over(record, level) == number)
  }

  per_piece = @records_per_piece(level)
  first = number * per_piece
  RecordSpan { first, end: min(first + per_piece, @record_count) }
}

// How many pieces an index block lists, given its level and its number there.
pub fn Footer.entry_count(self, level: Size, number: Size) -> Size {
  require level > 0
  proved require any record in 0..@record_count { @piece_over(record, level) == number }
  claim never panics

  // The block has an entry for the way down to each of its records.
  claim every record in 0..@record_count {
    if @piece_over(record, level) == number { @piece_over(record, level - 1) % @fanout < result }
  }

  pieces_below = @record_count.ceil_div(@records_per_piece(level - 1))
  prove every record in 0..@record_count {
    @piece_over(record, level - 1) / @fanout == @piece_over(record, level)
      and 0 <= @piece_over(record, level - 1) < pieces_below
  } by {
    pieces_nest(self, record, level)
  }

  min(@fanout, pieces_below - number * @fanout)
}

pub spec fn RecordSpan.has(self, record: Int) -> Bool { @first <= record < @end }

// The number of the piece in `level` that a record is found through. In level 0, that's itself.
pub spec fn Footer.piece_over(self, record: Int, level: Int) -> Int { record / @width(level) }

// How many records a piece of `level` has room for, or the object has, if that's fewer.
pub spec fn Footer.width(self, level: Int) -> Int {
  claim 1 <= result <= max(@record_count, 1)
  decreases level

  if level <= 0 { 1 } else { min(@width(level - 1) * @fanout, max(@record_count, 1)) }
}

// Why a record can't be read.
pub type Reason =
  | no_such_record
  | damaged
  | wrong_size
  | unknown_format
  | malformed_index
  | unavailable
  | too_large

pub Reason is Shown {
  fn text(self) -> Text {
    match self {
      :no_such_record => "the object has no record with that number"
      :damaged => "the bytes that were supplied don't match their checksum"
      :wrong_size => "the object isn't the size that its footer says"
      :unknown_format => "the object doesn't end with a footer that this version can read"
      :malformed_index => "the object's index contradicts itself"
      :unavailable => "the caller gave up on bytes that it depends on"
      :too_large => "it, or an index block that leads to it, is longer than `largest_piece`"
    }
  }
}

// The low half of XXH64. A CRC would be the same for all records that end with their own CRC, as
// framed data often does, and so couldn't tell one of those from another.
pub fn checksum(bytes: [u8]) -> u32 { u32.wrap(xxh.xxh64(bytes, 0)) }

pub fn put_block_start(edit block: List<u8>, first_start: Size) {
  claim block == old block + leb128.encoding(first_start)

  leb128.put(edit block, u64(first_start))
}

pub fn put_entry(edit block: List<u8>, entry: Entry) {
  claim block == old block + encoded(entry)

  leb128.put(edit block, u64(entry.range.size()))
  block.put_le32(entry.checksum)
}

// Reads an index block that starts at `block_start` and should list `count` pieces.
pub fn decode_block(block: [u8], block_start: Size, count: Size) -> List<Entry> fails Reason {
  claim never panics
  claim if succeeds {
    result.size == count and every entry in result { entry.range.end <= block_start }
  }

  // It undoes `put_block_start` and `put_entry`, for any offsets and sizes.
  claim every listed: List<Entry> {
    if lists(block, block_start, count, listed) { succeeds and result == listed }
  }

  var at = 0, entries = List<Entry>()
  var start = read_size(block, edit at, block_start)
  for i in 0..count {
    invariant every listed: List<Entry> {
      if lists(block, block_start, count, listed) {
        entries == listed[..i]
          and block[at..] == encoded_all(listed[i..])
          and (i == count or start == listed[i].range.start)
      }
    }

    prove every listed: List<Entry> {
      if lists(block, block_start, count, listed) { has_entry_at(block, at, listed[i..]) }
    }

    end = start + read_size(block, edit at, block_start - start)
    sum = block.le32(at) else fail Reason.malformed_index
    at += 4
    entries.push(Entry { range: ByteRange { start, end }, checksum: sum })
    start = end
  }

  if at != block.size { fail Reason.malformed_index }
  entries
}

fn read_size(block: [u8], edit at: Int, limit: Size) -> Size fails Reason {
  claim if succeeds { result <= limit and 0 <= at <= block.size }
  claim every size: Size {
    if size <= limit and has_size_at(block, old at, size) {
      succeeds and result == size and at == old at + leb128.encoding(size).size
    }
  }

  size = leb128.read(block, edit at) else fail Reason.malformed_index
  if size > u64(limit) { fail Reason.malformed_index }
  Int(size)
}

pub fn encode_footer(footer: Footer) -> List<u8> {
  var bytes = List<u8>()
  bytes.put_le64(u64(footer.record_count))
  bytes.put_le64(u64(footer.root.range.start))
  bytes.put_le64(u64(footer.root.range.end))
  bytes.put_le32(footer.root.checksum)
  bytes.put_le32(u32(footer.fanout))
  bytes.put_le32(checksum(bytes))
  bytes.extend(magic)
  bytes
}

// Reads the last bytes of an object, which start at `footer_start`.
pub fn decode_footer(bytes: [u8], footer_start: Size) -> Footer fails Reason {
  claim never panics
  claim if succeeds { result.root.range.end == footer_start }

  if bytes.size != footer_size or not bytes.ends_with(magic) { fail Reason.unknown_format }
  if bytes.load_le32(32) != checksum(bytes[..32]) { fail Reason.damaged }
  if bytes.load_le64(16) != u64(footer_start) { fail Reason.wrong_size }

  record_count = Size.of(bytes.load_le64(0)) else fail Reason.malformed_index
  root_start = bytes.load_le64(8)
  if root_start > u64(footer_start) { fail Reason.malformed_index }
  fanout = Fanout.of(bytes.load_le32(28)) else fail Reason.malformed_index

  range = ByteRange { start: Int(root_start), end: footer_start }
  root = Entry { range, checksum: bytes.load_le32(24) }
  Footer { record_count, fanout, root }
}

pub proof fn footer_reads_back(footer: Footer) {
  claim decode_footer(encode_footer(footer), footer.root.range.end) == footer
}

// Whether a block at `block_start` is what's written for `count` pieces that lie back to back.
pub spec fn lists(block: [u8], block_start: Size, count: Size, entries: [Entry]) -> Bool {
  0 < count
    and entries.size == count
    and (every entry in entries { entry.range.end <= block_start })
    and (every i in 1..count { entries[i - 1].range.end == entries[i].range.start })
    and block == leb128.encoding(entries[0].range.start) + encoded_all(entries)
}

spec fn encoded_all(entries: [Entry]) -> List<u8> {
  if entries.size == 0 { [] } else { encoded(entries[0]) + encoded_all(entries[1..]) }
}

spec fn encoded(entry: Entry) -> List<u8> {
  sum = entry.checksum
  leb128.encoding(entry.range.end - entry.range.start)
    + [u8.wrap(sum), u8.wrap(sum >> 8), u8.wrap(sum >> 16), u8.wrap(sum >> 24)]
}
