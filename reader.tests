// Damaged bytes never get past a checksum, so these objects are forged with the right ones. The
// tests that need only the public interface are in tests/.

import ./tests/helpers { fetch_anew, numbered, object_of, range }

// Appends a piece, and returns an entry for it that has the right checksum.
fn append_piece(edit object: List<u8>, piece: [u8]) -> Entry {
  object.extend(piece)
  Entry { range: range(object.size - piece.size, object.size), checksum: layout.checksum(piece) }
}

fn block_of(entries: [Entry]) -> List<u8> {
  var block = List<u8>()
  layout.put_block_start(edit block, entries[0].range.start)
  for entry in entries { layout.put_entry(edit block, entry) }
  block
}

test "a forged index that gives two records the same bytes is refused" {
  var object = List<u8>()
  records = [append_piece(edit object, "a"), append_piece(edit object, "b")]
  leaves = [0, 1].map(_ => append_piece(edit object, block_of(records)))
  root = append_piece(edit object, block_of(leaves))
  object.extend(layout.encode_footer(Footer { record_count: 4, fanout: 2, root }))
  expect fetch_anew(object, [0, 2]).refusals == [(0, :malformed_index), (2, :malformed_index)]
}

test "a forged footer can't crash the reader or leave a number unanswered" (
  record_count: Size,
  fanout: layout.Fanout,
  root_size: u8,
  numbers: List<Int>,
) {
  real = object_of(numbered(8), 2)
  real_root =
    layout.decode_footer(real.last_items(layout.footer_size), real.size - layout.footer_size).root
  body = real[..real_root.range.end]
  for start in [real_root.range.start, max(body.size - root_size, 0)] {
    root = Entry { range: range(start, body.size), checksum: layout.checksum(body[start..]) }
    object = concat([body, layout.encode_footer(Footer { record_count, fanout, root })])
    read = fetch_anew(object, numbers + [0, record_count - 1])
    answered = read.numbers() + read.refusals.map(pair => pair.0)
    expect answered.sorted() == Set.of(numbers + [0, record_count - 1]).keys().sorted()
  }
}

test "a forged root of any bytes can't either" (block: List<u8>, record_count: u8) {
  var object = List.filled(200, u8(0))
  root = append_piece(edit object, block)
  object.extend(layout.encode_footer(Footer { record_count, fanout: 2, root }))
  read = fetch_anew(object, [0, 1])
  expect read.records.size + read.refusals.size == 2
}
