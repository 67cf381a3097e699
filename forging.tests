// No forged object crashes a reader, or makes it plan without bound. Damaged bytes never get past a
// checksum, so these objects are made by layout.stet, with the right ones.

import random
import ./byte_range { ByteRange }
import ./layout { Entry, Footer, Reason }
import ./planner { Prices }
import ./reader { Reader }
import ./tests/helpers {
  Transcript, answers, fetch, fetch_anew, no_limit, numbered, object_of, range, series,
  usual_prices,
}

// Appends a piece, and returns an entry for it.
fn append_piece(edit object: List<u8>, piece: [u8]) -> Entry {
  object.extend(piece)
  Entry { range: range(object.size - piece.size, object.size), checksum: layout.checksum(piece) }
}

fn block_of(entries: [Entry]) -> List<u8> {
  var block = List<u8>()
  layout.put_block_start(edit block, entries[0].range.start)
  for entry in entries { layout.put_entry(edit block, entry) }
  block
}

test "a forged index that gives two records the same bytes is refused" {
  var object = List<u8>()
  records = [append_piece(edit object, "a"), append_piece(edit object, "b")]
  leaves = [0, 1].map(_ => append_piece(edit object, block_of(records)))
  root = append_piece(edit object, block_of(leaves))
  object.extend(layout.encode_footer(Footer { record_count: 4, fanout: 2, root }))
  expect fetch_anew(object, [0, 2]).refusals == [(0, :malformed_index), (2, :malformed_index)]

  // The rest of the round goes with them.
  expect fetch_anew(object, [0, 1, 2]).refusals.map(pair => pair.0) == [0, 1, 2]
}

test "a piece that's too large doesn't count as having another's bytes" {
  var object = List<u8>()
  records = numbered(3).map(record => append_piece(edit object, record))
  all_three = Entry { range: range(0, 30), checksum: layout.checksum(object) }
  blocks = [block_of(records[..2]), block_of([all_three])]
  leaves = blocks.map(block => append_piece(edit object, block))
  root = append_piece(edit object, block_of(leaves))
  object.extend(layout.encode_footer(Footer { record_count: 3, fanout: 2, root }))

  refused = fetch_anew(object, [0, 2], usual_prices)
  expect refused.refusals == [(0, :malformed_index), (2, :malformed_index)]
  expect refused.rounds.size == 3  // They're for the footer, the root and the two blocks.

  var reader = Reader.new(object.size, usual_prices, largest_piece: 20)
  read = fetch(edit reader, object, [0, 2])
  expect read.rounds[3..] == [[range(0, 10)]]
  expect read.numbers() == [0] and read.refusals == [(2, :too_large)]
}

test "a forged footer can't crash the reader or leave a number unanswered" (
  record_count: Size,
  fanout: layout.Fanout,
  root_size: u8,
  numbers: List<Int>,
) {
  real = object_of(numbered(8), 2)
  real_root =
    layout.decode_footer(real.last_items(layout.footer_size), real.size - layout.footer_size).root
  body = real[..real_root.range.end]
  for start in [real_root.range.start, max(body.size - root_size, 0)] {
    root = Entry { range: range(start, body.size), checksum: layout.checksum(body[start..]) }
    object = concat([body, layout.encode_footer(Footer { record_count, fanout, root })])
    read = fetch_anew(object, numbers + [0, record_count - 1])
    answered = read.numbers() + read.refusals.map(pair => pair.0)
    expect answered.sorted() == Set.of(numbers + [0, record_count - 1]).keys().sorted()
  }
}

test "a forged root of any bytes can't crash the reader or leave a number unanswered" (
  block: List<u8>,
  record_count: u8,
) {
  var object = List.filled(200, u8(0))
  root = append_piece(edit object, block)
  object.extend(layout.encode_footer(Footer { record_count, fanout: 2, root }))
  read = fetch_anew(object, [0, 1])
  expect read.records.size + read.refusals.size == 2
}

// Returns a footer whose root is all of the object before it.
fn footer_for(object_size: Size, record_count: Size) -> List<u8> {
  root = Entry { range: range(0, object_size - layout.footer_size), checksum: 0 }
  layout.encode_footer(Footer { record_count, fanout: 1024, root })
}

test "a huge root that a forged footer lists isn't planned" {
  size = each(1 << 36, 1 << 50)
  var reader = Reader.new(size, usual_prices, longest_request: each(1 << 20, no_limit))
  reader.want([0])
  expect reader.plan() == [range(size - 40, size)]
  reader.supply(size - 40, footer_for(size, each(2, 1)))
  expect reader.plan().size == 0
  expect answers(edit reader) == Transcript { refusals: [(0, :too_large)] } and reader.is_done()
}

test "a huge record isn't planned, and the one beside it is delivered" {
  size = 1 << 50
  sound = Entry { range: range(0, 3), checksum: layout.checksum("abc") }
  block = block_of([sound, Entry { range: range(3, 3 + (1 << 49)), checksum: 0 }])
  root = Entry { range: range(size - 58, size - 40), checksum: layout.checksum(block) }
  var reader = Reader.new(size, usual_prices, longest_request: 1 << 20)
  reader.supply(
    size - 58,
    block + layout.encode_footer(Footer { record_count: 2, fanout: 1024, root }),
  )
  expect fetch(edit reader, "abc", [0, 1]) == Transcript {
    rounds: [[range(0, 3)]],
    records: [(0, copy "abc".bytes)],
    refusals: [(1, :too_large)],
  }
}

// Returns the plan that follows the footer, in an object of one record.
fn plan_only_record(edit reader: Reader, object_size: Size) -> List<ByteRange> {
  reader.want([0])
  reader.supply(object_size - 40, footer_for(object_size, 1))
  reader.plan()
}

test "the largest piece is 4 GiB, unless another size is chosen" {
  size = (1 << 32) + 40
  var fitting = Reader.new(size, usual_prices, longest_request: 1 << 20)
  expect plan_only_record(edit fitting, size).size == 4096

  var longer = Reader.new(size + 1, usual_prices, longest_request: 1 << 20)
  expect plan_only_record(edit longer, size + 1) == []
  expect answers(edit longer) == Transcript { refusals: [(0, :too_large)] }

  var raised = Reader.new(size + 1, usual_prices, longest_request: 1 << 20, largest_piece: 1 << 33)
  expect plan_only_record(edit raised, size + 1).size == 4097
}

// A forged object, most of whose bytes don't exist.
type Forgery {
  size: Size = 0,
  real: List<(Size, List<u8>)> = [],  // The pieces that do, and their offsets.
}

// What the index says of a piece, and whether the piece's bytes exist.
type Listed { entry: Entry, is_real: Bool }

// Appends a piece, or only leaves room for one, whose size is near `largest` or far above it.
fn Forgery.add(edit self, piece: [u8], largest: Size, edit rng: random.Rng) -> Listed {
  is_real = rng.chance(0.8)
  forged_size = [largest - 1, largest, largest + 1, 1000 * largest][rng.below(4)]
  start = @size
  @size += if is_real { piece.size } else { max(forged_size, 1) }
  if is_real { @real.push((start, copy piece)) }
  Listed { entry: Entry { range: range(start, @size), checksum: layout.checksum(piece) }, is_real }
}

// Returns why the record at the end of a way down from the root can't be read, if it can't.
fn first_problem(way: [Listed], largest: Size) -> Reason? {
  for piece in way {
    if piece.entry.range.size() > largest { return :too_large }
    if not piece.is_real { return :unavailable }
  }

  none
}

test "whatever sizes are listed, a plan is bounded by the wants and the limits" (seed: u32) {
  var rng = random.new(seed), forgery = Forgery {}
  (record_count, fanout) = (1 + rng.below(20), 2 + rng.below(3))
  largest = rng.below(1 << each(5, 8, 40))
  records = List.filled_by(record_count, _ => rng.bytes(rng.below(20)))
  var levels: List<List<Listed>> = [records.map(record => forgery.add(record, largest, edit rng))]
  while levels[0].size > 1 {
    blocks = levels[0].chunks(fanout).map(listed => block_of(listed.map(piece => piece.entry)))
    levels.insert(0, blocks.map(block => forgery.add(block, largest, edit rng)))
  }

  limit = if rng.chance(0.2) { no_limit } else { 1 + largest / (1 + rng.below(8)) }
  prices = Prices { per_request: [0, 10, 1 << 50][rng.below(3)], per_byte: rng.below(2) }
  var reader = Reader.new(forgery.size + 40, prices, 1 << 20, limit, largest)
  footer = Footer { record_count, fanout, root: levels[0][0].entry }
  reader.supply(forgery.size, layout.encode_footer(footer))
  for (offset, bytes) in forgery.real { reader.supply(offset, bytes) }

  wanted = series(0, record_count).filter(_ => rng.chance(0.5))
  reader.want(wanted)
  loop {
    plan = reader.plan()
    if plan.is_empty() { break }
    expect plan.size <= wanted.size * largest.ceil_div(limit)
    for asked in plan { reader.give_up(asked) }
  }

  read = answers(edit reader)
  expect read.records.size + read.refusals.size == wanted.size
  for number in wanted {
    way = List.filled_by(levels.size, i => levels[i][number / fanout.pow(levels.size - 1 - i)])
    if first_problem(way, largest) is some(reason) {
      expect read.refusals.has((number, reason))
    } else {
      expect read.records.has((number, records[number]))
    }
  }
}
