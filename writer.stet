// Turns a stream of records into an object, which the caller stores as it's produced.

import ./byte_range { ByteRange }
import ./layout { Entry, Fanout, Footer }

// Until it finishes, a writer keeps the lowest level of the index, usually 5 to 8 bytes a record.
pub unique type Writer { output: Output, index: Level }

// The bytes that haven't been drained yet, and the size of the whole object so far.
type Output { bytes: List<u8> = [], position: Size = 0 }

// The index blocks that list one level's pieces.
type Level {
  fanout: Fanout,
  blocks: List<List<u8>> = [],
  piece_count: Size = 0,
  last: Entry? = none,
}
  claim @blocks.size == @piece_count.ceil_div(@fanout)

// Each index block lists `fanout` records or blocks. A larger fanout takes a reader fewer rounds,
// and a smaller one fewer bytes and less time for each read. With the default, a billion records
// have three levels of index.
pub fn Writer.new(fanout: Fanout = 1024) -> Writer {
  Writer { output: Output {}, index: Level { fanout } }
}

// Appends a record and returns its number. The first is number 0.
pub fn Writer.add(edit self, record: [u8]) -> ignorable Size {
  number = @index.piece_count
  @index.add(@output.add(record))
  number
}

// How many bytes `drain` would return.
pub fn Writer.buffered(self) -> Size { @output.bytes.size }

// Returns the object's next bytes, which the writer then forgets.
pub fn Writer.drain(edit self) -> List<u8> { @output.bytes.take() }

// Returns the rest of the object: any records that weren't drained, the index and the footer.
pub fn Writer.finish(take self) -> List<u8> {
  claim terminates

  var output = take @output, level = take @index
  record_count = level.piece_count
  while level.piece_count > 1 {
    decreases level.piece_count

    var above = Level { fanout: level.fanout }
    for i, block in level.blocks {
      invariant above.piece_count == i

      above.add(output.add(block))
    }

    level = above
  }

  // An object without records has an empty root, which no reader looks at.
  root = level.last else output.add([])
  _ = output.add(layout.encode_footer(Footer { record_count, fanout: level.fanout, root }))
  output.bytes
}

fn Output.add(edit self, piece: [u8]) -> Entry {
  end = Size.of(@position + piece.size) else object_is_full()
  range = ByteRange { start: @position, end }
  @bytes.extend(piece)
  @position = end
  Entry { range, checksum: layout.checksum(piece) }
}

fn object_is_full() -> never { panic("an object can have up to 2^56 bytes") }

fn Level.add(edit self, entry: Entry) {
  if @piece_count % @fanout == 0 {
    var block = List<u8>()
    layout.put_block_start(edit block, entry.range.start)
    @blocks.push(block)
  }

  layout.put_entry(edit @blocks[@blocks.size - 1], entry)
  @piece_count = Size.of(@piece_count + 1) else object_is_full()
  @last = entry
}
