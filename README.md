# byteranges
Writes numbered records with a layered index at the end, and plans the few byte ranges that a distant reader has to fetch to get the ones that it wants. It does no input or output itself, so it works with an object store, an HTTP server or a file.

Add it to a Stet program with `stet add DIR local/byteranges`, where DIR is this folder.

```stet
import local/byteranges { Prices, Reader, Writer }

fn main() {
  var writer = Writer.new()
  for word in ["zero", "one", "two", "three"] { writer.add(word) }
  object = writer.finish()

  // One request costs as much as 10,000 bytes do.
  var reader = Reader.new(object.size, Prices { per_request: 10_000, per_byte: 1 })
  reader.want([3, 1])
  while not reader.is_done() {
    for range in reader.plan() {
      reply = object[range.start..range.end]  // Your request goes here.
      reader.supply(range.start, reply)
    }

    while reader.next() is some(record) {
      Console.print("{record.number}: {record.bytes.utf8_lossy()}")
    }
  }
}
```

This prints `1: one` and `3: three`, after three requests: for the footer, for the index, and one for both records. demo/main.stet streams a larger object and shows each request. layout.stet describes the format.

## Writing
| Call | What it does |
|-|-|
| `Writer.new(fanout = 1024)` | Starts an object. Each index block lists `fanout` records or blocks. |
| `add(record)` | Appends any bytes as a record, and returns its number, counting from 0. |
| `buffered()`, `drain()` | Say how many bytes are ready to store, and hand them over. |
| `finish()` | Returns the rest of the object, with the index and the footer. |

Apart from what you haven't drained, a writer keeps only the index, usually 5 to 8 bytes a record.

## Reading
| Call | What it does |
|-|-|
| `Reader.new(object_size, prices, cache_bytes = 64 MiB)` | Starts a reader. A request for n bytes costs `per_request + n * per_byte`, in any unit that makes both whole numbers. |
| `want(numbers)` | Asks for records, at any time. Want them together, so that they share requests. |
| `plan()` | Returns this round's ranges. A range excludes its `end`, so HTTP's header is `bytes={start}-{end - 1}`. |
| `supply(offset, bytes)` | Takes a reply or any part of one, in any order. It fails only if the bytes are outside the object. |
| `next()` | Returns a record that's ready, or none. For one that can't be read, it fails with `Unreadable { number, reason }`. |
| `is_done()` | Says whether `next` has answered every wanted number. |
| `record_count(object_size, tail)` | A plain function, which counts the records from the object's last `footer_size` bytes or more. |

- **Rounds.** A new reader takes a round for the footer, one for each level of the index (three, for a billion records) and one for the data. A round's requests can all be sent at once. To save rounds, supply the object's last part before you're asked.
- **Lost replies.** Call `plan` again, and it asks for what's still missing.
- **Unreadable records.** The reason is `no_such_record`, `damaged`, `wrong_size`, `unknown_format` or `malformed_index`. The other records are still delivered, and wanting the number again retries it. The checksums have 32 bits, and guard against accidents but not attackers.
- **Memory.** The reader holds up to `cache_bytes` of what it was given, for later reads. It also holds unfinished pieces, records that `next` hasn't returned, and about 100 bytes for each wanted number. For a huge range, supply the reply in parts, and call `next` after each.

## What's proved
- Given the bytes that a round needs and those that it holds, the planner's ranges include every missing byte, and no other list of ranges that does so costs less. The ranges don't overlap, and each starts and ends on a missing byte. Working out what's needed and what's held is only tested.
- No bytes can make the decoders for an index block or the footer panic, and all that they point to is earlier in the object. That the rest of the reader survives a forged object is only tested.
- `supply` refuses exactly the replies that are outside the object, and then changes nothing.

## What's checked at run time
- Each record, index block and footer is compared with its checksum before it's used.
- `next` checks on every call that its record was wanted and hasn't been delivered since.

## What's only tested
- That every wanted record arrives, with the bytes that were written, and that the reader never needs a byte that it holds. The reader runs beside a model that tracks each byte, with replies that are lost, cut, repeated and reordered, and with caches of many sizes.
- That damage to any one byte of an object is reported, and that a retry then works.
- That the writer follows the format, and that the cache keeps to its limit.
- Size. test/large.stet has been run with 100 million records in a 5 GB object, and with records of 1 GB. On one core, writing the 100 million took 7 s, reading them all took 51 s, and finding 1,000 of them took 4 ms.
