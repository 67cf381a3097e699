# byteranges
Writes numbered records with a layered index at the end, and plans the few byte ranges that a distant reader has to fetch to get the ones that it wants. It does no input or output itself, so it works with an object store, an HTTP server or a file.

Add it to a Stet program with `stet add DIR local/byteranges`, where DIR is this folder.

```stet
import local/byteranges { Prices, Reader, Writer }

fn main() {
  var writer = Writer.new()
  for word in ["zero", "one", "two", "three"] { writer.add(word) }
  object = writer.finish()

  // One request costs as much as 10,000 bytes do.
  var reader = Reader.new(object.size, Prices { per_request: 10_000, per_byte: 1 })
  reader.want([3, 1])
  while not reader.is_done() {
    for range in reader.plan() {
      reply = object[range.start..range.end]  // Your request goes here.
      reader.supply(range.start, reply)
    }

    while reader.next() is some(record) {
      Console.print("{record.number}: {record.bytes.utf8_lossy()}")
    }
  }
}
```

This prints `1: one` and `3: three`, after three requests: for the footer, for the index, and one for both records. demo/main.stet streams a larger object and shows each request. layout.stet describes the format.

## Writing
| Call | What it does |
|-|-|
| `Writer.new(fanout = 1024)` | Starts an object. Each index block lists `fanout` records or blocks. A larger one saves rounds, but each read of a record takes time in step with it, even from the cache: 10 µs at the default, 0.35 ms at 65,536 and 6 ms at a million. |
| `add(record)` | Appends any bytes as a record, and returns its number, counting from 0. |
| `buffered()`, `drain()` | Say how many bytes are ready to store, and hand them over. |
| `finish()` | Returns the rest of the object, with the index and the footer. |

Apart from what you haven't drained, a writer keeps only the index, usually 5 to 8 bytes a record.

## Reading
| Call | What it does |
|-|-|
| `Reader.new(object_size, prices, cache_bytes = 64 MiB, longest_request, largest_piece = 4 GiB)` | Starts a reader. A request for n bytes costs `per_request + n * per_byte`, in any unit that makes both whole numbers. No planned range is longer than `longest_request`, which is 1 or more. By default there's no limit. |
| `want(numbers)` | Asks for records, at any time. Want them together, so that they share requests. |
| `cancel(numbers)` | Takes back wants, at any time and in any order. They get no answers, even if those were ready. It ignores a number that isn't waiting for its answer, and never fails. |
| `plan()` | Returns the cheapest ranges for this round's bytes that aren't on their way. A range excludes its `end`, so HTTP's header is `bytes={start}-{end - 1}`. |
| `supply(offset, bytes)` | Takes a reply or any part of one, in any order. It fails only if the bytes are outside the object. |
| `mark_sent(range)` | Says that the range's needed bytes are on their way, until they come, they're released or the round ends. |
| `release(range)` | Says that a request has ended, in any way. What's still needed of it is planned again, however often it was marked. |
| `give_up(range)` | Fails each record, index block or footer of this round that still lacks a byte in the range. The numbers that depend on those are reported as `unavailable`. |
| `next()` | Returns a record that's ready, or none. For one that can't be read, it fails with `Unreadable { number, reason }`. |
| `is_done()` | Says whether `next` has answered every wanted number that wasn't cancelled. |
| `record_count(object_size, tail)` | A plain function, which counts the records from the object's last `footer_size` bytes or more. That's only the footer's word, and a forged one can say 2^56, so check it before you list that many numbers. |

- **Rounds.** A new reader takes a round for the footer, one for each level of the index (three, for a billion records) and one for the data. A round's requests can all be sent at once. To save rounds, supply the object's last part before you're asked.
- **Lost replies.** Call `plan` again, and it asks for what's still missing. If you marked the range, release it first. One that can never be fetched holds up every later want, until you give up on it or cancel its numbers.
- **Held bytes.** A range passes over bytes that are held, on their way or no longer wanted when that's cheaper than another request. The reply may leave them out.
- **Wanting a record again.** Before its delivery that changes nothing, and afterwards it's delivered again.
- **Cancelling.** A record, index block or footer is no longer needed once all the numbers that it's being fetched for are cancelled. If that leaves a round with nothing to wait for, it's over, even if its requests are on their way, so call `plan` again before you wait. The cache forgets nothing, and holds a late reply like any other. Wants aren't counted, so don't cancel a number that another of your queries still wants. Wanting it again afterwards is a new want.
- **Cancelling in a large read.** Wanting a million scattered records and cancelling all but two, with a plan after each call, takes 2 s in calls of 10,000, 3 to 4 s in calls of 1,000 down to 10, and 7 s in calls of one. It's much the same under a limit if the plan is marked. If it isn't, each `plan` takes about 0.1 s, which makes 13 s in calls of 10,000 and 2 minutes in calls of 1,000.
- **Unreadable records.** The reason is `no_such_record`, `damaged`, `wrong_size`, `unknown_format`, `malformed_index`, `unavailable` or `too_large`. The other records are still delivered, and wanting the number again retries it. If the object was replaced, make a new reader, since a reader keeps the first sound footer that it reads, even another version's.
- **The largest piece.** A record or index block that's listed as longer than `largest_piece` isn't fetched, with or without a limit, and the numbers that depend on it are `too_large`. The footer is exempt, and a range may still pass over such a piece, like any gap that's cheaper than a request. The default is 4 GiB, so **lower it for a server that you don't trust.** For each number that you want, a forged index can make you fetch and hold that many bytes, in `largest_piece / longest_request` ranges.
- **Old bad bytes.** If a record, index block or footer fails its check with bytes that were held from before its round, nothing is reported yet. `plan` asks for all of it again, once, in one extra round for that level. So `damaged`, `wrong_size` and `unknown_format` are always about bytes that you supplied during that read. A late reply to an older request counts as supplied in the current round, even if it's bad.
- **Checksums.** They have 32 bits, so about one damaged record in 4 billion gets through. They guard against accidents but not attackers.
- **The cache.** The reader holds up to `cache_bytes` of what it was given, for later reads. When that's full, it forgets first what has gone longest without being supplied or used, in parts of up to 64 KiB. So records that you keep reading stay, if there's room for their parts and for all that's supplied or used between two reads of them, gaps included. A scan or a range that's longer than the cache pushes out everything else, even the index.
- **The cache's memory** can be up to about twice its limit. It counts each part as 256 bytes more than its size, for its bookkeeping, and adds 0.3% to the limit so that long replies lose no room by that. A 64 MiB cache took 66 MiB with long replies, 31 to 80 MiB with short ones of a single size, 68 MiB with a steady mix of sizes, and 116 MiB when the sizes kept changing.
- **Other memory.** The reader also holds unfinished pieces, records that `next` hasn't returned, and about 100 bytes for each wanted number. It can keep the memory of its largest read, which was 250 to 450 MiB after 4 million records, so make a new reader to get that back. For a huge range, supply the reply in parts, and call `next` after each.

## Fetching over a pool
Give the reader a limit, so that there's something to share out and a retry is cheap. Then run a loop like this one, where `pool` stands for your connections and their queue.

```stet
var reader = Reader.new(object_size, prices, longest_request: 1 << 20)
var failures = Map<ByteRange, Int>()
reader.want(numbers)
loop {
  for range in reader.plan() {
    reader.mark_sent(range)
    pool.queue(range)
  }

  loop {
    answer = reader.next() catch problem {
      Log.line("{problem}")
      continue
    }

    use(answer else break)
  }

  if reader.is_done() { break }

  (range, reply) = pool.wait_for_one()  // A request that fails has an empty reply.
  reader.supply(range.start, reply)
  if reply.is_empty() {
    edit count = failures.get_or_insert(range, 0)
    count += 1
    if count >= 3 { reader.give_up(range) }
  }

  reader.release(range)  // Whatever is still needed of it is in the next plan.
}
```

demo/pool/main.stet is a whole program that does this, with a task for each of 16 connections.

- **An empty plan** can mean "wait for replies". Take the answers and ask `is_done` before you wait.
- **Mark the whole plan,** including the requests that wait for a connection, and the next plan is short and quick. Marking only a few at a time works too. But then a reply that's cut short can make the reader work out the rest of the plan again, which takes up to 0.1 s for a million records.
- **Give up late.** A record fails if it lacks any byte in the range, even one that's on its way in another request. The cache keeps what did come, and a late reply too, so wanting the number again only fetches the rest.
- **After giving up on a range,** want its records one at a time. The byte that can't be fetched may be in a gap between them, which a plan for them all would pass over again.
- **After a cancel,** drop the requests that are still queued, release their ranges and plan again. Otherwise they're all sent, even those that are now of no use.

## What's proved
These hold for any object, even a forged one, and for any order of calls and replies. Most of the claims are on `Reader` in reader.stet, and proved.stet has those about a whole read. Below, a *piece* is a record, an index block or the footer. A byte is *needed* if it's in a piece that the current round is waiting for, and hasn't come.

### Answers and plans
The proofs say which numbers are answered, but not what the answers are. That a sound record is delivered, that a failure has the right reason, and that each piece is fetched from the right place are only tested. Nothing is proved about speed.
- **Each want that you don't cancel gets exactly one answer,** which is a record or a failure. No other number gets any.
- **A read ends,** even if every reply is bad, once you release any marks and keep supplying each plan and taking the answers. If `plan` returns nothing and nothing is on its way, every answer is ready.
- **`plan` is the cheapest for its round.** Its ranges are within your limit, and include every needed byte that isn't on its way. No other ranges that do both cost less at your prices. They don't overlap, and each starts and ends on such a byte. Without a limit, they have exactly those bytes and the gaps between them that cost less than a request, so an earlier plan makes no difference to them.
- **Only what you mark is on its way.** A needed byte that you mark is on its way until you release it or it's no longer needed. A new round has no marks. Marking and releasing don't change what's needed, held or answered.
- **Giving up costs only what depends on the range's missing bytes.** The pieces that lack one of those are no longer needed, and just the numbers that depend on them are answered, at once. Every other needed byte is still needed, and the cache is unchanged.
- **A cancelled want gets no answer.** Just the numbers that you cancel stop waiting, and just their ready answers are dropped. If you want one again, it gets one answer. That this is a new answer, and not the dropped one, is only tested.
- **You never have to supply a byte just for cancelled wants.** After a cancel, a byte is needed exactly if it was needed for some other number, and the cache is unchanged. In every round, a byte is only needed for a number that's still waiting for its answer.
- **A byte that's held isn't needed.** A round never needs a byte that's in the cache, or one that has been supplied since the round began.

### The cache
These are proved of the cache by itself. How the reader uses it is only tested: that it passes on your limit, every reply and every use, and that it drops nothing else unless a piece fails. When one fails its check, the cache forgets it and up to 64 KiB of the same reply on each side, however much room there is.
- **The cache stays within its limit, and only makes room when it's full.** Both go by its own count of its memory, which "Memory" above describes. Its real memory can be more, and is only measured by hand.
- **To make room, it forgets the oldest first.** Of one reply's bytes that are equally old, the lowest offsets go first. Supplying or using a held byte makes it new again. That may renew its neighbors too, but none that's 64 KiB away or more.

### Safety
- **The reader stays inside the object.** No planned range goes outside it. `supply` refuses exactly the replies that do, and then changes nothing.
- **No object can make a plan grow without bound.** No byte is needed for a piece that's longer than `largest_piece`, unless it lies in the object's last 40 bytes, as the footer does. A plan has no more ranges than the numbers that you're waiting for, times `largest_piece` or the footer's 40 bytes, whichever is more. The tighter bound under "The largest piece", and that nothing shorter is refused, are only tested.
- **Reading can't panic or loop forever,** unless memory runs out or 2^48 separate parts are held. A writer's only panic is its check that the object doesn't pass 2^56 bytes. `stet add` doesn't read claims, so it reports that panic, twice, two guards that are proved not to fail, and six loops that are proved to end.
- **Two steps keep bytes as they were.** The reader stores each byte under the offset that it came with, and puts pieces together from those. An index block or a footer decodes to what was encoded, at any offset. The whole way from `Writer.add` to `next` is only tested.

## What's checked at run time
- Each record, index block and footer is compared with its checksum before it's used.

## What's only tested
- That a sound record is delivered, with the bytes that were written under its number. The reader runs beside a model that tracks each byte, with replies that are lost, cut, repeated, reordered and damaged, ranges that are marked, released and given up on, and numbers that are cancelled and wanted again. Every plan and answer is compared with the model's, with caches, limits and largest pieces of many sizes and with small and huge prices. Other tests have long records and replies, and offsets of up to 2^56.
- That damage is reported, and that retries then get the record. The tests damage each byte of a small object in turn, and chosen bytes all along a long record and a long index block. They also mix bad replies with good ones at random.
- That old bad bytes never cost a sound record, that their pieces are fetched again together, and that a read with no bad bytes takes no extra request.
- That records which keep being read stay in the cache, wherever they are in the object.
- That the plan without a limit is the plan if it fits, and that two ranges only touch if together they'd pass the limit.
- That the writer follows the format.
- That the cache's limit is 64 MiB by default, and the largest piece 4 GiB.
- That calling `plan` again after each short reply stays quick, however many records the round has, whatever is cached or cancelled, and in any order of replies. A plan takes time in step with its own ranges, and with the marked ones that they pass over. If it has to be cut to fit a limit, that's only for a caller who marks the whole plan, or whose replies are whole.
- That cancelling stays quick, whatever was cancelled before and however many answers are untaken. On each run, test/large.stet wants a million records, and cancels all but two in a shuffled order, with a plan after each 10,000. That takes about 2 s.
- Speed at full size. On each run, test/speed.stet plans after each reply of 1,400 bytes, for a million records with a warm cache (1 s) and for 2 million with shuffled replies (2.5 s). It also cancels 100,000 ready answers, and 10,000 queries behind a million untaken answers (under 0.1 s each).
- Size. On each run, test/large.stet reads from an object of more than 4 GiB. It has also been run with 100 million records in a 5 GB object, and with records of 1 GB. On one core, writing the 100 million took 8 s, reading them all took 38 s, and finding 1,000 of them took 6 ms.
