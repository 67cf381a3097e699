# byteranges
This package lets you read a few records from a huge, distant object without fetching all of it. Its writer stores numbered records, with an index at the end. Its reader tells you which byte ranges to fetch for the records that you want, and joins nearby ranges when the gap costs less than another request. You do the fetching, so it works with an object store, an HTTP server or a file.

## A first program
Add the package with `stet add DIR local/byteranges`, where DIR is this folder. This program writes four records and reads two of them back.

```stet
import local/byteranges { Prices, Reader, Writer }

fn main() {
  var writer = Writer.new()
  for word in ["zero", "one", "two", "three"] { writer.add(word) }
  object = writer.finish()

  // One request costs as much as 10,000 bytes do.
  var reader = Reader.new(object.size, Prices { per_request: 10_000, per_byte: 1 })
  reader.want([3, 1])
  while not reader.is_done() {
    for range in reader.plan() {
      reply = object[range.start..range.end]  // Your request goes here.
      reader.supply(range.start, reply)
    }

    while reader.next() is some(record) {
      Console.print("{record.number}: {record.bytes.utf8_lossy()}")
    }
  }
}
```

It prints `1: one` and `3: three`, after three requests. demo/main.stet does the same with a larger object, and shows each request.

## Writing an object
`writer.add(record)` appends any bytes as a record, and returns its number, counting from 0. To store a large object as you go, call `drain()`, which hands over the bytes so far. `buffered()` says how many those are. At the end, `finish()` returns the rest.

An object has the records, then the index blocks that list them, and then a footer of 40 bytes. Each record, index block or footer is called a *piece*. An index block lists 1,024 records or lower blocks, unless you give `Writer.new` another `fanout`. layout.stet describes the format.

## Reading records
Give `Reader.new` the object's size and your prices. A request for n bytes costs `per_request + n * per_byte`, in any unit that makes both whole numbers.

1. Call `want(numbers)`. Want records together, so that they share requests.
2. Call `plan()`, and fetch the ranges that it returns, all at once if you like. A range excludes its `end`, so HTTP's header is `bytes={start}-{end - 1}`.
3. Pass each reply to `supply(offset, bytes)`, in any order and in any parts. If one is lost, the next plan asks for it again.
4. Call `next()` until it returns none. Records come as their bytes do, and not in the order of their numbers.
5. Go back to step 2 until `is_done()`.

The reader works in *rounds*: one for the footer, one for each level of the index, and one for the records. A byte is *needed* if it's in a piece that the current round is waiting for, and hasn't come. A range may pass over other bytes, which the reply can leave out. The reader caches what you supply, so later reads reuse the index, and supplying the object's end in advance saves rounds.

You can want more numbers at any time. They wait until the earlier ones have come, and then take the next trip down the index together. Wanting a record again before its delivery changes nothing, and afterwards it's delivered again.

`Reader.new` also takes three options.

| Option | Default | What it limits |
|-|-|-|
| `cache_bytes` | 64 MiB | The cache, whose real memory can be up to about twice this. |
| `longest_request` | No limit | The length of a planned range. This page calls it *the limit*. |
| `largest_piece` | 4 GiB | The length of a record or an index block. A longer one is refused as `too_large`. |

To count an object's records, pass its size and its last `footer_size` bytes to `record_count`.

### When a record can't be read
`next` fails with `Unreadable { number, reason }`, where the reason is `no_such_record`, `damaged`, `wrong_size`, `unknown_format`, `malformed_index`, `unavailable` or `too_large`. The other records are still delivered, and wanting the number again retries it.

Each piece is compared with its checksum before it's used. If it fails with bytes from before its round, the reader first asks for it again, once. A late reply to an older request counts as part of the round that it comes in, even if it's bad.

### Warnings
- **Lower `largest_piece` for a server that you don't trust.** For each number that you want, a forged index can make you fetch and hold that many bytes, in `largest_piece / longest_request` ranges. Set a limit too, since a range may pass over a refused piece like any other gap.
- **Check `record_count` before you list that many numbers.** A forged footer can say 2^56.
- **Checksums guard against accidents, and not attackers.** They have 32 bits, so about one damaged record in 4 billion gets through.
- **Make a new reader if the object is replaced.** A reader keeps the first sound footer that it reads, even another version's.
- **A range that can never be fetched holds up every later want,** until you give up on it or cancel its numbers.

## What's proved and what's only tested
These are proved for any object, even a forged one, and for any order of calls and replies. The main claims are in reader.stet and proved.stet. Marking, giving up and cancelling are described further down.

- **Each want that you don't cancel gets exactly one answer,** which is a record or a failure. No other number gets any.
- **A read ends,** even if every reply is bad, if you release any marks and keep supplying each plan and taking the answers. If the plan is empty and nothing is marked, every answer is ready.
- **Each plan is the cheapest** that fits your limit and includes every needed byte that isn't marked. Its ranges don't overlap, and each starts and ends on such a byte. Without a limit, those bytes and your prices alone decide it.
- **A byte isn't needed if it's in the cache,** or has been supplied since its round began. It's only needed for a number that's still waiting for its answer.
- **Marking and releasing only change what's planned.** Giving up fails just the numbers that depend on the range's missing bytes, and cancelling drops just the numbers that you name. Neither changes the cache.
- **No object can make a plan grow without bound,** or go outside the object. A plan has no more ranges than the numbers that you're waiting for, times `largest_piece` or 40, whichever is more. `supply` fails only for bytes outside the object, and then changes nothing.
- **Reading can't panic or loop forever,** unless memory runs out or 2^48 separate parts are held. A writer only panics if the object passes 2^56 bytes. `stet add` doesn't read claims, so it also lists some guards and loops that are proved safe.
- **The cache stays within the size that it's given,** by its own count of its memory. It only makes room when it's full, and then forgets the oldest bytes first. That's proved of the cache by itself, and how the reader uses it is only tested.

The proofs say which numbers are answered, but not what the answers are, and they say nothing of speed. These are only tested:

- A sound record is delivered with the bytes that were written under its number, and a failure has the right reason. The reader runs beside a model that tracks each byte, with replies that are lost, cut, repeated, reordered and damaged. Two steps on the way are proved: a piece is put together from the bytes that were supplied, and an index block or a footer decodes to what was encoded.
- Damage is reported, a retry then gets the record, and old bad bytes never cost a sound one.
- A number that's cancelled and wanted again gets a new answer, and not the dropped one.
- The plan without a limit is the plan if it fits, and two ranges only touch if together they'd pass the limit.
- A plan keeps to the tighter bound under "Warnings", and no piece within `largest_piece` is refused as too large.
- Records that you keep reading stay in the cache.
- The writer follows the format, and the defaults are as this page says.
- Planning and cancelling stay quick in a large read, and an object of more than 4 GiB reads back.

Memory is only measured by hand. `stet prove` checks the proofs, `stet test --scripts` runs the tests, and AGENTS.md says where each kind of test is.

## Fetching over a pool
Three more calls let you plan again while requests are still on their way.

- `mark_sent(range)` says that the range's needed bytes are on their way. Plans don't ask for them again until they're released or their round ends.
- `release(range)` says that a request has ended, in any way. What's still needed of it is planned again.
- `give_up(range)` fails each piece of this round that still lacks a byte in the range. The rest of such a piece is no longer needed, and the numbers that depend on it are `unavailable`.

Give the reader a limit, so that there's something to share out and a retry is cheap. In this sketch, `pool` stands for your connections and their queue. demo/pool/main.stet is a whole program that does the same.

```stet
var reader = Reader.new(object_size, prices, longest_request: 1 << 20)
var failures = Map<ByteRange, Int>()
reader.want(numbers)
loop {
  for range in reader.plan() {
    reader.mark_sent(range)
    pool.queue(range)
  }

  loop {
    answer = reader.next() catch problem {
      Log.line("{problem}")
      continue
    }

    use(answer else break)
  }

  if reader.is_done() { break }

  (range, reply) = pool.wait_for_one()  // A request that fails has an empty reply.
  reader.supply(range.start, reply)
  if reply.is_empty() {
    edit count = failures.get_or_insert(range, 0)
    count += 1
    if count >= 3 { reader.give_up(range) }
  }

  reader.release(range)  // Whatever is still needed of it is in the next plan.
}
```

- **An empty plan can mean that you should wait for replies.** Take the answers and ask `is_done` before you wait.
- **Mark the whole plan,** including the requests that wait for a connection. That keeps the next plan short and quick.
- **Give up late.** A record fails if it lacks any byte in the range, even one that's on its way in another request. The cache keeps what did come, and a late reply too, so a retry only fetches the rest.
- **After giving up on a range, want its records one at a time.** The byte that can't be fetched may be in a gap between them.

## Cancelling
`cancel(numbers)` takes back wants, at any time. They get no answers, even if those were ready, and nothing more is fetched just for them. It ignores a number that isn't waiting for its answer. A late reply is cached like any other.

- **Wants aren't counted,** so don't cancel a number that another of your queries still wants.
- **Call `plan` again before you wait.** A round that has nothing left to wait for is over, even if its requests are on their way.
- **In a pool, drop the requests that are still queued,** and release their ranges before you plan. Otherwise they're all sent, even those that are now of no use.

## Costs
**Time.** A plan takes time in step with its own ranges, and with the marked ones that they pass over, so you can plan after every short reply or cancel. The exception is a plan that has to be cut to fit a limit and isn't marked. That can take 0.1 s each time for a million records.

A larger fanout saves rounds, but slows each read of a record, even from the cache. That takes 10 µs at the default, which gives a billion records three levels, and 6 ms at a million. These jobs were timed on one core.

| Job | About |
|-|-|
| Writing 100 million records of 50 bytes | 8 s |
| Reading them all | 38 s |
| Finding 1,000 of them | 6 ms |
| Reading 2 million records, with a plan after each shuffled reply of 1,400 bytes | 2.5 s |
| Cancelling a million records, with a plan after each call | 2 s in calls of 10,000, and 7 s in calls of one |

**The cache.** When it's full, the cache forgets what has gone longest without being supplied or used, in parts of up to 64 KiB from one reply, and a reply's lowest offsets first. So a scan that's longer than the cache pushes out everything else, even the index. When a piece fails its check, the cache also forgets it, and up to 64 KiB of the same reply on each side.

**Memory.** The cache counts each part as 256 bytes more than its size, and adds 0.3% to `cache_bytes` to make up for that in long replies. A 64 MiB cache took 66 MiB with long replies, and 116 MiB when their sizes kept changing. The reader also holds unfinished pieces, records that `next` hasn't returned, and about 100 bytes for each wanted number. So supply a huge reply in parts, and call `next` after each. A reader can keep the memory of its largest read, which was up to 450 MiB after 4 million records, so make a new one to get that back. A writer keeps what you haven't drained, and usually 5 to 8 bytes for each record.
