# Reviews

## 2027-01-07, of b6ee9d5
I found four bugs of speed and one of memory. I found no wrong or lost record, and no panic.

### What I tried
I read all the code, and ran callers of my own through the public interface, built with `stet build`.
- 20,000 random reads, each with 400 steps of `want`, `cancel`, `plan`, `mark_sent`, `release`, `give_up`, `supply` and `next`. They had 0 to 39 records, some empty and some either side of 64 KiB, fanouts from 2 to the largest, free and huge prices, caches from 0 bytes up, and numbers that don't exist. Every answer was right, and came once.
- Damaged and late replies, an object that's replaced during use, and an object inside another.
- Large reads with one thing changed at a time: the order and size of cancels, a limit, marks, the order of replies, a warm cache, and answers left untaken.
- The cache's memory, as the size of the replies changes.

I forged no index, since it's proved that one can't crash the reader or lead it outside the object.

### Bugs, worst first
Unless it says otherwise, the object is that of the cancelling ticket's case 7: 2,000,000 records of 10 bytes, with the default fanout. A request costs 1,000 and a byte 1, there's no limit, the cache has its default size, and replies are right. A range excludes its end.

**1. One `cancel` of answers that are ready can take over a minute.**
- Input: Want 0..100000, and supply every plan until one is empty, but take no answer. Want 200000..300000, 400000..500000 and 1999999, and plan, which gives 30013756..30019340. Supply nothing more. Cancel 400000..500000, then 200000..300000, then 0..100000, with a plan after each call.
- Right: Each call takes under a second. README.md says that cancelling takes 2 to 5 µs a number, and the ticket allows it at any time. With the first two calls swapped, the third takes 0.05 s.
- Seen: The third call took 81 to 85 s. With 10,000, 20,000 and 40,000 numbers in each group it took 0.4, 2.8 and 10 s, so it grows with the square of the size. The answers were right.

**2. Case 7 misses its 10 seconds if the calls are small.**
- Input: Want the million even numbers. When the plan is 0..19999990, cancel all but 0 and 1999998 in a shuffled order, 100 or 10 in a call, and plan after each call.
- Right: Under 10 s. The case says "up to 10,000 in a call", and an abandoned query may well be small. README.md gives the cost of each plan, but the ticket makes no such exception.
- Seen: 13 s with calls of 100, and 105 s with calls of 10. Calls of 1,000 took 3.2 s. No plan had more than 7,341 ranges.

**3. While many answers are untaken, each cancelled query slows the next plan.**
- Input: Want 0..1000000, and supply every plan until one is empty, but take no answer. Then, for each q in 0..10000: want 1100000 + 7q, plan, cancel that number, and call `next` once.
- Right: Under a second. If each of those numbers is fetched instead of cancelled, the loop takes 0.08 s. README.md only warns of slow plans in a round of a million records, and these rounds have one.
- Seen: 46 s, and 158 s for 30,000 queries.

**4. With a warm cache, planning after each short reply is slow.**
- Input: The object has 1,000,000 records of 200 bytes. Read every tenth record, and take the answers. Then want them all, and supply the index as it's planned. From then on, plan, supply the first 1,400 bytes of the first range and take the answers, until the reader is done.
- Right: About 0.5 s, as it takes without the first read. No plan has more than one range, and README.md says that calling `plan` again after each short reply stays quick, however many records the round has.
- Seen: 37 to 45 s. Replies of 4 KiB took 13 s. Replies of 64 KiB took 1.8 s, against 0.3 s without the first read.

**5. A 64 MiB cache can take 98 MiB when the size of the replies changes.**
- Input: Make a reader for an object of 2^50 bytes, and want nothing. Supply 816,012 replies of 1 byte, then 163,712 of 1,025 bytes, then 3,187 of 64 KiB, in ascending order with one byte between each and the next.
- Right: About 64 MiB, by rule 11 in NOTES.md. README.md gives 78 MiB as the worst. With just one of those sizes, the same program's peak resident memory is 31, 76 and 66 MiB.
- Seen: A peak of 98 to 99 MiB. The first two sizes alone took 92 MiB.

### For the owner to decide
I saw each of these. They follow the rules as they're written, but could hurt a user.
1. **Should cancelling save the requests that a pool has queued?** README.md's pool loop marks and queues the whole plan. I wanted 901 scattered records, queued their ranges and cancelled all but the last. `plan` doesn't say which queued ranges are now of no use, so all 901 requests were made, which is the waste that the ticket describes. Emptying the queue, releasing its ranges and planning again leaves one request, but README.md doesn't say to do that.
2. **Should wants be counted?** One query wants 5 and 6, and another wants 6 and 7. Cancelling the first leaves the reader done after delivering 7 alone, and the second query is never told about 6. README.md warns of this, but a caller with one reader for all their queries has to keep the counts.
3. **Should cancelling be quick under a limit, without marks?** With a limit of 1 MiB, case 7 took 14 s in calls of 10,000, and 124 s in calls of 1,000. With the ranges marked, calls of 10,000 took 2.2 s. README.md gives the cost of each plan.
4. **Should a late bad reply to a cancelled request fail a new want?** Want 5, mark its range, cancel it, want it again and plan. If the old request's reply then comes damaged, 5 is reported as `damaged`, though the new request's reply is sound. Rule 6 in NOTES.md reads as if that couldn't happen, but a later line counts any bytes that are supplied during a round as that round's.
5. **Does it matter that an object can pass for its first record?** If record 0 is itself an object, and the outer one is cut short exactly after it, a reader that's given the shorter size delivers the inner object's records with no warning.

## 2027-01-07, a second review, of 15861f9
I found one crash, on a forged footer, and two bugs of speed. I found no wrong or lost record. The code hasn't changed since the first review, so its bugs are still open.

### What I tried
I read the package's code, and ran callers of my own through the public interface, built with `stet build`. I looked where the first review didn't.
- Forged footers, with and without a limit.
- A caller who never cancels, against 4c3fd3b, from before cancelling. In 20,000 random reads with limits, marks, giving up and bad replies, the plans and answers were the same. Four large reads took about as long, and at worst 12% longer.
- Large reads with one thing changed at a time: the fanout, the limit, the order of the replies, how many ranges are marked, failing requests, and numbers that are multiples of a large power of two.
- README.md's pool loop, with a byte that can never be fetched.
- The memory of a writer, of a reader during and after a large read, and of a cache with replies of 19 sizes.

### Bugs, worst first
Unless it says otherwise, a request costs 1,000 and a byte 1, there's no limit, the cache and the fanout have their default sizes, and replies are right. A range excludes its end.

**1. Under a limit, a forged footer of 40 bytes makes `plan` run out of memory.**
- Input: Make a reader for 2^50 bytes, as a hostile server could report, with the pool loop's limit of 1 MiB. Want 0, and plan. Supply a footer with a right checksum that lists 2 records, a fanout of 1,024 and the root 0..2^50 - 40. Plan again.
- Right: 0 is reported as `malformed_index`, or at least the program lives. Rule 5 in NOTES.md says that no object, however forged, crashes the reader, and a block that lists two records has only a few dozen bytes. README.md's proof excepts running out of memory, but here the reader has been given 40 bytes and one number.
- Seen: The program stopped inside `plan` after 2.3 s, with "The program ran out of memory". I had capped its data at 8 GiB, to spare the machine. A size of 2^56 did the same, and its plan would take 1 TiB. With 2^46, `plan` returned 67,108,864 ranges and took 2 GiB. Without a limit, it returned one range, for the whole object.

**2. Planning after each short reply is slow if the replies come out of order.**
- Input: The object has 2,000,000 records of 200 bytes, and a request costs 1,000,000. Want them all, and supply the index as it's planned. Cut the data's one range into parts of 1,400 bytes, and supply them in a shuffled order. After each, plan and take the answers.
- Right: A few seconds. SPEC.md accepts replies in any order, and README.md says that calling `plan` again after each short reply stays quick, however many records the round has. It takes 1.8 s with the parts in order, and 3.1 s if they're shuffled with no plans between them. The plans have 1.5 ranges on average, and at most 143.
- Seen: 97 s. With 250,000, 500,000 and 1,000,000 records it took 1.4, 5.3 and 24 s, so it grows with the square of the size. Unlike the first review's bugs 2 and 4, it needs no cancel and no warm cache.

**3. With a large fanout, each read of one cached record takes milliseconds.**
- Input: The object has 2,000,000 records of 10 bytes, and a fanout of 1,000,000. Supply all its 30,000,065 bytes, which fit in the cache. Then read 10,000 random numbers, each one after the last is delivered.
- Right: Under a second, since no request is made. With the default fanout it takes 0.1 s. `Writer.new` offers a larger fanout as the way to save rounds, and names no cost but bytes.
- Seen: 60 s. With the largest fanout, 2,000 reads took 45 s. With 65,536, they took 0.4 s.

**The first review's bug 5 gets worse if some bytes stay in use.** As there, want nothing, and supply ascending replies a byte apart. For each size of 100, 200, 300, 400, 500, 700, 1,000 and 1,500 bytes in turn, supply 2^26 / (size + 256) replies. Keep a list of every hundredth, and supply all of that list again after each quarter of a size's replies. The 64 MiB cache peaked at 116 MiB, against 92 MiB without the list. Even one size alone can pass README.md's 78 MiB: replies of 1,537 bytes at random offsets took 83 MiB.

### For the owner to decide
I saw each of these. They follow the rules as they're written, but could hurt a user.
1. **Should a lost byte in a gap fail the records beside it?** In the cancelling ticket's object, say that any request for byte 1100, which is in record 5, fails. Want 4 and 6 in README.md's pool loop. It tries 800..1400 three times, and both are `unavailable`. Wanting them again does the same, though each is delivered if it's wanted alone. README.md says that a reply may leave out a gap, but no call says where a range's gaps are.
2. **Should a reader give back its memory after a large read?** With a cache of 0 bytes, I read 4,000,000 records of 10 bytes and took every answer. The reader was done, and still held 320 MiB. After 100 more reads of one record it held 105 MiB, or 268 MiB if the large read's answers had been taken at its end. README.md only counts memory for numbers that are wanted, and one reader may serve a program for days.
3. **Should a caller be able to ask for just the first few ranges?** README.md says that marking only a few at a time works too, and only warns of replies that are cut short. But each `plan` returns all that's left. With 100,000 scattered records, 16 marked at a time and a plan after each whole reply, the read took 43 s. With the whole plan marked it took 0.5 s.
4. **Should `record_count` trust a count that the object has no room for?** For an object that's just a forged footer of 40 bytes, it returned 2^56. A caller who then wants every record would have to list that many numbers.
