# Notes

## Open questions
- May a range pass over a piece that's too large? The ticket says that one is "never requested", and rule 3 says that the plan is the cheapest. I kept rule 3: such a piece is never needed, but it's a gap like any other, which a range passes over if that's cheaper than another request. So where bytes are free and there's no limit, one range can be as long as the object.

## Rules that must always hold
1. Every record that I want and don't cancel reaches me once, and no other record does, however my replies are ordered, split, repeated or lost and fetched again. If it can't be read, I'm told so once instead.
2. A record that reaches me has exactly the bytes that were written under its number. Damaged bytes are reported, and never delivered, as far as a 32-bit checksum can tell.
3. No range is longer than my limit, and no other way of fetching the needed bytes that aren't on their way costs less within it.
4. I never have to supply a byte that the reader still holds.
5. No object, however damaged or forged, crashes the reader or makes it ask for bytes outside the object. The number of ranges in a plan is bounded by how many numbers I want and the limits that I set.
6. Damaged bytes from an earlier round, or supplied in advance, never cost me a sound record. A late reply to an older request counts as supplied in the round that it comes in, even if it's bad.
7. A read ends, with one answer for each want that isn't cancelled, even if every reply is bad.
8. Records that I keep reading stay in a cache that has room for them, wherever they are in the object.
9. If the plan is empty and nothing is on its way, every answer is ready.
10. Giving up costs me only the records that depend on that range's missing bytes. Each want that isn't cancelled still gets exactly one answer.
11. The cache's real memory is up to about twice its limit, however small my replies are and however their sizes change.
12. A want that I've cancelled gets no answer.
13. I never have to supply a byte just for wants that I've cancelled.
14. A warm cache, replies out of order, earlier cancels and untaken answers don't make planning or cancelling grow with the square of the read: twice the records take about twice the time. The exception is planning again and again for bytes that have to be cut to fit a limit, and aren't marked.

## Other rules that a user would notice
- A planned range may pass over bytes that are held, on their way or no longer wanted when that's cheaper, and the reply may leave them out. It never starts or ends on one.
- A record that's wanted again after its delivery is delivered again. Wanting it any number of times before then gets one delivery.
- Checksums have 32 bits, which is enough.
- A reader keeps the first sound footer that it reads, even another version's. A replaced object needs a new reader.
- A gap that costs exactly as much as a request isn't fetched.
- Ranges that touch are joined, even if requests are free, unless together they'd pass the limit.
- If the plan without a limit fits the limit, it's the plan. Otherwise it's any of the cheapest, and a range may end in the middle of a record.
- Numbers that are wanted while earlier ones are being fetched wait until those have all come, and then go down the index together. So a round never mixes data with index, and new wants can't hold up old ones.
- Records are delivered as their bytes come, and not in the order of their numbers or of `want`.
- Marks are on bytes and aren't counted, so one release undoes them all, even that of another request for the same bytes.
- Marks end with their round, which still waits for all the bytes that it needs.
- Marking, releasing and giving up never fail, and do nothing to bytes that the current round doesn't need. A round only starts in `plan`, so they do nothing to one that's still to come.
- Giving up fails each piece of the current round that lacks a byte in the range, even if that byte is on its way in another request. It takes no extra round, and the rest of the piece is no longer needed.
- Giving up on the footer fails every waiting number. Giving up on an index block doesn't fail numbers that are waiting for a later trip down the index, which ask for the block again.
- Giving up forgets nothing from the cache, and a late reply is held like any other.
- Wants aren't counted, so one cancel undoes them all, even that of another query for the same number.
- A number that's wanted again after it was cancelled is a new want. It waits for the next trip down the index, and never gets the answer that was dropped.
- The footer is being fetched for every number that's waiting for it, whenever that was wanted. A record or an index block isn't being fetched for numbers that are waiting for a later trip down the index, so those don't keep it needed.
- If cancelling leaves a round with nothing to wait for, it's over, even if its requests are on their way. A later round that needs the same bytes asks for them again, unless they've come by then.
- Cancelling forgets nothing from the cache, not even the bad bytes of a piece that was to be fetched again.
- A record, index block or footer that fails as `damaged`, `unknown_format` or `wrong_size` is reported only if all its bytes were supplied during the round that needed it. Otherwise it's fetched again whole, once, and reported if it fails again.
- The pieces of a level that are fetched again share one extra round, straight after that level's own. It asks for all their bytes, even any that have been supplied since they failed. A read with no bad bytes has no extra round.
- A full cache forgets first what has gone longest without being supplied or used. A held byte is used when a round that needs it starts. A scan that's longer than the cache can push the index out.
- Use is tracked in parts of up to 64 KiB from one reply. Using a byte, or supplying it again, renews its whole part, so a record can take that much room for each part that it's in.
- A reply's gaps are as new as its records. So in rule 8, "room" is for the records' parts and all that's supplied or used between two reads of them, gaps included.
- Of the parts that one round used, the one that was supplied first goes first. Of one reply's bytes that are equally old, the lowest offsets go first.
- When a piece can't be used, the cache forgets it, and up to 64 KiB on each side that came in the same reply.
- A piece that's too large is refused when `plan` starts its round, even if its bytes are held, and the cache forgets nothing for it.
- If a forged index gives two of a round's pieces the same bytes, the round's other pieces are refused too. Pieces that are too large don't count for that.
- A number that's negative or too large is reported by `next` once the footer has been read and `plan` has started on that number.
- An object with one record has no index blocks, since the footer lists that record itself.
- An object can have up to 2^56 bytes, and a writer panics if it's given more.
