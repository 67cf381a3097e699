# Notes

There are no open questions. README.md says what a piece, a round, a needed byte and the limit are.

## Rules that must always hold
1. Each want that I don't cancel gets exactly one answer, which is its record or the reason that it can't be read. No other number gets any. That holds however my replies are ordered, split, repeated, lost or damaged, and whatever I give up on.
2. A read ends, even if every reply is bad. If the plan is empty and nothing is on its way, every answer is ready.
3. A record that reaches me has exactly the bytes that were written under its number. Damaged bytes are reported, and never delivered, as far as a 32-bit checksum can tell.
4. Damaged bytes from an earlier round, or supplied in advance, never cost me a sound record. A late reply to an older request counts as supplied in the round that it comes in, even if it's bad.
5. Giving up costs me only the records that depend on that range's missing bytes.
6. No range is longer than my limit, and no other way of fetching the needed bytes that aren't on their way costs less within it. So a range may pass over a piece that's too large, like any other gap.
7. I never have to supply a byte that the reader still holds, or one that's just for wants that I've cancelled.
8. No object, however damaged or forged, crashes the reader or makes it ask for bytes outside the object. The number of ranges in a plan is bounded by how many numbers I want and the limits that I set.
9. Records that I keep reading stay in the cache, wherever they are in the object, if it has room for their parts and for all that's supplied or used between two reads of them, gaps included.
10. The cache's real memory is up to about twice its limit, however small my replies are and however their sizes change.
11. A warm cache, replies out of order, earlier cancels and untaken answers don't make planning or cancelling grow with the square of the read: twice the records take about twice the time. The exception is planning again and again for bytes that have to be cut to fit a limit, and aren't marked.

## Other rules that a user would notice

### Plans
- A gap that costs exactly as much as a request isn't fetched.
- Ranges that touch are joined even if requests are free.
- A plan that has to be cut to fit the limit is any of the cheapest, and a range may end in the middle of a record.

### Answers
- A number that's negative or past the last record is reported by `next` once the footer has been read and `plan` has started on that number.
- A piece that's too large is refused when `plan` starts its round, even if its bytes are held, and the cache forgets nothing for it.
- If a forged index gives two of a round's pieces the same bytes, the round's other pieces are refused too. Pieces that are empty or too large don't count for that.
- An object with one record has no index blocks, since the footer lists that record itself.

### Marking and giving up
- One release undoes every mark on its bytes, even that of another request.
- Marking, releasing and giving up never fail, and do nothing to bytes that the current round doesn't need. A round only starts in `plan`, so they do nothing to one that's still to come.
- A piece that's given up on gets no extra round, even if it has old bytes.
- Giving up on the footer fails every waiting number. Giving up on an index block doesn't fail numbers that are waiting for a later trip down the index, which ask for the block again.

### Cancelling
- A number that's wanted again after it was cancelled waits for the next trip down the index.
- The footer is being fetched for every number that's waiting for it, whenever that was wanted. A record or an index block isn't being fetched for numbers that are waiting for a later trip down the index, so those don't keep it needed.
- If cancelling ends a round whose requests are on their way, a later round that needs the same bytes asks for them again, unless they've come by then.
- The cache keeps even the bad bytes of a cancelled piece that was to be fetched again.

### Fetching again
- A level's extra round comes straight after its own. It asks for all the bytes of the pieces that failed, even any that have been supplied since.

### The cache
- A held byte is used when a round that needs it starts. A reply's gaps are as new as its records.
- Using a byte, or supplying it again, renews its whole part, so a record can take 64 KiB of room for each part that it's in.
- Of the parts that one round used, the one that was supplied first is forgotten first.
