# Notes

## Open questions about the spec
- **May a planned range pass over bytes that the reader holds?** The spec says that those are never *needed* again, and also that a round has the lowest cost. When a few held bytes lie between two missing runs, one request is cheaper than two, so the range passes over them, as it would over any gap. It never starts or ends on a held byte, and the caller may leave held bytes out of the reply.
- **Is a record that's wanted again after its delivery delivered again?** Here it is, since a reader can serve a program for a long time. "Once" means that wanting a record any number of times before it's delivered gets one delivery.
- **Are 32-bit checksums enough for "exactly as written"?** About one damaged record in 4 billion is delivered as if it were sound, which breaks rule 2. For example, `pay 116646` passes for `pay 110784`. If all of 100 million records came back wrong, there's a 2% chance that one would get through. 64 bits would take 4 more bytes a record, and a new version of the format.
- **Should bad bytes in the cache be reported, or quietly fetched again?** Held bytes are checked only when a record needs them, and a later reply doesn't replace them. So a bad gap or a bad reply that was supplied in advance fails a later read of a sound record, and can fail its retries too, once for each piece on the way to it. Fetching again would hide that, but would ask twice for each record that really is damaged.
- **Should a reader ever change its footer?** It keeps the first sound one, so that two versions of an object are never mixed. If that came from another version of the same size, records are reported as `damaged` however often they're retried, and only a new reader helps.
- **Should a caller be able to give up on a range?** A round waits for all its bytes, so one range that can never be fetched holds up every later want. Today the way out is a new reader.

## Rules that must always hold
1. Every record that I want reaches me once, and no other record does, however my replies are ordered, split, repeated or lost and fetched again. If it can't be read, I'm told so once instead.
2. A record that reaches me has exactly the bytes that were written under its number. Damaged bytes are reported, and never delivered, as far as a 32-bit checksum can tell.
3. No other way of fetching a round's missing bytes would cost me less at my prices.
4. I never have to supply a byte that the reader still holds.
5. No object, however damaged or forged, crashes the reader or makes it ask for bytes outside the object.

## Other rules that a user would notice
- A gap that costs exactly as much as a request isn't fetched.
- Ranges that touch are always joined, even if requests are free.
- Numbers that are wanted while earlier ones are being fetched wait until those have all come, and then go down the index together. So a round never mixes data with index, and new wants can't hold up old ones.
- Records are delivered as their bytes come, and not in the order of their numbers or of `want`.
- `plan` doesn't know which requests are on their way, so calling it early lists them again.
- A full cache forgets the lowest offsets first: data, then the index from its lowest level up.
- When a piece can't be used, the cache forgets it, and up to 64 KiB on each side that came in the same reply.
- If a forged index gives two of a round's pieces the same bytes, the round's other pieces are refused too.
- A number that's negative or too large is reported by `next` once the footer has been read and `plan` has started on that number.
- An object with one record has no index blocks, since the footer lists that record itself.
- An object can have up to 2^56 bytes, and a writer panics if it's given more.
