# Notes

## Open questions about the spec
- **May a planned range pass over bytes that the reader holds?** The spec says that those are never *needed* again, and also that a round has the lowest cost. When a few held bytes lie between two missing runs, one request is cheaper than two, so the range passes over them, as it would over any gap. It never starts or ends on a held byte, and the caller may leave held bytes out of the reply.
- **Is a record that's wanted again after its delivery delivered again?** Here it is, since a reader can serve a program for a long time. "Once" means that wanting a record any number of times before it's delivered gets one delivery.

## Rules that must always hold
1. Every record that I want reaches me once, and no other record does, however my replies are ordered, split, repeated or lost and fetched again. If it can't be read, I'm told so once instead.
2. A record that reaches me has exactly the bytes that were written under its number. Damaged bytes are reported, and never delivered.
3. No other way of fetching a round's missing bytes would cost me less at my prices.
4. I never have to supply a byte that the reader still holds.
5. No object, however damaged or forged, crashes the reader or makes it ask for bytes outside the object.

## Other rules that a user would notice
- A gap that costs exactly as much as a request isn't fetched.
- Ranges that touch are always joined, even if requests are free.
- Numbers that are wanted while earlier ones are being fetched wait until those have all come, and then go down the index together. So a round never mixes data with index, and new wants can't hold up old ones.
- Records are delivered as their bytes come, and not in the order of their numbers or of `want`.
- `plan` doesn't know which requests are on their way, so calling it early lists them again.
- A full cache forgets the lowest offsets first: data, then the index from its lowest level up.
- A gap's bytes are checked only when a record needs them, so damage there is reported by a later read.
- A number that's negative or too large is reported by `next` once the footer has been read.
- An object with one record has no index blocks, since the footer lists that record itself.
- An object can have up to 2^56 bytes, and a writer panics if it's given more.
