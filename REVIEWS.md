# Reviews

## 2027-01-09, at 139db27
**No bug found.**

### What was tried
All of it ran in a separate program that added the package with `stet add`.
- About 370,000 generated calls, of every kind that arranges a piece, matched a Python model that was written for this review. 13,000 of them were loops. The comparison covered the marks, events, sections, a window, equality and the words of each refusal. The input had many ties, instants, backward and empty pieces, edges on or just beside an event's own times, and terms around 2^63, 2^64 and 2^128.
- 10,000 calls of `to_float` matched Python's bit for bit, from the smallest floats to past the largest.
- The looping ticket's cases, loops of 10^-30 and 10^30, the counts on each side of the limits of 2^48 and 2^63, a zero denominator, and a piece as a constant.
- A million events were joined, layered, placed, filled, looped and listed, in sorted, reversed and all-tied order. Each took under a second or so. Tempo ramps took about as long as README.md says.

### For the owner to decide
README.md or NOTES.md already gives each of these, so none is counted as a bug, but each could hurt a user. The groove is the ticket's: marks 0 and 4, a pickup at -1/2..0, a kick at 0, a cymbal at 1..5 and a snare at 2.
1. **A loop can drop every copy of an event, without warning, even if it's as long as the piece.** SPEC.md says that only trimming removes one. NOTES.md asks about short loops, but `groove.reverse().loop(4)` is a whole round, and has no kick and no pickup, since both now start on the exit. A piece with marks 0 and 4 and one crash at 4..6 is empty when it's looped to 4. `reverse()` and then `trim(0, 4)` loses that kick too.
2. **Filling a loop's sections can start events at or after its exit.** `groove.named("bar").loop(6)` has bars at 0..4 and 4..8, and the second isn't partial. Fitting a two-note fill into every bar starts a note at 6..8, over whatever is joined next.
3. **A length or count that's too large for memory stops the program, and isn't refused.** A one-beat note looped to 10^14 does that, while 10^30 is refused with `BadLoop`.
4. **A loop can cost far more than its result.** With 10,000 events and marks around the first four beats, looping to 4,000 beats takes 1.5 GB and 2 s, as it builds 10 million events to keep 2 million.
5. **A loop can take 6 to 7 times as long as its repeat,** where the ticket asks for about the same. The groove, looped to just over a million beats with a 22-digit denominator, takes 235 ms, against 40 ms.
6. **Going through a long piece bar by bar takes time in proportion to the square of its length.** For 20,000 bars of the groove, a window for each bar takes 10 s in all, and `fit_in` for each bar takes 12 s. `events()` and `fit_in_every` avoid that.
