# Reviews

## 2027-01-09, at 139db27
**No bug found.**

### What was tried
All of it ran in a separate program that added the package with `stet add`.
- About 370,000 generated calls, of every kind that arranges a piece, matched a Python model that was written for this review. 13,000 of them were loops. The comparison covered the marks, events, sections, a window, equality and the words of each refusal. The input had many ties, instants, backward and empty pieces, edges on or just beside an event's own times, and terms around 2^63, 2^64 and 2^128.
- 10,000 calls of `to_float` matched Python's bit for bit, from the smallest floats to past the largest.
- The looping ticket's cases, loops of 10^-30 and 10^30, the counts on each side of the limits of 2^48 and 2^63, a zero denominator, and a piece as a constant.
- A million events were joined, layered, placed, filled, looped and listed, in sorted, reversed and all-tied order. Each took under a second or so. Tempo ramps took about as long as README.md says.

### For the owner to decide
README.md or NOTES.md already gives each of these, so none is counted as a bug, but each could hurt a user. The groove is the ticket's: marks 0 and 4, a pickup at -1/2..0, a kick at 0, a cymbal at 1..5 and a snare at 2.
1. **A loop can drop every copy of an event, without warning, even if it's as long as the piece.** SPEC.md says that only trimming removes one. NOTES.md asks about short loops, but `groove.reverse().loop(4)` is a whole round, and has no kick and no pickup, since both now start on the exit. A piece with marks 0 and 4 and one crash at 4..6 is empty when it's looped to 4. `reverse()` and then `trim(0, 4)` loses that kick too.
2. **Filling a loop's sections can start events at or after its exit.** `groove.named("bar").loop(6)` has bars at 0..4 and 4..8, and the second isn't partial. Fitting a two-note fill into every bar starts a note at 6..8, over whatever is joined next.
3. **A length or count that's too large for memory stops the program, and isn't refused.** A one-beat note looped to 10^14 does that, while 10^30 is refused with `BadLoop`.
4. **A loop can cost far more than its result.** With 10,000 events and marks around the first four beats, looping to 4,000 beats takes 1.5 GB and 2 s, as it builds 10 million events to keep 2 million.
5. **A loop can take 6 to 7 times as long as its repeat,** where the ticket asks for about the same. The groove, looped to just over a million beats with a 22-digit denominator, takes 235 ms, against 40 ms.
6. **Going through a long piece bar by bar takes time in proportion to the square of its length.** For 20,000 bars of the groove, a window for each bar takes 10 s in all, and `fit_in` for each bar takes 12 s. `events()` and `fit_in_every` avoid that.

## 2027-01-09, at f9be61b
**One bug, in cost. No wrong answer was found.** The groove is the one above.

### Bug: naming takes time for the whole piece if the caller catches its refusal
**Input.** A program adds a list of markers to a song, and skips any that's backward. None here is.
```stet
var song = groove.repeat(20_000)
for at in 0..20_000 {
  song = song.with_section("bar", Fraction(4 * at), Fraction(4 * at + 4)) catch _ { continue }
}
```
**Right answer.** A few milliseconds, since README.md says "Naming and `place` only take time for what they add", with no exception. The loop takes 2 ms if it compares the two times first, and has no `catch`.

**What it did.** It took 61 s after `stet build`, and gave the 20,000 sections. Joining a bar before each naming took 3 s for 5,000 bars, 21 s for 10,000 and 87 s for 20,000. The compiler does warn of a `repeated-copy` on that line, but it advises editing in place, and the package has no call for that.

### What was tried
All of it ran in separate programs that added the package with `stet add`.
- Events of 17 types gave the same result as Ints through a long arrangement, in which a piece was also joined to, layered on, placed in and fitted into itself. They included floats, optionals, an empty record, a recursive variant, large arrays, Maps, Boxes, Frozens and pieces.
- 20,000 generated pieces met known answers, such as reversing twice, stretching or fitting there and back, trimming in two steps, and stretching before or after a loop.
- 3,000 pairs of times, with terms of up to 13,000 digits and long runs of zero and one bits, matched Python in arithmetic, order, printing and `to_float`.
- Section names that were empty, nearly alike or 100,000 bytes long, or held a NUL or a newline, and section numbers at both ends of Int.
- About 20 ways to build a long song, timed: in a field, a list or a Map, from either end, and at changing tempos.
- 200 tasks that read one piece with long times, a wrapper library called from Python, and `stet release` of the package, which passes. JavaScript and wasm wrappers build, but weren't run.

### For the owner to decide
These are in addition to the six above. README.md or NOTES.md gives or implies the first three.
1. **Filling one section can renumber the next, or fill it twice, without warning.** Take two four-beat choruses and a fill that's also named "chorus". `song.fit_in(fill, "chorus", 1).fit_in(fill, "chorus", 2)` puts both fills at 0..4, and none at 4..8. And if a tune and a bass are each named "chorus" and then layered, `fit_in_every` plays the fill twice at once.
2. **A section that names a moment squashes what's fitted into it.** Fitting the groove into a moment at 1 turns all four events into instants at 1. The sections ticket asks for this, but an `_every` call does it silently if just one section of the name is a moment.
3. **Building a song from its end takes time in proportion to the square of its length.** `song = groove.then(song)` takes 4 s for 5,000 bars and 21 s for 10,000. `song = song.then(groove)` takes 15 ms for 20,000.
4. **A piece can't be a constant once one of its times outgrows 64 bits,** which no page says. Join notes of length 60/100, 60/101 and so on: 13 of them build as a `const`, and 14 stop the build with "A constant can't hold a Frozen". The same piece works at run time.
