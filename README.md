# timelines
This Stet package arranges events of any type in time, such as notes or the moves of an animation. A *piece* holds events at exact fractional times, and has two marks: its *entry* and its *exit*. Joining puts one piece's entry on another's exit, so a lead-in before the entry and a tail after the exit overlap the neighbors.

Add it with `stet add DIR local/timelines`, where DIR is this folder. Then make some pieces, arrange them, and read the events back.

```stet
import local/timelines { Event, Fraction, Piece }

fn main() {
  // One bar, with a pickup before it and a chord that rings on after it.
  phrase = Piece(Fraction(0), Fraction(1), [
    Event<Text>("pickup", Fraction(-1, 4), Fraction(0)),
    Event<Text>("chord", Fraction(0), Fraction(3, 2)),
  ])

  song = phrase.then(phrase.stretch(Fraction(2)))
  for event in song.window(Fraction(0), Fraction(2)) {
    Console.print("{event.value} {event.span}{if event.is_partial() { " (partial)" } else { "" }}")
  }
}
```
```
chord 0..3/2
pickup 1/2..1
chord 1..2 (partial)
```
demo/main.stet is a longer program, which draws a scene.

## Arranging a piece
You write a time as `Fraction(3, 4)` or `Fraction(2)`, in any unit that you like. Times can grow to any size, except in a `const` (see Constants). They have `==`, `is_less_than`, `min`, `max`, `add`, `sub`, `neg`, `mul`, `div`, `numerator`, `denominator` and `to_float`. `Fraction(n, 0)` panics, so if a denominator comes from outside, use `Fraction(n).div(Fraction(d))`, which returns none for 0.

Each call that arranges a piece returns a new one, unless its name begins with `add_`. An event, a section, a trim or a window that would end before it starts is refused with `BackwardSpan`.

| Call | What it does |
|-|-|
| `Piece(entry, exit, events)` | Makes a piece from `Event(value, start, end)` and `Event.instant(value, time)`. |
| `Piece.single(value, length)`, `Piece.rest(length)` | Make a piece that enters at 0, with one event or none. |
| `entry`, `exit`, `length()` | Give the marks, and the distance between them. |
| `with_marks(entry, exit)` | Sets the marks, and leaves the events where they are. |
| `then(next)` | Moves `next` so that its entry is on this piece's exit, and joins them. |
| `layer(other)` | Moves `other` so that the entries meet. The exit is the later of the two. |
| `place(other, time)` | Adds `other`, unstretched, with its entry on that time, and keeps the marks. |
| `repeat(count)` | Joins `count` copies. It fails with `BadCount` below 1, or past 2^48 events or sections. Memory runs out well before that (see Cost). |
| `loop(length)` | Repeats the piece for that long, and lets what has started ring on (see Looping). |
| `stretch(factor)` | Multiplies every distance from the entry. |
| `reverse()` | Plays the piece backward between the same marks. |
| `fit(entry, exit)`, `fit_to(other)` | Move and stretch the piece so that its marks land on two times, or on the marks of `other`. They fail with `NoLength` if that would stretch a piece that has no length. |
| `trim(from, to)` | Cuts away what's outside those times, and keeps the marks. Either time can be left out, so `piece.trim(from: piece.entry)` drops the lead-in. |

## Playing a piece
`events()` lists the events by start, and those that start together come in the order that they were put in. `window(from, to)` lists what's between two times, in the same order. A window or a trim includes `from` and leaves out `to`, so windows that follow each other show nothing twice.

An event has a `value` and three spans, each with a `start` and an `end`. Events that differ in any of them aren't equal.
- `span` is what's left after any trims and the window. If either has cut the event, `is_partial()` is true.
- `span_in_piece()` is the span that it has in `events()`: after any trims, and before a window cut it.
- `whole()` is the span that it would have if nothing had cut it.

To play one window at a time, start a note where its span and its span in the piece start together, and stop it where they end together.

```stet
import local/timelines { Event, Fraction, Piece }

fn play(window: [Event<Text>]) {
  for event in window {
    note = event.span_in_piece()
    if event.span.start == note.start { Console.print("  start {event.value} at {note.start}") }
    if event.span.end == note.end { Console.print("  stop {event.value} at {note.end}") }
  }
}

fn main() {
  // Two bars of four beats. The pad holds through both, and the bell rings on after them.
  phrase = Piece(Fraction(0), Fraction(8), [
    Event<Text>("pad", Fraction(0), Fraction(8)),
    Event<Text>("bell", Fraction(5), Fraction(10)),
  ])

  // Loop the second bar, and read it three beats at a time.
  (from, to) = (Fraction(4), Fraction(8))
  song = phrase.trim(from, to).with_marks(from, to).repeat(2)
  for beat in 4..=12 by 3 {
    Console.print("window {beat}..{beat + 3}")
    play(song.window(Fraction(beat), Fraction(beat + 3)))
  }
}
```
```
window 4..7
  start pad at 4
  start bell at 5
window 7..10
  stop pad at 8
  stop bell at 8
  start pad at 8
  start bell at 9
window 10..13
  stop pad at 12
  stop bell at 12
```
A window goes event by event, so a stop may be listed before another event's earlier start. Schedule each for its time. To play all of a piece, begin no later than its first event, which may be before the entry, and read past the end of its last, since a window leaves out an instant at its very end.

If you make a new piece from a window's events, it holds them as if they had been trimmed, in the order that they're given.

## Sections
A *section* is a named span of a piece, such as a chorus. It goes wherever an event with that span would, so you can find it after any arranging, and put another piece there.

```stet
import local/timelines { Event, Fraction, Piece }

fn main() {
  verse = Piece<Text>.single("verse tune", Fraction(4)).named("verse")
  chorus = Piece<Text>.single("chorus tune", Fraction(4)).named("chorus")
  song = verse.then(chorus).repeat(2)
  Console.print("chorus 2 is {song.section("chorus", 2).span}")

  // The fill is two beats long, so it's stretched to twice that, along with its lead-in.
  fill = Piece(Fraction(0), Fraction(2), [
    Event<Text>("flam", Fraction(-1, 2), Fraction(0)),
    Event<Text>("roll", Fraction(0), Fraction(2)),
  ])

  for event in song.fit_in_every(fill, "chorus").events() {
    Console.print("{event.value} {event.span}")
  }
}
```
```
chorus 2 is 12..16
verse tune 0..4
flam 3..4
chorus tune 4..8
roll 4..8
verse tune 8..12
flam 11..12
chorus tune 12..16
roll 12..16
```

| Call | What it does |
|-|-|
| `named(name)` | Adds a section from the earlier mark to the later. |
| `with_section(name, start, end)` | Adds a section at those times, or names a moment if they're equal. |
| `sections()` | Lists the sections, in the order that `events()` would. |
| `section(name, number)` | Picks one of those that have exactly that name, counting from 1 in that list. |
| `place_at(other, edge, name, number)` | Places `other` on the `:start` or the `:end` of a picked section. |
| `fit_in(other, name, number)` | Adds `other`, fitted to a picked section. It fails with `NoLength` where `fit` would. |
| `place_at_every(other, edge, name)`, `fit_in_every(other, name)` | Do the same at each section of that name that was there beforehand, in the list's order. If any one fit is refused, the whole call is. |

A `Section` has a `name` and a `span`, and `is_partial()` is true if a trim has cut it. Sections may overlap, lie outside the marks, and share a name and a span. They aren't in `events()` or in a window, but two pieces are only equal if they have the same sections, put in in the same order.

Placing and fitting leave this piece's marks where they are. The other piece brings its lead-in, its tail and its own sections, which count as put in last. Asking for a section that isn't there, or for every section of a name that none has, fails with `NoSection`, which has the `name` and the `count` of sections that have it.

Two things can surprise you when sections share a name.
- **A fill that brings a section of the same name renumbers the later ones.** If `fill` is itself named "chorus", `song.fit_in(fill, "chorus", 1).fit_in(fill, "chorus", 2)` fills the first chorus twice, and the second not at all. Give the fill another name, or use `fit_in_every`.
- **Two layered sections of one name are each filled.** If a tune and a bass are each named "chorus" and then layered, an `_every` call adds the fill twice at once. Name just one of them, or name the piece after layering.

## Special cases
### Looping
`loop(length)` keeps the entry, and puts the exit `length` after it. It repeats the piece once for each round that enters before that exit, and leaves out a later round's copy of an event or a section if it would start at the exit or later. Nothing is cut or made partial. So if a four-beat bar with a cymbal at 1..5 is looped to 6, the second cymbal rings on until 9. A section can go past the exit too, and so can what you then fit into it.

A loop is refused with the first of these cases of `BadLoop` that applies.

| Case | When |
|-|-|
| `:length_not_positive` | The length is 0 or less. |
| `:exit_not_after_entry` | The piece's exit is at or before its entry. |
| `:too_many_rounds` | `repeat` would refuse that many rounds, or their count doesn't fit in an Int. |
| `:too_short` | One of the piece's events or sections starts at or after the loop's exit, and so would be lost. Loop for longer, or trim first, as in `piece.trim(to: piece.entry.add(length))`. That trim also cuts whatever rings on past that time. |

### Carrying on after a refusal
`song = song.with_section(…) catch _ { continue }` copies the whole song on every call, refused or not, since the old song is needed if the call fails. Naming 20,000 bars that way takes about a minute. The same goes for `place_at`, `fit_in` and the `_every` calls, and for a song in an `edit` parameter, which outlives a refusal that's passed on.

Instead, edit the song in place with `add_section`, `add_placed_at`, `add_placed_at_every`, `add_fitted_in` or `add_fitted_in_every`. Each has the same arguments and refusals as the call that it replaces, and a refusal leaves the song as it was. Those 20,000 bars then take a few milliseconds.

```stet
import local/timelines { Fraction, Piece }

fn main() {
  var song = Piece<Text>.single("tune", Fraction(4)).repeat(3)
  for (start, end) in [(0, 4), (8, 4), (8, 12)] {
    song.add_section("bar", Fraction(start), Fraction(end)) catch e { Console.print("{e}") }
  }

  fill = Piece<Text>.single("fill", Fraction(1))
  song.add_placed_at(fill, :end, "bar", 1) catch e { Console.print("{e}") }
  for number in [3, 2] {
    song.add_fitted_in(fill, "bar", number) catch e { Console.print("{e}") }
  }

  for event in song.events() { Console.print("{event.value} {event.span}") }
}
```
```
a span can't start at 8 and end earlier, at 4
no such section: 2 sections have the name "bar"
tune 0..4
tune 4..8
fill 4..5
tune 8..12
fill 8..12
```

### Constants
A `const` can only hold a time whose numerator and denominator, in lowest terms, are both less than 2^63 away from 0. That goes for a piece's marks and all its spans, including a partial event's `whole()`. With any larger time, the build stops with "A constant can't hold a Frozen", because copies of such a time share its digits to save memory.

A tempo ramp soon gets there: notes of length 60/100, 60/101 and so on make a constant if there are 13, but not if there are 14. Make such a piece in a function, call that once at run time, and pass the piece to whatever needs it. What it's made from can still be constants.

## Cost
The last column is for a million events or sections whose times have small terms. With times as fine as nanoseconds, whose products outgrow 64 bits, a call takes up to 1.5 s.

| Call | What it takes time for | A million |
|-|-|-|
| `Piece(entry, exit, events)` | The events | 20 ms |
| `then`, `layer`, `place` | Just the piece that's added | 30 ms |
| `repeat` | Every copy | 20 ms |
| `loop` | The repeat that covers it, and about a quarter more. A refusal only takes time for the piece itself | 25 ms |
| `stretch`, `reverse`, `fit`, `fit_to` | The whole piece | 60 ms to 0.4 s |
| `trim` | The whole piece | 35 to 60 ms |
| `events`, `sections` | Sorting them all | 20 ms to 0.4 s |
| `window` | Looking at every event, and sorting those that it shows | 5 to 80 ms, or 0.2 s if they were put in out of order |
| `named`, `with_section` | Just the new section | |
| `section`, `place_at`, `fit_in` | Looking at every section, and any piece that's added | 10 to 150 ms |
| `place_at_every`, `fit_in_every` | Looking at every section, and each copy that's added | Under 0.5 s, with two events a copy |

An `add_` call costs the same as the call that it replaces. The calls that add to a piece also have to copy it if you still need the old one.

### What can be slow
- **Joining onto the front of a song** moves all of its events. So building a song from its end with `bar.then(song)` takes time in proportion to the square of its length, or 5 to 20 s for 10,000 bars of four events. Collect the bars in a list and join them from the first, which gives the same piece in milliseconds.
- **Going through a long song bar by bar** with a window or a picked section also takes time in proportion to that square. Use `events()` or an `_every` call, or loop over `sections()` with `place`.
- **A loop whose exit has terms that outgrow 64 bits** can take several times as long as its repeat, though no longer than a trim there.
- **A tempo that changes on every note** makes times with thousands of digits. Combining such a time with a short one takes time in proportion to its digits, and with another long one, to their square. So 4,000 notes that speed up evenly take 30 ms to join, but 1 to 2 s to reverse or fit. If each note is 99/100 of the last, joining 2,000 takes 1.5 s. Those slow cases take about seven times as long for twice the notes.

### Memory
A piece keeps every copy of an event in memory, at about 110 bytes each. A section takes about 140 bytes if its name is short, and a piece without any takes 24 bytes for their list. A loop takes the memory of the repeat that covers it, even for what it leaves out.

**A repeat, a loop or an `_every` call that the system has no room for stops the program at once,** as out of memory. So limit a count or a length that comes from outside.

An event that a window has cut has an allocation of its own. So code that claims `never allocates` has to borrow an event, as `read Event<T>`, and can't copy it.

## What's proved
**Times and new pieces**
- Arithmetic on times, and comparing them, are exact.
- A new event or piece has just the values, times and marks that it was given, and a new piece has no sections. If it's made from a window's events, it holds them as if they had been trimmed.
- An event or a `single` is refused exactly when it would end before it starts.

**Arranging**
- Joining moves the second piece's entry onto the first one's exit, and the distances between marks add exactly. It doesn't matter how joins are grouped, sections included.
- Joining, layering, repeating, stretching, reversing and fitting keep every event, and put it where this page says. They don't change its value, or whether it's partial.
- Fitting lands the marks on the given times. It's refused exactly when the piece has no length and the two times differ.
- A loop has the marks, events and sections that Looping describes, which include all those of its piece, unchanged. It's refused exactly when that table says, and with that case. If it's `:too_short`, some event or section would start too late in every round.

**Playing and trimming**
- `events()` lists each event once, by start, with ties in the order that they were put in. A window keeps that order.
- A trim or a window has each event that shares some time with it, cut to exactly that time, and no others. An event is partial exactly when that shortened it, or it was partial already.
- An event's `span_in_piece()` is the span that it has in `events()`, even in a window that cut it. Its `span` lies within that, which lies within its `whole()`.
- The player above starts and stops each event exactly once, at the times that `events()` gives, and plays nothing else. The windows can be of any size, but have to follow each other and cover every event. An instant at the very end of the last window isn't covered.

**Sections and placing**
- Naming adds just the section that was asked for, and changes nothing else. It's refused exactly when the section would end before it starts.
- However a piece is arranged, a section keeps its name, and goes exactly where an event with the same span would. It's made partial, or removed, exactly when that event would be.
- `sections()` lists each section once, in the order that events would have. `section(name, number)` counts through those of that name, and is refused exactly when there's no such one.
- Placing and fitting into a piece leave its marks, events and sections as they were, and add just the other piece's events and sections, where this page says. An `_every` call does that once for each section that had the name, in the list's order. They're refused exactly when there's no such section, or a fit would be refused.
- All of that goes for the `add_` calls too, and one that's refused leaves the piece as it was.

It's also proved that every call ends.

### Where the proofs stop
- A call may end by running out of memory or stack. The rules about its result only cover a call that returns.
- The rules about order assume that comparing two starts doesn't run out of memory or stack. That only needs assuming if a numerator or a denominator is 2^63 or more away from 0.
- The proofs rely on the claims of Stet's standard library and of its package `big`.
- They're checked for pieces whose events hold an Int. The code never looks at an event's value.

## What's only tested
- Except for a loop, the reason that a refusal gives is only tested. That covers its details, which case of `BadCount` it is, and whether a fit into a section fails with `NoSection` or `NoLength`.
- `to_float`, printing, the limit on constants, this page's programs, and which events, sections and pieces are equal are only tested. A denominator of 0 is checked at run time.
- The figures under Cost were measured by hand, and scripts would only notice a very large slowdown. They join, layer, repeat, stretch, reverse, fit, trim, list and loop a million events, and name, place and fit in a song of 100,000 bars. They also check that a long loop takes under four times as long as its repeat, that a song's events don't slow the `add_` calls, that combining a long time with a short one stays cheap, and that a result that can't fit in memory stops at once.

The tests also compare generated arrangements, with their sections, to a plain model, and check the order of long lists and of times with large terms.
