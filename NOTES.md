# Notes

## Rules that must always hold
1. My times are exact. Nothing is rounded and nothing overflows, however much I stretch and join.
2. Joining puts the second piece's entry on the first one's exit, and the distances between their marks add exactly. It doesn't matter how I group my joins: I get the same piece, sections included.
3. I never lose an event unless I trim it away. So a loop that isn't refused has a copy of every event and every section of its piece, and a loop is refused for what it would lose only if it really would lose something.
4. My event list is in order of time, and events that start together are in the order that I put them in. A window shows all of it that's inside the window, in that order, and nothing else.
5. An event that a window or a trim has cut is marked as partial, and no other is. An event's span lies within its span in the piece, and that lies within its whole span.
6. When I read a whole piece through windows that follow each other, wherever I put their edges, each event is shown as starting exactly once and as ending exactly once, at the times that the event list gives.
7. Fitting lands a piece's marks exactly where I asked. It's refused only if that would mean stretching a piece that has no length.
8. However I arrange a piece, each section is exactly where an event that was given the same span would be.
9. Placing or fitting into a piece never moves, changes or removes its marks, events or sections.
10. A loop's marks are exactly as far apart as I asked. Each of its events is just where repeating would have put it, and just as long.

## Other rules that a user would notice
- The exit may come before the entry. Such a piece has a negative length, and joining it steps back in time.
- Stretching by 0, or fitting a piece that has length between two equal times, turns every event into an instant. A piece that has no length is just moved to those times.
- Stretching by a negative factor mirrors a piece about its entry. Fitting mirrors it too, if the target's marks are in the opposite order to its own.
- A window or a trim from a time to the same time is empty, even of instants.
- A trim removes an instant at its very end, and a section that names that moment. So reversing a piece and trimming it to its marks drops a hit that was on the entry.
- Joining two parts of an event doesn't merge them.
- Events that a trim or a reversal brings to one start go in the order that they were put in. Those that a window cuts to one start keep the order that they had, so a piece made from a window may list its ties differently from the trim.
- Two pieces are equal if they have the same marks, and the same events and sections put in in the same order. Two sections are the same if they have the same name and span, and both or neither are partial. Unlike an event, a section doesn't remember the span that it was cut from.
- A repeat's limit applies to its events and to its sections separately, and either is refused as `too_many_events`.
- A loop's rounds are held to that limit with the events and sections that it would then leave out. A count of rounds that doesn't fit in an Int is refused even if the piece holds nothing.
- If several of the fits into every section of a name would be refused, the refusal is for the first in the list of sections.
