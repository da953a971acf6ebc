# Notes

## Rules that must always hold
1. My times are exact. Nothing is rounded and nothing overflows, however much I stretch and join.
2. Joining puts the second piece's entry on the first one's exit, and the distances between their marks add exactly.
3. It doesn't matter how I group my joins: I get the same piece, sections included.
4. I never lose an event unless I trim it away.
5. My event list is in order of time, and events that start together are in the order that I put them in. A window shows all of it that's inside the window, in that order, and nothing else.
6. An event that a window or a trim has cut is marked as partial, and no other is.
7. Fitting lands a piece's marks exactly where I asked. It's refused only if that would mean stretching a piece that has no length.
8. When I read a whole piece through windows that follow each other, wherever I put their edges, each event is shown as starting exactly once and as ending exactly once, at the times that the event list gives.
9. An event's span lies within its span in the piece, and that lies within its whole span.
10. However I arrange a piece, each section is exactly where an event that was given the same span would be.
11. Placing or fitting into a piece never moves, changes or removes its marks, events or sections.
12. A loop's marks are exactly as far apart as I asked.
13. Each event of a loop is just where repeating would have put it, and just as long.
14. A loop that isn't refused has a copy of every event and every section of its piece.
15. A loop is refused for what it would lose only if it really would lose something.

## Other rules that a user would notice
- An event's span in the piece is the span that it has in the event list: after any trims, and before a window cut it. Two events that differ in it aren't equal.
- A piece that's made from a window's events holds them as if they had been trimmed to the window. They count as put in in the order that they're given, so its ties follow the window's order, which may not be the trim's.
- The exit may come before the entry. Such a piece has a negative length, and joining it steps back in time.
- Stretching by 0, or fitting a piece that has length between two equal times, turns every event into an instant. None is removed.
- Stretching by a negative factor mirrors a piece about its entry. Fitting mirrors it too, if the target's marks are in the opposite order to its own.
- A piece that has no length can be fitted between two equal times, and is then moved without being stretched.
- A window or a trim from a time to the same time is empty, even of instants.
- An instant at the very end of a window or a trim is outside it, also after reversing. So reversing a piece and trimming it to its marks drops a hit that was on the entry.
- A partial event stays partial, even if a stretch by 0 makes its span equal to its whole span. Joining two parts of an event doesn't merge them.
- A window keeps the order that events had before it cut them to the same start.
- Events that a trim cuts to one start go in the order that they were put in.
- Reversing doesn't turn around the order of events that start together afterward.
- Two pieces are equal if they have the same marks, the same events put in in the same order, and the same sections put in in the same order.
- Two sections are the same if they have the same name and span, and both or neither are partial. Unlike an event, a section doesn't remember the span that it was cut from.
- A section that names a moment is trimmed as an instant is, so one at the very end of a trim is removed.
- A repeat's limit applies to its events and to its sections separately. Too many sections are refused as `too_many_events`, in the same words, since a new case would break programs that match on the refusal.
- A piece that's made from another's events has no sections.
- Placing or fitting at every section of a name puts the copies in in the order of the list of sections. If several fits would be refused, the refusal is for the first.
- A loop treats sections as it does events. One that starts before the new exit keeps its whole span, even past the exit, and isn't made partial. A later round's copy that would start there or later is left out.
- A loop of a whole number of rounds differs from the repeat if the piece has something that starts at or after its own exit, since the last round's copy is left out. With just one round, that loop is refused.
- A loop has too many rounds exactly when repeating that many times would be refused, counting the events and sections that it would then leave out, or when the count doesn't fit in an Int. The second can refuse even a piece that holds nothing.
- If a loop could be refused for both its length and the piece's marks, the refusal is for the length.
