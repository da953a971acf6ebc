# Notes

## Open questions about the spec
- **Which are the "two marks of another"?** A piece has just two, so they're taken to be its entry and its exit. A piece can also be fitted between any two times.
- **May the exit come before the entry?** The spec doesn't forbid it, so it may. Such a piece has a negative length, and joining it steps back in time.
- **What does repeating zero times do?** It would remove events, which only trimming may do, so a count below 1 is refused.
- **Should a repeat that's too large for memory be refused?** The spec gives no limit, so it stops the program as out of memory. The alternative is a limit on events that the caller can raise.
- **Where is the exit of two layered pieces?** Their entries are lined up, and the exit is the later of the two, so that what follows waits for both.
- **Does trimming move the marks?** No. Marks are separate from contents, so a trimmed piece takes the same place in an arrangement.
- **Should a trim's cut be told apart from a window's?** It isn't. A note that was trimmed at a bar line looks, in the window that starts there, just like one that carries on from the bar before. The alternative is for an event to keep its trimmed span too.
- **Should a trim keep the order that a window has?** It doesn't always: events that it cuts to one start go by when they were put in. The alternative is to settle such ties by `whole().start` first.
- **Should an instant on the exit be inside a window or a trim that ends there?** It isn't, so reversing a piece and trimming it to its marks drops a hit that was on the entry. Including it would show it in two windows.

## Rules that must always hold
1. My times are exact. Nothing is rounded and nothing overflows, however much I stretch and join.
2. Joining puts the second piece's entry on the first one's exit, and the distances between their marks add exactly.
3. It doesn't matter how I group my joins: I get the same piece.
4. I never lose an event unless I trim it away.
5. My event list is in order of time, and events that start together are in the order that I put them in. A window shows all of it that's inside the window, in that order, and nothing else.
6. An event that a window or a trim has cut is marked as partial, and no other is.
7. Fitting lands a piece's marks exactly where I asked. It's refused only if that would mean stretching a piece that has no length.

## Other rules that a user would notice
- Stretching by 0, or fitting a piece that has length between two equal times, turns every event into an instant. None is removed.
- Stretching by a negative factor mirrors a piece about its entry. Fitting mirrors it too, if the target's marks are in the opposite order to its own.
- A piece that has no length can be fitted between two equal times, and is then moved without being stretched.
- A window or a trim from a time to the same time is empty, even of instants.
- A partial event stays partial, even if a stretch by 0 makes its span equal to its whole span. Joining two parts of an event doesn't merge them.
- A window keeps the order that events had before it cut them to the same start.
- Reversing doesn't turn around the order of events that start together afterward.
- Two pieces are equal if they have the same marks, and the same events put in in the same order.
