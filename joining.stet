// Joining one piece to the end of another, and layering one on another.

part of timelines

// Joins two pieces, by moving `next` so that its entry is on this one's exit. The result has this
// piece's entry and the moved exit. A lead-in of `next` overlaps the end of this piece, and this
// piece's tail overlaps the start of `next`.
pub fn Piece.then(take self, next: Piece<T>) -> Piece<T> {
  claim result.entry == old @entry
  claim result.distance() == (old self).distance().plus(next.distance())
  claim result.is_overlay(old self, next, (old @exit).value())

  exit = @exit.add(next.length())
  proof rational.plus_then_minus(@exit.value(), next.distance(), @entry.value())
  offset = @exit.sub(next.entry)
  @overlay(next, offset, exit)
}

// Plays two pieces together, by moving `other` so that its entry is on this one's. The result's
// exit is the later of the two.
pub fn Piece.layer(take self, other: Piece<T>) -> Piece<T> {
  claim result.entry == old @entry
  claim result.exit.value() == (old @exit).value().max((old @entry).value().plus(other.distance()))
  claim result.is_overlay(old self, other, (old @entry).value())

  exit = @exit.max(@entry.add(other.length()))
  offset = @entry.sub(other.entry)
  @overlay(other, offset, exit)
}

// Adds the events and sections of `other`, `offset` later, and sets the exit.
fn Piece.overlay(take self, other: Piece<T>, offset: Fraction, exit: Fraction) -> Piece<T> {
  Piece {
    entry: @entry,
    exit,
    stored_events: with_shifted(@stored_events, other.stored_events, offset),
    stored_sections: with_shifted(@stored_sections, other.stored_sections, offset),
  }
}

fn with_shifted<T: Owned + Copy>(
  take events: List<Event<T>>,
  added: [Event<T>],
  offset: Fraction,
) -> List<Event<T>> {
  claim are_overlaid(result, old events, added, offset.value())

  events.append(added.map(each => each.shift(offset)))
  events
}

// The claims above are written in terms of these definitions, which are never compiled.

// Whether this piece holds just the events and sections of `base` and of `added`, whose entry was
// moved to `time`.
pub spec fn Piece.is_overlay(self, base: Piece<T>, added: Piece<T>, time: Rational) -> Bool {
  offset = time.minus(added.entry.value())
  are_overlaid(@stored_events, base.stored_events, added.stored_events, offset)
    and are_overlaid(@stored_sections, base.stored_sections, added.stored_sections, offset)
}

// Whether the events are those of `base`, and then those of `added`, `offset` later.
spec fn are_overlaid<T: Owned + Copy>(
  events: [Event<T>],
  base: [Event<T>],
  added: [Event<T>],
  offset: Rational,
) -> Bool {
  events.size == base.size + added.size
    and begins_with(events, base)
    and every at in base.size..events.size { events[at].is_shifted(added[at - base.size], offset) }
}
