// Timed arrangements of any events, with entry and exit marks that are separate from their
// contents. A piece's events may begin before its entry (a lead-in) and go on past its exit (a
// tail), so they overlap its neighbors' when pieces are joined.
//
// This file makes pieces, and each other kind of call has a part of its own.

pub module

part joining, repeating, looping, scaling, trimming, listing, sections, placing
part proofs/joining, proofs/looping, proofs/listing, proofs/window_by_window
part proofs/sections, proofs/twins

must only panic explicitly
must terminate

import ./event { Bounds }
import ./fraction
import ./order { are_in_order, can_compare, in_order, are_listed }
import ./rational

pub type Fraction = fraction.Fraction
pub type Span = event.Span
pub type Event<T: Owned + Copy> = event.Event<T>
pub type BackwardSpan = event.BackwardSpan

// Only claims use this.
pub type Rational = rational.Rational

// A section is stored as an event whose value is the section's name. So the code that arranges the
// events arranges the sections too.
type StoredSection = Event<Text>

// The events and sections are stored in the order that they were put in, and are only sorted when
// they're read. That order settles ties, and lets a join just append.
pub type Piece<T: Owned + Copy> {
  pub readonly entry: Fraction,
  pub readonly exit: Fraction,
  stored_events: List<Event<T>>,
  stored_sections: List<StoredSection>,
}
  claim every each in @stored_events { each.has_no_window_cut() }

Piece is Equal

// The events may be in any order, and anywhere in relation to the marks. One that a window has cut
// is held as if it had been trimmed.
pub fn Piece.new(entry: Fraction, exit: Fraction, take events: List<Event<T>>) -> Piece<T> {
  claim result.entry == entry, result.exit == exit, result.stored_events.size == (old events).size
  claim every at, each in result.stored_events { each.is_treated_as_trimmed((old events)[at]) }
  claim if every each in old events { each.has_no_window_cut() } {
    identical(result.stored_events, old events)
  }

  claim result.stored_sections.is_empty()

  for edit each in events { each.treat_as_trimmed() }
  Piece { entry, exit, stored_events: events, stored_sections: [] }
}

// A piece that enters at 0, with one event that lasts until its exit.
pub fn Piece.single(take value: T, length: Fraction) -> Piece<T> fails BackwardSpan {
  claim fails == (length.value().top < 0)
  claim if succeeds {
    result.entry.value() == rational.whole(0) and result.exit == length
  }

  claim if succeeds {
    result.distance() == length.value() and result.stored_sections.is_empty()
  }

  claim if succeeds {
    result.stored_events.size == 1
      and result.stored_events[0].is_new(old value, result.entry, result.exit)
  }

  proof rational.plus_zero(length.value())
  Piece(Fraction(0), length, [Event(value, Fraction(0), length)])
}

// A piece that enters at 0 and has no events. Joining a rest of negative length steps back in time.
pub fn Piece.rest(length: Fraction) -> Piece<T> {
  claim result.entry.value() == rational.whole(0), result.exit == length
  claim result.distance() == length.value(),
    result.stored_events.is_empty(),
    result.stored_sections.is_empty()

  proof rational.plus_zero(length.value())
  Piece(Fraction(0), length, [])
}

// Sets the marks, and leaves the events and sections where they are.
pub fn Piece.with_marks(take self, entry: Fraction, exit: Fraction) -> Piece<T> {
  claim result.entry == entry,
    result.exit == exit,
    identical(result.stored_events, old @stored_events)
  claim identical(result.stored_sections, old @stored_sections)

  Piece { entry, exit, stored_events: @stored_events, stored_sections: @stored_sections }
}

// The distance from the entry to the exit, which is negative if the exit comes first.
pub fn Piece.length(self) -> Fraction {
  claim result.value() == @distance()

  @exit.sub(@entry)
}

// The claims here and in the parts use these definitions, which are never compiled.

pub spec fn Piece.distance(self) -> Rational { @exit.value().minus(@entry.value()) }

// Whether this piece has all the events and sections of `first`, as they were, before any others.
spec fn Piece.begins_with(self, first: Piece<T>) -> Bool {
  begins_with(@stored_events, first.stored_events)
    and begins_with(@stored_sections, first.stored_sections)
}

spec fn begins_with<T: Owned + Copy>(events: [Event<T>], first: [Event<T>]) -> Bool {
  events.size >= first.size and identical(events[..first.size], first)
}
