// Timed arrangements of any events, with entry and exit marks that are separate from their
// contents. A piece's events may begin before its entry (a lead-in) and go on past its exit (a
// tail), so they overlap its neighbors' when pieces are joined.

pub module

import ./event
import ./fraction
import ./rational

pub type Fraction = fraction.Fraction
pub type Span = event.Span
pub type Event<T: Owned + Copy> = event.Event<T>
pub type BackwardSpan = event.BackwardSpan

// Only claims use this.
pub type Rational = rational.Rational

// The contents stay in the order that they were put in, and are only sorted when they're read. That
// order settles ties, and lets a join just append.
pub type Piece<T: Owned + Copy> {
  pub readonly entry: Fraction,
  pub readonly exit: Fraction,
  contents: List<Event<T>>,
}

Piece is Equal

// The events may be in any order, and anywhere in relation to the marks.
pub fn Piece.new(entry: Fraction, exit: Fraction, take events: List<Event<T>>) -> Piece<T> {
  claim result.entry == entry, result.exit == exit, identical(result.contents, old events)

  Piece { entry, exit, contents: events }
}

// A piece that enters at 0, with one event that lasts until its exit.
pub fn Piece.single(take value: T, length: Fraction) -> Piece<T> fails BackwardSpan {
  Piece(Fraction(0), length, [Event(value, Fraction(0), length)])
}

// A piece that enters at 0 and has no events. Joining a rest of negative length steps back in time.
pub fn Piece.rest(length: Fraction) -> Piece<T> { Piece(Fraction(0), length, []) }

// Sets the marks, and leaves the events where they are.
pub fn Piece.with_marks(take self, entry: Fraction, exit: Fraction) -> Piece<T> {
  claim result.entry == entry, result.exit == exit, identical(result.contents, old @contents)

  Piece { entry, exit, contents: @contents }
}

// The distance from the entry to the exit, which is negative if the exit comes first.
pub fn Piece.length(self) -> Fraction {
  claim result.value() == @distance()

  @exit.sub(@entry)
}

// Returns every event, in order of start. Those that start together come in the order that they
// were put in.
pub fn Piece.events(self) -> List<Event<T>> {
  claim is_permutation(result, @contents)

  in_order(@contents)
}

fn in_order<T: Owned + Copy>(take events: List<Event<T>>) -> List<Event<T>> {
  claim is_permutation(result, old events)

  // std only claims a sorted result if every comparison is known to return, and the prover can't
  // rule out that multiplying huge numbers runs out of stack.
  tested claim every at in 1..result.size {
    not result[at].span.start.value().is_below(result[at - 1].span.start.value())
  }

  events.sort_with((a, b) => a.span.start.is_less_than(b.span.start))
  events
}

// The claims above are written in terms of these definitions, which are never compiled.

pub spec fn Piece.distance(self) -> Rational { @exit.value().minus(@entry.value()) }
