// Putting one piece on another, at a time or in a section. The marks stay where they are, and the
// other piece's events and sections count as put in after all that was there.

part of timelines

// Which end of a section a piece is placed on.
pub type Edge = start | end

fn Edge.of(self, span: Span) -> Fraction {
  match self {
    :start => span.start
    :end => span.end
  }
}

// Adds `other`, unstretched, with its entry on `time`.
pub fn Piece.place(take self, other: Piece<T>, time: Fraction) -> Piece<T> {
  exit = copy @exit
  @overlay(other, time.sub(other.entry), exit)
}

// Adds `other`, unstretched, with its entry on the start or the end of `section(name, number)`.
pub fn Piece.place_at(take self, other: Piece<T>, edge: Edge, name: Str, number: Int) -> Piece<T>
    fails NoSection {
  time = edge.of(@section(name, number).span)
  @place(other, time)
}

// Adds `other`, fitted so that its entry and exit are on the start and the end of
// `section(name, number)`.
pub fn Piece.fit_in(take self, other: Piece<T>, name: Str, number: Int) -> Piece<T>
    fails NoSection | NoLength {
  section = @section(name, number)
  @fit_in_span(other, section.span)
}

fn Piece.fit_in_span(take self, other: Piece<T>, span: Span) -> Piece<T> fails NoLength {
  fitted = other.fit(span.start, span.end)
  @contents.append(fitted.contents)
  @labels.append(fitted.labels)
  self
}
