// Putting one piece on another, at a time or in a section. The marks stay where they are, and the
// other piece's events and sections count as put in after all that was there.

part of timelines

// Which end of a section a piece is placed on.
pub type Edge = start | end

fn Edge.of(self, span: Span) -> Fraction {
  match self {
    :start => span.start
    :end => span.end
  }
}

// Adds `other`, unstretched, with its entry on `time`.
pub fn Piece.place(take self, other: Piece<T>, time: Fraction) -> Piece<T> {
  exit = copy @exit
  @overlay(other, time.sub(other.entry), exit)
}

// Adds `other`, unstretched, with its entry on the start or the end of `section(name, number)`.
pub fn Piece.place_at(take self, other: Piece<T>, edge: Edge, name: Str, number: Int) -> Piece<T>
    fails NoSection {
  time = edge.of(@section(name, number).span)
  @place(other, time)
}

// Places `other` on each section that has the name, in the order of `sections()`. Those that
// `other` brings don't count.
pub fn Piece.place_at_every(take self, other: Piece<T>, edge: Edge, name: Str) -> Piece<T>
    fails NoSection {
  targets = @targets(name)
  @make_room(other, targets.size)
  for target in targets { self = @place(other, edge.of(target.span)) }
  self
}

// Adds `other`, fitted so that its entry and exit are on the start and the end of
// `section(name, number)`.
pub fn Piece.fit_in(take self, other: Piece<T>, name: Str, number: Int) -> Piece<T>
    fails NoSection | NoLength {
  section = @section(name, number)
  @fit_in_span(other, section.span)
}

// Fits `other` into each section that has the name, in the order of `sections()`. Those that
// `other` brings don't count. If any one fit is refused, they all are.
pub fn Piece.fit_in_every(take self, other: Piece<T>, name: Str) -> Piece<T>
    fails NoSection | NoLength {
  targets = @targets(name)

  // The marks are tried alone first, so that a refusal doesn't need the memory for a result.
  marks = Piece<T>(other.entry, other.exit, [])
  for target in targets { _ = marks.fit(target.span.start, target.span.end) }

  @make_room(other, targets.size)
  for target in targets { self = @fit_in_span(other, target.span) }
  self
}

fn Piece.targets(self, name: Str) -> List<Event<Text>> fails NoSection {
  found = @labels_named(name)
  if found.is_empty() { fail NoSection { name, count: 0 } }
  found
}

// As in `repeat`, this stops a result that can't fit before it has filled the machine.
fn Piece.make_room(edit self, other: Piece<T>, copies: Size) {
  @contents.reserve(other.contents.size.checked_mul(copies) else panic("out of memory"))
  @labels.reserve(other.labels.size.checked_mul(copies) else panic("out of memory"))
}

fn Piece.fit_in_span(take self, other: Piece<T>, span: Span) -> Piece<T> fails NoLength {
  fitted = other.fit(span.start, span.end)
  @contents.append(fitted.contents)
  @labels.append(fitted.labels)
  self
}
