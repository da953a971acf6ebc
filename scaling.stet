// Stretching, reversing and fitting, which each multiply all the distances in a piece by one
// factor.

part of timelines

// Multiplies every distance from the entry by `factor`, so a factor of 2 is twice as slow. A factor
// of 0 turns each event into an instant at the entry, and a negative one mirrors the piece about
// it.
pub fn Piece.stretch(self, factor: Fraction) -> Piece<T> {
  claim result.entry == @entry, result.distance() == @distance().times(factor.value())
  claim result.is_scaled(self, @entry.value(), factor.value())

  distance = @length().mul(factor)
  proof rational.minus_undoes_plus(@entry.value(), distance.value())
  @scaled(@entry, factor, @entry, @entry.add(distance))
}

// Plays the piece backward between the same marks, so its tail becomes a lead-in and its lead-in a
// tail.
pub fn Piece.reverse(self) -> Piece<T> {
  claim result.entry == @entry, result.exit == @exit
  claim result.is_scaled(self, @exit.value(), rational.whole(-1))

  @scaled(@exit, Fraction(-1), @entry, @exit)
}

// A piece whose marks are at the same time was asked to fill a gap.
pub data NoLength { gap: Fraction }

NoLength is Shown {
  fn text(self) -> Text {
    "a piece that has no length can't be stretched to a length of {@gap}"
  }
}

// Moves and stretches the piece, with its lead-in and tail, so that its marks land on these times.
// A piece that has no length only fits where the two times are the same, and is then just moved.
pub fn Piece.fit(self, entry: Fraction, exit: Fraction) -> Piece<T> fails NoLength {
  claim fails == (@entry.value() == @exit.value() and entry.value() != exit.value())
  claim if succeeds {
    result.entry == entry and result.exit == exit and result.is_fitted(self)
  }

  gap = exit.sub(entry)
  proof {
    rational.difference_is_zero(exit.value(), entry.value())
    rational.difference_is_zero(@exit.value(), @entry.value())
    fraction.equal_by_value(entry, exit)
    rational.times_one(@distance())
    if @distance().top != 0 { rational.times_undoes_over(gap.value(), @distance()) }
  }

  factor = gap.div(@length()) else {
    if entry == exit { Fraction(1) } else { fail NoLength { gap } }
  }

  @scaled(entry, factor, entry, exit)
}

// Fits the piece between the marks of `other`. To play the two together, layer them afterward.
pub fn Piece.fit_to<T: Owned + Copy, U: Owned + Copy>(self, other: Piece<U>) -> Piece<T>
    fails NoLength {
  claim fails == (@entry.value() == @exit.value() and other.entry.value() != other.exit.value())
  claim if succeeds {
    result.entry == other.entry and result.exit == other.exit and result.is_fitted(self)
  }

  @fit(other.entry, other.exit)
}

// The events and sections as they are when the entry is moved to `time` and distances are
// multiplied by `factor`, with the marks that are given.
fn Piece.scaled(
  self,
  time: Fraction,
  factor: Fraction,
  entry: Fraction,
  exit: Fraction,
) -> Piece<T> {
  Piece {
    entry,
    exit,
    stored_events: @stored_events.map(each => each.scale(@entry, time, factor)),
    stored_sections: @stored_sections.map(each => each.scale(@entry, time, factor)),
  }
}

// The claims above are written in terms of these definitions, which are never compiled.

// Whether this piece holds just the events and sections of `original`, with its entry moved to
// `time` and its distances multiplied by `factor`.
pub spec fn Piece.is_scaled(self, original: Piece<T>, time: Rational, factor: Rational) -> Bool {
  are_scaled(@stored_events, original.stored_events, original.entry.value(), time, factor)
    and are_scaled(@stored_sections, original.stored_sections, original.entry.value(), time, factor)
}

spec fn are_scaled<T: Owned + Copy>(
  events: [Event<T>],
  original: [Event<T>],
  from: Rational,
  to: Rational,
  factor: Rational,
) -> Bool {
  events.size == original.size
    and every at, each in events { each.is_scaled(original[at], from, to, factor) }
}

// Whether this piece is `original`, moved and stretched so that the marks go with the events.
spec fn Piece.is_fitted(self, original: Piece<T>) -> Bool {
  length = original.distance()
  factor = if length.top == 0 { rational.whole(1) } else { @distance().over(length) }
  length.times(factor) == @distance() and @is_scaled(original, @entry.value(), factor)
}
