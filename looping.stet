// Looping a piece for a given length, which is a repeat that stops starting things at that length.

part of timelines

// Why a piece can't be looped to that length. These aren't cases of BadCount, since new ones would
// break a user's `match`.
pub type BadLoop = length_not_positive | exit_not_after_entry | too_many_rounds

BadLoop is Shown {
  fn text(self) -> Text {
    match self {
      :length_not_positive => "a loop's length has to be more than 0"
      :exit_not_after_entry => "a piece can only be looped if its exit is after its entry"
      :too_many_rounds => "that loop would need more rounds than a repeat allows"
    }
  }
}

// Repeats the piece once for each round that enters less than `length` after its entry, and puts
// the exit there. An event or a section that would start at that exit or later is left out. The
// others aren't cut, so they may go on past it.
pub fn Piece.loop(self, length: Fraction) -> Piece<T> fails BadLoop {
  claim if length.value().top <= 0 {
    fails :length_not_positive
  } else if not @entry.value().is_below(@exit.value()) {
    fails :exit_not_after_entry
  } else if not @can_repeat(@rounds_in(length)) {
    fails :too_many_rounds
  } else {
    succeeds
  }

  claim if succeeds {
    result.entry == @entry and result.distance() == length.value()
  }

  claim if succeeds { result.holds_start_of(@repeat(@rounds_in(length))) }

  period = @length()
  proof rational.difference_is_positive(@exit.value(), @entry.value())
  if not Fraction(0).is_less_than(length) { fail :length_not_positive }
  if not Fraction(0).is_less_than(period) { fail :exit_not_after_entry }

  proof rational.quotient_is_positive(length.value(), period.value())
  rounds = (length.div(period) else never).ceiling() else fail :too_many_rounds
  repeated = @repeat(rounds) catch _ { fail :too_many_rounds }
  proof rational.minus_undoes_plus(@entry.value(), length.value())
  repeated.ending_at(@entry.add(length))
}

// Sets the exit, and leaves out whatever starts there or later.
fn Piece.ending_at(take self, exit: Fraction) -> Piece<T> {
  claim result.entry == old @entry, result.exit == exit
  claim identical(result.contents, starting_before(old @contents, exit.value()))
  claim identical(result.labels, starting_before(old @labels, exit.value()))

  @contents.retain(each => each.span.start.is_less_than(exit))
  @labels.retain(label => label.span.start.is_less_than(exit))
  @exit = exit
  self
}

// The claims above are written in terms of these definitions, which are never compiled.

// How many rounds it takes to cover that length, or 0 if the piece's exit isn't after its entry.
spec fn Piece.rounds_in(self, length: Fraction) -> Int {
  if @distance().top > 0 { length.value().over(@distance()).ceiling() } else { 0 }
}

spec fn Piece.can_repeat(self, count: Int) -> Bool {
  count <= Int.max_value() and count * max(@contents.size, @labels.size) <= Size.max_items()
}

// Whether this piece holds just those events and sections of `longer` that start before its exit.
spec fn Piece.holds_start_of(self, longer: Piece<T>) -> Bool {
  identical(@contents, starting_before(longer.contents, @exit.value()))
    and identical(@labels, starting_before(longer.labels, @exit.value()))
}

spec fn starting_before<T: Owned + Copy>(events: [Event<T>], time: Rational) -> [Event<T>] {
  events.filter(each => each.span.start.value().is_below(time))
}
