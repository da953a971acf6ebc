// Looping a piece for a given length, which is a repeat that stops starting things at that length.

part of timelines

// Why a piece can't be looped to that length. These aren't cases of BadCount, since new ones would
// break a user's `match`.
pub type BadLoop = length_not_positive | exit_not_after_entry | too_many_rounds

BadLoop is Shown {
  fn text(self) -> Text {
    match self {
      :length_not_positive => "a loop's length has to be more than 0"
      :exit_not_after_entry => "a piece can only be looped if its exit is after its entry"
      :too_many_rounds => "that loop would need more rounds than a repeat allows"
    }
  }
}

// Repeats the piece once for each round that enters less than `length` after its entry, and puts
// the exit there. An event or a section that would start at that exit or later is left out. The
// others aren't cut, so they may go on past it.
pub fn Piece.loop(self, length: Fraction) -> Piece<T> fails BadLoop {
  period = @length()
  if not Fraction(0).is_less_than(length) { fail :length_not_positive }
  if not Fraction(0).is_less_than(period) { fail :exit_not_after_entry }

  rounds = (length.div(period) else never).ceiling() else fail :too_many_rounds
  repeated = @repeat(rounds) catch _ { fail :too_many_rounds }
  repeated.ending_at(@entry.add(length))
}

// Sets the exit, and leaves out whatever starts there or later.
fn Piece.ending_at(take self, exit: Fraction) -> Piece<T> {
  @contents.retain(each => each.span.start.is_less_than(exit))
  @labels.retain(label => label.span.start.is_less_than(exit))
  @exit = exit
  self
}
