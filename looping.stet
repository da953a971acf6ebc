// Looping a piece for a given length, which is a repeat that stops starting things at that length.

part of timelines

// Why a piece can't be looped to that length. These aren't cases of BadCount, since new ones would
// break a user's `match`.
pub type BadLoop = length_not_positive | exit_not_after_entry | too_many_rounds | too_short

BadLoop is Shown {
  fn text(self) -> Text {
    match self {
      :length_not_positive => "a loop's length has to be more than 0"
      :exit_not_after_entry => "a piece can only be looped if its exit is after its entry"
      :too_many_rounds => "that loop would need more rounds than a repeat allows"
      :too_short => "that loop would lose an event or a section, so loop for longer or trim first"
    }
  }
}

// Repeats the piece once for each round that enters less than `length` after its entry, and puts
// the exit there. A copy of an event or a section that would start at that exit or later is left
// out. The others aren't cut, so they may go on past it. A loop that would have no copy of one is
// refused, since only trimming may remove it.
pub fn Piece.loop(self, length: Fraction) -> Piece<T> fails BadLoop {
  claim if length.value().top <= 0 {
    fails :length_not_positive
  } else if not @entry.value().is_below(@exit.value()) {
    fails :exit_not_after_entry
  } else if not @can_repeat(@rounds_in(length)) {
    fails :too_many_rounds
  } else if not @starts_all_before(@entry.value().plus(length.value())) {
    fails :too_short
  } else {
    succeeds
  }

  claim if succeeds {
    result.entry == @entry and result.distance() == length.value()
  }

  claim if succeeds { result.holds_start_of(@repeat(@rounds_in(length))) }

  period = @length()
  proof rational.difference_is_positive(@exit.value(), @entry.value())
  if not Fraction(0).is_less_than(length) { fail :length_not_positive }
  if not Fraction(0).is_less_than(period) { fail :exit_not_after_entry }

  proof rational.quotient_is_positive(length.value(), period.value())
  rounds = (length.div(period) else never).ceiling() else fail :too_many_rounds
  if @outgrows_a_list(rounds) { fail :too_many_rounds }

  // No copy starts earlier than the first round's, so this refusal doesn't need the other rounds.
  exit = @entry.add(length)
  if any_is_late(@stored_events, exit) or any_is_late(@stored_sections, exit) { fail :too_short }

  repeated = @repeat(rounds) catch _ { never }
  proof rational.minus_undoes_plus(@entry.value(), length.value())
  repeated.ending_at(exit, self)
}

// Sets the exit of a repeat of `first`, and leaves out whatever starts there or later.
fn Piece.ending_at(take self, exit: Fraction, first: Piece<T>) -> Piece<T> {
  proved require @begins_with(first), first.starts_all_before(exit.value())
  claim result.entry == old @entry, result.exit == exit, result.begins_with(first)
  claim identical(result.stored_events, starting_before(old @stored_events, exit.value()))
  claim identical(result.stored_sections, starting_before(old @stored_sections, exit.value()))

  drop_late(edit @stored_events, first.stored_events.size, exit)
  drop_late(edit @stored_sections, first.stored_sections.size, exit)
  @exit = exit
  self
}

fn any_is_late<T: Owned + Copy>(events: [Event<T>], exit: Fraction) -> Bool {
  events.any(each => not each.span.start.is_less_than(exit))
}

// Leaves out the events that start at `exit` or later. The first round is known to have none, and
// comparing its starts again could double the time that a short loop takes.
fn drop_late<T: Owned + Copy>(edit events: List<Event<T>>, round: Size, exit: Fraction) {
  proved require round <= events.size, all_start_before(events[..round], exit.value())
  claim identical(events, starting_before(old events, exit.value()))
  claim begins_with(events, (old events)[..round])

  var kept = round
  for at in round..events.size {
    invariant events.size == (old events).size and round <= kept <= at
    invariant identical(events[..round], (old events)[..round])
    invariant identical(events[..kept], starting_before((old events)[..at], exit.value()))
    invariant identical(events[at..], (old events)[at..])

    if events[at].span.start.is_less_than(exit) {
      events.swap(kept, at)
      kept += 1
    }
  }

  events.truncate(kept)
}

// The claims above are written in terms of these definitions, which are never compiled.

// How many rounds it takes to cover that length, or 0 if the piece's exit isn't after its entry.
spec fn Piece.rounds_in(self, length: Fraction) -> Int {
  if @distance().top > 0 { length.value().over(@distance()).ceiling() } else { 0 }
}

spec fn Piece.can_repeat(self, count: Int) -> Bool {
  count <= Int.max_value()
    and count * max(@stored_events.size, @stored_sections.size) <= Size.max_items()
}

spec fn Piece.starts_all_before(self, time: Rational) -> Bool {
  all_start_before(@stored_events, time) and all_start_before(@stored_sections, time)
}

spec fn all_start_before<T: Owned + Copy>(events: [Event<T>], time: Rational) -> Bool {
  every each in events { each.span.start.value().is_below(time) }
}

// Whether this piece holds just those events and sections of `longer` that start before its exit.
spec fn Piece.holds_start_of(self, longer: Piece<T>) -> Bool {
  identical(@stored_events, starting_before(longer.stored_events, @exit.value()))
    and identical(@stored_sections, starting_before(longer.stored_sections, @exit.value()))
}

spec fn starting_before<T: Owned + Copy>(events: [Event<T>], time: Rational) -> [Event<T>] {
  events.filter(each => each.span.start.value().is_below(time))
}
