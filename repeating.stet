// Repeating a piece a given number of times.

part of timelines

// Why a piece can't be repeated that many times. Too many sections count as `too_many_events`,
// since a new case would break a user's `match`.
pub type BadCount = below_one | too_many_events

BadCount is Shown {
  fn text(self) -> Text {
    match self {
      :below_one => "a piece has to be played at least once"
      :too_many_events => "that many repeats would have more events than a list can hold"
    }
  }
}

// Joins `count` copies of the piece. A count below 1 is refused, since it would remove events.
// Every copy is kept in memory, and the program stops if there's no room for them.
pub fn Piece.repeat(self, count: Int) -> Piece<T> fails BadCount {
  claim fails
    == (count < 1 or count * max(@stored_events.size, @stored_sections.size) > Size.max_items())
  claim if succeeds {
    result.entry == @entry and result.distance() == @distance().times(rational.whole(count))
  }

  claim if succeeds { result.stored_events.size == count * @stored_events.size }
  claim if succeeds {
    are_repeated(result.stored_events, @stored_events, @distance())
  }

  claim if succeeds { result.stored_sections.size == count * @stored_sections.size }
  claim if succeeds {
    are_repeated(result.stored_sections, @stored_sections, @distance())
  }

  if count < 1 { fail :below_one }
  if @outgrows_a_list(count) { fail :too_many_events }
  (total_events, total_sections) = (count * @stored_events.size, count * @stored_sections.size)

  // Asking for all the room first stops a count that can't fit before it has filled the machine.
  var events = copy @stored_events, sections = copy @stored_sections
  events.reserve_exact(total_events - events.size)
  sections.reserve_exact(total_sections - sections.size)

  length = @length()
  repeat_up_to(edit events, total_events, length)
  repeat_up_to(edit sections, total_sections, length)

  distance = length.mul(Fraction(count))
  proof rational.minus_undoes_plus(@entry.value(), distance.value())
  Piece {
    entry: @entry,
    exit: @entry.add(distance),
    stored_events: events,
    stored_sections: sections,
  }
}

// Whether that many copies would have more events, or more sections, than a list can hold.
fn Piece.outgrows_a_list(self, count: Int) -> Bool {
  i128(count) * @stored_events.size > Size.max_items()
    or i128(count) * @stored_sections.size > Size.max_items()
}

// Adds rounds of the events, each `period` later than the last, until there are `total` of them.
fn repeat_up_to<T: Owned + Copy>(edit events: List<Event<T>>, total: Int, period: Fraction) {
  proved require events.size <= total <= Size.max_items(), events.size > 0 or total == 0
  claim events.size == total, are_repeated(events, old events, period.value())

  round = events.size
  for at in round..total {
    // Each event is the one a round before it, a period later.
    invariant events.size == at and are_repeated(events, old events, period.value())

    events.push(events[at - round].shift(period))
  }
}

// The claims above are written in terms of these definitions, which are never compiled.

// Whether the events begin with `first`, and each round after that is `period` later than the last.
spec fn are_repeated<T: Owned + Copy>(
  events: [Event<T>],
  first: [Event<T>],
  period: Rational,
) -> Bool {
  begins_with(events, first) and every at in first.size..events.size {
    events[at].is_shifted(events[at - first.size], period)
  }
}
