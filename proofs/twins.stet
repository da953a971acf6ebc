// A section is always where an event that was given the same span would be. Nothing here is
// compiled.
//
// A piece's twin has the same marks, and an event in place of each section. Arranging both in the
// same way leaves them twins, so that holds after any number of steps.

part of timelines

spec fn are_twins(piece: Piece<Int>, twin: Piece<Int>) -> Bool {
  piece.entry == twin.entry
    and piece.exit == twin.exit
    and line_up(piece.stored_sections, twin.stored_events)
}

spec fn line_up(sections: [StoredSection], events: [Event<Int>]) -> Bool {
  opaque
  sections.size == events.size and every at, section in sections { coincide(section, events[at]) }
}

spec fn coincide(section: StoredSection, each: Event<Int>) -> Bool {
  section.span.start.value() == each.span.start.value()
    and section.span.end.value() == each.span.end.value()
    and section.is_partial() == each.is_partial()
}

pub proof fn twins_stay_twins_when_marked(
  piece: Piece<Int>,
  twin: Piece<Int>,
  entry: Fraction,
  exit: Fraction,
) {
  require are_twins(piece, twin)
  claim are_twins(piece.with_marks(entry, exit), twin.with_marks(entry, exit))
}

pub proof fn twins_stay_twins_when_scaled(piece: Piece<Int>, twin: Piece<Int>, factor: Fraction) {
  require are_twins(piece, twin)
  claim are_twins(piece.stretch(factor), twin.stretch(factor))
  claim are_twins(piece.reverse(), twin.reverse())

  // A stretch's exit is known by its distance from the entry.
  marks_agree(piece.stretch(factor), twin.stretch(factor))

  // The two are stretched alike.
  scaled_line_up(piece, twin, piece.entry.value(), factor.value())
}

pub proof fn twins_stay_twins_when_fitted(
  piece: Piece<Int>,
  twin: Piece<Int>,
  entry: Fraction,
  exit: Fraction,
) {
  require are_twins(piece, twin)
  claim if piece.fit(entry, exit) returns fitted and twin.fit(entry, exit) returns fitted_twin {
    are_twins(fitted, fitted_twin)
  }

  // The two have the same marks, so they need the same factor.
  length = piece.distance()
  gap = exit.value().minus(entry.value())
  scaled_line_up(
    piece,
    twin,
    entry.value(),
    if length.top == 0 { rational.whole(1) } else { gap.over(length) },
  )
}

pub proof fn twins_stay_twins_when_combined(
  piece: Piece<Int>,
  twin: Piece<Int>,
  other: Piece<Int>,
  other_twin: Piece<Int>,
  time: Fraction,
) {
  require are_twins(piece, twin), are_twins(other, other_twin)
  claim are_twins(piece.then(other), twin.then(other_twin))
  claim are_twins(piece.layer(other), twin.layer(other_twin))
  claim are_twins(piece.place(other, time), twin.place(other_twin, time))

  (joined, joined_twin) = (piece.then(other), twin.then(other_twin))
  marks_agree(joined, joined_twin)
  fraction.equal_by_value(piece.layer(other).exit, twin.layer(other_twin).exit)
  overlays_line_up(piece, twin, other, other_twin, piece.exit.value())
  overlays_line_up(piece, twin, other, other_twin, piece.entry.value())
  overlays_line_up(piece, twin, other, other_twin, time.value())
}

pub proof fn twins_stay_twins_when_repeated(piece: Piece<Int>, twin: Piece<Int>, count: Int) {
  require are_twins(piece, twin)
  claim if piece.repeat(count) returns repeated and twin.repeat(count) returns repeated_twin {
    are_twins(repeated, repeated_twin)
  }

  if piece.repeat(count) returns repeated and twin.repeat(count) returns repeated_twin {
    rounds_line_up(
      repeated.stored_sections,
      repeated_twin.stored_events,
      piece.stored_sections,
      twin.stored_events,
      piece.distance(),
    )
  }
}

pub proof fn twins_stay_twins_when_looped(piece: Piece<Int>, twin: Piece<Int>, length: Fraction) {
  require are_twins(piece, twin)
  claim if piece.loop(length) returns looped and twin.loop(length) returns looped_twin {
    are_twins(looped, looped_twin)
  }

  if piece.loop(length) returns looped and twin.loop(length) returns looped_twin {
    rounds = piece.rounds_in(length)
    marks_agree(looped, looped_twin)
    twins_stay_twins_when_repeated(piece, twin, rounds)
    starts_line_up(
      piece.repeat(rounds).stored_sections,
      twin.repeat(rounds).stored_events,
      looped.exit.value(),
    )
  }
}

pub proof fn twins_stay_twins_when_trimmed(
  piece: Piece<Int>,
  twin: Piece<Int>,
  from: Fraction?,
  to: Fraction?,
) {
  require are_twins(piece, twin)
  claim if piece.trim(from, to) returns trimmed { are_twins(trimmed, twin.trim(from, to)) }

  if piece.trim(from, to) returns trimmed and twin.trim(from, to) returns trimmed_twin {
    bounds = event.bounds_of(from, to)
    kept = piece.stored_sections.filter(section => bounds.shares_time_with(section.span))
    kept_line_up(piece.stored_sections, twin.stored_events, bounds)
    prove every at in 0..kept.size {
      coincide(trimmed.stored_sections[at], trimmed_twin.stored_events[at])
    } by {
      equal_by_times(kept[at].span, twin.events_meeting(bounds)[at].span)
      equal_by_times(trimmed.stored_sections[at].span, trimmed_twin.stored_events[at].span)
    }
  }
}

proof fn scaled_line_up(piece: Piece<Int>, twin: Piece<Int>, time: Rational, factor: Rational) {
  require are_twins(piece, twin)
  claim every a: Piece<Int> {
    every b: Piece<Int> {
      if a.is_scaled(piece, time, factor) and b.is_scaled(twin, time, factor) {
        line_up(a.stored_sections, b.stored_events)
      }
    }
  }
}

proof fn overlays_line_up(
  piece: Piece<Int>,
  twin: Piece<Int>,
  other: Piece<Int>,
  other_twin: Piece<Int>,
  time: Rational,
) {
  require are_twins(piece, twin), are_twins(other, other_twin)
  claim every a: Piece<Int> {
    every b: Piece<Int> {
      if a.is_overlay(piece, other, time) and b.is_overlay(twin, other_twin, time) {
        line_up(a.stored_sections, b.stored_events)
      }
    }
  }
}

proof fn rounds_line_up(
  sections: [StoredSection],
  events: [Event<Int>],
  first_sections: [StoredSection],
  first_events: [Event<Int>],
  period: Rational,
) {
  require line_up(first_sections, first_events), sections.size == events.size
  require first_sections.size > 0 or sections.size == 0
  require are_repeated(sections, first_sections, period), are_repeated(events, first_events, period)
  claim line_up(sections, events)

  if sections.size > first_sections.size {
    last = sections.size - 1
    rounds_line_up(sections[..last], events[..last], first_sections, first_events, period)
  }
}

proof fn kept_line_up(sections: [StoredSection], events: [Event<Int>], bounds: Bounds) {
  require line_up(sections, events)
  claim line_up(
    sections.filter(section => bounds.shares_time_with(section.span)),
    events.filter(each => bounds.shares_time_with(each.span)),
  )

  if sections.size > 0 {
    last = sections.size - 1
    kept_line_up(sections[..last], events[..last], bounds)
    equal_by_times(sections[last].span, events[last].span)
  }
}

proof fn starts_line_up(sections: [StoredSection], events: [Event<Int>], time: Rational) {
  require line_up(sections, events)
  claim line_up(starting_before(sections, time), starting_before(events, time))

  if sections.size > 0 {
    last = sections.size - 1
    starts_line_up(sections[..last], events[..last], time)
  }
}

proof fn equal_by_times(a: Span, b: Span) {
  claim (a == b) == (a.start.value() == b.start.value() and a.end.value() == b.end.value())

  fraction.equal_by_value(a.start, b.start)
  fraction.equal_by_value(a.end, b.end)
}
