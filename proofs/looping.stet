// What a loop keeps, what it leaves out and when it's too short. Nothing here is compiled.

part of timelines

// A loop has just the rounds that enter before its exit. `earlier` is how many come before one.
pub proof fn a_loop_has_the_rounds_that_enter_in_time(
  piece: Piece<Int>,
  length: Fraction,
  earlier: Int,
) {
  spec entry = piece.entry.value().plus(piece.distance().times(rational.whole(earlier)))
  claim if piece.loop(length) returns looped {
    (earlier < piece.rounds_in(length)) == entry.is_below(looped.exit.value())
  }

  if piece.loop(length) returns looped {
    offset = piece.distance().times(rational.whole(earlier))
    rational.ceiling_counts_multiples(length.value(), piece.distance(), earlier)
    rational.minus_undoes_plus(piece.entry.value(), looped.exit.value())
    rational.plus_keeps_order(offset, length.value(), piece.entry.value())
  }
}

// A cymbal is never chopped off, and nothing new starts once the next piece has taken over.
pub proof fn a_loop_cuts_nothing_and_starts_nothing_late(piece: Piece<Int>, length: Fraction) {
  claim if piece.loop(length) returns looped {
    every each in looped.stored_events {
      each.span.start.value().is_below(looped.exit.value())
        and is_copy_of_one(each, piece.stored_events)
    }
  }

  if piece.loop(length) returns looped {
    repeated = piece.repeat(piece.rounds_in(length))
    prove every at in 0..repeated.stored_events.size {
      is_copy_of_one(repeated.stored_events[at], piece.stored_events)
    } by {
      rounds_are_copies(repeated.stored_events, piece.stored_events, piece.distance(), at)
    }

    only_what_starts_before(repeated.stored_events, looped.exit.value())
  }
}

// Whether the event is one of those, moved as a whole.
spec fn is_copy_of_one(each: Event<Int>, originals: [Event<Int>]) -> Bool {
  any original in originals {
    any offset: Rational { each.is_shifted(original, offset) }
  }
}

proof fn only_what_starts_before(events: [Event<Int>], time: Rational) {
  spec kept = starting_before(events, time)
  claim every each in kept { each.span.start.value().is_below(time) and events.has(each) }
}

proof fn rounds_are_copies(events: [Event<Int>], first: [Event<Int>], period: Rational, at: Int) {
  require are_repeated(events, first, period), first.size > 0, 0 <= at < events.size
  require every each in first { each.has_no_window_cut() }
  claim is_copy_of_one(events[at], first)
  decreases at

  if at < first.size {
    // An event of the first round is itself, moved by 0.
    rational.plus_zero(first[at].span.start.value())
  } else {
    earlier = events[at - first.size]
    rounds_are_copies(events, first, period, at - first.size)
    prove every original in first {
      every offset: Rational {
        if earlier.is_shifted(original, offset) {
          events[at].is_shifted(original, offset.plus(period))
        }
      }
    } by {
      event.shifts_add(original, earlier, events[at], offset, period)
    }
  }
}

// Only trimming removes anything, so a loop has each event and section that its piece had.
pub proof fn a_loop_loses_nothing(piece: Piece<Int>, length: Fraction) {
  claim if piece.loop(length) returns looped { looped.begins_with(piece) }
}

// A loop is only too short if something of its piece would come too late in every round.
pub proof fn a_loop_is_only_too_short_if_it_would_lose_something(
  piece: Piece<Int>,
  length: Fraction,
) {
  spec exit = piece.entry.value().plus(length.value())
  claim if piece.loop(length) fails :too_short {
    (any each in piece.stored_events { is_always_late(each.span, piece.distance(), exit) })
      or any section in piece.stored_sections {
        is_always_late(section.span, piece.distance(), exit)
      }
  }

  if piece.loop(length) fails :too_short {
    rational.difference_is_positive(piece.exit.value(), piece.entry.value())
    later_rounds_are_late_too(piece.distance(), exit)
  }
}

spec fn is_always_late(span: Span, period: Rational, exit: Rational) -> Bool {
  every round: Int {
    if round >= 0 {
      not span.start.value().plus(period.times(rational.whole(round))).is_below(exit)
    }
  }
}

proof fn later_rounds_are_late_too(period: Rational, exit: Rational) {
  require period.top > 0
  claim every span: Span {
    if not span.start.value().is_below(exit) { is_always_late(span, period, exit) }
  }

  prove every start: Rational {
    every round: Int {
      if round >= 0 {
        not start.plus(period.times(rational.whole(round))).is_below(start)
      }
    }
  } by {
    rational.multiples_never_go_back(start, period, round)
  }
}
