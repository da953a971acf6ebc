// Laws that compare several calls. Nothing here is compiled.

part of timelines

pub proof fn joining_is_associative(a: Piece<Int>, b: Piece<Int>, c: Piece<Int>) {
  claim a.then(b).then(c) == a.then(b.then(c))

  (ab, bc) = (a.then(b), b.then(c))
  (left, right) = (ab.then(c), a.then(bc))
  rational.plus_associates(a.distance(), b.distance(), c.distance())
  marks_agree(left, right)
  offsets_add(a, b, c, ab)
  extensions_associate(
    a.contents,
    b.contents,
    c.contents,
    ab.contents,
    bc.contents,
    left.contents,
    right.contents,
    a.exit.value().minus(b.entry.value()),
    b.exit.value().minus(c.entry.value()),
  )

  // The same goes for the sections.
  extensions_associate(
    a.labels,
    b.labels,
    c.labels,
    ab.labels,
    bc.labels,
    left.labels,
    right.labels,
    a.exit.value().minus(b.entry.value()),
    b.exit.value().minus(c.entry.value()),
  )
}

// A player that follows the list never has to go back in time.
pub proof fn the_list_never_goes_back(piece: Piece<Int>, earlier: Int, later: Int) {
  spec listed = piece.events()
  claim if can_compare(piece.contents) and 0 <= earlier <= later < listed.size {
    not listed[later].span.start.value().is_below(listed[earlier].span.start.value())
  }
}

// Events that start together are never swapped, as a note's release and its next strike might be.
pub proof fn ties_are_never_swapped(piece: Piece<Int>, time: Fraction) {
  claim if can_compare(piece.contents) {
    piece.events().filter(each => each.span.start == time)
      == piece.contents.filter(each => each.span.start == time)
  }

  if can_compare(piece.contents) {
    tied = piece.contents.filter(each => each.span.start == time)
    order.sorted_is_its_own_listing(tied)
    order.filter_keeps_listing(
      piece.events(),
      piece.contents,
      tied,
      each => each.span.start == time,
    )
  }
}

// A window is the event list, less what shares no time with it, and with the rest cut to fit.
// Each part's span in the piece is the span that its event has in the list.
pub proof fn window_is_part_of_the_list(piece: Piece<Int>, from: Fraction, to: Fraction) {
  spec window = event.window_of(from, to)
  claim if can_compare(piece.contents) and piece.window(from, to) returns parts {
    is_shown(parts, piece.events().filter(each => window.shares_time_with(each.span)), window)
  }

  if can_compare(piece.contents) {
    prove every shown: List<Event<Int>> {
      if is_listing(shown, piece.shown_in(window)) {
        identical(shown, piece.events().filter(each => window.shares_time_with(each.span)))
      }
    } by {
      order.filter_keeps_listing(
        piece.events(),
        piece.contents,
        shown,
        each => window.shares_time_with(each.span),
      )
    }
  }
}

// Chorus 2 is the second section of that name in the list, and the calls for every chorus go
// through just those that the list has, in its order.
pub proof fn picking_follows_the_list(piece: Piece<Int>, name: Str, number: Int) {
  spec named = piece.sections().filter(each => each.name == name)
  claim if can_compare(piece.labels) { describe(named, piece.labels_named(name)) }
  claim if can_compare(piece.labels) and piece.section(name, number) returns picked {
    picked == named[number - 1]
  }

  if can_compare(piece.labels) {
    prove every listed: List<Event<Text>> {
      if is_listing(listed, piece.labels) and describe(piece.sections(), listed) {
        describe(named, piece.labels_named(name))
      }
    } by {
      order.filter_keeps_listing(
        listed,
        piece.labels,
        piece.labels_named(name),
        label => label.value == name,
      )
      filter_keeps_describing(piece.sections(), listed, name)
    }
  }
}

// A loop has just the rounds that enter before its exit. `earlier` is how many come before one.
pub proof fn a_loop_has_the_rounds_that_enter_in_time(
  piece: Piece<Int>,
  length: Fraction,
  earlier: Int,
) {
  spec entry = piece.entry.value().plus(piece.distance().times(rational.whole(earlier)))
  claim if piece.loop(length) returns looped {
    (earlier < piece.rounds_in(length)) == entry.is_below(looped.exit.value())
  }

  if piece.loop(length) returns looped {
    offset = piece.distance().times(rational.whole(earlier))
    rational.ceiling_counts_multiples(length.value(), piece.distance(), earlier)
    rational.minus_undoes_plus(piece.entry.value(), looped.exit.value())
    rational.plus_keeps_order(offset, length.value(), piece.entry.value())
  }
}

// A cymbal is never chopped off, and nothing new starts once the next piece has taken over.
pub proof fn a_loop_cuts_nothing_and_starts_nothing_late(piece: Piece<Int>, length: Fraction) {
  claim if piece.loop(length) returns looped {
    every each in looped.contents {
      each.span.start.value().is_below(looped.exit.value()) and is_copy_of_one(each, piece.contents)
    }
  }

  if piece.loop(length) returns looped {
    repeated = piece.repeat(piece.rounds_in(length))
    prove every at in 0..repeated.contents.size {
      is_copy_of_one(repeated.contents[at], piece.contents)
    } by {
      rounds_are_copies(repeated.contents, piece.contents, piece.distance(), at)
    }

    just_what_starts_before(repeated.contents, looped.exit.value())
  }
}

// Only trimming removes anything, so a loop has each event and section that its piece had.
pub proof fn a_loop_loses_nothing(piece: Piece<Int>, length: Fraction) {
  claim if piece.loop(length) returns looped { looped.extends(piece) }
}

// A loop is only too short if something of its piece would come too late in every round.
pub proof fn a_loop_is_only_too_short_if_it_would_lose_something(
  piece: Piece<Int>,
  length: Fraction,
) {
  spec exit = piece.entry.value().plus(length.value())
  claim if piece.loop(length) fails :too_short {
    (any each in piece.contents { is_always_late(each.span, piece.distance(), exit) })
      or any label in piece.labels { is_always_late(label.span, piece.distance(), exit) }
  }

  if piece.loop(length) fails :too_short {
    rational.difference_is_positive(piece.exit.value(), piece.entry.value())
    later_rounds_are_late_too(piece.distance(), exit)
  }
}

proof fn later_rounds_are_late_too(period: Rational, exit: Rational) {
  require period.top > 0
  claim every span: Span {
    if not span.start.value().is_below(exit) { is_always_late(span, period, exit) }
  }

  prove every start: Rational {
    every round: Int {
      if round >= 0 {
        not start.plus(period.times(rational.whole(round))).is_below(start)
      }
    }
  } by {
    rational.multiples_never_go_back(start, period, round)
  }
}

spec fn is_always_late(span: Span, period: Rational, exit: Rational) -> Bool {
  every round: Int {
    if round >= 0 {
      not span.start.value().plus(period.times(rational.whole(round))).is_below(exit)
    }
  }
}

// Whether the event is one of those, moved as a whole.
spec fn is_copy_of_one(each: Event<Int>, originals: [Event<Int>]) -> Bool {
  any original in originals {
    any offset: Rational { each.is_shifted(original, offset) }
  }
}

proof fn just_what_starts_before(events: [Event<Int>], time: Rational) {
  spec kept = starting_before(events, time)
  claim every each in kept { each.span.start.value().is_below(time) and events.has(each) }
  claim every each in events {
    if each.span.start.value().is_below(time) { kept.has(each) }
  }
}

proof fn rounds_are_copies(events: [Event<Int>], first: [Event<Int>], period: Rational, at: Int) {
  require is_repetition(events, first, period), first.size > 0, 0 <= at < events.size
  require every each in first { each.is_as_listed() }
  claim is_copy_of_one(events[at], first)
  decreases at

  if at < first.size {
    // An event of the first round is itself, moved by 0.
    rational.plus_zero(first[at].span.start.value())
  } else {
    earlier = events[at - first.size]
    rounds_are_copies(events, first, period, at - first.size)
    prove every original in first {
      every offset: Rational {
        if earlier.is_shifted(original, offset) {
          events[at].is_shifted(original, offset.plus(period))
        }
      }
    } by {
      event.shifts_add(original, earlier, events[at], offset, period)
    }
  }
}

proof fn filter_keeps_describing(sections: [Section], labels: [Event<Text>], name: Str) {
  require describe(sections, labels)
  claim describe(
    sections.filter(each => each.name == name),
    labels.filter(label => label.value == name),
  )

  if labels.size > 0 {
    filter_keeps_describing(sections[..labels.size - 1], labels[..labels.size - 1], name)
  }
}

proof fn marks_agree(a: Piece<Int>, b: Piece<Int>) {
  require a.entry == b.entry, a.distance() == b.distance()
  claim a.exit == b.exit

  rational.minus_undoes_plus(a.entry.value(), a.exit.value())
  rational.minus_undoes_plus(b.entry.value(), b.exit.value())
  fraction.equal_by_value(a.exit, b.exit)
}

// Moving c to the end of a and b is moving it to the end of b, and then moving it along with b.
proof fn offsets_add(a: Piece<Int>, b: Piece<Int>, c: Piece<Int>, ab: Piece<Int>) {
  require ab.entry == a.entry, ab.distance() == a.distance().plus(b.distance())
  claim ab.exit.value().minus(c.entry.value())
    == b.exit.value().minus(c.entry.value()).plus(a.exit.value().minus(b.entry.value()))

  (start, middle) = (a.entry.value(), a.exit.value())
  rational.minus_undoes_plus(start, ab.exit.value())
  rational.minus_undoes_plus(start, middle)
  rational.plus_associates(start, a.distance(), b.distance())

  // The joined exit is b's length past a's exit. The rest regroups that sum.
  prove ab.exit.value() == middle.plus(b.distance())
  rational.plus_associates(middle, b.exit.value(), b.entry.value().negated())
  rational.plus_associates(b.exit.value(), middle, b.entry.value().negated())
  rational.plus_then_minus(b.exit.value(), middle.minus(b.entry.value()), c.entry.value())
}

proof fn extensions_associate<T: Owned + Copy + Equal>(
  a: [Event<T>],
  b: [Event<T>],
  c: [Event<T>],
  ab: [Event<T>],
  bc: [Event<T>],
  left: [Event<T>],
  right: [Event<T>],
  b_offset: Rational,
  c_offset: Rational,
) {
  require is_extension(ab, a, b, b_offset), is_extension(left, ab, c, c_offset.plus(b_offset))
  require is_extension(bc, b, c, c_offset), is_extension(right, a, bc, b_offset)
  claim left == right

  prove every at in 0..left.size { left[at] == right[at] } by {
    if at >= ab.size {
      event.shifts_add(c[at - ab.size], bc[at - a.size], right[at], c_offset, b_offset)
      event.shift_is_unique(c[at - ab.size], left[at], right[at], c_offset.plus(b_offset))
    } else if at >= a.size {
      event.shift_is_unique(b[at - a.size], left[at], right[at], b_offset)
    }
  }
}
