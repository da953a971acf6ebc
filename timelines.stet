// Timed arrangements of any events, with entry and exit marks that are separate from their
// contents. A piece's events may begin before its entry (a lead-in) and go on past its exit (a
// tail), so they overlap its neighbors' when pieces are joined.

pub module

part sections, placing, looping, laws, playing, twins

must only panic explicitly
must terminate

import ./event { Window }
import ./fraction
import ./order { can_compare, in_order, is_listing }
import ./rational

pub type Fraction = fraction.Fraction
pub type Span = event.Span
pub type Event<T: Owned + Copy> = event.Event<T>
pub type BackwardSpan = event.BackwardSpan

// Only claims use this.
pub type Rational = rational.Rational

// The contents stay in the order that they were put in, and are only sorted when they're read. That
// order settles ties, and lets a join just append.
//
// Each section is kept as a label, which is an event whose value is the section's name. So the code
// that arranges the events arranges the sections too.
pub type Piece<T: Owned + Copy> {
  pub readonly entry: Fraction,
  pub readonly exit: Fraction,
  contents: List<Event<T>>,
  labels: List<Event<Text>>,
}
  claim every each in @contents { each.is_as_listed() }

Piece is Equal

// Why a piece can't be repeated that many times. Too many sections count as `too_many_events`,
// since a new case would break a user's `match`.
pub type BadCount = below_one | too_many_events

BadCount is Shown {
  fn text(self) -> Text {
    match self {
      :below_one => "a piece has to be played at least once"
      :too_many_events => "that many repeats would have more events than a list can hold"
    }
  }
}

// A piece whose marks are at the same time was asked to fill a gap.
pub data NoLength { gap: Fraction }

NoLength is Shown {
  fn text(self) -> Text {
    "a piece that has no length can't be stretched to a length of {@gap}"
  }
}

// The events may be in any order, and anywhere in relation to the marks. One that a window has cut
// is held as if it had been trimmed.
pub fn Piece.new(entry: Fraction, exit: Fraction, take events: List<Event<T>>) -> Piece<T> {
  claim result.entry == entry, result.exit == exit, result.contents.size == (old events).size
  claim every at, each in result.contents { each.is_held((old events)[at]) }
  claim if every each in old events { each.is_as_listed() } {
    identical(result.contents, old events)
  }

  claim result.labels.is_empty()

  for edit each in events { each.forget_piece() }
  Piece { entry, exit, contents: events, labels: [] }
}

// A piece that enters at 0, with one event that lasts until its exit.
pub fn Piece.single(take value: T, length: Fraction) -> Piece<T> fails BackwardSpan {
  claim fails == (length.value().top < 0)
  claim if succeeds {
    result.entry.value() == rational.whole(0) and result.exit == length
  }

  claim if succeeds {
    result.distance() == length.value() and result.labels.is_empty()
  }

  claim if succeeds {
    result.contents.size == 1 and result.contents[0].is_new(old value, result.entry, result.exit)
  }

  proof rational.plus_zero(length.value())
  Piece(Fraction(0), length, [Event(value, Fraction(0), length)])
}

// A piece that enters at 0 and has no events. Joining a rest of negative length steps back in time.
pub fn Piece.rest(length: Fraction) -> Piece<T> {
  claim result.entry.value() == rational.whole(0), result.exit == length
  claim result.distance() == length.value(), result.contents.is_empty(), result.labels.is_empty()

  proof rational.plus_zero(length.value())
  Piece(Fraction(0), length, [])
}

// Sets the marks, and leaves the events and sections where they are.
pub fn Piece.with_marks(take self, entry: Fraction, exit: Fraction) -> Piece<T> {
  claim result.entry == entry, result.exit == exit, identical(result.contents, old @contents)
  claim identical(result.labels, old @labels)

  Piece { entry, exit, contents: @contents, labels: @labels }
}

// The distance from the entry to the exit, which is negative if the exit comes first.
pub fn Piece.length(self) -> Fraction {
  claim result.value() == @distance()

  @exit.sub(@entry)
}

// Joins two pieces, by moving `next` so that its entry is on this one's exit. The result has this
// piece's entry and the moved exit. A lead-in of `next` overlaps the end of this piece, and this
// piece's tail overlaps the start of `next`.
pub fn Piece.then(take self, next: Piece<T>) -> Piece<T> {
  claim result.entry == old @entry
  claim result.distance() == (old self).distance().plus(next.distance())
  claim result.is_overlay(old self, next, (old @exit).value())

  exit = @exit.add(next.length())
  proof rational.plus_then_minus(@exit.value(), next.distance(), @entry.value())
  offset = @exit.sub(next.entry)
  @overlay(next, offset, exit)
}

// Plays two pieces together, by moving `other` so that its entry is on this one's. The result's
// exit is the later of the two.
pub fn Piece.layer(take self, other: Piece<T>) -> Piece<T> {
  claim result.entry == old @entry
  claim result.exit.value() == (old @exit).value().max((old @entry).value().plus(other.distance()))
  claim result.is_overlay(old self, other, (old @entry).value())

  exit = @exit.max(@entry.add(other.length()))
  offset = @entry.sub(other.entry)
  @overlay(other, offset, exit)
}

// Joins `count` copies of the piece. A count below 1 is refused, since it would remove events.
// Every copy is kept in memory, and the program stops if there's no room for them.
pub fn Piece.repeat(self, count: Int) -> Piece<T> fails BadCount {
  claim fails == (count < 1 or count * max(@contents.size, @labels.size) > Size.max_items())
  claim if succeeds {
    result.entry == @entry and result.distance() == @distance().times(rational.whole(count))
  }

  claim if succeeds { result.contents.size == count * @contents.size }
  claim if succeeds { is_repetition(result.contents, @contents, @distance()) }
  claim if succeeds { result.labels.size == count * @labels.size }
  claim if succeeds { is_repetition(result.labels, @labels, @distance()) }

  if count < 1 { fail :below_one }
  if @outgrows_a_list(count) { fail :too_many_events }
  (total, total_labels) = (count * @contents.size, count * @labels.size)

  // Asking for all the room first stops a count that can't fit before it has filled the machine.
  var contents = copy @contents, labels = copy @labels
  contents.reserve_exact(total - contents.size)
  labels.reserve_exact(total_labels - labels.size)

  length = @length()
  repeat_up_to(edit contents, total, length)
  repeat_up_to(edit labels, total_labels, length)

  distance = length.mul(Fraction(count))
  proof rational.minus_undoes_plus(@entry.value(), distance.value())
  Piece { entry: @entry, exit: @entry.add(distance), contents, labels }
}

// Multiplies every distance from the entry by `factor`, so a factor of 2 is twice as slow. A factor
// of 0 turns each event into an instant at the entry, and a negative one mirrors the piece about
// it.
pub fn Piece.stretch(self, factor: Fraction) -> Piece<T> {
  claim result.entry == @entry, result.distance() == @distance().times(factor.value())
  claim result.is_scaled(self, @entry.value(), factor.value())

  distance = @length().mul(factor)
  proof rational.minus_undoes_plus(@entry.value(), distance.value())
  @scaled(@entry, factor, @entry, @entry.add(distance))
}

// Plays the piece backward between the same marks, so its tail becomes a lead-in and its lead-in a
// tail.
pub fn Piece.reverse(self) -> Piece<T> {
  claim result.entry == @entry, result.exit == @exit
  claim result.is_scaled(self, @exit.value(), rational.whole(-1))

  @scaled(@exit, Fraction(-1), @entry, @exit)
}

// Moves and stretches the piece, with its lead-in and tail, so that its marks land on these times.
// A piece that has no length only fits where the two times are the same, and is then just moved.
pub fn Piece.fit(self, entry: Fraction, exit: Fraction) -> Piece<T> fails NoLength {
  claim fails == (@entry.value() == @exit.value() and entry.value() != exit.value())
  claim if succeeds {
    result.entry == entry and result.exit == exit and result.is_fitted(self)
  }

  gap = exit.sub(entry)
  proof {
    rational.difference_is_zero(exit.value(), entry.value())
    rational.difference_is_zero(@exit.value(), @entry.value())
    fraction.equal_by_value(entry, exit)
    rational.times_one(@distance())
    if @distance().top != 0 { rational.times_undoes_over(gap.value(), @distance()) }
  }

  factor = gap.div(@length()) else {
    if entry == exit { Fraction(1) } else { fail NoLength { gap } }
  }

  @scaled(entry, factor, entry, exit)
}

// Fits the piece between the marks of `other`. To play the two together, layer them afterward.
pub fn Piece.fit_to<T: Owned + Copy, U: Owned + Copy>(self, other: Piece<U>) -> Piece<T>
    fails NoLength {
  claim fails == (@entry.value() == @exit.value() and other.entry.value() != other.exit.value())
  claim if succeeds {
    result.entry == other.entry and result.exit == other.exit and result.is_fitted(self)
  }

  @fit(other.entry, other.exit)
}

// Removes whatever is before `from`, or at or after `to`, and leaves the marks alone. An event or a
// section that crosses either time is cut there and marked as partial. Leave out a time to keep all
// of that side.
pub fn Piece.trim(self, from: Fraction? = none, to: Fraction? = none) -> Piece<T>
    fails BackwardSpan {
  claim fails == event.is_backward(from, to)
  claim if succeeds { result.entry == @entry and result.exit == @exit }
  claim if succeeds {
    is_cut(result.contents, @shown_in(event.window_of(from, to)), event.window_of(from, to))
  }

  claim if succeeds {
    are_cut_labels(result.labels, @labels, event.window_of(from, to))
  }

  window = Window(from, to)
  Piece {
    entry: @entry,
    exit: @exit,
    contents: cut(meeting(@contents, window), window),
    labels: cut_labels(@labels, window),
  }
}

// Returns every event, in order of start. Those that start together come in the order that they
// were put in.
pub fn Piece.events(self) -> List<Event<T>> {
  claim is_permutation(result, @contents)
  claim every each in result { each.span_in_piece() == each.span }
  claim if can_compare(@contents) { is_listing(result, @contents) }

  in_order(@contents)
}

// Returns the part of `events()` from `from` up to `to`, in the same order, cut as `trim` would cut
// it. `to` isn't included, so windows that follow each other show nothing twice and miss nothing.
// Each event's `span_in_piece()` is the span that it has in `events()`.
pub fn Piece.window(self, from: Fraction, to: Fraction) -> List<Event<T>> fails BackwardSpan {
  claim fails == to.value().is_below(from.value())
  claim if succeeds {
    is_shown_in_any_order(result, @shown_in(event.window_of(from, to)), event.window_of(from, to))
  }

  claim if succeeds and can_compare(@contents) {
    is_shown_in_order(result, @shown_in(event.window_of(from, to)), event.window_of(from, to))
  }

  window = Window(from, to)
  shown = in_order(meeting(@contents, window))
  show(shown, window)
}

fn meeting<T: Owned + Copy>(events: [Event<T>], window: Window) -> List<Event<T>> {
  claim identical(result, events.filter(each => window.shares_time_with(each.span)))

  events.filter(each => window.meets(each.span))
}

fn cut<T: Owned + Copy>(events: [Event<T>], window: Window) -> List<Event<T>> {
  proved require every each in events { window.shares_time_with(each.span) }
  claim is_cut(result, events, window), every each in result { each.is_as_listed() }

  events.map(each => window.cut(each))
}

// A section doesn't show what it was cut from, so that mustn't make two pieces differ.
fn cut_labels(labels: [Event<Text>], window: Window) -> List<Event<Text>> {
  claim are_cut_labels(result, labels, window)

  meeting(labels, window).map(label => window.cut_and_forget(label))
}

fn show<T: Owned + Copy>(events: [Event<T>], window: Window) -> List<Event<T>> {
  proved require every each in events { window.shares_time_with(each.span) }
  claim is_shown(result, events, window)

  events.map(each => window.show(each))
}

// The events and sections as they are when the entry is moved to `time` and distances are
// multiplied by `factor`, with the marks that are given.
fn Piece.scaled(
  self,
  time: Fraction,
  factor: Fraction,
  entry: Fraction,
  exit: Fraction,
) -> Piece<T> {
  Piece {
    entry,
    exit,
    contents: @contents.map(each => each.scale(@entry, time, factor)),
    labels: @labels.map(each => each.scale(@entry, time, factor)),
  }
}

// Adds the events and sections of `other`, `offset` later, and sets the exit.
fn Piece.overlay(take self, other: Piece<T>, offset: Fraction, exit: Fraction) -> Piece<T> {
  Piece {
    entry: @entry,
    exit,
    contents: with_shifted(@contents, other.contents, offset),
    labels: with_shifted(@labels, other.labels, offset),
  }
}

fn with_shifted<T: Owned + Copy>(
  take events: List<Event<T>>,
  added: [Event<T>],
  offset: Fraction,
) -> List<Event<T>> {
  claim is_extension(result, old events, added, offset.value())

  events.append(added.map(each => each.shift(offset)))
  events
}

// Whether that many copies would have more events, or more sections, than a list can hold.
fn Piece.outgrows_a_list(self, count: Int) -> Bool {
  i128(count) * @contents.size > Size.max_items() or i128(count) * @labels.size > Size.max_items()
}

// Adds rounds of the events, each `period` later than the last, until there are `total` of them.
fn repeat_up_to<T: Owned + Copy>(edit events: List<Event<T>>, total: Int, period: Fraction) {
  proved require events.size <= total <= Size.max_items(), events.size > 0 or total == 0
  claim events.size == total, is_repetition(events, old events, period.value())

  round = events.size
  for at in round..total {
    // Each event is the one a round before it, a period later.
    invariant events.size == at and is_repetition(events, old events, period.value())

    events.push(events[at - round].shift(period))
  }
}

// The claims above are written in terms of these definitions, which are never compiled.

pub spec fn Piece.distance(self) -> Rational { @exit.value().minus(@entry.value()) }

// Whether this piece holds just the events and sections of `base` and of `added`, whose entry was
// moved to `time`.
pub spec fn Piece.is_overlay(self, base: Piece<T>, added: Piece<T>, time: Rational) -> Bool {
  offset = time.minus(added.entry.value())
  is_extension(@contents, base.contents, added.contents, offset)
    and is_extension(@labels, base.labels, added.labels, offset)
}

// Whether this piece holds just the events and sections of `original`, with its entry moved to
// `time` and its distances multiplied by `factor`.
pub spec fn Piece.is_scaled(self, original: Piece<T>, time: Rational, factor: Rational) -> Bool {
  are_scaled(@contents, original.contents, original.entry.value(), time, factor)
    and are_scaled(@labels, original.labels, original.entry.value(), time, factor)
}

spec fn are_scaled<T: Owned + Copy>(
  events: [Event<T>],
  original: [Event<T>],
  from: Rational,
  to: Rational,
  factor: Rational,
) -> Bool {
  events.size == original.size
    and every at, each in events { each.is_scaled(original[at], from, to, factor) }
}

// Whether this piece is `original`, moved and stretched so that the marks go with the events.
spec fn Piece.is_fitted(self, original: Piece<T>) -> Bool {
  length = original.distance()
  factor = if length.top == 0 { rational.whole(1) } else { @distance().over(length) }
  length.times(factor) == @distance() and @is_scaled(original, @entry.value(), factor)
}

spec fn is_extension<T: Owned + Copy>(
  events: [Event<T>],
  base: [Event<T>],
  added: [Event<T>],
  offset: Rational,
) -> Bool {
  events.size == base.size + added.size
    and identical(events[..base.size], base)
    and every at in base.size..events.size { events[at].is_shifted(added[at - base.size], offset) }
}

// Whether the events begin with `first`, and each round after that is `period` later than the last.
spec fn is_repetition<T: Owned + Copy>(
  events: [Event<T>],
  first: [Event<T>],
  period: Rational,
) -> Bool {
  events.size >= first.size
    and identical(events[..first.size], first)
    and every at in first.size..events.size {
      events[at].is_shifted(events[at - first.size], period)
    }
}

spec fn Piece.shown_in(self, window: Window) -> [Event<T>] {
  @contents.filter(each => window.shares_time_with(each.span))
}

spec fn is_cut<T: Owned + Copy>(parts: [Event<T>], events: [Event<T>], window: Window) -> Bool {
  parts.size == events.size and every at, part in parts { part.is_cut(events[at], window) }
}

spec fn are_cut_labels(parts: [Event<Text>], labels: [Event<Text>], window: Window) -> Bool {
  kept = labels.filter(label => window.shares_time_with(label.span))
  parts.size == kept.size and every at, part in parts {
    part.is_part_of(kept[at], window) and part.whole() == part.span
  }
}

spec fn is_shown<T: Owned + Copy>(parts: [Event<T>], events: [Event<T>], window: Window) -> Bool {
  parts.size == events.size and every at, part in parts { part.is_shown(events[at], window) }
}

spec fn is_shown_in_order<T: Owned + Copy>(
  parts: [Event<T>],
  events: [Event<T>],
  window: Window,
) -> Bool {
  any listed: List<Event<T>> {
    is_listing(listed, events) and is_shown(parts, listed, window)
  }
}

spec fn is_shown_in_any_order<T: Owned + Copy>(
  parts: [Event<T>],
  events: [Event<T>],
  window: Window,
) -> Bool {
  any reordered: List<Event<T>> {
    is_permutation(reordered, events) and is_shown(parts, reordered, window)
  }
}
