// An event is a value of the user's own, and the span of time that it takes.

import ./fraction { Fraction }
import ./rational { Rational }

// The times from start up to end, which isn't included. If the two are equal, it's an instant.
pub type Span { pub readonly start: Fraction, pub readonly end: Fraction }
  claim not @end.value().is_below(@start.value())

Span is Equal

// Something was given an end that comes before its start.
pub data BackwardSpan { start: Fraction, end: Fraction }

BackwardSpan is Shown {
  fn text(self) -> Text { "a span can't start at {@start} and end earlier, at {@end}" }
}

fn Span.new(start: Fraction, end: Fraction) -> Span fails BackwardSpan {
  claim fails == end.value().is_below(start.value())
  claim if succeeds { result.start == start and result.end == end }

  if end.is_less_than(start) { fail BackwardSpan { start, end } }
  Span { start, end }
}

pub fn Span.length(self) -> Fraction {
  claim result.value() == @end.value().minus(@start.value())

  @end.sub(@start)
}

fn Span.shift(self, offset: Fraction) -> Span {
  claim result.is_shifted(self, offset.value())

  proof rational.plus_keeps_order(@end.value(), @start.value(), offset.value())
  Span { start: @start.add(offset), end: @end.add(offset) }
}

// A negative factor turns the span around, so that its end becomes its start.
fn Span.scale(self, from: Fraction, to: Fraction, factor: Fraction) -> Span {
  claim result.is_scaled(self, from.value(), to.value(), factor.value())

  start = to.add(@start.sub(from).mul(factor))
  end = to.add(@end.sub(from).mul(factor))
  proof rational.scaling_keeps_or_turns_order(
    @start.value(),
    @end.value(),
    from.value(),
    to.value(),
    factor.value(),
  )

  // The sign gives their order. Comparing them would multiply their terms, which may be long.
  if factor.is_less_than(Fraction(0)) {
    Span { start: end, end: start }
  } else {
    Span { start, end }
  }
}

// A span prints as "1/2..2", or as "1/2" if it's an instant.
Span is Shown {
  fn text(self) -> Text {
    if @start == @end { "{@start}" } else { "{@start}..{@end}" }
  }
}

// The times that a trim keeps or a window shows, from `from` up to `to`, which isn't included. A
// side that's none has no limit.
internal type Bounds { from: Fraction?, to: Fraction? }

internal fn Bounds.new(from: Fraction?, to: Fraction?) -> Bounds fails BackwardSpan {
  claim fails == is_backward(from, to)
  claim if succeeds { result == bounds_of(from, to) }

  if from is some(start) and to is some(end) and end.is_less_than(start) {
    fail BackwardSpan { start, end }
  }

  Bounds { from, to }
}

// Whether any of the span is inside the bounds.
internal fn Bounds.meets(self, span: Span) -> Bool {
  claim result == @shares_time_with(span)

  first = span.start.max(@from else span.start)
  proof fraction.equal_by_value(first, span.start)
  is_shared = (first == span.start or first.is_less_than(span.end))
    and (@to.map(to => first.is_less_than(to)) else true)

  // If the two share any time, they share the later of their starts.
  prove is_shared == (span.covers(first.value()) and @covers(first.value()))
  is_shared
}

fn Bounds.clip(self, span: Span) -> Span {
  proved require @shares_time_with(span)
  claim result.is_clipped(span, self), result.is_within(span)

  Span { start: span.start.max(@from else span.start), end: span.end.min(@to else span.end) }
}

// `whole_if_partial` is a partial event's `whole()`, and none for any other event. So it's also
// what marks one as partial. Comparing spans wouldn't do instead, since they're equal after a
// stretch by 0, and in a section that has been trimmed.
//
// `in_piece` is the span that an event had before a window cut it. It's none for any other event,
// and so for all that a piece holds. It's boxed so that those stay small. A Frozen wouldn't do,
// since a user's constant can't hold one.
pub type Event<T: Owned + Copy> {
  pub readonly value: T,
  pub readonly span: Span,
  whole_if_partial: Span? = none,
  in_piece: Box<Span>? = none,
}
  claim @span.is_within(@span_in_piece()), @span_in_piece().is_within(@whole())
  claim if @in_piece is some(longer) { longer.value != @span }

Event is Equal

pub fn Event.new(take value: T, start: Fraction, end: Fraction) -> Event<T> fails BackwardSpan {
  claim fails == end.value().is_below(start.value())
  claim if succeeds { result.is_new(old value, start, end) }

  Event { value, span: Span(start, end) }
}

// An event that takes no time, such as a cue or a drum hit.
pub fn Event.instant(take value: T, time: Fraction) -> Event<T> {
  claim result.is_new(old value, time, time)

  Event { value, span: Span { start: time, end: time } }
}

// Whether a window or a trim has cut off some of the event.
pub fn Event.is_partial(self) -> Bool { @whole_if_partial is not none }

// Where the event starts and ends in the piece that it was read from: after any trims, and before a
// window cut it. A player starts a note where this and `span` start together, and stops it where
// they end together.
pub fn Event.span_in_piece(self) -> Span { @in_piece?.value else @span }

// The span that the event would have if nothing had cut it. A player can compare it with `span` to
// see how far a movement has got. To see when to start or stop a note, use `span_in_piece`, since a
// trim may have removed either end of this.
pub fn Event.whole(self) -> Span {
  claim if not @is_partial() { result == @span }

  @whole_if_partial else @span
}

// Makes a window's cut count as a trim's, for an event that's going into a new piece.
internal fn Event.treat_as_trimmed(edit self) {
  claim @is_treated_as_trimmed(old self)

  @in_piece = none
}

// Returns the same event, `offset` later.
internal fn Event.shift(self, offset: Fraction) -> Event<T> {
  claim result.is_shifted(self, offset.value())

  proof shifting_keeps_within(@span, @whole(), offset.value())
  Event {
    value: @value,
    span: @span.shift(offset),
    whole_if_partial: @whole_if_partial?.shift(offset),
  }
}

// Returns the event as it is when the time `from` is moved to `to`, and every distance is
// multiplied by `factor`. Stretching, reversing and fitting are all cases of this.
internal fn Event.scale(self, from: Fraction, to: Fraction, factor: Fraction) -> Event<T> {
  claim result.is_scaled(self, from.value(), to.value(), factor.value())

  proof scaling_keeps_within(@span, @whole(), from.value(), to.value(), factor.value())
  Event {
    value: @value,
    span: @span.scale(from, to, factor),
    whole_if_partial: @whole_if_partial?.scale(from, to, factor),
  }
}

// Returns what a trim leaves of the event.
internal fn Bounds.trim_event<T: Owned + Copy>(self, event: Event<T>) -> Event<T> {
  proved require @shares_time_with(event.span)
  claim result.is_trimmed_event(event, self), result.has_no_window_cut()

  span = @clip(event.span)
  whole_if_partial = if span == event.span { event.whole_if_partial } else { some(event.whole()) }
  Event { value: event.value, span, whole_if_partial }
}

// Returns what a trim leaves of a section, which is stored as an event. A section doesn't show what
// it was cut from, so that mustn't make two pieces differ, and its whole span is just what's left.
internal fn Bounds.trim_section<T: Owned + Copy>(self, section: Event<T>) -> Event<T> {
  proved require @shares_time_with(section.span)
  claim result.is_trimmed_section(section, self)

  var part = @trim_event(section)
  if part.is_partial() { part.whole_if_partial = part.span }
  part
}

// Returns what a window shows of the event. That's what a trim would leave, but it remembers the
// span that the event has in its piece.
internal fn Bounds.window_event<T: Owned + Copy>(self, event: Event<T>) -> Event<T> {
  proved require @shares_time_with(event.span)
  claim result.is_window_event(event, self)

  var part = @trim_event(event)
  if part.span != event.span { part.in_piece = Box.of(event.span) }
  part
}

// The claims above are written in terms of these definitions, which are never compiled.

pub spec fn Event.is_new(self, value: T, start: Fraction, end: Fraction) -> Bool {
  identical(@value, value)
    and @span.start == start
    and @span.end == end
    and not @is_partial()
    and @has_no_window_cut()
}

// Whether no window has cut the event since it was in a piece.
internal spec fn Event.has_no_window_cut(self) -> Bool { @span_in_piece() == @span }

// Whether this is `original`, with any cut that a window made turned into a trim's.
internal spec fn Event.is_treated_as_trimmed(self, original: Event<T>) -> Bool {
  identical(@value, original.value)
    and @is_partial() == original.is_partial()
    and @span == original.span
    and @whole() == original.whole()
    and @has_no_window_cut()
}

internal spec fn Event.is_shifted(self, original: Event<T>, offset: Rational) -> Bool {
  identical(@value, original.value)
    and @is_partial() == original.is_partial()
    and @span.is_shifted(original.span, offset)
    and @whole().is_shifted(original.whole(), offset)
    and @has_no_window_cut()
}

spec fn Span.is_shifted(self, original: Span, offset: Rational) -> Bool {
  @start.value() == original.start.value().plus(offset)
    and @end.value() == original.end.value().plus(offset)
}

internal spec fn Event.is_scaled(
  self,
  original: Event<T>,
  from: Rational,
  to: Rational,
  factor: Rational,
) -> Bool {
  identical(@value, original.value)
    and @is_partial() == original.is_partial()
    and @span.is_scaled(original.span, from, to, factor)
    and @whole().is_scaled(original.whole(), from, to, factor)
    and @has_no_window_cut()
}

spec fn Span.is_scaled(
  self,
  original: Span,
  from: Rational,
  to: Rational,
  factor: Rational,
) -> Bool {
  start = to.plus(original.start.value().minus(from).times(factor))
  end = to.plus(original.end.value().minus(from).times(factor))
  @start.value() == start.min(end) and @end.value() == start.max(end)
}

// What every cut has in common, whether a trim or a window made it.
spec fn Event.is_clipped(self, original: Event<T>, bounds: Bounds) -> Bool {
  identical(@value, original.value)
    and @span.is_clipped(original.span, bounds)
    and @is_partial() == (original.is_partial() or @span != original.span)
}

internal spec fn Event.is_trimmed_event(self, original: Event<T>, bounds: Bounds) -> Bool {
  @is_clipped(original, bounds) and @whole() == original.whole()
}

internal spec fn Event.is_trimmed_section(self, original: Event<T>, bounds: Bounds) -> Bool {
  @is_clipped(original, bounds) and @whole() == @span
}

internal spec fn Event.is_window_event(self, original: Event<T>, bounds: Bounds) -> Bool {
  @is_trimmed_event(original, bounds) and @span_in_piece() == original.span
}

spec fn Span.is_within(self, outer: Span) -> Bool {
  not @start.value().is_below(outer.start.value()) and not outer.end.value().is_below(@end.value())
}

// Whether this span has exactly the times that are in both `original` and the bounds.
spec fn Span.is_clipped(self, original: Span, bounds: Bounds) -> Bool {
  @start.value() == original.start.value().max((bounds.from else original.start).value())
    and @end.value() == original.end.value().min((bounds.to else original.end).value())
    and every time: Fraction {
      @covers(time.value()) == (original.covers(time.value()) and bounds.covers(time.value()))
    }
}

internal spec fn Bounds.shares_time_with(self, span: Span) -> Bool {
  any time: Fraction { span.covers(time.value()) and @covers(time.value()) }
}

// An instant covers just its own time.
spec fn Span.covers(self, time: Rational) -> Bool {
  time == @start.value() or (@start.value().is_below(time) and time.is_below(@end.value()))
}

spec fn Bounds.covers(self, time: Rational) -> Bool {
  (if @from is some(from) { not time.is_below(from.value()) })
    and if @to is some(to) { time.is_below(to.value()) }
}

internal spec fn bounds_of(from: Fraction?, to: Fraction?) -> Bounds { Bounds { from, to } }

internal spec fn is_backward(from: Fraction?, to: Fraction?) -> Bool {
  from is some(start) and to is some(end) and end.value().is_below(start.value())
}

proof fn shifting_keeps_within(inner: Span, outer: Span, offset: Rational) {
  require inner.is_within(outer)
  claim every a: Span {
    every b: Span {
      if a.is_shifted(inner, offset) and b.is_shifted(outer, offset) { a.is_within(b) }
    }
  }

  rational.plus_keeps_order(inner.start.value(), outer.start.value(), offset)

  // The same goes for the ends.
  rational.plus_keeps_order(outer.end.value(), inner.end.value(), offset)
}

proof fn scaling_keeps_within(
  inner: Span,
  outer: Span,
  from: Rational,
  to: Rational,
  factor: Rational,
) {
  require inner.is_within(outer)
  claim every a: Span {
    every b: Span {
      if a.is_scaled(inner, from, to, factor) and b.is_scaled(outer, from, to, factor) {
        a.is_within(b)
      }
    }
  }

  // The four times stay in order, or all turn around.
  rational.scaling_keeps_or_turns_order(outer.start.value(), inner.start.value(), from, to, factor)
  rational.scaling_keeps_or_turns_order(inner.start.value(), inner.end.value(), from, to, factor)
  rational.scaling_keeps_or_turns_order(inner.end.value(), outer.end.value(), from, to, factor)
}

internal proof fn shifts_add<T: Owned + Copy>(
  a: Event<T>,
  b: Event<T>,
  c: Event<T>,
  first: Rational,
  second: Rational,
) {
  require b.is_shifted(a, first), c.is_shifted(b, second)
  claim c.is_shifted(a, first.plus(second))

  rational.plus_associates(a.span.start.value(), first, second)

  // The same goes for the event's other three times.
  rational.plus_associates(a.span.end.value(), first, second)
  rational.plus_associates(a.whole().start.value(), first, second)
  rational.plus_associates(a.whole().end.value(), first, second)
}

internal proof fn shift_is_unique<T: Owned + Copy + Equal>(
  original: Event<T>,
  a: Event<T>,
  b: Event<T>,
  offset: Rational,
) {
  require a.is_shifted(original, offset), b.is_shifted(original, offset)
  claim a == b

  fraction.equal_by_value(a.span.start, b.span.start)
  fraction.equal_by_value(a.span.end, b.span.end)
  fraction.equal_by_value(a.whole().start, b.whole().start)
  fraction.equal_by_value(a.whole().end, b.whole().end)
}
