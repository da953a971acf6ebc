// An event is a value of the user's own, and the span of time that it takes.

import ./fraction { Fraction }
import ./rational { Rational }

// The times from start up to end, which isn't included. If the two are equal, it's an instant.
pub type Span { pub readonly start: Fraction, pub readonly end: Fraction }
  claim not @end.value().is_below(@start.value())

Span is Equal

// Something was given an end that comes before its start.
pub data BackwardSpan { start: Fraction, end: Fraction }

BackwardSpan is Shown {
  fn text(self) -> Text { "a span can't start at {@start} and end earlier, at {@end}" }
}

fn Span.new(start: Fraction, end: Fraction) -> Span fails BackwardSpan {
  claim fails == end.value().is_below(start.value())
  claim if succeeds { result.start == start and result.end == end }

  if end.is_less_than(start) { fail BackwardSpan { start, end } }
  Span { start, end }
}

pub fn Span.length(self) -> Fraction {
  claim result.value() == @end.value().minus(@start.value())

  @end.sub(@start)
}

fn Span.shift(self, offset: Fraction) -> Span {
  claim result.is_shifted(self, offset.value())

  proof rational.plus_keeps_order(@end.value(), @start.value(), offset.value())
  Span { start: @start.add(offset), end: @end.add(offset) }
}

// A negative factor turns the span around, so that its end becomes its start.
fn Span.scale(self, from: Fraction, to: Fraction, factor: Fraction) -> Span {
  claim result.is_scaled(self, from.value(), to.value(), factor.value())

  start = to.add(@start.sub(from).mul(factor))
  end = to.add(@end.sub(from).mul(factor))
  Span { start: start.min(end), end: start.max(end) }
}

// A span prints as "1/2..2", or as "1/2" if it's an instant.
Span is Shown {
  fn text(self) -> Text {
    if @start == @end { "{@start}" } else { "{@start}..{@end}" }
  }
}

pub type Event<T: Owned + Copy> { pub readonly value: T, pub readonly span: Span }

Event is Equal

pub fn Event.new(take value: T, start: Fraction, end: Fraction) -> Event<T> fails BackwardSpan {
  claim fails == end.value().is_below(start.value())
  claim if succeeds { result.span.start == start and result.span.end == end }

  Event { value, span: Span(start, end) }
}

// An event that takes no time, such as a cue or a drum hit.
pub fn Event.instant(take value: T, time: Fraction) -> Event<T> {
  claim result.span.start == time and result.span.end == time

  Event { value, span: Span { start: time, end: time } }
}

// Returns the same event, `offset` later.
pub fn Event.shift(self, offset: Fraction) -> Event<T> {
  claim result.is_shifted(self, offset.value())

  Event { value: @value, span: @span.shift(offset) }
}

// Returns the event as it is when the time `from` is moved to `to`, and every distance is
// multiplied by `factor`. Stretching, reversing and fitting are all cases of this.
pub fn Event.scale(self, from: Fraction, to: Fraction, factor: Fraction) -> Event<T> {
  claim result.is_scaled(self, from.value(), to.value(), factor.value())

  Event { value: @value, span: @span.scale(from, to, factor) }
}

// The claims above are written in terms of these definitions, which are never compiled.

pub spec fn Event.is_shifted(self, original: Event<T>, offset: Rational) -> Bool {
  identical(@value, original.value) and @span.is_shifted(original.span, offset)
}

spec fn Span.is_shifted(self, original: Span, offset: Rational) -> Bool {
  @start.value() == original.start.value().plus(offset)
    and @end.value() == original.end.value().plus(offset)
}

pub spec fn Event.is_scaled(
  self,
  original: Event<T>,
  from: Rational,
  to: Rational,
  factor: Rational,
) -> Bool {
  identical(@value, original.value) and @span.is_scaled(original.span, from, to, factor)
}

spec fn Span.is_scaled(
  self,
  original: Span,
  from: Rational,
  to: Rational,
  factor: Rational,
) -> Bool {
  start = to.plus(original.start.value().minus(from).times(factor))
  end = to.plus(original.end.value().minus(from).times(factor))
  @start.value() == start.min(end) and @end.value() == start.max(end)
}
