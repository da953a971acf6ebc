// An event is a value of the user's own, and the span of time that it takes.

import ./fraction { Fraction }
import ./rational { Rational }

// The times from start up to end, which isn't included. If the two are equal, it's an instant.
pub type Span { pub readonly start: Fraction, pub readonly end: Fraction }
  claim not @end.value().is_below(@start.value())

Span is Equal

// Something was given an end that comes before its start.
pub data BackwardSpan { start: Fraction, end: Fraction }

BackwardSpan is Shown {
  fn text(self) -> Text { "a span can't start at {@start} and end earlier, at {@end}" }
}

fn Span.new(start: Fraction, end: Fraction) -> Span fails BackwardSpan {
  claim fails == end.value().is_below(start.value())
  claim if succeeds { result.start == start and result.end == end }

  if end.is_less_than(start) { fail BackwardSpan { start, end } }
  Span { start, end }
}

pub fn Span.length(self) -> Fraction {
  claim result.value() == @end.value().minus(@start.value())

  @end.sub(@start)
}

fn Span.shift(self, offset: Fraction) -> Span {
  claim result.is_shifted(self, offset.value())

  proof rational.plus_keeps_order(@end.value(), @start.value(), offset.value())
  Span { start: @start.add(offset), end: @end.add(offset) }
}

// A span prints as "1/2..2", or as "1/2" if it's an instant.
Span is Shown {
  fn text(self) -> Text {
    if @start == @end { "{@start}" } else { "{@start}..{@end}" }
  }
}

pub type Event<T: Owned + Copy> { pub readonly value: T, pub readonly span: Span }

Event is Equal

pub fn Event.new(take value: T, start: Fraction, end: Fraction) -> Event<T> fails BackwardSpan {
  claim fails == end.value().is_below(start.value())
  claim if succeeds { result.span.start == start and result.span.end == end }

  Event { value, span: Span(start, end) }
}

// An event that takes no time, such as a cue or a drum hit.
pub fn Event.instant(take value: T, time: Fraction) -> Event<T> {
  claim result.span.start == time and result.span.end == time

  Event { value, span: Span { start: time, end: time } }
}

// Returns the same event, `offset` later.
pub fn Event.shift(self, offset: Fraction) -> Event<T> {
  claim result.is_shifted(self, offset.value())

  Event { value: @value, span: @span.shift(offset) }
}

// The claims above are written in terms of these definitions, which are never compiled.

pub spec fn Event.is_shifted(self, original: Event<T>, offset: Rational) -> Bool {
  identical(@value, original.value) and @span.is_shifted(original.span, offset)
}

spec fn Span.is_shifted(self, original: Span, offset: Rational) -> Bool {
  @start.value() == original.start.value().plus(offset)
    and @end.value() == original.end.value().plus(offset)
}
