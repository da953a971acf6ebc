// Listing a piece's events in order, all at once or a window at a time.

part of timelines

// Returns every event, in order of start. Those that start together come in the order that they
// were put in.
pub fn Piece.events(self) -> List<Event<T>> {
  claim are_in_order(result, @stored_events)
  claim every each in result { each.span_in_piece() == each.span }

  in_order(@stored_events)
}

// Returns the part of `events()` from `from` up to `to`, in the same order, cut as `trim` would cut
// it. `to` isn't included, so windows that follow each other show nothing twice and miss nothing.
// Each event's `span_in_piece()` is the span that it has in `events()`.
pub fn Piece.window(self, from: Fraction, to: Fraction) -> List<Event<T>> fails BackwardSpan {
  claim fails == to.value().is_below(from.value())
  claim if succeeds {
    is_shown_in_any_order(result, @shown_in(event.window_of(from, to)), event.window_of(from, to))
  }

  claim if succeeds and can_compare(@stored_events) {
    is_shown_in_order(result, @shown_in(event.window_of(from, to)), event.window_of(from, to))
  }

  window = Window(from, to)
  shown = in_order(meeting(@stored_events, window))
  show(shown, window)
}

fn show<T: Owned + Copy>(events: [Event<T>], window: Window) -> List<Event<T>> {
  proved require every each in events { window.shares_time_with(each.span) }
  claim is_shown(result, events, window)

  events.map(each => window.show(each))
}

// The claims above are written in terms of these definitions, which are never compiled.

spec fn is_shown<T: Owned + Copy>(parts: [Event<T>], events: [Event<T>], window: Window) -> Bool {
  parts.size == events.size and every at, part in parts { part.is_shown(events[at], window) }
}

spec fn is_shown_in_order<T: Owned + Copy>(
  parts: [Event<T>],
  events: [Event<T>],
  window: Window,
) -> Bool {
  any listed: List<Event<T>> {
    is_listing(listed, events) and is_shown(parts, listed, window)
  }
}

spec fn is_shown_in_any_order<T: Owned + Copy>(
  parts: [Event<T>],
  events: [Event<T>],
  window: Window,
) -> Bool {
  any reordered: List<Event<T>> {
    is_permutation(reordered, events) and is_shown(parts, reordered, window)
  }
}
