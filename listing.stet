// Listing a piece's events in order, all at once or a window at a time.

part of timelines

// Returns every event, in order of start. Those that start together come in the order that they
// were put in.
pub fn Piece.events(self) -> List<Event<T>> {
  claim are_in_order(result, @stored_events)
  claim every each in result { each.span_in_piece() == each.span }

  in_order(@stored_events)
}

// Returns the part of `events()` from `from` up to `to`, in the same order, cut as `trim` would cut
// it. `to` isn't included, so windows that follow each other show nothing twice and miss nothing.
// Each event's `span_in_piece()` is the span that it has in `events()`.
pub fn Piece.window(self, from: Fraction, to: Fraction) -> List<Event<T>> fails BackwardSpan {
  spec asked = event.bounds_of(from, to)
  claim fails == to.value().is_below(from.value())
  claim if succeeds {
    are_window_events_in_any_order(result, @events_meeting(asked), asked)
  }

  claim if succeeds and can_compare(@stored_events) {
    are_window_events_in_order(result, @events_meeting(asked), asked)
  }

  bounds = Bounds(from, to)
  shown = in_order(meeting(@stored_events, bounds))
  window_events(shown, bounds)
}

fn window_events<T: Owned + Copy>(events: [Event<T>], bounds: Bounds) -> List<Event<T>> {
  proved require every each in events { bounds.shares_time_with(each.span) }
  claim are_window_events(result, events, bounds)

  events.map(each => bounds.window_event(each))
}

// The claims above are written in terms of these definitions, which are never compiled.

spec fn are_window_events<T: Owned + Copy>(
  parts: [Event<T>],
  events: [Event<T>],
  bounds: Bounds,
) -> Bool {
  parts.size == events.size and every at, part in parts { part.is_window_event(events[at], bounds) }
}

spec fn are_window_events_in_order<T: Owned + Copy>(
  parts: [Event<T>],
  events: [Event<T>],
  bounds: Bounds,
) -> Bool {
  any listed: List<Event<T>> {
    are_listed(listed, events) and are_window_events(parts, listed, bounds)
  }
}

spec fn are_window_events_in_any_order<T: Owned + Copy>(
  parts: [Event<T>],
  events: [Event<T>],
  bounds: Bounds,
) -> Bool {
  any reordered: List<Event<T>> {
    is_permutation(reordered, events) and are_window_events(parts, reordered, bounds)
  }
}
