// Reading a piece one window at a time, as README.md's player does, starts and stops each event
// just once. Nothing here is compiled.

part of timelines

// The two things that a player does with a note.
type Cue = start | stop

// Wherever the windows' edges are, each event starts once and stops once, at the list's times.
// Events with the same value and span can't be told apart, so they're counted.
pub proof fn each_event_starts_once_and_stops_once(
  piece: Piece<Int>,
  edges: [Fraction],
  windows: [List<Event<Int>>],
  value: Int,
  span: Span,
) {
  require edges.size == windows.size + 1
  require every at in 0..windows.size { piece.window(edges[at], edges[at + 1]) returns _ }
  require every at in 0..windows.size {
    if piece.window(edges[at], edges[at + 1]) returns parts { identical(parts, windows[at]) }
  }

  require every each in piece.stored_events { is_between(each.span, edges[0], edges[windows.size]) }

  spec listed = count_events(piece.events(), value, span)
  claim windows.sum(parts => count_cues(parts, value, span, :start)) == listed
  claim windows.sum(parts => count_cues(parts, value, span, :stop)) == listed

  cues_add_up(piece, edges, windows, value, span, :start)
  cues_add_up(piece, edges, windows, value, span, :stop)
  order_leaves_count(piece.events(), piece.stored_events, value, span)
  prove is_between(span, edges[0], edges[windows.size])
    or count_events(piece.stored_events, value, span) == 0
}

// Whether all of the span is between the two times. An instant at `to` isn't.
spec fn is_between(span: Span, from: Fraction, to: Fraction) -> Bool {
  not span.start.value().is_below(from.value())
    and span.start.value().is_below(to.value())
    and not to.value().is_below(span.end.value())
}

// How often the README's player would start or stop a note that has this value and span.
spec fn count_cues(parts: [Event<Int>], value: Int, span: Span, cue: Cue) -> Int {
  parts.count(part => part.value == value and part.span_in_piece() == span and gives(part, cue))
}

spec fn gives(part: Event<Int>, cue: Cue) -> Bool {
  match cue {
    :start => part.span.start == part.span_in_piece().start
    :stop => part.span.end == part.span_in_piece().end
  }
}

spec fn count_events(events: [Event<Int>], value: Int, span: Span) -> Int {
  events.sum(each => Int(each.value == value and each.span == span))
}

// Whether reading up to `edge` gets as far as the cue. Only a note that has length can stop on it.
spec fn is_reached(span: Span, cue: Cue, edge: Fraction) -> Bool {
  span.start.value().is_below(edge.value())
    and (cue is :start or not edge.value().is_below(span.end.value()))
}

spec fn is_due(span: Span, cue: Cue, from: Fraction, to: Fraction) -> Bool {
  is_reached(span, cue, to) and not is_reached(span, cue, from)
}

// This is what `window` claims of its result.
spec fn has_window(piece: Piece<Int>, from: Fraction, to: Fraction, parts: [Event<Int>]) -> Bool {
  opaque
  bounds = event.bounds_of(from, to)
  not to.value().is_below(from.value())
    and are_window_events_in_any_order(parts, piece.events_meeting(bounds), bounds)
}

proof fn cues_add_up(
  piece: Piece<Int>,
  edges: [Fraction],
  windows: [List<Event<Int>>],
  value: Int,
  span: Span,
  cue: Cue,
) {
  require edges.size == windows.size + 1
  require every at in 0..windows.size { has_window(piece, edges[at], edges[at + 1], windows[at]) }
  claim not edges[windows.size].value().is_below(edges[0].value())
  claim windows.sum(parts => count_cues(parts, value, span, cue))
    == count_events(piece.stored_events, value, span)
      * Int(is_due(span, cue, edges[0], edges[windows.size]))

  if windows.size > 0 {
    last = windows.size - 1
    cues_add_up(piece, edges[..last + 1], windows[..last], value, span, cue)
    window_gives_due_cues(piece, edges[last], edges[last + 1], windows[last], value, span, cue)
  }
}

proof fn window_gives_due_cues(
  piece: Piece<Int>,
  from: Fraction,
  to: Fraction,
  parts: [Event<Int>],
  value: Int,
  span: Span,
  cue: Cue,
) {
  spec bounds = event.bounds_of(from, to)

  require has_window(piece, from, to, parts)

  claim not to.value().is_below(from.value())

  claim count_cues(parts, value, span, cue)
    == if is_due(span, cue, from, to) { count_events(piece.stored_events, value, span) } else { 0 }

  prove every events: List<Event<Int>> {
    if is_permutation(events, piece.events_meeting(bounds))
        and are_window_events(parts, events, bounds) {
      count_cues(parts, value, span, cue)
        == if is_due(span, cue, from, to) {
          count_events(piece.stored_events, value, span)
        } else {
          0
        }
    }
  } by {
    parts_give_due_cues(parts, events, from, to, value, span, cue)
  }
}

proof fn parts_give_due_cues(
  parts: [Event<Int>],
  events: [Event<Int>],
  from: Fraction,
  to: Fraction,
  value: Int,
  span: Span,
  cue: Cue,
) {
  spec bounds = event.bounds_of(from, to)

  require are_window_events(parts, events, bounds)
  require every each in events { bounds.shares_time_with(each.span) }

  claim count_cues(parts, value, span, cue)
    == if is_due(span, cue, from, to) { count_events(events, value, span) } else { 0 }

  if parts.size > 0 {
    last = parts.size - 1
    parts_give_due_cues(parts[..last], events[..last], from, to, value, span, cue)
    part_gives_due_cue(parts[last], events[last], from, to, cue)
  }
}

proof fn part_gives_due_cue(
  part: Event<Int>,
  original: Event<Int>,
  from: Fraction,
  to: Fraction,
  cue: Cue,
) {
  spec bounds = event.bounds_of(from, to)

  require bounds.shares_time_with(original.span), part.is_window_event(original, bounds)

  claim gives(part, cue) == is_due(original.span, cue, from, to)

  fraction.equal_by_value(part.span.start, original.span.start)
  fraction.equal_by_value(part.span.end, original.span.end)
}

proof fn order_leaves_count(a: [Event<Int>], b: [Event<Int>], value: Int, span: Span) {
  require is_permutation(a, b)
  claim count_events(a, value, span) == count_events(b, value, span)
}
