// Tests reading a piece one window at a time, as README.md's player does.

import timelines { Event, Fraction, Piece, Span }
import ./steps { Count, Sketch, Steps, Thirds, first_value_of_step, thirds }

test "a player that reads window after window starts each event once, and plays all of it" (
  sketch: Sketch,
  size: Count,
) {
  piece = sketch.piece(0)
  var parts = List<Event<Int>>()
  for at in -4..9 {
    parts.append(piece.window(Fraction(at * size, 2), Fraction((at + 1) * size, 2)))
  }

  for each in piece.events() {
    own = parts.filter(part => part.value == each.value)
    expect own.count(part => part.span.start == part.span_in_piece().start) == 1
    expect own.all(part => part.span_in_piece() == each.span)

    // These only hold because a sketch has never been trimmed.
    expect own.all(part => part.whole() == each.span and part.is_partial() == (own.size > 1))

    var played = Fraction(0)
    for part in own { played = played.add(part.span.length()) }
    expect played == each.span.length()
  }
}

fn is_within(inner: Span, outer: Span) -> Bool {
  not inner.start.is_less_than(outer.start) and not outer.end.is_less_than(inner.end)
}

// Reads all of a piece. Edges that are equal make an empty window.
fn read_through(piece: Piece<Int>, inner_edges: [Fraction]) -> List<Event<Int>> {
  var edges = copy inner_edges
  edges.sort_with((a, b) => a.is_less_than(b))

  var first = edges.first() else Fraction(0), last = edges.last() else Fraction(0)
  for each in piece.events() {
    first = first.min(each.span.start)
    last = last.max(each.span.end)
  }

  // The last window has to go past the end, since an instant may be there.
  edges.insert(0, first)
  edges.push(last.add(Fraction(1)))

  var parts = List<Event<Int>>()
  for at in 1..edges.size { parts.append(piece.window(edges[at - 1], edges[at])) }
  parts
}

test "wherever the windows' edges are, each event of any arrangement starts once and ends once" (
  first: Sketch,
  steps: Steps,
  edges: List<Thirds>,
  has_edges_on_events: Bool,
) {
  var piece = first.piece(0)
  for at, step in steps { piece = step.apply_or_skip(piece, first_value_of_step(at)) }

  listed = piece.events()
  var times = edges.map(edge => thirds(edge))
  if has_edges_on_events {
    for each in listed.first_items(4) { times.extend([each.span.start, each.span.end]) }
  }

  parts = read_through(piece, times)
  for part in parts {
    expect is_within(part.span, part.span_in_piece())
    expect is_within(part.span_in_piece(), part.whole())
  }

  starts = parts.filter(part => part.span.start == part.span_in_piece().start)
  expect starts.map(part => (part.value, part.span_in_piece()))
    == listed.map(each => (each.value, each.span))

  // Ends come in another order than the list's, so they're counted.
  var ends = Map<(Int, Fraction), Int>(), listed_ends = Map<(Int, Fraction), Int>()
  for part in parts {
    if part.span.end == part.span_in_piece().end { ends.increment((part.value, part.span.end)) }
  }

  for each in listed { listed_ends.increment((each.value, each.span.end)) }
  expect ends == listed_ends
}
