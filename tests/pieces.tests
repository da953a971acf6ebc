// Tests making, arranging, trimming and listing pieces.

import timelines { BackwardSpan, Event, Fraction, NoLength, Piece }
import ./helpers { events_text, marks_and_events, phrase, piece_of, spans_text }

test "events are listed by start, and ties in the order that they were put in" {
  piece = piece_of("0 to 1", "late 5/4..3/2, long 0..2, hit 0, early -1/2..9/4")
  expect marks_and_events(piece) == "[0 to 1] early -1/2..9/4, long 0..2, hit 0, late 5/4..3/2"
}

test "an event can't end before it starts" {
  expect Event(7, Fraction(2), Fraction(1)) fails BackwardSpan { .. }
  expect Piece.single(7, Fraction(-1)) fails BackwardSpan { .. }
  expect Event(7, Fraction(2), Fraction(2)) == Event.instant(7, Fraction(2))
  expect Event(7, Fraction(1, 3), Fraction(2)).span.length() == Fraction(5, 3)
}

test "a single event fills its piece, and a rest has none" {
  expect marks_and_events(Piece<Text>.single("note", Fraction(3, 4))) == "[0 to 3/4] note 0..3/4"
  expect marks_and_events(Piece.rest(Fraction(-1, 4))) == "[0 to -1/4] "
}

test "a single event or a rest has just the length that it was given" (top: Int, bottom: u64) {
  length = Fraction(top, Int(bottom / 4) + 1).mul(Fraction(each(1, 1001, Int.max_value())))
  expect Piece<Int>.rest(length) == Piece<Int>(Fraction(0), length, [])
  if top < 0 {
    expect Piece.single(7, length) fails BackwardSpan { .. }
  } else {
    expect Piece.single(7, length) == Piece(Fraction(0), length, [Event(7, Fraction(0), length)])
  }
}

test "the marks move without the events" {
  marked = phrase().with_marks(Fraction(-1, 4), Fraction(3, 2))
  expect marked.length() == Fraction(7, 4)
  expect marked.events() == phrase().events()
}

test "joining overlaps a tail with a lead-in" {
  expect marks_and_events(phrase().then(phrase()))
    == "[0 to 2] pickup -1/4..0, tune 0..3/4, ring 3/4..3/2, pickup 3/4..1, tune 1..7/4, ring 7/4..5/2"
}

test "a join goes by the marks, wherever they are" {
  first = piece_of("1 to 2", "a 1..2")
  second = piece_of("-10 to -19/2", "b -10..-19/2, long lead-in -25/2..-10")
  expect marks_and_events(first.then(second)) == "[1 to 5/2] long lead-in -1/2..2, a 1..2, b 2..5/2"
}

test "a rest of negative length makes two pieces overlap" {
  note = Piece<Text>.single("note", Fraction(1))
  expect marks_and_events(note.then(Piece.rest(Fraction(-1, 4))).then(note))
    == "[0 to 7/4] note 0..1, note 3/4..7/4"
}

test "layers share an entry, and leave by the later exit" {
  short = piece_of("1 to 3/2", "short 3/4..5")
  long = piece_of("-2 to -1", "long -2..-1")
  expect marks_and_events(short.layer(long)) == "[1 to 2] short 3/4..5, long 1..2"
  expect marks_and_events(long.layer(short)) == "[-2 to -1] short -9/4..2, long -2..-1"
}

test "layering a piece on itself keeps both copies" {
  hit = piece_of("0 to 1", "hit 0")
  expect marks_and_events(hit.layer(hit)) == "[0 to 1] hit 0, hit 0"
}

test "lengths add exactly, beyond what an Int could hold" {
  var piece = Piece<Int>.rest(Fraction(0))
  for n in 1..=50 { piece = piece.then(Piece.single(n, Fraction(1, n))) }

  // This is the 50th harmonic number.
  expect "{piece.length()}" == "13943237577224054960759/3099044504245996706400"
}

test "repeating is joining copies" {
  expect phrase().repeat(1) == phrase()
  expect phrase().repeat(3) == phrase().then(phrase()).then(phrase())
  expect marks_and_events(piece_of("1 to 1", "hit 5/4").repeat(2)) == "[1 to 1] hit 5/4, hit 5/4"
}

test "a count that would remove events, or that no list could hold, is refused" {
  expect phrase().repeat(each(0, -1, Int.min_value())) fails :below_one
  expect phrase().repeat(Int.max_value()) fails :too_many_events
}

test "a rest can be repeated any number of times at once" {
  expect "{Piece<Text>.rest(Fraction(2)).repeat(Int.max_value()).length()}"
    == "18446744073709551614"
}

test "stretching keeps the entry still, and scales the lead-in and tail too" {
  piece = piece_of("1 to 2", "lead-in 3/4..1, tail 7/4..5/2")
  expect marks_and_events(piece.stretch(Fraction(2, 3))) == "[1 to 5/3] lead-in 5/6..1, tail 3/2..2"
  expect piece.stretch(Fraction(2, 3)).stretch(Fraction(3, 2)) == piece
}

test "stretching by zero or less keeps every event" {
  expect marks_and_events(phrase().stretch(Fraction(0))) == "[0 to 0] pickup 0, tune 0, ring 0"
  expect marks_and_events(phrase().stretch(Fraction(-1)))
    == "[0 to -1] ring -3/2..-3/4, tune -3/4..0, pickup 0..1/4"
}

test "reversing swaps the lead-in and the tail" {
  expect marks_and_events(phrase().reverse())
    == "[0 to 1] ring -1/2..1/4, tune 1/4..1, pickup 1..5/4"
  expect marks_and_events(piece_of("1 to 3", "hit 1").reverse()) == "[1 to 3] hit 3"
  expect phrase().reverse().reverse() == phrase()
}

test "a piece is fitted between the marks of another, whatever that holds" {
  other = Piece<Int>(Fraction(2), Fraction(5), [])
  expect marks_and_events(phrase().fit_to(other))
    == "[2 to 5] pickup 5/4..2, tune 2..17/4, ring 17/4..13/2"
}

test "a piece that has length fits any gap" {
  expect marks_and_events(phrase().fit(Fraction(2), Fraction(2)))
    == "[2 to 2] pickup 2, tune 2, ring 2"
  expect phrase().fit(Fraction(1), Fraction(0)).events() == phrase().reverse().events()
}

test "a piece that has no length can be moved, but not stretched" {
  accent = piece_of("1 to 1", "swell 1/2..5/4")
  expect marks_and_events(accent.fit(Fraction(3), Fraction(3))) == "[3 to 3] swell 5/2..13/4"
  expect accent.fit_to(phrase()) fails NoLength { .. }
  expect accent.fit(Fraction(1), Fraction(0)) fails NoLength { .. }
}

test "a window marks just the events that it cuts" {
  expect events_text(phrase().window(Fraction(0), Fraction(1)))
    == "tune 0..3/4, ring 3/4..1 of 3/4..3/2"
  expect events_text(phrase().window(Fraction(1, 4), Fraction(1, 2))) == "tune 1/4..1/2 of 0..3/4"
  expect phrase().window(Fraction(-1, 4), Fraction(3, 2)) == phrase().events()
}

test "a window has an instant at its start, but not one at its end" {
  piece = piece_of("0 to 1", "first 0, last 1")
  expect events_text(piece.window(Fraction(0), Fraction(1))) == "first 0"
  expect events_text(piece.window(Fraction(1), Fraction(2))) == "last 1"
}

test "an empty window shows nothing, and a backward one is refused" {
  time = Fraction(each(0, 1), 4)
  expect phrase().then(piece_of("0 to 0", "hit -1")).window(time, time).is_empty()
  expect phrase().window(Fraction(1, 2), time) fails BackwardSpan { .. }
  expect phrase().trim(Fraction(1, 2), time) fails BackwardSpan { .. }
}

test "a window keeps the list's order for events that it cuts to one start" {
  piece = piece_of("0 to 1", "second 1/4..1, first 0..1")
  expect piece.window(Fraction(1, 2), Fraction(3, 4)).map(each => each.value) == ["first", "second"]
}

test "trimming one side leaves the other side and the marks alone" {
  expect marks_and_events(phrase().trim(from: Fraction(0))) == "[0 to 1] tune 0..3/4, ring 3/4..3/2"
  expect marks_and_events(phrase().trim(to: Fraction(1, 2)))
    == "[0 to 1] pickup -1/4..0, tune 0..1/2 of 0..3/4"
  expect phrase().trim() == phrase()
}

test "a partial event stays partial, and its whole span moves with it" {
  part = phrase().trim(Fraction(1, 4), Fraction(1, 2))
  expect marks_and_events(part.trim(Fraction(-2), Fraction(2)))
    == "[0 to 1] tune 1/4..1/2 of 0..3/4"
  expect marks_and_events(part.trim(to: Fraction(1, 3))) == "[0 to 1] tune 1/4..1/3 of 0..3/4"
  expect marks_and_events(Piece<Text>.rest(Fraction(1)).then(part))
    == "[0 to 2] tune 5/4..3/2 of 1..7/4"
  expect marks_and_events(part.reverse()) == "[0 to 1] tune 1/2..3/4 of 1/4..1"
  expect marks_and_events(part.stretch(Fraction(0))) == "[0 to 0] tune 0 of 0"
}

test "joining the two parts of an event doesn't merge them" {
  note = Piece<Text>.single("note", Fraction(1))
  first = note.trim(to: Fraction(1, 4)).with_marks(Fraction(0), Fraction(1, 4))
  second = note.trim(from: Fraction(1, 4)).with_marks(Fraction(1, 4), Fraction(1))
  expect marks_and_events(first.then(second)) == "[0 to 1] note 0..1/4 of 0..1, note 1/4..1 of 0..1"
}

test "an event that was trimmed at a window's start differs from one that carries on into it" {
  note = Piece<Text>.single("note", Fraction(1))
  (from, to) = (Fraction(1, 2), Fraction(3, 4))
  expect events_text(note.trim(from).window(from, to)) == "note 1/2..3/4 of 0..1"
  expect note.trim(from).window(from, to) != note.window(from, to)
}

test "a new event's span in the piece is its span" {
  expect spans_text([Event<Text>("note", Fraction(1), Fraction(2))]) == "note, 1..2, 1..2, 1..2"
  expect spans_text([Event<Text>.instant("hit", Fraction(2))]) == "hit, 2, 2, 2"
}

test "a pad in a trimmed and looped bar starts again at the bar line, and a held one doesn't" {
  (four, seven, eight, nine) = (Fraction(4), Fraction(7), Fraction(8), Fraction(9))
  looped = piece_of("0 to 8", "pad 0..8").trim(four, eight).with_marks(four, eight).repeat(2)
  expect spans_text(looped.window(seven, eight)) == "pad, 7..8, 4..8, 0..8, partial"
  expect spans_text(looped.window(eight, nine)) == "pad, 8..9, 8..12, 4..12, partial"

  ringing = piece_of("4 to 12", "pad 4..12").window(eight, nine)
  expect spans_text(ringing) == "pad, 8..9, 4..12, 4..12, partial"
  expect ringing[0] != looped.window(eight, nine)[0]
}

test "each window of a trimmed note gives the span that the list does" {
  piece = piece_of("0 to 4", "note 0..4").trim(Fraction(1), Fraction(3))
  expect spans_text(piece.events()) == "note, 1..3, 1..3, 0..4, partial"
  expect spans_text(piece.window(Fraction(0), Fraction(2))) == "note, 1..2, 1..3, 0..4, partial"
  expect spans_text(piece.window(Fraction(2), Fraction(3))) == "note, 2..3, 1..3, 0..4, partial"
  expect piece.window(Fraction(3), Fraction(4)).is_empty()
  expect piece.window(Fraction(1), Fraction(3)) == piece.events()
}

test "the span in the piece follows a reversal and a stretch" {
  piece = piece_of("0 to 4", "note 0..4").trim(from: Fraction(1)).reverse().stretch(Fraction(1, 3))
  expect spans_text(piece.window(Fraction(1, 2), Fraction(2)))
    == "note, 1/2..1, 0..1, 0..4/3, partial"
}

test "an event that nothing has cut has three equal spans" {
  piece = piece_of("0 to 4", "hit 2, note 2..3")
  expect piece.window(Fraction(0), Fraction(2)).is_empty()
  expect spans_text(piece.window(Fraction(2), Fraction(4)))
    == "hit, 2, 2, 2; note, 2..3, 2..3, 2..3"
}

test "a piece that's made from a window's events holds them as if they had been trimmed" {
  note = piece_of("0 to 4", "note 0..4")
  piece = Piece(Fraction(0), Fraction(4), note.window(Fraction(1), Fraction(3)))
  expect piece == note.trim(Fraction(1), Fraction(3))
  expect spans_text(piece.events()) == "note, 1..3, 1..3, 0..4, partial"
  expect spans_text(piece.window(Fraction(2), Fraction(5))) == "note, 2..3, 1..3, 0..4, partial"
}

test "making a piece from a window's events leaves those events alone, and keeps their order" {
  window = piece_of("0 to 1", "late 1/4..1, early 0..1").window(Fraction(1, 2), Fraction(1))
  piece = Piece(Fraction(0), Fraction(1), window)
  expect piece.events().map(each => each.value) == ["early", "late"]
  expect window.map(each => each.span_in_piece().start) == [Fraction(0), Fraction(1, 4)]
}

const first_beat = piece_of("0 to 4", "note 0..4").window(Fraction(0), Fraction(1)) catch _ { [] }

test "a constant can hold events that a window has cut" {
  expect spans_text(first_beat) == "note, 0..1, 0..4, 0..4, partial"
}

test "a trim lists events that it cuts to one start as they were put in" {
  piece = piece_of("0 to 1", "late 1/4..1, early 0..1")
  expect piece.trim(from: Fraction(1, 2)).events().map(each => each.value) == ["late", "early"]
}

test "pieces differ if a mark, an event or the order of putting them in does" {
  piece = piece_of("0 to 1", "a 0..1/4, b 1/4..1/2")
  expect piece == piece_of("0 to 1", "a 0..1/4, b 1/4..1/2")
  expect piece != piece_of("1/4 to 1", "a 0..1/4, b 1/4..1/2")
  expect piece != piece_of("0 to 5/4", "a 0..1/4, b 1/4..1/2")
  expect piece != piece_of("0 to 1", "a 0..1/4, c 1/4..1/2")
  expect piece != piece_of("0 to 1", "a 0..1/4, b 1/4..3/4")
  expect piece != piece_of("0 to 1", "b 1/4..1/2, a 0..1/4")
  expect piece != piece_of("0 to 1", "a 0..1/4, b 1/4..3/4").trim(to: Fraction(1, 2))
}

fn refusal<E: Shown>(call: fn() -> Piece<Text> fails E) -> Text {
  _ = call() catch e { return "{e}" }
  "not refused"
}

test "a refusal says what was wrong" {
  expect refusal(() => Piece<Text>.single("note", Fraction(-1, 4)))
    == "a span can't start at 0 and end earlier, at -1/4"
  expect refusal(() => phrase().trim(Fraction(3, 4), Fraction(1, 4)))
    == "a span can't start at 3/4 and end earlier, at 1/4"
  expect refusal(() => piece_of("1 to 1").fit(Fraction(1), Fraction(7, 4)))
    == "a piece that has no length can't be stretched to a length of 3/4"
  expect refusal(() => phrase().repeat(0)) == "a piece has to be played at least once"
  expect refusal(() => phrase().repeat(Int.max_value()))
    == "that many repeats would have more events than a list can hold"
}
