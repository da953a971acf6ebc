// Tests making and comparing events and pieces, and the words of their refusals.

import timelines { BackwardSpan, Event, Fraction, Piece }
import ./helpers { marks_and_events, phrase, piece_of, spans_text }

test "an event can't end before it starts" {
  expect Event(7, Fraction(2), Fraction(1)) fails BackwardSpan { .. }
  expect Piece.single(7, Fraction(-1)) fails BackwardSpan { .. }
  expect Event(7, Fraction(2), Fraction(2)) == Event.instant(7, Fraction(2))
  expect Event(7, Fraction(1, 3), Fraction(2)).span.length() == Fraction(5, 3)
}

test "a single event fills its piece, and a rest has none" {
  expect marks_and_events(Piece<Text>.single("note", Fraction(3, 4))) == "[0 to 3/4] note 0..3/4"
  expect marks_and_events(Piece.rest(Fraction(-1, 4))) == "[0 to -1/4] "
}

test "a single event or a rest has just the length that it was given" (top: Int, bottom: u64) {
  length = Fraction(top, Int(bottom / 4) + 1).mul(Fraction(each(1, 1001, Int.max_value())))
  expect Piece<Int>.rest(length) == Piece<Int>(Fraction(0), length, [])
  if top < 0 {
    expect Piece.single(7, length) fails BackwardSpan { .. }
  } else {
    expect Piece.single(7, length) == Piece(Fraction(0), length, [Event(7, Fraction(0), length)])
  }
}

test "the marks move without the events" {
  marked = phrase().with_marks(Fraction(-1, 4), Fraction(3, 2))
  expect marked.length() == Fraction(7, 4)
  expect marked.events() == phrase().events()
}

test "a new event's span in the piece is its span" {
  expect spans_text([Event<Text>("note", Fraction(1), Fraction(2))]) == "note, 1..2, 1..2, 1..2"
  expect spans_text([Event<Text>.instant("hit", Fraction(2))]) == "hit, 2, 2, 2"
}

test "a piece that's made from a window's events holds them as if they had been trimmed" {
  note = piece_of("0 to 4", "note 0..4")
  piece = Piece(Fraction(0), Fraction(4), note.window(Fraction(1), Fraction(3)))
  expect piece == note.trim(Fraction(1), Fraction(3))
  expect spans_text(piece.events()) == "note, 1..3, 1..3, 0..4, partial"
  expect spans_text(piece.window(Fraction(2), Fraction(5))) == "note, 2..3, 1..3, 0..4, partial"
}

test "making a piece from a window's events leaves those events alone, and keeps their order" {
  window = piece_of("0 to 1", "late 1/4..1, early 0..1").window(Fraction(1, 2), Fraction(1))
  piece = Piece(Fraction(0), Fraction(1), window)
  expect piece.events().map(each => each.value) == ["early", "late"]
  expect window.map(each => each.span_in_piece().start) == [Fraction(0), Fraction(1, 4)]
}

test "pieces differ if a mark, an event or the order of putting them in does" {
  piece = piece_of("0 to 1", "a 0..1/4, b 1/4..1/2")
  expect piece == piece_of("0 to 1", "a 0..1/4, b 1/4..1/2")
  expect piece != piece_of("1/4 to 1", "a 0..1/4, b 1/4..1/2")
  expect piece != piece_of("0 to 5/4", "a 0..1/4, b 1/4..1/2")
  expect piece != piece_of("0 to 1", "a 0..1/4, c 1/4..1/2")
  expect piece != piece_of("0 to 1", "a 0..1/4, b 1/4..3/4")
  expect piece != piece_of("0 to 1", "b 1/4..1/2, a 0..1/4")
  expect piece != piece_of("0 to 1", "a 0..1/4, b 1/4..3/4").trim(to: Fraction(1, 2))
}

fn refusal<E: Shown>(call: fn() -> Piece<Text> fails E) -> Text {
  _ = call() catch e { return "{e}" }
  "not refused"
}

test "a refusal says what was wrong" {
  expect refusal(() => Piece<Text>.single("note", Fraction(-1, 4)))
    == "a span can't start at 0 and end earlier, at -1/4"
  expect refusal(() => phrase().trim(Fraction(3, 4), Fraction(1, 4)))
    == "a span can't start at 3/4 and end earlier, at 1/4"
  expect refusal(() => piece_of("1 to 1").fit(Fraction(1), Fraction(7, 4)))
    == "a piece that has no length can't be stretched to a length of 3/4"
  expect refusal(() => phrase().repeat(0)) == "a piece has to be played at least once"
  expect refusal(() => phrase().repeat(Int.max_value()))
    == "that many repeats would have more events than a list can hold"
}
