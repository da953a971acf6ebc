// Tests the event list and its windows.

import timelines { BackwardSpan, Fraction, Piece }
import ./helpers { events_text, marks_and_events, phrase, piece_of, spans_text }

test "events are listed by start, and ties in the order that they were put in" {
  piece = piece_of("0 to 1", "late 5/4..3/2, long 0..2, hit 0, early -1/2..9/4")
  expect marks_and_events(piece) == "[0 to 1] early -1/2..9/4, long 0..2, hit 0, late 5/4..3/2"
}

test "a window marks just the events that it cuts" {
  expect events_text(phrase().window(Fraction(0), Fraction(1)))
    == "tune 0..3/4, ring 3/4..1 of 3/4..3/2"
  expect events_text(phrase().window(Fraction(1, 4), Fraction(1, 2))) == "tune 1/4..1/2 of 0..3/4"
  expect phrase().window(Fraction(-1, 4), Fraction(3, 2)) == phrase().events()
}

test "a window has an instant at its start, but not one at its end" {
  piece = piece_of("0 to 1", "first 0, last 1")
  expect events_text(piece.window(Fraction(0), Fraction(1))) == "first 0"
  expect events_text(piece.window(Fraction(1), Fraction(2))) == "last 1"
}

test "an empty window shows nothing, and a backward one is refused" {
  time = Fraction(each(0, 1), 4)
  expect phrase().then(piece_of("0 to 0", "hit -1")).window(time, time).is_empty()
  expect phrase().window(Fraction(1, 2), time) fails BackwardSpan { .. }
  expect phrase().trim(Fraction(1, 2), time) fails BackwardSpan { .. }
}

test "a window keeps the list's order for events that it cuts to one start" {
  piece = piece_of("0 to 1", "second 1/4..1, first 0..1")
  expect piece.window(Fraction(1, 2), Fraction(3, 4)).map(each => each.value) == ["first", "second"]
}

test "an event that was trimmed at a window's start differs from one that carries on into it" {
  note = Piece<Text>.single("note", Fraction(1))
  (from, to) = (Fraction(1, 2), Fraction(3, 4))
  expect events_text(note.trim(from).window(from, to)) == "note 1/2..3/4 of 0..1"
  expect note.trim(from).window(from, to) != note.window(from, to)
}

test "a pad in a trimmed and looped bar starts again at the bar line, and a held one doesn't" {
  (four, seven, eight, nine) = (Fraction(4), Fraction(7), Fraction(8), Fraction(9))
  looped = piece_of("0 to 8", "pad 0..8").trim(four, eight).with_marks(four, eight).repeat(2)
  expect spans_text(looped.window(seven, eight)) == "pad, 7..8, 4..8, 0..8, partial"
  expect spans_text(looped.window(eight, nine)) == "pad, 8..9, 8..12, 4..12, partial"

  ringing = piece_of("4 to 12", "pad 4..12").window(eight, nine)
  expect spans_text(ringing) == "pad, 8..9, 4..12, 4..12, partial"
  expect ringing[0] != looped.window(eight, nine)[0]
}

test "each window of a trimmed note gives the span that the list does" {
  piece = piece_of("0 to 4", "note 0..4").trim(Fraction(1), Fraction(3))
  expect spans_text(piece.events()) == "note, 1..3, 1..3, 0..4, partial"
  expect spans_text(piece.window(Fraction(0), Fraction(2))) == "note, 1..2, 1..3, 0..4, partial"
  expect spans_text(piece.window(Fraction(2), Fraction(3))) == "note, 2..3, 1..3, 0..4, partial"
  expect piece.window(Fraction(3), Fraction(4)).is_empty()
  expect piece.window(Fraction(1), Fraction(3)) == piece.events()
}

test "the span in the piece follows a reversal and a stretch" {
  piece = piece_of("0 to 4", "note 0..4").trim(from: Fraction(1)).reverse().stretch(Fraction(1, 3))
  expect spans_text(piece.window(Fraction(1, 2), Fraction(2)))
    == "note, 1/2..1, 0..1, 0..4/3, partial"
}

test "an event that nothing has cut has three equal spans" {
  piece = piece_of("0 to 4", "hit 2, note 2..3")
  expect piece.window(Fraction(0), Fraction(2)).is_empty()
  expect spans_text(piece.window(Fraction(2), Fraction(4)))
    == "hit, 2, 2, 2; note, 2..3, 2..3, 2..3"
}

const first_beat = piece_of("0 to 4", "note 0..4").window(Fraction(0), Fraction(1)) catch _ { [] }

test "a constant can hold events that a window has cut" {
  expect spans_text(first_beat) == "note, 0..1, 0..4, 0..4, partial"
}
