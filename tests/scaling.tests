// Tests stretching, reversing and fitting.

import timelines { Fraction, NoLength, Piece }
import ./helpers { marks_and_events, phrase, piece_of }
import ./steps { Sketch }

test "stretching keeps the entry still, and scales the lead-in and tail too" {
  piece = piece_of("1 to 2", "lead-in 3/4..1, tail 7/4..5/2")
  expect marks_and_events(piece.stretch(Fraction(2, 3))) == "[1 to 5/3] lead-in 5/6..1, tail 3/2..2"
  expect piece.stretch(Fraction(2, 3)).stretch(Fraction(3, 2)) == piece
}

test "stretching by zero or less keeps every event" {
  expect marks_and_events(phrase().stretch(Fraction(0))) == "[0 to 0] pickup 0, tune 0, ring 0"
  expect marks_and_events(phrase().stretch(Fraction(-1)))
    == "[0 to -1] ring -3/2..-3/4, tune -3/4..0, pickup 0..1/4"
}

test "reversing swaps the lead-in and the tail" {
  expect marks_and_events(phrase().reverse())
    == "[0 to 1] ring -1/2..1/4, tune 1/4..1, pickup 1..5/4"
  expect marks_and_events(piece_of("1 to 3", "hit 1").reverse()) == "[1 to 3] hit 3"
  expect phrase().reverse().reverse() == phrase()
}

test "a piece is fitted between the marks of another, whatever that holds" {
  other = Piece<Int>(Fraction(2), Fraction(5), [])
  expect marks_and_events(phrase().fit_to(other))
    == "[2 to 5] pickup 5/4..2, tune 2..17/4, ring 17/4..13/2"
}

test "a piece that has length fits any gap" {
  expect marks_and_events(phrase().fit(Fraction(2), Fraction(2)))
    == "[2 to 2] pickup 2, tune 2, ring 2"
  expect phrase().fit(Fraction(1), Fraction(0)).events() == phrase().reverse().events()
}

test "a piece that has no length can be moved, but not stretched" {
  accent = piece_of("1 to 1", "swell 1/2..5/4")
  expect marks_and_events(accent.fit(Fraction(3), Fraction(3))) == "[3 to 3] swell 5/2..13/4"
  expect accent.fit_to(phrase()) fails NoLength { .. }
  expect accent.fit(Fraction(1), Fraction(0)) fails NoLength { .. }
}

test "reversing twice changes nothing, and reversing a join swaps its sides" (
  x: Sketch,
  y: Sketch,
) {
  (a, b) = (x.piece(0), y.piece(10).trim(to: Fraction(1, 2)))
  joined = a.then(b)
  expect joined.reverse().reverse() == joined

  swapped = b.reverse().then(a.reverse()).fit_to(joined)
  expect Set.of(swapped.events()) == Set.of(joined.reverse().events())
}
