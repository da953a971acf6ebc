// Tests trimming, and the partial events that it leaves.

import timelines { Fraction, Piece }
import ./helpers { marks_and_events, phrase, piece_of }
import ./steps { Sketch, Steps, first_value_of_step }

test "trimming one side leaves the other side and the marks alone" {
  expect marks_and_events(phrase().trim(from: Fraction(0))) == "[0 to 1] tune 0..3/4, ring 3/4..3/2"
  expect marks_and_events(phrase().trim(to: Fraction(1, 2)))
    == "[0 to 1] pickup -1/4..0, tune 0..1/2 of 0..3/4"
  expect phrase().trim() == phrase()
}

test "a partial event stays partial, and its whole span moves with it" {
  part = phrase().trim(Fraction(1, 4), Fraction(1, 2))
  expect marks_and_events(part.trim(Fraction(-2), Fraction(2)))
    == "[0 to 1] tune 1/4..1/2 of 0..3/4"
  expect marks_and_events(part.trim(to: Fraction(1, 3))) == "[0 to 1] tune 1/4..1/3 of 0..3/4"
  expect marks_and_events(Piece<Text>.rest(Fraction(1)).then(part))
    == "[0 to 2] tune 5/4..3/2 of 1..7/4"
  expect marks_and_events(part.reverse()) == "[0 to 1] tune 1/2..3/4 of 1/4..1"
  expect marks_and_events(part.stretch(Fraction(0))) == "[0 to 0] tune 0 of 0"
}

test "a trim lists events that it cuts to one start as they were put in" {
  piece = piece_of("0 to 1", "late 1/4..1, early 0..1")
  expect piece.trim(from: Fraction(1, 2)).events().map(each => each.value) == ["late", "early"]
}

// This goes by the piece alone, so it holds even if the model shares a mistake with the package.
test "no step but a trim loses an event or a section" (first: Sketch, steps: Steps) {
  var piece = first.piece(0)
  for at, step in steps {
    earlier = tally(piece)
    piece = step.apply_or_skip(piece, first_value_of_step(at))
    if step is :trim(_, _) | :trim_from(_) | :trim_to(_) | :remake_from_window(_, _) { continue }

    later = tally(piece)
    for name, count in earlier { expect (later.get(name) else 0) >= count }
  }
}

// Counts a piece's events of each value, and its sections of each name.
fn tally(piece: Piece<Int>) -> Map<Text, Int> {
  var counts = Map<Text, Int>()
  for each in piece.events() { counts.increment("event {each.value}") }
  for each in piece.sections() { counts.increment("section {each.name}") }
  counts
}
