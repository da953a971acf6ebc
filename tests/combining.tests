// Tests cases in which several kinds of call meet, each with an answer that's written out.

import timelines { Fraction, Piece }
import /test/groove { groove }
import ./helpers { events, marks, marks_and_events, piece_of, section_text, sections, spans_text }

test "filling a loop's last bar starts an event on its exit, so it can't be looped there again" {
  looped = groove().named("bar").loop(Fraction(6))
  expect sections(looped) == "bar 0..4, bar 4..8"

  filled = looped.fit_in_every(piece_of("0 to 2", "x 0..1, y 1..2"), "bar")
  expect marks(filled) == "0 to 6"
  expect events(filled)
    == "pickup -1/2..0, kick 0, x 0..2, cymbal 1..5, snare 2, y 2..4, "
      + "pickup 7/2..4, kick 4, x 4..6, cymbal 5..9, y 6..8"
  expect filled.loop(Fraction(6)) fails :too_short
}

test "a loop's tail is in a window past its exit, until it's trimmed away" {
  looped = groove().loop(Fraction(6))
  expect spans_text(looped.window(Fraction(6), Fraction(8))) == "cymbal, 6..8, 5..9, 5..9, partial"
  expect spans_text(looped.trim(to: Fraction(6)).window(Fraction(5), Fraction(8)))
    == "cymbal, 5..6, 5..6, 5..9, partial"
}

test "a piece whose exit comes first can be looped once it's mirrored" {
  backward = piece_of("4 to 0", "a 1..2")
  expect backward.loop(Fraction(7)) fails :exit_not_after_entry

  mirrored = backward.stretch(Fraction(-1))
  expect marks_and_events(mirrored) == "[4 to 8] a 6..7"
  expect marks_and_events(mirrored.loop(Fraction(7))) == "[4 to 11] a 6..7, a 10..11"
}

test "layers whose exits come first still leave by the later exit" {
  layered = piece_of("0 to -2", "a 0..1").layer(piece_of("5 to 4", "b 4..5"))
  expect marks_and_events(layered) == "[0 to -1] b -1..0, a 0..1"
}

test "a trimmed fill stays partial in a section, and its whole span is fitted too" {
  var piece = Piece<Text>.rest(Fraction(8)).with_section("x", Fraction(4), Fraction(8))
  piece.add_fitted_in(piece_of("0 to 2", "roll 0..2").trim(to: Fraction(1)), "x", 1)
  expect events(piece) == "roll 4..6 of 4..8"
}

test "sections that a stretch brings together are numbered as they were put in" {
  trimmed = Piece<Text>.rest(Fraction(4))
    .with_section("x", Fraction(2), Fraction(3))
    .with_section("x", Fraction(0), Fraction(1))
    .trim(from: Fraction(1, 2))
  expect section_text(trimmed.section("x", 1)) == "x 1/2..1 partial"
  expect section_text(trimmed.section("x", 2)) == "x 2..3"

  squashed = trimmed.stretch(Fraction(0))
  expect section_text(squashed.section("x", 1)) == "x 0"
  expect section_text(squashed.section("x", 2)) == "x 0 partial"
}

test "a section of a repeated tempo ramp is exact, though its terms outgrow an Int" {
  var ramp = Piece<Int>.rest(Fraction(0))
  for at in 0..14 { ramp = ramp.then(Piece.single(at, Fraction(60, 100 + at))) }

  second = ramp.named("ramp").repeat(2).section("ramp", 2)
  expect "{second.span.start}" == "650479263760438764607/82353187864443115620"
  expect "{second.span.end}" == "650479263760438764607/41176593932221557810"
}
