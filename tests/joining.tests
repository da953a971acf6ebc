// Tests joining and layering.

import timelines { Fraction, Piece }
import ./helpers { marks_and_events, phrase, piece_of }
import ./steps { Sketch }

test "joining overlaps a tail with a lead-in" {
  expect marks_and_events(phrase().then(phrase()))
    == "[0 to 2] pickup -1/4..0, tune 0..3/4, ring 3/4..3/2, pickup 3/4..1, tune 1..7/4, ring 7/4..5/2"
}

test "a join goes by the marks, wherever they are" {
  first = piece_of("1 to 2", "a 1..2")
  second = piece_of("-10 to -19/2", "b -10..-19/2, long lead-in -25/2..-10")
  expect marks_and_events(first.then(second)) == "[1 to 5/2] long lead-in -1/2..2, a 1..2, b 2..5/2"
}

test "a rest of negative length makes two pieces overlap" {
  note = Piece<Text>.single("note", Fraction(1))
  expect marks_and_events(note.then(Piece.rest(Fraction(-1, 4))).then(note))
    == "[0 to 7/4] note 0..1, note 3/4..7/4"
}

test "layers share an entry, and leave by the later exit" {
  short = piece_of("1 to 3/2", "short 3/4..5")
  long = piece_of("-2 to -1", "long -2..-1")
  expect marks_and_events(short.layer(long)) == "[1 to 2] short 3/4..5, long 1..2"
  expect marks_and_events(long.layer(short)) == "[-2 to -1] short -9/4..2, long -2..-1"
}

test "layering a piece on itself keeps both copies" {
  hit = piece_of("0 to 1", "hit 0")
  expect marks_and_events(hit.layer(hit)) == "[0 to 1] hit 0, hit 0"
}

test "lengths add exactly, beyond what an Int could hold" {
  var piece = Piece<Int>.rest(Fraction(0))
  for n in 1..=50 { piece = piece.then(Piece.single(n, Fraction(1, n))) }

  // This is the 50th harmonic number.
  expect "{piece.length()}" == "13943237577224054960759/3099044504245996706400"
}

test "joining the two parts of an event doesn't merge them" {
  note = Piece<Text>.single("note", Fraction(1))
  first = note.trim(to: Fraction(1, 4)).with_marks(Fraction(0), Fraction(1, 4))
  second = note.trim(from: Fraction(1, 4)).with_marks(Fraction(1, 4), Fraction(1))
  expect marks_and_events(first.then(second)) == "[0 to 1] note 0..1/4 of 0..1, note 1/4..1 of 0..1"
}

test "it doesn't matter how joins are grouped, sections included" (
  x: Sketch,
  y: Sketch,
  z: Sketch,
) {
  (a, b, c) = (x.piece(0), y.piece(10).trim(to: Fraction(1, 2)), z.piece(20).trim(Fraction(0)))
  expect a.then(b).then(c) == a.then(b.then(c))
}
