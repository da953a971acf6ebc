// The piece that both the scripts here and the tests in tests/ use as a bar of a song.

import timelines { Event, Fraction, Piece }

// One bar of four beats, with a lead-in, two instants and a tail.
pub fn groove() -> Piece<Text> {
  Piece(Fraction(0), Fraction(4), [
    Event<Text>("pickup", Fraction(-1, 2), Fraction(0)),
    Event<Text>.instant("kick", Fraction(0)),
    Event<Text>("cymbal", Fraction(1), Fraction(5)),
    Event<Text>.instant("snare", Fraction(2)),
  ])
}
