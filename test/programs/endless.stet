// Repeats a note more often than any machine could hold, though a list could number the events.

import timelines { Fraction, Piece }

fn main() {
  endless = Piece.single(1, Fraction(1)).repeat(100_000_000_000_000)
  Console.print("{endless.length()}")
}
