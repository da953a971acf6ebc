// Times what a user does with times of thousands of digits. A tempo that changes on each note soon
// makes those, since each note brings a denominator of its own.

import timelines { Fraction, Piece }

const notes = 10_000

// The tempo rises evenly from 60 to 180 beats a minute, and times are in seconds.
fn tempo_ramp() -> Piece<Int> {
  var ramp = Piece<Int>.rest(Fraction(0))
  for at in 0..notes {
    ramp = ramp.then(Piece.single(at, Fraction(notes, notes + 2 * at)))
  }

  ramp
}

// This takes a fraction of a second, so the limit leaves room for a slow machine.
fn confirm_ramp() {
  start = Clock.monotonic()
  ramp = tempo_ramp()
  taken = Clock.monotonic() - start
  if taken > 10s { panic("joining a tempo ramp took {taken}") }

  // That's about 5,000 ln 3.
  seconds = ramp.length().to_float() else panic("the ramp is short")
  if seconds.to_fixed(3) != "5493.395" { panic("the ramp lasts {seconds} s") }
}

fn main() { confirm_ramp() }
