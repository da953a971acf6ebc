// Times what a user does with times of thousands of digits. A tempo that changes on each note soon
// makes those, since each note brings a denominator of its own.

import big { Integer }
import timelines { Event, Fraction, Piece }
import ./helpers { confirm, shortest_of_five }

const notes = 10_000

// The tempo rises evenly from 60 to 180 beats a minute, and times are in seconds.
fn tempo_ramp() -> Piece<Int> {
  var ramp = Piece<Int>.rest(Fraction(0))
  for at in 0..notes {
    ramp = ramp.then(Piece.single(at, Fraction(notes, notes + 2 * at)))
  }

  ramp
}

// This takes a fraction of a second, so the limit leaves room for a slow machine.
fn confirm_ramp() {
  start = Clock.monotonic()
  ramp = tempo_ramp()
  taken = Clock.monotonic() - start
  confirm(taken <= 10s, "joining a tempo ramp took {taken}")

  // That's about 5,000 ln 3.
  seconds = ramp.length().to_float() else panic("the ramp is short")
  confirm(seconds.to_fixed(3) == "5493.395", "the ramp lasts {seconds} s")
}

// Each way of bringing two times together.
type Call = add | sub | mul | div | min | max | then | layer | stretch | fit | window

fn Call.make(self, a: Fraction, b: Fraction) -> Fraction {
  (zero, one) = (Fraction(0), Fraction(1))
  note = Piece(zero, one, [Event.instant(1, a)])
  match self {
    :add => a.add(b)
    :sub => a.sub(b)
    :mul => a.mul(b)
    :div => a.div(b) else panic("no sample is 0")
    :min => a.min(b)
    :max => a.max(b)
    :then => Piece<Int>.rest(b).then(note).exit
    :layer => Piece<Int>(b, b, []).layer(note).exit
    :stretch => note.stretch(b).exit
    :fit => note.fit(zero, b).exit
    :window => note.window(b.min(zero), b.max(zero)).first()?.span.start else zero
  }
}

fn time_of<E>(work: fn() -> Integer fails E) -> Duration fails E {
  expected = work()
  shortest_of_five(work, answer => confirm(answer == expected, "the runs agree"))
}

// Combining a long time with a short one needs only some dozens of passes over the long one's
// digits. The limit is in passes, so that it doesn't depend on the machine.
fn confirm_few_passes(long: Fraction, short: Fraction) {
  divisor = Integer.from_int(1_000_003)
  pass = time_of(() => long.numerator().div_rem_floor(divisor)?.quotient else never)
  for call in Call.all {
    for (a, b) in [(long, short), (short, long)] {
      taken = time_of(() => call.make(a, b).numerator())
      confirm(taken <= pass * 500, "{call.name} with {short} took {taken}, and a pass {pass}")
    }
  }
}

fn main() {
  // Its terms have about 28,000 digits each.
  var long = Fraction(7, 6)
  for _ in 0..15 { long = long.mul(long) }

  // A short time may share a factor with either of its terms, or with neither.
  confirm_few_passes(long, Fraction(1))
  confirm_few_passes(long, Fraction(-5, 11))
  confirm_few_passes(long, Fraction(9, 14))
  confirm_few_passes(long, Fraction(Int.max_value(), 1 << 62))

  confirm_ramp()
}
