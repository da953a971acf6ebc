// Loops a groove for a million beats, which should cost about as much as repeating it.

import timelines { Event, Fraction, Piece }

const beats = 1_000_002
const rounds = 250_001

fn confirm(holds: Bool, rule: Str) {
  if not holds { panic("broken: {rule}") }
}

fn groove() -> Piece<Text> {
  Piece(Fraction(0), Fraction(4), [
    Event<Text>("pickup", Fraction(-1, 2), Fraction(0)),
    Event<Text>.instant("kick", Fraction(0)),
    Event<Text>("cymbal", Fraction(1), Fraction(5)),
    Event<Text>.instant("snare", Fraction(2)),
  ])
}

// Returns the shortest of a few runs, since a busy machine can hold up any one.
fn time_of<E>(arrange: fn() -> Piece<Text> fails E) -> Duration fails E {
  var shortest = 1h
  for _ in 0..5 {
    start = Clock.monotonic()
    piece = arrange()
    shortest = min(shortest, Clock.monotonic() - start)

    // Using the result keeps the work from being optimized away.
    confirm(piece.events().size > beats, "every round is there")
  }

  shortest
}

fn main() {
  events = groove().loop(Fraction(beats)).events()
  confirm(events.size == 1_000_003, "just the last snare is left out")
  confirm(
    events.last() == Event<Text>("cymbal", Fraction(1_000_001), Fraction(1_000_005)),
    "the last cymbal rings on",
  )

  // The loop takes a fraction of a second, and little more than the repeat, so the limits leave
  // room for a slow machine.
  looping = time_of(() => groove().loop(Fraction(beats)))
  repeating = time_of(() => groove().repeat(rounds))
  confirm(looping < 5s and looping < repeating * 4, "it took {looping}, and a repeat {repeating}")
}
