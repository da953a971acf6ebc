// Loops a groove for a million beats, which should cost about as much as repeating it.

import timelines { Event, Fraction, Piece }
import ./groove { groove }
import ./helpers { confirm, shortest_of_five }

const beats = 1_000_002
const rounds = 250_001

fn confirm_rounds(piece: Piece<Text>) {
  confirm(piece.events().size > beats, "every round is there")
}

fn main() {
  events = groove().loop(Fraction(beats)).events()
  confirm(events.size == 1_000_003, "just the last snare is left out")
  confirm(
    events.last() == Event<Text>("cymbal", Fraction(1_000_001), Fraction(1_000_005)),
    "the last cymbal rings on",
  )

  // The loop takes a fraction of a second, and little more than the repeat, so the limits leave
  // room for a slow machine.
  looping = shortest_of_five(() => groove().loop(Fraction(beats)), confirm_rounds)
  repeating = shortest_of_five(() => groove().repeat(rounds), confirm_rounds)
  confirm(looping < 5s and looping < repeating * 4, "it took {looping}, and a repeat {repeating}")
}
