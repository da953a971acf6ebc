// Adds to a long song, and carries on after each refusal. That mustn't take time for all of the
// song's events on each call.

import timelines { Event, Fraction, Piece }

fn confirm(holds: Bool, rule: Str) {
  if not holds { panic("broken: {rule}") }
}

fn groove() -> Piece<Text> {
  Piece(Fraction(0), Fraction(4), [
    Event<Text>("pickup", Fraction(-1, 2), Fraction(0)),
    Event<Text>.instant("kick", Fraction(0)),
    Event<Text>("cymbal", Fraction(1), Fraction(5)),
    Event<Text>.instant("snare", Fraction(2)),
  ])
}

// This takes a few milliseconds, so the limit leaves room for a slow machine.
fn confirm_naming_each_bar() {
  start = Clock.monotonic()
  var song = groove().repeat(20_000)
  for bar in 1..=20_000 {
    (early, late) = (Fraction(4 * bar - 4), Fraction(4 * bar))
    (from, to) = if bar % 10 == 0 { (late, early) } else { (early, late) }
    song = song.with_section("bar", from, to) catch _ { continue }
  }

  taken = Clock.monotonic() - start
  confirm(taken < 1s, "naming took {taken}")
  confirm(song.events().size == 80_000, "no event is lost")
  confirm(song.sections().size == 18_000, "each bar is named, unless it was refused")
}

fn main() { confirm_naming_each_bar() }
