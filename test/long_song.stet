// Builds and fills long songs that have a section for each bar. A call that copied or searched the
// whole song for each bar would make this run for many minutes.

import timelines { Event, Fraction, Piece }
import ./helpers { confirm }

const bars = 100_000

fn plain_bar() -> Piece<Int> {
  Piece(
    Fraction(0),
    Fraction(4),
    List.filled_by(4, at => Event(at, Fraction(at), Fraction(at + 1))),
  )
}

fn fill() -> Piece<Int> {
  flam = Event(8, Fraction(-1, 2), Fraction(0))
  Piece(Fraction(0), Fraction(2), [flam, Event(9, Fraction(0), Fraction(2))])
}

fn confirm_filling(song: Piece<Int>) {
  filled = song.fit_in_every(fill(), "bar")
  confirm(filled.events().size == 600_000, "every bar is filled")
  confirm("{filled.section("bar", bars).span}" == "399996..400000", "the last bar hasn't moved")
}

// Each call takes time for just what it adds, even if its times are read from the song itself.
fn confirm_bar_by_bar(song: Piece<Int>) {
  (plain, bar, roll) = (plain_bar(), plain_bar().named("bar"), fill().named("bar"))
  var joined = Piece<Int>.rest(Fraction(0)), named = joined, placed = song
  for at in 1..=bars {
    joined = joined.then(bar)
    named = named.with_section("bar", named.exit, named.exit.add(Fraction(4))).then(plain)
    placed = placed.place(roll, placed.entry.add(Fraction(4 * at)))
  }

  confirm(joined == song and named == song, "repeating is joining")
  confirm(placed == song.place_at_every(roll, :end, "bar"), "every bar gets one copy")
}

// This takes under a second, so the limit leaves room for a slow machine.
fn main() {
  start = Clock.monotonic()
  song = plain_bar().named("bar").repeat(bars)
  confirm_filling(song)
  confirm_bar_by_bar(song)

  taken = Clock.monotonic() - start
  confirm(taken < 30s, "it took {taken}")
}
