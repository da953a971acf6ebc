// Takes a million events through each operation. A join that copied what came before it would make
// this run for hours.

import timelines { Event, Fraction, Piece }

const bars = 500_000

fn confirm(holds: Bool, rule: Str) {
  if not holds { panic("broken: {rule}") }
}

fn main() {
  pickup = Event(1, Fraction(-1, 3), Fraction(0))
  bar = Piece(Fraction(0), Fraction(1), [pickup, Event(2, Fraction(0), Fraction(5, 4))])

  var song = bar
  for _ in 1..bars { song = song.then(bar) }
  confirm(song == bar.repeat(bars), "repeating is joining")
  confirm(song.stretch(Fraction(7, 5)).fit_to(song) == song, "fitting undoes a stretch")

  events = song.layer(bar).reverse().events()
  confirm(events.size == 2 * bars + 2, "no event is lost")
  confirm(events[0].span.start == Fraction(-1, 4), "the tail has become a lead-in")

  (from, to) = (Fraction(1000), Fraction(1001))
  window = song.window(from, to)
  confirm(window.map(each => each.is_partial()) == [true, true, false], "two notes are cut")
  confirm(song.trim(from, to).events() == window, "a trim keeps what the window shows")
}
