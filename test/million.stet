// Joins, layers, repeats, stretches, reverses, fits, trims and lists a million events. A join that
// copied what came before it would make this run for hours. long_loop.stet loops as many, and
// long_song.stet names and places.

import timelines { Event, Fraction, Piece }
import ./helpers { confirm }

const bars = 500_000

// The events are numbered as they're put in, and a thousand start on each beat.
fn confirm_order() {
  events = List.filled_by(2 * bars, number => {
    beat = number * 617 % 1000
    Event(number, Fraction(beat), Fraction(beat + 1 + number % 3))
  })

  crowd = Piece(Fraction(0), Fraction(1000), events)
  listed = crowd.events()
  confirm(listed.size == events.size and is_in_order(listed), "the list is in order")

  shown = crowd.window(Fraction(1, 2), Fraction(900))
  confirm(shown.size == 900_000 and is_in_order(shown), "a window is in the list's order")
  confirm(shown.all(each => each.span_in_piece() == each.whole()), "a window's cut isn't a trim")
}

fn is_in_order(events: [Event<Int>]) -> Bool {
  every at in 1..events.size { comes_before(events[at - 1], events[at]) }
}

fn comes_before(a: Event<Int>, b: Event<Int>) -> Bool {
  (first, second) = (a.whole().start, b.whole().start)
  first.is_less_than(second) or (first == second and a.value < b.value)
}

fn main() {
  confirm_order()

  pickup = Event(1, Fraction(-1, 3), Fraction(0))
  bar = Piece(Fraction(0), Fraction(1), [pickup, Event(2, Fraction(0), Fraction(5, 4))])

  var song = bar
  for _ in 1..bars { song = song.then(bar) }
  confirm(song == bar.repeat(bars), "repeating is joining")
  confirm(song.stretch(Fraction(7, 5)).fit_to(song) == song, "fitting undoes a stretch")

  events = song.layer(bar).reverse().events()
  confirm(events.size == 2 * bars + 2, "no event is lost")
  confirm(events[0].span.start == Fraction(-1, 4), "the tail has become a lead-in")

  (from, to) = (Fraction(1000), Fraction(1001))
  window = song.window(from, to)
  confirm(window.map(each => each.is_partial()) == [true, true, false], "two notes are cut")
  confirm(
    song.trim(from, to) == Piece(song.entry, song.exit, window),
    "a trim keeps what the window shows",
  )
}
