// Adds to a long song, and carries on after each refusal. That mustn't take time for all of the
// song's events on each call.

import timelines { Fraction, Piece }
import ./groove { groove }
import ./helpers { confirm, shortest_of_five }

// This takes a few milliseconds, so the limit leaves room for a slow machine.
fn confirm_naming_each_bar() {
  start = Clock.monotonic()
  var song = groove().repeat(20_000)
  for bar in 1..=20_000 {
    (early, late) = (Fraction(4 * bar - 4), Fraction(4 * bar))
    (from, to) = if bar % 10 == 0 { (late, early) } else { (early, late) }
    song.add_section("bar", from, to) catch _ { continue }
  }

  taken = Clock.monotonic() - start
  confirm(taken < 1s, "naming took {taken}")
  confirm(song.events().size == 80_000, "no event is lost")
  confirm(song.sections().size == 18_000, "each bar is named, unless it was refused")
}

// Each way of adding to a song that can be refused.
type Call = name | place | place_at | place_at_every | fit_in | fit_in_every

// The song has one section, named "intro". Asking for any other is refused, as is naming one.
fn Call.make(self, edit song: Piece<Text>, fill: Piece<Text>, section: Str) {
  end = Fraction(if section == "intro" { 4 } else { -4 })
  match self {
    :name => song.add_section("bar", Fraction(0), end)
    :place => song = song.place(fill, song.section(section, 1).span.end)
    :place_at => song.add_placed_at(fill, :end, section, 1)
    :place_at_every => song.add_placed_at_every(fill, :end, section)
    :fit_in => song.add_fitted_in(fill, section, 1)
    :fit_in_every => song.add_fitted_in_every(fill, section)
  }
}

// Makes the call 200 times, of which every other should be refused. Returns how many were.
fn Call.make_many(self, edit song: Piece<Text>, fill: Piece<Text>) -> Int {
  var refusals = 0
  for at in 0..200 {
    @make(edit song, fill, if at % 2 == 0 { "intro" } else { "outro" }) catch _ { refusals += 1 }
  }

  refusals
}

// The runs share one song, so only the first should have to find room for it to grow.
fn Call.time_on(self, bars: Int) -> Duration {
  var song = groove().repeat(bars).with_section("intro", Fraction(0), Fraction(4))
  fill = groove()
  taken = shortest_of_five(
    () => @make_many(edit song, fill),
    refusals => confirm(refusals == 100, "half are refused"),
  )

  added = song.events().size - 4 * bars + song.sections().size - 1
  confirm(added == if self is :name { 500 } else { 2000 }, "the others are carried out")
  taken
}

// One copy of the long song takes longer than all of the calls on the short one.
fn confirm_length_is_free() {
  for call in Call.all {
    (short, long) = (call.time_on(1), call.time_on(25_000))
    Console.print("{call.name} took {short} on a short song, and {long} on a long one")
    confirm(long < short * 20, "a song's length doesn't slow {call.name}")
  }
}

fn main() {
  confirm_length_is_free()
  confirm_naming_each_bar()
}
