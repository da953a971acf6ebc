// Tests placing one piece on another, and fitting one into another's sections.

import timelines { BackwardSpan, Event, Fraction, NoLength, NoSection, Piece }
import ./helpers { events, events_text, marks, piece_of, section_text, sections, song }

fn fill() -> Piece<Text> { piece_of("0 to 2", "flam -1/2..0, roll 0..2") }

// Both of its marks are at 0.
fn bang() -> Piece<Text> { piece_of("0 to 0", "bang 0..1") }

// The song, with a moment and a longer section that are both named "x".
fn song_with_xs() -> Piece<Text> {
  song().with_section("x", Fraction(1), Fraction(1)).with_section("x", Fraction(2), Fraction(3))
}

// Prints the events that `after` has beyond those of `before`, once it has checked that the marks,
// the sections and the other events are as they were.
fn added(before: Piece<Text>, after: Piece<Text>) -> Text {
  old_events = before.events()
  expect marks(after) == marks(before) and after.sections() == before.sections()
  expect after.events().filter(each => old_events.has(each)) == old_events
  events_text(after.events().filter(each => not old_events.has(each)))
}

test "a piece is placed with its entry on a time, or on either end of a section" {
  expect added(song(), song().place(fill(), Fraction(6))) == "flam 11/2..6, roll 6..8"
  expect added(song(), song().place_at(fill(), :start, "chorus", 1)) == "flam 7/2..4, roll 4..6"
  expect added(song(), song().place_at(fill(), :end, "chorus", 2)) == "flam 31/2..16, roll 16..18"
}

test "placing and fitting go by the other piece's marks, wherever they are" {
  late = piece_of("10 to 12", "lead-in 9..10, tail 11..13")
  expect added(song(), song().place(late, Fraction(-5))) == "lead-in -6..-5, tail -4..-2"
  expect added(song(), song().fit_in(late, "verse", 2)) == "lead-in 6..8, tail 10..14"
}

test "a piece whose exit comes first is mirrored to fit a section" {
  backward = piece_of("2 to 0", "a 0..1")
  expect added(song(), song().fit_in(backward, "chorus", 1)) == "a 6..8"
}

test "fitting into a moment makes instants" {
  piece = song().with_section("hit", Fraction(13), Fraction(13)).reverse().stretch(Fraction(1, 3))
  expect added(piece, piece.fit_in(fill(), "hit", 1)) == "flam 1, roll 1"
}

test "a partial section counts as it was cut, and what's fitted into it isn't partial" {
  piece = song().trim(Fraction(6), Fraction(12))
  expect added(piece, piece.fit_in(fill(), "chorus", 1)) == "flam 11/2..6, roll 6..8"
  expect added(piece, piece.place_at(bang(), :start, "chorus", 1)) == "bang 6..7"
}

test "a piece that has no length only fits into a moment" {
  expect added(song_with_xs(), song_with_xs().fit_in(bang(), "x", 1)) == "bang 1..2"
  expect song_with_xs().fit_in(bang(), "x", 2) fails NoLength { .. }
}

test "the other piece brings its sections, which count as put in after all that was there" {
  named = fill().named("fill").with_section("cut", Fraction(1), Fraction(9)).trim(to: Fraction(2))
  expect sections(song().place_at(named, :start, "verse", 2))
    == "verse 0..4, chorus 4..8, verse 8..12, fill 8..10, cut 9..10 partial, chorus 12..16"
  expect sections(song().fit_in(named, "verse", 2))
    == "verse 0..4, chorus 4..8, verse 8..12, fill 8..12, cut 10..12 partial, chorus 12..16"
}

test "placing at or fitting into a section that isn't there is refused" {
  number = each(0, 3)
  expect song().place_at(fill(), :end, "chorus", number) fails NoSection {
    name: "chorus",
    count: 2,
  }

  expect song().fit_in(fill(), "chorus", number) fails NoSection { name: "chorus", count: 2 }
}

test "a fill is fitted into every chorus" {
  filled = song().fit_in_every(fill(), "chorus")
  expect events(filled)
    == "v 0..4, pickup 3..4, flam 3..4, c 4..9, roll 4..8, "
      + "v 8..12, pickup 11..12, flam 11..12, c 12..17, roll 12..16"
  expect marks(filled) == "0 to 16" and filled.sections() == song().sections()
}

test "only the sections that were there beforehand count" {
  placed = song().place_at_every(fill().named("chorus"), :end, "chorus")
  expect placed.events().size == 10
  expect sections(placed)
    == "verse 0..4, chorus 4..8, verse 8..12, chorus 8..10, chorus 12..16, chorus 16..18"
  expect section_text(placed.section("chorus", 2)) == "chorus 8..10"
  expect song().fit_in_every(song(), "chorus").sections().size == 12
}

test "a fill that brings a section of the same name renumbers the later ones" {
  roll = piece_of("0 to 2", "roll 0..2").named("chorus")
  filled = song().fit_in(roll, "chorus", 1).fit_in(roll, "chorus", 2)
  expect filled == song().fit_in(roll, "chorus", 1).fit_in(roll, "chorus", 1)
  expect section_text(filled.section("chorus", 4)) == "chorus 12..16"
}

test "two layered sections of one name are each filled" {
  layered = piece_of("0 to 4").named("chorus").layer(piece_of("8 to 12").named("chorus"))
  expect events(layered.fit_in_every(fill(), "chorus"))
    == "flam -1..0, flam -1..0, roll 0..4, roll 0..4"
}

test "the copies are put in in the order of the list, and not that of naming" {
  backward = song().reverse()
  expect backward.place_at_every(fill(), :start, "verse")
    == backward.place(fill(), Fraction(4)).place(fill(), Fraction(12))
  expect backward.fit_in_every(fill(), "verse")
    == backward.fit_in(fill(), "verse", 1).fit_in(fill(), "verse", 2)
}

test "sections that share a name and a span each get a copy" {
  twice = piece_of("0 to 2").named("x").named("x")
  expect events(twice.place_at_every(bang(), :end, "x")) == "bang 2..3, bang 2..3"
}

test "a request for every section is refused if there are none, or if any one fit is" {
  expect song().place_at_every(fill(), :start, "bridge") fails NoSection {
    name: "bridge",
    count: 0,
  }

  expect song().fit_in_every(fill(), "bridge") fails NoSection { name: "bridge", count: 0 }
  expect song_with_xs().fit_in_every(bang(), "x") fails NoLength { .. }
}

test "if several fits would be refused, the refusal is for the first in the list" {
  piece = song_with_xs().with_section("x", Fraction(-7), Fraction(0))
  _ = piece.fit_in_every(bang(), "x") catch NoLength(refusal) {
    expect refusal.gap == Fraction(7)
    return
  }

  panic("the fits weren't refused")
}

test "each call that edits a piece does what the one that returns a piece does" {
  var piece = song()
  piece.add_section("x", piece.entry, piece.exit)
  piece.add_placed_at(fill(), :end, "chorus", 2)
  piece.add_placed_at_every(fill().named("fill"), :start, "verse")
  piece.add_fitted_in(fill(), "x", 1)
  piece.add_fitted_in_every(fill(), "fill")
  expect piece
    == song()
      .named("x")
      .place_at(fill(), :end, "chorus", 2)
      .place_at_every(fill().named("fill"), :start, "verse")
      .fit_in(fill(), "x", 1)
      .fit_in_every(fill(), "fill")
}

test "a piece can be added to itself" {
  var piece = song()
  piece.add_fitted_in_every(piece, "chorus")
  expect piece == song().fit_in_every(song(), "chorus")
}

test "a refused edit leaves the piece as it was" {
  var piece = song_with_xs()
  expect piece.add_section("x", Fraction(3), Fraction(2)) fails BackwardSpan { .. }
  expect piece.add_placed_at(fill(), :end, "x", 3) fails NoSection { name: "x", count: 2 }
  expect piece.add_placed_at_every(fill(), :end, "y") fails NoSection { name: "y", count: 0 }
  expect piece.add_fitted_in(fill(), "x", 0) fails NoSection { name: "x", count: 2 }
  expect piece.add_fitted_in(bang(), "x", 2) fails NoLength { .. }
  expect piece.add_fitted_in_every(fill(), "y") fails NoSection { name: "y", count: 0 }

  // The first of the two fits wouldn't be refused.
  expect piece.add_fitted_in_every(bang(), "x") fails NoLength { .. }
  expect piece == song_with_xs()
}
