// Tests naming sections, arranging pieces that have them, and finding them again.

import timelines { BackwardSpan, Fraction, NoSection, Piece }
import ./helpers { chorus, events, marks, piece_of, section_text, sections, song, verse }

// A piece with marks at 0 and 4, no events, and these sections.
fn outline(spans: [(Str, Int, Int)]) -> Piece<Text> {
  var piece = piece_of("0 to 4")
  for (name, start, end) in spans {
    piece = piece.with_section(name, Fraction(start), Fraction(end))
  }

  piece
}

test "a joined song knows where its verses and choruses are" {
  expect marks(song()) == "0 to 16"
  expect sections(song()) == "verse 0..4, chorus 4..8, verse 8..12, chorus 12..16"
  expect events(song()) == "v 0..4, pickup 3..4, c 4..9, v 8..12, pickup 11..12, c 12..17"
  expect song() == verse().then(chorus()).repeat(2)
}

test "naming changes no mark, event list or window, but makes a different piece" {
  plain_verse = piece_of("0 to 4", "v 0..4")
  plain_chorus = piece_of("0 to 4", "pickup -1..0, c 0..5")
  plain = plain_verse.then(plain_chorus).then(plain_verse).then(plain_chorus)
  expect plain.sections().is_empty()
  expect plain != song()

  named = song().with_section("all and more", Fraction(-9), Fraction(99))
  expect marks(named) == marks(plain) and named.events() == plain.events()
  expect named.window(Fraction(3), Fraction(6)) == plain.window(Fraction(3), Fraction(6))
  expect Piece(named.entry, named.exit, named.events()) == plain
}

test "a section can't end before it starts" {
  expect song().with_section("x", Fraction(3), Fraction(2)) fails BackwardSpan { .. }
}

test "a section that's given no times runs from the earlier mark to the later" {
  expect sections(piece_of("4 to 1").named("x")) == "x 1..4"
  expect sections(piece_of("1 to 4").named("x")) == "x 1..4"
  expect sections(piece_of("2 to 2").named("")) == " 2"
}

test "sections are listed by start, and ties in the order that they were put in" {
  piece = outline([("z", 2, 9), ("a", 2, 2), ("early", -3, 7), ("z", 2, 9), ("m", 2, 3)])
  expect sections(piece) == "early -3..7, z 2..9, a 2, z 2..9, m 2..3"
}

test "layering keeps both pieces' sections, and setting the marks leaves them alone" {
  layered = verse().layer(piece_of("-8 to -2").named("drone"))
  expect sections(layered) == "verse 0..4, drone 0..6"
  expect layered.with_marks(Fraction(1), Fraction(2)).sections() == layered.sections()
}

test "sections are reversed, stretched and fitted along with the events" {
  piece = song().with_section("hit", Fraction(13), Fraction(13)).reverse().stretch(Fraction(1, 3))
  expect sections(piece) == "chorus 0..4/3, hit 1, verse 4/3..8/3, chorus 8/3..4, verse 4..16/3"
  expect sections(song().fit(Fraction(5), Fraction(1)))
    == "chorus 1..2, verse 2..3, chorus 3..4, verse 4..5"
}

test "a trim cuts a section and marks it as partial, or removes it" {
  trimmed = song().trim(Fraction(6), Fraction(12))
  expect sections(trimmed) == "chorus 6..8 partial, verse 8..12"
  expect sections(trimmed.trim().stretch(Fraction(0))) == "chorus 0 partial, verse 0"
  expect sections(outline([("first", 0, 0), ("last", 4, 4)]).trim(Fraction(0), Fraction(4)))
    == "first 0"
}

test "a repeat with more sections than a list can hold is refused, even with no events" {
  expect outline([("a", 0, 4)]).repeat((1 << 48) + 1) fails :too_many_events
  expect outline([("a", 0, 4), ("b", 0, 4)])
    .repeat(each((1 << 47) + 1, Int.max_value())) fails :too_many_events
}

test "pieces differ if a section or the order of putting them in does" {
  piece = outline([("a", 0, 1), ("b", 1, 2)])
  expect piece == outline([("a", 0, 1), ("b", 1, 2)])
  expect piece != outline([("a", 0, 1), ("B", 1, 2)])
  expect piece != outline([("a", 0, 1), ("b", 1, 3)])
  expect piece != outline([("b", 1, 2), ("a", 0, 1)])
  expect piece != outline([("a", 0, 1), ("b", 1, 2), ("b", 1, 2)])
  expect piece != outline([("a", 0, 1), ("b", 1, 3)]).trim(to: Fraction(2))
}

test "a partial section doesn't remember the span that it was cut from" {
  (from, to) = (Fraction(1), Fraction(2))
  expect outline([("a", 0, 4)]).trim(from, to) == outline([("a", 1, 3)]).trim(from, to)
}

test "a section is picked by its name, and its place among those of that name in the list" {
  expect section_text(song().section("chorus", 2)) == "chorus 12..16"
  expect song().section("verse", 1) == song().sections()[0]
  expect section_text(song().reverse().section("chorus", 1)) == "chorus 0..4"

  piece = outline([("x", 5, 6), ("y", 0, 1), ("x", 2, 9), ("x", 2, 2)])
  expect [1, 2, 3].map(number => section_text(piece.section("x", number)))
    == ["x 2..9", "x 2", "x 5..6"]
}

test "picking a section that isn't there is refused, with the name and how many have it" {
  expect song()
    .section("chorus", each(0, 3, -1, Int.min_value(), Int.max_value())) fails NoSection {
      name: "chorus",
      count: 2,
    }

  expect song().section("Chorus", 1) fails NoSection { name: "Chorus", count: 0 }
  expect song().section(each("", "chorus ", "chor"), 1) fails NoSection { count: 0, .. }

  trimmed = song().trim(Fraction(6), Fraction(12))
  expect section_text(trimmed.section("chorus", 1)) == "chorus 6..8 partial"
  expect trimmed.section("chorus", 2) fails NoSection { name: "chorus", count: 1 }
}

test "a refusal to pick says what was wrong" {
  expect "{NoSection { name: "chorus", count: 1 }}"
    == `no such section: 1 section has the name "chorus"`
  expect "{NoSection { name: "bridge", count: 0 }}"
    == `no such section: 0 sections have the name "bridge"`
}

const intro = verse().trim(to: Fraction(2)) catch _ { Piece<Text>.rest(Fraction(0)) }

test "a constant can hold a piece that has sections" {
  expect sections(intro) == "verse 0..2 partial"
}
