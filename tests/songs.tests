// The pieces that the tests of sections start from, and ways to print them.

import timelines { Event, Fraction, Piece, Section }

pub fn note(name: Str, start: Int, end: Int) -> Event<Text> {
  Event<Text>(name, Fraction(start), Fraction(end))
}

pub fn piece_of(entry: Int, exit: Int, take events: List<Event<Text>>) -> Piece<Text> {
  Piece(Fraction(entry), Fraction(exit), events)
}

pub fn verse() -> Piece<Text> { piece_of(0, 4, [note("v", 0, 4)]).named("verse") }

pub fn chorus() -> Piece<Text> {
  piece_of(0, 4, [note("pickup", -1, 0), note("c", 0, 5)]).named("chorus")
}

pub fn song() -> Piece<Text> { verse().then(chorus()).then(verse()).then(chorus()) }

pub fn marks(piece: Piece<Text>) -> Text { "{piece.entry} to {piece.exit}" }

pub fn events(piece: Piece<Text>) -> Text {
  piece.events().map(each => "{each.value} {each.span}{remark(each.is_partial())}").join(", ")
}

pub fn sections(piece: Piece<Text>) -> Text { piece.sections().map(each => shown(each)).join(", ") }

pub fn shown(section: Section) -> Text {
  "{section.name} {section.span}{remark(section.is_partial())}"
}

fn remark(is_partial: Bool) -> Str {
  if is_partial { " partial" } else { "" }
}
