// What the tests in this folder share: a notation for pieces, and a few pieces to start from.
// `stet test` runs these tests, which check answers. The scripts in test/ check time and memory.
//
// Pieces are written as they're printed, with times in beats, so a test's input reads like its
// answer.

import timelines { Event, Fraction, Piece, Section }

// Makes a piece, as in `piece_of("0 to 4", "pickup -1/2..0, kick 0")`. The events are put in in
// that order.
pub fn piece_of(marks: Str, events: Str = "") -> Piece<Text> {
  (entry, exit) = marks.cut_text(" to ")
  written = events.split_text(", ").filter(each => not each.is_empty())
  Piece(
    time_of(entry),
    time_of(exit else panic("no exit in {marks}")),
    written.map(each => event_of(each)),
  )
}

fn event_of(written: Str) -> Event<Text> {
  (value, span) = written.cut_last(' ')
  (start, end) = (span else panic("no span in {written}")).cut_text("..")
  Event<Text>(value, time_of(start), time_of(end else start))
}

fn time_of(written: Str) -> Fraction {
  (top, bottom) = written.cut('/')
  Fraction(number_of(top), number_of(bottom else "1"))
}

fn number_of(written: Str) -> Int { written.to_int() else panic("not a number: {written}") }

pub fn marks(piece: Piece<Text>) -> Text { "{piece.entry} to {piece.exit}" }

pub fn events(piece: Piece<Text>) -> Text { events_text(piece.events()) }

pub fn marks_and_events(piece: Piece<Text>) -> Text { "[{marks(piece)}] {events(piece)}" }

// A partial event is followed by its whole span, as in "tune 0..1/2 of 0..3/4".
pub fn events_text(list: [Event<Text>]) -> Text {
  list
    .map(
      each => "{each.value} {each.span}{if each.is_partial() { " of {each.whole()}" } else { "" }}"
    )
    .join(", ")
}

// Gives each event's value, span, span in the piece and whole span.
pub fn spans_text(list: [Event<Text>]) -> Text {
  list
    .map(each => {
      remark = if each.is_partial() { ", partial" } else { "" }
      "{each.value}, {each.span}, {each.span_in_piece()}, {each.whole()}{remark}"
    })
    .join("; ")
}

pub fn sections(piece: Piece<Text>) -> Text {
  piece.sections().map(each => section_text(each)).join(", ")
}

pub fn section_text(section: Section) -> Text {
  "{section.name} {section.span}{if section.is_partial() { " partial" } else { "" }}"
}

// One bar, with a pickup before it and a chord that rings on after it.
pub fn phrase() -> Piece<Text> {
  piece_of("0 to 1", "pickup -1/4..0, tune 0..3/4, ring 3/4..3/2")
}

pub fn verse() -> Piece<Text> { piece_of("0 to 4", "v 0..4").named("verse") }

pub fn chorus() -> Piece<Text> { piece_of("0 to 4", "pickup -1..0, c 0..5").named("chorus") }

pub fn song() -> Piece<Text> { verse().then(chorus()).then(verse()).then(chorus()) }
