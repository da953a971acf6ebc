// The small pieces that the generated tests draw, and the steps that they arrange them with.

import timelines { Edge, Event, Fraction, Piece }

// Generated times are in thirds, and close together so that they often coincide.
pub type Thirds = Int where -6 <= it <= 6
pub type Length = Int where 0 <= it <= 6
pub type Count = Int where 1 <= it <= 3
type Notes = List<(Thirds, Length)> where it.size <= 4

// A loop's length is in thirds of a round, so that even a very short piece needs few rounds.
type Rounds = Int where -1 <= it <= 9

// There are few names for sections, so that they're often shared.
pub type SectionName = Int where 0 <= it <= 1
type Sections = List<(SectionName, Thirds, Length)> where it.size <= 3

pub data Sketch { entry: Thirds, exit: Thirds, notes: Notes, sections: Sections = [] }

pub type Pick = number(Count) | all

pub type Step =
  | join(Sketch)
  | join_onto(Sketch)
  | join_single(Length)
  | join_rest(Thirds)
  | layer(Sketch)
  | layer_onto(Sketch)
  | mark(Thirds, Thirds)
  | repeat(Count)
  | loop_for(Rounds)
  | stretch(Thirds)
  | stretch_slightly
  | reverse
  | fit(Thirds, Thirds)
  | fit_to(Sketch)
  | trim(Thirds, Length)
  | trim_from(Thirds)
  | trim_to(Thirds)
  | remake_from_window(Thirds, Length)
  | name(SectionName)
  | name_span(SectionName, Thirds, Thirds)
  | place(Sketch, Thirds)
  | place_onto(Sketch, Thirds)
  | place_at(Sketch, Edge, SectionName, Pick)
  | fit_in(Sketch, SectionName, Pick)

pub type Steps = List<Step> where it.size <= 6

// Stretching by this fraction takes the times' terms past 64 bits, but leaves them near the
// windows.
pub const slight_top = Int.max_value()
pub const slight_bottom = Int.max_value() - 2

// Each step's new events get values of their own. The first piece's count from 0.
pub fn first_value_of_step(at: Int) -> Int { 10 * (at + 1) }

pub fn thirds(count: Int) -> Fraction { Fraction(count, 3) }

// The events' values count up from `first_value`, so that a test can tell them apart.
pub fn Sketch.piece(self, first_value: Int) -> Piece<Int> {
  var events = List<Event<Int>>()
  for at, (start, length) in @notes {
    events.push(Event(first_value + at, thirds(start), thirds(start + length)))
  }

  var piece = Piece(thirds(@entry), thirds(@exit), events)
  for (name, start, length) in @sections {
    piece = piece.with_section("{name}", thirds(start), thirds(start + length))
  }

  piece
}

// Makes the step's call to the package. Its new events have values from `first_value` up.
pub fn Step.apply(self, piece: Piece<Int>, first_value: Int) -> Piece<Int> {
  match self {
    :join(next) => piece.then(next.piece(first_value))
    :join_onto(first) => first.piece(first_value).then(piece)
    :join_single(length) => piece.then(Piece.single(first_value, thirds(length)))
    :join_rest(length) => piece.then(Piece.rest(thirds(length)))
    :layer(other) => piece.layer(other.piece(first_value))
    :layer_onto(base) => base.piece(first_value).layer(piece)
    :mark(entry, exit) => piece.with_marks(thirds(entry), thirds(exit))
    :repeat(count) => piece.repeat(count)
    :loop_for(rounds) => piece.loop(piece.length().max(piece.length().neg()).mul(thirds(rounds)))
    :stretch(factor) => piece.stretch(thirds(factor))
    :stretch_slightly => piece.stretch(Fraction(slight_top, slight_bottom))
    :reverse => piece.reverse()
    :fit(entry, exit) => piece.fit(thirds(entry), thirds(exit))
    :fit_to(other) => piece.fit_to(other.piece(first_value))
    :trim(from, length) => piece.trim(thirds(from), thirds(from + length))
    :trim_from(from) => piece.trim(from: thirds(from))
    :trim_to(to) => piece.trim(to: thirds(to))
    :remake_from_window(from, length) =>
      Piece(piece.entry, piece.exit, piece.window(thirds(from), thirds(from + length)))
    :name(name) => piece.named("{name}")
    :name_span(name, start, end) => piece.with_section("{name}", thirds(start), thirds(end))
    :place(other, time) => piece.place(other.piece(first_value), thirds(time))
    :place_onto(base, time) => base.piece(first_value).place(piece, thirds(time))
    :place_at(other, edge, name, :number(number)) =>
      piece.place_at(other.piece(first_value), edge, "{name}", number)
    :place_at(other, edge, name, :all) =>
      piece.place_at_every(other.piece(first_value), edge, "{name}")
    :fit_in(other, name, :number(number)) =>
      piece.fit_in(other.piece(first_value), "{name}", number)
    :fit_in(other, name, :all) => piece.fit_in_every(other.piece(first_value), "{name}")
  }
}

// Returns the piece as it was if the step is refused. against_model.tests checks the refusals.
pub fn Step.apply_or_skip(self, piece: Piece<Int>, first_value: Int) -> Piece<Int> {
  @apply(piece, first_value) catch _ { piece }
}
