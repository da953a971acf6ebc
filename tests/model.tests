// A plain model of a piece, which shares no code with the package. It counts in whole ticks, and
// makes its ticks finer whenever a step would need a fraction of one.

import big { Integer }
import timelines { Edge }
import ./steps { Pick, Sketch, Step, slight_bottom, slight_top }

// `whole` is the start and end that a partial note had before it was cut.
pub data Note { value: Int, start: Integer, end: Integer, whole: (Integer, Integer)? = none }

// A section is modeled as a note whose value is its name. Only whether it has a `whole` is looked
// at.
pub data Model {
  ticks_per_unit: Integer,
  entry: Integer,
  exit: Integer,
  notes: List<Note>,
  sections: List<Note>,
}

pub type Refusal =
  | backward_span
  | no_length
  | no_section
  | length_not_positive
  | exit_not_after_entry
  | too_short

pub fn Model.of(sketch: Sketch, first_value: Int, ticks_per_unit: Integer) -> Model {
  var notes = List<Note>()
  for at, (start, length) in sketch.notes {
    notes.push(note_of(first_value + at, start, start + length, ticks_per_unit))
  }

  Model {
    ticks_per_unit,
    entry: ticks(sketch.entry, ticks_per_unit),
    exit: ticks(sketch.exit, ticks_per_unit),
    notes,
    sections: sketch.sections.map(
      ((name, start, length)) => note_of(name, start, start + length, ticks_per_unit)
    ),
  }
}

fn note_of(value: Int, start: Int, end: Int, ticks_per_unit: Integer) -> Note {
  Note { value, start: ticks(start, ticks_per_unit), end: ticks(end, ticks_per_unit) }
}

// A unit always has a multiple of 3 ticks.
fn ticks(count: Int, ticks_per_unit: Integer) -> Integer {
  ticks_per_unit.mul_int(count).div_rem_floor(Integer.from_int(3))?.quotient else never
}

fn is_before(a: Integer, b: Integer) -> Bool { a.compare(b) < 0 }

fn earlier_first(a: Integer, b: Integer) -> (Integer, Integer) {
  if is_before(b, a) { (b, a) } else { (a, b) }
}

pub fn Note.uncut(self) -> (Integer, Integer) { @whole else (@start, @end) }

fn Note.retimed(self, change: fn(Integer) -> Integer) -> Note {
  (start, end) = earlier_first(change(@start), change(@end))
  whole = @whole.map(((first, last)) => earlier_first(change(first), change(last)))
  Note { value: @value, start, end, whole }
}

fn Model.retimed(self, change: fn(Integer) -> Integer) -> Model {
  notes = @notes.map(note => note.retimed(change))
  sections = @sections.map(section => section.retimed(change))
  Model { ..self, entry: change(@entry), exit: change(@exit), notes, sections }
}

// The same piece, with `factor` ticks in place of each.
fn Model.finer(self, factor: Int) -> Model {
  Model {
    ..@retimed(tick => tick.mul_int(factor)),
    ticks_per_unit: @ticks_per_unit.mul_int(factor),
  }
}

fn Model.entering_at(self, time: Integer) -> Model { @retimed(tick => tick.sub(@entry).add(time)) }

fn Model.holding(self, other: Model) -> Model {
  Model { ..self, notes: @notes + other.notes, sections: @sections + other.sections }
}

fn Model.joined(self, next: Model) -> Model {
  moved = next.entering_at(@exit)
  Model { ..@holding(moved), exit: moved.exit }
}

fn Model.layered(self, other: Model) -> Model {
  moved = other.entering_at(@entry)
  Model { ..@holding(moved), exit: if is_before(@exit, moved.exit) { moved.exit } else { @exit } }
}

fn Model.repeated(self, count: Int) -> Model {
  var repeated = self
  for _ in 1..count { repeated = repeated.joined(self) }
  repeated
}

pub fn Model.looped(self, length: Integer) -> Model fails Refusal {
  if length.sign() <= 0 { fail :length_not_positive }
  if not is_before(@entry, @exit) { fail :exit_not_after_entry }

  exit = @entry.add(length)
  var looped = Model { ..self, exit, notes: [], sections: [] }, round = self
  var kept = Set<Int>()
  while is_before(round.entry, exit) {
    for at, note in round.notes + round.sections {
      if is_before(note.start, exit) { kept.add(at) }
    }

    looped.notes.append(round.notes.filter(note => is_before(note.start, exit)))
    looped.sections.append(round.sections.filter(section => is_before(section.start, exit)))
    round = round.entering_at(round.exit)
  }

  // Some round has to have kept its copy of each note and section.
  if kept.size != @notes.size + @sections.size { fail :too_short }
  looped
}

fn Model.stretched(self, top: Integer, bottom: Integer) -> Model {
  signed_top = top.mul_int(bottom.sign())
  scaled = @retimed(tick => tick.mul(signed_top)).entering_at(@entry.mul(bottom.abs()))
  Model { ..scaled, ticks_per_unit: @ticks_per_unit.mul(bottom.abs()) }
}

fn Model.reversed(self) -> Model {
  Model { ..@retimed(tick => @entry.add(@exit).sub(tick)), entry: @entry, exit: @exit }
}

fn Model.fitted(self, entry: Int, exit: Int) -> Model fails Refusal {
  length = @exit.sub(@entry)
  if length.is_zero() and entry != exit { fail :no_length }

  scaled = if length.is_zero() {
    self
  } else {
    @stretched(ticks(exit - entry, @ticks_per_unit), length)
  }

  scaled.entering_at(ticks(entry, scaled.ticks_per_unit))
}

pub fn Model.trimmed(self, first: Int?, last: Int?) -> Model {
  Model { ..self, notes: @parts(@notes, first, last), sections: @parts(@sections, first, last) }
}

fn Model.parts(self, uncut: [Note], first: Int?, last: Int?) -> List<Note> {
  var notes = List<Note>()
  for note in uncut {
    // A side that has no limit is as good as one that's beyond the note.
    from = first.map(count => ticks(count, @ticks_per_unit)) else note.start.sub_int(1)
    to = last.map(count => ticks(count, @ticks_per_unit)) else note.end.add_int(1)
    if note.start == note.end {
      if not is_before(note.start, from) and is_before(note.start, to) { notes.push(note) }
      continue
    }

    var part = note
    if is_before(part.start, from) { part = Note { ..part, start: from, whole: note.uncut() } }
    if is_before(to, part.end) { part = Note { ..part, end: to, whole: note.uncut() } }
    if is_before(part.start, part.end) { notes.push(part) }
  }

  notes
}

// The notes that a trim would keep some of, as they are before it.
pub fn Model.meeting(self, first: Int, last: Int) -> List<Note> {
  @notes.filter(note => not @parts([note], first, last).is_empty())
}

pub fn Model.ordered(self) -> Model {
  Model { ..self, notes: by_start(@notes), sections: by_start(@sections) }
}

fn by_start(put_in: [Note]) -> List<Note> {
  var notes = List<Note>()
  for note in put_in {
    notes.insert(notes.count(other => not is_before(note.start, other.start)), note)
  }

  notes
}

// The sections of one name, in the order of the list.
pub fn Model.named(self, name: Int) -> List<Note> {
  by_start(@sections).filter(section => section.value == name)
}

fn Model.with_section(self, name: Int, start: Integer, end: Integer) -> Model fails Refusal {
  if is_before(end, start) { fail :backward_span }
  Model { ..self, sections: @sections + [Note { value: name, start, end }] }
}

fn Model.picked(self, name: Int, pick: Pick) -> List<Note> fails Refusal {
  found = @named(name)
  match pick {
    :number(number) if number <= found.size => [found[number - 1]]
    :all if not found.is_empty() => found
    else => fail :no_section
  }
}

fn Model.placed(self, other: Model, time: Integer) -> Model { @holding(other.entering_at(time)) }

fn Model.placed_on_each(self, other: Model, edge: Edge, sections: [Note]) -> Model {
  var placed = self
  for section in sections {
    placed = placed.placed(other, if edge is :start { section.start } else { section.end })
  }

  placed
}

fn Model.filled(self, other: Sketch, first_value: Int, sections: [Note]) -> Model fails Refusal {
  length = other.exit - other.entry
  if length == 0 {
    if sections.any(section => section.start != section.end) { fail :no_length }
    return @placed_on_each(Model.of(other, first_value, @ticks_per_unit), :start, sections)
  }

  // With ticks that much finer, each third of `other` takes as many as its section had.
  var filled = @finer(length.abs())
  for section in sections {
    third = section.end.sub(section.start).mul_int(length.sign())
    stretched = Model.of(other, first_value, Integer.from_int(3)).retimed(tick => tick.mul(third))
    filled = filled.placed(stretched, section.start.mul_int(length.abs()))
  }

  filled
}

// What the step should make of the piece. Its new notes have values from `first_value` up.
pub fn Model.after(self, step: Step, first_value: Int) -> Model fails Refusal {
  unit = @ticks_per_unit
  match step {
    :join(next) => @joined(Model.of(next, first_value, unit))
    :join_onto(first) => Model.of(first, first_value, unit).joined(self)
    :join_single(length) =>
      @joined(Model.of(Sketch { entry: 0, exit: length, notes: [(0, length)] }, first_value, unit))
    :join_rest(length) => Model { ..self, exit: @exit.add(ticks(length, unit)) }
    :layer(other) => @layered(Model.of(other, first_value, unit))
    :layer_onto(base) => Model.of(base, first_value, unit).layered(self)
    :mark(entry, exit) => Model { ..self, entry: ticks(entry, unit), exit: ticks(exit, unit) }
    :repeat(count) => @repeated(count)
    // With ticks three times as fine, a third of a round takes as many as a round did.
    :loop_for(rounds) => @finer(3).looped(@exit.sub(@entry).abs().mul_int(rounds))
    :stretch(factor) => @stretched(Integer.from_int(factor), Integer.from_int(3))
    :stretch_slightly => @stretched(Integer.from_int(slight_top), Integer.from_int(slight_bottom))
    :reverse => @reversed()
    :fit(entry, exit) => @fitted(entry, exit)
    :fit_to(other) => @fitted(other.entry, other.exit)
    :trim(from, length) => @trimmed(from, from + length)
    :trim_from(from) => @trimmed(from, none)
    :trim_to(to) => @trimmed(none, to)
    :remake_from_window(from, length) => Model {
      ..@ordered().trimmed(from, from + length),
      sections: [],
    }
    :name(name) => {
      (start, end) = earlier_first(@entry, @exit)
      @with_section(name, start, end)
    }
    :name_span(name, start, end) => @with_section(name, ticks(start, unit), ticks(end, unit))
    :place(other, time) => @placed(Model.of(other, first_value, unit), ticks(time, unit))
    :place_onto(base, time) => Model.of(base, first_value, unit).placed(self, ticks(time, unit))
    :place_at(other, edge, name, pick) =>
      @placed_on_each(Model.of(other, first_value, unit), edge, @picked(name, pick))
    :fit_in(other, name, pick) => @filled(other, first_value, @picked(name, pick))
  }
}
