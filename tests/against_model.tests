// Takes generated steps in both the package and the model, and compares the two.

import big { Integer }
import timelines {
  BackwardSpan, BadCount, BadLoop, Event, Fraction, NoLength, NoSection, Piece, Section,
}
import ./model { Model, Note, Refusal }
import ./steps { Length, SectionName, Sketch, Step, Steps, Thirds, first_value_of_step, thirds }

fn is_at(model: Model, tick: Integer, time: Fraction) -> Bool {
  tick.mul(time.denominator()) == time.numerator().mul(model.ticks_per_unit)
}

fn agrees_on_marks(model: Model, piece: Piece<Int>) -> Bool {
  is_at(model, model.entry, piece.entry) and is_at(model, model.exit, piece.exit)
}

// `in_piece` has each of the notes as it is in the event list.
fn agrees_on_events(model: Model, events: [Event<Int>], in_piece: [Note]) -> Bool {
  events.size == model.notes.size and every at, note in model.notes {
    events[at].value == note.value
      and events[at].is_partial() == (note.whole is not none)
      and is_at(model, note.start, events[at].span.start)
      and is_at(model, note.end, events[at].span.end)
      and is_at(model, in_piece[at].start, events[at].span_in_piece().start)
      and is_at(model, in_piece[at].end, events[at].span_in_piece().end)
      and is_at(model, note.uncut().0, events[at].whole().start)
      and is_at(model, note.uncut().1, events[at].whole().end)
  }
}

fn agrees_on_section(model: Model, modeled: Note, section: Section) -> Bool {
  section.name == "{modeled.value}"
    and section.is_partial() == (modeled.whole is not none)
    and is_at(model, modeled.start, section.span.start)
    and is_at(model, modeled.end, section.span.end)
}

fn agrees_on_sections(model: Model, sections: [Section]) -> Bool {
  sections.size == model.sections.size
    and every at, modeled in model.sections { agrees_on_section(model, modeled, sections[at]) }
}

fn check_picks(piece: Piece<Int>, model: Model, name: SectionName) {
  found = model.named(name)
  for at, modeled in found.first_items(5) {
    expect agrees_on_section(model, modeled, piece.section("{name}", at + 1))
  }

  _ = piece.section("{name}", found.size + 1) catch refusal {
    expect refusal == NoSection { name: "{name}", count: found.size }
    return
  }

  panic("a section past the last was picked")
}

// Makes a change to the piece and to the model, or expects both to refuse it for the same reason.
fn change_both(
  edit piece: Piece<Int>,
  edit model: Model,
  change: fn(
    Piece<Int>,
  ) -> Piece<Int> fails BackwardSpan | BadCount | BadLoop | NoLength | NoSection,
  modeled: fn(Model) -> Model fails Refusal,
) {
  model = modeled(model) catch refusal {
    match refusal {
      :backward_span => expect change(piece) fails BackwardSpan { .. }
      :no_length => expect change(piece) fails NoLength { .. }
      :no_section => expect change(piece) fails NoSection { .. }
      :length_not_positive => expect change(piece) fails :length_not_positive
      :exit_not_after_entry => expect change(piece) fails :exit_not_after_entry
      :too_short => expect change(piece) fails :too_short
    }

    return
  }

  piece = change(piece)
}

fn take_step(step: Step, first_value: Int, edit piece: Piece<Int>, edit model: Model) {
  change_both(
    edit piece,
    edit model,
    before => step.apply(before, first_value),
    before => before.after(step, first_value),
  )
}

test "any arrangement, and any window of it, agree with the model" (
  first: Sketch,
  steps: Steps,
  from: Thirds,
  length: Length,
) {
  var piece = first.piece(0), model = Model.of(first, 0, Integer.from_int(3))
  for at, step in steps {
    take_step(step, first_value_of_step(at), edit piece, edit model)
    expect agrees_on_marks(model, piece)

    (listed, to) = (model.ordered(), from + length)
    expect agrees_on_events(listed, piece.events(), listed.notes)
    expect agrees_on_sections(listed, piece.sections())
    check_picks(piece, model, at % 2)
    expect agrees_on_events(
      listed.trimmed(from, to),
      piece.window(thirds(from), thirds(to)),
      listed.meeting(from, to),
    )
  }
}

test "a loop of any length agrees with the model, even if the piece has been trimmed" (
  sketch: Sketch,
  from: Thirds?,
) {
  var piece = sketch.piece(0).trim(from.map(count => thirds(count)))
  var model = Model.of(sketch, 0, Integer.from_int(3)).trimmed(from, none)
  length = each(-1..=14)
  change_both(
    edit piece,
    edit model,
    before => before.loop(thirds(length)),
    before => before.looped(Integer.from_int(length)),
  )

  expect agrees_on_marks(model, piece)

  listed = model.ordered()
  expect agrees_on_events(listed, piece.events(), listed.notes)
    and agrees_on_sections(listed, piece.sections())
}

test "a loop is never too short once its piece has been trimmed at its exit" (sketch: Sketch) {
  length = each(1..=14)
  if sketch.exit <= sketch.entry { return }

  exit = sketch.entry + length
  looped = sketch.piece(0).trim(to: thirds(exit)).loop(thirds(length))
  model =
    Model.of(sketch, 0, Integer.from_int(3)).trimmed(none, exit).looped(Integer.from_int(length))
  listed = model.ordered()
  expect agrees_on_events(listed, looped.events(), listed.notes)
    and agrees_on_sections(listed, looped.sections())
}
