// Arranges a short scene, and draws it with a row for each event.

import timelines { Event, Fraction, Piece }

const columns_per_beat = 6

// The crouch comes before the cue, and the dust is still settling after the landing.
fn jump() -> Piece<Text> {
  Piece(Fraction(0), Fraction(2), [
    Event<Text>("crouch", Fraction(-1, 2), Fraction(0)),
    Event<Text>("leap", Fraction(0), Fraction(2)),
    Event<Text>.instant("thud", Fraction(2)),
    Event<Text>("dust", Fraction(2), Fraction(3)),
  ])
}

fn scene() -> Piece<Text> {
  run = Piece<Text>.single("run", Fraction(2))
  action = run.then(jump()).then(jump().stretch(Fraction(2)))

  // The drum roll is written at any length, and then fitted to the action.
  drums = Piece<Text>.single("drum", Fraction(1)).then(Piece.rest(Fraction(1))).repeat(2)
  action.layer(drums.fit_to(action))
}

// The drawing starts at beat 0, and rounds each time to a column.
fn column(time: Fraction) -> Int {
  position = time.mul(Fraction(columns_per_beat)).to_float() else panic("the scene is short")
  position.round().to_int() else panic("the scene is short")
}

fn draw(events: [Event<Text>]) {
  for event in events {
    (left, right) = (column(event.span.start), column(event.span.end))
    bar = if left == right { "*" } else { "=".repeat(right - left) }
    note = if event.is_partial() { "  (part of {event.whole()})" } else { "" }
    Console.print(
      "{event.value.pad_end(7)}{"{event.span}".pad_end(8)}|{" ".repeat(left)}{bar}{note}"
    )
  }
}

fn main() {
  piece = scene()
  Console.print("The scene enters at beat {piece.entry} and exits at beat {piece.exit}.")
  draw(piece.events())

  Console.print("\nFrom beat 3 up to beat 9/2:")
  draw(piece.window(Fraction(3), Fraction(9, 2)))
}
