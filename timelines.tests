// Times in these tests are counted in quarters.
fn quarters(count: Int) -> Fraction { Fraction(count, 4) }

fn piece_of(entry: Int, exit: Int, events: [(Str, Int, Int)]) -> Piece<Text> {
  Piece(
    quarters(entry),
    quarters(exit),
    events.map(((name, start, end)) => Event<Text>(name, quarters(start), quarters(end))),
  )
}

fn listed(events: [Event<Text>]) -> Text {
  events.map(each => "{each.value} {each.span}").join(", ")
}

fn shown(piece: Piece<Text>) -> Text { "[{piece.entry} to {piece.exit}] {listed(piece.events())}" }

// One bar, with a pickup before it and a chord that rings on after it.
fn phrase() -> Piece<Text> {
  piece_of(0, 4, [("pickup", -1, 0), ("tune", 0, 3), ("ring", 3, 6)])
}

test "events are listed by start, and ties in the order that they were put in" {
  piece = piece_of(0, 4, [("late", 5, 6), ("long", 0, 8), ("hit", 0, 0), ("early", -2, 9)])
  expect shown(piece) == "[0 to 1] early -1/2..9/4, long 0..2, hit 0, late 5/4..3/2"
}

test "an event can't end before it starts" {
  expect Event(7, Fraction(2), Fraction(1)) fails BackwardSpan { .. }
  expect Piece.single(7, Fraction(-1)) fails BackwardSpan { .. }
  expect Event(7, Fraction(2), Fraction(2)) == Event.instant(7, Fraction(2))
  expect Event(7, Fraction(1, 3), Fraction(2)).span.length() == Fraction(5, 3)
}

test "a single event fills its piece, and a rest has none" {
  expect shown(Piece<Text>.single("note", quarters(3))) == "[0 to 3/4] note 0..3/4"
  expect shown(Piece.rest(quarters(-1))) == "[0 to -1/4] "
}

test "the marks move without the events" {
  marked = phrase().with_marks(quarters(-1), quarters(6))
  expect marked.length() == quarters(7)
  expect marked.events() == phrase().events()
}
