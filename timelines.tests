// Times in these tests are counted in quarters.
fn quarters(count: Int) -> Fraction { Fraction(count, 4) }

fn piece_of(entry: Int, exit: Int, events: [(Str, Int, Int)]) -> Piece<Text> {
  Piece(
    quarters(entry),
    quarters(exit),
    events.map(((name, start, end)) => Event<Text>(name, quarters(start), quarters(end))),
  )
}

fn listed(events: [Event<Text>]) -> Text {
  events
    .map(
      each => "{each.value} {each.span}{if each.is_partial() { " of {each.whole()}" } else { "" }}"
    )
    .join(", ")
}

fn shown(piece: Piece<Text>) -> Text { "[{piece.entry} to {piece.exit}] {listed(piece.events())}" }

// One bar, with a pickup before it and a chord that rings on after it.
fn phrase() -> Piece<Text> {
  piece_of(0, 4, [("pickup", -1, 0), ("tune", 0, 3), ("ring", 3, 6)])
}

test "events are listed by start, and ties in the order that they were put in" {
  piece = piece_of(0, 4, [("late", 5, 6), ("long", 0, 8), ("hit", 0, 0), ("early", -2, 9)])
  expect shown(piece) == "[0 to 1] early -1/2..9/4, long 0..2, hit 0, late 5/4..3/2"
}

test "an event can't end before it starts" {
  expect Event(7, Fraction(2), Fraction(1)) fails BackwardSpan { .. }
  expect Piece.single(7, Fraction(-1)) fails BackwardSpan { .. }
  expect Event(7, Fraction(2), Fraction(2)) == Event.instant(7, Fraction(2))
  expect Event(7, Fraction(1, 3), Fraction(2)).span.length() == Fraction(5, 3)
}

test "a single event fills its piece, and a rest has none" {
  expect shown(Piece<Text>.single("note", quarters(3))) == "[0 to 3/4] note 0..3/4"
  expect shown(Piece.rest(quarters(-1))) == "[0 to -1/4] "
}

test "a single event or a rest has just the length that it was given" (top: Int, bottom: u64) {
  length = Fraction(top, Int(bottom / 4) + 1).mul(Fraction(each(1, 1001, Int.max_value())))
  expect Piece<Int>.rest(length) == Piece<Int>(Fraction(0), length, [])
  if top < 0 {
    expect Piece.single(7, length) fails BackwardSpan { .. }
  } else {
    expect Piece.single(7, length) == Piece(Fraction(0), length, [Event(7, Fraction(0), length)])
  }
}

test "the marks move without the events" {
  marked = phrase().with_marks(quarters(-1), quarters(6))
  expect marked.length() == quarters(7)
  expect marked.events() == phrase().events()
}

test "joining overlaps a tail with a lead-in" {
  expect shown(phrase().then(phrase()))
    == "[0 to 2] pickup -1/4..0, tune 0..3/4, ring 3/4..3/2, pickup 3/4..1, tune 1..7/4, ring 7/4..5/2"
}

test "a join goes by the marks, wherever they are" {
  first = piece_of(4, 8, [("a", 4, 8)])
  second = piece_of(-40, -38, [("b", -40, -38), ("long lead-in", -50, -40)])
  expect shown(first.then(second)) == "[1 to 5/2] long lead-in -1/2..2, a 1..2, b 2..5/2"
}

test "a rest of negative length makes two pieces overlap" {
  note = Piece<Text>.single("note", Fraction(1))
  expect shown(note.then(Piece.rest(quarters(-1))).then(note))
    == "[0 to 7/4] note 0..1, note 3/4..7/4"
}

test "layers share an entry, and leave by the later exit" {
  short = piece_of(4, 6, [("short", 3, 20)])
  long = piece_of(-8, -4, [("long", -8, -4)])
  expect shown(short.layer(long)) == "[1 to 2] short 3/4..5, long 1..2"
  expect shown(long.layer(short)) == "[-2 to -1] short -9/4..2, long -2..-1"
}

test "layering a piece on itself keeps both copies" {
  hit = piece_of(0, 4, [("hit", 0, 0)])
  expect shown(hit.layer(hit)) == "[0 to 1] hit 0, hit 0"
}

test "lengths add exactly, beyond what an Int could hold" {
  var piece = Piece<Int>.rest(Fraction(0))
  for n in 1..=50 { piece = piece.then(Piece.single(n, Fraction(1, n))) }

  // This is the 50th harmonic number.
  expect "{piece.length()}" == "13943237577224054960759/3099044504245996706400"
}

test "repeating is joining copies" {
  expect phrase().repeat(1) == phrase()
  expect phrase().repeat(3) == phrase().then(phrase()).then(phrase())
  expect shown(piece_of(4, 4, [("hit", 5, 5)]).repeat(2)) == "[1 to 1] hit 5/4, hit 5/4"
}

test "a count that would remove events, or that no list could hold, is refused" {
  expect phrase().repeat(each(0, -1, Int.min_value())) fails :below_one
  expect phrase().repeat(Int.max_value()) fails :too_many_events
}

test "a rest can be repeated any number of times at once" {
  expect "{Piece<Text>.rest(Fraction(2)).repeat(Int.max_value()).length()}"
    == "18446744073709551614"
}

test "stretching keeps the entry still, and scales the lead-in and tail too" {
  piece = piece_of(4, 8, [("lead-in", 3, 4), ("tail", 7, 10)])
  expect shown(piece.stretch(Fraction(2, 3))) == "[1 to 5/3] lead-in 5/6..1, tail 3/2..2"
  expect piece.stretch(Fraction(2, 3)).stretch(Fraction(3, 2)) == piece
}

test "stretching by zero or less keeps every event" {
  expect shown(phrase().stretch(Fraction(0))) == "[0 to 0] pickup 0, tune 0, ring 0"
  expect shown(phrase().stretch(Fraction(-1)))
    == "[0 to -1] ring -3/2..-3/4, tune -3/4..0, pickup 0..1/4"
}

test "reversing swaps the lead-in and the tail" {
  expect shown(phrase().reverse()) == "[0 to 1] ring -1/2..1/4, tune 1/4..1, pickup 1..5/4"
  expect shown(piece_of(4, 12, [("hit", 4, 4)]).reverse()) == "[1 to 3] hit 3"
  expect phrase().reverse().reverse() == phrase()
}

test "a piece is fitted between the marks of another, whatever that holds" {
  other = Piece<Int>(Fraction(2), Fraction(5), [])
  expect shown(phrase().fit_to(other)) == "[2 to 5] pickup 5/4..2, tune 2..17/4, ring 17/4..13/2"
}

test "a piece that has length fits any gap" {
  expect shown(phrase().fit(Fraction(2), Fraction(2))) == "[2 to 2] pickup 2, tune 2, ring 2"
  expect phrase().fit(Fraction(1), Fraction(0)).events() == phrase().reverse().events()
}

test "a piece that has no length can be moved, but not stretched" {
  accent = piece_of(4, 4, [("swell", 2, 5)])
  expect shown(accent.fit(Fraction(3), Fraction(3))) == "[3 to 3] swell 5/2..13/4"
  expect accent.fit_to(phrase()) fails NoLength { .. }
  expect accent.fit(Fraction(1), Fraction(0)) fails NoLength { .. }
}

test "a window marks just the events that it cuts" {
  expect listed(phrase().window(quarters(0), quarters(4))) == "tune 0..3/4, ring 3/4..1 of 3/4..3/2"
  expect listed(phrase().window(quarters(1), quarters(2))) == "tune 1/4..1/2 of 0..3/4"
  expect phrase().window(quarters(-1), quarters(6)) == phrase().events()
}

test "a window has an instant at its start, but not one at its end" {
  piece = piece_of(0, 4, [("first", 0, 0), ("last", 4, 4)])
  expect listed(piece.window(quarters(0), quarters(4))) == "first 0"
  expect listed(piece.window(quarters(4), quarters(8))) == "last 1"
}

test "an empty window shows nothing, and a backward one is refused" {
  time = quarters(each(0, 1))
  expect phrase().then(piece_of(0, 0, [("hit", -4, -4)])).window(time, time).is_empty()
  expect phrase().window(quarters(2), time) fails BackwardSpan { .. }
  expect phrase().trim(quarters(2), time) fails BackwardSpan { .. }
}

test "a window keeps the list's order for events that it cuts to one start" {
  piece = piece_of(0, 4, [("second", 1, 4), ("first", 0, 4)])
  expect piece.window(quarters(2), quarters(3)).map(each => each.value) == ["first", "second"]
}

test "trimming one side leaves the other side and the marks alone" {
  expect shown(phrase().trim(from: quarters(0))) == "[0 to 1] tune 0..3/4, ring 3/4..3/2"
  expect shown(phrase().trim(to: quarters(2))) == "[0 to 1] pickup -1/4..0, tune 0..1/2 of 0..3/4"
  expect phrase().trim() == phrase()
}

test "a partial event stays partial, and its whole span moves with it" {
  part = phrase().trim(quarters(1), quarters(2))
  expect shown(part.trim(quarters(-8), quarters(8))) == "[0 to 1] tune 1/4..1/2 of 0..3/4"
  expect shown(part.trim(to: Fraction(1, 3))) == "[0 to 1] tune 1/4..1/3 of 0..3/4"
  expect shown(Piece<Text>.rest(Fraction(1)).then(part)) == "[0 to 2] tune 5/4..3/2 of 1..7/4"
  expect shown(part.reverse()) == "[0 to 1] tune 1/2..3/4 of 1/4..1"
  expect shown(part.stretch(Fraction(0))) == "[0 to 0] tune 0 of 0"
}

test "joining the two parts of an event doesn't merge them" {
  note = Piece<Text>.single("note", Fraction(1))
  first = note.trim(to: quarters(1)).with_marks(quarters(0), quarters(1))
  second = note.trim(from: quarters(1)).with_marks(quarters(1), quarters(4))
  expect shown(first.then(second)) == "[0 to 1] note 0..1/4 of 0..1, note 1/4..1 of 0..1"
}

test "an event that was trimmed at a window's start differs from one that carries on into it" {
  note = Piece<Text>.single("note", Fraction(1))
  (from, to) = (quarters(2), quarters(3))
  expect listed(note.trim(from).window(from, to)) == "note 1/2..3/4 of 0..1"
  expect note.trim(from).window(from, to) != note.window(from, to)
}

// A piece with one event that lasts from its entry to its exit, which are whole numbers.
fn held(name: Str, entry: Int, exit: Int) -> Piece<Text> {
  piece_of(4 * entry, 4 * exit, [(name, 4 * entry, 4 * exit)])
}

// Gives each event's value, span, span in the piece and whole span.
fn spans(events: [Event<Text>]) -> Text {
  events
    .map(each => {
      note = if each.is_partial() { ", partial" } else { "" }
      "{each.value}, {each.span}, {each.span_in_piece()}, {each.whole()}{note}"
    })
    .join("; ")
}

test "a new event's span in the piece is its span" {
  expect spans([Event<Text>("note", Fraction(1), Fraction(2))]) == "note, 1..2, 1..2, 1..2"
  expect spans([Event<Text>.instant("hit", Fraction(2))]) == "hit, 2, 2, 2"
}

test "a pad in a trimmed and looped bar starts again at the bar line, and a held one doesn't" {
  (four, seven, eight, nine) = (Fraction(4), Fraction(7), Fraction(8), Fraction(9))
  looped = held("pad", 0, 8).trim(four, eight).with_marks(four, eight).repeat(2)
  expect spans(looped.window(seven, eight)) == "pad, 7..8, 4..8, 0..8, partial"
  expect spans(looped.window(eight, nine)) == "pad, 8..9, 8..12, 4..12, partial"

  ringing = held("pad", 4, 12).window(eight, nine)
  expect spans(ringing) == "pad, 8..9, 4..12, 4..12, partial"
  expect ringing[0] != looped.window(eight, nine)[0]
}

test "each window of a trimmed note gives the span that the list does" {
  piece = held("note", 0, 4).trim(Fraction(1), Fraction(3))
  expect spans(piece.events()) == "note, 1..3, 1..3, 0..4, partial"
  expect spans(piece.window(Fraction(0), Fraction(2))) == "note, 1..2, 1..3, 0..4, partial"
  expect spans(piece.window(Fraction(2), Fraction(3))) == "note, 2..3, 1..3, 0..4, partial"
  expect piece.window(Fraction(3), Fraction(4)).is_empty()
  expect piece.window(Fraction(1), Fraction(3)) == piece.events()
}

test "the span in the piece follows a reversal and a stretch" {
  piece = held("note", 0, 4).trim(from: Fraction(1)).reverse().stretch(Fraction(1, 3))
  expect spans(piece.window(Fraction(1, 2), Fraction(2))) == "note, 1/2..1, 0..1, 0..4/3, partial"
}

test "an event that nothing has cut has three equal spans" {
  piece = piece_of(0, 16, [("hit", 8, 8), ("note", 8, 12)])
  expect piece.window(Fraction(0), Fraction(2)).is_empty()
  expect spans(piece.window(Fraction(2), Fraction(4))) == "hit, 2, 2, 2; note, 2..3, 2..3, 2..3"
}

test "a piece that's made from a window's events holds them as if they had been trimmed" {
  note = held("note", 0, 4)
  piece = Piece(Fraction(0), Fraction(4), note.window(Fraction(1), Fraction(3)))
  expect piece == note.trim(Fraction(1), Fraction(3))
  expect spans(piece.events()) == "note, 1..3, 1..3, 0..4, partial"
  expect spans(piece.window(Fraction(2), Fraction(5))) == "note, 2..3, 1..3, 0..4, partial"
}

test "making a piece from a window's events leaves those events alone, and keeps their order" {
  window = piece_of(0, 4, [("late", 1, 4), ("early", 0, 4)]).window(quarters(2), quarters(4))
  piece = Piece(Fraction(0), Fraction(1), window)
  expect piece.events().map(each => each.value) == ["early", "late"]
  expect window.map(each => each.span_in_piece().start) == [quarters(0), quarters(1)]
}

const first_beat = held("note", 0, 4).window(Fraction(0), Fraction(1)) catch _ { [] }

test "a constant can hold events that a window has cut" {
  expect spans(first_beat) == "note, 0..1, 0..4, 0..4, partial"
}

test "a trim lists events that it cuts to one start as they were put in" {
  piece = piece_of(0, 4, [("late", 1, 4), ("early", 0, 4)])
  expect piece.trim(from: quarters(2)).events().map(each => each.value) == ["late", "early"]
}

test "pieces differ if a mark, an event or the order of putting them in does" {
  piece = piece_of(0, 4, [("a", 0, 1), ("b", 1, 2)])
  expect piece == piece_of(0, 4, [("a", 0, 1), ("b", 1, 2)])
  expect piece != piece_of(1, 4, [("a", 0, 1), ("b", 1, 2)])
  expect piece != piece_of(0, 5, [("a", 0, 1), ("b", 1, 2)])
  expect piece != piece_of(0, 4, [("a", 0, 1), ("c", 1, 2)])
  expect piece != piece_of(0, 4, [("a", 0, 1), ("b", 1, 3)])
  expect piece != piece_of(0, 4, [("b", 1, 2), ("a", 0, 1)])
  expect piece != piece_of(0, 4, [("a", 0, 1), ("b", 1, 3)]).trim(to: quarters(2))
}

fn refusal<E: Shown>(call: fn() -> Piece<Text> fails E) -> Text {
  _ = call() catch e { return "{e}" }
  "not refused"
}

test "a refusal says what was wrong" {
  expect refusal(() => Piece<Text>.single("note", quarters(-1)))
    == "a span can't start at 0 and end earlier, at -1/4"
  expect refusal(() => phrase().trim(quarters(3), quarters(1)))
    == "a span can't start at 3/4 and end earlier, at 1/4"
  expect refusal(() => piece_of(4, 4, []).fit(quarters(4), quarters(7)))
    == "a piece that has no length can't be stretched to a length of 3/4"
  expect refusal(() => phrase().repeat(0)) == "a piece has to be played at least once"
  expect refusal(() => phrase().repeat(Int.max_value()))
    == "that many repeats would have more events than a list can hold"
}
