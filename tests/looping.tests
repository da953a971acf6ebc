// Tests looping a piece for a given length.

import timelines { BadLoop, Event, Fraction, Piece }
import /test/groove { groove }
import ./helpers { events, marks, piece_of, sections, song }

fn ending() -> Piece<Text> { piece_of("0 to 4", "roll 0..4, crash 4..6") }

fn echo_piece() -> Piece<Text> { piece_of("0 to 4", "a 0..1, echo 9..10") }

fn ten_to_the_30() -> Fraction {
  Fraction(1_000_000_000_000_000).mul(Fraction(1_000_000_000_000_000))
}

test "a loop stops at its exit, and lets what has started ring on into the next piece" {
  looped = groove().loop(Fraction(6))
  expect marks(looped) == "0 to 6"
  expect events(looped)
    == "pickup -1/2..0, kick 0, cymbal 1..5, snare 2, pickup 7/2..4, kick 4, cymbal 5..9"

  joined = looped.then(groove())
  expect marks(joined) == "0 to 10"
  expect events(joined) == "{events(looped)}, pickup 11/2..6, kick 6, cymbal 7..11, snare 8"
}

test "there's no lead-in to a round that never comes" {
  looped = groove().loop(Fraction(8))
  expect looped == groove().repeat(2)
  expect looped.events().size == 8
}

test "a round that only just enters has its lead-in" {
  looped = groove().loop(Fraction(25, 3))
  expect marks(looped) == "0 to 25/3"
  expect events(looped) == "{events(groove().repeat(2))}, pickup 15/2..8, kick 8"

  sliver = Fraction(1).div(ten_to_the_30()) else never
  expect groove().loop(Fraction(8).add(sliver)).events() == looped.events()
  expect groove().loop(Fraction(8).sub(sliver)).events() == groove().repeat(2).events()
}

test "a loop's length is counted from its entry" {
  piece = piece_of("1 to 5/2", "a 1..2, b 2..3")
  looped = piece.loop(Fraction(4))
  expect marks(looped) == "1 to 5"
  expect events(looped) == "a 1..2, b 2..3, a 5/2..7/2, b 7/2..9/2, a 4..5"
}

test "a loop's events count as put in round by round" {
  piece = piece_of("0 to 2", "x 2..3, y 0..1")
  expect events(piece.loop(Fraction(5))) == "y 0..1, x 2..3, y 2..3, x 4..5, y 4..5"
}

test "what was partial stays so in a loop" {
  looped = groove().trim(Fraction(0), Fraction(3)).loop(Fraction(6))
  expect events(looped) == "kick 0, cymbal 1..3 of 1..5, snare 2, kick 4, cymbal 5..7 of 5..9"
}

test "a loop may be shorter than its piece, if everything starts in time" {
  expect groove().loop(Fraction(201, 100)).events() == groove().events()

  looped = groove().trim(to: Fraction(2)).loop(Fraction(2))
  expect marks(looped) == "0 to 2"
  expect events(looped) == "pickup -1/2..0, kick 0, cymbal 1..2 of 1..5"
}

test "a loop that would lose an event is refused" {
  expect ending().loop(Fraction(4)) fails :too_short
  expect groove().loop(each(Fraction(2), Fraction(1, 1000))) fails :too_short
  expect groove().reverse().loop(Fraction(4)) fails :too_short
  expect echo_piece().loop(Fraction(each(8, 9))) fails :too_short
}

test "a loop may leave out a later round's copy" {
  expect events(ending().loop(Fraction(8))) == "roll 0..4, crash 4..6, roll 4..8"
  expect events(echo_piece().loop(Fraction(10))) == "a 0..1, a 4..5, a 8..9, echo 9..10"
}

test "what would be lost goes by the loop's exit, and not by its length" {
  piece = piece_of("10 to 12", "x 13..14")
  expect piece.loop(Fraction(3)) fails :too_short

  looped = piece.loop(Fraction(4))
  expect marks(looped) == "10 to 14" and events(looped) == "x 13..14"
}

test "a loop that would lose a section is refused" {
  expect groove().with_section("hit", Fraction(4), Fraction(4)).loop(Fraction(4)) fails :too_short

  rest = piece_of("0 to 4").with_section("tag", Fraction(3), Fraction(4))
  expect rest.loop(Fraction(3)) fails :too_short
  expect sections(rest.loop(Fraction(7))) == "tag 3..4"
}

test "a lead-in or a late event that's several rounds away goes by the same rules" {
  piece = piece_of("0 to 1", "late 3..4, early -3..-2")
  expect events(piece.loop(Fraction(4)))
    == "early -3..-2, early -2..-1, early -1..0, early 0..1, late 3..4"
}

test "sections are looped as events are" {
  looped = song().with_section("hit", Fraction(6), Fraction(6)).loop(Fraction(22))
  expect sections(looped)
    == "verse 0..4, chorus 4..8, hit 6, verse 8..12, chorus 12..16, verse 16..20, chorus 20..24"
  expect sections(song().trim(to: Fraction(2)).loop(Fraction(17)))
    == "verse 0..2 partial, verse 16..18 partial"
}

test "the refusals of a loop can be told apart" {
  expect groove().loop(Fraction(each(0, -4))) fails :length_not_positive
  expect groove().loop(ten_to_the_30()) fails :too_many_rounds

  stuck = groove().with_marks(Fraction(each(0, 4)), Fraction(0))
  expect stuck.loop(Fraction(8)) fails :exit_not_after_entry
  expect stuck.loop(Fraction(-8)) fails :length_not_positive
}

test "the refusal for what would be lost comes last, and needs no memory for the rounds" {
  far = Event<Text>.instant("far", ten_to_the_30().mul(Fraction(10)))
  piece = Piece(Fraction(0), Fraction(1), [far])
  expect piece.loop(Fraction(100_000_000_000_000)) fails :too_short
  expect piece.loop(ten_to_the_30()) fails :too_many_rounds
  expect piece.loop(Fraction((1 << 48) + 1)) fails :too_many_rounds
  expect piece.loop(Fraction(0)) fails :length_not_positive
  expect piece.with_marks(Fraction(0), Fraction(0)).loop(Fraction(1)) fails :exit_not_after_entry
}

test "a loop has too many rounds just when a repeat would" {
  // The fifth of a beat needs one more round, though nothing in it would start in time.
  past_limit = Fraction(1 << 48).add(Fraction(1, 5))
  late = piece_of("0 to 1", "late 1")
  expect late.loop(past_limit) fails :too_many_rounds
  expect piece_of("0 to 1").named("bar").loop(past_limit) fails :too_many_rounds
  expect groove().loop(past_limit) fails :too_many_rounds

  (rest, most) = (piece_of("0 to 1"), Fraction(Int.max_value()))
  expect rest.loop(most) == rest.repeat(Int.max_value())
  expect rest.loop(most.add(Fraction(1, 5))) fails :too_many_rounds
}

test "it's the rounds that are limited, and not the length" {
  slow = groove().stretch(ten_to_the_30())
  expect slow.loop(ten_to_the_30().mul(Fraction(6)))
    == groove().loop(Fraction(6)).stretch(ten_to_the_30())
}

test "a refusal to loop says what was wrong" {
  expect BadLoop.all.map(refusal => "{refusal}") == [
    "a loop's length has to be more than 0",
    "a piece can only be looped if its exit is after its entry",
    "that loop would need more rounds than a repeat allows",
    "that loop would lose an event or a section, so loop for longer or trim first",
  ]
}
