// Tests repeating a piece a given number of times.

import timelines { BadCount, Fraction, Piece }
import ./helpers { marks_and_events, phrase, piece_of }

test "repeating is joining copies" {
  expect phrase().repeat(1) == phrase()
  expect phrase().repeat(3) == phrase().then(phrase()).then(phrase())
  expect marks_and_events(piece_of("1 to 1", "hit 5/4").repeat(2)) == "[1 to 1] hit 5/4, hit 5/4"
}

test "a count that would remove events, or that no list could hold, is refused" {
  expect phrase().repeat(each(0, -1, Int.min_value())) fails :below_one
  expect phrase().repeat(Int.max_value()) fails :too_many_events
}

test "a rest can be repeated any number of times at once" {
  expect "{Piece<Text>.rest(Fraction(2)).repeat(Int.max_value()).length()}"
    == "18446744073709551614"
}

test "a repeat's refusal has no new case, which would break a user's match" {
  expect BadCount.all.map(refusal => refusal.name) == ["below_one", "too_many_events"]
}
