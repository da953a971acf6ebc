// Tests the order of long lists. A sort changes its method as the list grows, and the model's
// arrangements are nearly all short.

import timelines { Event, Fraction, Piece }

const beats = 13

// How the events' starts run, in the order that they're put in.
type Pattern = scattered | rising | falling | together

fn Pattern.beat(self, at: Int, count: Int) -> Int {
  match self {
    :scattered => at * at * at % 101 % beats
    :rising => at * beats / count
    :falling => (count - 1 - at) * beats / count
    :together => 5
  }
}

// Neither the names nor the lengths rise or fall, so settling ties by one of them would show.
fn name_of(at: Int) -> Int { at * 7919 % 10_007 }
fn length_of(at: Int) -> Int { at * 5 % 7 }

fn check_order(pattern: Pattern, count: Int, time: fn(Int) -> Fraction) {
  times = List.filled_by(beats + 7, beat => time(beat))
  events = List.filled_by(count, at => {
    beat = pattern.beat(at, count)
    Event(name_of(at), times[beat], times[beat + length_of(at)])
  })

  piece = Piece(times[0], times[beats], events)

  var listed = List<Event<Int>>(), shown = List<Int>()
  for beat in 0..beats {
    for at, event in events {
      if pattern.beat(at, count) != beat { continue }
      listed.push(event)
      if beat < 9 and (beat >= 4 or beat + length_of(at) > 4) { shown.push(event.value) }
    }
  }

  expect piece.events() == listed
  expect piece.window(times[4], times[9]).map(event => event.value) == shown
}

test "a long list is in order, and so is a window of it, with ties as they were put in" {
  check_order(each(Pattern.all), each(21, 300, 5000), beat => Fraction(beat - 6, 3))
}

test "times are in order even if they differ by less than a float or an Int could show" {
  step = Fraction(1, Int.max_value()).mul(Fraction(1, Int.max_value()))
  check_order(each(Pattern.all), 300, beat => Fraction(-1, 3).add(step.mul(Fraction(beat - 6))))
}

test "ties in a long arrangement follow the order of its joins and layers" {
  var piece = Piece<Int>.rest(Fraction(0))
  for voice in 0..300 {
    hit = Piece(Fraction(0), Fraction(0), [Event.instant(name_of(voice), Fraction(0))])
    piece = if voice % 2 == 0 { piece.then(hit) } else { piece.layer(hit) }
  }

  names = List.filled_by(300, voice => name_of(voice))
  expect piece.events().map(event => event.value) == names
  expect piece.reverse().repeat(2).events().map(event => event.value) == names + names
}
