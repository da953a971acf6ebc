// The order in which events are listed: by start, and then as they were put in.

part proofs/order

import ./event { Event }

internal fn in_order<T: Owned + Copy>(take events: List<Event<T>>) -> List<Event<T>> {
  claim are_in_order(result, old events)

  // The proof stops at `can_compare`, and the tests don't.
  tested claim every at in 1..result.size {
    not result[at].span.start.value().is_below(result[at - 1].span.start.value())
  }

  events.sort_with((a, b) => is_earlier(a, b) == true)
  events
}

// This never returns none. std's claims about a sort need a comparison that has an answer for any
// two items, and to a proof, an optional result is none if the call doesn't return. Without
// `inline`, sorting takes a fifth longer.
inline fn is_earlier<T: Owned + Copy>(a: Event<T>, b: Event<T>) -> Bool? {
  a.span.start.is_less_than(b.span.start)
}

// Whether `listed` has just the events, and has them in order if their starts can be compared.
internal spec fn are_in_order<T: Owned + Copy>(listed: [Event<T>], events: [Event<T>]) -> Bool {
  is_permutation(listed, events) and if can_compare(events) { are_listed(listed, events) }
}

// Whether `listed` has each of the events once, in order of start, with those that start together
// in the order that they have in `events`.
internal spec fn are_listed<T: Owned + Copy>(listed: [Event<T>], events: [Event<T>]) -> Bool {
  listed.sorted(starts_before) and keeps_ties(listed, events, starts_before)
}

internal spec fn starts_before<T: Owned + Copy>(a: Event<T>, b: Event<T>) -> Bool {
  a.span.start.value().is_below(b.span.start.value())
}

// Whether comparing any two of the starts would return. That's only false if multiplying their
// terms would run out of stack or memory, which the prover can't rule out for numbers of any size.
internal spec fn can_compare<T: Owned + Copy>(events: [Event<T>]) -> Bool {
  every a in events {
    every b in events { a.span.start.is_less_than(b.span.start) returns _ }
  }
}

internal proof fn small_times_can_be_compared<T: Owned + Copy>(events: [Event<T>]) {
  claim if every each in events { each.span.start.is_small() } { can_compare(events) }
}
