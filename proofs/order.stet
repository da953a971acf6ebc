// Leaving events out of a list doesn't change the order of the rest. std has no lemma for that, so
// it's shown for an insertion sort, which gives the same list as any other stable sort.

part of order

internal proof fn filter_keeps_listing<T: Owned + Copy>(
  listed: [Event<T>],
  events: [Event<T>],
  some_listed: [Event<T>],
  keep: fn(Event<T>) -> Bool,
) {
  require are_listed(listed, events), are_listed(some_listed, events.filter(keep))
  claim identical(some_listed, listed.filter(keep))

  // Both lists are what the insertion sort gives.
  listing_is_by_start(listed, events)
  listing_is_by_start(some_listed, events.filter(keep))
  filter_commutes(events, keep)
}

internal proof fn sorted_is_its_own_listing<T: Owned + Copy>(events: [Event<T>]) {
  require events.sorted(starts_before)
  claim are_listed(events, events)
}

spec fn by_start<T: Owned + Copy>(events: [Event<T>]) -> [Event<T>] {
  claim result.size == events.size

  last = events.last() else return []
  inserted(by_start(events[..events.size - 1]), last)
}

spec fn inserted<T: Owned + Copy>(listed: [Event<T>], added: Event<T>) -> [Event<T>] {
  at = place(listed, added)
  listed[..at] + [added] + listed[at..]
}

// An event goes just before the first one that starts later.
spec fn place<T: Owned + Copy>(listed: [Event<T>], added: Event<T>) -> Int {
  opaque

  claim 0 <= result <= listed.size
  claim every at in 0..result { not starts_before(added, listed[at]) }
  claim result == listed.size or starts_before(added, listed[result])

  listed.find_where(each => starts_before(added, each)) else listed.size
}

// Where each item of `by_start(events)` came from.
spec fn sources<T: Owned + Copy>(events: [Event<T>]) -> [Int] {
  claim result.size == events.size

  last = events.last() else return []
  rest = events[..events.size - 1]
  at = place(by_start(rest), last)
  sources(rest)[..at] + [rest.size] + sources(rest)[at..]
}

proof fn later_after_place<T: Owned + Copy>(listed: [Event<T>], added: Event<T>) {
  require listed.sorted(starts_before)
  claim every at in place(listed, added)..listed.size { starts_before(added, listed[at]) }
}

proof fn by_start_is_sorted<T: Owned + Copy>(events: [Event<T>]) {
  claim by_start(events).sorted(starts_before)

  if events.last() is some(last) { by_start_is_sorted(events[..events.size - 1]) }
}

proof fn sources_are_right<T: Owned + Copy>(events: [Event<T>]) {
  claim every at in 0..events.size {
    0 <= sources(events)[at] < events.size
      and identical(by_start(events)[at], events[sources(events)[at]])
  }

  if events.size > 0 { sources_are_right(events[..events.size - 1]) }
}

proof fn sources_are_distinct<T: Owned + Copy>(events: [Event<T>], source: Int) {
  claim sources(events).count_of(source) == Int(0 <= source < events.size)

  if events.size > 0 { sources_are_distinct(events[..events.size - 1], source) }
}

proof fn ties_keep_their_sources_in_order<T: Owned + Copy>(events: [Event<T>]) {
  claim every j in 0..events.size {
    every i in 0..j {
      sources(events)[i] < sources(events)[j]
        or starts_before(by_start(events)[i], by_start(events)[j])
    }
  }

  if events.last() is some(last) {
    rest = events[..events.size - 1]
    ties_keep_their_sources_in_order(rest)
    sources_are_right(rest)
    by_start_is_sorted(rest)
    later_after_place(by_start(rest), last)
  }
}

proof fn listing_is_by_start<T: Owned + Copy>(listed: [Event<T>], events: [Event<T>]) {
  require are_listed(listed, events)
  claim identical(listed, by_start(events))

  by_start_is_sorted(events)
  sources_are_right(events)
  prove every source in 0..events.size { sources(events).count_of(source) == 1 } by {
    sources_are_distinct(events, source)
  }

  ties_keep_their_sources_in_order(events)
  keeps_ties_by_indexes(by_start(events), events, sources(events), starts_before)
  stable_sorts_agree(listed, by_start(events), events, starts_before)
}

proof fn filter_commutes<T: Owned + Copy>(events: [Event<T>], keep: fn(Event<T>) -> Bool) {
  claim identical(by_start(events.filter(keep)), by_start(events).filter(keep))

  if events.last() is some(last) {
    rest = events[..events.size - 1]
    filter_commutes(rest, keep)
    by_start_is_sorted(rest)
    filter_commutes_with_inserting(by_start(rest), last, keep)
  }
}

proof fn filter_commutes_with_inserting<T: Owned + Copy>(
  listed: [Event<T>],
  added: Event<T>,
  keep: fn(Event<T>) -> Bool,
) {
  require listed.sorted(starts_before)
  claim identical(
    inserted(listed, added).filter(keep),
    if keep(added) { inserted(listed.filter(keep), added) } else { listed.filter(keep) },
  )

  at = place(listed, added)
  (earlier, later) = (listed[..at], listed[at..])
  inserted_between(earlier.filter(keep), later.filter(keep), added)
}

proof fn inserted_between<T: Owned + Copy>(
  earlier: [Event<T>],
  later: [Event<T>],
  added: Event<T>,
) {
  require every each in earlier { not starts_before(added, each) }
  require every each in later { starts_before(added, each) }
  claim identical(inserted(earlier + later, added), earlier + [added] + later)
}
