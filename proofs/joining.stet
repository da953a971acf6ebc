// It doesn't matter how joins are grouped. Nothing here is compiled.

part of timelines

pub proof fn joining_is_associative(a: Piece<Int>, b: Piece<Int>, c: Piece<Int>) {
  claim a.then(b).then(c) == a.then(b.then(c))

  (ab, bc) = (a.then(b), b.then(c))
  (left, right) = (ab.then(c), a.then(bc))
  rational.plus_associates(a.distance(), b.distance(), c.distance())
  marks_agree(left, right)
  offsets_add(a, b, c, ab)
  overlays_associate(
    a.stored_events,
    b.stored_events,
    c.stored_events,
    ab.stored_events,
    bc.stored_events,
    left.stored_events,
    right.stored_events,
    a.exit.value().minus(b.entry.value()),
    b.exit.value().minus(c.entry.value()),
  )

  // The same goes for the sections.
  overlays_associate(
    a.stored_sections,
    b.stored_sections,
    c.stored_sections,
    ab.stored_sections,
    bc.stored_sections,
    left.stored_sections,
    right.stored_sections,
    a.exit.value().minus(b.entry.value()),
    b.exit.value().minus(c.entry.value()),
  )
}

proof fn marks_agree(a: Piece<Int>, b: Piece<Int>) {
  require a.entry == b.entry, a.distance() == b.distance()
  claim a.exit == b.exit

  rational.minus_undoes_plus(a.entry.value(), a.exit.value())
  rational.minus_undoes_plus(b.entry.value(), b.exit.value())
  fraction.equal_by_value(a.exit, b.exit)
}

// Moving c to the end of a and b is moving it to the end of b, and then moving it along with b.
proof fn offsets_add(a: Piece<Int>, b: Piece<Int>, c: Piece<Int>, ab: Piece<Int>) {
  require ab.entry == a.entry, ab.distance() == a.distance().plus(b.distance())
  claim ab.exit.value().minus(c.entry.value())
    == b.exit.value().minus(c.entry.value()).plus(a.exit.value().minus(b.entry.value()))

  (start, middle) = (a.entry.value(), a.exit.value())
  rational.minus_undoes_plus(start, ab.exit.value())
  rational.minus_undoes_plus(start, middle)
  rational.plus_associates(start, a.distance(), b.distance())

  // The joined exit is b's length past a's exit. The rest regroups that sum.
  prove ab.exit.value() == middle.plus(b.distance())
  rational.plus_associates(middle, b.exit.value(), b.entry.value().negated())
  rational.plus_associates(b.exit.value(), middle, b.entry.value().negated())
  rational.plus_then_minus(b.exit.value(), middle.minus(b.entry.value()), c.entry.value())
}

proof fn overlays_associate<T: Owned + Copy + Equal>(
  a: [Event<T>],
  b: [Event<T>],
  c: [Event<T>],
  ab: [Event<T>],
  bc: [Event<T>],
  left: [Event<T>],
  right: [Event<T>],
  b_offset: Rational,
  c_offset: Rational,
) {
  require are_overlaid(ab, a, b, b_offset), are_overlaid(left, ab, c, c_offset.plus(b_offset))
  require are_overlaid(bc, b, c, c_offset), are_overlaid(right, a, bc, b_offset)
  claim left == right

  prove every at in 0..left.size { left[at] == right[at] } by {
    if at >= ab.size {
      event.shifts_add(c[at - ab.size], bc[at - a.size], right[at], c_offset, b_offset)
      event.shift_is_unique(c[at - ab.size], left[at], right[at], c_offset.plus(b_offset))
    } else if at >= a.size {
      event.shift_is_unique(b[at - a.size], left[at], right[at], b_offset)
    }
  }
}
