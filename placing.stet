// Putting one piece on another, at a time or in a section. The marks stay where they are, and the
// other piece's events and sections count as put in after all that was there.
//
// Each call that can be refused has an `add_` form, which edits the piece. A caller that gave its
// piece to the other form would have to copy it first, to still have it after a refusal.

part of timelines

// Which end of a section a piece is placed on.
pub type Edge = start | end

fn Edge.of(self, span: Span) -> Fraction {
  match self {
    :start => span.start
    :end => span.end
  }
}

// Adds `other`, unstretched, with its entry on `time`.
pub fn Piece.place(take self, other: Piece<T>, time: Fraction) -> Piece<T> {
  claim result.keeps(old self), result.is_overlay(old self, other, time.value())

  exit = copy @exit
  @overlay(other, time.sub(other.entry), exit)
}

// Adds `other`, unstretched, with its entry on the start or the end of `section(name, number)`.
pub fn Piece.place_at(take self, other: Piece<T>, edge: Edge, name: Str, number: Int) -> Piece<T>
    fails NoSection {
  claim fails == not (1 <= number <= (old self).count_named(name))
  claim if succeeds { result.keeps(old self) }
  claim if succeeds {
    result.is_placed(old self, other, edge, (old self).section(name, number).span)
  }

  @add_placed_at(other, edge, name, number)
  self
}

// Does what `place_at` does, in place. A refusal changes nothing.
pub fn Piece.add_placed_at(edit self, other: Piece<T>, edge: Edge, name: Str, number: Int)
    fails NoSection {
  claim fails == not (1 <= number <= (old self).count_named(name))
  claim if fails { identical(self, old self) } else { @keeps(old self) }
  claim if succeeds {
    @is_placed(old self, other, edge, (old self).section(name, number).span)
  }

  time = edge.of(@section(name, number).span)
  self = @place(other, time)
}

// Places `other` on each section that has the name, in the order of `sections()`. Those that
// `other` brings don't count.
pub fn Piece.place_at_every(take self, other: Piece<T>, edge: Edge, name: Str) -> Piece<T>
    fails NoSection {
  claim fails == ((old self).count_named(name) == 0)
  claim if succeeds { result.keeps(old self) }
  claim if succeeds {
    result.is_placed_on_each(old self, other, edge, (old self).sections_named(name))
  }

  @add_placed_at_every(other, edge, name)
  self
}

// Does what `place_at_every` does, in place. A refusal changes nothing.
pub fn Piece.add_placed_at_every(edit self, other: Piece<T>, edge: Edge, name: Str)
    fails NoSection {
  claim fails == ((old self).count_named(name) == 0)
  claim if fails { identical(self, old self) } else { @keeps(old self) }
  claim if succeeds {
    @is_placed_on_each(old self, other, edge, (old self).sections_named(name))
  }

  sections = @every_section(name)
  @make_room(other, sections.size)
  for at, section in sections {
    invariant @keeps(old self) and @is_placed_on_each(old self, other, edge, sections[..at])

    self = @place(other, edge.of(section.span))
  }
}

// Adds `other`, fitted so that its entry and exit are on the start and the end of
// `section(name, number)`.
pub fn Piece.fit_in(take self, other: Piece<T>, name: Str, number: Int) -> Piece<T>
    fails NoSection | NoLength {
  claim if 1 <= number <= (old self).count_named(name) {
    fails == not other.can_fill((old self).section(name, number).span)
  } else {
    fails NoSection
  }

  claim if succeeds { result.keeps(old self) }
  claim if succeeds {
    result.is_filled(old self, other, (old self).section(name, number).span)
  }

  @add_fitted_in(other, name, number)
  self
}

// Does what `fit_in` does, in place. A refusal changes nothing.
pub fn Piece.add_fitted_in(edit self, other: Piece<T>, name: Str, number: Int)
    fails NoSection | NoLength {
  claim if 1 <= number <= (old self).count_named(name) {
    fails == not other.can_fill((old self).section(name, number).span)
  } else {
    fails NoSection
  }

  claim if fails { identical(self, old self) } else { @keeps(old self) }
  claim if succeeds {
    @is_filled(old self, other, (old self).section(name, number).span)
  }

  section = @section(name, number)
  @fit_in_span(other, section.span)
}

// Fits `other` into each section that has the name, in the order of `sections()`. Those that
// `other` brings don't count. If any one fit is refused, they all are.
pub fn Piece.fit_in_every(take self, other: Piece<T>, name: Str) -> Piece<T>
    fails NoSection | NoLength {
  spec named = (old self).sections_named(name)
  claim fails == (named.is_empty() or any section in named { not other.can_fill(section.span) })
  claim if succeeds { result.keeps(old self) }
  claim if succeeds { result.is_filled_in_each(old self, other, named) }

  @add_fitted_in_every(other, name)
  self
}

// Does what `fit_in_every` does, in place. A refusal changes nothing.
pub fn Piece.add_fitted_in_every(edit self, other: Piece<T>, name: Str) fails NoSection | NoLength {
  spec named = (old self).sections_named(name)
  claim fails == (named.is_empty() or any section in named { not other.can_fill(section.span) })
  claim if fails { identical(self, old self) } else { @keeps(old self) }
  claim if succeeds { @is_filled_in_each(old self, other, named) }

  sections = @every_section(name)

  // The marks are tried alone first, so that a refusal comes before any change, and doesn't need
  // the memory for a result.
  marks = Piece<T>(other.entry, other.exit, [])
  for at, section in sections {
    invariant every earlier in sections[..at] { other.can_fill(earlier.span) }

    _ = marks.fit(section.span.start, section.span.end)
  }

  @make_room(other, sections.size)
  for at, section in sections {
    invariant @keeps(old self) and @is_filled_in_each(old self, other, sections[..at])

    @fit_in_span(other, section.span)
  }
}

// The sections that an `_every` call goes through.
fn Piece.every_section(self, name: Str) -> List<StoredSection> fails NoSection {
  found = @sections_named(name)
  if found.is_empty() { fail NoSection { name, count: 0 } }
  found
}

// As in `repeat`, this stops a result that can't fit before it has filled the machine.
fn Piece.make_room(edit self, other: Piece<T>, copies: Size) {
  @stored_events.reserve(other.stored_events.size.checked_mul(copies) else panic("out of memory"))
  @stored_sections.reserve(
    other.stored_sections.size.checked_mul(copies) else panic("out of memory")
  )
}

fn Piece.fit_in_span(edit self, other: Piece<T>, span: Span) fails NoLength {
  claim fails == not other.can_fill(span)
  claim if fails { identical(self, old self) } else { @keeps(old self) }
  claim if succeeds { @is_filled(old self, other, span) }

  fitted = other.fit(span.start, span.end)
  @stored_events.append(fitted.stored_events)
  @stored_sections.append(fitted.stored_sections)
}

// The claims above are written in terms of these definitions, which are never compiled.

// Whether this piece has the marks of `base`, and has its events and sections as they were, first.
spec fn Piece.keeps(self, base: Piece<T>) -> Bool {
  @entry == base.entry and @exit == base.exit and @begins_with(base)
}

spec fn Piece.is_placed(self, base: Piece<T>, added: Piece<T>, edge: Edge, span: Span) -> Bool {
  @is_overlay(base, added, if edge is :start { span.start.value() } else { span.end.value() })
}

spec fn Piece.can_fill(self, span: Span) -> Bool {
  @entry.value() != @exit.value() or span.start.value() == span.end.value()
}

// Whether this piece holds just what `base` does, and then what `added` does when it's fitted to
// the span.
spec fn Piece.is_filled(self, base: Piece<T>, added: Piece<T>, span: Span) -> Bool {
  any fitted: Piece<T> {
    fitted.entry == span.start
      and fitted.exit == span.end
      and fitted.is_fitted(added)
      and identical(@stored_events, base.stored_events + fitted.stored_events)
      and identical(@stored_sections, base.stored_sections + fitted.stored_sections)
  }
}

// Whether this piece is what placing `added` on one section after another makes of `base`.
spec fn Piece.is_placed_on_each(
  self,
  base: Piece<T>,
  added: Piece<T>,
  edge: Edge,
  sections: [StoredSection],
) -> Bool {
  last = sections.last() else return identical(self, base)
  any earlier: Piece<T> {
    earlier.is_placed_on_each(base, added, edge, sections[..sections.size - 1])
      and @is_placed(earlier, added, edge, last.span)
  }
}

// Whether this piece is what fitting `added` into one section after another makes of `base`.
spec fn Piece.is_filled_in_each(
  self,
  base: Piece<T>,
  added: Piece<T>,
  sections: [StoredSection],
) -> Bool {
  last = sections.last() else return identical(self, base)
  any earlier: Piece<T> {
    earlier.is_filled_in_each(base, added, sections[..sections.size - 1])
      and @is_filled(earlier, added, last.span)
  }
}
