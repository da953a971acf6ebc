// Naming the sections of a piece, and finding them again.

part of timelines

// A named span of a piece, such as a chorus. If it starts and ends together, it names a moment.
pub type Section { pub readonly name: Text, pub readonly span: Span, was_cut: Bool }

Section is Equal

// Whether a trim has cut off some of the section.
pub fn Section.is_partial(self) -> Bool { @was_cut }

fn Section.of(stored: StoredSection) -> Section {
  claim result.describes(stored)

  Section { name: stored.value, span: stored.span, was_cut: stored.is_partial() }
}

// A section was picked that isn't there. `count` is how many do have the name.
pub data NoSection { name: Text, count: Int }

NoSection is Shown {
  fn text(self) -> Text {
    "no such section: {@count.with_noun("section has", "sections have")} the name \"{@name}\""
  }
}

// Adds a section, which may overlap others, share their name and lie outside the marks.
pub fn Piece.with_section(take self, take name: Text, start: Fraction, end: Fraction) -> Piece<T>
    fails BackwardSpan {
  claim fails == end.value().is_below(start.value())
  claim if succeeds {
    result.adds_section(old self, old name, start.value(), end.value())
  }

  @add_section(name, start, end)
  self
}

// Does what `with_section` does, in place, so that a caller can keep the piece after a refusal
// without having it copied.
pub fn Piece.add_section(edit self, take name: Text, start: Fraction, end: Fraction)
    fails BackwardSpan {
  claim fails == end.value().is_below(start.value())
  claim if fails { identical(self, old self) }
  claim if succeeds {
    @adds_section(old self, old name, start.value(), end.value())
  }

  @stored_sections.push(Event(name, start, end))
}

// Adds a section that runs from the earlier mark to the later.
pub fn Piece.named(take self, take name: Text) -> Piece<T> {
  spec marks = ((old @entry).value(), (old @exit).value())
  claim result.adds_section(old self, old name, marks.0.min(marks.1), marks.0.max(marks.1))

  (start, end) = (@entry.min(@exit), @entry.max(@exit))
  @with_section(name, start, end) catch _ { never }
}

// Returns every section, in order of start. Those that start together come in the order that they
// were put in.
pub fn Piece.sections(self) -> List<Section> {
  claim any listed: List<StoredSection> {
    are_in_order(listed, @stored_sections) and describe(result, listed)
  }

  in_order(@stored_sections).map(stored => Section.of(stored))
}

// Picks one of the sections that have exactly this name, counting from 1 in the order of
// `sections()`.
pub fn Piece.section(self, name: Str, number: Int) -> Section fails NoSection {
  claim fails == not (1 <= number <= @count_named(name))
  claim if succeeds {
    result.name == name and result.describes(@sections_named(name)[number - 1])
  }

  found = @sections_named(name)
  if not 1 <= number <= found.size { fail NoSection { name, count: found.size } }
  Section.of(found[number - 1])
}

fn Piece.sections_named(self, name: Str) -> List<StoredSection> {
  claim result.size == @count_named(name), every section in result { section.value == name }
  claim are_in_order(result, @stored_sections.filter(section => section.value == name))

  in_order(@stored_sections.filter(section => section.value == name))
}

// The claims above are written in terms of these definitions, which are never compiled.

// Whether this piece is `base` with one more section, which is put in last and isn't partial.
spec fn Piece.adds_section(
  self,
  base: Piece<T>,
  name: Str,
  start: Rational,
  end: Rational,
) -> Bool {
  last = @stored_sections.last() else return false
  @entry == base.entry
    and @exit == base.exit
    and identical(@stored_events, base.stored_events)
    and identical(@stored_sections, base.stored_sections + [last])
    and last.value == name
    and last.span.start.value() == start
    and last.span.end.value() == end
    and not last.is_partial()
}

spec fn Piece.count_named(self, name: Str) -> Int {
  @stored_sections.count(section => section.value == name)
}

spec fn Section.describes(self, stored: StoredSection) -> Bool {
  @name == stored.value and @span == stored.span and @is_partial() == stored.is_partial()
}

spec fn describe(sections: [Section], stored: [StoredSection]) -> Bool {
  sections.size == stored.size and every at, each in sections { each.describes(stored[at]) }
}
