// Naming the sections of a piece, and finding them again.

part of timelines

// A named span of a piece, such as a chorus. If it starts and ends together, it names a moment.
pub type Section { pub readonly name: Text, pub readonly span: Span, was_cut: Bool }

Section is Equal

// Whether a trim has cut off some of the section.
pub fn Section.is_partial(self) -> Bool { @was_cut }

fn Section.of(label: Event<Text>) -> Section {
  Section { name: label.value, span: label.span, was_cut: label.is_partial() }
}

// A section was picked that isn't there. `count` is how many do have the name.
pub data NoSection { name: Text, count: Int }

NoSection is Shown {
  fn text(self) -> Text {
    "no such section: {@count.with_noun("section has", "sections have")} the name \"{@name}\""
  }
}

// Adds a section, which may overlap others, share their name and lie outside the marks.
pub fn Piece.with_section(take self, take name: Text, start: Fraction, end: Fraction) -> Piece<T>
    fails BackwardSpan {
  @labels.push(Event(name, start, end))
  self
}

// Adds a section that runs from the earlier mark to the later.
pub fn Piece.named(take self, take name: Text) -> Piece<T> {
  (start, end) = (@entry.min(@exit), @entry.max(@exit))
  @with_section(name, start, end) catch _ { never }
}

// Returns every section, in order of start. Those that start together come in the order that they
// were put in.
pub fn Piece.sections(self) -> List<Section> { in_order(@labels).map(label => Section.of(label)) }

// Picks one of the sections that have exactly this name, counting from 1 in the order of
// `sections()`.
pub fn Piece.section(self, name: Str, number: Int) -> Section fails NoSection {
  found = @labels_named(name)
  if not 1 <= number <= found.size { fail NoSection { name, count: found.size } }
  Section.of(found[number - 1])
}

fn Piece.labels_named(self, name: Str) -> List<Event<Text>> {
  in_order(@labels.filter(label => label.value == name))
}
