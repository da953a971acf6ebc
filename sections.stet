// Naming the sections of a piece, and finding them again.

part of timelines

// A named span of a piece, such as a chorus. If it starts and ends together, it names a moment.
pub type Section { pub readonly name: Text, pub readonly span: Span, was_cut: Bool }

Section is Equal

// Whether a trim has cut off some of the section.
pub fn Section.is_partial(self) -> Bool { @was_cut }

fn Section.of(label: Event<Text>) -> Section {
  Section { name: label.value, span: label.span, was_cut: label.is_partial() }
}

// Adds a section, which may overlap others, share their name and lie outside the marks.
pub fn Piece.with_section(take self, take name: Text, start: Fraction, end: Fraction) -> Piece<T>
    fails BackwardSpan {
  @labels.push(Event(name, start, end))
  self
}

// Adds a section that runs from the earlier mark to the later.
pub fn Piece.named(take self, take name: Text) -> Piece<T> {
  (start, end) = (@entry.min(@exit), @entry.max(@exit))
  @with_section(name, start, end) catch _ { never }
}

// Returns every section, in order of start. Those that start together come in the order that they
// were put in.
pub fn Piece.sections(self) -> List<Section> { in_order(@labels).map(label => Section.of(label)) }
