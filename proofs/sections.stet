// Picking a section agrees with the list of sections. Nothing here is compiled.

part of timelines

// Chorus 2 is the second section of that name in the list, and the calls for every chorus go
// through just those that the list has, in its order.
pub proof fn picking_follows_the_list(piece: Piece<Int>, name: Str, number: Int) {
  spec named = piece.sections().filter(each => each.name == name)
  claim if can_compare(piece.stored_sections) { describe(named, piece.sections_named(name)) }
  claim if can_compare(piece.stored_sections) and piece.section(name, number) returns picked {
    picked == named[number - 1]
  }

  if can_compare(piece.stored_sections) {
    prove every listed: List<StoredSection> {
      if are_listed(listed, piece.stored_sections) and describe(piece.sections(), listed) {
        describe(named, piece.sections_named(name))
      }
    } by {
      order.filter_keeps_listing(
        listed,
        piece.stored_sections,
        piece.sections_named(name),
        section => section.value == name,
      )
      filter_keeps_describing(piece.sections(), listed, name)
    }
  }
}

proof fn filter_keeps_describing(sections: [Section], stored: [StoredSection], name: Str) {
  require describe(sections, stored)
  claim describe(
    sections.filter(each => each.name == name),
    stored.filter(section => section.value == name),
  )

  if stored.size > 0 {
    filter_keeps_describing(sections[..stored.size - 1], stored[..stored.size - 1], name)
  }
}
