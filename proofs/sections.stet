// Picking a section agrees with the list of sections. Nothing here is compiled.

part of timelines

// Chorus 2 is the second section of that name in the list, and the calls for every chorus go
// through just those that the list has, in its order.
pub proof fn picking_follows_the_list(piece: Piece<Int>, name: Str, number: Int) {
  spec named = piece.sections().filter(each => each.name == name)
  claim if can_compare(piece.labels) { describe(named, piece.labels_named(name)) }
  claim if can_compare(piece.labels) and piece.section(name, number) returns picked {
    picked == named[number - 1]
  }

  if can_compare(piece.labels) {
    prove every listed: List<Event<Text>> {
      if is_listing(listed, piece.labels) and describe(piece.sections(), listed) {
        describe(named, piece.labels_named(name))
      }
    } by {
      order.filter_keeps_listing(
        listed,
        piece.labels,
        piece.labels_named(name),
        label => label.value == name,
      )
      filter_keeps_describing(piece.sections(), listed, name)
    }
  }
}

proof fn filter_keeps_describing(sections: [Section], labels: [Event<Text>], name: Str) {
  require describe(sections, labels)
  claim describe(
    sections.filter(each => each.name == name),
    labels.filter(label => label.value == name),
  )

  if labels.size > 0 {
    filter_keeps_describing(sections[..labels.size - 1], labels[..labels.size - 1], name)
  }
}
