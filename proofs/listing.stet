// The order of the event list, and how a window follows it. Nothing here is compiled.

part of timelines

// A player that follows the list never has to go back in time.
pub proof fn the_list_never_goes_back(piece: Piece<Int>, earlier: Int, later: Int) {
  spec listed = piece.events()
  claim if can_compare(piece.stored_events) and 0 <= earlier <= later < listed.size {
    not listed[later].span.start.value().is_below(listed[earlier].span.start.value())
  }
}

// Events that start together are never swapped, as a note's release and its next strike might be.
pub proof fn ties_are_never_swapped(piece: Piece<Int>, time: Fraction) {
  claim if can_compare(piece.stored_events) {
    piece.events().filter(each => each.span.start == time)
      == piece.stored_events.filter(each => each.span.start == time)
  }

  if can_compare(piece.stored_events) {
    tied = piece.stored_events.filter(each => each.span.start == time)
    order.sorted_is_its_own_listing(tied)
    order.filter_keeps_listing(
      piece.events(),
      piece.stored_events,
      tied,
      each => each.span.start == time,
    )
  }
}

// A window is the event list, less what shares no time with it, and with the rest cut to fit.
// Each part's span in the piece is the span that its event has in the list.
pub proof fn window_is_part_of_the_list(piece: Piece<Int>, from: Fraction, to: Fraction) {
  spec bounds = event.bounds_of(from, to)
  claim if can_compare(piece.stored_events) and piece.window(from, to) returns parts {
    are_window_events(
      parts,
      piece.events().filter(each => bounds.shares_time_with(each.span)),
      bounds,
    )
  }

  if can_compare(piece.stored_events) {
    prove every shown: List<Event<Int>> {
      if are_listed(shown, piece.events_meeting(bounds)) {
        identical(shown, piece.events().filter(each => bounds.shares_time_with(each.span)))
      }
    } by {
      order.filter_keeps_listing(
        piece.events(),
        piece.stored_events,
        shown,
        each => bounds.shares_time_with(each.span),
      )
    }
  }
}
