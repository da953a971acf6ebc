// Trimming a piece, which is the only way to remove an event or a section.

part of timelines

// Removes whatever is before `from`, or at or after `to`, and leaves the marks alone. An event or a
// section that crosses either time is cut there and marked as partial. Leave out a time to keep all
// of that side.
pub fn Piece.trim(self, from: Fraction? = none, to: Fraction? = none) -> Piece<T>
    fails BackwardSpan {
  spec asked = event.bounds_of(from, to)
  claim fails == event.is_backward(from, to)
  claim if succeeds { result.entry == @entry and result.exit == @exit }
  claim if succeeds {
    are_trimmed_events(result.stored_events, @events_meeting(asked), asked)
  }

  claim if succeeds {
    are_trimmed_sections(result.stored_sections, @stored_sections, asked)
  }

  bounds = Bounds(from, to)
  Piece {
    entry: @entry,
    exit: @exit,
    stored_events: trim_events(meeting(@stored_events, bounds), bounds),
    stored_sections: trim_sections(@stored_sections, bounds),
  }
}

fn meeting<T: Owned + Copy>(events: [Event<T>], bounds: Bounds) -> List<Event<T>> {
  claim identical(result, events.filter(each => bounds.shares_time_with(each.span)))

  events.filter(each => bounds.meets(each.span))
}

fn trim_events<T: Owned + Copy>(events: [Event<T>], bounds: Bounds) -> List<Event<T>> {
  proved require every each in events { bounds.shares_time_with(each.span) }
  claim are_trimmed_events(result, events, bounds),
    every each in result { each.has_no_window_cut() }

  events.map(each => bounds.trim_event(each))
}

fn trim_sections(sections: [StoredSection], bounds: Bounds) -> List<StoredSection> {
  claim are_trimmed_sections(result, sections, bounds)

  meeting(sections, bounds).map(section => bounds.trim_section(section))
}

// The claims above are written in terms of these definitions, which are never compiled.

spec fn Piece.events_meeting(self, bounds: Bounds) -> [Event<T>] {
  @stored_events.filter(each => bounds.shares_time_with(each.span))
}

spec fn are_trimmed_events<T: Owned + Copy>(
  parts: [Event<T>],
  events: [Event<T>],
  bounds: Bounds,
) -> Bool {
  parts.size == events.size
    and every at, part in parts { part.is_trimmed_event(events[at], bounds) }
}

spec fn are_trimmed_sections(
  parts: [StoredSection],
  sections: [StoredSection],
  bounds: Bounds,
) -> Bool {
  kept = sections.filter(section => bounds.shares_time_with(section.span))
  parts.size == kept.size and every at, part in parts { part.is_trimmed_section(kept[at], bounds) }
}
