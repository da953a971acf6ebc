// Trimming a piece, which is the only way to remove an event or a section.

part of timelines

// Removes whatever is before `from`, or at or after `to`, and leaves the marks alone. An event or a
// section that crosses either time is cut there and marked as partial. Leave out a time to keep all
// of that side.
pub fn Piece.trim(self, from: Fraction? = none, to: Fraction? = none) -> Piece<T>
    fails BackwardSpan {
  claim fails == event.is_backward(from, to)
  claim if succeeds { result.entry == @entry and result.exit == @exit }
  claim if succeeds {
    is_cut(result.stored_events, @shown_in(event.window_of(from, to)), event.window_of(from, to))
  }

  claim if succeeds {
    are_cut_sections(result.stored_sections, @stored_sections, event.window_of(from, to))
  }

  window = Window(from, to)
  Piece {
    entry: @entry,
    exit: @exit,
    stored_events: cut(meeting(@stored_events, window), window),
    stored_sections: cut_sections(@stored_sections, window),
  }
}

fn meeting<T: Owned + Copy>(events: [Event<T>], window: Window) -> List<Event<T>> {
  claim identical(result, events.filter(each => window.shares_time_with(each.span)))

  events.filter(each => window.meets(each.span))
}

fn cut<T: Owned + Copy>(events: [Event<T>], window: Window) -> List<Event<T>> {
  proved require every each in events { window.shares_time_with(each.span) }
  claim is_cut(result, events, window), every each in result { each.is_as_listed() }

  events.map(each => window.cut(each))
}

// A section doesn't show what it was cut from, so that mustn't make two pieces differ.
fn cut_sections(sections: [StoredSection], window: Window) -> List<StoredSection> {
  claim are_cut_sections(result, sections, window)

  meeting(sections, window).map(section => window.cut_and_forget(section))
}

// The claims above are written in terms of these definitions, which are never compiled.

spec fn Piece.shown_in(self, window: Window) -> [Event<T>] {
  @stored_events.filter(each => window.shares_time_with(each.span))
}

spec fn is_cut<T: Owned + Copy>(parts: [Event<T>], events: [Event<T>], window: Window) -> Bool {
  parts.size == events.size and every at, part in parts { part.is_cut(events[at], window) }
}

spec fn are_cut_sections(
  parts: [StoredSection],
  sections: [StoredSection],
  window: Window,
) -> Bool {
  kept = sections.filter(section => window.shares_time_with(section.span))
  parts.size == kept.size and every at, part in parts {
    part.is_part_of(kept[at], window) and part.whole() == part.span
  }
}
