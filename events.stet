// Turns annotated text into open, text and close events, and back.

part of annotated

// A close names its annotation too, so that a renderer can write an end tag without a stack.
pub type Event<A: Equal + Copy + Owned> = open(A) | text(Str) | close(A)

// Why a list of events doesn't balance.
pub type Unbalanced =
  | unexpected_close(Size)  // The event at this index doesn't close the innermost annotation.
  | unclosed(Size)          // This many annotations are still open at the end.

Unbalanced is Shown {
  fn text(self) -> Text {
    match self {
      :unexpected_close(index) => "event {index} doesn't close the innermost open annotation"
      :unclosed(count) => "the events end with {count.with_noun("annotation", "annotations")} open"
    }
  }
}

// Returns the text as balanced, properly nested events, which borrow its string. No text event is
// empty, and an annotation stays open for as long as the nesting allows.
pub fn Annotated.render(self) -> List<Event<A>> {
  claim is_balanced(result)
  claim has_no_needless_events(result)
  claim plain_of_events(result) == @plain and layers_of_events(result) == @layers()

  var events = List<Event<A>>(), open = List<A>()
  for index, run in @runs {
    spec done = if index < @runs.size { @runs[index].start } else { @plain.size }

    invariant open == open_after(@runs[..index])
    invariant plain_of_events(events) == @plain.bytes[..done]
    invariant layers_of_events(events) == @layers()[..done]
    invariant has_no_needless_events(events)
    invariant if index == 0 { events.size == 0 } else { events.last() is some(:text(_)) }

    close_down_to(run.kept, edit open, edit events)
    spec before = events
    for count, annotation in run.opened {
      invariant has_no_needless_events(events)
      invariant if count == 0 { identical(events, before) } else { events.last() is some(:open(_)) }
      invariant closes_match(events) and open == left_open(events)
      invariant plain_of_events(events) == plain_of_events(before)
      invariant layers_of_events(events) == layers_of_events(before)

      events.push(:open(annotation))
      open.push(annotation)
    }

    proof run_is_uniform(self, index, run.start, @run_end(index))
    events.push(:text(@plain[run.start..@run_end(index)]))
  }

  close_down_to(0, edit open, edit events)
  events
}

// Builds a text from events, such as a markup parser's, in linear time. It undoes `render`.
pub fn Annotated.from_events(events: [Event<A>]) -> Annotated<A> fails Unbalanced {
  claim succeeds == is_balanced(events)
  claim if succeeds {
    result.plain == plain_of_events(events) and result.layers() == layers_of_events(events)
  }

  // A failure names the first close that's wrong, or if none is, counts what's left open.
  claim if fails :unexpected_close(at) {
    at < events.size and closes_match(events[..at]) and not closes_match(events[..at + 1])
  }

  claim if fails :unclosed(count) { closes_match(events) and count == left_open(events).size }

  // The first `written` annotations in `open` are already open in `text`.
  var text = Annotated<A>.new(), open = List<A>(), written = 0
  for index, event in events {
    invariant closes_match(events[..index]) and open == left_open(events[..index])
    invariant 0 <= written <= open.size and open[..written].is_prefix_of(text.open_at_end)

    // The text has the characters of the events so far,
    invariant text.plain == plain_of_events(events[..index])

    // each inside the annotations that were open around it.
    invariant text.layers() == layers_of_events(events[..index])

    match event {
      :open(annotation) => open.push(annotation)
      :text(plain) => if not plain.is_empty() {
        text.push_run(plain, written, open[written..])
        written = open.size
      }
      :close(annotation) => {
        if open.pop() != annotation { fail Unbalanced.unexpected_close(index) }
        written = min(written, open.size)
      }
    }
  }

  if not open.is_empty() { fail Unbalanced.unclosed(open.size) }
  text
}

fn close_down_to<A: Equal + Copy + Owned>(
  depth: Size,
  edit open: List<A>,
  edit events: List<Event<A>>,
) {
  spec is_ready = closes_match(old events) and old open == left_open(old events)
  claim if is_ready { closes_match(events) and open == left_open(events) }
  claim open == (old open)[..min(depth, (old open).size)]
  claim plain_of_events(events) == plain_of_events(old events)
  claim layers_of_events(events) == layers_of_events(old events)
  claim if has_no_needless_events(old events) and (old events).last() is not some(:open(_)) {
    has_no_needless_events(events)
  }

  claim if (old open).size > depth {
    events.last() is some(:close(closed)) and closed == (old open)[depth]
  } else {
    identical(events, old events)
  }

  while open.size > depth and open.pop() is some(annotation) { events.push(:close(annotation)) }
}
