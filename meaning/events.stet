// The definitions behind the claims about `render` and `from_events`.

part of annotated

// Whether each close is of the innermost open annotation, and nothing is left open.
pub spec fn is_balanced<A: Equal + Copy + Owned>(events: [Event<A>]) -> Bool {
  closes_match(events) and left_open(events).size == 0
}

spec fn closes_match<A: Equal + Copy + Owned>(events: [Event<A>]) -> Bool {
  every i, event in events {
    if event is :close(annotation) { left_open(events[..i]).last() == annotation }
  }
}

// The annotations that are open after these events, outermost first.
spec fn left_open<A: Equal + Copy + Owned>(events: [Event<A>]) -> [A] {
  last = events.last() else return []
  open = left_open(events[..events.size - 1])
  match last {
    :open(annotation) => open + [annotation]
    :text(_) => open
    :close(_) => open[..max(open.size - 1, 0)]
  }
}

// Whether no text is empty or follows another, no annotation is empty, and none is closed only for
// an equal one to open in its place.
pub spec fn has_no_needless_events<A: Equal + Copy + Owned>(events: [Event<A>]) -> Bool {
  (every event in events {
    if event is :text(plain) { plain.size > 0 }
  }) and every i in 1..events.size { not is_needless_pair(events[i - 1], events[i]) }
}

spec fn is_needless_pair<A: Equal + Copy + Owned>(first: Event<A>, second: Event<A>) -> Bool {
  match first {
    :open(_) => second is :close(_)
    :text(_) => second is :text(_)
    :close(closed) => second is :open(opened) and opened == closed
  }
}

// The strings of the text events, joined.
pub spec fn plain_of_events<A: Equal + Copy + Owned>(events: [Event<A>]) -> [u8] {
  last = events.last() else return []
  before = plain_of_events(events[..events.size - 1])
  if last is :text(plain) { before + plain.bytes } else { before }
}

// The annotations that are open at each byte of the text events.
pub spec fn layers_of_events<A: Equal + Copy + Owned>(events: [Event<A>]) -> [[A]] {
  last = events.last() else return []
  before = layers_of_events(events[..events.size - 1])
  if last is :text(plain) { before + uniform(left_open(events), plain.size) } else { before }
}
