// Texts that are written as they render, for tests of exact cases.
import annotated { Annotated, Entry, Event, Range }

// Reads markup such as "<b>a</b>c".
pub fn parsed(markup: Str) -> Annotated<Text> {
  var events = List<Event<Text>>()
  for piece in markup.split('<') {
    (tag, after) = piece.cut('>')
    if after is not none {
      events.push(if tag.strip_prefix("/") is some(name) { :close(name) } else { :open(tag) })
    }

    events.push(:text(after else piece))
  }

  Annotated<Text>.from_events(events) catch e { panic("{e}") }
}

// The é takes two bytes, so the words are at 0..3, 4..9 and 10..14.
pub fn sentence() -> Annotated<Text> { parsed("<S><D>the</D> <N>café</N> <V>shut</V></S>") }

pub fn log_line() -> Annotated<Text> { parsed("<red><b>error:</b> disk</red> error") }

pub fn heron() -> Annotated<Text> { parsed("<S><NP>the <N>heron</N></NP> waits</S>") }

pub fn in_capitals(text: Annotated<Text>, start: Int, end: Int) -> Annotated<Text> {
  text.slice(start, end)?.upper() else panic("the range is valid")
}

pub fn entry(annotation: Text, start: Int, end: Int) -> Entry<Text> {
  Entry { annotation, range: Range(start, end) }
}
