// Laws about several calls. Users can't import this file, which is only here for its proofs.
import ./annotated {
  Annotated, Entry, Event, Range, Replacement, concat, equal_means_same_content, join, matches_from,
}

// Cutting a text in two and rejoining it leaves every character with the same annotations in the
// same order.
pub fn cut_and_rejoin(text: Annotated<Text>, position: Int) -> Annotated<Text>? {
  claim (result is not none) == text.plain.is_boundary(position)
  claim if result is some(rejoined) {
    rejoined.plain == text.plain and rejoined.layers() == text.layers()
  }

  (before, after) = try text.split_at(position)
  concat([before, after])
}

// Cutting out a range and putting it back as it is gives an equal text.
pub fn cut_and_put_back(text: Annotated<Text>, start: Int, end: Int) -> Annotated<Text>? {
  claim (result is not none) == text.is_range(start, end)
  claim if result is some(restored) { restored == text }

  restored = try text.replace_range(start, end, try text.slice(start, end), as_is: true)
  proof equal_means_same_content(restored, text)
  restored
}

// Putting `by` in each range that `find_all` gives is what `replace` does.
pub proof fn matches_are_replaced(text: Annotated<Text>, part: Str, by: Annotated<Text>) {
  claim text.replace(part, by).plain == spliced(text.plain, text.find_all(part), by.plain, 0)

  matches_are_replaced_from(text.plain, part, by.plain, 0)
}

// The string from `position` on, with `by` in place of each of these ranges.
spec fn spliced(plain: [u8], ranges: [Range], by: [u8], position: Int) -> [u8] {
  first = ranges.first() else return plain.slice(position, plain.size) else []
  (plain.slice(position, first.start) else []) + by + spliced(plain, ranges[1..], by, first.end)
}

proof fn matches_are_replaced_from(plain: Str, part: [u8], by: [u8], position: Int) {
  require 0 <= position <= plain.size
  decreases plain.size - position

  claim plain.bytes[position..].replace(part, by)
    == spliced(plain, matches_from(plain, part, position), by, position)

  if part.size > 0 and plain.bytes[position..].find_bytes(part) is some(distance) {
    matches_are_replaced_from(plain, part, by, position + distance + part.size)
  }
}

// No offset, width, search or list of events makes an edit panic or hang. The helpers that rely on
// where a reader is are `inline`, so that this proof sees what their callers know.
//
// The proof only covers the calls that are written here. So each public function is called
// directly, and every argument is one of these parameters.
pub fn make_each_edit(
  text: Annotated<Text>,
  other: Annotated<Text>,
  parts: [Annotated<Text>],
  annotation: Text,
  part: Str,
  start: Int,
  end: Int,
  fill: Char,
  events: [Event<Text>],
  ranges: [Range],
  range: Range?,
  picked: [Text],
  entries: [Entry<Text>],
  innermost: Bool,
  replacements: [Replacement<Text>],
  as_is: Bool,
) {
  claim never panics
  claim terminates

  var appended = copy text, added = copy text
  appended.append(other)
  added.add(part)

  _ = (Annotated<Text>.new(part), text.annotate(annotation), text.annotations_at(start))
  _ = (concat(parts), join(parts, other))
  _ = (text.slice(start, end), text.split_at(start), text.split(part), text.lines())
  _ = (text.trim(), text.trim_start(), text.trim_end())
  _ = (text.replace(part, other), text.replace_first(part, other))
  _ = (text.replace_range(start, end, other, as_is), text.render())
  _ = (text.pad_start(start, fill), text.pad_end(start, fill), text.center(start, fill))
  _ = (text.truncate(start, part), text.fit(start, part), text.width(), text.find(part))
  _ = (text.find_all(part), text.spans(), text.unannotate(tag => picked.has(tag), range))
  _ = (text.upper(), text.lower())
  _ = Annotated<Text>.from_events(events) catch _ {}
  _ = text.slices(ranges) catch _ {}
  _ = text.annotate_ranges(entries, innermost) catch _ {}
  _ = text.replace_ranges(replacements, as_is) catch _ {}
}
