// Text with nested annotations, which is edited like a plain string.
//
// Each character has a list of annotations, outermost first, and those lists and the string are
// all that a text means. Positions are byte offsets in `plain`, as they are in a Str.
//
// Helpers write `claim if is_ready { … }` and not `proved require`, and there's no `must` line.
// With those, each user's release proves the claims again, which fails if their annotations have an
// `equals` of their own. test/release.sh releases such a program.

pub module

import unicode
import unicode/forms

part casing
part cutting
part events
part layout
part listing
part ranges
part reader
part replacing
part replacing_ranges
part searching
part tagging
part untagging
part meaning/casing
part meaning/cutting
part meaning/events
part meaning/internals
part meaning/layout
part meaning/listing
part meaning/replacing
part meaning/searching
part meaning/tagging
part meaning/text
part meaning/untagging
part proofs/casing_lemmas
part proofs/lemmas
part proofs/listing_lemmas
part proofs/replacing_lemmas
part proofs/tagging_lemmas
part proofs/untagging_lemmas

// An annotation can be of any type that has `==`. It's copied when a cut falls inside it.
pub type Annotated<A: Equal + Copy + Owned> {
  // The text with its annotations stripped.
  pub readonly plain: Text,
  runs: List<Run<A>>,
  // The last character's annotations, so that appending doesn't have to replay the runs.
  open_at_end: List<A>,
}
  claim is_cover(@runs, @plain.size)
  claim every run in @runs { @plain.is_boundary(run.start) }
  claim keeps_all_it_can(@runs)
  claim each_run_differs(@runs)
  claim identical(@open_at_end, open_after(@runs))

// The form that push_run keeps is unique, so equal fields mean equal characters and annotations.
Annotated is Equal

// So `==` can't tell how a text was built.
pub proof fn equal_means_same_content<A: Equal + Copy + Owned>(
  first: Annotated<A>,
  second: Annotated<A>,
) {
  claim (first == second) == (first.plain == second.plain and first.layers() == second.layers())

  if first.plain == second.plain and first.layers() == second.layers() {
    runs_agree(first, second, first.runs.size)
    runs_agree(second, first, second.runs.size)
  }
}

// A stretch of characters that have the same annotations, which lasts until the next run starts.
// It has the first `kept` annotations of the run before it, and then those in `opened`. A full list
// in each run would make deeply nested text quadratic in size.
data Run<A: Equal + Copy + Owned> { start: Size, kept: Size, opened: List<A> }

// Makes a text that has no annotations.
pub fn Annotated.new(plain: Str = "") -> Annotated<A> {
  claim result.plain == plain and result.layers() == uniform<A>([], plain.size)

  var text = Annotated<A> { plain: "", runs: [], open_at_end: [] }
  text.add(plain)
  text
}

// Returns a copy that has `annotation` around all of it, outside the annotations that it has.
pub fn Annotated.annotate(self, annotation: A) -> Annotated<A> {
  claim result.plain == @plain and result.layers() == nested([annotation], @layers())

  var wrapped = Annotated<A>.new()
  wrapped.append_inside(0, [annotation], self)
  wrapped
}

// Returns the annotations of the character that holds the byte at `position`, outermost first, or
// none if that's outside the text.
pub fn Annotated.annotations_at(self, position: Int) -> List<A>? {
  claim (result is not none) == (0 <= position < @plain.size)
  claim if result is some(annotations) { annotations == @layers()[position] }

  if position < 0 or position >= @plain.size { return none }
  var reader = Reader<A> {}
  reader.seek(@runs, position)
  reader.open
}

// Appends a string that has no annotations.
pub fn Annotated.add(edit self, plain: Str) {
  claim @plain == old @plain + plain
  claim @layers() == (old self).layers() + uniform<A>([], plain.size)

  @push_run(plain, 0, [])
}

// Appends another text. Equal annotations that meet at the seam become one, provided that those
// around them do too.
pub fn Annotated.append(edit self, other: Annotated<A>) {
  claim @plain == old @plain + other.plain
  claim @layers() == (old self).layers() + other.layers()

  @append_inside(0, [], other)
}

// Joins texts end to end.
pub fn concat<A: Equal + Copy + Owned>(parts: [Annotated<A>]) -> Annotated<A> {
  claim result.plain == joined_plain(parts, "")
  claim result.layers() == joined_layers(parts, [])

  join(parts, Annotated<A>.new())
}

// Joins texts, with `separator` between each one and the next.
pub fn join<A: Equal + Copy + Owned>(
  parts: [Annotated<A>],
  separator: Annotated<A>,
) -> Annotated<A> {
  claim result.plain == joined_plain(parts, separator.plain)
  claim result.layers() == joined_layers(parts, separator.layers())

  var joined = Annotated<A>.new()
  for index, part in parts {
    if index > 0 { joined.append(separator) }
    joined.append(part)
  }

  joined
}

// Appends `inner`, nested inside the first `kept` of the open annotations and then `opened`.
fn Annotated.append_inside(edit self, kept: Size, opened: [A], inner: Annotated<A>) {
  spec outer = (old @open_at_end)[..kept] + opened
  require kept <= @open_at_end.size
  claim @plain == old @plain + inner.plain
  claim @layers() == (old self).layers() + nested(outer, inner.layers())
  claim if not inner.plain.is_empty() { outer.is_prefix_of(@open_at_end) }

  for index, run in inner.runs {
    spec done = if index < inner.runs.size { inner.runs[index].start } else { inner.plain.size }

    invariant @plain == old @plain + inner.plain.bytes[..done]
    invariant @layers() == (old self).layers() + nested(outer, inner.layers()[..done])
    invariant if index > 0 {
      @open_at_end == outer + open_after(inner.runs[..index])
    } else {
      @open_at_end == old @open_at_end
    }

    proof run_is_uniform(inner, index, run.start, inner.run_end(index))
    plain = inner.plain[run.start..inner.run_end(index)]
    if index == 0 {
      @push_run(plain, kept, opened + run.opened)
    } else {
      @push_run(plain, kept + opened.size + run.kept, run.opened)
    }
  }
}

// Appends a string whose annotations are the first `kept` of the open ones, and then `opened`.
//
// Every text is built by this function alone. It stores no empty run, and never closes an
// annotation only to open an equal one in its place.
fn Annotated.push_run(edit self, plain: Str, kept: Size, opened: [A]) {
  spec annotations = (old @open_at_end)[..kept] + opened
  require kept <= @open_at_end.size
  claim @plain == old @plain + plain
  claim @layers() == (old self).layers() + uniform(annotations, plain.size)
  claim @open_at_end == if plain.is_empty() { old @open_at_end } else { annotations }

  if plain.is_empty() { return }
  continued = common_prefix_size(@open_at_end[kept..], opened)
  run = Run<A> { start: @plain.size, kept: kept + continued, opened: copy opened[continued..] }
  @plain.add(plain)

  extends_last_run = run.start > 0 and run.kept == @open_at_end.size and run.opened.is_empty()
  if extends_last_run { return }
  @open_at_end.truncate(run.kept)
  @open_at_end.extend(run.opened)
  @runs.push(run)
}

fn Annotated.run_end(self, index: Size) -> Size { @runs.get(index + 1)?.start else @plain.size }

fn common_prefix_size<A: Equal>(first: [A], second: [A]) -> Size {
  claim result == common_depth(first, second)

  var size = 0
  while size < first.size and size < second.size and first[size] == second[size] { size += 1 }
  size
}
