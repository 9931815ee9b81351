#!/bin/sh
# Adds the package to a new project whose annotations have their own `equals`, releases that, and
# runs it. A release proves some kinds of clause again for its own types, which fails for this one.
set -eu

package=$PWD
work=$(mktemp -d)
trap 'rm -rf "$work"' EXIT

stet new "$work/user" tool empty
cd "$work/user"
stet add "$package" local/annotated

# A release only looks at the code that it builds, so this makes every call.
cat > src/main.stet <<'END'
import local/annotated { Annotated, Entry, Range, Replacement, concat, join }

type Element { name: Text }

Element is Equal {
  fn equals(self, other: Self) -> Bool { @name.equals_no_case_ascii(other.name) }
}

fn element(name: Str, plain: Str) -> Annotated<Element> {
  Annotated<Element>(plain).annotate(Element { name })
}

fn print(texts: [Annotated<Element>]) {
  var html = ""
  for event in join(texts, Annotated<Element>("|")).render() {
    match event {
      :open(tag) => html.add("<{tag.name}>")
      :text(plain) => html.add(plain)
      :close(tag) => html.add("</{tag.name}>")
    }
  }

  Console.print("{html}|")
}

fn main() {
  var text = element("em", " a")
  text.append(element("EM", "b"))
  text.add("c ")
  by = element("i", "x")
  at = text.find("b") else panic("the text has a b")
  (before, after) = text.split_at(at) else panic("a match starts at a character")
  excerpt = text.slice(at, at + 2) else panic("the range is valid")
  edited = text.replace_range(at, at + 1, by) else panic("the range is valid")

  print([before, after, concat([before, after]), excerpt])
  print(text.split("b") + text.lines())
  print([text.trim(), text.trim_start(), text.trim_end()])
  print([edited, text.replace(" ", by), text.replace_first("bc", by)])
  print([by.pad_start(2), by.pad_end(2), by.center(3), text.truncate(3), by.fit(2)])
  rebuilt = Annotated<Element>.from_events(text.render())
  Console.print("{rebuilt == text} {text.width()} {text.annotations_at(at)?.size else 0}")

  upper = Element { name: "EM" }
  hits = text.find_all("bc").map(range => Entry { annotation: Element { name: "u" }, range })
  bare = text.unannotate(tag => tag == upper, Range(1, 2)) else panic("the range is valid")
  print([text.annotate_ranges(hits), bare] + text.slices(text.spans().map(span => span.range)))
  print([text.upper(), element("B", "É").lower()])

  restored = text.replace_range(at, at + 2, excerpt, as_is: true) else panic("the range is valid")
  edits = [Range(3, 4), Range(1, 2)].map(range => Replacement { range, by: element("EM", "x") })
  print([restored, text.replace_ranges(edits), text.replace_ranges(edits, as_is: true)])
}
END

cat > expected <<'END'
<em> a</em>|<em>b</em>c |<em> ab</em>c |<em>b</em>c|
<em> a</em>|c |<em> ab</em>c |
<em>ab</em>c|<em>ab</em>c |<em> ab</em>c|
<em> a<i>x</i></em>c |<em><i>x</i>ab</em>c<i>x</i>|<em> a</em><i>x</i> |
 <i>x</i>|<i>x</i> | <i>x</i> |<em> a</em>…|<i>x</i> |
true 5 1
<em> a<u>b</u></em><u>c</u> |<em> </em>a<em>b</em>c |<em> ab</em>|
<em> AB</em>C |<B>é</B>|
<em> ab</em>c |<em> <EM>x</EM>bx</em> |<em> xbx</em> |
END

stet release -o "$work/out/user"
"$work/out/user" > printed
diff expected printed
