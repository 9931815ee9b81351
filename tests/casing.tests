import annotated { Annotated, Range, Span, concat }
import unicode
import ./model { Tag, tagged }
import ./samples { log_line, parsed }

// The ß takes two bytes, and the ligature ﬁ takes three.
fn german() -> Annotated<Text> { parsed("<S><N>Straße</N> <V>\u{fb01}el</V></S>") }

fn listed(text: Annotated<Text>) -> List<Text> {
  text.spans().map(span => "{span.annotation} {span.range.start}-{span.range.end}")
}

test "changing case keeps the annotations, and doesn't convert them" {
  expect log_line().upper() == parsed("<red><b>ERROR:</b> DISK</red> ERROR")
  expect log_line().upper().lower() == log_line()
  expect parsed("").upper() == parsed("")
  expect parsed("").lower() == parsed("")
}

test "annotations move when a character's size changes" {
  expect german().upper() == parsed("<S><N>STRASSE</N> <V>FIEL</V></S>")
  expect listed(german()) == ["S 0-13", "N 0-7", "V 8-13"]
  expect listed(german().upper()) == ["S 0-12", "N 0-7", "V 8-12"]
  expect german().lower() == parsed("<S><N>straße</N> <V>\u{fb01}el</V></S>")
}

test "each character that one becomes has its annotations" {
  upper = parsed("Ma<hit>ß</hit>e").upper()
  expect upper == parsed("MA<hit>SS</hit>E")
  expect upper.slice(3, 5) == parsed("<hit>S</hit>E")
}

test "lower case follows no language's special rules" {
  turkish = parsed("<b>\u{130}</b>z <i>IRMAK</i>")
  expect turkish.lower() == parsed("<b>i\u{307}</b>z <i>irmak</i>")
  expect listed(turkish) == ["b 0-2", "i 4-9"]
  expect listed(turkish.lower()) == ["b 0-3", "i 5-10"]
}

test "a sigma that ends a word becomes a final sigma" {
  greek = parsed("<q>ΟΔΟΣ ΣΟΦΟΣ</q>")
  expect greek.lower() == parsed("<q>οδος σοφος</q>")
  expect greek.lower().upper() == greek
}

test "the edge of an annotation neither ends a word nor starts one" {
  expect parsed("ΟΔΟ<b>Σ</b>").lower() == parsed("οδο<b>ς</b>")
  expect parsed("<b>ΟΣ</b>Ο").lower() == parsed("<b>οσ</b>ο")
  expect parsed("Ο<i>\u{301}</i><b>Σ</b> Ο").lower() == parsed("ο<i>\u{301}</i><b>ς</b> ο")
  expect parsed("<b>ΟΣ</b><i>'</i>Ο").lower() == parsed("<b>οσ</b><i>'</i>ο")
}

test "a character with no other case stays as it is, and nothing is normalized" {
  expect parsed("<b>cafe</b><i>\u{301}</i> 42 日本").upper()
    == parsed("<b>CAFE</b><i>\u{301}</i> 42 日本")
  expect parsed("<b>CAFE</b><i>\u{301}</i> 42 日本").lower()
    == parsed("<b>cafe</b><i>\u{301}</i> 42 日本")
}

// Characters that grow, shrink, become several or decide what a Σ becomes, with their two cases.
table Letter | original: Text | upper: Text             | lower: Text {
  a          | "a"            | "A"                     | "a"
  sharp_s    | "ß"            | "SS"                    | "ß"
  ligature   | "\u{fb01}"     | "FI"                    | "\u{fb01}"
  dotted_i   | "\u{130}"      | "\u{130}"               | "i\u{307}"
  dotless_i  | "\u{131}"      | "I"                     | "\u{131}"
  kelvin     | "\u{212a}"     | "\u{212a}"              | "k"
  iota       | "\u{390}"      | "\u{399}\u{308}\u{301}" | "\u{390}"
  deseret    | "\u{10400}"    | "\u{10400}"             | "\u{10428}"
  sigma      | "Σ"            | "Σ"                     | "σ"
  accent     | "\u{301}"      | "\u{301}"               | "\u{301}"
  space      | " "            | " "                     | " "
}

data TaggedLetter { letter: Letter, tags: List<Tag> }

// A text in which each letter's tags are on the string at the same index.
fn spelled_as(letters: [TaggedLetter], strings: [Text]) -> Annotated<Tag> {
  concat(List.filled_by(letters.size, index => tagged(strings[index], letters[index].tags)))
}

fn lower_strings(letters: [TaggedLetter]) -> List<Text> {
  List.filled_by(letters.size, index => {
    before = letters[..index].last_where(one => one.letter != :accent)?.letter else :space
    after = letters[index + 1..].first_where(one => one.letter != :accent)?.letter else :space
    ends_word = before != :space and after == :space
    if letters[index].letter == :sigma and ends_word { "ς" } else { letters[index].letter.lower }
  })
}

test "what a character becomes has that character's annotations" (letters: List<TaggedLetter>) {
  text = spelled_as(letters, letters.map(one => one.letter.original))
  expect text.upper() == spelled_as(letters, letters.map(one => one.letter.upper))
  expect text.lower() == spelled_as(letters, lower_strings(letters))
}

// The text's spans, each on what its characters become.
fn moved_spans(text: Annotated<Tag>, convert: fn(Str) -> Text) -> List<Span<Tag>> {
  text.spans().map(span => {
    start = convert(text.plain[..span.range.start]).size
    size = convert(text.plain[span.range.start..span.range.end]).size
    Span { ..span, range: Range(start, start + size) }
  })
}

test "any text has its string converted, and lists the same annotations" (
  pieces: List<(Text, List<Tag>)>,
) {
  text = concat(pieces.map(((plain, tags)) => tagged(plain, tags)))
  expect text.upper().plain == unicode.upper(text.plain)
  expect text.lower().plain == unicode.lower(text.plain)
  expect text.upper().spans() == moved_spans(text, plain => unicode.upper(plain))
  expect text.lower().spans() == moved_spans(text, plain => unicode.lower(plain))
}
