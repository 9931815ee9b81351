# Notes

## Open questions
None.

## Rules that must always hold
1. Styles never change what an edit does to my text. Editing and then stripping gives the same string as stripping and then editing, so a search matches across style boundaries.
2. Every annotation that's opened is closed, innermost first, wherever I cut.
3. If I cut a text in two and rejoin it, every character has the same annotations in the same order.
4. A character that an edit keeps has the annotations that it had, and is rendered inside just those.
5. Slicing, rendering and the other calls take at most linear time in the text and annotations that they read and return, however deeply those nest, apart from sorting a list of ranges. README.md says how that's counted.
6. Putting annotations on or taking them off never changes the string, nor any character's other annotations or their order.
7. Putting annotations on never breaks an old one in pieces.
8. If I list a text's annotations and put them on its stripped string, I get an equal text, provided that each annotation equals itself.
9. Changing case never adds, drops or breaks an annotation. Listing the result gives the same annotations, in the same order and at the same depths, and each covers just what its own characters became.
10. If I cut out any ranges that don't overlap, and put each back in its place as it is, I get an equal text, provided that each annotation equals itself.

## Other rules
- An empty search string or separator matches nowhere in `replace`, `split` and `find_all`, and at 0 in `find`, as with a Str.
- `trim` removes only ASCII whitespace, and `lines` drops a leading byte order mark, as a Str's do.
- A slice or a match may start or end inside a character that a person sees, such as between a letter and its accent, as with a Str. `truncate` never cuts there.
- A negative width counts as 0, and an ellipsis that doesn't fit is left out.
- A `fill` that has no width, such as an accent or a line feed, is added once for each missing column, so the text gets no wider. An ellipsis that changes the character before it, such as U+FE0F, can make a truncated text too wide. Both are as in `unicode`.
- When two annotations that are equal but not identical become one, the earlier is kept. `from_events` lets an annotation be closed by any that's equal to it.
- An annotation that isn't equal to itself, such as a NaN, stays on its characters and renders balanced. But it's closed and reopened where a cut was rejoined.
