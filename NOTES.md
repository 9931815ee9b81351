# Notes

## Open questions
- **Should two equal annotations that touch stay apart?** SPEC.md doesn't say. Here they become one, which is what heals a cut when its halves are rejoined. So two neighboring words that are both tagged `noun`, with nothing between them, render as one noun. A user who needs them apart gives each annotation an id.
- **Can an annotation cover no text?** SPEC.md only speaks of the annotations of characters, so here it can't: it's dropped. A corpus that marks a pause or a page break needs a character to carry the mark.

## Rules that must always hold
1. Styles never change what an edit does to my text. Editing and then stripping gives the same string as stripping and then editing, so a search matches across style boundaries.
2. Every annotation that's opened is closed, innermost first, wherever I cut.
3. If I cut a text in two and rejoin it, every character has the same annotations in the same order.
4. A character that an edit keeps has the annotations that it had, and is rendered inside just those.
5. Slicing and rendering take at most linear time in the text and its annotations, however deeply they nest.

## Other rules
- An empty search string or separator matches nowhere in `replace` and `split`, and at 0 in `find`, as with a Str.
- `trim` removes only ASCII whitespace, and `lines` drops a leading byte order mark, as a Str's do.
- `slice` may cut between a letter and its accent, as a Str's may. `truncate` never does.
- A negative width counts as 0, and an ellipsis that doesn't fit is left out.
- When two annotations that are equal but not identical become one, the earlier is kept. `from_events` lets an annotation be closed by any that's equal to it.
- An annotation that isn't equal to itself, such as a NaN, stays on its characters and renders balanced. But it's closed and reopened where a cut was rejoined, and `from_events` can't close it.
- A `fill` that has no width, such as an accent or a line feed, is added once for each missing column, so the text gets no wider. An ellipsis that changes the character before it, such as U+FE0F, can make a truncated text too wide. Both are as in `unicode`.
