# Notes

## Open questions
None.

## Rules that must always hold
1. Styles never change what an edit does to my text. Editing and then stripping gives the same string as stripping and then editing, so a search matches across style boundaries.
2. Every annotation that's opened is closed, innermost first, wherever I cut.
3. If I cut a text in two and rejoin it, every character has the same annotations in the same order.
4. A character that an edit keeps has the annotations that it had, and is rendered inside just those.
5. Slicing and rendering take at most linear time in the text and its annotations, however deeply they nest.
6. Putting annotations on or taking them off never changes the string, nor any character's other annotations or their order.
7. Putting annotations on never breaks an old one in pieces.
8. If I list a text's annotations and put them on its stripped string, I get an equal text, provided that each annotation equals itself.
9. Changing case never adds, drops or breaks an annotation. Listing the result gives the same annotations, in the same order and at the same depths.
10. After a change of case, each annotation covers just what its own characters became.
11. If I cut out any ranges that don't overlap, and put each back in its place as it is, I get an equal text, provided that each annotation equals itself.
12. Replacing many ranges gives the string that the same edits give on the stripped text, and every character that's kept has the annotations that it had.

## Other rules
- Equal annotations that touch become one, in every call. That's what heals a cut when its halves are rejoined. So two neighboring words that are both tagged `noun`, with nothing between them, render as one noun, unless each tag has an id.
- An annotation on no text is dropped, in every call. A corpus that marks a pause or a page break needs a character to carry the mark.
- On each character, an annotation that's put on a range goes inside the old ones that reach outside that range, and outside the rest. If the caller asks for innermost, it goes inside them all. Of two new ones the wider is outside, or if their ranges are the same, the earlier.
- Putting annotations on fails at the first entry whose range `slice` would refuse, even if it's empty. Otherwise it fails if two entries overlap and neither contains the other, and names the lower index first. Entries that only touch don't overlap.
- A replacement goes in as it is only if the caller asks. That's never guessed, since a phrase can really lie inside an equal one.
- Taking annotations off a range leaves them on the characters outside it. A bad range gives none.
- Listing, putting on, taking off, finding every match, cutting many excerpts and replacing many ranges each take linear time in what they read and return, apart from sorting the ranges.
- In the time for putting annotations on, a new annotation counts once for each piece that it's broken into, even if equal annotations then join the pieces up.
- Upper and lower case are Unicode's full conversions, with no language's special rules, and nothing is normalized. Neither can fail, and each takes linear time in the text and its annotations. The annotations themselves aren't converted.
- Whether a Σ ends a word, and so becomes ς in lower case, goes by the whole stripped string (rule 1). The edge of an annotation doesn't end a word.
- An empty search string or separator matches nowhere in `replace`, `split` and `find_all`, and at 0 in `find`, as with a Str.
- `trim` removes only ASCII whitespace, and `lines` drops a leading byte order mark, as a Str's do.
- `slice` may cut between a letter and its accent, as a Str's may. `truncate` never does.
- A negative width counts as 0, and an ellipsis that doesn't fit is left out.
- When two annotations that are equal but not identical become one, the earlier is kept. `from_events` lets an annotation be closed by any that's equal to it.
- An annotation that isn't equal to itself, such as a NaN, stays on its characters and renders balanced. But it's closed and reopened where a cut was rejoined, and `from_events` can't close it.
- A `fill` that has no width, such as an accent or a line feed, is added once for each missing column, so the text gets no wider. An ellipsis that changes the character before it, such as U+FE0F, can make a truncated text too wide. Both are as in `unicode`.
