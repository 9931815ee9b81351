# Reviews

## 2027-01-06, after `upper` and `lower` were added
No bug found.

### Tried
All of it went through programs that import the package, which aren't committed.
- 600,000 random edits, against a model in Python that keeps a list of annotations for each character. They covered joining, cutting, replacing, tagging and changing case, and the annotations had their own `equals`. The texts had ß, ﬁ, İ, ΐ, Σ beside accents and punctuation, CR, NUL and byte order marks. The ranges included ties, overlaps and the extreme Ints. All agreed.
- Truncating, fitting and padding every string of up to three of 26 hard characters (joiners, selectors, flags, jamo), at widths 0 to 6. None overflowed its column, and no padded one fell short.
- Times with 100,000 and with 400,000 annotations: deep nesting, many entries on one range, long rows of Σ, accents and joiners, and searches that nearly match everywhere. None grew as a square, and none took over 0.25 s. The ticket's case 7 took 0.14 s and 0.04 s.
- Annotations that are optionals, sets, trees, annotated texts, -0.0, NaN, or records and lists that hold a type with its own `equals`. README.md's examples run, and print what it says.

### For the owner to decide
Each of these is as README.md or NOTES.md says, but could hurt a user without warning.
1. **A replacement can lose a style that all of the replaced text had.** Replacing `xy` by `z` in `<red><b>x</b></red><b>y</b>` gives a plain `z`, since no one `b` encloses both letters. An ellipsis does the same. Should it keep what every replaced character had?
2. **Taking one tag off can merge two others.** Taking NP off `<NP><N>北京</N></NP><N>大学</N>` gives `<N>北京大学</N>`, and the word boundary is gone. That follows from the rule that equal annotations that touch become one.
3. **An annotation on no text is dropped.** `from_events` accepts `a<pb></pb>b`, and gives `ab` with no page break.
4. **A range from before a change of case can pick other characters.** In `ıx ɐ` the x is at 2–3. The upper case has the same size, and 2–3 of it is the space.
5. **A cell can overflow its column.** A tab counts as no columns, so `fit(4)` of a, tab, b keeps the tab and adds two spaces. With U+FE0F as the ellipsis, `fit(2)` of `❤❤❤` is 3 wide.
6. **An excerpt that's put back has its enclosing annotations twice.** Replacing 1–2 of `<S>abc</S>` by its own slice gives `<S>a<S>b</S>c</S>`.
