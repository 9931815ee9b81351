# Reviews

## 2027-01-06, after `upper` and `lower` were added
No bug found.

### Tried
All of it went through programs that import the package, which aren't committed.
- 600,000 random edits, against a model in Python that keeps a list of annotations for each character. They covered joining, cutting, replacing, tagging and changing case, and the annotations had their own `equals`. The texts had ß, ﬁ, İ, ΐ, Σ beside accents and punctuation, CR, NUL and byte order marks. The ranges included ties, overlaps and the extreme Ints. All agreed.
- Truncating, fitting and padding every string of up to three of 26 hard characters (joiners, selectors, flags, jamo), at widths 0 to 6. None overflowed its column, and no padded one fell short.
- Times with 100,000 and with 400,000 annotations: deep nesting, many entries on one range, long rows of Σ, accents and joiners, and searches that nearly match everywhere. None grew as a square, and none took over 0.25 s. The ticket's case 7 took 0.14 s and 0.04 s.
- Annotations that are optionals, sets, trees, annotated texts, -0.0, NaN, or records and lists that hold a type with its own `equals`. README.md's examples run, and print what it says.

### For the owner to decide
Each of these is as README.md or NOTES.md says, but could hurt a user without warning.
1. **A replacement can lose a style that all of the replaced text had.** Replacing `xy` by `z` in `<red><b>x</b></red><b>y</b>` gives a plain `z`, since no one `b` encloses both letters. An ellipsis does the same. Should it keep what every replaced character had?
2. **Taking one tag off can merge two others.** Taking NP off `<NP><N>北京</N></NP><N>大学</N>` gives `<N>北京大学</N>`, and the word boundary is gone. That follows from the rule that equal annotations that touch become one.
3. **An annotation on no text is dropped.** `from_events` accepts `a<pb></pb>b`, and gives `ab` with no page break.
4. **A range from before a change of case can pick other characters.** In `ıx ɐ` the x is at 2–3. The upper case has the same size, and 2–3 of it is the space.
5. **A cell can overflow its column.** A tab counts as no columns, so `fit(4)` of a, tab, b keeps the tab and adds two spaces. With U+FE0F as the ellipsis, `fit(2)` of `❤❤❤` is 3 wide.
6. **An excerpt that's put back has its enclosing annotations twice.** Replacing 1–2 of `<S>abc</S>` by its own slice gives `<S>a<S>b</S>c</S>`.

## 2027-01-06, a second review, of what the first left out
No bug found.

### Tried
All of it went through a separate project that adds the package, which isn't committed.
- `upper` and `lower` of every character but U+0000, U+0001 and the line feed, alone and in four places beside a Σ, with an annotation on each character. The strings, and what each annotation covers, agreed with Node's (Unicode 17).
- `truncate` and `fit` at every width, on 3,863 real emoji, 16 samples of real writing (Devanagari, Thai, Khmer, Arabic and others) and 229,000 made-up strings. No cut fell inside a character as `Intl.Segmenter` sees them, every emoji was 2 wide, and every `fit` had the `width()` that was asked for. A JavaScript build gave the same answers.
- `from_events` of every list of up to seven events, balanced or not, with 16 types of annotation, such as an empty record, `Bool?` and `Frozen`. Every text and every failure agreed with a plain stack, in JavaScript too.
- 300,000 random edits with an `equals` that's neither symmetric nor transitive, in a release that says `must only panic explicitly`. Nothing panicked, and every result rendered balanced.
- Appending a text to itself, a text as a constant, as a Set's key and read by 64 tasks, and saving one as JSON through `spans`. A caller can't change `plain`.
- Finding, slicing and listing past byte 4,400,000,000. Half a million rounds of edits and failing calls stayed within 13 MB.

### For the owner to decide
None of these breaks a rule in SPEC.md, README.md or NOTES.md, but each could hurt a user.
1. **Taking an outer annotation off a range breaks the ones inside it.** Taking `hit` off 0–4 of `<hit><NP>the heron</NP></hit>` gives `<NP>the </NP><hit><NP>heron</NP></hit>`. Then `spans` lists two noun phrases, "the " and "heron". Each character keeps its tags, as promised, but README.md doesn't warn of this, and it says that putting an annotation on never breaks an old one.
2. **There's no quick call to give each match its own replacement,** as in numbering hits. Each `replace_range` copies the text, so one on each line of a styled log took 1.8 s for 2,000 lines, and 31 s for 8,000 (168 KB). `slices` and `annotate_ranges` take a list of ranges. Should replacing too?
3. **Only a record with private fields can have its own `equals`.** README.md's `T is Equal { … }` doesn't compile for a `data` record, or for a variant, which is what its own `Style` is. That's Stet's rule, so the user has to wrap the type, and README.md doesn't say so.
4. **A search can match part of a character that a person sees,** as in a Str. Replacing 🇪🇸 by `ES` in 🇩🇪🇸🇪, the flags of Germany and Sweden, gives `🇩ES🇪`. Replacing `cafe` by `bar`, before U+0301, puts the accent on the r.
5. **Every excerpt has its own copy of each annotation around it.** With one annotation of 100 KB around 10,000 lines, `lines` took 1.9 GB. README.md counts a copy as one step, and could suggest an id or a `Frozen` for a large annotation.
