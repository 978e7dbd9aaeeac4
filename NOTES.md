# Notes

## Rules that must always hold

1. Every note is spelled by its interval from the root: the third of D is F#, never Gb.
2. A horn that plays its part sounds the same chords as the rest of the band.
3. Transposing a chart for another horn or to another key, and then back, restores every chord, unless
   I asked for respelling.
4. Rewriting a chord in another style never changes its notes, and respelling never changes its
   sound.
5. A slash means a bass note only when a note name follows it.
6. A symbol that contradicts itself, or can't be read, is marked and never guessed at.
7. The rest of my chart, such as its bars, repeats and titles, stays as I wrote it.
8. A chord in square brackets, a label or a cue never stays in the old key without a mark, unless it
   could be a section name, or is `Do` or `Go`, or a `Co` that's joined to a word or a count.
9. Running a chart through again doesn't pile up marks.
10. Section names are the same in every horn's part, and each jump leads to the same section.
11. After a change of key, every chord and bass note sounds the same distance from the key as it did
    before, in every horn's part.
12. With the same options, `notes` and `chart` give each chord the same name.
13. The old key is never guessed: `--key` never passes over a heading, or starts from one that it only
    partly understood.
14. A cue hides none of the chords before or after it.
15. Round brackets or a full stop on the word for minor never change the name that its key gets.

## Other rules

Symbols:

- A contradictory symbol's root and bass are transposed, and the rest stays as it was written.
- A root takes all the sharps or all the flats after its letter. So `Cb9` is a 9th chord on C-flat,
  `Cb5` and `Bbb5` are power chords, and C with a flat 5th is `C(b5)`. None gets a mark.
- A natural sign straight after the root is unreadable, since `B♮7` could be `B7` or `Bmaj7`.
- A count that's joined to a chord is a number with `x`, `X` or `×` before or after it. So a root, `x`
  and a number, with nothing more, is unreadable. That includes `Fx7`, while `F##7`, `Fxm7` and
  `Fx6/9` are read.
- A note name is a capital letter. So `C7/b9` has a flat 9th, `C/9` is `Cadd9`, and `C/e`, `C/3` and
  `C/Bb7` are unreadable.
- `-` and `+` straight after the root mean minor and augmented, except before a 5. `C7+` is `C7#5`.
- A sign that could belong to the chord or to the number beside it is unreadable, as in `C9aug11`,
  `C7(9+)`, `C7(m9)` and `Cm+7`. So are `Cmaj-7`, `Cdim-7` and `Csus(2)`.
- A minor chord with a number and then a sign for diminished is unreadable, since `Cm7dim` and `C-7°`
  could be `Cdim7` or `Cm7b5`. Any number counts, even that of `Cm(b9)dim`.
- `CΔ` and `C7M` are `Cmaj7`, `Cø` is `Cm7b5`, `C2` is `Cadd2`, and `C4` and `Csus` are `Csus4`.
- An 11th chord keeps its 3rd. A 13th chord has an 11th only if it's minor, diminished or
  half-diminished.
- `alt` is the root, 3, b7, b9, #9, #11 and b13.
- A chord's top number names its tone, so `C9b9` is contradictory and `C13b9` isn't.
- Leaving out a tone that isn't there, as in `C13(no11)`, is accepted.
- Symbols with the same tones get the same name, so `C7(9)` comes back from transposing as `C9`.

Keys:

- `Key` has to be a word by itself, so `Low-key:` and `Monkey:` name no key and are no headings. After
  any sign but such a hyphen it's a heading, as in `{key: F}`.
- A line may name several keys. If it starts with the label `Key:`, the next word is the key even if
  it can't be read, and then it's marked. That label and `Key of` name the key among bar lines too.
- `notes` doesn't list the key. Prose may follow it, but `flat` and `sharp` are marked there.
- A key is minor if its symbol has a minor 3rd, or if `minor`, `min`, `mi` or `m` comes next. That
  word may be in round brackets or end a sentence, and capitals don't matter, except that `M` is
  major. Any other key is major.
- A key is in doubt if it's marked, or if a word after it is marked for changing its meaning, as in
  `Key: E flat` or `Key: E b`. A word after a bar line isn't about the key, and the mark on
  `Concert key:` puts no key in doubt.
- A key that's inside a cue, as in `Key: (f minor) | Fm |`, is in doubt, and isn't transposed.
- A label ends a heading only if it couldn't be the rest of the key, so `--key` refuses
  `Key: B b: slow`. Marks from an earlier run make no difference to a heading.

Respelling:

- A chord is respelled by itself if it's a key, has no key before it, follows a key that's in doubt,
  or is given to `spell`. Then a white key gets its natural name. A black key gets the name that
  gives the chord fewer accidentals, and a tie keeps the nearer name. In a contradictory chord only
  the root counts.
- A key that's minor because of the word after it, as in `Key: B minor`, is respelled as the root of
  `Bm` would be.
- Any other chord is named from the last key before it, as that key is written in the part, by the
  first of these that fits:
  1. A root on a white key gets its natural name.
  2. A playable chord with a minor 3rd and a flat 5th takes the sharp name, if its root sounds
     outside the key's scale. A minor key's scale is the natural minor.
  3. A root a tritone from the key is respelled by itself.
  4. Any other root is named as the key's own note, its perfect 4th or 5th, or its major or minor
     2nd, 3rd, 6th or 7th.
- The bass is spelled as it is in the chord, unless that takes a double accidental.

Cues:

- A cue may hold a colon, and may come straight after any bar line, including `|:` and `|]`.
- A cue's brackets decide only how its own words are written. So `(minor)` makes a key minor, and in
  `| D.S. to (intro) A |` the `A` is a section's name.
- The `C7(b9)` of `| (or C7(b9)) |` is kept and marked, to keep rule 3. Written as `D7b9`, it would
  make the brackets around it a cue. A chord that has brackets in both styles is transposed there.
- Brackets are taken as the end of a chord, and so as no cue, only after a chord that can be read.
  After a key, a section's name or `H7`, `(2)` and `(b9)` are cues.

Sections and jumps:

- A label's colon needs a space or the line's end after it, so the `Intro` of `Intro:C7` is marked.
  `Title:`, `Composer:` and `Arranger:` don't need one.
- Capitals don't matter in `Form:`, `D.S. to` or the like.
- Where a section's name could stand, a word that holds a chord among signs is marked as a whole, as
  in `[Bb-Eb<?>]` and `[on Gm7.<?>]`, to keep rule 8. `Dom's` and `A/B/A` aren't. In `[F G]saints`,
  both letters are marked.
- Brackets hold a jump if they hold its `to`. So the `F` of `| D.S. (on to Coda) F |` is a chord, which
  keeps rule 14, and `D.S. (up to speed) to A` leads to A.
- Each jump has a first section name of its own, so nothing in `D.S. to A, D.C. to B` is marked.
- A word in a jump that has an unclosed bracket is marked as unreadable, to keep rule 3.
- On a line with no bar line, a `Key:` in a jump names a key. The jump goes on only after the brackets
  that hold that key, as in `D.S. to (key: F) A`.

Prose:

- A line with no bar line is prose if most of its words are no kind of chord, and the rest could only
  be three-note chords, as "A" and "Go" could. The warning about such a word doesn't change the exit
  code.
- A line is music if half of its words could be chords. So in `A Train` the `A` is transposed and
  `Train` is marked, which bends rule 7 to keep rule 2.
- A line of nothing but chords, numbers and signs is never prose. So `Bb-Eb-F` is marked, and so is a
  lone `A.` or `Go!`.
- The words of a jump can make a line prose, as in `Do D.S. to the top`, but never make it music.

Marks and layout:

- Marks from an earlier run are dropped, and the symbols are judged again. In a cue, every mark is
  dropped, wherever it stands. Prose keeps its marks, and so does a section's name that has more than
  letters and digits, such as `A'<?>`.
- Bar lines that were in one column stay in one column, by padding with spaces, if the bar lines to
  their left lined up too. Tabs are taken to stop every 8 columns. Other spacing is kept, so chords
  above lyrics can drift a little.
- The rows of `notes` are in the order in which each symbol first gets each name.
- A line ends at any of Unicode's line breaks, such as LF, CR or a form feed, and keeps its ending.
- Byte-order marks are dropped.
