# Reviews

## 2027-01-07, of the program at c733170

### What I tried

- About 190 symbols in mixed styles, and about 100 small charts with keys, jumps, cues, prose and
  odd blanks. The bugs below came from these.
- 200,000 random lines, run through twice, and transposed there and back. Only spaces differed.
- 3,024 combinations of old key, new key, horns and respelling, checked against a separate count of
  semitones. Every root and bass had the right pitch, and `notes` agreed with `chart`.
- A 400,000-line chart (2 seconds), lines of 200,000 scraps, a chart joined to itself, a link, an
  empty file, a file cut inside a character, a folder and a full disk. All were handled well.

### Bugs, worst first

Each of these exits with 0 and has no mark. Only the second prints a warning. A `\n` is a line break.

**1. `--key` takes `B b` for B when a few words follow it, and moves the tune to the wrong key.**

- Input: `Key: B b (medium swing)\n| Bb | F7 |`, with `chart --key F`.
- Right: print nothing and exit with 2, as for `Key: B b` alone and for `Key: B flat (medium swing)`.
  The old key is never guessed (rule 14), and NOTES.md gives `Key: E b` as a key that's in doubt.
- Got: `Key: F b (medium swing)\n| Fb | Cb7 |`. The whole tune is a semitone below F.
- Likewise, `Key: E b  Tempo: 120` with `chart --to Bb` gives `Key: F# b  Tempo: 120`.

**2. `--key` passes over a first key that it can't read, and moves the tune from a later one.**

- Input: `Key of Bb.\n| Bb | F7 |\nKey of Eb\n| Eb |`, with `chart --key F`.
- Right: either start in F, with `| F | C7 |`, or refuse with 2, as it does for `Key: Bb.` and
  `Key of E flat`. The old key is the first that the chart names, and is never guessed (rule 14).
- Got: `Key of Bb.\n| C | G7 |\nKey of F\n| F |`, so the tune starts in C. The warning says only that
  "Bb." could be a chord.
- The same happens if the first line is `Key of E-flat` or `Tempo: 120  Key: E-flat`.

**3. `Go to Coda` becomes a diminished chord.**

- Input: `Go to Coda` on a line of its own, with `chart --to Bb`.
- Right: the line as it was, or at least a mark. The rest of a chart stays as written (rule 7), and
  most of these words are no kind of chord. README.md warns only of a *lone* `Go`.
- Got: `Adim to Coda`. With no options it's `Gdim to Coda`, and `notes` gives `Go` a row.
- Likewise, `| F7 | Bb7 | Go to Coda` gives `| G7 | C7 | Adim to Coda`, and `Go to A` gives
  `Adim to B`.

**4. A jump is sent to another section if a word or a cue comes before the section's name.**

- Input: `[A]\n| F7 |\n[B]\n| Bb7 | D.S. to section A`, with `chart --to Bb`.
- Right: `D.S. to section A`, or at least a mark. Section names are the same in every part (rule 10).
- Got: `D.S. to section B`, while `[A]` and `[B]` stay put. The trumpet jumps to a section that's
  there, and isn't the band's.
- Likewise for `D.S. to part B`, `D.S. to the A` and `| F7 | D.S. (no repeat) to A`.

**5. `Concert key: Bb` is transposed, and read as the horn's written key.**

- Input: a trumpet part, `Concert key: Bb\n| C | G7 |`, with `chart --from Bb --key F`.
- Right: either `| F | C7 |`, or refuse with 2, as it does for `Key: Bb (concert)` (rule 14).
- Got: `Concert key: F\n| G | D7 |`, a concert part that's in G.
- Likewise, `Concert key: Bb` with `chart --to Bb` gives `Concert key: C`, which is false.
  `Key: Bb concert` gets a mark for that.

**6. A sharp chord with a count of repeats is read as a triple sharp.**

- Input: `| F#x4 | C#x2 |`, with `chart --to Bb`.
- Right: `| F#x4<?> | C#x2<?> |`, as for `Gx4` and `Bbx4`. Such a symbol could be a repeat, and is
  never guessed at (rule 6).
- Got: `| G###sus4 | D###add2 |`.

**7. A chord that's joined to a word stays in the old key, in square brackets or a label.**

- Input: `[F7-vamp]`, `[Bb7/riff]` or `F7-vamp: | F7 |`, with `chart --to Bb`.
- Right: a mark, as for `[F7 vamp]` and `[Bb-Eb]` (rule 8).
- Got: each name as it was, with no mark.

### Known gaps that could hurt, for the owner to decide

README.md or NOTES.md allows each of these. I saw each one, with exit code 0 and no warning.

- **A chord or a key in a cue stays in the old key.** The trumpet gets `| G7 (or F9) | (1. Gm7 C7) |`
  for `| F7 (or F9) | (1. Gm7 C7) |`, and `(key of Bb)` stays too. These are ordinary ways to write a
  substitute or an ending, so I'd want a warning. It's the first open question in NOTES.md.
- **`notes` leaves out a tone that's written after a space.** `| Cm (maj7) | C7 (b9) |` lists a plain
  `Cm` and `C7`. `C7 (#9)` gets a mark.
- **A key on a title's line isn't a key.** So `--key F` moves
  `Title: Second Line  Key: Bb\n| Bb | F7 |\nKey: Eb\n| Eb |` from Eb, and the tune starts in C. An
  `Original key: C` above `Key: Bb` has the opposite trouble: it's taken as the old key.
- **A section's letter outside the four places is a chord.** For the trumpet, the headings `(A)` and
  `A2` become `(B)` and `Badd2`, and `To B` becomes `To C#`. The labels in `A:|: F7 :|` and
  `(slow) A: | F |` become `B:`, and the second in `A: | F | C7 | B: | Bb | F |` becomes `C#:`.
- **Some minor keys are taken as major.** `--key F` accepts `Key: D harmonic minor` and
  `Key: D, minor`, and gives F minor. With `--to Bb --respell`, `Key: B [minor]` gives
  `Key: Db [minor]`, and the major `Key: F# M` gives `Key: G# M`.
- **`Key: Bb (concert) | Bb |`** gives the trumpet `Key: C (concert) | C |`.
- **Chords over lyrics in spaced brackets stay in the old key,** as in
  `Oh when the [F] saints go [C]`.

One more is marked, and so does no harm: `C7Δ` and `C-7Δ` are called contradictory, though `C7M`,
`C7maj` and `C9Δ` are read with a major 7th.

## 2027-01-07, a second review, of the program at 7b83f35

The code hasn't changed since the review above, so its bugs are still open, and aren't repeated here.

### What I tried

- About 200 symbols, mostly rare spellings, and about 160 small charts: headings with several
  fields, brackets inside brackets, counts of repeats, players' names and set lists. The bugs below
  came from these.
- The names that `--respell` gives, where the first review checked pitches. About 63,000 slash chords,
  in 21 keys, major and minor, for each horn, matched a separate model of the rules in NOTES.md. So did
  each row of `notes`, with its notes.
- 3,000 random grids with tabs, repeat signs, cues and marks. Every column stayed in line.
- About 35 command lines, with odd options and file names, and then closed streams, UTF-16 and a chart
  appended to itself. All were handled well.

### Bugs, worst first

Each of these exits with 0, with no mark and no warning. A `\n` is a line break.

**8. A line of chords with a count in front stays in the old key.**

- Input: `Key: F\n4xF7 2xBb7 2xF7\nC7 Bb7 F7 F7`, with `chart --to Bb`.
- Right: a mark on each, as for `| 4xF7 |` and `F7x4 Bb7x2` (rules 2 and 6). Even as prose, a possible
  chord gets a warning. README.md excuses only a typo that's alone on its line.
- Got: `Key: G\n4xF7 2xBb7 2xF7\nD7 C7 G7 G7`, so the trumpet has eight bars in F and four in G.
- `notes` leaves them out too. `[F7x2]` and `[Bb7x4]` also stay with no mark, against rule 8.

**9. `--key` misses a word that changes the key, if it's in square brackets or joined to an `m`.**

- Input: a trumpet part, `Key: Bb [concert]\n| C | G7 |`, with `chart --from Bb --key F`.
- Right: either `| F | C7 |`, or refuse with 2, as it does for `Key: Bb (concert)` (rule 14).
- Got: `Key: F [concert]\n| G | D7 |`, a concert part that's in G.
- Likewise, `Key: F #m\n| F#m | C#7 |` is taken as F major, so `--key Gm` is refused, and `--key G`
  gives `| G#m | D#7 |`. `Key: F # m` is rightly in doubt. These are akin to bugs 1 and 5.

**10. On a `Form:` line, the sections after a change of key are transposed.**

- Input: `Form: A A B (new key: Eb) A B`, with `chart --to Bb`.
- Right: the last two stay `A B`, or at least get a mark. README.md says that nothing on such a line is
  transposed, and section names are the same in every part (rule 10).
- Got: `Form: A A B (new key: F) B C#`. `notes` lists the chords `A` and `B`.
- The ticket that added `Key:` says that what follows it is read as on any `Key:` line, but that
  ticket also says that rule 10 must hold.

**11. An added flat 3rd takes away the major 3rd.**

- Input: `| C7(addb3) | Caddb3 |`, with `chart`.
- Right: `<!>`, as for `Cm(add3)`. Adding a tone leaves the others, so these have two 3rds (rules 4
  and 6).
- Got: `| Cm7 | Cm |`, and `notes` lists no E.

**12. `notes` lists `A minor` as A major, if it's on a key's line.**

- Input: `Key: C major / A minor\n| C | G7 |`, with `notes`.
- Right: no row for it, since `notes` doesn't list the key, or else a mark on `minor`, as for
  `| C | A minor | G7 |`.
- Got: the row `A  A  A C# E`. The same happens for `Key: C | C | A minor | G7 |`.

**13. A section's name in square brackets is transposed, if they hold other brackets or a bar.**

- Input: `[A [solos]]\n| F7 |\n[B]\n| C7 | D.S. to A`, with `chart --to Bb`.
- Right: `[A [solos]]`. README.md says that nothing in square brackets is transposed (rule 10).
- Got: `[B [solos]]`, so the part has two sections B, and a jump to an A that isn't there.
- Likewise, `[A | x2]` gives `[B | x2]`.

**14. A sign before a 7 in brackets is guessed at.**

- Input: `| C(+7) | C(-7) |`, with `chart`.
- Right: `<?>`, as for `Cm+7`, since the sign could belong to the chord or to the number (rule 6).
  `C+7` is `C7#5` and `C(+)` is `Caug`, while `C-7` and `C(m7)` are `Cm7`.
- Got: `| Cmaj7 | C7 |`.

**15. The name Dom is read as a diminished chord.**

- Input: `Solo: Dom`, with `chart --to Bb`.
- Right: `Dom` as it was, with a mark or without (rules 6 and 7). No style writes a chord as `om`.
- Got: `Solo: Edim`. With no options it's `Solo: Ddim`.

**16. Lining up a column can split the bar line `[|`.**

- Input: `| F7 [| C |\n| Bm7 | C |`, with `chart --to Bb`.
- Right: `| G7  [| D |` above `| C#m7 | D |`, since bar lines are kept as they are (rule 7).
- Got: `| G7 [ | D |`.

### Known gaps that could hurt, for the owner to decide

README.md or NOTES.md allows each of these. I saw each one, with exit code 0 and no warning.

- **Prose after `key:` can become the tune's key.** `Low key: A slow dirge\nKey: Bb\n| Bb | F7 |` with
  `--key F` comes out in G-flat. The trumpet gets `The key: Edim not rush` for `The key: Do not rush`.
- **More headings name no key, so `--key` starts from a later one.** With `--key F`,
  `Keys: Bb, Eb\n| Bb |\nKey: Eb\n| Eb |` starts in C. So does `Key:` with `Bb` on the next line.
  `[Key: F]` and `Key: [F]` are passed over too, and the trumpet gets `Key: [F]` above chords in G.
- **A form with repeat signs, or on the line below its label, is taken as chords.** The trumpet gets
  `Form: |: B C# :| Coda` for `Form: |: A B :| Coda`, and `Form:\nB B C# B` for `Form:\nA A B A`.
- **In a set list, one tune's key respells the next.** With `--respell`,
  `Key: E\n| E |\nTitle: Two  Key: Ab\n| Ab | Db | Eb7 |` ends in `| G# | C# | D#7 |`.
- **A hyphen is taken as a flat.** `Cm-9` is `Cm(b9)` and `Cmin-6` is `Cm(b6)`, though `Cm-7` is `Cm7`
  and `Cmaj-9` is marked. `C6-9`, which may mean `C6/9`, is `C6b9`.
- **A count of beats is taken as a tone.** The trumpet gets `| G7(add2) C7(add2) |` for
  `| F7(2) Bb7(2) |`.
- **A row of bars that starts with `#` is a comment,** so `#1 | F7 | Bb7 |` stays in the old key.
- **A key's signature stays as written.** The trumpet gets `Key: C (2 flats)` for `Key: Bb (2 flats)`.
