# Reviews

## 2027-01-07, of the program at c733170

### What I tried

- About 190 symbols in mixed styles, and about 100 small charts with keys, jumps, cues, prose and
  odd blanks. The bugs below came from these.
- 200,000 random lines, run through twice, and transposed there and back. Only spaces differed.
- 3,024 combinations of old key, new key, horns and respelling, checked against a separate count of
  semitones. Every root and bass had the right pitch, and `notes` agreed with `chart`.
- A 400,000-line chart (2 seconds), lines of 200,000 scraps, a chart joined to itself, a link, an
  empty file, a file cut inside a character, a folder and a full disk. All were handled well.

### Bugs, worst first

Each of these exits with 0 and has no mark. Only the second prints a warning. A `\n` is a line break.

**1. `--key` takes `B b` for B when a few words follow it, and moves the tune to the wrong key.**

- Input: `Key: B b (medium swing)\n| Bb | F7 |`, with `chart --key F`.
- Right: print nothing and exit with 2, as for `Key: B b` alone and for `Key: B flat (medium swing)`.
  The old key is never guessed (rule 14), and NOTES.md gives `Key: E b` as a key that's in doubt.
- Got: `Key: F b (medium swing)\n| Fb | Cb7 |`. The whole tune is a semitone below F.
- Likewise, `Key: E b  Tempo: 120` with `chart --to Bb` gives `Key: F# b  Tempo: 120`.

**2. `--key` passes over a first key that it can't read, and moves the tune from a later one.**

- Input: `Key of Bb.\n| Bb | F7 |\nKey of Eb\n| Eb |`, with `chart --key F`.
- Right: either start in F, with `| F | C7 |`, or refuse with 2, as it does for `Key: Bb.` and
  `Key of E flat`. The old key is the first that the chart names, and is never guessed (rule 14).
- Got: `Key of Bb.\n| C | G7 |\nKey of F\n| F |`, so the tune starts in C. The warning says only that
  "Bb." could be a chord.
- The same happens if the first line is `Key of E-flat` or `Tempo: 120  Key: E-flat`.

**3. `Go to Coda` becomes a diminished chord.**

- Input: `Go to Coda` on a line of its own, with `chart --to Bb`.
- Right: the line as it was, or at least a mark. The rest of a chart stays as written (rule 7), and
  most of these words are no kind of chord. README.md warns only of a *lone* `Go`.
- Got: `Adim to Coda`. With no options it's `Gdim to Coda`, and `notes` gives `Go` a row.
- Likewise, `| F7 | Bb7 | Go to Coda` gives `| G7 | C7 | Adim to Coda`, and `Go to A` gives
  `Adim to B`.

**4. A jump is sent to another section if a word or a cue comes before the section's name.**

- Input: `[A]\n| F7 |\n[B]\n| Bb7 | D.S. to section A`, with `chart --to Bb`.
- Right: `D.S. to section A`, or at least a mark. Section names are the same in every part (rule 10).
- Got: `D.S. to section B`, while `[A]` and `[B]` stay put. The trumpet jumps to a section that's
  there, and isn't the band's.
- Likewise for `D.S. to part B`, `D.S. to the A` and `| F7 | D.S. (no repeat) to A`.

**5. `Concert key: Bb` is transposed, and read as the horn's written key.**

- Input: a trumpet part, `Concert key: Bb\n| C | G7 |`, with `chart --from Bb --key F`.
- Right: either `| F | C7 |`, or refuse with 2, as it does for `Key: Bb (concert)` (rule 14).
- Got: `Concert key: F\n| G | D7 |`, a concert part that's in G.
- Likewise, `Concert key: Bb` with `chart --to Bb` gives `Concert key: C`, which is false.
  `Key: Bb concert` gets a mark for that.

**6. A sharp chord with a count of repeats is read as a triple sharp.**

- Input: `| F#x4 | C#x2 |`, with `chart --to Bb`.
- Right: `| F#x4<?> | C#x2<?> |`, as for `Gx4` and `Bbx4`. Such a symbol could be a repeat, and is
  never guessed at (rule 6).
- Got: `| G###sus4 | D###add2 |`.

**7. A chord that's joined to a word stays in the old key, in square brackets or a label.**

- Input: `[F7-vamp]`, `[Bb7/riff]` or `F7-vamp: | F7 |`, with `chart --to Bb`.
- Right: a mark, as for `[F7 vamp]` and `[Bb-Eb]` (rule 8).
- Got: each name as it was, with no mark.

### Known gaps that could hurt, for the owner to decide

README.md or NOTES.md allows each of these. I saw each one, with exit code 0 and no warning.

- **A chord or a key in a cue stays in the old key.** The trumpet gets `| G7 (or F9) | (1. Gm7 C7) |`
  for `| F7 (or F9) | (1. Gm7 C7) |`, and `(key of Bb)` stays too. These are ordinary ways to write a
  substitute or an ending, so I'd want a warning. It's the first open question in NOTES.md.
- **`notes` leaves out a tone that's written after a space.** `| Cm (maj7) | C7 (b9) |` lists a plain
  `Cm` and `C7`. `C7 (#9)` gets a mark.
- **A key on a title's line isn't a key.** So `--key F` moves
  `Title: Second Line  Key: Bb\n| Bb | F7 |\nKey: Eb\n| Eb |` from Eb, and the tune starts in C. An
  `Original key: C` above `Key: Bb` has the opposite trouble: it's taken as the old key.
- **A section's letter outside the four places is a chord.** For the trumpet, the headings `(A)` and
  `A2` become `(B)` and `Badd2`, and `To B` becomes `To C#`. The labels in `A:|: F7 :|` and
  `(slow) A: | F |` become `B:`, and the second in `A: | F | C7 | B: | Bb | F |` becomes `C#:`.
- **Some minor keys are taken as major.** `--key F` accepts `Key: D harmonic minor` and
  `Key: D, minor`, and gives F minor. With `--to Bb --respell`, `Key: B [minor]` gives
  `Key: Db [minor]`, and the major `Key: F# M` gives `Key: G# M`.
- **`Key: Bb (concert) | Bb |`** gives the trumpet `Key: C (concert) | C |`.
- **Chords over lyrics in spaced brackets stay in the old key,** as in
  `Oh when the [F] saints go [C]`.

One more is marked, and so does no harm: `C7Δ` and `C-7Δ` are called contradictory, though `C7M`,
`C7maj` and `C9Δ` are read with a major 7th.
