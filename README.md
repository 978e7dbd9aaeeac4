# Brass Band Chord Symbols

`chords` is a command for a band that shares chord charts. People write the same chord in different
ways, such as `F-7` and `Fm7`, and a trumpet or a saxophone needs each chord written at a different
pitch from the tuba's. `chords` rewrites a chart in one style for an instrument pitched in C, B-flat or
E-flat. It can also list the notes of each chord, and move a tune to another key.

## Making a horn's part

Build the command, and put it on your PATH:

    stet release -o out/chords
    export PATH="$PWD/out:$PATH"

Start from a chart in plain text, at concert pitch. This one comes with the program:

    $ cat examples/parade.txt
    Title: A Walk Down Rampart
    Key: Bb

    [A]
    |: Bb7#9  | Eb9 Eo7  | Bb6/9/F    | F-7 Bb+7    |
    |  EbM7   | Ebmi(Δ7) | Dø G7(b9)  | C-9 F7sus  :|

    [Tag]
    |  F#7alt | N.C.     | Bbadd9     | %           |

A trumpet is pitched in B-flat, so ask for its part with `--to Bb`:

    $ chords chart examples/parade.txt --to Bb
    Title: A Walk Down Rampart
    Key: C

    [A]
    |: C7#9   | F9 F#dim7 | C6/9/G      | Gm7 C7#5     |
    |  Fmaj7  | Fm(maj7)  | Em7b5 A7b9  | Dm9 G7sus4  :|

    [Tag]
    |  G#7alt | N.C.      | Cadd9       | %            |

The key and every chord have moved up a tone, and the chords are now in one style. The title, the
section names and the repeats are as they were. Use `--to Bb` for a clarinet or a tenor sax too, and
`--to Eb` for an alto or a baritone sax. To save the part, add `> trumpet.txt`.

Look for marks before you hand a part out. A symbol that contradicts itself is transposed and marked
`<!>`. One that can't be read is marked `<?>`, and is **not transposed**. `chart` gives the line and the
reason on standard error. A few mistakes get no mark, and they're listed under [Limits](#limits).

## Commands and options

`chords spell` lists the notes of the symbols that you give it:

    $ chords spell 'Bb7#9' F-7 C6/9 'D/F#' 'C9b9'
    Bb7#9  Bb7#9    Bb D F Ab C#
    F-7    Fm7      F Ab C Eb
    C6/9   C6/9     C E G A D
    D/F#   D/F#     D F# A over F#
    C9b9   C9b9<!>  contradictory: it asks for both the flat 9th and the natural 9th

`chords notes` does the same for each chord in a chart. Like `chart`, it reads standard input if you
name no file:

    $ echo '| Bb7 Eo7 | F#7 | Bb7 |' | chords notes --to Eb --style jazz --respell
    Bb7  G7    G B D F
    Eo7  C#°7  C# E G Bb
    F#7  Eb7   Eb G Bb Db

`--key` moves a tune to another key. This moves one from B-flat to E, and writes the alto's part:

    $ printf 'Key: Bb\n| Bb7 | Eb7 Eo7 | Bb/F G7 |\n' | chords chart --key E --to Eb --respell
    Key: Db
    | Db7 | Gb7 Gdim7 | Db/Ab Bb7 |

All three commands have these options, except that `spell` refuses `--key`:

| Option | What it does |
|-|-|
| `--to C`, `Bb` or `Eb` | Writes for that horn: `Bb` for trumpet, clarinet and tenor sax, `Eb` for alto and baritone sax. The default is `C`, concert pitch. |
| `--from C`, `Bb` or `Eb` | Says which horn the input was written for. The default is `C`. |
| `--key KEY` | Moves the tune to that key, at concert pitch. KEY is a letter from `A` to `G`, at most one `#` or `b`, and `m` if it's minor, as in `Eb` or `F#m`. Anything else is a wrong command line. |
| `--style standard` or `jazz` | Writes `Cm7 Cmaj7 Cm7b5 Cdim7 Caug`, the default, or `C-7 CΔ7 Cø7 C°7 C+`. |
| `--respell` | Uses easier names, such as `Eb7` for `D#7`, chosen to suit the key if the chart names one. These may not transpose back exactly. |

The exit code is 0 if all is well, 1 if anything was marked, 2 for a wrong command line, a chart
that can't be read as UTF-8 or a key that can't be changed, and 3 if the output couldn't be written.

## Symbols

A symbol is a root followed by any of these parts, and a bass note comes last.

| Part | Ways to write it |
|-|-|
| Root and bass | `A` to `G`, then `#` `♯` `x` or `b` `♭`, as in `Bb7/D` |
| Quality | `m` `mi` `min` `-`, `maj` `ma` `M` `Δ` `^`, `dim` `o` `°`, `ø`, `aug` `+`, `alt` |
| Number | `5` `6` `6/9` `69` `7` `9` `11` `13` |
| Suspended | `sus` `sus2` `sus4` |
| Added | `add9` `add2` `(9)` `(13)` |
| Altered | `b5` `#9` `-9` `+11` `(b9, #11)` |
| Omitted | `no3` `omit5` `(no root)` |

A symbol is contradictory if it asks for two versions of one degree, as `C7b5#5` does, or asks for a
degree and leaves it out, as `Cm7sus4` does. Only the b9 and the #9 may sound together.

## Charts

A chart is plain text, with chords between spaces or bar lines. These are kept as they are:

- bar lines, repeats and signs such as `%`, `/`, `N.C.`, `4/4`, `1.`, `x2` and `D.S. al Coda`
- a line that starts with `#`, `Title:`, `Composer:` or `Arranger:`
- a line of prose with no bar line, which gets a warning if a word in it could be a chord
- cues among the bars, such as `(break)`
- jumps, such as `Go to Coda`

Every other word is taken as a chord, unless it stands where a section's name does. A chord with a
count joined on, such as `4xF7` or `F#x4`, is unreadable, and its line is never prose. Write `F7 x4`.
NOTES.md has the finer points.

**Cues.** Write a cue in round brackets, anywhere on a line that has a bar line, as in
`| F7 (break) | Bb7 | (2nd time only)`. All of these have to be so:

- The opening bracket starts the line, or comes straight after a blank or a bar line.
- The first character inside is a small letter from `a` to `z`, or a digit.
- The closing bracket is on the same line, with no other bracket or bar line between the two.
- If the brackets follow a chord, past only blanks, they wouldn't make a symbol with `C` in front. So
  the `(b9)` of `C7 (b9)` is no cue, and is marked. Write `C7(b9)`.

Nothing in a cue is transposed, and `notes` gives it no rows. Its words are judged as those in square
brackets are, so `(or F7<?>)` gets a mark, and `(go to A)` doesn't. A key's `(minor)` is a cue, but a
word that changes the key's meaning, as in `(flat)` or `(concert)`, is marked as unreadable.

Nothing else is a cue. `(F7)` is a chord, and `(Break)`, `F7(break)` and `(hold | it)` are marked. A
line with no bar line has no cues, so `break` is marked if the whole line is `F7 (break)`.

**Keys.** The key is transposed too. A chord symbol is the key if it follows `Key of` at the start of
a line, or `Key:` anywhere on a line with no bar line, as in `Tempo: 120  Key: Bb`. What stands before
`Key:` is judged as a line by itself. Square brackets and lines that are kept whole name no key.
`concert` is marked after a key or just before `key:`, since transposing makes it false.

**A new key.** `--key` moves every chord, bass note and key, wherever it stands, by the interval from
the old key to the new one, in letter and in pitch. The old key comes from the chart's first heading,
and is read for the `--from` horn. A heading is the word `Key` at the start of a line, or `Key:` or
`Keys:` anywhere. Capitals don't matter, and only comments are skipped. `--key` prints no chart, and
names the heading's line, unless all of these are so:

- The heading names a key that isn't in doubt, as `Key: E flat` is, and no word stands between them,
  as one does in `Key: minor A` and `Key: [concert] Bb`.
- It doesn't come straight after a letter and one space, as in `Original key: D`, or after `concert`
  with a gap of any width.
- After the key, up to the line's end, a bar line or a label such as `Tempo:`, there's no letter, sharp
  or flat, apart from `major`, `maj`, `M` or the word that makes it minor. So `Key: Bb blues` is refused.

It also refuses a chart with no heading, and a change in which just one of the two keys is minor. It
always says why.

**Respelling by key.** With `--respell`, chords are named from the last key before them, as it's
written in the part. So E has `G#7`, B-flat has `Gb7`, and C has `C#dim7`. `notes` gives a symbol a
row for each name that it gets. `Key: B minor`, `Key: B (minor)` and `Key: B minor.` are all named as
minor keys, so the trumpet gets `C#` for each.

**Jumps.** `Go to` is a jump, in any capitals. So is `D.S.` or `D.C.`, if `to` follows before any bar
line, as in `D.S. (no repeat) to section A`. A jump runs from its `to` up to a bar line, the line's
end, or the end of brackets that hold it. So put brackets around one that has a chord after it in the
bar, as in `| (D.S. to A) F7 |`.

**Sections.** Four places hold section names: `[square brackets]`, a one-word label that starts a
line, such as `Intro:`, all that follows a jump's `to`, and a line labeled `Form:` that has no bar
line. Nothing in them is transposed or restyled.

- A letter from `A` to `G`, alone or with a digit from 1 to 4, is a section name, and gets no mark.
  It's marked only if a letter comes straight after its closing bracket, as in `[F<?>]saints`, or if
  it isn't the first in its jump, as in `D.S. to A F<?>`.
- Any other chord symbol is left as written and marked, as in `[F7<?>]` and `C7<?>:`. `notes` doesn't
  list it, and only warns.
- So is a chord that's joined to a count, or by a sign to a word, as in `[F7x2<?>]` and `[Bb/riff<?>]`.
  A section name or `Co` isn't, so `[Ax2]`, `[A-section]` and `Co-writer:` get no mark.
- `Do`, `Go` and words that aren't chords get no mark.

## Limits

The text can't always settle what's meant, and some of these are bugs that haven't been mended yet.
Unless it says otherwise, each happens with no mark and no warning, so check a part for them. "The
trumpet" means `chart --to Bb`.

**Symbols**

- An added flat 3rd takes away the major 3rd, so `C7(addb3)` becomes `Cm7` and `Caddb3` becomes `Cm`.
- A sign before a 7 in brackets is guessed at, so `C(+7)` becomes `Cmaj7` and `C(-7)` becomes `C7`.
- A hyphen can be taken as a flat, so `Cm-9` becomes `Cm(b9)`, and `C6-9` becomes `C6b9`.
- A count of beats is taken as a tone, so the trumpet gets `G7(add2)` for `F7(2)`.
- `C7Δ` and `C-7Δ` are marked as contradictory, though `C7M` and `C9Δ` are read with a major 7th.

**Text that's taken as a chord**

- A lone `A` or `Go` on a line is transposed.
- The name Dom is read as a diminished chord, so the trumpet gets `Solo: Edim` for `Solo: Dom`.
- Prose after `key:` can be taken as a key, so the trumpet gets `The key: Edim not rush` for
  `The key: Do not rush`.

**Chords that stay in the old key**

- A chord that could be a section name stays as written wherever a name could stand. That's the `F` of
  `Oh when the [F] saints`, `[F-vamp]`, `Form: F blues`, `D.S. to Coda F` and the cue `(or F)`. For
  the last, write `(or) (F)`, which is transposed.
- A typo such as `Gmim` stays as written if it's alone on its line, or stands where a name could.
- A possible chord in prose, as in `Bb vamp until cue`, stays as written, and only gets a warning.
- A row of bars that starts with `#`, such as `#1 | F7 | Bb7 |`, is a comment.
- Only the chord just before them stops brackets from being a cue, so the `(b9)` of `C7/// (b9)` and
  `(C7) (b9)` is copied as one.

**Section names that are transposed**

- A section's letter anywhere but the four places is a chord. The trumpet gets `To C#` for `To B`, and
  `(B)` and `Badd2` for `(A)` and `A2`.
- That includes a label that doesn't start its line, or that runs into a bar line, such as the `A` of
  `(slow) A: | F |` and `A:|: F7 :|`.
- It also includes a form that has repeat signs, as in `Form: |: A B :|`, or that's on the line below
  its `Form:`.
- On a `Form:` line, the sections after a change of key are taken as chords. The trumpet gets
  `Form: A B (new key: F) B C#` for `Form: A B (new key: Eb) A B`.
- Square brackets that hold other square brackets or a bar line hold no names. The trumpet gets
  `[B [solos]]` for `[A [solos]]`, and `[B | x2]` for `[A | x2]`.

**Keys**

- A key stays as written on a title's line or in square brackets, as in `Title: Two  Key: Ab`,
  `[Key: F]` and `Key: [F]`. So if a set list has that title after a tune in E, `--respell` names its
  chords from E, and `Ab` becomes `G#`.
- Without `--key`, a heading that's only partly understood may get no mark. The trumpet gets
  `Key: C (2 flats)` for `Key: Bb (2 flats)`, and `Key: C [concert]` for `Key: Bb [concert]`.
- `Key: B [minor]`, `Key: B, minor` and `Key: B harmonic minor` are taken as major, so with `--respell`
  the trumpet gets `Db` for each, and not `C#`.
- `notes` lists `A minor` as A major if it's on a key's line, as in `Key: C major / A minor` and
  `Key: C | C | A minor |`.
- `--key` can't tell prose from a key if it meets the three conditions, as `Key: Do` does. It doesn't
  see a heading that's worded another way, such as `In Bb` or `(Key of Bb)`, and starts from a later one.

**Layout**

- Lining up a column can split the bar line `[|`. If `| F7 [| C |` stands above `| Bm7 | C |`, the
  trumpet gets `| G7 [ | D |`.

## What's proved, and what's tested

In short, the music is proved, and the reading is only tested. Once a word has been read as a chord,
it's proved to get the right notes, to sound the same for every horn, to move correctly to a new key,
and to come back as it was unless it's respelled. Reading a symbol's spelling, deciding which words of
a chart are chords, and writing chords out as text are only tested.

A proof covers every input, while a test covers just the ones that it tries. The details follow, and
the numbers in brackets are those of the rules in NOTES.md.

**Reading a chart is only tested.** That means splitting it into lines and words, and deciding which
words are chords, keys, section names or prose. The proofs start from those decisions, so a wrong one
can give a wrong part with no mark, as the [limits](#limits) show. A chord that's taken as text stays
in the old key, and text that's taken as a chord is transposed. The tests generate charts from known
signs, sections, keys, titles, cues, jumps and chords, and compare them with what they should become.

**What a symbol means (5, 6).** Once a symbol has been read as terms such as "minor" and "major 13",
these are proved:

- The chord has just the tones that src/meaning.stet gives those terms.
- It's contradictory just when it would have two versions of a degree, other than b9 with #9, or asks
  for a tone that it omits.
- It has a bass just when a note name follows its last slash.

It's only tested which spellings stand for which terms, what counts as a note name, and what's
unreadable. The tests use a separate chord dictionary, with up to two changes to each chord, in mixed
styles. Unusual ways to write an altered tone have to be read as that tone, or else marked.

**Spelling and transposing (1, 2, 3).** For a symbol that has been read, these are proved:

- Each note has the letter and the pitch that its interval from the root calls for.
- After transposing for a horn, every note and the bass sound the same at concert pitch as before.
- Without respelling, transposing and then transposing back gives the same chord, spelled the same.

Writing notes and symbols as text is only tested, and so is taking a written chart there and back.

**A new key (3, 11, 13).** These are proved:

- For every horn, a chord's root and bass sound as many semitones from the new key as they did from
  the old. Without respelling, they're as many letters from it too.
- Without respelling, moving back gives the same chord, spelled the same.
- The old key is read, for the `--from` horn, from the first line on which a heading was found, and
  never from a later one. The change is refused just when there's no such line, or its key was found to
  be missing, in doubt or only partly understood, or just one of the keys is minor.

Only tests cover finding a heading, the three conditions, which line a refusal names, which note a key
names, whether it's minor or in doubt, and moving a written chart there and back. So it isn't proved
that the old key is never guessed. The tests try some 5,000 headings, each above a later key.

**Styles and respelling (4, 12, 15).** These are proved:

- Respelling never changes how a chord sounds.
- It gives a root on a white key its natural name, and leaves no root or bass with a double
  accidental.
- Given a key, it names the root by the four rules for respelling in NOTES.md.
- `chart` and `notes` find the same key for each chord: the last one before it, unless that's in
  doubt.

These are only tested:

- The key that was found is the one that's given to those four rules.
- A key itself is respelled as its chord is, and round brackets or a full stop on its word for minor
  make no difference.
- A black key gets the right name where no key decides, and so does the bass.
- `notes` shows the names that `chart` writes.
- A style keeps a chord's notes. All 77,760 possible stacks of tones are written in both styles and
  read back.

**Options.** It's proved that, in all three commands, any symbol that's rewritten follows the `--from`,
`--to`, `--key`, `--style` and `--respell` that were read from the command line. It's respelled, or
moved to another key, only on request.

Only tests cover reading the command line, running the right command, and the rows that `spell` and
`notes` print. Each command is run with every combination of horns, style and respelling, and `--key`
with some of them.

**Marks (6).** These are proved:

- A word that's taken as a chord gets `<!>` if it's contradictory, stays as it was with `<?>` if it's
  unreadable, and otherwise gets no mark. This leaves out symbols in prose, and those that are kept as
  written, as in a cue or among section names.
- In `chart`, a word that was found to change a key's meaning stays as it was with `<?>`.
- If the exit code is 0 or 1, all of the output was printed.
- For `chart` and `spell`, it's then 1 just when some word needs a mark.

The exit code of `notes`, dropping the marks of an earlier run, and the reasons and warnings are only
tested.

**Section names (8, 9, 10).** For a word that was found in one of the four places, or in a cue, these
are proved:

- It's written the same for every horn and style, and only its mark can change.
- A section name, such as `A` or `B2`, is marked just when a letter was found straight after its
  closing bracket, or it was found not to be the first in its jump.
- Any other chord symbol is marked, apart from `Do` and `Go`.

It's only tested that other words get no mark, that a chord among signs or with something joined on,
such as `[Bb-Eb]` or `[F7x2]`, gets one, and that marks don't pile up. Finding where a jump starts and
ends is only tested too, so it isn't proved that a jump leads to the same section in every part.

**Cues (8, 14).** It's proved that the search for cues in a line finds just those that meet the
conditions, and changes no word outside them. So it hides no chord before or after a cue. Each word
inside one is then judged as a name, as above, unless it was found to change a key's meaning.

Only tests cover searching just the lines that have a bar line, which characters count as brackets and
bar lines, whether brackets could be the end of the chord before them, finding a key's `(flat)`, and
dropping a cue's old marks.

Keeping and marking the `C7(b9)` of `| (1. C7(b9)) |` is only tested. Those brackets are no cue, but
would become one if the chord were rewritten as `D7b9`, so a later step holds that chord back. The
proof about cues doesn't cover that step.

**The rest of a chart (7).** It's proved that each word that's taken as a chord or a key is replaced by
its rewritten form. Everything else is kept, in order, apart from spaces and the marks described above.
The spaces, and reading the file, are only tested.

The proofs cover runs that don't crash. Arithmetic is checked as the program runs, but overflowing it
would take a note with some 10^18 accidentals. Scripts run very long charts and lines through the
built program.
