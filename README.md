# Brass Band Chord Symbols

`chords` spells out chord symbols written in mixed styles, and rewrites a chart in one style for
instruments pitched in C, B-flat or E-flat.

Build it with `stet release -o out/chords`, and put `out` on your PATH.

    $ chords spell 'Bb7#9' F-7 C6/9 'D/F#' 'C9b9'
    Bb7#9  Bb7#9    Bb D F Ab C#
    F-7    Fm7      F Ab C Eb
    C6/9   C6/9     C E G A D
    D/F#   D/F#     D F# A over F#
    C9b9   C9b9<!>  contradictory: it asks for both the flat 9th and the natural 9th

    $ chords chart examples/parade.txt --to Bb
    Title: A Walk Down Rampart
    Key: C

    [A]
    |: C7#9   | F9 F#dim7 | C6/9/G      | Gm7 C7#5     |
    |  Fmaj7  | Fm(maj7)  | Em7b5 A7b9  | Dm9 G7sus4  :|

    [Tag]
    |  G#7alt | N.C.      | Cadd9       | %            |

    $ echo '| Bb7 Eo7 | F#7 | Bb7 |' | chords notes --to Eb --style jazz --respell
    Bb7  G7    G B D F
    Eo7  C#°7  C# E G Bb
    F#7  Eb7   Eb G Bb Db

`spell` takes symbols. `chart` and `notes` take a chart, from a file or standard input. All three
have these options:

| Option | What it does |
|-|-|
| `--to C`, `Bb` or `Eb` | Writes for that horn: `Bb` for trumpet, clarinet and tenor sax, `Eb` for alto and baritone sax. The default is `C`, concert pitch. |
| `--from C`, `Bb` or `Eb` | Says which horn the input was written for. The default is `C`. |
| `--style standard` or `jazz` | Writes `Cm7 Cmaj7 Cm7b5 Cdim7 Caug`, the default, or `C-7 CΔ7 Cø7 C°7 C+`. |
| `--respell` | Uses easier names, such as `Eb7` for `D#7`. These may not transpose back exactly. |

A contradictory symbol is transposed and marked `<!>`. One that can't be read is marked `<?>` and is
**not transposed**. `chart` gives the line and the reason on standard error.

The exit code is 0 if all is well, 1 if anything was marked, 2 for a wrong command line or a chart
that can't be read as UTF-8, and 3 if the output couldn't be written.

## Symbols

| Part | Ways to write it |
|-|-|
| Root and bass | `A` to `G`, then `#` `♯` `x` or `b` `♭`, as in `Bb7/D` |
| Quality | `m` `mi` `min` `-`, `maj` `ma` `M` `Δ` `^`, `dim` `o` `°`, `ø`, `aug` `+`, `alt` |
| Number | `5` `6` `6/9` `69` `7` `9` `11` `13` |
| Suspended | `sus` `sus2` `sus4` |
| Added | `add9` `add2` `(9)` `(13)` |
| Altered | `b5` `#9` `-9` `+11` `(b9, #11)` |
| Omitted | `no3` `omit5` `(no root)` |

## Charts

A chart is plain text, with chords between spaces or bar lines. These are kept as they are:

- bar lines, repeats and signs such as `%`, `/`, `N.C.`, `4/4`, `1.`, `x2` and `D.S. al Coda`
- anything in `[square brackets]`, and a one-word label that starts a line, such as `Intro:`
- a line that starts with `#` or `Title:`, and a line of prose with no bar line

Every other word is taken as a chord. NOTES.md has the finer points.

## What's proved, and what's tested

Proved, for a symbol that has already been read:

- Each note has the letter and the pitch that its interval from the root calls for.
- After transposing, every note and the bass sound the same at concert pitch as they did before.
- Transposing and then transposing back gives the same chord, with the same spelling.
- Respelling keeps the pitch of the root and the bass and what's stacked on the root, and leaves
  neither the root nor the bass with a double accidental.
- Given the tones that a symbol names, implies and omits, the chord has every named tone, no omitted
  one and nothing else that wasn't implied. It's contradictory just when it would have two versions
  of a degree, other than b9 with #9, or names a tone that it omits.

Reading and writing text is only tested. That covers what each spelling means, the slash rule, the
marks, which name respelling picks, and a chart's layout. All 77,760 possible stacks of tones are
written in both styles and read back, and generated charts are transposed there and back.
