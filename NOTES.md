# Notes

## Open questions about the spec

SPEC.md is a short brief, so these were decided without the band.

- **What does a chart look like?** Plain text, with chords between spaces or bar lines.
- **Which "one style"?** `Cm7` and `Cmaj7` by default, or `C-7` and `CΔ7` on request.
- **What counts as contradictory?** Asking for two versions of one degree, or asking for a degree
  and leaving it out. That includes `C7b5#5` and `Cm7sus4`, which some books do print. Only the b9
  and the #9 may sound together.
- **Is a contradictory symbol transposed?** Its root and bass are, so that no horn is left in the
  wrong key. The rest stays as it was written.

## Rules that must always hold

1. Every note is spelled by its interval from the root: the third of D is F#, never Gb.
2. A horn that plays its part sounds the same chords as the rest of the band.
3. Transposing and then transposing back restores every chord, unless I asked for respelling.
4. Rewriting a chord in another style never changes its notes, and respelling never changes its
   sound.
5. A slash means a bass note only when a note name follows it.
6. A symbol that contradicts itself, or can't be read, is marked and never guessed at.
7. The rest of my chart, such as its bars, repeats and titles, stays as I wrote it.
