// A whole chord symbol: a root, what's stacked above it, and perhaps a separate bass note.
import ./counts
import ./meaning
import ./naming { Style }
import ./note { Note }
import ./stack { Contradiction, Stack }
import ./suffix
import ./tone { Tone }
import ./words { Word }

pub data Symbol { root: Note, body: Body, bass: Note? }

// A contradictory suffix has no name in any style, so it's kept as it was written.
pub type Body = playable(Stack) | contradictory(written: Text, Contradiction)

// Returns none if the text isn't a chord symbol.
pub fn parse(text: Str) -> Symbol? {
  claim if result is some(chord) { chord.bass == note_after_last_slash(text) }

  // The root starts the text, and all the rest up to the bass is read for what it means.
  claim if result is some(chord) {
    note.read_start(if chord.bass is none { text } else { text.cut_last('/').0 })
        is some((root, rest))
      and chord.root == root
      and suffix.parse(rest) is some(found)
      and chord.body.means(found)
  }

  if could_be_repeat(text) { return none }
  (upper, bass) = split_bass(text)
  (root, written) = try note.read_start(upper)
  if written.starts_with("♮") { return none }  // In B♮7, it could belong to the B or to the 7.
  found = try suffix.parse(written)
  body = Body.playable(words.chord(found)) catch contradiction {
    Body.contradictory(set_apart(written), contradiction)
  }

  Symbol { root, body, bass }
}

spec fn note_after_last_slash(text: Str) -> Note? { note.parse(try text.cut_last('/').1) }

spec fn Body.means(self, found: [Word]) -> Bool {
  match self {
    :playable(chord) => not meaning.is_contradictory(found)
      and every tone: Tone { chord.has(tone) == meaning.plays(found, tone) }
    :contradictory(_, _) => meaning.is_contradictory(found)
  }
}

// Gx4 and F#x4 may be G and F# four times, and not chords on a double or triple sharp.
fn could_be_repeat(text: Str) -> Bool {
  counts.strip_last_count(text, "x") is some(name) and note.parse(name) is not none
}

// Any other slash, as in C6/9, is part of the suffix.
fn split_bass(text: Str) -> (Str, Note?) {
  if text.cut_last('/') is (upper, some(after)) and note.parse(after) is some(bass) {
    return (upper, bass)
  }

  (text, none)
}

// The b5 of F#b5#5 needs brackets, or it would become part of the root when that changes to G.
fn set_apart(written: Str) -> Text {
  if note.starts_with_accidental(written) { "({written})" } else { written }
}

// Only the root and the bass move, since every other note is spelled from the root.
pub fn Symbol.moved(self, fifths: Int) -> Symbol {
  Symbol { ..self, root: @root.moved(fifths), bass: @bass.map(bass => bass.moved(fifths)) }
}

pub fn Symbol.name(self, style: Style) -> Text {
  middle: Text = match @body {
    :playable(chord) => naming.suffix(chord, style)
    :contradictory(written, _) => written
  }

  if @bass is some(bass) { "{@root}{middle}/{bass}" } else { "{@root}{middle}" }
}

// The notes of a chord, from its root up.
pub fn notes(root: Note, chord: Stack) -> List<Note> {
  claim result.size == chord.tones.size
  claim every at, tone in chord.tones { tone.is_spelled(root, result[at]) }

  chord.tones.map(tone => tone.above(root))
}
