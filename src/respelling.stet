// Trades an exact but awkward spelling, such as D#7, for one that's easier to read, such as Eb7.
import ./note { Note, piano_key }
import ./symbol { Symbol }
import ./tone { Tone }

// Twelve fifths up is the same piano key under another name.
const fifths_per_circle = 12

// The plain names run from Gb up to A#. They leave out double accidentals, and Cb, Fb, E# and B#.
const flattest_plain = -6
const sharpest_plain = 10

const minor_triad: List<Tone> = [:root, :minor_third, :fifth]

// A white key has its natural name, and a black key has just one accidental.
pub spec fn is_plain(name: Note) -> Bool {
  name.sharps().abs() == if piano_key(name) is 1 | 3 | 6 | 8 | 10 { 1 } else { 0 }
}

// The note that names a minor key is respelled as the root of a minor chord would be.
pub fn respell(chord: Symbol, is_minor_key: Bool = false) -> Symbol {
  claim result.body == chord.body
  claim piano_key(result.root) == piano_key(chord.root) and is_plain(result.root)
  claim (result.bass is none) == (chord.bass is none)
  claim if chord.bass is some(before) and result.bass is some(after) {
    piano_key(after) == piano_key(before) and after.sharps().abs() <= 1
  }

  (near, far) = plain_names(chord.root)
  counted = if is_minor_key { minor_triad } else { tones_of(chord) }
  root = if accidentals(counted, far) < accidentals(counted, near) { far } else { near }
  bass = chord.bass else return Symbol { ..chord, root }
  moved_bass = bass.moved(root.fifths - chord.root.fifths)
  proof note.a_fifth_is_seven_keys(bass)
  proof note.a_fifth_is_seven_keys(moved_bass)
  prove (root.fifths - chord.root.fifths).floor_mod(fifths_per_circle) == 0
  prove piano_key(moved_bass) == piano_key(bass)
  Symbol { ..chord, root, bass: respell_bass(moved_bass, counted.map(tone => tone.above(root))) }
}

// A black key's two plain names, with the one that's nearer to `written` first. A white key has
// only one, which is given twice.
fn plain_names(written: Note) -> (Note, Note) {
  claim is_same_key(result.0, written) and is_plain(result.0)
  claim is_same_key(result.1, written) and is_plain(result.1)

  flat = Note {
    fifths: (written.fifths - flattest_plain).floor_mod(fifths_per_circle) + flattest_plain,
  }

  sharp = flat.moved(fifths_per_circle)
  if sharp.fifths > sharpest_plain { return (flat, flat) }
  if written.fifths >= sharp.fifths { (sharp, flat) } else { (flat, sharp) }
}

// A bass note that's in the chord has the same name as it does there, as in C#/E#.
fn respell_bass(bass: Note, above: [Note]) -> Note {
  claim is_same_key(result, bass) and result.sharps().abs() <= 1

  above.first_where(other => is_same_key(other, bass) and other.sharps().abs() <= 1)
    else plain_names(bass).0
}

fn is_same_key(one: Note, other: Note) -> Bool {
  claim result == (piano_key(one) == piano_key(other))

  proof note.a_fifth_is_seven_keys(one)
  proof note.a_fifth_is_seven_keys(other)
  one.fifths.floor_mod(fifths_per_circle) == other.fifths.floor_mod(fifths_per_circle)
}

fn accidentals(tones: [Tone], root: Note) -> Int {
  tones.sum(tone => tone.above(root).sharps().abs())
}

// Only the root of a contradictory chord is known.
fn tones_of(chord: Symbol) -> List<Tone> {
  match chord.body {
    :playable(stack) => stack.tones
    :contradictory(_, _) => [:root]
  }
}
