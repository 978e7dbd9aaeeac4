// Trades an exact but awkward spelling, such as D#7, for one that's easier to read, such as Eb7.
import ./note { Note, piano_key }
import ./symbol { Symbol }

// Twelve fifths up is the same piano key under another name.
const fifths_per_circle = 12

// The plain names run from Gb up to A#. They leave out double accidentals, and Cb, Fb, E# and B#.
const flattest_plain = -6
const sharpest_plain = 10

// A white key has its natural name, and a black key has just one accidental.
pub spec fn is_plain(name: Note) -> Bool {
  name.sharps().abs() == if piano_key(name) is 1 | 3 | 6 | 8 | 10 { 1 } else { 0 }
}

pub fn respell(chord: Symbol) -> Symbol {
  claim result.body == chord.body
  claim piano_key(result.root) == piano_key(chord.root) and is_plain(result.root)
  claim (result.bass is none) == (chord.bass is none)
  claim if chord.bass is some(before) and result.bass is some(after) {
    piano_key(after) == piano_key(before) and after.sharps().abs() <= 1
  }

  (near, far) = plain_names(chord.root)
  root = if accidentals(chord, far) < accidentals(chord, near) { far } else { near }
  bass = chord.bass else return Symbol { ..chord, root }
  moved_bass = bass.moved(root.fifths - chord.root.fifths)
  proof note.a_fifth_is_seven_keys(bass)
  proof note.a_fifth_is_seven_keys(moved_bass)
  prove (root.fifths - chord.root.fifths).floor_mod(fifths_per_circle) == 0
  prove piano_key(moved_bass) == piano_key(bass)
  Symbol { ..chord, root, bass: respell_bass(moved_bass, notes_from(chord, root)) }
}

// A black key's two plain names, with the one that's nearer to `written` first. A white key has
// only one, which is given twice.
fn plain_names(written: Note) -> (Note, Note) {
  claim is_same_key(result.0, written) and is_plain(result.0)
  claim is_same_key(result.1, written) and is_plain(result.1)

  flat = Note {
    fifths: (written.fifths - flattest_plain).floor_mod(fifths_per_circle) + flattest_plain,
  }

  sharp = flat.moved(fifths_per_circle)
  if sharp.fifths > sharpest_plain { return (flat, flat) }
  if written.fifths >= sharp.fifths { (sharp, flat) } else { (flat, sharp) }
}

// A bass note that's in the chord has the same name as it does there, as in C#/E#.
fn respell_bass(bass: Note, above: [Note]) -> Note {
  claim is_same_key(result, bass) and result.sharps().abs() <= 1

  above.first_where(other => is_same_key(other, bass) and other.sharps().abs() <= 1)
    else plain_names(bass).0
}

fn is_same_key(one: Note, other: Note) -> Bool {
  claim result == (piano_key(one) == piano_key(other))

  proof note.a_fifth_is_seven_keys(one)
  proof note.a_fifth_is_seven_keys(other)
  one.fifths.floor_mod(fifths_per_circle) == other.fifths.floor_mod(fifths_per_circle)
}

fn accidentals(chord: Symbol, root: Note) -> Int {
  notes_from(chord, root).sum(each_note => each_note.sharps().abs())
}

// The chord's notes if it had this root. Only the root of a contradictory chord is known.
fn notes_from(chord: Symbol, root: Note) -> List<Note> {
  match chord.body {
    :playable(stack) => symbol.notes(root, stack)
    :contradictory(_, _) => [root]
  }
}
