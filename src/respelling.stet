// Trades an exact but awkward spelling, such as D#7, for one that's easier to read, such as Eb7.
import ./key { Key }
import ./note { Note, fifths_per_circle, piano_key }
import ./symbol { Symbol }
import ./tone { Tone }

// The plain names run from Gb up to A#. They leave out double accidentals, and Cb, Fb, E# and B#.
const flattest_plain = -6
const sharpest_plain = 10

const minor_triad: List<Tone> = [:root, :minor_third, :fifth]

// A tritone is six fifths up or down, and every other interval has one name that's nearer.
const fifths_per_tritone = 6

// What decides between a black key's two names.
pub type Guide =
  | own_notes    // those of the chord itself
  | minor_chord  // those of a minor chord, as for the B of "Key: B minor"
  | in_key(Key)  // the key that the chord is in, as that's written in the part

// A white key has its natural name, and a black key has just one accidental.
pub spec fn is_plain(name: Note) -> Bool {
  name.sharps().abs() == if piano_key(name) is 1 | 3 | 6 | 8 | 10 { 1 } else { 0 }
}

pub fn respell(chord: Symbol, guide: Guide = :own_notes) -> Symbol {
  claim result.body == chord.body
  claim piano_key(result.root) == piano_key(chord.root) and is_plain(result.root)
  claim (result.bass is none) == (chord.bass is none)
  claim if chord.bass is some(before) and result.bass is some(after) {
    piano_key(after) == piano_key(before) and after.sharps().abs() <= 1
  }

  claim match guide {
    :own_notes => result.root == easiest_root(chord.root, tones_of(chord))
    :minor_chord => result.root == easiest_root(chord.root, minor_triad)
    :in_key(home) =>
      result.root == (root_in(home, chord) else easiest_root(chord.root, tones_of(chord)))
  }

  counted = if guide is :minor_chord { minor_triad } else { tones_of(chord) }
  by_key = if guide is :in_key(home) { root_in(home, chord) } else { none }
  root = by_key else easiest_root(chord.root, counted)
  bass = chord.bass else return Symbol { ..chord, root }
  moved_bass = bass.moved(root.fifths - chord.root.fifths)
  proof note.a_fifth_is_seven_keys(bass)
  proof note.a_fifth_is_seven_keys(moved_bass)
  prove (root.fifths - chord.root.fifths).floor_mod(fifths_per_circle) == 0
  prove piano_key(moved_bass) == piano_key(bass)
  Symbol { ..chord, root, bass: respell_bass(moved_bass, counted.map(tone => tone.above(root))) }
}

// The name that gives these tones fewer accidentals, or the nearer one if it's a tie.
fn easiest_root(written: Note, tones: [Tone]) -> Note {
  (near, far) = plain_names(written)
  if accidentals(tones, far) < accidentals(tones, near) { far } else { near }
}

// The name that a key gives the chord's root. It has no say about a black key a tritone away.
fn root_in(home: Key, chord: Symbol) -> Note? {
  claim if result is some(name) { piano_key(name) == piano_key(chord.root) and is_plain(name) }
  claim if is_plain(home.tonic) { is_named_in(home, chord, result) }

  (near, far) = plain_names(chord.root)
  proof note.a_fifth_is_seven_keys(near)
  proof note.a_fifth_is_seven_keys(home.tonic)
  proof note.a_fifth_is_four_steps(near)
  proof note.a_fifth_is_four_steps(far)
  proof note.a_fifth_is_four_steps(home.tonic)
  if near == far { return near }
  if is_diminished(chord) and not home.has_pitch(near) {
    return if near.fifths > far.fifths { near } else { far }
  }

  [near, far].first_where(name => (name.fifths - home.tonic.fifths).abs() < fifths_per_tritone)
}

// The four rules for a root in a key, by letters and piano keys, and not by fifths.
spec fn is_named_in(home: Key, chord: Symbol, root: Note?) -> Bool {
  semitones = (piano_key(chord.root) - piano_key(home.tonic)).floor_mod(12)
  if piano_key(chord.root) is not 1 | 3 | 6 | 8 | 10 { return root?.sharps() == 0 }
  if chord.body is :playable(stack)
      and stack.tones.has(:minor_third)
      and stack.tones.has(:flat_fifth)
      and not home.has_semitones(semitones) {
    return root?.sharps() == 1
  }

  if semitones == 6 { return root is none }
  steps = match semitones {
    0 => 0
    1 | 2 => 1
    3 | 4 => 2
    5 => 3
    7 => 4
    8 | 9 => 5
    else => 6
  }

  root is some(name) and note.is_above(name, home.tonic, steps, semitones)
}

fn is_diminished(chord: Symbol) -> Bool {
  chord.body is :playable(stack) and stack.has(:minor_third) and stack.has(:flat_fifth)
}

// A black key's two plain names, with the one that's nearer to `written` first. A white key has
// only one, which is given twice.
fn plain_names(written: Note) -> (Note, Note) {
  claim is_same_key(result.0, written) and is_plain(result.0)
  claim is_same_key(result.1, written) and is_plain(result.1)

  flat = Note {
    fifths: (written.fifths - flattest_plain).floor_mod(fifths_per_circle) + flattest_plain,
  }

  sharp = flat.moved(fifths_per_circle)
  if sharp.fifths > sharpest_plain { return (flat, flat) }
  if written.fifths >= sharp.fifths { (sharp, flat) } else { (flat, sharp) }
}

// A bass note that's in the chord has the same name as it does there, as in C#/E#.
fn respell_bass(bass: Note, above: [Note]) -> Note {
  claim is_same_key(result, bass) and result.sharps().abs() <= 1

  above.first_where(other => is_same_key(other, bass) and other.sharps().abs() <= 1)
    else plain_names(bass).0
}

fn is_same_key(one: Note, other: Note) -> Bool {
  claim result == (piano_key(one) == piano_key(other))

  proof note.a_fifth_is_seven_keys(one)
  proof note.a_fifth_is_seven_keys(other)
  one.fifths.floor_mod(fifths_per_circle) == other.fifths.floor_mod(fifths_per_circle)
}

fn accidentals(tones: [Tone], root: Note) -> Int {
  tones.sum(tone => tone.above(root).sharps().abs())
}

// Only the root of a contradictory chord is known.
fn tones_of(chord: Symbol) -> List<Tone> {
  match chord.body {
    :playable(stack) => stack.tones
    :contradictory(_, _) => [:root]
  }
}
