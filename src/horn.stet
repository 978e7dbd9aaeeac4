// Transposes symbols between instruments pitched in different keys.
import ./note { Note }
import ./symbol { Symbol }
import ./tone { Tone }

// A horn is named for the note that sounds when its player reads a C. So its part is written above
// concert pitch, by this many fifths.
pub table Horn | key: Str | fifths: Int {
  c            | "C"      | 0
  b_flat       | "Bb"     | 2
  e_flat       | "Eb"     | 3
}

pub Horn is Shown {
  fn text(self) -> Text { @key }
}

pub Horn is FromText {
  misfit = "must be C, Bb or Eb"

  fn read(text: Str) -> Horn? {
    key = text.lower_ascii().replace("-flat", "b").replace("♭", "b")
    Horn.all.first_where(horn => horn.key.equals_no_case_ascii(key))
  }
}

// The note that sounds when this horn's player reads `written`.
pub fn Horn.concert_note(self, written: Note) -> Note {
  claim sound_alike(written, self, result, :c)

  written.moved(-@fifths)
}

pub fn transpose(chord: Symbol, from: Horn, to: Horn) -> Symbol {
  claim result.body == chord.body
  claim sound_alike(chord.root, from, result.root, to)
  claim (result.bass is none) == (chord.bass is none)
  claim if chord.bass is some(before) and result.bass is some(after) {
    sound_alike(before, from, after, to)
  }

  chord.moved(to.fifths - from.fifths)
}

// How many letters and semitones below its part a horn sounds: a major 2nd, or a major 6th.
spec fn sounds_lower_by(horn: Horn) -> (Int, Int) {
  match horn {
    :c => (0, 0)
    :b_flat => (1, 2)
    :e_flat => (5, 9)
  }
}

// Whether two players who read these notes play the same concert note, in letter and in pitch.
pub spec fn sound_alike(one: Note, one_horn: Horn, other: Note, other_horn: Horn) -> Bool {
  (one_steps, one_semitones) = sounds_lower_by(one_horn)
  (other_steps, other_semitones) = sounds_lower_by(other_horn)
  note.is_above(other, one, other_steps - one_steps, other_semitones - one_semitones)
}

// The piano key that sounds when this horn's player reads the note.
pub spec fn concert_key(written: Note, horn: Horn) -> Int {
  (note.piano_key(written) - sounds_lower_by(horn).1).floor_mod(12)
}

// How many letters above a concert note it sounds when this horn's player reads `written`.
pub spec fn steps_above(written: Note, horn: Horn, above: Note) -> Int {
  (written.letter().step - sounds_lower_by(horn).0 - above.letter().step).floor_mod(7)
}

// The same, in piano keys.
pub spec fn keys_above(written: Note, horn: Horn, above: Note) -> Int {
  (concert_key(written, horn) - note.piano_key(above)).floor_mod(12)
}

pub proof fn distance_in_fifths(written: Note, horn: Horn, above: Note) {
  spec fifths = written.fifths - horn.fifths - above.fifths
  claim steps_above(written, horn, above) == (4 * fifths).floor_mod(7)
  claim keys_above(written, horn, above) == (7 * fifths).floor_mod(12)

  note.a_fifth_is_four_steps(written)
  note.a_fifth_is_four_steps(above)
  note.a_fifth_is_seven_keys(written)
  note.a_fifth_is_seven_keys(above)
}

pub proof fn transposing_back_restores(chord: Symbol, from: Horn, to: Horn) {
  claim transpose(transpose(chord, from, to), to, from) == chord
}

// No player is out of tune with the band, on any tone of any chord.
pub proof fn every_tone_sounds_alike(chord: Symbol, from: Horn, to: Horn, played: Tone) {
  claim sound_alike(
    played.above(chord.root),
    from,
    played.above(transpose(chord, from, to).root),
    to,
  )
}
