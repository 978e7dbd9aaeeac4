// Major and minor keys, as the command line and a chart name them.
import ./marks
import ./note { Note }
import ./pieces { Piece }
import ./symbol

pub data Key { tonic: Note, is_minor: Bool = false }

pub Key is Shown {
  fn text(self) -> Text {
    if @is_minor { "{@tonic}m" } else { "{@tonic}" }
  }
}

pub Key is FromText {
  misfit = "must be a letter from A to G, at most one # or b, and m if it's minor"

  fn read(text: Str) -> Key? {
    name = text.trim_suffix("m")
    if name.bytes is not [_] | [_, '#' | 'b'] { return none }
    Key { tonic: try note.parse(name), is_minor: text.ends_with("m") }
  }
}

// A scale is seven notes in a row of fifths. C major runs from F to B, and C minor from Ab to D.
pub fn Key.has_pitch(self, sounded: Note) -> Bool {
  claim result == @has_semitones((note.piano_key(sounded) - note.piano_key(@tonic)).floor_mod(12))

  proof note.a_fifth_is_seven_keys(sounded)
  proof note.a_fifth_is_seven_keys(@tonic)
  flattest = @tonic.moved(if @is_minor { -4 } else { -1 })
  (sounded.fifths - flattest.fifths).floor_mod(note.fifths_per_circle) < 7
}

// Whether the scale has the note that's this many piano keys above its first.
pub spec fn Key.has_semitones(self, semitones: Int) -> Bool {
  if @is_minor {
    semitones is 0 | 2 | 3 | 5 | 7 | 8 | 10
  } else {
    semitones is 0 | 2 | 4 | 5 | 7 | 9 | 11
  }
}

// The key that this word of a chart names, as it's written there, or none if it's in doubt.
pub fn named_by(word: Piece) -> Key? {
  said = try word.key
  chord = try symbol.parse(marks.remove(word.text))
  :playable(stack) = chord.body else return none

  // A key that's kept, as one in a cue is, may not be the key of the chords around it.
  if said.has_modifier or word.kind is :kept(_) { return none }
  Key { tonic: chord.root, is_minor: stack.has(:minor_third) or said.is_called_minor }
}
