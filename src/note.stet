// Spelled notes, in which F# and Gb are different.
//
// Notes and intervals are both counted in perfect fifths, so that moving a note by an interval is
// an addition that keeps its spelling exact: … Bb F C G D A E B F# C# …

// `step` counts letters above C, `semitones` counts piano keys, and `fifths` counts fifths.
pub table Letter | symbol: Str | step: Int | semitones: Int | fifths: Int {
  f              | "F"         | 3         | 5              | -1
  c              | "C"         | 0         | 0              | 0
  g              | "G"         | 4         | 7              | 1
  d              | "D"         | 1         | 2              | 2
  a              | "A"         | 5         | 9              | 3
  e              | "E"         | 2         | 4              | 4
  b              | "B"         | 6         | 11             | 5
}

// Seven fifths up is the same letter with one more sharp.
const fifths_per_sharp = 7

// Twelve fifths up is the same piano key under another name.
pub const fifths_per_circle = 12

pub data Note { fifths: Int }

// Flats are negative sharps.
pub fn Note.new(letter: Letter, sharps: Int) -> Note {
  claim result.letter() == letter and result.sharps() == sharps

  Note { fifths: letter.fifths + fifths_per_sharp * sharps }
}

pub fn Note.letter(self) -> Letter {
  Letter.all[(@fifths - Letter.f.fifths).floor_mod(fifths_per_sharp)]
}

pub fn Note.sharps(self) -> Int { (@fifths - Letter.f.fifths).floor_div(fifths_per_sharp) }

pub fn Note.moved(self, fifths: Int) -> Note { Note { fifths: @fifths + fifths } }

// Whether `high` is this many letters and this many piano keys above `low`, in some octave. It goes
// by what a player sees, and not by fifths, so that claims can check the arithmetic against it.
pub spec fn is_above(high: Note, low: Note, steps: Int, semitones: Int) -> Bool {
  (low.letter().step + steps).floor_mod(7) == high.letter().step
    and (piano_key(low) + semitones).floor_mod(12) == piano_key(high)
}

pub spec fn piano_key(note: Note) -> Int { (note.letter().semitones + note.sharps()).floor_mod(12) }

pub proof fn a_fifth_is_seven_keys(note: Note) {
  claim piano_key(note) == (7 * note.fifths).floor_mod(12)
}

pub proof fn a_fifth_is_four_steps(note: Note) {
  claim note.letter().step == (4 * note.fifths).floor_mod(7)
}

pub Note is Shown {
  fn text(self) -> Text { "{@letter().symbol}{accidental(@sharps())}" }
}

pub fn accidental(sharps: Int) -> Text {
  if sharps < 0 { "b".repeat(-sharps) } else { "#".repeat(sharps) }
}

const accidentals: List<(Text, Int)> = [
  ("#", 1),
  ("♯", 1),
  ("x", 2),
  ("𝄪", 2),
  ("b", -1),
  ("♭", -1),
  ("𝄫", -2),
]

pub fn starts_with_accidental(text: Str) -> Bool {
  accidentals.any(((sign, _)) => text.starts_with(sign))
}

// Reads the note name that starts the text, and returns it with the text that follows. A name has
// sharps or flats but never both, so `F#b9` is F# followed by `b9`.
pub fn read_start(text: Str) -> (Note, Str)? {
  letter = try Letter.all.first_where(letter => text.starts_with(letter.symbol))
  var rest = text[letter.symbol.size..], sharps = 0
  while accidentals.first_where(((sign, _)) => rest.starts_with(sign)) is some((sign, change)) {
    if sharps * change < 0 { break }
    sharps += change
    rest = rest[sign.size..]
  }

  (Note(letter, sharps), rest)
}

// Reads a text that is one note name and nothing else.
pub fn parse(text: Str) -> Note? {
  (note, rest) = try read_start(text)
  if rest.is_empty() { note } else { none }
}
