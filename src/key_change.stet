// Moves a tune from the key of its chart's first heading to another.
import ./heading
import ./horn { Horn }
import ./key { Key }
import ./line
import ./line_breaks
import ./marks
import ./note { Note }
import ./symbol { Symbol }

// The old key's note and the new key's, both at concert pitch.
pub data KeyChange { from: Note, to: Note }

pub const no_change = KeyChange { from: Note(:c, 0), to: Note(:c, 0) }

pub fn KeyChange.apply(self, chord: Symbol) -> Symbol { chord.moved(@to.fifths - @from.fifths) }

pub type Refusal =
  | no_key
  | in_doubt(line_number: Int, written: Text)
  | unclear(line_number: Int)
  | other_mode(old_key: Key, new_key: Key)

pub Refusal is Shown {
  fn text(self) -> Text {
    match self {
      :no_key => "the chart names no key, so add a line such as \"Key: Bb\""
      :in_doubt(line_number, written) => "the key \"{written}\" on line {line_number} is in doubt"
      :unclear(line_number) => {
        "the heading on line {line_number} is unclear, so put just the key there, as in \"Key: Bb\""
      }
      :other_mode(old_key, new_key) => {
        "the chart's key, {old_key}, is {mode(old_key)}, but {new_key} is {mode(new_key)}"
      }
    }
  }
}

fn mode(of: Key) -> Str {
  if of.is_minor { "minor" } else { "major" }
}

// The change that takes a chart for the `from` horn to `new_key`. It never guesses the old key.
pub fn find(chart: Str, from: Horn, new_key: Key) -> KeyChange {
  claim succeeds == (first_key(line_breaks.split(chart))?.is_minor == new_key.is_minor)

  // The change starts from the very note that sounds when that horn reads the chart's key.
  claim if succeeds {
    first_key(line_breaks.split(chart)) is some(old_key)
      and horn.sound_alike(old_key.tonic, from, result.from, :c)
      and result.to == new_key.tonic
  }

  for index, text in line_breaks.split(chart) {
    if not heading.is_on(text) { continue }
    all = line.read(text).pieces
    at = all.find_where(piece => piece.is_key()) else fail Refusal.unclear(index + 1)
    old_key =
      key.named_by(all[at]) else fail Refusal.in_doubt(index + 1, marks.remove(all[at].text))
    if not heading.is_understood(all, at) { fail Refusal.unclear(index + 1) }
    if old_key.is_minor != new_key.is_minor { fail Refusal.other_mode(old_key, new_key) }
    return KeyChange { from: from.concert_note(old_key.tonic), to: new_key.tonic }
  }

  fail Refusal.no_key
}

// The key of the first heading, if it's sure. No later line has any say.
spec fn first_key(lines: [Str]) -> Key? {
  all = line.read(try lines.first_where(text => heading.is_on(text))).pieces
  at = try all.find_where(piece => piece.key is not none)
  if heading.is_understood(all, at) { key.named_by(all[at]) } else { none }
}
