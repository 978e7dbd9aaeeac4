// Writes the one suffix that a style has for a stack of tones, however the chord was first written.
import ./note
import ./stack { Stack }
import ./tone { Degree, Tone }
import ./words { Height, Word }

pub table Style | minor: Str | major: Str | diminished: Str | augmented: Str {
  standard      | "m"        | "maj"      | "dim"           | "aug"
  jazz          | "-"        | "Δ"        | "°"             | "+"
}

const altered_dominant: List<Tone> = [
  :root,
  :major_third,
  :minor_seventh,
  :flat_ninth,
  :sharp_ninth,
  :sharp_eleventh,
  :flat_thirteenth,
]

// The main part of a suffix, such as `m7`, with the words that a reader would find in it.
type Head {
  text: Text = "",
  words: List<Word> = [],
  bracketed: List<Text> = [],  // the maj7 of m(maj7), which shares its brackets with what follows
}

pub fn suffix(chord: Stack, style: Style) -> Text {
  if chord.tones == altered_dominant { return "7alt" }

  var head = Head {}
  head.add_quality(chord, style)
  head.add_number(chord, style)
  head.add_missing_third(chord)

  changes = head.bracketed + head.changes_to_reach(chord)
  if changes.is_empty() { return head.text }
  if changes is [only] and can_follow(head.text, only) { return "{head.text}{only}" }
  "{head.text}({changes.join(",")})"
}

// Whether a lone change reads well without brackets, as in C7b9 and Cadd9. An accidental straight
// after the root would be taken for part of it, so C(b5) always needs them.
fn can_follow(head: Str, change: Str) -> Bool {
  last = head.bytes.last() else return change.starts_with("add")
  last.is_digit() and (change.starts_with("b") or change.starts_with("#"))
}

fn Head.add(edit self, text: Str, meaning: [Word]) {
  @text.add(text)
  @words.extend(meaning)
}

fn Head.add_quality(edit self, chord: Stack, style: Style) {
  if chord.has(:minor_third) {
    if chord.has(:flat_fifth) and not chord.has(:minor_seventh) {
      @add(style.diminished, [:diminished])
    } else if chord.has(:flat_fifth) and style == :jazz {
      @add("ø", [:half_diminished])
    } else {
      @add(style.minor, [:minor])
    }
  } else if chord.has(:major_third) and chord.has(:sharp_fifth) {
    if not chord.has(:sixth) and not chord.has_degree(:seventh) {
      @add(style.augmented, [:augmented])
    }
  }
}

fn Head.add_number(edit self, chord: Stack, style: Style) {
  (top, number) = height(chord)
  if chord.has(:major_seventh) {
    name = "{style.major}{number}"
    if style == :standard and not @text.is_empty() {
      @bracketed.push(name)
    } else {
      @text.add(name)
    }

    @words.push(:stacked_major(top))
  } else if chord.has(if @words.has(:diminished) { :diminished_seventh } else { :minor_seventh }) {
    @add("{number}", [:stacked(top)])
  } else if chord.has(:sixth) {
    @add("6", [:add(:sixth)])
    if chord.has(:ninth) { @add("/9", [:add(:ninth)]) }
  }
}

// The highest natural tone that has all of its implied degrees below it.
fn height(chord: Stack) -> (Height, Int) {
  if not chord.has_degree(:ninth) { return (:seventh, 7) }
  is_filled = chord.has_degree(:eleventh) or not chord.has(:minor_third)
  if chord.has(:thirteenth) and is_filled { return (:thirteenth, 13) }
  if chord.has(:eleventh) { return (:eleventh, 11) }
  if chord.has(:ninth) { (:ninth, 9) } else { (:seventh, 7) }
}

// A chord with no 3rd is suspended, or else a bare 5th, if its other tones allow that.
fn Head.add_missing_third(edit self, chord: Stack) {
  if chord.has_degree(:third) { return }
  if chord.has(:second) { @add("sus2", [:add(:second), :omit(:third)]) }
  if chord.has(:fourth) { @add("sus4", [:add(:fourth), :omit(:third)]) }
  if @text.is_empty() and chord.has(:fifth) { @add("5", [:add(:fifth), :omit(:third)]) }
}

// The added, altered and omitted tones that make the difference between the head and the chord.
fn Head.changes_to_reach(self, chord: Stack) -> List<Text> {
  plain = words.chord(@words) catch _ {
    panic("a head names only tones of its chord, which don't clash")
  }

  added = chord.tones.filter(tone => not plain.has(tone))
  omitted = Degree.all.filter(degree => plain.has_degree(degree) and not chord.has_degree(degree))
  added.map(tone => addition(tone)) + omitted.map(degree => "no{degree.number}")
}

fn addition(tone: Tone) -> Text {
  sign = if tone.sharps == 0 { "add" } else { note.accidental(tone.sharps) }
  "{sign}{tone.degree.number}"
}
