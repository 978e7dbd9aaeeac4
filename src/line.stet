// Decides which words of a chart's line are meant as chords.
//
// Nothing here depends on a chord's root or style, so a rewritten chart is read as its original
// was.
import unicode
import ./marks
import ./pieces { Piece }
import ./symbol

pub data Line {
  pieces: List<Piece>,  // Each `:word` among them is meant as a chord.
  // A word that could be a chord, on a line that was taken as prose.
  passed_over: Str? = none,
  key_at: Int? = none,  // the piece that is the Bb of "Key: Bb", which is transposed but not played
}

pub fn read(text: Str) -> Line {
  claim pieces.joined(result.pieces) == text.bytes

  as_text = Line { pieces: [Piece { kind: :other, text }] }
  if is_comment_or_title(text) { return as_text }

  var line = Line { pieces: pieces.split(text) }
  if find_label(line.pieces) is some(at) {
    line.pieces[at].kind = :other
    if line.pieces[at].text.equals_no_case_ascii("key") { line.find_key() }
  }

  words = line.pieces.filter(piece => piece.kind == :word).map(piece => marks.remove(piece.text))
  if line.pieces.any(piece => piece.kind == :bar) or not is_prose(words) { return line }
  Line { ..as_text, passed_over: words.first_where(word => symbol.parse(word) is not none) }
}

// The key is the first word after its label, unless a bar line comes first.
fn Line.find_key(edit self) {
  claim pieces.joined(@pieces) == pieces.joined(old @pieces)

  for edit piece in @pieces {
    if piece.text.lower_ascii() is "major" | "minor" { piece.kind = :other }
  }

  at = @pieces.find_where(piece => piece.kind != :other) else return
  if @pieces[at].kind == :word { @key_at = at }
}

fn is_comment_or_title(text: Str) -> Bool {
  trimmed = unicode.trim(text)
  trimmed.starts_with("#") or trimmed.lower_ascii().starts_with("title:")
}

// A label is a line's first word, if a colon follows it, as in "Intro: C7".
fn find_label(all: [Piece]) -> Int? {
  at = try all.find_where(piece => not piece.text.is_blank())
  has_colon = all.get(at + 1)?.text == ":" and (all.get(at + 2)?.text.is_blank() else true)
  if all[at].kind == :word and has_colon { at } else { none }
}

type Likeness = chord | either | english

// Prose may hold a few words such as "A", "Am" and "Go", but nothing that could only be a chord.
fn is_prose(words: [Str]) -> Bool {
  kinds = words.map(word => likeness(word))
  not kinds.has(:chord)
    and kinds.count(kind => kind == :english) > kinds.count(kind => kind == :either)
}

fn likeness(word: Str) -> Likeness {
  if symbol.parse(word) is some(chord) {
    is_triad = chord.body is :playable(stack) and stack.tones.size == 3 and chord.bass is none
    return if is_triad { :either } else { :chord }
  }

  // These are probably mistyped chords, such as H7 or em, which should be marked.
  first = word.first_chars(1)
  if first.bytes.any(byte => byte.is_letter()) and word.bytes.any(byte => byte.is_digit()) {
    return :chord
  }

  capitalized = first.upper_ascii() + word[first.size..]
  if symbol.parse(capitalized) is none { :english } else { :either }
}
