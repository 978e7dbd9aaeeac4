// Decides which words of a line are meant as chords.
//
// Nothing here depends on a chord's root or style, so a rewritten chart is read as its original
// was.
import unicode
import ./brackets
import ./chord_search
import ./cues
import ./jumps
import ./labels
import ./marks
import ./pieces { Piece }
import ./prose
import ./symbol
import ./wording

pub data Line {
  pieces: List<Piece>,  // Each `:word` among them is meant as a chord.
  // A word that could be a chord, on a line that was taken as prose.
  passed_over: Str? = none,
}

pub fn read(text: Str) -> Line {
  claim pieces.joined(result.pieces) == text.bytes

  if labels.is_kept_whole(text) { return Line { pieces: [Piece { kind: :other, text }] } }

  var all = pieces.split(text)
  jumps.classify(edit all)
  if pieces.has_bar(all) {
    // Cues come last, so that the "(minor)" or "(flat)" after a key still has its say.
    var line = judge(all)
    cues.classify(edit line.pieces)
    cues.hold_chords_that_would_make_cues(edit line.pieces)
    return line
  }

  // What stands before a "Key:" is judged as a line by itself.
  var line = Line { pieces: [] }, start = 0
  while start < all.size {
    invariant pieces.joined(line.pieces) == pieces.joined(all[..start])

    var end = start + 1
    while end < all.size and not is_key_with_colon(all, end) { end += 1 }
    if start > 0 { line.mark_concert() }
    stretch = judge(copy all[start..end])
    line.pieces.extend(stretch.pieces)
    line.passed_over = line.passed_over else stretch.passed_over
    start = end
  }

  line
}

// Decides which words of a line, or of a stretch of one, are names, the key, chords or prose.
fn judge(take all: List<Piece>) -> Line {
  claim pieces.joined(result.pieces) == pieces.joined(old all)

  var line = Line { pieces: all }, key_at: Int? = none
  if find_key_heading(line.pieces) is some(last) {
    for edit piece in line.pieces[..last + 1] {
      if piece.kind == :word { piece.kind = :name }
    }

    key_at = line.find_key()
    if pieces.has_bar(line.pieces) { line.restore_suffixes() }
  } else {
    labels.classify(edit line.pieces)
  }

  // The key is transposed whatever follows it, so it has no say in whether the rest is prose.
  start = if key_at is some(at) { at + 1 } else { 0 }
  line.passed_over =
    prose.classify(edit line.pieces, start, word => key_at is not none and changes_key(word))
  if key_at is some(at) { line.find_key_changers(at) }

  line
}

// The last word of the "Key:" or "Key of" that starts the line, if it announces the key.
fn find_key_heading(all: [Piece]) -> Int? {
  at = try all.find_where(piece => not piece.text.is_blank())
  if not wording.is_keyword(all[at].text, "key") { return none }
  if labels.find(all) == at or (is_key_with_colon(all, at) and not pieces.has_bar(all)) {
    return at
  }

  of = try find_next(all, at)
  if wording.is_keyword(all[of].text, "of") and is_before_symbol(all, of) { of } else { none }
}

// Whether "Key:" and then a chord symbol start at this piece.
pub fn is_key_with_colon(all: [Piece], at: Int) -> Bool {
  all[at].kind == :word
    and all.get(at + 1)?.text == ":"
    and wording.is_keyword(all[at].text, "key")
    and is_before_symbol(all, at + 1)
}

fn is_before_symbol(all: [Piece], at: Int) -> Bool {
  find_next(all, at) is some(next) and symbol.parse(marks.remove(all[next].text)) is not none
}

// The key is the first word after its heading, unless a bar line comes first.
fn Line.find_key(edit self) -> Int? {
  claim pieces.joined(@pieces) == pieces.joined(old @pieces)

  for edit piece in @pieces {
    if is_mode(piece.text) { piece.kind = :other }
  }

  at = try @pieces.find_where(piece => piece.kind is :word | :bar)
  if @pieces[at].kind != :word { return none }
  @pieces[at].is_key = true
  @pieces[at].is_called_minor =
    find_next(@pieces, at) is some(next) and says_minor(@pieces[next].text)
  at
}

fn is_mode(word: Str) -> Bool { word.lower_ascii() is "major" | "minor" }

// A key's line may say "minor" anywhere, but the one in "| A (minor) |" is about that chord.
fn Line.restore_suffixes(edit self) {
  claim pieces.joined(@pieces) == pieces.joined(old @pieces)

  for open in 0..@pieces.size {
    close = brackets.find_suffix_end(@pieces, open) else continue
    for edit piece in @pieces[open..close] {
      if is_mode(piece.text) { piece.kind = :word }
    }
  }
}

const minor_words: List<Text> = ["minor", "min", "mi", "m"]

// On a line with bar lines, the m of "Key: B m" gets a mark, and it's still minor on the way back.
fn says_minor(word: Str) -> Bool {
  bare = marks.remove(word).trim_end_chars(wording.full_stops)
  bare != "M" and minor_words.has(bare.lower_ascii())
}

// Finds the words from the key up to any bar line that are marked for changing its meaning. The b
// of "Key: E b" is marked too, unless it's part of some prose.
fn Line.find_key_changers(edit self, key_at: Int) {
  claim pieces.joined(@pieces) == pieces.joined(old @pieces)

  end = @pieces.find_where(piece => piece.kind == :bar) else @pieces.size
  for edit piece in @pieces[key_at..end] {
    bare = marks.remove_all(piece.text)  // A cue would lose them all.
    piece.changes_key = piece.kind == :word and (changes_key(bare) or bare == "b")
  }

  @pieces[key_at].is_changed = @pieces[key_at..end].any(piece => piece.changes_key)
}

// "Key: E flat" and "Key: Bb concert" would be false once transposed, so those words get marked.
const key_changers: List<Text> = ["flat", "sharp", "♭", "#", "♯", "concert"]

fn changes_key(word: Str) -> Bool {
  wording.word_or_any_token(marks.remove(word).lower_ascii(), text => key_changers.has(text))
}

// "Concert key: Bb" would be false once transposed, so its first word gets marked. This is called
// when the pieces reach as far as the "key:".
fn Line.mark_concert(edit self) {
  claim pieces.joined(@pieces) == pieces.joined(old @pieces)

  at = @pieces.find_last_where(piece => not piece.text.is_blank()) else return
  if ends_with_concert(marks.remove(@pieces[at].text)) { @pieces[at].kind = :word }
}

pub fn ends_with_concert(text: Str) -> Bool {
  wording.is_keyword(split_last_word(text).1, "concert")
}

// Splits off the letters that end the text, if any do.
pub fn split_last_word(text: Str) -> (Str, Str) {
  unicode.split_suffix_where(text, c => unicode.is_letter(c))
}

// The piece after this one, past any blanks and opening round brackets.
pub fn find_next(all: [pieces.Piece], at: Int) -> Int? {
  skipped = try all[at + 1..].find_where(piece => piece.text != "(" and not piece.text.is_blank())
  at + 1 + skipped
}
