// Decides whether words with no bar line among them are prose, such as a lyric, or music.
import ./chord_search
import ./marks
import ./pieces { Piece }
import ./symbol
import ./wording

// If the pieces from `start` on are prose, takes their words as text, apart from those that
// `is_spared` accepts. Then returns the first word that could be a chord, to warn of it.
pub fn classify(edit all: List<Piece>, start: Int, is_spared: fn(Str) -> Bool) -> Str? {
  claim pieces.joined(all) == pieces.joined(old all)

  rest = all[start..]
  if pieces.has_bar(rest) { return none }
  words = rest.filter(piece => piece.kind == :word).map(piece => marks.remove(piece.text))
  if not is_prose(words) and not is_prose(words + words_of_jumps(rest)) { return none }

  for edit piece in all[start..] {
    if piece.kind == :word and not is_spared(piece.text) { piece.kind = :other }
  }

  words.first_where(word => chord_search.has_any_symbol(word))
}

// These are no chords, but the "the top" of "D.S. to the top" still counts as prose. The "letter"
// of "D.S. to letter A" doesn't, and nor does a sign, even if an old mark made a word of it.
fn words_of_jumps(all: [Piece]) -> List<Str> {
  in_jumps = all.filter(piece => piece.kind is :kept(:in_jump(_)))
  words = in_jumps.map(piece => marks.remove(piece.text))
  words.filter(word => not wording.is_keyword(word, "letter") and not pieces.is_sign(word))
}

type Likeness =
  | chord
  | either    // A, Am or Go
  | garbled   // only chords and signs, but unreadable, as Bb-Eb and "A." are
  | wordless  // 120 or │
  | english

// Prose may hold a few words such as "A", "Am" and "Go", but nothing that could only be a chord.
// It takes some English to outweigh a possible chord.
fn is_prose(words: [Str]) -> Bool {
  kinds = words.map(word => likeness(word))
  not kinds.has(:chord)
    and 2 * kinds.count(kind => kind == :either) < kinds.size
    and (kinds.has(:english) or kinds.all(kind => kind == :wordless))
}

fn likeness(word: Str) -> Likeness {
  if symbol.parse(word) is some(chord) {
    is_triad = chord.body is :playable(stack) and stack.tones.size == 3 and chord.bass is none
    return if is_triad { :either } else { :chord }
  }

  // These are probably mistyped chords, such as H7 or em, which should be marked.
  if word.get(0) is some(first) and first.is_letter() and word.bytes.any(byte => byte.is_digit()) {
    return :chord
  }

  if chord_search.has_symbol_and_count(word) { return :chord }
  if chord_search.is_symbol_in_any_case(word) { return :either }
  tokens = wording.tokens_in(word)
  if tokens.is_empty() { return :wordless }
  if chord_search.are_symbols_in_any_case(tokens) { :garbled } else { :english }
}
