// Reads headings. A heading is a "Key" that starts a line, or a "Key:" or "Keys:" anywhere.
//
// Some headings announce a key, which is then transposed with the chords, and the first part of
// this file finds it. The rest is for --key, to which every heading counts, so that none is passed
// over.
import unicode
import ./brackets
import ./labels
import ./marks
import ./pieces { KeyWording, Piece }
import ./symbol
import ./wording

// Where the "Key:" or "Key of" that starts these pieces ends, if it announces a key.
pub fn find_announcement_end(all: [Piece]) -> Int? {
  at = try all.find_where(piece => not piece.text.is_blank())
  if not wording.is_keyword(all[at].text, "key") { return none }
  if labels.find(all) == at or (is_key_with_colon(all, at) and not pieces.has_bar(all)) {
    return at + 1
  }

  of = try find_next(all, at)
  if wording.is_keyword(all[of].text, "of") and is_before_symbol(all, of) { of + 1 } else { none }
}

// Whether "Key:" and then a chord symbol start at this piece.
pub fn is_key_with_colon(all: [Piece], at: Int) -> Bool {
  all[at].kind == :word
    and all.get(at + 1)?.text == ":"
    and wording.is_keyword(all[at].text, "key")
    and is_before_symbol(all, at + 1)
}

fn is_before_symbol(all: [Piece], at: Int) -> Bool {
  find_next(all, at) is some(next) and symbol.parse(marks.remove(all[next].text)) is not none
}

// The piece after this one, past any blanks and opening round brackets.
fn find_next(all: [Piece], at: Int) -> Int? {
  skipped = try all[at + 1..].find_where(piece => piece.text != "(" and not piece.text.is_blank())
  at + 1 + skipped
}

// Takes the words before `end` as the announcement, and returns where its key is. That's the next
// word but for "major" and "minor", unless a bar line comes first.
pub fn classify(edit all: List<Piece>, end: Int) -> Int? {
  claim pieces.joined(all) == pieces.joined(old all)

  for edit piece in all[..end] {
    if piece.kind == :word { piece.kind = :kept(:keyword) }
  }

  first = all.find_where(piece => piece.kind == :bar or is_word_but_no_mode(piece))
  key_at = if first is some(at) and all[at].kind == :word { first } else { none }
  if key_at is some(at) {
    is_called_minor = find_next(all, at) is some(next) and says_minor(all[next].text)
    all[at].key = KeyWording { is_called_minor }
  }

  // This comes after the key is known, since brackets that follow a key are no chord's suffix.
  classify_modes(edit all)
  key_at
}

fn is_word_but_no_mode(piece: Piece) -> Bool { piece.kind == :word and not is_mode(piece.text) }

fn is_mode(word: Str) -> Bool {
  word.equals_no_case_ascii("major") or word.equals_no_case_ascii("minor")
}

// A key's line may say "major" or "minor" anywhere, so they're taken as text. But among bar lines,
// the one in "| A (minor) |" is about that chord, and stays a word so that it's marked.
fn classify_modes(edit all: List<Piece>) {
  claim pieces.joined(all) == pieces.joined(old all)

  has_bar = pieces.has_bar(all)
  var suffix_end = 0
  for at in 0..all.size {
    if has_bar and brackets.find_suffix_end(all, at) is some(close) { suffix_end = close }
    if at >= suffix_end and all[at].kind == :word and is_mode(all[at].text) {
      all[at].kind = :other
    }
  }
}

const minor_words: List<Text> = ["minor", "min", "mi", "m"]

// On a line with bar lines, the m of "Key: B m" gets a mark, and it's still minor on the way back.
fn says_minor(word: Str) -> Bool {
  bare = marks.remove(word).trim_end_chars(wording.full_stops)
  bare != "M" and minor_words.has(bare.lower_ascii())
}

const modifiers: List<Text> = ["flat", "sharp", "♭", "#", "♯", "concert"]

// A modifier changes a key's meaning. "Key: E flat" and "Key: Bb concert" would be false once
// transposed, so it's marked, even in prose.
pub fn is_modifier(word: Str) -> Bool {
  wording.word_or_any_token(marks.remove(word).lower_ascii(), text => modifiers.has(text))
}

// Finds the modifiers from the key up to any bar line. The b of "Key: E b" is one too, unless it
// was taken as prose.
pub fn classify_modifiers(edit all: List<Piece>, key_at: Int) {
  claim pieces.joined(all) == pieces.joined(old all)

  end = all.find_where(piece => piece.kind == :bar) else all.size
  for edit piece in all[key_at..end] {
    if piece.kind != :word { continue }
    bare = marks.remove_all(piece.text)  // A cue would lose them all.
    if is_modifier(bare) or bare == "b" { piece.kind = :key_modifier }
  }

  has_modifier = all[key_at..end].any(piece => piece.kind == :key_modifier)
  all[key_at].key = all[key_at].key.map(said => KeyWording { ..said, has_modifier })
}

// "Concert key: Bb" would be false once transposed, so its first word is marked. `before` is the
// stretch that ends at the "key:".
pub fn classify_concert_before_key(edit before: List<Piece>) {
  claim pieces.joined(before) == pieces.joined(old before)

  at = before.find_last_where(piece => not piece.text.is_blank()) else return
  if ends_with_concert(marks.remove(before[at].text)) { before[at].kind = :key_modifier }
}

fn ends_with_concert(text: Str) -> Bool { wording.is_keyword(split_last_word(text).1, "concert") }

// Splits off the letters that end the text, if any do.
fn split_last_word(text: Str) -> (Str, Str) {
  unicode.split_suffix_where(text, c => unicode.is_letter(c))
}

// The rest of this file is for --key.

// Whether the line has a heading, even one that announces no key.
pub fn is_on(text: Str) -> Bool {
  not labels.is_comment(text) and split(marks.remove_all(text)) is not none
}

// The text before and after the first "Key" that starts the line, or "Key:" or "Keys:" anywhere.
fn split(text: Str) -> (Str, Str)? {
  (indent, rest) = unicode.split_prefix_where(text, c => c.is_space())
  (first, after) = unicode.split_prefix_where(rest, c => unicode.is_letter(c))
  if first.equals_no_case_ascii("key") { return (indent, after) }

  for at, byte in text.bytes {
    if byte != ':' { continue }
    (before, word) = split_last_word(text[..at])
    is_compound = before.strip_suffix("-") is some(start) and ends_with_letter(start)  // Low-key:
    if word.lower_ascii() is "key" | "keys" and not is_compound { return (before, text[at..]) }
  }

  none
}

fn ends_with_letter(text: Str) -> Bool { not split_last_word(text).1.is_empty() }

// Whether this key belongs to the line's first heading, and nothing around it could change its
// meaning.
pub fn is_understood(all: [Piece], key_at: Int) -> Bool {
  lead = marks.remove_all(pieces.text_of(all[..key_at]))
  (before, between) = split(lead) else return false
  not could_qualify(before)
    and says_only(between, word => word.equals_no_case_ascii("of"))
    and ends_plainly(all, key_at)
}

// Whether the text ends in a word that may say which key is meant, as in "Original key:". A tab or
// a wider gap sets two fields apart.
fn could_qualify(before: Str) -> Bool {
  (start, gap) = unicode.split_suffix_where(before, c => c.is_space())
  (ends_with_letter(start) and gap.char_count() == 1 and gap != "\t") or ends_with_concert(start)
}

// Whether the words after the key, up to a bar line or a label, say no more than major or minor.
fn ends_plainly(all: [Piece], key_at: Int) -> Bool {
  minor_at = if all[key_at].key?.is_called_minor == true { find_next(all, key_at) } else { none }
  for at in key_at + 1..all.size {
    if all[at].kind == :bar or is_label(all, at) { break }
    if at != minor_at and not says_only(all[at].text, word => is_major(word)) { return false }
  }

  true
}

fn is_major(word: Str) -> Bool { word == "M" or word.lower_ascii() is "major" | "maj" }

// A word that could be the rest of the key is no label, as in "Key: B b: slow and easy".
fn is_label(all: [Piece], at: Int) -> Bool {
  if not labels.has_colon(all, at) { return false }
  (start, _) = unicode.split_prefix_where(all[at].text, c => unicode.is_letter(c) or c.is_digit())
  symbol.parse("C{start}") is none
}

// Whether the text has no sharp or flat, and no letters but those of the words that are allowed.
fn says_only(text: Str, is_allowed: fn(Str) -> Bool) -> Bool {
  not text.chars.any(c => c is '#' | '♯' | '♭' | '𝄪' | '𝄫')
    and wording.tokens_in(text).all(word => is_allowed(word))
}
