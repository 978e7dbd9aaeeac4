// Splits a line of a chart into bar lines, words that should be chords, and everything else.
import scan { Scanner }
import unicode
import ./counts

// What a piece is taken as, which decides how it's written. Most words start as a `:word`, until a
// pass finds that they're something else.
pub type Kind =
  | bar
  | word          // meant as a chord symbol, so it's rewritten, or marked if it can't be read
  | key_modifier  // the flat of "Key: E flat" or the Concert of "Concert key:", which is marked
  | kept(Reason)  // never transposed, but marked if it may be meant as a chord
  | other         // a blank, a bracket, a sign or prose, which is copied

// Why a word is kept.
pub type Reason =
  | name(Doubts)     // it's in square brackets, a label or a "Form:" line
  | in_jump(Doubts)  // it follows a jump's "to", and isn't in square brackets
  | in_cue(Doubts)   // it's in a cue, such as "(2nd time only)"
  | keyword          // it starts a jump or announces a key, as in "Go to" and "Key of"
  | held_chord       // it's the C7(b9) of "(or C7(b9))", which would make a cue if rewritten

// What suggests that a section's letter is meant as a chord.
pub data Doubts {
  is_before_letter: Bool = false,  // its brackets run into a word, as in [F]saints
  is_after_target: Bool = false,   // its jump already has a section, as in "D.S. to A F"
}

// What the words after a key say of it.
pub data KeyWording {
  is_called_minor: Bool,       // as in "Key: B minor" and "Key: B (minor)"
  has_modifier: Bool = false,  // as in "Key: E flat"
}

pub data Piece {
  kind: Kind,
  text: Str,
  key: KeyWording? = none,  // for the word that a heading announces, such as the Bb of "Key: Bb"
} where key is none or kind is :word | :key_modifier | :kept(:in_cue(_) | :held_chord)

pub fn Piece.is_key(self) -> Bool { @key is not none }

pub fn Kind.doubts(self) -> Doubts {
  match self {
    :kept(:name(doubts) | :in_jump(doubts) | :in_cue(doubts)) => doubts
    :kept(:keyword | :held_chord) | :bar | :word | :key_modifier | :other => Doubts {}
  }
}

const bar_signs = ascii_set("|:")
const punctuation = ascii_set("()[],")
const group_enders = ascii_set("()[]|:")
const after_word = ascii_set("/,")  // C7/// has three beat marks, and isn't a slash chord.
const beat_marks = "%/.-_=*~𝄎𝄋𝄌𝄐"

const directions: List<Text> = [
  "n.c.", "n.c", "nc", "d.c.", "d.s.", "al", "to", "coda", "fine", "tacet",
]

pub spec fn joined(all: [Piece]) -> [u8] { all.flat_map(piece => piece.text.bytes) }

pub fn text_of(all: [Piece]) -> Text { all.map(piece => piece.text).join("") }

pub fn split(line: Str) -> List<Piece> {
  claim joined(result) == line.bytes

  var pieces = List<Piece>(), rest = line
  while not rest.is_empty() {
    piece = first_piece(rest)
    pieces.push(piece)
    rest = rest[piece.text.size..]
  }

  find_bracketed(edit pieces)
  pieces
}

// The words in square brackets are names. Those of "[| C |]" belong to its bar lines.
fn find_bracketed(edit all: List<Piece>) {
  claim joined(all) == joined(old all)

  for end in 0..all.size {
    if all[end].text != "]" { continue }
    start = all[..end].find_last_where(piece => piece.kind == :bar or piece.text is "[" | "]")
      else continue

    if all[start].text != "[" { continue }
    is_before_letter = runs_into_word(all, end)
    for edit piece in all[start..end] {
      if piece.kind == :word { piece.kind = :kept(:name(Doubts { is_before_letter })) }
    }
  }
}

// Whether a letter comes straight after this piece.
pub fn runs_into_word(all: [Piece], at: Int) -> Bool {
  all.get(at + 1) is some(next) and next.text.first_chars(1).chars.any(c => unicode.is_letter(c))
}

fn first_piece(text: Str) -> Piece {
  claim text.starts_with(result.text)

  var scanner = scan.new(text)
  blanks = scanner.eat_chars_while(c => c.is_space())
  if not blanks.is_empty() { return Piece { kind: :other, text: blanks } }

  bar = scanner.eat_while(bar_signs)
  if not bar.is_empty() {
    return Piece { kind: if bar.has('|') { :bar } else { :other }, text: bar }
  }

  if punctuation.has(text[0]) { return Piece { kind: :other, text: text[..1] } }

  whole = first_word(text)
  word = whole.trim_end_chars(after_word)
  if word.is_empty() { return Piece { kind: :other, text: whole } }
  Piece { kind: if is_sign(word) { :other } else { :word }, text: word }
}

// A word runs to the next blank, unless that's inside its own brackets, as in C7(b9, #11).
fn first_word(text: Str) -> Str {
  claim text.starts_with(result)

  var scanner = scan.new(text), depth = 0, has_mark = false
  while scanner.peek() is some(c) {
    invariant scanner.text == text

    if c.is_space() {
      // A word that was marked for an unclosed bracket mustn't swallow its neighbors next time.
      if depth == 0 or has_mark or not eat_through_bracket(edit scanner) { break }
      depth -= 1
      continue
    }

    match c {
      '|' | ':' | '[' | ']' => break
      ')' if depth == 0 => break
      ')' => depth -= 1
      '(' => depth += 1
      '<' => has_mark = true
      else => {}
    }

    _ = scanner.next()
  }

  scanner.text_since(0)
}

// Moves past the next of the `group_enders` if it's a ), and otherwise stays where it is.
fn eat_through_bracket(edit scanner: Scanner) -> Bool {
  var ahead = copy scanner
  _ = ahead.eat_until_one_of(group_enders)
  if not ahead.eat(")") { return false }
  scanner = ahead
  true
}

// Whether a word is one of the usual signs that stand among chords, such as %, N.C., 4/4, 1. or x2.
pub fn is_sign(word: Str) -> Bool {
  word.chars.all(c => beat_marks.contains("{c}"))
    or directions.any(direction => word.equals_no_case_ascii(direction))
    or (word.cut('/') is (beats, some("2" | "4" | "8" | "16")) and is_number(beats))
    or (word.strip_suffix(".") is some(ending) and is_number(ending))
    or counts.is_count(word)
}

fn is_number(text: Str) -> Bool {
  not text.is_empty() and text.bytes.all(byte => byte.is_digit())
}

pub fn has_bar(all: [Piece]) -> Bool { all.any(piece => piece.kind == :bar) }
