// Finds the heading that --key takes the old key from, and checks that all of it is understood.
//
// Much more counts as a heading here than names a key in a part, so that none is passed over.
import unicode
import ./labels
import ./line
import ./marks
import ./pieces { Piece }
import ./symbol
import ./wording

pub fn is_on(text: Str) -> Bool {
  not labels.is_comment(text) and split(marks.remove_all(text)) is not none
}

// The text before and after the first "Key" that starts the line, or "Key:" or "Keys:" anywhere.
fn split(text: Str) -> (Str, Str)? {
  (indent, rest) = unicode.split_prefix_where(text, c => c.is_space())
  (first, after) = unicode.split_prefix_where(rest, c => unicode.is_letter(c))
  if first.equals_no_case_ascii("key") { return (indent, after) }

  for at, byte in text.bytes {
    if byte != ':' { continue }
    (before, word) = line.split_last_word(text[..at])
    is_compound = before.strip_suffix("-") is some(start) and ends_with_letter(start)  // Low-key:
    if word.lower_ascii() is "key" | "keys" and not is_compound { return (before, text[at..]) }
  }

  none
}

fn ends_with_letter(text: Str) -> Bool { not line.split_last_word(text).1.is_empty() }

// Whether this key belongs to the line's first heading, and nothing around it could change its
// meaning.
pub fn is_understood(all: [Piece], key_at: Int) -> Bool {
  lead = marks.remove_all(pieces.text_of(all[..key_at]))
  (before, between) = split(lead) else return false
  not could_qualify(before)
    and says_only(between, word => word.equals_no_case_ascii("of"))
    and ends_plainly(all, key_at)
}

// Whether the text ends in a word that may say which key is meant, as in "Original key:". A tab or
// a wider gap sets two fields apart.
fn could_qualify(before: Str) -> Bool {
  (start, gap) = unicode.split_suffix_where(before, c => c.is_space())
  (ends_with_letter(start) and gap.char_count() == 1 and gap != "\t")
    or line.ends_with_concert(start)
}

// Whether the words after the key, up to a bar line or a label, say no more than major or minor.
fn ends_plainly(all: [Piece], key_at: Int) -> Bool {
  minor_at = if all[key_at].is_called_minor { line.find_next(all, key_at) } else { none }
  for at in key_at + 1..all.size {
    if all[at].kind == :bar or is_label(all, at) { break }
    if at != minor_at and not says_only(all[at].text, word => is_major(word)) { return false }
  }

  true
}

fn is_major(word: Str) -> Bool { word == "M" or word.lower_ascii() is "major" | "maj" }

// A word that could be the rest of the key is no label, as in "Key: B b: slow and easy".
fn is_label(all: [Piece], at: Int) -> Bool {
  if not labels.has_colon(all, at) { return false }
  (start, _) = unicode.split_prefix_where(all[at].text, c => unicode.is_letter(c) or c.is_digit())
  symbol.parse("C{start}") is none
}

// Whether the text has no sharp or flat, and no letters but those of the words that are allowed.
fn says_only(text: Str, is_allowed: fn(Str) -> Bool) -> Bool {
  not text.chars.any(c => c is '#' | '♯' | '♭' | '𝄪' | '𝄫')
    and wording.tokens_in(text).all(word => is_allowed(word))
}
