// Tests on the text of one word, which several of the passes over a line share.
import unicode
import ./marks

pub const full_stops = ascii_set(".;!?")

// Capitals don't matter, and nor does a mark from an earlier run.
pub fn is_keyword(word: Str, keyword: Str) -> Bool {
  marks.remove(word).equals_no_case_ascii(keyword)
}

pub fn is_section_letter(word: Str) -> Bool { word.bytes is ['A'..='G'] | ['A'..='G', '1'..='4'] }

// A token is a run of letters, digits, sharps and flats that has a letter in it. Those of
// "*Bb7-F#m*" are Bb7 and F#m.
pub fn tokens_in(word: Str) -> List<Str> {
  unicode
    .split_where(word, c => not is_in_token(c))
    .filter(token => token.chars.any(c => unicode.is_letter(c)))
}

pub fn is_in_token(c: Char) -> Bool { unicode.is_letter(c) or c.is_digit() or c is '#' | '♯' | '♭' }

pub fn word_or_any_token(word: Str, is_wanted: fn(Str) -> Bool) -> Bool {
  is_wanted(word) or tokens_in(word).any(token => is_wanted(token))
}
