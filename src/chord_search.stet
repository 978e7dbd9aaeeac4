// Looks for a chord in a word that may not be a symbol as a whole.
//
// There are two standards. In a line that may be prose, every symbol counts, even A and Go. In a
// word that's kept as a section's name is, only a sure chord does, since A and Go are at home
// there.
import unicode
import ./counts
import ./symbol
import ./wording

fn is_symbol(word: Str) -> Bool { symbol.parse(word) is not none }

// Whether it would be a symbol with a capital, as "em" would.
pub fn is_symbol_in_any_case(word: Str) -> Bool {
  first = word.first_chars(1)
  is_symbol(first.upper_ascii() + word[first.size..])
}

// Whether none of these tokens has to be English.
pub fn are_symbols_in_any_case(tokens: [Str]) -> Bool {
  tokens.all(token => is_symbol_in_any_case(token))
}

// Whether the word or any of its tokens is a symbol, as in "A.", "Bb-Eb" and even "Co-writer".
pub fn has_any_symbol(word: Str) -> Bool {
  wording.word_or_any_token(word, text => is_symbol(text))
}

// Whether the word holds both a count and a symbol, as 4xF7, Ax2 and "4x(F)" do.
pub fn has_symbol_and_count(word: Str) -> Bool {
  word.bytes.any(byte => byte.is_digit())
    and wording.word_or_any_token(word, text => without_counts(text) != text)
    and wording.word_or_any_token(word, text => is_symbol(without_counts(text)))
}

fn without_counts(word: Str) -> Str { counts.remove(word, text => is_symbol(text)) }

// Whether the word holds a symbol that's neither a section's name nor English.
pub fn has_sure_chord(word: Str) -> Bool {
  has_sure_chord_among_signs(word) or has_sure_chord_joined_on(word)
}

fn is_sure_chord(word: Str) -> Bool {
  not wording.is_section_letter(word) and word is not "Do" | "Go" and is_symbol(word)
}

// "Gm7." and "Bb-Eb" aren't symbols, but they hold chords. "Co-writer" and "Dom's" don't.
fn has_sure_chord_among_signs(word: Str) -> Bool {
  is_sure_chord(word)
    or is_sure_chord(word.trim_end_chars(wording.full_stops))
    or unicode.split_where(word, c => is_separator(c)).any(part => {
      tokens = wording.tokens_in(part)
      is_sure_chord(part)
        or (tokens.any(token => is_sure_chord(token)) and are_symbols_in_any_case(tokens))
    })
}

// No English word has one of these inside it, and nor does a symbol without brackets.
fn is_separator(c: Char) -> Bool {
  not (unicode.is_letter(c) or c.is_digit() or "#♯♭𝄪𝄫+-−–°^∆△/'’".contains("{c}"))
}

// Whether a chord is joined to a count, or by a sign to a word, as in F7x2 and "Bb/riff". Co is let
// off, for the sake of "Co-writer".
fn has_sure_chord_joined_on(word: Str) -> Bool {
  is_list = word.count("/") > 1
  var rest = word
  while not rest.is_empty() {
    (token, after) = split_first_token(rest)
    for span in spans_from(token, after, is_list) {
      bare = without_counts(span)
      if bare != "Co" and is_sure_chord(bare) { return true }
    }

    rest = after[after.first_chars(1).size..]
  }

  false
}

fn split_first_token(text: Str) -> (Str, Str) {
  unicode.split_prefix_where(text, c => wording.is_in_token(c))
}

const round_brackets = ascii_set("()")

// The stretches of a word that start with this token and could be one symbol. A section's letter
// takes the next sign or brackets to make it a chord, as in F-7 and F(b9).
fn spans_from(token: Str, after: Str, is_list: Bool) -> List<Text> {
  sign = after.first_chars(1)
  (next, rest) = split_first_token(after[sign.size..])
  match sign {
    "'" | "’" if not next.is_empty() and token.chars.all(c => unicode.is_letter(c)) => []  // Dom's
    "/" if is_list and wording.is_section_letter(without_counts(next)) => [token]          // A/B/A
    "-" if next.is_empty() and rest.starts_with("-") => [token]                            // A--B
    "(" if after[1..].find_in(round_brackets) is some(at) => [token, token + after[..at + 2]]
    else => [token, token + sign + next]
  }
}
