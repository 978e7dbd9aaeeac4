// Recognizes counts of repeats, alone as in x2, or joined to a word as in 4xF7 and F7x4.

const digits = ascii_set("0123456789")
const times_signs: List<Text> = ["x", "X", "×"]

// Whether the word is just a count. Only a small x will do here, so that X2 is marked.
pub fn is_count(word: Str) -> Bool {
  if word.starts_with("x") { return strip_last_count(word, "x") == "" }
  word.ends_with("x") and strip_first_count(word, "x") == ""
}

// The F7 of F7x4, if the word ends with this sign and then a number.
pub fn strip_last_count(word: Str, times: Str) -> Str? {
  var end = word.size
  while end > 0 and word[end - 1].is_digit() { end -= 1 }
  if end == word.size { none } else { word[..end].strip_suffix(times) }
}

// The F7 of 4xF7, if the word starts with a number and then this sign.
fn strip_first_count(word: Str, times: Str) -> Str? {
  size = word.skip(0, digits)
  if size == 0 { none } else { word[size..].strip_prefix(times) }
}

// The word without a count at either end, with any sign for times on either side of its number.
// `is_chord` settles where the count of F72x begins.
pub fn remove(word: Str, is_chord: fn(Str) -> Bool) -> Str {
  remove_last(remove_first(word), is_chord)
}

fn remove_first(word: Str) -> Str {
  for times in times_signs {
    if word.strip_prefix(times) is some(rest) and rest.skip(0, digits) > 0 {
      return rest.trim_start_chars(digits)
    }

    if strip_first_count(word, times) is some(rest) { return rest }
  }

  word
}

fn remove_last(word: Str, is_chord: fn(Str) -> Bool) -> Str {
  for times in times_signs {
    if strip_last_count(word, times) is some(rest) { return rest }

    numbered = word.strip_suffix(times) else continue
    rest = numbered.trim_end_chars(digits)
    if rest == numbered { continue }

    // The digits of F72x may be the chord's, all but the last.
    longest = numbered[..numbered.size - 1]
    return if is_chord(longest) { longest } else { rest }
  }

  word
}
