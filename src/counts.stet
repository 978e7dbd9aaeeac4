// Counts of repeats that are joined to a word, as in 4xF7 and F7x4.
import ./symbol

const digits = ascii_set("0123456789")
const times_signs: List<Text> = ["x", "X", "×"]

// The word without a count at either end.
pub fn remove(word: Str) -> Str { remove_last(remove_first(word)) }

fn remove_first(word: Str) -> Str {
  for times in times_signs {
    if word.strip_prefix(times) is some(rest) and rest.skip(0, digits) > 0 {
      return rest.trim_start_chars(digits)
    }

    size = word.skip(0, digits)
    if size > 0 and word[size..].strip_prefix(times) is some(rest) { return rest }
  }

  word
}

fn remove_last(word: Str) -> Str {
  for times in times_signs {
    start = word.trim_end_chars(digits)
    if start != word and start.strip_suffix(times) is some(rest) { return rest }

    numbered = word.strip_suffix(times) else continue
    rest = numbered.trim_end_chars(digits)
    if rest == numbered { continue }

    // The digits of F72x may be the chord's, all but the last.
    longest = numbered[..numbered.size - 1]
    return if symbol.parse(longest) is none { rest } else { longest }
  }

  word
}
