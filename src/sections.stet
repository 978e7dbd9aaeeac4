// What becomes of a word that stands where a section's name could. It's never transposed, so it's
// marked if it may be meant as a chord.
import unicode
import ./counts
import ./line
import ./marks { Marked }
import ./pieces { Piece }
import ./symbol
import ./wording

pub fn write(name: Piece) -> Marked {
  spec bare = unmarked(name)

  // Only its mark may change, and it gets one new mark or none.
  claim if result.problem is none {
    result.text == bare or result.text == name.text
  } else {
    result.text == "{bare}<?>"
  }

  claim if could_name_section(bare) {
    (result.problem is not none) == (name.is_before_letter or name.is_after_target)
  } else if symbol.parse(bare) is not none and bare != "Do" and bare != "Go" {
    result.problem is not none
  } else {
    true
  }

  written = unmarked(name)
  is_doubtful = if wording.is_section_letter(written) {
    name.is_before_letter or name.is_after_target
  } else {
    holds_chord(written) or joins_chord(written)
  }

  if is_doubtful { return marks.write_doubtful(written) }

  // An earlier run's mark may be all that ends a word such as "A(", so only a plain word loses it.
  is_plain = not written.is_empty() and written.chars.all(c => unicode.is_letter(c) or c.is_digit())
  Marked { text: if is_plain or name.is_in_cue { written } else { name.text }, problem: none }
}

fn unmarked(name: Piece) -> Text {
  if name.is_in_cue { marks.remove_all(name.text) } else { marks.remove(name.text) }
}

spec fn could_name_section(word: Str) -> Bool {
  (word.size == 1 or (word.size == 2 and '1' <= word[1] <= '4')) and 'A' <= word[0] <= 'G'
}

fn is_chord(word: Str) -> Bool {
  not wording.is_section_letter(word) and word is not "Do" | "Go" and symbol.parse(word) is not none
}

// "Gm7." and "Bb-Eb" aren't symbols, but they hold chords. "Co-writer" and "Dom's" don't.
fn holds_chord(word: Str) -> Bool {
  is_chord(word)
    or is_chord(word.trim_end_chars(wording.full_stops))
    or unicode.split_where(word, c => is_separator(c)).any(part => {
      names = wording.tokens_in(part)
      is_chord(part)
        or (names.any(name => is_chord(name))
          and names.all(name => line.is_chord_in_any_case(name)))
    })
}

// No English word has one of these inside it, and nor does a symbol without brackets.
fn is_separator(c: Char) -> Bool {
  not (unicode.is_letter(c) or c.is_digit() or "#♯♭𝄪𝄫+-−–°^∆△/'’".contains("{c}"))
}

// Whether a chord is joined to a count, or by a sign to a word, as in F7x2 and "Bb/riff". Co is let
// off, for the sake of "Co-writer".
fn joins_chord(word: Str) -> Bool {
  is_list = word.count("/") > 1
  var rest = word
  while not rest.is_empty() {
    (name, after) = unicode.split_prefix_where(rest, c => wording.is_in_token(c))
    chords = possible_chords(name, after, is_list).map(text => "{counts.remove(text)}")
    if chords.any(chord => chord != "Co" and is_chord(chord)) { return true }
    rest = after[after.first_chars(1).size..]
  }

  false
}

const round_brackets = ascii_set("()")

// The symbols that could start with this name. If it's a section's letter, it takes the next sign
// or brackets to make it a chord, as in F-7 and F(b9).
fn possible_chords(name: Str, after: Str, is_list: Bool) -> List<Text> {
  sign = after.first_chars(1)
  (next, rest) = unicode.split_prefix_where(after[sign.size..], c => wording.is_in_token(c))
  match sign {
    "'" | "’" if not next.is_empty() and name.chars.all(c => unicode.is_letter(c)) => []  // Dom's
    "/" if is_list and wording.is_section_letter(counts.remove(next)) => [name]           // A/B/A
    "-" if next.is_empty() and rest.starts_with("-") => [name]                            // A--B
    "(" if after[1..].find_in(round_brackets) is some(at) => [name, name + after[..at + 2]]
    else => [name, name + sign + next]
  }
}
