import random
import ./chart { list_notes }
import ./dictionary { one_of }
import ./part { Part }
import ./report { Report }
import ./samples { for_trumpet }

test "a count that stands alone is a number with a small x on one side" {
  expect is_count(each("x2", "12x"))
  expect not is_count(each("", "x", "2", "X2", "2×", "2x2", "x2x", "Fx2", "2xF"))
}

// Each chord of the dictionary on each kind of root, in a mix of styles, as one word.
fn for_many_chords(try_chord: fn(Text)) {
  var rng = random.new(1)
  for entry in dictionary.entries {
    for root in ["C", "F", "F#", "Bb", "E♭", "Gx"] {
      for made in [List<Text>(), [one_of(dictionary.changes, edit rng)]] {
        chord = root + entry.written_with(made, edit rng) + one_of(["", "", "/A"], edit rng)
        is_repeat = chord.strip_prefix("Gx")?.parse_digits(10) is not none  // Gx6 is no chord.
        if not chord.has(' ') and not is_repeat { try_chord(chord) }
      }
    }
  }
}

// Each is the text before and after a chord.
const counts: List<(Text, Text)> = [
  ("4x", ""),
  ("x2", ""),
  ("12X", ""),
  ("3×", ""),
  ("", "x4"),
  ("", "x16"),
  ("", "2x"),
  ("2x", "x2"),
]

test "any chord with a count is marked as a whole, and its line is never prose" {
  (start, end) = each(counts + [("4x(", ")"), ("*4x", "*"), ("4x-", ".")])
  for_many_chords(chord => {
    word = start + chord + end
    expect for_trumpet("| {word} |").output == "| {word}<?> |"
    expect for_trumpet("{word} until the cue").output == "{word}<?> until<?> the<?> cue<?>"
    expect list_notes(word, Part {}).has_marks
  })
}

const joined_words: List<(Text, Text)> = [
  ("", "-vamp"),
  ("", "/riff"),
  ("", "+horns"),
  ("", "_tag"),
  ("slow-", ""),
  ("l'intro/", ""),
  ("slow-", "-vamp"),
  ("4x", "-vamp"),
]

test "where a section's name could stand, a chord is marked whatever is joined to it" {
  (before, after) = each(("[", "]"), ("", ": | % |"), ("Go to ", ""), ("Form: A ", " B"))
  for (start, end) in counts + joined_words {
    for_many_chords(chord => {
      if chord == "Co" { return }  // The next test has it.
      word = start + chord + end

      // These could be sections' names, as in "Form: A/B/A".
      is_name = chord is "C" | "F" or (chord is "C/A" | "F/A" and word.count("/") > 1)
      mark = if is_name { "" } else { "<?>" }
      expect for_trumpet(before + word + after).output == before + word + mark + after
    })
  }
}

test "a section's name, Co, Do or Go isn't marked for what's joined to it" {
  for (start, end) in counts + joined_words {
    for name in ["A", "G", "B2", "E4", "Do", "Go", "Intro"] {
      chart = "[{start}{name}{end}]"
      expect for_trumpet(chart) == Report { output: chart }
    }
  }

  form = "Form: A-A-B-A A/B/A Intro/A/B A--B Dom's Co-writer Smith/Co Cox2 4xCo"
  expect for_trumpet(form) == Report { output: form }
}
