import ./report { Report }
import ./samples { for_trumpet, glue }

test "a possible chord in prose gets a warning and no mark" {
  expect for_trumpet("A Closer Walk") == Report {
    output: "A Closer Walk",
    messages: ["line 1: taken as text, though \"A\" could be a chord"],
  }
}

test "a line of chords that can't be read is marked, and doesn't pass as prose" {
  expect for_trumpet("Bb-Eb-F").output == "Bb-Eb-F<?>"
  expect for_trumpet("Bb/d Eb/g").output == "Bb/d<?> Eb/g<?>"
  expect for_trumpet("│ Bb │").output == "│<?> C │<?>"
}

test "chords that can't be read get a warning if they share their line with prose" {
  expect for_trumpet("Bb-Eb until the cue").messages
    == ["line 1: taken as text, though \"Bb-Eb\" could be a chord"]
}

test "initials, numbers and ornaments are still prose" {
  text = each("Composer: A. Smith", "B.B. King", "Tempo: 120", "+++ ♪ +++", "Déjà vu", "Don't go!")
  report = for_trumpet(text)
  expect report.output == text and not report.has_marks
}

test "whatever stands around a chord, it's never left in the wrong key without a word" {
  chord = each("C", "Bb", "F#m", "E♭", "AΔ", "Gsus", "D7")
  for sign in glue {
    for gap in ["", " "] {
      (start, end) = (sign + gap, gap + sign)
      for text in [chord + end, start + chord, start + chord + end, chord + end + gap + chord] {
        alone = for_trumpet(text)
        expect (text, alone.has_marks or not alone.output.contains(chord)) == (text, true)
        in_prose = for_trumpet("Play {text} until the cue")
        expect (text, in_prose.messages.is_empty()) == (text, false)
      }
    }
  }
}
