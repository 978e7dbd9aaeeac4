fn spell(tone: Tone, root: Str) -> Text {
  "{tone.above(note.parse(root) else panic("a test's root is a note name"))}"
}

test "the third of D is F-sharp" { expect spell(:major_third, "D") == "F#" }

test "a tone keeps its letter, however many accidentals that takes" {
  expect spell(:sharp_ninth, "Bb") == "C#"
  expect spell(:major_third, "D#") == "F##"
  expect spell(:diminished_seventh, "C") == "Bbb"
  expect spell(:minor_seventh, "Db") == "Cb"
}

test "every tone above C" {
  expect Tone.all.map(tone => spell(tone, "C")).join(" ")
    == "C D Eb E F F# Gb G G# Ab A Bbb Bb B Db D D# F F# Ab A"
}
