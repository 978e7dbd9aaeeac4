test "fifths run from the flats to the sharps" {
  names = [-9, -8, -2, -1, 0, 5, 6, 12, 13].map(fifths => "{Note { fifths }}")
  expect names.join(" ") == "Bbb Fb Bb F C B F# B# F##"
}

test "every note reads back from its name" (letter: Letter, sharps: i8) {
  note = Note(letter, sharps)
  expect parse("{note}") == note
}

test "accidentals may be typed or engraved" {
  expect parse("B♭") == Note(:b, -1)
  expect parse("F♯") == Note(:f, 1)
  expect parse(each("Fx", "F𝄪", "F##")) == Note(:f, 2)
  expect parse(each("B𝄫", "Bbb")) == Note(:b, -2)
}

test "a note name is a capital from A to G, with one kind of accidental" {
  expect parse(each("", "H", "b", "c", "9", "#9", "C#b", "C7")) is none
  expect read_start("F#b9") == (Note(:f, 1), "b9")
  expect read_start("Bb7#9") == (Note(:b, -1), "7#9")
}
