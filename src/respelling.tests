fn respelled(text: Str) -> Text {
  respell(symbol.parse(text) else panic("can't read {text}")).name(:standard)
}

test "a white key has its natural name" {
  expect ["Fb", "B#7", "C##m", "Bbb"].map(text => respelled(text)) == ["E", "C7", "Dm", "A"]
  expect respelled("Cdim7") == "Cdim7"  // B#dim7 would have fewer accidentals.
}

test "a black key has the name that gives the chord fewer accidentals" {
  expect ["D#7", "G#", "Dbm7", "G#m", "Bb7#9"].map(text => respelled(text))
    == ["Eb7", "Ab", "C#m7", "G#m", "Bb7#9"]
}

test "a tie keeps the name that was written" {
  expect respelled("F#") == "F#"
  expect respelled("Gb") == "Gb"
}

test "the bass is spelled as it is in the chord, or else follows the root" {
  expect ["D#7/F##", "D/Gb", "C#7/E#", "D#/C#", "Cdim7/Bbb"].map(text => respelled(text))
    == ["Eb7/G", "D/F#", "C#7/E#", "Eb/Db", "Cdim7/A"]
}

test "respelling twice changes nothing more" (root: i8, bass: i8?, suffix_number: u8) {
  suffixes = ["", "m7", "7#9", "dim7", "7b5#5"]
  chord = symbol.parse("C{suffixes[Int(suffix_number) % suffixes.size]}") else panic("unreadable")
  once = respell(Symbol {
    ..chord,
    root: Note { fifths: root },
    bass: bass.map(fifths => Note { fifths }),
  })

  expect respell(once) == once
}
