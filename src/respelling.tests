import ./dictionary

fn respelled(text: Str) -> Text {
  respell(symbol.parse(text) else panic("can't read {text}")).name(:standard)
}

test "a white key has its natural name" {
  expect ["Fb", "B#7", "C##m", "Bbb"].map(text => respelled(text)) == ["E", "C7", "Dm", "A"]
  expect respelled("Cdim7") == "Cdim7"  // B#dim7 would have fewer accidentals.
}

test "a black key has the name that gives the chord fewer accidentals" {
  expect ["D#7", "G#", "Dbm7", "G#m", "Bb7#9"].map(text => respelled(text))
    == ["Eb7", "Ab", "C#m7", "G#m", "Bb7#9"]
}

// Each black key's sharp name, its flat name, and a more awkward name on each of those sides.
const black_keys: List<(Text, Text, Text, Text)> = [
  ("C#", "Db", "B##", "Ebbb"),
  ("D#", "Eb", "C###", "Fbb"),
  ("F#", "Gb", "E##", "Abbb"),
  ("G#", "Ab", "F###", "Bbbb"),
  ("A#", "Bb", "G###", "Cbb"),
]

// How many sharps and flats a player sees in the chord's notes.
fn signs_in(text: Str) -> Int {
  some(Symbol { root, body: :playable(chord), .. }) = symbol.parse(text) else return 0
  symbol.notes(root, chord).sum(name => "{name}".size - 1)
}

test "so it has for every chord in the dictionary, however its root was spelled" {
  (sharp, flat, sharper, flatter) = each(black_keys)
  for entry in dictionary.entries {
    for change in dictionary.changes {
      if entry.tones_with([change]) == "contradictory" { continue }
      rest = "{entry.quality}{entry.number}({change})"
      lead = signs_in(sharp + rest) - signs_in(flat + rest)
      for (written, nearer) in [(sharp, sharp), (sharper, sharp), (flat, flat), (flatter, flat)] {
        best = if lead < 0 { sharp } else if lead > 0 { flat } else { nearer }
        expect respelled(written + rest) == symbol.parse(best + rest)?.name(:standard)
      }
    }
  }
}

test "a tie keeps the name that was written" {
  expect respelled("F#") == "F#"
  expect respelled("Gb") == "Gb"
}

test "the bass is spelled as it is in the chord, or else follows the root" {
  expect ["D#7/F##", "D/Gb", "C#7/E#", "D#/C#", "Cdim7/Bbb"].map(text => respelled(text))
    == ["Eb7/G", "D/F#", "C#7/E#", "Eb/Db", "Cdim7/A"]
}

test "respelling twice changes nothing more" (root: i8, bass: i8?, suffix_number: u8) {
  suffixes = ["", "m7", "7#9", "dim7", "7b5#5"]
  chord = symbol.parse("C{suffixes[Int(suffix_number) % suffixes.size]}") else panic("unreadable")
  once = respell(Symbol {
    ..chord,
    root: Note { fifths: root },
    bass: bass.map(fifths => Note { fifths }),
  })

  expect respell(once) == once
}
