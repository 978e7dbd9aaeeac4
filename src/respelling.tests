import ./dictionary

fn respelled(text: Str) -> Text {
  respell(symbol.parse(text) else panic("can't read {text}")).name(:standard)
}

test "a white key has its natural name" {
  expect ["Fb", "B#7", "C##m", "Bbb"].map(text => respelled(text)) == ["E", "C7", "Dm", "A"]
  expect respelled("Cdim7") == "Cdim7"  // B#dim7 would have fewer accidentals.
}

test "a black key has the name that gives the chord fewer accidentals" {
  expect ["D#7", "G#", "Dbm7", "G#m", "Bb7#9"].map(text => respelled(text))
    == ["Eb7", "Ab", "C#m7", "G#m", "Bb7#9"]
}

// Each black key's sharp name, its flat name, and a more awkward name on each of those sides.
const black_keys: List<(Text, Text, Text, Text)> = [
  ("C#", "Db", "B##", "Ebbb"),
  ("D#", "Eb", "C###", "Fbb"),
  ("F#", "Gb", "E##", "Abbb"),
  ("G#", "Ab", "F###", "Bbbb"),
  ("A#", "Bb", "G###", "Cbb"),
]

// How many sharps and flats a player sees in the chord's notes.
fn signs_in(text: Str) -> Int {
  some(Symbol { root, body: :playable(chord), .. }) = symbol.parse(text) else return 0
  symbol.notes(root, chord).sum(name => "{name}".size - 1)
}

test "any chord on a black key gets the name with fewer accidentals, however it was spelled" {
  (sharp, flat, sharper, flatter) = each(black_keys)
  for entry in dictionary.entries {
    for change in dictionary.changes {
      if entry.tones_with([change]) == "contradictory" { continue }
      rest = "{entry.quality}{entry.number}({change})"
      lead = signs_in(sharp + rest) - signs_in(flat + rest)
      for (written, nearer) in [(sharp, sharp), (sharper, sharp), (flat, flat), (flatter, flat)] {
        best = if lead < 0 { sharp } else if lead > 0 { flat } else { nearer }
        expect respelled(written + rest) == symbol.parse(best + rest)?.name(:standard)
      }
    }
  }
}

test "a tie keeps the name that was written" {
  expect respelled("F#") == "F#"
  expect respelled("Gb") == "Gb"
}

test "the bass is spelled as it is in the chord, or else follows the root" {
  expect ["D#7/F##", "D/Gb", "C#7/E#", "D#/C#", "Cdim7/Bbb"].map(text => respelled(text))
    == ["Eb7/G", "D/F#", "C#7/E#", "Eb/Db", "Cdim7/A"]
}

test "respelling twice changes nothing more" (root: i8, bass: i8?, suffix_number: u8) {
  suffixes = ["", "m7", "7#9", "dim7", "7b5#5"]
  chord = symbol.parse("C{suffixes[Int(suffix_number) % suffixes.size]}") else panic("unreadable")
  once = respell(Symbol {
    ..chord,
    root: Note { fifths: root },
    bass: bass.map(fifths => Note { fifths }),
  })

  expect respell(once) == once
}

// The chords, respelled in a key.
fn respelled_in(key_name: Str, chords: Str) -> Text {
  home = Key.read(key_name) else panic("{key_name} isn't a key")
  chords.words()
    .map(text => {
      respell(symbol.parse(text) else panic("can't read {text}"), :in_key(home)).name(:standard)
    })
    .join(" ")
}

test "in any key, a white key has its natural name" {
  expect respelled_in(each("Gb", "F#", "Ebm", "C"), "Cb E#dim7 Fb7 B#m7b5") == "B Fdim7 E7 Cm7b5"
}

test "a diminished chord outside the scale has the sharp name" {
  expect respelled_in("C", "Dbdim7 Ebdim Gbm7b5 Db7b5 Dbm7") == "C#dim7 D#dim F#m7b5 Db7b5 Dbm7"
  expect respelled_in("Db", "D#m7b5") == "Ebm7b5"
  expect respelled_in("Cm", "D#dim7 G#dim7 A#dim7 Dbdim7") == "Ebdim7 Abdim7 Bbdim7 C#dim7"
  expect respelled_in("Ebm", "C#dim7 F#dim7") == "Dbdim7 Gbdim7"
}

test "a root a tritone from the key is named by its own notes" {
  expect respelled_in("D", "G#7 Abm") == "Ab7 G#m"
  expect respelled_in("C", "F# Gb") == "F# Gb"
}

test "any other root is named by its interval from the key" {
  expect respelled_in("E", "Ab7") == "G#7"
  expect respelled_in("Bb", "F#7") == "Gb7"
  expect respelled_in("F", "A#7") == "Bb7"
  expect respelled_in("C", "C#dim7sus4") == "Dbdim7sus4"  // It's contradictory.
}

test "the bass follows the root that the key gives" {
  expect respelled_in("E", "Ab7/C Ab/Gb Eb/G Dbm/Fb") == "G#7/B# G#/F# D#/G C#m/E"
}

// Every key that respelling can write, with its names for the five black keys from C# up, worked
// out by hand. A ? stands for the one that's a tritone away.
const names_by_key: List<(Text, Text)> = [
  ("Gb", "Db Eb Gb Ab Bb"),
  ("Db", "Db Eb Gb Ab Bb"),
  ("Ab", "Db Eb Gb Ab Bb"),
  ("Eb", "Db Eb Gb Ab Bb"),
  ("Bb", "Db Eb Gb Ab Bb"),
  ("F", "Db Eb Gb Ab Bb"),
  ("C", "Db Eb ? Ab Bb"),
  ("G", "? Eb F# Ab Bb"),
  ("D", "C# Eb F# ? Bb"),
  ("A", "C# ? F# G# Bb"),
  ("E", "C# D# F# G# ?"),
  ("B", "C# D# F# G# A#"),
  ("F#", "C# D# F# G# A#"),
  ("C#", "C# D# F# G# A#"),
  ("G#", "C# D# F# G# A#"),
  ("D#", "C# D# F# G# A#"),
  ("A#", "C# D# F# G# A#"),
]

test "every key names every black key as the table does, however it was spelled" {
  (tonic, names) = each(names_by_key)
  mode = each("", "m")
  for at, (sharp, flat, sharper, flatter) in black_keys {
    name = names.words().list()[at]
    for root in [sharp, flat, sharper, flatter] {
      for rest in ["", "m7", "7b5", "9b9"] {
        expect respelled_in(tonic + mode, root + rest)
          == if name == "?" { respelled(root + rest) } else { "{name}{rest}" }
      }
    }
  }
}
