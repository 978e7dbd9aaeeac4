import ./line

test "a key is a letter, at most one # or b, and m if it's minor" {
  (sign, sharps) = each(("", 0), ("#", 1), ("b", -1))
  (mode, is_minor) = each(("", false), ("m", true))
  for letter in note.Letter.all {
    text = "{letter.symbol}{sign}{mode}"
    key = Key { tonic: Note(letter, sharps), is_minor }
    expect Key.read(text) == key and "{key}" == text
  }
}

test "nothing else is a key on the command line" {
  expect Key.read(each("", "m", "H", "f", "bb", "Bbb", "F##", "F#b", "Fx", "B♭", " F")) is none
  expect Key.read(each("Fmm", "FM", "F-", "Fmin", "F minor", "F7", "Fm7", "Fm#", "F/A")) is none
}

// The keys that a line names, with ? for one that's in doubt.
fn keys_in(text: Str) -> Text {
  words = line.read(text).pieces.filter(piece => piece.is_key())
  words.map(word => if named_by(word) is some(key) { "{key}" } else { "?" }).join(" ")
}

test "a key is minor if its symbol has a minor 3rd" {
  expect keys_in("Key: " + each("Am", "A-", "Amin", "Am7", "Adim", "Aø", "Am major")) == "Am"
  expect keys_in("Key: " + each("A", "A7", "AM7", "A7#9", "Asus", "A5", "A/C", "A<?>")) == "A"
}

test "a key is minor if a word for minor follows it" {
  word = each("minor", "MINOR", "Min", "mi", "m", "m<?>", "minor.", "(minor)", "minor, slow")
  expect keys_in("Key of Bb {word}" + each("", " | Bbm |")) == "Bbm"
}

test "any other key is major" {
  end = each("", " major", " M", " blues", " minority", " with a minor bridge", " | minor |", " Am")
  expect keys_in("Key: F#{end}") == "F#"
}

test "a key is in doubt if it's marked" {
  expect keys_in("Key: " + each("H", "Bflat", "f minor", "C9b9", "Cm7sus4<!>")) == "?"
}

test "a key is in doubt if a word after it is marked for changing its meaning" {
  word = each("flat", "Sharp.", "flat<?>", "#", "♭", "b", "(concert)", "minor, at concert pitch")
  expect keys_in("Key: E {word}" + each("", " | E |")) == "?"
}

test "a key inside a cue is in doubt" {
  expect keys_in("Key: " + each("(f minor)", "(concert) Bb", "(to F)", "(1. F)") + " | F |") == "?"
}

test "a word that's marked for another reason, or not at all, leaves the key sure" {
  end = each("H7", "[F7]", "[flat out]", "| B flat |", "b side of the record", "D.S. to flat")
  expect keys_in("Key: E {end}") == "E"
}

test "each key on a line is judged by its own words" {
  expect keys_in("Key: E  Key: A flat  Key: C minor  Key: D") == "E ? Cm D"
}
