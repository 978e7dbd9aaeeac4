fn transposed(text: Str, from: Horn, to: Horn) -> Text {
  chord = symbol.parse(text) else panic("can't read {text}")
  transpose(chord, from, to).name(:standard)
}

test "concert Bb is a trumpet's C and an alto's G" {
  expect transposed("Bb7#9", :c, :b_flat) == "C7#9"
  expect transposed("Bb7#9", :c, :e_flat) == "G7#9"
  expect transposed("C7#9", :b_flat, :e_flat) == "G7#9"
}

test "the bass moves with the root" { expect transposed("C6/9/E", :c, :b_flat) == "D6/9/F#" }

test "spelling is exact, even where it's awkward" {
  expect transposed("F#7/A#", :c, :e_flat) == "D#7/F##"
  expect transposed("Gb", :b_flat, :c) == "Fb"
}

test "a contradictory symbol still moves" {
  expect transposed("F#b5#5/E", :b_flat, :c) == "E(b5#5)/D"
}

test "a horn's key may be written in several ways" {
  expect Horn.read(each("Bb", "bb", "B-flat", "B♭")) == :b_flat
  expect Horn.read("eb") == :e_flat
  expect Horn.read("c") == :c
  expect Horn.read(each("", "B", "F")) is none
}
