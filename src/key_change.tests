fn key_of(text: Str) -> Key { Key.read(text) else panic("{text} isn't a key") }

fn change(from: Str, to: Str) -> KeyChange {
  KeyChange { from: key_of(from).tonic, to: key_of(to).tonic }
}

test "a chord and its bass move by the interval between the keys, in letter and in pitch" {
  (given, moved) = each(("A#dim7", "Bdim7"), ("Bb7", "Cb7"), ("E/G#", "F/A"), ("Gb9b9", "Abb9b9"))
  expect symbol.parse(given).map(chord => change("E", "F").apply(chord).name(:standard)) == moved
}

test "the old key is the first that the chart names" {
  chart = "# Key: A\nTitle: Blues  Key: B\n[Key: D]\n| G |\nKey of E  Key: G\nKey: H\nKey: Am"
  expect find(chart, :c, key_of("F")) == change("E", "F")
}

test "the old key is read for the horn that the chart was written for" {
  (from, concert) = each((Horn.c, "A"), (Horn.b_flat, "G"), (Horn.e_flat, "C"))
  expect find("Key: A minor", from, key_of("Fm")) == change(concert, "F")
}

test "a chart that names no key is refused" {
  chart = each("", "| F7 | Bb7 | C7 |", "Key:", "Key of my heart", "Title: Blues  Key: F")
  expect find(chart, :c, key_of("F")) fails :no_key
}

test "a later key doesn't stand in for a first that's in doubt" {
  expect find("\nKey: E flat\nKey: F", :c, key_of("F")) fails :in_doubt(2, "E")
  expect find("Key: H<?>  Key: F", :c, key_of("F")) fails :in_doubt(1, "H")
}

test "a major tune can't be made minor, or a minor one major" {
  expect find("Key: C\nKey: Cm", :c, key_of("Gm")) fails :other_mode(_, _)
  expect find(each("Key: Cm", "Key: C minor"), :c, key_of("G")) fails :other_mode(_, _)
}
