fn chords(text: Str) -> List<Text> {
  read(text).pieces.filter(piece => piece.kind == :word).map(piece => "{piece.text}")
}

test "every word on a line with a bar is meant as a chord" {
  expect chords("| A | closer walk |") == ["A", "closer", "walk"]
}

test "comments and titles have no chords" {
  expect chords(each("# A | C7 |", "  #C7", "Title: C7 Blues")) == []
  expect chords(each("Title:A Tune in F7", "TITLE:| F7", "\u{a0}# F7", "\u{a0}Title: F7")) == []
}

test "a label isn't a chord, but what follows it is" {
  expect chords("A: C7 F7") == ["C7", "F7"]
  expect chords("A:| C7") == ["A", "C7"]
  expect chords("Key: F minor") == ["F"]
}

test "a label may be indented or end the chart, but its colon can't run into a word" {
  expect chords("  A: C7") == ["C7"]
  expect chords("A:") == []
  expect chords("C7:F7") == ["C7", "F7"]
}

test "prose has no chords" {
  line = read(each("Bridge", "Tempo: 120", "Second Line", "Just a closer walk with thee"))
  expect line.pieces.all(piece => piece.kind == :other or piece.text == "Tempo")
  expect line.passed_over is none
}

test "a possible chord in prose is noticed" {
  expect chords("Go see the Mardi Gras") == []
  expect read("Go see the Mardi Gras").passed_over == "Go"
  expect read("Go to the Mardi Gras").passed_over is none
}

test "a line with no bar is music if it has an unmistakable chord, or mostly chords" {
  expect chords("Bb7 vamp until cue") == ["Bb7", "vamp", "until", "cue"]
  expect chords("C F Gmim") == ["C", "F", "Gmim"]
  expect chords("H7") == ["H7"]
  expect chords("c am") == ["c", "am"]
}

test "a slash chord or a contradictory one is unmistakable" {
  expect chords("C/E until the cue") == ["C/E", "until", "the", "cue"]
  expect chords("Cmajmin until the cue") == ["Cmajmin", "until", "the", "cue"]
}

test "a line that's half chords is music, so that no chord is left in the wrong key" {
  expect chords("F vamp") == ["F", "vamp"]
}

fn kind_of(word: Str, text: Str) -> pieces.Kind? {
  read(text).pieces.first_where(piece => piece.text == word)?.kind
}

test "a kept word says why it's kept" {
  sure = pieces.Doubts {}
  expect kind_of("A", each("[A]", "A: F7", "Form: A", "D.S. to [A]")) == :kept(:name(sure))
  expect kind_of("A", "D.S. to A") == :kept(:in_jump(sure))
  expect kind_of("A", each("| (or A) |", "| (go to A) |")) == :kept(:in_cue(sure))
  expect kind_of("Go", "Go to A") == :kept(:keyword)
  expect kind_of("of", "Key of F") == :kept(:keyword)
  expect kind_of("C7(b9)", "| (or C7(b9)) |") == :kept(:held_chord)
}

test "a word that changes a key's meaning is a modifier, even in a cue or before the heading" {
  text = each("Key: F concert", "Key: F (concert) | F |", "Slow, concert key: F", "Key: concert")
  expect kind_of("concert", text) == :key_modifier
}
