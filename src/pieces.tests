fn texts(line: Str, kind: Kind) -> List<Text> {
  split(line).filter(piece => piece.kind == kind).map(piece => "{piece.text}")
}

test "bar lines and repeats needn't have spaces around them" {
  expect texts("|:C7 F-7|C6/9:||", :word) == ["C7", "F-7", "C6/9"]
  expect texts("|:C7 F-7|C6/9:||", :bar) == ["|:", "|", ":||"]
}

test "a word keeps its own brackets, but not those around it" {
  expect texts("(Dm7 G7(b9, #11)) (C)", :word) == ["Dm7", "G7(b9, #11)", "C"]
  expect texts("C7(b9 | F7)", :word) == ["C7(b9", "F7"]
  expect texts("C7(b9<?> F7)", :word) == ["C7(b9<?>", "F7"]
}

test "commas and beat marks after a word aren't part of it" {
  expect texts("Bb7#9, F-7/// C/E/", :word) == ["Bb7#9", "F-7", "C/E"]
}

test "square brackets hold text, unless they're part of a bar line" {
  expect texts("[A section] C [B] [F", :word) == ["C", "F"]
  expect texts("[| C | F |]", :word) == ["C", "F"]
}

test "signs aren't words, but a stray piece of a chord is" {
  expect texts("4/4 | 1. % / . -- N.C. | (x2) 3x D.S. al Coda", :word) == []
  expect texts("C 6/9 #9 7 /E", :word) == ["C", "6/9", "#9", "7", "/E"]
}

test "the pieces add up to the line" (line: Text) {
  expect split(line).map(piece => piece.text).join("") == line
}
