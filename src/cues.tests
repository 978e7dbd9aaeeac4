fn cues_in(text: Str) -> List<Text> {
  all = pieces.split(text)
  find(all).map(cue => all[cue.open..cue.close + 1].map(piece => piece.text).join(""))
}

test "a cue starts the line, or follows a blank or a bar line" {
  start = each("", " ", "F7\t", "F7\u{a0}", "|", "F7||", "|:", ":|", "[|", "|]", "C7(b9 ", "(F7 ")
  expect cues_in("{start}(break) |") == ["(break)"]
}

test "a bracket that follows anything else opens no cue" {
  start = each("F7", "F7,", "%", "Intro:", "[A]", "[", "]", "(", "(F7)")
  expect cues_in("{start}(break) |") == []
}

test "a cue begins with a small letter from a to z, or a digit" {
  for byte in 0..128 {
    first = "{Char(u8(byte))}"
    is_cue = "abcdefghijklmnopqrstuvwxyz0123456789".contains(first)
    expect (first, cues_in("| ({first} time) |").has("({first} time)")) == (first, is_cue)
  }

  expect cues_in("| () (été) (½ time) (٣ times) |") == []
}

test "a cue is closed before any other bracket or bar line" {
  expect cues_in("| (hold" + each("", " | it)", ":|)", " [A])", "])", "(it))", " (It))")) == []
  expect cues_in("| (hold (it)) (2nd time: stop, 4/4)F7 (a)(b)")
    == ["(it)", "(2nd time: stop, 4/4)", "(a)"]
}
