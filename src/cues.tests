import random
import ./chart { list_notes }
import ./dictionary { one_of }
import ./part { Part }
import ./report { Report }
import ./samples { for_trumpet, glue }
import ./songbook

fn cues_in(text: Str) -> List<Text> {
  all = pieces.split(text)
  find(all).map(cue => all[cue.open..cue.close + 1].map(piece => piece.text).join(""))
}

test "a cue starts the line, or follows a blank or a bar line" {
  start = each("", " ", "F7\t", "F7\u{a0}", "|", "F7||", "|:", ":|", "[|", "|]", "C7(b9 ", "(F7 ")
  expect cues_in("{start}(break) |") == ["(break)"]
}

test "a bracket that follows anything else opens no cue" {
  start = each("F7", "F7,", "%", "Intro:", "[A]", "[", "]", "(", "(F7)")
  expect cues_in("{start}(break) |") == []
}

test "a cue begins with a small letter from a to z, or a digit" {
  for byte in 0..128 {
    first = "{Char(u8(byte))}"
    is_cue = "abcdefghijklmnopqrstuvwxyz0123456789".contains(first)
    expect (first, cues_in("| ({first} time) |").has("({first} time)")) == (first, is_cue)
  }

  expect cues_in("| () (été) (½ time) (٣ times) |") == []
}

test "a cue is closed before any other bracket or bar line" {
  expect cues_in("| (hold" + each("", " | it)", ":|)", " [A])", "])", "(it))", " (It))")) == []
  expect cues_in("| (hold (it)) (2nd time: stop, 4/4)F7 (a)(b)")
    == ["(it)", "(2nd time: stop, 4/4)", "(a)"]
}

test "a cue with no chord in it is copied" {
  cue = each("(2nd time A)", "(b side)", "(on  Go,\tH7)", "(then D.S. to B)", "(très doux: <p>)")
  expect for_trumpet("| F {cue} C |") == Report { output: "| G {cue} D |" }
  expect list_notes("| F {cue} C |", Part {}) == list_notes("| F C |", Part {})
}

test "brackets that would end a symbol are still a cue, if they don't follow a chord" {
  start = each("|", "| %", "| C7///", "| (C7)", "| [A]", "| D.S. to A", "| C7 (break)")
  expect for_trumpet("{start} (2) (b9) |")
    == Report { output: "{start.replace("C7", "D7")} (2) (b9) |" }
}

test "a chord is kept and marked only if rewriting it could make a cue" {
  expect for_trumpet("| (1. Gm7 C7(b9)) | (1. C7(b9, #11)) | (Gm7 C7(b9)) |").output
    == "| (1. Am7 C7(b9)<?>) | (1. D7(b9,#11)) | (Am7 D7b9) |"
}

test "a cue loses every old mark in one run, and its chords get one each" {
  marked = each("don't<?>, C9b9<!>", "don't<?><?>, C9b9", "don<?>'t,<?> <<?>!>C9b9")
  expect for_trumpet("| ({marked}) |").output == "| (don't, C9b9<?>) |"
}

test "a chord in square brackets is marked even in a cue" {
  chart = "| [Solo (on Gm7<?>, don't rush)] "
  report = for_trumpet(each(chart.replace("<?>", ""), chart.replace("'t", "'t<?>")) + "F |")
  expect report.output == "{chart}G |" and report.has_marks and report.messages.size == 1
  expect for_trumpet("| [ (like A)]Go |").output == "| [ (like A<?>)]Adim |"
}

test "a cue after a jump or a key's label doesn't hide the next chord" {
  start = each("| (D.S. to (intro))", "| D.C. (to letter A)", "| (then D.S. to)", "Key: (slow)")
  expect for_trumpet("{start} A |") == Report { output: "{start} B |" }
  expect list_notes("{start} A |", Part {}) == Report { output: "A  A  A C# E\n" }
}

test "a cue after a key gets no mark, unless it changes the key's meaning" {
  cue = each("(min)", "(minor.)", "(maj)", "| (flat)")
  expect for_trumpet("Key: F {cue} | C7 |") == Report { output: "Key: G {cue} | D7 |" }
  expect for_trumpet("Key: E (b) | %").output == "Key: F# (b<?>) | %"
  expect for_trumpet("Key: (concert) Bb | %").output == "Key: (concert<?>) C | %"
}

test "a cue's words are judged as they are in square brackets" {
  var rng = random.new(1)
  words = songbook.names + songbook.chords_as_names.filter(chord => not chord.has('('))
  for _ in 0..2_000 {
    inside = List.filled_by(3, _ => one_of(words, edit rng) + one_of(glue + [" "], edit rng))
    square = "| % [or {inside.join(one_of(["", " "], edit rng))}]{one_of(["", "F7"], edit rng)} |"
    expected = for_trumpet(square)
    expect for_trumpet(in_round(square)) == Report { ..expected, output: in_round(expected.output) }
  }
}

fn in_round(text: Str) -> Text { text.replace("[", "(").replace("]", ")") }

test "no part of a chord is lost without a mark, if a blank sets it off in brackets" {
  start = each("| ", "Key: F | ")
  gap = each(" ", "\t ")
  var rng = random.new(1)
  for entry in dictionary.entries {
    for change in dictionary.changes {
      (head, rest) = entry.written_with([change], edit rng).cut('(')
      chart = "{start}Bb{head}{gap}({rest else "{change})"} |"
      expect (chart, for_trumpet(chart).has_marks) == (chart, true)
      expect (chart, list_notes(chart, Part {}).has_marks) == (chart, true)
    }
  }

  for quality in ["m", "min", "minor", "maj", "major", "dim", "o", "aug", "sus", "7", "6/9"] {
    expect for_trumpet("{start}Bb{gap}({quality}) |").output
      == "{start.replace("F", "G")}C{gap}({quality}<?>) |"
  }
}

test "a key's cue gets the marks that it would as prose, with no bar line" {
  word = each("flat", "sharp.", "concert", "concert-pitch", "minor", "min", "slow", "2 flats")
  for cue in ["({word})", "(in {word}, please)", "(slow) ({word})"] {
    alone = for_trumpet("Key: E {cue}")
    expect for_trumpet("Key: E {cue} | % |") == Report { ..alone, output: "{alone.output} | % |" }
  }
}
