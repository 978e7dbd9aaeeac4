import random
import ./chart { rewrite }
import ./dictionary { one_of }
import ./horn { Horn }
import ./part { Part }
import ./report { Report }
import ./samples { for_trumpet, glue }

test "a section's letter is marked only if its brackets run into a word" {
  expect for_trumpet("[A] [B2][C] [D]'round [Go]tell").output == "[A] [B2][C] [D]'round [Go]tell"
  expect for_trumpet("[A1]Oh [F G]été [N.C.]when").output == "[A1<?>]Oh [F<?> G<?>]été [N.C.]when"
}

test "an earlier run's marks are judged again where a section's name could stand" {
  expect for_trumpet("C9b9<!>: [A<?>] [Intro<?>] [F7<?>]").output == "C9b9<?>: [A] [Intro] [F7<?>]"
  expect for_trumpet("[<?>] [A/<?>]men") == Report { output: "[<?>] [A/<?>]men" }
  expect for_trumpet("Title<?>: C7") == Report { output: "Title<?>: C7" }
}

// Each is the text before and after a word that stands where a section's name could.
const places: List<(Text, Text)> = [
  ("[", "]"),
  ("| % [Vamp on ", "] |"),
  ("Oh when the [", "]saints"),
  ("Key: D [capo, play ", "] nice and slow"),
  ("", ":"),
  ("", ": vamp until the cue"),
  ("  ", ": | % |"),
  ("D.S. to ", ""),
  ("| % D.C. to ", " :|"),
  ("D.S. to letter ", ""),
  ("| % D.C. to LETTER ", " :|"),
  ("| % D.C. al Fine to the top of section ", " :|"),
  ("Play it twice and then D.S. to ", ", nice and slow"),
  ("Form: ", ""),
  ("Form: Intro A ", " B Tag"),
  ("| % (or ", ") |"),
  ("(2nd time: ", ", then stop) | % |"),
]

test "every section's name is the same in every horn's part" {
  (before, after) = each(places.filter(((_, end)) => end != "]saints"))
  part = Part { from: each(Horn.all), to: each(Horn.all), style: :jazz, respell: true }
  start = before.replace("Key: D", rewrite("Key: D", part).output)
  for letter in "ABCDEFG".chars {
    for digit in ["", "1", "2", "3", "4"] {
      name = "{letter}{digit}"
      expect rewrite(before + name + after, part) == Report { output: start + name + after }
    }
  }
}

test "any chord that stands where a section's name could is kept and marked, for every horn" {
  (before, after) = each(places)
  var rng = random.new(1)
  for entry in dictionary.entries {
    for change in dictionary.changes {
      made: List<Text> = if rng.below(2) == 0 { [change] } else { [] }
      chord = one_of(["C", "F#", "Bb", "E♭"], edit rng) + entry.written_with(made, edit rng)

      // C could be a section's name, and in a chart "C7add 9" is two words, and no symbol.
      if chord == "C" or (chord.has(' ') and not chord.ends_with(")")) { continue }
      if chord.has('(') and before.has('(') { continue }  // A cue holds no other bracket.
      for to in Horn.all {
        report = rewrite(before + chord + after, Part { to, style: :jazz, respell: true })
        expect (chord, report.output.contains("{chord}<?>{after}")) == (chord, true)
        expect report.has_marks and report.messages.any(message => message.contains(chord))
      }
    }
  }
}

test "whatever stands around a chord in square brackets, it's marked" {
  chord = each("Bb", "F#m", "E♭", "AΔ", "Gsus", "D7")
  for sign in glue {
    for text in [chord + sign, sign + chord, sign + chord + sign, chord + sign + chord] {
      expect (text, for_trumpet("[Vamp on {text}]").has_marks) == (text, true)
    }
  }
}
