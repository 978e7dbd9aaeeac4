import ./chart { list_notes, rewrite }
import ./horn { Horn }
import ./part { Part }
import ./report { Report }
import ./samples { for_trumpet }

test "the key is transposed or marked, whatever follows it" {
  expect for_trumpet("Key: Bb   Tempo: 120") == Report { output: "Key: C   Tempo: 120" }
  expect for_trumpet("Key: F blues") == Report { output: "Key: G blues" }
  expect for_trumpet("Key: Bflat").output == "Key: Bflat<?>"
}

test "a word that would change the key's meaning is marked" {
  word = each("flat", "flat.", "Sharp", "#", "♭", "concert", "concert-pitch")
  expect for_trumpet("Key: E {word}, nice and slow").output == "Key: F# {word}<?>, nice and slow"
}

test "concert is marked just before a key's label, once" {
  (start, end) =
    each(("Concert", " key:"), ("Slow, in CONCERT", "\tKEY: "), ("Form: A concert", " key: "))
  for mark in ["", "<?>"] {
    expect for_trumpet("{start}{mark}{end}Bb").output == "{start}<?>{end}C"
  }
}

test "concert isn't marked further from a key, or where none is transposed" {
  chart = each("Concert piece  Key: F", "Disconcert key: F", "Concert key: ask", "[Concert key: B]")
  expect for_trumpet(chart) == Report { output: chart.replace("F", "G") }
}

test "however the key is named, it and what follows it are treated alike" {
  start = each("key:", "Key of ", "Tempo: 120  Key: ", "Form: A B KEY:", "Slow drag (Key: ")
  part = Part { to: each(Horn.all), respell: each(false, true) }
  for key in ["A", "Bb", "F#m", "B", "C9b9"] {
    for end in ["", " minor", " flat", ", nice and slow", " C7 vamp", " Go easy on it", " [F7]"] {
      usual = "Key: {key}{end}"
      expected = rewrite(usual, part)
      expect rewrite(start + key + end, part)
        == Report { ..expected, output: start + expected.output.trim_prefix("Key: ") }
      expect list_notes(start + key + end, part) == list_notes(usual, part)
    }
  }
}

test "what stands before the key is judged as a line by itself" {
  expect for_trumpet("Bb7 vamp  Key: F, nice and slow").output
    == "C7 vamp<?>  Key: G, nice and slow"
  expect for_trumpet("C7:Key:F") == Report { ..for_trumpet("C7:"), output: "C7<?>:Key:G" }
  expect for_trumpet("A Closer Walk  Key: Bb")
    == Report { ..for_trumpet("A Closer Walk"), output: "A Closer Walk  Key: C" }
}

test "brackets, other words and a Key: among bar lines name no key" {
  expect for_trumpet("[Key: F] [Key of Bb]").output == "[Key: F] [Key of Bb<?>]"
  expect for_trumpet("Monkey: F  Low-key: A slow old drag").output
    == "Monkey: F  Low-key: A slow old drag"
  expect for_trumpet("Play it in the key of F").output == "Play it in the key of F"
  expect for_trumpet("| C | Key: F |\nKey:F | C |").output == "| D | Key<?>: G |\nKey<?>:G | D |"
}

test "a key's heading loses the marks of an earlier run" {
  expect for_trumpet("Key<?> of<?> F7\nKey<?>:F") == Report { output: "Key of G7\nKey:G" }
}

test "chords that share a line with the key are listed" {
  expect list_notes(
    each("Key: F | C7 |", "Key: | C7 |", "Key: F minor C7", "Key of F | C7 |"),
    Part {},
  ) == Report { output: "C7  C7  C E G Bb\n" }
  expect list_notes("Key: F | C9b9 |", Part {}).has_marks
}
