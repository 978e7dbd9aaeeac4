import random
import ./dictionary { one_of }
import ./horn { Horn }
import ./key { Key }
import ./key_change
import ./note { Letter, Note }
import ./samples {
  any_chart, any_tonic, for_many_songs, for_trumpet, glue, in_key, without_padding,
}
import ./songbook

test "only the chords change" {
  chart = "Title: A Tune\r\nKey: Bb major\n\n[A] 4/4 |: Bb7#9 % | F-7/// (C69) :|\tx2"
  output = "Title: A Tune\r\nKey: C major\n\n[A] 4/4 |: C7#9 % | Gm7/// (D6/9) :|\tx2"
  expect for_trumpet(chart) == Report { output }
  expect for_trumpet("") == Report {}
}

test "a contradictory symbol is transposed and marked, and an unreadable one only marked" {
  expect for_trumpet("C\nC-7sus4/G Bb77\n") == Report {
    output: "D\nD-7sus4/A<!> Bb77<?>\n",
    messages: [
      "line 2: \"C-7sus4/G\" is contradictory: it asks for the minor 3rd but leaves out the 3rd",
      "line 2: \"Bb77\" is unreadable, so left as it was",
    ],
    has_marks: true,
  }
}

test "a mark goes away once its symbol is mended" {
  expect for_trumpet("C7b5<!> Bb7<?>") == Report { output: "D7b5 C7" }
}

test "a title doesn't swallow a chart whose lines end in a bare CR" {
  expect for_trumpet("Title: Rampart\r| Bb7 | Eb7 |\r").output == "Title: Rampart\r| C7 | F7 |\r"
}

test "a chart's notes are listed once for each symbol, and not for its key" {
  chart = "A Closer Walk\nKey: F minor\n| F-7 | % | C9b9<!> | F-7 |"
  expect list_notes(chart, Part { to: :b_flat }) == Report {
    output: """
      F-7   Gm7      G Bb D F
      C9b9  D9b9<!>  contradictory: it asks for both the flat 9th and the natural 9th

      """,
    messages: ["line 1: taken as text, though \"A\" could be a chord"],
    has_marks: true,
  }

  expect list_notes("", Part {}) == Report {}
}

test "the key is transposed or marked, whatever follows it" {
  expect for_trumpet("Key: Bb   Tempo: 120") == Report { output: "Key: C   Tempo: 120" }
  expect for_trumpet("Key: F blues") == Report { output: "Key: G blues" }
  expect for_trumpet("Key: Bflat").output == "Key: Bflat<?>"
}

test "a word that would change the key's meaning is marked" {
  word = each("flat", "flat.", "Sharp", "#", "♭", "concert", "concert-pitch")
  expect for_trumpet("Key: E {word}, nice and slow").output == "Key: F# {word}<?>, nice and slow"
}

test "concert is marked just before a key's label, once" {
  (start, end) =
    each(("Concert", " key:"), ("Slow, in CONCERT", "\tKEY: "), ("Form: A concert", " key: "))
  for mark in ["", "<?>"] {
    expect for_trumpet("{start}{mark}{end}Bb").output == "{start}<?>{end}C"
  }
}

test "concert isn't marked further from a key, or where none is transposed" {
  chart = each("Concert piece  Key: F", "Disconcert key: F", "Concert key: ask", "[Concert key: B]")
  expect for_trumpet(chart) == Report { output: chart.replace("F", "G") }
}

test "a minor key is respelled as a minor key" {
  expect rewrite("Key: B minor\n| Bm |", Part { to: :b_flat, respell: true }).output
    == "Key: C# minor\n| C#m |"
}

test "brackets or a full stop on the word for minor never change the name that its key gets" {
  (before, after) = each(("(", ")"), ("", "."), ("(", ".)"), ("(", ")."), ("( ", " )"))
  part = Part { to: each(Horn.all), respell: true }
  rest = each("\n", " | ") + "Ab7 F#7 Ebdim"
  for word in ["minor", "Minor", "MIN", "mi", "m"] {
    for letter in "ABCDEFG".chars {
      for root in ["{letter}b", "{letter}", "{letter}#"] {
        bare = rewrite("Key: {root} {word}{rest}", part).output.replace("<?>", "")
        dressed = before + word + after
        expect rewrite("Key: {root} {dressed}{rest}", part).output.replace("<?>", "")
          == bare.replace(" {word}", " {dressed}")
      }
    }
  }
}

test "a major key is respelled as a major chord is" {
  expect rewrite("Key: B (major)\nKey: B (M)\nKey: B M", Part { to: :b_flat, respell: true }).output
    == "Key: Db (major)\nKey: Db (M)\nKey: Db M"
}

fn respelled(chart: Str) -> Text { rewrite(chart, Part { respell: true }).output }

test "a key guides the chords after it, up to the next key, even within a line" {
  expect respelled("G#7  Key: E Ab7\n\nAb7  Key: F G#7\nG#7")
    == "Ab7  Key: E G#7\n\nG#7  Key: F Ab7\nAb7"
}

test "a key isn't respelled by the key before it" {
  expect respelled("Key: E\nKey: G#\nKey: Ab\nKey: Db minor")
    == "Key: E\nKey: Ab\nKey: Ab\nKey: C# minor"
}

test "chords after a key that's in doubt are respelled by themselves" {
  doubtful = each("H", "E flat", "E9b9")
  expect respelled("Key: E\nKey: {doubtful}\nG#7 Dbm").ends_with("\nAb7 C#m")
}

test "a word for minor decides which diminished chords are in the scale" {
  expect respelled("Key: C\nEbdim") == "Key: C\nD#dim"
  minor = each("Cm", "C minor", "C (minor)")
  expect respelled("Key: {minor}\nD#dim") == "Key: {minor}\nEbdim"
}

test "a symbol that gets one name in two keys is listed once" {
  expect list_notes("G#7\nKey: F\nG#7\nKey: E\nG#7\nKey: Bb\nG#7", Part { respell: true }).output
    == "G#7  Ab7  Ab C Eb Gb\nG#7  G#7  G# B# D# F#\n"
}

test "every key has the same root as its own chord, for every horn, respelled or not" {
  (mode, quality) =
    each(("", ""), (" major", ""), (" M", ""), ("m", "m"), (" minor", "m"), (" Min", "m"))
  part = Part { to: each(Horn.all), respell: each(false, true) }
  for letter in "ABCDEFG".chars {
    for root in ["{letter}b", "{letter}", "{letter}#"] {
      new_root = rewrite(root + quality, part).output.trim_suffix("m")
      expect rewrite("Key: {root}{mode}", part).output == "Key: {new_root}{mode}"
    }
  }
}

test "however the key is named, it and what follows it are treated alike" {
  start = each("key:", "Key of ", "Tempo: 120  Key: ", "Form: A B KEY:", "Slow drag (Key: ")
  part = Part { to: each(Horn.all), respell: each(false, true) }
  for key in ["A", "Bb", "F#m", "B", "C9b9"] {
    for end in ["", " minor", " flat", ", nice and slow", " C7 vamp", " Go easy on it", " [F7]"] {
      usual = "Key: {key}{end}"
      expected = rewrite(usual, part)
      expect rewrite(start + key + end, part)
        == Report { ..expected, output: start + expected.output.trim_prefix("Key: ") }
      expect list_notes(start + key + end, part) == list_notes(usual, part)
    }
  }
}

test "what stands before the key is judged as a line by itself" {
  expect for_trumpet("Bb7 vamp  Key: F, nice and slow").output
    == "C7 vamp<?>  Key: G, nice and slow"
  expect for_trumpet("C7:Key:F") == Report { ..for_trumpet("C7:"), output: "C7<?>:Key:G" }
  expect for_trumpet("A Closer Walk  Key: Bb")
    == Report { ..for_trumpet("A Closer Walk"), output: "A Closer Walk  Key: C" }
}

test "brackets, other words and a Key: among bar lines name no key" {
  expect for_trumpet("[Key: F] [Key of Bb]").output == "[Key: F] [Key of Bb<?>]"
  expect for_trumpet("Monkey: F  Low-key: A slow old drag").output
    == "Monkey: F  Low-key: A slow old drag"
  expect for_trumpet("Play it in the key of F").output == "Play it in the key of F"
  expect for_trumpet("| C | Key: F |\nKey:F | C |").output == "| D | Key<?>: G |\nKey<?>:G | D |"
}

test "a key's heading loses the marks of an earlier run" {
  expect for_trumpet("Key<?> of<?> F7\nKey<?>:F") == Report { output: "Key of G7\nKey:G" }
}

test "chords that share a line with the key are listed" {
  expect list_notes(
    each("Key: F | C7 |", "Key: | C7 |", "Key: F minor C7", "Key of F | C7 |"),
    Part {},
  ) == Report { output: "C7  C7  C E G Bb\n" }
  expect list_notes("Key: F | C9b9 |", Part {}).has_marks
}

test "a generated chart has its chords transposed, and the rest kept as it was written" {
  for_many_songs(song => {
    report = for_trumpet(song.concert)
    expect without_padding(report.output) == without_padding(song.trumpet)
    expect report.has_marks == song.has_marks
  })
}

test "a chart whose chords need no change comes back byte for byte, padding and all" {
  for_many_songs(song => {
    expect rewrite(song.trumpet, Part { from: :b_flat, to: :b_flat }).output == song.trumpet
  })
}

test "a chart is read the same way, whichever of Unicode's line breaks it uses" {
  ending = each("\r\n", "\r", "\u{b}", "\u{c}", "\u{85}", "\u{2028}", "\u{2029}")
  var rng = random.new(1)
  for _ in 0..500 {
    usual = songbook.generate(edit rng).concert.replace("\r", "")
    (other, expected) = (usual.replace("\n", ending), for_trumpet(usual))
    expect for_trumpet(other)
      == Report { ..expected, output: expected.output.replace("\n", ending) }
    expect list_notes(other, Part {}) == list_notes(usual, Part {})
  }
}

test "a generated chart has each of its symbols listed, and nothing else" {
  for_many_songs(song => {
    report = list_notes(song.concert, Part {})
    expect report.output.lines().map(row => "{row.cut_text("  ").0}") == Set.of(song.played).keys()
    expect report.has_marks == song.has_marked_symbol
  })
}

test "a generated chart that's moved up a tone reads as the trumpet's part did" {
  for_many_songs(song => {
    report = in_key("Key: Ab\n{song.concert}", Key { tonic: Note(:b, -1) })
    expect without_padding(report.output) == without_padding("Key: Bb\n{song.trumpet}")
    expect report.has_marks == song.has_marks
  })
}

test "a generated chart is moved from its own key, unless it has a heading that's unclear" {
  for_many_songs(song => {
    up_a_tone = Key { tonic: Note(:b, -1), is_minor: song.is_minor else false }
    change = key_change.find("{song.concert}\nKey: Ab", :c, up_a_tone) catch :unclear(line_number) {
      expect song.concert.lines()[line_number - 1].lower_ascii().contains("key")
      return
    }

    expect change == key_change.KeyChange { from: Note(:a, -1), to: up_a_tone.tonic }
  })
}

// The words of a chart that are meant as chords, in order, with their marks.
fn chords_in(chart: Str) -> List<Text> {
  line.split(chart).flat_map(text => {
    words = line.read(text).pieces.filter(piece => piece.kind == :word and not piece.is_key)
    words.map(piece => "{piece.text}")
  })
}

test "notes and chart give each chord the same name" {
  var rng = random.new(1)
  for _ in 0..3_000 {
    var chart = "Key: C\n"
    for _ in 0..12 {
      start = one_of(["", "", "", "Key: "], edit rng)
      rest = one_of(["", "m", "dim7", "/G#", "9b9", " flat", " minor"], edit rng)
      chart.add("{start}{any_tonic(edit rng)}{rest}" + one_of(["\n", "  ", " | "], edit rng))
    }

    part = Part {
      to: Horn.all[rng.below(3)],
      respell: rng.below(4) > 0,
      change: key_change.find(chart, :c, Key { tonic: any_tonic(edit rng) }),
    }

    (given, names) = (chords_in(chart), chords_in(rewrite(chart, part).output))
    pairs = List.filled_by(given.size, at => "{given[at]} {names[at]}")
    rows = list_notes(chart, part).output.lines().map(row => row.words().list()[..2].join(" "))
    expect (chart, rows) == (chart, Set.of(pairs).keys())
  }
}
