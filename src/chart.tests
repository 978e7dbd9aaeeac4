import random
import ./samples { for_many_songs, for_trumpet, without_padding }
import ./songbook

test "only the chords change" {
  chart = "Title: A Tune\r\nKey: Bb major\n\n[A] 4/4 |: Bb7#9 % | F-7/// (C69) :|\tx2"
  output = "Title: A Tune\r\nKey: C major\n\n[A] 4/4 |: C7#9 % | Gm7/// (D6/9) :|\tx2"
  expect for_trumpet(chart) == Report { output }
  expect for_trumpet("") == Report {}
}

test "a contradictory symbol is transposed and marked, and an unreadable one only marked" {
  expect for_trumpet("C\nC-7sus4/G Bb77\n") == Report {
    output: "D\nD-7sus4/A<!> Bb77<?>\n",
    messages: [
      "line 2: \"C-7sus4/G\" is contradictory: it asks for the minor 3rd but leaves out the 3rd",
      "line 2: \"Bb77\" is unreadable, so left as it was",
    ],
    has_marks: true,
  }
}

test "a mark goes away once its symbol is mended" {
  expect for_trumpet("C7b5<!> Bb7<?>") == Report { output: "D7b5 C7" }
}

test "a title doesn't swallow a chart whose lines end in a bare CR" {
  expect for_trumpet("Title: Rampart\r| Bb7 | Eb7 |\r").output == "Title: Rampart\r| C7 | F7 |\r"
}

test "a chart's notes are listed once for each symbol, and not for its key" {
  chart = "A Closer Walk\nKey: F minor\n| F-7 | % | C9b9<!> | F-7 |"
  expect list_notes(chart, Part { to: :b_flat }) == Report {
    output: """
      F-7   Gm7      G Bb D F
      C9b9  D9b9<!>  contradictory: it asks for both the flat 9th and the natural 9th

      """,
    messages: ["line 1: taken as text, though \"A\" could be a chord"],
    has_marks: true,
  }

  expect list_notes("", Part {}) == Report {}
}

test "a generated chart has its chords transposed, and the rest kept as it was written" {
  for_many_songs(song => {
    report = for_trumpet(song.concert)
    expect without_padding(report.output) == without_padding(song.trumpet)
    expect report.has_marks == song.has_marks
  })
}

test "a chart whose chords need no change comes back byte for byte, padding and all" {
  for_many_songs(song => {
    expect rewrite(song.trumpet, Part { from: :b_flat, to: :b_flat }).output == song.trumpet
  })
}

test "a chart is read the same way, whichever of Unicode's line breaks it uses" {
  ending = each("\r\n", "\r", "\u{b}", "\u{c}", "\u{85}", "\u{2028}", "\u{2029}")
  var rng = random.new(1)
  for _ in 0..500 {
    usual = songbook.generate(edit rng).concert.replace("\r", "")
    (other, expected) = (usual.replace("\n", ending), for_trumpet(usual))
    expect for_trumpet(other)
      == Report { ..expected, output: expected.output.replace("\n", ending) }
    expect list_notes(other, Part {}) == list_notes(usual, Part {})
  }
}

test "a generated chart has each of its symbols listed, and nothing else" {
  for_many_songs(song => {
    report = list_notes(song.concert, Part {})
    expect report.output.lines().map(row => "{row.cut_text("  ").0}") == Set.of(song.played).keys()
    expect report.has_marks == song.has_marked_symbol
  })
}
