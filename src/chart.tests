import random
import ./dictionary { one_of }
import ./horn { Horn }
import ./key { Key }
import ./key_change
import ./naming { Style }
import ./note { Letter, Note }
import ./samples {
  any_chart, any_tonic, for_many_songs, for_trumpet, glue, in_key, without_padding,
}
import ./songbook

test "only the chords change" {
  chart = "Title: A Tune\r\nKey: Bb major\n\n[A] 4/4 |: Bb7#9 % | F-7/// (C69) :|\tx2"
  output = "Title: A Tune\r\nKey: C major\n\n[A] 4/4 |: C7#9 % | Gm7/// (D6/9) :|\tx2"
  expect for_trumpet(chart) == Report { output }
  expect for_trumpet("") == Report {}
}

test "a contradictory symbol is transposed and marked, and an unreadable one only marked" {
  expect for_trumpet("C\nC-7sus4/G Bb77\n") == Report {
    output: "D\nD-7sus4/A<!> Bb77<?>\n",
    messages: [
      "line 2: \"C-7sus4/G\" is contradictory: it asks for the minor 3rd but leaves out the 3rd",
      "line 2: \"Bb77\" is unreadable, so left as it was",
    ],
    has_marks: true,
  }
}

test "a mark goes away once its symbol is mended" {
  expect for_trumpet("C7b5<!> Bb7<?>") == Report { output: "D7b5 C7" }
}

test "a section's letter is marked only if its brackets run into a word" {
  expect for_trumpet("[A] [B2][C] [D]'round [Go]tell").output == "[A] [B2][C] [D]'round [Go]tell"
  expect for_trumpet("[A1]Oh [F G]été [N.C.]when").output == "[A1<?>]Oh [F<?> G<?>]été [N.C.]when"
}

test "an earlier run's marks are judged again where a section's name could stand" {
  expect for_trumpet("C9b9<!>: [A<?>] [Intro<?>] [F7<?>]").output == "C9b9<?>: [A] [Intro] [F7<?>]"
  expect for_trumpet("[<?>] [A/<?>]men") == Report { output: "[<?>] [A/<?>]men" }
  expect for_trumpet("Title<?>: C7") == Report { output: "Title<?>: C7" }
}

test "bar lines still line up when a cue loses its marks" {
  expect for_trumpet("| F (break<?>) | C |\n| Bb           | C |").output
    == "| G (break) | D |\n| C         | D |"
}

test "a possible chord in prose gets a warning and no mark" {
  expect for_trumpet("A Closer Walk") == Report {
    output: "A Closer Walk",
    messages: ["line 1: taken as text, though \"A\" could be a chord"],
  }
}

test "a line of chords that can't be read is marked, and doesn't pass as prose" {
  expect for_trumpet("Bb-Eb-F").output == "Bb-Eb-F<?>"
  expect for_trumpet("Bb/d Eb/g").output == "Bb/d<?> Eb/g<?>"
  expect for_trumpet("│ Bb │").output == "│<?> C │<?>"
}

test "chords that can't be read get a warning if they share their line with prose" {
  expect for_trumpet("Bb-Eb until the cue").messages
    == ["line 1: taken as text, though \"Bb-Eb\" could be a chord"]
}

test "initials, numbers and ornaments are still prose" {
  text = each("Composer: A. Smith", "B.B. King", "Tempo: 120", "+++ ♪ +++", "Déjà vu", "Don't go!")
  report = for_trumpet(text)
  expect report.output == text and not report.has_marks
}

test "a title doesn't swallow a chart whose lines end in a bare CR" {
  expect for_trumpet("Title: Rampart\r| Bb7 | Eb7 |\r").output == "Title: Rampart\r| C7 | F7 |\r"
}

test "bar lines that lined up still do, and go back as they were" {
  concert = """
    |: Bb7#9 | E7 A7 | CΔ7  |
    [B]
    |  F-7   | %     | Bb  :|
    |  Eb    |
    """
  trumpet = """
    |: C7#9 | F#7 B7 | DΔ7  |
    [B]
    |  G-7  | %      | C   :|
    |  F    |
    """
  expect rewrite(concert, Part { to: :b_flat, style: :jazz }).output == trumpet
  expect rewrite(trumpet, Part { from: :b_flat, style: :jazz }).output == concert
}

// The columns of a line's bar lines, on a screen with a tab stop every 8 columns.
fn strokes(text: Str) -> List<Int> {
  var columns = List<Int>(), column = 0
  for c in text.chars {
    if c == '|' { columns.push(column) }
    column += 1
    while c == '\t' and column % 8 != 0 { column += 1 }
  }

  columns
}

test "any grid of bars stays a grid, with a space before each bar line" (
  seed: u64,
  to: Horn,
  style: Style,
  respell: Bool,
) {
  var rng = random.new(seed), chart = ""
  for _ in 0..4 {
    chart.add(one_of(["|  ", "|: "], edit rng))
    for _ in 0..4 {
      beats = one_of(["", "%", "E A", "Bb7 Eb7", "F#ø", "C-Δ9", "D♭6/9", "C9b9", "H7"], edit rng)
      chart.add(beats.pad_end(8) + one_of([" |  ", " |: ", ":|  "], edit rng))
    }

    chart.add("\n")
  }

  output = rewrite(chart, Part { to, style, respell }).output
  rows = output.lines().map(row => strokes(row))
  expect rows.size == 4 and rows.all(row => row.size == 5 and row == rows[0])
  expect output.count(" |") + output.count(" :|") == 16
}

test "a grid that's laid out with any mix of tabs and spaces stays a grid" (
  seed: u64,
  to: Horn,
  style: Style,
) {
  var rng = random.new(seed), chart = ""
  for _ in 0..4 {
    for _ in 0..4 {
      // Each half of a bar is 8 columns wide.
      for start in ["| ", ""] {
        half = start + one_of(["", "%", "E A", "Bb7", "F#ø", "Eb7#9", "A-Δ9", "Dm7b5"], edit rng)
        chart.add(one_of(["{half}\t", half.pad_end(8), half.pad_end(7) + "\t"], edit rng))
      }
    }

    chart.add("|\n")
  }

  expect chart.lines().all(row => strokes(row) == [0, 16, 32, 48, 64])
  rows = rewrite(chart, Part { to, style }).output.lines().map(row => strokes(row))
  expect rows.size == 4 and rows.all(row => row.size == 5 and row == rows[0])
}

test "bar lines that were lined up by tabs aren't pushed apart" {
  expect for_trumpet("| Bb7\t| Eb7\t|\n| F#7\t| B7\t|").output == "| C7\t| F7\t|\n| G#7\t| C#7\t|"
}

test "bar lines that didn't line up keep their spacing" {
  expect for_trumpet("| Bb7 |E7|\n| E7   | A |").output == "| C7 |F#7|\n| F#7   | B |"
}

test "an empty bar doesn't close up" {
  expect for_trumpet("| |\n|C|\n").output == "| |\n|D|\n"
  expect for_trumpet("A: |\nEb7|").output == "A: |\nF7 |"
}

test "a chart's notes are listed once for each symbol, and not for its key" {
  chart = "A Closer Walk\nKey: F minor\n| F-7 | % | C9b9<!> | F-7 |"
  expect list_notes(chart, Part { to: :b_flat }) == Report {
    output: """
      F-7   Gm7      G Bb D F
      C9b9  D9b9<!>  contradictory: it asks for both the flat 9th and the natural 9th

      """,
    messages: ["line 1: taken as text, though \"A\" could be a chord"],
    has_marks: true,
  }

  expect list_notes("", Part {}) == Report {}
}

test "the key is transposed or marked, whatever follows it" {
  expect for_trumpet("Key: Bb   Tempo: 120") == Report { output: "Key: C   Tempo: 120" }
  expect for_trumpet("Key: F blues") == Report { output: "Key: G blues" }
  expect for_trumpet("Key: Bflat").output == "Key: Bflat<?>"
}

test "a word that would change the key's meaning is marked" {
  word = each("flat", "flat.", "Sharp", "#", "♭", "concert", "concert-pitch")
  expect for_trumpet("Key: E {word}, nice and slow").output == "Key: F# {word}<?>, nice and slow"
}

test "concert is marked just before a key's label, once" {
  (start, end) =
    each(("Concert", " key:"), ("Slow, in CONCERT", "\tKEY: "), ("Form: A concert", " key: "))
  for mark in ["", "<?>"] {
    expect for_trumpet("{start}{mark}{end}Bb").output == "{start}<?>{end}C"
  }
}

test "concert isn't marked further from a key, or where none is transposed" {
  chart = each("Concert piece  Key: F", "Disconcert key: F", "Concert key: ask", "[Concert key: B]")
  expect for_trumpet(chart) == Report { output: chart.replace("F", "G") }
}

test "a minor key is respelled as a minor key" {
  expect rewrite("Key: B minor\n| Bm |", Part { to: :b_flat, respell: true }).output
    == "Key: C# minor\n| C#m |"
}

test "brackets or a full stop on the word for minor never change the name that its key gets" {
  (before, after) = each(("(", ")"), ("", "."), ("(", ".)"), ("(", ")."), ("( ", " )"))
  part = Part { to: each(Horn.all), respell: true }
  rest = each("\n", " | ") + "Ab7 F#7 Ebdim"
  for word in ["minor", "Minor", "MIN", "mi", "m"] {
    for letter in "ABCDEFG".chars {
      for root in ["{letter}b", "{letter}", "{letter}#"] {
        bare = rewrite("Key: {root} {word}{rest}", part).output.replace("<?>", "")
        dressed = before + word + after
        expect rewrite("Key: {root} {dressed}{rest}", part).output.replace("<?>", "")
          == bare.replace(" {word}", " {dressed}")
      }
    }
  }
}

test "a major key is respelled as a major chord is" {
  expect rewrite("Key: B (major)\nKey: B (M)\nKey: B M", Part { to: :b_flat, respell: true }).output
    == "Key: Db (major)\nKey: Db (M)\nKey: Db M"
}

fn respelled(chart: Str) -> Text { rewrite(chart, Part { respell: true }).output }

test "a key guides the chords after it, up to the next key, even within a line" {
  expect respelled("G#7  Key: E Ab7\n\nAb7  Key: F G#7\nG#7")
    == "Ab7  Key: E G#7\n\nG#7  Key: F Ab7\nAb7"
}

test "a key isn't respelled by the key before it" {
  expect respelled("Key: E\nKey: G#\nKey: Ab\nKey: Db minor")
    == "Key: E\nKey: Ab\nKey: Ab\nKey: C# minor"
}

test "chords after a key that's in doubt are respelled by themselves" {
  doubtful = each("H", "E flat", "E9b9")
  expect respelled("Key: E\nKey: {doubtful}\nG#7 Dbm").ends_with("\nAb7 C#m")
}

test "a word for minor decides which diminished chords are in the scale" {
  expect respelled("Key: C\nEbdim") == "Key: C\nD#dim"
  minor = each("Cm", "C minor", "C (minor)")
  expect respelled("Key: {minor}\nD#dim") == "Key: {minor}\nEbdim"
}

test "a symbol that gets one name in two keys is listed once" {
  expect list_notes("G#7\nKey: F\nG#7\nKey: E\nG#7\nKey: Bb\nG#7", Part { respell: true }).output
    == "G#7  Ab7  Ab C Eb Gb\nG#7  G#7  G# B# D# F#\n"
}

test "every key has the same root as its own chord, for every horn, respelled or not" {
  (mode, quality) =
    each(("", ""), (" major", ""), (" M", ""), ("m", "m"), (" minor", "m"), (" Min", "m"))
  part = Part { to: each(Horn.all), respell: each(false, true) }
  for letter in "ABCDEFG".chars {
    for root in ["{letter}b", "{letter}", "{letter}#"] {
      new_root = rewrite(root + quality, part).output.trim_suffix("m")
      expect rewrite("Key: {root}{mode}", part).output == "Key: {new_root}{mode}"
    }
  }
}

test "however the key is named, it and what follows it are treated alike" {
  start = each("key:", "Key of ", "Tempo: 120  Key: ", "Form: A B KEY:", "Slow drag (Key: ")
  part = Part { to: each(Horn.all), respell: each(false, true) }
  for key in ["A", "Bb", "F#m", "B", "C9b9"] {
    for end in ["", " minor", " flat", ", nice and slow", " C7 vamp", " Go easy on it", " [F7]"] {
      usual = "Key: {key}{end}"
      expected = rewrite(usual, part)
      expect rewrite(start + key + end, part)
        == Report { ..expected, output: start + expected.output.trim_prefix("Key: ") }
      expect list_notes(start + key + end, part) == list_notes(usual, part)
    }
  }
}

test "what stands before the key is judged as a line by itself" {
  expect for_trumpet("Bb7 vamp  Key: F, nice and slow").output
    == "C7 vamp<?>  Key: G, nice and slow"
  expect for_trumpet("C7:Key:F") == Report { ..for_trumpet("C7:"), output: "C7<?>:Key:G" }
  expect for_trumpet("A Closer Walk  Key: Bb")
    == Report { ..for_trumpet("A Closer Walk"), output: "A Closer Walk  Key: C" }
}

test "brackets, other words and a Key: among bar lines name no key" {
  expect for_trumpet("[Key: F] [Key of Bb]").output == "[Key: F] [Key of Bb<?>]"
  expect for_trumpet("Monkey: F  Low-key: A slow old drag").output
    == "Monkey: F  Low-key: A slow old drag"
  expect for_trumpet("Play it in the key of F").output == "Play it in the key of F"
  expect for_trumpet("| C | Key: F |\nKey:F | C |").output == "| D | Key<?>: G |\nKey<?>:G | D |"
}

test "a key's heading loses the marks of an earlier run" {
  expect for_trumpet("Key<?> of<?> F7\nKey<?>:F") == Report { output: "Key of G7\nKey:G" }
}

test "chords that share a line with the key are listed" {
  expect list_notes(
    each("Key: F | C7 |", "Key: | C7 |", "Key: F minor C7", "Key of F | C7 |"),
    Part {},
  ) == Report { output: "C7  C7  C E G Bb\n" }
  expect list_notes("Key: F | C9b9 |", Part {}).has_marks
}

test "a generated chart has its chords transposed, and the rest kept as it was written" {
  for_many_songs(song => {
    report = for_trumpet(song.concert)
    expect without_padding(report.output) == without_padding(song.trumpet)
    expect report.has_marks == song.has_marks
  })
}

test "a chart whose chords need no change comes back byte for byte, padding and all" {
  for_many_songs(song => {
    expect rewrite(song.trumpet, Part { from: :b_flat, to: :b_flat }).output == song.trumpet
  })
}

test "a chart is read the same way, whichever of Unicode's line breaks it uses" {
  ending = each("\r\n", "\r", "\u{b}", "\u{c}", "\u{85}", "\u{2028}", "\u{2029}")
  var rng = random.new(1)
  for _ in 0..500 {
    usual = songbook.generate(edit rng).concert.replace("\r", "")
    (other, expected) = (usual.replace("\n", ending), for_trumpet(usual))
    expect for_trumpet(other)
      == Report { ..expected, output: expected.output.replace("\n", ending) }
    expect list_notes(other, Part {}) == list_notes(usual, Part {})
  }
}

test "a generated chart has each of its symbols listed, and nothing else" {
  for_many_songs(song => {
    report = list_notes(song.concert, Part {})
    expect report.output.lines().map(row => "{row.cut_text("  ").0}") == Set.of(song.played).keys()
    expect report.has_marks == song.has_marked_symbol
  })
}

test "whatever stands around a chord, it's never left in the wrong key without a word" {
  chord = each("C", "Bb", "F#m", "E♭", "AΔ", "Gsus", "D7")
  for sign in glue {
    for gap in ["", " "] {
      (start, end) = (sign + gap, gap + sign)
      for text in [chord + end, start + chord, start + chord + end, chord + end + gap + chord] {
        alone = for_trumpet(text)
        expect (text, alone.has_marks or not alone.output.contains(chord)) == (text, true)
        in_prose = for_trumpet("Play {text} until the cue")
        expect (text, in_prose.messages.is_empty()) == (text, false)
      }
    }
  }
}

// Each is the text before and after a word that stands where a section's name could.
const places: List<(Text, Text)> = [
  ("[", "]"),
  ("| % [Vamp on ", "] |"),
  ("Oh when the [", "]saints"),
  ("Key: D [capo, play ", "] nice and slow"),
  ("", ":"),
  ("", ": vamp until the cue"),
  ("  ", ": | % |"),
  ("D.S. to ", ""),
  ("| % D.C. to ", " :|"),
  ("D.S. to letter ", ""),
  ("| % D.C. to LETTER ", " :|"),
  ("| % D.C. al Fine to the top of section ", " :|"),
  ("Play it twice and then D.S. to ", ", nice and slow"),
  ("Form: ", ""),
  ("Form: Intro A ", " B Tag"),
  ("| % (or ", ") |"),
  ("(2nd time: ", ", then stop) | % |"),
]

test "every section's name is the same in every horn's part" {
  (before, after) = each(places.filter(((_, end)) => end != "]saints"))
  part = Part { from: each(Horn.all), to: each(Horn.all), style: :jazz, respell: true }
  start = before.replace("Key: D", rewrite("Key: D", part).output)
  for letter in "ABCDEFG".chars {
    for digit in ["", "1", "2", "3", "4"] {
      name = "{letter}{digit}"
      expect rewrite(before + name + after, part) == Report { output: start + name + after }
    }
  }
}

test "any chord that stands where a section's name could is kept and marked, for every horn" {
  (before, after) = each(places)
  var rng = random.new(1)
  for entry in dictionary.entries {
    for change in dictionary.changes {
      made: List<Text> = if rng.below(2) == 0 { [change] } else { [] }
      chord = one_of(["C", "F#", "Bb", "E♭"], edit rng) + entry.written_with(made, edit rng)

      // C could be a section's name, and in a chart "C7add 9" is two words, and no symbol.
      if chord == "C" or (chord.has(' ') and not chord.ends_with(")")) { continue }
      if chord.has('(') and before.has('(') { continue }  // A cue holds no other bracket.
      for to in Horn.all {
        report = rewrite(before + chord + after, Part { to, style: :jazz, respell: true })
        expect (chord, report.output.contains("{chord}<?>{after}")) == (chord, true)
        expect report.has_marks and report.messages.any(message => message.contains(chord))
      }
    }
  }
}

test "whatever stands around a chord in square brackets, it's marked" {
  chord = each("Bb", "F#m", "E♭", "AΔ", "Gsus", "D7")
  for sign in glue {
    for text in [chord + sign, sign + chord, sign + chord + sign, chord + sign + chord] {
      expect (text, for_trumpet("[Vamp on {text}]").has_marks) == (text, true)
    }
  }
}

// Each chord of the dictionary on each kind of root, in a mix of styles, as one word.
fn for_many_chords(try_chord: fn(Text)) {
  var rng = random.new(1)
  for entry in dictionary.entries {
    for root in ["C", "F", "F#", "Bb", "E♭", "Gx"] {
      for made in [List<Text>(), [one_of(dictionary.changes, edit rng)]] {
        chord = root + entry.written_with(made, edit rng) + one_of(["", "", "/A"], edit rng)
        is_repeat = chord.strip_prefix("Gx")?.parse_digits(10) is not none  // Gx6 is no chord.
        if not chord.has(' ') and not is_repeat { try_chord(chord) }
      }
    }
  }
}

// Each is the text before and after a chord.
const counts: List<(Text, Text)> = [
  ("4x", ""),
  ("x2", ""),
  ("12X", ""),
  ("3×", ""),
  ("", "x4"),
  ("", "x16"),
  ("", "2x"),
  ("2x", "x2"),
]

test "any chord with a count is marked as a whole, and its line is never prose" {
  (start, end) = each(counts + [("4x(", ")"), ("*4x", "*"), ("4x-", ".")])
  for_many_chords(chord => {
    word = start + chord + end
    expect for_trumpet("| {word} |").output == "| {word}<?> |"
    expect for_trumpet("{word} until the cue").output == "{word}<?> until<?> the<?> cue<?>"
    expect list_notes(word, Part {}).has_marks
  })
}

const joined_words: List<(Text, Text)> = [
  ("", "-vamp"),
  ("", "/riff"),
  ("", "+horns"),
  ("", "_tag"),
  ("slow-", ""),
  ("l'intro/", ""),
  ("slow-", "-vamp"),
  ("4x", "-vamp"),
]

test "where a section's name could stand, a chord is marked whatever is joined to it" {
  (before, after) = each(("[", "]"), ("", ": | % |"), ("Go to ", ""), ("Form: A ", " B"))
  for (start, end) in counts + joined_words {
    for_many_chords(chord => {
      if chord == "Co" { return }  // The next test has it.
      word = start + chord + end

      // These could be sections' names, as in "Form: A/B/A".
      is_name = chord is "C" | "F" or (chord is "C/A" | "F/A" and word.count("/") > 1)
      mark = if is_name { "" } else { "<?>" }
      expect for_trumpet(before + word + after).output == before + word + mark + after
    })
  }
}

test "a section's name, Co, Do or Go isn't marked for what's joined to it" {
  for (start, end) in counts + joined_words {
    for name in ["A", "G", "B2", "E4", "Do", "Go", "Intro"] {
      chart = "[{start}{name}{end}]"
      expect for_trumpet(chart) == Report { output: chart }
    }
  }

  form = "Form: A-A-B-A A/B/A Intro/A/B A--B Dom's Co-writer Smith/Co Cox2 4xCo"
  expect for_trumpet(form) == Report { output: form }
}

test "a generated chart that's moved up a tone reads as the trumpet's part did" {
  for_many_songs(song => {
    report = in_key("Key: Ab\n{song.concert}", Key { tonic: Note(:b, -1) })
    expect without_padding(report.output) == without_padding("Key: Bb\n{song.trumpet}")
    expect report.has_marks == song.has_marks
  })
}

test "a generated chart is moved from its own key, unless it has a heading that's unclear" {
  for_many_songs(song => {
    up_a_tone = Key { tonic: Note(:b, -1), is_minor: song.is_minor else false }
    change = key_change.find("{song.concert}\nKey: Ab", :c, up_a_tone) catch :unclear(line_number) {
      expect song.concert.lines()[line_number - 1].lower_ascii().contains("key")
      return
    }

    expect change == key_change.KeyChange { from: Note(:a, -1), to: up_a_tone.tonic }
  })
}

// The words of a chart that are meant as chords, in order, with their marks.
fn chords_in(chart: Str) -> List<Text> {
  line.split(chart).flat_map(text => {
    words = line.read(text).pieces.filter(piece => piece.kind == :word and not piece.is_key)
    words.map(piece => "{piece.text}")
  })
}

test "notes and chart give each chord the same name" {
  var rng = random.new(1)
  for _ in 0..3_000 {
    var chart = "Key: C\n"
    for _ in 0..12 {
      start = one_of(["", "", "", "Key: "], edit rng)
      rest = one_of(["", "m", "dim7", "/G#", "9b9", " flat", " minor"], edit rng)
      chart.add("{start}{any_tonic(edit rng)}{rest}" + one_of(["\n", "  ", " | "], edit rng))
    }

    part = Part {
      to: Horn.all[rng.below(3)],
      respell: rng.below(4) > 0,
      change: key_change.find(chart, :c, Key { tonic: any_tonic(edit rng) }),
    }

    (given, names) = (chords_in(chart), chords_in(rewrite(chart, part).output))
    pairs = List.filled_by(given.size, at => "{given[at]} {names[at]}")
    rows = list_notes(chart, part).output.lines().map(row => row.words().list()[..2].join(" "))
    expect (chart, rows) == (chart, Set.of(pairs).keys())
  }
}
