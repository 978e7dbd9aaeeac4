fn read(text: Str) -> Symbol { parse(text) else panic("can't read {text}") }

fn spell(text: Str) -> Text {
  symbol = read(text)
  :playable(chord) = symbol.body else return "contradictory"
  notes(symbol.root, chord).map(each_note => "{each_note}").join(" ")
}

test "the spec's symbols" {
  expect spell("Bb7#9") == "Bb D F Ab C#"
  expect spell("F-7") == "F Ab C Eb"
  expect spell("C6/9") == "C E G A D"
  expect spell("D") == "D F# A"
}

test "a slash means a bass note only when a note name follows it" {
  expect read(each("C6/9", "Cm/maj7", "C7/b9", "C7/#9", "C/Add9")).bass is none
  expect read("C7/Bb").bass == Note(:b, -1)
  expect read("C6/9/E") == Symbol { ..read("C6/9"), bass: Note(:e, 0) }
}

// A capital from A to G, and then only sharps or only flats.
fn is_note_name(text: Str) -> Bool {
  if text.get(0) is not some('A'..='G') { return false }
  signs = text[1..]
  signs.chars.all(c => c is '#' | '♯' | 'x') or signs.chars.all(c => c is 'b' | '♭')
}

test "any short text after a slash is a bass just when it's a note name" {
  scraps: List<Text> = [
    "", "A", "B", "C", "D", "E", "F", "G", "H", "a", "e", "b", "♭", "#", "♯", "x", "9", "5", "m",
    "M", "dd", "lt", "+", "-", " ", "(", ")",
  ]

  endings = scraps.flat_map(a => scraps.flat_map(b => scraps.map(c => a + b + c)))
  upper = each("C", "F#m7", "C6/9", "Bb9b9")
  for ending in Set.of(endings) {
    found = parse("{upper}/{ending}")
    expect (ending, found?.bass is not none) == (ending, is_note_name(ending))
    if found is some(chord) and chord.bass is some(bass) {
      expect chord == Symbol { ..read(upper), bass }
      expect "{bass}" == ending.replace("♭", "b").replace("♯", "#").replace("x", "##")
    }
  }
}

test "a slash before anything else isn't guessed at" {
  expect parse(each("C/", "C/e", "C/H", "C/Bb7", "C/E/G", "/E")) is none
}

test "the root takes every accidental that it can" {
  expect spell("Cb5") == "Cb Gb"
  expect spell("C(b5)") == "C E Gb"
  expect spell("F#b5") == "F# A# C"
}

test "a natural sign straight after the root isn't guessed at" {
  expect parse(each("B♮", "B♮7", "B♮9", "Bb♮7")) is none
  expect spell("Bm♮7") == "B D F# A#"
}

test "an x is a double sharp, unless the symbol could be a letter and a count of repeats" {
  for letter in "ABCDEFG".chars {
    for count in 0..100 {
      expect (count, parse("{letter}x{count}")) == (count, none)
      for rest in ["m{count}", "{count}b9", "{count}/9", "{count}/E", "({count})", ""] {
        expect parse("{letter}x{rest}") == parse("{letter}##{rest}")
      }

      expect parse("{letter}𝄪{count}") == parse("{letter}##{count}")
    }
  }
}

test "a root with any accidentals, an x and a number could be a repeat" {
  expect parse(each("F#", "F♯", "F##", "Fx", "F𝄪", "Bb") + each("x2", "x4", "x7", "x13")) is none
  expect parse("F#xm7") == read("F###m7")
}

test "a contradictory suffix is kept as written, and clear of the root" {
  expect read("Cmin7sus4/G").name(:jazz) == "Cmin7sus4/G"
  expect read("CM7(b7)").name(:standard) == "CM7(b7)"
  expect read("F#b5#5").name(:standard) == "F#(b5#5)"
}
