import ./suffix as reader

fn read(text: Str) -> Stack {
  found = reader.parse(text) else panic("can't read the suffix {text}")
  words.chord(found)
}

// Each row is a suffix, then its standard name, then its jazz name.
fn expect_names(rows: [(Text, Text, Text)]) {
  for (given, standard, jazz) in rows {
    expect (suffix(read(given), :standard), suffix(read(given), :jazz)) == (standard, jazz)
  }
}

test "common chords have their usual names" {
  expect_names([
    ("maj", "", ""),
    ("min", "m", "-"),
    ("mb5", "dim", "°"),
    ("+5", "aug", "+"),
    ("69", "6/9", "6/9"),
    ("mi7", "m7", "-7"),
    ("Δ", "maj7", "Δ7"),
    ("mM7", "m(maj7)", "-Δ7"),
    ("ø", "m7b5", "ø7"),
    ("o7", "dim7", "°7"),
    ("+7", "7#5", "7#5"),
    ("sus9", "9sus4", "9sus4"),
    ("no3", "5", "5"),
    ("alt", "7alt", "7alt"),
  ])
}

test "a chord is named for its highest unbroken natural tone" {
  expect_names([
    ("7(9)", "9", "9"),
    ("7(b9,13)", "13b9", "13b9"),
    ("7(13)", "7(add13)", "7(add13)"),
    ("m13no11", "m9(add13)", "-9(add13)"),
  ])
}

test "changes have brackets unless one alone reads well" {
  expect_names([
    ("7(+9)", "7#9", "7#9"),
    ("(9)", "add9", "add9"),
    ("madd9", "m(add9)", "-(add9)"),
    ("-5", "(b5)", "(b5)"),
    ("7#11b9omit5", "7(b9,#11,no5)", "7(b9,#11,no5)"),
    ("mM9#11", "m(maj9,#11)", "-Δ9#11"),
  ])
}

// Every way to fill these degrees: each is left out, or has one of its tones, or both altered 9ths.
fn fillings(degrees: [Degree]) -> List<List<Tone>> {
  degree = degrees.last() else return [[]]
  var choices: List<List<Tone>> = [[]]
  for tone in Tone.all {
    if tone.degree == degree { choices.push([tone]) }
  }

  if degree == :ninth { choices.push([:flat_ninth, :sharp_ninth]) }
  fillings(degrees[..degrees.size - 1]).flat_map(lower => choices.map(choice => lower + choice))
}

test "every possible chord reads back from its name, in each style" {
  set_time_limit(120s)
  every_chord = fillings(Degree.all)
  expect every_chord.size == 77_760
  for tones in every_chord {
    chord = stack.resolve(stack.Request { named: Set.of(tones) })
    for style in Style.all {
      name = suffix(chord, style)
      expect read(name).tones == tones
      expect note.read_start("C{name}") == (note.Note(:c, 0), name[..])
    }
  }
}
