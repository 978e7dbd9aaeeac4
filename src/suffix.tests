import random
import ./dictionary

// The tones of a suffix as a player would list them, such as "1 b3 5".
fn formula(text: Str) -> Text {
  found = parse(text) else return "unreadable"
  resolved = words.chord(found) catch _ { return "contradictory" }
  resolved.tones
    .map(tone => {
      sign = if tone.sharps < 0 { "b" } else { "#" }
      "{sign.repeat(tone.sharps.abs())}{tone.degree.number}"
    })
    .join(" ")
}

fn expect_formula(expected: Str, spellings: [Text]) {
  for spelling in spellings {
    expect "C{spelling} is {formula(spelling)}" == "C{spelling} is {expected}"
  }
}

test "every chord in the dictionary has its tones, with up to two changes, in any style" {
  set_time_limit(120s)
  var rng = random.new(1)
  for entry in dictionary.entries {
    for first in dictionary.changes {
      for second in dictionary.changes {
        made: List<Text> = if first == second { [first] } else { [first, second] }
        expect_formula(entry.tones_with(made), [entry.written_with(made, edit rng)])
      }
    }

    for _ in 0..200 {
      expect_formula(entry.tones_with([]), [entry.written_with([], edit rng)])
    }
  }
}

// The ways that books and players write an altered tone, whether or not they can be read here.
fn ways_to_write(change: Str) -> List<Text> {
  signs: List<Text> = if change.starts_with("#") {
    ["#", "+", "aug"]
  } else {
    ["b", "-", "m", "min", "dim", "°"]
  }

  number = change[1..]
  signs.flat_map(sign => {
    (before, after) = ("{sign}{number}", "{number}{sign}")
    [before, "({before})", "/{before}", "({after})", "/{after}", "add{after}"]
  })
}

test "however an altered tone is written, it's read as that tone or else marked" {
  change = each("#4", "b5", "#5", "b6", "b9", "#9", "#11", "b13")
  for entry in dictionary.entries {
    var heads: List<Text> = [entry.quality + entry.number]
    if entry.number == "maj7" { heads.push("{entry.quality}Δ") }
    if heads == [""] { continue }  // A sign straight after the root is the chord's quality.
    for written in heads.flat_map(head => ways_to_write(change).map(way => head + way)) {
      if formula(written) is "unreadable" | "contradictory" { continue }
      expect_formula(entry.tones_with([change]), [written])
    }
  }
}

test "no minor chord with a number is read with a sign for diminished after it, in any style" {
  sign = each("dim", "Dim", "o", "°", "º")
  var rng = random.new(1)
  for entry in dictionary.entries {
    if entry.quality != "m" or entry.number.is_empty() { continue }
    for change in dictionary.changes {
      for head in [entry.written_with([], edit rng), entry.written_with([change], edit rng)] {
        expect_formula("unreadable", [head + sign, "{head}({sign})", "{head}/{sign}"])
        expect_formula("unreadable", ["{head}{sign}({change})"])
      }
    }
  }

  expect_formula("1 b3 b5 bb7", ["7{sign}", "m{sign}7"])
}

test "a sign for major means the same on either side of its number" {
  sign = each("M", "maj")
  for entry in dictionary.entries {
    number = entry.number.strip_prefix("maj") else continue
    for change in dictionary.changes {
      expect_formula(entry.tones_with([change]), ["{entry.quality}{number}{sign}({change})"])
    }
  }
}

test "triads" {
  expect_formula("1 3 5", ["", "maj", "M", "Maj", "major"])
  expect_formula("1 b3 5", ["m", "-", "mi", "min", "MI", "Min", "minor", "−"])
  expect_formula("1 b3 b5", ["dim", "°", "o", "mb5", "m(-5)"])
  expect_formula("1 3 #5", ["aug", "+", "+5", "(#5)", "aug5"])
  expect_formula("1 3 b5", ["(b5)", "-5"])
}

test "sixths" {
  expect_formula("1 3 5 6", ["6", "maj6", "M6", "add6"])
  expect_formula("1 3 5 6 9", ["6/9", "69", "6add9", "6(9)", "maj6/9"])
  expect_formula("1 b3 5 6 9", ["m6/9", "-69"])
}

test "sevenths" {
  expect_formula("1 3 5 b7", ["7", "dom7"])
  expect_formula("1 b3 5 b7", ["m7", "-7", "mi7", "m(7)"])
  expect_formula("1 3 5 7", ["maj7", "M7", "Δ", "Δ7", "^7", "ma7", "MA7", "7M", "maj(7)"])
  expect_formula("1 b3 5 7", ["m(maj7)", "mM7", "-Δ", "m/maj7", "minmaj7", "m#7", "m(+7)"])
  expect_formula("1 b3 b5 b7", ["m7b5", "-7-5", "ø", "ø7", "m7(♭5)"])
  expect_formula("1 b3 b5 bb7", ["dim7", "°7", "o7", "7dim"])
  expect_formula("1 3 #5 b7", ["7#5", "+7", "7+", "7+5", "aug7", "7aug"])
}

test "extensions" {
  expect_formula("1 3 5 b7 9", ["9", "7(9)", "7/9", "7add9"])
  expect_formula("1 3 5 7 9", ["maj9", "Δ9", "Δ(9)", "9maj7", "9maj(7)"])
  expect_formula("1 3 5 b7 9 11", ["11"])
  expect_formula("1 3 5 b7 9 13", ["13"])
  expect_formula("1 b3 5 b7 9 11 13", ["-13"])
  expect_formula("1 3 5 b7 13", ["7(13)"])
}

test "altered tones" {
  expect_formula("1 3 5 b7 #9", ["7#9", "7+9", "7(#9)", "7♯9", "7/#9"])
  expect_formula("1 3 5 b7 b9 #11", ["7b9#11", "7(b9,#11)", "7(b9, #11)", "7(b9)(#11)", "7-9+11"])
  expect_formula("1 3 5 b7 b9 13", ["13b9"])
  expect_formula("1 3 b7 b9 #9 #11 b13", ["7alt", "alt"])
}

test "a leading sign is the chord's quality" {
  expect_formula("1 b3 5 b7 9", ["-9"])
  expect_formula("1 3 #5 b7 9", ["+9"])
  expect_formula("1 3 5 b9", ["(-9)"])
}

test "added, suspended and omitted tones" {
  expect_formula("1 3 5 9", ["add9", "(9)", "(add 9)", "/9", "Madd9"])
  expect_formula("1 b3 5 9", ["madd9", "m(add9)", "-(9)"])
  expect_formula("1 2 3 5", ["2", "add2"])
  expect_formula("1 4 5", ["sus", "sus4", "4", "sus4(no3)"])
  expect_formula("1 2 5", ["sus2"])
  expect_formula("1 2 4 5", ["sus2sus4", "sus24"])
  expect_formula("1 4 5 b7 9", ["9sus4", "9sus", "sus9"])
  expect_formula("1 5", ["5", "no3", "(omit 3rd)"])
  expect_formula("1 3 b7 9", ["9(no5)", "9omit5"])
  expect_formula("3 5 b7 9", ["9(no root)"])
}

test "rarer spellings" {
  expect_formula("1 3 5 b7 11", ["7(11)", "7/11"])
  expect_formula("1 3 b7", ["7(no 5th)", "7(no 2nd, no 5th)"])
  expect_formula("1 4 5 #9", ["sus4+9"])
  expect_formula("1 b3 #5", ["maug"])
  expect_formula("1 b3 b7 b9 #9 #11 b13", ["malt"])
}

test "contradictions" {
  expect_formula("contradictory", ["majmin", "mM", "majm7", "m(add3)", "m7sus4", "m(no3)"])
  expect_formula("contradictory", ["7b5#5", "dimaug", "+b5", "dim(no5)", "5(b5)"])
  expect_formula("contradictory", ["7maj7", "m7(maj7)", "maj7alt", "7(no7)"])
  expect_formula("contradictory", ["9b9", "9#9", "11#11", "13b13", "add9no9"])
}

test "a bare sus asks for the 4th as sus4 does, unless a sharp 4th is given" {
  expect_formula("contradictory", ["sus(no4)", "sus4(no4)", "sus#4(no4)"])
  expect_formula("1 #4 5", ["sus#4"])
}

test "a number that follows its quality inside brackets is still the chord's height" {
  expect_formula("1 b3 5 b7 9", ["(m9)", "/m9"])
  expect_formula("1 4 5 b7 9", ["(sus9)"])
}

test "a bare number after an omission is too unclear to read" {
  expect_formula("unreadable", ["13(no9,11)", "7(no3/9)"])
  expect_formula("1 3 5 b7 13", ["13(no9,no11)"])
}

test "a + after a bare triangle alters a tone, as it does after maj7" {
  expect_formula("1 3 5 7 #11", ["Δ+11", "Δ7+11"])
  expect_formula("1 3 #4 5 7", ["Δ+4"])
  expect_formula("1 3 #5 7", ["Δ+", "Δ+5"])
}

test "a sign that could belong to the chord or to one of its tones is too unclear to read" {
  expect_formula("unreadable", ["9aug11", "7aug9", "7(m9)", "7dim9", "sus+4", "m+7", "Δ+7"])
  expect_formula("unreadable", ["7(9+)", "7/11+", "add9+", "7(9m)", "7(13M)", "m(7+)"])
  expect_formula("unreadable", ["maj-7", "dim-7", "sus(2)"])
}

test "the same signs are read where they can mean only one thing" {
  expect_formula("1 3 #5 b7 9", ["aug9", "9+", "9aug", "7+(9)", "7(9)+", "7(9+5)", "7add9aug5"])
  expect_formula("1 3 #5 b7 b9", ["7b9+"])
  expect_formula("1 3 5 7 9", ["add9maj7"])
  expect_formula("1 3 9", ["add9omit5"])
  expect_formula("1 b3 5 b7", ["m-7", "7m"])
  expect_formula("1 4 5 b9", ["sus-9"])
}

test "the M of 7M describes the 7th, and not the 3rd" {
  expect_formula("1 b3 5 7", ["m7M", "m(7M)", "-7maj"])
  expect_formula("1 4 5 7", ["7Msus4"])
}

test "nonsense" {
  expect_formula("unreadable", ["8", "77", "07", "7b", "7-", "add", "no", "add8", "7b11"])
  expect_formula("unreadable", ["7(b9", "7b9)", "()", "7/", "/3", "/5", "/e", "7,,9"])
  expect_formula("unreadable", ["mm", "oom", "lues", "7Bb9", "99999999999999999999"])
}

test "any text is read or refused without a crash" (text: Text) { _ = formula(text) }
