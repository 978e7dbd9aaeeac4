// How a chart's keys are respelled, and how they guide the chords after them.
import random
import ./chart { list_notes, rewrite }
import ./dictionary { one_of }
import ./horn { Horn }
import ./key { Key }
import ./key_change
import ./line
import ./line_breaks
import ./part { Part }
import ./samples { any_tonic }

test "a minor key is respelled as a minor key" {
  expect rewrite("Key: B minor\n| Bm |", Part { to: :b_flat, respell: true }).output
    == "Key: C# minor\n| C#m |"
}

test "brackets or a full stop on the word for minor never change the name that its key gets" {
  (before, after) = each(("(", ")"), ("", "."), ("(", ".)"), ("(", ")."), ("( ", " )"))
  part = Part { to: each(Horn.all), respell: true }
  rest = each("\n", " | ") + "Ab7 F#7 Ebdim"
  for word in ["minor", "Minor", "MIN", "mi", "m"] {
    for letter in "ABCDEFG".chars {
      for root in ["{letter}b", "{letter}", "{letter}#"] {
        bare = rewrite("Key: {root} {word}{rest}", part).output.replace("<?>", "")
        dressed = before + word + after
        expect rewrite("Key: {root} {dressed}{rest}", part).output.replace("<?>", "")
          == bare.replace(" {word}", " {dressed}")
      }
    }
  }
}

test "a major key is respelled as a major chord is" {
  expect rewrite("Key: B (major)\nKey: B (M)\nKey: B M", Part { to: :b_flat, respell: true }).output
    == "Key: Db (major)\nKey: Db (M)\nKey: Db M"
}

test "every key has the same root as its own chord, for every horn, respelled or not" {
  (mode, quality) =
    each(("", ""), (" major", ""), (" M", ""), ("m", "m"), (" minor", "m"), (" Min", "m"))
  part = Part { to: each(Horn.all), respell: each(false, true) }
  for letter in "ABCDEFG".chars {
    for root in ["{letter}b", "{letter}", "{letter}#"] {
      new_root = rewrite(root + quality, part).output.trim_suffix("m")
      expect rewrite("Key: {root}{mode}", part).output == "Key: {new_root}{mode}"
    }
  }
}

fn respelled(chart: Str) -> Text { rewrite(chart, Part { respell: true }).output }

test "a key guides the chords after it, up to the next key, even within a line" {
  expect respelled("G#7  Key: E Ab7\n\nAb7  Key: F G#7\nG#7")
    == "Ab7  Key: E G#7\n\nG#7  Key: F Ab7\nAb7"
}

test "a key isn't respelled by the key before it" {
  expect respelled("Key: E\nKey: G#\nKey: Ab\nKey: Db minor")
    == "Key: E\nKey: Ab\nKey: Ab\nKey: C# minor"
}

test "chords after a key that's in doubt are respelled by themselves" {
  doubtful = each("H", "E flat", "E9b9")
  expect respelled("Key: E\nKey: {doubtful}\nG#7 Dbm").ends_with("\nAb7 C#m")
}

test "a word for minor decides which diminished chords are in the scale" {
  expect respelled("Key: C\nEbdim") == "Key: C\nD#dim"
  minor = each("Cm", "C minor", "C (minor)")
  expect respelled("Key: {minor}\nD#dim") == "Key: {minor}\nEbdim"
}

test "a symbol that gets one name in two keys is listed once" {
  expect list_notes("G#7\nKey: F\nG#7\nKey: E\nG#7\nKey: Bb\nG#7", Part { respell: true }).output
    == "G#7  Ab7  Ab C Eb Gb\nG#7  G#7  G# B# D# F#\n"
}

// The words of a chart that `notes` should list, in order, with their marks.
fn chords_in(chart: Str) -> List<Text> {
  line_breaks.split(chart).flat_map(text => {
    words = line.read(text).pieces.filter(piece => piece.kind is :word | :key_modifier)
    words.filter(piece => not piece.is_key()).map(piece => "{piece.text}")
  })
}

test "notes and chart give each chord the same name" {
  var rng = random.new(1)
  for _ in 0..3_000 {
    var chart = "Key: C\n"
    for _ in 0..12 {
      start = one_of(["", "", "", "Key: "], edit rng)
      rest = one_of(["", "m", "dim7", "/G#", "9b9", " flat", " minor"], edit rng)
      chart.add("{start}{any_tonic(edit rng)}{rest}" + one_of(["\n", "  ", " | "], edit rng))
    }

    part = Part {
      to: Horn.all[rng.below(3)],
      respell: rng.below(4) > 0,
      change: key_change.find(chart, :c, Key { tonic: any_tonic(edit rng) }),
    }

    (given, names) = (chords_in(chart), chords_in(rewrite(chart, part).output))
    pairs = List.filled_by(given.size, at => "{given[at]} {names[at]}")
    rows = list_notes(chart, part).output.lines().map(row => row.words().list()[..2].join(" "))
    expect (chart, rows) == (chart, Set.of(pairs).keys())
  }
}
