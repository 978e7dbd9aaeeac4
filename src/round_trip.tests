// Takes charts to another horn or key, and back (rules 3 and 9 in NOTES.md).
import random
import ./chart { rewrite }
import ./dictionary { one_of }
import ./horn { Horn }
import ./key { Key }
import ./line
import ./line_breaks
import ./marks
import ./naming { Style }
import ./part { Part }
import ./samples { any_chart, any_tonic, chart_from, in_key }
import ./symbol

// What each word that's meant as a chord or modifies a key is read as, in order.
fn readings(chart: Str) -> List<symbol.Symbol?> {
  line_breaks.split(chart).flat_map(text => {
    words = line.read(text).pieces.filter(piece => piece.kind is :word | :key_modifier)
    words.map(piece => symbol.parse(marks.remove(piece.text)))
  })
}

fn expect_round_trip(chart: Str, from: Horn, to: Horn, style: Style) {
  there = rewrite(chart, Part { from, to, style })
  back = rewrite(there.output, Part { from: to, to: from })
  expect (chart, readings(back.output)) == (chart, readings(chart))
  expect back.output.replace(" ", "") == rewrite(chart, Part {}).output.replace(" ", "")
  expect back.has_marks == there.has_marks

  // Another run changes nothing, so marks don't pile up.
  expect rewrite(there.output, Part { from: to, to, style }).output == there.output
}

test "transposing a chart and then back restores every chord" (
  choices: List<u8>,
  from: Horn,
  to: Horn,
  style: Style,
) {
  expect_round_trip(chart_from(choices), from, to, style)
}

test "many short charts come back from transposing" {
  var rng = random.new(1)
  for _ in 0..50_000 {
    expect_round_trip(any_chart(12, edit rng), :c, :e_flat, :jazz)
  }
}

test "chords come back from transposing around cues, and what could almost be cues" {
  var rng = random.new(1)
  for _ in 0..20_000 {
    var chart = ""
    for end in [one_of([" (a", "(2", " (to ", " [ (on "], edit rng), ")", "] |"] {
      scrap_count = rng.below(4)
      chart.add(any_chart(scrap_count, edit rng) + end)
    }

    expect_round_trip(chart, :c, :e_flat, :jazz)
  }
}

test "a chart comes back from transposing if a stray mark in a cue hides a flat sign" {
  expect_round_trip("Key: x (to <?>b) C#] |", :c, :e_flat, :jazz)
}

test "a chord comes back from transposing if only its brackets stop those around it being a cue" {
  expect_round_trip(each("13 (to  F#(o))-] |", "| (1. Gm7 C7(b9)) |"), :c, :e_flat, :jazz)
}

test "any chord comes back from transposing, in any round brackets among bars" {
  (before, after) = each(("(1. ", ")"), ("(or Gm7 ", " twice)"), ("(", ")"), ("(or (", "))"))
  style = each(Style.all)
  var rng = random.new(1)
  for entry in dictionary.entries {
    for change in dictionary.changes {
      expect_round_trip(
        "| {before}F{entry.written_with([change], edit rng)}{after} |",
        :c,
        :b_flat,
        style,
      )
    }
  }
}

test "a chart comes back from transposing if a sign in a jump loses a mark" {
  expect_round_trip("Go  D.S. to  (or :)4x<?>", :c, :e_flat, :jazz)
}

test "any text survives the round trip" (chart: Text) {
  expect_round_trip(chart, :e_flat, :b_flat, :jazz)
}

// What may follow a key, and whether that makes it minor.
const modes: List<(Text, Bool)> = [
  (" ", false),
  ("7 major ", false),
  (" M ", false),
  ("- ", true),
  (" m ", true),
  (" (minor) ", true),
]

test "moving a chart to another key and back restores every chord" {
  var rng = random.new(1)
  for _ in 0..20_000 {
    (mode, is_minor) = modes[rng.below(modes.size)]
    (home, away) = (any_tonic(edit rng), any_tonic(edit rng))
    (from, to) = (Horn.all[rng.below(3)], Horn.all[rng.below(3)])

    rest = one_of(["\n", "| "], edit rng) + any_chart(12, edit rng)
    chart = "Key: {home.moved(from.fifths)}{mode}{rest}"
    there = in_key(chart, Key { tonic: away, is_minor }, Part { from, to, style: :jazz })
    back = in_key(there.output, Key { tonic: home, is_minor }, Part { from: to, to: from })
    expect (chart, readings(back.output)) == (chart, readings(chart))
    expect back.output.replace(" ", "") == rewrite(chart, Part {}).output.replace(" ", "")
  }
}
