import random
import ./chart { rewrite }
import ./dictionary { one_of }
import ./horn { Horn }
import ./naming { Style }
import ./part { Part }
import ./samples { for_trumpet }

test "bar lines that lined up still do, and go back as they were" {
  concert = """
    |: Bb7#9 | E7 A7 | CΔ7  |
    [B]
    |  F-7   | %     | Bb  :|
    |  Eb    |
    """
  trumpet = """
    |: C7#9 | F#7 B7 | DΔ7  |
    [B]
    |  G-7  | %      | C   :|
    |  F    |
    """
  expect rewrite(concert, Part { to: :b_flat, style: :jazz }).output == trumpet
  expect rewrite(trumpet, Part { from: :b_flat, style: :jazz }).output == concert
}

// The columns of a line's bar lines, on a screen with a tab stop every 8 columns.
fn strokes(text: Str) -> List<Int> {
  var columns = List<Int>(), column = 0
  for c in text.chars {
    if c == '|' { columns.push(column) }
    column += 1
    while c == '\t' and column % 8 != 0 { column += 1 }
  }

  columns
}

test "any grid of bars stays a grid, with a space before each bar line" (
  seed: u64,
  to: Horn,
  style: Style,
  respell: Bool,
) {
  var rng = random.new(seed), chart = ""
  for _ in 0..4 {
    chart.add(one_of(["|  ", "|: "], edit rng))
    for _ in 0..4 {
      beats = one_of(["", "%", "E A", "Bb7 Eb7", "F#ø", "C-Δ9", "D♭6/9", "C9b9", "H7"], edit rng)
      chart.add(beats.pad_end(8) + one_of([" |  ", " |: ", ":|  "], edit rng))
    }

    chart.add("\n")
  }

  output = rewrite(chart, Part { to, style, respell }).output
  rows = output.lines().map(row => strokes(row))
  expect rows.size == 4 and rows.all(row => row.size == 5 and row == rows[0])
  expect output.count(" |") + output.count(" :|") == 16
}

test "a grid that's laid out with any mix of tabs and spaces stays a grid" (
  seed: u64,
  to: Horn,
  style: Style,
) {
  var rng = random.new(seed), chart = ""
  for _ in 0..4 {
    for _ in 0..4 {
      // Each half of a bar is 8 columns wide.
      for start in ["| ", ""] {
        half = start + one_of(["", "%", "E A", "Bb7", "F#ø", "Eb7#9", "A-Δ9", "Dm7b5"], edit rng)
        chart.add(one_of(["{half}\t", half.pad_end(8), half.pad_end(7) + "\t"], edit rng))
      }
    }

    chart.add("|\n")
  }

  expect chart.lines().all(row => strokes(row) == [0, 16, 32, 48, 64])
  rows = rewrite(chart, Part { to, style }).output.lines().map(row => strokes(row))
  expect rows.size == 4 and rows.all(row => row.size == 5 and row == rows[0])
}

test "bar lines that were lined up by tabs aren't pushed apart" {
  expect for_trumpet("| Bb7\t| Eb7\t|\n| F#7\t| B7\t|").output == "| C7\t| F7\t|\n| G#7\t| C#7\t|"
}

test "bar lines that didn't line up keep their spacing" {
  expect for_trumpet("| Bb7 |E7|\n| E7   | A |").output == "| C7 |F#7|\n| F#7   | B |"
}

test "an empty bar doesn't close up" {
  expect for_trumpet("| |\n|C|\n").output == "| |\n|D|\n"
  expect for_trumpet("A: |\nEb7|").output == "A: |\nF7 |"
}

test "bar lines still line up when a cue loses its marks" {
  expect for_trumpet("| F (break<?>) | C |\n| Bb           | C |").output
    == "| G (break) | D |\n| C         | D |"
}
