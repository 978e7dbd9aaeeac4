// Each word, whether it has any symbol, a symbol and a count, and a sure chord.
const answers: List<(Text, Bool, Bool, Bool)> = [
  ("F7", true, false, true),
  ("Bb-Eb", true, false, true),
  ("Bb/riff", true, false, true),
  ("A", true, false, false),
  ("Go", true, false, false),
  ("Co-writer", true, false, false),
  ("4xF7", false, true, true),
  ("Ax2", false, true, false),
  ("walk", false, false, false),
  ("x2", false, false, false),
]

test "the searches differ over sections' names, English and counts" {
  (word, has_any, has_counted, has_sure) = each(answers)
  expect has_any_symbol(word) == has_any
  expect has_symbol_and_count(word) == has_counted
  expect has_sure_chord(word) == has_sure
}
