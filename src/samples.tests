// What the tests of whole charts share.
import random
import ./chart { rewrite }
import ./key { Key }
import ./key_change
import ./note { Letter, Note }
import ./part { Part }
import ./report { Report }
import ./songbook

pub fn for_trumpet(chart: Str) -> Report { rewrite(chart, Part { to: :b_flat }) }

// What a writer, or a word processor, might put between chords or around them.
pub const glue: List<Text> = [
  "-",
  "--",
  "–",
  ",",
  ";",
  ".",
  "...",
  "/",
  "\\",
  "*",
  "_",
  "!",
  "?",
  "'",
  "\"",
  "\{",
  "}",
  "<",
  ">",
  "→",
  "│",
  "‖",
  "𝄆",
  "♮",
  "\u{200b}",
  "\u{fe0f}",
]

// Charts are generated from these, so that they often hold chords, and near misses.
pub const scraps: List<Text> = [
  " ", " ", " ", " ", "\n", "|", " | ", ":", "(", ")", "[", "]", "/", ",", "%", "<?>", "<!>", " C",
  " F#", " Bb", " E", "A", "G", "#", "b", "x", "m", "-", "+", "maj", "Δ", "o", "sus", "add", "no",
  "3", "5", "6", "7", "9", "13", "b5", "#5", "b9", "/E", "6/9", "(b9, #11)", " walk", "Key: ",
  " D.S. to ", "Form: ", " Key:", "Key of ", "letter ", " Go", " to ", " D.S. ",
]

pub fn chart_from(choices: [u8]) -> Text {
  choices.map(choice => scraps[Int(choice) % scraps.size]).join("")
}

pub fn any_chart(scrap_count: Int, edit rng: random.Rng) -> Text {
  chart_from(List.filled_by(scrap_count, _ => u8(rng.below(256))))
}

pub fn any_tonic(edit rng: random.Rng) -> Note { Note(Letter.all[rng.below(7)], rng.below(3) - 1) }

pub fn in_key(chart: Str, new_key: Key, part: Part = Part {}) -> Report {
  rewrite(chart, Part { ..part, change: key_change.find(chart, part.from, new_key) })
}

pub fn for_many_songs(try_song: fn(songbook.Song)) {
  var rng = random.new(1)
  for _ in 0..5_000 { try_song(songbook.generate(edit rng)) }
}

// Removes the spaces before each bar line, which are the only spacing that may change.
pub fn without_padding(chart: Str) -> Text {
  var text: Text = chart
  for bar in ["|", ":|"] {
    while text.contains(" {bar}") { text = text.replace(" {bar}", bar) }
  }

  text
}
