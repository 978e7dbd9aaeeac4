// A chord dictionary, written as a player would write one, that shares nothing with the code.
//
// A formula such as "(1) b3 (5) b7" lists a chord's tones. Those in brackets give way to a change.
import random { Rng }

pub data Entry { quality: Text, number: Text, formula: Text }

const rows: List<(Text, Text, Text)> = [
  ("", "", "(1) (3) (5)"),
  ("", "6", "(1) (3) (5) 6"),
  ("", "6/9", "(1) (3) (5) 6 9"),
  ("", "7", "(1) (3) (5) b7"),
  ("", "9", "(1) (3) (5) (b7) 9"),
  ("", "11", "(1) (3) (5) (b7) (9) 11"),
  ("", "13", "(1) (3) (5) (b7) (9) 13"),
  ("", "maj7", "(1) (3) (5) 7"),
  ("", "maj9", "(1) (3) (5) 7 9"),
  ("", "maj11", "(1) (3) (5) 7 (9) 11"),
  ("", "maj13", "(1) (3) (5) 7 (9) 13"),
  ("m", "", "(1) b3 (5)"),
  ("m", "6", "(1) b3 (5) 6"),
  ("m", "6/9", "(1) b3 (5) 6 9"),
  ("m", "7", "(1) b3 (5) b7"),
  ("m", "9", "(1) b3 (5) (b7) 9"),
  ("m", "11", "(1) b3 (5) (b7) (9) 11"),
  ("m", "13", "(1) b3 (5) (b7) (9) (11) 13"),
  ("m", "maj7", "(1) b3 (5) 7"),
  ("m", "maj9", "(1) b3 (5) 7 9"),
  ("m", "maj11", "(1) b3 (5) 7 (9) 11"),
  ("m", "maj13", "(1) b3 (5) 7 (9) (11) 13"),
  ("dim", "", "(1) b3 b5"),
  ("dim", "7", "(1) b3 b5 bb7"),
  ("dim", "9", "(1) b3 b5 (bb7) 9"),
  ("dim", "11", "(1) b3 b5 (bb7) (9) 11"),
  ("dim", "13", "(1) b3 b5 (bb7) (9) (11) 13"),
  ("dim", "maj7", "(1) b3 b5 7"),
  ("dim", "maj9", "(1) b3 b5 7 9"),
  ("dim", "maj13", "(1) b3 b5 7 (9) (11) 13"),
  ("ø", "", "(1) b3 b5 b7"),
  ("ø", "7", "(1) b3 b5 b7"),
  ("ø", "9", "(1) b3 b5 b7 9"),
  ("ø", "11", "(1) b3 b5 b7 (9) 11"),
  ("ø", "13", "(1) b3 b5 b7 (9) (11) 13"),
  ("aug", "", "(1) (3) #5"),
  ("aug", "6", "(1) (3) #5 6"),
  ("aug", "7", "(1) (3) #5 b7"),
  ("aug", "9", "(1) (3) #5 (b7) 9"),
  ("aug", "11", "(1) (3) #5 (b7) (9) 11"),
  ("aug", "13", "(1) (3) #5 (b7) (9) 13"),
  ("aug", "maj7", "(1) (3) #5 7"),
  ("aug", "maj13", "(1) (3) #5 7 (9) 13"),
]

pub const entries = rows.map(((quality, number, formula)) => Entry { quality, number, formula })

// What may follow an entry, as in C7(b9,no5).
pub const changes: List<Text> = [
  "add2", "b3", "add3", "add4", "b5", "add5", "#5", "b6", "add6", "bb7", "b7", "#7", "b9", "add9",
  "#9", "add11", "#11", "b13", "add13", "no1", "no3", "no5", "no7", "no9", "no11", "no13", "sus2",
  "sus4", "alt",
]

// The entry's tones after these changes, such as "1 b3 5", or "contradictory".
pub fn Entry.tones_with(self, made: [Text]) -> Text {
  listed = @formula.words().map(tone => "{tone}")
  var firm = listed.filter(tone => not tone.starts_with("(")), left_out = List<Int>()
  var loose = listed.filter(tone => tone.starts_with("(")).map(tone => "{tone[1..tone.size - 1]}")
  for change in made {
    match change {
      "alt" => {
        firm.extend(["b7", "b9", "#9", "#11", "b13"])
        loose.retain(tone => tone != "5")
      }
      "sus2" | "sus4" => {
        firm.push("{degree(change)}")
        left_out.push(3)
      }
      "#7" => firm.push("7")
      _ if change.starts_with("no") => left_out.push(degree(change))
      else => firm.push(change.trim_prefix("add"))
    }
  }

  if firm.any(tone => left_out.has(degree(tone)) or firm.any(other => are_rivals(tone, other))) {
    return "contradictory"
  }

  settled = left_out + firm.map(tone => degree(tone))
  played = Set.of(firm + loose.filter(tone => not settled.has(degree(tone)))).keys()
  played.sorted_by(tone => (degree(tone), tone.starts_with("#"))).join(" ")
}

const digits = ascii_set("0123456789")

fn degree(tone: Str) -> Int {
  tone[(tone.find_in(digits) else 0)..].to_int() else panic("{tone} has no degree")
}

fn are_rivals(one: Str, other: Str) -> Bool {
  one != other and degree(one) == degree(other) and (one, other) is not ("b9", "#9") | ("#9", "b9")
}

// Writes the entry with these changes, in a mix of styles.
pub fn Entry.written_with(self, made: [Text], edit rng: Rng) -> Text {
  var number = respelled(@number, edit rng)
  if @number.starts_with("maj") and rng.below(2) == 0 { number = "({number})" }
  head = respelled(@quality, edit rng) + number
  if made.is_empty() { return head }

  var parts = List<Text>()
  for change in made { parts.push(respelled(change, edit rng)) }

  // Until there's been a number, a + or a - would be the chord's quality.
  if not @number.is_empty() and rng.below(2) == 0 { return head + parts.join("") }
  "{head}({parts.join(one_of([",", ", ", ")(", "/"], edit rng))})"
}

const spellings: List<(Text, List<Text>)> = [
  ("maj", ["maj", "Maj", "major", "ma", "MA", "M", "Δ", "∆", "△", "^"]),
  ("m", ["m", "mi", "MI", "min", "minor", "-", "−", "–"]),
  ("dim", ["dim", "o", "°", "º"]),
  ("ø", ["ø", "Ø"]),
  ("aug", ["aug", "+"]),
  ("6/9", ["6/9", "69"]),
  ("bb", ["bb", "♭♭", "𝄫"]),
  ("b", ["b", "♭", "-", "add b"]),
  ("#", ["#", "♯", "+", "add#"]),
  ("add", ["add", "Add", "add ", "♮"]),
  ("no", ["no", "omit", "omit "]),
  ("sus4", ["sus4", "sus"]),
]

fn respelled(usual: Str, edit rng: Rng) -> Text {
  (start, choices) =
    spellings.first_where(((start, _)) => usual.starts_with(start)) else return usual

  one_of(choices, edit rng) + usual[start.size..]
}

pub fn one_of(choices: [Text], edit rng: Rng) -> Text { choices[rng.below(choices.size)] }
