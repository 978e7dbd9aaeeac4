import random
import ./chart { list_notes, rewrite }
import ./dictionary { one_of }
import ./horn { Horn }
import ./part { Part }
import ./report { Report }
import ./samples { any_chart, for_trumpet }

test "a jump ends at a bar line, and only its first section's name has no mark" {
  expect for_trumpet("| D.S. to (A) A | D.C. to Coda A | D.S. to | A | to A | D.S. | to A |").output
    == "| D.S. to (A) A<?> | D.C. to Coda A | D.S. to | B | to B | D.S. | to B |"
  expect for_trumpet("| D.S. to [A] (or B) [C] to D |").output
    == "| D.S. to [A] (or B<?>) [C<?>] to D<?> |"
}

test "a jump ends with the brackets that hold its to, and what's before that is music" {
  chart = each(
    "[D.S. to A] F",
    "(F | D.C. to (the) A) F",
    "| D.S. (on to Coda) F",
    "| (D.S. to A) F to F",
    "D.S. F to A",
  )

  expect for_trumpet(chart) == Report { output: chart.replace("F", "G") }
}

test "only a Go that's straight before to is a jump" {
  expect for_trumpet("| go<?> to A | Go, to A | Go (to A) | Go % to A | Go | to A |").output
    == "| go to A | Adim, to B | Adim (to A) | Adim % to B | Adim | to B |"
}

test "each jump names a section of its own" {
  expect for_trumpet("| D.S. to A (D.C. to B) C D.C. to D |").output
    == "| D.S. to A (D.C. to B) C<?> D.C. to D |"
}

test "a key is still a key in or after a jump, and doesn't hide its section" {
  chart = each("D.S. to A  Key: F F7", "D.S. (key: F) to A", "D.S. to (new key: F minor) A")
  expect for_trumpet(chart) == Report { output: chart.replace("F", "G") }
}

test "a jump passes over any word before its section's name" {
  word = each("letter", "Letter", "LETTER", "section", "part")
  jump = each("D.S. to _ A", "d.c. TO _ (B2)", "D.S. to (_ C)", "D.S. to _ [A]").replace("_", word)
  expect for_trumpet(jump) == Report { output: jump }
  expect for_trumpet("| F ({jump}) F |") == Report { output: "| G ({jump}) G |" }
  expect for_trumpet("F {jump} {jump} F").output == "G {jump} {jump} F<?>"
}

test "a word before a section's name is passed over only after a jump, and within its bar" {
  expect for_trumpet("| D.S. to letter | A | letter A | D.S. to A letter A |").output
    == "| D.S. to letter | B | letter<?> B | D.S. to A letter A<?> |"
}

test "the letter of \"to letter A\" loses an old mark, and doesn't make a line prose" {
  expect for_trumpet("D.S. to letter<?> A") == Report { output: "D.S. to letter A" }
  expect for_trumpet("F D.S. to letter A D.C. to letter B")
    == Report { output: "G D.S. to letter A D.C. to letter B" }
}

test "a jump that's written as prose stays prose" {
  expect for_trumpet("D.S. to the A section") == Report { output: "D.S. to the A section" }
  expect for_trumpet("Do D.S. to the top") == Report {
    output: "Do D.S. to the top",
    messages: ["line 1: taken as text, though \"Do\" could be a chord"],
  }
}

test "a jump's words don't make prose of a chord, or music of prose" {
  expect for_trumpet("F D.S. to the A section") == Report { output: "G D.S. to the A section" }
  expect for_trumpet("Then D.S. to A F7").output == "Then D.S. to A F7<?>"
}

test "a jump's word with an unclosed bracket is marked, so that it can't swallow a chord" {
  expect for_trumpet("| D.S. to A( C7(b9) ) |").output == "| D.S. to A(<?> C7(b9)<?> ) |"
  expect for_trumpet("| (D.S. to A( x(y) ) C7(b9) ) |").output == "| (D.S. to A(<?> x(y) ) D7b9 ) |"
}

const jump_starts: List<Text> = ["D.S.", "d.c.", "D.S.,", "(D.C.)", "[D.S.]"]
const before_to: List<Text> = ["", "al Coda", "(no repeat)", "x2", "[last time]", "(up to speed)"]
const after_to: List<Text> = ["", "section", "the top of", "(slow)", "[part]", "2nd", "1)", "Coda,"]

fn any_jump(edit rng: random.Rng) -> Text {
  start = if rng.below(3) == 0 {
    one_of(["Go", "go", "GO", "gO\t"], edit rng)
  } else {
    "{one_of(jump_starts, edit rng)} {one_of(before_to, edit rng)}"
  }

  "{start} {one_of(["to", "TO"], edit rng)} {one_of(after_to, edit rng)}"
}

test "a jump leads to the same section in every horn's part, however it's worded" {
  part = Part { to: each(Horn.all), style: :jazz }
  (f, c) = (rewrite("F7", part).output, rewrite("C", part).output)
  var rng = random.new(1)
  for _ in 0..3_000 {
    section = one_of(["A", "G", "B2", "(C)", "[D]", "E4,"], edit rng)
    jump = "{any_jump(edit rng)} {section}"
    expect rewrite("| F7 {jump} | C |", part) == Report { output: "| {f} {jump} | {c} |" }
    expect rewrite("{jump}\nC", part) == Report { output: "{jump}\n{c}" }
    expect list_notes("| F7 {jump} | C |", part) == list_notes("F7 C", part)

    // What follows the section's name may be a chord, so it's marked.
    expect rewrite("| {jump} then C F7 |", part).output == "| {jump} then C<?> F7<?> |"
    if not jump.contains("1)") {
      expect rewrite("| ({jump}) C |", part) == Report { output: "| ({jump}) {c} |" }
    }
  }
}

test "Go to is read just as D.S. to is, wherever it stands" {
  var rng = random.new(1)
  for _ in 0..10_000 {
    start = one_of(["", "F ", "| F7 ", "[A] ", "Intro: ", "Slow. ", "| ("], edit rng)
    end = any_chart(6, edit rng)
    usual = for_trumpet("{start}D.C. to {end}")
    expect for_trumpet("{start}Go   to {end}")
      == Report { ..usual, output: usual.output.replace("D.C.", "Go  ") }
  }
}
