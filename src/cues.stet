// Finds the cues on a line with bar lines, such as "(break)" and "(2nd time only)".
import ./marks
import ./pieces { Piece }
import ./sections

const brackets_and_bars = ascii_set("()[]|")

// Which pieces are a cue's two brackets.
data Cue { open: Int, close: Int }

// Takes what's inside each cue as text to copy.
pub fn keep(edit all: List<Piece>) {
  claim pieces.joined(all) == pieces.joined(old all)

  for cue in find(all) {
    for edit piece in all[cue.open + 1..cue.close] {
      if not is_bracketed_chord(piece) { piece.kind = :cue }
    }
  }
}

// A chord in square brackets is always marked, even in a cue (rule 8 in NOTES.md).
fn is_bracketed_chord(piece: Piece) -> Bool {
  piece.is_in_square_brackets and sections.holds_chord(marks.remove_all(piece.text))
}

fn find(all: [Piece]) -> List<Cue> {
  var found = List<Cue>()
  for open in 0..all.size {
    if can_open(all, open) and find_close(all, open) is some(close) {
      found.push(Cue { open, close })
    }
  }

  found
}

fn can_open(all: [Piece], at: Int) -> Bool {
  all[at].text == "("
    and is_set_apart(all, at)
    and all.get(at + 1) is some(first)
    and first.text.get(0) is some('a'..='z' | '0'..='9')
}

// Whether this piece starts the line, or follows a blank or a bar line. The ] of |] is part of one.
fn is_set_apart(all: [Piece], at: Int) -> Bool {
  before = all.get(at - 1) else return true
  before.text.is_blank()
    or before.kind == :bar
    or (before.text == "]" and all.get(at - 2)?.kind == :bar)
}

fn find_close(all: [Piece], open: Int) -> Int? {
  after = all[open + 1..]
  inside = try after.find_where(piece => piece.text.find_in(brackets_and_bars) is not none)
  close = open + 1 + inside
  if all[close].text == ")" { close } else { none }
}
