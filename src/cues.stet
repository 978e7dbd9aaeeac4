// Finds the cues on a line with bar lines, such as "(break)" and "(2nd time only)".
import ./marks
import ./pieces { Piece }
import ./sections

const brackets_and_bars = ascii_set("()[]|")

// Which pieces are a cue's two brackets.
data Cue { open: Int, close: Int }

// The README's rule for a cue.
spec fn is_cue(all: [Piece], open: Int, close: Int) -> Bool {
  0 <= open < close < all.size
    and all[open].text == "("
    and all[close].text == ")"
    and (open == 0
      or all[open - 1].text.is_blank()
      or all[open - 1].kind == :bar
      or (open >= 2 and all[open - 2].kind == :bar and all[open - 1].text == "]"))
    and all[open + 1].text.size > 0
    and ('a' <= all[open + 1].text[0] <= 'z' or all[open + 1].text[0].is_digit())
    and every at in open + 1..close { all[at].text.find_in(brackets_and_bars) is none }
}

spec fn is_in_cue(all: [Piece], at: Int) -> Bool {
  any cue: Cue {
    is_cue(all, cue.open, cue.close) and cue.open < at < cue.close
  }
}

// Takes what's inside each cue as text to copy.
pub fn keep(edit all: List<Piece>) {
  claim pieces.joined(all) == pieces.joined(old all)

  // A cue hides nothing before or after it.
  claim all.size == (old all).size
  claim every at, piece in old all {
    all[at] == if is_in_cue(old all, at) { as_cue(piece) } else { piece }
  }

  found = find(all)
  for index, cue in found {
    invariant every at, piece in old all {
      all[at]
        == if found[..index].any(done => done.open < at < done.close) {
          as_cue(piece)
        } else {
          piece
        }
    }

    keep_one(edit all, cue)
  }
}

fn keep_one(edit all: List<Piece>, cue: Cue) {
  claim pieces.joined(all) == pieces.joined(old all)
  claim all.size == (old all).size
  claim every at, piece in old all {
    all[at] == if cue.open < at < cue.close { as_cue(piece) } else { piece }
  }

  for edit piece in all[cue.open + 1..cue.close] {
    if not is_bracketed_chord(piece) { piece.kind = :cue }
  }
}

spec fn as_cue(piece: Piece) -> Piece {
  if is_bracketed_chord(piece) { piece } else { Piece { ..piece, kind: :cue } }
}

// A chord in square brackets is always marked, even in a cue (rule 8 in NOTES.md).
fn is_bracketed_chord(piece: Piece) -> Bool {
  piece.is_in_square_brackets and sections.holds_chord(marks.remove_all(piece.text))
}

fn find(all: [Piece]) -> List<Cue> {
  claim every cue: Cue { result.has(cue) == is_cue(all, cue.open, cue.close) }

  var found = List<Cue>()
  for open in 0..all.size {
    invariant every cue: Cue {
      found.has(cue) == (cue.open < open and is_cue(all, cue.open, cue.close))
    }

    if can_open(all, open) and find_close(all, open) is some(close) {
      found.push(Cue { open, close })
    }
  }

  found
}

fn can_open(all: [Piece], at: Int) -> Bool {
  all[at].text == "("
    and is_set_apart(all, at)
    and all.get(at + 1) is some(first)
    and first.text.get(0) is some('a'..='z' | '0'..='9')
}

// Whether this piece starts the line, or follows a blank or a bar line. The ] of |] is part of one.
fn is_set_apart(all: [Piece], at: Int) -> Bool {
  before = all.get(at - 1) else return true
  before.text.is_blank()
    or before.kind == :bar
    or (before.text == "]" and all.get(at - 2)?.kind == :bar)
}

fn find_close(all: [Piece], open: Int) -> Int? {
  after = all[open + 1..]
  inside = try after.find_where(piece => piece.text.find_in(brackets_and_bars) is not none)
  close = open + 1 + inside
  if all[close].text == ")" { close } else { none }
}
