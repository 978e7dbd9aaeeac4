// Finds the cues on a line with bar lines, such as "(break)" and "(2nd time only)".
import ./brackets { brackets_and_bars }
import ./marks
import ./naming { Style }
import ./pieces { Doubts, Piece }
import ./symbol

// Which pieces are a cue's two brackets.
data Cue { open: Int, close: Int }

// The README's rule for a cue.
spec fn is_cue(all: [Piece], open: Int, close: Int) -> Bool {
  0 <= open < close < all.size
    and all[open].text == "("
    and all[close].text == ")"
    and (open == 0
      or all[open - 1].text.is_blank()
      or all[open - 1].kind == :bar
      or (open >= 2 and all[open - 2].kind == :bar and all[open - 1].text == "]"))
    and all[open + 1].text.size > 0
    and ('a' <= all[open + 1].text[0] <= 'z' or all[open + 1].text[0].is_digit())
    and every at in open + 1..close { all[at].text.find_in(brackets_and_bars) is none }
    and brackets.find_suffix_end(all, open) is none
}

spec fn is_in_cue(all: [Piece], at: Int) -> Bool {
  any cue: Cue {
    is_cue(all, cue.open, cue.close) and cue.open < at < cue.close
  }
}

// The words of each cue are kept, like those in square brackets.
pub fn classify(edit all: List<Piece>) {
  claim pieces.joined(all) == pieces.joined(old all)

  // A cue hides nothing before or after it.
  claim all.size == (old all).size
  claim every at, piece in old all {
    if is_in_cue(old all, at) and can_be_kept(piece) {
      all[at].kind is :kept(:in_cue(_)) and all[at].text == piece.text
    } else {
      all[at] == piece
    }
  }

  found = find(all)
  for index, cue in found {
    invariant every at, piece in old all {
      if found[..index].any(done => done.open < at < done.close) and can_be_kept(piece) {
        all[at].kind is :kept(:in_cue(_)) and all[at].text == piece.text
      } else {
        all[at] == piece
      }
    }

    classify_one(edit all, cue)
  }
}

fn classify_one(edit all: List<Piece>, cue: Cue) {
  claim pieces.joined(all) == pieces.joined(old all)
  claim all.size == (old all).size
  claim every at, piece in old all {
    if cue.open < at < cue.close and can_be_kept(piece) {
      all[at].kind is :kept(:in_cue(_)) and all[at].text == piece.text
    } else {
      all[at] == piece
    }
  }

  runs_on = pieces.runs_into_word(all, cue.close)
  for edit piece in all[cue.open + 1..cue.close] {
    if piece.kind is :word | :kept(_) {
      doubts = piece.kind.doubts()
      is_before_letter = doubts.is_before_letter or runs_on
      piece.kind = :kept(:in_cue(Doubts { ..doubts, is_before_letter }))
    }
  }
}

// The flat of "Key: E (flat)" stays a modifier, so that it's marked as unreadable.
spec fn can_be_kept(piece: Piece) -> Bool { piece.kind is :word | :kept(_) }

fn find(all: [Piece]) -> List<Cue> {
  claim every cue: Cue { result.has(cue) == is_cue(all, cue.open, cue.close) }

  var found = List<Cue>()
  for open in 0..all.size {
    invariant every cue: Cue {
      found.has(cue) == (cue.open < open and is_cue(all, cue.open, cue.close))
    }

    if can_open(all, open) and brackets.find_close(all, open) is some(close) {
      found.push(Cue { open, close })
    }
  }

  found
}

fn can_open(all: [Piece], at: Int) -> Bool {
  all[at].text == "("
    and is_set_apart(all, at)
    and all.get(at + 1) is some(first)
    and first.text.get(0) is some('a'..='z' | '0'..='9')
    and brackets.find_suffix_end(all, at) is none
}

// Whether this piece starts the line, or follows a blank or a bar line. The ] of |] is part of one.
fn is_set_apart(all: [Piece], at: Int) -> Bool {
  before = all.get(at - 1) else return true
  before.text.is_blank()
    or before.kind == :bar
    or (before.text == "]" and all.get(at - 2)?.kind == :bar)
}

// The brackets of "(or C7(b9))" make no cue, but would if the chord were rewritten as D7b9, and
// then it wouldn't transpose back (rule 3 in NOTES.md). So such a chord is kept, and marked.
pub fn hold_chords_that_would_make_cues(edit all: List<Piece>) {
  claim pieces.joined(all) == pieces.joined(old all)

  if not all.any(piece => piece.kind == :word and piece.text.has('(')) { return }
  for open in 0..all.size {
    if not can_open(all, open) { continue }
    close = brackets.find_close_past_words(all, open) else continue
    for edit piece in all[open..close] {
      if piece.kind == :word and could_lose_brackets(piece.text) { piece.kind = :kept(:held_chord) }
    }
  }
}

fn could_lose_brackets(word: Str) -> Bool {
  word.has('(')
    and symbol.parse(marks.remove(word)) is some(chord)
    and chord.body is :playable(stack)
    and Style.all.any(style => not naming.suffix(stack, style).has('('))
}
