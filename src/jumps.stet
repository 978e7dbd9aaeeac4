// Finds the jumps on a line, such as "Go to Coda" and "D.S. (no repeat) to A". The words after
// their "to" are kept, as sections' names are.
import ./heading
import ./marks
import ./pieces { Doubts, Piece }
import ./wording

// How many brackets are open.
type Depth = Int

// What the pieces so far have begun, and at what depth. Each ends with the brackets that hold it.
type Reader {
  depth: Depth = 0,
  jump: Depth? = none,     // the outermost jump whose "to" has been read
  unnamed: Depth? = none,  // the latest jump, until it names its section
  key: Depth? = none,      // a "Key:" inside a jump, which is read as on any other line
  start: Depth? = none,    // a D.S., D.C. or Go with no "to" yet, which outlasts its brackets
}

pub fn classify(edit all: List<Piece>) {
  claim pieces.joined(all) == pieces.joined(old all)

  if not all.any(piece => wording.is_keyword(piece.text, "to")) { return }
  has_bar = pieces.has_bar(all)
  var reader = Reader {}
  for at in 0..all.size {
    word = all[at].text
    if all[at].kind == :bar {
      reader = Reader { depth: reader.depth }
    } else if word is "(" | "[" {
      reader.depth += 1
    } else if word is ")" | "]" {
      reader.close_bracket()
    } else if could_start_jump(all, at) {
      if all[at].kind == :word { all[at].kind = :kept(:keyword) }  // Go would be a chord.
      reader.start = reader.start else reader.depth
    } else if reader.start is not none and wording.is_keyword(word, "to") {
      reader.begin_jump()
    } else if reader.jump is not none and reader.key is none {
      if not has_bar and heading.is_key_with_colon(all, at) {
        reader.key = reader.depth
      } else {
        reader.classify_word(edit all[at])
      }
    }
  }
}

// Nothing but blanks may stand between a Go and its "to".
fn could_start_jump(all: [Piece], at: Int) -> Bool {
  word = all[at].text
  wording.is_keyword(word, "d.s.")
    or wording.is_keyword(word, "d.c.")
    or (wording.is_keyword(word, "go")
      and all[at + 1..] is [gap, next, ..]
      and gap.text.is_blank()
      and wording.is_keyword(next.text, "to"))
}

fn Reader.begin_jump(edit self) {
  @jump = @jump else @depth
  @unnamed = @depth
  @key = none

  // In "D.S. (up to speed) to A", the jump's own "to" is still to come.
  if @start == @depth { @start = none }
}

fn Reader.close_bracket(edit self) {
  if @depth == 0 { return }
  if @jump == @depth { @jump = none }
  if @unnamed == @depth { @unnamed = none }
  if @key == @depth { @key = none }
  if @start == @depth { @start = @depth - 1 }
  @depth -= 1
}

fn Reader.classify_word(edit self, edit piece: Piece) {
  claim piece.text == (old piece).text

  is_section = wording.is_section_letter(marks.remove(piece.text))
  doubts = Doubts { ..piece.kind.doubts(), is_after_target: is_section and @unnamed is none }
  if is_section { @unnamed = none }

  // A word with an unclosed bracket needs its mark, or it could swallow a chord on the next run.
  if piece.kind == :word and piece.text.count("(") <= piece.text.count(")") {
    piece.kind = :kept(:in_jump(doubts))
  } else if piece.kind is :kept(:name(_)) {
    piece.kind = :kept(:name(doubts))
  }
}
