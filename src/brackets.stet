// Finds where round brackets close, and whether they belong to the chord before them.
import ./marks
import ./pieces { Piece }
import ./symbol

pub const brackets_and_bars = ascii_set("()[]|")

// Where the round brackets that open here close, if no other bracket or bar line comes first, even
// inside a word.
pub fn find_close(all: [Piece], open: Int) -> Int? {
  find_close_by(all, open, piece => piece.text.find_in(brackets_and_bars) is not none)
}

// Where they would close if no word had brackets of its own, as C7(b9) may not once it's rewritten.
pub fn find_close_past_words(all: [Piece], open: Int) -> Int? {
  find_close_by(all, open, piece => piece.kind == :bar or piece.text is "(" | ")" | "[" | "]")
}

fn find_close_by(all: [Piece], open: Int, ends_search: fn(Piece) -> Bool) -> Int? {
  inside = try all[open + 1..].find_where(piece => ends_search(piece))
  close = open + 1 + inside
  if all[close].text == ")" { close } else { none }
}

// Where the brackets that open here close, if they could be the end of the chord before them, as in
// "C7 (b9)". They're tried on a C, so that the answer is the same in every key and style.
pub fn find_suffix_end(all: [Piece], open: Int) -> Int? {
  if all[open].text != "(" or not follows_chord(all, open) { return none }
  close = try find_close(all, open)
  suffix = marks.remove_all(pieces.text_of(all[open..close + 1]))
  if symbol.parse("C{suffix}") is none { none } else { close }
}

// Whether only blanks stand between a chord and this piece. A key is no chord.
fn follows_chord(all: [Piece], at: Int) -> Bool {
  before = all[..at].last_where(piece => not piece.text.is_blank()) else return false
  before.kind == :word
    and not before.is_key()
    and symbol.parse(marks.remove(before.text)) is not none
}
