// Writes a word that's kept, such as one that stands where a section's name could. It's never
// transposed, so it's marked if it may be meant as a chord.
import unicode
import ./chord_search
import ./marks { Marked }
import ./pieces { Piece }
import ./symbol
import ./wording

pub fn write(word: Piece) -> Marked {
  spec bare = unmarked(word)

  // Only its mark may change, and it gets one new mark or none.
  claim if result.problem is none {
    result.text == bare or result.text == word.text
  } else {
    result.text == "{bare}<?>"
  }

  claim if could_name_section(bare) {
    (result.problem is not none) == has_doubts(word)
  } else if symbol.parse(bare) is not none and bare != "Do" and bare != "Go" {
    result.problem is not none
  } else {
    true
  }

  written = unmarked(word)
  is_doubtful = if wording.is_section_letter(written) {
    doubts = word.kind.doubts()
    doubts.is_before_letter or doubts.is_after_target
  } else {
    chord_search.has_sure_chord(written)
  }

  if is_doubtful { return marks.write_doubtful(written) }

  // An earlier run's mark may be all that ends a word such as "A(", so only a plain word loses it.
  is_plain = not written.is_empty() and written.chars.all(c => unicode.is_letter(c) or c.is_digit())
  Marked { text: if is_plain or is_in_cue(word) { written } else { word.text }, problem: none }
}

fn unmarked(word: Piece) -> Text {
  if is_in_cue(word) { marks.remove_all(word.text) } else { marks.remove(word.text) }
}

fn is_in_cue(word: Piece) -> Bool { word.kind is :kept(:in_cue(_)) }

spec fn could_name_section(word: Str) -> Bool {
  (word.size == 1 or (word.size == 2 and '1' <= word[1] <= '4')) and 'A' <= word[0] <= 'G'
}

spec fn has_doubts(word: Piece) -> Bool {
  word.kind is :kept(:name(doubts) | :in_jump(doubts) | :in_cue(doubts))
    and (doubts.is_before_letter or doubts.is_after_target)
}
