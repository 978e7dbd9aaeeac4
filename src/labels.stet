// Reads what starts a line: a label such as "Intro:" or "Title:", or the # of a comment.
import unicode
import ./pieces { Doubts, Piece }
import ./wording

const whole_line_labels: List<Text> = ["title", "composer", "arranger"]

pub fn is_kept_whole(text: Str) -> Bool {
  is_comment(text)
    or (unicode.trim(text).cut(':') is (label, some(_))
      and whole_line_labels.any(known => wording.is_keyword(label, known)))
}

pub fn is_comment(text: Str) -> Bool { unicode.trim(text).starts_with("#") }

// Takes the line's label as a name, and every word of a "Form:" line that has no bar line.
pub fn classify(edit all: List<Piece>) {
  claim pieces.joined(all) == pieces.joined(old all)

  at = find(all) else return
  is_form = wording.is_keyword(all[at].text, "form") and not pieces.has_bar(all)
  end = if is_form { all.size } else { at + 1 }
  for edit piece in all[at..end] {
    if piece.kind == :word { piece.kind = :kept(:name(Doubts {})) }
  }
}

// A label is a line's first word, if a colon follows it, as in "Intro: C7".
pub fn find(all: [Piece]) -> Int? {
  at = try all.find_where(piece => not piece.text.is_blank())
  if all[at].kind == :word and has_colon(all, at) { at } else { none }
}

// Whether a label's colon follows this piece. It needs a blank or the line's end after it.
pub fn has_colon(all: [Piece], at: Int) -> Bool {
  all.get(at + 1)?.text == ":" and (all.get(at + 2)?.text.is_blank() else true)
}
