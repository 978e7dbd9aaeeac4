// Decides what each word of a line is, by running the passes over it in order.
//
// No pass depends on a chord's root or style, so a rewritten chart is read as its original was.
import ./cues
import ./heading
import ./jumps
import ./labels
import ./pieces { Piece }
import ./prose

pub data Line {
  pieces: List<Piece>,
  // A word that could be a chord, on a line that was taken as prose.
  passed_over: Str? = none,
}

pub fn read(text: Str) -> Line {
  claim pieces.joined(result.pieces) == text.bytes

  if labels.is_kept_whole(text) { return Line { pieces: [Piece { kind: :other, text }] } }

  // Jumps come first, so that a section's name in one is never the key, and can't make prose music.
  var all = pieces.split(text)
  jumps.classify(edit all)
  if not pieces.has_bar(all) { return judge_by_stretches(all) }

  // Cues come after the key, so that its "(minor)" or "(flat)" still has a say.
  var line = judge(all)
  cues.classify(edit line.pieces)

  // This comes last, since it's about the chords that are left to be rewritten.
  cues.hold_chords_that_would_make_cues(edit line.pieces)
  line
}

// Without bar lines, each "Key:" starts a stretch that's judged as a line by itself.
fn judge_by_stretches(all: [Piece]) -> Line {
  claim pieces.joined(result.pieces) == pieces.joined(all)

  var line = Line { pieces: [] }, start = 0
  while start < all.size {
    invariant pieces.joined(line.pieces) == pieces.joined(all[..start])

    var end = start + 1
    while end < all.size and not heading.is_key_with_colon(all, end) { end += 1 }
    var stretch = judge(copy all[start..end])

    // This comes after judging, so that "concert" gets its mark even in prose or a form.
    if end < all.size { heading.classify_concert_before_key(edit stretch.pieces) }
    line.pieces.extend(stretch.pieces)
    line.passed_over = line.passed_over else stretch.passed_over
    start = end
  }

  line
}

// Finds the label or the key of a line or a stretch, and whether the rest is prose.
fn judge(take all: List<Piece>) -> Line {
  claim pieces.joined(result.pieces) == pieces.joined(old all)

  // "Key:" could be a label too, so it's tried first. Both come before prose, since they're read
  // alike whatever follows them, and have no say in whether that's prose.
  var key_at: Int? = none
  if heading.find_announcement_end(all) is some(end) {
    key_at = heading.classify(edit all, end)
  } else {
    labels.classify(edit all)
  }

  start = if key_at is some(at) { at + 1 } else { 0 }
  passed_over =
    prose.classify(edit all, start, word => key_at is not none and heading.is_modifier(word))

  // Modifiers come after prose, since the b of "Key: E b side of the record" is none.
  if key_at is some(at) { heading.classify_modifiers(edit all, at) }

  Line { pieces: all, passed_over }
}
