// How one player wants their chords written.
import ./horn { Horn }
import ./key_change { KeyChange }
import ./naming { Style }
import ./note { Note }
import ./respelling { Guide }
import ./symbol { Symbol }

pub data Part {
  from: Horn = :c,
  to: Horn = :c,
  style: Style = :standard,
  respell: Bool = false,
  change: KeyChange = key_change.no_change,
}

// Returns the symbol as this player needs it, or none if the text isn't one.
pub fn Part.arrange(self, written: Str, guide: Guide = :own_notes) -> Symbol? {
  claim (result is none) == (symbol.parse(written) is none)
  claim if symbol.parse(written) is some(given) and result is some(arranged) {
    arranged.body == given.body
      and @stands_for(arranged.root, given.root)
      and (arranged.bass is none) == (given.bass is none)
      and (if @respell { respelling.is_plain(arranged.root) } else { true })
  }

  claim if symbol.parse(written)?.bass is some(given) and result?.bass is some(arranged) {
    @stands_for(arranged, given)
  }

  exact = horn.transpose(@change.apply(try symbol.parse(written)), @from, @to)
  if @respell { respelling.respell(exact, guide) } else { exact }
}

// The player sounds a pitch as far from the new key as the given one was from the old. It's as many
// letters from it too, unless they asked for respelling.
spec fn Part.stands_for(self, arranged: Note, given: Note) -> Bool {
  (old_steps, old_semitones) = horn.distance(given, @from, @change.from)
  (steps, semitones) = horn.distance(arranged, @to, @change.to)
  semitones == old_semitones
    and if @respell { arranged.sharps().abs() <= 1 } else { steps == old_steps }
}
