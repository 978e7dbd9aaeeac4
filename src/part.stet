// How one player wants their chords written.
import ./horn { Horn }
import ./key_change { KeyChange }
import ./naming { Style }
import ./note { Note }
import ./respelling { Guide }
import ./symbol { Symbol }

pub data Part {
  from: Horn = :c,
  to: Horn = :c,
  style: Style = :standard,
  respell: Bool = false,
  change: KeyChange = key_change.no_change,
}

// Returns the symbol as this player needs it, or none if the text isn't one.
pub fn Part.arrange(self, written: Str, guide: Guide = :own_notes) -> Symbol? {
  claim (result is none) == (symbol.parse(written) is none)
  claim if symbol.parse(written) is some(given) and result is some(arranged) {
    arranged.body == given.body
      and @stands_for(arranged.root, given.root)
      and (arranged.bass is none) == (given.bass is none)
      and (if @respell { respelling.is_plain(arranged.root) } else { true })
  }

  claim if symbol.parse(written)?.bass is some(given) and result?.bass is some(arranged) {
    @stands_for(arranged, given)
  }

  claim if symbol.parse(written) is some(given) {
    result == if @respell { respelling.respell(@move(given), guide) } else { @move(given) }
  }

  exact = @move(try symbol.parse(written))
  if @respell { respelling.respell(exact, guide) } else { exact }
}

// Moves a chord to the new key, and writes it for the player's horn, with its exact spelling.
fn Part.move(self, chord: Symbol) -> Symbol {
  claim result.body == chord.body and (result.bass is none) == (chord.bass is none)
  claim @keeps_distance(result.root, chord.root)
  claim if chord.bass is some(given) and result.bass is some(moved) {
    @keeps_distance(moved, given)
  }

  moved = horn.transpose(@change.apply(chord), @from, @to)
  proof same_distance(self, moved.root, chord.root)
  if chord.bass is some(given) and moved.bass is some(low) {
    proof same_distance(self, low, given)
  }

  moved
}

pub proof fn moving_back_restores(chord: Symbol, there: Part, back: Part) {
  require back.from == there.to and back.to == there.from
  require back.change.from == there.change.to and back.change.to == there.change.from
  claim back.move(there.move(chord)) == chord
}

spec fn Part.keeps_distance(self, moved: Note, given: Note) -> Bool {
  horn.steps_above(moved, @to, @change.to) == horn.steps_above(given, @from, @change.from)
    and horn.keys_above(moved, @to, @change.to) == horn.keys_above(given, @from, @change.from)
}

proof fn same_distance(part: Part, moved: Note, given: Note) {
  require moved.fifths - part.to.fifths - part.change.to.fifths
    == given.fifths - part.from.fifths - part.change.from.fifths
  claim part.keeps_distance(moved, given)

  horn.distance_in_fifths(moved, part.to, part.change.to)
  horn.distance_in_fifths(given, part.from, part.change.from)
}

// The player sounds a pitch as far from the new key as the given one was from the old. It's as many
// letters from it too, unless they asked for respelling.
spec fn Part.stands_for(self, arranged: Note, given: Note) -> Bool {
  horn.keys_above(arranged, @to, @change.to) == horn.keys_above(given, @from, @change.from)
    and if @respell { arranged.sharps().abs() <= 1 } else { @keeps_distance(arranged, given) }
}
