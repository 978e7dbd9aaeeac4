// How one player wants their chords written.
import ./horn { Horn }
import ./naming { Style }
import ./note { Note }
import ./respelling
import ./symbol { Symbol }

pub data Part { from: Horn = :c, to: Horn = :c, style: Style = :standard, respell: Bool = false }

// Returns the symbol as this player needs it, or none if the text isn't one.
pub fn Part.arrange(self, written: Str, is_minor_key: Bool = false) -> Symbol? {
  claim (result is none) == (symbol.parse(written) is none)
  claim if symbol.parse(written) is some(given) and result is some(arranged) {
    arranged.body == given.body
      and @stands_for(arranged.root, given.root)
      and (arranged.bass is none) == (given.bass is none)
      and (if @respell { respelling.is_plain(arranged.root) } else { true })
  }

  claim if symbol.parse(written)?.bass is some(given) and result?.bass is some(arranged) {
    @stands_for(arranged, given)
  }

  exact = horn.transpose(try symbol.parse(written), @from, @to)
  if @respell { respelling.respell(exact, is_minor_key) } else { exact }
}

// The player sounds the pitch that was given, and reads its exact spelling unless they asked not
// to.
spec fn Part.stands_for(self, arranged: Note, given: Note) -> Bool {
  horn.concert_key(arranged, @to) == horn.concert_key(given, @from)
    and if @respell {
      arranged.sharps().abs() <= 1
    } else {
      horn.sound_alike(given, @from, arranged, @to)
    }
}
