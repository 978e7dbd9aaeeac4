// How one player wants their chords written.
import ./horn { Horn }
import ./naming { Style }
import ./respelling
import ./symbol { Symbol }

pub data Part { from: Horn = :c, to: Horn = :c, style: Style = :standard, respell: Bool = false }

// Returns the symbol as this player needs it, or none if the text isn't one.
pub fn Part.arrange(self, written: Str) -> Symbol? {
  exact = horn.transpose(try symbol.parse(written), @from, @to)
  if @respell { respelling.respell(exact) } else { exact }
}
