// A table with a row for each symbol: as it was given, as it's rewritten, and its notes.
import unicode
import ./marks
import ./part { Part }
import ./report { Report }
import ./symbol { Symbol }

pub fn list(symbols: [Text], part: Part) -> Report {
  claim result.has_marks == symbols.any(written => marks.is_needed(written))

  var rows = List<List<Text>>(), has_marks = false
  for at, written in symbols {
    invariant has_marks == symbols[..at].any(done => marks.is_needed(done))

    reading = part.arrange(written)
    marked = marks.write(written, reading, part.style)
    if marked.problem is not none { has_marks = true }
    rows.push([written, marked.text, marked.problem else spell(reading)])
  }

  Report { output: unicode.format_table(rows, []), has_marks }
}

fn spell(reading: Symbol?) -> Text {
  some(Symbol { root, body: :playable(chord), bass }) = reading else {
    panic("a symbol with no problem is playable")
  }

  names = symbol.notes(root, chord).map(note => "{note}").join(" ")
  if bass is some(low) { "{names} over {low}" } else { names }
}
