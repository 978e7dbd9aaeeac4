// A table with a row for each symbol: as it was given, as it's rewritten, and its notes.
import unicode
import ./marks
import ./part { Part }
import ./report { Report }
import ./respelling { Guide }
import ./symbol { Symbol }

// A symbol as it stands in a chart, where the key before it may decide its name.
pub data Entry { written: Str, guide: Guide }

type Row { written: Text, name: Text, notes: Text, is_marked: Bool }

pub fn list(symbols: [Text], part: Part) -> Report {
  claim result.has_marks == symbols.any(written => marks.is_needed(written))

  tabulate(symbols.map(written => describe(written, :own_notes, part)))
}

// Entries share a row if they're written alike and get the same name.
pub fn list_distinct(entries: [Entry], part: Part) -> Report {
  claim result.has_marks == entries.any(entry => marks.is_needed(entry.written))

  var rows = List<Row>(), seen = Set<(Str, Text)>()
  for at, entry in entries {
    invariant rows.any(row => row.is_marked)
      == entries[..at].any(done => marks.is_needed(done.written))
    invariant every pair in seen {
      if marks.is_needed(pair.0) { rows.any(row => row.is_marked) }
    }

    row = describe(entry.written, entry.guide, part)
    if seen.add((entry.written, row.name)) { rows.push(row) }
  }

  tabulate(rows)
}

fn describe(written: Str, guide: Guide, part: Part) -> Row {
  claim result.is_marked == marks.is_needed(written)
  claim result.name == marks.write(written, part.arrange(written, guide), part.style).text

  reading = part.arrange(written, guide)
  marked = marks.write(written, reading, part.style)
  Row {
    written,
    name: marked.text,
    notes: marked.problem else spell(reading),
    is_marked: marked.problem is not none,
  }
}

fn tabulate(take rows: List<Row>) -> Report {
  has_marks = rows.any(row => row.is_marked)
  var cells = List<List<Text>>()
  for row in take rows { cells.push([row.written, row.name, row.notes]) }
  Report { output: unicode.format_table(cells, []), has_marks }
}

fn spell(reading: Symbol?) -> Text {
  some(Symbol { root, body: :playable(chord), bass }) = reading else {
    panic("a symbol with no problem is playable")
  }

  names = symbol.notes(root, chord).map(note => "{note}").join(" ")
  if bass is some(low) { "{names} over {low}" } else { names }
}
