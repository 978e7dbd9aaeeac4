// What the commands do with a whole chart.
import ./grid { Cell, Row }
import ./line { Line }
import ./listing
import ./marks
import ./part { Part }
import ./report { Report }

// Lists each symbol once, in the order in which they first appear.
pub fn list_notes(chart: Str, part: Part) -> Report {
  var warnings = Report {}, symbols = Set<Text>()
  for index, text in chart.split_inclusive('\n') {
    found = read_line(text, index + 1, edit warnings)
    for at, piece in found.pieces {
      if piece.kind == :word and at != found.key_at { symbols.add(marks.remove(piece.text)) }
    }
  }

  Report { ..listing.list(symbols.keys(), part), messages: warnings.messages }
}

// Rewrites the chart for one player, changing only its chords and the padding before bar lines.
pub fn rewrite(chart: Str, part: Part) -> Report {
  var report = Report {}, rows = List<Row>()
  for index, text in chart.split_inclusive('\n') {
    rows.push(rewrite_line(text, part, index + 1, edit report))
  }

  report.output = grid.join(rows)
  report
}

fn rewrite_line(text: Str, part: Part, line_number: Int, edit report: Report) -> Row {
  var cells = List<Cell>(), cell = Cell {}
  for piece in read_line(text, line_number, edit report).pieces {
    match piece.kind {
      :word => cell.add(piece.text, rewrite_word(piece.text, part, line_number, edit report))
      :other => cell.add(piece.text, piece.text)
      :bar => {
        cell.bar = piece.text
        cells.push(replace(edit cell, Cell {}))
      }
    }
  }

  Row { cells, tail: cell.text }
}

fn read_line(text: Str, line_number: Int, edit report: Report) -> Line {
  found = line.read(text)
  if found.passed_over is some(word) {
    report.messages.push("line {line_number}: taken as text, though \"{word}\" could be a chord")
  }

  found
}

fn rewrite_word(word: Str, part: Part, line_number: Int, edit report: Report) -> Text {
  written = marks.remove(word)
  marked = marks.write(written, part.arrange(written), part.style)
  if marked.problem is some(problem) {
    report.messages.push("line {line_number}: \"{written}\" is {problem}")
    report.has_marks = true
  }

  marked.text
}
