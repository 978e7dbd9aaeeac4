// What the commands do with a whole chart.
import ./grid { Cell, Row }
import ./line { Line }
import ./listing
import ./marks { Marked }
import ./part { Part }
import ./pieces { Piece }
import ./report { Report }
import ./respelling { Guide }
import ./sections

// Lists each symbol once, in the order in which they first appear.
pub fn list_notes(chart: Str, part: Part) -> Report {
  var warnings = Report {}, symbols = Set<Text>()
  for index, text in line.split(chart) {
    found = read_line(text, index + 1, edit warnings)
    for piece in found.pieces {
      if piece.kind == :word and not piece.is_key { symbols.add(marks.remove(piece.text)) }
      if piece.kind == :name { tell(piece, sections.write(piece), index + 1, edit warnings) }
    }
  }

  Report { ..listing.list(symbols.keys(), part), messages: warnings.messages }
}

// Rewrites the chart for one player, changing only its chords and the padding before bar lines.
pub fn rewrite(chart: Str, part: Part) -> Report {
  claim grid.ink(result.output.bytes)
    == line.split(chart).flat_map(text => ink_for(line.read(text).pieces, part))
  claim result.has_marks == line.split(chart).any(text => any_needs_mark(line.read(text).pieces))

  var report = Report {}, rows = List<Row>()
  for index, text in line.split(chart) {
    // The rows so far are what the lines so far should become.
    invariant rows.flat_map(row => row.ink())
      == line.split(chart)[..index].flat_map(done => ink_for(line.read(done).pieces, part))

    rows.push(rewrite_line(text, part, index + 1, edit report))
  }

  report.output = grid.join(rows)
  report
}

// What these pieces should become, apart from spaces: each chord is arranged, and the rest is kept.
spec fn ink_for(found: [Piece], part: Part) -> [u8] {
  found.flat_map(piece => grid.ink(text_for(piece, part)))
}

spec fn text_for(piece: Piece, part: Part) -> [u8] {
  if piece.kind == :name { return sections.write(piece).text.bytes }
  if piece.kind != :word { return piece.text.bytes }
  written = marks.remove(piece.text)
  marks.write(written, part.arrange(written, guide_for(piece)), part.style).text.bytes
}

spec fn any_needs_mark(found: [Piece]) -> Bool { found.any(piece => needs_mark(piece)) }

spec fn needs_mark(piece: Piece) -> Bool {
  match piece.kind {
    :word => marks.is_needed(marks.remove(piece.text))
    :name => sections.write(piece).problem is not none
    :bar | :other => false
  }
}

fn rewrite_line(text: Str, part: Part, line_number: Int, edit report: Report) -> Row {
  claim result.ink() == ink_for(line.read(text).pieces, part)
  claim report.has_marks == (old report.has_marks or any_needs_mark(line.read(text).pieces))

  var cells = List<Cell>(), cell = Cell {}
  found = read_line(text, line_number, edit report).pieces
  for at, piece in found {
    invariant cell.bar.is_empty()
    invariant cells.flat_map(done => done.ink()) + grid.ink(cell.text.bytes)
      == ink_for(found[..at], part)
    invariant report.has_marks == (old report.has_marks or any_needs_mark(found[..at]))

    match piece.kind {
      :word | :name => {
        marked = if piece.kind == :word { arrange(piece, part) } else { sections.write(piece) }
        tell(piece, marked, line_number, edit report)
        cell.add(piece.text, marked.text)
      }
      :other => cell.add(piece.text, piece.text)
      :bar => {
        cell.bar = piece.text
        cells.push(replace(edit cell, Cell {}))
      }
    }
  }

  Row { cells, tail: cell.text }
}

fn read_line(text: Str, line_number: Int, edit report: Report) -> Line {
  found = line.read(text)
  if found.passed_over is some(word) {
    report.messages.push("line {line_number}: taken as text, though \"{word}\" could be a chord")
  }

  found
}

fn arrange(word: Piece, part: Part) -> Marked {
  written = marks.remove(word.text)
  marks.write(written, part.arrange(written, guide_for(word)), part.style)
}

fn guide_for(word: Piece) -> Guide {
  if word.is_spelled_as_minor { :minor_chord } else { :own_notes }
}

// Reports the word's problem, if it has one.
fn tell(word: Piece, marked: Marked, line_number: Int, edit report: Report) {
  problem = marked.problem else return
  report.messages.push("line {line_number}: \"{marks.remove(word.text)}\" is {problem}")
  report.has_marks = true
}
