// What the commands do with a whole chart.
import ./grid { Cell, Row }
import ./kept_words
import ./key { Key }
import ./line { Line }
import ./line_breaks
import ./listing { Entry }
import ./marks { Marked }
import ./part { Part }
import ./pieces { Piece }
import ./report { Report }
import ./respelling { Guide }

// Lists each symbol once for each name that it gets, in the order in which they first appear.
pub fn list_notes(chart: Str, part: Part) -> Report {
  var warnings = Report {}
  entries = find_entries(chart, part, edit warnings)
  Report { ..listing.list_distinct(entries.keys(), part), messages: warnings.messages }
}

fn find_entries(chart: Str, part: Part, edit warnings: Report) -> Set<Entry> {
  // These are just the chords that `rewrite` arranges, each by the key that it has there, and the
  // modifiers that it marks as unreadable.
  claim every entry: Entry {
    result.has(entry) == is_in_lines(entry, line_breaks.split(chart), part)
  }

  var entries = Set<Entry>(), home: Key? = none
  for index, text in line_breaks.split(chart) {
    invariant home == key_after_lines(line_breaks.split(chart)[..index], part)
    invariant every entry: Entry {
      entries.has(entry) == is_in_lines(entry, line_breaks.split(chart)[..index], part)
    }

    spec start = home
    spec above = entries
    found = read_line(text, index + 1, edit warnings).pieces
    for at, piece in found {
      invariant home == key_after(found[..at], part, start)
      invariant every entry: Entry {
        entries.has(entry) == (above.has(entry) or is_in(entry, found[..at], part, start))
      }

      if piece.is_key() { home = written_key(piece, part) }
      match piece.kind {
        :word | :key_modifier => if not piece.is_key() {
          entries.add(Entry { written: marks.remove(piece.text), guide: guide_for(piece, home) })
        }
        :kept(_) => tell(piece, kept_words.write(piece), index + 1, edit warnings)
        :bar | :other => {}
      }
    }
  }

  entries
}

spec fn is_in_lines(entry: Entry, lines: [Str], part: Part) -> Bool {
  last = lines.last() else return false
  above = lines[..lines.size - 1]
  is_in_lines(entry, above, part)
    or is_in(entry, line.read(last).pieces, part, key_after_lines(above, part))
}

spec fn is_in(entry: Entry, found: [Piece], part: Part, start: Key?) -> Bool {
  last = found.last() else return false
  before = found[..found.size - 1]
  is_in(entry, before, part, start)
    or (last.kind is :word | :key_modifier
      and last.key is none
      and entry.written == marks.remove(last.text)
      and entry.guide == guide_for(last, key_after(before, part, start)))
}

// Rewrites the chart for one player, changing only its chords and the padding before bar lines.
pub fn rewrite(chart: Str, part: Part) -> Report {
  claim grid.ink(result.output.bytes) == ink_for_lines(line_breaks.split(chart), part)
  claim result.has_marks
    == line_breaks.split(chart).any(text => any_needs_mark(line.read(text).pieces))

  var report = Report {}, rows = List<Row>(), home: Key? = none
  for index, text in line_breaks.split(chart) {
    // The rows so far are what the lines so far should become.
    invariant rows.flat_map(row => row.ink())
      == ink_for_lines(line_breaks.split(chart)[..index], part)
    invariant home == key_after_lines(line_breaks.split(chart)[..index], part)

    rows.push(rewrite_line(text, part, index + 1, edit home, edit report))
  }

  report.output = grid.join(rows)
  report
}

// What these lines should become, apart from spaces: each chord is arranged by the last key before
// it, and the rest is kept.
spec fn ink_for_lines(lines: [Str], part: Part) -> [u8] {
  last = lines.last() else return []
  above = lines[..lines.size - 1]
  ink_for_lines(above, part) + ink_for(line.read(last).pieces, part, key_after_lines(above, part))
}

spec fn ink_for(found: [Piece], part: Part, start: Key?) -> [u8] {
  last = found.last() else return []
  before = found[..found.size - 1]
  ink_for(before, part, start) + grid.ink(text_for(last, part, key_after(before, part, start)))
}

spec fn key_after_lines(lines: [Str], part: Part) -> Key? {
  last = lines.last() else return none
  key_after(line.read(last).pieces, part, key_after_lines(lines[..lines.size - 1], part))
}

spec fn key_after(found: [Piece], part: Part, start: Key?) -> Key? {
  last = found.last() else return start
  if last.key is not none {
    written_key(last, part)
  } else {
    key_after(found[..found.size - 1], part, start)
  }
}

spec fn text_for(piece: Piece, part: Part, home: Key?) -> [u8] {
  if piece.kind is :kept(_) { return kept_words.write(piece).text.bytes }
  if piece.kind is :bar | :other { return piece.text.bytes }
  written = marks.remove(piece.text)
  if piece.kind == :key_modifier { return marks.write_unreadable(written).text.bytes }
  marks.write(written, part.arrange(written, guide_for(piece, home)), part.style).text.bytes
}

spec fn any_needs_mark(found: [Piece]) -> Bool { found.any(piece => needs_mark(piece)) }

spec fn needs_mark(piece: Piece) -> Bool {
  match piece.kind {
    :word => marks.is_needed(marks.remove(piece.text))
    :key_modifier => true
    :kept(_) => kept_words.write(piece).problem is not none
    :bar | :other => false
  }
}

// `home` is the key that chords are respelled in, which carries on from line to line.
fn rewrite_line(
  text: Str,
  part: Part,
  line_number: Int,
  edit home: Key?,
  edit report: Report,
) -> Row {
  claim result.ink() == ink_for(line.read(text).pieces, part, old home)
  claim home == key_after(line.read(text).pieces, part, old home)
  claim report.has_marks == (old report.has_marks or any_needs_mark(line.read(text).pieces))

  var cells = List<Cell>(), cell = Cell {}
  found = read_line(text, line_number, edit report).pieces
  for at, piece in found {
    invariant cell.bar.is_empty()
    invariant cells.flat_map(done => done.ink()) + grid.ink(cell.text.bytes)
      == ink_for(found[..at], part, old home)
    invariant home == key_after(found[..at], part, old home)
    invariant report.has_marks == (old report.has_marks or any_needs_mark(found[..at]))

    match piece.kind {
      :word | :key_modifier | :kept(_) => {
        marked = write_word(piece, part, home)
        tell(piece, marked, line_number, edit report)
        cell.add(piece.text, marked.text)
      }
      :other => cell.add(piece.text, piece.text)
      :bar => {
        cell.bar = piece.text
        cells.push(replace(edit cell, Cell {}))
      }
    }

    if piece.is_key() { home = written_key(piece, part) }
  }

  Row { cells, tail: cell.text }
}

fn read_line(text: Str, line_number: Int, edit report: Report) -> Line {
  found = line.read(text)
  if found.passed_over is some(word) {
    report.messages.push("line {line_number}: taken as text, though \"{word}\" could be a chord")
  }

  found
}

fn write_word(word: Piece, part: Part, home: Key?) -> Marked {
  if word.kind is :kept(_) { return kept_words.write(word) }
  written = marks.remove(word.text)
  if word.kind == :key_modifier { return marks.write_unreadable(written) }
  marks.write(written, part.arrange(written, guide_for(word, home)), part.style)
}

// A key is respelled by itself, and a chord by the key that it's in, if that's known.
fn guide_for(word: Piece, home: Key?) -> Guide {
  if word.key is some(said) {
    return if said.is_called_minor { :minor_chord } else { :own_notes }
  }

  if home is some(known) { :in_key(known) } else { :own_notes }
}

// The key that this word names, as it's written in a respelled part, unless it's in doubt.
fn written_key(word: Piece, part: Part) -> Key? {
  claim (result is not none) == (part.respell and key.named_by(word) is not none)
  claim if result is some(home) {
    respelling.is_plain(home.tonic)
      and home.tonic == part.arrange(marks.remove(word.text), guide_for(word, none))?.root
      and home.is_minor == key.named_by(word)?.is_minor
  }

  if not part.respell { return none }
  named = try key.named_by(word)
  arranged = try part.arrange(marks.remove(word.text), guide_for(word, none))
  Key { ..named, tonic: arranged.root }
}

// Reports the word's problem, if it has one.
fn tell(word: Piece, marked: Marked, line_number: Int, edit report: Report) {
  problem = marked.problem else return
  report.messages.push("line {line_number}: \"{marks.remove(word.text)}\" is {problem}")
  report.has_marks = true
}
