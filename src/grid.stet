// Keeps bar lines that were in one column in one column, as the chords before them change length.

const tab_width = 8

// The text up to a bar line, before and after its chords were rewritten.
pub data Cell { old_text: Text = "", text: Text = "", bar: Text = "" }

pub fn Cell.add(edit self, was: Str, now: Str) {
  @old_text.add(was)
  @text.add(now)
}

// `tail` follows the last bar line, and is all of a line that has none.
pub data Row { cells: List<Cell>, tail: Text }

// The cell at `index` in each of the rows that `members` numbers.
type Column { index: Int, members: List<Int> = [] }

// All of a text but its spaces.
pub spec fn ink(text: [u8]) -> [u8] { text.filter(byte => byte != ' ') }

pub spec fn Cell.ink(self) -> [u8] { ink(@text.bytes) + ink(@bar.bytes) }

pub spec fn Row.ink(self) -> [u8] { @cells.flat_map(cell => cell.ink()) + ink(@tail.bytes) }

pub fn join(rows: [Row]) -> Text {
  claim ink(result.bytes) == rows.flat_map(row => row.ink())

  paddings = line_up(rows)
  var output = ""
  for at, row in rows {
    invariant ink(output.bytes) == rows[..at].flat_map(done => done.ink())

    spec above = ink(output.bytes)
    for index, cell in row.cells {
      invariant ink(output.bytes) == above + row.cells[..index].flat_map(done => done.ink())

      output.add(cell.padded(paddings[at][index]))
      output.add(cell.bar)
    }

    output.add(row.tail)
  }

  output
}

// How many spaces to put after each cell's content.
//
// Each column is as wide as its fullest cell, plus the spare room that it had before. So a bar line
// that lines up with no other keeps its spacing exactly.
fn line_up(rows: [Row]) -> List<List<Int>> {
  var paddings = rows.map(_ => List<Int>()), positions = List.filled(rows.size, 0)
  for column in find_columns(rows) {
    var spare = Int.max_value(), stroke = 0
    for at in column.members { spare = min(spare, rows[at].cells[column.index].padding()) }
    for at in column.members {
      cell = rows[at].cells[column.index]

      // A cell that ended in a space still does, or two bar lines could run together.
      gap = max(spare, min(cell.padding(), 1))
      positions[at] = advance(positions[at], cell.content())
      stroke = max(stroke, positions[at] + gap + cell.overhang())
    }

    for at in column.members {
      cell = rows[at].cells[column.index]
      padding = stroke - cell.overhang() - positions[at]
      paddings[at].push(padding)
      positions[at] += padding + cell.bar.size
    }
  }

  paddings
}

// Gathers the cells whose rows' bar lines line up that far. A column comes after those to its left.
fn find_columns(rows: [Row]) -> List<Column> {
  var numbers = Map<(Int?, Int), Int>(), columns = List<Column>()
  for at, row in rows {
    var previous: Int? = none, position = 0
    for index, cell in row.cells {
      position = advance(position, cell.old_text)
      number = numbers.get_or_insert((previous, position + cell.overhang()), columns.size)
      if number == columns.size { columns.push(Column { index }) }
      columns[number].members.push(at)
      previous = number
      position += cell.bar.size
    }
  }

  columns
}

// Where the text ends on the screen, if it begins at `start`.
fn advance(start: Int, text: Str) -> Int {
  var position = start
  for c in text.chars {
    position += if c == '\t' { tab_width - position % tab_width } else { 1 }
  }

  position
}

fn Cell.content(self) -> Str { @text.trim_end_chars(" ") }

fn Cell.padding(self) -> Int { @text.size - @content().size }

// A repeat's dots hang to the left of the stroke that lines up.
fn Cell.overhang(self) -> Int { @bar.find_or_end('|') }

fn Cell.padded(self, spaces: Int) -> Text {
  claim ink(result.bytes) == ink(@text.bytes)

  spec kept = @content().bytes
  spec trimmed = @text.bytes[kept.size..]
  proof filter_none(trimmed, byte => byte != ' ')
  @content().pad_end(@content().char_count() + spaces)
}
