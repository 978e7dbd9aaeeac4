// Keeps bar lines that were in one column in one column, as the chords before them change length.

// The text up to a bar line, before and after its chords were rewritten.
pub data Cell { old_width: Int = 0, text: Text = "", bar: Text = "" }

pub fn Cell.add(edit self, was: Str, now: Str) {
  @old_width += was.char_count()
  @text.add(now)
}

// `tail` follows the last bar line, and is all of a line that has none.
pub data Row { cells: List<Cell>, tail: Text }

// All of a text but its spaces.
pub spec fn ink(text: [u8]) -> [u8] { text.filter(byte => byte != ' ') }

pub spec fn Cell.ink(self) -> [u8] { ink(@text.bytes) + ink(@bar.bytes) }

pub spec fn Row.ink(self) -> [u8] { @cells.flat_map(cell => cell.ink()) + ink(@tail.bytes) }

// Each column is as wide as its fullest cell, plus the spare room that it had before. So a bar line
// that lines up with no other keeps its spacing exactly.
pub fn join(rows: [Row]) -> Text {
  claim ink(result.bytes) == rows.flat_map(row => row.ink())

  columns = number_columns(rows)
  var spare = Map<Int, Int>(), widening = Map<Int, Int>()
  for at, row in rows {
    for index, cell in row.cells {
      edit least = spare.get_or_insert(columns[at][index], cell.padding())
      least = min(least, cell.padding())
    }
  }

  for at, row in rows {
    for index, cell in row.cells {
      column = columns[at][index]
      needed = cell.widening_needed(spare[column])
      edit most = widening.get_or_insert(column, needed)
      most = max(most, needed)
    }
  }

  var output = ""
  for at, row in rows {
    invariant ink(output.bytes) == rows[..at].flat_map(done => done.ink())

    spec above = ink(output.bytes)
    for index, cell in row.cells {
      invariant ink(output.bytes) == above + row.cells[..index].flat_map(done => done.ink())

      output.add(cell.padded(cell.old_width + widening[columns[at][index]]))
      output.add(cell.bar)
    }

    output.add(row.tail)
  }

  output
}

// Gives each cell a number, which two cells share if their rows' bar lines line up that far.
fn number_columns(rows: [Row]) -> List<List<Int>> {
  var numbers = Map<(Int?, Int), Int>(), columns = List<List<Int>>()
  for row in rows {
    var found = List<Int>(), position = 0
    for cell in row.cells {
      position += cell.old_width
      stroke = position + cell.bar.find_or_end('|')  // A repeat's dots hang to the left of it.
      found.push(numbers.get_or_insert((found.last(), stroke), numbers.size))
      position += cell.bar.size
    }

    columns.push(found)
  }

  columns
}

fn Cell.content(self) -> Str { @text.trim_end_chars(" ") }

fn Cell.padded(self, width: Int) -> Text {
  claim ink(result.bytes) == ink(@text.bytes)

  spec kept = @content().bytes
  spec trimmed = @text.bytes[kept.size..]
  proof filter_none(trimmed, byte => byte != ' ')
  @content().pad_end(width)
}

fn Cell.padding(self) -> Int { @text.size - @content().size }

// A cell that ended in a space still does, or two bar lines could run together.
fn Cell.widening_needed(self, spare: Int) -> Int {
  @content().char_count() + max(spare, min(@padding(), 1)) - @old_width
}
