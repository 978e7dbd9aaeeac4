// Splits a chart into lines.
import scan

// Each line keeps its ending.
pub fn split(chart: Str) -> List<Str> {
  claim result.flat_map(text => text.bytes) == chart.bytes

  var lines = List<Str>(), rest = chart
  while not rest.is_empty() {
    text = first_line(rest)
    lines.push(text)
    rest = rest[text.size..]
  }

  lines
}

fn first_line(text: Str) -> Str {
  claim text.starts_with(result)

  var scanner = scan.new(text)
  _ = scanner.eat_chars_while(c => not is_line_break(c))
  if not scanner.eat("\r\n") { _ = scanner.next() }
  scanner.text_since(0)
}

// These are all of Unicode's. Word processors use some of the rarer ones.
fn is_line_break(c: Char) -> Bool {
  c is '\n' | '\r' | '\u{b}' | '\u{c}' | '\u{85}' | '\u{2028}' | '\u{2029}'
}
