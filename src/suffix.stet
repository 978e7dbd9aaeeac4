// Reads the part of a symbol between its root and its bass, such as `-7b5`, in any common style.
import unicode
import ./tone { Degree, Tone }
import ./words { Height, Word }

const digits = ascii_set("0123456789")
const separators = ascii_set(",/ ")

// A spelling comes before any shorter one that it starts with.
const plain_words: List<(Text, Word)> = [
  ("minor", :minor),
  ("min", :minor),
  ("mi", :minor),
  ("m", :minor),
  ("dim", :diminished),
  ("°", :diminished),
  ("º", :diminished),
  ("o", :diminished),
  ("ø", :half_diminished),
  ("Ø", :half_diminished),
  ("aug5", :augmented),
  ("aug", :augmented),
  ("+", :augmented),
  ("alt", :altered),
  ("dom", :add(:minor_seventh)),
]

const triangles: List<Text> = ["Δ", "∆", "△", "^"]
const dashes: List<Text> = ["-", "−", "–"]
const flats: List<Text> = ["b", "♭"] + dashes
const sharps: List<Text> = ["#", "♯", "+"]

// These name a chord's quality, but some charts put them after a number for that interval's.
const trailing_signs: List<Text> = ["+", "aug", "dim", "°", "º", "o", "m", "mi", "min", "ma", "maj"]

type Reader {
  rest: Str,
  found: List<Word> = [],
  has_number: Bool = false,
  is_set_off: Bool = false,  // whether a bracket, a slash or a comma comes just before `rest`
}

// Past the head of a suffix, a number adds just one tone, and a + alters it.
fn Reader.is_past_head(self) -> Bool { @has_number or @is_set_off }

// Returns none if any of the text isn't understood.
pub fn parse(text: Str) -> List<Word>? {
  var reader = Reader { rest: text }, depth = 0
  while not reader.rest.is_empty() {
    is_opening = reader.eat("(")
    if is_opening { depth += 1 }
    reader.is_set_off = is_opening or reader.eat_any(["/", ","])
    reader.rest = reader.rest.trim_start()
    for word in try reader.next() {
      // A tone may be mentioned twice, but a repeated quality is a slip, or English such as "Boom".
      if reader.found.has(word) and word is not :add(_) | :omit(_) { return none }
      reader.found.push_unique(word)
    }

    reader.rest = reader.rest.trim_start()
    while depth > 0 and reader.eat(")") { depth -= 1 }
  }

  if depth == 0 { reader.found } else { none }
}

// Reads one spelling, which may stand for several words.
fn Reader.next(edit self) -> List<Word>? {
  is_first = @found.is_empty() and not @is_past_head()
  if @eat("add") { return [try @added()] }
  if @eat_any(["omit", "no"]) { return [:omit(try @omitted_degree())] }
  if @eat("sus") { return @suspension() }
  if @eat_any(triangles) { return @after_major(:stacked_major(:seventh)) }
  if @eat_major() { return @after_major(:major) }
  if @is_at_possible_hyphen() { return none }
  if @is_at_alteration(is_first) { return [try @added()] }
  if is_first and @eat_any(dashes) { return [:minor] }
  for (spelling, word) in plain_words {
    if @eat(spelling) {
      is_unclear = @could_alter_next(spelling, word) or @could_be_half_diminished(word)
      return if is_unclear { none } else { [word] }
    }
  }

  is_head = not @is_past_head()
  number = try @number()
  if height(number) is some(top) and (is_head or number == 7) and @eat_trailing_major() {
    return [:stacked_major(top)]
  }

  if not is_head and @could_be_altered_by_next() { return none }
  if number == 2 and @found.last() == :suspended { return none }  // Csus(2) may have no 4th.
  bare_number(number, is_first, is_head)
}

fn Reader.peek_number(self) -> Int? {
  var ahead = Reader { rest: @rest.trim_start() }
  ahead.number()
}

// The dash of Cmaj-7 or Cdim-7 is hardly meant as a flat, which would undo the word before it.
fn Reader.is_at_possible_hyphen(self) -> Bool {
  var ahead = Reader { rest: @rest }
  not @is_past_head()
    and @found.last() is some(:major | :diminished)
    and ahead.eat_any(dashes)
    and ahead.number() != 5
}

// Whether a quality that was just read may belong to the number after it, and not to the chord.
// C9aug11 may have a sharp 11th, C7(m9) a flat 9th, and Cm+7 a major 7th.
fn Reader.could_alter_next(self, spelling: Str, word: Word) -> Bool {
  not @found.is_empty()
    and word is :minor | :diminished | :augmented
    and @peek_number() is some(number)
    and (number != 7 or spelling == "+")
}

// Cm7dim may be Cdim7 or Cm7b5.
fn Reader.could_be_half_diminished(self, word: Word) -> Bool {
  word == :diminished and @has_number and @found.has(:minor)
}

// Whether a quality that comes next may belong to the number just read, as in C7(9+) and C7(9m).
fn Reader.could_be_altered_by_next(self) -> Bool {
  (sign, after) = unicode.split_prefix_where(@rest, c => unicode.is_letter(c) or c is '+' | '°')
  trailing_signs.any(known => sign.equals_no_case_ascii(known))
    and Reader { rest: after }.peek_number() is none
}

fn bare_number(number: Int, is_first: Bool, is_head: Bool) -> List<Word>? {
  if height(number) is some(top) and (is_head or number == 7) { return [:stacked(top)] }
  match number {
    4 if is_first => [:add(:fourth), :omit(:third)]
    5 if is_first => [:add(:fifth), :omit(:third)]
    69 => [:add(:sixth), :add(:ninth)]
    2 | 4 | 6 | 9 | 11 | 13 => [:add(try find_tone(number, 0))]
    else => none
  }
}

table height(number: Int) -> Height? {
  7    => :seventh
  9    => :ninth
  11   => :eleventh
  13   => :thirteenth
  else => none
}

fn find_tone(number: Int, raised: Int) -> Tone? {
  if number == 7 and raised == 1 { return :major_seventh }  // Cm#7 raises the minor 7th.
  Tone.all.first_where(tone => tone.degree.number == number and tone.sharps == raised)
}

// C-9 and C+9 are minor and augmented chords, but C7-9, C(+9) and C-5 have altered tones.
fn Reader.is_at_alteration(self, is_first: Bool) -> Bool {
  var ahead = Reader { rest: @rest }
  if ahead.eat("+") {
    number = ahead.number() else return false
    is_after_triangle = @found.has(:stacked_major(:seventh)) and number != 7
    return number == 5 or @is_past_head() or is_after_triangle
  }

  if ahead.eat_any(dashes) { return not is_first or ahead.number() == 5 }
  ahead.accidental() is not none
}

// Reads a number that may have an accidental, such as `9` or `#11`.
fn Reader.added(edit self) -> Word? {
  @rest = @rest.trim_start()
  raised = @accidental()
  number = try @number()
  if raised is none and @could_be_altered_by_next() { return none }
  if number == 7 and raised is none { return :stacked(:seventh) }
  :add(try find_tone(number, raised else 0))
}

fn Reader.accidental(edit self) -> Int? {
  if @eat_any(["bb", "♭♭", "𝄫"]) { return -2 }
  if @eat_any(flats) { return -1 }
  if @eat_any(sharps) { return 1 }
  if @eat("♮") { 0 } else { none }
}

fn Reader.omitted_degree(edit self) -> Degree? {
  @rest = @rest.trim_start()
  if @eat("root") { return :root }
  number = try @number()
  _ = @eat_any(["nd", "rd", "th"])

  // The 11 of C13(no9,11) might be left out too, or added.
  if @rest.trim_start_chars(separators).get(0) is some(next) and next.is_digit() { return none }
  Degree.all.first_where(degree => degree.number == number)
}

fn Reader.suspension(edit self) -> List<Word> {
  var tones = List<Word>()
  if @eat("2") { tones.push(:add(:second)) }
  if @eat("4") { tones.push(:add(:fourth)) }
  if tones.is_empty() { return [:suspended] }

  @has_number = true
  tones + [:omit(:third)]
}

fn Reader.eat_major(edit self) -> Bool {
  // The "ma" in Cmadd9 is an m and the start of the next word.
  is_short = ["madd", "malt", "maug"].any(start => starts_no_case(@rest, start))
  (not is_short and @eat_any(["major", "maj", "ma"]))
    or (not starts_no_case(@rest, "mi") and @eat("M"))
}

// The M of Cm7M goes with the 7 before it, but that of Cm9M7 or C9M(7) has a number of its own.
fn Reader.eat_trailing_major(edit self) -> Bool {
  var ahead = Reader { rest: @rest }
  if not ahead.eat_major() { return false }
  if ahead.peek_number() is not none or ahead.rest.starts_with("(7") { return false }
  @rest = ahead.rest
  true
}

// `alone` is what the sign for major means when no number follows it.
fn Reader.after_major(edit self, alone: Word) -> List<Word>? {
  number = @number() else return [alone]
  if height(number) is some(top) { return [:stacked_major(top)] }
  bare_number(number, is_first: false, is_head: true)
}

fn Reader.number(edit self) -> Int? {
  size = @rest.skip(0, digits)
  if @rest.starts_with("0") { return none }
  number = try @rest[..size].to_int()
  @rest = @rest[size..]
  @has_number = true
  number
}

// Case matters only where it tells M from m, or a note from a flat sign.
fn Reader.eat(edit self, spelling: Str) -> Bool {
  is_word = spelling.size > 1 and spelling != "bb"
  is_next = if is_word { starts_no_case(@rest, spelling) } else { @rest.starts_with(spelling) }
  if is_next { @rest = @rest[spelling.size..] }
  is_next
}

fn Reader.eat_any(edit self, spellings: [Text]) -> Bool {
  for spelling in spellings {
    if @eat(spelling) { return true }
  }

  false
}

fn starts_no_case(text: Str, start: Str) -> Bool {
  text.first_bytes(start.size).equals_no_case_ascii(start)
}
