// Generates charts from known parts, so that a test knows which words are chords without asking the
// code, and what each should become.
import random { Rng }
import ./dictionary { one_of }

// The same chart as it was shared, and as it should be for a trumpet, apart from padding.
pub data Song {
  concert: Text = "",
  trumpet: Text = "",
  played: List<Text> = [],  // its symbols in order, as they were shared
  has_marks: Bool = false,
  has_marked_symbol: Bool = false,  // whether any of `played` is marked
  is_minor: Bool? = none,  // whether its first key, if it has one, is Ab minor and not Ab major
  sections_in_jump: Int? = none,  // how many the jump that's being written has named
}

const symbols: List<(Text, Text)> = [
  ("Bb7#9", "C7#9"),
  ("F-7", "Gm7"),
  ("C6/9", "D6/9"),
  ("Eb", "F"),
  ("A", "B"),
  ("E", "F#"),
  ("D/F#", "E/G#"),
  ("B♭Δ", "Cmaj7"),
  ("Go", "Adim"),
  ("Aø", "Bm7b5"),
  ("G7(b9, #11)", "A7(b9,#11)"),
  ("C9b9", "D9b9<!>"),
  ("H7", "H7<?>"),
]

const signs: List<Text> = [
  "%", "%%", "/", "///", ".", "-", "--", "_", "=", "*", "~", "𝄎", "𝄋", "𝄌", "𝄐", "N.C.", "n.c.",
  "N.C", "NC", "D.C.", "D.S.", "al", "Coda", "Fine", "FINE", "tacet", "2/2", "4/4", "6/8", "12/8",
  "7/16", "1.", "12.", "x2", "3x", "(x4)", "[A]", "[ Très  doux ]", "[]",
]

const section_names: List<Text> = ["A", "G", "B2", "C1", "D3", "E4"]

// What may stand where a section's name does. These are kept with no mark.
pub const names: List<Text> =
  section_names + ["Do", "Go", "Intro", "SOLO", "Entrée", "H7", "Gmim", "A'", "Co-writer", "Dom's"]

// These are kept too, but marked.
pub const chords_as_names: List<Text> = [
  "Bb", "Bb2", "Am", "A5", "Co", "C7", "F-7", "B♭Δ", "D/F#", "C9b9", "G7(b9, #11)", "Bb-Eb", "Gm7.",
]

// What a cue begins with, which is no part of a symbol. Any name, chord or sign with no brackets
// may follow.
const cue_starts: List<Text> = ["break", "a", "zydeco", "2nd", "0", "8", "1.", "b9?", "don't"]

const bars: List<Text> = ["|", "|", "|", "||", "|:", ":|", ":|:", "||:", ":||", "|]"]
const gaps: List<Text> = [" ", " ", " ", "  ", "     ", "\t", "\u{a0}"]
const endings: List<Text> = ["\n", "\n", "\r\n", "  \n"]

const comments_and_titles: List<Text> = [
  "Title: A Blues in Bb7 | take 2",
  "title:C7",
  "# Try C7  | F7 |   here",
  "  #C7",
  "Title: Rampart [F7]  Key: F",
  "# Key: F",
  "Composer: A Smith",
  " ARRANGER:Bb Jones | [C7]",
]

const prose: List<Text> = [
  "",
  "Bridge",
  "Tempo: 120",
  "Just a closer  walk with thee,",
  "Go to the Mardi Gras",
  "Key of my heart",
  "The key: keep it slow",
  "Laissez les bons temps rouler, chère!",
]

pub fn generate(edit rng: Rng) -> Song {
  var song = Song {}
  for at in 0..1 + rng.below(6) {
    if at > 0 { song.keep(one_of(endings, edit rng)) }
    match rng.below(9) {
      0 => song.keep(one_of(comments_and_titles, edit rng))
      1 => song.add_prose(edit rng)
      2 => song.add_key(edit rng)
      3 => song.add_form(edit rng)
      else => song.add_music(edit rng)
    }
  }

  if rng.below(2) == 0 { song.keep(one_of(endings, edit rng)) }
  song
}

fn Song.keep(edit self, text: Str) { @change(text, text) }

fn Song.change(edit self, concert: Str, trumpet: Str) {
  @concert.add(concert)
  @trumpet.add(trumpet)
}

fn Song.mark(edit self, word: Str) {
  @change(word, "{word}<?>")
  @has_marks = true
}

fn Song.add_name(edit self, edit rng: Rng) {
  if rng.below(4) == 0 {
    @mark(one_of(chords_as_names, edit rng))
  } else {
    name = one_of(names, edit rng)
    named = @sections_in_jump else return @keep(name)
    if not section_names.has(name) { return @keep(name) }
    if named == 0 { @keep(name) } else { @mark(name) }
    @sections_in_jump = named + 1
  }
}

fn Song.add_label(edit self, edit rng: Rng) {
  @add_name(edit rng)
  @keep(":" + one_of(gaps, edit rng))
}

fn Song.add_brackets(edit self, edit rng: Rng) {
  @keep(one_of(["[", "[", "[ ", "[Verse, over "], edit rng))
  for at in 0..1 + rng.below(2) {
    if at > 0 { @keep(one_of(gaps + [", ", ": "], edit rng)) }
    @add_name(edit rng)
  }

  @keep(one_of(["]", "]", " ]", "///]", " solo]"], edit rng))
}

// Only brackets or a bar line end a jump, so a chord can't follow one that has no brackets.
fn Song.add_jump(edit self, edit rng: Rng, has_bars: Bool) {
  @keep(one_of(["D.S.", "D.C.", "d.s.", "D.S. al Coda"], edit rng) + one_of(gaps, edit rng))
  @keep(one_of(["to", "To"], edit rng))
  @sections_in_jump = 0

  // With no bar line, more words would make prose of "A D.S. to Intro Solo".
  for _ in 0..if has_bars { 1 + rng.below(3) } else { 1 } {
    @keep(one_of(gaps, edit rng))
    if rng.below(4) == 0 { @keep(one_of(["letter ", "Letter\t"], edit rng)) }
    match rng.below(6) {
      0 => @keep("Coda")
      1 => @add_brackets(edit rng)
      else => @add_name(edit rng)
    }
  }

  @sections_in_jump = none
}

fn Song.add_cue(edit self, edit rng: Rng) {
  @keep("(" + one_of(cue_starts, edit rng))
  for _ in 0..rng.below(3) {
    word = one_of(names + chords_as_names + signs, edit rng)
    if word.has('(') or word.has('[') { continue }
    @change(one_of(["", "", "<?>", "<!>"], edit rng), "")
    @keep(one_of(gaps + [", ", ": "], edit rng))
    if chords_as_names.has(word) { @mark(word) } else { @keep(word) }
  }

  @change(one_of([")", "<?>)"], edit rng), ")")
}

fn Song.add_form(edit self, edit rng: Rng) {
  @keep(one_of(["Form:", "  FORM:"], edit rng))
  for _ in 0..rng.below(5) {
    @keep(one_of(gaps + [" - ", " / ", " x2 "], edit rng))
    @add_name(edit rng)
  }
}

fn Song.add_prose(edit self, edit rng: Rng) {
  if rng.below(3) == 0 {
    @add_brackets(edit rng)
    @keep(one_of(gaps, edit rng))
  }

  @keep(one_of(prose, edit rng))
}

fn Song.add_key(edit self, edit rng: Rng) {
  // Any line with no bar line may stand before the label.
  match rng.below(10) {
    0 => @add_prose(edit rng)
    1 => @add_form(edit rng)
    2 => @add_beats(edit rng, has_bars: false)
    3 => @add_label(edit rng)
    4 => @add_key(edit rng)
    else => {
      @keep(one_of(["Key: ", "KEY:  ", "key:", "Key of ", " KEY  OF\t"], edit rng))
      return @add_key_name(edit rng)
    }
  }

  @keep(one_of(gaps, edit rng) + one_of(["Key: ", "KEY:  ", "key:"], edit rng))
  @add_key_name(edit rng)
}

fn Song.add_key_name(edit self, edit rng: Rng) {
  @change("Ab", "Bb")
  mode = one_of(["", " major", " Minor"], edit rng)
  @keep(mode)
  @is_minor = @is_minor else (mode == " Minor")
  if rng.below(2) == 0 {
    @keep(one_of(gaps, edit rng))
    @add_prose(edit rng)
  }
}

fn Song.add_music(edit self, edit rng: Rng) {
  bar_count = rng.below(5)
  match rng.below(8) {
    0 | 1 => @add_label(edit rng)
    2 if bar_count > 0 => @keep("Form: ")
    3 if bar_count > 0 => @add_cue(edit rng)
    else => {}
  }

  for _ in 0..bar_count {
    @keep(one_of(bars, edit rng))
    if rng.below(4) > 0 { @keep(one_of(gaps, edit rng)) }
    @add_beats(edit rng, has_bars: true)
    if rng.below(4) > 0 { @keep(one_of(gaps, edit rng)) }
  }

  if bar_count == 0 { @add_beats(edit rng, has_bars: false) } else { @keep(one_of(bars, edit rng)) }
}

fn Song.add_beats(edit self, edit rng: Rng, has_bars: Bool) {
  // This would make a jump of any D.S. before it, so it comes first.
  if rng.below(20) == 0 { @keep("To Coda ") }
  for at in 0..1 + rng.below(3) {
    if at > 0 { @keep(one_of(gaps, edit rng)) }
    match rng.below(10) {
      0..=2 => @keep(one_of(signs, edit rng))
      3 => @add_brackets(edit rng)
      4 if rng.below(2) == 0 => return @add_jump(edit rng, has_bars)
      4 => {
        @keep("(")
        @add_jump(edit rng, has_bars)
        @keep(")")
      }
      5 if has_bars => @add_cue(edit rng)
      else => @add_symbol(edit rng)
    }
  }
}

fn Song.add_symbol(edit self, edit rng: Rng) {
  (concert, trumpet) = symbols[rng.below(symbols.size)]
  is_optional = rng.below(8) == 0
  if is_optional { @keep("(") }
  @change(concert, trumpet)
  @keep(if is_optional { ")" } else { one_of(["", "", "", "", ",", "///"], edit rng) })
  @played.push(concert)
  if trumpet.ends_with(">") {
    @has_marks = true
    @has_marked_symbol = true
  }
}
