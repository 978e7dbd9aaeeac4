// Writes a symbol out, with a mark if it's contradictory or couldn't be read.
import ./naming { Style }
import ./symbol { Symbol }

const contradictory_mark = "<!>"
const unreadable_mark = "<?>"

pub data Marked { text: Text, problem: Text? }

pub spec fn is_needed(written: Str) -> Bool {
  not (symbol.parse(written) is some(chord) and chord.body is :playable(_))
}

// `reading` is none if `written` couldn't be read, and then it's kept as it was.
pub fn write(written: Str, reading: Symbol?, style: Style) -> Marked {
  claim (result.problem is none) == (reading is some(known) and known.body is :playable(_))
  claim match reading {
    none => result.text == "{written}<?>"
    some(known) if known.body is :playable(_) => result.text == known.name(style)
    some(known) => result.text == "{known.name(style)}<!>"
  }

  chord = reading else return write_unreadable(written)
  match chord.body {
    :playable(_) => Marked { text: chord.name(style), problem: none }
    :contradictory(_, reason) => Marked {
      text: "{chord.name(style)}{contradictory_mark}",
      problem: "contradictory: {reason}",
    }
  }
}

pub fn write_unreadable(written: Str) -> Marked {
  claim result.text == "{written}<?>" and result.problem is not none

  Marked { text: "{written}{unreadable_mark}", problem: "unreadable, so left as it was" }
}

// For a word that's kept as it was, though it may be a chord.
pub fn write_doubtful(written: Str) -> Marked {
  Marked {
    text: "{written}{unreadable_mark}",
    problem: "left as it was, since it could be a chord or the name of a section",
  }
}

// A mark from an earlier run is dropped, so that the symbol is judged afresh.
pub fn remove(word: Str) -> Str {
  word.strip_suffix(contradictory_mark) else word.strip_suffix(unreadable_mark) else word
}

// Drops every mark, wherever it stands, so that another run finds none left to drop.
pub fn remove_all(text: Str) -> Text {
  var bare = ""
  for c in text.chars {
    bare.push_char(c)
    bare.truncate(remove(bare).size)
  }

  bare
}
