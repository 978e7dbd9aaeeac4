// The command line. This is the only module that reads or prints anything.
import cli
import io
import system
import ./chart
import ./horn { Horn }
import ./key { Key }
import ./key_change
import ./listing
import ./marks
import ./naming { Style }
import ./part { Part }
import ./report { Report }
import ./respelling
import ./symbol

// Spells out chord symbols, and transposes them for each horn.
data Options {
  from: Horn = :c,  // the key of the instrument that the chords are written for: C, Bb or Eb
  to: Horn = :c,  // the key of the instrument to rewrite them for: C, Bb or Eb
  key: Key?,  // the concert key to move a chart to, such as Eb or F#m, from the first that it names
  style: Style = :standard,  // standard writes Cm7 and Cmaj7, and jazz writes C-7 and CΔ7
  respell: Bool,  // use easier names, such as Eb7 for D#7, which may not transpose back exactly
  command: Command,
} where key is none or command is not :spell(_), "--key needs a chart, so it can't go with spell"

type Command =
  | spell(symbols: Symbols)       // list the notes of these symbols
  | notes(file: cli.FileOrDash?)  // list the notes of each chord in a chart
  | chart(file: cli.FileOrDash?)  // rewrite a chart, from a file or standard input

type Symbols = List<Text> where it.size > 0

Options is cli.Cli {
  from as "-f --from KEY",
  to as "-t --to KEY",
  key as "-k --key KEY",
  style as "-s --style",
  respell as "-r --respell",
  command as "COMMAND"
}

// Every command arranges its symbols by the options that were given.
claim before Part.arrange(part, _, _) {
  any cli.read<Options>(_, _, _, _, _) returned options {
    part.from == options.from and part.to == options.to and part.respell == options.respell
  }
}

// The key changes only on request, and then from the one that was found to the one that was asked
// for.
claim before Part.arrange(part, _, _) {
  any cli.read<Options>(_, _, _, _, _) returned options {
    if options.key is some(new_key) {
      any key_change.find(_, from, asked) returned change {
        from == options.from and asked == new_key and part.change == change
      }
    } else {
      part.change == key_change.no_change
    }
  }
}

// What's written out is the symbol that was just arranged, in the style that was asked for.
claim before marks.write(written, reading, style) {
  (last Part.arrange(_, given, _) returned arranged and given == written and arranged == reading)
    and any cli.read<Options>(_, _, _, _, _) returned options { style == options.style }
}

claim never uses horn.transpose except [Part.arrange]
claim never uses key_change.KeyChange.apply except [Part.arrange]
claim never uses respelling.respell except [Part.arrange]
claim never uses symbol.Symbol.name except [marks.write]

type NotText {}

const exit_marked: u8 = 1
const exit_cannot_read: u8 = 2
const exit_cannot_change_key: u8 = 2
const exit_output_lost: u8 = 3

fn read_chart(file: cli.FileOrDash?) -> Text {
  path = if file is some(named) { named.path() } else { none }
  text = io.reader_or_stdin(path).read_all().into_text() else fail NotText {}

  // Some editors start a file with a byte-order mark, and a set list may join several such files.
  text.replace("\u{feff}", "")
}

fn run(options: Options) -> Report {
  var part = Part {
    from: options.from,
    to: options.to,
    style: options.style,
    respell: options.respell,
  }

  match options.command {
    :spell(symbols) => listing.list(symbols, part)
    :notes(file) | :chart(file) => {
      text = read_chart(file)
      if options.key is some(new_key) { part.change = key_change.find(text, part.from, new_key) }
      if options.command is :notes(_) {
        chart.list_notes(text, part)
      } else {
        chart.rewrite(text, part)
      }
    }
  }
}

fn main() -> u8 {
  // Short of an error, the whole report is printed, and the exit code says whether it has marks.
  claim if result <= 1 {
    any run(_) returned report {
      io.printed() == report.output.bytes and (result == 1) == report.has_marks
    }
  }

  options = cli.read<Options>("chords") catch e { return cli.report(e) }
  report = run(options) catch e {
    return match e {
      NotText(_) => io.report(exit_cannot_read, "chords: the chart isn't UTF-8 text")
      io.Error(reason) => io.report(exit_cannot_read, "chords: {reason}")
      key_change.Refusal(reason) => {
        why = system.unquoted_line("{reason}")
        io.report(exit_cannot_change_key, "chords: can't change the key: {why}")
      }
    }
  }

  io.with_stdout(print => print(report.output)) catch e {
    return io.report(exit_output_lost, "chords: the output is incomplete: {e}")
  }

  for message in report.messages { Log.line("chords: {system.unquoted_line(message)}") }
  if report.has_marks { exit_marked } else { 0 }
}
