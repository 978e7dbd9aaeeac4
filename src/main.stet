// The command line. This is the only module that reads or prints anything.
import cli
import io
import ./horn { Horn }
import ./listing
import ./naming { Style }
import ./part { Part }
import ./report { Report }

// Spells out chord symbols, and transposes them for each horn.
data Options {
  from: Horn = :c,  // the key of the instrument that the chords are written for: C, Bb or Eb
  to: Horn = :c,  // the key of the instrument to rewrite them for: C, Bb or Eb
  style: Style = :standard,  // standard writes Cm7 and Cmaj7, and jazz writes C-7 and CΔ7
  respell: Bool,  // use easier names, such as Eb7 for D#7, which may not transpose back exactly
  command: Command,
}

type Command =
  | spell(symbols: Symbols)  // list the notes of these symbols

type Symbols = List<Text> where it.size > 0

Options is cli.Cli {
  from as "-f --from KEY",
  to as "-t --to KEY",
  style as "-s --style",
  respell as "-r --respell",
  command as "COMMAND"
}

const exit_marked: u8 = 1
const exit_output_lost: u8 = 3

fn run(options: Options) -> Report {
  part = Part { from: options.from, to: options.to, style: options.style, respell: options.respell }
  match options.command {
    :spell(symbols) => listing.list(symbols, part)
  }
}

fn main() -> u8 {
  options = cli.read<Options>("chords") catch e { return cli.report(e) }
  report = run(options)
  io.with_stdout(print => print(report.output)) catch e {
    return io.report(exit_output_lost, "chords: the output is incomplete: {e}")
  }

  if report.has_marks { exit_marked } else { 0 }
}
