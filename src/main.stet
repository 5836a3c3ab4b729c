// The command: reads a program, has it analyzed, and prints the result.
import cli
import io
import scan
import system
import ./listings
import ./lowering
import ./overlap
import ./parser

// Finds data races and lock cycles in a threaded program.
data Options {
  file: cli.FileOrDash,  // the program, or - for standard input
  show: View = :locks,   // what to print
}

type View = locks | overlap

Options is cli.Cli { file as "FILE", show as "--show" }

const bad_input: u8 = 2
const lost_output: u8 = 3

fn complain(exit_code: u8, message: Str) -> u8 {
  io.report(exit_code, "racecheck: {system.unquoted_line(message)}")
}

fn main() -> u8 {
  options = cli.read<Options>("racecheck") catch e { return cli.report(e) }
  name = options.file.text()
  bytes = io.reader_or_stdin(options.file.path()).read_all() catch e {
    return complain(bad_input, "{e}")
  }

  text = bytes.utf8() else return complain(bad_input, "{name}: the text isn't UTF-8")
  source = text.trim_prefix("\u{feff}")
  code = lowering.lower(parser.parse(source)) catch mistake {
    place = scan.position(source, mistake.at)
    return complain(bad_input, "{name}:{place.line}:{place.column}: {mistake.message}")
  }

  analysis = overlap.analyze(code)
  output = match options.show {
    :locks => listings.locks(analysis)
    :overlap => listings.overlaps(analysis)
  }

  io.with_stdout(add => add(output)) catch e {
    return complain(lost_output, "the output is incomplete: {e}")
  }

  0
}
