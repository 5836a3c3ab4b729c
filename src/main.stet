// The command: reads a program, has it analyzed, and prints the result.
import cli
import io
import scan
import system
import ./lowering
import ./parser

// Finds data races and lock cycles in a threaded program.
data Options {
  file: cli.FileOrDash,  // the program, or - for standard input
}

Options is cli.Cli { file as "FILE" }

const bad_input: u8 = 2

fn complain(exit_code: u8, message: Str) -> u8 {
  io.report(exit_code, "racecheck: {system.unquoted_line(message)}")
}

fn main() -> u8 {
  options = cli.read<Options>("racecheck") catch e { return cli.report(e) }
  name = options.file.text()
  bytes = io.reader_or_stdin(options.file.path()).read_all() catch e {
    return complain(bad_input, "{e}")
  }

  text = bytes.utf8() else return complain(bad_input, "{name}: the text isn't UTF-8")
  source = text.trim_prefix("\u{feff}")
  _ = lowering.lower(parser.parse(source)) catch mistake {
    place = scan.position(source, mistake.at)
    return complain(bad_input, "{name}:{place.line}:{place.column}: {mistake.message}")
  }

  0
}
