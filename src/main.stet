// The command: reads a program, has it analyzed, and prints the result.
import cli
import io
import scan
import system
import ./budget { Refusal }
import ./listings
import ./lowering
import ./overlap { Analysis }
import ./parser { Mistake }
import ./report

// Finds data races and lock cycles in a threaded program.
data Options {
  file: cli.FileOrDash,  // the program, or - for standard input
  show: View = :report,  // what to print
}

type View = report | locks | overlap

Options is cli.Cli { file as "FILE", show as "--show" }

const has_findings: u8 = 1
const bad_input: u8 = 2
const lost_output: u8 = 3
const too_hard: u8 = 4

fn complain(exit_code: u8, message: Str) -> u8 {
  io.report(exit_code, "racecheck: {system.unquoted_line(message)}")
}

fn main() -> u8 {
  options = cli.read<Options>("racecheck") catch e { return cli.report(e) }
  name = options.file.text()
  bytes = io.reader_or_stdin(options.file.path()).read_all() catch e {
    return complain(bad_input, "{e}")
  }

  text = bytes.utf8() else return complain(bad_input, "{name}: the text isn't UTF-8")
  source = text.trim_prefix("\u{feff}")
  show(overlap.analyze(lowering.lower(parser.parse(source))), options.show) catch e {
    match e {
      Mistake(mistake) => {
        place = scan.position(source, mistake.at)
        complain(bad_input, "{name}:{place.line}:{place.column}: {mistake.message}")
      }
      Refusal(refusal) => complain(too_hard, "{name}: {excuse(refusal)}")
      io.Error(reason) => complain(lost_output, "the output is incomplete: {reason}")
    }
  }
}

fn excuse(refusal: Refusal) -> Text {
  if refusal.for_arguments {
    "`{refusal.function}` is passed too many sets of locks and variables to analyze"
  } else {
    "`{refusal.function}` has too many sets of locks to analyze"
  }
}

// Returns the exit code.
fn show(analysis: Analysis, view: View) -> u8 {
  match view {
    :locks => io.with_stdout(add => listings.locks(analysis, add))
    :overlap => {
      timings = analysis.timing_by_site()
      io.with_stdout(add => listings.overlaps(analysis.code, timings, add))
    }
    :report => {
      findings = report.examine(analysis)
      io.with_stdout(add => report.write(analysis, findings, add))
      if findings.has_faults() { return has_findings }
      if not findings.rings.undecided.is_empty() { return too_hard }
    }
  }

  0
}
