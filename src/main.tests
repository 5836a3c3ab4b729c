// These tests run the real main on a simulated machine. They cover how it reads a program and how
// it ends, and those in command/ cover what it prints.
import server/scenarios { CommandResult, run_command, start_command, write_file }

pub fn with_tool(scene: fn()) { scenarios.run(main, autostart: false, scene) }

// What the tool prints for a program, which it has to accept.
pub fn output_of(arguments: Str, source: Str, exit_code: u8 = 0) -> Text {
  result = run_command("{arguments} -", input: source)
  expect result.stderr == "" and result.exit_code == exit_code
  result.stdout.trim_suffix("\n")
}

// The last line of a report with no findings.
pub const clean = "0 races, 0 lock cycles, 0 lock misuses"

// How the tool ends when it can't read a program.
fn complaint(message: Str) -> CommandResult {
  CommandResult { exit_code: 2, stderr: "racecheck: {message}\n" }
}

const bank: [u8] = embed "../examples/bank.par"
const gated: [u8] = embed "../examples/gated.par"
const philosophers: [u8] = embed "../examples/philosophers.par"

test "each example has the findings that its comment describes" with scenarios {
  with_tool(() => {
    expect output_of("", bank.utf8_lossy(), exit_code: 1)
      .ends_with("\n1 race, 1 lock cycle, 0 lock misuses")
    expect output_of("", gated.utf8_lossy()).ends_with("\n0 races, 0 lock cycles, 0 lock misuses")
    expect output_of("", philosophers.utf8_lossy(), exit_code: 1)
      .starts_with("lock cycle: fork1 -> fork2 -> fork3 -> fork1\n")
  })
}

const readme: [u8] = embed "../README.md"

test "README.md shows its example as it is, and the report that's printed for it" with scenarios {
  with_tool(() => {
    source = bank.utf8_lossy()
    expect readme.contains("```\n{source}```")
    expect readme.contains("```\n{output_of("", source, exit_code: 1)}\n```")
  })
}

test "input that can't be analyzed is refused with 2" with scenarios {
  with_tool(() => {
    write_file("typo", "lock a\nfn main() \{\n  acquire\n}\n")
    expect run_command("typo") == complaint("typo:4:1: expected a name")
    expect run_command("-", input: "\u{feff}?")
      == complaint("-:1:1: expected `shared`, `lock` or `fn`")

    write_file("binary", [u8(255)])
    expect run_command("binary") == complaint("binary: the text isn't UTF-8")
    expect run_command("missing") == complaint(`"missing": no such file or folder`)
    expect run_command("").exit_code == 2
  })
}

test "a call that's written as the value of a return isn't passed over" with scenarios {
  source = `
    shared x
    fn add() { x += 1 }
    fn work() { return add() }
    fn main() { spawn work(); work() }
    `
  with_tool(() => {
    expect run_command("-", input: source) == complaint("-:3:20: `return` takes no value")
  })
}

test "only a lock can be downgraded" with scenarios {
  with_tool(() => {
    expect run_command("-", input: "shared x\nfn main() \{ downgrade x }\n")
      == complaint("-:2:23: `x` is a shared variable, not a lock")
  })
}

test "a comment ends at CR LF" with scenarios {
  source =
    "shared x\r\nfn f() \{ // bump\r\n  x += 1\r\n}\r\nfn main() \{ spawn f(); spawn f() }\r\n"
  with_tool(() => {
    expect output_of("", source, exit_code: 1) == """
      race on x
        3:3 `x += 1` writes it, holding no lock
          in thread f
        3:3 `x += 1` writes it, holding no lock
          in thread f

      variable  guard
      x         RACY: no lock guards it

      1 race, 0 lock cycles, 0 lock misuses
      """
  })
}

test "a comment doesn't hide the code after a lone CR" with scenarios {
  message = "a carriage return has to be followed by a line feed"
  with_tool(() => {
    hidden = "shared x\nfn f() \{ // bump\r x += 1\n}\nfn main() \{ spawn f(); f() }\n"
    expect run_command("-", input: hidden) == complaint("-:2:17: {message}")
    expect run_command("--show locks -", input: "shared x\rfn main() \{ x = 1 }\r")
      == complaint("-:1:9: {message}")
  })
}

test "a damaged program is refused or analyzed, and never causes a panic" {
  for example in [bank, gated, philosophers] {
    for at in 0..example.size {
      for patch in ["", "}", "(", "a", "\n", "é", " return "] {
        source = concat([example[..at], patch, example[at + 1..]]).utf8_lossy()
        code = lowering.lower(parser.parse(source)) catch Mistake(mistake) {
          expect mistake.at <= source.size
          continue
        }

        analysis = overlap.analyze(code)
        report.write(analysis, report.examine(analysis), _ => {})
      }
    }
  }
}

test "a reader that goes away ends the tool with 141" with scenarios {
  with_tool(() => {
    write_file("bank", bank)
    process = start_command("bank")
    process.close_output()
    expect process.wait_for_exit(1m) == 141
  })
}
