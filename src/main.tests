// These tests run the real main on a simulated machine.
import server/scenarios { CommandResult, run_command, write_file }

fn with_tool(scene: fn()) { scenarios.run(main, autostart: false, scene) }

fn refusal(message: Str) -> CommandResult {
  CommandResult { exit_code: 2, stderr: "racecheck: {message}\n" }
}

test "input that can't be analyzed is refused with 2" with scenarios {
  with_tool(() => {
    write_file("typo", "lock a\nfn main() \{\n  acquire\n}\n")
    expect run_command("typo") == refusal("typo:4:1: expected a name")
    expect run_command("-", input: "\u{feff}?")
      == refusal("-:1:1: expected `shared`, `lock` or `fn`")

    write_file("binary", [u8(255)])
    expect run_command("binary") == refusal("binary: the text isn't UTF-8")
    expect run_command("missing") == refusal(`"missing": no such file or folder`)
    expect run_command("").exit_code == 2
  })
}
