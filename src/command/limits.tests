// What the tool prints when a program is too hard: waits that are undecided, or a refusal.
import server/scenarios { CommandResult, run_command }
import ../main { output_of, with_tool }

// Twelve threads that could each be any member of a ring of twelve, which is too hard to confirm.
// Its waits are on lines 3 to 14. The first thread also runs `rest`.
fn hard_ring(rest: Str) -> Text {
  locks = List.filled_by(12, at => "m{at}")
  round = List.filled_by(12, at => "with {locks[at]} \{ with {locks[(at + 1) % 12]} \{} }\n")
  "lock {locks.join(", ")}\nfn work() \{\n{round.join("")}}\n"
    + "fn main() \{ {"spawn work() ".repeat(12)}\n{rest} }\n"
}

fn hard_ring_block() -> Text {
  waits = List.filled_by(12, at => {
    (place, wanted) = ("{at + 3}:{if at < 10 { 11 } else { 12 }}", "m{(at + 1) % 12}")
    "  {place} `with {wanted}` waits for {wanted}, holding m{at}\n    in thread work\n"
  })

  "undecided: these may wait in a lock cycle\n{waits.join("")}"
}

test "a ring that's too hard to confirm has its waits listed, and exits with 4" with scenarios {
  with_tool(() => {
    expect output_of("", hard_ring(""), exit_code: 4)
      == "{hard_ring_block()}\n0 races, 0 lock cycles, 0 lock misuses, 12 undecided"
  })
}

test "what's undecided follows the cycles, and hides no other finding" with scenarios {
  source = hard_ring(`spawn other() x = 1 with a { with b {} } release a`)
    + `shared x lock a, b fn other() { with b { with a {} } let seen = x }`
  with_tool(() => {
    expect output_of("", source, exit_code: 1) == """
      race on x
        17:15 `x = 1` writes it, holding no lock
          in thread main
        18:54 `let seen = x` reads it, holding no lock
          in thread other

      lock cycle: a -> b -> a
        17:30 `with b` waits for b, holding a
          in thread main
        18:42 `with a` waits for a, holding b
          in thread other

      {hard_ring_block()}
      misuse of lock a
        17:42 `release a` may release it without holding it
          in thread main

      variable  guard
      x         RACY: no lock guards it

      1 race, 1 lock cycle, 1 lock misuse, 12 undecided
      """
  })
}

// Each function calls the next with and without a lock, and the last runs `body`.
fn optional_locks(count: Int, body: Str) -> Text {
  chain = List.filled_by(count, at => {
    "lock m{at} fn f{at}() \{ if ? \{ with m{at} \{ f{at + 1}() } } else \{ f{at + 1}() } }\n"
  })

  chain.join("") + "shared x lock a fn f{count}() \{ {body} } fn main() \{ spawn f0(); f0() }"
}

test "ten optional locks aren't too many" with scenarios {
  with_tool(() => {
    expect output_of("", optional_locks(10, `with a { x += 1 }`)) == """
      variable  guard
      x         guarded by a

      0 races, 0 lock cycles, 0 lock misuses
      """
  })
}

test "too many sets of locks are refused with 4, and their function is named" with scenarios {
  with_tool(() => {
    expect run_command("-", input: optional_locks(15, "x += 1")) == CommandResult {
      exit_code: 4,
      stderr: "racecheck: -: `f15` has too many sets of locks to analyze\n",
    }
  })
}
