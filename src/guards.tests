import ./gathering
import ./overlap
import ./samples { compile }

const a: LockId = 0
const b: LockId = 1

// The guard of x, where main sets it up and then starts one thread for each of two bodies.
fn guard_between(one: Str, other: Str) -> Guard {
  guard_in(
    "fn main() \{ x = 0; spawn one(); spawn other() } fn one() \{ {one} } fn other() \{ {other} }"
  )
}

fn guard_in(source: Str) -> Guard {
  var effort = Effort { left: budget.max_steps }
  infer(gathering.find_usages(overlap.analyze(compile(source)))[0], edit effort)
}

test "a variable needs no lock unless a write can overlap another access" {
  expect guard_in(`fn main() { y = 1 } fn uncalled() { x = 1 }`) == :unused
  expect guard_between("y = x", "z = x") == :unneeded
  expect guard_between("x += 1", "") == :unneeded
}

test "the guard is every lock that all contested accesses hold" {
  expect guard_between(`with a { with b { x = 1 } }`, `with b { y = x }`) == :guarded([b])
  expect guard_between(`with a { with b { x = 1 } }`, `with b { with a { y = x } }`)
    == :guarded([a, b])
}

test "a writer that holds both locks lets readers hold either" {
  expect guard_between(`with a { with b { x = 1 } }`, `with a { y = x } with b { z = x }`)
    == :pairwise
}

test "where there's a race, the lock that most accesses hold looks intended" {
  expect guard_between(`with a { x = 1 }`, `with b { x = 2; x = 3 }`) is :lapsed(1, [_])
  expect guard_between(`with b { x = 1 }`, `with a { x = 2 }`) is :lapsed(0, [_])
  expect guard_between(`if ? { acquire b } x = 1`, "x = 2") is :lapsed(1, [_, _])
  expect guard_between("x = 1", "x = 2") == :unguarded
}
