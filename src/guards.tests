import ./gathering
import ./overlap
import ./samples { compile }

const a: LockId = 0
const b: LockId = 1

// The guard of x, where main sets it up and then starts one thread for each of two bodies.
fn guard_between(one: Str, other: Str) -> Guard {
  guard_in(
    "fn main() \{ x = 0; spawn one(); spawn other() } fn one() \{ {one} } fn other() \{ {other} }"
  )
}

fn guard_in(source: Str) -> Guard {
  var effort = Effort { left: budget.max_steps }
  infer(gathering.find_usages(overlap.analyze(compile(source)))[0], edit effort)
}

test "a variable needs no lock unless a write can overlap another access" {
  expect guard_in(`fn main() { y = 1 } fn uncalled() { x = 1 }`) == :unused
  expect guard_between("y = x", "z = x") == :unneeded
  expect guard_between("x += 1", "") == :unneeded
}

test "the guard is every lock that all contested accesses hold" {
  expect guard_between(`with a { with b { x = 1 } }`, `with b { y = x }`) == :guarded([b])
  expect guard_between(`with a { with b { x = 1 } }`, `with b { with a { y = x } }`)
    == :guarded([a, b])
}

test "a writer that holds both locks lets readers hold either" {
  expect guard_between(`with a { with b { x = 1 } }`, `with a { y = x } with b { z = x }`)
    == :pairwise
}

test "where there's a race, the lock that most accesses hold looks intended" {
  expect guard_between(`with a { x = 1 }`, `with b { x = 2; x = 3 }`)
    is :lapsed(Lapse { lock: 1, missing_at: [_], shared_at: [] })
  expect guard_between(`with b { x = 1 }`, `with a { x = 2 }`)
    is :lapsed(Lapse { lock: 0, missing_at: [_], shared_at: [] })
  expect guard_between(`if ? { acquire b } x = 1`, "x = 2")
    is :lapsed(Lapse { lock: 1, missing_at: [_, _], shared_at: [] })
  expect guard_between("x = 1", "x = 2") == :unguarded
}

test "a lock is a guard if one side of each conflict holds it exclusively, whichever side that is" {
  expect guard_between(`with a { x = 1 }`, `with shared a { y = x }`) == :guarded([a])
  expect guard_between(`with shared a { x = 1 }`, `with a { y = x }`) == :guarded([a])
  expect guard_between(`with shared a { with b { x = 1 } }`, `with shared a { with b { x = 2 } }`)
    == :guarded([b])

  // The two that hold it shared are in one thread, so they don't conflict.
  expect guard_between(`with shared a { x = 1; y = x }`, `with a { x = 2 }`) == :guarded([a])
}

test "a lock that every access holds is no guard if it only protects some of the pairs" {
  expect guard_between(
    `with shared a { with b { x = 1 } }`,
    `with a { y = x } with shared a { with b { z = x } }`,
  ) == :pairwise
}

test "shared holds count toward the suggested lock, and the writes among them are listed" {
  expect guard_between(`with a { x = 1 }`, `with shared b { y = x; z = x }`)
    is :lapsed(Lapse { lock: 1, missing_at: [_], shared_at: [] })
  expect guard_between(`with shared a { x = 1; x = 2 }`, `with shared a { y = x }`)
    is :lapsed(Lapse { lock: 0, missing_at: [], shared_at: [_, _] })

  // One statement is in both lists.
  :lapsed(lapse) = guard_between(`if ? { acquire shared a } x = 1`, `with a { x = 2 }`)
    else panic("there's a race")
  expect lapse.shared_at.size == 1 and lapse.shared_at == lapse.missing_at
}

test "a write that conflicts with nothing isn't listed as only shared" {
  expect guard_in(
    `fn main() { with shared a { x = 0 } spawn f(); with a { x = 1 } } fn f() { y = x }`
  ) is :lapsed(Lapse { lock: 0, missing_at: [_], shared_at: [] })
}
