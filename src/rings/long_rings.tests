// Rings of three or more, whose members need a thread each and have to be there all at once.
import ../rings { counts, diners, declare_locks, nest, rings_in }

// Takes each of `size` locks, and the next one inside it. A ring of them needs `size` threads.
fn round_of(size: Int) -> Text {
  List.filled_by(size, at => nest("m{at} m{(at + 1) % size}")).join(" ")
}

// Each of the threads has a function of its own.
fn rings_in_round(size: Int, threads: Int) -> List<Text> {
  functions = List.filled_by(threads, id => "fn f{id}() \{ {round_of(size)} }").join(" ")
  spawns = List.filled_by(threads, id => "spawn f{id}()").join(" ")
  rings_in("{declare_locks(size)} {functions} fn main() \{ {spawns} }")
}

test "a ring that needs more threads than there are is ruled out at once" {
  expect rings_in_round(12, threads: 10) == []
}

test "a ring is found just when there's a thread for each member, however they're started" {
  size = each(3, 4, 7, 14)
  threads = size + each(-1, 0, 1)
  expect rings_in_round(size, threads).is_empty() == (threads < size)

  main = each(
    "spawn work() ".repeat(threads),
    "t += spawn work() ".repeat(threads - 1) + "work() join t",
    "start() ".repeat(threads),
    "spawn start() ".repeat(threads),
    "two() ".repeat(threads / 2) + "start() ".repeat(threads % 2),
    `while ? { spawn idle() } ` + "start() ".repeat(threads),
  )
  functions = "{declare_locks(size)} fn work() \{ {round_of(size)} }"
    + `fn start() { spawn work() } fn two() { start() start() } fn idle() {}`

  // Fourteen threads that could each be any member are too many to line up.
  expected = if threads < size { (0, 0) } else if size < 14 { (1, 0) } else { (0, size) }
  expect counts("{functions} fn main() \{ {main} }") == expected
}

test "a loop or a recursion starts enough threads for any ring" {
  main = each(
    `while ? { spawn work() }`,
    `while ? { start() }`,
    `while ? { spawn start(); if ? { continue } break }`,
    `start(); if ? { main() }`,
    `if ? { spawn main() } work()`,
    `again()`,
  )
  functions = "{declare_locks(7)} fn work() \{ {round_of(7)} }"
    + `fn start() { spawn work() } fn again() { if ? { more() } start() } fn more() { again() }`
  expect rings_in("{functions} fn main() \{ {main} }").size == 1
}

test "three members that only run two at a time make no ring" {
  start = `t = spawn f(); u = spawn g(); join t; t = spawn h()`
  expect rings_in(diners + "fn main() \{ {start}; join u; f() }") == []
  expect rings_in(diners + "fn main() \{ {start}; f(); join u }") == ["a b c"]
}

test "members aren't brought together by a path that gets stuck" {
  (stop, rings) = each((`with gate { with gate {} }`, 0), ("forever()", 0), (`with gate {}`, 1))
  main = "spawn f(); if ? \{ spawn g(); {stop} } h()"
  source = "fn main() \{ if ? \{ {main} } else \{ spawn g(); h() } }"
  expect rings_in(diners + source + `fn forever() { forever() }`).size == rings
}

test "a long ring is confirmed, whether its threads have a handle each or come from a pool" {
  size = 40
  eats = List.filled_by(size, at => "eat(m{at}, m{(at + 1) % size})")
  spawns = List.filled_by(size, at => "t{at} = spawn {eats[at]}").join(" ")
  joins = List.filled_by(size, at => "join t{at}").join(" ")
  main = each(spawns, "{spawns} {joins}", `while ? { t += spawn work() } join t`)
  functions = "{declare_locks(size)} fn work() \{ {eats.join(" ")} }"
    + `fn eat(lock left, lock right) { with left { with right {} } }`
  expect counts("{functions} fn main() \{ {main} }") == (1, 0)
}
