// What is found, and what is left undecided, when the search runs out of effort.
import random
import ../rings { counts, diners, declare_locks, nest, rings_in, rings_with, small_effort }
import ../samples { compile }

// 2^size rings that each need more than the two threads that run at once, in locks that begin with
// `name`. The function of that name runs them.
fn ladder(name: Str, size: Int) -> Text {
  rungs = List.filled_by(size, at => {
    (low, high) = ("{name}{at}", "{name}{at + 1}")
    ["{low}_left", "{low}_right"].map(side => nest("{low} {side}") + nest("{side} {high}")).join("")
  })

  locks = List.filled_by(size + 1, at => "lock {name}{at}, {name}{at}_left, {name}{at}_right")
  "{locks.join(" ")} fn {name}_climb() \{ {rungs.join(" ")} {nest("{name}{size} {name}0")} }"
    + "fn {name}() \{ while ? \{ t = spawn {name}_climb() {name}_climb() join t } }"
}

// Like a ladder, but its false rings have as few as four members.
fn wheel(name: Str) -> Text {
  spokes = List.filled_by(36, at => nest("{name}{at / 3} {name}{(at / 3 + 1 + at % 3) % 12}"))
  "lock {List.filled_by(12, at => "{name}{at}").join(", ")} fn {name}_turn() \{ {spokes.join("")} }"
    + "fn {name}() \{ while ? \{ t = spawn {name}_turn() {name}_turn() join t } }"
}

// Each thread takes pairs of 60 locks that are close together, in order. The first also takes the
// two ends in the wrong order, which makes rings that need about all of the threads.
fn nearly_ordered(seed: Int, threads: Int) -> Text {
  var rng = random.new(seed)
  functions = List.filled_by(threads, id => {
    pairs = List.filled_by(40, _ => {
      low = rng.below(59)
      nest("m{low} m{min(low + 1 + rng.below(4), 59)}")
    })

    "fn t{id}() \{ {pairs.join(" ")} {if id == 0 { nest("m59 m0") } else { "" }} }"
  })

  spawns = List.filled_by(threads, id => "spawn t{id}()").join(" ")
  "{declare_locks(60)} {functions.join(" ")} fn main() \{ {spawns} spawn f() spawn g() h() }"
}

test "a ring is only ever left out once it's ruled out, however little effort there is" {
  effort = 250 * each(0..80)
  real = `fn main() { spawn f(); spawn g(); h() }`
  expect counts(diners + real, effort) is (1, 0) | (0, 3)

  // The shortest way back is impossible, and the next is real.
  detour = `
    lock e fn far() { spawn ce(); with e { with a {} } } fn ce() { with c { with e {} } }
    fn main() { t = spawn f(); u = spawn g(); far(); join t; t = spawn h(); join u; f() }
    `
  expect rings_in(diners + detour) == ["a b c e"]
  found = rings_with(diners + detour, effort)
  expect found.all.all(ring => ring.members.size == 4)
  listed =
    found.all.flat_map(ring => ring.members.map(member => copy member.wait)) + found.undecided
  for member in rings_with(diners + detour).all[0].members {
    expect listed.any(wait => wait.key() == member.wait.key())
  }
}

test "a ring that can't happen isn't a lock cycle, even with no effort to rule it out" {
  false_ring = `fn main() { t = spawn f(); u = spawn g(); join t; t = spawn h(); join u; f() }`
  expect counts(diners + false_ring, effort: 0) == (0, 3)
  expect counts(diners + false_ring) == (0, 0)
  expect counts(`fn main() { t = spawn f(); with a { join t } }` + diners, 0) == (1, 0)
}

test "an easy ring is found after a hard part that shares no lock with it" {
  main = `fn main() { spawn f() spawn g() spawn h() hard() }`
  expect counts(ladder("hard", 40) + diners + main, small_effort) == (1, 161)
}

test "hard parts never keep an easy ring from being found, wherever it stands among them" {
  set_time_limit(120s)
  (size, first_lock) = each((3, "m0"), (20, "m0"), (3, "hard0_5"))
  names = List.filled_by(each(1, 6), id => "hard{id}_")
  is_ladder = each(true, false)
  var pieces = names.map(name => if is_ladder { ladder(name, 20) } else { wheel(name) })

  locks = [first_lock] + List.filled_by(size - 1, at => "m{at + 1}")
  easy =
    List.filled_by(size, at => "fn e{at}() \{ {nest("{locks[at]} {locks[(at + 1) % size]}")} }")
  pieces.insert(names.size * each(0, 1, 2) / 2, easy.join(" "))
  spawns = (List.filled_by(size, at => "e{at}") + names).map(name => "spawn {name}()")
  source = "{declare_locks(size)} {pieces.join(" ")} fn main() \{ {spawns.join(" ")} }"
  found = rings_with(source, small_effort)
  expect found.all.map(ring => ring.members.size) == [size]
  expect not found.undecided.is_empty()
}

test "the search ends when its effort does, however the threads and locks fall" {
  found = rings_with(nearly_ordered(each(0..4), threads: each(16, 17, 18)) + diners, small_effort)
  expect found.all.count(ring => ring.members.size == 3) == 1
}

test "a cycle of two is decided, and a wait that's in no ring is left out, with no effort at all" {
  lock = each("a", "hard3")
  (gate, rings) = each(("", 1), ("gate", 0))
  pair = "fn p() \{ {nest("{gate} {lock} b")} } fn q() \{ {nest("{gate} b {lock}")} }"
  main = "fn main() \{ spawn p() spawn q() spawn hard() {nest("c hard0")} }"

  // The ladder has 33 waits of its own.
  expect counts("{ladder("hard", 8)} {pair} {main}", effort: 0) == (rings, 33)
}

test "a cycle of two is decided among the locks of a longer ring" {
  (gate, expected) = each(("", (1, 2)), ("gate", (0, 3)))
  others = "fn ab() \{ {nest("{gate} a b")} } fn ba() \{ {nest("{gate} b a")} }"
  main = `fn main() { spawn ab() spawn ba() spawn g() h() }`
  expect counts(diners + others + main, effort: 0) == expected
}

test "an undecided statement is listed once for each thing that it may wait for" {
  source = `
    fn take(lock l) { with l {} }
    fn f() { with a { take(b) take(c) with gate { take(b) } } }
    fn g() { with b { with d {} } with c { with d {} } }
    fn main() { spawn f(); spawn g(); with d { with a {} } } lock d
    `
  code = compile(source)
  first_statement =
    rings_with(source, effort: 0).undecided.filter(wait => { code.sites[wait.site].line == 1 })

  (a, b, c) = (1, 2, 3)
  expect first_statement.map(wait => (wait.wants.without_mode(), wait.held.locks()))
    == [(:hold(b, :exclusive), [a]), (:hold(c, :exclusive), [a])]
}

test "a ring with a writer is undecided if there's no effort, and each wait is listed once" {
  source = "fn f() \{ {nest("a +b")} } fn g() \{ {nest("+b a")} }"
    + `fn main() { spawn f(); spawn g(); with b {} with shared a {} }`
  expect counts(source) == (1, 0)
  expect rings_with(source, effort: 0).undecided.map(wait => wait.wants.without_mode())
    == [:writer(1), :hold(0, :exclusive), :hold(1, :exclusive)]
}

test "a downgrade is never undecided" {
  source = `
    fn one() { with gate { with a { downgrade gate; with b {} } } }
    fn two() { with b { with shared gate {} } }
    fn main() { spawn one(); spawn two(); with gate {} }
    `
  code = compile(source)

  // The reader is listed twice, since it may wait for the hold or behind a writer.
  expect rings_with(source, effort: 0).undecided.map(wait => copy code.sites[wait.site].text)
    == ["with gate", "with a", "with b", "with shared gate", "with shared gate", "with gate"]
}
