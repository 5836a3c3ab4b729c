import random
import ./samples { compile }

// Each ring, as the resources that its members withhold. A lock's writer has a `!`.
fn rings_in(source: Str) -> List<Text> {
  helpers = `fn ab() { with a { with b {} } } fn ba() { with b { with a {} } } lock d`
  analysis = overlap.analyze(compile("{source} {helpers}"))
  found = find_rings(analysis)
  expect found.undecided.is_empty()
  found.all.map(
    ring => ring.members
      .map(member => match member.withholds {
        :hold(lock, _) => copy analysis.code.locks[lock]
        :writer(lock) => "{analysis.code.locks[lock]}!"
        :end_of(thread) => "{analysis.code.thread_name(thread)}()"
      })
      .join(" ")
  )
}

// Starts a thread for each of these bodies.
fn rings_among(bodies: [Text]) -> List<Text> {
  var source = "", spawns = ""
  for id, body in bodies {
    source.add("fn thread{id}() \{ {body} } ")
    spawns.add("spawn thread{id}() ")
  }

  rings_in("{source} fn main() \{ {spawns} }")
}

// Takes the locks one inside the other. One that's written with a `+` is taken shared.
fn nest(locks: Str) -> Text {
  names = locks.words().list()
  names.map(lock => "with {lock.replace("+", "shared ")} \{ ").join("") + "}".repeat(names.size)
}

test "opposite orders make a ring, and one order doesn't" {
  expect rings_among(["ab()", "ba()"]) == ["a b"]
  expect rings_among(["ab()", "ab()"]) == []
  expect rings_among([nest("a b"), nest("b c"), nest("c a")]) == ["a b c"]
}

test "a ring needs a thread for each member, all running at once" {
  expect rings_among(["ab() ba()"]) == []
  expect rings_among([nest("a b") + nest("b c"), nest("c a")]) == []
  expect rings_in(`fn main() { t = spawn ab(); join t; ba() }`) == []
  expect rings_in(`fn main() { while ? { spawn both() } } fn both() { ab() ba() }`) == ["a b"]
}

test "an outer lock that any two members hold prevents a ring" {
  expect rings_among([`with gate { ab() }`, `with gate { ba() }`]) == []
  expect rings_among([nest("a b"), nest("gate b c"), nest("gate c a")]) == []
  expect rings_among([`with gate { ab() }`, "ba()"]) == ["a b"]
  expect rings_among([`with gate { ab() }`, `with c { ba() }`]) == ["a b"]
}

test "the outer lock may differ from one caller or branch to another" {
  expect rings_among([`with gate { ab() } with c { ab() }`, `with gate { with c { ba() } }`]) == []
  expect rings_among([`if ? { acquire gate; acquire a } acquire b`, `with gate { ba() }`]) == []
}

test "a longer ring is found when the shortest cycle is gated" {
  bodies = [nest("a b"), nest("gate b c"), nest("gate c a"), nest("c d"), nest("d a")]
  expect rings_among(bodies) == ["a b c d"]
}

test "joining a thread that needs a held lock is a ring" {
  expect rings_in(`fn main() { t = spawn ab(); with b { join t } }`) == ["b ab()"]
  expect rings_in(`fn main() { t = spawn ab(); with c { join t } }`) == []
  expect rings_in(`fn main() { t = spawn f(); with a { join t } } fn f() { spawn ab() }`) == []
  expect rings_in(
    `fn main() { t = spawn f(); with a { join t } } fn f() { u = spawn ab(); join u }`
  ) == ["a f() ab()"]
}

test "a recursion that joins its own kind is no ring" {
  expect rings_in(`fn main() { if ? { t = spawn main(); ab(); join t } }`) == []
}

test "a recursion's join is shown if a ring can pass through it" {
  main = `fn main() { t = spawn f(); with c { join t } }`
  expect rings_in(main + `fn f() { if ? { u = spawn f(); join u } else { with c {} } }`)
    == ["c f()", "c f() f()"]

  // The ring comes back through f's join, which two threads can't be at if it holds a lock.
  others = `fn g() { if ? { u = spawn h(); join u } with c {} } fn h() { u = spawn f(); join u }`
  expect rings_in(main + others + `fn f() { u = spawn g(); join u }`)
    == ["c f() g()", "c f() g() h() f() g()"]
  expect rings_in(main + others + `fn f() { u = spawn g(); with d { join u } }`)
      .count(ring => ring.starts_with("c "))
    == 1
}

test "one function makes a ring if it's passed its locks in both orders" {
  both = `fn both(lock first, lock second) { with first { with second {} } }`
  expect rings_in(both + `fn main() { spawn both(a, b); both(b, a) }`) == ["a b"]
  expect rings_in(both + `fn main() { spawn both(a, b); both(a, b); both(b, c) }`) == []
}

// The rings when one thread runs `body`, and another takes b and then a inside the gate.
fn rings_beside_gate(body: Str, functions: Str = "") -> List<Text> {
  rings_in(
    "fn one() \{ {body} } {functions}"
      + `fn two() { with gate { ba() } } fn main() { spawn one(); spawn two() }`
  )
}

test "a thread runs under a hold if every path joins it before the release" {
  expect rings_beside_gate(`with gate { t = spawn ab(); if ? { join t } else { join t } }`) == []
  expect rings_beside_gate(`with gate { while ? { t += spawn ab() } join t }`) == []
  expect rings_beside_gate(`while ? { with gate { t = spawn ab(); join t } }`) == []
  expect rings_beside_gate(`with gate { f() }`, `fn f() { t = spawn ab(); join t }`) == []
  expect rings_beside_gate(`with gate { with c { t = spawn ab() } join t }`) == []

  expect rings_beside_gate(`with gate { t = spawn ab() } join t`) == ["a b"]
  expect rings_beside_gate(`t = spawn ab(); with gate { join t }`) == ["a b"]
  expect rings_beside_gate(`with gate { t = spawn ab(); if ? { return } join t }`) == ["a b"]
  expect rings_beside_gate(`with gate { while ? { t = spawn ab() } join t }`) == ["a b"]
  expect rings_beside_gate(`if ? { acquire gate } t = spawn ab(); join t`) == ["a b"]
  expect rings_beside_gate(`acquire gate; t = spawn ab()`) == ["a b"]
}

test "a release at any depth of calls ends a hold" {
  body = `with gate { t = spawn ab(); f(); join t }`
  expect rings_beside_gate(body, `fn f() { g() } fn g() { release gate; acquire gate }`) == ["a b"]
  expect rings_beside_gate(body, `fn f() { g() } fn g() { with c {} }`) == []
}

test "threads run under a hold to any depth, if each is joined" {
  body = `with gate { t = spawn f(); join t }`
  expect rings_beside_gate(body, `fn f() { if ? { u = spawn f(); join u } ab() }`) == []
  expect rings_beside_gate(body, `fn f() { if ? { spawn f() } ab() }`) == ["a b"]
}

test "only the spawns that may overlap the other member count" {
  gated = `fn gated() { with gate { f() } } fn f() { t = spawn ab(); join t }`
  expect rings_in(gated + `fn main() { f(); spawn gated(); with gate { ba() } }`) == []
  expect rings_in(gated + `fn main() { spawn f(); spawn gated(); with gate { ba() } }`) == ["a b"]
}

test "two threads that run the same block make different holds" {
  batches = `
    fn batch() { with gate { t = spawn job(); join t } }
    fn main() { spawn batch(); spawn batch() }
    `
  expect rings_in(batches + `fn job() { if ? { u = spawn ab(); join u } else { ba() } }`) == []
  expect rings_in(batches + `fn job() { u = spawn ab(); ba(); join u }`) == ["a b"]
}

test "one hold doesn't keep apart those who have it" {
  expect rings_beside_gate(`with gate { t = spawn ab(); ba(); join t }`) == ["a b"]
  expect rings_beside_gate(`with gate { t = spawn ab(); t += spawn ba(); join t }`) == ["a b"]
  expect rings_beside_gate(`with gate { t = spawn f(); join t }`, `fn f() { with gate {} }`)
    == ["gate f()"]
}

test "a relative that takes the lock for itself has a different hold" {
  expect rings_beside_gate(`with gate { t = spawn ab(); spawn two(); join t }`) == []
  expect rings_beside_gate(
    `with gate { t = spawn ab(); spawn f(); join t }`,
    `fn f() { with gate { u = spawn ba(); join u } }`,
  ) == []
  expect rings_beside_gate(`with gate { t = spawn ab(); t += spawn two(); join t }`)
    == ["gate two()"]
}

test "a lock counts even if its only other taker was started inside it, and is never joined" {
  late = `fn late() { with gate { ba() } }`
  expect rings_in(late + `fn main() { with gate { t = spawn ab(); spawn late(); join t } }`) == []
}

test "threads that run under one hold are still kept apart by another lock" {
  expect rings_beside_gate(
    `with gate { t = spawn f(); t += spawn f(); join t }`,
    `fn f() { with c { if ? { u = spawn ab(); join u } else { u = spawn ba(); join u } } }`,
  ) == []
}

test "the lock that a thread runs under may differ from one spawn to another" {
  both = `with gate { t = spawn ab(); join t } with d { t = spawn ab(); join t }`
  expect rings_among([both, nest("gate b c"), nest("c a")]) == ["b c a"]
  expect rings_among([both, nest("gate b c"), nest("d c a")]) == []
}

test "all the members that have a lock need one hold of it, and not just each two of them" {
  trio = "fn f() \{ {nest("a b")} } fn g() \{ {nest("b c")} } fn h() \{ {nest("c a")} }"
  pairs = `
    fn fg() { with gate { t = spawn f(); t += spawn g(); join t } }
    fn gh() { with gate { t = spawn g(); t += spawn h(); join t } }
    fn hf() { with gate { t = spawn h(); t += spawn f(); join t } }
    fn all() { with gate { t = spawn f(); t += spawn g(); h(); join t } }
    fn start() { spawn fg(); spawn gh(); spawn hf() }
    `
  expect rings_in(trio + pairs + `fn main() { start() }`) == []
  expect rings_in(trio + pairs + `fn main() { start(); all() }`) == ["a b c"]
  expect rings_in(trio + pairs + `fn main() { start(); h() }`) == ["a b c"]
}

// Takes each of `size` locks, and the next one inside it. A ring of them needs `size` threads.
fn round_of(size: Int) -> Text {
  List.filled_by(size, at => nest("m{at} m{(at + 1) % size}")).join(" ")
}

fn locks_for_round(size: Int) -> Text { "lock " + List.filled_by(size, at => "m{at}").join(", ") }

// Each of the threads has a function of its own.
fn rings_in_round(size: Int, threads: Int) -> List<Text> {
  functions = List.filled_by(threads, id => "fn f{id}() \{ {round_of(size)} }").join(" ")
  spawns = List.filled_by(threads, id => "spawn f{id}()").join(" ")
  rings_in("{locks_for_round(size)} {functions} fn main() \{ {spawns} }")
}

test "a ring that needs more threads than there are is ruled out at once" {
  expect rings_in_round(12, threads: 10) == []
}

test "a ring is found just when there's a thread for each member, however they're started" {
  size = each(3, 4, 7, 14)
  threads = size + each(-1, 0, 1)
  expect rings_in_round(size, threads).is_empty() == (threads < size)

  main = each(
    "spawn work() ".repeat(threads),
    "t += spawn work() ".repeat(threads - 1) + "work() join t",
    "start() ".repeat(threads),
    "spawn start() ".repeat(threads),
    "two() ".repeat(threads / 2) + "start() ".repeat(threads % 2),
    `while ? { spawn idle() } ` + "start() ".repeat(threads),
  )
  functions = "{locks_for_round(size)} fn work() \{ {round_of(size)} }"
    + `fn start() { spawn work() } fn two() { start() start() } fn idle() {}`

  // Fourteen threads that could each be any member are too many to line up.
  expected = if threads < size { (0, 0) } else if size < 14 { (1, 0) } else { (0, size) }
  expect counts("{functions} fn main() \{ {main} }") == expected
}

test "a loop or a recursion starts enough threads for any ring" {
  main = each(
    `while ? { spawn work() }`,
    `while ? { start() }`,
    `while ? { spawn start(); if ? { continue } break }`,
    `start(); if ? { main() }`,
    `if ? { spawn main() } work()`,
    `again()`,
  )
  functions = "{locks_for_round(7)} fn work() \{ {round_of(7)} }"
    + `fn start() { spawn work() } fn again() { if ? { more() } start() } fn more() { again() }`
  expect rings_in("{functions} fn main() \{ {main} }").size == 1
}

const diners = `
  fn f() { with a { with b {} } } fn g() { with b { with c {} } } fn h() { with c { with a {} } }
  `

test "three members that only have the same hold two at a time make no ring" {
  batches = `
    fn one() { with gate { t = spawn f(); if ? { t += spawn g() } else { h() } join t } }
    fn two() { with gate { t = spawn g(); h(); join t } }
    `
  expect rings_in(diners + batches + `fn main() { spawn one(); spawn two() }`) == []
  expect rings_in(diners + batches + `fn main() { spawn one(); spawn two(); h() }`) == ["a b c"]
}

test "three members that only run two at a time make no ring" {
  start = `t = spawn f(); u = spawn g(); join t; t = spawn h()`
  expect rings_in(diners + "fn main() \{ {start}; join u; f() }") == []
  expect rings_in(diners + "fn main() \{ {start}; f(); join u }") == ["a b c"]
}

test "members aren't brought together by a path that gets stuck" {
  (stop, rings) = each((`with gate { with gate {} }`, 0), ("forever()", 0), (`with gate {}`, 1))
  main = "spawn f(); if ? \{ spawn g(); {stop} } h()"
  source = "fn main() \{ if ? \{ {main} } else \{ spawn g(); h() } }"
  expect rings_in(diners + source + `fn forever() { forever() }`).size == rings
}

fn rings_with(source: Str, effort: Size = budget.max_steps) -> Rings {
  find_rings(overlap.analyze(compile(source)), effort)
}

// How many rings there are, and how many undecided waits.
fn counts(source: Str, effort: Size = budget.max_steps) -> (Int, Int) {
  found = rings_with(source, effort)
  (found.all.size, found.undecided.size)
}

test "a ring is only ever left out once it's ruled out, however little effort there is" {
  effort = 250 * each(0..80)
  real = `fn main() { spawn f(); spawn g(); h() }`
  expect counts(diners + real, effort) is (1, 0) | (0, 3)

  // The shortest way back is impossible, and the next is real.
  detour = `
    lock e fn far() { spawn ce(); with e { with a {} } } fn ce() { with c { with e {} } }
    fn main() { t = spawn f(); u = spawn g(); far(); join t; t = spawn h(); join u; f() }
    `
  expect rings_in(diners + detour) == ["a b c e"]
  found = rings_with(diners + detour, effort)
  expect found.all.all(ring => ring.members.size == 4)
  listed =
    found.all.flat_map(ring => ring.members.map(member => copy member.wait)) + found.undecided
  for member in rings_with(diners + detour).all[0].members {
    expect listed.any(wait => wait.key() == member.wait.key())
  }
}

test "a ring that can't happen isn't a lock cycle, even with no effort to rule it out" {
  false_ring = `fn main() { t = spawn f(); u = spawn g(); join t; t = spawn h(); join u; f() }`
  expect counts(diners + false_ring, effort: 0) == (0, 3)
  expect counts(diners + false_ring) == (0, 0)
  expect counts(`fn main() { t = spawn f(); with a { join t } }` + diners, 0) == (1, 0)
}

test "a long ring is confirmed, whether its threads have a handle each or come from a pool" {
  size = 40
  eats = List.filled_by(size, at => "eat(m{at}, m{(at + 1) % size})")
  spawns = List.filled_by(size, at => "t{at} = spawn {eats[at]}").join(" ")
  joins = List.filled_by(size, at => "join t{at}").join(" ")
  main = each(spawns, "{spawns} {joins}", `while ? { t += spawn work() } join t`)
  functions = "{locks_for_round(size)} fn work() \{ {eats.join(" ")} }"
    + `fn eat(lock left, lock right) { with left { with right {} } }`
  expect counts("{functions} fn main() \{ {main} }") == (1, 0)
}

// 2^size rings that each need more than the two threads that run at once, in locks that begin with
// `name`. The function of that name runs them.
fn ladder(name: Str, size: Int) -> Text {
  rungs = List.filled_by(size, at => {
    (low, high) = ("{name}{at}", "{name}{at + 1}")
    ["{low}_left", "{low}_right"].map(side => nest("{low} {side}") + nest("{side} {high}")).join("")
  })

  locks = List.filled_by(size + 1, at => "lock {name}{at}, {name}{at}_left, {name}{at}_right")
  "{locks.join(" ")} fn {name}_climb() \{ {rungs.join(" ")} {nest("{name}{size} {name}0")} }"
    + "fn {name}() \{ while ? \{ t = spawn {name}_climb() {name}_climb() join t } }"
}

const small_effort = 2_000_000

test "an easy ring is found after a hard part that shares no lock with it" {
  main = `fn main() { spawn f() spawn g() spawn h() hard() }`
  expect counts(ladder("hard", 40) + diners + main, small_effort) == (1, 161)
}

// Like a ladder, but its false rings have as few as four members.
fn wheel(name: Str) -> Text {
  spokes = List.filled_by(36, at => nest("{name}{at / 3} {name}{(at / 3 + 1 + at % 3) % 12}"))
  "lock {List.filled_by(12, at => "{name}{at}").join(", ")} fn {name}_turn() \{ {spokes.join("")} }"
    + "fn {name}() \{ while ? \{ t = spawn {name}_turn() {name}_turn() join t } }"
}

test "hard parts never keep an easy ring from being found, wherever it stands among them" {
  set_time_limit(120s)
  (size, first_lock) = each((3, "m0"), (20, "m0"), (3, "hard0_5"))
  names = List.filled_by(each(1, 6), id => "hard{id}_")
  is_ladder = each(true, false)
  var pieces = names.map(name => if is_ladder { ladder(name, 20) } else { wheel(name) })

  locks = [first_lock] + List.filled_by(size - 1, at => "m{at + 1}")
  easy =
    List.filled_by(size, at => "fn e{at}() \{ {nest("{locks[at]} {locks[(at + 1) % size]}")} }")
  pieces.insert(names.size * each(0, 1, 2) / 2, easy.join(" "))
  spawns = (List.filled_by(size, at => "e{at}") + names).map(name => "spawn {name}()")
  source = "{locks_for_round(size)} {pieces.join(" ")} fn main() \{ {spawns.join(" ")} }"
  found = rings_with(source, small_effort)
  expect found.all.map(ring => ring.members.size) == [size]
  expect not found.undecided.is_empty()
}

// Each thread takes pairs of 60 locks that are close together, in order. The first also takes the
// two ends in the wrong order, which makes rings that need about all of the threads.
fn nearly_ordered(seed: Int, threads: Int) -> Text {
  var rng = random.new(seed)
  functions = List.filled_by(threads, id => {
    pairs = List.filled_by(40, _ => {
      low = rng.below(59)
      nest("m{low} m{min(low + 1 + rng.below(4), 59)}")
    })

    "fn t{id}() \{ {pairs.join(" ")} {if id == 0 { nest("m59 m0") } else { "" }} }"
  })

  spawns = List.filled_by(threads, id => "spawn t{id}()").join(" ")
  "{locks_for_round(60)} {functions.join(" ")} fn main() \{ {spawns} spawn f() spawn g() h() }"
}

test "the search ends when its effort does, however the threads and locks fall" {
  found = rings_with(nearly_ordered(each(0..4), threads: each(16, 17, 18)) + diners, small_effort)
  expect found.all.count(ring => ring.members.size == 3) == 1
}

test "a cycle of two is decided, and a wait that's in no ring is left out, with no effort at all" {
  lock = each("a", "hard3")
  (gate, rings) = each(("", 1), ("gate", 0))
  pair = "fn p() \{ {nest("{gate} {lock} b")} } fn q() \{ {nest("{gate} b {lock}")} }"
  main = "fn main() \{ spawn p() spawn q() spawn hard() {nest("c hard0")} }"

  // The ladder has 33 waits of its own.
  expect counts("{ladder("hard", 8)} {pair} {main}", effort: 0) == (rings, 33)
}

test "a cycle of two is decided among the locks of a longer ring" {
  (gate, expected) = each(("", (1, 2)), ("gate", (0, 3)))
  others = "fn ab() \{ {nest("{gate} a b")} } fn ba() \{ {nest("{gate} b a")} }"
  main = `fn main() { spawn ab() spawn ba() spawn g() h() }`
  expect counts(diners + others + main, effort: 0) == expected
}

test "an undecided statement is listed once for each thing that it may wait for" {
  source = `
    fn take(lock l) { with l {} }
    fn f() { with a { take(b) take(c) with gate { take(b) } } }
    fn g() { with b { with d {} } with c { with d {} } }
    fn main() { spawn f(); spawn g(); with d { with a {} } } lock d
    `
  code = compile(source)
  first_statement =
    rings_with(source, effort: 0).undecided.filter(wait => { code.sites[wait.site].line == 1 })

  (a, b, c) = (1, 2, 3)
  expect first_statement.map(wait => (wait.wants.without_mode(), wait.held.locks()))
    == [(:hold(b, :exclusive), [a]), (:hold(c, :exclusive), [a])]
}

test "a request waits for a hold unless both are shared" {
  (first, second) = (each("", "+"), each("", "+"))
  (third, fourth) = (each("", "+"), each("", "+"))
  is_free = first + fourth == "++" or second + third == "++"
  expect rings_among([nest("{first}a {second}b"), nest("{third}b {fourth}a")])
    == if is_free { [] } else { ["a b"] }
}

test "one ring is enough for a statement, whatever the modes of its holds" {
  one = `with a { f() } with shared a { f() }`
  other = `with b { g() } with shared b { g() }`
  functions = "fn f() \{ {nest("b")} } fn g() \{ {nest("a")} } fn one() \{ {one} }"
  expect rings_in("{functions} fn main() \{ spawn one() {other} }") == ["a b"]
}

test "an outer lock prevents a ring unless both have it shared, held or run under" {
  (ours, theirs) = (each("", "shared"), each("", "shared"))
  one = each("ab()", "t = spawn ab(); join t", "t = spawn deep_ab(); join t")
  two = each("ba()", "t = spawn ba(); join t")
  expect rings_in("""
    fn one() \{ with {ours} gate \{ {one} } } fn two() \{ with {theirs} gate \{ {two} } }
    fn deep_ab() \{ u = spawn ab(); join u }
    fn main() \{ spawn one(); spawn two(); with gate \{} }
    """)
    == if ours == "" or theirs == "" { [] } else { ["a b"] }
}

test "any number of members can run under shared holds of their own" {
  parents = ["f", "g", "h"].map(name => {
    "fn start_{name}() \{ with shared gate \{ t = spawn {name}(); join t } }"
  })

  main = `fn main() { spawn start_f(); spawn start_g(); spawn start_h(); with gate {} }`
  expect rings_in(diners + parents.join(" ") + main) == ["a b c"]
}

test "a child can take the lock that it runs under only if both take it shared" {
  (hold, request) = (each("", "shared"), each("", "shared"))
  main = "fn main() \{ with {hold} gate \{ t = spawn child(); ba(); join t } }"
  expect rings_in(main + "fn child() \{ with {request} gate \{ ab() } }")
    == if hold == "" or request == "" { ["gate child()"] } else { ["a b"] }
}

test "a child is never shown with a lock in one mode while it runs under the other" {
  (hold, request) = each(("shared", ""), ("", "shared"))
  body = each("ab()", "u = spawn ab(); join u")
  main = "fn main() \{ spawn ba(); with {hold} gate \{ t = spawn child(); join t } }"
  expect rings_in(main + "fn child() \{ with {request} gate \{ {body} } }") == ["gate child()"]
}

test "a child that takes a lock shared again still runs under its starter's exclusive hold" {
  expect rings_in(`
    fn main() { spawn rival(); with c { with shared gate { t = spawn child(); ba(); join t } } }
    fn child() { with shared gate { ab() } }
    fn rival() { with c { with gate {} } }
    `)
    == ["a b"]
}

test "a child runs under its starter's hold in the mode that the starter has" {
  expect rings_in(`
    fn main() {
      spawn rival()
      if ? { acquire gate } else { acquire shared gate; t = spawn ab() }
      with b { join t }
      release gate
    }
    fn rival() { with gate {} }
    `)
    == ["b ab()"]
  expect rings_in(`
    fn main() {
      if ? { acquire gate } else { acquire shared gate; t = spawn child() }
      join t
      release gate
    }
    fn child() { with shared gate {} }
    `)
    == []
}

test "a reader waits for another only behind a writer, which needs a thread of its own" {
  readers = [nest("a +b"), nest("+b a")]
  expect rings_among(readers) == []
  expect rings_among(readers + [nest("b")]) == ["a b! b"]
  expect rings_among(readers + [nest("+b")]) == []
  expect rings_among([nest("a +b") + nest("b"), nest("+b a") + nest("b")]) == []
}

test "readers alone need a writer for each lock" {
  readers = [nest("+a +b"), nest("+b +a")]
  expect rings_among(readers + [nest("a") + nest("b")]) == []
  expect rings_among(readers + [nest("a"), nest("b")]) == ["a b! b a!"]
}

test "each statement that can be the writer is shown" {
  writers = [nest("b"), "acquire b; release b", nest("c b")]
  expect rings_among(writers + [nest("a +b"), nest("+b a")]) == ["a b! b", "a b! b", "a b! b"]
}

test "a writer has to be able to wait while the rest do" {
  functions =
    "fn one() \{ {nest("+gate a +b")} } fn two() \{ {nest("+b a")} }" + `fn write() { with b {} }`
  (main, rings) = each(
    (`write(); spawn one(); spawn two()`, 0),
    (`t = spawn one(); spawn two(); join t; write()`, 0),
    (`spawn one(); if ? { spawn two() } else { write() }`, 0),
    (`spawn one(); spawn two(); with gate { write() }`, 0),
    (`spawn one(); spawn two(); with gate { t = spawn write(); join t }`, 0),
    (`spawn one(); spawn two(); with shared gate { t = spawn write(); join t }`, 1),
    (`spawn one(); spawn two(); write()`, 1),
  )

  expect rings_in("{functions} fn main() \{ {main} }").size == rings
}

test "nothing but a reader waits behind a writer, and only while the lock is held shared" {
  expect rings_among([nest("a b"), nest("+b a"), nest("b")]) == ["a b"]
  expect rings_among([nest("a +b"), nest("b a"), nest("b")]) == ["a b"]
}

test "a thread that asks for a lock that it holds isn't a writer or a reader in a ring" {
  expect rings_among([nest("a +b"), nest("+b a"), nest("+b b")]) == []
  expect rings_among([nest("+b +b"), nest("b")]) == []
}

test "a ring with a writer is undecided if there's no effort, and each wait is listed once" {
  source = "fn f() \{ {nest("a +b")} } fn g() \{ {nest("+b a")} }"
    + `fn main() { spawn f(); spawn g(); with b {} with shared a {} }`
  expect counts(source) == (1, 0)
  expect rings_with(source, effort: 0).undecided.map(wait => wait.wants.without_mode())
    == [:writer(1), :hold(0, :exclusive), :hold(1, :exclusive)]
}

// The rings when one thread runs `body`, and another takes b and then a while it shares the gate.
fn rings_beside_reader(body: Str, functions: Str = "") -> List<Text> {
  rings_in(
    "fn one() \{ {body} } {functions}"
      + `fn two() { with shared gate { ba() } } fn main() { spawn one(); spawn two() }`
  )
}

test "a downgrade lets readers in beside the threads that run under the hold, but no writer" {
  body = each(
    `with gate { downgrade gate; ab() }`,
    `with gate { downgrade gate; t = spawn ab(); join t }`,
    `with gate { t = spawn ab(); downgrade gate; join t }`,
    `with gate { t = spawn ab(); if ? { downgrade gate } join t }`,
    `with gate { t = spawn ab(); relax(gate); join t }`,
    `with gate { t = spawn deep_ab(); downgrade gate; join t }`,
    `with gate { t = spawn ab(); linger() }`,
  )

  functions = `
    fn relax(lock l) { if ? { relax(l) } else { downgrade l } }
    fn deep_ab() { u = spawn ab(); join u }
    fn linger() { downgrade gate; forever() } fn forever() { forever() }
    `
  expect rings_beside_reader(body, functions) == ["a b"]
  expect rings_beside_gate(body, functions) == []
}

test "a hold stays exclusive for a thread unless its holder downgrades it before the join" {
  body = each(
    `with gate { t = spawn ab(); join t; downgrade gate }`,
    `with gate { t = spawn ab(); u = spawn idle(); join t; downgrade gate; join u }`,
    `with gate { if ? { t = spawn ab() } else { downgrade gate } join t }`,
    `with gate { with c { t = spawn ab(); downgrade c; join t } }`,
    `with gate { t = spawn meddle(); join t }`,
    `while ? { with gate { t = spawn ab(); join t; downgrade gate } }`,
  )

  expect rings_beside_reader(body, `fn idle() {} fn meddle() { downgrade gate; ab() }`) == []
}

test "those who have one hold can form a ring on either side of its downgrade" {
  body = each(
    `t = spawn ab(); ba(); downgrade gate; join t`,
    `t = spawn ab(); downgrade gate; ba(); join t`,
    `t = spawn ab(); u = spawn ba(); join u; downgrade gate; join t`,
    `t = spawn ab(); downgrade gate; t += spawn ba(); join t`,
  )

  expect rings_in("fn main() \{ spawn rival(); with gate \{ {body} } }" + rival) == ["a b"]
}

const rival = `fn rival() { with gate {} }`

test "a child's shared request waits for its starter's hold only until that's downgraded" {
  (body, rings): (Str, List<Text>) = each(
    (`t = spawn look(); downgrade gate; join t`, []),
    (`t = spawn look(); join t; downgrade gate`, ["gate look()"]),
    (`t = spawn look(); downgrade gate; spawn rival(); join t`, ["gate look() gate!"]),
    (`t = spawn rival(); downgrade gate; join t`, ["gate rival()"]),
    (`t = spawn inside(); downgrade gate; ba(); join t`, ["a b"]),
    (`t = spawn inside(); ba(); downgrade gate; join t`, []),
  )

  children = `fn look() { with shared gate {} } fn inside() { with shared gate { ab() } }`
  expect rings_in("fn main() \{ with gate \{ {body} } } {children} {rival}") == rings
}

test "a writer waits for a hold that was made shared by a call that has returned" {
  (before, after) =
    each(("acquire gate", "relax()"), ("acquire gate; relax()", ""), ("enter()", ""))
  helpers = `fn relax() { downgrade gate } fn enter() { acquire shared gate }`
  main = "fn main() \{ {before}; t = spawn rival(); {after} join t; release gate }"
  expect rings_in(main + helpers + rival) == ["gate rival()"]
}

test "two holds only let a reader of both in if one path downgrades them both" {
  (change, rings) = each(
    (`downgrade gate; downgrade c`, 1),
    (`if ? { downgrade gate } if ? { downgrade c }`, 1),
    (`if ? { downgrade gate } else { downgrade c }`, 0),
  )

  expect rings_in("""
    fn one() \{ with gate \{ with c \{ t = spawn ab(); {each(change, "relax()")}; join t } } }
    fn relax() \{ {change} } fn two() \{ with shared gate \{ with shared c \{ ba() } } }
    fn main() \{ spawn one(); spawn two() }
    """).size
    == rings
}

test "a reader that's joined before a downgrade never gets in beside those under the hold" {
  (start, body, rings): (Str, Str, List<Text>) = each(
    ("reader", `t = spawn ab(); join u; downgrade gate`, []),
    ("reader", `t = spawn ab(); join u; relax()`, []),
    ("reader", `if ? { t = spawn ab(); join u } downgrade gate`, []),
    ("patient", `t = spawn ab(); join u; downgrade gate`, []),
    ("reader", `t = spawn ab(); downgrade gate; join u`, ["a b"]),
    ("reader", `t = spawn ab(); if ? { join u } downgrade gate`, ["a b"]),
    ("reader", `t = spawn ab(); u = spawn idle(); join u; downgrade gate`, ["a b"]),
    ("hasty", `t = spawn ab(); join u; downgrade gate`, ["a b"]),
  )

  functions = `
    fn reader() { with shared gate { ba() } } fn relax() { downgrade gate } fn idle() {}
    fn patient() { v = spawn reader(); join v } fn hasty() { spawn reader() }
    `
  main = "fn main() \{ u = spawn {start}(); with gate \{ {body}; join t } }"

  // Joining the reader while the gate is exclusive makes a ring of its own.
  expect rings_in(functions + main).filter(ring => not ring.starts_with("gate")) == rings
}

test "a reader that's started before a downgrade only meets the threads that outlast it" {
  (branch, rings) = each((`spawn reader(); join t`, 0), (`spawn reader()`, 1))
  expect rings_in(
    "fn main() \{ with gate \{ t = spawn ab(); if ? \{ {branch} } downgrade gate; join t } }"
      + `fn reader() { with shared gate { ba() } }`
  ).size == rings
}

test "a longer ring has a reader only if its members let the holder get to the downgrade" {
  (wait, rings) =
    each((`if ? { join u } else { join v }`, 0), (`if ? { join u } else if ? { join v }`, 1))

  // Here f runs under the hold, and the other two were started before it.
  relax = each("downgrade gate", "relax()")
  source = """
    fn reader() \{ with shared gate \{ h() } } fn relax() \{ downgrade gate }
    fn main() \{
      u = spawn g(); v = spawn reader()
      with gate \{ t = spawn f(); {wait} {relax}; join t }
    }
    """
  expect rings_in(diners + source).count(ring => ring == "a b c") == rings
}

test "a downgrade is never undecided" {
  source = `
    fn one() { with gate { with a { downgrade gate; with b {} } } }
    fn two() { with b { with shared gate {} } }
    fn main() { spawn one(); spawn two(); with gate {} }
    `
  code = compile(source)

  // The reader is listed twice, since it may wait for the hold or behind a writer.
  expect rings_with(source, effort: 0).undecided.map(wait => copy code.sites[wait.site].text)
    == ["with gate", "with a", "with b", "with shared gate", "with shared gate", "with gate"]
}

test "the member after a join is in its handle, in a ring of any length" {
  (start, rings): (Str, List<Text>) = each(
    (`t = spawn last(); spawn f(); spawn g()`, ["a b c last()"]),
    (`t = spawn last(); spawn f(); if ? { t = spawn idle(); spawn g() }`, []),
    (`u = spawn last(); spawn f(); if ? { t = spawn last() } else { spawn g() }`, []),
    (`elsewhere(); spawn f(); if ? { t = spawn last() } else { spawn g() }`, []),
    (`spawn f(); while ? { if ? { t = spawn last() } else { spawn g() } }`, ["a b c last()"]),
    (`spawn f(); t = spawn last(); while ? { t = spawn idle(); spawn g() }`, []),
  )

  // It makes no difference if `last` can join its own kind.
  last = each(`with a {}`, `if ? { v = spawn last(); join v } else { with a {} }`)
  functions = "fn last() \{ {last} } fn idle() \{} fn elsewhere() \{ t = spawn last() }"
  found = rings_in(diners + functions + "fn main() \{ {start}; with c \{ join t } }")
  expect found.first_items(1) == rings
}

test "a join inside a lock that its thread never gets is in no ring" {
  join = each(`join u`, `if ? { join u }`)
  expect rings_in("""
    fn leaf() \{ with a \{} } fn mid() \{ with a \{ u = spawn leaf(); {join} } }
    fn main() \{ with a \{ spawn leaf(); t = spawn mid(); join t } }
    """)
    == ["a mid()"]
}

test "a ring may need a thread of one kind to start a member, and its child to wait" {
  (start, rings): (Str, List<Text>) = each(
    (`spawn f(); spawn g()`, ["a b c work() work()"]),
    (`if ? { spawn f() } else { spawn g() }`, ["a b c work() work() work()"]),
  )

  source = """
    fn work() \{ if ? \{ {start}; u = spawn work(); join u } else \{ with a \{} } }
    fn main() \{ t = spawn work(); with c \{ join t } }
    """
  expect rings_in(diners + source) == rings
}

test "a ring may come back to a kind of thread by way of a lock" {
  source = `
    fn work() { if ? { spawn f(); spawn mid(); with c {} } else { with a {} } }
    fn mid() { u = spawn work(); with c { join u } }
    fn main() { t = spawn work(); with b { join t } }
    `
  expect rings_in(diners + source).has("a b work() c work()")
}

test "a ring that passes one kind of thread too often to be found is undecided" {
  size = 8
  starts = List.filled_by(size, at => "if ? \{ spawn eat(m{at}, m{at + 1}) } else").join(" ")
  source = """
    {locks_for_round(size + 1)} fn eat(lock p, lock q) \{ with p \{ with q \{} } }
    fn one() \{ u = spawn work(); join u } fn other() \{ u = spawn work(); join u }
    fn work() \{ if ? \{ with m0 \{} return } {starts} \{} if ? \{ one() } else \{ other() } }
    fn main() \{ t = spawn work(); with m{size} \{ join t } }
    """
  expect counts(source) == (0, size + 4)
}

test "two holds that began exclusive keep each other out, however each is had" {
  ways = [
    `with gate { downgrade gate; X() }`,
    `with gate { relax(); X() }`,
    `enter(); X(); release gate`,
    `with gate { downgrade gate; t = spawn X(); join t }`,
    `with gate { t = spawn X(); relax(); join t }`,
  ]

  // The first thread has the gate shared in the same calls, but before the others start.
  (one, other) = (ways[each(0..5)].replace("X", "ab"), ways[each(0..5)].replace("X", "ba"))
  expect rings_in("""
    fn relax() \{ downgrade gate } fn enter() \{ acquire gate; relax() }
    fn one() \{ {one} } fn other() \{ {other} }
    fn main() \{ with shared gate \{ ab() ba() } spawn one(); spawn other() }
    """)
    == []
}

test "a hold that's taken again shared doesn't count as having begun exclusive" {
  again = `with gate { downgrade gate; release gate; acquire shared gate; ab() }`
  expect rings_among([again, `with gate { downgrade gate; ba() }`]) == ["a b"]
}

test "which of two holds was downgraded may differ from one branch to another" {
  one = `
    if ? { with gate { downgrade gate; with shared c { ab() } } }
    else { with shared gate { with c { downgrade c; ab() } } }
    `
  expect rings_among([one, `with gate { with c { downgrade gate; downgrade c; ba() } }`]) == []
  expect rings_among([one, `with gate { with shared c { downgrade gate; ba() } }`]) == ["a b"]
}

// `f0` leads to `last` through `size` levels. Each has a lock M, a lock K and a call NEXT.
fn levels(size: Int, level: Str, last: Str) -> Text {
  functions = List.filled_by(size, at => {
    body = level.replace("M", "m{at}").replace("K", "k{at}").replace("NEXT", "f{at + 1}()")
    "lock m{at}, k{at} fn f{at}() \{ {body} }"
  })

  "{functions.join(" ")} fn f{size}() \{ {last} }"
}

test "many locks that are each downgraded or shared don't multiply the sets" {
  level = each(
    `if ? { acquire M; downgrade M } else { acquire shared M } NEXT; release M`,
    `if ? { with M { downgrade M; NEXT } } else { with shared M { NEXT } }`,
    `with M { downgrade M; NEXT } with shared M { NEXT }`,
    `with M { downgrade M; t = spawn NEXT; join t } with shared M { t = spawn NEXT; join t }`,
  )

  gated = `fn gated() { with gate { downgrade gate; f0() } with shared gate {} }`
  (start, rings) = each(("f0", 1), ("gated", 0))
  main = "fn main() \{ spawn {start}(); {start}() }"
  expect counts_with_helpers(levels(24, level, "ab() ba()") + gated + main) == (rings, 0)
}

test "a ring may depend on which of many locks each of its members has downgraded" {
  level = `
    if ? { with M { downgrade M; with shared K { NEXT } } }
    else { with shared M { with K { downgrade K; NEXT } } }
    `
  expect counts_with_helpers(levels(24, level, "ab() ba()") + `fn main() { spawn f0(); f0() }`)
    == (1, 0)

  all = List.filled_by(4, at => "acquire m{at}; downgrade m{at}; acquire k{at}; downgrade k{at}")
  main = "fn main() \{ spawn f0(); {all.join(" ")} ba() }"
  expect counts_with_helpers(levels(4, level, "ab()") + main) == (0, 0)
}

fn counts_with_helpers(source: Str) -> (Int, Int) {
  counts(source + `fn ab() { with a { with b {} } } fn ba() { with b { with a {} } }`, small_effort)
}
