import ./samples { compile }

// Each ring, as the resources that its members withhold.
fn rings_in(source: Str) -> List<Text> {
  helpers = `fn ab() { with a { with b {} } } fn ba() { with b { with a {} } } lock d`
  analysis = overlap.analyze(compile("{source} {helpers}"))
  find_rings(analysis).map(
    ring => ring.members
      .map(member => match member.withholds {
        :lock(lock) => copy analysis.code.locks[lock]
        :end_of(thread) => "{analysis.code.thread_name(thread)}()"
      })
      .join(" ")
  )
}

// Starts a thread for each of these bodies.
fn rings_among(bodies: [Text]) -> List<Text> {
  var source = "", spawns = ""
  for id, body in bodies {
    source.add("fn thread{id}() \{ {body} } ")
    spawns.add("spawn thread{id}() ")
  }

  rings_in("{source} fn main() \{ {spawns} }")
}

// Takes the locks one inside the other.
fn nest(locks: Str) -> Text {
  names = locks.words().list()
  names.map(lock => "with {lock} \{ ").join("") + "}".repeat(names.size)
}

test "opposite orders make a ring, and one order doesn't" {
  expect rings_among(["ab()", "ba()"]) == ["a b"]
  expect rings_among(["ab()", "ab()"]) == []
  expect rings_among([nest("a b"), nest("b c"), nest("c a")]) == ["a b c"]
}

test "a ring needs a thread for each member, all running at once" {
  expect rings_among(["ab() ba()"]) == []
  expect rings_among([nest("a b") + nest("b c"), nest("c a")]) == []
  expect rings_in(`fn main() { t = spawn ab(); join t; ba() }`) == []
  expect rings_in(`fn main() { while ? { spawn both() } } fn both() { ab() ba() }`) == ["a b"]
}

test "an outer lock that any two members hold prevents a ring" {
  expect rings_among([`with gate { ab() }`, `with gate { ba() }`]) == []
  expect rings_among([nest("a b"), nest("gate b c"), nest("gate c a")]) == []
  expect rings_among([`with gate { ab() }`, "ba()"]) == ["a b"]
  expect rings_among([`with gate { ab() }`, `with c { ba() }`]) == ["a b"]
}

test "the outer lock may differ from one caller or branch to another" {
  expect rings_among([`with gate { ab() } with c { ab() }`, `with gate { with c { ba() } }`]) == []
  expect rings_among([`if ? { acquire gate; acquire a } acquire b`, `with gate { ba() }`]) == []
}

test "a longer ring is found when the shortest cycle is gated" {
  bodies = [nest("a b"), nest("gate b c"), nest("gate c a"), nest("c d"), nest("d a")]
  expect rings_among(bodies) == ["a b c d"]
}

test "joining a thread that needs a held lock is a ring" {
  expect rings_in(`fn main() { t = spawn ab(); with b { join t } }`) == ["b ab()"]
  expect rings_in(`fn main() { t = spawn ab(); with c { join t } }`) == []
  expect rings_in(`fn main() { t = spawn f(); with a { join t } } fn f() { spawn ab() }`) == []
  expect rings_in(
    `fn main() { t = spawn f(); with a { join t } } fn f() { u = spawn ab(); join u }`
  ) == ["a f() ab()"]
}

test "a recursion that joins its own kind is no ring" {
  expect rings_in(`fn main() { if ? { t = spawn main(); ab(); join t } }`) == []
}

test "a recursion's join is shown if a ring can pass through it" {
  main = `fn main() { t = spawn f(); with c { join t } }`
  expect rings_in(main + `fn f() { if ? { u = spawn f(); join u } else { with c {} } }`)
    == ["c f()", "c f() f()"]

  // The ring comes back through f's join, which two threads can't be at if it holds a lock.
  others = `fn g() { if ? { u = spawn h(); join u } with c {} } fn h() { u = spawn f(); join u }`
  expect rings_in(main + others + `fn f() { u = spawn g(); join u }`)
    == ["c f() g()", "c f() g() h() f() g()"]
  expect rings_in(main + others + `fn f() { u = spawn g(); with d { join u } }`)
      .count(ring => ring.starts_with("c "))
    == 1
}

test "one function makes a ring if it's passed its locks in both orders" {
  both = `fn both(lock first, lock second) { with first { with second {} } }`
  expect rings_in(both + `fn main() { spawn both(a, b); both(b, a) }`) == ["a b"]
  expect rings_in(both + `fn main() { spawn both(a, b); both(a, b); both(b, c) }`) == []
}
