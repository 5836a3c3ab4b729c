// The simplest tests of rings, and the helpers for those in rings/, which has a file for each
// subject.
import ./samples { compile }
import ./syntax { Mode }

// Two functions that take a and b in opposite orders.
pub const opposites = `fn ab() { with a { with b {} } } fn ba() { with b { with a {} } }`

// Three functions whose locks make the ring a, b, c.
pub const diners = `
  fn f() { with a { with b {} } } fn g() { with b { with c {} } } fn h() { with c { with a {} } }
  `

// Enough for an easy ring, and quick to use up.
pub const small_effort = 2_000_000

// Takes the locks one inside the other. One that's written with a `+` is taken shared.
pub fn nest(locks: Str) -> Text {
  names = locks.words().list()
  names.map(lock => "with {lock.replace("+", "shared ")} \{ ").join("") + "}".repeat(names.size)
}

// Declares the locks m0, m1 and so on.
pub fn declare_locks(size: Int) -> Text { "lock " + List.filled_by(size, at => "m{at}").join(", ") }

pub fn rings_with(source: Str, effort: Size = budget.max_steps) -> Rings {
  find_rings(overlap.analyze(compile(source)), effort)
}

// How many rings there are, and how many undecided waits.
pub fn counts(source: Str, effort: Size = budget.max_steps) -> (Int, Int) {
  found = rings_with(source, effort)
  (found.all.size, found.undecided.size)
}

// Each ring, as the resources that its members withhold. A lock's writer has a `!`. The program can
// use the `opposites`, and one more lock called d.
pub fn rings_in(source: Str) -> List<Text> {
  analysis = overlap.analyze(compile("{source} {opposites} lock d"))
  found = find_rings(analysis)
  expect found.undecided.is_empty()
  found.all.map(
    ring => ring.members
      .map(member => match member.withholds {
        :hold(lock, _) => copy analysis.code.locks[lock]
        :writer(lock) => "{analysis.code.locks[lock]}!"
        :end_of(thread) => "{analysis.code.thread_name(thread)}()"
      })
      .join(" ")
  )
}

// Starts a thread for each of these bodies.
pub fn rings_among(bodies: [Text]) -> List<Text> {
  var source = "", spawns = ""
  for id, body in bodies {
    source.add("fn thread{id}() \{ {body} } ")
    spawns.add("spawn thread{id}() ")
  }

  rings_in("{source} fn main() \{ {spawns} }")
}

// The rings when one thread runs `body`, and another takes b and then a inside the gate, which it
// takes in this mode.
pub fn rings_beside_gate(body: Str, functions: Str = "", mode: Mode = :exclusive) -> List<Text> {
  gate = if mode is :shared { "shared gate" } else { "gate" }
  rings_in("""
    fn one() \{ {body} } {functions}
    fn two() \{ with {gate} \{ ba() } } fn main() \{ spawn one(); spawn two() }
    """)
}

test "opposite orders make a ring, and one order doesn't" {
  expect rings_among(["ab()", "ba()"]) == ["a b"]
  expect rings_among(["ab()", "ab()"]) == []
  expect rings_among([nest("a b"), nest("b c"), nest("c a")]) == ["a b c"]
}

test "a ring needs a thread for each member, all running at once" {
  expect rings_among(["ab() ba()"]) == []
  expect rings_among([nest("a b") + nest("b c"), nest("c a")]) == []
  expect rings_in(`fn main() { t = spawn ab(); join t; ba() }`) == []
  expect rings_in(`fn main() { while ? { spawn both() } } fn both() { ab() ba() }`) == ["a b"]
}

test "one function makes a ring if it's passed its locks in both orders" {
  both = `fn both(lock first, lock second) { with first { with second {} } }`
  expect rings_in(both + `fn main() { spawn both(a, b); both(b, a) }`) == ["a b"]
  expect rings_in(both + `fn main() { spawn both(a, b); both(a, b); both(b, c) }`) == []
}
