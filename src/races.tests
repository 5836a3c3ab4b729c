import ./gathering
import ./samples { compile }

// Each race, as its variable and its two statements.
fn races_in(source: Str, steps: Size = budget.max_steps) -> List<Text> {
  analysis = overlap.analyze(compile(source))
  code = analysis.code
  var effort = Effort { left: steps }
  find_all_races(gathering.find_usages(analysis), edit effort).map(race => {
    variable = code.variables[race.first.access.variable]
    "{variable}: {code.sites[race.first.site].text} / {code.sites[race.second.site].text}"
  })
}

// The races between two threads with these bodies.
fn races_between(one: Str, other: Str) -> List<Text> {
  races_in("fn main() \{ spawn other() {one} } fn other() \{ {other} }")
}

test "a race needs one variable and a write" {
  expect races_between("x = 1", "x = 2") == ["x: x = 1 / x = 2"]
  expect races_between("x = y", "y = x") == ["x: x = y / y = x", "y: x = y / y = x"]
  expect races_between(`while x > 0 {}`, "x -= 1") == ["x: while x > 0 / x -= 1"]
  expect races_between("y = x", "z = x") == []
  expect races_between("let n = 1", "let n = 2") == []
}

test "only a lock that both always hold prevents a race" {
  expect races_between(`with a { with b { x = 1 } }`, `with b { x = 2 }`) == []
  expect races_between(`with a { x = 1 }`, `with b { x = 2 }`).size == 1
  expect races_between(`with a { x = 1 }`, `if ? { acquire a } x = 2`).size == 1
}

test "a lock prevents a race unless both hold it shared" {
  (one, other) = (each("a", "shared a"), each("a", "shared a"))
  access = each("x = 2", "y = x")
  expect races_between("with {one} \{ x = 1 }", "with {other} \{ {access} }").size
    == Int(one != "a" and other != "a")
}

test "a lock that may be shared on one path doesn't prevent a race" {
  either = `if ? { acquire a } else { acquire shared a } x = 1`
  expect races_between(either, `with shared a { y = x }`).size == 1
  expect races_between(either, `with a { y = x }`) == []
}

test "either of two locks will do if the other side holds both" {
  expect races_between(`with a { with b { x = 1 } }`, `if ? { acquire a } else { acquire b } x = 2`)
    == []
}

test "a statement can race with itself, and is reported once" {
  expect races_in(`fn main() { while ? { spawn f() } with a { f() } } fn f() { x += 1 }`)
    == ["x: x += 1 / x += 1"]
}

test "a helper needs no lock before the threads start or after they end" {
  source = `
    fn main() { set(); t = spawn worker(); worker(); join t; set() }
    fn worker() { with a { set() } }
    fn set() { x = 1 }
    `
  expect races_in(source) == []
}

test "only a statement's further sets of locks take effort to compare" {
  main = `fn main() { spawn f() f() }`
  expect races_in(main + `fn f() { x = 1 with a { x = 2 } with b { x = 3 } }`, steps: 0).size == 4
  expect races_in(
    main + `fn f() { g() with a { g() } } fn g() { x = 1 }`,
    steps: 0,
  ) fails budget.TooHard {}
}
