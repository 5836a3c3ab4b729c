// Which rings an exclusive outer lock prevents, whether its members hold it or run under it.
import ../rings { counts, diners, nest, rings_among, rings_beside_gate, rings_in }

test "an outer lock that any two members hold prevents a ring" {
  expect rings_among([`with gate { ab() }`, `with gate { ba() }`]) == []
  expect rings_among([nest("a b"), nest("gate b c"), nest("gate c a")]) == []
  expect rings_among([`with gate { ab() }`, "ba()"]) == ["a b"]
  expect rings_among([`with gate { ab() }`, `with c { ba() }`]) == ["a b"]
}

test "the outer lock may differ from one caller or branch to another" {
  expect rings_among([`with gate { ab() } with c { ab() }`, `with gate { with c { ba() } }`]) == []
  expect rings_among([`if ? { acquire gate; acquire a } acquire b`, `with gate { ba() }`]) == []
}

test "a longer ring is found when the shortest cycle is gated" {
  bodies = [nest("a b"), nest("gate b c"), nest("gate c a"), nest("c d"), nest("d a")]
  expect rings_among(bodies) == ["a b c d"]
}

test "a thread runs under a hold if every path joins it before the release" {
  expect rings_beside_gate(`with gate { t = spawn ab(); if ? { join t } else { join t } }`) == []
  expect rings_beside_gate(`with gate { while ? { t += spawn ab() } join t }`) == []
  expect rings_beside_gate(`while ? { with gate { t = spawn ab(); join t } }`) == []
  expect rings_beside_gate(`with gate { f() }`, `fn f() { t = spawn ab(); join t }`) == []
  expect rings_beside_gate(`with gate { with c { t = spawn ab() } join t }`) == []

  expect rings_beside_gate(`with gate { t = spawn ab() } join t`) == ["a b"]
  expect rings_beside_gate(`t = spawn ab(); with gate { join t }`) == ["a b"]
  expect rings_beside_gate(`with gate { t = spawn ab(); if ? { return } join t }`) == ["a b"]
  expect rings_beside_gate(`with gate { while ? { t = spawn ab() } join t }`) == ["a b"]
  expect rings_beside_gate(`if ? { acquire gate } t = spawn ab(); join t`) == ["a b"]
  expect rings_beside_gate(`acquire gate; t = spawn ab()`) == ["a b"]
}

test "a release at any depth of calls ends a hold" {
  body = `with gate { t = spawn ab(); f(); join t }`
  expect rings_beside_gate(body, `fn f() { g() } fn g() { release gate; acquire gate }`) == ["a b"]
  expect rings_beside_gate(body, `fn f() { g() } fn g() { with c {} }`) == []
}

test "threads run under a hold to any depth, if each is joined" {
  body = `with gate { t = spawn f(); join t }`
  expect rings_beside_gate(body, `fn f() { if ? { u = spawn f(); join u } ab() }`) == []
  expect rings_beside_gate(body, `fn f() { if ? { spawn f() } ab() }`) == ["a b"]
}

test "only the spawns that may overlap the other member count" {
  gated = `fn gated() { with gate { f() } } fn f() { t = spawn ab(); join t }`
  expect rings_in(gated + `fn main() { f(); spawn gated(); with gate { ba() } }`) == []
  expect rings_in(gated + `fn main() { spawn f(); spawn gated(); with gate { ba() } }`) == ["a b"]
}

test "the lock that a thread runs under may differ from one spawn to another" {
  both = `with gate { t = spawn ab(); join t } with d { t = spawn ab(); join t }`
  expect rings_among([both, nest("gate b c"), nest("c a")]) == ["b c a"]
  expect rings_among([both, nest("gate b c"), nest("d c a")]) == []
}

test "a lock counts even if its only other taker was started inside it, and is never joined" {
  late = `fn late() { with gate { ba() } }`
  expect rings_in(late + `fn main() { with gate { t = spawn ab(); spawn late(); join t } }`) == []
}

test "two threads that run the same block make different holds" {
  batches = `
    fn batch() { with gate { t = spawn job(); join t } }
    fn main() { spawn batch(); spawn batch() }
    `
  expect rings_in(batches + `fn job() { if ? { u = spawn ab(); join u } else { ba() } }`) == []
  expect rings_in(batches + `fn job() { u = spawn ab(); ba(); join u }`) == ["a b"]
}

test "one hold doesn't keep apart those who have it" {
  expect rings_beside_gate(`with gate { t = spawn ab(); ba(); join t }`) == ["a b"]
  expect rings_beside_gate(`with gate { t = spawn ab(); t += spawn ba(); join t }`) == ["a b"]
  expect rings_beside_gate(`with gate { t = spawn f(); join t }`, `fn f() { with gate {} }`)
    == ["gate f()"]
}

test "a relative that takes the lock for itself has a different hold" {
  expect rings_beside_gate(`with gate { t = spawn ab(); spawn two(); join t }`) == []
  expect rings_beside_gate(
    `with gate { t = spawn ab(); spawn f(); join t }`,
    `fn f() { with gate { u = spawn ba(); join u } }`,
  ) == []
  expect rings_beside_gate(`with gate { t = spawn ab(); t += spawn two(); join t }`)
    == ["gate two()"]
}

test "threads that run under one hold are still kept apart by another lock" {
  expect rings_beside_gate(
    `with gate { t = spawn f(); t += spawn f(); join t }`,
    `fn f() { with c { if ? { u = spawn ab(); join u } else { u = spawn ba(); join u } } }`,
  ) == []
}

test "all the members that have a lock need one hold of it, and not just each two of them" {
  trio = "fn f() \{ {nest("a b")} } fn g() \{ {nest("b c")} } fn h() \{ {nest("c a")} }"
  pairs = `
    fn fg() { with gate { t = spawn f(); t += spawn g(); join t } }
    fn gh() { with gate { t = spawn g(); t += spawn h(); join t } }
    fn hf() { with gate { t = spawn h(); t += spawn f(); join t } }
    fn all() { with gate { t = spawn f(); t += spawn g(); h(); join t } }
    fn start() { spawn fg(); spawn gh(); spawn hf() }
    `
  expect rings_in(trio + pairs + `fn main() { start() }`) == []
  expect rings_in(trio + pairs + `fn main() { start(); all() }`) == ["a b c"]
  expect rings_in(trio + pairs + `fn main() { start(); h() }`) == ["a b c"]
}

test "three members that only have the same hold two at a time make no ring" {
  batches = `
    fn one() { with gate { t = spawn f(); if ? { t += spawn g() } else { h() } join t } }
    fn two() { with gate { t = spawn g(); h(); join t } }
    `
  expect rings_in(diners + batches + `fn main() { spawn one(); spawn two() }`) == []
  expect rings_in(diners + batches + `fn main() { spawn one(); spawn two(); h() }`) == ["a b c"]
}
