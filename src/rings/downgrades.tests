// Rings with holds that are downgraded.
import ../rings {
  counts, diners, opposites, rings_among, rings_beside_gate, rings_in, small_effort,
}

// A second taker, without which nothing waits for the gate.
const rival = `fn rival() { with gate {} }`

// `f0` leads to `last` through `size` levels. Each has a lock M, a lock K and a call NEXT.
fn levels(size: Int, level: Str, last: Str = "ab() ba()") -> Text {
  functions = List.filled_by(size, at => {
    body = level.replace("M", "m{at}").replace("K", "k{at}").replace("NEXT", "f{at + 1}()")
    "lock m{at}, k{at} fn f{at}() \{ {body} }"
  })

  "{functions.join(" ")} fn f{size}() \{ {last} } {opposites}"
}

test "a downgrade lets readers in beside the threads that run under the hold, but no writer" {
  body = each(
    `with gate { downgrade gate; ab() }`,
    `with gate { downgrade gate; t = spawn ab(); join t }`,
    `with gate { t = spawn ab(); downgrade gate; join t }`,
    `with gate { t = spawn ab(); if ? { downgrade gate } join t }`,
    `with gate { t = spawn ab(); relax(gate); join t }`,
    `with gate { t = spawn deep_ab(); downgrade gate; join t }`,
    `with gate { t = spawn ab(); linger() }`,
  )

  functions = `
    fn relax(lock l) { if ? { relax(l) } else { downgrade l } }
    fn deep_ab() { u = spawn ab(); join u }
    fn linger() { downgrade gate; forever() } fn forever() { forever() }
    `
  expect rings_beside_gate(body, functions, :shared) == ["a b"]
  expect rings_beside_gate(body, functions) == []
}

test "a hold stays exclusive for a thread unless its holder downgrades it before the join" {
  body = each(
    `with gate { t = spawn ab(); join t; downgrade gate }`,
    `with gate { t = spawn ab(); u = spawn idle(); join t; downgrade gate; join u }`,
    `with gate { if ? { t = spawn ab() } else { downgrade gate } join t }`,
    `with gate { with c { t = spawn ab(); downgrade c; join t } }`,
    `with gate { t = spawn meddle(); join t }`,
    `while ? { with gate { t = spawn ab(); join t; downgrade gate } }`,
  )

  functions = `fn idle() {} fn meddle() { downgrade gate; ab() }`
  expect rings_beside_gate(body, functions, :shared) == []
}

test "those who have one hold can form a ring on either side of its downgrade" {
  body = each(
    `t = spawn ab(); ba(); downgrade gate; join t`,
    `t = spawn ab(); downgrade gate; ba(); join t`,
    `t = spawn ab(); u = spawn ba(); join u; downgrade gate; join t`,
    `t = spawn ab(); downgrade gate; t += spawn ba(); join t`,
  )

  expect rings_in("fn main() \{ spawn rival(); with gate \{ {body} } }" + rival) == ["a b"]
}

test "a child's shared request waits for its starter's hold only until that's downgraded" {
  (body, rings): (Str, List<Text>) = each(
    (`t = spawn look(); downgrade gate; join t`, []),
    (`t = spawn look(); join t; downgrade gate`, ["gate look()"]),
    (`t = spawn look(); downgrade gate; spawn rival(); join t`, ["gate look() gate!"]),
    (`t = spawn rival(); downgrade gate; join t`, ["gate rival()"]),
    (`t = spawn inside(); downgrade gate; ba(); join t`, ["a b"]),
    (`t = spawn inside(); ba(); downgrade gate; join t`, []),
  )

  children = `fn look() { with shared gate {} } fn inside() { with shared gate { ab() } }`
  expect rings_in("fn main() \{ with gate \{ {body} } } {children} {rival}") == rings
}

test "a writer waits for a hold that was made shared by a call that has returned" {
  (before, after) =
    each(("acquire gate", "relax()"), ("acquire gate; relax()", ""), ("enter()", ""))
  helpers = `fn relax() { downgrade gate } fn enter() { acquire shared gate }`
  main = "fn main() \{ {before}; t = spawn rival(); {after} join t; release gate }"
  expect rings_in(main + helpers + rival) == ["gate rival()"]
}

test "two holds only let a reader of both in if one path downgrades them both" {
  (change, rings) = each(
    (`downgrade gate; downgrade c`, 1),
    (`if ? { downgrade gate } if ? { downgrade c }`, 1),
    (`if ? { downgrade gate } else { downgrade c }`, 0),
  )

  expect rings_in("""
    fn one() \{ with gate \{ with c \{ t = spawn ab(); {each(change, "relax()")}; join t } } }
    fn relax() \{ {change} } fn two() \{ with shared gate \{ with shared c \{ ba() } } }
    fn main() \{ spawn one(); spawn two() }
    """).size
    == rings
}

test "a reader that's joined before a downgrade never gets in beside those under the hold" {
  (start, body, rings): (Str, Str, List<Text>) = each(
    ("reader", `t = spawn ab(); join u; downgrade gate`, []),
    ("reader", `t = spawn ab(); join u; relax()`, []),
    ("reader", `if ? { t = spawn ab(); join u } downgrade gate`, []),
    ("patient", `t = spawn ab(); join u; downgrade gate`, []),
    ("reader", `t = spawn ab(); downgrade gate; join u`, ["a b"]),
    ("reader", `t = spawn ab(); if ? { join u } downgrade gate`, ["a b"]),
    ("reader", `t = spawn ab(); u = spawn idle(); join u; downgrade gate`, ["a b"]),
    ("hasty", `t = spawn ab(); join u; downgrade gate`, ["a b"]),
  )

  functions = `
    fn reader() { with shared gate { ba() } } fn relax() { downgrade gate } fn idle() {}
    fn patient() { v = spawn reader(); join v } fn hasty() { spawn reader() }
    `
  main = "fn main() \{ u = spawn {start}(); with gate \{ {body}; join t } }"

  // Joining the reader while the gate is exclusive makes a ring of its own.
  expect rings_in(functions + main).filter(ring => not ring.starts_with("gate")) == rings
}

test "a reader that's started before a downgrade only meets the threads that outlast it" {
  (branch, rings) = each((`spawn reader(); join t`, 0), (`spawn reader()`, 1))
  expect rings_in(
    "fn main() \{ with gate \{ t = spawn ab(); if ? \{ {branch} } downgrade gate; join t } }"
      + `fn reader() { with shared gate { ba() } }`
  ).size == rings
}

test "a longer ring has a reader only if its members let the holder get to the downgrade" {
  (wait, rings) =
    each((`if ? { join u } else { join v }`, 0), (`if ? { join u } else if ? { join v }`, 1))

  // Here f runs under the hold, and the other two were started before it.
  relax = each("downgrade gate", "relax()")
  source = """
    fn reader() \{ with shared gate \{ h() } } fn relax() \{ downgrade gate }
    fn main() \{
      u = spawn g(); v = spawn reader()
      with gate \{ t = spawn f(); {wait} {relax}; join t }
    }
    """
  expect rings_in(diners + source).count(ring => ring == "a b c") == rings
}

test "two holds that began exclusive keep each other out, however each is had" {
  ways = [
    `with gate { downgrade gate; X() }`,
    `with gate { relax(); X() }`,
    `enter(); X(); release gate`,
    `with gate { downgrade gate; t = spawn X(); join t }`,
    `with gate { t = spawn X(); relax(); join t }`,
  ]

  // The first thread has the gate shared in the same calls, but before the others start.
  (one, other) = (ways[each(0..5)].replace("X", "ab"), ways[each(0..5)].replace("X", "ba"))
  expect rings_in("""
    fn relax() \{ downgrade gate } fn enter() \{ acquire gate; relax() }
    fn one() \{ {one} } fn other() \{ {other} }
    fn main() \{ with shared gate \{ ab() ba() } spawn one(); spawn other() }
    """)
    == []
}

test "a hold that's taken again shared doesn't count as having begun exclusive" {
  again = `with gate { downgrade gate; release gate; acquire shared gate; ab() }`
  expect rings_among([again, `with gate { downgrade gate; ba() }`]) == ["a b"]
}

test "which of two holds was downgraded may differ from one branch to another" {
  one = `
    if ? { with gate { downgrade gate; with shared c { ab() } } }
    else { with shared gate { with c { downgrade c; ab() } } }
    `
  expect rings_among([one, `with gate { with c { downgrade gate; downgrade c; ba() } }`]) == []
  expect rings_among([one, `with gate { with shared c { downgrade gate; ba() } }`]) == ["a b"]
}

test "many locks that are each downgraded or shared don't multiply the sets" {
  level = each(
    `if ? { acquire M; downgrade M } else { acquire shared M } NEXT; release M`,
    `if ? { with M { downgrade M; NEXT } } else { with shared M { NEXT } }`,
    `with M { downgrade M; NEXT } with shared M { NEXT }`,
    `with M { downgrade M; t = spawn NEXT; join t } with shared M { t = spawn NEXT; join t }`,
  )

  gated = `fn gated() { with gate { downgrade gate; f0() } with shared gate {} }`
  (start, rings) = each(("f0", 1), ("gated", 0))
  main = "fn main() \{ spawn {start}(); {start}() }"
  expect counts(levels(24, level) + gated + main, small_effort) == (rings, 0)
}

test "a ring may depend on which of many locks each of its members has downgraded" {
  level = `
    if ? { with M { downgrade M; with shared K { NEXT } } }
    else { with shared M { with K { downgrade K; NEXT } } }
    `
  expect counts(levels(24, level) + `fn main() { spawn f0(); f0() }`, small_effort) == (1, 0)

  all = List.filled_by(4, at => "acquire m{at}; downgrade m{at}; acquire k{at}; downgrade k{at}")
  main = "fn main() \{ spawn f0(); {all.join(" ")} ba() }"
  expect counts(levels(4, level, last: "ab()") + main, small_effort) == (0, 0)
}
