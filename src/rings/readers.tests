// Rings with shared holds, and with the writers that readers wait behind.
import ../rings { diners, nest, rings_among, rings_in }

test "a request waits for a hold unless both are shared" {
  (first, second) = (each("", "+"), each("", "+"))
  (third, fourth) = (each("", "+"), each("", "+"))
  is_free = first + fourth == "++" or second + third == "++"
  expect rings_among([nest("{first}a {second}b"), nest("{third}b {fourth}a")])
    == if is_free { [] } else { ["a b"] }
}

test "one ring is enough for a statement, whatever the modes of its holds" {
  one = `with a { f() } with shared a { f() }`
  other = `with b { g() } with shared b { g() }`
  functions = "fn f() \{ {nest("b")} } fn g() \{ {nest("a")} } fn one() \{ {one} }"
  expect rings_in("{functions} fn main() \{ spawn one() {other} }") == ["a b"]
}

test "a reader waits for another only behind a writer, which needs a thread of its own" {
  readers = [nest("a +b"), nest("+b a")]
  expect rings_among(readers) == []
  expect rings_among(readers + [nest("b")]) == ["a b! b"]
  expect rings_among(readers + [nest("+b")]) == []
  expect rings_among([nest("a +b") + nest("b"), nest("+b a") + nest("b")]) == []
}

test "readers alone need a writer for each lock" {
  readers = [nest("+a +b"), nest("+b +a")]
  expect rings_among(readers + [nest("a") + nest("b")]) == []
  expect rings_among(readers + [nest("a"), nest("b")]) == ["a b! b a!"]
}

test "each statement that can be the writer is shown" {
  writers = [nest("b"), "acquire b; release b", nest("c b")]
  expect rings_among(writers + [nest("a +b"), nest("+b a")]) == ["a b! b", "a b! b", "a b! b"]
}

test "a writer has to be able to wait while the rest do" {
  functions =
    "fn one() \{ {nest("+gate a +b")} } fn two() \{ {nest("+b a")} }" + `fn write() { with b {} }`
  (main, rings) = each(
    (`write(); spawn one(); spawn two()`, 0),
    (`t = spawn one(); spawn two(); join t; write()`, 0),
    (`spawn one(); if ? { spawn two() } else { write() }`, 0),
    (`spawn one(); spawn two(); with gate { write() }`, 0),
    (`spawn one(); spawn two(); with gate { t = spawn write(); join t }`, 0),
    (`spawn one(); spawn two(); with shared gate { t = spawn write(); join t }`, 1),
    (`spawn one(); spawn two(); write()`, 1),
  )

  expect rings_in("{functions} fn main() \{ {main} }").size == rings
}

test "nothing but a reader waits behind a writer, and only while the lock is held shared" {
  expect rings_among([nest("a b"), nest("+b a"), nest("b")]) == ["a b"]
  expect rings_among([nest("a +b"), nest("b a"), nest("b")]) == ["a b"]
}

test "a thread that asks for a lock that it holds isn't a writer or a reader in a ring" {
  expect rings_among([nest("a +b"), nest("+b a"), nest("+b b")]) == []
  expect rings_among([nest("+b +b"), nest("b")]) == []
}

test "an outer lock prevents a ring unless both have it shared, held or run under" {
  (ours, theirs) = (each("", "shared"), each("", "shared"))
  one = each("ab()", "t = spawn ab(); join t", "t = spawn deep_ab(); join t")
  two = each("ba()", "t = spawn ba(); join t")
  expect rings_in("""
    fn one() \{ with {ours} gate \{ {one} } } fn two() \{ with {theirs} gate \{ {two} } }
    fn deep_ab() \{ u = spawn ab(); join u }
    fn main() \{ spawn one(); spawn two(); with gate \{} }
    """)
    == if ours == "" or theirs == "" { [] } else { ["a b"] }
}

test "any number of members can run under shared holds of their own" {
  parents = ["f", "g", "h"].map(name => {
    "fn start_{name}() \{ with shared gate \{ t = spawn {name}(); join t } }"
  })

  main = `fn main() { spawn start_f(); spawn start_g(); spawn start_h(); with gate {} }`
  expect rings_in(diners + parents.join(" ") + main) == ["a b c"]
}

test "a child can take the lock that it runs under only if both take it shared" {
  (hold, request) = (each("", "shared"), each("", "shared"))
  main = "fn main() \{ with {hold} gate \{ t = spawn child(); ba(); join t } }"
  expect rings_in(main + "fn child() \{ with {request} gate \{ ab() } }")
    == if hold == "" or request == "" { ["gate child()"] } else { ["a b"] }
}

test "a child is never shown with a lock in one mode while it runs under the other" {
  (hold, request) = each(("shared", ""), ("", "shared"))
  body = each("ab()", "u = spawn ab(); join u")
  main = "fn main() \{ spawn ba(); with {hold} gate \{ t = spawn child(); join t } }"
  expect rings_in(main + "fn child() \{ with {request} gate \{ {body} } }") == ["gate child()"]
}

test "a child that takes a lock shared again still runs under its starter's exclusive hold" {
  expect rings_in(`
    fn main() { spawn rival(); with c { with shared gate { t = spawn child(); ba(); join t } } }
    fn child() { with shared gate { ab() } }
    fn rival() { with c { with gate {} } }
    `)
    == ["a b"]
}

test "a child runs under its starter's hold in the mode that the starter has" {
  expect rings_in(`
    fn main() {
      spawn rival()
      if ? { acquire gate } else { acquire shared gate; t = spawn ab() }
      with b { join t }
      release gate
    }
    fn rival() { with gate {} }
    `)
    == ["b ab()"]
  expect rings_in(`
    fn main() {
      if ? { acquire gate } else { acquire shared gate; t = spawn child() }
      join t
      release gate
    }
    fn child() { with shared gate {} }
    `)
    == []
}
