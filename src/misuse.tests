import ./samples { compile }

fn misuses_in(source: Str) -> List<Text> {
  analysis = overlap.analyze(compile(source))
  code = analysis.code
  find_misuses(analysis).map(misuse => {
    "{code.locks[misuse.lock]} {misuse.kind.name}: {code.sites[misuse.site].text}"
  })
}

test "a lock isn't reentrant" {
  expect misuses_in(`fn main() { f() with a { f() } } fn f() { with a {} }`)
    == ["a acquired_twice: with a"]
}

test "a lock has to be held on every path to its release" {
  expect misuses_in(`fn main() { if ? { acquire a } release a }`)
    == ["a released_unheld: release a"]
  expect misuses_in(`fn main() { with a { release a } }`) == ["a released_unheld: with a"]
}

test "a function may return with a lock, but a thread may not end with one" {
  expect misuses_in(`fn main() { f() release a } fn f() { acquire a }`) == []
  expect misuses_in(`fn main() { acquire a }`) == ["a held_at_end: fn main()"]
  expect misuses_in(`fn main() { spawn f() } fn f() { acquire a; if ? { return } release a }`)
    == ["a held_at_end: fn f()"]
}

test "each misuse applies to both modes" {
  (one, other) = (each("a", "shared a"), each("a", "shared a"))
  expect misuses_in("fn main() \{ with {one} \{ acquire {other} } }")
    == ["a acquired_twice: acquire {other}"]
  expect misuses_in("fn main() \{ with {one} \{ release a } }") == ["a released_unheld: with {one}"]
  expect misuses_in("fn main() \{ acquire {one} }") == ["a held_at_end: fn main()"]
  expect misuses_in("fn main() \{ if ? \{ acquire {one} } else \{ acquire {other} } release a }")
    == []
}

test "a lock has to be held exclusively on every path to its downgrade" {
  expect misuses_in(`fn main() { acquire a; downgrade a; release a }`) == []
  body = each(
    "downgrade a",
    `with shared a { downgrade a }`,
    `with a { while ? { downgrade a } }`,
    `with a { t = spawn f(); join t }`,
  )

  expect misuses_in("fn main() \{ {body} } fn f() \{ downgrade a }")
    == ["a downgraded_unheld: downgrade a"]
}

test "a lock that's been downgraded is still held" {
  expect misuses_in(`fn main() { acquire a; downgrade a }`) == ["a held_at_end: fn main()"]
  expect misuses_in(`fn main() { with a { downgrade a; acquire a } }`)
    == ["a acquired_twice: acquire a"]
}
