// Rings that pass through a `join`, and through a thread that starts its own kind.
import ../rings { counts, diners, declare_locks, rings_in }

test "joining a thread that needs a held lock is a ring" {
  expect rings_in(`fn main() { t = spawn ab(); with b { join t } }`) == ["b ab()"]
  expect rings_in(`fn main() { t = spawn ab(); with c { join t } }`) == []
  expect rings_in(`fn main() { t = spawn f(); with a { join t } } fn f() { spawn ab() }`) == []
  expect rings_in(
    `fn main() { t = spawn f(); with a { join t } } fn f() { u = spawn ab(); join u }`
  ) == ["a f() ab()"]
}

test "the member after a join is in its handle, in a ring of any length" {
  (start, rings): (Str, List<Text>) = each(
    (`t = spawn last(); spawn f(); spawn g()`, ["a b c last()"]),
    (`t = spawn last(); spawn f(); if ? { t = spawn idle(); spawn g() }`, []),
    (`u = spawn last(); spawn f(); if ? { t = spawn last() } else { spawn g() }`, []),
    (`elsewhere(); spawn f(); if ? { t = spawn last() } else { spawn g() }`, []),
    (`spawn f(); while ? { if ? { t = spawn last() } else { spawn g() } }`, ["a b c last()"]),
    (`spawn f(); t = spawn last(); while ? { t = spawn idle(); spawn g() }`, []),
  )

  // It makes no difference if `last` can join its own kind.
  last = each(`with a {}`, `if ? { v = spawn last(); join v } else { with a {} }`)
  functions = "fn last() \{ {last} } fn idle() \{} fn elsewhere() \{ t = spawn last() }"
  found = rings_in(diners + functions + "fn main() \{ {start}; with c \{ join t } }")
  expect found.first_items(1) == rings
}

test "a join inside a lock that its thread never gets is in no ring" {
  join = each(`join u`, `if ? { join u }`)
  expect rings_in("""
    fn leaf() \{ with a \{} } fn mid() \{ with a \{ u = spawn leaf(); {join} } }
    fn main() \{ with a \{ spawn leaf(); t = spawn mid(); join t } }
    """)
    == ["a mid()"]
}

test "a recursion that joins its own kind is no ring" {
  expect rings_in(`fn main() { if ? { t = spawn main(); ab(); join t } }`) == []
}

test "a recursion's join is shown if a ring can pass through it" {
  main = `fn main() { t = spawn f(); with c { join t } }`
  expect rings_in(main + `fn f() { if ? { u = spawn f(); join u } else { with c {} } }`)
    == ["c f()", "c f() f()"]

  // The ring comes back through f's join, which two threads can't be at if it holds a lock.
  others = `fn g() { if ? { u = spawn h(); join u } with c {} } fn h() { u = spawn f(); join u }`
  expect rings_in(main + others + `fn f() { u = spawn g(); join u }`)
    == ["c f() g()", "c f() g() h() f() g()"]
  expect rings_in(main + others + `fn f() { u = spawn g(); with d { join u } }`)
      .count(ring => ring.starts_with("c "))
    == 1
}

test "a ring may need a thread of one kind to start a member, and its child to wait" {
  (start, rings): (Str, List<Text>) = each(
    (`spawn f(); spawn g()`, ["a b c work() work()"]),
    (`if ? { spawn f() } else { spawn g() }`, ["a b c work() work() work()"]),
  )

  source = """
    fn work() \{ if ? \{ {start}; u = spawn work(); join u } else \{ with a \{} } }
    fn main() \{ t = spawn work(); with c \{ join t } }
    """
  expect rings_in(diners + source) == rings
}

test "a ring may come back to a kind of thread by way of a lock" {
  source = `
    fn work() { if ? { spawn f(); spawn mid(); with c {} } else { with a {} } }
    fn mid() { u = spawn work(); with c { join u } }
    fn main() { t = spawn work(); with b { join t } }
    `
  expect rings_in(diners + source).has("a b work() c work()")
}

test "a ring that passes one kind of thread too often to be found is undecided" {
  size = 8
  starts = List.filled_by(size, at => "if ? \{ spawn eat(m{at}, m{at + 1}) } else").join(" ")
  source = """
    {declare_locks(size + 1)} fn eat(lock p, lock q) \{ with p \{ with q \{} } }
    fn one() \{ u = spawn work(); join u } fn other() \{ u = spawn work(); join u }
    fn work() \{ if ? \{ with m0 \{} return } {starts} \{} if ? \{ one() } else \{ other() } }
    fn main() \{ t = spawn work(); with m{size} \{ join t } }
    """
  expect counts(source) == (0, size + 4)
}
