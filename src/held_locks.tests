import ./samples { compile }

// The sets of locks that reach the statement `x = 1`. A shared hold is in parentheses.
fn held_at_write(source: Str) -> List<Text> {
  code = compile(source)
  site = code.sites.find_where(each => each.text == "x = 1") else panic("there's no `x = 1`")
  var room = Room { left: budget.max_bytes }
  sets = held_by_site(code, find_contexts(code, edit room))[site]
  names = sets.map(set => {
    set.exclusive.map(lock => copy code.locks[lock])
      + set.shared.map(lock => "({code.locks[lock]})")
  })

  names.map(each => each.join(" ")).sorted()
}

test "locks follow branches and loops" {
  expect held_at_write(`fn main() { acquire a; with b { release a; x = 1 } }`) == ["b"]
  expect held_at_write(`fn main() { if ? { acquire a } else { acquire b } x = 1 }`) == ["a", "b"]
  expect held_at_write(`fn main() { acquire a; while ? { x = 1; release a } }`) == ["", "a"]
}

test "a callee has its caller's locks, and returns to each caller with that caller's own" {
  expect held_at_write(`fn main() { with a { f() } with b { f() } } fn f() { x = 1 }`) == ["a", "b"]
  expect held_at_write(`fn main() { with a { f() } with b { f() x = 1 } } fn f() {}`) == ["b"]
  expect held_at_write(`fn main() { enter() x = 1 } fn enter() { acquire c }`) == ["c"]
}

test "a recursive call may release a lock at any depth" {
  expect held_at_write(`fn main() { acquire a; f() x = 1 } fn f() { if ? { f() release a } }`)
    == ["", "a"]
}

test "a hold keeps its mode until it's released, in a callee too" {
  expect held_at_write(`fn main() { if ? { acquire a } else { acquire shared a } x = 1 }`)
    == ["(a)", "a"]
  expect held_at_write(`fn main() { with shared a { f() } with a { f() } } fn f() { x = 1 }`)
    == ["(a)", "a"]
  expect held_at_write(`fn main() { acquire shared a; release a; with a { x = 1 } }`) == ["a"]
  expect held_at_write(`fn main() { f(b) } fn f(lock l) { with shared l { x = 1 } }`) == ["(b)"]
}

test "a downgrade makes an exclusive hold shared until it's given up, and does nothing else" {
  expect held_at_write(`fn main() { with a { with b { downgrade a; x = 1 } } }`) == ["b (a)"]
  expect held_at_write(`fn main() { with a { f(a) x = 1 } } fn f(lock l) { downgrade l }`)
    == ["(a)"]
  expect held_at_write(`fn main() { with a { while ? { x = 1; downgrade a } } }`) == ["(a)", "a"]
  expect held_at_write(`fn main() { with a { downgrade a } x = 1 }`) == [""]
  expect held_at_write(`fn main() { with shared a { downgrade a; downgrade b; x = 1 } }`) == ["(a)"]
}

test "a set isn't dropped for one that has its lock in the other mode" {
  (one, other) = each(("a", "shared a"), ("shared a", "a"))
  sets = held_at_write(
    "fn main() \{ if ? \{ acquire {one} } else \{ if ? \{ acquire {other} } acquire b } x = 1 }"
  )

  expect sets.size == 3
}

test "a new thread holds nothing" {
  expect held_at_write(`fn main() { with a { spawn f() } } fn f() { x = 1 }`) == [""]
}

test "nothing is held where no run arrives" {
  expect held_at_write(`fn main() { return; x = 1 }`) == []
  expect held_at_write(`fn main() { main() x = 1 }`) == []
  expect held_at_write(`fn main() { with a { with a { x = 1 } } }`) == []
}

test "forty locks that may each be held make 41 sets" {
  numbers = List.filled_by(40, n => n)
  helpers = numbers.map(n => "lock m{n} fn leak{n}() \{ if ? \{ acquire m{n} } }").join(" ")
  calls = numbers.map(n => "leak{n}()").join(" ")
  expect held_at_write("{helpers} fn main() \{ {calls} x = 1 }").size == 41
}
