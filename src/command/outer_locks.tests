// Which cycles an outer lock keeps out of the report.
import server/scenarios
import ../main { clean, output_of, with_tool }

test "a lock that a thread runs under prevents a cycle, but not a race" with scenarios {
  cycle = `
    lock gate, a, b
    fn ab() { with a { with b { } } }
    fn one() { with gate { t = spawn ab(); join t } }
    fn two() { with gate { with b { with a { } } } }
    fn main() { spawn one(); spawn two() }
    `
  race = `
    shared x
    lock gate, a, b
    fn ab() { with a { with b { } } x += 1 }
    fn one() { with gate { t = spawn ab(); join t } }
    fn two() { with gate { with b { with a { } } x += 1 } }
    fn main() { spawn one(); spawn two() }
    `
  with_tool(() => {
    expect output_of("", cycle) == clean
    expect output_of("", race, exit_code: 1) == """
      race on x
        3:33 `x += 1` writes it, holding no lock
          in thread ab
        5:46 `x += 1` writes it, holding gate
          in thread two

      variable  guard
      x         RACY: appears to need gate, which may be missing at 3:33

      1 race, 0 lock cycles, 0 lock misuses
      """
  })
}

test "threads that run under one hold make a cycle, and aren't said to be holding it"
    with scenarios {
  source = `
    lock gate, a, b
    fn ab() { with a { with b { } } }
    fn ba() { with b { with a { } } }
    fn main() { with gate { t += spawn ab(); t += spawn ba(); join t } }
    `
  with_tool(() => {
    expect output_of("", source, exit_code: 1) == """
      lock cycle: a -> b -> a
        2:20 `with b` waits for b, holding a
          in thread ab
        3:20 `with a` waits for a, holding b
          in thread ba

      0 races, 1 lock cycle, 0 lock misuses
      """
  })
}

test "a thread that may outlast a hold doesn't run under it" with scenarios {
  starter = each(
    `
      fn pause() { if ? { release gate; acquire gate } }
      fn one() { with gate { t = spawn ab(); pause(); join t } }
      `,
    `
      fn job() { u = spawn ab(); if ? { join u } }
      fn one() { with gate { t = spawn job(); join t } }
      `,
  )
  source = """
    lock gate, a, b
    fn ab() \{ with a \{ with b \{ } } }
    {starter}
    fn two() \{ with gate \{ with b \{ with a \{ } } } }
    fn main() \{ spawn one(); spawn two() }
    """
  with_tool(() => {
    expect output_of("", source, exit_code: 1) == """
      lock cycle: a -> b -> a
        2:20 `with b` waits for b, holding a
          in thread ab
        5:33 `with a` waits for a, holding gate, b
          in thread two

      0 races, 1 lock cycle, 0 lock misuses
      """
  })
}

test "an outer lock that's shared by both doesn't prevent a cycle" with scenarios {
  source = `
    lock gate, a, b, c, d
    fn ab() { with shared gate { with a { with shared b {} } } }
    fn ba() { with shared gate { with b { with a {} } } }
    fn cd() { with shared gate { with c { with d {} } } }
    fn dc() { with gate { with d { with c {} } } }
    fn main() { spawn ab(); spawn ba(); spawn cd(); spawn dc() }
    `
  with_tool(() => {
    expect output_of("", source, exit_code: 1) == """
      lock cycle: a -> b -> a
        2:39 `with shared b` waits for b, holding gate (shared), a
          in thread ab
        3:39 `with a` waits for a, holding gate (shared), b
          in thread ba

      0 races, 1 lock cycle, 0 lock misuses
      """
  })
}

test "two holds that began exclusive keep a cycle's members apart, but not a race's"
    with scenarios {
  held = `
    lock gate, a, b
    fn ab() { with gate { downgrade gate; with a { with b {} } } }
    fn ba() { with gate { downgrade gate; with b { with a {} } } }
    fn main() { spawn ab(); spawn ba() }
    `
  run_under = `
    lock gate, a, b
    fn two(lock p, lock q) { with p { with q {} } }
    fn job(lock p, lock q) {
      with gate { t = spawn two(p, q); downgrade gate; join t }
    }
    fn main() { spawn job(a, b); spawn job(b, a) }
    `
  racy = `shared x lock m fn f() { with m { downgrade m; x += 1 } } fn main() { spawn f(); f() }`
  with_tool(() => {
    expect output_of("", held) == clean
    expect output_of("", run_under) == clean
    expect output_of("", racy, exit_code: 1).contains("writes it, holding m (shared)\n")
  })
}

test "one downgraded hold doesn't keep apart those who have it" with scenarios {
  source = `
    lock gate, a, b
    fn ab() { with a { with b {} } }
    fn main() {
      with gate {
        downgrade gate
        t = spawn ab()
        with b { with a {} }
        join t
      }
    }
    `
  with_tool(() => {
    expect output_of("", source, exit_code: 1) == """
      lock cycle: a -> b -> a
        2:20 `with b` waits for b, holding a
          in thread ab
        7:14 `with a` waits for a, holding gate (shared), b
          in thread main

      0 races, 1 lock cycle, 0 lock misuses
      """
  })
}

test "a hold that may have begun shared lets a downgraded one in" with scenarios {
  source = `
    lock gate, a, b
    fn ab() { with gate { downgrade gate; with a { with b {} } } }
    fn ba() {
      if ? { acquire gate; downgrade gate } else { acquire shared gate }
      with b { with a {} }
      release gate
    }
    fn main() { spawn ab(); spawn ba() }
    `
  with_tool(() => {
    expect output_of("", source, exit_code: 1) == """
      lock cycle: a -> b -> a
        2:48 `with b` waits for b, holding gate (shared), a
          in thread ab
        5:12 `with a` waits for a, holding gate (shared), b
          in thread ba

      0 races, 1 lock cycle, 0 lock misuses
      """
  })
}
