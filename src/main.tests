// These tests run the real main on a simulated machine.
import server/scenarios { CommandResult, run_command, start_command, write_file }

fn with_tool(scene: fn()) { scenarios.run(main, autostart: false, scene) }

fn refusal(message: Str) -> CommandResult {
  CommandResult { exit_code: 2, stderr: "racecheck: {message}\n" }
}

test "input that can't be analyzed is refused with 2" with scenarios {
  with_tool(() => {
    write_file("typo", "lock a\nfn main() \{\n  acquire\n}\n")
    expect run_command("typo") == refusal("typo:4:1: expected a name")
    expect run_command("-", input: "\u{feff}?")
      == refusal("-:1:1: expected `shared`, `lock` or `fn`")

    write_file("binary", [u8(255)])
    expect run_command("binary") == refusal("binary: the text isn't UTF-8")
    expect run_command("missing") == refusal(`"missing": no such file or folder`)
    expect run_command("").exit_code == 2
  })
}

test "a call that's written as the value of a return isn't passed over" with scenarios {
  source = `
    shared x
    fn add() { x += 1 }
    fn work() { return add() }
    fn main() { spawn work(); work() }
    `
  with_tool(() => {
    expect run_command("-", input: source) == refusal("-:3:20: `return` takes no value")
  })
}

test "a comment doesn't hide the code after a lone CR" with scenarios {
  complaint = "a carriage return has to be followed by a line feed"
  with_tool(() => {
    hidden = "shared x\nfn f() \{ // bump\r x += 1\n}\nfn main() \{ spawn f(); f() }\n"
    expect run_command("-", input: hidden) == refusal("-:2:17: {complaint}")
    expect run_command("--show locks -", input: "shared x\rfn main() \{ x = 1 }\r")
      == refusal("-:1:9: {complaint}")
  })
}

// What the tool prints for a program, which it has to accept.
fn output_of(arguments: Str, source: Str, exit_code: u8 = 0) -> Text {
  result = run_command("{arguments} -", input: source)
  expect result.stderr == "" and result.exit_code == exit_code
  result.stdout.trim_suffix("\n")
}

test "the locks at each statement are listed" with scenarios {
  source = `
    lock a, b
    fn main() {
      if ? { acquire b }
      with a { helper() }
    }
    fn helper() { return; helper() }
    `
  with_tool(() => {
    expect output_of("--show locks", source) == `
      at    statement    held
      2:1   fn main()
      3:3     if ?       -
      3:10    acquire b  -
      4:3     with a     maybe b
      4:12    helper()   a, maybe b
      6:1   fn helper()
      6:15    return     a, maybe b
      6:23    helper()   never runs
      `
  })
}

test "the lines that may overlap each statement are listed" with scenarios {
  source = `
    shared x
    fn main() {
      t = spawn worker()
      x = 1
      join t
      x = 2
    }
    fn worker() { x = 3 }
    `
  with_tool(() => {
    expect output_of("--show overlap", source) == `
      at    statement             may overlap lines
      2:1   fn main()
      3:3     t = spawn worker()  -
      4:3     x = 1               8
      5:3     join t              8
      6:3     x = 2               -
      8:1   fn worker()
      8:15    x = 3               4-5
      `
  })
}

test "a race is reported with both accesses, and exits with 1" with scenarios {
  source = `
    shared x lock a
    fn main() { spawn worker(); let seen = x }
    fn worker() { with a { add() } }
    fn add() { x += 1 }
    `
  with_tool(() => {
    expect output_of("", source, exit_code: 1) == """
      race on x
        2:29 `let seen = x` reads it, holding no lock
          in thread main
        4:12 `x += 1` writes it, holding a
          in thread worker > add at 3:24

      variable  guard
      x         RACY: appears to need a, which may be missing at 2:29

      1 race, 0 lock cycles, 0 lock misuses
      """
  })
}

test "a comment ends at CR LF" with scenarios {
  source =
    "shared x\r\nfn f() \{ // bump\r\n  x += 1\r\n}\r\nfn main() \{ spawn f(); spawn f() }\r\n"
  with_tool(() => {
    expect output_of("", source, exit_code: 1) == """
      race on x
        3:3 `x += 1` writes it, holding no lock
          in thread f
        3:3 `x += 1` writes it, holding no lock
          in thread f

      variable  guard
      x         RACY: no lock guards it

      1 race, 0 lock cycles, 0 lock misuses
      """
  })
}

test "a lock cycle is reported with each wait, and exits with 1" with scenarios {
  source = `
    lock a, b
    fn main() { t = spawn one(); spawn two(); with b { join t } }
    fn one() { with a {} }
    fn two() { with a { with b {} } }
    `
  with_tool(() => {
    expect output_of("", source, exit_code: 1) == """
      lock cycle: b -> thread one -> a -> b
        2:52 `join t` waits for thread one, holding b
          in thread main
        3:12 `with a` waits for a, holding no lock
          in thread one
        4:21 `with b` waits for b, holding a
          in thread two

      0 races, 1 lock cycle, 0 lock misuses
      """
  })
}

test "a lock that a thread runs under prevents a cycle, but not a race" with scenarios {
  cycle = `
    lock gate, a, b
    fn ab() { with a { with b { } } }
    fn one() { with gate { t = spawn ab(); join t } }
    fn two() { with gate { with b { with a { } } } }
    fn main() { spawn one(); spawn two() }
    `
  race = `
    shared x
    lock gate, a, b
    fn ab() { with a { with b { } } x += 1 }
    fn one() { with gate { t = spawn ab(); join t } }
    fn two() { with gate { with b { with a { } } x += 1 } }
    fn main() { spawn one(); spawn two() }
    `
  with_tool(() => {
    expect output_of("", cycle) == "0 races, 0 lock cycles, 0 lock misuses"
    expect output_of("", race, exit_code: 1) == """
      race on x
        3:33 `x += 1` writes it, holding no lock
          in thread ab
        5:46 `x += 1` writes it, holding gate
          in thread two

      variable  guard
      x         RACY: appears to need gate, which may be missing at 3:33

      1 race, 0 lock cycles, 0 lock misuses
      """
  })
}

test "threads that share a hold make a cycle, and aren't said to be holding it" with scenarios {
  source = `
    lock gate, a, b
    fn ab() { with a { with b { } } }
    fn ba() { with b { with a { } } }
    fn main() { with gate { t += spawn ab(); t += spawn ba(); join t } }
    `
  with_tool(() => {
    expect output_of("", source, exit_code: 1) == """
      lock cycle: a -> b -> a
        2:20 `with b` waits for b, holding a
          in thread ab
        3:20 `with a` waits for a, holding b
          in thread ba

      0 races, 1 lock cycle, 0 lock misuses
      """
  })
}

test "a thread that may outlast a hold doesn't run under it" with scenarios {
  starter = each(
    `
      fn pause() { if ? { release gate; acquire gate } }
      fn one() { with gate { t = spawn ab(); pause(); join t } }
      `,
    `
      fn job() { u = spawn ab(); if ? { join u } }
      fn one() { with gate { t = spawn job(); join t } }
      `,
  )
  source = """
    lock gate, a, b
    fn ab() \{ with a \{ with b \{ } } }
    {starter}
    fn two() \{ with gate \{ with b \{ with a \{ } } } }
    fn main() \{ spawn one(); spawn two() }
    """
  with_tool(() => {
    expect output_of("", source, exit_code: 1) == """
      lock cycle: a -> b -> a
        2:20 `with b` waits for b, holding a
          in thread ab
        5:33 `with a` waits for a, holding gate, b
          in thread two

      0 races, 1 lock cycle, 0 lock misuses
      """
  })
}

test "the two members of a cycle are shown in different threads" with scenarios {
  source = `
    lock a, b
    fn work() {
      with a { with b { } }
      with b { with a { } }
    }
    fn main() {
      t = spawn work()
      work()
      join t
    }
    `
  with_tool(() => {
    expect output_of("", source, exit_code: 1) == """
      lock cycle: a -> b -> a
        3:12 `with b` waits for b, holding a
          in thread main > work at 8:3
        4:12 `with a` waits for a, holding b
          in thread work

      0 races, 1 lock cycle, 0 lock misuses
      """
  })
}

test "each statement at which a joined thread can be stuck is shown" with scenarios {
  source = `
    lock a, b
    fn worker() {
      with a { }
      with b { with a { } }
    }
    fn main() {
      t = spawn worker()
      with a { join t }
    }
    `
  with_tool(() => {
    expect output_of("", source, exit_code: 1) == """
      lock cycle: a -> thread worker -> a
        8:12 `join t` waits for thread worker, holding a
          in thread main
        3:3 `with a` waits for a, holding no lock
          in thread worker

      lock cycle: a -> thread worker -> a
        8:12 `join t` waits for thread worker, holding a
          in thread main
        4:12 `with a` waits for a, holding b
          in thread worker

      0 races, 2 lock cycles, 0 lock misuses
      """
  })
}

// Twelve threads that could each be any member of a ring of twelve, which is too hard to confirm.
// Its waits are on lines 3 to 14. The first thread also runs `rest`.
fn hard_ring(rest: Str) -> Text {
  locks = List.filled_by(12, at => "m{at}")
  round = List.filled_by(12, at => "with {locks[at]} \{ with {locks[(at + 1) % 12]} \{} }\n")
  "lock {locks.join(", ")}\nfn work() \{\n{round.join("")}}\n"
    + "fn main() \{ {"spawn work() ".repeat(12)}\n{rest} }\n"
}

fn hard_ring_block() -> Text {
  waits = List.filled_by(12, at => {
    (place, wanted) = ("{at + 3}:{if at < 10 { 11 } else { 12 }}", "m{(at + 1) % 12}")
    "  {place} `with {wanted}` waits for {wanted}, holding m{at}\n    in thread work\n"
  })

  "undecided: these may wait in a lock cycle\n{waits.join("")}"
}

test "a ring that's too hard to confirm has its waits listed, and exits with 4" with scenarios {
  with_tool(() => {
    expect output_of("", hard_ring(""), exit_code: 4)
      == "{hard_ring_block()}\n0 races, 0 lock cycles, 0 lock misuses, 12 undecided"
  })
}

test "what's undecided follows the cycles, and hides no other finding" with scenarios {
  source = hard_ring(`spawn other() x = 1 with a { with b {} } release a`)
    + `shared x lock a, b fn other() { with b { with a {} } let seen = x }`
  with_tool(() => {
    expect output_of("", source, exit_code: 1) == """
      race on x
        17:15 `x = 1` writes it, holding no lock
          in thread main
        18:54 `let seen = x` reads it, holding no lock
          in thread other

      lock cycle: a -> b -> a
        17:30 `with b` waits for b, holding a
          in thread main
        18:42 `with a` waits for a, holding b
          in thread other

      {hard_ring_block()}
      misuse of lock a
        17:42 `release a` may release it without holding it
          in thread main

      variable  guard
      x         RACY: no lock guards it

      1 race, 1 lock cycle, 1 lock misuse, 12 undecided
      """
  })
}

test "three threads make a cycle only if they can all wait at once" with scenarios {
  trio = `
    lock p, q, r
    fn pq() { with p { with q {} } }
    fn qr() { with q { with r {} } }
    fn rp() { with r { with p {} } }
    `
  in_pairs = `
    fn main() {
      t = spawn pq(); t += spawn qr(); join t
      t = spawn qr(); t += spawn rp(); join t
      t = spawn rp(); t += spawn pq(); join t
    }
    `
  in_batches = `
    lock gate
    fn one() { with gate { t = spawn pq(); if ? { t += spawn qr() } else { rp() } join t } }
    fn two() { with gate { t = spawn qr(); rp(); join t } }
    fn main() { spawn one(); spawn two() }
    `
  with_tool(() => {
    expect output_of("", trio + in_pairs) == "0 races, 0 lock cycles, 0 lock misuses"
    expect output_of("", trio + in_batches) == "0 races, 0 lock cycles, 0 lock misuses"
    expect output_of("", trio + `fn main() { spawn pq(); spawn qr(); spawn rp() }`, exit_code: 1)
      == """
        lock cycle: p -> q -> r -> p
          2:20 `with q` waits for q, holding p
            in thread pq
          3:20 `with r` waits for r, holding q
            in thread qr
          4:20 `with p` waits for p, holding r
            in thread rp

        0 races, 1 lock cycle, 0 lock misuses
        """
  })
}

const clean = "0 races, 0 lock cycles, 0 lock misuses"

fn sweeper_with(main: Str) -> Text {
  helpers = `
    lock m, k
    fn idle() { }
    fn flush() { with k { } }
    fn sweep() { with k { with m { } } }
    `
  "{helpers}\nfn main() \{\n  {main}\n  with m \{ join t }\n}\n"
}

test "a join only waits for a thread that its handle holds while the rest wait" with scenarios {
  replaced = "t = spawn flush()\n  if ? \{ t = spawn idle(); spawn sweep() }"
  elsewhere = "spawn flush()\n  if ? \{ t = spawn flush() } else \{ spawn sweep() }"
  added = "t = spawn flush()\n  if ? \{ t += spawn idle(); spawn sweep() }"
  with_tool(() => {
    expect output_of("", sweeper_with(replaced)) == clean
    expect output_of("", sweeper_with(elsewhere)) == clean
    expect output_of("", sweeper_with(added), exit_code: 1) == """
      lock cycle: k -> m -> thread flush -> k
        4:23 `with m` waits for m, holding k
          in thread sweep
        8:12 `join t` waits for thread flush, holding m
          in thread main
        3:14 `with k` waits for k, holding no lock
          in thread flush

      0 races, 1 lock cycle, 0 lock misuses
      """
  })
}

test "a join in a cycle of two doesn't wait for another's thread of that name" with scenarios {
  source = `
    lock m
    fn leaf() { with m { } }
    fn mid() { with m { u = spawn leaf(); join u } }
    fn main() { with m { spawn leaf(); t = spawn mid(); join t } }
    `
  with_tool(() => {
    expect output_of("", source, exit_code: 1) == """
      lock cycle: m -> thread mid -> m
        4:53 `join t` waits for thread mid, holding m
          in thread main
        3:12 `with m` waits for m, holding no lock
          in thread mid

      0 races, 1 lock cycle, 0 lock misuses
      """
  })
}

test "each misuse of a lock is reported, and exits with 1" with scenarios {
  source = `
    lock a, b
    fn main() { release b; while ? { acquire a } }
    `
  with_tool(() => {
    expect output_of("", source, exit_code: 1) == """
      misuse of lock a
        2:1 `fn main()` may end its thread while holding it

      misuse of lock b
        2:13 `release b` may release it without holding it
          in thread main

      misuse of lock a
        2:34 `acquire a` may already hold it, and then waits for ever
          in thread main

      0 races, 0 lock cycles, 3 lock misuses
      """
  })
}

// Each function calls the next with and without a lock, and the last runs `body`.
fn optional_locks(count: Int, body: Str) -> Text {
  chain = List.filled_by(count, at => {
    "lock m{at} fn f{at}() \{ if ? \{ with m{at} \{ f{at + 1}() } } else \{ f{at + 1}() } }\n"
  })

  chain.join("") + "shared x lock a fn f{count}() \{ {body} } fn main() \{ spawn f0(); f0() }"
}

test "too many sets of locks are refused with 4, and their function is named" with scenarios {
  with_tool(() => {
    expect run_command("-", input: optional_locks(15, "x += 1")) == CommandResult {
      exit_code: 4,
      stderr: "racecheck: -: `f15` has too many sets of locks to analyze\n",
    }
  })
}

test "ten optional locks aren't too many" with scenarios {
  with_tool(() => {
    expect output_of("", optional_locks(10, `with a { x += 1 }`)) == """
      variable  guard
      x         guarded by a

      0 races, 0 lock cycles, 0 lock misuses
      """
  })
}

test "a sound program has its guards listed, and exits with 0" with scenarios {
  source = `
    shared count, limit, mode, spare
    lock a, b
    fn main() { limit = 9; while ? { spawn worker() } with a { with b { mode = 1 } } }
    fn worker() { with a { count += limit * mode } with b { let seen = mode } }
    `
  with_tool(() => {
    expect output_of("", source) == """
      variable  guard
      count     guarded by a
      limit     none needed: no write overlaps another access
      mode      no single lock, but each pair of conflicting accesses shares one
      spare     none needed: it's never used

      0 races, 0 lock cycles, 0 lock misuses
      """
  })
}

test "the listing of locks says which holds are shared" with scenarios {
  source = `
    shared x
    lock a, b
    fn one() { x = 1 }
    fn two() { x = 2 }
    fn main() {
      with a { one(); two() }
      acquire shared a
      with shared b { one() }
      two()
      release a
      two()
    }
    `
  with_tool(() => {
    expect output_of("--show locks", source) == """
      at    statement           held
      3:1   fn one()
      3:12    x = 1             a (maybe shared), maybe b (shared)
      4:1   fn two()
      4:12    x = 2             maybe a (maybe shared)
      5:1   fn main()
      6:3     with a            -
      6:12    one()             a
      6:19    two()             a
      7:3     acquire shared a  -
      8:3     with shared b     a (shared)
      8:19    one()             a (shared), b (shared)
      9:3     two()             a (shared)
      10:3    release a         a (shared)
      11:3    two()             -
      """
  })
}

test "a lock that's held shared can be misused like any other" with scenarios {
  source = `
    lock m
    fn again() { with shared m { with shared m {} } }
    fn upgrade() { acquire shared m; acquire m }
    fn leak() { acquire shared m }
    fn tidy() { acquire shared m; release m }
    fn main() { spawn again(); spawn upgrade(); spawn leak(); spawn tidy() }
    `
  with_tool(() => {
    expect output_of("", source, exit_code: 1) == """
      misuse of lock m
        2:30 `with shared m` may already hold it, and then waits for ever
          in thread again

      misuse of lock m
        3:34 `acquire m` may already hold it, and then waits for ever
          in thread upgrade

      misuse of lock m
        4:1 `fn leak()` may end its thread while holding it

      0 races, 0 lock cycles, 3 lock misuses
      """
  })
}

test "a write among readers is a race, and its lock is said to be only shared" with scenarios {
  source = `
    shared entries, hits
    lock table
    fn lookup() {
      with shared table {
        let found = entries
        hits += 1
      }
    }
    fn store() {
      with table { entries += 1 }
    }
    fn main() {
      while ? { spawn lookup() }
      spawn store()
    }
    `
  with_tool(() => {
    expect output_of("", source, exit_code: 1) == """
      race on hits
        6:5 `hits += 1` writes it, holding table (shared)
          in thread lookup
        6:5 `hits += 1` writes it, holding table (shared)
          in thread lookup

      variable  guard
      entries   guarded by table
      hits      RACY: appears to need table, which may be only shared at 6:5

      1 race, 0 lock cycles, 0 lock misuses
      """
  })
}

test "a racy variable's row says where its lock is missing, and where it's only shared"
    with scenarios {
  source = `
    shared count, total
    lock m
    fn bump(lock g, shared c) { with shared g { c += 1 } }
    fn sum() { with m { let n = count } }
    fn peek() { let n = total }
    fn main() {
      spawn bump(m, count); spawn sum()
      spawn bump(m, total); spawn peek()
    }
    `
  with_tool(() => {
    expect output_of("", source, exit_code: 1) == """
      race on total
        3:45 `c += 1` writes it, holding m (shared)
          in thread bump(m, total)
        5:13 `let n = total` reads it, holding no lock
          in thread peek

      variable  guard
      count     guarded by m
      total     RACY: appears to need m, which may be missing at 5:13 and only shared at 3:45

      1 race, 0 lock cycles, 0 lock misuses
      """
  })
}

test "an outer lock that's shared by both doesn't prevent a cycle" with scenarios {
  source = `
    lock gate, a, b, c, d
    fn ab() { with shared gate { with a { with shared b {} } } }
    fn ba() { with shared gate { with b { with a {} } } }
    fn cd() { with shared gate { with c { with d {} } } }
    fn dc() { with gate { with d { with c {} } } }
    fn main() { spawn ab(); spawn ba(); spawn cd(); spawn dc() }
    `
  with_tool(() => {
    expect output_of("", source, exit_code: 1) == """
      lock cycle: a -> b -> a
        2:39 `with shared b` waits for b, holding gate (shared), a
          in thread ab
        3:39 `with a` waits for a, holding gate (shared), b
          in thread ba

      0 races, 1 lock cycle, 0 lock misuses
      """
  })
}

test "readers make no cycle unless their writers can all wait between them" with scenarios {
  source = `
    lock a, b
    fn one() { with shared a { with shared b {} } }
    fn two() { with shared b { with shared a {} } }
    fn main() {
      with a { with b {} }
      t = spawn one()
      t += spawn two()
      with a {}
      join t
      with b {}
    }
    `
  with_tool(() => {
    expect output_of("", source) == """
      0 races, 0 lock cycles, 0 lock misuses
      """
  })
}

test "a writer is shown between two readers" with scenarios {
  source = `
    lock a, b
    fn one() { with a { with shared b {} } }
    fn two() { with shared b { with a {} } }
    fn update() { with b {} }
    fn main() { spawn one(); spawn two(); spawn update() }
    `
  with_tool(() => {
    expect output_of("", source, exit_code: 1) == """
      lock cycle: a -> b's writer -> b -> a
        2:21 `with shared b` waits for b's writer, holding a
          in thread one
        4:15 `with b` waits for b, holding no lock
          in thread update
        3:28 `with a` waits for a, holding b (shared)
          in thread two

      0 races, 1 lock cycle, 0 lock misuses
      """
  })
}

test "a writer can get between a child and the shared hold that it runs under" with scenarios {
  source = `
    lock m, n
    fn parent(lock g) {
      with shared g {
        t = spawn child(g)
        join t
      }
    }
    fn child(lock g) { with shared g {} }
    fn main() {
      spawn parent(m)
      spawn parent(n)
      with m {}
    }
    `
  with_tool(() => {
    expect output_of("", source, exit_code: 1) == """
      lock cycle: m -> thread child(m) -> m's writer -> m
        5:5 `join t` waits for thread child(m), holding m (shared)
          in thread parent(m)
        8:20 `with shared g` waits for m's writer, holding no lock
          in thread child(m)
        12:3 `with m` waits for m, holding no lock
          in thread main

      0 races, 1 lock cycle, 0 lock misuses
      """
  })
}

test "a downgrade doesn't wait, so it makes no cycle with a lock that's taken inside its hold"
    with scenarios {
  source = `
    shared table
    lock cache, entry
    fn fill() {
      acquire cache
      table = 1
      with entry {
        downgrade cache
        let v = table
      }
      release cache
    }
    fn main() { while ? { spawn fill() } }
    `
  with_tool(() => {
    expect output_of("", source) == """
      variable  guard
      table     guarded by cache

      0 races, 0 lock cycles, 0 lock misuses
      """
  })
}

test "a write after a downgrade races with a reader" with scenarios {
  source = `
    shared table, hits
    lock cache
    fn fill() {
      with cache {
        table = 1
        downgrade cache
        hits += 1
      }
    }
    fn look() { with shared cache { let v = table + hits } }
    fn main() {
      spawn fill()
      spawn look()
    }
    `
  with_tool(() => {
    expect output_of("", source, exit_code: 1) == """
      race on hits
        7:5 `hits += 1` writes it, holding cache (shared)
          in thread fill
        10:33 `let v = table + hits` reads it, holding cache (shared)
          in thread look

      variable  guard
      table     guarded by cache
      hits      RACY: appears to need cache, which may be only shared at 7:5

      1 race, 0 lock cycles, 0 lock misuses
      """
  })
}

test "a downgraded lock is listed as shared from the next statement on" with scenarios {
  source = `
    shared x
    lock m
    fn relax(lock g) {
      downgrade g
      let seen = x
    }
    fn main() {
      with m {
        x = 1
        if ? { relax(m) }
        let v = x
      }
      x = 2
    }
    `
  with_tool(() => {
    expect output_of("--show locks", source) == """
      at     statement         held
      3:1    fn relax(lock g)
      4:3      downgrade g     m
      5:3      let seen = x    m (shared)
      7:1    fn main()
      8:3      with m          -
      9:5      x = 1           m
      10:5     if ?            m
      10:12    relax(m)        m
      11:5     let v = x       m (maybe shared)
      13:3     x = 2           -
      """
  })
}

test "a downgraded hold keeps a writer waiting, and no reader" with scenarios {
  source = `
    lock a, b
    fn one() { with a { downgrade a; with b {} } }
    fn two() { with b { with a {} } }
    fn three() { with b { with shared a {} } }
    fn main() { spawn one(); spawn two(); spawn three() }
    `
  with_tool(() => {
    expect output_of("", source, exit_code: 1) == """
      lock cycle: a -> b -> a
        2:34 `with b` waits for b, holding a (shared)
          in thread one
        3:21 `with a` waits for a, holding b
          in thread two

      0 races, 1 lock cycle, 0 lock misuses
      """
  })
}

test "a reader can wait behind the writer of a downgraded hold" with scenarios {
  source = `
    lock a, b
    fn one() { with a { downgrade a; with b {} } }
    fn two() { with b { with shared a {} } }
    fn update() { with a {} }
    fn main() { spawn one(); spawn two(); spawn update() }
    `
  with_tool(() => {
    expect output_of("", source, exit_code: 1) == """
      lock cycle: a -> b -> a's writer -> a
        2:34 `with b` waits for b, holding a (shared)
          in thread one
        3:21 `with shared a` waits for a's writer, holding b
          in thread two
        4:15 `with a` waits for a, holding no lock
          in thread update

      0 races, 1 lock cycle, 0 lock misuses
      """
  })
}

test "two holds that began exclusive keep a cycle's members apart, but not a race's"
    with scenarios {
  held = `
    lock gate, a, b
    fn ab() { with gate { downgrade gate; with a { with b {} } } }
    fn ba() { with gate { downgrade gate; with b { with a {} } } }
    fn main() { spawn ab(); spawn ba() }
    `
  run_under = `
    lock gate, a, b
    fn two(lock p, lock q) { with p { with q {} } }
    fn job(lock p, lock q) {
      with gate { t = spawn two(p, q); downgrade gate; join t }
    }
    fn main() { spawn job(a, b); spawn job(b, a) }
    `
  racy = `shared x lock m fn f() { with m { downgrade m; x += 1 } } fn main() { spawn f(); f() }`
  with_tool(() => {
    expect output_of("", held) == clean
    expect output_of("", run_under) == clean
    expect output_of("", racy, exit_code: 1).contains("writes it, holding m (shared)\n")
  })
}

test "one downgraded hold doesn't keep apart those who share it" with scenarios {
  source = `
    lock gate, a, b
    fn ab() { with a { with b {} } }
    fn main() {
      with gate {
        downgrade gate
        t = spawn ab()
        with b { with a {} }
        join t
      }
    }
    `
  with_tool(() => {
    expect output_of("", source, exit_code: 1) == """
      lock cycle: a -> b -> a
        2:20 `with b` waits for b, holding a
          in thread ab
        7:14 `with a` waits for a, holding gate (shared), b
          in thread main

      0 races, 1 lock cycle, 0 lock misuses
      """
  })
}

test "a hold that may have begun shared lets a downgraded one in" with scenarios {
  source = `
    lock gate, a, b
    fn ab() { with gate { downgrade gate; with a { with b {} } } }
    fn ba() {
      if ? { acquire gate; downgrade gate } else { acquire shared gate }
      with b { with a {} }
      release gate
    }
    fn main() { spawn ab(); spawn ba() }
    `
  with_tool(() => {
    expect output_of("", source, exit_code: 1) == """
      lock cycle: a -> b -> a
        2:48 `with b` waits for b, holding gate (shared), a
          in thread ab
        5:12 `with a` waits for a, holding gate (shared), b
          in thread ba

      0 races, 1 lock cycle, 0 lock misuses
      """
  })
}

test "a downgrade without an exclusive hold is a misuse" with scenarios {
  source = `
    lock m
    fn main() {
      downgrade m
      with m {
        if ? { downgrade m }
        downgrade m
      }
    }
    `
  with_tool(() => {
    expect output_of("", source, exit_code: 1) == """
      misuse of lock m
        3:3 `downgrade m` may downgrade it without holding it exclusively
          in thread main

      misuse of lock m
        6:5 `downgrade m` may downgrade it without holding it exclusively
          in thread main

      0 races, 0 lock cycles, 2 lock misuses
      """
  })
}

test "only a lock can be downgraded" with scenarios {
  with_tool(() => {
    expect run_command("-", input: "shared x\nfn main() \{ downgrade x }\n")
      == refusal("-:2:23: `x` is a shared variable, not a lock")
  })
}

const bank: [u8] = embed "../examples/bank.par"
const gated: [u8] = embed "../examples/gated.par"
const philosophers: [u8] = embed "../examples/philosophers.par"

test "each example has the findings that its comment describes" with scenarios {
  with_tool(() => {
    expect output_of("", bank.utf8_lossy(), exit_code: 1)
      .ends_with("\n1 race, 1 lock cycle, 0 lock misuses")
    expect output_of("", gated.utf8_lossy()).ends_with("\n0 races, 0 lock cycles, 0 lock misuses")
    expect output_of("", philosophers.utf8_lossy(), exit_code: 1)
      .starts_with("lock cycle: fork1 -> fork2 -> fork3 -> fork1\n")
  })
}

test "a damaged program is refused or analyzed, and never causes a panic" {
  for example in [bank, gated, philosophers] {
    for at in 0..example.size {
      for patch in ["", "}", "(", "a", "\n", "é", " return "] {
        source = concat([example[..at], patch, example[at + 1..]]).utf8_lossy()
        code = lowering.lower(parser.parse(source)) catch Mistake(mistake) {
          expect mistake.at <= source.size
          continue
        }

        analysis = overlap.analyze(code)
        report.write(analysis, report.examine(analysis), _ => {})
      }
    }
  }
}

test "a reader that goes away ends the tool with 141" with scenarios {
  with_tool(() => {
    write_file("bank", bank)
    process = start_command("bank")
    process.close_output()
    expect process.wait_for_exit(1m) == 141
  })
}
