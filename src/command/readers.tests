// What the report says of cycles through shared and downgraded holds, and their writers.
import server/scenarios
import ../main { clean, output_of, with_tool }

test "readers make no cycle unless their writers can all wait between them" with scenarios {
  source = `
    lock a, b
    fn one() { with shared a { with shared b {} } }
    fn two() { with shared b { with shared a {} } }
    fn main() {
      with a { with b {} }
      t = spawn one()
      t += spawn two()
      with a {}
      join t
      with b {}
    }
    `
  with_tool(() => { expect output_of("", source) == clean })
}

test "a writer is shown between two readers" with scenarios {
  source = `
    lock a, b
    fn one() { with a { with shared b {} } }
    fn two() { with shared b { with a {} } }
    fn update() { with b {} }
    fn main() { spawn one(); spawn two(); spawn update() }
    `
  with_tool(() => {
    expect output_of("", source, exit_code: 1) == """
      lock cycle: a -> b's writer -> b -> a
        2:21 `with shared b` waits for b's writer, holding a
          in thread one
        4:15 `with b` waits for b, holding no lock
          in thread update
        3:28 `with a` waits for a, holding b (shared)
          in thread two

      0 races, 1 lock cycle, 0 lock misuses
      """
  })
}

test "a writer can get between a child and the shared hold that it runs under" with scenarios {
  source = `
    lock m, n
    fn parent(lock g) {
      with shared g {
        t = spawn child(g)
        join t
      }
    }
    fn child(lock g) { with shared g {} }
    fn main() {
      spawn parent(m)
      spawn parent(n)
      with m {}
    }
    `
  with_tool(() => {
    expect output_of("", source, exit_code: 1) == """
      lock cycle: m -> thread child(m) -> m's writer -> m
        5:5 `join t` waits for thread child(m), holding m (shared)
          in thread parent(m)
        8:20 `with shared g` waits for m's writer, holding no lock
          in thread child(m)
        12:3 `with m` waits for m, holding no lock
          in thread main

      0 races, 1 lock cycle, 0 lock misuses
      """
  })
}

test "a downgrade doesn't wait, so it makes no cycle with a lock that's taken inside its hold"
    with scenarios {
  source = `
    shared table
    lock cache, entry
    fn fill() {
      acquire cache
      table = 1
      with entry {
        downgrade cache
        let v = table
      }
      release cache
    }
    fn main() { while ? { spawn fill() } }
    `
  with_tool(() => {
    expect output_of("", source) == """
      variable  guard
      table     guarded by cache

      0 races, 0 lock cycles, 0 lock misuses
      """
  })
}

test "a downgraded hold keeps a writer waiting, and no reader" with scenarios {
  source = `
    lock a, b
    fn one() { with a { downgrade a; with b {} } }
    fn two() { with b { with a {} } }
    fn three() { with b { with shared a {} } }
    fn main() { spawn one(); spawn two(); spawn three() }
    `
  with_tool(() => {
    expect output_of("", source, exit_code: 1) == """
      lock cycle: a -> b -> a
        2:34 `with b` waits for b, holding a (shared)
          in thread one
        3:21 `with a` waits for a, holding b
          in thread two

      0 races, 1 lock cycle, 0 lock misuses
      """
  })
}

test "a reader can wait behind the writer of a downgraded hold" with scenarios {
  source = `
    lock a, b
    fn one() { with a { downgrade a; with b {} } }
    fn two() { with b { with shared a {} } }
    fn update() { with a {} }
    fn main() { spawn one(); spawn two(); spawn update() }
    `
  with_tool(() => {
    expect output_of("", source, exit_code: 1) == """
      lock cycle: a -> b -> a's writer -> a
        2:34 `with b` waits for b, holding a (shared)
          in thread one
        3:21 `with shared a` waits for a's writer, holding b
          in thread two
        4:15 `with a` waits for a, holding no lock
          in thread update

      0 races, 1 lock cycle, 0 lock misuses
      """
  })
}
