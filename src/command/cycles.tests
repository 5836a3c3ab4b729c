// What the report says of lock cycles, and of the threads and joins in them.
import server/scenarios
import ../main { clean, output_of, with_tool }

test "a lock cycle is reported with each wait, and exits with 1" with scenarios {
  source = `
    lock a, b
    fn main() { t = spawn one(); spawn two(); with b { join t } }
    fn one() { with a {} }
    fn two() { with a { with b {} } }
    `
  with_tool(() => {
    expect output_of("", source, exit_code: 1) == """
      lock cycle: b -> thread one -> a -> b
        2:52 `join t` waits for thread one, holding b
          in thread main
        3:12 `with a` waits for a, holding no lock
          in thread one
        4:21 `with b` waits for b, holding a
          in thread two

      0 races, 1 lock cycle, 0 lock misuses
      """
  })
}

test "the two members of a cycle are shown in different threads" with scenarios {
  source = `
    lock a, b
    fn work() {
      with a { with b { } }
      with b { with a { } }
    }
    fn main() {
      t = spawn work()
      work()
      join t
    }
    `
  with_tool(() => {
    expect output_of("", source, exit_code: 1) == """
      lock cycle: a -> b -> a
        3:12 `with b` waits for b, holding a
          in thread main > work at 8:3
        4:12 `with a` waits for a, holding b
          in thread work

      0 races, 1 lock cycle, 0 lock misuses
      """
  })
}

test "three threads make a cycle only if they can all wait at once" with scenarios {
  trio = `
    lock p, q, r
    fn pq() { with p { with q {} } }
    fn qr() { with q { with r {} } }
    fn rp() { with r { with p {} } }
    `
  in_pairs = `
    fn main() {
      t = spawn pq(); t += spawn qr(); join t
      t = spawn qr(); t += spawn rp(); join t
      t = spawn rp(); t += spawn pq(); join t
    }
    `
  in_batches = `
    lock gate
    fn one() { with gate { t = spawn pq(); if ? { t += spawn qr() } else { rp() } join t } }
    fn two() { with gate { t = spawn qr(); rp(); join t } }
    fn main() { spawn one(); spawn two() }
    `
  with_tool(() => {
    expect output_of("", trio + in_pairs) == clean
    expect output_of("", trio + in_batches) == clean
    expect output_of("", trio + `fn main() { spawn pq(); spawn qr(); spawn rp() }`, exit_code: 1)
      == """
        lock cycle: p -> q -> r -> p
          2:20 `with q` waits for q, holding p
            in thread pq
          3:20 `with r` waits for r, holding q
            in thread qr
          4:20 `with p` waits for p, holding r
            in thread rp

        0 races, 1 lock cycle, 0 lock misuses
        """
  })
}

test "each statement at which a joined thread can be stuck is shown" with scenarios {
  source = `
    lock a, b
    fn worker() {
      with a { }
      with b { with a { } }
    }
    fn main() {
      t = spawn worker()
      with a { join t }
    }
    `
  with_tool(() => {
    expect output_of("", source, exit_code: 1) == """
      lock cycle: a -> thread worker -> a
        8:12 `join t` waits for thread worker, holding a
          in thread main
        3:3 `with a` waits for a, holding no lock
          in thread worker

      lock cycle: a -> thread worker -> a
        8:12 `join t` waits for thread worker, holding a
          in thread main
        4:12 `with a` waits for a, holding b
          in thread worker

      0 races, 2 lock cycles, 0 lock misuses
      """
  })
}

fn sweeper_with(main: Str) -> Text {
  helpers = `
    lock m, k
    fn idle() { }
    fn flush() { with k { } }
    fn sweep() { with k { with m { } } }
    `
  "{helpers}\nfn main() \{\n  {main}\n  with m \{ join t }\n}\n"
}

test "a join only waits for a thread that its handle holds while the rest wait" with scenarios {
  replaced = "t = spawn flush()\n  if ? \{ t = spawn idle(); spawn sweep() }"
  elsewhere = "spawn flush()\n  if ? \{ t = spawn flush() } else \{ spawn sweep() }"
  added = "t = spawn flush()\n  if ? \{ t += spawn idle(); spawn sweep() }"
  with_tool(() => {
    expect output_of("", sweeper_with(replaced)) == clean
    expect output_of("", sweeper_with(elsewhere)) == clean
    expect output_of("", sweeper_with(added), exit_code: 1) == """
      lock cycle: k -> m -> thread flush -> k
        4:23 `with m` waits for m, holding k
          in thread sweep
        8:12 `join t` waits for thread flush, holding m
          in thread main
        3:14 `with k` waits for k, holding no lock
          in thread flush

      0 races, 1 lock cycle, 0 lock misuses
      """
  })
}

test "a join in a cycle of two doesn't wait for another's thread of that name" with scenarios {
  source = `
    lock m
    fn leaf() { with m { } }
    fn mid() { with m { u = spawn leaf(); join u } }
    fn main() { with m { spawn leaf(); t = spawn mid(); join t } }
    `
  with_tool(() => {
    expect output_of("", source, exit_code: 1) == """
      lock cycle: m -> thread mid -> m
        4:53 `join t` waits for thread mid, holding m
          in thread main
        3:12 `with m` waits for m, holding no lock
          in thread mid

      0 races, 1 lock cycle, 0 lock misuses
      """
  })
}

test "a cycle may pass through one kind of thread twice" with scenarios {
  source = `
    lock a, b
    fn side() { with a { with b {} } }
    fn work() {
      if ? { spawn side(); u = spawn work(); join u } else { with a {} }
    }
    fn main() { t = spawn work(); with b { join t } }
    `
  with_tool(() => {
    expect output_of("", source, exit_code: 1) == """
      lock cycle: a -> b -> thread work -> thread work -> a
        2:22 `with b` waits for b, holding a
          in thread side
        6:40 `join t` waits for thread work, holding b
          in thread main
        4:42 `join u` waits for thread work, holding no lock
          in thread work
        4:58 `with a` waits for a, holding no lock
          in thread work

      0 races, 1 lock cycle, 0 lock misuses
      """
  })
}
