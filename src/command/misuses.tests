// What the report says of locks that are misused.
import server/scenarios
import ../main { output_of, with_tool }

test "each misuse of a lock is reported, and exits with 1" with scenarios {
  source = `
    lock a, b
    fn main() { release b; while ? { acquire a } }
    `
  with_tool(() => {
    expect output_of("", source, exit_code: 1) == """
      misuse of lock a
        2:1 `fn main()` may end its thread while holding it

      misuse of lock b
        2:13 `release b` may release it without holding it
          in thread main

      misuse of lock a
        2:34 `acquire a` may already hold it, and then waits for ever
          in thread main

      0 races, 0 lock cycles, 3 lock misuses
      """
  })
}

test "a lock that's held shared can be misused like any other" with scenarios {
  source = `
    lock m
    fn again() { with shared m { with shared m {} } }
    fn upgrade() { acquire shared m; acquire m }
    fn leak() { acquire shared m }
    fn tidy() { acquire shared m; release m }
    fn main() { spawn again(); spawn upgrade(); spawn leak(); spawn tidy() }
    `
  with_tool(() => {
    expect output_of("", source, exit_code: 1) == """
      misuse of lock m
        2:30 `with shared m` may already hold it, and then waits for ever
          in thread again

      misuse of lock m
        3:34 `acquire m` may already hold it, and then waits for ever
          in thread upgrade

      misuse of lock m
        4:1 `fn leak()` may end its thread while holding it

      0 races, 0 lock cycles, 3 lock misuses
      """
  })
}

test "a downgrade without an exclusive hold is a misuse" with scenarios {
  source = `
    lock m
    fn main() {
      downgrade m
      with m {
        if ? { downgrade m }
        downgrade m
      }
    }
    `
  with_tool(() => {
    expect output_of("", source, exit_code: 1) == """
      misuse of lock m
        3:3 `downgrade m` may downgrade it without holding it exclusively
          in thread main

      misuse of lock m
        6:5 `downgrade m` may downgrade it without holding it exclusively
          in thread main

      0 races, 0 lock cycles, 2 lock misuses
      """
  })
}
