// What the report says of races and guards.
import server/scenarios
import ../main { output_of, with_tool }

test "a race is reported with both accesses, and exits with 1" with scenarios {
  source = `
    shared x lock a
    fn main() { spawn worker(); let seen = x }
    fn worker() { with a { add() } }
    fn add() { x += 1 }
    `
  with_tool(() => {
    expect output_of("", source, exit_code: 1) == """
      race on x
        2:29 `let seen = x` reads it, holding no lock
          in thread main
        4:12 `x += 1` writes it, holding a
          in thread worker > add at 3:24

      variable  guard
      x         RACY: appears to need a, which may be missing at 2:29

      1 race, 0 lock cycles, 0 lock misuses
      """
  })
}

test "a race and a misuse are each shown with the calls that lead to them" with scenarios {
  source = `
    shared x
    lock m
    fn set() { x = 1 }
    fn unlock() { release m }
    fn late() { with m { set() } }
    fn main() {
      set()
      spawn late()
      if ? { acquire m }
      unlock()
      let v = x
    }
    `
  with_tool(() => {
    expect output_of("", source, exit_code: 1) == """
      race on x
        3:12 `x = 1` writes it, holding m
          in thread late > set at 5:22
        11:3 `let v = x` reads it, holding no lock
          in thread main

      misuse of lock m
        4:15 `release m` may release it without holding it
          in thread main > unlock at 10:3

      variable  guard
      x         RACY: appears to need m, which may be missing at 11:3

      1 race, 0 lock cycles, 1 lock misuse
      """
  })
}

test "a sound program has its guards listed, and exits with 0" with scenarios {
  source = `
    shared count, limit, mode, spare
    lock a, b
    fn main() { limit = 9; while ? { spawn worker() } with a { with b { mode = 1 } } }
    fn worker() { with a { count += limit * mode } with b { let seen = mode } }
    `
  with_tool(() => {
    expect output_of("", source) == """
      variable  guard
      count     guarded by a
      limit     none needed: no write overlaps another access
      mode      no single lock, but each pair of conflicting accesses shares one
      spare     none needed: it's never used

      0 races, 0 lock cycles, 0 lock misuses
      """
  })
}

test "a variable that only an uncalled function uses is never used in the table of guards"
    with scenarios {
  source = `
    shared mode, limit, spare, both
    lock a, b
    fn left() { with a { let v = mode + limit } }
    fn right() { with b { let v = mode + limit } }
    fn set() { with b { with a { mode = 1; both += 1 } } }
    fn unused() { spare = 1 }
    fn main() {
      limit = 9
      spawn left(); spawn right()
      while ? { spawn set() }
    }
    `
  with_tool(() => {
    expect output_of("", source) == """
      variable  guard
      mode      no single lock, but each pair of conflicting accesses shares one
      limit     none needed: no write overlaps another access
      spare     none needed: it's never used
      both      guarded by a, b

      0 races, 0 lock cycles, 0 lock misuses
      """
  })
}

test "a write among readers is a race, and its lock is said to be only shared" with scenarios {
  source = `
    shared entries, hits
    lock table
    fn lookup() {
      with shared table {
        let found = entries
        hits += 1
      }
    }
    fn store() {
      with table { entries += 1 }
    }
    fn main() {
      while ? { spawn lookup() }
      spawn store()
    }
    `
  with_tool(() => {
    expect output_of("", source, exit_code: 1) == """
      race on hits
        6:5 `hits += 1` writes it, holding table (shared)
          in thread lookup
        6:5 `hits += 1` writes it, holding table (shared)
          in thread lookup

      variable  guard
      entries   guarded by table
      hits      RACY: appears to need table, which may be only shared at 6:5

      1 race, 0 lock cycles, 0 lock misuses
      """
  })
}

test "a racy variable's row says where its lock is missing, and where it's only shared"
    with scenarios {
  source = `
    shared count, total
    lock m
    fn bump(lock g, shared c) { with shared g { c += 1 } }
    fn sum() { with m { let n = count } }
    fn peek() { let n = total }
    fn main() {
      spawn bump(m, count); spawn sum()
      spawn bump(m, total); spawn peek()
    }
    `
  with_tool(() => {
    expect output_of("", source, exit_code: 1) == """
      race on total
        3:45 `c += 1` writes it, holding m (shared)
          in thread bump(m, total)
        5:13 `let n = total` reads it, holding no lock
          in thread peek

      variable  guard
      count     guarded by m
      total     RACY: appears to need m, which may be missing at 5:13 and only shared at 3:45

      1 race, 0 lock cycles, 0 lock misuses
      """
  })
}

test "a write after a downgrade races with a reader" with scenarios {
  source = `
    shared table, hits
    lock cache
    fn fill() {
      with cache {
        table = 1
        downgrade cache
        hits += 1
      }
    }
    fn look() { with shared cache { let v = table + hits } }
    fn main() {
      spawn fill()
      spawn look()
    }
    `
  with_tool(() => {
    expect output_of("", source, exit_code: 1) == """
      race on hits
        7:5 `hits += 1` writes it, holding cache (shared)
          in thread fill
        10:33 `let v = table + hits` reads it, holding cache (shared)
          in thread look

      variable  guard
      table     guarded by cache
      hits      RACY: appears to need cache, which may be only shared at 7:5

      1 race, 0 lock cycles, 0 lock misuses
      """
  })
}
