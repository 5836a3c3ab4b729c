// What `--show locks` and `--show overlap` print.
import server/scenarios
import ../main { output_of, with_tool }

test "the locks at each statement are listed" with scenarios {
  source = `
    lock a, b
    fn main() {
      if ? { acquire b }
      with a { helper() }
    }
    fn helper() { return; helper() }
    `
  with_tool(() => {
    expect output_of("--show locks", source) == `
      at    statement    held
      2:1   fn main()
      3:3     if ?       -
      3:10    acquire b  -
      4:3     with a     maybe b
      4:12    helper()   a, maybe b
      6:1   fn helper()
      6:15    return     a, maybe b
      6:23    helper()   never runs
      `
  })
}

test "a jump out of a `with` has its lock, and what follows a `return` never runs" with scenarios {
  source = `
    lock a, b
    fn main() {
      while ? {
        with a {
          if ? { break }
          if ? { continue }
          acquire b
          return
          release b
        }
      }
      let done = 1
    }
    `
  with_tool(() => {
    expect output_of("--show locks", source) == """
      at    statement       held
      2:1   fn main()
      3:3     while ?       -
      4:5     with a        -
      5:7     if ?          a
      5:14    break         a
      6:7     if ?          a
      6:14    continue      a
      7:7     acquire b     a
      8:7     return        a, b
      9:7     release b     never runs
      12:3    let done = 1  -
      """
  })
}

test "the listing of locks says which holds are shared" with scenarios {
  source = `
    shared x
    lock a, b
    fn one() { x = 1 }
    fn two() { x = 2 }
    fn main() {
      with a { one(); two() }
      acquire shared a
      with shared b { one() }
      two()
      release a
      two()
    }
    `
  with_tool(() => {
    expect output_of("--show locks", source) == """
      at    statement           held
      3:1   fn one()
      3:12    x = 1             a (maybe shared), maybe b (shared)
      4:1   fn two()
      4:12    x = 2             maybe a (maybe shared)
      5:1   fn main()
      6:3     with a            -
      6:12    one()             a
      6:19    two()             a
      7:3     acquire shared a  -
      8:3     with shared b     a (shared)
      8:19    one()             a (shared), b (shared)
      9:3     two()             a (shared)
      10:3    release a         a (shared)
      11:3    two()             -
      """
  })
}

test "a downgraded lock is listed as shared from the next statement on" with scenarios {
  source = `
    shared x
    lock m
    fn relax(lock g) {
      downgrade g
      let seen = x
    }
    fn main() {
      with m {
        x = 1
        if ? { relax(m) }
        let v = x
      }
      x = 2
    }
    `
  with_tool(() => {
    expect output_of("--show locks", source) == """
      at     statement         held
      3:1    fn relax(lock g)
      4:3      downgrade g     m
      5:3      let seen = x    m (shared)
      7:1    fn main()
      8:3      with m          -
      9:5      x = 1           m
      10:5     if ?            m
      10:12    relax(m)        m
      11:5     let v = x       m (maybe shared)
      13:3     x = 2           -
      """
  })
}

test "the lines that may overlap each statement are listed" with scenarios {
  source = `
    shared x
    fn main() {
      t = spawn worker()
      x = 1
      join t
      x = 2
    }
    fn worker() { x = 3 }
    `
  with_tool(() => {
    expect output_of("--show overlap", source) == `
      at    statement             may overlap lines
      2:1   fn main()
      3:3     t = spawn worker()  -
      4:3     x = 1               8
      5:3     join t              8
      6:3     x = 2               -
      8:1   fn worker()
      8:15    x = 3               4-5
      `
  })
}

test "a thread that's left running by a joined one still overlaps what follows the join"
    with scenarios {
  source = `
    shared x
    fn helper() { x = 1 }
    fn worker() { spawn helper() }
    fn main() {
      x = 0
      t = spawn worker()
      x = 2
      join t
      x = 3
    }
    `
  with_tool(() => {
    expect output_of("--show overlap", source) == """
      at    statement             may overlap lines
      2:1   fn helper()
      2:15    x = 1               7-9
      3:1   fn worker()
      3:15    spawn helper()      7-8
      4:1   fn main()
      5:3     x = 0               -
      6:3     t = spawn worker()  -
      7:3     x = 2               2-3
      8:3     join t              2-3
      9:3     x = 3               2
      """
  })
}
