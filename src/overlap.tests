import ./samples { compile }

// Whether two statements, which are found by their text, may run at the same time.
fn overlap(source: Str, first: Str = "x = 1", second: Str = "x = 2") -> Bool {
  analysis = analyze(compile("{source} fn one() \{ x = 1 }"))
  timings = analysis.timing_by_site()
  sites = [first, second].map(text => {
    analysis.code.sites.find_where(site => site.text == text) else panic("no such statement")
  })

  timings[sites[0]].overlaps(timings[sites[1]])
}

fn overlaps_itself(source: Str) -> Bool { overlap(source, second: "x = 1") }

test "a thread overlaps its parent only between the spawn and the join" {
  expect not overlap(`fn main() { x = 2; t = spawn one(); join t }`)
  expect overlap(`fn main() { t = spawn one(); x = 2; join t }`)
  expect not overlap(`fn main() { t = spawn one(); join t; x = 2 }`)
}

test "a join that may be skipped, or that's of another thread, ends nothing" {
  expect overlap(`fn main() { t = spawn one(); if ? { join t } x = 2 }`)
  expect overlap(`fn main() { t = spawn one(); u = spawn one(); join u; x = 2 }`)
  expect overlap(`fn main() { t = spawn one(); t = spawn one(); join t; x = 2 }`)
}

test "threads on different branches, or one after the other, don't overlap" {
  expect not overlap(`fn main() { if ? { spawn one() } else { spawn two() } } fn two() { x = 2 }`)
  expect not overlap(`fn main() { t = spawn one(); join t; spawn two() } fn two() { x = 2 }`)
  expect overlap(`fn main() { spawn one(); spawn two() } fn two() { x = 2 }`)
}

test "a statement overlaps itself only if two threads can run it" {
  expect not overlaps_itself(`fn main() { spawn one() }`)
  expect not overlaps_itself(`fn main() { while ? { t = spawn one(); join t } }`)
  expect overlaps_itself(`fn main() { while ? { spawn one() } }`)
  expect overlaps_itself(`fn main() { spawn one(); one() }`)
  expect overlaps_itself(`fn main() { if ? { spawn main() } one() }`)
}

test "a join waits for all of a pool" {
  expect not overlap(`fn main() { while ? { pool += spawn one() } join pool; x = 2 }`)
  expect overlap(`fn main() { while ? { last = spawn one() } join last; x = 2 }`)
}

test "a thread can outlive the call or the thread that started it" {
  expect overlap(`fn main() { start(); x = 2 } fn start() { t = spawn one() }`)
  expect overlap(`fn main() { t = spawn start(); join t; x = 2 } fn start() { spawn one() }`)
  expect not overlap(
    `fn main() { t = spawn f(); join t; x = 2 } fn f() { u = spawn one(); join u }`
  )
}

test "a recursion may leave a thread behind, unless it never returns" {
  expect overlap(
    `fn main() { f() } fn f() { if ? { g(); x = 2 } else { spawn one() } } fn g() { f() }`
  )
  expect not overlap(`fn main() { if ? { spawn one(); f() } x = 2 } fn f() { f() }`)
}

test "a spawn beyond a lock that's taken twice starts nothing" {
  stuck = `if ? { with a { with a { spawn one() } } }`
  expect not overlap("fn main() \{ t = spawn one(); join t; {stuck} x = 2 }")

  // The same function does start its thread when it's called without the lock.
  start = `fn start() { with a { spawn one() } }`
  expect not overlap(start + `fn main() { acquire a; if ? { start() } x = 2; release a; start() }`)
  expect overlap(start + `fn main() { if ? { start() } x = 2 }`)
}
