import ./gathering
import ./printed
import ./races
import ./samples { compile }
import ./sketches { Sketch }

// The two stacks of the first race on x, each as its thread and the lines of its calls.
fn race_stacks_in(source: Str) -> List<Text> {
  analysis = overlap.analyze(compile(source))
  code = analysis.code
  var effort = Effort { left: budget.max_steps }
  race = races.find_races(gathering.find_usages(analysis)[0], edit effort)[0]
  var tracer = Tracer(analysis)
  (first, second) = tracer.meeting(race.first.point, race.second.point)
  [first, second].map(stack => {
    "{code.thread_name(stack.thread)} {stack.calls.map(call => code.sites[call.site].line)}"
  })
}

// The threads and calls of the one cycle in a program.
fn cycle_stacks_in(source: Str) -> List<Text> {
  helpers = `
    lock a, b, c, gate shared x, y
    fn both() { with a { with b {} } with b { with a {} } }
    fn trio() { with a { with b {} } with b { with c {} } with c { with a {} } }
    `
  [cycle] = printed.report_for(Sketch { is_tidy: true, text: [source, helpers] }).cycles
    else panic("there's one cycle")
  cycle.map(each => each.stack.split_text(" > ").map(call => call.cut(' ').0).join(" "))
}

test "a stack shows the call that races, and not an earlier one that's safe" {
  source = `
    fn main() {
      set()
      t = spawn early()
      join t
      spawn late()
      outer()
    }
    fn early() { set() }
    fn late() { set() }
    fn outer() { set() }
    fn set() { x = 1 }
    `
  expect race_stacks_in(source) == ["main [6, 10]", "late [9]"]
}

test "a stack begins at the nearest spawn" {
  source = `
    fn main() { start() }
    fn start() { spawn child(); x = 1 }
    fn child() { spawn grandchild() }
    fn grandchild() { if ? { grandchild() } x = 2 }
    `
  expect race_stacks_in(source) == ["main [1]", "grandchild []"]
}

test "the two threads that are shown can be running together" {
  expect cycle_stacks_in(`fn main() { spawn f(); spawn g() } fn f() { both() } fn g() { both() }`)
    == ["g both", "f both"]
}

test "the threads that are shown aren't kept apart by an outer lock" {
  expect cycle_stacks_in(`
    fn main() { spawn one(); spawn g(); with gate { with b { with a {} } } }
    fn one() { with gate { t = spawn f(); join t } }
    fn f() { ab() } fn g() { ab() } fn ab() { with a { with b {} } }
    `)
    == ["main", "g ab"]
}

test "if either member could be in the first thread, the first member is" {
  deep = `fn deep() { deeper() } fn deeper() { both() }`
  expect cycle_stacks_in(deep + `fn main() { spawn both(); spawn both(); deep() }`)
    == ["main deep deeper both", "both"]
  expect cycle_stacks_in(`fn main() { spawn both(); spawn both(); both() }`)
    == ["main both", "both"]

  // Here the first thread reaches the same statements with other arguments.
  work = `fn work(shared v) { with a { with b {} } with b { with a {} } }`
  expect cycle_stacks_in(work + `fn main() { spawn work(x); work(y) }`)
    == ["main work(y)", "work(x)"]
}

test "the first thread isn't shown at a call that nothing overlaps" {
  expect cycle_stacks_in(`fn main() { both(); spawn both(); spawn both() }`) == ["both", "both"]
}

test "a longer cycle has the first thread once, and other threads for the rest" {
  others = `fn f() { trio() } fn g() { trio() }`
  expect cycle_stacks_in(others + `fn main() { spawn f(); spawn g(); trio() }`)
    == ["main trio", "g trio", "f trio"]

  // Only the first thread can be the last member.
  expect cycle_stacks_in(`
    fn f() { two() } fn g() { two() } fn two() { with a { with b {} } with b { with c {} } }
    fn main() { spawn f(); spawn g(); two(); with c { with a {} } }
    `)
    == ["g two", "f two", "main"]
}

test "a thread that's started once isn't shown for two members" {
  others = `fn f() { trio() } fn g() { trio() } fn h() { trio() }`
  expect cycle_stacks_in(others + `fn main() { spawn f(); spawn g(); spawn h() }`).sorted()
    == ["f trio", "g trio", "h trio"]
}

test "a join is shown in the first thread, though another runs it too" {
  expect cycle_stacks_in(`
    fn main() { spawn job(); job() } fn take() { with a {} }
    fn job() { t = spawn take(); join t; with a { with b { t = spawn take(); join t } } }
    `)
    == ["main job", "take"]
}
