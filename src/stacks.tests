import ./gathering
import ./races
import ./samples { compile }

// The two stacks of the first race on x, each as its thread and the lines of its calls.
fn stacks_in(source: Str) -> List<Text> {
  analysis = overlap.analyze(compile(source))
  code = analysis.code
  var effort = Effort { left: budget.max_steps }
  race = races.find_races(gathering.find_usages(analysis)[0], edit effort)[0]
  var tracer = Tracer(analysis)
  (first, second) = tracer.meeting(race.first.point, race.second.point)
  [first, second].map(stack => {
    "{code.thread_name(stack.thread)} {stack.calls.map(call => code.sites[call.site].line)}"
  })
}

test "a stack shows the call that races, and not an earlier one that's safe" {
  source = `
    fn main() {
      set()
      t = spawn early()
      join t
      spawn late()
      outer()
    }
    fn early() { set() }
    fn late() { set() }
    fn outer() { set() }
    fn set() { x = 1 }
    `
  expect stacks_in(source) == ["main [6, 10]", "late [9]"]
}

test "a stack begins at the nearest spawn" {
  source = `
    fn main() { start() }
    fn start() { spawn child(); x = 1 }
    fn child() { spawn grandchild() }
    fn grandchild() { if ? { grandchild() } x = 2 }
    `
  expect stacks_in(source) == ["main [1]", "grandchild []"]
}
