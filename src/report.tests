// Compares the tool's answers for random programs with what happens when they run.
import ./explorer { Sightings }
import ./holding
import ./lock_set
import ./lowering
import ./parser
import ./sketches { Line, Sketch }

// The tool's answers, in the explorer's terms.
data Answers {
  certain: Map<Line, Int> = Map(),
  possible: Map<Line, Int> = Map(),
  together: Set<(Line, Line)> = Set(),
  races: Set<(Line, Line)> = Set(),
  stuck: Set<(Line, Text)> = Set(),
  relocks: Set<Line> = Set(),
  ring_mates: Set<(Line, Line)> = Set(),
}

fn answers_for(sketch: Sketch) -> Answers {
  analysis = overlap.analyze(lowering.lower(parser.parse(sketch.text.join("\n"))))
  sites = analysis.code.sites
  timings = analysis.timing_by_site()
  var answers = Answers {}
  for id, sets in holding.held_by_site(analysis.code, analysis.contexts) {
    if sets.is_empty() { continue }
    line = sites[id].line
    answers.certain[line] = lock_set.certainly_held(sets).sum(lock => 1 << lock)
    answers.possible[line] = lock_set.possibly_held(sets).sum(lock => 1 << lock)
    for other, timing in timings {
      if timing.overlaps(timings[id]) { answers.together.add((line, sites[other].line)) }
    }
  }

  findings = examine(analysis)
  write(analysis, findings, _ => {})  // This panics if a finding has no stack to explain it.
  for race in findings.races {
    (first, second) = (sites[race.first.site].line, sites[race.second.site].line)
    answers.races.extend([(first, second), (second, first)])
  }

  for variable, guard in findings.guards {
    expect guard.is_safe() == findings.races.all(race => race.first.access.variable != variable)
  }

  for ring in findings.rings.all {
    for at, member in ring.members {
      line = sites[member.wait.site].line
      expect member.wait.wants == ring.members[(at + 1) % ring.members.size].withholds
      answers.stuck.add((line, resource_name(analysis.code, member.withholds)))
      for mate in ring.members[..at] { answers.ring_mates.add((line, sites[mate.wait.site].line)) }
    }
  }

  for found in findings.misuses {
    if found.kind is :acquired_twice { answers.relocks.add(sites[found.site].line) }
  }

  answers
}

// The pairs whose statements use one variable, with at least one write.
fn conflicts(sketch: Sketch, pairs: Set<(Line, Line)>) -> Set<(Line, Line)> {
  pairs.filter(((first, second)) => {
    match (sketch.statements.get(first), sketch.statements.get(second)) {
      (some(:change(a)), some(:change(b))) => a == b
      (some(:change(a)), some(:look(b))) | (some(:look(a)), some(:change(b))) => a == b
      else => false
    }
  })
}

// Whatever happens in a real run has to be reported.
fn expect_nothing_missed(sketch: Sketch, answers: Answers, seen: Sightings) {
  for line, sets in seen.held {
    certain = answers.certain.get(line) else panic("line {line} runs")
    possible = answers.possible.get(line) else panic("line {line} runs")
    expect sets.all(held => (certain & ~held) == 0 and (held & ~possible) == 0)
  }

  expect answers.together.has_all(seen.together)
  expect answers.races.has_all(conflicts(sketch, seen.together))
  expect answers.stuck.has_all(seen.stuck)
  expect answers.relocks.has_all(seen.relocks)
}

// Whatever is reported has to be allowed by `spawn` and `join`, with no lock in common.
fn expect_nothing_invented(sketch: Sketch, answers: Answers, seen: Sightings) {
  expect answers.certain.size == seen.held.size
  for line, sets in seen.held {
    var certain = -1, possible = 0
    for held in sets { (certain, possible) = (certain & held, possible | held) }
    expect answers.certain.get(line) == certain and answers.possible.get(line) == possible
  }

  expect answers.together == seen.together and answers.relocks == seen.relocks

  // Elsewhere one branch may decide both a lock and a spawn, which the tool doesn't connect.
  if sketch.is_tidy {
    expect answers.races == conflicts(sketch, seen.ungated)
    expect seen.ungated.has_all(answers.ring_mates)
  }
}

data Tally { exact: Int = 0, racy: Int = 0, stuck: Int = 0 }

fn check_seed(seed: Int, edit tally: Tally) {
  sketch = sketches.from_seed(seed)
  answers = answers_for(sketch)
  real = explorer.explore(sketch, locks_exclude: true)
  expect_nothing_missed(sketch, answers, real)
  tally.racy += Int(not conflicts(sketch, real.together).is_empty())
  tally.stuck += Int(not real.stuck.is_empty())

  // The tool doesn't notice that joining a thread which waits for its own lock never ends.
  allowed = explorer.explore(sketch, locks_exclude: false)
  if allowed.is_complete and allowed.relocks.is_empty() {
    expect_nothing_invented(sketch, answers, allowed)
    tally.exact += 1
  }
}

test "the answers match every interleaving of a random program" {
  set_time_limit(120s)
  var tally = Tally {}
  for seed in 0..1000 { check_seed(seed, edit tally) }

  // The programs have to be varied enough for that to mean something.
  expect tally.exact >= 300 and tally.racy >= 300 and tally.stuck >= 100
}
