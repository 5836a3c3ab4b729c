// Compares the tool's answers for random programs with what happens when they run.
import ./explorer { Access, Sightings, is_shared_in, locks_between, locks_in }
import ./held_locks
import ./lock_set
import ./lowering
import ./parser
import ./printed { Report }
import ./sketches { Line, Sketch }
import ./sketches/every_statement

// The tool's answers, in the explorer's terms.
data Answers {
  listed: Map<Line, Text>,
  certain: Map<Line, Int> = Map(),
  possible: Map<Line, Int> = Map(),
  together: Set<(Line, Line)> = Set(),
  stuck: Set<(Line, Text)> = Set(),
  ring_mates: Set<(Line, Line)> = Set(),
}

fn answers_for(sketch: Sketch) -> Answers {
  analysis = overlap.analyze(lowering.lower(parser.parse(sketch.text.join("\n"))))
  sites = analysis.code.sites
  timings = analysis.timing_by_site()
  var answers = Answers { listed: printed.locks_for(sketch) }
  for id, sets in held_locks.held_by_site(analysis.code, analysis.contexts) {
    if sets.is_empty() { continue }
    line = sites[id].line
    answers.certain[line] = lock_set.certainly_held(sets).sum(lock => 1 << lock)
    answers.possible[line] = lock_set.possibly_held(sets).sum(lock => 1 << lock)
    for other, timing in timings {
      if timing.overlaps(timings[id]) { answers.together.add((line, sites[other].line)) }
    }
  }

  findings = examine(analysis)
  for ring in findings.rings.all {
    for at, member in ring.members {
      line = sites[member.wait.site].line
      expect member.wait.wants == ring.members[(at + 1) % ring.members.size].withholds
      answers.stuck.add((line, resource_name(analysis.code, member.withholds)))
      for mate in ring.members[..at] { answers.ring_mates.add((line, sites[mate.wait.site].line)) }
    }
  }

  answers
}

// A race is shown once for each of these: a variable and two lines, with the earlier first.
type RaceKey = (Text, Line, Line)

fn races_shown(shown: Report) -> List<RaceKey> {
  shown.races.map(((a, b)) => (copy a.access.variable, a.access.line, b.access.line))
}

fn held_at(access: Access, seen: Sightings) -> read Set<Int> {
  from seen

  seen.accesses.get(access) else panic("an access in a conflict was seen")
}

// The conflicts whose two sides may have no lock between them. One branch may decide both a lock
// and a spawn, which the tool doesn't connect, so each side's locks may be from a different run.
fn races_seen(seen: Sightings) -> Set<RaceKey> {
  Set.of(seen.conflicts.filter_map(((a, b)) => {
    is_open =
      held_at(a, seen).any(ours => held_at(b, seen).any(theirs => locks_between(ours, theirs) == 0))
    if is_open and a.line <= b.line { (copy a.variable, a.line, b.line) } else { none }
  }))
}

// This much holds of a report whether or not its program can be explored.
fn expect_well_formed(shown: Report) {
  expect Set.of(races_shown(shown)).size == shown.races.size
  for (a, b) in shown.races {
    expect (a.access.writes or b.access.writes) and locks_between(a.held, b.held) == 0
  }

  for variable, words in shown.guards {
    expect words.starts_with("RACY") == shown.races.any(((a, _)) => a.access.variable == variable)
  }
}

// Both sides of each race can be reached at once by the threads and calls that are shown, and each
// can be reached that way with just the locks that are shown.
fn expect_exact_races(shown: Report, seen: Sightings) {
  expect Set.of(races_shown(shown)) == races_seen(seen)
  for (a, b) in shown.races {
    expect seen.conflicts.has((a.access, b.access))
    expect held_at(a.access, seen).has(a.held) and held_at(b.access, seen).has(b.held)
  }
}

// What the table of guards should say of a variable, by the rules in README.md and NOTES.md.
fn guard_words(variable: Str, seen: Sightings) -> Text {
  if not seen.accesses.any((access, _) => access.variable == variable) {
    return "none needed: it's never used"
  }

  // The locks that each line always and ever holds, where its access conflicts with another.
  var always = Map<Line, Int>(), ever = Map<Line, Int>(), common = -1
  conflicts = seen.conflicts.filter(((a, _)) => a.variable == variable)
  for (access, rival) in conflicts {
    for held in held_at(access, seen) {
      always.get_or_insert(access.line, -1) &= held
      ever.get_or_insert(access.line, 0) |= held
      for theirs in held_at(rival, seen) { common &= locks_between(held, theirs) }
    }
  }

  if always.is_empty() { return "none needed: no write overlaps another access" }
  if common != 0 { return "guarded by {explorer.lock_names(common)}" }
  if not races_seen(seen).any(((name, _, _)) => name == variable) {
    return "no single lock, but each pair of conflicting accesses shares one"
  }

  lock = ever.values().flat_map(held => locks_in(held)).max_by(each => {
    (lines_with(always, each).size, lines_with(ever, each).size, -each)
  }) else return "RACY: no lock guards it"

  missing = always.keys().filter(line => not lines_with(always, lock).has(line))
  only_shared = Set.of(conflicts.filter_map(((a, _)) => {
    if a.writes and held_at(a, seen).any(held => is_shared_in(held, lock)) { a.line } else { none }
  }))

  "RACY: appears to need m{lock}, which may be "
    + if only_shared.is_empty() {
      "missing at {places(missing)}"
    } else if missing.is_empty() {
      "only shared at {places(only_shared.keys())}"
    } else {
      "missing at {places(missing)} and only shared at {places(only_shared.keys())}"
    }
}

fn places(lines: [Line]) -> Text { lines.sorted().map(line => "{line}:1").join(", ") }

fn lines_with(held_by_line: Map<Line, Int>, lock: Int) -> List<Line> {
  held_by_line.filter((_, held) => (held & (1 << lock)) != 0).keys()
}

fn expect_exact_guards(shown: Report, seen: Sightings) {
  expect shown.guards.keys() == ["v0", "v1"]
  for variable, words in shown.guards { expect words == guard_words(variable, seen) }
}

// Whatever happens in a real run has to be reported.
fn expect_nothing_missed(answers: Answers, shown: Report, seen: Sightings) {
  for line, sets in seen.held {
    certain = answers.certain.get(line) else panic("line {line} runs")
    possible = answers.possible.get(line) else panic("line {line} runs")
    expect sets.all(held => (certain & ~held) == 0 and locks_in(held & ~possible).is_empty())
  }

  expect answers.together.has_all(seen.together)
  expect Set.of(races_shown(shown)).has_all(races_seen(seen))
  expect answers.stuck.has_all(seen.stuck)
  expect seen.misuses.all((misuse, _) => shown.misuses.has(misuse))
}

fn expect_exact_locks(answers: Answers, seen: Sightings) {
  expect answers.certain.size == seen.held.size
  for line, sets in seen.held {
    var certain = -1, possible = 0
    for held in sets { (certain, possible) = (certain & held, possible | held) }
    expect answers.certain.get(line) == without_modes(certain)
    expect answers.possible.get(line) == without_modes(possible)
    expect answers.listed.get(line) == listing_words(sets.keys())
  }
}

fn without_modes(held: Int) -> Int { locks_in(held).sum(lock => 1 << lock) }

// What `--show locks` should say of a line that's reached with these sets.
fn listing_words(sets: [Int]) -> Text {
  var certain = List<Text>(), doubtful = List<Text>()
  for lock in locks_in(-1) {
    holders = sets.filter(held => locks_in(held).has(lock))
    readers = holders.count(held => is_shared_in(held, lock))
    if holders.is_empty() { continue }
    mode = if readers == 0 {
      ""
    } else if readers < holders.size {
      " (maybe shared)"
    } else {
      " (shared)"
    }

    if holders.size == sets.size {
      certain.push("m{lock}{mode}")
    } else {
      doubtful.push("maybe m{lock}{mode}")
    }
  }

  if certain.is_empty() and doubtful.is_empty() { "-" } else { (certain + doubtful).join(", ") }
}

// Whatever is reported has to be allowed by `spawn` and `join`, with no lock between the two.
fn expect_nothing_invented(answers: Answers, shown: Report, seen: Sightings) {
  expect seen.together.has_all(answers.together)
  expect seen.ungated.has_all(answers.ring_mates)
  expect shown.races.all(((a, b)) => seen.ungated.has((a.access.line, b.access.line)))
}

// Each misuse that's shown happens, and in the thread and the calls that are shown.
fn expect_exact_misuses(shown: Report, seen: Sightings) {
  expect Set.of(shown.misuses.keys()) == Set.of(seen.misuses.keys())
  for misuse, stacks in seen.misuses {
    stack = shown.misuses.get(misuse) else panic("the misuses are the same")
    expect if stack is some(text) { stacks.has(text) } else { misuse.kind is :leak }
  }
}

// How many of the programs had each thing.
data Tally {
  racy: Int = 0,
  stuck: Int = 0,
  // The rest count only those whose answers had to match exactly.
  relocks: Int = 0,
  stray_releases: Int = 0,
  stray_downgrades: Int = 0,
  leaks: Int = 0,
  called_races: Int = 0,
  guarded: Int = 0,
  suggested: Int = 0,
  only_shared: Int = 0,
  exact: Int = 0,
}

fn check_program(sketch: Sketch, edit tally: Tally) {
  answers = answers_for(sketch)
  shown = printed.report_for(sketch)
  expect_well_formed(shown)

  real = explorer.explore(sketch, locks_exclude: true)
  expect_nothing_missed(answers, shown, real)
  tally.racy += Int(not real.conflicts.is_empty())
  tally.stuck += Int(not real.stuck.is_empty())

  allowed = explorer.explore(sketch, locks_exclude: false)
  if not allowed.is_complete { return }
  expect_exact_locks(answers, allowed)
  expect_exact_misuses(shown, allowed)
  tally.relocks += Int(allowed.has_relock())
  tally.stray_releases += Int(allowed.misuses.any((misuse, _) => misuse.kind is :stray_release))
  tally.stray_downgrades += Int(allowed.misuses.any((misuse, _) => misuse.kind is :stray_downgrade))
  tally.leaks += Int(allowed.misuses.any((misuse, _) => misuse.kind is :leak))

  // Elsewhere one branch may decide both a lock and a spawn, which the tool doesn't connect.
  if sketch.is_tidy { expect_nothing_invented(answers, shown, allowed) }

  // These runs go on past a join of a thread that's stuck, so they show more than the tool has to.
  if allowed.has_relock() { return }
  expect answers.together == allowed.together
  expect_exact_races(shown, allowed)
  expect_exact_guards(shown, allowed)
  tally.guarded += Int(shown.guards.any((_, words) => words.starts_with("guarded")))
  tally.suggested += Int(shown.guards.any((_, words) => words.contains("appears to need")))
  tally.only_shared += Int(shown.guards.any((_, words) => words.contains("only shared")))
  tally.called_races += Int(shown.races.any(((a, _)) => a.access.stack.contains(" > ")))
  tally.exact += 1
}

test "the answers match every interleaving of a random program" {
  set_time_limit(120s)
  var tally = Tally {}
  for seed in 0..1000 {
    check_program(every_statement.from_seed(seed, has_parameters: false), edit tally)
  }

  // The programs have to be varied enough for that to mean something.
  expect tally.exact >= 300 and tally.racy >= 300 and tally.stuck >= 100
  expect tally.relocks >= 100 and tally.stray_releases >= 50 and tally.leaks >= 50
  expect tally.called_races >= 40 and tally.guarded >= 15 and tally.suggested >= 100
}

test "the answers match every interleaving of a random program that has parameters" {
  set_time_limit(120s)
  var tally = Tally {}
  for seed in 0..1000 {
    check_program(every_statement.from_seed(seed, has_parameters: true), edit tally)
  }

  expect tally.exact >= 300 and tally.racy >= 300 and tally.stuck >= 80
  expect tally.relocks >= 100 and tally.stray_releases >= 50 and tally.leaks >= 50
  expect tally.called_races >= 40 and tally.guarded >= 10 and tally.suggested >= 100
}

test "the answers match every interleaving of a random program that takes locks shared" {
  set_time_limit(120s)
  var tally = Tally {}
  for seed in 0..1000 {
    sketch = every_statement.from_seed(seed, has_parameters: seed % 2 == 1)
    check_program(sketch.with_readers(seed), edit tally)
  }

  expect tally.exact >= 300 and tally.racy >= 300 and tally.stuck >= 50
  expect tally.relocks >= 100 and tally.stray_releases >= 50 and tally.leaks >= 50
  expect tally.guarded >= 10 and tally.suggested >= 100 and tally.only_shared >= 50
}

test "the answers match every interleaving of a random program that downgrades locks" {
  set_time_limit(120s)
  var tally = Tally {}
  for seed in 0..1000 {
    sketch = every_statement.from_seed(seed, has_parameters: seed % 2 == 1)
    check_program(sketch.with_readers(seed).with_downgrades(seed), edit tally)
  }

  expect tally.exact >= 300 and tally.racy >= 300 and tally.stuck >= 40
  expect tally.stray_downgrades >= 100 and tally.guarded >= 5 and tally.only_shared >= 70
}
