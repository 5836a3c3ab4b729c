// Compares the lock cycles in the printed report of a random program with its runs.
import ./explorer { Actor, Limits, Sightings, Spot }
import ./printed { Cycle, Member, Report }
import ./sketches { Sketch }
import ./sketches/downgraded_gates
import ./sketches/gated_rings
import ./sketches/nested_locks
import ./sketches/readers_and_writers
import ./sketches/replaced_handles
import ./sketches/rings_across_downgrade
import ./sketches/staggered_rings

fn cycles_in(sketch: Sketch) -> List<Cycle> { printed.report_for(sketch).cycles }

// Each member waits for what the next one withholds, and that one is shown holding it. A reader
// only waits for an exclusive hold or a writer, and a writer that it waits for is kept out by a
// reader.
fn expect_closed(cycle: Cycle, sketch: Sketch) {
  for at, member in cycle {
    next = cycle[(at + 1) % cycle.size]
    is_reader = sketch.readers.has(member.line)
    holds = next.holding.split_text(", ").list()
    expect member.wants == next.withholds
    expect if next.withholds.strip_prefix("thread ") is some(thread) {
      next.stack.split_text(" > ").first() == thread
    } else if next.withholds.strip_suffix("'s writer") is some(lock) {
      is_reader and next.wants == lock and not sketch.readers.has(next.line)
    } else if holds.has("{next.withholds} (shared)") {
      not is_reader
    } else {
      holds.has(next.withholds) and not is_writer(member)
    }
  }
}

fn is_writer(member: Member) -> Bool { member.withholds.ends_with("'s writer") }

// Each statement that waits in a real deadlock is shown, with what it withholds there.
fn expect_each_wait_shown(cycles: [Cycle], real: Sightings) {
  shown = Set.of(cycles.flat_map(cycle => cycle.map(each => (each.line, copy each.withholds))))
  expect real.stuck.difference(shown).is_empty()
}

fn wait_of(member: Member) -> (Int, Text, Text) { (member.line, member.wants, member.holding) }

// A report that ran out of effort still has each statement that waits in a real deadlock, and each
// cycle of two. A statement is listed once for each thing that it may wait for undecided, in order,
// and isn't in a cycle too with the same locks.
fn expect_nothing_lost(hurried: Report, full: [Cycle], real: Sightings) {
  shown = hurried.cycles.flat_map(cycle => copy cycle)
  for (line, _) in real.stuck {
    expect (shown + hurried.undecided).any(each => each.line == line)
  }

  for member in full.filter(cycle => cycle.size == 2).flat_map(cycle => copy cycle) {
    expect shown.any(each => each.line == member.line and each.withholds == member.withholds)
  }

  for member in full.flat_map(cycle => copy cycle) {
    expect (shown + hurried.undecided).any(each => {
      each.line == member.line and each.wants == member.wants
    })
  }

  waits = hurried.undecided.map(wait_of)
  expect Set.of(hurried.undecided.map(each => (each.line, copy each.wants))).size == waits.size
  expect waits.map(wait => wait.0).is_sorted()
  expect not shown.any(member => waits.has(wait_of(member)))
}

// A cycle begins with a lock, and those that differ in one member are in that member's order.
fn expect_source_order(cycles: [Cycle]) {
  for at, later in cycles {
    expect not later[0].withholds.starts_with("thread ") and not is_writer(later[0])
    for earlier in cycles[..at].filter(cycle => cycle.size == later.size) {
      for turn in 0..later.size {
        pairs = List.filled_by(later.size, i => (earlier[i], later[(i + turn) % later.size]))
        if pairs.all(((a, b)) => a.withholds == b.withholds)
            and pairs.filter(((a, b)) => a.line != b.line) is [(a, b)] {
          expect a.line < b.line
        }
      }
    }
  }
}

// Each two members of a cycle can be there together, with no outer lock to keep them apart.
fn expect_members_meet(cycle: Cycle, allowed: Sightings) {
  spots = cycle.map(each => each.spot())
  for at, spot in spots {
    for other in spots[..at] { expect allowed.meetings.has((spot, other)) }
  }
}

// Whether each member can be a thread of its own from the scene, with no outer lock between any.
// The member after a join has to be in its handle. `before` is the thread of the one before these.
fn can_cast(
  members: [Member],
  scene: [Actor],
  fits: fn(Member, Actor) -> Bool,
  before: Actor? = none,
) -> Bool {
  member = members.first() else return true
  for at, actor in scene {
    if actor.spot != member.spot() or not fits(member, actor) { continue }
    if before is some(joiner) and joiner.spot.wants is none and not joiner.is_joining(actor) {
      continue
    }

    others = (scene[..at] + scene[at + 1..]).filter(other => not actor.is_kept_from(other))
    if can_cast(members[1..], others, fits, actor) { return true }
  }

  false
}

// For each lock that threads contend for, those of the spots that always hold it or run under it,
// by a hold that began exclusive.
fn crowds(spots: [Spot], allowed: Sightings) -> List<(Int, List<Spot>)> {
  allowed.contested.map(lock => {
    (
      lock,
      spots.filter(
        spot => holds_at(spot, allowed)
          .all(holds => holds.any(hold => hold.lock == lock and not hold.began_shared))
      ),
    )
  })
}

fn holds_at(spot: Spot, allowed: Sightings) -> read Set<List<explorer.Taking>> {
  from allowed

  allowed.holds.get(spot) else panic("a thread gets there")
}

// Whether, for each lock, one statement takes it for all of the spots that have it.
fn has_one_hold_each(spots: [Spot], allowed: Sightings) -> Bool {
  crowds(spots, allowed).all(((lock, crowd)) => {
    choices = crowd.map(spot => {
      holds_at(spot, allowed).keys().flat_map(holds => holds.filter(hold => hold.lock == lock))
    })

    choices.is_empty() or choices[0].any(hold => choices.all(others => others.has(hold)))
  })
}

// Whether three threads that hold locks meet two at a time, but have a lock by no single hold.
fn has_scattered_trio(allowed: Sightings) -> Bool {
  pairs =
    allowed.meetings.keys().filter(((a, b)) => a.holding != "no lock" and b.holding != "no lock")
  pairs.any(((a, b)) => pairs.any(((middle, c)) => {
    middle == b and allowed.meetings.has((c, a)) and not has_one_hold_each([a, b, c], allowed)
  }))
}

// None of these programs spawns main, so that's the thread that the run begins with.
fn is_first_thread(stack: Str) -> Bool { stack.starts_with("main") }

// A cycle of two has threads and calls that meet. If either could be the first thread, the first
// is.
fn expect_stacks_meet(first: Member, second: Member, allowed: Sightings) {
  stacks = allowed.meetings.get((first.spot(), second.spot())) else panic("the members meet")
  expect stacks.has((first.stack, second.stack))
  if [first, second].any(each => each.withholds.starts_with("thread ")) { return }
  if stacks.any(((a, _)) => is_first_thread(a)) and stacks.any(((_, b)) => is_first_thread(b)) {
    expect is_first_thread(first.stack)
  }
}

// A cycle has threads and calls that are all there at once.
fn expect_cast(cycle: Cycle, allowed: Sightings) {
  expect allowed.scenes.any(
    scene => can_cast(cycle, scene, (member, actor) => member.stack == actor.stack)
  )
}

// If several of a longer cycle's members could be in the first thread, the earliest is.
fn expect_lineup(cycle: Cycle, allowed: Sightings) {
  expect_cast(cycle, allowed)
  could_be_first = cycle.filter(seated => {
    allowed.scenes.any(scene => can_cast(cycle, scene, (member, actor) => {
      (member == seated) == is_first_thread(actor.stack) and can_withhold(actor, member)
    }))
  })

  if could_be_first.size > 1 { expect is_first_thread(could_be_first[0].stack) }
}

fn can_withhold(actor: Actor, member: Member) -> Bool {
  thread = member.withholds.strip_prefix("thread ") else return true
  actor.stack.split_text(" > ").first() == thread
}

// How many of the programs had each thing.
data Tally {
  stuck: Int = 0,
  stuck_in_join: Int = 0,
  stuck_behind_writer: Int = 0,
  exact: Int = 0,
  crowded: Int = 0,
  long: Int = 0,
  with_writer: Int = 0,
  with_join: Int = 0,
  stuck_and_undecided: Int = 0,
}

const few_threads = Limits { threads: 6, states: 2000 }
const many_threads = Limits { threads: 14, states: 2000 }

fn check_program(sketch: Sketch, limits: Limits, edit tally: Tally) {
  var cycles = cycles_in(sketch)
  expect_source_order(cycles)
  real = explorer.explore(sketch, locks_exclude: true, limits: limits)
  expect_each_wait_shown(cycles, real)

  // A cycle that's found with little effort has to be as real as any other.
  hurried = printed.hurried_reports(sketch, [0, 10_000])
  for report in hurried { expect_nothing_lost(report, cycles, real) }
  for report in hurried {
    expect_source_order(report.cycles)
    for cycle in report.cycles { cycles.push_unique(cycle) }
  }

  for cycle in cycles { expect_closed(cycle, sketch) }
  expect cycles.all(cycle => cycle.count(each => is_first_thread(each.stack)) <= 1)
  tally.stuck_and_undecided += Int(
    not real.stuck.is_empty() and not hurried[0].undecided.is_empty()
  )
  tally.stuck += Int(not real.stuck.is_empty())
  tally.stuck_in_join += Int(real.stuck.any(((_, withheld)) => withheld.starts_with("thread ")))
  tally.stuck_behind_writer += Int(real.stuck.any(((_, withheld)) => withheld.ends_with("writer")))

  if cycles.is_empty() { return }
  allowed = explorer.explore(sketch, locks_exclude: false, limits: limits)
  if not allowed.is_complete { return }
  if sketch.is_tidy {
    for cycle in cycles {
      expect_members_meet(cycle, allowed)
      if cycle.any(member => member.wants.starts_with("thread ")) {
        expect_cast(cycle, allowed)
        tally.with_join += 1
      }

      if cycle.size == 2 { continue }
      expect_lineup(cycle, allowed)
      tally.long += 1
      tally.with_writer += Int(cycle.any(is_writer))
    }
  }

  // These runs go on past a join of a thread that's stuck, so they show more than the tool has to.
  if allowed.has_relock() { return }
  for cycle in cycles {
    expect_members_meet(cycle, allowed)
    spots = cycle.map(each => each.spot())
    expect has_one_hold_each(spots, allowed)
    tally.crowded += Int(crowds(spots, allowed).any(((_, crowd)) => crowd.size > 2))
    if cycle is [first, second] { expect_stacks_meet(first, second, allowed) }
  }

  tally.exact += 1
}

test "the cycles that are shown match every interleaving of a random program" {
  set_time_limit(120s)
  var tally = Tally {}
  for seed in 0..1000 {
    check_program(nested_locks.from_seed(seed, has_parameters: false), few_threads, edit tally)
  }

  // The programs have to be varied enough for that to mean something.
  expect tally.stuck >= 500 and tally.stuck_in_join >= 300 and tally.exact >= 300
  expect tally.stuck_and_undecided >= 150
}

test "the cycles match every interleaving of a random program that passes locks" {
  set_time_limit(120s)
  var tally = Tally {}
  for seed in 0..1000 {
    check_program(nested_locks.from_seed(seed, has_parameters: true), few_threads, edit tally)
  }

  expect tally.stuck >= 400 and tally.stuck_in_join >= 300 and tally.exact >= 100
}

test "the members of a random ring have each lock by one hold, and no such ring is missed" {
  set_time_limit(120s)
  var tally = Tally {}
  for seed in 0..300 {
    check_program(gated_rings.from_seed(seed), many_threads, edit tally)
  }

  expect tally.stuck >= 150 and tally.exact >= 100 and tally.crowded >= 40

  // Some have to be free of cycles only because no one hold has all of the members.
  scattered = List.filled_by(100, seed => gated_rings.from_seed(seed)).count(sketch => {
    cycles_in(sketch).is_empty()
      and has_scattered_trio(explorer.explore(sketch, locks_exclude: false, limits: many_threads))
  })

  expect scattered >= 10
}

test "the members of a random ring can all be there at once, and no such ring is missed" {
  set_time_limit(120s)
  var tally = Tally {}, ringless = 0
  for seed in 0..300 {
    sketch = staggered_rings.from_seed(seed)
    check_program(sketch, many_threads, edit tally)
    ringless += Int(cycles_in(sketch).is_empty())
  }

  expect tally.stuck >= 60 and tally.long >= 60 and ringless >= 60
}

test "the cycles match every interleaving of a random program that takes locks shared" {
  set_time_limit(120s)
  var tally = Tally {}
  for seed in 0..500 {
    sketch = nested_locks.from_seed(seed, has_parameters: seed % 2 == 1)
    check_program(sketch.with_readers(seed), few_threads, edit tally)
  }

  expect tally.stuck >= 150 and tally.stuck_behind_writer >= 20 and tally.exact >= 50
}

test "a random ring is kept apart by its outer locks only where one is exclusive" {
  set_time_limit(120s)
  var tally = Tally {}
  for seed in 0..150 {
    check_program(gated_rings.from_seed(seed).with_readers(seed), many_threads, edit tally)
    check_program(staggered_rings.from_seed(seed).with_readers(seed), many_threads, edit tally)
  }

  expect tally.stuck >= 70 and tally.long >= 50 and tally.exact >= 50
}

test "a random ring's writers can wait while the rest do, and none that can is missed" {
  set_time_limit(120s)
  var tally = Tally {}
  for seed in 0..300 {
    check_program(readers_and_writers.from_seed(seed), many_threads, edit tally)
  }

  expect tally.stuck_behind_writer >= 60 and tally.with_writer >= 100 and tally.exact >= 150
}

test "the cycles match every interleaving of a random program that downgrades locks" {
  set_time_limit(120s)
  var tally = Tally {}
  for seed in 0..500 {
    sketch = nested_locks.from_seed(seed, has_parameters: seed % 2 == 1)
    check_program(sketch.with_readers(seed).with_downgrades(seed), few_threads, edit tally)
  }

  expect tally.stuck >= 150 and tally.stuck_behind_writer >= 25 and tally.exact >= 50
}

test "a random ring is kept apart by an outer lock only until that's downgraded" {
  set_time_limit(120s)
  var tally = Tally {}
  for seed in 0..100 {
    for sketch in [
      gated_rings.from_seed(seed).with_readers(seed),
      staggered_rings.from_seed(seed).with_readers(seed),
      readers_and_writers.from_seed(seed),
    ] {
      check_program(sketch.with_downgrades(seed), many_threads, edit tally)
    }
  }

  expect tally.stuck >= 100 and tally.long >= 50 and tally.exact >= 80
}

test "a random ring has a reader only if its members let the holder get to the downgrade" {
  set_time_limit(120s)
  var tally = Tally {}
  for seed in 0..600 {
    check_program(rings_across_downgrade.from_seed(seed), many_threads, edit tally)
  }

  expect tally.stuck >= 400 and tally.long >= 200 and tally.exact >= 400
}

test "a random ring is kept apart by two holds that began exclusive, and by no others" {
  set_time_limit(120s)
  var tally = Tally {}, ringless = 0
  for seed in 0..600 {
    sketch = downgraded_gates.from_seed(seed)
    check_program(sketch, many_threads, edit tally)
    ringless += Int(cycles_in(sketch).is_empty())
  }

  expect tally.stuck >= 80 and tally.long >= 20 and tally.exact >= 80 and ringless >= 80
}

test "each join in a random ring waits for a thread in its handle, and no such ring is missed" {
  set_time_limit(120s)
  var tally = Tally {}
  for seed in 0..1000 {
    check_program(replaced_handles.from_seed(seed), few_threads, edit tally)
  }

  expect tally.stuck_in_join >= 200 and tally.with_join >= 200 and tally.long >= 100
}

test "the seeds that once failed in a longer run still pass" {
  (seed, has_parameters) = each((5665, false), (1991, true), (14397, true))
  var tally = Tally {}
  check_program(nested_locks.from_seed(seed, has_parameters), few_threads, edit tally)
  expect tally.exact == 1
}

test "the seeds that once left a join of a thread's own kind undecided still pass" {
  var tally = Tally {}
  check_program(
    replaced_handles.from_seed(each(1433, 1537, 7219, 10301, 13991)),
    few_threads,
    edit tally,
  )
}

test "the seed that once lost a deadlock to a downgrade in a call still passes" {
  var tally = Tally {}
  sketch = nested_locks.from_seed(6888, has_parameters: false)
  check_program(sketch.with_readers(6888).with_downgrades(6888), few_threads, edit tally)
  expect tally.stuck == 1
}
