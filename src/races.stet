// Finds pairs of accesses that may happen at the same time with nothing to keep them apart.
import ./holding { Point }
import ./lock_set { LockSet }
import ./overlap { Analysis, Timing, TimingKey }
import ./program { Access, LockId, VariableId }
import ./syntax { SiteId }

// Accesses that no rule can tell apart. Comparing these, and not single accesses, keeps a variable
// that's used all over a program cheap.
pub data Usage {
  access: Access,
  held: LockSet,
  timing: Timing,
  points: Map<SiteId, Point> = Map(),  // One for each statement.
}

// One side of a race.
pub data Side { site: SiteId, point: Point, access: Access, held: LockSet }

pub type Race { pub readonly first: Side, pub readonly second: Side }
  claim @first.access.variable == @second.access.variable
  claim @first.access.writes or @second.access.writes
  claim every lock in @first.held.locks { not @second.held.locks.has(lock) }

// Returns the Usages of each variable.
pub fn find_usages(analysis: Analysis) -> List<List<Usage>> {
  var groups = Map<(Access, LockSet, TimingKey), Usage>()
  holding.each_point(analysis.code, analysis.contexts, (point, node, sets) => {
    :step(accesses) = node.action else return
    if accesses.is_empty() { return }
    timing = analysis.timing(point)
    for access in accesses {
      for held in sets {
        key = (access, copy held, timing.key())
        edit usage = groups.get_or_insert_by(key, () => Usage { access, held, timing })
        _ = usage.points.get_or_insert(node.site, point)
      }
    }
  })

  var usages = List.filled(analysis.code.variables.size, List<Usage>())
  for _, usage in take groups { usages[usage.access.variable].push(usage) }
  usages
}

// Whether two accesses need a lock to keep them apart.
pub fn is_conflict(a: Usage, b: Usage) -> Bool {
  a.access.variable == b.access.variable
    and (a.access.writes or b.access.writes)
    and a.timing.overlaps(b.timing)
}

pub fn is_race(a: Usage, b: Usage) -> Bool {
  // The other claims rest on this function, so this spells out what it means.
  claim result
    == (a.access.variable == b.access.variable
      and (a.access.writes or b.access.writes)
      and b.timing.overlaps(a.timing)
      and every lock in b.held.locks { not a.held.locks.has(lock) })

  not a.held.shares_a_lock(b.held) and is_conflict(a, b)
}

// The races on one variable, by their two statements, with the earlier first.
type Races = Map<(SiteId, SiteId), Race>

spec fn has_every_pair(races: Races, a: Usage, b: Usage) -> Bool {
  every a_site, _ in a.points {
    every b_site, _ in b.points { races.has((min(a_site, b_site), max(a_site, b_site))) }
  }
}

// Whether the races between one Usage and those from it up to `end` are all there.
spec fn has_races_of(races: Races, usages: [Usage], i: Int, end: Int) -> Bool {
  every j in i..end {
    if 0 <= i and j < usages.size and is_race(usages[i], usages[j]) {
      has_every_pair(races, usages[i], usages[j])
    }
  }
}

// Returns one race for each pair of statements that has any, in the order of the source.
pub fn find_races(usages: [Usage]) -> List<Race> {
  races_by_sites(usages).values().sorted_by(race => (race.first.site, race.second.site))
}

fn races_by_sites(usages: [Usage]) -> Races {
  // No pair of accesses that races is left out.
  claim every i in 0..usages.size { has_races_of(result, usages, i, usages.size) }

  var races = Races()

  // This is the usual case, and it saves comparing every pair.
  if not lock_set.certainly_held(usages.map(usage => copy usage.held)).is_empty() { return races }

  for at in 0..usages.size {
    for other in at..usages.size {
      invariant every i in 0..at { has_races_of(races, usages, i, usages.size) }
      invariant has_races_of(races, usages, at, other)

      if is_race(usages[at], usages[other]) { add_races(edit races, usages[at], usages[other]) }
    }
  }

  races
}

fn add_races(edit races: Races, a: Usage, b: Usage) {
  proved require is_race(a, b)
  claim has_every_pair(races, a, b)
  claim every key, _ in old races { races.has(key) }

  for a_site, a_point in a.points {
    for b_site, b_point in b.points {
      key = (min(a_site, b_site), max(a_site, b_site))
      if races.has(key) { continue }
      one = Side { site: a_site, point: a_point, access: a.access, held: a.held }
      other = Side { site: b_site, point: b_point, access: b.access, held: b.held }
      races[key] = if a_site <= b_site {
        Race { first: one, second: other }
      } else {
        Race { first: other, second: one }
      }
    }
  }
}
