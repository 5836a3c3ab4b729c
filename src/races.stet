// Finds pairs of accesses that may happen at the same time with nothing to keep them apart.
import ./holding { Point }
import ./lock_set { LockSet }
import ./overlap { Analysis, Timing, TimingKey }
import ./program { Access, LockId, VariableId }
import ./syntax { SiteId }

// Accesses that no rule can tell apart. Comparing these, and not single accesses, keeps a variable
// that's used all over a program cheap.
pub data Usage {
  access: Access,
  held: LockSet,
  timing: Timing,
  points: Map<SiteId, Point> = Map(),  // One for each statement.
}

// One side of a race.
pub data Side { site: SiteId, point: Point, access: Access, held: LockSet }

pub type Race { pub readonly first: Side, pub readonly second: Side }
  claim @first.access.variable == @second.access.variable
  claim @first.access.writes or @second.access.writes
  claim every lock in @first.held.locks { not @second.held.locks.has(lock) }

// Whether the analysis says that a run can make this access, at this point and with these locks.
pub spec fn is_made(side: Side, analysis: Analysis) -> Bool {
  analysis.contexts.get(side.point.context) is some(context)
    and context.held.get(side.point.node) is some(sets)
    and sets.has(side.held)
    and analysis.code.functions.get(context.function) is some(function)
    and function.nodes.get(side.point.node) is some(node)
    and node.site == side.site
    and node.action is :step(accesses)
    and accesses.has(side.access)
}

// Whether a run can make both accesses at once, as far as the analysis says, and one writes what
// the other uses.
pub spec fn collide(a: Side, b: Side, analysis: Analysis) -> Bool {
  is_made(a, analysis)
    and is_made(b, analysis)
    and a.access.variable == b.access.variable
    and (a.access.writes or b.access.writes)
    and analysis.timing(a.point) returns _
    and analysis.timing(b.point) returns _
    and analysis.timing(a.point).overlaps(analysis.timing(b.point))
}

// Whether a Usage stands for an access, with its statement, its locks and all that it overlaps.
pub spec fn Usage.keeps(self, side: Side, analysis: Analysis) -> Bool {
  @access == side.access
    and @held == side.held
    and @points.has(side.site)
    and if analysis.timing(side.point) returns timing { @timing.covers(timing) }
}

// Whether each of a Usage's statements can make its access with its locks.
pub spec fn Usage.is_genuine(self, analysis: Analysis) -> Bool {
  every site, point in @points {
    is_made(Side { site, point, access: @access, held: @held }, analysis)
  }
}

// Returns the Usages of each variable.
pub fn find_usages(analysis: Analysis) -> List<List<Usage>> {
  // No access is lost.
  claim every side: Side {
    if is_made(side, analysis) {
      result.get(side.access.variable) is some(usages)
        and any usage in usages { usage.keeps(side, analysis) }
    }
  }

  // None is made up, or filed under another variable.
  claim every variable, usages in result {
    every usage in usages {
      usage.access.variable == variable and usage.is_genuine(analysis)
    }
  }

  by_variable(group_accesses(analysis).into_list(), analysis.code.variables.size)
}

fn by_variable(take all: List<(GroupKey, Usage)>, count: Size) -> List<List<Usage>> {
  claim result.size == count
  claim every (_, usage) in old all {
    usage.access.variable < count
      and any filed in result[usage.access.variable] { identical(filed, usage) }
  }

  claim every variable, usages in result {
    every usage in usages {
      usage.access.variable == variable and any (_, given) in old all { identical(given, usage) }
    }
  }

  var usages = List.filled(count, List<Usage>())
  for at, (_, usage) in take all {
    invariant usages.size == count
    invariant every (_, done) in (old all)[..at] {
      done.access.variable < count
        and any filed in usages[done.access.variable] { identical(filed, done) }
    }

    usages[usage.access.variable].push(usage)
  }

  usages
}

type GroupKey = (Access, LockSet, TimingKey)
type Groups = Map<GroupKey, Usage>

spec fn is_kept(side: Side, groups: Groups, analysis: Analysis) -> Bool {
  any _, usage in groups { usage.keeps(side, analysis) }
}

spec fn are_genuine(groups: Groups, analysis: Analysis) -> Bool {
  every key, usage in groups {
    usage.access == key.0 and usage.held == key.1 and usage.is_genuine(analysis)
  }
}

fn group_accesses(analysis: Analysis) -> Groups {
  claim are_genuine(result, analysis)
  claim every side: Side {
    if is_made(side, analysis) { is_kept(side, result, analysis) }
  }

  var groups = Groups()
  for id, context in analysis.contexts {
    for node in 0..context.held.size {
      invariant are_genuine(groups, analysis)
      invariant every side: Side {
        if is_made(side, analysis) and (side.point.context, side.point.node) < (id, node) {
          is_kept(side, groups, analysis)
        }
      }

      add_point(edit groups, analysis, Point { context: id, node })
    }
  }

  groups
}

fn add_point(edit groups: Groups, analysis: Analysis, point: Point) {
  proved require are_genuine(groups, analysis)
  claim are_genuine(groups, analysis)
  claim every side: Side {
    if is_kept(side, old groups, analysis) or (is_made(side, analysis) and side.point == point) {
      is_kept(side, groups, analysis)
    }
  }

  sets = analysis.contexts[point.context].held[point.node]
  node = analysis.function_at(point).nodes[point.node]
  :step(accesses) = node.action else return
  if accesses.is_empty() or sets.is_empty() { return }
  timing = analysis.timing(point)
  for access_at, access in accesses {
    for held_at, held in sets {
      invariant are_genuine(groups, analysis)
      invariant every side: Side {
        if is_kept(side, old groups, analysis) { is_kept(side, groups, analysis) }
      }

      invariant every side: Side {
        if is_made(side, analysis)
            and side.point == point
            and (accesses[..access_at].has(side.access)
              or (side.access == access and sets[..held_at].has(side.held))) {
          is_kept(side, groups, analysis)
        }
      }

      add_side(edit groups, analysis, Side { site: node.site, point, access, held }, timing)
    }
  }
}

fn add_side(edit groups: Groups, analysis: Analysis, side: Side, timing: Timing) {
  proved require are_genuine(groups, analysis) and is_made(side, analysis)
  proved require if analysis.timing(side.point) returns actual { timing.covers(actual) }
  claim are_genuine(groups, analysis) and is_kept(side, groups, analysis)
  claim every other: Side {
    if is_kept(other, old groups, analysis) { is_kept(other, groups, analysis) }
  }

  key = (side.access, copy side.held, timing.key())
  edit usage =
    groups.get_or_insert_by(key, () => Usage { access: side.access, held: side.held, timing })
  _ = usage.points.get_or_insert(side.site, side.point)

  // This adds nothing if equal keys mean equal Timings, but a proof can't see inside a key.
  usage.timing.include(timing)
}

// Whether two accesses need a lock to keep them apart.
pub fn is_conflict(a: Usage, b: Usage) -> Bool {
  // The claims about guards rest on this function, even where the two share a lock.
  claim result
    == not (a.access.variable != b.access.variable
      or (not a.access.writes and not b.access.writes)
      or not b.timing.overlaps(a.timing))

  a.access.variable == b.access.variable
    and (a.access.writes or b.access.writes)
    and a.timing.overlaps(b.timing)
}

pub fn is_race(a: Usage, b: Usage) -> Bool {
  // The other claims rest on this function, so this spells out what it means.
  claim result
    == (a.access.variable == b.access.variable
      and (a.access.writes or b.access.writes)
      and b.timing.overlaps(a.timing)
      and every lock in b.held.locks { not a.held.locks.has(lock) })

  not a.held.shares_a_lock(b.held) and is_conflict(a, b)
}

// The races on one variable, by their two statements, with the earlier first.
type Races = Map<(SiteId, SiteId), Race>

spec fn has_every_pair(races: Races, a: Usage, b: Usage) -> Bool {
  every a_site, _ in a.points {
    every b_site, _ in b.points { races.has((min(a_site, b_site), max(a_site, b_site))) }
  }
}

// Whether the races between one Usage and those from it up to `end` are all there.
spec fn has_races_of(races: Races, usages: [Usage], i: Int, end: Int) -> Bool {
  every j in i..end {
    if 0 <= i and j < usages.size and is_race(usages[i], usages[j]) {
      has_every_pair(races, usages[i], usages[j])
    }
  }
}

pub spec fn Race.is_between(self, a: SiteId, b: SiteId) -> Bool {
  @first.site == min(a, b) and @second.site == max(a, b)
}

// Whether each two of the Usages that race have a race listed for each two of their statements.
pub spec fn has_races_among(races: [Race], usages: [Usage]) -> Bool {
  every a in usages {
    every b in usages {
      if is_race(a, b) { lists_every_pair(races, usages, a, b) }
    }
  }
}

pub spec fn lists_every_pair(races: [Race], usages: [Usage], a: Usage, b: Usage) -> Bool {
  every a_site, _ in a.points {
    every b_site, _ in b.points {
      any race in races {
        race.is_between(a_site, b_site) and is_drawn_from(race, usages)
      }
    }
  }
}

pub spec fn Usage.has_side(self, side: Side) -> Bool {
  @access == side.access and @held == side.held and @points.get(side.site) == side.point
}

pub spec fn is_drawn_from(race: Race, usages: [Usage]) -> Bool {
  (any usage in usages { usage.has_side(race.first) })
    and (any usage in usages { usage.has_side(race.second) })
}

spec fn is_filed_rightly(races: Races, usages: [Usage]) -> Bool {
  every key, race in races {
    key == (race.first.site, race.second.site) and is_drawn_from(race, usages)
  }
}

pub spec fn is_unguarded_collision(a: Side, b: Side, analysis: Analysis) -> Bool {
  collide(a, b, analysis) and every lock in a.held.locks { not b.held.locks.has(lock) }
}

pub spec fn is_listed(a: Side, b: Side, races: [Race]) -> Bool {
  any race in races {
    race.first.access.variable == a.access.variable and race.is_between(a.site, b.site)
  }
}

// A race between two accesses is one between the Usages that keep them.
pub proof fn kept_race_is_listed(
  a: Side,
  b: Side,
  analysis: Analysis,
  usages: [Usage],
  races: [Race],
) {
  require is_unguarded_collision(a, b, analysis) and has_races_among(races, usages)
  require every usage in usages { usage.access.variable == a.access.variable }
  require any usage in usages { usage.keeps(a, analysis) }
  require any usage in usages { usage.keeps(b, analysis) }
  claim is_listed(a, b, races)

  if usages.first_where(usage => usage.keeps(a, analysis)) is some(one)
      and usages.first_where(usage => usage.keeps(b, analysis)) is some(other) {
    prove is_race(one, other)
    prove lists_every_pair(races, usages, one, other)
    prove any race in races {
      race.is_between(a.site, b.site) and is_drawn_from(race, usages)
    }
  }
}

// Returns the races on each variable in turn, given the Usages of each.
pub fn find_all_races(usages: [List<Usage>]) -> List<Race> {
  claim every race in result {
    any of_variable in usages { is_drawn_from(race, of_variable) }
  }

  claim every of_variable in usages { has_races_among(result, of_variable) }

  var all = List<Race>()
  for at, of_variable in usages {
    invariant every race in all {
      any done in usages { is_drawn_from(race, done) }
    }

    invariant every done in usages[..at] { has_races_among(all, done) }

    all.append(find_races(of_variable))
  }

  all
}

// Returns one race for each pair of statements that has any, in the order of the source.
pub fn find_races(usages: [Usage]) -> List<Race> {
  claim every race in result { is_drawn_from(race, usages) }
  claim has_races_among(result, usages)

  races = races_by_sites(usages)
  sorted = races.values().sorted_by(race => (race.first.site, race.second.site))
  prove every key, _ in races {
    any race in sorted { (race.first.site, race.second.site) == key }
  }

  prove every i in 0..usages.size {
    every j in 0..usages.size {
      if is_race(usages[i], usages[j]) { has_every_pair(races, usages[i], usages[j]) }
    }
  } by {
    prove has_races_of(races, usages, min(i, j), usages.size)
    prove is_race(usages[j], usages[i])
    cases i <= j
  }

  sorted
}

fn races_by_sites(usages: [Usage]) -> Races {
  // No pair of accesses that races is left out.
  claim every i in 0..usages.size { has_races_of(result, usages, i, usages.size) }
  claim is_filed_rightly(result, usages)

  var races = Races()

  // This is the usual case, and it saves comparing every pair.
  if not lock_set.certainly_held(usages.map(usage => copy usage.held)).is_empty() { return races }

  for at in 0..usages.size {
    for other in at..usages.size {
      invariant every i in 0..at { has_races_of(races, usages, i, usages.size) }
      invariant has_races_of(races, usages, at, other)
      invariant is_filed_rightly(races, usages)

      if is_race(usages[at], usages[other]) { add_races(edit races, usages[at], usages[other]) }
    }
  }

  races
}

spec fn joins(race: Race, key: (SiteId, SiteId), a: Usage, b: Usage) -> Bool {
  key == (race.first.site, race.second.site)
    and (a.has_side(race.first) or b.has_side(race.first))
    and (a.has_side(race.second) or b.has_side(race.second))
}

fn add_races(edit races: Races, a: Usage, b: Usage) {
  proved require is_race(a, b)
  claim has_every_pair(races, a, b)
  claim every key, _ in old races { races.has(key) }
  claim every key, race in races { (old races).get(key) == race or joins(race, key, a, b) }

  for a_site, a_point in a.points {
    for b_site, b_point in b.points {
      key = (min(a_site, b_site), max(a_site, b_site))
      if races.has(key) { continue }
      one = Side { site: a_site, point: a_point, access: a.access, held: a.held }
      other = Side { site: b_site, point: b_point, access: b.access, held: b.held }
      races[key] = if a_site <= b_site {
        Race { first: one, second: other }
      } else {
        Race { first: other, second: one }
      }
    }
  }
}
