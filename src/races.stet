// Finds pairs of accesses that may happen at the same time with nothing to keep them apart.
import ./budget { Effort }
import ./gathering { Side, Usage }
import ./lock_set { separates }
import ./overlap { Analysis }
import ./program { LockId }
import ./syntax { SiteId }

pub type Race { pub readonly first: Side, pub readonly second: Side }
  claim @first.access.variable == @second.access.variable
  claim @first.access.writes or @second.access.writes
  claim every lock: LockId { not separates(lock, @first.held, @second.held) }

// Whether two accesses need a lock to keep them apart.
pub fn is_conflict(a: Usage, b: Usage) -> Bool {
  // The claims about guards rest on this function, even where the two hold the same lock.
  claim result
    == not (a.access.variable != b.access.variable
      or (not a.access.writes and not b.access.writes)
      or not b.timing.overlaps(a.timing))

  a.access.variable == b.access.variable
    and (a.access.writes or b.access.writes)
    and a.timing.overlaps(b.timing)
}

pub fn is_race(a: Usage, b: Usage) -> Bool {
  // The other claims rest on this function, so this spells out what it means.
  claim result
    == (a.access.variable == b.access.variable
      and (a.access.writes or b.access.writes)
      and b.timing.overlaps(a.timing)
      and every lock: LockId { not separates(lock, b.held, a.held) })

  not a.held.excludes(b.held) and is_conflict(a, b)
}

fn is_race_at_cost(a: Usage, b: Usage, edit effort: Effort) -> Bool {
  claim result == is_race(a, b)

  not a.held.excludes_at_cost(b.held, edit effort) and is_conflict(a, b)
}

// The races on one variable, by their two statements, with the earlier first.
type Races = Map<(SiteId, SiteId), Race>

spec fn has_every_pair(races: Races, a: Usage, b: Usage) -> Bool {
  every a_site, _ in a.points {
    every b_site, _ in b.points { races.has((min(a_site, b_site), max(a_site, b_site))) }
  }
}

// Whether the races between one Usage and those from it up to `end` are all there.
spec fn has_races_of(races: Races, usages: [Usage], i: Int, end: Int) -> Bool {
  every j in i..end {
    if 0 <= i and j < usages.size and is_race(usages[i], usages[j]) {
      has_every_pair(races, usages[i], usages[j])
    }
  }
}

pub spec fn Race.is_between(self, a: SiteId, b: SiteId) -> Bool {
  @first.site == min(a, b) and @second.site == max(a, b)
}

// Whether each two of the Usages that race have a race listed for each two of their statements.
pub spec fn has_races_among(races: [Race], usages: [Usage]) -> Bool {
  every a in usages {
    every b in usages {
      if is_race(a, b) { lists_every_pair(races, usages, a, b) }
    }
  }
}

pub spec fn lists_every_pair(races: [Race], usages: [Usage], a: Usage, b: Usage) -> Bool {
  every a_site, _ in a.points {
    every b_site, _ in b.points {
      any race in races {
        race.is_between(a_site, b_site) and is_drawn_from(race, usages)
      }
    }
  }
}

pub spec fn is_drawn_from(race: Race, usages: [Usage]) -> Bool {
  (any usage in usages { usage.has_side(race.first) })
    and (any usage in usages { usage.has_side(race.second) })
}

spec fn is_filed_rightly(races: Races, usages: [Usage]) -> Bool {
  every key, race in races {
    key == (race.first.site, race.second.site) and is_drawn_from(race, usages)
  }
}

pub spec fn is_unguarded_collision(a: Side, b: Side, analysis: Analysis) -> Bool {
  gathering.collide(a, b, analysis) and every lock: LockId { not separates(lock, a.held, b.held) }
}

pub spec fn is_listed(a: Side, b: Side, races: [Race]) -> Bool {
  any race in races {
    race.first.access.variable == a.access.variable and race.is_between(a.site, b.site)
  }
}

// A race between two accesses is one between the Usages that keep them.
pub proof fn kept_race_is_listed(
  a: Side,
  b: Side,
  analysis: Analysis,
  usages: [Usage],
  races: [Race],
) {
  require is_unguarded_collision(a, b, analysis) and has_races_among(races, usages)
  require every usage in usages { usage.access.variable == a.access.variable }
  require any usage in usages { usage.keeps(a, analysis) }
  require any usage in usages { usage.keeps(b, analysis) }
  claim is_listed(a, b, races)

  if usages.first_where(usage => usage.keeps(a, analysis)) is some(one)
      and usages.first_where(usage => usage.keeps(b, analysis)) is some(other) {
    prove is_race(one, other)
    prove lists_every_pair(races, usages, one, other)
    prove any race in races {
      race.is_between(a.site, b.site) and is_drawn_from(race, usages)
    }
  }
}

// Returns the races on each variable in turn, given the Usages of each.
pub fn find_all_races(usages: [List<Usage>], edit effort: Effort) -> List<Race> {
  claim if succeeds {
    every race in result {
      any of_variable in usages { is_drawn_from(race, of_variable) }
    }
  }

  claim if succeeds {
    every of_variable in usages { has_races_among(result, of_variable) }
  }

  var all = List<Race>()
  for at, of_variable in usages {
    invariant every done in usages[..at] { has_races_among(all, done) }

    all.append(find_races(of_variable, edit effort))
  }

  all
}

// Returns one race for each pair of statements that has any, in the order of the source.
pub fn find_races(usages: [Usage], edit effort: Effort) -> List<Race> {
  claim if succeeds {
    every race in result { is_drawn_from(race, usages) }
  }

  claim if succeeds { has_races_among(result, usages) }

  races = races_by_sites(usages, edit effort)
  sorted = races.values().sorted_by(race => (race.first.site, race.second.site))

  proof filed_races_are_listed(races, usages, sorted)
  sorted
}

proof fn filed_races_are_listed(races: Races, usages: [Usage], listed: [Race]) {
  require every race in listed { is_drawn_from(race, usages) }
  require every key, _ in races {
    any race in listed { (race.first.site, race.second.site) == key }
  }

  require every i in 0..usages.size {
    every j in 0..usages.size {
      if is_race(usages[i], usages[j]) { has_every_pair(races, usages[i], usages[j]) }
    }
  }

  claim has_races_among(listed, usages)
}

fn races_by_sites(usages: [Usage], edit effort: Effort) -> Races {
  // No pair of accesses that races is left out.
  claim if succeeds {
    every i in 0..usages.size { has_races_of(result, usages, i, usages.size) }
  }

  claim if succeeds { is_filed_rightly(result, usages) }

  var races = Races()

  // This is the usual case, and it saves comparing every pair.
  if has_one_guard(usages) { return races }

  // Each pair of repeats costs a step, which is paid before any are compared.
  is_repeat = gathering.find_repeats(usages)
  effort.spend(is_repeat.count(each => each).pow(2) / 2)
  for at in 0..usages.size {
    var meter = Effort.unlimited()
    for other in at..usages.size {
      invariant every i in 0..at { has_races_of(races, usages, i, usages.size) }
      invariant has_races_of(races, usages, at, other)

      if not is_race_at_cost(usages[at], usages[other], edit meter) { continue }
      if is_repeat[at] or is_repeat[other] {
        effort.spend(usages[at].points.size * usages[other].points.size)
      }

      add_races(edit races, usages[at], usages[other])
    }

    if is_repeat[at] { effort.spend(meter.used()) }
  }

  races
}

// Whether there's a lock that every access holds, and that every write holds exclusively.
fn has_one_guard(usages: [Usage]) -> Bool {
  claim if result {
    every a in usages {
      every b in usages { not is_race(a, b) }
    }
  }

  lock_set.certainly_held(usages.map(usage => copy usage.held))
    .any(lock => usages.all(usage => not usage.access.writes or usage.held.exclusive.has(lock)))
}

spec fn joins(race: Race, key: (SiteId, SiteId), a: Usage, b: Usage) -> Bool {
  key == (race.first.site, race.second.site)
    and (a.has_side(race.first) or b.has_side(race.first))
    and (a.has_side(race.second) or b.has_side(race.second))
}

fn add_races(edit races: Races, a: Usage, b: Usage) {
  proved require is_race(a, b)
  claim has_every_pair(races, a, b)
  claim every key, _ in old races { races.has(key) }
  claim every key, race in races { (old races).get(key) == race or joins(race, key, a, b) }

  for a_site, a_point in a.points {
    for b_site, b_point in b.points {
      key = (min(a_site, b_site), max(a_site, b_site))
      if races.has(key) { continue }
      one = Side { site: a_site, point: a_point, access: a.access, held: a.held }
      other = Side { site: b_site, point: b_point, access: b.access, held: b.held }
      races[key] = if a_site <= b_site {
        Race { first: one, second: other }
      } else {
        Race { first: other, second: one }
      }
    }
  }
}
