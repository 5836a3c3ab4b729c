// Infers the lock that protects each variable.
//
// Only contested accesses count, which are those that conflict with another. So setting a variable
// up before the threads start, or reading it after they've ended, needs no lock.
import ./budget { Effort }
import ./gathering { Side, Usage }
import ./lock_set { LockSet }
import ./overlap { Analysis }
import ./program { LockId }
import ./races { is_conflict, is_race }
import ./syntax { SiteId }

pub type Guard =
  | unused
  | unneeded                                  // No access is contested.
  | guarded(List<LockId>)                     // Every contested access holds all of these.
  | pairwise                                  // No one lock does it, but each pair shares one.
  | lapsed(LockId, missing_at: List<SiteId>)  // There's a race, but this lock looks intended.
  | unguarded                                 // There's a race, and no lock is ever held.

pub fn Guard.is_safe(self) -> Bool { self is not (:lapsed(_, _) | :unguarded) }

// Whether a guard is only called safe if there's no race, and only names locks that every conflict
// has.
pub spec fn Guard.fits(self, usages: [Usage]) -> Bool {
  every a in usages {
    every b in usages {
      (if is_race(a, b) { self is :lapsed(_, _) | :unguarded })
        and if is_conflict(a, b) and self is :guarded(locks) {
          every lock in locks { a.held.has(lock) }
        }
    }
  }
}

// Returns the guard of each variable, given the Usages of each.
pub fn infer_all(usages: [List<Usage>], edit effort: Effort) -> List<Guard> {
  claim if succeeds {
    result.size == usages.size and every i in 0..usages.size { result[i].fits(usages[i]) }
  }

  var all = List<Guard>()
  for of_variable in usages { all.push(infer(of_variable, edit effort)) }
  all
}

// A guard that fits a variable's Usages fits the accesses that they keep.
pub proof fn fits_kept_accesses(
  a: Side,
  b: Side,
  analysis: Analysis,
  usages: [Usage],
  guard: Guard,
) {
  require gathering.collide(a, b, analysis) and guard.fits(usages)
  require any usage in usages { usage.keeps(a, analysis) }
  require any usage in usages { usage.keeps(b, analysis) }
  claim if races.is_unguarded_collision(a, b, analysis) { guard is :lapsed(_, _) | :unguarded }
  claim if guard is :guarded(locks) {
    every lock in locks { a.held.has(lock) }
  }
}

// `usages` are those of one variable.
pub fn infer(usages: [Usage], edit effort: Effort) -> Guard {
  // A variable is called safe exactly when it has no race.
  claim if succeeds {
    result.is_safe() == every a in usages {
      every b in usages { not is_race(a, b) }
    }
  }

  // It's said to need no lock exactly when no two accesses conflict.
  claim if succeeds {
    (result is :unused | :unneeded) == every a in usages {
      every b in usages { not is_conflict(a, b) }
    }
  }

  claim if succeeds and result is :guarded(locks) { locks.size > 0 }
  claim if succeeds and result is :guarded(locks) {
    every a in usages {
      every b in usages {
        if is_conflict(a, b) {
          every lock in locks { a.held.has(lock) }
        }
      }
    }
  }

  if usages.is_empty() { return :unused }
  contested = find_contested(usages, edit effort)
  if contested.is_empty() { return :unneeded }
  common = lock_set.certainly_held(contested.map(usage => copy usage.held))

  // Both sides of a conflict are contested, so both hold the common locks.
  prove every a in usages {
    every b in usages {
      if is_conflict(a, b) {
        every lock in common { a.held.has(lock) and b.held.has(lock) }
      }
    }
  }

  if common.first() is some(lock) {
    // The first of them is enough to rule out a race.
    prove common.has(lock)
    return :guarded(common)
  }

  if not usages.any(a => usages.any(b => is_race(a, b))) { return :pairwise }

  (lock, missing_at) = likeliest(contested) else return :unguarded
  :lapsed(lock, missing_at)
}

fn find_contested(usages: [Usage], edit effort: Effort) -> List<Usage> {
  claim if succeeds {
    result == usages.filter(a => usages.any(b => is_conflict(a, b)))
  }

  var contested = List<Usage>()
  is_repeat = gathering.find_repeats(usages)
  for at, usage in usages {
    rival = usages.find_where(other => is_conflict(usage, other))
    if is_repeat[at] { effort.spend((rival else usages.size) / 3) }
    if rival is not none { contested.push(usage) }
  }

  contested
}

// Returns the lock that the most statements always hold, with the statements that don't. A tie goes
// to the one that the most statements ever hold, and then to the one that's declared first.
fn likeliest(contested: [Usage]) -> (LockId, List<SiteId>)? {
  var held_at = Map<SiteId, List<LockSet>>()
  for usage in contested {
    for site, _ in usage.points { held_at.get_or_insert(site, []).push(usage.held) }
  }

  var votes = Map<LockId, Votes>()
  for _, sets in held_at {
    for lock in lock_set.certainly_held(sets) { votes.get_or_insert(lock, Votes {}).always += 1 }
    for lock in lock_set.possibly_held(sets) { votes.get_or_insert(lock, Votes {}).ever += 1 }
  }

  best =
    (try votes.entry_list().max_by(vote => (vote.value.always, vote.value.ever, -vote.key))).key
  (best, held_at.filter((_, sets) => not sets.all(held => held.has(best))).keys().sorted())
}

data Votes { always: Int = 0, ever: Int = 0 }
