// Infers the lock that protects each variable.
//
// Only contested accesses count, which are those that conflict with another. So setting a variable
// up before the threads start, or reading it after they've ended, needs no lock.
import ./budget { Effort }
import ./gathering { Side, Usage }
import ./lock_set { LockSet, separates }
import ./overlap { Analysis }
import ./program { LockId }
import ./races { is_conflict, is_race }
import ./syntax { SiteId }

pub type Guard =
  | unused
  | unneeded               // No access is contested.
  | guarded(List<LockId>)  // Each of these protects every pair of accesses that conflict.
  | pairwise               // No one lock does it, but each pair has one that does.
  | lapsed(Lapse)          // There's a race, but a lock looks intended.
  | unguarded              // There's a race, and no lock is ever held.

// `shared_at` has the contested writes that may hold the lock shared.
pub data Lapse { lock: LockId, missing_at: List<SiteId>, shared_at: List<SiteId> }

pub fn Guard.is_safe(self) -> Bool { self is not (:lapsed(_) | :unguarded) }

// Whether a guard is only called safe if there's no race, and only names locks that protect
// every conflict.
pub spec fn Guard.fits(self, usages: [Usage]) -> Bool {
  every a in usages {
    every b in usages {
      (if is_race(a, b) { self is :lapsed(_) | :unguarded })
        and if is_conflict(a, b) and self is :guarded(locks) {
          every lock in locks { separates(lock, a.held, b.held) }
        }
    }
  }
}

// Returns the guard of each variable, given the Usages of each.
pub fn infer_all(usages: [List<Usage>], edit effort: Effort) -> List<Guard> {
  claim if succeeds {
    result.size == usages.size and every i in 0..usages.size { result[i].fits(usages[i]) }
  }

  var all = List<Guard>()
  for of_variable in usages { all.push(infer(of_variable, edit effort)) }
  all
}

// A guard that fits a variable's Usages fits the accesses that they keep.
pub proof fn fits_kept_accesses(
  a: Side,
  b: Side,
  analysis: Analysis,
  usages: [Usage],
  guard: Guard,
) {
  require gathering.collide(a, b, analysis) and guard.fits(usages)
  require any usage in usages { usage.keeps(a, analysis) }
  require any usage in usages { usage.keeps(b, analysis) }
  claim if races.is_unguarded_collision(a, b, analysis) { guard is :lapsed(_) | :unguarded }
  claim if guard is :guarded(locks) {
    every lock in locks { separates(lock, a.held, b.held) }
  }
}

// `usages` are those of one variable.
pub fn infer(usages: [Usage], edit effort: Effort) -> Guard {
  // A variable is called safe exactly when it has no race.
  claim if succeeds {
    result.is_safe() == every a in usages {
      every b in usages { not is_race(a, b) }
    }
  }

  // It's said to need no lock exactly when no two accesses conflict.
  claim if succeeds {
    (result is :unused | :unneeded) == every a in usages {
      every b in usages { not is_conflict(a, b) }
    }
  }

  claim if succeeds and result is :guarded(locks) { locks.size > 0 }
  claim if succeeds and result is :guarded(locks) {
    every a in usages {
      every b in usages {
        if is_conflict(a, b) {
          every lock in locks { separates(lock, a.held, b.held) }
        }
      }
    }
  }

  // No such lock is left out.
  claim every lock: LockId {
    if succeeds and result is not (:unused | :unneeded) and protects(lock, usages) {
      result is :guarded(locks) and locks.has(lock)
    }
  }

  if usages.is_empty() { return :unused }
  contested = find_contested(usages, edit effort)
  if contested.is_empty() { return :unneeded }
  common = find_protectors(contested, edit effort)

  // Both sides of a conflict are contested.
  prove every lock: LockId { protects(lock, usages) == protects(lock, contested) }

  if common.first() is some(lock) {
    // The first of them is enough to rule out a race.
    prove common.has(lock)
    return :guarded(common)
  }

  if not usages.any(a => usages.any(b => is_race(a, b))) { return :pairwise }

  :lapsed(likeliest(contested) else return :unguarded)
}

spec fn protects(lock: LockId, usages: [Usage]) -> Bool {
  every a in usages {
    every b in usages {
      if is_conflict(a, b) { separates(lock, a.held, b.held) }
    }
  }
}

// The locks that every Usage holds, and that no two which conflict both hold shared.
fn find_protectors(contested: [Usage], edit effort: Effort) -> List<LockId> {
  proved require contested.size > 0
  claim every lock: LockId {
    if succeeds {
      result.has(lock)
        == (protects(lock, contested) and every usage in contested { usage.held.has(lock) })
    }
  }

  var protectors = List<LockId>()
  common = lock_set.certainly_held(contested.map(usage => copy usage.held))
  for at, lock in common {
    invariant every each: LockId {
      protectors.has(each) == (common[..at].has(each) and protects(each, contested))
    }

    if is_protector(lock, contested, edit effort) { protectors.push(lock) }
  }

  protectors
}

fn is_protector(lock: LockId, usages: [Usage], edit effort: Effort) -> Bool {
  proved require every usage in usages { usage.held.has(lock) }
  claim if succeeds { result == protects(lock, usages) }

  readers = usages.filter(usage => not usage.held.exclusive.has(lock))

  // Usually none of them writes, and that saves comparing every pair.
  not readers.any(usage => usage.access.writes) or find_contested(readers, edit effort).is_empty()
}

// Testing two Usages for a conflict looks at no locks, and ends at once if neither writes, so it
// costs less than the step that a test for a race does.
const conflict_tests_per_step = 3

fn find_contested(usages: [Usage], edit effort: Effort) -> List<Usage> {
  claim if succeeds {
    identical(result, usages.filter(a => usages.any(b => is_conflict(a, b))))
  }

  var contested = List<Usage>()
  is_repeat = gathering.find_repeats(usages)
  for at, usage in usages {
    rival = usages.find_where(other => is_conflict(usage, other))
    if is_repeat[at] {
      effort.spend((rival else usages.size) / conflict_tests_per_step)
    }

    if rival is not none { contested.push(usage) }
  }

  contested
}

// Chooses the lock that the most statements always hold, in either mode. A tie goes to the one that
// the most statements ever hold, and then to the one that's declared first.
fn likeliest(contested: [Usage]) -> Lapse? {
  var held_at = Map<SiteId, List<LockSet>>()
  for usage in contested {
    for site, _ in usage.points { held_at.get_or_insert(site, []).push(usage.held) }
  }

  var votes = Map<LockId, Votes>()
  for _, sets in held_at {
    for lock in lock_set.certainly_held(sets) { votes.get_or_insert(lock, Votes {}).always += 1 }
    for lock in lock_set.possibly_held(sets) { votes.get_or_insert(lock, Votes {}).ever += 1 }
  }

  best =
    (try votes.entry_list().max_by(vote => (vote.value.always, vote.value.ever, -vote.key))).key
  shared_writes = contested.filter(usage => usage.access.writes and usage.held.shared.has(best))
  Lapse {
    lock: best,
    missing_at: held_at.filter((_, sets) => not sets.all(held => held.has(best))).keys().sorted(),
    shared_at: Set.of(shared_writes.flat_map(usage => usage.points.keys())).keys().sorted(),
  }
}

data Votes { always: Int = 0, ever: Int = 0 }
