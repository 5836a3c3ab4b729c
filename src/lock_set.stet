// The locks that one thread holds at one moment.
import ./program { LockId }

// The list is kept in order, so that equal sets are equal values. Few locks are held at once, so
// this is smaller than a bit for each of a program's locks.
pub type LockSet { pub readonly locks: List<LockId> }

pub fn LockSet.new() -> LockSet { LockSet { locks: [] } }

pub fn LockSet.has(self, lock: LockId) -> Bool { @locks.has(lock) }

pub fn LockSet.plus(self, lock: LockId) -> LockSet {
  claim every other: LockId {
    result.locks.has(other) == (other == lock or @locks.has(other))
  }

  var locks = copy @locks
  locks.push_unique(lock)
  locks.sort()
  LockSet { locks }
}

pub fn LockSet.minus(self, lock: LockId) -> LockSet {
  claim every other: LockId {
    result.locks.has(other) == (other != lock and @locks.has(other))
  }

  LockSet { locks: @locks.filter(held => held != lock) }
}

pub fn LockSet.union(self, other: LockSet) -> LockSet {
  var locks = @locks + other.locks
  locks.sort()
  locks.dedup()
  LockSet { locks }
}

pub fn LockSet.filter(self, keeps: fn(LockId) -> Bool) -> LockSet {
  LockSet { locks: @locks.filter(keeps) }
}

pub fn LockSet.shares_a_lock(self, other: LockSet) -> Bool {
  @locks.any(lock => other.locks.has(lock))
}

pub fn LockSet.is_within(self, other: LockSet) -> Bool { @locks.all(lock => other.locks.has(lock)) }

// The locks that are in every one of the sets, if there are any sets.
pub fn certainly_held(sets: [LockSet]) -> List<LockId> {
  claim every lock: LockId {
    result.has(lock) == (sets.size > 0 and every set in sets { set.locks.has(lock) })
  }

  first = sets.first() else return []
  first.locks.filter(lock => sets.all(set => set.has(lock)))
}

// The locks that are in at least one of the sets.
pub fn possibly_held(sets: [LockSet]) -> List<LockId> {
  claim every lock: LockId {
    result.has(lock) == any set in sets { set.locks.has(lock) }
  }

  var locks = sets.flat_map(set => copy set.locks)
  locks.sort()
  locks.dedup()
  locks
}

// Whether `set` is just a union of sets that are already known to reach the same place. If so, it
// can be dropped: fewer locks keep fewer threads out, so whatever can go wrong while one of its
// locks is held can also go wrong under one of the smaller sets. Without this, n locks that may
// each be held would make 2^n sets.
pub fn is_redundant(set: LockSet, known: [LockSet]) -> Bool {
  // Whatever doesn't share a lock with a dropped set doesn't share one with a kept set either, and
  // there's such a kept set for each of the dropped one's locks.
  claim if result {
    every other: LockSet {
      if not set.shares_a_lock(other) {
        (any kept in known { not kept.shares_a_lock(other) }) and every lock in set.locks {
          any kept in known { kept.has(lock) and not kept.shares_a_lock(other) }
        }
      }
    }
  }

  parts = known.filter(part => part.is_within(set))
  not parts.is_empty() and set.locks.all(lock => parts.any(part => part.has(lock)))
}
