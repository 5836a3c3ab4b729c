// The locks that one thread holds at one moment, each in its mode.
import ./budget { Effort }
import ./program { LockId }
import ./syntax { Mode }

// A set may also have tokens, which are the made-up locks that tokens.stet explains. They're
// numbered from here on, since no program has this many locks.
const first_token: LockId = 1 << 40

pub fn is_token(lock: LockId) -> Bool { lock >= first_token }

// Whether it's one of the program's own locks. The claims use this in place of `is_token`.
pub spec fn is_real(lock: LockId) -> Bool { lock < first_token }

pub fn token_of(lock: LockId) -> LockId { first_token + lock }

// The lock that a token goes with, or else the lock itself.
pub fn real_lock(lock: LockId) -> LockId { lock % first_token }

// The lists are kept in order, so that equal sets are equal values. Few locks are held at once, so
// this is smaller than a bit for each of a program's locks.
pub type LockSet { pub readonly exclusive: List<LockId>, pub readonly shared: List<LockId> }

pub fn LockSet.new() -> LockSet { LockSet { exclusive: [], shared: [] } }

// Whether the lock is held in either mode.
pub fn LockSet.has(self, lock: LockId) -> Bool {
  // Other claims rest on this function, so this spells out what it means.
  claim result == (@has_as(lock, :exclusive) or @has_as(lock, :shared))

  @exclusive.has(lock) or @shared.has(lock)
}

pub spec fn LockSet.has_as(self, lock: LockId, mode: Mode) -> Bool {
  match mode {
    :exclusive => @exclusive.has(lock)
    :shared => @shared.has(lock)
  }
}

pub fn LockSet.size(self) -> Int { @exclusive.size + @shared.size }

// The headers of a set's two lists.
const empty_set_bytes = 48

// Roughly what it takes to keep this set.
pub fn LockSet.bytes(self) -> Int { empty_set_bytes + budget.word_bytes * @size() }

// Goes through the program's own locks, in order, each with its mode. Those are all that a report
// can speak of.
pub fn LockSet.map_holds<T>(self, describe: fn(LockId, Mode) -> T) -> List<T> {
  @locks()
    .filter(lock => not is_token(lock))
    .map(lock => describe(lock, if @shared.has(lock) { :shared } else { :exclusive }))
}

// The locks of both modes, in order, and then any tokens.
pub fn LockSet.locks(self) -> List<LockId> {
  claim every lock: LockId { result.has(lock) == @has(lock) }

  if @shared.is_empty() { @exclusive } else { merged(@exclusive, @shared) }
}

pub fn LockSet.plus(self, lock: LockId, mode: Mode) -> LockSet {
  claim every other: LockId {
    every its_mode: Mode {
      result.has_as(other, its_mode)
        == ((other == lock and its_mode == mode) or @has_as(other, its_mode))
    }
  }

  match mode {
    :exclusive => LockSet { exclusive: merged(@exclusive, [lock]), shared: @shared }
    :shared => LockSet { exclusive: @exclusive, shared: merged(@shared, [lock]) }
  }
}

pub fn LockSet.minus(self, lock: LockId) -> LockSet {
  claim every other: LockId {
    every mode: Mode {
      result.has_as(other, mode) == (other != lock and @has_as(other, mode))
    }
  }

  @filter(held => held != lock)
}

// The same locks, with this one shared if it was exclusive.
pub fn LockSet.downgraded(self, lock: LockId) -> LockSet {
  // No lock is given up or gained, and no other changes its mode.
  claim every other: LockId {
    result.has(other) == @has(other)
      and if other != lock {
        every mode: Mode { result.has_as(other, mode) == @has_as(other, mode) }
      }
  }

  // The lock no longer keeps a reader out, and still keeps a writer out.
  claim every other: LockSet {
    separates(lock, result, other) == (@has(lock) and other.has_as(lock, :exclusive))
  }

  if @exclusive.has(lock) { @minus(lock).plus(lock, :shared) } else { self }
}

// A lock that the two have in different modes is in both of the result's lists.
pub fn LockSet.union(self, other: LockSet) -> LockSet {
  LockSet { exclusive: merged(@exclusive, other.exclusive), shared: merged(@shared, other.shared) }
}

fn merged(a: [LockId], b: [LockId]) -> List<LockId> {
  claim every lock: LockId { result.has(lock) == (a.has(lock) or b.has(lock)) }

  var locks = a + b
  locks.sort()
  locks.dedup()
  locks
}

pub fn LockSet.filter(self, keeps: fn(LockId) -> Bool) -> LockSet {
  LockSet { exclusive: @exclusive.filter(keeps), shared: @shared.filter(keeps) }
}

pub fn LockSet.without_tokens(self) -> LockSet { @filter(lock => not is_token(lock)) }

// The same as `@without_tokens() == plain`, without making a set.
pub fn LockSet.is_variant_of(self, plain: LockSet) -> Bool {
  @shared == plain.shared
    and @exclusive[..@exclusive.partition_point(lock => not is_token(lock))] == plain.exclusive
}

// Whether a lock keeps two threads with these sets apart: both hold it, and not both just shared.
pub spec fn separates(lock: LockId, a: LockSet, b: LockSet) -> Bool {
  (a.exclusive.has(lock) or a.shared.has(lock))
    and (b.exclusive.has(lock) or b.shared.has(lock))
    and (a.exclusive.has(lock) or b.exclusive.has(lock))
}

// Whether two threads can't have these sets at once.
pub inline fn LockSet.excludes(self, other: LockSet) -> Bool {
  claim result == any lock: LockId { separates(lock, self, other) }

  // Two readers never keep each other out.
  claim if @exclusive.is_empty() and other.exclusive.is_empty() { not result }

  @exclusive.any(lock => other.has(lock)) or @shared.any(lock => other.exclusive.has(lock))
}

// The same, but pays for the locks that it looks at, beyond a step's worth.
pub inline fn LockSet.excludes_at_cost(self, other: LockSet, edit effort: Effort) -> Bool {
  claim result == any lock: LockId { separates(lock, self, other) }

  if @exclusive.find_where(lock => other.has(lock)) is some(at) {
    if at > 0 { effort.charge(cost_of_seeking(at, other)) }
    return true
  }

  if @size() > free_locks { effort.charge(cost_of_seeking(@size(), other)) }
  @shared.any(lock => other.exclusive.has(lock))
}

// The caller's own step covers seeking this many locks.
const free_locks = 2

// Seeking a lock scans the other set. Comparing two numbers is far quicker than a step, but
// starting a scan takes as long as several comparisons.
const comparisons_per_step = 32
const comparisons_to_start = 8

fn cost_of_seeking(count: Int, set: LockSet) -> Int {
  count * (comparisons_to_start + set.size()) / comparisons_per_step
}

// The first 64 locks of a set, as bits. A list of these can be compared without going to the heap.
pub type Digest { exclusive: u64, all: u64 }

pub fn LockSet.digest(self) -> Digest {
  exclusive = bits_of(@exclusive)
  Digest { exclusive, all: exclusive | bits_of(@shared) }
}

fn bits_of(locks: [LockId]) -> u64 {
  var bits: u64 = 0
  for lock in locks {
    if lock < 64 { bits |= u64(1) << lock }
  }

  bits
}

// If this is true, then one set excludes the other.
pub fn Digest.excludes(self, other: Digest) -> Bool {
  ((@exclusive & other.all) | (@all & other.exclusive)) != 0
}

// Whether the other has each of these locks in the same mode.
pub fn LockSet.is_within(self, other: LockSet) -> Bool {
  @exclusive.all(lock => other.exclusive.has(lock)) and @shared.all(lock => other.shared.has(lock))
}

// The locks that are in every one of the sets, if there are any sets.
pub fn certainly_held(sets: [LockSet]) -> List<LockId> {
  claim every lock: LockId {
    result.has(lock) == (sets.size > 0 and every set in sets { set.has(lock) })
  }

  first = sets.first() else return []
  first.locks().filter(lock => sets.all(set => set.has(lock)))
}

// The locks that are in at least one of the sets.
pub fn possibly_held(sets: [LockSet]) -> List<LockId> {
  claim every lock: LockId {
    result.has(lock) == any set in sets { set.has(lock) }
  }

  var locks = sets.flat_map(set => set.locks())
  locks.sort()
  locks.dedup()
  locks
}

// Whether `set` is just a union of sets that are already known to reach the same place. If so, it
// can be dropped: fewer locks keep fewer threads out, so whatever can go wrong while one of its
// locks is held can also go wrong under one of the smaller sets. Without this, n locks that may
// each be held would make 2^n sets. Nobody waits for a token, so no smaller set has to have that.
pub fn is_redundant(set: LockSet, known: [LockSet]) -> Bool {
  // Whatever a dropped set doesn't exclude, a kept set doesn't either, and there's such a kept set
  // for each of the dropped one's locks, in its mode.
  claim if result {
    every other: LockSet {
      if not set.excludes(other) {
        (any kept in known { not kept.excludes(other) }) and every lock: LockId {
          every mode: Mode {
            if set.has_as(lock, mode) and is_real(lock) {
              any kept in known { kept.has_as(lock, mode) and not kept.excludes(other) }
            }
          }
        }
      }
    }
  }

  parts = known.filter(part => part.is_within(set))
  not parts.is_empty()
    and set.exclusive.all(lock => is_token(lock) or parts.any(part => part.exclusive.has(lock)))
    and set.shared.all(lock => parts.any(part => part.shared.has(lock)))
}

test "digests exclude each other just when the first 64 locks of their sets do" {
  (lock, other) = (each(0, 63, 64), each(0, 1, 63, 64))
  (a, b) = (LockSet().plus(lock, each(Mode.all)), LockSet().plus(other, each(Mode.all)))
  expect a.digest().excludes(b.digest()) == (lock < 64 and a.excludes(b))
}

test "a set's holds leave out its tokens" {
  plain = LockSet().plus(2, :exclusive).plus(1, :shared)
  held = plain.plus(token_of(1), :exclusive)
  expect held.map_holds((lock, mode) => (lock, mode)) == [(1, :shared), (2, :exclusive)]
  expect held.without_tokens() == plain and held.is_variant_of(plain)
}
