// Tells a downgraded hold from one that began shared, which matters for rings alone.
//
// Whoever takes a lock exclusively gets its token too, and keeps that through a downgrade. A token
// is an exclusive hold of a lock that no statement names, so all that goes for locks keeps two
// holds of it apart, and lets a child run under one.
import bitset { BitSet }
import ./lock_set { LockSet, is_real, is_token, real_lock, token_of }
import ./program { LockId, Program }
import ./syntax { Mode }

pub type Tokens {
  downgraded: BitSet = BitSet(),  // The locks that have a token.
  mixed: BitSet = BitSet(),       // Those of them that are also taken shared.
}

pub fn Tokens.for_no_lock() -> Tokens { Tokens {} }

pub fn Tokens.new(code: Program) -> Tokens {
  var tokens = Tokens {}
  for function in code.functions {
    for node in function.nodes {
      if node.action is :downgrade(lock) { tokens.downgraded.add(lock) }
      if node.action is :acquire(lock, :shared) { tokens.mixed.add(lock) }
    }
  }

  tokens.mixed.retain_all(tokens.downgraded)
  tokens
}

// Keeps the tokens of just these locks.
pub fn Tokens.restrict(edit self, locks: BitSet) {
  @downgraded.retain_all(locks)
  @mixed.retain_all(locks)
}

pub fn Tokens.is_empty(self) -> Bool { @downgraded.is_empty() }

pub fn Tokens.after_taking(self, held: LockSet, lock: LockId, mode: Mode) -> LockSet {
  after = held.plus(lock, mode)
  if mode is :exclusive and @downgraded.has(lock) {
    after.plus(token_of(lock), mode)
  } else {
    after
  }
}

pub fn Tokens.after_releasing(self, held: LockSet, lock: LockId) -> LockSet {
  if @downgraded.has(lock) { held.minus(lock).minus(token_of(lock)) } else { held.minus(lock) }
}

// Limits how many variants one place has, which are sets that differ in just their tokens.
pub type Variants {
  mixed: BitSet,  // The locks that may be held shared both with and without a token.
  admitted: Map<(Size, LockSet), List<LockSet>> = Map(),  // By place, and the set without tokens.
}

pub fn Variants.new(tokens: Tokens) -> Variants { Variants { mixed: tokens.mixed } }

// Most programs have no lock that's both downgraded and taken shared, and so no variants.
pub fn Variants.are_possible(self) -> Bool { not @mixed.is_empty() }

// Takes a set that's new to a place, such as a function's entry. Returns one with fewer tokens to
// use there instead, or none if this one can stay, and remembers whichever is used.
pub fn Variants.admit(edit self, place: Size, held: LockSet) -> LockSet? {
  if not @are_possible() { return none }
  edit variants = @admitted.get_or_insert((place, held.without_tokens()), [])
  kept = limited(held, variants, @mixed)
  variants.push_unique(kept)
  if kept == held { none } else { kept }
}

// The same for a place that remembers its own sets, as each node does.
pub fn Variants.admit_among(self, known: [LockSet], held: LockSet) -> LockSet? {
  if not @are_possible() { return none }
  plain = held.without_tokens()
  kept = limited(held, known.filter(set => set.is_variant_of(plain)), @mixed)
  if kept == held { none } else { kept }
}

// With n locks that may each be downgraded or shared, one set has 2^n variants. So past the first
// few, a variant keeps only the tokens that all the others have. Those may dwindle one by one, so
// in the end it keeps none that can vary. That comes sooner for a large set.
const max_exact_variants = 16
const max_variants = 48
const max_locks_in_variants = 4000

// Returns the set to take in place of a new one, given the variants of it that its place has.
fn limited(held: LockSet, variants: [LockSet], mixed: BitSet) -> LockSet {
  // Dropping a token can only let more threads in, so it never hides a deadlock.
  claim every lock: LockId {
    every mode: Mode {
      (if result.has_as(lock, mode) { held.has_as(lock, mode) })
        and if is_real(lock) and held.has_as(lock, mode) { result.has_as(lock, mode) }
    }
  }

  is_full = variants.size >= max_variants or variants.size * held.size() >= max_locks_in_variants
  if variants.size < max_exact_variants and not is_full { return held }
  held.filter(lock => {
    not is_token(lock)
      or not mixed.has(real_lock(lock))
      or (not is_full and variants.all(variant => variant.has(lock)))
  })
}
