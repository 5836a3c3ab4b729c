import ./samples { compile }

const lock_count = 5

// Each of the first five locks is both downgraded and taken shared.
fn variants_of_five() -> Variants {
  locks = List.filled_by(lock_count, lock => "m{lock}")
  uses = locks.map(lock => "with {lock} \{ downgrade {lock} } with shared {lock} \{}")
  Variants(Tokens(compile("lock {locks.join(", ")} fn main() \{ {uses.join(" ")} }")))
}

// Holds all five shared, with a token for each bit that's set.
fn variant(bits: Int) -> LockSet {
  var held = LockSet()
  for lock in 0..lock_count {
    held = held.plus(lock, :shared)
    if (bits & (1 << lock)) != 0 { held = held.plus(token_of(lock), :exclusive) }
  }

  held
}

test "past 16 variants at one place, a set loses the tokens that some of the others lack" {
  var variants = variants_of_five(), known = List<LockSet>()
  for bits in 16..32 {
    expect variants.admit(0, variant(bits)) is none
    expect variants.admit_among(known, variant(bits)) is none
    known.push(variant(bits))
  }

  expect variants.admit(0, variant(3)) == variant(0)
  expect variants.admit_among(known, variant(3)) == variant(0)

  // Another place has a limit of its own, and so does a set with other locks.
  expect variants.admit(1, variant(3)) is none
  expect variants.admit(0, variant(3).minus(4)) is none
  expect variants.admit_among(known, variant(3).minus(4)) is none
}
