// Locks are taken in both orders, but there's nothing to report.
shared front, back
lock gate, a, b

fn move(lock first, lock second) {
  with first {
    with second { front -= 1; back += 1 }
  }
}

// The workers can't overlap inside the gate.
fn worker() {
  with gate {
    if ? { move(a, b) } else { move(b, a) }
  }
}

fn main() {
  while ? { pool += spawn worker() }
  join pool
  move(b, a)  // Every worker has ended, so this needs no gate.
}
