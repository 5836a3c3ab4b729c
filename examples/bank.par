// Two clerks take the same locks in opposite orders, and one counts without a lock.
shared balance, fee, visits
lock till, ledger

fn count() { visits += 1 }

fn deposit() {
  with till {
    with ledger { balance += 10; count() }
  }
}

fn withdraw() {
  with ledger {
    with till { balance -= 10 + fee }
  }
  count()
}

fn main() {
  fee = 1
  clerks = spawn deposit()
  clerks += spawn withdraw()
  join clerks
  let closing = balance
}
