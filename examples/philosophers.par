// Each philosopher takes the left fork and then the right, so all three can end up waiting.
shared meals
lock fork1, fork2, fork3, tally

fn philosopher(lock left, lock right) {
  while ? {
    acquire left
    acquire right
    with tally { meals += 1 }
    release right
    release left
  }
}

fn main() {
  spawn philosopher(fork1, fork2)
  spawn philosopher(fork2, fork3)
  spawn philosopher(fork3, fork1)
}
