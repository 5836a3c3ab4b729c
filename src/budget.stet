// Limits the work that can take exponential time, and the memory that it keeps. Those are counted,
// and never measured, so a program always gets the same answer.
//
// A step stands for about 8 ns of work. Each module has constants for what its own work costs, in
// steps or in bytes. They're estimates and not exact counts, but they decide which programs are
// refused and which waits are undecided, so changing one changes the tool's answers.
import bitset { BitSet }

// What each kind of work may take. A step is weighed so that this lasts three seconds or a little
// more, since a program that's quicker mustn't run out. slow/limits.sh checks that it isn't too
// long.
pub const max_steps = 400_000_000

pub data Effort { left: Int }
pub data TooHard {}

// The program gets no answer, since its analysis ran out of effort or of room. The function is the
// one with the most sets of locks, or with the most combinations of arguments if it's
// `for_arguments`.
pub data Refusal { function: Text, for_arguments: Bool = false }

// For work that's only counted.
pub fn Effort.unlimited() -> Effort { Effort { left: unlimited_steps } }

const unlimited_steps = 1 << 56

// What an unlimited Effort has spent.
pub fn Effort.used(self) -> Size { unlimited_steps - @left }

// Work that can't be paid for uses up what's left, since it may have been done already.
pub fn Effort.spend(edit self, steps: Size) {
  if steps > @left {
    @left = 0
    fail TooHard {}
  }

  @left -= steps
}

// Pays for work that's been done. If that uses up the effort, the next `spend` fails.
pub fn Effort.charge(edit self, steps: Int) { @left = max(@left - steps, 0) }

// Gives each of `count` jobs a share in turn, and takes back what it doesn't spend. Half of the
// effort is reserved for them equally, so no job can starve another. Each may also use a quarter of
// what's spare, so the most promising should come first.
pub fn Effort.share_out(edit self, count: Size, run: fn(Size, edit Effort)) {
  if count == 0 { return }
  reserved = @left / 2 / count
  for job in 0..count {
    waiting = count - job
    spare = @left - reserved * waiting
    var share = Effort { left: reserved + spare / min(waiting, 4) }
    @left -= share.left
    run(job, edit share)
    @left += share.left
  }
}

// What all of the analyses may keep, between them. The counts are rough, so this is midway between
// the 1 GB in which a program has to be answered and the 2 GB that the tool mustn't pass.
pub const max_bytes = 1_400_000_000

// The bytes that are left of that. Each analysis starts from what the ones that it needs have left.
pub data Room { left: Int }

// The count is negative for what's given back.
pub fn Room.fill(edit self, bytes: Int) {
  @left -= bytes
  if @left < 0 { fail TooHard {} }
}

// For the last analysis in a line, which leaves no room to another.
pub fn Room.must_fit(self, bytes: Int) {
  if bytes > @left { fail TooHard {} }
}

// The size of a number in a list, and of 64 bits of a BitSet.
pub const word_bytes = 8

// What a set keeps on the heap. That goes by its greatest number, however few it has.
pub fn bytes_of(set: BitSet) -> Int { word_bytes * set.key().size }

test "each job gets half of an equal share at least, and they spend no more than there is" (
  total: u32,
  appetites: List<u32>,
) {
  var effort = Effort { left: total }, spent = 0
  effort.share_out(appetites.size, (job, edit share) => {
    expect share.left >= Int(total) / 2 / appetites.size
    before = share.left
    share.spend(appetites[job]) catch _ {}
    spent += before - share.left
  })

  expect effort.left >= 0 and spent + effort.left == total
}
