// Programs that mix downgraded holds with shared ones. There's a worker for each seat of a ring of
// two or three, which takes a gate or two, mostly to downgrade them. It's then the member, or its
// child is.
import ../sketches { Call, Line, Name, Sketch }
import ./writing { Writer, member_kinds, member_locks, seated }

// The functions are main, the workers, and a member of the ring.
const max_workers = 3
const member = max_workers + 1

const gates: List<Name> = [:global(0), :global(5)]

pub fn from_seed(seed: Int) -> Sketch {
  seats = 2 + Int(seed % 3 == 0)
  var parameters = writing.no_parameters(member + 1)
  parameters[member] = member_kinds
  Writer(seed, lock_count: 6).program(parameters, (edit writer, function) => {
    if function == 0 { return writer.start_workers(seats) }
    if function == member { return writer.nest(member_locks) }
    if function > seats { return [] }
    seat = function - 1
    if writer.rng.chance(0.3) {
      writer.either((edit one) => one.work(seat, seats), (edit other) => other.work(seat, seats))
    } else {
      writer.work(seat, seats)
    }
  })
}

// The first thread may work alone beforehand.
fn Writer.start_workers(edit self, seats: Int) -> List<Line> {
  var lines: List<Line> = if @rng.chance(0.4) { @work(@rng.below(seats), seats) } else { [] }
  for function in 1..=seats { lines.push(@put_call(Call { function }, :detached)) }
  lines
}

fn Writer.work(edit self, seat: Int, seats: Int) -> List<Line> {
  locks = gates[..1 + Int(@rng.chance(0.4))]
  is_reader = locks.map(_ => @rng.chance(0.35))
  openings = List.filled_by(locks.size, at => {
    @line("with {if is_reader[at] { "shared " } else { "" }}{locks[at].spelled(:lock)} \{")
  })

  var body = List<Line>()
  is_early = @rng.chance(0.4)
  has_partner = @rng.chance(0.15)
  if is_early { body.push(@put_call(seated(member, seat, seats), :kept)) }
  for at, lock in locks {
    if is_reader[at] {
      @sketch.readers.add(openings[at])
    } else if @rng.chance(0.9) {
      body.push(@put_downgrade(lock))
    }
  }

  if has_partner {
    body.push(@put_call(seated(member, (seat + 1) % seats, seats), :kept))
  }

  if not is_early { body.push(@put_call(seated(member, seat, seats), :called)) }
  if is_early or has_partner { body.push(@put_join(0)) }
  for at, line in reverse openings { body = [@close(line, :holding(locks[at], body))] }
  body
}
