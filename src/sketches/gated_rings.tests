// Programs with a ring of three or four, whose members are started in batches. Each batch has most
// of them, usually inside a gate, so each two may have it by one hold although all of them can't.
import ../sketches { Call, Line, Name, Sketch }
import ./writing { Writer, member_kinds, member_locks, seated }

// The functions are main, the batches, a member of the ring, and a rival that contests the gates.
const batch_count = 3
const member = batch_count + 1
const rival = batch_count + 2

const gates: List<Name> = [:global(0), :global(5)]

pub fn from_seed(seed: Int) -> Sketch {
  seats = if seed % 3 == 0 { 4 } else { 3 }
  var parameters = writing.no_parameters(rival + 1)
  parameters[member] = member_kinds
  Writer(seed, lock_count: 6).program(parameters, (edit writer, function) => {
    if function == 0 { return writer.run_batches(seats) }
    if function == member { return writer.nest(member_locks) }
    if function == rival { writer.nest(gates) } else { writer.batch(function, seats) }
  })
}

// Most batches come one after another, which keeps the runs few.
fn Writer.run_batches(edit self, seats: Int) -> List<Line> {
  var lines: List<Line> = [@put_call(Call { function: rival }, :detached)]
  if @rng.chance(0.2) {
    lines.push(@put_call(seated(member, @rng.below(seats), seats), :detached))
  }

  for function in 1..=batch_count {
    lines.push(@put_call(Call { function }, if @rng.chance(0.05) { :detached } else { :called }))
  }

  lines
}

fn Writer.batch(edit self, function: Int, seats: Int) -> List<Line> {
  absent = if @rng.chance(0.75) { function - 1 } else { @rng.below(seats + 3) }
  var present = List.filled_by(seats, seat => seat).filter(seat => seat != absent)
  @rng.shuffle(edit present)
  locks = match @rng.below(12) {
    0 => gates[..0]
    1 => gates[1..]
    2..=4 => gates[..]
    else => gates[..1]
  }

  @inside(locks, (edit writer) => {
    var lines = List<Line>()
    for at, seat in present {
      is_own = at == present.size - 1 and writer.rng.chance(0.2)
      lines.push(writer.put_call(seated(member, seat, seats), if is_own { :called } else { :kept }))
    }

    if function < batch_count and writer.rng.chance(0.05) {
      lines.push(writer.put_call(Call { function: function + 1 }, :kept))
    }

    if writer.rng.chance(0.95) { lines.push(writer.put_join(0)) }
    lines
  })
}
