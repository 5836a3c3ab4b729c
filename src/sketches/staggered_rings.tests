// Programs with a ring of three, whose members are started on different branches, or are joined
// before the next one starts. So each two of them may meet although all three can't.
import ../sketches { Call, Line, Name, Sketch, handle_count }
import ./writing { Start, Writer, member_kinds, member_locks, seated }

const seats = 3

// The functions are main, the stages that start members, a member, and one that can be any member.
const stage_count = 3
const member = stage_count + 1
const any_member = stage_count + 2

pub fn from_seed(seed: Int) -> Sketch {
  var parameters = writing.no_parameters(any_member + 1)
  parameters[member] = member_kinds
  Writer(seed, lock_count: 4).program(parameters, (edit writer, function) => {
    if function == 0 { return writer.run_stages() }
    if function == member { return writer.nest(member_locks) }
    if function == any_member {
      return List.filled_by(seats, seat => writer.put_call(seated(member, seat, seats), :called))
    }

    is_gated = function < stage_count and writer.rng.chance(0.9)
    gates: List<Name> = if is_gated { [:global(0)] } else { [] }
    writer.inside(gates, (edit inner) => inner.stage(function))
  })
}

// Stages that come one after another keep the runs few.
fn Writer.run_stages(edit self) -> List<Line> {
  start: Start = if @rng.chance(0.4) { :detached } else { :called }
  [@put_call(Call { function: 1 }, start), @put_call(Call { function: 2 }, :called)]
}

fn Writer.stage(edit self, function: Int) -> List<Line> {
  var lines = List<Line>()
  first = @rng.below(seats)
  count = if function == 1 and @rng.chance(0.5) { 3 } else { 2 }
  for seat in first..first + count {
    lines.append(
      if function == 1 and @rng.chance(0.4) {
        @either(
          (edit one) => one.fill_seat(function, seat),
          (edit other) => other.fill_seat(function, seat + 1),
        )
      } else {
        @fill_seat(function, seat)
      }
    )
  }

  for handle in copy @handles {
    if @rng.chance(0.9) { lines.push(@put_join(handle)) }
  }

  lines
}

// Calls or starts a member or the last stage, and may then join a thread.
fn Writer.fill_seat(edit self, function: Int, seat: Int) -> List<Line> {
  call = match @rng.below(16) {
    0 if function < stage_count => Call { function: stage_count }
    1 => Call { function: any_member }
    else => seated(member, seat % seats, seats)
  }

  if @rng.chance(0.2) { return [@put_call(call, :called)] }
  handle = @rng.below(handle_count)
  spawn = @put_spawn(call, handle, is_added: @rng.chance(0.9))
  if @rng.chance(0.7) { return [spawn] }
  joined = @handles[@rng.below(@handles.size)]
  [spawn, @put_join(joined)]
}
