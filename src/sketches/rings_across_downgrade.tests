// Programs with a ring of two or three, where some members first take a gate shared. The first
// thread starts and joins them all around its own downgrade of that gate.
import ../sketches { Call, Line, Name, Sketch }
import ./writing { Writer, member_kinds, member_locks, seated }

// A reader is a member that takes the gate shared.
type Function = main | member | reader | downgrader

const gate: Name = :global(0)

pub fn from_seed(seed: Int) -> Sketch {
  Writer(seed, lock_count: 4)
    .program([[], member_kinds, member_kinds, []], (edit writer, function) => {
      match Function.all[function] {
        :main => writer.fill_seats(seats: if seed % 4 == 0 { 2 } else { 3 })
        :member => writer.nest(member_locks)
        :reader => {
          line = writer.line("with shared {gate.spelled(:lock)} \{")
          writer.sketch.readers.add(line)
          inner = writer.nest(member_locks)
          [writer.close(line, :holding(gate, inner))]
        }
        :downgrader => [writer.put_downgrade(gate)]
      }
    })
}

// The early seats are filled before the gate is taken, and those from `turn` on after the
// downgrade.
fn Writer.fill_seats(edit self, seats: Int) -> List<Line> {
  (early, turn) = (@rng.below(seats), seats - Int(@rng.chance(0.2)))
  var lines = List<Line>()
  for seat in 0..early { lines.append(@fill_seat(seat, seats, is_early: true)) }
  lines + @inside([gate], (edit writer) => {
    var held = List<Line>()
    for seat in early..turn { held.append(writer.fill_seat(seat, seats, is_early: false)) }
    held.push(
      if writer.rng.chance(0.5) {
        writer.put_downgrade(gate)
      } else {
        writer.put_call(Call { function: Int(Function.downgrader) }, :called)
      }
    )

    for seat in turn..seats { held.append(writer.fill_seat(seat, seats, is_early: false)) }
    for handle in copy writer.handles { held.push(writer.put_join(handle)) }
    held
  })
}

// Starts a member, perhaps in a branch, and may then join a thread. The early ones are mostly in
// t0.
fn Writer.fill_seat(edit self, seat: Int, seats: Int, is_early: Bool) -> List<Line> {
  branch: Line? = if @rng.chance(0.4) { @line(`if ? {`) } else { none }
  function: Function = if @rng.chance(if is_early { 0.7 } else { 0.2 }) { :reader } else { :member }
  call = seated(Int(function), seat, seats)
  var lines = List<Line>()
  if @rng.chance(0.2) {
    lines.push(@put_call(call, :detached))
  } else {
    handle = Int(is_early == @rng.chance(0.1))
    lines.push(@put_spawn(call, handle, is_added: true))
  }

  if @handles.first() is some(handle) and not is_early and @rng.chance(0.35) {
    lines.push(@put_join(handle))
  }

  if branch is some(line) { [@close(line, :choose(lines, []))] } else { lines }
}
