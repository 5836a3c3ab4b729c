// Programs that start a few kinds of thread several times over, on branches and in handles that
// they may replace, and join them inside locks. In every other one, a thread may start its own
// kind.
import ../sketches { Call, Line, Sketch }
import ./writing { Writer }

// The functions are main and the workers.
const worker_count = 3

pub fn from_seed(seed: Int) -> Sketch {
  parameters = writing.no_parameters(1 + worker_count)
  Writer(seed, lock_count: 3).program(parameters, (edit writer, function) => {
    lowest = if seed % 2 == 1 and function > 0 { function } else { function + 1 }
    if function == 0 {
      writer.start_and_join(lowest)
    } else if lowest <= worker_count and writer.rng.chance(0.5) {
      writer.either((edit one) => one.start_and_join(lowest), (edit other) => other.take_locks())
    } else {
      writer.take_locks()
    }
  })
}

fn Writer.take_locks(edit self) -> List<Line> { @nest(@some_locks(1 + @rng.below(2))) }

// Starts functions from `lowest` on, sometimes inside a lock, and joins a handle.
fn Writer.start_and_join(edit self, lowest: Int) -> List<Line> {
  locks = @some_locks(Int(lowest == 1 or @rng.chance(0.5)))
  outside = if @rng.chance(0.25) { locks.size } else { 0 }
  @inside(locks[..outside], (edit writer) => {
    var lines = writer.start_some(lowest)
    lines.append(
      if writer.rng.chance(0.6) {
        writer.either(
          (edit one) => one.start_some(lowest),
          (edit other) => other.start_some(lowest),
        )
      } else {
        writer.start_some(lowest)
      }
    )

    handle = writer.rng.choice(writer.handles) else return lines
    lines + writer.inside(locks[outside..], (edit inner) => [inner.put_join(handle)])
  })
}

fn Writer.start_some(edit self, lowest: Int) -> List<Line> {
  List.filled_by([0, 1, 1, 1, 2][@rng.below(5)], _ => {
    call = Call { function: lowest + @rng.below(1 + worker_count - lowest) }
    if @rng.chance(0.35) { return @put_call(call, :detached) }
    (handle, is_added) = (Int(@rng.chance(0.15)), @rng.chance(0.3))
    @put_spawn(call, handle, is_added)
  })
}
