// Programs with four workers who take up to three locks, often shared, so they have the threads for
// a ring with writers in it. Some take one lock, and leave the rest to a child that they join.
import ../sketches { Call, Line, Sketch }
import ./writing { Writer }

// The functions are main, the workers, and a child for each.
const worker_count = 4

pub fn from_seed(seed: Int) -> Sketch {
  parameters = writing.no_parameters(1 + 2 * worker_count)
  sketch = Writer(seed, lock_count: 3).program(parameters, (edit writer, function) => {
    if function == 0 { return writer.start_workers() }
    if function <= worker_count and writer.rng.chance(0.35) {
      writer.inside(writer.some_locks(1), (edit inner) => {
        [inner.put_call(Call { function: function + worker_count }, :kept), inner.put_join(0)]
      })
    } else {
      writer.nest(writer.some_locks([1, 2, 2, 2, 3][writer.rng.below(5)]))
    }
  })

  sketch.with_readers(seed)
}

// May join some of them on the way. The first thread may be the last of them.
fn Writer.start_workers(edit self) -> List<Line> {
  var lines = List<Line>()
  for function in 1..=worker_count {
    if function == worker_count and @rng.chance(0.5) {
      lines.push(@put_call(Call { function }, :called))
    } else if @rng.chance(0.7) {
      lines.push(@put_call(Call { function }, :detached))
    } else {
      lines.push(@put_call(Call { function }, :kept))
      if @rng.chance(0.3) { lines.push(@put_join(0)) }
    }
  }

  lines
}
