// Programs of nested locks, spawns and joins, with no variables. They're rich in cycles of any
// shape.
import ../sketches { Line, Sketch, handle_count }
import ./writing { Scope, Writer }

const function_count = 5
const lock_count = 4

pub fn from_seed(seed: Int, has_parameters: Bool) -> Sketch {
  var start = Writer(seed, lock_count, is_tidy: seed % 4 != 0)
  parameters = if has_parameters {
    start.some_parameters(function_count, [:lock])
  } else {
    writing.no_parameters(function_count)
  }

  start.program(parameters, (edit writer, function) => {
    var body = writer.piece(Scope { function })
    if function == 0 or writer.rng.chance(0.5) { body.append(writer.piece(Scope { function })) }
    body
  })
}

// Writes a few statements. The first functions mostly start threads, often inside m0, and the last
// ones mostly take two locks.
fn Writer.piece(edit self, scope: Scope) -> List<Line> {
  inner = Scope { ..scope, depth: scope.depth + 1 }
  later = function_count - 1 - scope.function
  is_busy =
    (later > 0 or @rng.chance(0.1)) and @rng.chance(1.0 - 0.17 * F64(scope.function + scope.depth))
  if not is_busy { return @take_locks(scope, 2) }

  function = if later > 0 { scope.function + 1 + @rng.below(later) } else { 1 + @rng.below(4) }
  call = @some_call(scope, function)
  gate = @name(scope, :lock, if @rng.chance(0.7) { 0 } else { @rng.below(lock_count) })
  match @rng.below(20) {
    0..=4 => @fork(inner, function)
    5..=11 if not scope.held.has(gate) => @inside([gate], (edit writer) => {
      gated = Scope { ..inner, held: scope.held + [gate] }
      if writer.rng.chance(0.7) { writer.fork(gated, function) } else { writer.piece(gated) }
    })
    12..=14 => [@put_call(call, :detached)]
    15 => @either((edit one) => one.piece(inner), (edit other) => other.piece(inner))
    16 if not @sketch.is_tidy => [
      @put("release {gate.spelled(:lock)}", :release(gate)),
      @put("acquire {gate.spelled(:lock)}", :acquire(gate)),
    ]
    else => [@put_call(call, :called)]
  }
}

// A spawn, perhaps something beside the new thread, and a join that may be skipped.
fn Writer.fork(edit self, scope: Scope, function: Int) -> List<Line> {
  handle = @rng.below(handle_count)
  is_added = @rng.chance(0.7)
  var lines: List<Line> = [@put_spawn(@some_call(scope, function), handle, is_added)]
  if @rng.chance(0.6) { lines.append(@piece(scope)) }

  lock = @name(scope, :lock, @rng.below(lock_count))
  roll = @rng.below(10)
  if roll > 1 or scope.held.has(lock) { return lines + [@put_join(handle)] }
  line = @line(if roll == 0 { "if ? \{" } else { "with {lock.spelled(:lock)} \{" })
  body: List<Line> = [@put_join(handle)]
  lines + [@close(line, if roll == 0 { :choose(body, []) } else { :holding(lock, body) })]
}

fn Writer.take_locks(edit self, scope: Scope, count: Int) -> List<Line> {
  global = if @rng.chance(0.8) { 1 + @rng.below(2) } else { @rng.below(lock_count) }
  lock = @name(scope, :lock, global)
  if count == 0 or scope.held.size >= lock_count { return [] }
  if scope.held.has(lock) { return @take_locks(scope, count) }
  @inside([lock], (edit writer) => {
    writer.take_locks(Scope { ..scope, held: scope.held + [lock] }, count - 1)
  })
}
