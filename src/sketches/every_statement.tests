// Programs with every kind of statement, which test the races, guards, misuses and listings.
import ../sketches { Kind, Line, Sketch, handle_count }
import ./writing { Scope, Writer }

const function_count = 4
const variable_count = 2
const lock_count = 3

// A program that has parameters also reads variables in its conditions and assignments.
pub fn from_seed(seed: Int, has_parameters: Bool) -> Sketch {
  var start = Writer(seed, lock_count, variable_count, is_tidy: seed % 3 != 0)
  parameters = if has_parameters {
    start.some_parameters(function_count, Kind.all)
  } else {
    writing.no_parameters(function_count)
  }

  start.program(parameters, (edit writer, function) => writer.block(Scope { function }))
}

fn Writer.block(edit self, scope: Scope) -> List<Line> {
  size = if scope.depth > 0 { 1 + @rng.below(2) } else if scope.function == 0 { 5 } else { 2 }
  List.filled_by(size, _ => @statement(scope))
}

fn Writer.statement(edit self, scope: Scope) -> Line {
  inner = Scope { ..scope, depth: scope.depth + 1 }
  can_nest = scope.depth < 3
  lock = @name(scope, :lock, @rng.below(lock_count))
  variable = @name(scope, :value, @rng.below(variable_count))

  // Most calls go to a later function, so that most programs can be explored to the end.
  later = function_count - 1 - scope.function
  can_call = later > 0 or @rng.chance(0.05)
  function = if later > 0 {
    scope.function + 1 + @rng.below(later)
  } else {
    @rng.below(function_count)
  }

  roll = if scope.function == 0 and scope.depth == 0 and @rng.chance(0.3) {
    0
  } else {
    @rng.below(24)
  }

  match roll {
    0..=2 if can_call => @spawn(scope, function)
    3..=4 if can_call => @put_call(@some_call(scope, function), :called)
    5..=7 if @rng.choice(@handles) is some(handle) => @put_join(handle)
    8..=14 if can_nest and not scope.held.has(lock) => {
      line = @line("with {lock.spelled(:lock)} \{")
      @close(line, :holding(lock, @block(Scope { ..inner, held: scope.held + [lock] })))
    }
    15 if can_nest => {
      line = @line("if {@value(scope, "?")} \{")
      then = @block(inner)
      _ = @line("}")
      _ = @line("else \{")
      @close(line, :choose(then, @block(inner)))
    }
    16 if can_nest => {
      line = @line("while {@value(scope, "?")} \{")
      @close(line, :repeat(@block(Scope { ..inner, is_in_loop: true })))
    }
    17..=18 if not @sketch.is_tidy => @put("acquire {lock.spelled(:lock)}", :acquire(lock))
    19 if not @sketch.is_tidy => @put("release {lock.spelled(:lock)}", :release(lock))
    20 if scope.is_in_loop => @put("break", :leave_loop)
    21 if scope.is_in_loop => @put("continue", :next_round)
    22 if scope.depth > 0 => @put("return", :leave_function)
    _ if @rng.chance(0.5) => @put("let seen = {@use(variable)}", :step)
    else => @put("{@use(variable, writes: true)} += {@value(scope, "1")}", :step)
  }
}

fn Writer.spawn(edit self, scope: Scope, function: Int) -> Line {
  call = @some_call(scope, function)
  if @rng.chance(0.15) { return @put_call(call, :detached) }
  handle = @rng.below(handle_count)
  @put_spawn(call, handle, is_added: @rng.chance(0.5))
}

// A variable for the next line to read, or else `otherwise`.
fn Writer.value(edit self, scope: Scope, otherwise: Str) -> Text {
  has_parameters = @sketch.parameters.any(kinds => not kinds.is_empty())
  if not has_parameters or @rng.chance(0.5) { return otherwise }
  variable = @name(scope, :value, @rng.below(variable_count))
  @use(variable)
}
