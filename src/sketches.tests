// Makes small random programs, both as text for the tool and as data for the explorer.
import random

const function_count = 4
const variable_count = 2
const lock_count = 3
pub const handle_count = 2

// There's one statement on a line, so a line's number identifies it.
pub type Line = Int

pub type Statement =
  | look(variable: Int)
  | change(variable: Int)
  | acquire(lock: Int)
  | release(lock: Int)
  | holding(lock: Int, body: List<Line>)
  | call(function: Int)
  | spawn(function: Int, handle: Int?, is_added: Bool)
  | join(handle: Int)
  | choose(then: List<Line>, otherwise: List<Line>)
  | repeat(body: List<Line>)
  | leave_loop
  | next_round
  | leave_function

// Function 0 is main. A tidy program only takes locks by `with`.
pub data Sketch {
  is_tidy: Bool,
  text: List<Text> = [],
  statements: Map<Line, Statement> = Map(),
  headings: List<Line> = [],
  bodies: List<List<Line>> = [],
}

data Scope { function: Int, depth: Int = 0, is_in_loop: Bool = false, held: List<Int> = [] }

type Writer { rng: random.Rng, sketch: Sketch, handles: List<Int> = [] }

pub fn from_seed(seed: Int) -> Sketch {
  var writer = Writer { rng: random.new(seed), sketch: Sketch { is_tidy: seed % 3 != 0 } }
  _ = writer.line("shared v0, v1 lock m0, m1, m2")
  for function in 0..function_count {
    writer.handles.clear()
    writer.heading(function)
    body = writer.block(Scope { function })
    writer.sketch.bodies.push(body)
  }

  writer.sketch
}

pub fn function_name(function: Int) -> Text {
  if function == 0 { "main" } else { "f{function}" }
}

fn Writer.line(edit self, text: Str) -> Line {
  @sketch.text.push(text)
  @sketch.text.size
}

fn Writer.heading(edit self, function: Int) {
  line = @line("fn {function_name(function)}() \{")
  @sketch.headings.push(line)
}

fn Writer.block(edit self, scope: Scope) -> List<Line> {
  size = if scope.depth > 0 { 1 + @rng.below(2) } else if scope.function == 0 { 5 } else { 2 }
  var body = List<Line>()
  for _ in 0..size {
    line = @sketch.text.size + 1
    statement = @statement(scope)
    @sketch.statements[line] = statement
    body.push(line)
  }

  _ = @line("}")
  body
}

fn Writer.statement(edit self, scope: Scope) -> Statement {
  inner = Scope { ..scope, depth: scope.depth + 1 }
  can_nest = scope.depth < 3
  lock = @rng.below(lock_count)
  variable = @rng.below(variable_count)

  // Most calls go to a later function, so that most programs can be explored to the end.
  later = function_count - 1 - scope.function
  can_call = later > 0 or @rng.chance(0.05)
  function = if later > 0 {
    scope.function + 1 + @rng.below(later)
  } else {
    @rng.below(function_count)
  }

  roll = if scope.function == 0 and scope.depth == 0 and @rng.chance(0.3) {
    0
  } else {
    @rng.below(24)
  }

  match roll {
    0..=2 if can_call => @spawn(function)
    3..=4 if can_call => @simple("{function_name(function)}()", :call(function))
    5..=7 if @rng.choice(@handles) is some(handle) => @simple("join t{handle}", :join(handle))
    8..=14 if can_nest and not scope.held.has(lock) => {
      _ = @line("with m{lock} \{")
      :holding(lock, @block(Scope { ..inner, held: scope.held + [lock] }))
    }
    15 if can_nest => {
      _ = @line("if ? \{")
      then = @block(inner)
      _ = @line("else \{")
      :choose(then, @block(inner))
    }
    16 if can_nest => {
      _ = @line("while ? \{")
      :repeat(@block(Scope { ..inner, is_in_loop: true }))
    }
    17..=18 if not @sketch.is_tidy => @simple("acquire m{lock}", :acquire(lock))
    19 if not @sketch.is_tidy => @simple("release m{lock}", :release(lock))
    20 if scope.is_in_loop => @simple("break", :leave_loop)
    21 if scope.is_in_loop => @simple("continue", :next_round)
    22 if scope.depth > 0 => @simple("return", :leave_function)
    _ if @rng.chance(0.5) => @simple("let seen = v{variable}", :look(variable))
    else => @simple("v{variable} += 1", :change(variable))
  }
}

fn Writer.spawn(edit self, function: Int) -> Statement {
  spawn = "spawn {function_name(function)}()"
  if @rng.chance(0.15) { return @simple(spawn, :spawn(function, none, false)) }
  handle = @rng.below(handle_count)
  is_added = @rng.chance(0.5)
  @handles.push_unique(handle)
  operator = if is_added { "+=" } else { "=" }
  @simple("t{handle} {operator} {spawn}", :spawn(function, handle, is_added))
}

fn Writer.simple(edit self, text: Str, take statement: Statement) -> Statement {
  _ = @line(text)
  statement
}

const tangle_function_count = 5
const tangle_lock_count = 4

// A tangle has no variables. It's nested locks, spawns and joins, so it's rich in cycles.
pub fn tangle_from_seed(seed: Int) -> Sketch {
  var writer = Writer { rng: random.new(seed), sketch: Sketch { is_tidy: seed % 4 != 0 } }
  _ = writer.line("lock m0, m1, m2, m3")
  for function in 0..tangle_function_count {
    writer.heading(function)
    var body = writer.knot(Scope { function })
    if function == 0 or writer.rng.chance(0.5) { body.append(writer.knot(Scope { function })) }
    _ = writer.line("}")
    writer.sketch.bodies.push(body)
  }

  writer.sketch
}

// Writes a few statements of a tangle. The first functions mostly start threads, often inside m0,
// and the last ones mostly take two locks.
fn Writer.knot(edit self, scope: Scope) -> List<Line> {
  inner = Scope { ..scope, depth: scope.depth + 1 }
  later = tangle_function_count - 1 - scope.function
  is_busy =
    (later > 0 or @rng.chance(0.1)) and @rng.chance(1.0 - 0.17 * F64(scope.function + scope.depth))
  if not is_busy { return @nested_locks(scope.held, 2) }

  function = if later > 0 { scope.function + 1 + @rng.below(later) } else { 1 + @rng.below(4) }
  call = "{function_name(function)}()"
  gate = if @rng.chance(0.7) { 0 } else { @rng.below(tangle_lock_count) }
  match @rng.below(20) {
    0..=4 => @fork(inner, function)
    5..=11 if not scope.held.has(gate) => {
      line = @line("with m{gate} \{")
      gated = Scope { ..inner, held: scope.held + [gate] }
      body = if @rng.chance(0.7) { @fork(gated, function) } else { @knot(gated) }
      [@close(line, :holding(gate, body))]
    }
    12..=14 => [@put("spawn {call}", :spawn(function, none, false))]
    15 => {
      line = @line("if ? \{")
      then = @knot(inner)
      _ = @line("} else \{")
      otherwise = @knot(inner)
      [@close(line, :choose(then, otherwise))]
    }
    16 if not @sketch.is_tidy => [
      @put("release m{gate}", :release(gate)),
      @put("acquire m{gate}", :acquire(gate)),
    ]
    else => [@put(call, :call(function))]
  }
}

// A spawn, perhaps something beside the new thread, and a join that may be skipped.
fn Writer.fork(edit self, scope: Scope, function: Int) -> List<Line> {
  handle = @rng.below(handle_count)
  is_added = @rng.chance(0.7)
  operator = if is_added { "+=" } else { "=" }
  spawn = "t{handle} {operator} spawn {function_name(function)}()"
  var lines: List<Line> = [@put(spawn, :spawn(function, handle, is_added))]
  if @rng.chance(0.6) { lines.append(@knot(scope)) }

  lock = @rng.below(tangle_lock_count)
  roll = @rng.below(10)
  if roll > 1 or scope.held.has(lock) { return lines + [@put("join t{handle}", :join(handle))] }
  line = @line(if roll == 0 { "if ? \{" } else { "with m{lock} \{" })
  body: List<Line> = [@put("join t{handle}", :join(handle))]
  lines + [@close(line, if roll == 0 { :choose(body, []) } else { :holding(lock, body) })]
}

fn Writer.nested_locks(edit self, held: [Int], count: Int) -> List<Line> {
  lock = if @rng.chance(0.8) { 1 + @rng.below(2) } else { @rng.below(tangle_lock_count) }
  if count == 0 or held.size == tangle_lock_count { return [] }
  if held.has(lock) { return @nested_locks(held, count) }
  line = @line("with m{lock} \{")
  body = @nested_locks(held + [lock], count - 1)
  [@close(line, :holding(lock, body))]
}

fn Writer.put(edit self, text: Str, take statement: Statement) -> Line {
  line = @line(text)
  @sketch.statements[line] = statement
  line
}

// Ends the block of the statement that began at `line`.
fn Writer.close(edit self, line: Line, take statement: Statement) -> Line {
  _ = @line("}")
  @sketch.statements[line] = statement
  line
}
