// What the generators have in common: writing a Sketch a line at a time.
import random
import ../sketches { Call, Kind, Line, Name, Sketch, Statement, Use, function_name }

pub data Writer {
  rng: random.Rng,
  sketch: Sketch,
  lock_count: Int,
  variable_count: Int,
  handles: List<Int> = [],  // Those that the current function has filled so far.
}

pub fn Writer.new(
  seed: Int,
  lock_count: Int,
  variable_count: Int = 0,
  is_tidy: Bool = true,
) -> Writer {
  Writer { rng: random.new(seed), sketch: Sketch { is_tidy }, lock_count, variable_count }
}

// Writes the whole program, which has a function for each list of parameters.
pub fn Writer.program(
  take self,
  parameters: [List<Kind>],
  write_body: fn(edit Writer, Int) -> List<Line>,
) -> Sketch {
  @sketch.parameters = parameters
  variables = List.filled_by(@variable_count, number => "v{number}").join(", ")
  locks = List.filled_by(@lock_count, number => "m{number}").join(", ")
  _ = @line(if @variable_count == 0 { "lock {locks}" } else { "shared {variables} lock {locks}" })
  for function, kinds in parameters {
    names = List.filled_by(kinds.size, at => "{kinds[at].keyword}p{at}")
    heading = @line("fn {function_name(function)}({names.join(", ")}) \{")
    @sketch.headings.push(heading)
    @handles.clear()
    body = write_body(edit self, function)
    @sketch.bodies.push(body)
    _ = @line("}")
  }

  @sketch
}

pub fn no_parameters(function_count: Int) -> List<List<Kind>> { List.filled(function_count, []) }

// Gives each function but main from one to three parameters of these kinds.
pub fn Writer.some_parameters(edit self, function_count: Int, kinds: [Kind]) -> List<List<Kind>> {
  List.filled_by(function_count, function => {
    count = if function > 0 { 1 + @rng.below(3) } else { 0 }
    List.filled_by(count, _ => kinds[@rng.below(kinds.size)])
  })
}

pub fn Writer.line(edit self, text: Str) -> Line {
  @sketch.text.push(text)
  @sketch.text.size
}

// Writes a statement that has no block.
pub fn Writer.put(edit self, text: Str, take statement: Statement) -> Line {
  line = @line(text)
  @sketch.statements[line] = statement
  line
}

// Ends the block of the statement that began at `line`.
pub fn Writer.close(edit self, line: Line, take statement: Statement) -> Line {
  _ = @line("}")
  @sketch.statements[line] = statement
  line
}

// Writes a body inside a `with` for each of the locks.
pub fn Writer.inside(edit self, locks: [Name], write: fn(edit Writer) -> List<Line>) -> List<Line> {
  openings = locks.map(lock => @line("with {lock.spelled(:lock)} \{"))
  var body = write(edit self)
  for at, line in reverse openings { body = [@close(line, :holding(locks[at], body))] }
  body
}

// Takes the locks one inside the other, and does nothing there.
pub fn Writer.nest(edit self, locks: [Name]) -> List<Line> { @inside(locks, (edit _) => []) }

pub fn Writer.either(
  edit self,
  write_then: fn(edit Writer) -> List<Line>,
  write_otherwise: fn(edit Writer) -> List<Line>,
) -> List<Line> {
  line = @line("if ? \{")
  then = write_then(edit self)
  _ = @line("} else \{")
  otherwise = write_otherwise(edit self)
  [@close(line, :choose(then, otherwise))]
}

// A function is called, or spawned with no handle, or added to t0.
pub type Start = called | detached | kept

pub fn Writer.put_call(edit self, call: Call, start: Start) -> Line {
  match start {
    :called => @put(@spelled(call), :call(call))
    :detached => @put("spawn {@spelled(call)}", :spawn(call, none, false))
    :kept => @put_spawn(call, 0, is_added: true)
  }
}

pub fn Writer.put_spawn(edit self, call: Call, handle: Int, is_added: Bool) -> Line {
  @handles.push_unique(handle)
  operator = if is_added { "+=" } else { "=" }
  @put("t{handle} {operator} spawn {@spelled(call)}", :spawn(call, handle, is_added))
}

pub fn Writer.put_join(edit self, handle: Int) -> Line { @put("join t{handle}", :join(handle)) }

pub fn Writer.put_downgrade(edit self, lock: Name) -> Line {
  @put("downgrade {lock.spelled(:lock)}", :downgrade(lock))
}

fn Writer.spelled(self, call: Call) -> Text {
  kinds = @sketch.parameters[call.function]
  arguments = List.filled_by(kinds.size, at => call.arguments[at].spelled(kinds[at]))
  "{function_name(call.function)}({arguments.join(", ")})"
}

// A function that's a member of a ring has these parameters, and takes one inside the other.
pub const member_kinds: List<Kind> = [:lock, :lock]
pub const member_locks: List<Name> = [:parameter(0), :parameter(1)]

// Passes such a function the two locks of one seat in a ring. The ring's locks begin at m1.
pub fn seated(function: Int, seat: Int, seats: Int) -> Call {
  Call { function, arguments: [:global(1 + seat), :global(1 + (seat + 1) % seats)] }
}

// Up to three of m0, m1 and m2. Most of the time they're m0 and m1 in either order.
pub fn Writer.some_locks(edit self, count: Int) -> List<Name> {
  var locks = List.filled_by(if count < 3 and @rng.chance(0.8) { 2 } else { 3 }, lock => lock)
  @rng.shuffle(edit locks)
  locks[..count].map(lock => Name.global(lock))
}

// Where a statement is, and the locks of the `with` blocks around it.
pub data Scope { function: Int, depth: Int = 0, is_in_loop: Bool = false, held: List<Name> = [] }

// Returns this global, or more often a parameter that can stand in for it.
pub fn Writer.name(edit self, scope: Scope, kind: Kind, global: Int) -> Name {
  kinds = copy @sketch.parameters[scope.function]
  fitting = List
    .filled_by(kinds.size, at => at)
    .filter(at => kinds[at] == kind or (kind, kinds[at]) is (:value, :variable))
  if not fitting.is_empty() and @rng.chance(0.7) {
    :parameter(fitting[@rng.below(fitting.size)])
  } else {
    :global(global)
  }
}

// Has the line that's written next use a variable, and returns that variable's name.
pub fn Writer.use(edit self, variable: Name, writes: Bool = false) -> Text {
  @sketch.uses.get_or_insert(@sketch.text.size + 1, []).push(Use { variable, writes })
  variable.spelled(:variable)
}

// Chooses the arguments of a call on the next line.
pub fn Writer.some_call(edit self, scope: Scope, function: Int) -> Call {
  var call = Call { function }, locks = copy scope.held
  for kind in copy @sketch.parameters[function] {
    count = if kind is :lock { @lock_count } else { @variable_count }
    var name = @name(scope, kind, @rng.below(count))
    if kind is :lock {
      // A lock that's held or passed twice would often be taken twice, so that's made rarer.
      for _ in 0..3 {
        if locks.has(name) { name = @name(scope, kind, @rng.below(count)) }
      }

      locks.push(name)
    }

    if kind is :value { _ = @use(name) }
    call.arguments.push(name)
  }

  call
}
