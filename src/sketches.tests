// Makes small random programs, both as text for the tool and as data for the explorer.
import random

const function_count = 4
const variable_count = 2
const lock_count = 3
pub const handle_count = 2

// There's one statement on a line, so a line's number identifies it.
pub type Line = Int

// A lock or a variable. A parameter goes by its position.
pub type Name = global(Int) | parameter(Int)

pub table Kind | prefix: Str | keyword: Str {
  lock         | "m"         | "lock "
  variable     | "v"         | "shared "
  value        | "v"         | ""
}

// The argument for a value is a variable that the caller reads.
pub data Call { function: Int, arguments: List<Name> = [] }

pub type Statement =
  | step  // It does nothing but use variables.
  | acquire(lock: Name)
  | release(lock: Name)
  | downgrade(lock: Name)
  | holding(lock: Name, body: List<Line>)
  | call(Call)
  | spawn(Call, handle: Int?, is_added: Bool)
  | join(handle: Int)
  | choose(then: List<Line>, otherwise: List<Line>)
  | repeat(body: List<Line>)
  | leave_loop
  | next_round
  | leave_function

pub data Use { variable: Name, writes: Bool }

// Function 0 is main. A tidy program only takes locks by `with`, and only downgrades one inside its
// `with`, with no branch between the two.
pub data Sketch {
  is_tidy: Bool,
  text: List<Text> = [],
  statements: Map<Line, Statement> = Map(),
  uses: Map<Line, List<Use>> = Map(),
  readers: Set<Line> = Set(),  // The statements that take their lock shared.
  // These three have an item for each function.
  parameters: List<List<Kind>> = [],
  headings: List<Line> = [],
  bodies: List<List<Line>> = [],
}

data Scope { function: Int, depth: Int = 0, is_in_loop: Bool = false, held: List<Name> = [] }

// Nothing that's only for parameters draws a number unless the program has them, so a seed that
// once found a bug still makes the same program.
type Writer {
  rng: random.Rng,
  sketch: Sketch,
  lock_count: Int,
  has_parameters: Bool,
  handles: List<Int> = [],
}

// A program that has parameters also reads variables in its conditions and assignments.
pub fn from_seed(seed: Int, has_parameters: Bool) -> Sketch {
  sketch = Sketch { is_tidy: seed % 3 != 0 }
  var writer = Writer { rng: random.new(seed), sketch, lock_count, has_parameters }
  writer.choose_parameters(function_count, Kind.all)
  _ = writer.line("shared v0, v1 lock m0, m1, m2")
  for function in 0..function_count {
    writer.handles.clear()
    writer.heading(function)
    body = writer.block(Scope { function })
    writer.sketch.bodies.push(body)
  }

  writer.sketch
}

// The same program, with some of its locks taken shared. The seed also decides how many.
pub fn Sketch.with_readers(self, seed: Int) -> Sketch {
  var sketch = copy self, rng = random.new(-1 - seed)
  share = [0.3, 0.5, 0.7][rng.below(3)]
  for line, statement in @statements {
    if statement is not (:acquire(_) | :holding(_, _)) or not rng.chance(share) { continue }
    sketch.readers.add(line)
    (keyword, rest) = @text[line - 1].cut(' ')
    sketch.text[line - 1] = "{keyword} shared {rest else panic("it names a lock")}"
  }

  sketch
}

// The same program, with a `downgrade` before some of its statements. Each line's number is doubled
// to make room.
pub fn Sketch.with_downgrades(self, seed: Int) -> Sketch {
  var rng = random.new(-1_000_000_000 - seed)
  var sketch = Sketch {
    is_tidy: @is_tidy and rng.chance(0.7),
    uses: Map.of_pairs(@uses.map((line, uses) => (2 * line, copy uses))),
    readers: Set.of(@readers.map(line => 2 * line)),
    parameters: @parameters,
    headings: @headings.map(line => 2 * line),
  }

  for line in @text { sketch.text.extend(["", line]) }
  var editor = Editor { rng, original: self, sketch }
  for function, body in @bodies {
    kinds = @parameters[function]
    editor.strays = List
      .filled_by(kinds.size, at => at)
      .filter(at => kinds[at] is :lock)
      .map(at => Name.parameter(at))
    editor.strays.push(:global(0))
    edited = editor.block(body, [])
    editor.sketch.bodies.push(edited)
  }

  editor.sketch
}

// `strays` are the locks that an untidy function may downgrade anywhere.
type Editor { rng: random.Rng, original: Sketch, sketch: Sketch, strays: List<Name> = [] }

// `held` has the locks that the enclosing blocks took exclusively.
fn Editor.block(edit self, body: [Line], take held: List<Name>) -> List<Line> {
  var lines = List<Line>()
  for line in body {
    if @lock_to_downgrade(edit held) is some(lock) {
      lines.push(2 * line - 1)
      @sketch.text[2 * line - 2] = "downgrade {lock.spelled(:lock)}"
      @sketch.statements[2 * line - 1] = :downgrade(lock)
    }

    in_branch: List<Name> = if @sketch.is_tidy { [] } else { held }
    original = copy @original.statements.get(line) else panic("every line has a statement")
    statement: Statement = match original {
      :holding(lock, inner) if @original.readers.has(line) => :holding(lock, @block(inner, held))
      :holding(lock, inner) => :holding(lock, @block(inner, held + [lock]))
      :choose(then, otherwise) => :choose(@block(then, in_branch), @block(otherwise, in_branch))
      :repeat(inner) => :repeat(@block(inner, in_branch))
      other => other
    }

    lines.push(2 * line)
    @sketch.statements[2 * line] = statement
  }

  lines
}

fn Editor.lock_to_downgrade(edit self, edit held: List<Name>) -> Name? {
  if not held.is_empty() and @rng.chance(0.3) { return held.remove(@rng.below(held.size)) }
  if not @sketch.is_tidy and @rng.chance(0.1) { @rng.choice(@strays) } else { none }
}

pub fn function_name(function: Int) -> Text {
  if function == 0 { "main" } else { "f{function}" }
}

fn Writer.line(edit self, text: Str) -> Line {
  @sketch.text.push(text)
  @sketch.text.size
}

fn Writer.choose_parameters(edit self, functions: Int, kinds: [Kind]) {
  for function in 0..functions {
    count = if @has_parameters and function > 0 { 1 + @rng.below(3) } else { 0 }
    chosen = List.filled_by(count, _ => kinds[@rng.below(kinds.size)])
    @sketch.parameters.push(chosen)
  }
}

fn Writer.heading(edit self, function: Int) {
  kinds = @sketch.parameters[function]
  parameters = List.filled_by(kinds.size, at => "{kinds[at].keyword}p{at}")
  line = @line("fn {function_name(function)}({parameters.join(", ")}) \{")
  @sketch.headings.push(line)
}

fn Name.spelled(self, kind: Kind) -> Text {
  match self {
    :global(number) => "{kind.prefix}{number}"
    :parameter(at) => "p{at}"
  }
}

// Returns this global, or more often a parameter that can stand in for it.
fn Writer.name(edit self, scope: Scope, kind: Kind, global: Int) -> Name {
  kinds = copy @sketch.parameters[scope.function]
  fitting = List
    .filled_by(kinds.size, at => at)
    .filter(at => kinds[at] == kind or (kind, kinds[at]) is (:value, :variable))
  if not fitting.is_empty() and @rng.chance(0.7) {
    :parameter(fitting[@rng.below(fitting.size)])
  } else {
    :global(global)
  }
}

// Has the line that's written next use a variable, and returns that variable's name.
fn Writer.use(edit self, variable: Name, writes: Bool = false) -> Text {
  @sketch.uses.get_or_insert(@sketch.text.size + 1, []).push(Use { variable, writes })
  variable.spelled(:variable)
}

// A variable for the next line to read, or else `otherwise`.
fn Writer.value(edit self, scope: Scope, otherwise: Str) -> Text {
  if not @has_parameters or @rng.chance(0.5) { return otherwise }
  variable = @name(scope, :value, @rng.below(variable_count))
  @use(variable)
}

// Chooses the arguments of a call on the next line, and returns the call with its text.
fn Writer.call(edit self, scope: Scope, function: Int) -> (Call, Text) {
  var call = Call { function }, texts = List<Text>(), locks = copy scope.held
  for kind in copy @sketch.parameters[function] {
    count = if kind is :lock { @lock_count } else { variable_count }
    var name = @name(scope, kind, @rng.below(count))
    if kind is :lock {
      // A lock that's held or passed twice would often be taken twice, so that's made rarer.
      for _ in 0..3 {
        if locks.has(name) { name = @name(scope, kind, @rng.below(count)) }
      }

      locks.push(name)
    }

    call.arguments.push(name)
    texts.push(if kind is :value { @use(name) } else { name.spelled(kind) })
  }

  (call, "{function_name(function)}({texts.join(", ")})")
}

fn Writer.block(edit self, scope: Scope) -> List<Line> {
  size = if scope.depth > 0 { 1 + @rng.below(2) } else if scope.function == 0 { 5 } else { 2 }
  var body = List<Line>()
  for _ in 0..size {
    line = @sketch.text.size + 1
    statement = @statement(scope)
    @sketch.statements[line] = statement
    body.push(line)
  }

  _ = @line("}")
  body
}

fn Writer.statement(edit self, scope: Scope) -> Statement {
  inner = Scope { ..scope, depth: scope.depth + 1 }
  can_nest = scope.depth < 3
  lock = @name(scope, :lock, @rng.below(lock_count))
  variable = @name(scope, :value, @rng.below(variable_count))

  // Most calls go to a later function, so that most programs can be explored to the end.
  later = function_count - 1 - scope.function
  can_call = later > 0 or @rng.chance(0.05)
  function = if later > 0 {
    scope.function + 1 + @rng.below(later)
  } else {
    @rng.below(function_count)
  }

  roll = if scope.function == 0 and scope.depth == 0 and @rng.chance(0.3) {
    0
  } else {
    @rng.below(24)
  }

  match roll {
    0..=2 if can_call => @spawn(scope, function)
    3..=4 if can_call => {
      (call, text) = @call(scope, function)
      @simple(text, :call(call))
    }
    5..=7 if @rng.choice(@handles) is some(handle) => @simple("join t{handle}", :join(handle))
    8..=14 if can_nest and not scope.held.has(lock) => {
      _ = @line("with {lock.spelled(:lock)} \{")
      :holding(lock, @block(Scope { ..inner, held: scope.held + [lock] }))
    }
    15 if can_nest => {
      _ = @line("if {@value(scope, "?")} \{")
      then = @block(inner)
      _ = @line("else \{")
      :choose(then, @block(inner))
    }
    16 if can_nest => {
      _ = @line("while {@value(scope, "?")} \{")
      :repeat(@block(Scope { ..inner, is_in_loop: true }))
    }
    17..=18 if not @sketch.is_tidy => @simple("acquire {lock.spelled(:lock)}", :acquire(lock))
    19 if not @sketch.is_tidy => @simple("release {lock.spelled(:lock)}", :release(lock))
    20 if scope.is_in_loop => @simple("break", :leave_loop)
    21 if scope.is_in_loop => @simple("continue", :next_round)
    22 if scope.depth > 0 => @simple("return", :leave_function)
    _ if @rng.chance(0.5) => @simple("let seen = {@use(variable)}", :step)
    else => @simple("{@use(variable, writes: true)} += {@value(scope, "1")}", :step)
  }
}

fn Writer.spawn(edit self, scope: Scope, function: Int) -> Statement {
  (call, text) = @call(scope, function)
  if @rng.chance(0.15) { return @simple("spawn {text}", :spawn(call, none, false)) }
  handle = @rng.below(handle_count)
  is_added = @rng.chance(0.5)
  @handles.push_unique(handle)
  operator = if is_added { "+=" } else { "=" }
  @simple("t{handle} {operator} spawn {text}", :spawn(call, handle, is_added))
}

fn Writer.simple(edit self, text: Str, take statement: Statement) -> Statement {
  _ = @line(text)
  statement
}

const tangle_function_count = 5
const tangle_lock_count = 4

// A tangle has no variables. It's nested locks, spawns and joins, so it's rich in cycles.
pub fn tangle_from_seed(seed: Int, has_parameters: Bool) -> Sketch {
  sketch = Sketch { is_tidy: seed % 4 != 0 }
  var writer = Writer {
    rng: random.new(seed),
    sketch,
    lock_count: tangle_lock_count,
    has_parameters,
  }

  writer.choose_parameters(tangle_function_count, [:lock])
  _ = writer.line("lock m0, m1, m2, m3")
  for function in 0..tangle_function_count {
    writer.heading(function)
    var body = writer.knot(Scope { function })
    if function == 0 or writer.rng.chance(0.5) { body.append(writer.knot(Scope { function })) }
    _ = writer.line("}")
    writer.sketch.bodies.push(body)
  }

  writer.sketch
}

// Writes a few statements of a tangle. The first functions mostly start threads, often inside m0,
// and the last ones mostly take two locks.
fn Writer.knot(edit self, scope: Scope) -> List<Line> {
  inner = Scope { ..scope, depth: scope.depth + 1 }
  later = tangle_function_count - 1 - scope.function
  is_busy =
    (later > 0 or @rng.chance(0.1)) and @rng.chance(1.0 - 0.17 * F64(scope.function + scope.depth))
  if not is_busy { return @nested_locks(scope, 2) }

  function = if later > 0 { scope.function + 1 + @rng.below(later) } else { 1 + @rng.below(4) }
  (call, text) = @call(scope, function)
  gate = @name(scope, :lock, if @rng.chance(0.7) { 0 } else { @rng.below(tangle_lock_count) })
  match @rng.below(20) {
    0..=4 => @fork(inner, function)
    5..=11 if not scope.held.has(gate) => {
      line = @line("with {gate.spelled(:lock)} \{")
      gated = Scope { ..inner, held: scope.held + [gate] }
      body = if @rng.chance(0.7) { @fork(gated, function) } else { @knot(gated) }
      [@close(line, :holding(gate, body))]
    }
    12..=14 => [@put("spawn {text}", :spawn(call, none, false))]
    15 => {
      line = @line("if ? \{")
      then = @knot(inner)
      _ = @line("} else \{")
      otherwise = @knot(inner)
      [@close(line, :choose(then, otherwise))]
    }
    16 if not @sketch.is_tidy => [
      @put("release {gate.spelled(:lock)}", :release(gate)),
      @put("acquire {gate.spelled(:lock)}", :acquire(gate)),
    ]
    else => [@put(text, :call(call))]
  }
}

// A spawn, perhaps something beside the new thread, and a join that may be skipped.
fn Writer.fork(edit self, scope: Scope, function: Int) -> List<Line> {
  handle = @rng.below(handle_count)
  is_added = @rng.chance(0.7)
  operator = if is_added { "+=" } else { "=" }
  (call, text) = @call(scope, function)
  spawn = "t{handle} {operator} spawn {text}"
  var lines: List<Line> = [@put(spawn, :spawn(call, handle, is_added))]
  if @rng.chance(0.6) { lines.append(@knot(scope)) }

  lock = @name(scope, :lock, @rng.below(tangle_lock_count))
  roll = @rng.below(10)
  if roll > 1 or scope.held.has(lock) { return lines + [@put("join t{handle}", :join(handle))] }
  line = @line(if roll == 0 { "if ? \{" } else { "with {lock.spelled(:lock)} \{" })
  body: List<Line> = [@put("join t{handle}", :join(handle))]
  lines + [@close(line, if roll == 0 { :choose(body, []) } else { :holding(lock, body) })]
}

fn Writer.nested_locks(edit self, scope: Scope, count: Int) -> List<Line> {
  global = if @rng.chance(0.8) { 1 + @rng.below(2) } else { @rng.below(tangle_lock_count) }
  lock = @name(scope, :lock, global)
  if count == 0 or scope.held.size >= tangle_lock_count { return [] }
  if scope.held.has(lock) { return @nested_locks(scope, count) }
  line = @line("with {lock.spelled(:lock)} \{")
  body = @nested_locks(Scope { ..scope, held: scope.held + [lock] }, count - 1)
  [@close(line, :holding(lock, body))]
}

const party_count = 3
const diner = party_count + 1
const rival = party_count + 2
const gates = [0, 5]

// A banquet has a ring of three or four diners, who each take two locks. Each party starts most of
// them, usually inside a gate, so each two of them may share a hold although all of them can't.
pub fn banquet_from_seed(seed: Int) -> Sketch {
  sketch = Sketch { is_tidy: true, parameters: List.filled(rival + 1, []) }
  var writer = Writer { rng: random.new(seed), sketch, lock_count: 6, has_parameters: true }
  writer.sketch.parameters[diner] = [:lock, :lock]
  seats = if seed % 3 == 0 { 4 } else { 3 }
  _ = writer.line("lock m0, m1, m2, m3, m4, m5")
  for function in 0..=rival {
    writer.heading(function)
    body = if function == 0 {
      writer.host(seats)
    } else if function == diner {
      writer.inside([:parameter(0), :parameter(1)], (edit _) => [])
    } else if function == rival {
      writer.inside(gates.map(gate => Name.global(gate)), (edit _) => [])
    } else {
      writer.party(function, seats)
    }

    _ = writer.line("}")
    writer.sketch.bodies.push(body)
  }

  writer.sketch
}

// Most parties come one after another, which keeps the runs few. The rival contests their gates.
fn Writer.host(edit self, seats: Int) -> List<Line> {
  var lines: List<Line> = [@put_call(Call { function: rival }, :detached)]
  if @rng.chance(0.2) {
    lines.push(@put_call(seated(@rng.below(seats), seats), :detached))
  }

  for function in 1..=party_count {
    lines.push(@put_call(Call { function }, if @rng.chance(0.05) { :detached } else { :called }))
  }

  lines
}

fn Writer.party(edit self, function: Int, seats: Int) -> List<Line> {
  absent = if @rng.chance(0.75) { function - 1 } else { @rng.below(seats + 3) }
  var guests = List.filled_by(seats, seat => seat).filter(seat => seat != absent)
  @rng.shuffle(edit guests)
  locks = match @rng.below(12) {
    0 => gates[..0]
    1 => gates[1..]
    2..=4 => gates[..]
    else => gates[..1]
  }

  @inside(locks.map(gate => Name.global(gate)), (edit writer) => {
    var lines = List<Line>()
    for at, seat in guests {
      is_own = at == guests.size - 1 and writer.rng.chance(0.2)
      lines.push(writer.put_call(seated(seat, seats), if is_own { :called } else { :kept }))
    }

    if function < party_count and writer.rng.chance(0.05) {
      lines.push(writer.put_call(Call { function: function + 1 }, :kept))
    }

    if writer.rng.chance(0.95) { lines.push(writer.put("join t0", :join(0))) }
    lines
  })
}

fn seated(seat: Int, seats: Int) -> Call {
  Call { function: diner, arguments: [:global(1 + seat), :global(1 + (seat + 1) % seats)] }
}

const leg_count = party_count
const any_diner = diner + 1

// A relay has a ring of three diners too. Its legs start them on different branches, or join one
// before they start the next, so each two of them may meet although all three can't.
pub fn relay_from_seed(seed: Int) -> Sketch {
  sketch = Sketch { is_tidy: true, parameters: List.filled(any_diner + 1, []) }
  var writer = Writer { rng: random.new(seed), sketch, lock_count: 4, has_parameters: true }
  writer.sketch.parameters[diner] = [:lock, :lock]
  _ = writer.line("lock m0, m1, m2, m3")
  for function in 0..=any_diner {
    writer.heading(function)
    writer.handles.clear()
    body = if function == diner {
      writer.inside([:parameter(0), :parameter(1)], (edit _) => [])
    } else if function == any_diner {
      List.filled_by(3, seat => writer.put_call(seated(seat, 3), :called))
    } else if function == 0 {
      // Legs that come one after another keep the runs few.
      start: Start = if writer.rng.chance(0.4) { :detached } else { :called }
      [writer.put_call(Call { function: 1 }, start), writer.put_call(Call { function: 2 }, :called)]
    } else {
      gate: List<Name> = if function < leg_count and writer.rng.chance(0.9) {
        [:global(0)]
      } else {
        []
      }

      writer.inside(gate, (edit inner) => inner.leg(function))
    }

    _ = writer.line("}")
    writer.sketch.bodies.push(body)
  }

  writer.sketch
}

fn Writer.leg(edit self, function: Int) -> List<Line> {
  var lines = List<Line>()
  first = @rng.below(3)
  count = if function == 1 and @rng.chance(0.5) { 3 } else { 2 }
  for seat in first..first + count {
    if function == 1 and @rng.chance(0.4) {
      line = @line("if ? \{")
      then = @stride(function, seat)
      _ = @line("} else \{")
      otherwise = @stride(function, seat + 1)
      lines.push(@close(line, :choose(then, otherwise)))
    } else {
      lines.append(@stride(function, seat))
    }
  }

  for handle in copy @handles {
    if @rng.chance(0.9) { lines.push(@put("join t{handle}", :join(handle))) }
  }

  lines
}

// Calls or starts a diner or the last leg, and may then join a thread.
fn Writer.stride(edit self, function: Int, seat: Int) -> List<Line> {
  call = match @rng.below(16) {
    0 if function < leg_count => Call { function: leg_count }
    1 => Call { function: any_diner }
    else => seated(seat % 3, 3)
  }

  if @rng.chance(0.2) { return [@put_call(call, :called)] }
  handle = @rng.below(handle_count)
  @handles.push_unique(handle)
  is_added = @rng.chance(0.9)
  operator = if is_added { "+=" } else { "=" }
  spawn = @put("t{handle} {operator} spawn {call.spelled()}", :spawn(call, handle, is_added))
  if @rng.chance(0.7) { return [spawn] }
  joined = @handles[@rng.below(@handles.size)]
  [spawn, @put("join t{joined}", :join(joined))]
}

const visitor_count = 4

// A library has four visitors who take up to three locks, often shared, so it has the threads for a
// ring with writers in it. Some take one lock, and leave the rest to a child that they join.
pub fn library_from_seed(seed: Int) -> Sketch {
  functions = 1 + 2 * visitor_count
  sketch = Sketch { is_tidy: true, parameters: List.filled(functions, []) }
  var writer = Writer { rng: random.new(seed), sketch, lock_count: 3, has_parameters: false }
  _ = writer.line("lock m0, m1, m2")
  for function in 0..functions {
    writer.heading(function)
    body = if function == 0 {
      writer.admissions()
    } else if function <= visitor_count and writer.rng.chance(0.35) {
      writer.inside(writer.some_locks(1), (edit inner) => {
        spawn = inner.put_call(Call { function: function + visitor_count }, :kept)
        [spawn, inner.put("join t0", :join(0))]
      })
    } else {
      writer.inside(writer.some_locks([1, 2, 2, 2, 3][writer.rng.below(5)]), (edit _) => [])
    }

    _ = writer.line("}")
    writer.sketch.bodies.push(body)
  }

  writer.sketch.with_readers(seed)
}

// Starts the visitors, and may join some on the way. The first thread may be the last of them.
fn Writer.admissions(edit self) -> List<Line> {
  var lines = List<Line>()
  for function in 1..=visitor_count {
    if function == visitor_count and @rng.chance(0.5) {
      lines.push(@put_call(Call { function }, :called))
    } else if @rng.chance(0.7) {
      lines.push(@put_call(Call { function }, :detached))
    } else {
      lines.push(@put_call(Call { function }, :kept))
      if @rng.chance(0.3) { lines.push(@put("join t0", :join(0))) }
    }
  }

  lines
}

// Most of the time these are m0 and m1 in either order.
fn Writer.some_locks(edit self, count: Int) -> List<Name> {
  var locks = List.filled_by(if count < 3 and @rng.chance(0.8) { 2 } else { 3 }, lock => lock)
  @rng.shuffle(edit locks)
  locks[..count].map(lock => Name.global(lock))
}

type Part = host | eater | guest | relaxer

// A handover has a ring of two or three, and its guests take m0 shared before they eat. The host
// starts and joins them all around a downgrade of m0.
pub fn handover_from_seed(seed: Int) -> Sketch {
  sketch = Sketch { is_tidy: true, parameters: [[], [:lock, :lock], [:lock, :lock], []] }
  var writer = Writer { rng: random.new(seed), sketch, lock_count: 4, has_parameters: true }
  forks: List<Name> = [:parameter(0), :parameter(1)]
  _ = writer.line("lock m0, m1, m2, m3")
  for part in Part.all {
    writer.heading(Int(part))
    body: List<Line> = match part {
      :host => writer.handover(seats: if seed % 4 == 0 { 2 } else { 3 })
      :eater => writer.inside(forks, (edit _) => [])
      :guest => {
        line = writer.line(`with shared m0 {`)
        writer.sketch.readers.add(line)
        inner = writer.inside(forks, (edit _) => [])
        [writer.close(line, :holding(:global(0), inner))]
      }
      :relaxer => [writer.put("downgrade m0", :downgrade(:global(0)))]
    }

    _ = writer.line("}")
    writer.sketch.bodies.push(body)
  }

  writer.sketch
}

fn Writer.handover(edit self, seats: Int) -> List<Line> {
  (early, turn) = (@rng.below(seats), seats - Int(@rng.chance(0.2)))
  var lines = List<Line>()
  for seat in 0..early { lines.append(@invite(seat, seats, is_early: true)) }
  lines + @inside([:global(0)], (edit writer) => {
    var held = List<Line>()
    for seat in early..turn { held.append(writer.invite(seat, seats, is_early: false)) }
    held.push(
      if writer.rng.chance(0.5) {
        writer.put("downgrade m0", :downgrade(:global(0)))
      } else {
        writer.put_call(Call { function: Int(Part.relaxer) }, :called)
      }
    )

    for seat in turn..seats { held.append(writer.invite(seat, seats, is_early: false)) }
    for handle in copy writer.handles { held.push(writer.put("join t{handle}", :join(handle))) }
    held
  })
}

// Fills a seat, perhaps in a branch, and may then join a thread. The early ones are mostly in t0.
fn Writer.invite(edit self, seat: Int, seats: Int, is_early: Bool) -> List<Line> {
  branch: Line? = if @rng.chance(0.4) { @line(`if ? {`) } else { none }
  part: Part = if @rng.chance(if is_early { 0.7 } else { 0.2 }) { :guest } else { :eater }
  call = Call { ..seated(seat, seats), function: Int(part) }
  var lines = List<Line>()
  if @rng.chance(0.2) {
    lines.push(@put_call(call, :detached))
  } else {
    handle = Int(is_early == @rng.chance(0.1))
    @handles.push_unique(handle)
    lines.push(@put("t{handle} += spawn {call.spelled()}", :spawn(call, handle, true)))
  }

  if @handles.first() is some(handle) and not is_early and @rng.chance(0.35) {
    lines.push(@put("join t{handle}", :join(handle)))
  }

  if branch is some(line) { [@close(line, :choose(lines, []))] } else { lines }
}

// A shift has a worker for each seat of a ring of two or three. Each takes a gate or two, mostly to
// downgrade them, and then eats or has children eat. The first thread may work alone beforehand.
pub fn shift_from_seed(seed: Int) -> Sketch {
  seats = 2 + Int(seed % 3 == 0)
  sketch = Sketch { is_tidy: true, parameters: List.filled(diner + 1, []) }
  var writer = Writer { rng: random.new(seed), sketch, lock_count: 6, has_parameters: true }
  writer.sketch.parameters[diner] = [:lock, :lock]
  _ = writer.line("lock m0, m1, m2, m3, m4, m5")
  for function in 0..=diner {
    writer.heading(function)
    var body = List<Line>()
    if function == diner {
      body = writer.inside([:parameter(0), :parameter(1)], (edit _) => [])
    } else if function == 0 {
      if writer.rng.chance(0.4) { body = writer.work(writer.rng.below(seats), seats) }
      for worker in 1..=seats {
        body.push(writer.put_call(Call { function: worker }, :detached))
      }
    } else if function <= seats and writer.rng.chance(0.3) {
      seat = function - 1
      body =
        writer.either((edit one) => one.work(seat, seats), (edit other) => other.work(seat, seats))
    } else if function <= seats {
      body = writer.work(function - 1, seats)
    }

    _ = writer.line("}")
    writer.sketch.bodies.push(body)
  }

  writer.sketch
}

fn Writer.work(edit self, seat: Int, seats: Int) -> List<Line> {
  locks = gates[..1 + Int(@rng.chance(0.4))]
  is_reader = locks.map(_ => @rng.chance(0.35))
  openings = List.filled_by(locks.size, at => {
    @line("with {if is_reader[at] { "shared " } else { "" }}m{locks[at]} \{")
  })

  var body = List<Line>()
  is_early = @rng.chance(0.4)
  has_partner = @rng.chance(0.15)
  if is_early { body.push(@put_call(seated(seat, seats), :kept)) }
  for at, lock in locks {
    if is_reader[at] {
      @sketch.readers.add(openings[at])
    } else if @rng.chance(0.9) {
      body.push(@put("downgrade m{lock}", :downgrade(:global(lock))))
    }
  }

  if has_partner {
    body.push(@put_call(seated((seat + 1) % seats, seats), :kept))
  }

  if not is_early { body.push(@put_call(seated(seat, seats), :called)) }
  if is_early or has_partner { body.push(@put("join t0", :join(0))) }
  for at, line in reverse openings { body = [@close(line, :holding(:global(locks[at]), body))] }
  body
}

const runner_count = 3

// An errand starts a few kinds of thread several times over, on branches and in handles that it
// may replace, and joins them inside locks. In every other one, a thread may start its own kind.
pub fn errand_from_seed(seed: Int) -> Sketch {
  sketch = Sketch { is_tidy: true, parameters: List.filled(1 + runner_count, []) }
  var writer = Writer { rng: random.new(seed), sketch, lock_count: 3, has_parameters: false }
  _ = writer.line("lock m0, m1, m2")
  for function in 0..=runner_count {
    writer.heading(function)
    writer.handles.clear()
    lowest = if seed % 2 == 1 and function > 0 { function } else { function + 1 }
    body = if function == 0 {
      writer.dispatch(lowest)
    } else if lowest <= runner_count and writer.rng.chance(0.5) {
      writer.either((edit inner) => inner.dispatch(lowest), (edit inner) => inner.chore())
    } else {
      writer.chore()
    }

    _ = writer.line("}")
    writer.sketch.bodies.push(body)
  }

  writer.sketch
}

fn Writer.chore(edit self) -> List<Line> { @inside(@some_locks(1 + @rng.below(2)), (edit _) => []) }

// Starts functions from `lowest` on, sometimes inside a lock, and joins a handle.
fn Writer.dispatch(edit self, lowest: Int) -> List<Line> {
  locks = @some_locks(Int(lowest == 1 or @rng.chance(0.5)))
  outside = if @rng.chance(0.25) { locks.size } else { 0 }
  @inside(locks[..outside], (edit writer) => {
    var lines = writer.send(lowest)
    lines.append(
      if writer.rng.chance(0.6) {
        writer.either((edit inner) => inner.send(lowest), (edit inner) => inner.send(lowest))
      } else {
        writer.send(lowest)
      }
    )

    handle = writer.rng.choice(writer.handles) else return lines
    lines + writer.inside(locks[outside..], (edit inner) => [
      inner.put("join t{handle}", :join(handle)),
    ])
  })
}

fn Writer.send(edit self, lowest: Int) -> List<Line> {
  List.filled_by([0, 1, 1, 1, 2][@rng.below(5)], _ => {
    call = Call { function: lowest + @rng.below(1 + runner_count - lowest) }
    if @rng.chance(0.35) { return @put_call(call, :detached) }
    (handle, is_added) = (Int(@rng.chance(0.15)), @rng.chance(0.3))
    @handles.push_unique(handle)
    operator = if is_added { "+=" } else { "=" }
    @put("t{handle} {operator} spawn {call.spelled()}", :spawn(call, handle, is_added))
  })
}

fn Writer.either(
  edit self,
  write_then: fn(edit Writer) -> List<Line>,
  write_otherwise: fn(edit Writer) -> List<Line>,
) -> List<Line> {
  line = @line("if ? \{")
  then = write_then(edit self)
  _ = @line("} else \{")
  otherwise = write_otherwise(edit self)
  [@close(line, :choose(then, otherwise))]
}

type Start = called | detached | kept

// All of the call's arguments have to be locks.
fn Call.spelled(self) -> Text {
  "{function_name(@function)}({@arguments.map(lock => lock.spelled(:lock)).join(", ")})"
}

fn Writer.put_call(edit self, call: Call, start: Start) -> Line {
  text = call.spelled()
  match start {
    :called => @put(text, :call(call))
    :detached => @put("spawn {text}", :spawn(call, none, false))
    :kept => @put("t0 += spawn {text}", :spawn(call, 0, true))
  }
}

// Writes a body inside a `with` for each of the locks.
fn Writer.inside(edit self, locks: [Name], write: fn(edit Writer) -> List<Line>) -> List<Line> {
  openings = locks.map(lock => @line("with {lock.spelled(:lock)} \{"))
  var body = write(edit self)
  for at, line in reverse openings { body = [@close(line, :holding(locks[at], body))] }
  body
}

fn Writer.put(edit self, text: Str, take statement: Statement) -> Line {
  line = @line(text)
  @sketch.statements[line] = statement
  line
}

// Ends the block of the statement that began at `line`.
fn Writer.close(edit self, line: Line, take statement: Statement) -> Line {
  _ = @line("}")
  @sketch.statements[line] = statement
  line
}
