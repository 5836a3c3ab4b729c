// Looks up a Module's names, and turns its functions into control-flow graphs.
//
// A function gets a graph for each combination of locks and shared variables that it's passed, so
// the analyses never meet a parameter.
import bitset { BitSet }
import ./budget { Effort, Refusal }
import ./parser { Mistake }
import ./program { Access, Action, FunctionId, HandleId, LockId, Node, NodeId, Program, ThreadKind }
import ./syntax {
  Argument, Branch, Call, Expression, Keeper, Mode, Module, Name, SiteId, Statement,
}

type Meaning =
  | variable(program.VariableId)
  | lock(LockId)
  | function(index: Size, parameters: List<syntax.ParameterKind>)
  | local
  | handle(HandleId)

table describe(meaning: Meaning) -> Str {
  :variable(_)    => "a shared variable"
  :lock(_)        => "a lock"
  :function(_, _) => "a function"
  :local          => "a local variable"
  :handle(_)      => "a thread handle"
}

// One of the Module's functions, with what each of its parameters stands for.
data Instance { index: Size, arguments: List<Meaning> }

// What all of the functions share.
type Globals {
  names: Map<Text, Meaning> = Map(),
  instances: List<Instance> = [],
  instance_ids: Map<Instance, FunctionId> = Map(),
  threads: Map<FunctionId, ThreadKind> = Map(),
}

// `depth` is how many `with` blocks are outside the loop.
type Loop { head: NodeId, depth: Size, breaks: List<NodeId> = [] }

// Builds the graph of one function.
type Builder {
  globals: Globals,
  locals: Map<Text, Meaning> = Map(),
  nodes: List<Node> = [],
  open: List<NodeId> = [],  // The nodes that lead to whichever is added next.
  returns: List<NodeId> = [],
  loops: List<Loop> = [],
  blocks: List<(SiteId, LockId)> = [],  // The enclosing `with` blocks, outermost first.
}

// What each of these adds to the cost of a graph, with the work that the analyses do for it.
const node_steps = 50
const argument_steps = 100

pub fn lower(module: Module) -> Program {
  var globals = declare_globals(module)
  check_functions(module, globals)
  some(:function(index, parameters)) = globals.names.get("main")
    else fail Mistake { at: 0, message: "there's no `fn main()`" }

  if not parameters.is_empty() {
    fail Mistake { at: module.functions[index].name.at, message: "`main` can't have parameters" }
  }

  main = globals.function_id(Instance { index, arguments: [] })
  globals.threads[main] = program.main_thread

  // Building one instance may ask for more.
  var functions = List<program.Function>(), effort = Effort { left: budget.max_steps }
  var counts = List.filled(module.functions.size, 0), is_built = BitSet()
  while globals.instances.get(functions.size) is some(next) {
    (instance, known) = (copy next, globals.instances.size)
    nodes = build(module, instance, edit globals)

    // A program isn't refused for its size, so each function's first graph is free. The arguments
    // are paid for at once, since one graph can ask for thousands of others.
    var steps = if is_built.add(instance.index) { 0 } else { node_steps * nodes.size }
    for asked in globals.instances[known..] {
      counts[asked.index] += 1
      if counts[asked.index] > 1 { steps += argument_steps * asked.arguments.size }
    }

    effort.spend(steps) catch _ {
      worst = counts.find_max_by(count => count) else panic("there's a main")
      fail Refusal { function: module.functions[worst].name.text, for_arguments: true }
    }

    functions.push(program.Function { name: instance_name(module, instance), nodes })
  }

  Program {
    variables: module.variables.map(name => name.text),
    locks: module.locks.map(name => name.text),
    functions,
    threads: globals.threads.keys(),
    sites: module.sites,
  }
}

fn declare_globals(module: Module) -> Globals {
  var declared = List<(Name, Meaning)>(), globals = Globals {}
  for id, name in module.variables { declared.push((name, :variable(id))) }
  for id, name in module.locks { declared.push((name, :lock(id))) }
  for index, function in module.functions {
    declared.push((function.name, :function(index, function.parameters.map(each => each.kind))))
  }

  for (name, meaning) in declared.sorted_by(((name, _)) => name.at) {
    if globals.names.get(name.text) is some(earlier) { fail taken(name, earlier) }
    globals.names[name.text] = meaning
  }

  globals
}

// Finds the mistakes in every function, even one that's never called, by building each with made-up
// arguments and dropping the result.
fn check_functions(module: Module, take scratch: Globals) {
  for index, function in module.functions {
    arguments: List<Meaning> = function.parameters.map(parameter => match parameter.kind {
      :lock => :lock(0)
      :variable => :variable(0)
      :value => :local
    })

    _ = build(module, Instance { index, arguments }, edit scratch)
  }
}

fn build(module: Module, instance: Instance, edit globals: Globals) -> List<Node> {
  var builder = Builder { globals: replace(edit globals, Globals {}) }
  builder.function(module.functions[instance.index], instance.arguments)
  globals = take builder.globals
  take builder.nodes
}

fn instance_name(module: Module, instance: Instance) -> Text {
  name = module.functions[instance.index].name.text
  passed = instance.arguments.filter_map(argument => match argument {
    :lock(lock) => copy module.locks[lock].text
    :variable(variable) => copy module.variables[variable].text
    else => none
  })

  if passed.is_empty() { name } else { "{name}({passed.join(", ")})" }
}

fn Globals.function_id(edit self, instance: Instance) -> FunctionId {
  if @instance_ids.get(instance) is some(id) { return id }
  @instance_ids[instance] = @instances.size
  @instances.push(instance)
  @instances.size - 1
}

fn Builder.function(edit self, function: syntax.Function, arguments: [Meaning]) {
  for at, parameter in function.parameters {
    if @find(parameter.name) is some(earlier) { fail taken(parameter.name, earlier) }
    @locals[parameter.name.text] = arguments[at]
  }

  @block(function.body)
  @open.extend(@returns)
  @add(function.site, :exit)
}

fn Builder.block(edit self, body: [Statement]) {
  for statement in body { @statement(statement) }
}

fn Builder.statement(edit self, statement: Statement) {
  site = statement.site
  match statement.form {
    :declare(name, value) => {
      @add(site, :step(@reads(value)))
      @declare_local(name)
    }
    :assign(name, value) => @add(site, :step(@assignment(name, value)))
    :acquire(name, mode) => @add_statement(site, :acquire(@lock(name), mode))
    :release(name) => @add_statement(site, :release(@lock(name)))
    :downgrade(name) => @add_statement(site, :downgrade(@lock(name)))
    :holding(name, mode, body) => @holding(site, @lock(name), mode, body)
    :call(call) => {
      callee = @begin_call(site, call)
      @add(site, :call(callee))
    }
    :spawn(call, keeper) => @spawn(site, call, keeper)
    :join(name) => @add_statement(site, :join(@handle(name)))
    :choose(branches, otherwise) => @choose(branches, otherwise)
    :repeat(condition, body) => @repeat(site, condition, body)
    :leave_loop(keyword) => {
      breaks = @jump(site, @innermost_loop(keyword).depth)
      @loops[@loops.size - 1].breaks.append(breaks)
    }
    :next_round(keyword) => {
      around = copy @innermost_loop(keyword)
      @link(@jump(site, around.depth), around.head)
    }
    :leave_function => {
      returns = @jump(site, 0)
      @returns.append(returns)
    }
  }
}

fn Builder.holding(edit self, site: SiteId, lock: LockId, mode: Mode, body: [Statement]) {
  @add_statement(site, :acquire(lock, mode))
  @blocks.push((site, lock))
  @block(body)
  _ = @blocks.pop()
  @add(site, :release(lock))
}

fn Builder.spawn(edit self, site: SiteId, call: Call, keeper: Keeper) {
  function = @begin_call(site, call)
  thread = @globals.threads.get_or_insert(function, @globals.threads.size)
  handle: HandleId? = match keeper {
    :detached => none
    :replaces(name) | :adds_to(name) => @declare_handle(name)
  }

  if keeper is :replaces(name) { @add(site, :forget(@handle(name))) }
  @add(site, :spawn(thread, handle))
}

fn Builder.choose(edit self, branches: [Branch], otherwise: [Statement]) {
  var ends = List<NodeId>()
  for branch in branches {
    @add(branch.site, :step(@reads(branch.condition)))
    condition = @nodes.size - 1
    @block(branch.body)
    ends.append(replace(edit @open, [condition]))
  }

  @block(otherwise)
  @open.append(ends)
}

fn Builder.repeat(edit self, site: SiteId, condition: Expression, body: [Statement]) {
  head = @nodes.size
  @add(site, :step(@reads(condition)))
  @loops.push(Loop { head, depth: @blocks.size })
  @block(body)
  finished = @loops.pop() else panic("the loop was pushed above")
  @link(replace(edit @open, [head] + finished.breaks), head)
}

// Adds a statement that leaves all but `depth` of the `with` blocks, and releases their locks.
// Returns the nodes that have to be linked to where it goes.
fn Builder.jump(edit self, site: SiteId, depth: Size) -> List<NodeId> {
  @add(site, :step([]))
  for (block_site, lock) in @blocks[depth..].reversed() { @add(block_site, :release(lock)) }
  replace(edit @open, [])
}

fn Builder.innermost_loop(self, keyword: Name) -> read Loop {
  @loops.last() else fail Mistake { at: keyword.at, message: "`{keyword.text}` is outside a loop" }
}

fn Builder.add_statement(edit self, site: SiteId, take action: Action) {
  @add(site, :step([]))
  @add(site, action)
}

fn Builder.add(edit self, site: SiteId, take action: Action) {
  node = @nodes.size
  @nodes.push(Node { site, action })
  @link(replace(edit @open, [node]), node)
}

fn Builder.link(edit self, sources: [NodeId], target: NodeId) {
  for source in sources { @nodes[source].next.push(target) }
}

fn Builder.reads(self, value: Expression) -> List<Access> {
  var variables = Set<program.VariableId>()
  for name in value.reads {
    if @variable(name) is some(variable) { variables.add(variable) }
  }

  variables.map(variable => Access { variable, writes: false })
}

fn Builder.assignment(self, target: Name, value: Expression) -> List<Access> {
  variable = @variable(target) else return @reads(value)
  @reads(value).filter(access => access.variable != variable) + [Access { variable, writes: true }]
}

// Returns none for a local variable, which no other thread can reach.
fn Builder.variable(self, name: Name) -> program.VariableId? {
  match @meaning(name) {
    :variable(variable) => variable
    :local => none
    other => fail wrong_kind(name, other, "a variable")
  }
}

fn Builder.lock(self, name: Name) -> LockId {
  match @meaning(name) {
    :lock(lock) => lock
    other => fail wrong_kind(name, other, "a lock")
  }
}

fn Builder.handle(self, name: Name) -> HandleId {
  match @meaning(name) {
    :handle(handle) => handle
    other => fail wrong_kind(name, other, "a thread handle")
  }
}

// Adds the step in which the caller reads the values that it passes, and returns the callee.
fn Builder.begin_call(edit self, site: SiteId, call: Call) -> FunctionId {
  name = call.function
  meaning = @meaning(name)
  :function(index, parameters) = meaning else fail wrong_kind(name, meaning, "a function")
  if call.arguments.size != parameters.size {
    wanted = parameters.size.with_noun("argument", "arguments")
    fail Mistake { at: name.at, message: "`{name.text}` takes {wanted}, not {call.arguments.size}" }
  }

  var arguments = List<Meaning>(), reads = List<Name>()
  for at, argument in call.arguments {
    arguments.push(@pass(argument, parameters[at]))
    if parameters[at] is :value { reads.extend(argument.value.reads) }
  }

  @add(site, :step(@reads(Expression { reads })))
  @globals.function_id(Instance { index, arguments })
}

// Returns what a parameter stands for when it's given this argument.
fn Builder.pass(self, argument: Argument, kind: syntax.ParameterKind) -> Meaning {
  if kind is :value { return :local }
  wanted = if kind is :lock { "a lock" } else { "a shared variable" }
  name = argument.name
    else fail Mistake { at: argument.at, message: "expected the name of {wanted}" }
  meaning = @meaning(name)
  if (kind, meaning) is not ((:lock, :lock(_)) | (:variable, :variable(_))) {
    fail wrong_kind(name, meaning, wanted)
  }

  meaning
}

// A local can't take a global's name, since that would hide accesses from the reader.
fn Builder.declare_local(edit self, name: Name) {
  if @find(name) is some(earlier) and earlier is not :local { fail taken(name, earlier) }
  @locals[name.text] = :local
}

fn Builder.declare_handle(edit self, name: Name) -> HandleId {
  if @find(name) is none { @locals[name.text] = :handle(@locals.size) }
  @handle(name)
}

fn Builder.find(self, name: Name) -> Meaning? {
  @locals.get(name.text) else @globals.names.get(name.text)
}

fn Builder.meaning(self, name: Name) -> Meaning {
  @find(name) else fail Mistake { at: name.at, message: "`{name.text}` isn't declared" }
}

fn taken(name: Name, earlier: Meaning) -> Mistake {
  Mistake { at: name.at, message: "`{name.text}` is already {describe(earlier)}" }
}

fn wrong_kind(name: Name, found: Meaning, wanted: Str) -> Mistake {
  Mistake { at: name.at, message: "`{name.text}` is {describe(found)}, not {wanted}" }
}
