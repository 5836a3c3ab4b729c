// Looks up a Module's names, and turns its functions into control-flow graphs.
import ./parser { Mistake }
import ./program { Access, Action, FunctionId, HandleId, LockId, Node, NodeId, Program, ThreadId }
import ./syntax { Branch, Call, Expression, Keeper, Module, Name, SiteId, Statement }

type Meaning =
  | variable(program.VariableId)
  | lock(LockId)
  | function(FunctionId)
  | local
  | handle(HandleId)

table describe(meaning: Meaning) -> Str {
  :variable(_) => "a shared variable"
  :lock(_)     => "a lock"
  :function(_) => "a function"
  :local       => "a local variable"
  :handle(_)   => "a thread handle"
}

// What all of the functions share.
type Globals { names: Map<Text, Meaning> = Map(), threads: Map<FunctionId, ThreadId> = Map() }

// `depth` is how many `with` blocks are outside the loop.
type Loop { head: NodeId, depth: Size, breaks: List<NodeId> = [] }

// Builds the graph of one function.
type Builder {
  globals: Globals,
  locals: Map<Text, Meaning> = Map(),
  nodes: List<Node> = [],
  open: List<NodeId> = [],  // The nodes that lead to whichever is added next.
  returns: List<NodeId> = [],
  loops: List<Loop> = [],
  blocks: List<(SiteId, LockId)> = [],  // The enclosing `with` blocks, outermost first.
}

pub fn lower(module: Module) -> Program {
  var globals = declare_globals(module)
  some(:function(main)) = globals.names.get("main")
    else fail Mistake { at: 0, message: "there's no `fn main()`" }

  globals.threads[main] = program.main_thread
  var functions = List<program.Function>()
  for function in module.functions {
    var builder = Builder { globals }
    functions.push(builder.function(function))
    globals = take builder.globals
  }

  Program {
    variables: module.variables.map(name => name.text),
    locks: module.locks.map(name => name.text),
    functions,
    threads: globals.threads.keys(),
    sites: module.sites,
  }
}

fn declare_globals(module: Module) -> Globals {
  var declared = List<(Name, Meaning)>(), globals = Globals {}
  for id, name in module.variables { declared.push((name, :variable(id))) }
  for id, name in module.locks { declared.push((name, :lock(id))) }
  for id, function in module.functions { declared.push((function.name, :function(id))) }
  for (name, meaning) in declared.sorted_by(((name, _)) => name.at) {
    if globals.names.get(name.text) is some(earlier) { fail taken(name, earlier) }
    globals.names[name.text] = meaning
  }

  globals
}

fn Builder.function(edit self, function: syntax.Function) -> program.Function {
  @block(function.body)
  @open.extend(@returns)
  @add(function.site, :exit)
  program.Function { name: function.name.text, nodes: replace(edit @nodes, []) }
}

fn Builder.block(edit self, body: [Statement]) {
  for statement in body { @statement(statement) }
}

fn Builder.statement(edit self, statement: Statement) {
  site = statement.site
  match statement.form {
    :declare(name, value) => {
      @add(site, :step(@reads(value)))
      @declare_local(name)
    }
    :assign(name, value) => @add(site, :step(@assignment(name, value)))
    :acquire(name) => @add_statement(site, :acquire(@lock(name)))
    :release(name) => @add_statement(site, :release(@lock(name)))
    :holding(name, body) => @holding(site, @lock(name), body)
    :call(call) => @add_statement(site, :call(@callee(call)))
    :spawn(call, keeper) => @spawn(site, call, keeper)
    :join(name) => @add_statement(site, :join(@handle(name)))
    :choose(branches, otherwise) => @choose(branches, otherwise)
    :repeat(condition, body) => @repeat(site, condition, body)
    :leave_loop(keyword) => {
      breaks = @jump(site, @innermost_loop(keyword).depth)
      @loops[@loops.size - 1].breaks.append(breaks)
    }
    :next_round(keyword) => {
      around = copy @innermost_loop(keyword)
      @link(@jump(site, around.depth), around.head)
    }
    :leave_function => {
      returns = @jump(site, 0)
      @returns.append(returns)
    }
  }
}

fn Builder.holding(edit self, site: SiteId, lock: LockId, body: [Statement]) {
  @add_statement(site, :acquire(lock))
  @blocks.push((site, lock))
  @block(body)
  _ = @blocks.pop()
  @add(site, :release(lock))
}

fn Builder.spawn(edit self, site: SiteId, call: Call, keeper: Keeper) {
  function = @callee(call)
  thread = @globals.threads.get_or_insert(function, @globals.threads.size)
  handle: HandleId? = match keeper {
    :detached => none
    :replaces(name) | :adds_to(name) => @declare_handle(name)
  }

  @add(site, :step([]))
  if keeper is :replaces(name) { @add(site, :forget(@handle(name))) }
  @add(site, :spawn(thread, handle))
}

fn Builder.choose(edit self, branches: [Branch], otherwise: [Statement]) {
  var ends = List<NodeId>()
  for branch in branches {
    @add(branch.site, :step(@reads(branch.condition)))
    condition = @nodes.size - 1
    @block(branch.body)
    ends.append(replace(edit @open, [condition]))
  }

  @block(otherwise)
  @open.append(ends)
}

fn Builder.repeat(edit self, site: SiteId, condition: Expression, body: [Statement]) {
  head = @nodes.size
  @add(site, :step(@reads(condition)))
  @loops.push(Loop { head, depth: @blocks.size })
  @block(body)
  finished = @loops.pop() else panic("the loop was pushed above")
  @link(replace(edit @open, [head] + finished.breaks), head)
}

// Adds a statement that leaves all but `depth` of the `with` blocks, and releases their locks.
// Returns the nodes that have to be linked to where it goes.
fn Builder.jump(edit self, site: SiteId, depth: Size) -> List<NodeId> {
  @add(site, :step([]))
  for (block_site, lock) in @blocks[depth..].reversed() { @add(block_site, :release(lock)) }
  replace(edit @open, [])
}

fn Builder.innermost_loop(self, keyword: Name) -> read Loop {
  @loops.last() else fail Mistake { at: keyword.at, message: "`{keyword.text}` is outside a loop" }
}

fn Builder.add_statement(edit self, site: SiteId, take action: Action) {
  @add(site, :step([]))
  @add(site, action)
}

fn Builder.add(edit self, site: SiteId, take action: Action) {
  node = @nodes.size
  @nodes.push(Node { site, action })
  @link(replace(edit @open, [node]), node)
}

fn Builder.link(edit self, sources: [NodeId], target: NodeId) {
  for source in sources { @nodes[source].next.push(target) }
}

fn Builder.reads(self, value: Expression) -> List<Access> {
  var variables = Set<program.VariableId>()
  for name in value.reads {
    if @variable(name) is some(variable) { variables.add(variable) }
  }

  variables.map(variable => Access { variable, writes: false })
}

fn Builder.assignment(self, target: Name, value: Expression) -> List<Access> {
  variable = @variable(target) else return @reads(value)
  @reads(value).filter(access => access.variable != variable) + [Access { variable, writes: true }]
}

// Returns none for a local variable, which no other thread can reach.
fn Builder.variable(self, name: Name) -> program.VariableId? {
  match @meaning(name) {
    :variable(variable) => variable
    :local => none
    other => fail wrong_kind(name, other, "a variable")
  }
}

fn Builder.lock(self, name: Name) -> LockId {
  match @meaning(name) {
    :lock(lock) => lock
    other => fail wrong_kind(name, other, "a lock")
  }
}

fn Builder.handle(self, name: Name) -> HandleId {
  match @meaning(name) {
    :handle(handle) => handle
    other => fail wrong_kind(name, other, "a thread handle")
  }
}

fn Builder.callee(self, call: Call) -> FunctionId {
  match @meaning(call.function) {
    :function(function) => function
    other => fail wrong_kind(call.function, other, "a function")
  }
}

// A local can't take a global's name, since that would hide accesses from the reader.
fn Builder.declare_local(edit self, name: Name) {
  if @find(name) is some(earlier) and earlier is not :local { fail taken(name, earlier) }
  @locals[name.text] = :local
}

fn Builder.declare_handle(edit self, name: Name) -> HandleId {
  if @find(name) is none { @locals[name.text] = :handle(@locals.size) }
  @handle(name)
}

fn Builder.find(self, name: Name) -> Meaning? {
  @locals.get(name.text) else @globals.names.get(name.text)
}

fn Builder.meaning(self, name: Name) -> Meaning {
  @find(name) else fail Mistake { at: name.at, message: "`{name.text}` isn't declared" }
}

fn taken(name: Name, earlier: Meaning) -> Mistake {
  Mistake { at: name.at, message: "`{name.text}` is already {describe(earlier)}" }
}

fn wrong_kind(name: Name, found: Meaning, wanted: Str) -> Mistake {
  Mistake { at: name.at, message: "`{name.text}` is {describe(found)}, not {wanted}" }
}
