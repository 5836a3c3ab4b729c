// Works out which points may run at the same time, as far as `spawn` and `join` allow.
//
// Two points overlap only if some call started a thread that leads to one of them, and went on to
// lead to the other while that thread might be running. This needs no count of threads, so it
// covers a spawn in a loop or a recursion like any other.
import bitset { BitSet }
import graph { Graph }
import ./budget { Effort, Room, Refusal }
import ./held_locks { Context, ContextId, Downgrade, Link, Point }
import ./link_graph
import ./lock_set { LockSet }
import ./program { Frame, HandleId, LockId, Program, ThreadKind, ThreadLabel }
import ./running { Flow, Running }
import ./tokens { Tokens }

// When a point runs, in terms of threads. Both sets hold ThreadLabels.
pub data Timing {
  beside: BitSet = BitSet(),  // Threads that were started on the way here, and may be running.
  under: BitSet = BitSet(),   // Threads that may lead here, through calls and further spawns.
}

// A Timing overlaps itself if two threads can be there at once.
pub fn Timing.overlaps(self, other: Timing) -> Bool {
  // The claims about races and rings rest on this function, so this spells out what it means.
  claim result == any thread: Int {
    (@beside.has(thread) and other.under.has(thread))
      or (@under.has(thread) and other.beside.has(thread))
  }

  @beside.has_any(other.under) or other.beside.has_any(@under)
}

// The same, but pays for the threads that it looks at, if that's more than a step's worth.
pub inline fn Timing.overlaps_at_cost(self, other: Timing, edit effort: Effort) -> Bool {
  claim result == @overlaps(other)

  if @overlaps(other) { return true }
  words = min(@beside.key().size, other.under.key().size)
    + min(@under.key().size, other.beside.key().size)
  effort.charge(words / words_per_step)
  false
}

// How much of a set of threads one step can go through.
pub const words_per_step = 32

pub fn Timing.bytes(self) -> Int { budget.bytes_of(@beside) + budget.bytes_of(@under) }

// Whether this has all of the other's threads, and so overlaps whatever that does.
pub spec fn Timing.covers(self, other: Timing) -> Bool {
  every thread: Int {
    (if other.beside.has(thread) { @beside.has(thread) })
      and (if other.under.has(thread) { @under.has(thread) })
  }
}

// Afterwards this overlaps exactly what either of the two did.
pub fn Timing.include(edit self, other: Timing) {
  claim @covers(old self) and @covers(other)

  @beside.add_all(other.beside)
  @under.add_all(other.under)
}

// Equal Timings have equal keys.
pub data TimingKey { beside: List<u64>, under: List<u64> }

pub fn Timing.key(self) -> TimingKey { TimingKey { beside: @beside.key(), under: @under.key() } }

// For each lock that a thread runs under, the aliases that stand for an exclusive hold of it, as
// outer_locks.stet explains.
pub data HoldAliases { by_lock: Map<LockId, BitSet> = Map() }

// The labels of each spawn's threads, once the contexts have been split by their outer locks.
type Split {
  labels: Map<Point, List<ThreadLabel>> = Map(),
  downgraded: Map<Point, List<Link>> = Map(),  // These links' labels only count after a downgrade.
}

fn Split.new(contexts: [Context]) -> Split {
  var split = Split {}
  for context in contexts {
    for link in context.links {
      if link.downgrade is not none {
        split.downgraded.get_or_insert(link.source, []).push(link)
      } else if link.starts is not none {
        split.labels.get_or_insert(link.source, []).append(labels_of(link))
      }
    }
  }

  split
}

// Visits the labels of a spawn's thread. The split leaves out those that lead to no
// cycle.
fn Split.each_label(
  self,
  spawn: Point,
  has_happened: fn(Downgrade) -> Bool,
  visit: fn(ThreadLabel),
) {
  for label in @labels.get(spawn) else return { visit(label) }
  if @downgraded.is_empty() { return }
  for link in @downgraded.get(spawn) else return {
    if link.downgrade is some(downgrade) and has_happened(downgrade.value) {
      for alias in link.aliases { visit(alias) }
    }
  }
}

// The labels of the thread that a link starts, if it starts one.
fn labels_of(link: Link) -> List<ThreadLabel> {
  thread = link.starts else return []
  if link.aliases.is_empty() { [thread] } else { link.aliases }
}

// A program, with the locks and the Timing of each of its points.
pub type Analysis {
  pub readonly code: Program,
  pub readonly contexts: List<Context>,
  flows: Frozen<List<Flow>>,
  pub readonly room: Room,  // What's left for the analyses that use this one.
  // Unless the contexts have been split by their outer locks, each thread's label is its kind.
  split: Split? = none,
  pub readonly hold_aliases: Frozen<HoldAliases> = Frozen.of(HoldAliases {}),
  // These have a set for each context. The first two make up the Timing of its entry.
  beside: List<BitSet> = [],
  under: List<BitSet> = [],
  inside: List<BitSet> = [],
  // Whether the thread that the run begins with may be in each context, and what's beside it then.
  has_first: List<Bool> = [],
  beside_first: List<BitSet> = [],
}

// A program isn't refused for its length, so a huge one gets this much room for each statement.
const site_bytes = 1500

pub fn analyze(take code: Program) -> Analysis {
  room = Room { left: max(budget.max_bytes, site_bytes * code.sites.size) }
  analyze_in(room, code, Tokens.for_no_lock())
}

// Analyzes the same program again, with tokens in its sets of locks.
pub fn Analysis.with_tokens(self, tokens: Tokens) -> Analysis { analyze_in(@room, @code, tokens) }

fn analyze_in(take room: Room, take code: Program, tokens: Tokens) -> Analysis {
  room.fill(code.bytes()) catch _ { fail held_locks.refusal(code, []) }
  contexts = held_locks.find_contexts(code, edit room, tokens)
  flows = running.find_flows(code, contexts, edit room) catch _ {
    fail held_locks.refusal(code, contexts)
  }

  with_timings(Analysis { code, contexts, flows: Frozen.of(flows), room })
}

// Analyzes the same program again, with contexts that have been split by their outer locks.
pub fn Analysis.split_into(
  self,
  take contexts: List<Context>,
  take hold_aliases: HoldAliases,
  room: Room,
) -> Analysis {
  split = Split(contexts)
  with_timings(Analysis {
    code: @code,
    contexts,
    flows: @flows,
    room,
    split,
    hold_aliases: Frozen.of(hold_aliases),
  })
}

fn with_timings(take analysis: Analysis) -> Analysis {
  analysis.find_timings() catch _ { fail analysis.refusal() }
  analysis
}

fn Analysis.find_timings(edit self) {
  var room = @room
  @beside = @spread(edit room, _ => true, link => @beside_from(link))
  @under = @spread(edit room, _ => true, link => @under_from(link))
  @inside = @spread(edit room, link => link.starts is none, started_by)

  @has_first = @leads_to(link => link.starts is none).reached([held_locks.main_context])
  @beside_first = @spread(
    edit room,
    link => @brings_first(link),
    link => if @brings_first(link) { @beside_from(link) } else { BitSet() },
  )

  @room = room
}

pub fn Analysis.timing(self, point: Point) -> Timing {
  var beside = @running_at(point)
  beside.add_all(@beside[point.context])
  Timing { beside, under: @under[point.context] }
}

// The Timing of a thread that holds these locks at the point, without the aliases of other holds
// of them.
pub fn Analysis.timing_holding(self, point: Point, held: LockSet) -> Timing {
  @timing_from(Timing { beside: @beside[point.context], under: @under[point.context] }, point, held)
}

// The same for the first thread alone, or none if that's never there.
pub fn Analysis.first_thread_timing(self, point: Point, held: LockSet) -> Timing? {
  if not @has_first[point.context] { return none }
  @timing_from(Timing { beside: @beside_first[point.context] }, point, held)
}

// Whether a link is a call that the first thread may make.
pub fn Analysis.brings_first(self, link: Link) -> Bool {
  link.starts is none and @has_first[link.source.context]
}

// Takes the Timing of a context's entry on to one of its points.
fn Analysis.timing_from(self, take timing: Timing, point: Point, held: LockSet) -> Timing {
  stopped = @stopped(point.context, held)
  timing.beside.remove_all(stopped)
  timing.under.remove_all(stopped)
  timing.beside.add_all(@without_doubled(point.context, held, @running_at(point)))
  timing
}

// What a link itself adds to each half of the Timing of the context that it enters.
pub fn Analysis.beside_from(self, link: Link) -> BitSet {
  threads = match link.downgrade {
    some(downgrade) => @labels_in(link.source.context, downgrade.beside, _ => true)
    none => @running_at(link.source)
  }

  @without_doubled(link.source.context, link.passes, threads)
}

pub fn Analysis.under_from(self, link: Link) -> BitSet {
  @without_doubled(link.source.context, link.passes, BitSet.of(labels_of(link)))
}

// A call that has taken a lock for itself doesn't have it by any hold from before the call.
// Returns the aliases that stand for such a hold.
pub fn Analysis.stopped(self, context: ContextId, held: LockSet) -> BitSet {
  @aliases_of(held, lock => not @contexts[context].entered_with().has(lock))
}

// A thread that holds a lock that it also runs under has two holds of it, so no other thread
// has it by the same. Shared holds have no aliases, so a reader under a reader's hold loses nothing
// by this.
fn Analysis.without_doubled(
  self,
  context: ContextId,
  held: LockSet,
  take threads: BitSet,
) -> BitSet {
  threads.remove_all(@aliases_of(held, lock => @contexts[context].outer.has(lock)))
  threads
}

fn Analysis.aliases_of(self, held: LockSet, counts: fn(LockId) -> Bool) -> BitSet {
  var aliases = BitSet()
  for lock in held.locks() {
    if @hold_aliases.by_lock.get(lock) is some(more) and counts(lock) { aliases.add_all(more) }
  }

  aliases
}

// The kinds of spawned thread that may be in this context themselves, by way of calls alone.
pub fn Analysis.kinds_in(self, context: ContextId) -> read BitSet { @inside[context] }

pub fn Analysis.has_first_thread(self, context: ContextId) -> Bool { @has_first[context] }

// The kinds of thread that a `join` at this point may wait for. Each comes with the labels of those
// that the handle may hold.
pub fn Analysis.joined_at(
  self,
  point: Point,
  handle: HandleId,
) -> List<(ThreadKind, List<ThreadLabel>)> {
  @state_at(point).held_by(@function_at(point), handle).map((thread, spawns) => {
    some(split) = @split else return (thread, [thread])
    var labels = List<ThreadLabel>()
    for node in spawns {
      split.each_label(
        Point { ..point, node },
        downgrade => downgrade.onward.has(point.node),
        label => { labels.push(label) },
      )
    }

    (thread, labels)
  })
}

// The labels of the threads that the point's own call has started, and that may still be running.
pub fn Analysis.running_at(self, point: Point) -> BitSet {
  // A thread only runs under a downgraded hold from the downgrade on. Whatever was started earlier,
  // and is still running then, is beside it by its own link.
  @labels_in(point.context, @state_at(point), downgrade => downgrade.onward.has(point.node))
}

fn Analysis.labels_in(
  self,
  context: ContextId,
  state: Running,
  has_happened: fn(Downgrade) -> Bool,
) -> BitSet {
  some(split) = @split else return state.threads(@function_of(context))
  var labels = copy state.loose
  for node in state.kept.iter() {
    split.each_label(Point { context, node }, has_happened, label => { labels.add(label) })
  }

  labels
}

// The spawn nodes of a context whose threads aren't joined on every path.
pub fn Analysis.unjoined_spawns(self, context: ContextId) -> BitSet {
  function = @function_of(context)
  var spawns = BitSet()
  for node, state in @flows.value[@contexts[context].origin] {
    some(running) = state else continue
    match function.nodes[node].action {
      :forget(handle) => spawns.add_all(BitSet.of(running.spawns_in(function, handle)))
      :spawn(_, none) => spawns.add(node)
      :exit => spawns.add_all(running.kept)
      else => {}
    }
  }

  spawns
}

pub fn Analysis.flow_solver(self) -> running.Solver {
  running.Solver.resumed(@code, @contexts, @flows.value)
}

pub fn Analysis.refusal(self) -> Refusal { held_locks.refusal(@code, @contexts) }

pub fn Analysis.function_of(self, context: ContextId) -> read program.Function {
  @code.functions[@contexts[context].function]
}

pub fn Analysis.function_at(self, point: Point) -> read program.Function {
  @function_of(point.context)
}

pub fn Analysis.frame(self, call: Point, callee: ContextId) -> Frame {
  Frame { site: @function_at(call).nodes[call.node].site, callee: @contexts[callee].function }
}

pub fn Analysis.state_at(self, point: Point) -> read Running {
  @flows.value[@contexts[point.context].origin][point.node]
    else panic("a Flow reaches all that a context does")
}

fn started_by(link: Link) -> BitSet {
  if link.starts is some(thread) { BitSet.of([thread]) } else { BitSet() }
}

// Gives each context what its links `bring`, and what the contexts at their other ends pass on, for
// the links that it `follows`.
fn Analysis.spread(
  self,
  edit room: Room,
  follows: fn(Link) -> Bool,
  bring: fn(Link) -> BitSet,
) -> List<BitSet> {
  var sets = List.filled(@contexts.size, BitSet())
  for id, context in @contexts {
    for link in context.links { sets[id].add_all(bring(link)) }
    room.fill(budget.bytes_of(sets[id]))
  }

  link_graph.settle(@leads_to(follows), id => {
    (count, bytes) = (sets[id].count(), budget.bytes_of(sets[id]))
    for link in @contexts[id].links {
      if not follows(link) or sets[id].has_all(sets[link.source.context]) { continue }
      var passed = copy sets[link.source.context]
      passed.remove_all(@stopped(link.source.context, link.passes))
      sets[id].add_all(passed)
    }

    room.fill(budget.bytes_of(sets[id]) - bytes)
    sets[id].count() > count
  })

  sets
}

// The graph of the contexts, with an edge forward along each link that it `follows`.
fn Analysis.leads_to(self, follows: fn(Link) -> Bool) -> Graph {
  link_graph.along(@contexts, follows).reversed()
}

// For each site, the Timing of its statement's beginning, over all contexts.
pub fn Analysis.timing_by_site(self) -> List<Timing> {
  var timings = List.filled(@code.sites.size, Timing {}), bytes = 0
  held_locks.each_point(@code, @contexts, (point, node, _) => {
    if node.action is not :step(_) { return }
    bytes -= timings[node.site].bytes()
    timings[node.site].include(@timing(point))
    bytes += timings[node.site].bytes()
    @room.must_fit(bytes)
  }) catch _ {
    fail @refusal()
  }

  timings
}
