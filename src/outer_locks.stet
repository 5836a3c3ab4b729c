// Works out which locks each thread runs under, and which threads have them by the same hold.
//
// A thread runs under a hold if its starter has the lock at the spawn, and on every path joins it
// before releasing the lock. If it's joined on every path, it also runs under what its starter
// does. A downgrade doesn't end a hold, but adds a link for the thread in the new mode.
//
// The contexts are split by those outer locks, and Timings are worked out again. There, each spawn
// of a thread that runs under a lock has two aliases for its labels, in place of its kind. The
// first is used like any thread. The second stands for the exclusive holds that the thread runs
// under, and is dropped from a Timing where one of their locks is taken anew. So two points that
// overlap by way of that alias have those locks by the same holds. It doesn't matter whether shared
// holds are the same, since they never keep each other out.
import bitset { BitSet }
import ./budget { Effort, Room, Refusal }
import ./downgrades { Downgrades }
import ./held_locks { Context, ContextId, Link, Point }
import ./link_graph
import ./lock_set { LockSet }
import ./overlap { Analysis, HoldAliases, Timing }
import ./program { LockId, ThreadLabel }
import ./tokens { Tokens, Variants }

// Which threads may outlast their starter's holds. Each set has spawn nodes of its context.
type Escapes { unjoined: List<BitSet>, past_release: Map<(ContextId, LockId), BitSet> = Map() }

// One of the old links, which is the `rank`th into the context `target`.
data LinkId { target: ContextId, rank: Size }

// An old link that's still to be followed from `source`, which is one of the new contexts.
data Step { original: LinkId, source: ContextId }

// What it costs to add a link, and to copy a node's set of locks to a new context.
const link_steps = 100
const set_steps = 20

// How many bits of a Timing one step can pay for. These Timings are made and copied, which is far
// slower than comparing them.
const aliases_per_step = 128

// One stands for the thread, and one for its holds.
const aliases_per_spawn = 2

// Roughly what it takes to keep a Step while it's pending.
const step_bytes = 40

// The Splitter keeps each link once and a context's outer locks twice, and the result has a copy.
const copies_of_link = 2
const copies_of_outer = 3

type Splitter {
  analysis: read Analysis,
  effort: Effort,
  room: Room,
  contested: Set<LockId>,
  escapes: Escapes,
  downgrades: Downgrades?,
  links_out: List<List<LinkId>>,
  alias_count: Size,
  variants: Variants,  // Of the outer locks. Its places are the old contexts that threads begin in.
  // The new contexts, by the old one and the outer locks, and the links into each with their ranks.
  ids: Map<(ContextId, LockSet), ContextId> = Map(),
  links: List<List<(Size, Link)>> = [],
  outers: List<LockSet> = [],
  hold_aliases: HoldAliases = HoldAliases {},
  downgraded_links: Map<ContextId, Size> = Map(),  // How many leave each of the new contexts.
  pending: Heap<Step> = Heap(),
}

// Returns an Analysis of just the contexts that lead to `goals`, split by the locks that their
// threads run under, or none if they run under none.
pub fn split(analysis: Analysis, goals: [ContextId], room: Room) -> Analysis? {
  if goals.is_empty() { return none }
  contested = find_contested(analysis)
  if contested.is_empty() { return none }
  var effort = Effort { left: budget.max_steps + analysis.contexts.sum(cost_of_splitting) }
  changes = downgrades.find_downgrades(analysis, contested, edit effort) catch _ {
    fail analysis.refusal()
  }

  var splitter = Splitter {
    analysis,
    effort,
    room,
    contested,
    escapes: find_escapes(analysis),
    downgrades: changes,
    links_out: links_toward(analysis.contexts, goals),
    alias_count: analysis.code.threads.size,
    variants: Variants(Tokens(analysis.code)),
  }

  splitter.solve() catch _ { fail splitter.refusal() }
  if splitter.hold_aliases.by_lock.is_empty() { return none }

  contexts = splitter.ids.map(((old_id, outer), id) => {
    // The first link has to stay first, since it's from an older context.
    var links = copy splitter.links[id]
    if not links.is_empty() { links[1..].sort_by_int(((rank, _)) => rank) }
    Context { ..analysis.contexts[old_id], links: links.map(((_, link)) => link), outer }
  })

  analysis.split_into(contexts, splitter.hold_aliases, splitter.room)
}

// The locks that are held at a spawn, that one thread may ask for while another has them, and that
// are ever taken exclusively. No other lock can keep a thread that runs under it from anything, and
// each one may double the split. Their tokens go with them.
fn find_contested(analysis: Analysis) -> Set<LockId> {
  // For each lock, when it's taken. A thread that's started inside it counts as beside that.
  var takers = Map<LockId, Timing>(), has_writers = BitSet()
  held_locks.each_point(analysis.code, analysis.contexts, (_, node, sets) => {
    :spawn(thread, _) = node.action else return
    for lock in lock_set.possibly_held(sets) {
      takers.get_or_insert(lock, Timing {}).beside.add(thread)
    }
  })

  held_locks.each_point(analysis.code, analysis.contexts, (point, node, _) => {
    :acquire(lock, mode) = node.action else return
    if mode is :exclusive { has_writers.add(lock) }
    if edit takers.get(lock) is some(timing) { timing.include(analysis.timing(point)) }
  })

  locks = takers.filter((lock, timing) => has_writers.has(lock) and timing.overlaps(timing)).keys()
  Set.of(locks + locks.map(lock_set.token_of))
}

fn find_escapes(analysis: Analysis) -> Escapes {
  unjoined = List.filled_by(analysis.contexts.size, context => analysis.unjoined_spawns(context))
  var escapes = Escapes { unjoined }, releases = List<(Point, LockId)>()
  held_locks.each_point(analysis.code, analysis.contexts, (point, node, _) => {
    if node.action is :release(lock) { releases.push((point, lock)) }
  })

  // A function that may release a lock that it was entered with makes each call of it a release.
  var passed_up = Set<(ContextId, LockId)>()
  while releases.pop() is some((point, lock)) {
    kept = analysis.state_at(point).kept
    if not kept.is_empty() {
      escapes.past_release.get_or_insert((point.context, lock), BitSet()).add_all(kept)
    }

    context = analysis.contexts[point.context]
    if context.entered_with().has(lock) and passed_up.add((point.context, lock)) {
      for link in context.links { releases.push((link.source, lock)) }
    }
  }

  escapes
}

fn Escapes.is_joined(self, spawn: Point) -> Bool { not @unjoined[spawn.context].has(spawn.node) }

fn Escapes.may_outlast(self, spawn: Point, lock: LockId) -> Bool {
  @past_release.get((spawn.context, lock_set.real_lock(lock))) is some(spawns)
    and spawns.has(spawn.node)
}

// For each context, the links out of it that can lead to one of the goals.
fn links_toward(contexts: [Context], goals: [ContextId]) -> List<List<LinkId>> {
  leads_to_goal = link_graph.of(contexts).reached(goals.map(goal => Int(goal)))
  var links = List.filled(contexts.size, List<LinkId>())
  for target, context in contexts {
    if not leads_to_goal[target] { continue }
    for rank, link in context.links { links[link.source.context].push(LinkId { target, rank }) }
  }

  links
}

// Any order would be correct. This one keeps the contexts in their order, which breaks ties in the
// report.
fn is_sooner(a: Step, b: Step) -> Bool {
  (a.original.target, a.original.rank, a.source) < (b.original.target, b.original.rank, b.source)
}

// A context's first part is free, since a program isn't refused for its size.
fn cost_of_splitting(context: Context) -> Int {
  link_steps * context.links.size + cost_of_copying(context)
}

fn cost_of_copying(context: Context) -> Int { set_steps * context.held.sum(sets => sets.size) }

fn Splitter.solve(edit self) {
  @room.fill(@analysis.code.bytes())
  _ = @enter(held_locks.main_context, LockSet())
  while @pending.pop(is_sooner) is some(step) { @follow(step) }

  // Each context and each of its waits will have a Timing, with a bit for each alias.
  var seen = BitSet()
  for (old_id, _) in @ids.keys() {
    if not seen.add(old_id) {
      @effort.spend((1 + @wait_count(old_id)) * @alias_count / aliases_per_step)
    }
  }
}

fn Splitter.wait_count(self, old_id: ContextId) -> Int {
  var count = 0
  for at, node in @analysis.function_of(old_id).nodes {
    if node.action is :acquire(_, _) | :join(_) {
      count += @analysis.contexts[old_id].held[at].size
    }
  }

  count
}

fn Splitter.refusal(self) -> Refusal {
  var counts = List.filled(@analysis.code.functions.size, 0)
  for (old_id, _) in @ids.keys() { counts[@analysis.contexts[old_id].function] += 1 }
  held_locks.blame(@analysis.code, counts)
}

fn Splitter.follow(edit self, step: Step) {
  target = @analysis.contexts[step.original.target]
  spawn = target.links[step.original.rank].source
  var link = copy target.links[step.original.rank]
  link.source.context = step.source
  outer = copy @outers[step.source]
  if link.starts is none {
    return @add(step.original, Link { ..link, passes: target.entered_with() }, outer)
  }

  if not @escapes.is_joined(spawn) { return @add(step.original, link, LockSet()) }
  sets = @analysis.contexts[spawn.context].held[spawn.node]
  covers = Set.of(
    sets.map(
      held => held.filter(lock => @contested.has(lock) and not @escapes.may_outlast(spawn, lock))
    )
  )
  for passes in covers { @add_under(step.original, Link { ..link, passes }, outer) }

  some(changes) = edit @downgrades else return
  later = changes.after(spawn, covers, edit @effort)

  // Each of a call's links will be named in the Timings of the others. A spawn's first is free.
  edit rivals = @downgraded_links.get_or_insert(step.source, 0)
  rivals += later.size
  if later.size > 1 { @effort.spend(aliases_per_spawn * (later.size - 1) * rivals) }
  for passes, downgrade in later {
    @add_under(step.original, Link { ..link, passes, downgrade: Frozen.of(downgrade) }, outer)
  }
}

// Adds a spawn whose thread runs under what its link passes, and its starter's `outer` locks.
fn Splitter.add_under(edit self, original: LinkId, take link: Link, outer: LockSet) {
  var under = outer.union(link.passes)
  if @variants.are_possible()
      and not @ids.has((original.target, under))
      and @variants.admit(original.target, under) is some(plainer) {
    under = plainer
  }

  link.aliases = @new_aliases(under)
  @add(original, link, under)
}

fn Splitter.new_aliases(edit self, under: LockSet) -> List<ThreadLabel> {
  if under.size() == 0 { return [] }
  (plain, for_holds) = (@alias_count, @alias_count + 1)
  @alias_count += aliases_per_spawn
  for lock in under.exclusive {
    edit aliases = @hold_aliases.by_lock.get_or_insert(lock, BitSet())
    bytes = budget.bytes_of(aliases)
    aliases.add(for_holds)
    @room.fill(budget.bytes_of(aliases) - bytes)
  }

  for lock in under.shared { _ = @hold_aliases.by_lock.get_or_insert(lock, BitSet()) }
  [plain, for_holds]
}

fn Splitter.add(edit self, original: LinkId, take link: Link, outer: LockSet) {
  @effort.spend(link_steps)
  @room.fill(copies_of_link * (held_locks.link_bytes + link.passes.bytes()))
  id = @enter(original.target, outer)
  @links[id].push((original.rank, link))
}

fn Splitter.enter(edit self, old_id: ContextId, outer: LockSet) -> ContextId {
  if @ids.get((old_id, outer)) is some(known) { return known }
  @effort.spend(cost_of_copying(@analysis.contexts[old_id]))
  @room.fill(
    @analysis.contexts[old_id].bytes()
      + copies_of_outer * outer.bytes()
      + step_bytes * @links_out[old_id].size
  )
  id = @links.size
  @ids[(old_id, outer)] = id
  @links.push([])
  @outers.push(outer)
  for original in @links_out[old_id] { @pending.push(Step { original, source: id }, is_sooner) }
  id
}
