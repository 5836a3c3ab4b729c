// Lists the places where a thread may have to wait for another.
import bitset { BitSet }
import ./budget { Effort, Room }
import ./held_locks { Point }
import ./lock_set { LockSet, separates }
import ./overlap { Analysis, HoldAliases, Timing }
import ./program { LockId, Program, ThreadKind, ThreadLabel }
import ./syntax { Mode, SiteId }

// What a thread can wait for. A thread withholds its holds of locks, and its own end. While it
// waits for a shared hold it's that lock's writer, and new readers may wait behind it.
pub type Resource = hold(LockId, Mode) | writer(LockId) | end_of(ThreadKind)

// The report says that a thread waits for a lock, whatever the mode of the hold that's in its way.
pub fn Resource.without_mode(self) -> Resource {
  if self is :hold(lock, _) { :hold(lock, :exclusive) } else { self }
}

// What a request for a lock may have to wait for.
fn obstacles(lock: LockId, request: Mode) -> List<Resource> {
  // An exclusive hold keeps all others out, and a shared one keeps out exclusive requests alone.
  claim result.has(:hold(lock, :exclusive))
  claim result.has(:hold(lock, :shared)) == (request is :exclusive)

  // Only a reader waits behind a writer.
  claim result.has(:writer(lock)) == (request is :shared)

  match request {
    :exclusive => [:hold(lock, :exclusive), :hold(lock, :shared)]
    :shared => [:hold(lock, :exclusive), :writer(lock)]
  }
}

// A statement has one of these for each thing that it may wait for, and each set of locks.
pub data Wait {
  site: SiteId,
  point: Point,
  wants: Resource,
  children: List<ThreadLabel>,  // The labels of the threads in a join's handle that it wants.
  held: LockSet,
  outer: LockSet,  // The locks that its thread runs under.
  timing: Timing,
  hold_aliases: Frozen<HoldAliases>,  // What the aliases in `timing` stand for.
}

// Roughly what it takes to keep a Wait, apart from its sets.
const wait_bytes = 200

pub fn find_waits(analysis: Analysis, edit room: Room) -> List<Wait> {
  // This goes by the code, since a split leaves out the calls that return before any wait in a
  // ring.
  var has_readers = BitSet(), waits = List<Wait>()
  for function in analysis.code.functions {
    for node in function.nodes {
      if node.action is :acquire(lock, :shared) | :downgrade(lock) { has_readers.add(lock) }
    }
  }

  held_locks.each_point(analysis.code, analysis.contexts, (point, node, sets) => {
    wanted: List<(Resource, List<ThreadLabel>)> = match node.action {
      :acquire(lock, mode) if has_readers.has(lock) => obstacles(lock, mode).map(each => (each, []))
      :acquire(lock, _) => [(:hold(lock, :exclusive), [])]
      :join(handle) =>
        analysis.joined_at(point, handle).map(((kind, labels)) => (:end_of(kind), copy labels))
      else => return
    }

    outer = analysis.contexts[point.context].outer
    timings = sets.map(held => analysis.timing_holding(point, held))
    for (wants, children) in wanted {
      for at, held in sets {
        // A thread that asks for a lock that it holds waits for nobody else.
        if node.action is :acquire(lock, _) and held.has(lock) { continue }
        if is_out_of_reach(held, outer) { continue }

        // A thread that never gets a lock has nothing in the handles that it would join inside it.
        if wants is :end_of(_) and held.excludes(outer) { continue }
        room.fill(wait_bytes + held.bytes() + outer.bytes() + timings[at].bytes())
        waits.push(Wait {
          site: node.site,
          point,
          wants,
          children,
          held,
          outer,
          timing: timings[at],
          hold_aliases: analysis.hold_aliases,
        })
      }
    }
  })

  waits
}

// A thread never gets a lock in one mode while it runs under that lock in the other.
fn is_out_of_reach(held: LockSet, outer: LockSet) -> Bool {
  outer.shared.any(lock => held.exclusive.has(lock) or outer.exclusive.has(lock))
    or held.shared.any(lock => outer.exclusive.has(lock))
}

// What other threads may be kept waiting for while this one waits.
pub fn Wait.withheld(self, analysis: Analysis) -> List<Resource> {
  claim every resource in result { can_withhold(self, resource) }

  var resources = @held.map_holds((lock, mode) => Resource.hold(lock, mode))
  if @wants is :hold(lock, :shared) { resources.push(:writer(lock)) }
  resources + analysis.kinds_in(@point.context).iter().map(thread => Resource.end_of(thread))
}

pub spec fn can_withhold(wait: Wait, resource: Resource) -> Bool {
  match resource {
    :hold(lock, mode) => wait.held.has_as(lock, mode)
    :writer(lock) => wait.wants == :hold(lock, :shared)
    :end_of(_) => true
  }
}

// The report tells two waits with the same key apart only by their threads and calls.
pub fn Wait.key(self) -> (SiteId, Resource, LockSet) {
  (@site, @wants.without_mode(), @held.without_tokens())
}

// The claims use these in place of the code's own helpers, so that one slip can't change both.
pub spec fn has_lock(wait: Wait, lock: LockId) -> Bool {
  has_exclusive(wait, lock) or wait.held.shared.has(lock) or wait.outer.shared.has(lock)
}

pub spec fn has_exclusive(wait: Wait, lock: LockId) -> Bool {
  wait.held.exclusive.has(lock) or wait.outer.exclusive.has(lock)
}

pub spec fn stands_for_a_hold(wait: Wait, alias: Int, lock: LockId) -> Bool {
  wait.hold_aliases.by_lock.get(lock) is some(aliases) and aliases.has(alias)
}

// Whether a lock lets two waits coincide, given a thread that's beside the first and leads to the
// second. If both have the lock, either both have it shared, or by the same exclusive hold.
pub spec fn lets_meet(lock: LockId, thread: Int, first: Wait, second: Wait) -> Bool {
  if has_lock(first, lock) and has_lock(second, lock) {
    has_exclusive(first, lock) == has_exclusive(second, lock)
      and if has_exclusive(first, lock) { stands_for_a_hold(first, thread, lock) }
  }
}

// Whether a thread may be running beside the first wait and lead to the second, in a way that every
// lock allows.
pub spec fn connects(thread: Int, first: Wait, second: Wait) -> Bool {
  first.timing.beside.has(thread)
    and second.timing.under.has(thread)
    and every lock: LockId { lets_meet(lock, thread, first, second) }
}

pub spec fn are_connected(a: Wait, b: Wait) -> Bool {
  any thread: Int { connects(thread, a, b) or connects(thread, b, a) }
}

pub spec fn are_compatible(a: Wait, b: Wait) -> Bool {
  are_connected(a, b) and every lock: LockId { not separates(lock, a.held, b.held) }
}

// Whether two threads can be at these waits at once. The caller pays for the first step of this.
pub inline fn can_coincide(a: Wait, b: Wait, edit effort: Effort) -> Bool {
  // Saying no too often would lose a deadlock, so this holds both ways.
  claim result == are_compatible(a, b)

  // Locks that the two only have shared never keep them apart.
  claim if every lock: LockId {
    if has_lock(a, lock) and has_lock(b, lock) {
      not has_exclusive(a, lock) and not has_exclusive(b, lock)
    }
  } {
    result == a.timing.overlaps(b.timing)
  }

  not a.held.excludes_at_cost(b.held, edit effort)
    and a.timing.overlaps_at_cost(b.timing, edit effort)
    and (a.outer.size() + b.outer.size() == 0 or can_have_same_holds(a, b, edit effort))
}

// What it costs to start the three more comparisons of sets that outer locks call for.
const outer_steps = 2

// Whether each lock that one runs under, and that would keep the other out, can be by the same
// hold.
fn can_have_same_holds(a: Wait, b: Wait, edit effort: Effort) -> Bool {
  effort.charge(outer_steps)
  if not (a.outer.excludes_at_cost(b.held, edit effort)
      or a.outer.excludes_at_cost(b.outer, edit effort)
      or b.outer.excludes_at_cost(a.held, edit effort)) {
    return true
  }

  thread_between(a, b, edit effort) is not none or thread_between(b, a, edit effort) is not none
}

// What it costs to allocate a set of threads and a list of locks, and how fast that list is filled.
const allocating_steps = 6
const listed_locks_per_step = 2

// A thread that may be running beside the first wait and lead to the second, in such a way that the
// two have each of their common locks shared, or else by one hold.
pub fn thread_between(first: Wait, second: Wait, edit effort: Effort) -> ThreadLabel? {
  claim if result is some(thread) { connects(thread, first, second) }
  claim every thread: Int {
    if connects(thread, first, second) { result is not none }
  }

  if not first.timing.beside.has_any(second.timing.under) { return none }
  pass_steps = 1 + first.timing.beside.key().size / overlap.words_per_step
  listing_steps = (first.held.size() + first.outer.size()) / listed_locks_per_step

  // Copying the threads takes one pass over them, and so does each time that they're narrowed.
  effort.charge(allocating_steps + 2 * pass_steps + listing_steps)
  var threads = copy first.timing.beside
  threads.retain_all(second.timing.under)
  locks = first.held.locks() + first.outer.locks()
  for at, lock in locks {
    invariant every thread: Int {
      threads.has(thread)
        == (first.timing.beside.has(thread)
          and second.timing.under.has(thread)
          and every done in locks[..at] { lets_meet(done, thread, first, second) })
    }

    if not second.has(lock) { continue }
    effort.charge(pass_steps)
    if first.has_exclusively(lock) != second.has_exclusively(lock) { return none }
    if first.has_exclusively(lock) { threads.retain_all(try first.hold_aliases.by_lock.get(lock)) }
    if at + 1 < locks.size and threads.first_from(0) is none { return none }
  }

  threads.first_from(0)
}

// Whether the second wait can be in a thread that the first is joining, as far as the two alone go.
pub fn can_join(joiner: Wait, joined: Wait) -> Bool {
  // Saying no too often would lose a deadlock, so this holds both ways.
  claim result == any child in joiner.children { connects(child, joiner, joined) }

  joiner.children.any(child => {
    joiner.timing.beside.has(child)
      and joined.timing.under.has(child)
      and (joiner.held.locks() + joiner.outer.locks()).all(lock => {
        not joined.has(lock)
          or (joiner.has_exclusively(lock) == joined.has_exclusively(lock)
            and (not joiner.has_exclusively(lock)
              or (joiner.hold_aliases.by_lock.get(lock) is some(aliases) and aliases.has(child))))
      })
  })
}

pub spec fn is_near(thread: Int, wait: Wait) -> Bool {
  wait.timing.beside.has(thread) or wait.timing.under.has(thread)
}

// Whether a child that runs under a hold of the lock leads to some of the waits, and is running
// beside the rest.
pub spec fn gathers(child: Int, waits: [Wait], lock: LockId) -> Bool {
  waits.size > 0
    and stands_for_a_hold(waits[0], child, lock)
    and (every wait in waits { is_near(child, wait) })
    and (any wait in waits { wait.timing.beside.has(child) })
    and (any wait in waits { wait.timing.under.has(child) })
}

// Whether all of these waits, which have the lock exclusively, can have it by one hold. If they do,
// their threads have a last common starter. The first child of it that leads to any of them runs
// under that hold, and is running beside all the rest.
pub fn can_all_have_same_hold(waits: [Wait], lock: LockId) -> Bool {
  claim result == any child: Int { gathers(child, waits, lock) }

  var children = copy waits[0].hold_aliases.by_lock.get(lock) else return false
  var beside_any = BitSet(), over_any = BitSet()
  for at, wait in waits {
    invariant every child: Int {
      children.has(child)
        == (stands_for_a_hold(waits[0], child, lock)
          and every done in waits[..at] { is_near(child, done) })
    }

    invariant every child: Int {
      beside_any.has(child) == any done in waits[..at] { done.timing.beside.has(child) }
    }

    invariant every child: Int {
      over_any.has(child) == any done in waits[..at] { done.timing.under.has(child) }
    }

    var near = copy wait.timing.beside
    near.add_all(wait.timing.under)
    children.retain_all(near)
    beside_any.add_all(wait.timing.beside)
    over_any.add_all(wait.timing.under)
  }

  children.retain_all(beside_any)
  children.has_any(over_any)
}

// Whether the waiting thread holds the lock or runs under it.
fn Wait.has(self, lock: LockId) -> Bool { @held.has(lock) or @outer.has(lock) }

// What it costs to copy a wait, beyond a step or two.
pub fn Wait.bulk(self) -> Size {
  (@held.size() + @outer.size() + @timing.bytes() / budget.word_bytes) / overlap.words_per_step
}

pub fn Wait.has_exclusively(self, lock: LockId) -> Bool {
  @held.exclusive.has(lock) or @outer.exclusive.has(lock)
}

// How many of the numbers are for locks.
pub fn lock_numbers(lock_count: Size) -> Int { 3 * lock_count }

pub spec fn is_numbered(resource: Resource, number: Int, lock_count: Int) -> Bool {
  match resource {
    :hold(lock, :exclusive) => lock < lock_count and number == lock
    :hold(lock, :shared) => lock < lock_count and number == lock_count + lock
    :writer(lock) => lock < lock_count and number == 2 * lock_count + lock
    :end_of(thread) => number == 3 * lock_count + thread
  }
}

// Numbers the resources from 0, with those of the locks first.
pub fn Resource.number(self, code: Program) -> Size {
  require match self {
    :hold(lock, _) | :writer(lock) => lock < code.locks.size
    :end_of(thread) => thread < code.threads.size
  }

  claim is_numbered(self, result, code.locks.size)
  claim result < lock_numbers(code.locks.size) + code.threads.size

  match self {
    :hold(lock, :exclusive) => lock
    :hold(lock, :shared) => code.locks.size + lock
    :writer(lock) => 2 * code.locks.size + lock
    :end_of(thread) => lock_numbers(code.locks.size) + thread
  }
}
