// Runs a Sketch in every interleaving, and records what it sees. It's written from README.md's
// description of the language, and uses none of the tool's code.
import ./sketches { Call, Line, Name, Sketch, function_name, handle_count }

const max_calls = 4
const max_locks = 8

// A set of locks has a bit for each lock that's held, and a higher one for each that's held shared.
pub fn bits_for(lock: Int, is_shared: Bool) -> Int {
  (1 << lock) | (Int(is_shared) << (max_locks + lock))
}

pub fn is_shared_in(held: Int, lock: Int) -> Bool { (held & (1 << (max_locks + lock))) != 0 }

// The locks that are in both sets, and that at least one has exclusively.
pub fn locks_between(ours: Int, theirs: Int) -> Int {
  both = ours & theirs
  both & ~(both >> max_locks) & ((1 << max_locks) - 1)
}

pub data Limits { threads: Int = 4, states: Int = 1500 }

pub data Sightings {
  is_complete: Bool = true,             // No run was cut off by a limit.
  held: Map<Line, Set<Int>> = Map(),    // The sets of locks that each line began with.
  together: Set<(Line, Line)> = Set(),  // Two threads were about to run these, in either order.
  ungated: Set<(Line, Line)> = Set(),   // The same, while no lock kept them apart.
  stuck: Set<(Line, Text)> = Set(),     // A thread waited here in a ring, withholding this.
  // Each access comes with the sets of locks that it was made with.
  accesses: Map<Access, Set<Int>> = Map(),
  // Two threads were about to make these accesses to one variable, and one of them is a write.
  conflicts: Set<(Access, Access)> = Set(),
  // Each misuse comes with the threads and calls that it was seen with.
  misuses: Map<Misuse, Set<Text>> = Map(),
  // Two threads were about to take a lock or to join here, and no outer lock kept them apart.
  // Each pair comes with the threads and calls that it was seen with.
  meetings: Map<(Spot, Spot), Set<(Text, Text)>> = Map(),
  // Two or more threads were about to take a lock or to join at once.
  scenes: Set<List<Actor>> = Set(),
  // What a thread that was about to take a lock or to join here held or ran under, each time.
  holds: Map<Spot, Set<List<Taking>>> = Map(),
  contested: Set<Int> = Set(),  // One thread asked for this lock while another held it.
}

pub fn Sightings.has_relock(self) -> Bool { @misuses.any((misuse, _) => misuse.kind is :relock) }

// `stack` is the thread and its calls, in the report's words.
pub data Access { line: Line, variable: Text, writes: Bool, stack: Text }

// The line of a leak is the heading of the function that its thread began in.
pub data Misuse { kind: MisuseKind, line: Line, lock: Text }
pub type MisuseKind = relock | stray_release | stray_downgrade | leak

// Where a thread is, in the report's words. `wants` is the lock that it asks for, unless it joins.
pub data Spot { line: Line, holding: Text, wants: Text? }

// A thread at a spot, with its calls and the holds that it has or runs under. At a `join`, `joins`
// has a bit for each thread in the handle.
pub data Actor { id: Int, spot: Spot, stack: Text, holds: List<Hold>, joins: Int }

pub fn Actor.is_joining(self, other: Actor) -> Bool { (@joins & (1 << other.id)) != 0 }

// A lock, and the statement that took it.
pub data Taking { lock: Int, line: Line, is_shared: Bool, began_shared: Bool }

type Task = run(Line) | unlock(Line, lock: Int) | loop_back(Line) | end_call

// The last task is the next. Each call has `handle_count` handles, with a bit for each thread.
data Thread {
  tasks: List<Task> = [],
  held: Int = 0,
  taken_at: [Line; max_locks] = [0; max_locks],  // For each lock that it holds.
  handles: List<Int> = [],
  under: List<Hold> = [],
  frames: List<Frame> = [],  // The first is the function that it began in.
}

// `line` is where the call was made. An argument is the number of a lock or a shared variable, or
// none for a value.
data Frame { line: Line, function: Int, arguments: List<Int?> }

const main_frame = Frame { line: 0, function: 0, arguments: [] }

// A hold lasts as long as the threads that run under it, so its holder is enough to identify it.
pub data Hold { lock: Int, holder: Int, line: Line, is_shared: Bool, began_shared: Bool }

type World = List<Thread>

type Explorer {
  sketch: Sketch,
  locks_exclude: Bool,
  limits: Limits,
  seen: Sightings = Sightings {},
}

// Unless `locks_exclude`, a thread doesn't wait for a lock that another holds. Such runs show all
// that `spawn` and `join` allow, which is what the tool is meant to compute.
pub fn explore(sketch: Sketch, locks_exclude: Bool, limits: Limits = Limits {}) -> Sightings {
  var explorer = Explorer { sketch, locks_exclude, limits }
  start: World = [explorer.entered(Thread {}, main_frame)]
  var visited = Set.of([start]), queue = Deque<World>()
  queue.push_back(start)
  while queue.pop_front() is some(world) {
    explorer.observe(world)
    for id in 0..world.size {
      for next in explorer.moves(world, id) {
        if visited.has(next) { continue }
        if visited.size == limits.states {
          explorer.seen.is_complete = false
          continue
        }

        visited.add(next)
        queue.push_back(next)
      }
    }
  }

  explorer.seen
}

fn Thread.line(self) -> Line? {
  if @tasks.last() is some(:run(line)) { line } else { none }
}

fn Thread.holds(self, lock: Int) -> Bool { (@held & (1 << lock)) != 0 }

pub fn locks_in(held: Int) -> List<Int> {
  List.filled_by(max_locks, lock => lock).filter(lock => (held & (1 << lock)) != 0)
}

pub fn lock_names(held: Int) -> Text {
  if held == 0 { return "no lock" }
  locks_in(held)
    .map(lock => if is_shared_in(held, lock) { "m{lock} (shared)" } else { "m{lock}" })
    .join(", ")
}

// The holds that a thread runs under, and its own holds of these locks.
fn Explorer.holds_among(self, thread: Thread, held: Int, id: Int) -> List<Hold> {
  thread.under + locks_in(held).map(lock => {
    (line, is_shared) = (thread.taken_at[lock], is_shared_in(thread.held, lock))
    Hold { lock, holder: id, line, is_shared, began_shared: @sketch.readers.has(line) }
  })
}

fn Explorer.holds_of(self, world: World, id: Int) -> List<Hold> {
  @holds_among(world[id], world[id].held, id)
}

// Whether each of two threads holds the same lock or runs under it, by different holds of which
// at least one is exclusive, or which both began exclusive.
pub fn Actor.is_kept_from(self, other: Actor) -> Bool {
  (ours, theirs) = (@holds, other.holds)
  ours.any(a => theirs.any(b => {
    can_mix = a.is_shared and b.is_shared and (a.began_shared or b.began_shared)
    a.lock == b.lock and not can_mix and not (theirs.has(a) and ours.has(b))
  }))
}

// Returns none unless the thread is at a statement that can wait.
fn Explorer.spot(self, thread: Thread) -> Spot? {
  line = try thread.line()
  wants: Text? = match try @sketch.statements.get(line) {
    :acquire(name) | :holding(name, _) => "m{thread.lock(name)}"
    :join(_) => none
    else => return none
  }

  Spot { line, holding: lock_names(thread.held), wants }
}

fn Explorer.stack(self, thread: Thread) -> Text {
  calls = thread.frames[1..].map(frame => " > {@frame_name(frame)} at {frame.line}:1")
  @frame_name(thread.frames[0]) + calls.join("")
}

// A function is named with the locks and the shared variables that it was passed.
fn Explorer.frame_name(self, frame: Frame) -> Text {
  var passed = List<Text>()
  for at, kind in @sketch.parameters[frame.function] {
    if frame.arguments[at] is some(number) { passed.push("{kind.prefix}{number}") }
  }

  function_name(frame.function) + if passed.is_empty() { "" } else { "({passed.join(", ")})" }
}

fn Explorer.frame_for(self, caller: Thread, line: Line, call: Call) -> Frame {
  arguments = List<Int?>.filled_by(call.arguments.size, at => {
    if @sketch.parameters[call.function][at] is :value { return none }
    caller.resolve(call.arguments[at])
  })

  Frame { line, function: call.function, arguments }
}

// Returns none for a parameter that's a value, which is a local.
fn Thread.resolve(self, name: Name) -> Int? {
  match name {
    :global(number) => number
    :parameter(at) => @frames[@frames.size - 1].arguments[at]
  }
}

fn Thread.lock(self, name: Name) -> Int { @resolve(name) else panic("a lock isn't a value") }

fn Thread.handle(self, handle: Int) -> edit Int { @handles[@handles.size - handle_count + handle] }

fn Thread.plan(edit self, body: [Line]) {
  for line in body.reversed() { @tasks.push(:run(line)) }
}

fn Explorer.entered(self, take thread: Thread, frame: Frame) -> Thread {
  thread.frames.push(frame)
  thread.handles.grow_by(handle_count, 0)
  thread.tasks.push(:end_call)
  thread.plan(@sketch.bodies[frame.function])
  thread
}

fn Explorer.observe(edit self, world: World) {
  @observe_accesses(world)
  if not @locks_exclude {
    @observe_meetings(world)
    @observe_holds(world)
  }

  for id, thread in world {
    line = thread.line() else continue
    @seen.held.get_or_insert(line, Set()).add(thread.held)
    for other_id, other in world {
      other_line = other.line() else continue
      if other_id == id { continue }
      @seen.together.add((line, other_line))
      if locks_between(thread.held, other.held) == 0 { @seen.ungated.add((line, other_line)) }
    }

    // If this thread waits for another, does that one wait for this thread in turn?
    for blocker in @blockers(world, id) {
      blocker_line = world[blocker].line() else continue
      if not @waits_for(world, blocker, id) { continue }
      withheld = match @wanted_lock(thread) {
        some(lock) => if world[blocker].holds(lock) { "m{lock}" } else { "m{lock}'s writer" }
        none => "thread {@frame_name(world[blocker].frames[0])}"
      }

      @seen.stuck.add((blocker_line, withheld))
    }
  }
}

fn Explorer.observe_accesses(edit self, world: World) {
  var earlier = List<Access>()
  for thread in world {
    accesses = @accesses_of(thread)
    for access in accesses {
      @seen.accesses.get_or_insert(access, Set()).add(thread.held)
      for other in earlier {
        if other.variable == access.variable and (other.writes or access.writes) {
          @seen.conflicts.extend([(access, other), (other, access)])
        }
      }
    }

    earlier.extend(accesses)
  }
}

// The accesses that a thread is about to make. It has one for each variable, however that's named.
fn Explorer.accesses_of(self, thread: Thread) -> List<Access> {
  line = thread.line() else return []
  var is_written = Map<Int, Bool>()
  for use in @sketch.uses.get(line) else return [] {
    edit writes = is_written.get_or_insert(thread.resolve(use.variable) else continue, false)
    writes = writes or use.writes
  }

  is_written.map((variable, writes) => {
    Access { line, variable: "v{variable}", writes, stack: @stack(thread) }
  })
}

fn Explorer.observe_meetings(edit self, world: World) {
  var actors = List<Actor>()
  for id, thread in world {
    spot = @spot(thread) else continue
    joins = if @sketch.statements.get(spot.line) is some(:join(handle)) {
      thread.handle(handle)
    } else {
      0
    }

    actors.push(Actor { id, spot, stack: @stack(thread), holds: @holds_of(world, id), joins })
  }

  for at, a in actors {
    for other_at, b in actors {
      if at == other_at or a.is_kept_from(b) { continue }
      @seen.meetings.get_or_insert((a.spot, b.spot), Set()).add((a.stack, b.stack))
    }
  }

  if actors.size > 1 { @seen.scenes.add(actors) }
}

fn Explorer.observe_holds(edit self, world: World) {
  for id, thread in world {
    spot = @spot(thread) else continue
    takings = @holds_of(world, id).map(hold => {
      Taking {
        lock: hold.lock,
        line: hold.line,
        is_shared: hold.is_shared,
        began_shared: hold.began_shared,
      }
    })

    @seen.holds.get_or_insert(spot, Set()).add(takings)
    if @wanted_lock(thread) is some(lock) and world.any(other => other.holds(lock)) {
      @seen.contested.add(lock)
    }
  }
}

fn Explorer.wanted_lock(self, thread: Thread) -> Int? {
  match try @sketch.statements.get(try thread.line()) {
    :acquire(name) | :holding(name, _) if not thread.holds(thread.lock(name)) => thread.lock(name)
    else => none
  }
}

fn Explorer.is_reader(self, thread: Thread) -> Bool {
  thread.line() is some(line) and @sketch.readers.has(line)
}

// Whether a thread's hold of a lock, if it has one, keeps out a request.
fn Thread.keeps_out(self, lock: Int, is_shared: Bool) -> Bool {
  @holds(lock) and not (is_shared and is_shared_in(@held, lock))
}

// The other threads that one may have to wait for. A reader can always pass a writer, so `run` lets
// it, but it may wait behind the writer instead.
fn Explorer.blockers(self, world: World, id: Int) -> List<Int> {
  ids = List.filled_by(world.size, other => other)
  if @wanted_lock(world[id]) is some(lock) {
    holders = ids.filter(other => world[other].keeps_out(lock, @is_reader(world[id])))
    if not holders.is_empty() or not world.any(other => other.holds(lock)) { return holders }
    return ids.filter(other => @wanted_lock(world[other]) == lock and not @is_reader(world[other]))
  }

  some(:join(handle)) = @sketch.statements.get(world[id].line() else return []) else return []
  ids.filter(
    other => (world[id].handle(handle) & (1 << other)) != 0 and not world[other].tasks.is_empty()
  )
}

fn Explorer.waits_for(self, world: World, id: Int, goal: Int) -> Bool {
  var awaited = @blockers(world, id)
  for _ in 0..world.size {
    awaited = Set.of(awaited + awaited.flat_map(other => @blockers(world, other))).keys()
  }

  awaited.has(goal)
}

// The worlds that one step of a thread can lead to. There are none if it has ended or has to wait.
fn Explorer.moves(edit self, world: World, id: Int) -> List<World> {
  line = world[id].line() else return []
  var next = copy world
  _ = next[id].tasks.pop()
  var worlds = @run(next, id, line)
  for edit after in worlds {
    for edit thread in after { @settle(edit thread) }
  }

  worlds
}

// Takes a thread on to its next statement, or to its end. Nothing on the way can make another
// thread wait, so doing it all at once hides nothing, and leaves far fewer worlds to try.
fn Explorer.settle(edit self, edit thread: Thread) {
  while thread.line() is none {
    match thread.tasks.pop() else break {
      :run(_) => panic("the thread is between statements")
      :unlock(line, lock) => @release(edit thread, line, lock)
      :loop_back(line) => thread.tasks.push(:run(line))
      :end_call => {
        thread.handles.truncate(thread.handles.size - handle_count)
        if thread.frames.size > 1 {
          _ = thread.frames.pop()
          continue
        }

        for lock in locks_in(thread.held) {
          @note_misuse(thread, :leak, @sketch.headings[thread.frames[0].function], lock)
        }
      }
    }
  }
}

fn Explorer.release(edit self, edit thread: Thread, line: Line, lock: Int) {
  if not thread.holds(lock) { @note_misuse(thread, :stray_release, line, lock) }
  thread.held &= ~bits_for(lock, is_shared: true)
  thread.taken_at[lock] = 0
}

fn Explorer.note_misuse(edit self, thread: Thread, kind: MisuseKind, line: Line, lock: Int) {
  @seen.misuses.get_or_insert(Misuse { kind, line, lock: "m{lock}" }, Set()).add(@stack(thread))
}

fn Explorer.run(edit self, take world: World, id: Int, line: Line) -> List<World> {
  var thread = copy world[id], alternative: Thread? = none
  statement = copy @sketch.statements.get(line) else panic("every line has a statement")
  match statement {
    :step => {}
    :acquire(name) | :holding(name, _) => {
      lock = thread.lock(name)
      if thread.holds(lock) { return @relock(world, id, line, lock) }
      is_shared = @sketch.readers.has(line)
      if @locks_exclude and world.any(other => other.keeps_out(lock, is_shared)) { return [] }
      thread.held |= bits_for(lock, is_shared)
      thread.taken_at[lock] = line
      if statement is :holding(_, body) {
        thread.tasks.push(:unlock(line, lock))
        thread.plan(body)
      }
    }
    :release(name) => @release(edit thread, line, thread.lock(name))
    :downgrade(name) => {
      lock = thread.lock(name)
      if thread.holds(lock) and not is_shared_in(thread.held, lock) {
        thread.held |= bits_for(lock, is_shared: true)
        for edit other in world { other.share(lock, holder: id) }
      } else {
        @note_misuse(thread, :stray_downgrade, line, lock)
      }
    }
    :call(call) => {
      if thread.handles.size == max_calls * handle_count { return @cut_off() }
      thread = @entered(thread, @frame_for(thread, line, call))
    }
    :spawn(call, handle, is_added) => {
      if world.size == @limits.threads { return @cut_off() }
      if handle is some(kept) {
        if not is_added { thread.handle(kept) = 0 }
        thread.handle(kept) |= 1 << world.size
      }

      var child = @entered(Thread {}, Frame { ..@frame_for(thread, line, call), line: 0 })
      if not @locks_exclude and @held_until_join(thread, world.size) is some(held) {
        child.under = @holds_among(thread, held, id)
      }

      world.push(child)
    }
    :join(handle) => for other_id, other in world {
      if (thread.handle(handle) & (1 << other_id)) != 0 and not other.tasks.is_empty() { return [] }
    }
    :choose(then, otherwise) => {
      var other = copy thread
      other.plan(otherwise)
      alternative = other
      thread.plan(then)
    }
    :repeat(body) => {
      alternative = thread
      thread.tasks.push(:loop_back(line))
      thread.plan(body)
    }
    :leave_loop => thread.skip_to(task => task is :loop_back(_), keeps_it: false)
    :next_round => thread.skip_to(task => task is :loop_back(_), keeps_it: true)
    :leave_function => thread.skip_to(task => task is :end_call, keeps_it: true)
  }

  world[id] = thread
  other = alternative else return [world]
  var forked = copy world
  forked[id] = other
  [world, forked]
}

// A hold that's downgraded is still the same hold, so it's shared for all who run under it.
fn Thread.share(edit self, lock: Int, holder: Int) {
  for edit hold in @under {
    if hold.lock == lock and hold.holder == holder { hold.is_shared = true }
  }
}

// A thread that asks for a lock that it holds gets no further. The tool doesn't notice that joining
// it never ends, so in the runs that show what the tool should compute, it counts as having ended.
fn Explorer.relock(edit self, take world: World, id: Int, line: Line, lock: Int) -> List<World> {
  @note_misuse(world[id], :relock, line, lock)
  if @locks_exclude { return [] }
  world[id].tasks.clear()
  [world]
}

// Follows a thread alone, down every path from a spawn until it joins that child. Returns the locks
// that it holds all the way, or none if a path loses the child.
fn Explorer.held_until_join(edit self, starter: Thread, child_id: Int) -> Int? {
  // Here the child is thread 1, which stands still, and other threads are forgotten.
  child = @entered(Thread {}, main_frame)
  var start = Thread {
    ..starter,
    handles: starter.handles.map(bits => ((bits >> child_id) & 1) << 1),
  }

  var alone = Explorer { sketch: @sketch, locks_exclude: true, limits: @limits }
  alone.settle(edit start)
  var visited = Set.of([start]), pending: List<Thread> = [start], held = starter.held
  while pending.pop() is some(thread) {
    if thread.handles.all(bits => bits == 0) { return none }
    held &= thread.held
    for world in alone.moves([thread, child], 0) {
      next = Thread { ..world[0], handles: world[0].handles.map(bits => bits & 2) }
      if visited.add(next) { pending.push(next) }
    }
  }

  if not alone.seen.is_complete { @seen.is_complete = false }
  held
}

// Drops the tasks before the nearest that `is_target`, apart from those that release a lock.
fn Thread.skip_to(edit self, is_target: fn(Task) -> Bool, keeps_it: Bool) {
  target = @tasks.find_last_where(is_target) else panic("a jump has a target")
  skipped = @tasks.split_off(if keeps_it { target + 1 } else { target })
  @tasks.append(skipped.filter(task => task is :unlock(_, _)))
}

fn Explorer.cut_off(edit self) -> List<World> {
  @seen.is_complete = false
  []
}
