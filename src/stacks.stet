// Finds a chain of calls by which a thread reaches a finding.
//
// Not just any chain will do. A helper may be called safely before the threads start and unsafely
// afterwards, and only the second call explains a race.
import ./budget { Effort }
import ./held_locks { ContextId, Hop, Link, Point }
import ./overlap { Analysis }
import ./program { Frame, Stack, ThreadKind, ThreadLabel }
import ./rings { Ring }
import ./waits { Wait }

// What a way into a context has to show. The first two are as in a Timing.
type Goal =
  | beside(ThreadLabel)
  | under(ThreadLabel)
  | inside(ThreadKind)
  | first                      // It's the first thread's.
  | first_beside(ThreadLabel)  // It's the first thread's, and this other one may be running.

// Remembers its searches, since many findings are in the same context.
pub type Tracer { analysis: read Analysis, known: Map<(ContextId, Goal), Stack> = Map() }

pub fn Tracer.new(analysis: Analysis) -> Tracer { Tracer { analysis } }

// Stacks with which two points that overlap can be running at once.
pub fn Tracer.meeting(edit self, a: Point, b: Point) -> (Stack, Stack) {
  @meeting_by(a, b, @thread_between(a, b), @thread_between(b, a))
}

// A stack for each member of a ring. They can all be running at once, and no ring has the first
// thread twice.
pub fn Tracer.ring_stacks(edit self, ring: Ring) -> List<Stack> {
  if ring.lineup is some(lineup) { return lineup }
  members = ring.members
  var stacks = List<Stack>()
  for at, member in members {
    next = members[(at + 1) % members.size].wait
    stacks.push(match member.withholds {
      :end_of(thread) => @stack_for(member.wait.point.context, :inside(thread))
      :writer(_) => panic("a writer stands between two other members")
      :hold(_, _) if ring.seat == :taken_by(at) => @first_thread_beside(member.wait, next)
      :hold(_, _) if at == 1 => @meeting_of(next, member.wait).1
      :hold(_, _) => @meeting_of(member.wait, next).0
    })
  }

  seated: Size? = if ring.seat is :open_to(at) | :taken_by(at) { at } else { none }
  for at, member in members {
    if stacks[at].is_first and seated != at {
      witness = members[seated else ((at + 1) % members.size)].wait
      stacks[at] = @spawned_stack(member.wait, witness, Set.of(stacks.map(stack => stack.thread)))
    }
  }

  stacks
}

fn Tracer.first_thread_beside(edit self, wait: Wait, other: Wait) -> Stack {
  thread = thread_between_waits(wait, other) else panic("nothing leads to the first thread")
  is_own = @analysis.running_at(wait.point).has(thread)
  @stack_for(wait.point.context, if is_own { :first } else { :first_beside(thread) })
}

// A stack that isn't the first thread's. If it can, it runs beside the witness, and isn't in one of
// the threads that are `shown` already.
fn Tracer.spawned_stack(edit self, wait: Wait, witness: Wait, shown: Set<ThreadKind>) -> Stack {
  var threads = copy wait.timing.under
  if threads.has_any(witness.timing.beside) { threads.retain_all(witness.timing.beside) }
  for thread in threads.iter() {
    stack = @stack_for(wait.point.context, :under(thread))
    if not shown.has(stack.thread) { return stack }
  }

  thread =
    threads.first_from(0) else panic("a member that only the first thread can be has the seat")
  @stack_for(wait.point.context, :under(thread))
}

// Stacks with which two waits that can coincide do so.
fn Tracer.meeting_of(edit self, a: Wait, b: Wait) -> (Stack, Stack) {
  @meeting_by(a.point, b.point, thread_between_waits(a, b), thread_between_waits(b, a))
}

fn Tracer.meeting_by(
  edit self,
  a: Point,
  b: Point,
  beside_a: ThreadLabel?,
  beside_b: ThreadLabel?,
) -> (Stack, Stack) {
  if beside_a is some(thread) {
    return (@beside(a, thread), @stack_for(b.context, :under(thread)))
  }

  thread = beside_b else panic("the points overlap")
  (@stack_for(a.context, :under(thread)), @beside(b, thread))
}

// This is only done for what's printed, so it needs no limit.
fn thread_between_waits(first: Wait, second: Wait) -> ThreadLabel? {
  var unlimited = Effort.unlimited()
  waits.thread_between(first, second, edit unlimited)
}

// A stack with which another thread may be running beside the wait, if it has such a stack.
pub fn Tracer.stack_in_company(edit self, wait: Wait) -> Stack {
  if wait.timing.under.first_from(0) is some(thread) {
    return @stack_for(wait.point.context, :under(thread))
  }

  @beside(wait.point, wait.timing.beside.first_from(0) else return @any_stack(wait.point))
}

pub fn Tracer.any_stack(self, point: Point) -> Stack { @completed(point.context, []) }

// A thread that may be running beside the first point, and that leads to the second.
fn Tracer.thread_between(self, first: Point, second: Point) -> ThreadLabel? {
  var threads = @analysis.timing(first).beside
  threads.retain_all(@analysis.timing(second).under)
  threads.first_from(0)
}

fn Tracer.beside(edit self, point: Point, thread: ThreadLabel) -> Stack {
  if @analysis.running_at(point).has(thread) { return @any_stack(point) }
  @stack_for(point.context, :beside(thread))
}

fn Tracer.stack_for(edit self, context: ContextId, goal: Goal) -> Stack {
  if @known.get((context, goal)) is some(stack) { return stack }
  var hops = @route(context, goal)
  if goal is :first_beside(_) and hops.last() is some(outermost) {
    hops.append(@route(outermost.link.source.context, :first))
  }

  stack = @completed(context, hops)
  @known[(context, goal)] = stack
  stack
}

// Searches breadth first for the nearest link that meets the goal. The innermost hop is first.
fn Tracer.route(self, start: ContextId, goal: Goal) -> List<Hop> {
  if goal is :first and start == held_locks.main_context { return [] }
  var inward = Map<ContextId, Hop>(), queue = Deque<ContextId>()
  queue.push_back(start)
  while queue.pop_front() is some(target) {
    for link in @analysis.contexts[target].links {
      if @meets(link, goal) { return hops_to(start, Hop { link, target }, inward) }
      source = link.source.context
      if source == start or inward.has(source) { continue }
      if not @passes(link, goal) { continue }
      inward[source] = Hop { link, target }
      queue.push_back(source)
    }
  }

  panic("a context only has threads that a link brought")
}

fn Tracer.meets(self, link: Link, goal: Goal) -> Bool {
  match goal {
    :beside(thread) => @analysis.beside_from(link).has(thread)
    :under(thread) => @analysis.under_from(link).has(thread)
    :inside(thread) => link.starts == thread
    :first => link.starts is none and link.source.context == held_locks.main_context
    :first_beside(thread) => @analysis.brings_first(link) and @meets(link, :beside(thread))
  }
}

// Whether a link that's further out can meet the goal by way of this one.
fn Tracer.passes(self, link: Link, goal: Goal) -> Bool {
  match goal {
    :beside(thread) | :under(thread) =>
      not @analysis.stopped(link.source.context, link.passes).has(thread)
    :inside(_) => link.starts is none
    :first => @analysis.brings_first(link)
    :first_beside(thread) => @analysis.brings_first(link) and @passes(link, :beside(thread))
  }
}

fn hops_to(start: ContextId, outermost: Hop, inward: Map<ContextId, Hop>) -> List<Hop> {
  var hops: List<Hop> = [outermost], context = outermost.target
  while context != start {
    hop = inward.get(context) else panic("the search came this way")
    hops.push(hop)
    context = hop.target
  }

  hops.reversed()
}

// Goes outward along a route until it meets a spawn. If the route ends first, it goes on by each
// context's first link, which comes from an older context, and so leads to main in the end.
fn Tracer.completed(self, start: ContextId, route: [Hop]) -> Stack {
  var calls = List<Frame>(), context = start
  while calls.size < route.size or context != held_locks.main_context {
    link = if route.get(calls.size) is some(hop) {
      hop.link
    } else {
      @analysis.contexts[context].links[0]
    }

    if link.starts is some(thread) {
      return Stack { thread, is_first: false, calls: calls.reversed() }
    }

    calls.push(@analysis.frame(link.source, context))
    context = link.source.context
  }

  Stack { thread: program.main_thread, is_first: true, calls: calls.reversed() }
}
