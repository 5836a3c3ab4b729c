// Gathers the accesses to each variable from an Analysis, for races and guards to compare.
import ./held_locks { Point }
import ./lock_set { LockSet }
import ./overlap { Analysis, Timing, TimingKey }
import ./program { Access, Node }
import ./syntax { SiteId }

// Accesses that no rule can tell apart. Comparing these, and not single accesses, keeps a variable
// that's used all over a program cheap.
pub data Usage {
  access: Access,
  held: LockSet,
  timing: Timing,
  points: Map<SiteId, Point> = Map(),  // One for each statement.
}

// A Usage's own fields, its entry among the groups and its map of points.
const usage_bytes = 600

// Roughly what it takes to keep this. Its sets count twice, since its key or a copy has them too.
fn Usage.bytes(self) -> Int { usage_bytes + 2 * (@held.bytes() + @timing.bytes()) }

// One access, such as either side of a race.
pub data Side { site: SiteId, point: Point, access: Access, held: LockSet }

// Whether the analysis says that a run can make this access, at this point and with these locks.
pub spec fn is_made(side: Side, analysis: Analysis) -> Bool {
  analysis.contexts.get(side.point.context) is some(context)
    and context.held.get(side.point.node) is some(sets)
    and sets.has(side.held)
    and analysis.code.functions.get(context.function) is some(function)
    and function.nodes.get(side.point.node) is some(node)
    and node.site == side.site
    and node.action is :step(accesses)
    and accesses.has(side.access)
}

// Whether a run can make both accesses at once, as far as the analysis says, and one writes what
// the other uses.
pub spec fn collide(a: Side, b: Side, analysis: Analysis) -> Bool {
  is_made(a, analysis)
    and is_made(b, analysis)
    and a.access.variable == b.access.variable
    and (a.access.writes or b.access.writes)
    and analysis.timing(a.point) returns _
    and analysis.timing(b.point) returns _
    and analysis.timing(a.point).overlaps(analysis.timing(b.point))
}

// Whether a Usage stands for an access, with its statement, its locks and all that it overlaps.
pub spec fn Usage.keeps(self, side: Side, analysis: Analysis) -> Bool {
  @access == side.access
    and @held == side.held
    and @points.has(side.site)
    and if analysis.timing(side.point) returns timing { @timing.covers(timing) }
}

// Whether this is the very access that a Usage has for its statement.
pub spec fn Usage.has_side(self, side: Side) -> Bool {
  @access == side.access and @held == side.held and @points.get(side.site) == side.point
}

// Whether each of a Usage's statements can make its access with its locks.
pub spec fn Usage.is_genuine(self, analysis: Analysis) -> Bool {
  every site, point in @points {
    is_made(Side { site, point, access: @access, held: @held }, analysis)
  }
}

// Returns the Usages of each variable.
pub fn find_usages(analysis: Analysis) -> List<List<Usage>> {
  // No access is lost.
  claim every side: Side {
    if succeeds and is_made(side, analysis) {
      result.get(side.access.variable) is some(usages)
        and any usage in usages { usage.keeps(side, analysis) }
    }
  }

  // None is made up, or filed under another variable.
  claim if succeeds {
    every variable, usages in result {
      every usage in usages {
        usage.access.variable == variable and usage.is_genuine(analysis)
      }
    }
  }

  by_variable(group_accesses(analysis).into_list(), analysis.code.variables.size)
}

// What it costs to file an access under its Usage, which takes making and hashing a key.
const access_steps = 50

// What `find_usages` costs beyond one set of locks for each access in the program.
pub fn cost_of_repeats(analysis: Analysis) -> Size {
  var repeats = -analysis.code.functions.sum(function => function.nodes.sum(access_count))
  held_locks.each_point(analysis.code, analysis.contexts, (_, node, sets) => {
    repeats += access_count(node) * sets.size
  })

  access_steps * max(repeats, 0)
}

fn access_count(node: Node) -> Int {
  if node.action is :step(accesses) { accesses.size } else { 0 }
}

// For each Usage, whether all of its statements are in earlier ones, with other locks. Only such
// repeats are counted against an Effort, so that a program isn't refused for its size.
pub fn find_repeats(usages: [Usage]) -> List<Bool> {
  var seen = Set<SiteId>()
  usages.map(usage => {
    count = seen.size
    for site, _ in usage.points { seen.add(site) }
    seen.size == count
  })
}

fn by_variable(take all: List<(GroupKey, Usage)>, count: Size) -> List<List<Usage>> {
  claim result.size == count
  claim every (_, usage) in old all {
    usage.access.variable < count
      and any filed in result[usage.access.variable] { identical(filed, usage) }
  }

  claim every variable, usages in result {
    every usage in usages {
      usage.access.variable == variable and any (_, given) in old all { identical(given, usage) }
    }
  }

  var usages = List.filled(count, List<Usage>())
  for at, (_, usage) in take all {
    invariant every (_, done) in (old all)[..at] {
      done.access.variable < count
        and any filed in usages[done.access.variable] { identical(filed, done) }
    }

    usages[usage.access.variable].push(usage)
  }

  usages
}

type GroupKey = (Access, LockSet, TimingKey)
type Groups = Map<GroupKey, Usage>

spec fn is_kept(side: Side, groups: Groups, analysis: Analysis) -> Bool {
  any _, usage in groups { usage.keeps(side, analysis) }
}

spec fn are_genuine(groups: Groups, analysis: Analysis) -> Bool {
  every key, usage in groups {
    usage.access == key.0 and usage.held == key.1 and usage.is_genuine(analysis)
  }
}

fn group_accesses(analysis: Analysis) -> Groups {
  claim if succeeds { are_genuine(result, analysis) }
  claim every side: Side {
    if succeeds and is_made(side, analysis) { is_kept(side, result, analysis) }
  }

  var groups = Groups(), bytes = 0
  for id, context in analysis.contexts {
    for node in 0..context.held.size {
      invariant every side: Side {
        if is_made(side, analysis) and (side.point.context, side.point.node) < (id, node) {
          is_kept(side, groups, analysis)
        }
      }

      count = groups.size
      add_point(edit groups, analysis, Point { context: id, node })
      for at in count..groups.size { bytes += groups.value_at(at).bytes() }
      analysis.room.must_fit(bytes)
    }
  }

  groups
}

fn add_point(edit groups: Groups, analysis: Analysis, point: Point) {
  proved require are_genuine(groups, analysis)
  claim are_genuine(groups, analysis)
  claim every side: Side {
    if is_kept(side, old groups, analysis) or (is_made(side, analysis) and side.point == point) {
      is_kept(side, groups, analysis)
    }
  }

  sets = analysis.contexts[point.context].held[point.node]
  node = analysis.function_at(point).nodes[point.node]
  :step(accesses) = node.action else return
  if accesses.is_empty() or sets.is_empty() { return }
  timing = analysis.timing(point)
  for access_at, access in accesses {
    for held_at, held in sets {
      invariant every side: Side {
        if is_kept(side, old groups, analysis) { is_kept(side, groups, analysis) }
      }

      invariant every side: Side {
        if is_made(side, analysis)
            and side.point == point
            and (accesses[..access_at].has(side.access)
              or (side.access == access and sets[..held_at].has(side.held))) {
          is_kept(side, groups, analysis)
        }
      }

      add_side(edit groups, analysis, Side { site: node.site, point, access, held }, timing)
    }
  }
}

fn add_side(edit groups: Groups, analysis: Analysis, side: Side, timing: Timing) {
  proved require are_genuine(groups, analysis) and is_made(side, analysis)
  proved require if analysis.timing(side.point) returns actual { timing.covers(actual) }
  claim are_genuine(groups, analysis) and is_kept(side, groups, analysis)
  claim every other: Side {
    if is_kept(other, old groups, analysis) { is_kept(other, groups, analysis) }
  }

  key = (side.access, copy side.held, timing.key())
  edit usage =
    groups.get_or_insert_by(key, () => Usage { access: side.access, held: side.held, timing })
  _ = usage.points.get_or_insert(side.site, side.point)

  // This adds nothing if equal keys mean equal Timings, but a proof can't see inside a key.
  usage.timing.include(timing)
}
