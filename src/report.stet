// Gathers what's wrong with a program, and puts it in words.
import unicode
import ./budget { Effort }
import ./gathering { Side }
import ./guards { Guard }
import ./lock_set { LockSet, separates }
import ./misuse { Misuse }
import ./overlap { Analysis }
import ./program { LockId, Program, Stack }
import ./races { Race }
import ./rings { Ring, Rings }
import ./stacks { Tracer }
import ./syntax { SiteId }
import ./waits { Resource, Wait }

pub data Findings {
  races: List<Race>,
  rings: Rings,
  misuses: List<Misuse>,
  guards: List<Guard>,  // For each variable.
}

pub fn examine(analysis: Analysis) -> Findings {
  // Two accesses that collide with no lock to protect them are reported, and their variable is
  // racy.
  claim every a: Side {
    every b: Side {
      if succeeds and races.is_unguarded_collision(a, b, analysis) {
        races.is_listed(a, b, result.races)
          and result.guards.get(a.access.variable) is some(:lapsed(_) | :unguarded)
      }
    }
  }

  // A lock that two threads both hold shared never hides a race between them.
  claim every a: Side {
    every b: Side {
      if succeeds
          and gathering.collide(a, b, analysis)
          and not a.held.exclusive.any(lock => b.held.has(lock))
          and not b.held.exclusive.any(lock => a.held.has(lock)) {
        not result.races.is_empty()
      }
    }
  }

  // A lock that's said to guard a variable protects each two accesses to it that collide.
  claim every a: Side {
    every b: Side {
      if succeeds
          and gathering.collide(a, b, analysis)
          and result.guards.get(a.access.variable) is some(:guarded(locks)) {
        every lock in locks { separates(lock, a.held, b.held) }
      }
    }
  }

  // Each side of a race is an access that its statement makes, with locks that it may hold.
  claim if succeeds {
    every race in result.races {
      gathering.is_made(race.first, analysis) and gathering.is_made(race.second, analysis)
    }
  }

  var effort = Effort { left: budget.max_steps }
  effort.spend(gathering.cost_of_repeats(analysis)) catch _ { fail analysis.refusal() }
  usages = gathering.find_usages(analysis) catch _ { fail analysis.refusal() }
  found = races.find_all_races(usages, edit effort) catch _ { fail analysis.refusal() }
  prove every a: Side {
    every b: Side {
      if races.is_unguarded_collision(a, b, analysis) { races.is_listed(a, b, found) }
    }
  } by {
    races.kept_race_is_listed(a, b, analysis, usages[a.access.variable], found)
  }

  inferred = guards.infer_all(usages, edit effort) catch _ { fail analysis.refusal() }
  prove every a: Side {
    every b: Side {
      if gathering.collide(a, b, analysis) {
        inferred.get(a.access.variable) is some(guard)
          and (if races.is_unguarded_collision(a, b, analysis) { guard is :lapsed(_) | :unguarded })
          and if guard is :guarded(locks) {
            every lock in locks { separates(lock, a.held, b.held) }
          }
      }
    }
  } by {
    guards.fits_kept_accesses(
      a,
      b,
      analysis,
      usages[a.access.variable],
      inferred[a.access.variable],
    )
  }

  Findings {
    races: found,
    rings: rings.find_rings(analysis),
    misuses: misuse.find_misuses(analysis),
    guards: inferred,
  }
}

pub fn Findings.has_faults(self) -> Bool {
  not (@races.is_empty() and @rings.all.is_empty() and @misuses.is_empty())
}

// Passes the report to `add` in pieces, since n accesses can make n^2 races.
pub fn write<E>(analysis: Analysis, findings: Findings, add: fn([u8]) fails E) fails E {
  code = analysis.code
  var tracer = Tracer(analysis)
  for race in findings.races { add(race_text(code, edit tracer, race)) }
  var ring_tracer = Tracer(findings.rings.finer else analysis)
  for ring in findings.rings.all { add(ring_text(code, edit ring_tracer, ring)) }
  if not findings.rings.undecided.is_empty() {
    add("undecided: these may wait in a lock cycle\n")
    for wait in findings.rings.undecided {
      add(wait_text(code, wait, ring_tracer.stack_in_company(wait)))
    }

    add("\n")
  }

  for found in findings.misuses { add(misuse_text(code, tracer, found)) }
  if not findings.guards.is_empty() { add(guard_table(code, findings.guards)) }
  add(summary(findings))
}

fn summary(findings: Findings) -> Text {
  race_count = findings.races.size.with_noun("race", "races")
  ring_count = findings.rings.all.size.with_noun("lock cycle", "lock cycles")
  misuse_count = findings.misuses.size.with_noun("lock misuse", "lock misuses")
  undecided = findings.rings.undecided.size
  rest = if undecided == 0 { "" } else { ", {undecided.with_commas()} undecided" }
  "{race_count}, {ring_count}, {misuse_count}{rest}\n"
}

fn race_text(code: Program, edit tracer: Tracer, race: Race) -> Text {
  (first_stack, second_stack) = tracer.meeting(race.first.point, race.second.point)
  "race on {code.variables[race.first.access.variable]}\n"
    + side_text(code, race.first)
    + stack_text(code, first_stack)
    + side_text(code, race.second)
    + stack_text(code, second_stack)
    + "\n"
}

fn side_text(code: Program, side: Side) -> Text {
  verb = if side.access.writes { "writes" } else { "reads" }
  "  {quote(code, side.site)} {verb} it, holding {hold_names(code, side.held)}\n"
}

fn ring_text(code: Program, edit tracer: Tracer, ring: Ring) -> Text {
  names = ring.members.map(member => resource_name(code, member.withholds))
  stacks = tracer.ring_stacks(ring)
  var text = "lock cycle: {names.join(" -> ")} -> {names[0]}\n"
  for at, member in ring.members { text.add(wait_text(code, member.wait, stacks[at])) }
  text + "\n"
}

fn wait_text(code: Program, wait: Wait, stack: Stack) -> Text {
  "  {quote(code, wait.site)} waits for {resource_name(code, wait.wants)}"
    + ", holding {hold_names(code, wait.held)}\n"
    + stack_text(code, stack)
}

fn resource_name(code: Program, resource: Resource) -> Text {
  match resource {
    :hold(lock, _) => code.locks[lock]
    :writer(lock) => "{code.locks[lock]}'s writer"
    :end_of(thread) => "thread {code.thread_name(thread)}"
  }
}

fn misuse_text(code: Program, tracer: Tracer, found: Misuse) -> Text {
  what = match found.kind {
    :acquired_twice => "may already hold it, and then waits for ever"
    :released_unheld => "may release it without holding it"
    :downgraded_unheld => "may downgrade it without holding it exclusively"
    :held_at_end => "may end its thread while holding it"
  }

  stack = if found.kind is :held_at_end {
    ""
  } else {
    stack_text(code, tracer.any_stack(found.point))
  }

  "misuse of lock {code.locks[found.lock]}\n  {quote(code, found.site)} {what}\n{stack}\n"
}

fn guard_table(code: Program, all: [Guard]) -> Text {
  var rows: List<List<Text>> = [["variable", "guard"]]
  for variable, guard in all {
    rows.push([code.variables[variable], guard_text(code, guard)])
  }

  unicode.format_table(rows, []) + "\n"
}

fn guard_text(code: Program, guard: Guard) -> Text {
  match guard {
    :unused => "none needed: it's never used"
    :unneeded => "none needed: no write overlaps another access"
    :guarded(locks) => "guarded by {locks.map(lock => copy code.locks[lock]).join(", ")}"
    :pairwise => "no single lock, but each pair of conflicting accesses shares one"
    :lapsed(lapse) => {
      faults = [("missing", lapse.missing_at), ("only shared", lapse.shared_at)]
        .filter(((_, sites)) => not sites.is_empty())
        .map(
          ((fault, sites)) => "{fault} at {sites.map(site => code.sites[site].place()).join(", ")}"
        )
      "RACY: appears to need {code.locks[lapse.lock]}, which may be {faults.join(" and ")}"
    }
    :unguarded => "RACY: no lock guards it"
  }
}

fn stack_text(code: Program, stack: Stack) -> Text {
  calls = stack.calls.map(
    call => " > {code.functions[call.callee].name} at {code.sites[call.site].place()}"
  )
  "    in thread {code.thread_name(stack.thread)}{calls.join("")}\n"
}

fn quote(code: Program, site: SiteId) -> Text {
  "{code.sites[site].place()} `{code.sites[site].text}`"
}

fn hold_names(code: Program, held: LockSet) -> Text {
  if held.size() == 0 { return "no lock" }
  held
    .map_holds((lock, mode) => code.locks[lock] + if mode is :shared { " (shared)" } else { "" })
    .join(", ")
}
