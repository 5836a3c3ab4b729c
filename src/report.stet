// Gathers what's wrong with a program, and puts it in words.
import ./lock_set { LockSet }
import ./overlap { Analysis }
import ./program { Program }
import ./races { Race, Side }
import ./syntax { SiteId }

pub data Findings { races: List<Race> }

pub fn examine(analysis: Analysis) -> Findings {
  usages = races.find_usages(analysis)
  Findings { races: usages.flat_map(of_variable => races.find_races(of_variable)) }
}

pub fn Findings.is_clean(self) -> Bool { @races.is_empty() }

// Passes the report to `add` in pieces, since n accesses can make n^2 races.
pub fn write<E>(analysis: Analysis, findings: Findings, add: fn([u8]) fails E) fails E {
  for race in findings.races { add(race_text(analysis.code, race)) }
  add("{findings.races.size.with_noun("race", "races")}\n")
}

fn race_text(code: Program, race: Race) -> Text {
  "race on {code.variables[race.first.access.variable]}\n"
    + side_text(code, race.first)
    + side_text(code, race.second)
    + "\n"
}

fn side_text(code: Program, side: Side) -> Text {
  verb = if side.access.writes { "writes" } else { "reads" }
  "  {quote(code, side.site)} {verb} it, holding {lock_names(code, side.held)}\n"
}

fn quote(code: Program, site: SiteId) -> Text {
  "{code.sites[site].place()} `{code.sites[site].text}`"
}

fn lock_names(code: Program, held: LockSet) -> Text {
  if held.locks.is_empty() { return "no lock" }
  held.locks.map(lock => copy code.locks[lock]).join(", ")
}
