// Prints what the analyses know about each statement. Rows are passed on as they're made, since a
// listing can be far larger than its program.
import ./held_locks
import ./lock_set { LockSet }
import ./overlap { Analysis, Timing, TimingKey }
import ./program { LockId, Program }
import ./syntax { Site, SiteId }

const max_column_width = 48  // One long statement shouldn't widen every row.
const max_cached_bytes = 1 << 26

// Has a row for each statement, with the locks that are certainly and possibly held as it begins.
pub fn locks<E>(analysis: Analysis, add: fn([u8]) fails E) fails E {
  code = analysis.code
  held = held_locks.held_by_site(code, analysis.contexts)
  statement_table(code, "held", add, site => {
    if held[site].is_empty() { return "never runs" }
    certain = lock_set.certainly_held(held[site])
    doubtful = lock_set.possibly_held(held[site]).filter(lock => not certain.has(lock))
    names = certain.map(lock => name_with_mode(code, lock, held[site]))
      + doubtful.map(lock => "maybe {name_with_mode(code, lock, held[site])}")
    if names.is_empty() { "-" } else { names.join(", ") }
  })
}

fn name_with_mode(code: Program, lock: LockId, sets: [LockSet]) -> Text {
  name = code.locks[lock]
  if not sets.any(set => set.shared.has(lock)) { return name }
  if sets.any(set => set.exclusive.has(lock)) { "{name} (maybe shared)" } else { "{name} (shared)" }
}

// Has a row for each statement, with the lines that other threads may be running meanwhile.
pub fn overlaps<E>(code: Program, timings: [Timing], add: fn([u8]) fails E) fails E {
  // Most statements share their Timing with many others.
  var cache = Map<TimingKey, Text>(), cached_bytes = 0
  statement_table(code, "may overlap lines", add, site => {
    key = timings[site].key()
    if cache.get(key) is some(known) { return known }
    var lines = List<Int>()
    for other, timing in timings {
      if timing.overlaps(timings[site]) { lines.push(code.sites[other].line) }
    }

    if cached_bytes > max_cached_bytes { (cache, cached_bytes) = (Map(), 0) }
    text = line_ranges(lines)
    cached_bytes += text.size
    cache[key] = text
    text
  })
}

// The lines are in order, and may repeat.
fn line_ranges(lines: [Int]) -> Text {
  var ranges = List<(Int, Int)>()
  for line in lines {
    if edit ranges.last() is some(range) and line <= range.1 + 1 {
      range.1 = line
    } else {
      ranges.push((line, line))
    }
  }

  if ranges.is_empty() { return "-" }
  ranges.map(((first, last)) => if first == last { "{first}" } else { "{first}-{last}" }).join(", ")
}

expect line_ranges([2, 2, 3, 4, 7, 9, 10]) == "2-4, 7, 9-10"

fn statement_table<E>(
  code: Program,
  title: Str,
  add: fn([u8]) fails E,
  describe: fn(SiteId) -> Text,
) fails E {
  var place_width = 0, text_width = "statement".size
  for site in code.sites {
    place_width = max(place_width, site.place().size)
    text_width = max(text_width, min(indented(site).size, max_column_width))
  }

  add("{"at".pad_end(place_width)}  {"statement".pad_end(text_width)}  {title}\n")
  for id, site in code.sites {
    rest = if site.is_heading {
      site.text
    } else {
      "{indented(site).pad_end(text_width)}  {describe(id)}"
    }

    add("{site.place().pad_end(place_width)}  {rest}\n")
  }
}

fn indented(site: Site) -> Text {
  if site.is_heading { site.text } else { "  {site.text}" }
}
