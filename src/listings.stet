// Prints what the analyses know about each statement.
import unicode
import ./holding
import ./lock_set
import ./overlap { Analysis, TimingKey }
import ./program { Program }
import ./syntax { Site, SiteId }

// Has a row for each statement, with the locks that are certainly and possibly held as it begins.
pub fn locks(analysis: Analysis) -> Text {
  code = analysis.code
  held = holding.held_by_site(code, analysis.contexts)
  statement_table(code, "held", site => {
    if held[site].is_empty() { return "never runs" }
    certain = lock_set.certainly_held(held[site])
    doubtful = lock_set.possibly_held(held[site]).filter(lock => not certain.has(lock))
    names =
      certain.map(lock => copy code.locks[lock]) + doubtful.map(lock => "maybe {code.locks[lock]}")
    if names.is_empty() { "-" } else { names.join(", ") }
  })
}

// Has a row for each statement, with the lines that other threads may be running meanwhile.
pub fn overlaps(analysis: Analysis) -> Text {
  code = analysis.code
  timings = analysis.timing_by_site()
  var described = Map<TimingKey, Text>()  // Most statements share their Timing with many others.
  statement_table(code, "may overlap lines", site => {
    copy described.get_or_insert_by(timings[site].key(), () => {
      var lines = List<Int>()
      for other, timing in timings {
        if timing.overlaps(timings[site]) { lines.push(code.sites[other].line) }
      }

      line_ranges(lines)
    })
  })
}

// The lines are in order, and may repeat.
fn line_ranges(lines: [Int]) -> Text {
  var ranges = List<(Int, Int)>()
  for line in lines {
    if edit ranges.last() is some(range) and line <= range.1 + 1 {
      range.1 = line
    } else {
      ranges.push((line, line))
    }
  }

  if ranges.is_empty() { return "-" }
  ranges.map(((first, last)) => if first == last { "{first}" } else { "{first}-{last}" }).join(", ")
}

expect line_ranges([2, 2, 3, 4, 7, 9, 10]) == "2-4, 7, 9-10"

// A function's first line is a site too, so it serves as a heading.
fn statement_table(code: Program, title: Str, describe: fn(SiteId) -> Text) -> Text {
  var rows: List<List<Text>> = [["at", "statement", title]]
  for id, site in code.sites {
    rows.push(
      if site.is_heading {
        [site.place(), site.text]
      } else {
        [site.place(), "  {site.text}", describe(id)]
      }
    )
  }

  unicode.format_table(rows, [])
}
