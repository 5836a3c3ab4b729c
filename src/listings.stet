// Prints what the analyses know about each statement.
import unicode
import ./holding { Context }
import ./lock_set
import ./program { LockId, Program }
import ./syntax { Site, SiteId }

// Has a row for each statement, with the locks that are certainly and possibly held as it begins.
pub fn locks(code: Program, contexts: [Context]) -> Text {
  held = holding.held_by_site(code, contexts)
  statement_table(code, "held", site => {
    if held[site].is_empty() { return "never runs" }
    certain = lock_set.certainly_held(held[site])
    doubtful = lock_set.possibly_held(held[site]).filter(lock => not certain.has(lock))
    names =
      certain.map(lock => copy code.locks[lock]) + doubtful.map(lock => "maybe {code.locks[lock]}")
    if names.is_empty() { "-" } else { names.join(", ") }
  })
}

// A function's first line is a site too, so it serves as a heading.
fn statement_table(code: Program, title: Str, describe: fn(SiteId) -> Text) -> Text {
  var rows: List<List<Text>> = [["at", "statement", title]]
  for id, site in code.sites {
    rows.push(
      if site.is_heading {
        [site.place(), site.text]
      } else {
        [site.place(), "  {site.text}", describe(id)]
      }
    )
  }

  unicode.format_table(rows, [])
}
