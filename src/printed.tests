// Runs the tool on a Sketch, and reads its report back from the words that it prints.
import ./explorer { Access, Misuse, Spot }
import ./listings
import ./lowering
import ./overlap { Analysis }
import ./parser
import ./report { Findings }
import ./rings
import ./sketches { Line, Sketch }

pub data Report {
  races: List<(Side, Side)> = [],
  cycles: List<Cycle> = [],
  undecided: List<Member> = [],         // These don't say what they withhold.
  misuses: Map<Misuse, Text?> = Map(),  // With the thread and calls, if they're shown.
  guards: Map<Text, Text> = Map(),      // What's said of each variable.
}

// `held` is a set of locks, as the explorer writes one.
pub data Side { access: Access, held: Int }

pub type Cycle = List<Member>

pub data Member { line: Line, withholds: Text, wants: Text, holding: Text, stack: Text }

pub fn Member.spot(self) -> Spot {
  Spot {
    line: @line,
    holding: @holding,
    wants: if @wants.starts_with("thread ") { none } else { @wants.trim_suffix("'s writer") },
  }
}

pub fn report_for(sketch: Sketch) -> Report {
  analysis = analysis_of(sketch)
  found = read_back(analysis, report.examine(analysis))
  expect found.undecided.is_empty()
  found
}

// A report for each amount of effort that the search for cycles is given.
pub fn hurried_reports(sketch: Sketch, efforts: [Size]) -> List<Report> {
  analysis = analysis_of(sketch)
  findings = report.examine(analysis)
  efforts.map(effort => {
    read_back(analysis, Findings { ..findings, rings: rings.find_rings(analysis, effort) })
  })
}

// What `--show locks` says is held at each line that runs.
pub fn locks_for(sketch: Sketch) -> Map<Line, Text> {
  var bytes = List<u8>(), held = Map<Line, Text>()
  listings.locks(analysis_of(sketch), piece => bytes.extend(piece))
  table_text = bytes.utf8_lossy()
  rows = table_text.lines()
  column = rows[0].size - "held".size
  for row in rows[1..] {
    if row.contains(" fn ") or row.ends_with("never runs") { continue }
    held[line_of(row)] = row[column..]
  }

  held
}

fn analysis_of(sketch: Sketch) -> Analysis {
  overlap.analyze(lowering.lower(parser.parse(sketch.text.join("\n"))))
}

fn read_back(analysis: Analysis, findings: Findings) -> Report {
  var bytes = List<u8>(), found = Report {}
  report.write(analysis, findings, piece => bytes.extend(piece))
  for paragraph in bytes.utf8_lossy().split_text("\n\n") {
    lines = paragraph.lines()
    if lines[0].strip_prefix("race on ") is some(variable) {
      found.races.push((side(variable, lines[1], lines[2]), side(variable, lines[3], lines[4])))
    } else if lines[0].strip_prefix("lock cycle: ") is some(title) {
      names = title.split_text(" -> ").list()
      found.cycles.push(
        List.filled_by(
          names.size - 1,
          at => member(names[at], lines[2 * at + 1], lines[2 * at + 2]),
        )
      )
    } else if lines[0] == "undecided: these may wait in a lock cycle" {
      expect found.undecided.is_empty()
      found.undecided = lines[1..].chunks(2).map(pair => member("", pair[0], pair[1]))
    } else if lines[0].strip_prefix("misuse of lock ") is some(lock) {
      misuse = Misuse { line: line_of(lines[1]), lock, kind: misuse_kind(after(lines[1], "` ")) }
      expect not found.misuses.has(misuse)
      found.misuses[misuse] = lines.get(2).map(line => stack_in(line))
    } else if lines[0].starts_with("variable ") {
      for row in lines[1..] { found.guards[row.cut(' ').0] = after(row, " ").trim() }
    }
  }

  found
}

fn side(variable: Str, quote: Str, stack: Str) -> Side {
  writes = after(quote, "` ").starts_with("writes it")
  Side {
    access: Access { line: line_of(quote), variable, writes, stack: stack_in(stack) },
    held: held_in(after(quote, ", holding ")),
  }
}

pub fn held_in(holding: Str) -> Int {
  if holding == "no lock" { return 0 }
  holding.split_text(", ").list().sum(name => {
    lock = name.trim_suffix(" (shared)")[1..].to_int() else panic("a lock is m and a number")
    explorer.bits_for(lock, name.ends_with(" (shared)"))
  })
}

fn member(withholds: Str, wait: Str, stack: Str) -> Member {
  Member {
    line: line_of(wait),
    withholds,
    wants: after(wait, " waits for ").cut_text(", holding ").0,
    holding: after(wait, ", holding "),
    stack: stack_in(stack),
  }
}

fn misuse_kind(words: Str) -> explorer.MisuseKind {
  match words {
    "may already hold it, and then waits for ever" => :relock
    "may release it without holding it" => :stray_release
    "may downgrade it without holding it exclusively" => :stray_downgrade
    "may end its thread while holding it" => :leak
    else => panic("there are four kinds of misuse")
  }
}

fn line_of(quote: Str) -> Line {
  quote.trim().cut(':').0.to_int() else panic("a quote begins with its place")
}

fn stack_in(line: Str) -> Text { after(line, "    in thread ") }

fn after(text: Str, mark: Str) -> Text { text.cut_text(mark).1 else panic("the mark is missing") }
