// A small random program, both as text for the tool and as data for the explorer.
//
// Each file in sketches/ makes one kind of them from a seed. A seed that once found a bug has to go
// on making the same program, so don't change what a generator draws, or in what order.
import random

pub const handle_count = 2

// There's one statement on a line, so a line's number identifies it.
pub type Line = Int

// A lock or a variable. A parameter goes by its position.
pub type Name = global(Int) | parameter(Int)

pub table Kind | prefix: Str | keyword: Str {
  lock         | "m"         | "lock "
  variable     | "v"         | "shared "
  value        | "v"         | ""
}

pub fn Name.spelled(self, kind: Kind) -> Text {
  match self {
    :global(number) => "{kind.prefix}{number}"
    :parameter(at) => "p{at}"
  }
}

pub fn function_name(function: Int) -> Text {
  if function == 0 { "main" } else { "f{function}" }
}

// The argument for a value is a variable that the caller reads.
pub data Call { function: Int, arguments: List<Name> = [] }

pub type Statement =
  | step  // It does nothing but use variables.
  | acquire(lock: Name)
  | release(lock: Name)
  | downgrade(lock: Name)
  | holding(lock: Name, body: List<Line>)
  | call(Call)
  | spawn(Call, handle: Int?, is_added: Bool)
  | join(handle: Int)
  | choose(then: List<Line>, otherwise: List<Line>)
  | repeat(body: List<Line>)
  | leave_loop
  | next_round
  | leave_function

pub data Use { variable: Name, writes: Bool }

// Function 0 is main. A tidy program only takes locks by `with`, and only downgrades one inside its
// `with`, with no branch between the two.
pub data Sketch {
  is_tidy: Bool,
  text: List<Text> = [],
  statements: Map<Line, Statement> = Map(),
  uses: Map<Line, List<Use>> = Map(),
  readers: Set<Line> = Set(),  // The statements that take their lock shared.
  // These three have an item for each function.
  parameters: List<List<Kind>> = [],
  headings: List<Line> = [],
  bodies: List<List<Line>> = [],
}

// The same program, with some of its locks taken shared. The seed also decides how many.
pub fn Sketch.with_readers(self, seed: Int) -> Sketch {
  var sketch = copy self, rng = random.new(-1 - seed)
  share = [0.3, 0.5, 0.7][rng.below(3)]
  for line, statement in @statements {
    if statement is not (:acquire(_) | :holding(_, _)) or not rng.chance(share) { continue }
    sketch.readers.add(line)
    (keyword, rest) = @text[line - 1].cut(' ')
    sketch.text[line - 1] = "{keyword} shared {rest else panic("it names a lock")}"
  }

  sketch
}

// The same program, with a `downgrade` before some of its statements. Each line's number is doubled
// to make room.
pub fn Sketch.with_downgrades(self, seed: Int) -> Sketch {
  var rng = random.new(-1_000_000_000 - seed)
  var sketch = Sketch {
    is_tidy: @is_tidy and rng.chance(0.7),
    uses: Map.of_pairs(@uses.map((line, uses) => (2 * line, copy uses))),
    readers: Set.of(@readers.map(line => 2 * line)),
    parameters: @parameters,
    headings: @headings.map(line => 2 * line),
  }

  for line in @text { sketch.text.extend(["", line]) }
  var editor = Editor { rng, original: self, sketch }
  for function, body in @bodies {
    kinds = @parameters[function]
    editor.strays = List
      .filled_by(kinds.size, at => at)
      .filter(at => kinds[at] is :lock)
      .map(at => Name.parameter(at))
    editor.strays.push(:global(0))
    edited = editor.block(body, [])
    editor.sketch.bodies.push(edited)
  }

  editor.sketch
}

// `strays` are the locks that an untidy function may downgrade anywhere.
type Editor { rng: random.Rng, original: Sketch, sketch: Sketch, strays: List<Name> = [] }

// `held` has the locks that the enclosing blocks took exclusively.
fn Editor.block(edit self, body: [Line], take held: List<Name>) -> List<Line> {
  var lines = List<Line>()
  for line in body {
    if @lock_to_downgrade(edit held) is some(lock) {
      lines.push(2 * line - 1)
      @sketch.text[2 * line - 2] = "downgrade {lock.spelled(:lock)}"
      @sketch.statements[2 * line - 1] = :downgrade(lock)
    }

    in_branch: List<Name> = if @sketch.is_tidy { [] } else { held }
    original = copy @original.statements.get(line) else panic("every line has a statement")
    statement: Statement = match original {
      :holding(lock, inner) if @original.readers.has(line) => :holding(lock, @block(inner, held))
      :holding(lock, inner) => :holding(lock, @block(inner, held + [lock]))
      :choose(then, otherwise) => :choose(@block(then, in_branch), @block(otherwise, in_branch))
      :repeat(inner) => :repeat(@block(inner, in_branch))
      other => other
    }

    lines.push(2 * line)
    @sketch.statements[2 * line] = statement
  }

  lines
}

fn Editor.lock_to_downgrade(edit self, edit held: List<Name>) -> Name? {
  if not held.is_empty() and @rng.chance(0.3) { return held.remove(@rng.below(held.size)) }
  if not @sketch.is_tidy and @rng.chance(0.1) { @rng.choice(@strays) } else { none }
}
