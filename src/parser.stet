// Turns source text into a syntax.Module. README.md describes the language.
import scan
import ./syntax {
  Argument, Branch, Call, Expression, Form, Keeper, Mode, Module, Name, Site, SiteId, Statement,
}

// A mistake in the program that's being analyzed, at a byte offset.
pub data Mistake { at: Size, message: Text }

// Blocks are parsed by recursion, and this keeps them within the stack.
const max_nesting = 1000

const digits = ascii_set("0123456789")
const name_bytes = ascii_set_where(c => c is 'a'..='z' | 'A'..='Z' | '0'..='9' | '_')

const keywords: List<Text> = [
  "shared", "lock", "fn", "let", "acquire", "release", "downgrade", "with", "spawn", "join", "if",
  "else", "while", "break", "continue", "return",
]

// An operator comes before any that's a prefix of it.
const operators: List<Text> = [
  "==", "!=", "<=", ">=", "&&", "||", "<", ">", "+", "-", "*", "/", "%",
]

// `last_start` is the offset of the last site.
type Parser { input: scan.Scanner, sites: List<Site> = [], last_start: Size = 0 }

pub fn parse(source: Str) -> Module {
  // An editor may show a lone CR as a line's end, and a comment would hide the code after it.
  for at, byte in source.bytes {
    if byte == '\r' and source.get(at + 1) != '\n' {
      fail Mistake { at, message: "a carriage return has to be followed by a line feed" }
    }
  }

  input = scan.new(source, scan.Comments { line: "//" })
  var parser = Parser { input }
  parser.module() catch TooDeep(_) {
    fail parser.mistake("blocks are nested more than {max_nesting.with_commas()} deep")
  }
}

fn Parser.module(edit self) -> Module {
  var module = Module {}
  while @input.skip_to_token() is not none {
    start = @input.offset()
    if @eat_keyword("shared") {
      module.variables.append(@names())
    } else if @eat_keyword("lock") {
      module.locks.append(@names())
    } else if @eat_keyword("fn") {
      module.functions.push(@function(start))
    } else {
      fail @mistake("expected `shared`, `lock` or `fn`")
    }

    _ = @input.eat_token(";")
  }

  module.sites = replace(edit @sites, [])
  module
}

fn Parser.function(edit self, start: Size) -> syntax.Function {
  name = @name()
  var parameters = List<syntax.Parameter>()
  @demand("(")
  while @has_next_item(parameters.size) { parameters.push(@parameter()) }
  site = @add_site(start)
  @sites[site].is_heading = true
  syntax.Function { name, site, parameters, body: @block() }
}

fn Parser.parameter(edit self) -> syntax.Parameter {
  kind: syntax.ParameterKind = if @eat_keyword("lock") {
    :lock
  } else if @eat_keyword("shared") {
    :variable
  } else {
    :value
  }

  syntax.Parameter { name: @name(), kind }
}

// Consumes the comma before a list's next item, or else the parenthesis that ends it.
fn Parser.has_next_item(edit self, count_so_far: Size) -> Bool {
  if @input.eat_token(")") { return false }
  if count_so_far > 0 and not @input.eat_token(",") { fail @mistake("expected `,` or `)`") }
  true
}

fn Parser.block(edit self) -> List<Statement> {
  max_depth max_nesting

  @demand("\{")
  var body = List<Statement>()
  while not @input.eat_token("}") {
    if @input.is_at_end() { fail @mistake("expected `}`") }
    body.push(@statement())
    _ = @input.eat_token(";")
  }

  body
}

fn Parser.statement(edit self) -> Statement {
  start = @next_offset()
  if @eat_keyword("if") { return @choice(start) }

  if @eat_keyword("while") {
    condition = @expression()
    site = @add_site(start)
    return Statement { site, form: :repeat(condition, @block()) }
  }

  if @eat_keyword("with") {
    mode = @mode()
    lock = @name()
    site = @add_site(start)
    return Statement { site, form: :holding(lock, mode, @block()) }
  }

  form = @simple_form(start)
  Statement { site: @add_site(start), form }
}

// Parses what follows an `if`, with all of its `else if`s and its `else`.
fn Parser.choice(edit self, start: Size) -> Statement {
  var branches: List<Branch> = [@branch(start)], otherwise = List<Statement>()
  while @eat_keyword("else") {
    next_start = @next_offset()
    if not @eat_keyword("if") {
      otherwise = @block()
      break
    }

    branches.push(@branch(next_start))
  }

  Statement { site: branches[0].site, form: :choose(branches, otherwise) }
}

fn Parser.branch(edit self, start: Size) -> Branch {
  condition = @expression()
  site = @add_site(start)
  Branch { site, condition, body: @block() }
}

// Parses a statement that has no block.
fn Parser.simple_form(edit self, start: Size) -> Form {
  if @eat_keyword("acquire") {
    mode = @mode()
    return :acquire(@name(), mode)
  }

  if @eat_keyword("release") { return :release(@name()) }
  if @eat_keyword("downgrade") { return :downgrade(@name()) }
  if @eat_keyword("spawn") { return @spawn(:detached) }
  if @eat_keyword("join") { return :join(@name()) }
  if @eat_keyword("break") { return :leave_loop(Name { text: "break", at: start }) }
  if @eat_keyword("continue") { return :next_round(Name { text: "continue", at: start }) }
  if @eat_keyword("return") {
    // A `;` is optional, so `return f()` would otherwise be read as a call that never runs.
    if @has_more_on_line() { fail @mistake("`return` takes no value") }
    return :leave_function
  }

  if @eat_keyword("let") {
    local = @name()
    @demand("=")
    return :declare(local, @expression())
  }

  name = @name(or_else: "expected a statement")
  if @input.skip_to_token() == '(' { return :call(@call(name)) }
  if @input.eat_token("=") {
    return if @eat_keyword("spawn") {
      @spawn(:replaces(name))
    } else {
      :assign(name, @expression())
    }
  }

  if @input.eat_token("+=") {
    if @eat_keyword("spawn") { return @spawn(:adds_to(name)) }
  } else if not @input.eat_token("-=") {
    fail @mistake("expected `=`, `+=`, `-=` or `(` after `{name.text}`")
  }

  :assign(name, Expression { reads: [name] + @expression().reads })
}

fn Parser.mode(edit self) -> Mode {
  if @eat_keyword("shared") { :shared } else { :exclusive }
}

// Whether the next token is on this line, and doesn't end a statement.
fn Parser.has_more_on_line(edit self) -> Bool {
  here = @input.offset()
  @input.skip_to_token() is some(byte)
    and byte is not (';' | '}')
    and not @input.text_since(here).has('\n')
}

fn Parser.spawn(edit self, take keeper: Keeper) -> Form { :spawn(@call(@name()), keeper) }

fn Parser.call(edit self, take function: Name) -> Call {
  var arguments = List<Argument>()
  @demand("(")
  while @has_next_item(arguments.size) {
    at = @next_offset()
    value = @expression()
    text = @text_since(at)
    arguments.push(Argument { at, value, name: value.reads.first_where(name => name.text == text) })
  }

  Call { function, arguments }
}

// Precedence makes no difference to what's read, so this only counts parentheses.
fn Parser.expression(edit self) -> Expression {
  var reads = List<Name>(), open = 0
  loop {
    if @input.eat_token("-") or @input.eat_token("!") { continue }
    if @input.eat_token("(") {
      open += 1
      continue
    }

    if not @input.eat_token("?") and @input.eat_word(digits).is_empty() {
      reads.push(@name(or_else: "expected a value"))
      if @input.skip_to_token() == '(' { fail @mistake("a call can't be part of an expression") }
    } else if @input.peek_byte() is some(byte) and name_bytes.has(byte) {
      fail @mistake("expected a space or an operator")
    }

    while open > 0 and @input.eat_token(")") { open -= 1 }
    if not @eat_operator() { break }
  }

  if open > 0 { fail @mistake("expected `)`") }
  Expression { reads }
}

fn Parser.eat_operator(edit self) -> Bool {
  for operator in operators {
    if @input.eat_token(operator) { return true }
  }

  false
}

fn Parser.names(edit self) -> List<Name> {
  var names: List<Name> = [@name()]
  while @input.eat_token(",") { names.push(@name()) }
  names
}

fn Parser.name(edit self, or_else: Str = "expected a name") -> Name {
  at = @next_offset()
  text = @input.eat_word(name_bytes)
  if text.is_empty() or text[0].is_digit() { fail Mistake { at, message: or_else } }
  if keywords.has(text) {
    fail Mistake { at, message: "{or_else}, but `{text}` is a keyword" }
  }

  Name { text, at }
}

// Records the statement that began at `start`, up to here. Counting from the last site keeps a very
// long line cheap.
fn Parser.add_site(edit self, start: Size) -> SiteId {
  (line, column) = if @sites.last() is some(last) { (last.line, last.column) } else { (1, 1) }
  moved = scan.position(@input.text[@last_start..], start - @last_start)
  @last_start = start
  @sites.push(Site {
    line: line + moved.line - 1,
    column: if moved.line == 1 { column + moved.column - 1 } else { moved.column },
    text: @text_since(start),
  })

  @sites.size - 1
}

// Looking ahead may have gone past comments and line ends, which this leaves out.
fn Parser.text_since(self, start: Size) -> Text {
  lines = @input.text_since(start).lines()
  lines.flat_map(line => line.cut_text("//").0.words().list()).join(" ")
}

fn Parser.eat_keyword(edit self, keyword: Str) -> Bool { @input.eat_keyword(keyword, name_bytes) }

fn Parser.demand(edit self, token: Str) {
  if not @input.eat_token(token) { fail @mistake("expected `{token}`") }
}

fn Parser.next_offset(edit self) -> Size {
  _ = @input.skip_to_token()
  @input.offset()
}

fn Parser.mistake(self, message: Str) -> Mistake { Mistake { at: @input.offset(), message } }
