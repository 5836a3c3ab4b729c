// A program as it was written, before its names are looked up.

// `at` is a byte offset in the source, for error messages.
pub data Name { text: Text, at: Size }

// Where a statement or a function's heading is, and how reports quote it.
pub data Site { line: Int, column: Int, text: Text, is_heading: Bool = false }

pub fn Site.place(self) -> Text { "{@line}:{@column}" }

// An index into a program's sites, which are in the order of the source.
pub type SiteId = Size

pub data Module {
  variables: List<Name> = [],
  locks: List<Name> = [],
  functions: List<Function> = [],
  sites: List<Site> = [],
}

pub data Function { name: Name, site: SiteId, parameters: List<Parameter>, body: List<Statement> }

// A lock or a shared variable is passed by reference, and a value is copied to a local.
pub data Parameter { name: Name, kind: ParameterKind }
pub type ParameterKind = lock | variable | value

// Values are never computed, so all that's kept of an expression is the names that it reads.
pub data Expression { reads: List<Name> }

pub data Statement { site: SiteId, form: Form }

pub type Form =
  | declare(name: Name, value: Expression)
  | assign(name: Name, value: Expression)
  | acquire(Name, Mode)
  | release(Name)
  | downgrade(Name)
  | holding(lock: Name, mode: Mode, body: List<Statement>)
  | call(Call)
  | spawn(Call, Keeper)
  | join(Name)
  | choose(branches: List<Branch>, otherwise: List<Statement>)
  | repeat(condition: Expression, body: List<Statement>)
  | leave_loop(Name)
  | next_round(Name)
  | leave_function

// Any number of threads can hold a lock shared, and an exclusive hold keeps all others out.
pub type Mode = exclusive | shared

pub data Call { function: Name, arguments: List<Argument> }

// `name` is set if the argument is nothing but a name.
pub data Argument { at: Size, value: Expression, name: Name? }

// What keeps a new thread for a later `join`: nothing, `t = spawn …` or `t += spawn …`.
pub type Keeper = detached | replaces(Name) | adds_to(Name)

// An `if` or an `else if`.
pub data Branch { site: SiteId, condition: Expression, body: List<Statement> }
