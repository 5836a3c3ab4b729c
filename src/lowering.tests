fn lower_main(body: Str) -> Program {
  lower(
    parser.parse(
      "fn main() \{ {body} } fn f() \{} fn g(lock l, shared v, n) \{ v = n } shared x, y lock a, b"
    )
  )
}

// Lists main's nodes, each with those that it leads to.
fn graph_of(body: Str) -> Text {
  lower_main(body).functions[0].nodes.map(node => "{action_name(node.action)}{node.next}").join(" ")
}

table action_name(action: Action) -> Str {
  :step(_)       => "step"
  :acquire(_, _) => "acquire"
  :release(_)    => "release"
  :downgrade(_)  => "downgrade"
  :call(_)       => "call"
  :spawn(_, _)   => "spawn"
  :join(_)       => "join"
  :forget(_)     => "forget"
  :exit          => "exit"
}

fn mistake_in(body: Str) -> Text {
  _ = lower_main(body) catch Mistake(e) { return e.message }
  "none"
}

test "either side of a branch can run, and a loop can run any number of times" {
  expect graph_of(`if ? { x = 1 } else if ? { y = 1 }`)
    == "step[1, 2] step[4] step[3, 4] step[4] exit[]"
  expect graph_of(`while ? { f() }`) == "step[1, 3] step[2] call[0] exit[]"
}

test "a jump releases the locks of the blocks that it leaves, and no others" {
  expect graph_of(`with a { return }`) == "step[1] acquire[2] step[3] release[5] release[5] exit[]"
  expect graph_of(`with a { while ? { break } }`)
    == "step[1] acquire[2] step[3, 4] step[4] release[5] exit[]"
  expect graph_of(`while ? { with a { continue } }`)
    == "step[1, 6] step[2] acquire[3] step[4] release[0] release[0] exit[]"
}

test "`=` forgets a handle's earlier threads, and `+=` keeps them" {
  expect graph_of("t = spawn f() t += spawn f()")
    == "step[1] forget[2] spawn[3] step[4] spawn[5] exit[]"
}

test "a statement has one access for each shared variable that it names" {
  expect lower_main("let n = 0; x = x + y * y + n").functions[0].nodes[1].action
    == :step([Access { variable: 1, writes: false }, Access { variable: 0, writes: true }])
}

test "a name has to be declared once, and used as what it is" {
  expect mistake_in("z = 1") == "`z` isn't declared"
  expect mistake_in("let n = n") == "`n` isn't declared"
  expect mistake_in("join t") == "`t` isn't declared"
  expect mistake_in("x = a") == "`a` is a lock, not a variable"
  expect mistake_in("acquire x") == "`x` is a shared variable, not a lock"
  expect mistake_in("x = spawn f()") == "`x` is a shared variable, not a thread handle"
  expect mistake_in("spawn a()") == "`a` is a lock, not a function"
  expect mistake_in("let x = 1") == "`x` is already a shared variable"
  expect mistake_in("break") == "`break` is outside a loop"
  expect lower(parser.parse("lock a shared a")) fails Mistake {
    at: 14,
    message: "`a` is already a lock",
  }

  expect lower(parser.parse("")) fails Mistake { at: 0, message: "there's no `fn main()`" }
}

test "a function has a graph for each combination of locks and variables that it's passed" {
  code = lower_main("g(a, x, 1) g(a, x, y) spawn g(b, y, 0)")
  expect code.functions.map(function => copy function.name) == ["main", "g(a, x)", "g(b, y)"]
  expect code.functions[2].nodes[0].action == :step([Access { variable: 1, writes: true }])
}

test "the caller reads a value that it passes, but not a variable" {
  expect lower_main("spawn g(a, x, y + 1)").functions[0].nodes[0].action
    == :step([Access { variable: 1, writes: false }])
}

test "arguments have to match their parameters" {
  expect mistake_in("f(1)") == "`f` takes 0 arguments, not 1"
  expect mistake_in("g(x, x, 0)") == "`x` is a shared variable, not a lock"
  expect mistake_in("g(a, x + 1, 0)") == "expected the name of a shared variable"
  expect mistake_in("let n = 0; g(a, n, 0)") == "`n` is a local variable, not a shared variable"
  expect mistake_in("g(a, x, a)") == "`a` is a lock, not a variable"
  expect lower(parser.parse(`fn main(n) {}`)) fails Mistake {
    at: 3,
    message: "`main` can't have parameters",
  }
}

test "a function that's never called is still checked" {
  expect mistake_in(`} fn uncalled(lock l) { l = 1`) == "`l` is a lock, not a variable"
  expect mistake_in(`} fn uncalled(x) {`) == "`x` is already a shared variable"
}
