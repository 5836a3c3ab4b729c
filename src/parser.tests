fn quoted_sites(source: Str) -> List<Text> {
  parse(source).sites.map(site => "{site.line}:{site.column} {site.text}")
}

fn mistake_in(source: Str) -> Text {
  _ = parse(source) catch e { return "{e.at}: {e.message}" }
  "none"
}

test "each statement is quoted without its block, its comments or its line ends" {
  source = `
    shared x, y; lock m
    fn main() {
      x = (y +   // carried over
        1) * -2  // done
      if x > 1 && !y { f() } else if ? { return } else { t = spawn f(); join t }
      while x { with m { break } }
    }
    `
  expect quoted_sites(source) == [
    "2:1 fn main()",
    "3:3 x = (y + 1) * -2",
    "5:3 if x > 1 && !y",
    "5:20 f()",
    "5:31 if ?",
    "5:38 return",
    "5:54 t = spawn f()",
    "5:69 join t",
    "6:3 while x",
    "6:13 with m",
    "6:22 break",
  ]
}

test "an update reads the name that it writes" {
  :assign(name, value) = parse("fn f() \{ x -= y }").functions[0].body[0].form else panic("assign")
  expect name.text == "x" and value.reads.map(used => used.text) == ["x", "y"]
}

test "a name may begin with a keyword" {
  expect quoted_sites("fn f() \{ iffy = locked }") == ["1:1 fn f()", "1:10 iffy = locked"]
}

test "a lock is taken shared by that word, and released without it" {
  body = parse(`fn f() { acquire shared m; with shared m {} acquire shared_m }`).functions[0].body
  expect body[0].form is :acquire(_, :shared) and body[1].form is :holding(_, :shared, _)
  expect body[2].form is :acquire(_, :exclusive)
  expect mistake_in(`fn f() { with shared {} }`) == "21: expected a name"
  expect mistake_in(`fn f() { release shared m }`)
    == "17: expected a name, but `shared` is a keyword"
}

test "`downgrade` is a keyword, and takes a name with no mode" {
  expect parse(`fn f() { downgrade m }`).functions[0].body[0].form is :downgrade(_)
  expect mistake_in("lock downgrade") == "5: expected a name, but `downgrade` is a keyword"
  expect mistake_in(`fn f() { downgraded = 1 }`) == "none"
  expect mistake_in(`fn f() { downgrade shared m }`)
    == "19: expected a name, but `shared` is a keyword"
}

test "a mistake says where it is and what was expected" {
  expect mistake_in("x = 1") == "0: expected `shared`, `lock` or `fn`"
  expect mistake_in("lock a,") == "7: expected a name"
  expect mistake_in("shared if") == "7: expected a name, but `if` is a keyword"
  expect mistake_in(`fn f() {`) == "8: expected `}`"
  expect mistake_in(`fn f() { 1 }`) == "9: expected a statement"
  expect mistake_in(`fn f() { x }`) == "11: expected `=`, `+=`, `-=` or `(` after `x`"
  expect mistake_in(`fn f() { x = }`) == "13: expected a value"
  expect mistake_in(`fn f() { x = (1 }`) == "16: expected `)`"
  expect mistake_in(`fn f() { x = 1y = 2 }`) == "14: expected a space or an operator"
  expect mistake_in(`fn f(lock a b) {}`) == "12: expected `,` or `)`"
  expect mistake_in(`fn f() { g(1,) }`) == "13: expected a value"
  expect mistake_in(`fn f() { x = g() }`) == "14: a call can't be part of an expression"
}

test "nothing that reads as the value of a return is taken for a statement that never runs" {
  statement = each(
    "f()",
    "f(x + 1)",
    "spawn f()",
    "t = spawn f()",
    "t += spawn f()",
    "join t",
    "x = 1",
    "x += 1",
    "x -= 1",
    "let n = x",
    "acquire m",
    "release m",
    "downgrade m",
    `with m {}`,
    `if x {}`,
    `while x {}`,
    "return",
  )

  expect mistake_in("fn f() \{ return {statement} }") == "16: `return` takes no value"
  for gap in ["; ", " ;", "\n", "\r\n", " // done\n", ` } fn g() { `] {
    expect mistake_in("fn f() \{ return{gap}{statement} }") == "none"
  }
}

test "however a line is ended, what follows is read as a new line or the program is refused" {
  source = "shared x // one\nfn f() \{ // two\n  x += 1\n  return // three\n}\n// four"
  at = each(0..=source.size)
  line_end = each("\n", "\r\n", "\r", "\r\r\n", "\n\r")
  changed = source[..at] + line_end + source[at..]
  as_seen = changed.replace("\r\n", "\n")
  if as_seen.find('\r') is some(lone) {
    expect mistake_in(changed) == "{lone}: a carriage return has to be followed by a line feed"
  } else if mistake_in(as_seen) == "none" {
    expect quoted_sites(changed) == quoted_sites(as_seen)
  } else {
    expect mistake_in(changed) != "none"
  }
}

test "blocks nest up to the limit, and an else-if chain isn't nesting" {
  nested = "fn f() \{" + "if ? \{".repeat(999) + "}".repeat(1000)
  expect mistake_in(nested) == "none"
  expect mistake_in("fn f() \{" + "if ? \{".repeat(1000)).ends_with("nested more than 1,000 deep")
  expect mistake_in("fn f() \{" + "if ? \{} else ".repeat(3000) + "\{} }") == "none"
}
