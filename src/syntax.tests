fn reformat(text: Str) -> Text {
  format(parse(text)) catch e { e.message }
}

test "each test is read" {
  expect parse("age > 1h30m") == :check(:age(:above, 90m))
  expect parse("age<2d") == :check(:age(:below, 48h))
  expect parse("folder is /srv") == :check(:folder_is("/srv"))
  expect parse("folder under '/my files'") == :check(:folder_under("/my files"))
  expect parse(`arg is "*"`) == :check(:argument_is("*"))
  expect parse("arg like --port=*") == :check(:argument_like("--port=*"))
  expect parse("program is make") == :check(:program_is("make"))
  expect parse("pid is 7") == :check(:pid(7))
  expect parse("cpu > 150%") == :check(:cpu(:above, 150))
  expect parse("active") == :check(:active)
  expect parse("stale") == :check(:stale)
  expect parse("arg is stale") == :check(:argument_is("stale"))
}

test "not binds tighter than and, and that tighter than or" {
  expect parse("pid is 1 or not pid is 2 and parent pid is 3")
    == :either(:check(:pid(1)), :both(:negation(:check(:pid(2))), :parent(:check(:pid(3)))))
}

test reformat {
  "active or active and active" => "active or (active and active)"
  "((active)) and age > 120m"   => "active and age > 2h"
  "not (active or active)"      => "not (active or active)"
  "arg is 'a or b'"             => `arg is "a or b"`
  "active active"               => "expected `and` or `or`, but found active"
  "active 'or' active"          => "expected `and` or `or`, but found or"
  "(active"                     => "expected `and`, `or` or `)`, but found the end"
  "arg worker"                  => "expected `is` or `like`, but found worker"
  "(arg is)"                    => `expected a value, but found ")"`
  "age 5m"                      => "expected `>` or `<`, but found 5m"
  "age > 5"                     => "expected a length of time, such as 90s or 2h, but found 5"
  "age > -5s"                   => "expected a length of time, such as 90s or 2h, but found -5s"
  "cpu > 5"                     => "expected a whole percentage, such as 5%, but found 5"
  "pid is 0"                    => "expected a process id, but found 0"
  "not arg is a*"               => "only `arg like` has wildcards. To mean exactly \"a*\", quote it"
}

test "an empty query is refused, and doesn't match everything" {
  expect parse(each("", " ", "()", "not")) fails SyntaxError { .. }
}

test "a query that's too deep is refused" {
  expect reformat(each("(", "not ").repeat(100_000)) == "it's nested too deeply"
}

// Returns a query that's nested this deep, and whose written form is twice as deep.
fn nested(levels: Int) -> Text {
  step = "active or active and "
  "{step}(".repeat(levels - 1) + "{step}active" + ")".repeat(levels - 1)
}

test "the deepest query reads back, though writing it adds parentheses" {
  query = parse(nested(1000))
  expect parse_formatted(format(query)) == query
  expect reformat(nested(1001)) == "it's nested too deeply"
  expect parse_formatted("({format(query)})") fails SyntaxError {
    message: "it's nested too deeply",
  }
}

test "a query reads back as it was written" (query: Query) { expect parse(format(query)) == query }
