// Reads a query from its text, and writes it back. `not`, `parent` and `ancestor` bind tightest,
// then `and`, and then `or`.
import time
import ./query { Age, Comparison, Pid, Query, Test }
import ./words { SyntaxError, Word, is_one_line, quote }

// A deeper query is refused, before it can overflow the stack.
const max_nesting = 1000

type Parser { words: List<Word>, at: Size = 0 }

// Reads a query that the operator wrote.
pub fn parse(text: Str) -> Query { parse_within(text, max_nesting) }

// Reads what `format` wrote of such a query. Its parentheses can add a level to each of hers, as
// `a or b and (c or d and e)` becomes `a or (b and (c or (d and e)))`.
pub fn parse_formatted(text: Str) -> Query { parse_within(text, 2 * max_nesting) }

fn parse_within(text: Str, levels: Int) -> Query {
  var parser = Parser { words: words.split(text) }
  query = parser.alternatives(levels)
  if parser.at < parser.words.size { fail parser.expected("`and` or `or`") }
  query
}

fn Parser.alternatives(edit self, levels: Int) -> Query {
  var query = @requirements(levels)
  while @eat("or") { query = :either(query, @requirements(levels)) }
  query
}

fn Parser.requirements(edit self, levels: Int) -> Query {
  var query = @term(levels)
  while @eat("and") { query = :both(query, @term(levels)) }
  query
}

fn Parser.term(edit self, levels: Int) -> Query {
  if levels <= 0 { fail SyntaxError { message: "it's nested too deeply" } }

  if @eat("not") { return :negation(@term(levels - 1)) }
  if @eat("parent") { return :parent(@term(levels - 1)) }
  if @eat("ancestor") { return :ancestor(@term(levels - 1)) }
  if not @eat("(") { return :check(@test()) }

  inner = @alternatives(levels - 1)
  if not @eat(")") { fail @expected("`and`, `or` or `)`") }
  inner
}

fn Parser.test(edit self) -> Test {
  if @eat("age") {
    :age(@comparison(), @read("a length of time, such as 90s or 2h", parse_age))
  } else if @eat("folder") {
    if @eat("under") { return :folder_under(@exact_value()) }
    @keyword("is", "`is` or `under`")
    :folder_is(@exact_value())
  } else if @eat("arg") {
    if @eat("like") { return :argument_like(@value()) }
    @keyword("is", "`is` or `like`")
    :argument_is(@exact_value())
  } else if @eat("program") {
    @keyword("is", "`is`")
    :program_is(@exact_value())
  } else if @eat("stale") {
    :stale
  } else if @eat("pid") {
    @keyword("is", "`is`")
    :pid(@read("a process id", parse_pid))
  } else if @eat("cpu") {
    :cpu(@comparison(), @read("a whole percentage, such as 5%", parse_percent))
  } else if @eat("active") {
    :active
  } else {
    fail @expected(
      "age, folder, arg, program, stale, pid, cpu, active, parent, ancestor, not or `(`"
    )
  }
}

fn parse_age(text: Str) -> Age? { Age.of(try time.parse_duration(text)) }
pub fn parse_pid(text: Str) -> Pid? { Pid.of(try text.parse_digits(10)) }
fn parse_percent(text: Str) -> u32? { u32.of(try (try text.strip_suffix("%")).parse_digits(10)) }

fn Parser.comparison(edit self) -> Comparison {
  for comparison in Comparison.all {
    if @eat(comparison.symbol) { return comparison }
  }

  fail @expected("`>` or `<`")
}

// A stray wildcard is refused, since `not arg is keep*` would match what it was meant to spare.
fn Parser.exact_value(edit self) -> Text {
  if @words.get(@at) is some(:bare(text)) and (text.has('*') or text.has('?')) {
    fail SyntaxError {
      message: "only `arg like` has wildcards. To mean exactly {quote(text)}, quote it",
    }
  }

  @value()
}

fn Parser.value(edit self) -> Text { @read("a value", text => some(copy text)) }

fn Parser.read<T: Owned>(edit self, wanted: Str, convert: fn(Str) -> T?) -> T {
  some(:bare(text) | :quoted(text)) = @words.get(@at) else fail @expected(wanted)
  value = convert(text) else fail @expected(wanted)
  @at += 1
  value
}

fn Parser.keyword(edit self, keyword: Str, wanted: Str) {
  if not @eat(keyword) { fail @expected(wanted) }
}

fn Parser.eat(edit self, keyword: Str) -> Bool {
  some(:bare(text) | :symbol(text)) = @words.get(@at) else return false
  if text != keyword { return false }
  @at += 1
  true
}

fn Parser.expected(self, wanted: Str) -> SyntaxError {
  found = if @words.get(@at) is some(word) { quote(word.text()) } else { "the end" }
  SyntaxError { message: "expected {wanted}, but found {found}" }
}

// Returns one line that `parse_formatted` reads back. Where `and` and `or` meet, it has
// parentheses, so that a reviewer sees how the query was understood.
pub fn format(query: Query) -> Text {
  claim is_one_line(result)

  match query {
    :check(test) => format_test(test)
    :parent(inner) => "parent {format_term(inner)}"
    :ancestor(inner) => "ancestor {format_term(inner)}"
    :negation(inner) => "not {format_term(inner)}"
    :both(left, right) if left is :both(_, _) => "{format(left)} and {format_term(right)}"
    :both(left, right) => "{format_term(left)} and {format_term(right)}"
    :either(left, right) if left is :either(_, _) => "{format(left)} or {format_term(right)}"
    :either(left, right) => "{format_term(left)} or {format_term(right)}"
  }
}

fn format_term(query: Query) -> Text {
  claim is_one_line(result)

  if query is :both(_, _) | :either(_, _) { "({format(query)})" } else { format(query) }
}

fn format_test(test: Test) -> Text {
  claim is_one_line(result)

  match test {
    :pid(pid) => "pid is {pid}"
    :age(comparison, limit) => "age {comparison.symbol} {format_duration(limit)}"
    :folder_is(path) => "folder is {quote(path)}"
    :folder_under(path) => "folder under {quote(path)}"
    :argument_is(text) => "arg is {quote(text)}"
    :argument_like(pattern) => "arg like {quote(pattern)}"
    :program_is(name) => "program is {quote(name)}"
    :stale => "stale"
    :active => "active"
    :cpu(comparison, percent) => "cpu {comparison.symbol} {percent}%"
  }
}

// Writes 2h for what the library writes as 2h0m0s.
pub fn format_duration(duration: Duration) -> Text {
  claim is_one_line(result)

  var text = time.format_duration(duration)
  proof duration_is_one_line(1000 * duration.micros())
  if text.ends_with("m0s") { text.truncate(text.size - 2) }
  if text.ends_with("h0m") { text.truncate(text.size - 2) }
  text
}

// The library writes a duration in digits and units.
proof fn duration_is_one_line(nanoseconds: Int) {
  claim is_one_line(time.duration_text(nanoseconds))
}
