// Says why a process does or doesn't match, with a line for each part of the query.
import ./matching { Verdict, judge }
import ./process { Activity, Lineage, Location, Process, Reading, stale_ending }
import ./query { Query, Test }
import ./syntax { format_duration }
import ./words { quote }

// Returns what a reviewer needs to recognize the process, whatever the query asked about.
pub fn describe(lineage: Lineage) -> List<Text> {
  require not lineage.is_empty()

  process = lineage[0].value
  var lines: List<Text> = [
    "command  {show(process.arguments, arguments => quote_all(arguments))}",
    "program  {show(process.location, location => describe_location(location))}",
    "folder   {show(process.folder, path => quote(path))}",
    "age      {age_of(process)}",
  ]
  if process.is_stopped {
    lines.push("state    stopped, so it can't act on a signal until it's continued")
  }

  lines.push("parent   {parent_of(lineage)}")
  lines
}

pub fn explain(query: Query, lineage: Lineage) -> List<Text> {
  require not lineage.is_empty()

  // The parts of an outermost `and` are listed without a heading.
  parts: List<Query> = if query is :both(_, _) { operands(query) } else { [query] }
  parts.flat_map(part => explain_part(part, lineage, ""))
}

fn explain_part(query: Query, lineage: Lineage, indent: Str) -> List<Text> {
  deeper = "{indent}  "
  (summary, details): (Text, List<Text>) = match query {
    :check(test) | :negation(:check(test)) => {
      ("{syntax.format(query)}  ({evidence(test, lineage[0].value)})", [])
    }
    :negation(inner) => ("not:", explain_part(inner, lineage, deeper))
    :both(_, _) =>
      ("all of:", operands(query).flat_map(part => explain_part(part, lineage, deeper)))
    :either(_, _) =>
      ("any of:", operands(query).flat_map(part => explain_part(part, lineage, deeper)))
    :parent(_) if lineage.size == 1 => ("{syntax.format(query)}  ({parent_of(lineage)})", [])
    :parent(inner) => ("parent {parent_of(lineage)}:", explain_part(inner, lineage[1..], deeper))
    :ancestor(inner) => match deciding_ancestor(inner, lineage) {
      some(at) =>
        ("ancestor {label(lineage[at].value)}:", explain_part(inner, lineage[at..], deeper))
      none => ("{syntax.format(query)}  ({ancestors_of(lineage)})", [])
    }
  }

  var lines: List<Text> = ["{judge(query, lineage).name.pad_end(9)}{indent}{summary}"]
  lines.append(details)
  lines
}

// Flattens a run such as `a and b and c`, which the parser nests to the left.
fn operands(query: Query) -> List<Query> {
  match query {
    :both(left, right) if left is :both(_, _) => operands(left) + [right]
    :either(left, right) if left is :either(_, _) => operands(left) + [right]
    :both(left, right) | :either(left, right) => [left, right]
    else => [query]
  }
}

// Returns the place in the lineage of the nearest ancestor that matches, or else that might.
fn deciding_ancestor(query: Query, lineage: Lineage) -> Int? {
  for wanted in [Verdict.yes, :unknown] {
    for at in 1..lineage.size {
      if judge(query, lineage[at..]) == wanted { return at }
    }
  }

  none
}

fn evidence(test: Test, process: Process) -> Text {
  match test {
    :pid(_) => "it's {process.pid}"
    :age(_, _) => "it's {age_of(process)} old"
    :folder_is(_) | :folder_under(_) => show(process.folder, path => "it's in {quote(path)}")
    :argument_is(_) | :argument_like(_) => {
      show(process.arguments, arguments => "it has {quote_all(arguments)}")
    }
    :program_is(name) => {
      show(process.location, location => describe_program(process, location, name))
    }
    :stale => show(process.location, location => "it runs {describe_location(location)}")
    :active | :cpu(_, _) => show(process.activity, activity => describe_activity(activity))
  }
}

fn describe_location(location: Location) -> Text {
  quote(location.path) + if location.is_stale { stale_ending } else { "" }
}

fn describe_program(process: Process, location: Location, name: Str) -> Text {
  runs = "runs {describe_location(location)}"
  if matching.judge_test(:program_is(name), process) != :unknown { return "it {runs}" }
  if matching.alias(process, name) is some(alias) { return "it goes by {quote(alias)}, but {runs}" }

  command = show(process.arguments, arguments => quote_all(arguments))
  "it goes by {quote(process.name)} and {runs}, but its command line is {command}"
}

fn describe_activity(activity: Activity) -> Text {
  window = format_duration(activity.watched.round_down(10ms))
  if not activity.has_run { return "it didn't run in {window}" }
  cpu = if activity.cpu == 0s { "under 10ms" } else { format_duration(activity.cpu) }
  "it ran, and used {cpu} of CPU time in {window}"
}

fn show<T>(reading: Reading<T>, text_of: fn(T) -> Text) -> Text {
  match reading {
    :known(value) => text_of(value)
    :unreadable(reason) => "unreadable: {reason.explanation}"
  }
}

pub fn label(process: Process) -> Text { "{process.pid} {quote(process.name)}" }

fn age_of(process: Process) -> Text {
  format_duration(process.age.round_down(if process.age < 1m { 10ms } else { 1s }))
}

fn parent_of(lineage: Lineage) -> Text {
  if lineage.size > 1 { label(lineage[1].value) } else { "outside the tree" }
}

fn ancestors_of(lineage: Lineage) -> Text {
  if lineage.size == 1 { return "it's the root" }
  "it's under {lineage[1..].map(ancestor => label(ancestor.value)).join(", ")}"
}

fn quote_all(arguments: [Text]) -> Text { arguments.map(argument => quote(argument)).join(" ") }
