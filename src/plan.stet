// The plan's file. The text that the operator reviews is the text that's applied: its explanations
// are comments, and only a `target` line can lead to a signal.
import printf
import time
import unix { SignalKind }
import ./activity { Window }
import ./process { Program }
import ./query { Pid, Query }
import ./selection { Target, TargetPid }
import ./syntax
import ./words { SyntaxError, quote }

const first_line = "sigplan 1"

// Pids and start times only mean something within one boot, which `boot` names.
pub data Terms {
  boot: Text,
  root: Pid,
  root_started: Int,
  signal: SignalKind,
  window: Window,
  query: Query,
}

pub data Plan { terms: Terms, targets: List<Target> }

pub data InvalidPlan { message: Text }

pub fn signal_name(signal: SignalKind) -> Text { signal.name.upper_ascii() }

// Takes TERM, SIGTERM, term or 15.
pub fn parse_signal(text: Str) -> SignalKind? {
  if text.parse_digits(10) is some(number) { return SignalKind.of_number(number) }
  name = text.lower_ascii()
  SignalKind.from_name(name.trim_prefix("sig"))
}

pub fn format_terms(terms: Terms) -> Text {
  """
    {first_line}
    boot {quote(terms.boot)}
    root {terms.root} started {terms.root_started}
    signal {signal_name(terms.signal)}
    watch {syntax.format_duration(terms.window)}
    where {syntax.format(terms.query)}

    """
}

pub fn format_target(target: Target) -> Text {
  program = target.program
  "target {target.pid} {quote(program.name)} started {target.started} "
    + "device {program.device} inode {program.inode}\n"
}

// Processes choose much of what comments say, so a comment can't be left by a line break.
pub fn format_comment(text: Str) -> Text { "# {printf.replace_control_chars(text)}\n" }

// Any line that isn't understood makes the whole plan invalid.
pub fn parse(bytes: [u8]) -> Plan {
  text = bytes.utf8() else fail InvalidPlan { message: "it isn't UTF-8 text" }
  var lines = List<Line>()
  for index, line in text.lines() {
    content = line.trim()
    if not content.is_empty() and not content.starts_with("#") {
      lines.push(Line { number: index + 1, text: content })
    }
  }

  if lines.first()?.text != first_line {
    fail InvalidPlan { message: "it doesn't begin with `{first_line}`" }
  }

  [_, boot, root, signal, watch, query, ..] = lines
    else fail InvalidPlan { message: "it ends before its `where` line" }

  terms = parse_terms(boot, root, signal, watch, query)
  var targets = List<Target>(), pids = Set<Int>()
  for line in lines[6..] {
    target = line.read("target PID NAME started TICKS device NUMBER inode NUMBER", parse_target)
    if pids.has(target.pid) { fail line.invalid("process {target.pid} is listed twice") }
    pids.add(target.pid)
    targets.push(target)
  }

  Plan { terms, targets }
}

fn parse_terms(boot: Line, root: Line, signal: Line, watch: Line, query: Line) -> Terms {
  boot_id = boot.read("boot ID", fields => some(copy try value_of("boot", fields)))
  (pid, started) = root.read("root PID started TICKS", parse_root)
  Terms {
    boot: boot_id,
    root: pid,
    root_started: started,
    signal: signal.read("signal NAME", fields => parse_signal(try value_of("signal", fields))),
    window: watch.read("watch TIME", fields => {
      Window.of(try time.parse_duration(try value_of("watch", fields)))
    }),
    query: parse_query(query),
  }
}

fn value_of(key: Str, fields: [Str]) -> Str? {
  [first, value] = fields else return none
  if first == key { value } else { none }
}

fn parse_root(fields: [Str]) -> (Pid, Int)? {
  ["root", pid, "started", started] = fields else return none
  (try syntax.parse_pid(pid), try started.to_int())
}

fn parse_query(line: Line) -> Query {
  text = line.text.strip_prefix("where ") else fail line.invalid("expected `where QUERY`")
  syntax.parse_formatted(text) catch e { fail line.invalid(e.message) }
}

fn parse_target(fields: [Str]) -> Target? {
  ["target", pid, name, "started", started, "device", device, "inode", inode] =
    fields else return none
  Target {
    pid: try TargetPid.of(try pid.parse_digits(10)),
    started: try started.to_int(),
    program: Program { name, device: try device.to_int(), inode: try inode.to_int() },
  }
}

data Line { number: Int, text: Str }

fn Line.read<T: Owned>(self, form: Str, convert: fn([Str]) -> T?) -> T {
  fields = words.split(@text) catch e { fail @invalid(e.message) }
  convert(fields.map(field => field.text())) else fail @invalid("expected `{form}`")
}

fn Line.invalid(self, message: Str) -> InvalidPlan {
  InvalidPlan { message: "line {@number}: {message}" }
}
