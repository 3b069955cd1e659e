// The plan's file. The text that the operator reviews is the text that's applied: its explanations
// are comments, and only a `target` line can lead to a signal.
part proofs/plan_lines

import printf
import time
import unix { SignalKind }
import ./activity { Window }
import ./process { Program }
import ./query { Pid, Query }
import ./selection { Target, TargetPid, are_distinct }
import ./syntax
import ./words { SyntaxError, is_one_line, quote }

const first_line = "sigplan 1"
const target_form = "PID NAME started TICKS device NUMBER inode NUMBER [stack NUMBER]"

// Pids and start times only mean something within one boot, which `boot` names.
pub data Terms {
  boot: Text,
  root: Pid,
  root_started: Int,
  signal: SignalKind,
  window: Window,
  wait: Wait? = none,
  query: Query,
}

// How long to wait for the signaled targets to exit, and what to send those that don't.
pub data Wait { time: Window, then: SignalKind? = none }

pub data Plan { terms: Terms, targets: List<Target> }

pub data InvalidPlan { message: Text }

pub fn signal_name(signal: SignalKind) -> Text {
  claim is_one_line(result)

  signal.name.upper_ascii()
}

// Takes TERM, SIGTERM, term or 15.
pub fn parse_signal(text: Str) -> SignalKind? {
  if text.parse_digits(10) is some(number) { return SignalKind.of_number(number) }
  name = text.lower_ascii()
  SignalKind.from_name(name.trim_prefix("sig"))
}

// The text of a plan so far, and the targets that have been added to it.
pub type Writer { pub readonly text: Text, pub readonly targets: List<Target> }
  claim has_whole_lines(@text)

  // Nothing else that's written, such as a process's name, makes a `target` line or hides one.
  claim lists(@text.line_list(), @targets)

pub fn Writer.new() -> Writer {
  claim result.targets.is_empty()

  Writer { text: "", targets: [] }
}

pub fn Writer.add_terms(edit self, terms: Terms) {
  claim @targets == old @targets

  add_line(edit @text, first_line)
  add_line(edit @text, "boot {quote(terms.boot)}")
  add_line(edit @text, "root {terms.root} started {terms.root_started}")
  add_line(edit @text, "signal {signal_name(terms.signal)}")
  add_line(edit @text, "watch {syntax.format_duration(terms.window)}")
  if terms.wait is some(wait) {
    add_line(edit @text, "wait {syntax.format_duration(wait.time)}")
    if wait.then is some(signal) { add_line(edit @text, "then {signal_name(signal)}") }
  }

  add_line(edit @text, "where {syntax.format(terms.query)}")
}

pub fn Writer.add_target(edit self, target: Target) {
  claim @targets == old @targets + [target]

  add_line(edit @text, format_target(target))
  @targets.push(target)
}

// Processes choose much of what comments say, so a comment can't be left by a line break.
pub fn Writer.add_comments(edit self, comments: [Text]) {
  claim @targets == old @targets

  for comment in comments {
    add_line(edit @text, "# {printf.replace_control_chars(comment)}")
  }
}

pub fn Writer.add_blank_line(edit self) {
  claim @targets == old @targets

  add_line(edit @text, "")
}

fn format_target(target: Target) -> Text {
  claim is_one_line(result) and result.starts_with("target") and names(result, target)

  program = target.program
  stack = if program.stack is some(address) { " stack {address}" } else { "" }
  "target {target.pid} {quote(program.name)} started {target.started} "
    + "device {program.device} inode {program.inode}{stack}"
}

fn add_line(edit text: Text, line: Str) {
  proved require has_whole_lines(text) and is_one_line(line)
  proved require line.is_empty() or 'a' <= line[0] <= 'z' or line[0] == '#'
  claim has_whole_lines(text)
  claim target_lines(text.line_list())
    == target_lines((old text).line_list()) + if line.starts_with("target") { [line] } else { [] }

  proof one_more_line(text, line)
  text.add(line)
  text.push('\n')
}

// Whether the text ends with a line break, and can't be taken to begin with a byte order mark.
spec fn has_whole_lines(text: [u8]) -> Bool {
  text.is_empty() or (text[0] < 128 and text[text.size - 1] == '\n')
}

// The lines that begin with `target`, however they're indented. One that has been struck out begins
// with # instead.
pub spec fn target_lines(lines: [List<u8>]) -> [List<u8>] {
  lines.filter(line => line.trim().starts_with("target"))
}

pub spec fn names(line: [u8], target: Target) -> Bool {
  line.trim().starts_with("target " + signed_decimal(target.pid) + " ")
}

// Whether the `target` lines name just these processes, in this order.
pub spec fn lists(lines: [List<u8>], targets: [Target]) -> Bool {
  target_lines(lines).size == targets.size
    and every at, target in targets { names(target_lines(lines)[at], target) }
}

// Any line that isn't understood makes the whole plan invalid.
pub fn parse(bytes: [u8]) -> Plan {
  claim if succeeds {
    bytes.utf8() is some(text) and lists(text.lines(), result.targets)
  }

  claim if succeeds { are_distinct(result.targets) }  // So no process is signaled twice.

  text = bytes.utf8() else fail InvalidPlan { message: "it isn't UTF-8 text" }
  lines = without_comments(text.lines())
  if lines.first()?.text != first_line {
    fail InvalidPlan { message: "it doesn't begin with `{first_line}`" }
  }

  (terms, header_size) = parse_terms(lines)
  targets = parse_targets(lines[header_size..])
  proof header_is_skipped(lines, header_size)
  Plan { terms, targets }
}

fn without_comments(all: [Str]) -> List<Line> {
  claim result.filter(line => line.text.starts_with("target")).map(line => line.text)
    == target_lines(all).map(line => line.trim())

  var lines = List<Line>()
  for index, line in all {
    invariant lines.filter(kept => kept.text.starts_with("target")).map(kept => kept.text)
      == target_lines(all[..index]).map(seen => seen.trim())

    content = line.trim()
    if not content.is_empty() and not content.starts_with("#") {
      lines.push(Line { number: index + 1, text: content })
    }
  }

  lines
}

// A header opens with the first line, `boot`, `root`, `signal` and `watch`. Any `wait` and `then`
// come next, and `where` ends it.
const opening_size = 5

// Also returns how many lines the header has.
fn parse_terms(lines: [Line]) -> (Terms, Size) {
  claim if succeeds {
    opening_size < result.1 <= lines.size
      and lines[1].text.starts_with("boot ")
      and lines[2].text.starts_with("root ")
      and lines[3].text.starts_with("signal ")
      and lines[4].text.starts_with("watch ")
      and (every at in opening_size..result.1 - 1 {
        lines[at].text.starts_with("wait ") or lines[at].text.starts_with("then ")
      })
      and lines[result.1 - 1].text.starts_with("where ")
  }

  [_, boot, root, signal, watch, _, ..] = lines else fail cut_short()
  boot_id = boot.read("boot", "ID", fields => some(copy try only(fields)))
  (pid, started) = root.read("root", "PID started TICKS", parse_root)
  first_signal = signal.read_signal("signal")
  window = watch.read_time("watch")
  (wait, wait_size) = parse_wait(lines[opening_size..])
  where_at = opening_size + wait_size
  query = parse_query(lines.get(where_at) else fail cut_short())
  terms = Terms {
    boot: boot_id,
    root: pid,
    root_started: started,
    signal: first_signal,
    window,
    wait,
    query,
  }

  (terms, where_at + 1)
}

fn cut_short() -> InvalidPlan { InvalidPlan { message: "it ends before its `where` line" } }

// Reads any wait that the lines begin with, and also returns how many of them it takes.
fn parse_wait(lines: [Line]) -> (Wait?, Size) {
  match lines {
    [wait, then, ..] if wait.is_meant_as("wait") and then.is_meant_as("then") =>
      (Wait { time: wait.read_time("wait"), then: then.read_signal("then") }, 2)
    [wait, ..] if wait.is_meant_as("wait") => (Wait { time: wait.read_time("wait") }, 1)
    [then, ..] if then.is_meant_as("then") =>
      fail then.invalid("`then` needs a `wait` line before it")
    else => (none, 0)
  }
}

fn only(fields: [Str]) -> Str? {
  [value] = fields else return none
  value
}

fn parse_root(fields: [Str]) -> (Pid, Int)? {
  [pid, "started", started] = fields else return none
  (try syntax.parse_pid(pid), try started.to_int())
}

fn parse_query(line: Line) -> Query {
  text = line.text.strip_prefix("where ") else fail line.invalid("expected `where QUERY`")
  syntax.parse_formatted(text) catch e { fail line.invalid(e.message) }
}

fn parse_targets(lines: [Line]) -> List<Target> {
  claim if succeeds {
    result.size == lines.size and every at, target in result {
      lines[at].text.starts_with("target " + signed_decimal(target.pid) + " ")
    }
  }

  claim if succeeds { are_distinct(result) }

  var targets = List<Target>(), pids = Set<Int>()
  for line in lines {
    invariant every earlier in targets { pids.has(earlier.pid) }

    target = line.read("target", target_form, parse_target)

    // Quotes and escapes could otherwise hide from a reviewer which process a line is for.
    if not line.text.starts_with("target {target.pid} ") {
      fail line.invalid("expected `target {target_form}`")
    }

    if pids.has(target.pid) { fail line.invalid("process {target.pid} is listed twice") }
    pids.add(target.pid)
    targets.push(target)
  }

  targets
}

fn parse_target(fields: [Str]) -> Target? {
  [pid, name, "started", started, "device", device, "inode", inode, ..] = fields else return none
  stack: Int? = match fields[8..] {
    [] => none
    ["stack", address] => try address.to_int()
    else => return none
  }

  Target {
    pid: try TargetPid.of(try pid.parse_digits(10)),
    started: try started.to_int(),
    program: Program { name, device: try device.to_int(), inode: try inode.to_int(), stack },
  }
}

data Line { number: Int, text: Str }

// This leaves out the space after the keyword, so that a bare `wait` is refused for lacking its
// time, and not for standing where the `where` line should.
fn Line.is_meant_as(self, keyword: Str) -> Bool { @text.starts_with(keyword) }

// Converts the words that follow the keyword. `form` describes them, for an error.
fn Line.read<T: Owned>(self, keyword: Str, form: Str, convert: fn([Str]) -> T?) -> T {
  rest = @text.strip_prefix("{keyword} ") else fail @invalid("expected `{keyword} {form}`")
  fields = words.split(rest) catch e { fail @invalid(e.message) }
  convert(fields.map(field => field.text())) else fail @invalid("expected `{keyword} {form}`")
}

fn Line.read_signal(self, keyword: Str) -> SignalKind {
  @read(keyword, "NAME", fields => parse_signal(try only(fields)))
}

fn Line.read_time(self, keyword: Str) -> Window {
  @read(keyword, "TIME", fields => Window.of(try time.parse_duration(try only(fields))))
}

fn Line.invalid(self, message: Str) -> InvalidPlan {
  InvalidPlan { message: "line {@number}: {message}" }
}
