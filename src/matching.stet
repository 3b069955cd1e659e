// Decides whether a process matches a query, in a logic that has a third answer for what couldn't
// be read.
part proofs/meaning, proofs/unknowns, proofs/upgrades, proofs/whole_names

import glob
import ./process { Activity, Lineage, Location, Process, Reading }
import ./query { Comparison, Query, Test }

pub type Verdict = yes | no | unknown

table opposite(verdict: Verdict) -> Verdict {
  :yes     => :no
  :no      => :yes
  :unknown => :unknown
}

table both(left: Verdict, right: Verdict) -> Verdict {
  :no  | _    => :no
  _    | :no  => :no
  :yes | :yes => :yes
  _    | _    => :unknown
}

table either(left: Verdict, right: Verdict) -> Verdict {
  :yes | _    => :yes
  _    | :yes => :yes
  :no  | :no  => :no
  _    | _    => :unknown
}

// Returns the verdict on the first process of the lineage. The lineage is empty for the root's
// parent, which is outside the tree, so nothing is known about it.
pub fn judge(query: Query, lineage: Lineage) -> Verdict {
  claim (result == :yes) == shows(lineage, query, true)
  claim (result == :no) == shows(lineage, query, false)

  if lineage.is_empty() { :unknown } else { judge_each(query, lineage, 1)[0] }
}

// Returns the verdicts on the first `count` processes of the lineage. Judging them together visits
// each part of the query once, however many `ancestor`s it's inside.
fn judge_each(query: Query, lineage: Lineage, count: Size) -> List<Verdict> {
  require count <= lineage.size
  claim result.size == count
  claim every at, verdict in result {
    (verdict == :yes) == shows(lineage[at..], query, true)
      and (verdict == :no) == shows(lineage[at..], query, false)
  }

  if count == 0 { return [] }
  above = lineage[1..]
  match query {
    :check(test) => List.filled_by(count, at => judge_test(test, lineage[at].value))
    :parent(inner) => {
      parents = judge_each(inner, above, min(count, above.size))
      List.filled_by(count, at => parents.get(at) else :unknown)
    }
    :ancestor(inner) => {
      ancestors = judge_each(inner, above, above.size)
      List.filled_by(count, at => any_of(ancestors[at..]))
    }
    :negation(inner) => judge_each(inner, lineage, count).map(verdict => opposite(verdict))
    :both(left, right) | :either(left, right) => {
      a = judge_each(left, lineage, count)
      b = judge_each(right, lineage, count)
      List.filled_by(count, at => if query is :both(_, _) {
        both(a[at], b[at])
      } else {
        either(a[at], b[at])
      })
    }
  }
}

fn any_of(verdicts: [Verdict]) -> Verdict {
  if verdicts.has(:yes) { :yes } else if verdicts.has(:unknown) { :unknown } else { :no }
}

pub fn judge_test(test: Test, process: Process) -> Verdict {
  claim (result == :unknown) == not can_tell(test, process)
  claim (result == :yes) == passes(test, process)

  match test {
    :pid(pid) => verdict_of(process.pid == pid)
    :age(comparison, limit) => verdict_of(compare(process.age.micros(), comparison, limit.micros()))
    :folder_is(path) => ask(process.folder, folder => folder == path)
    :folder_under(path) => ask(process.folder, folder => is_under(folder, path))
    :argument_is(text) => ask(process.arguments, arguments => arguments.has(text))
    :argument_like(pattern) => ask(process.arguments, arguments => {
      arguments.any(argument => glob.matches_wildcard(pattern, argument))
    })
    :program_is(name) => match ask(process.location, location => is_program(location.path, name)) {
      :no if might_go_by(process, name) => :unknown
      verdict => verdict
    }
    :stale => ask(process.location, location => location.is_stale)
    :active => ask(process.activity, activity => activity.has_run)
    :cpu(comparison, percent) =>
      ask(process.activity, activity => { compare_cpu(activity, comparison, percent) })
  }
}

inline fn ask<T>(reading: Reading<T>, question: fn(T) -> Bool) -> Verdict {
  match reading {
    :known(value) => verdict_of(question(value))
    :unreadable(_) => :unknown
  }
}

fn verdict_of(answer: Bool) -> Verdict {
  if answer { :yes } else { :no }
}

fn compare(value: i128, comparison: Comparison, limit: i128) -> Bool {
  match comparison {
    :above => value > limit
    :below => value < limit
  }
}

fn compare_cpu(activity: Activity, comparison: Comparison, percent: u32) -> Bool {
  compare(i128(activity.cpu.micros()) * 100, comparison, i128(activity.watched.micros()) * percent)
}

// Both paths are absolute and have their links resolved, so only "/" ends with a slash.
fn is_under(folder: Str, top: Str) -> Bool {
  // /srv/app-old isn't under /srv/app.
  claim result
    == (folder == top or (folder.starts_with(top) and (top == "/" or folder[top.size] == '/')))

  rest = folder.strip_prefix(top) else return false
  rest.is_empty() or top == "/" or rest.starts_with("/")
}

fn is_program(path: Str, name: Str) -> Bool {
  claim result == if name.has('/') { path == name } else { path.ends_with("/" + name) }

  if name.has('/') { path == name } else { path.cut_last('/').1 == name }
}

// A process chooses its own names, so they can cast doubt on what its file says, but no more.
fn might_go_by(process: Process, name: Str) -> Bool {
  not name.has('/') and (process.arguments is :unreadable(_) or alias(process, name) is not none)
}

// Returns the process's name, or else its first word, if by that it calls itself `name`.
pub fn alias(process: Process, name: Str) -> Str? {
  if process.name == name { return process.name }
  :known(arguments) = process.arguments else return none
  word = try arguments.first()
  if word == name or word.cut_last('/').1 == name { word } else { none }
}
