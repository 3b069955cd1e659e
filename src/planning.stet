// Makes a plan, with its explanations.
import io
import system
import unix { SignalKind }
import ./activity { Window }
import ./explanation
import ./plan { Terms, Writer }
import ./process { Lineage }
import ./procfs
import ./query { Pid, Query, Test }
import ./selection { Target }
import ./survey { Survey }

pub data Draft { text: Text, summary: Text }

pub data NoRoot { pid: Pid }

pub fn make(root: Pid, query: Query, signal: SignalKind, window: Window) -> Draft {
  boot = procfs.identify_boot()
  resolved = resolve_paths(query)
  seen = survey.look(root, if query.needs_activity() { window } else { none })
  top = seen.members.get(root) else fail NoRoot { pid: root }
  write(Terms { boot, root, root_started: top.started, signal, window, query: resolved }, seen)
}

// The kernel reports paths with their links resolved. Without this, `not folder under` a link or a
// misspelled folder would match the very processes that it was meant to spare.
fn resolve_paths(query: Query) -> Query {
  match query {
    :check(:folder_is(path)) => :check(:folder_is(real_path(path)))
    :check(:folder_under(path)) => :check(:folder_under(real_path(path)))
    :check(:program_is(path)) if path.has('/') => :check(:program_is(real_path(path)))
    :check(_) => query
    :parent(inner) => :parent(resolve_paths(inner))
    :ancestor(inner) => :ancestor(resolve_paths(inner))
    :negation(inner) => :negation(resolve_paths(inner))
    :both(left, right) => :both(resolve_paths(left), resolve_paths(right))
    :either(left, right) => :either(resolve_paths(left), resolve_paths(right))
  }
}

fn real_path(path: Str) -> Text { io.real_path(system.any_path(path)) }

fn write(terms: Terms, seen: Survey) -> Draft {
  var matches = List<(Target, List<Text>)>(), near_misses = List<List<Text>>(), others = 0
  for pid, process in seen.members {
    if pid == unix.Process.pid() { continue }

    lineage = seen.lineage(process)
    match selection.assess(terms.query, lineage, seen.callers) {
      :target(target) => matches.push((target, details(terms.query, lineage)))
      :near_miss(miss) => {
        heading = "near miss {explanation.label(process.value)}: {miss.explanation}"
        near_misses.push([heading] + details(terms.query, lineage))
      }
      :far => others += 1
    }
  }

  summary = "{matches.size} to get SIG{plan.signal_name(terms.signal)}, "
    + "{near_misses.size.with_noun("near miss", "near misses")}, {others.with_noun("other", "others")} in the tree"

  var writer = Writer()
  writer.add_comments(preface(summary, seen.hidden))
  writer.add_blank_line()
  writer.add_terms(terms)
  for (target, comments) in matches {
    writer.add_blank_line()
    writer.add_target(target)
    writer.add_comments(comments)
  }

  for comments in near_misses {
    writer.add_blank_line()
    writer.add_comments(comments)
  }

  Draft { text: writer.text, summary }
}

fn preface(summary: Str, hidden: Int) -> List<Text> {
  var comments: List<Text> = [
    "{summary}.",
    "Only the `target` lines can lead to a signal. To spare one, delete it or put # before it.",
  ]
  if hidden > 0 {
    comments.push(
      "{hidden.with_noun("process", "processes")} couldn't be read at all. "
        + "Any part of the tree at or below one is missing here."
    )
  }

  comments
}

fn details(query: Query, lineage: Lineage) -> List<Text> {
  lines = explanation.describe(lineage) + explanation.explain(query, lineage)
  lines.map(line => "  {line}")
}
