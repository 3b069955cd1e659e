// Makes a plan, with its explanations.
import unix { SignalKind }
import ./activity { Window }
import ./explanation
import ./matching { judge }
import ./plan { Plan, Terms, Wait, Writer }
import ./process { Lineage, Process }
import ./procfs/machine
import ./query { Pid, Query }
import ./selection { Target, identifies }
import ./survey { Survey }
import ./syntax
import ./vetting

// `contents` is the plan that the text is meant to give.
pub type Draft { pub readonly text: Text, pub readonly contents: Plan, pub readonly summary: Text }
  claim plan.lists(@text.lines(), @contents.targets)

pub data NoRoot { pid: Pid }

pub fn make(
  root: Pid,
  query: Query,
  signal: SignalKind,
  window: Window,
  wait: Wait? = none,
) -> Draft {
  claim if succeeds {
    result.contents.terms.root == root
      and result.contents.terms.signal == signal
      and result.contents.terms.window == window
      and result.contents.terms.wait == wait
      and vetting.differs_only_in_paths(result.contents.terms.query, query)
  }

  claim if succeeds {
    last survey.look(top, _) returned seen
      and top == root
      and seen.members.get(root)?.started == result.contents.terms.root_started
      and are_the_matches(result.contents.targets, result.contents.terms.query, seen)
  }

  // Activity is judged over the watch that the plan shows.
  claim before survey.look(_, earlier) {
    last survey.watch(top, watched) returned samples
      and identical(samples, earlier)
      and top == root
      and (watched == window or not query.needs_activity())
  }

  // This one holds because it's checked below.
  claim if succeeds { plan.parse(result.text) == result.contents }

  boot = machine.identify_boot()
  resolved = vetting.resolve_or_refuse(query)
  seen = survey.look(root, survey.watch(root, if query.needs_activity() { window } else { none }))
  top = seen.members.get(root) else fail NoRoot { pid: root }
  terms = Terms { boot, root, root_started: top.started, signal, window, wait, query: resolved }
  draft = write(terms, seen)

  // A plan that `apply` would refuse or misread mustn't get as far as a review.
  read_back = plan.parse(draft.text) catch e { panic("a written plan is valid: {e.message}") }
  if read_back != draft.contents { panic("a plan reads back as it was written") }
  draft
}

// Whether the targets are the members that match and needn't be spared: all of them, and no others.
spec fn are_the_matches(targets: [Target], query: Query, seen: Survey) -> Bool {
  (every target in targets {
    seen.members.get(target.pid) is some(member)
      and identifies(target, member.value)
      and is_wanted(member, query, seen)
  })
    and every _, member in seen.members {
      if is_wanted(member, query, seen) {
        any target in targets { identifies(target, member.value) }
      }
    }
}

spec fn is_wanted(member: Frozen<Process>, query: Query, seen: Survey) -> Bool {
  seen.members.has(member.pid)
    and member.pid > 1
    and not seen.callers.has(member.pid)
    and member.program is :known(_)
    and judge(query, seen.lineage(member)) == :yes
}

// `stopped` counts the matches that are stopped, and `others` the members that are neither matches
// nor near misses.
data Findings {
  matches: List<(Target, List<Text>)> = [],
  near_misses: List<List<Text>> = [],
  stopped: Int = 0,
  others: Int = 0,
}

// Sorts the tree's processes, and gives the comments for each match and each near miss.
fn examine(query: Query, seen: Survey) -> Findings {
  claim are_the_matches(result.matches.map(entry => entry.0), query, seen)

  var found = Findings {}
  for pid, process in seen.members {
    invariant every entry in found.matches {
      seen.members.get(entry.0.pid) is some(member)
        and identifies(entry.0, member.value)
        and is_wanted(member, query, seen)
    }

    invariant every done, member in seen.members {
      if not _rest.has(done) and is_wanted(member, query, seen) {
        any entry in found.matches { identifies(entry.0, member.value) }
      }
    }

    if pid == seen.own_pid { continue }

    lineage = seen.lineage(process)
    match selection.assess(query, lineage, seen.callers) {
      :target(target) => {
        found.matches.push((target, details(query, lineage)))
        if process.is_stopped { found.stopped += 1 }
      }
      :near_miss(miss) => {
        heading = "near miss {explanation.label(process.value)}: {miss.explanation}"
        found.near_misses.push([heading] + details(query, lineage))
      }
      :far => found.others += 1
    }
  }

  found
}

fn write(terms: Terms, seen: Survey) -> Draft {
  claim result.contents.terms == terms
    and are_the_matches(result.contents.targets, terms.query, seen)

  Findings { matches, near_misses, stopped, others } = examine(terms.query, seen)
  summary = "{matches.size} to get {describe_signals(terms)}, "
    + "{near_misses.size.with_noun("near miss", "near misses")}, {others.with_noun("other", "others")} in the tree"

  var writer = Writer()
  writer.add_comments(preface(summary, stopped, seen.hidden))
  writer.add_blank_line()
  writer.add_terms(terms)
  for at, (target, comments) in matches {
    invariant writer.targets == matches[..at].map(entry => entry.0)

    writer.add_blank_line()
    writer.add_target(target)
    writer.add_comments(comments)
  }

  for comments in near_misses {
    writer.add_blank_line()
    writer.add_comments(comments)
  }

  Draft { text: writer.text, contents: Plan { terms, targets: writer.targets }, summary }
}

fn describe_signals(terms: Terms) -> Text {
  first = "SIG{plan.signal_name(terms.signal)}"
  some(Wait { time, then: some(second) }) = terms.wait else return first
  "{first}, then SIG{plan.signal_name(second)} after {syntax.format_duration(time)}"
}

fn preface(summary: Str, stopped: Int, hidden: Int) -> List<Text> {
  var comments: List<Text> = ["{summary}."]
  if stopped > 0 {
    comments.push("{stopped} of the targets {if stopped == 1 { "is" } else { "are" }} stopped.")
  }

  comments.push(
    "Only the `target` lines can lead to a signal. To spare one, delete it or put # before it."
  )
  if hidden > 0 {
    comments.push(
      "{hidden.with_noun("process", "processes")} couldn't be read at all. "
        + "Any part of the tree at or below one is missing here."
    )
  }

  comments
}

fn details(query: Query, lineage: Lineage) -> List<Text> {
  lines = explanation.describe(lineage) + explanation.explain(query, lineage)
  lines.map(line => "  {line}")
}
