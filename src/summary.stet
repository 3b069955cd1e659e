// Reports what became of each entry of a plan.
import ./applying { Aftermath, Outcome, Results }
import ./plan { Plan, Wait }
import ./selection { Target }
import ./words { quote }

// Returns a line for each entry, and then the totals.
pub fn format(applied: Plan, results: Results) -> List<Text> {
  require results.outcomes.size == applied.targets.size
  claim result.size == applied.targets.size + if applied.terms.wait is none { 1 } else { 2 }
  claim every at, target in applied.targets { reports(result[at], target, results.outcomes[at]) }
  claim if applied.terms.wait is not none {
    every at, target in applied.targets {
      if results.outcomes[at] == :signaled {
        result[at].starts_with(
          "signaled "
            + signed_decimal(target.pid)
            + " "
            + quote(target.program.name)
            + ": "
            + standing_of(target, results.aftermath)
        )
      }
    }
  }

  Results { outcomes, aftermath } = results
  wait = applied.terms.wait
  var lines = List<Text>()
  for at, target in applied.targets {
    ending = if wait is some(asked) { ": {format_ending(target, asked, aftermath)}" } else { "" }
    lines.push(format_entry(target, outcomes[at], ending))
  }

  lines.push("SIG{plan.signal_name(applied.terms.signal)}: {format_totals(outcomes)}\n")
  if wait is some(asked) { lines.push(format_ending_totals(asked, results)) }
  lines
}

// Whether the line begins with the word for this outcome, and then this entry's pid.
pub spec fn reports(line: [u8], target: Target, outcome: Outcome) -> Bool {
  word = match outcome {
    :signaled => "signaled "
    :gone => "gone     "
    :changed(_) => "changed  "
    :failed(_) => "failed   "
    :untried => "untried  "
  }

  line.starts_with(word + signed_decimal(target.pid) + " ") and line.ends_with("\n")
}

spec fn standing_of(target: Target, aftermath: Aftermath) -> [u8] {
  if aftermath.running.has(target.pid) { "still running" } else { "exited" }
}

// `ending` is only for an entry that was signaled.
fn format_entry(target: Target, outcome: Outcome, ending: Str) -> Text {
  claim reports(result, target, outcome)

  name = "{target.pid} {quote(target.program.name)}"
  match outcome {
    :signaled => "signaled {name}{ending}\n"
    :gone => "gone     {name}\n"
    :changed(change) => "changed  {name}: {change.explanation}\n"
    :failed(reason) => "failed   {name}: {reason}\n"
    :untried => "untried  {name}\n"
  }
}

fn format_ending(target: Target, wait: Wait, aftermath: Aftermath) -> Text {
  claim result.starts_with(standing_of(target, aftermath))

  is_running = aftermath.running.has(target.pid)
  standing = if is_running { "still running" } else { "exited" }
  signal = wait.then else return standing
  name = "SIG{plan.signal_name(signal)}"
  match aftermath.follow_ups.get(target.pid) {
    some(:signaled) => "{standing} after {name}"
    some(:changed(change)) if is_running => "{standing}, not sent {name}: {change.explanation}"
    some(:failed(reason)) if is_running => "{standing}, not sent {name}: {reason}"
    some(:gone) if is_running => "{standing}, not sent {name}: it's exiting"
    some(:untried) if is_running => "{standing}, not sent {name}: interrupted"
    else => standing
  }
}

fn format_totals(outcomes: [Outcome]) -> Text {
  signaled = outcomes.count(outcome => outcome is :signaled)
  gone = outcomes.count(outcome => outcome is :gone)
  changed = outcomes.count(outcome => outcome is :changed(_))
  failed = outcomes.count(outcome => outcome is :failed(_))
  untried = outcomes.count(outcome => outcome is :untried)
  var totals = "{signaled} signaled, {gone} gone, {changed} changed"
  if failed > 0 { totals.add(", {failed} failed") }
  if untried > 0 { totals.add(", {untried} untried") }
  totals
}

fn format_ending_totals(wait: Wait, results: Results) -> Text {
  running = results.aftermath.running.size
  exited = results.outcomes.count(outcome => outcome is :signaled) - running
  totals = "{exited} exited, {running} still running"
  signal = wait.then else return "{totals}\n"
  sent = results.aftermath.follow_ups.count((_, outcome) => outcome is :signaled)
  "{totals}, {sent} sent SIG{plan.signal_name(signal)}\n"
}
