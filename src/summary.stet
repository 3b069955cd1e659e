// Reports what became of each entry of a plan.
import ./applying { Aftermath, Outcome, Results }
import ./plan { Plan }
import ./selection { Target }
import ./words { quote }

// Returns a line for each entry, and then the totals.
pub fn format(applied: Plan, results: Results) -> List<Text> {
  require results.outcomes.size == applied.targets.size
  claim result.size == applied.targets.size + if applied.terms.wait is none { 1 } else { 2 }
  claim every at, target in applied.targets { reports(result[at], target, results.outcomes[at]) }

  Results { outcomes, aftermath } = results
  var lines = List<Text>()
  for at, target in applied.targets {
    ending = if applied.terms.wait is none { "" } else { ": {format_ending(target, aftermath)}" }
    lines.push(format_entry(target, outcomes[at], ending))
  }

  lines.push("SIG{plan.signal_name(applied.terms.signal)}: {format_totals(outcomes)}\n")
  if applied.terms.wait is not none { lines.push(format_ending_totals(results)) }
  lines
}

// Whether the line begins with the word for this outcome, and then this entry's pid.
pub spec fn reports(line: [u8], target: Target, outcome: Outcome) -> Bool {
  word = match outcome {
    :signaled => "signaled "
    :gone => "gone     "
    :changed(_) => "changed  "
    :failed(_) => "failed   "
    :untried => "untried  "
  }

  line.starts_with(word + signed_decimal(target.pid) + " ") and line.ends_with("\n")
}

// `ending` is only for an entry that was signaled.
fn format_entry(target: Target, outcome: Outcome, ending: Str) -> Text {
  claim reports(result, target, outcome)

  name = "{target.pid} {quote(target.program.name)}"
  match outcome {
    :signaled => "signaled {name}{ending}\n"
    :gone => "gone     {name}\n"
    :changed(change) => "changed  {name}: {change.explanation}\n"
    :failed(reason) => "failed   {name}: {reason}\n"
    :untried => "untried  {name}\n"
  }
}

fn format_ending(target: Target, aftermath: Aftermath) -> Text {
  if aftermath.running.has(target.pid) { "still running" } else { "exited" }
}

fn format_totals(outcomes: [Outcome]) -> Text {
  signaled = outcomes.count(outcome => outcome is :signaled)
  gone = outcomes.count(outcome => outcome is :gone)
  changed = outcomes.count(outcome => outcome is :changed(_))
  failed = outcomes.count(outcome => outcome is :failed(_))
  untried = outcomes.count(outcome => outcome is :untried)
  var totals = "{signaled} signaled, {gone} gone, {changed} changed"
  if failed > 0 { totals.add(", {failed} failed") }
  if untried > 0 { totals.add(", {untried} untried") }
  totals
}

fn format_ending_totals(results: Results) -> Text {
  running = results.aftermath.running.size
  exited = results.outcomes.count(outcome => outcome is :signaled) - running
  "{exited} exited, {running} still running\n"
}
