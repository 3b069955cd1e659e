// Reports what became of each entry of a plan.
import ./applying { Outcome }
import ./plan { Plan }
import ./selection { Target }
import ./words { quote }

// Returns a line for each entry, and then the totals.
pub fn format(applied: Plan, outcomes: [Outcome]) -> List<Text> {
  require outcomes.size == applied.targets.size
  claim result.size == outcomes.size + 1
  claim every at, target in applied.targets { reports(result[at], target, outcomes[at]) }

  var lines = List<Text>()
  for at, target in applied.targets { lines.push(format_entry(target, outcomes[at])) }
  lines.push("SIG{plan.signal_name(applied.terms.signal)}: {format_totals(outcomes)}\n")
  lines
}

// Whether the line begins with the word for this outcome, and then this entry's pid.
pub spec fn reports(line: [u8], target: Target, outcome: Outcome) -> Bool {
  word = match outcome {
    :signaled => "signaled "
    :gone => "gone     "
    :changed(_) => "changed  "
    :failed(_) => "failed   "
    :untried => "untried  "
  }

  line.starts_with(word + signed_decimal(target.pid) + " ") and line.ends_with("\n")
}

fn format_entry(target: Target, outcome: Outcome) -> Text {
  claim reports(result, target, outcome)

  name = "{target.pid} {quote(target.program.name)}"
  match outcome {
    :signaled => "signaled {name}\n"
    :gone => "gone     {name}\n"
    :changed(change) => "changed  {name}: {change.explanation}\n"
    :failed(reason) => "failed   {name}: {reason}\n"
    :untried => "untried  {name}\n"
  }
}

fn format_totals(outcomes: [Outcome]) -> Text {
  signaled = outcomes.count(outcome => outcome is :signaled)
  gone = outcomes.count(outcome => outcome is :gone)
  changed = outcomes.count(outcome => outcome is :changed(_))
  failed = outcomes.count(outcome => outcome is :failed(_))
  untried = outcomes.count(outcome => outcome is :untried)
  var totals = "{signaled} signaled, {gone} gone, {changed} changed"
  if failed > 0 { totals.add(", {failed} failed") }
  if untried > 0 { totals.add(", {untried} untried") }
  totals
}
