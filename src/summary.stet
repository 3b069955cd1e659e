// Reports what became of each entry of a plan.
import ./applying { Outcome }
import ./plan { Plan }
import ./selection { Target }
import ./words { quote }

pub fn format(applied: Plan, outcomes: [Outcome]) -> Text {
  require outcomes.size == applied.targets.size

  var text = ""
  for at, target in applied.targets { text.add(format_entry(target, outcomes[at])) }
  text + "SIG{plan.signal_name(applied.terms.signal)}: {format_totals(outcomes)}\n"
}

fn format_entry(target: Target, outcome: Outcome) -> Text {
  name = "{target.pid} {quote(target.program.name)}"
  match outcome {
    :signaled => "signaled {name}\n"
    :gone => "gone     {name}\n"
    :changed(change) => "changed  {name}: {change.explanation}\n"
    :failed(reason) => "failed   {name}: {reason}\n"
  }
}

fn format_totals(outcomes: [Outcome]) -> Text {
  signaled = outcomes.count(outcome => outcome is :signaled)
  gone = outcomes.count(outcome => outcome is :gone)
  changed = outcomes.count(outcome => outcome is :changed(_))
  failed = outcomes.count(outcome => outcome is :failed(_))
  totals = "{signaled} signaled, {gone} gone, {changed} changed"
  if failed > 0 { "{totals}, {failed} failed" } else { totals }
}
