// Why an upgrade doesn't hide a process from `program is`, or expose it to `not program is`.
part of matching

pub proof fn going_stale_keeps_the_verdict(name: Text, before: Process, after: Process) {
  require before.location is :known(location)
    and after == Process { ..before, location: :known(Location { ..location, is_stale: true }) }
  claim judge_test(:program_is(name), after) == judge_test(:program_is(name), before)
}
