// Waits for targets to exit. One that has done an exec, is still exiting or can't be read is still
// running.
import tasks
import ./interrupts { Interrupts }
import ./procfs/liveness { has_exited }
import ./selection { Target, are_distinct }

const poll_interval = 10ms

// How a wait ended. Only `all_exited` leaves nothing in `running`, but the others may too.
pub data Waited { end: End, running: List<Target> }
pub type End = all_exited | time_is_up | interrupted

// The wait can't end before any one target has exited, so it only polls the first that's left. That
// costs no more for thousands than for one.
pub fn wait_for(targets: [Target], deadline: MonotonicTime, interrupts: Interrupts) -> Waited {
  claim are_those_left(result.running, targets)
  claim (result.end == :interrupted) == (Interrupts.has_come returned true)
  claim if result.end == :all_exited { result.running.is_empty() }
  claim if result.end == :time_is_up {
    any Clock.monotonic() returned now { now >= deadline }
  }

  for at, target in targets {
    while not has_exited(target.pid, target.started) {
      if reason_to_stop(deadline, interrupts) is some(end) {
        return Waited { end, running: still_running(targets[at..]) }
      }

      _ = tasks.sleep(poll_interval)
    }
  }

  Waited { end: :all_exited, running: [] }
}

fn reason_to_stop(deadline: MonotonicTime, interrupts: Interrupts) -> End? {
  claim result != :all_exited
  claim (result == :interrupted) == (Interrupts.has_come returned true)
  claim if result == :time_is_up { last Clock.monotonic returned now and now >= deadline }

  if interrupts.has_come() { return :interrupted }
  if Clock.monotonic() >= deadline { :time_is_up } else { none }
}

pub fn still_running(targets: [Target]) -> List<Target> {
  claim are_those_left(result, targets)

  var running = List<Target>()
  for at, target in targets {
    invariant are_those_left(running, targets[..at])

    if not has_exited(target.pid, target.started) { running.push(target) }
  }

  running
}

// Whether each target is in `running` or was seen to have exited, and nothing else is there.
spec fn are_those_left(running: [Target], targets: [Target]) -> Bool {
  (every target in targets {
    running.has(target) or has_exited(target.pid, target.started) returned true
  })
    and (every target in running {
      targets.has(target) and has_exited(target.pid, target.started) returned false
    })
    and (not are_distinct(targets) or are_distinct(running))
}
