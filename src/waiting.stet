// Waits for targets to exit.
import tasks
import ./interrupts { Interrupts }
import ./procfs
import ./selection { Target }

const poll_interval = 10ms

// How a wait ended. Only `all_exited` leaves nothing in `running`, but the others may too.
pub data Waited { end: End, running: List<Target> }
pub type End = all_exited | time_is_up | interrupted

// The wait can't end before any one target has exited, so it only polls the first that's left. That
// costs no more for thousands than for one.
pub fn wait_for(targets: [Target], deadline: MonotonicTime, interrupts: Interrupts) -> Waited {
  for at, target in targets {
    while not has_exited(target) {
      if reason_to_stop(deadline, interrupts) is some(end) {
        return Waited { end, running: still_running(targets[at..]) }
      }

      _ = tasks.sleep(poll_interval)
    }
  }

  Waited { end: :all_exited, running: [] }
}

fn reason_to_stop(deadline: MonotonicTime, interrupts: Interrupts) -> End? {
  if interrupts.has_come() { return :interrupted }
  if Clock.monotonic() >= deadline { :time_is_up } else { none }
}

pub fn still_running(targets: [Target]) -> List<Target> {
  targets.filter(target => not has_exited(target))
}

// A target that has done an exec, or can't be read, is still running.
fn has_exited(target: Target) -> Bool {
  match procfs.stat(target.pid) {
    :gone => true
    :running(found) => found.started != target.started
    :hidden(_) => false
  }
}
