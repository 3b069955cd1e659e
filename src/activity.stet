// Measures recent activity. The kernel doesn't record when a process last ran, so its counters are
// sampled twice.
import ./process { Activity, Reading }

// The time between the samples. The kernel counts CPU time in steps of 10 ms, so in a much shorter
// window a busy process could seem to use none.
pub type Window = Duration where it >= 100ms, "has to be at least 100ms"

// `at` is the time since boot, and `threads` is keyed by thread id.
pub data Sample { at: Duration, started: Int, cpu: Duration, threads: Map<Text, Thread> }

// `sleeps` and `preemptions` count the times that the thread has left a processor.
pub data Thread { is_runnable: Bool, sleeps: Int, preemptions: Int }

pub fn between(first: Reading<Sample>, last: Reading<Sample>) -> Reading<Activity> {
  // A process never seems idle just because it couldn't be watched.
  claim (result is :known(_))
    == (first is :known(before) and last is :known(after) and before.started == after.started)

  match (first, last) {
    (:unreadable(reason), _) | (_, :unreadable(reason)) => :unreadable(reason)
    (:known(before), :known(after)) if before.started == after.started => :known(Activity {
      watched: after.at - before.at,
      cpu: after.cpu - before.cpu,
      has_run: has_run(before, after),
    })
    else => :unreadable(:not_watched)
  }
}

// A server can answer a request in far less than a step of CPU time, but not without a switch. A
// thread that's waiting for a processor isn't idle either.
fn has_run(before: Sample, after: Sample) -> Bool {
  after.cpu != before.cpu
    or after.threads != before.threads
    or after.threads.any((_, thread) => thread.is_runnable)
}
