// Reads the counters that show whether a process has run.
import io
import ../activity { Sample, Thread }
import ../process { Reading, Reason }
import ./failures { is_missing, reason_for }
import ./liveness { stat }
import ./machine { since_boot }

pub fn sample(pid: Int) -> Reading<Sample> {
  threads = read_threads(pid) catch e { return :unreadable(e) }
  match stat(pid) {
    :running(found) =>
      :known(Sample { at: since_boot(), started: found.started, cpu: found.cpu, threads })
    :gone => :unreadable(:not_watched)
    :hidden(reason) => :unreadable(reason)
  }
}

// The process's own status file counts only its main thread's switches.
fn read_threads(pid: Int) -> Map<Text, Thread> {
  var threads = Map<Text, Thread>()
  ids = io.list_names("/proc/{pid}/task") catch e { fail reason_for(e) }
  for id in ids {
    status = io.read("/proc/{pid}/task/{id}/status") catch e {
      if is_missing("/proc/{pid}/task/{id}") { continue }
      fail reason_for(e)
    }

    threads[id] = parse_thread(status) else fail Reason.failed
  }

  threads
}

fn parse_thread(status: [u8]) -> Thread? {
  Thread {
    is_runnable: (try status_field(status, "State")).starts_with("R"),
    sleeps: try (try status_field(status, "voluntary_ctxt_switches")).parse_digits(10),
    preemptions: try (try status_field(status, "nonvoluntary_ctxt_switches")).parse_digits(10),
  }
}

fn status_field(status: [u8], name: Str) -> [u8]? {
  (try status.cut_bytes("\n{name}:").1).cut('\n').0.trim()
}
