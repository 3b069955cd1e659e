// Tells whether a process is still there.
//
// A process's end has three words, and each is true no sooner than the one before it:
//   gone     None of its threads will run the program again, though it may still hold its memory.
//   exited   All its threads have finished, as a zombie's have.
//   reaped   The kernel no longer lists it.
import ../process { Reason }
import ./stat_file { Stat, read_stat }
import ./threads { all_threads_ending, all_threads_finished }

pub type Sighting<T> = running(T) | gone | hidden(Reason)

pub fn stat(pid: Int) -> Sighting<Stat> {
  claim if result is :running(process) {
    process.pid == pid and all_threads_ending(process) returned false
  }

  // A process that can't be read isn't taken to be gone.
  claim (result is :gone)
    == if all_threads_ending called {
      all_threads_ending returned true
    } else {
      read_stat(pid) returned :reaped
    }

  claim before all_threads_ending(process) {
    last read_stat(pid) returned lookup and lookup == :found(process)
  }

  claim if result is :hidden(reason) {
    last read_stat(pid) returned lookup and lookup == :hidden(reason)
  }

  match read_stat(pid) {
    :found(process) => if all_threads_ending(process) { :gone } else { :running(process) }
    :reaped => :gone
    :hidden(reason) => :hidden(reason)
  }
}

// Whether the process with this pid and start time has exited. If in doubt, it hasn't.
pub fn has_exited(pid: Int, started: Int) -> Bool {
  claim if all_threads_finished called {
    result == (all_threads_finished returned true)
  } else {
    last read_stat(pid) returned lookup
      and result == (lookup is :reaped or lookup is :found(other) and other.started != started)
  }

  claim before all_threads_finished(process) {
    last read_stat(pid) returned lookup and lookup == :found(process) and process.started == started
  }

  match read_stat(pid) {
    :found(process) => process.started != started or all_threads_finished(process)
    :reaped => true
    :hidden(_) => false
  }
}
