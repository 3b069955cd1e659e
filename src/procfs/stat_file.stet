// Reads the stat file of a process or of a thread, which proc_pid_stat(5) describes.
import io
import system
import unix
import ../process { Reason }
import ./failures { is_missing, reason_for }

// The unit of the times in /proc, which Linux keeps the same whatever its own timer's rate.
internal const tick = 10ms

// PF_EXITING, which is set from the start of an exit until the zombie is reaped.
const exiting_flag = 4

// A thread that's being killed has SIGKILL pending, and once it has taken that, PF_SIGNALED.
const pending_kill = 0x100
const killed_flag = 0x400

// The parts of a stat file that are used. In a process's own, `thread` is its main thread.
pub data Stat {
  pid: Int,
  name: Text,
  parent: Int,
  started: Int,
  cpu: Duration,
  thread_count: Int,
  stack: Int?,
  thread: ThreadStat,
}

pub data ThreadStat { stage: Stage, is_killed: Bool, is_stopped: Bool }

// A thread has only let go of its memory and its files once it has finished.
pub type Stage = alive | exiting | finished

// What the kernel has under a pid. A process that's found may be gone, or may even have exited.
internal type Lookup = found(Stat) | reaped | hidden(Reason)

internal fn read_stat(pid: Int) -> Lookup {
  claim if result is :found(process) { process.pid == pid and parse_stat returned some(process) }
  claim (result is :reaped) == (is_reaped(pid) returned true)
  claim if result is :hidden(_) {
    every parse_stat(_) returned parsed { parsed?.pid != pid }
  }

  bytes = io.read("/proc/{pid}/stat") catch e {
    return if is_reaped(pid) { :reaped } else { :hidden(failures.reason_for(e)) }
  }

  process = parse_stat(bytes) else return :hidden(:failed)
  if process.pid == pid { :found(process) } else { :hidden(:failed) }
}

// A /proc that's mounted with `hidepid=2` has no folder for another user's process.
fn is_reaped(pid: Int) -> Bool {
  claim result == (io.exists returned false and unix.Process.is_alive(pid) returned false)

  failures.is_missing("/proc/{pid}") and not unix.Process.is_alive(pid)
}

internal fn parse_stat(bytes: [u8]) -> Stat? {
  // A process chooses its name, which may hold spaces and parentheses.
  (head, some(rest)) = bytes.cut('(') else return none
  (name, some(tail)) = rest.cut_last(')') else return none
  fields = tail.words().list()
  state = try fields.first()
  flags = try stat_field(fields, 9)
  stack = stat_field(fields, 28)
  pending_signals = try stat_field(fields, 31)
  Stat {
    pid: try head.trim().parse_digits(10),
    name: system.decode_file_name(name),
    parent: try stat_field(fields, 4),
    started: try stat_field(fields, 22),
    cpu: tick * (try stat_field(fields, 14)) + tick * (try stat_field(fields, 15)),
    thread_count: try stat_field(fields, 20),
    stack: if stack == 0 { none } else { stack },
    thread: ThreadStat {
      stage: stage_of(state, flags),
      is_killed: flags & killed_flag != 0 or pending_signals & pending_kill != 0,
      is_stopped: state is ['T' | 't'],
    },
  }
}

fn stage_of(state: [u8], flags: Int) -> Stage {
  // Only a zombie, or one that's being reaped, has finished.
  claim (result == :finished) == (state == "Z" or state == "X")

  if state is ['Z' | 'X'] { return :finished }
  if flags & exiting_flag != 0 { :exiting } else { :alive }
}

// `number` is the field's in proc_pid_stat(5), where the first one after the name is 3.
fn stat_field(fields: [[u8]], number: Int) -> Int? { (try fields.get(number - 3)).parse_digits(10) }
