// Reads a process's properties from /proc. It may exit, exec or be replaced between two reads.
import io
import system
import ../process { Process, Reading }
import ./failures { reason_for }
import ./links { read_link, read_location, read_program }
import ./liveness { Sighting, stat }
import ./machine { since_boot }
import ./stat_file { tick }
import ./threads { all_threads_stopped }

// Reads all but the process's activity. Its start time and program are read before and after the
// rest, so that the properties of two processes or two programs are never mixed.
pub fn inspect(pid: Int) -> Sighting<Process> {
  claim if result is :running(process) { process.pid == pid }
  claim if result is :running(process) {
    every stat(asked) returned sighting {
      asked == pid and sighting is :running(found) and found.started == process.started
    } and stat.calls.size == 2
  }

  // A known program has the name and the stack that both readings showed.
  claim if result is :running(process) and process.program is :known(program) {
    every stat(_) returned sighting {
      sighting is :running(found) and found.name == program.name and found.stack == program.stack
    }
  }

  // It's gone if either reading says so, or if another process took its pid between the two.
  claim (result is :gone)
    == (stat returned :gone or any stat(_) returned earlier {
      earlier is :running(a)
        and last stat returned later
        and later is :running(b)
        and a.started != b.started
    })

  // An exit makes a reading fail, so after every reading, it's asked whether the process is there.
  claim after read_program(_) returned _ { stat called }
  claim after read_location(_, _) returned _ { stat called }
  claim after read_link(_) returned _ { stat called }
  claim after read_arguments(_) returned _ { stat called }

  // Each property is what its own reading gave, or else is unknown.
  claim if result is :running(process) {
    (any read_link(_) returned path { path == process.folder })
      and (process.program is :unreadable(_)
        or every read_program(_) returned program { program == process.program })
      and (process.location is :unreadable(_)
        or any read_location(_, _) returned location { location == process.location })
      and (process.arguments is :unreadable(_)
        or any read_arguments(_) returned arguments { arguments == process.arguments })
  }

  first = match stat(pid) {
    :running(found) => found
    :gone => return :gone
    :hidden(reason) => return :hidden(reason)
  }

  first_program = read_program(first)
  var process = Process {
    pid,
    started: first.started,
    name: first.name,
    age: since_boot() - tick * first.started,
    is_stopped: all_threads_stopped(first),
    program: first_program,
    location: read_location(pid, first_program),
    folder: read_link("/proc/{pid}/cwd"),
    arguments: read_arguments(pid),
    activity: :unreadable(:not_watched),
  }

  program_again = read_program(first)
  last = match stat(pid) {
    :running(found) if found.started == first.started => found
    :running(_) | :gone => return :gone
    :hidden(reason) => return :hidden(reason)
  }

  if program_again != process.program or last.name != first.name or last.stack != first.stack {
    process.program = :unreadable(:unsteady)
    process.location = :unreadable(:unsteady)
    process.arguments = :unreadable(:unsteady)
  }

  :running(process)
}

fn read_arguments(pid: Int) -> Reading<List<Text>> {
  // The arguments are all that was read, and are cut at its NULs and nowhere else.
  claim if result is :known(arguments) {
    last io.read returned contents
      and not contents.is_empty()
      and arguments.map(argument => system.raw_name_bytes(argument))
        == (contents.strip_suffix("\0") else contents).parts(0)
  }

  bytes = io.read("/proc/{pid}/cmdline") catch e { return :unreadable(reason_for(e)) }

  // The kernel shows nothing during an exec, which doesn't mean that there are no arguments.
  if bytes.is_empty() { return :unreadable(:empty) }

  // A process that has rewritten its arguments may have left no NUL at their end.
  joined = bytes.strip_suffix("\0") else bytes[..]
  :known(joined.split(0).map(argument => system.decode_file_name(argument)))
}
