// Reads processes from /proc. Any of them may exit, exec or be replaced between two reads.
import file_details
import io
import system
import ../activity { Sample, Thread }
import ../mappings
import ../process { Location, Process, Program, Reading, Reason, stale_ending }
import ./failures { is_missing, reason_for }
import ./liveness { Sighting, stat }
import ./machine { since_boot }
import ./stat_file { Stat, tick }
import ./threads { all_threads_stopped }

// Reads all but the process's activity. Its start time and program are read before and after the
// rest, so that the properties of two processes or two programs are never mixed.
pub fn inspect(pid: Int) -> Sighting<Process> {
  claim if result is :running(process) { process.pid == pid }
  claim if result is :running(process) {
    every stat(asked) returned sighting {
      asked == pid and sighting is :running(found) and found.started == process.started
    } and stat.calls.size == 2
  }

  // A known program has the name and the stack that both readings showed.
  claim if result is :running(process) and process.program is :known(program) {
    every stat(_) returned sighting {
      sighting is :running(found) and found.name == program.name and found.stack == program.stack
    }
  }

  // It's gone if either reading says so, or if another process took its pid between the two.
  claim (result is :gone)
    == (stat returned :gone or any stat(_) returned earlier {
      earlier is :running(a)
        and last stat returned later
        and later is :running(b)
        and a.started != b.started
    })

  // An exit makes a reading fail, so after every reading, it's asked whether the process is there.
  claim after read_program(_) returned _ { stat called }
  claim after read_location(_, _) returned _ { stat called }
  claim after read_link(_) returned _ { stat called }
  claim after read_arguments(_) returned _ { stat called }

  // Each property is what its own reading gave, or else is unknown.
  claim if result is :running(process) {
    (any read_link(_) returned path { path == process.folder })
      and (process.program is :unreadable(_)
        or every read_program(_) returned program { program == process.program })
      and (process.location is :unreadable(_)
        or any read_location(_, _) returned location { location == process.location })
      and (process.arguments is :unreadable(_)
        or any read_arguments(_) returned arguments { arguments == process.arguments })
  }

  first = match stat(pid) {
    :running(found) => found
    :gone => return :gone
    :hidden(reason) => return :hidden(reason)
  }

  first_program = read_program(first)
  var process = Process {
    pid,
    started: first.started,
    name: first.name,
    age: since_boot() - tick * first.started,
    is_stopped: all_threads_stopped(first),
    program: first_program,
    location: read_location(pid, first_program),
    folder: read_link("/proc/{pid}/cwd"),
    arguments: read_arguments(pid),
    activity: :unreadable(:not_watched),
  }

  program_again = read_program(first)
  last = match stat(pid) {
    :running(found) if found.started == first.started => found
    :running(_) | :gone => return :gone
    :hidden(reason) => return :hidden(reason)
  }

  if program_again != process.program or last.name != first.name or last.stack != first.stack {
    process.program = :unreadable(:unsteady)
    process.location = :unreadable(:unsteady)
    process.arguments = :unreadable(:unsteady)
  }

  :running(process)
}

pub fn sample(pid: Int) -> Reading<Sample> {
  threads = read_threads(pid) catch e { return :unreadable(e) }
  match stat(pid) {
    :running(found) =>
      :known(Sample { at: since_boot(), started: found.started, cpu: found.cpu, threads })
    :gone => :unreadable(:not_watched)
    :hidden(reason) => :unreadable(reason)
  }
}

// The process's own status file counts only its main thread's switches.
fn read_threads(pid: Int) -> Map<Text, Thread> {
  var threads = Map<Text, Thread>()
  ids = io.list_names("/proc/{pid}/task") catch e { fail reason_for(e) }
  for id in ids {
    status = io.read("/proc/{pid}/task/{id}/status") catch e {
      if is_missing("/proc/{pid}/task/{id}") { continue }
      fail reason_for(e)
    }

    threads[id] = parse_thread(status) else fail Reason.failed
  }

  threads
}

fn parse_thread(status: [u8]) -> Thread? {
  Thread {
    is_runnable: (try status_field(status, "State")).starts_with("R"),
    sleeps: try (try status_field(status, "voluntary_ctxt_switches")).parse_digits(10),
    preemptions: try (try status_field(status, "nonvoluntary_ctxt_switches")).parse_digits(10),
  }
}

fn status_field(status: [u8], name: Str) -> [u8]? {
  (try status.cut_bytes("\n{name}:").1).cut('\n').0.trim()
}

fn read_program(process: Stat) -> Reading<Program> {
  claim if result is :known(program) {
    last file_details.metadata returned found
      and found is some(file)
      and program.name == process.name
      and program.device == file.device
      and program.inode == file.inode
      and program.stack == process.stack
  }

  link: Path = "/proc/{process.pid}/exe"
  found = file_details.metadata(link.any_links(), true) catch e {
    return :unreadable(reason_for(e))
  }

  file = found else return :unreadable(:missing)
  :known(Program {
    name: process.name,
    device: file.device,
    inode: file.inode,
    stack: process.stack,
  })
}

fn read_location(pid: Int, reading: Reading<Program>) -> Reading<Location> {
  // A known path is the link's, or else what the mappings show for this program.
  claim if result is :known(location) {
    (not location.is_stale and last read_link returned path and path == :known(location.path))
      or (reading is :known(program)
        and last io.read returned maps
        and result == mappings.locate(program, maps))
  }

  program = match reading {
    :known(found) => found
    :unreadable(reason) => return :unreadable(reason)
  }

  match read_link("/proc/{pid}/exe") {
    :known(path) => {
      is_marked = is_marked_deleted(pid, program, path) catch e {
        return :unreadable(reason_for(e))
      }

      if not is_marked { return :known(Location { path }) }
    }
    :unreadable(:missing) => {}
    :unreadable(reason) => return :unreadable(reason)
  }

  // The link still has the path, but `file_details.link_target` is denied in /proc.
  maps = io.read("/proc/{pid}/maps") catch e { return :unreadable(reason_for(e)) }
  mappings.locate(program, maps)
}

// The ending isn't Linux's if the file really has that name, here or in the process's container.
fn is_marked_deleted(pid: Int, program: Program, shown: Str) -> Bool {
  shown.ends_with(stale_ending)
    and not is_file_at(program, "/", shown)
    and not is_file_at(program, "/proc/{pid}/root", shown)
}

fn is_file_at(program: Program, root: Path, path: Str) -> Bool {
  place = root.inside(path.trim_prefix("/")) else return false

  // The ending can make a name longer than any file's.
  found = file_details.metadata(place.any_links(), false) catch io.Error { reason: :invalid, .. } {
    return false
  }

  found is some(file) and file.device == program.device and file.inode == program.inode
}

// The path is missing once the file has no name left. If it was deleted but has another hard link,
// the path has Linux's ending.
fn read_link(link: Path) -> Reading<Text> {
  claim if result is :known(known) { last io.real_path returned real and real == known }

  path = io.real_path(link.any_links()) catch e { return :unreadable(reason_for(e)) }
  :known(path)
}

fn read_arguments(pid: Int) -> Reading<List<Text>> {
  // The arguments are all that was read, and are cut at its NULs and nowhere else.
  claim if result is :known(arguments) {
    last io.read returned contents
      and not contents.is_empty()
      and arguments.map(argument => system.raw_name_bytes(argument))
        == (contents.strip_suffix("\0") else contents).parts(0)
  }

  bytes = io.read("/proc/{pid}/cmdline") catch e { return :unreadable(reason_for(e)) }

  // The kernel shows nothing during an exec, which doesn't mean that there are no arguments.
  if bytes.is_empty() { return :unreadable(:empty) }

  // A process that has rewritten its arguments may have left no NUL at their end.
  joined = bytes.strip_suffix("\0") else bytes[..]
  :known(joined.split(0).map(argument => system.decode_file_name(argument)))
}
