// Reads processes from /proc. Any of them may exit, exec or be replaced between two reads.
//
// A process's end has three words here, and each is true no sooner than the one before it:
//   gone     None of its threads will run the program again, though it may still hold its memory.
//   exited   All its threads have finished, as a zombie's have.
//   reaped   The kernel no longer lists it.
import file_details
import io
import system
import tasks
import unix
import ./activity { Sample, Thread }
import ./mappings
import ./process { Location, Process, Program, Reading, Reason, stale_ending }

// The unit of the times in /proc, which Linux keeps the same whatever its own timer's rate.
const tick = 10ms

// PF_EXITING, which is set from the start of an exit until the zombie is reaped.
const exiting_flag = 4

// A thread that's being killed has SIGKILL pending, and once it has taken that, PF_SIGNALED.
const pending_kill = 0x100
const killed_flag = 0x400

// How many times a process's threads are searched, and how far apart, while it's unclear whether
// they're all ending.
const max_searches = 50
const search_interval = 1ms

pub type Sighting<T> = running(T) | gone | hidden(Reason)

// What the kernel has under a pid. A process that's found may be gone, or may even have exited.
type Lookup = found(Stat) | reaped | hidden(Reason)

// The parts of a stat file that are used. In a process's own, `thread` is its main thread.
pub data Stat {
  pid: Int,
  name: Text,
  parent: Int,
  started: Int,
  cpu: Duration,
  thread_count: Int,
  stack: Int?,
  thread: ThreadStat,
}

pub data ThreadStat { stage: Stage, is_killed: Bool, is_stopped: Bool }

// A thread has only let go of its memory and its files once it has finished.
pub type Stage = alive | exiting | finished

pub data ForeignProc {}

// Returns the id of this boot. Fails if /proc belongs to another pid namespace, since its pids
// would then name other processes than those that this program's signals reach.
pub fn identify_boot() -> Text {
  own = parse_stat(io.read("/proc/self/stat"))
  if own?.pid != unix.Process.pid() { fail ForeignProc {} }
  io.read_text("/proc/sys/kernel/random/boot_id").trim()
}

pub fn list_pids() -> List<Int> {
  io.list_names("/proc").filter_map(name => name.parse_digits(10))
}

pub fn stat(pid: Int) -> Sighting<Stat> {
  claim if result is :running(process) {
    process.pid == pid and all_threads_ending(process) returned false
  }

  // A process that can't be read isn't taken to be gone.
  claim (result is :gone)
    == if all_threads_ending called {
      all_threads_ending returned true
    } else {
      read_stat(pid) returned :reaped
    }

  claim before all_threads_ending(process) {
    last read_stat(pid) returned lookup and lookup == :found(process)
  }

  claim if result is :hidden(reason) {
    last read_stat(pid) returned lookup and lookup == :hidden(reason)
  }

  match read_stat(pid) {
    :found(process) => if all_threads_ending(process) { :gone } else { :running(process) }
    :reaped => :gone
    :hidden(reason) => :hidden(reason)
  }
}

// Whether the process with this pid and start time has exited. If in doubt, it hasn't.
pub fn has_exited(pid: Int, started: Int) -> Bool {
  claim if all_threads_finished called {
    result == (all_threads_finished returned true)
  } else {
    last read_stat(pid) returned lookup
      and result == (lookup is :reaped or lookup is :found(other) and other.started != started)
  }

  claim before all_threads_finished(process) {
    last read_stat(pid) returned lookup and lookup == :found(process) and process.started == started
  }

  match read_stat(pid) {
    :found(process) => process.started != started or all_threads_finished(process)
    :reaped => true
    :hidden(_) => false
  }
}

// The kernel stops counting any other thread once it has finished, unless a debugger holds it.
fn all_threads_finished(process: Stat) -> Bool {
  claim result
    == (process.thread.stage == :finished
      and (process.thread_count == 1 or search_threads returned :all_pass))

  process.thread.stage == :finished
    and (process.thread_count == 1
      or search_threads(process.pid, thread => thread.stage == :finished) == :all_pass)
}

fn read_stat(pid: Int) -> Lookup {
  claim if result is :found(process) { process.pid == pid and parse_stat returned some(process) }
  claim (result is :reaped) == (is_reaped(pid) returned true)
  claim if result is :hidden(_) {
    every parse_stat(_) returned parsed { parsed?.pid != pid }
  }

  bytes = io.read("/proc/{pid}/stat") catch e {
    return if is_reaped(pid) { :reaped } else { :hidden(reason_for(e)) }
  }

  process = parse_stat(bytes) else return :hidden(:failed)
  if process.pid == pid { :found(process) } else { :hidden(:failed) }
}

// A /proc that's mounted with `hidepid=2` has no folder for another user's process.
fn is_reaped(pid: Int) -> Bool {
  claim result == (io.exists returned false and unix.Process.is_alive(pid) returned false)

  is_missing("/proc/{pid}") and not unix.Process.is_alive(pid)
}

// A main thread that exits before the others is a zombie, though its process still runs. If it was
// killed, another thread has begun an exit or an exec. Those look alike for a moment, and if it
// lasts, it's taken for an exit.
fn all_threads_ending(first: Stat) -> Bool {
  claim if result { first.thread.stage != :alive }
  claim if first.thread.stage != :alive and first.thread_count == 1 { result }

  var process = first
  for _ in 0..max_searches {
    if process.thread.stage == :alive { return false }
    if process.thread_count == 1 { return true }

    match search_threads(first.pid, thread => thread.is_killed or thread.stage != :alive) {
      :all_pass => return true
      :one_fails if not process.thread.is_killed => return false
      :one_fails | :unclear => _ = tasks.sleep(search_interval)
    }

    process = match read_stat(first.pid) {
      :found(again) if again.started == first.started => again
      :found(_) | :reaped => return true
      :hidden(_) => return false
    }
  }

  process.thread.is_killed
}

// Only the threads that are alive count, since the main one may have ended. A debugger can stop
// some and not others.
fn all_threads_stopped(process: Stat) -> Bool {
  if process.thread_count == 1 { return process.thread.is_stopped }
  is_halted(process.thread) and search_threads(process.pid, is_halted) == :all_pass
}

fn is_halted(thread: ThreadStat) -> Bool { thread.is_stopped or thread.stage != :alive }

type Search = all_pass | one_fails | unclear

// Finds whether every thread passed when it was read. One that can't be read fails. If a thread
// can't stop passing, as it can't stop ending, there was also an instant at which all of them
// passed. That doesn't follow for `is_halted`, since a stopped thread can be continued.
fn search_threads(pid: Int, passes: fn(ThreadStat) -> Bool) -> Search {
  ids = io.list_names("/proc/{pid}/task") catch _ {
    return if is_missing("/proc/{pid}") { :unclear } else { :one_fails }
  }

  var passed = List<Path>()
  for id in ids {
    folder: Path = "/proc/{pid}/task/{id}"

    // For the instant in which a thread takes its SIGKILL, it shows neither sign of being killed.
    if thread_passes(folder, passes) or thread_passes(folder, passes) {
      passed.push(folder)
    } else if not is_missing(folder) {
      return :one_fails
    }
  }

  // The listing lacks any thread that started after it, so check it against the kernel's count. The
  // threads that passed before the count and still exist after it must add up to it.
  :found(process) = read_stat(pid) else return :unclear
  remaining = passed.count(folder => io.exists(folder) catch _ { false })

  // A count of 0 says nothing. Linux shows it if the main thread is released while its file is
  // being made, which also happens when another thread takes its place in an exec.
  if passes(process.thread) and 0 < process.thread_count <= remaining {
    :all_pass
  } else {
    :unclear
  }
}

fn thread_passes(folder: Path, passes: fn(ThreadStat) -> Bool) -> Bool {
  bytes = io.read("{folder}/stat") catch _ { return false }
  parse_stat(bytes) is some(found) and passes(found.thread)
}

// The kernel has several errors for a task that exits during a read, so look for its folder.
fn is_missing(folder: Path) -> Bool {
  not (io.exists(folder) catch _ { true })
}

fn parse_stat(bytes: [u8]) -> Stat? {
  // A process chooses its name, which may hold spaces and parentheses.
  (head, some(rest)) = bytes.cut('(') else return none
  (name, some(tail)) = rest.cut_last(')') else return none
  fields = tail.words().list()
  state = try fields.first()
  flags = try stat_field(fields, 9)
  stack = stat_field(fields, 28)
  pending_signals = try stat_field(fields, 31)
  Stat {
    pid: try head.trim().parse_digits(10),
    name: system.decode_file_name(name),
    parent: try stat_field(fields, 4),
    started: try stat_field(fields, 22),
    cpu: tick * (try stat_field(fields, 14)) + tick * (try stat_field(fields, 15)),
    thread_count: try stat_field(fields, 20),
    stack: if stack == 0 { none } else { stack },
    thread: ThreadStat {
      stage: stage_of(state, flags),
      is_killed: flags & killed_flag != 0 or pending_signals & pending_kill != 0,
      is_stopped: state is ['T' | 't'],
    },
  }
}

fn stage_of(state: [u8], flags: Int) -> Stage {
  // Only a zombie, or one that's being reaped, has finished.
  claim (result == :finished) == (state == "Z" or state == "X")

  if state is ['Z' | 'X'] { return :finished }
  if flags & exiting_flag != 0 { :exiting } else { :alive }
}

// `number` is the field's in proc_pid_stat(5), where the first one after the name is 3.
fn stat_field(fields: [[u8]], number: Int) -> Int? { (try fields.get(number - 3)).parse_digits(10) }

// Reads all but the process's activity. Its start time and program are read before and after the
// rest, so that the properties of two processes or two programs are never mixed.
pub fn inspect(pid: Int) -> Sighting<Process> {
  claim if result is :running(process) { process.pid == pid }
  claim if result is :running(process) {
    every stat(asked) returned sighting {
      asked == pid and sighting is :running(found) and found.started == process.started
    } and stat.calls.size == 2
  }

  // A known program has the name and the stack that both readings showed.
  claim if result is :running(process) and process.program is :known(program) {
    every stat(_) returned sighting {
      sighting is :running(found) and found.name == program.name and found.stack == program.stack
    }
  }

  // It's gone if either reading says so, or if another process took its pid between the two.
  claim (result is :gone)
    == (stat returned :gone or any stat(_) returned earlier {
      earlier is :running(a)
        and last stat returned later
        and later is :running(b)
        and a.started != b.started
    })

  // An exit makes a reading fail, so after every reading, it's asked whether the process is there.
  claim after read_program(_) returned _ { stat called }
  claim after read_location(_, _) returned _ { stat called }
  claim after read_link(_) returned _ { stat called }
  claim after read_arguments(_) returned _ { stat called }

  // Each property is what its own reading gave, or else is unknown.
  claim if result is :running(process) {
    (any read_link(_) returned path { path == process.folder })
      and (process.program is :unreadable(_)
        or every read_program(_) returned program { program == process.program })
      and (process.location is :unreadable(_)
        or any read_location(_, _) returned location { location == process.location })
      and (process.arguments is :unreadable(_)
        or any read_arguments(_) returned arguments { arguments == process.arguments })
  }

  first = match stat(pid) {
    :running(found) => found
    :gone => return :gone
    :hidden(reason) => return :hidden(reason)
  }

  first_program = read_program(first)
  var process = Process {
    pid,
    started: first.started,
    name: first.name,
    age: since_boot() - tick * first.started,
    is_stopped: all_threads_stopped(first),
    program: first_program,
    location: read_location(pid, first_program),
    folder: read_link("/proc/{pid}/cwd"),
    arguments: read_arguments(pid),
    activity: :unreadable(:not_watched),
  }

  program_again = read_program(first)
  last = match stat(pid) {
    :running(found) if found.started == first.started => found
    :running(_) | :gone => return :gone
    :hidden(reason) => return :hidden(reason)
  }

  if program_again != process.program or last.name != first.name or last.stack != first.stack {
    process.program = :unreadable(:unsteady)
    process.location = :unreadable(:unsteady)
    process.arguments = :unreadable(:unsteady)
  }

  :running(process)
}

pub fn sample(pid: Int) -> Reading<Sample> {
  threads = read_threads(pid) catch e { return :unreadable(e) }
  match stat(pid) {
    :running(found) =>
      :known(Sample { at: since_boot(), started: found.started, cpu: found.cpu, threads })
    :gone => :unreadable(:not_watched)
    :hidden(reason) => :unreadable(reason)
  }
}

// The process's own status file counts only its main thread's switches.
fn read_threads(pid: Int) -> Map<Text, Thread> {
  var threads = Map<Text, Thread>()
  ids = io.list_names("/proc/{pid}/task") catch e { fail reason_for(e) }
  for id in ids {
    status = io.read("/proc/{pid}/task/{id}/status") catch e {
      if is_missing("/proc/{pid}/task/{id}") { continue }
      fail reason_for(e)
    }

    threads[id] = parse_thread(status) else fail Reason.failed
  }

  threads
}

fn parse_thread(status: [u8]) -> Thread? {
  Thread {
    is_runnable: (try status_field(status, "State")).starts_with("R"),
    sleeps: try (try status_field(status, "voluntary_ctxt_switches")).parse_digits(10),
    preemptions: try (try status_field(status, "nonvoluntary_ctxt_switches")).parse_digits(10),
  }
}

fn status_field(status: [u8], name: Str) -> [u8]? {
  (try status.cut_bytes("\n{name}:").1).cut('\n').0.trim()
}

fn since_boot() -> Duration { 1us * (unix.Process.read_clock(:since_boot) / 1000) }

fn read_program(process: Stat) -> Reading<Program> {
  claim if result is :known(program) {
    last file_details.metadata returned found
      and found is some(file)
      and program.name == process.name
      and program.device == file.device
      and program.inode == file.inode
      and program.stack == process.stack
  }

  link: Path = "/proc/{process.pid}/exe"
  found = file_details.metadata(link.any_links(), true) catch e {
    return :unreadable(reason_for(e))
  }

  file = found else return :unreadable(:missing)
  :known(Program {
    name: process.name,
    device: file.device,
    inode: file.inode,
    stack: process.stack,
  })
}

fn read_location(pid: Int, reading: Reading<Program>) -> Reading<Location> {
  // A known path is the link's, or else what the mappings show for this program.
  claim if result is :known(location) {
    (not location.is_stale and last read_link returned path and path == :known(location.path))
      or (reading is :known(program)
        and last io.read returned maps
        and result == mappings.locate(program, maps))
  }

  program = match reading {
    :known(found) => found
    :unreadable(reason) => return :unreadable(reason)
  }

  match read_link("/proc/{pid}/exe") {
    :known(path) => {
      is_marked = is_marked_deleted(pid, program, path) catch e {
        return :unreadable(reason_for(e))
      }

      if not is_marked { return :known(Location { path }) }
    }
    :unreadable(:missing) => {}
    :unreadable(reason) => return :unreadable(reason)
  }

  // The link still has the path, but `file_details.link_target` is denied in /proc.
  maps = io.read("/proc/{pid}/maps") catch e { return :unreadable(reason_for(e)) }
  mappings.locate(program, maps)
}

// The ending isn't Linux's if the file really has that name, here or in the process's container.
fn is_marked_deleted(pid: Int, program: Program, shown: Str) -> Bool {
  shown.ends_with(stale_ending)
    and not is_file_at(program, "/", shown)
    and not is_file_at(program, "/proc/{pid}/root", shown)
}

fn is_file_at(program: Program, root: Path, path: Str) -> Bool {
  place = root.inside(path.trim_prefix("/")) else return false

  // The ending can make a name longer than any file's.
  found = file_details.metadata(place.any_links(), false) catch io.Error { reason: :invalid, .. } {
    return false
  }

  found is some(file) and file.device == program.device and file.inode == program.inode
}

// The path is missing once the file has no name left. If it was deleted but has another hard link,
// the path has Linux's ending.
fn read_link(link: Path) -> Reading<Text> {
  claim if result is :known(known) { last io.real_path returned real and real == known }

  path = io.real_path(link.any_links()) catch e { return :unreadable(reason_for(e)) }
  :known(path)
}

fn read_arguments(pid: Int) -> Reading<List<Text>> {
  // The arguments are all that was read, and are cut at its NULs and nowhere else.
  claim if result is :known(arguments) {
    last io.read returned contents
      and not contents.is_empty()
      and arguments.map(argument => system.raw_name_bytes(argument))
        == (contents.strip_suffix("\0") else contents).parts(0)
  }

  bytes = io.read("/proc/{pid}/cmdline") catch e { return :unreadable(reason_for(e)) }

  // The kernel shows nothing during an exec, which doesn't mean that there are no arguments.
  if bytes.is_empty() { return :unreadable(:empty) }

  // A process that has rewritten its arguments may have left no NUL at their end.
  joined = bytes.strip_suffix("\0") else bytes[..]
  :known(joined.split(0).map(argument => system.decode_file_name(argument)))
}

fn reason_for(error: io.Error) -> Reason {
  match error.reason {
    :denied => :denied
    :missing => :missing
    else => :failed
  }
}
