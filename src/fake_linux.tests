// Keeps a /proc on the fake disk, laid out as Linux lays it out.
import file_details
import io
import system { Disk }
import unix { FakeProcess, ProcessControl, SignalKind }

// This tells the helpers here which fake they're reaching. Each test provides its own.
with unix.Process, ProcessControl = FakeProcess.new()

pub data Task {
  pid: Int,
  parent: Int = 10,
  program: Text = "/usr/bin/sleep",
  is_stale: Bool = false,
  name: Text? = none,  // the program's file name by default
  arguments: List<Text> = ["sleep", "600"],
  folder: Text = "/srv/app",
  started: Int? = none,          // the pid by default, so that a child is younger than its parent
  state: ThreadState = :asleep,  // its main thread's, and any others are asleep
  threads: Int = 1,
  cpu_ticks: Int = 0,
  stack: Int = 7000,  // where its stack begins, which each exec changes, or 0 if that isn't shown
}

// What a thread may be doing, with the letter, flags and pending signals that /proc then shows. The
// last six are the steps of its end, where `dying` and `dead` are `exiting` and `ended` for one
// that was killed.
pub table ThreadState | letter: Str | flags: Int | pending: Int | is_ending: Bool {
  asleep              | "S"         | 0x400000   | 0            | false
  runnable            | "R"         | 0x400000   | 0            | false
  stopped             | "T"         | 0x400000   | 0            | false
  traced              | "t"         | 0x400000   | 0            | false
  sent_kill           | "R"         | 0x400000   | 0x100        | true
  took_kill           | "R"         | 0x400400   | 0            | true
  exiting             | "R"         | 0x400004   | 0            | true
  dying               | "R"         | 0x400404   | 0            | true
  ended               | "Z"         | 0x400004   | 0            | true
  dead                | "Z"         | 0x400404   | 0            | true
}

pub fn ThreadState.has_finished(self) -> Bool { self is :ended | :dead }

pub fn stat_line(task: Task) -> Text {
  state = task.state
  name = task.name else copy (task.program.cut_last('/').1 else "")
  "{task.pid} ({name}) {state.letter} {task.parent} 10 10 0 -1 {state.flags} 140 0 0 0 "
    + "{task.cpu_ticks} 0 0 0 20 0 {task.threads} 0 {task.started else task.pid} 2990080 420 "
    + "18446744073709551615 0 0 {task.stack} 0 0 {state.pending} 0 6\n"
}

// Has the next reading of a stat file show this, before the disk's own is seen.
pub fn first_seen_as(task: Task) { Fs.read.answer_next(:ok(stat_line(task).into_bytes())) }

// Sets up a machine on which init runs a shell, 40, which runs this program, 4242.
pub fn boot() {
  write("/proc/sys/kernel/random/boot_id", "first-boot\n")
  spawn(Task { pid: 1, parent: 0, program: "/sbin/init", arguments: ["init"] })
  spawn(Task { pid: 40, parent: 1, program: "/usr/bin/bash", arguments: ["bash"] })
  spawn(Task { pid: 4242, parent: 40, program: "/usr/bin/sigplan", arguments: ["sigplan"] })
  link("4242", "/proc/self")
}

// Adds the process, in place of any that has its pid.
pub fn spawn(task: Task) {
  remove_folder(task.pid)
  write("/proc/{task.pid}/stat", stat_line(task))
  write("/proc/{task.pid}/cmdline", task.arguments.map(argument => "{argument}\0").join(""))
  for thread in task.pid..task.pid + task.threads {
    set_thread(task.pid, thread, if thread == task.pid { task.state } else { :asleep })
  }

  if not io.exists(system.any_path(task.program)) { write(task.program, "") }
  io.make_folders(system.any_path(task.folder))
  link(task.program, "/proc/{task.pid}/exe")
  link(task.folder, "/proc/{task.pid}/cwd")
  if task.is_stale { make_stale(task) }
}

// Has /proc show the process's file as deleted. It lives on in /unlinked, so the test may then
// remove or replace it. This needs `with Disk = ProcLinks {}`.
pub fn make_stale(task: Task) {
  path = system.any_path(task.program)
  file = file_details.metadata(path, true) else panic("the process has been spawned")
  kept = "/unlinked/{file.inode}"
  io.make_folders("/unlinked")
  if not io.exists(system.any_path(kept)) {
    file_details.make_hard_link(path, system.any_path(kept))
  }

  write("/proc/{task.pid}/maps", "1000-2000 r-xp 0 fe:00 {file.inode}  {task.program} (deleted)\n")
  remove("/proc/{task.pid}/exe")
  link(kept, "/proc/{task.pid}/exe")
}

// Goes over the fake disk, so that a link can lead to a file that has no path, as those in /proc
// can.
pub data ProcLinks {}

pub ProcLinks is Disk {
  fn real_path(self, path: Path) -> Disk.real_path {
    found = Disk.real_path(path)
    if found is :ok(real) and real.starts_with("/unlinked/") { :failed(:missing) } else { found }
  }

  forward open, open_like, open_to_change, open_above, save_target, draft, draft_in_turn
  forward draft_like, create_to_replace, publish, copy_range, read_at, read_at_yielding, write_at
  forward sync, sync_yielding, resize, reserve, truncate_and_reopen, size, stat_file, lock
  forward is_locked, sync_parent, unlink, keep_open, free_space, close
}

// Adds the thread, in place of any that has its id. The process's own stat file stays as it is.
pub fn set_thread(pid: Int, thread: Int, state: ThreadState, switches: Int = 0) {
  folder = "/proc/{pid}/task/{thread}"
  write("{folder}/stat", stat_line(Task { pid: thread, state }))
  write(
    "{folder}/status",
    "Name:\tsleep\nState:\t{state.letter} (x)\n"
      + "voluntary_ctxt_switches:\t{switches}\nnonvoluntary_ctxt_switches:\t3\n",
  )
}

// Ends the main thread, and so leaves no program, folder or command line.
pub fn exit(task: Task, state: ThreadState = :ended) {
  write("/proc/{task.pid}/stat", stat_line(Task { ..task, state }))
  set_thread(task.pid, task.pid, state)
  write("/proc/{task.pid}/cmdline", "")
  for name in ["exe", "cwd"] { remove("/proc/{task.pid}/{name}") }
}

pub fn reap(pid: Int) {
  remove_folder(pid)
  ProcessControl.live_pids.retain(live => live != pid)
}

// Unlike one that's reaped, the process still answers the kernel.
pub fn remove_folder(pid: Int) { remove("/proc/{pid}") }
pub fn remove(path: Str) { io.remove_tree(system.any_path(path)) }

pub fn write(path: Str, contents: Str) {
  io.make_folders(system.any_path("{path.cut_last('/').0}/"))
  io.save(system.any_path(path), system.raw_name_bytes(contents))
}

pub fn link(target: Str, at: Str) {
  file_details.make_symlink(system.any_path(target), system.any_path(at))
}

// The pid that each signal so far went to, in order.
pub fn signaled() -> List<Int> { ProcessControl.sent_signals.map(signal => signal.pid) }

pub fn sent(signal: SignalKind) -> List<Int> {
  ProcessControl.sent_signals.filter(one => one.what == signal).map(one => one.pid)
}
