import io
import sim
import system { At, FakeDisk }
import unix { FakeProcess }
import ./fake_linux { ProcLinks, Task, set_stage, spawn, write }

with Fs, Disk, FileInfo, FileControl = FakeDisk.new(), unix.Process = FakeProcess.new()

fn inspected(pid: Int) -> Process {
  :running(process) = inspect(pid) else panic("the process should be running")
  process
}

test "a real stat line is read" {
  line = "2392 (sl) S 2380 2380 1522 0 -1 4194304 140 0 0 0 7 5 90 90 20 0 1 0 12796 2990080 420 "
    + "18446744073709551615 94279221116928 94279221117361 140727812444576 0 0 0 0 6 0 1 0 0 17 2\n"
  expect parse_stat(line) == Stat {
    pid: 2392,
    name: "sl",
    parent: 2380,
    started: 12796,
    cpu: 120ms,
    thread_count: 1,
    stack: 140727812444576,
    thread: ThreadStat { stage: :alive, is_killed: false, is_stopped: false },
  }

  expect parse_stat(line[..40]) is none
}

test "a process can't forge its parent with its name" {
  spawn(Task { pid: 30, parent: 20, name: "a) S 1 (\n" })
  expect stat(30) is :running(Stat { parent: 20, name: "a) S 1 (\n", .. })
}

test "each property is read" {
  sim.set_max_delay(0ms)  // The age is compared exactly, so reads must take no time.
  spawn(Task { pid: 30, arguments: ["sleep", "", "a b"] })
  write("/proc/uptime", "")
  expect list_pids() == [30]

  process = inspected(30)
  expect process.started == 30 and process.age == since_boot() - 300ms
  expect process.program is :known(Program { name: "sleep", .. })
  expect process.location == :known(Location { path: "/usr/bin/sleep" })
  expect process.folder == :known("/srv/app")
  expect process.arguments == :known(["sleep", "", "a b"])
}

test "a zombie is gone, unless other threads are still running" {
  spawn(Task { pid: 30, state: "Z" })
  spawn(Task { pid: 31, state: "Z", threads: 2 })
  expect inspect(29) is :gone and inspect(30) is :gone
  expect inspect(31) is :running(_)
}

// Process 30's main thread has exited, and its others are 31 and up.
fn leave_threads(stages: [fake_linux.Stage]) {
  spawn(Task { pid: 30 })
  fake_linux.exit(Task { pid: 30, threads: 1 + stages.size })
  for at, stage in stages { set_stage(30, 31 + at, stage) }
}

test "a process is gone just if none of its threads will run again, and has exited once all have" {
  stages = [each(fake_linux.Stage.all), each(fake_linux.Stage.all)]
  leave_threads(stages)
  expect (inspect(30) is :gone) == not stages.has(:alive)
  expect has_exited(30, 30) == stages.all(stage => stage is :ended | :dead)
}

test "a thread that can't be read isn't taken to have ended" {
  leave_threads([each(:exiting, :ended)])
  match each(0..3) {
    0 => Fs.denied = ["/proc/30/task"]
    1 => Fs.denied = ["/proc/30/task/31/stat"]
    else => write("/proc/30/task/31/stat", "31 (sleep")
  }

  expect stat(30) is :running(_) and not has_exited(30, 30)
}

test "a process isn't gone if its last thread hands over to another, during any read" {
  leave_threads([:alive])
  heir = each(30, 32)  // A thread that execs takes over the main thread's id.
  operation = each(1..=30)
  (exit_code, handed_over) = sim.pause_at_file_operation(
    operation,
    1m,
    () => sim.process(() => if stat(30) is :running(_) { 0 } else { 1 }),
    _ => {
      set_stage(30, heir, :alive)
      fake_linux.remove("/proc/30/task/31")
    },
  )

  if operation == 30 { expect handed_over is none }  // So no read was left out.
  expect exit_code == 0
}

test "a process isn't gone if the thread that killed its main one goes on to finish an exec" {
  spawn(Task { pid: 30, threads: 2 })
  fake_linux.exit(Task { pid: 30, threads: 2 }, :dead)
  delay = each(1ms, 10ms, 40ms)
  sim.set_max_delay(0ms)  // So the exec comes when it's meant to.
  (sighting, _) = tasks.all(
    () => stat(30),
    () => {
      _ = tasks.sleep(delay)
      spawn(Task { pid: 30, stack: 8000 })
    },
  )

  expect sighting is :running(_)
}

type Pace = Int where 0 <= it <= 4

// Goes over the fake disk. Each thread of process 30 starts the next, exits and disappears, and
// `paces` says how many of those steps come before each read in turn.
data Relay { paces: [Pace; 3], reads: Int = 0, steps: Int = 0 }

fn Relay.advance(edit self) {
  for _ in 0..@paces[@reads % 3] {
    thread = 31 + @steps / 3
    match @steps % 3 {
      0 => set_stage(30, thread + 1, :alive)
      1 => set_stage(30, thread, :ended)
      else => fake_linux.remove("/proc/30/task/{thread}")
    }

    @steps += 1
  }

  threads = if @steps % 3 == 0 { 2 } else { 3 }
  write("/proc/30/stat", fake_linux.stat_line(Task { pid: 30, state: "Z", threads }))
  @reads += 1
}

Relay is Fs {
  fn read(edit self, at: At, max_bytes: Int) -> Fs.read {
    @advance() catch _ { panic("the fake disk works") }
    Fs.read(at, max_bytes)
  }

  forward begin, write, list, list_with_stat, stat_path, prefetch
  forward mkdir, mkdir_above, rename, remove
}

test "a process that always has a live thread is running, at whatever pace its threads come and go" (
  paces: [Pace; 3],
) {
  leave_threads([:alive])
  with Fs = Relay { paces } { expect stat(30) is :running(_) and not has_exited(30, 30) }
}

test "a process that can't be read isn't taken to be gone" {
  spawn(Task { pid: 30 })
  Fs.denied = ["/proc/30/stat"]
  expect inspect(30) is :hidden(:denied)
}

test "what can't be read is unknown" {
  spawn(Task { pid: 30, arguments: [] })
  io.remove("/srv/app")
  Fs.denied = ["/proc/30/exe"]

  process = inspected(30)
  expect process.arguments == :unreadable(:empty)
  expect process.folder == :unreadable(:missing)
  expect process.program == :unreadable(:denied) and process.location == :unreadable(:denied)
}

test "a missing program, and denied arguments and threads, are unknown too" {
  spawn(Task { pid: 30 })
  io.remove("/usr/bin/sleep")
  Fs.denied = ["/proc/30/cmdline", "/proc/30/task"]

  process = inspected(30)
  expect process.program == :unreadable(:missing) and process.arguments == :unreadable(:denied)
  expect sample(30) == :unreadable(:denied)
}

test "files in a form that isn't understood are unreadable" {
  spawn(Task { pid: 30 })
  write("/proc/30/task/30/status", "Name:\tsleep\nState:\tS (sleeping)\n")
  write("/proc/30/stat", each("", "30 (sleep", "30 (sleep) S 1", fake_linux.stat_line(Task {
    pid: 31,
  })))

  expect sample(30) == :unreadable(:failed)
  expect inspect(30) is :hidden(:failed)
}

test "a rewritten command line is one argument" {
  spawn(Task { pid: 30 })
  write("/proc/30/cmdline", "nginx: worker")
  expect inspected(30).arguments == :known(["nginx: worker"])
}

// Has the next reading of a stat file show this, before the disk's own is seen.
fn first_seen_as(task: Task) {
  Fs.read.answer_next(:ok(fake_linux.stat_line(task).into_bytes()))
}

test "a process whose pid is reused while it's read is gone" {
  spawn(Task { pid: 30, started: 99 })
  first_seen_as(Task { pid: 30, started: 30 })
  expect inspect(30) is :gone
}

test "a process that's hidden while it's read isn't taken to be gone" {
  spawn(Task { pid: 30 })
  first_seen_as(Task { pid: 30 })
  Fs.denied = ["/proc/30/stat"]
  expect inspect(30) is :hidden(:denied)
}

test "a process isn't taken to be gone if even its folder can't be looked at" {
  spawn(Task { pid: 30 })
  Fs.denied = ["/proc/30", "/proc/30/stat"]
  expect inspect(30) is :hidden(:denied)
}

test "there's no sample of a process that exits or hides after its threads are read" {
  spawn(Task { pid: 30, state: "Z" })
  spawn(Task { pid: 31 })
  Fs.denied = ["/proc/31/stat"]
  expect sample(30) == :unreadable(:not_watched) and sample(31) == :unreadable(:denied)
}

test "CPU time and both kinds of switch are sampled" {
  spawn(Task { pid: 30, threads: 2, cpu_ticks: 7 })
  fake_linux.set_thread(30, 31, "R", 5)
  :known(found) = sample(30) else panic("the process can be read")
  expect found.cpu == 70ms
    and found.threads == Map.of_pairs([
      ("30", Thread { is_runnable: false, sleeps: 0, preemptions: 3 }),
      ("31", Thread { is_runnable: true, sleeps: 5, preemptions: 3 }),
    ])
}

test "a thread that's read just as it takes its SIGKILL isn't taken to be alive" {
  leave_threads([:took_kill])
  for _ in ["the process", "its main thread"] {
    first_seen_as(Task { pid: 30, state: "Z", threads: 2 })
  }

  first_seen_as(Task { pid: 31 })
  expect stat(30) is :gone
}

test "a process that execs while it's read has an unknown program and arguments" {
  spawn(Task { pid: 30 })
  first_seen_as(each(Task { pid: 30, name: "sh" }, Task { pid: 30, stack: 8000 }))

  process = inspected(30)
  expect process.program == :unreadable(:unsteady) and process.arguments == :unreadable(:unsteady)
  expect process.location == :unreadable(:unsteady)
}

// Linux shows that of a main thread that's released while its stat file is being made.
test "a process whose stat file counts no threads is gone just if none is left" {
  has_execed = each(true, false)  // Another thread has then taken the main thread's place.
  spawn(Task { pid: 30 })
  if not has_execed { fake_linux.exit(Task { pid: 30 }) }
  first_seen_as(Task { pid: 30, state: "Z", threads: 0 })
  expect (stat(30) is :gone) == not has_execed
}

test "a process isn't gone though its live thread is missed in three searches running, or in all" {
  leave_threads([:alive])
  for _ in 0..each(3, max_searches) { Fs.list.answer_next(:ok(["30"])) }
  expect stat(30) is :running(_)
}

test "a stale program has the path that it had, whether or not a new file is there"
    with Disk = ProcLinks {} {
  path = each("/usr/sbin/web", system.decode_file_name([u8('/'), 0xff, ' ']))
  spawn(Task { pid: 30, program: path, is_stale: true })
  fake_linux.remove(path)
  if each(true, false) { write(path, "the new version") }
  expect inspected(30).location == :known(Location { path, is_stale: true })
}

test "a deleted program that has another hard link is stale, whatever has the name that's shown"
    with Disk = ProcLinks {} {
  spawn(Task { pid: 30, program: "/web", is_stale: true })
  match each(0..3) {
    0 => {}
    1 => write("/web (deleted)", "another file")
    else => fake_linux.link("/proc/30/exe", "/web (deleted)")
  }

  Disk.real_path.answer_next(:ok("/web (deleted)"))
  expect inspected(30).location == :known(Location { path: "/web", is_stale: true })
}

test "a file whose own name has the ending keeps it, and is stale only once it's deleted"
    with Disk = ProcLinks {} {
  path = "/usr/sbin/web (deleted)"
  is_stale = each(true, false)
  spawn(Task { pid: 30, program: path, is_stale })
  process = inspected(30)
  expect process.location == :known(Location { path, is_stale })

  despite_faults = simulate(() => read_location(30, process.program))
  expect despite_faults is :unreadable(_) or despite_faults == process.location
}

test "a file whose own name has the ending isn't stale in a container either" {
  spawn(Task { pid: 30, program: "/container/web (deleted)" })
  fake_linux.link("/container", "/proc/30/root")
  Disk.real_path.answer_next(:ok("/web (deleted)"))
  expect inspected(30).location == :known(Location { path: "/web (deleted)" })
}

test "a path is unknown if it can't be told whose the ending is, or the mappings can't be read"
    with Disk = ProcLinks {} {
  spawn(Task { pid: 30, program: "/web", is_stale: true })
  Fs.denied = [each("/web (deleted)", "/proc/30/maps")]
  Disk.real_path.answer_next(:ok("/web (deleted)"))
  expect inspected(30).location == :unreadable(:denied)
}
