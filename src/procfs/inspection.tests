import io
import sim
import system { FakeDisk }
import unix { FakeProcess }
import ../fake_linux { Task, first_seen_as, spawn, write }
import ../process { Location, Program }
import ./machine { list_pids }
import ./sampling { sample }

with Fs, Disk, FileInfo, FileControl = FakeDisk.new(), unix.Process = FakeProcess.new()

pub fn inspected(pid: Int) -> Process {
  :running(process) = inspect(pid) else panic("the process should be running")
  process
}

test "each property is read" {
  sim.set_max_delay(0ms)  // The age is compared exactly, so reads must take no time.
  spawn(Task { pid: 30, arguments: ["sleep", "", "a b"] })
  write("/proc/uptime", "")
  expect list_pids() == [30]

  process = inspected(30)
  expect process.started == 30 and process.age == since_boot() - 300ms
  expect process.program is :known(Program { name: "sleep", .. })
  expect process.location == :known(Location { path: "/usr/bin/sleep" })
  expect process.folder == :known("/srv/app")
  expect process.arguments == :known(["sleep", "", "a b"])
}

test "a zombie is gone, unless other threads are still running" {
  spawn(Task { pid: 30, state: :ended })
  spawn(Task { pid: 31, state: :ended, threads: 2 })
  expect inspect(29) is :gone and inspect(30) is :gone
  expect inspect(31) is :running(_)
}

test "a process that can't be read isn't taken to be gone" {
  spawn(Task { pid: 30 })
  Fs.denied = ["/proc/30/stat"]
  expect inspect(30) is :hidden(:denied)
}

test "what can't be read is unknown" {
  spawn(Task { pid: 30, arguments: [] })
  io.remove("/srv/app")
  Fs.denied = ["/proc/30/exe"]

  process = inspected(30)
  expect process.arguments == :unreadable(:empty)
  expect process.folder == :unreadable(:missing)
  expect process.program == :unreadable(:denied) and process.location == :unreadable(:denied)
}

test "a missing program, and denied arguments and threads, are unknown too" {
  spawn(Task { pid: 30 })
  io.remove("/usr/bin/sleep")
  Fs.denied = ["/proc/30/cmdline", "/proc/30/task"]

  process = inspected(30)
  expect process.program == :unreadable(:missing) and process.arguments == :unreadable(:denied)
  expect sample(30) == :unreadable(:denied)
}

test "files in a form that isn't understood are unreadable" {
  spawn(Task { pid: 30 })
  write("/proc/30/task/30/status", "Name:\tsleep\nState:\tS (sleeping)\n")
  write("/proc/30/stat", each("", "30 (sleep", "30 (sleep) S 1", fake_linux.stat_line(Task {
    pid: 31,
  })))

  expect sample(30) == :unreadable(:failed)
  expect inspect(30) is :hidden(:failed)
}

test "a rewritten command line is one argument" {
  spawn(Task { pid: 30 })
  write("/proc/30/cmdline", "nginx: worker")
  expect inspected(30).arguments == :known(["nginx: worker"])
}

test "a process whose pid is reused while it's read is gone" {
  spawn(Task { pid: 30, started: 99 })
  first_seen_as(Task { pid: 30, started: 30 })
  expect inspect(30) is :gone
}

test "a process that's hidden while it's read isn't taken to be gone" {
  spawn(Task { pid: 30 })
  first_seen_as(Task { pid: 30 })
  Fs.denied = ["/proc/30/stat"]
  expect inspect(30) is :hidden(:denied)
}

test "a process isn't taken to be gone if even its folder can't be looked at" {
  spawn(Task { pid: 30 })
  Fs.denied = ["/proc/30", "/proc/30/stat"]
  expect inspect(30) is :hidden(:denied)
}

test "a process that execs while it's read has an unknown program and arguments" {
  spawn(Task { pid: 30 })
  first_seen_as(each(Task { pid: 30, name: "sh" }, Task { pid: 30, stack: 8000 }))

  process = inspected(30)
  expect process.program == :unreadable(:unsteady) and process.arguments == :unreadable(:unsteady)
  expect process.location == :unreadable(:unsteady)
}
