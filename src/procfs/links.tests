import system { FakeDisk }
import unix { FakeProcess }
import ../fake_linux { ProcLinks, Task, spawn, write }
import ./inspection { inspected }

with Fs, Disk, FileInfo, FileControl = FakeDisk.new(), unix.Process = FakeProcess.new()

test "a stale program has the path that it had, whether or not a new file is there"
    with Disk = ProcLinks {} {
  path = each("/usr/sbin/web", system.decode_file_name([u8('/'), 0xff, ' ']))
  spawn(Task { pid: 30, program: path, is_stale: true })
  fake_linux.remove(path)
  if each(true, false) { write(path, "the new version") }
  expect inspected(30).location == :known(Location { path, is_stale: true })
}

test "a deleted program that has another hard link is stale, whatever has the name that's shown"
    with Disk = ProcLinks {} {
  spawn(Task { pid: 30, program: "/web", is_stale: true })
  match each(0..3) {
    0 => {}
    1 => write("/web (deleted)", "another file")
    else => fake_linux.link("/proc/30/exe", "/web (deleted)")
  }

  Disk.real_path.answer_next(:ok("/web (deleted)"))
  expect inspected(30).location == :known(Location { path: "/web", is_stale: true })
}

test "a file whose own name has the ending keeps it, and is stale only once it's deleted"
    with Disk = ProcLinks {} {
  path = "/usr/sbin/web (deleted)"
  is_stale = each(true, false)
  spawn(Task { pid: 30, program: path, is_stale })
  process = inspected(30)
  expect process.location == :known(Location { path, is_stale })

  despite_faults = simulate(() => read_location(30, process.program))
  expect despite_faults is :unreadable(_) or despite_faults == process.location
}

test "a file whose own name has the ending isn't stale in a container either" {
  spawn(Task { pid: 30, program: "/container/web (deleted)" })
  fake_linux.link("/container", "/proc/30/root")
  Disk.real_path.answer_next(:ok("/web (deleted)"))
  expect inspected(30).location == :known(Location { path: "/web (deleted)" })
}

test "a path is unknown if it can't be told whose the ending is, or the mappings can't be read"
    with Disk = ProcLinks {} {
  spawn(Task { pid: 30, program: "/web", is_stale: true })
  Fs.denied = [each("/web (deleted)", "/proc/30/maps")]
  Disk.real_path.answer_next(:ok("/web (deleted)"))
  expect inspected(30).location == :unreadable(:denied)
}
