import system { FakeDisk }
import unix { FakeProcess }
import ../fake_linux { Task, spawn }
import ./liveness { stat }

with Fs, Disk, FileInfo, FileControl = FakeDisk.new(), unix.Process = FakeProcess.new()

test "a real stat line is read" {
  line = "2392 (sl) S 2380 2380 1522 0 -1 4194304 140 0 0 0 7 5 90 90 20 0 1 0 12796 2990080 420 "
    + "18446744073709551615 94279221116928 94279221117361 140727812444576 0 0 0 0 6 0 1 0 0 17 2\n"
  expect parse_stat(line) == Stat {
    pid: 2392,
    name: "sl",
    parent: 2380,
    started: 12796,
    cpu: 120ms,
    thread_count: 1,
    stack: 140727812444576,
    thread: ThreadStat { stage: :alive, is_killed: false, is_stopped: false },
  }

  expect parse_stat(line[..40]) is none
}

test "a process can't forge its parent with its name" {
  spawn(Task { pid: 30, parent: 20, name: "a) S 1 (\n" })
  expect stat(30) is :running(Stat { parent: 20, name: "a) S 1 (\n", .. })
}
