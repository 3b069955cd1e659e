import system { FakeDisk }
import unix { FakeProcess }
import ../fake_linux { Task, spawn }

with Fs, Disk, FileInfo, FileControl = FakeDisk.new(), unix.Process = FakeProcess.new()

test "there's no sample of a process that exits or hides after its threads are read" {
  spawn(Task { pid: 30, state: :ended })
  spawn(Task { pid: 31 })
  Fs.denied = ["/proc/31/stat"]
  expect sample(30) == :unreadable(:not_watched) and sample(31) == :unreadable(:denied)
}

test "CPU time and both kinds of switch are sampled" {
  spawn(Task { pid: 30, threads: 2, cpu_ticks: 7 })
  fake_linux.set_thread(30, 31, :runnable, switches: 5)
  :known(found) = sample(30) else panic("the process can be read")
  expect found.cpu == 70ms
    and found.threads == Map.of_pairs([
      ("30", Thread { is_runnable: false, sleeps: 0, preemptions: 3 }),
      ("31", Thread { is_runnable: true, sleeps: 5, preemptions: 3 }),
    ])
}
