import system { FakeDisk }
import unix { FakeProcess }
import ./fake_linux { Task, spawn }

with Fs, Disk, FileInfo, FileControl = FakeDisk.new(), unix.Process = FakeProcess.new()

// Process 10 has the children 20 and 21, and 20 has 30. This program, 4242, runs under 21.
fn spawn_family() {
  for (pid, parent) in [(1, 0), (10, 1), (11, 1), (20, 10), (21, 10), (30, 20), (4242, 21)] {
    spawn(Task { pid, parent })
  }
}

fn Survey.member(self, pid: Int) -> Frozen<Process> {
  @members.get(pid) else panic("no such member")
}

test "a survey has the tree, and a lineage stops at its root" {
  spawn_family()
  survey = look(10)
  expect survey.members.keys() == [10, 20, 21, 30, 4242]
  expect survey.lineage(survey.member(30)).map(process => process.pid) == [30, 20, 10]
  expect survey.callers == Set.of([4242, 21, 10, 1])
  expect look(99).members.is_empty()
}

test "a process that can't be read is counted, and what's below it is left out" {
  spawn_family()
  Fs.denied = ["/proc/20/stat"]
  survey = look(10)
  expect survey.members.keys() == [10, 21, 4242] and survey.hidden == 1
}

test "a process that's replaced after the listing is left out, with its children" {
  spawn(Task { pid: 10, parent: 1 })
  spawn(Task { pid: 20, parent: 1, started: 99 })
  spawn(Task { pid: 30, parent: 20 })
  for task in [Task { pid: 10, parent: 1 }, Task { pid: 20, parent: 10 }] {
    Fs.read.answer_next(:ok(fake_linux.stat_line(task).into_bytes()))
  }

  expect look(10).members.keys() == [10]
}
