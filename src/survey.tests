import io
import sim
import system { FakeDisk }
import tasks
import unix { FakeProcess }
import ./fake_linux { Task, set_thread, spawn, stat_line, write }

with Fs, Disk, FileInfo, FileControl = FakeDisk.new(), unix.Process = FakeProcess.new()

// Process 10 has the children 20 and 21, and 20 has 30. This program, 4242, runs under 21.
fn spawn_family() {
  for (pid, parent) in [(1, 0), (10, 1), (11, 1), (20, 10), (21, 10), (30, 20), (4242, 21)] {
    spawn(Task { pid, parent })
  }
}

fn Survey.member(self, pid: Int) -> Frozen<Process> {
  @members.get(pid) else panic("no such member")
}

test "a survey has the tree, and a lineage stops at its root" {
  spawn_family()
  survey = look(10)
  expect survey.members.keys() == [10, 20, 21, 30, 4242]
  expect survey.lineage(survey.member(30)).map(process => process.pid) == [30, 20, 10]
  expect survey.callers == Set.of([4242, 21, 10, 1])
  expect look(99).members.is_empty()
}

test "a process that can't be read is counted, and what's below it is left out" {
  spawn_family()
  Fs.denied = ["/proc/20/stat"]
  survey = look(10)
  expect survey.members.keys() == [10, 21, 4242] and survey.hidden == 1
}

test "a process that can't be read after the listing is counted too" {
  family = [Task { pid: 10, parent: 1 }, Task { pid: 20 }]
  for task in family { spawn(task) }
  for task in family { Fs.read.answer_next(:ok(stat_line(task).into_bytes())) }
  Fs.denied = ["/proc/20/stat"]
  survey = look(10)
  expect survey.members.keys() == [10] and survey.hidden == 1
}

test "a process that's replaced after the listing is left out, with its children" {
  spawn(Task { pid: 10, parent: 1 })
  spawn(Task { pid: 20, parent: 1, started: 99 })
  spawn(Task { pid: 30, parent: 20 })
  for task in [Task { pid: 10, parent: 1 }, Task { pid: 20, parent: 10 }] {
    Fs.read.answer_next(:ok(stat_line(task).into_bytes()))
  }

  expect look(10).members.keys() == [10]
}

// Surveys process 10's tree for a second, and makes a change halfway through.
fn activity_during(pid: Int, change: fn()) -> Reading<Activity> {
  sim.set_max_delay(0ms)  // The window is compared exactly, so reads must take no time.
  spawn(Task { pid: 10, parent: 1 })
  spawn(Task { pid: 20, threads: 2, cpu_ticks: 500 })

  (survey, _) = tasks.all(
    () => look(10, watch(10, 1s)),
    () => {
      _ = tasks.sleep(500ms)
      change()
    },
  )

  survey.member(pid).activity
}

test "a process that's orphaned during the wait is out of the tree" {
  spawn_family()
  (survey, _) = tasks.all(
    () => look(10, watch(10, 1s)),
    () => {
      _ = tasks.sleep(500ms)
      spawn(Task { pid: 20, parent: 1 })
    },
  )

  expect survey.members.keys() == [10, 21, 4242]
}

test "a process that did nothing is idle, whatever it did before" {
  expect activity_during(20, () => {}) == :known(Activity { watched: 1s, cpu: 0s, has_run: false })
}

test "CPU time is measured over the window" {
  expect activity_during(20, () => write("/proc/20/stat", stat_line(Task {
    pid: 20,
    cpu_ticks: 530,
  }))) == :known(Activity { watched: 1s, cpu: 300ms, has_run: true })
}

test "a thread that wakes, starts or exits is activity, though it uses no CPU time" {
  expect activity_during(20, () => match each(0..3) {
    0 => set_thread(20, 21, :asleep, switches: 1)
    1 => set_thread(20, 22, :asleep)
    else => fake_linux.remove("/proc/20/task/21")
  }) == :known(Activity { watched: 1s, cpu: 0s, has_run: true })
}

test "a process that's waiting for a processor throughout is active" {
  spawn(Task { pid: 10, parent: 1, state: :runnable })
  expect look(10, watch(10, 1s)).member(10).activity is :known(Activity { has_run: true, .. })
}

test "the activity of a process that started meanwhile is unknown, even under a watched pid" {
  pid = each(20, 21)
  expect activity_during(pid, () => spawn(Task { pid, started: 99 })) == :unreadable(:not_watched)
}

test "activity is unknown if one thread can't be read" {
  expect activity_during(20, () => Fs.denied = ["/proc/20/task/21/status"]) == :unreadable(:denied)
}

test "activity is unknown if one thread's status lacks something that's needed" {
  path = "/proc/20/task/21/status"
  field = each("State", "voluntary_ctxt_switches", "nonvoluntary_ctxt_switches")
  expect activity_during(20, () => {
    write(path, io.read_text(system.any_path(path)).replace("\n{field}:", "\nOther:"))
  }) == :unreadable(:failed)
}
