// Interrupts `apply`, and presses Ctrl-Z.
import sim
import unix { SignalKind }
import ../fake_linux { Task, boot, reap, sent, signaled, spawn }
import ../main
import ./harness { apply_beside, apply_during, pause, save_plan, sigplan, start_workers }

with main

// Returns how many signals had been sent before the interrupt.
fn interrupt(signal: SignalKind) -> Int {
  Signals.after(0s, signal)
  signaled().size
}

test "whichever read an interrupt comes before, no entry is begun after it, and all are reported" {
  set_time_limit(120s)  // It runs apply 450 times.
  start_workers(3)
  save_plan()
  signal = each(SignalKind.int, :term, :hup)
  (applied, sent_before) = apply_during(() => interrupt(signal), most_reads: 150)

  total = signaled().size
  expect if sent_before is some(before) { total <= before + 1 } else { total == 3 }
  expect Signals.exit_signal == sent_before.map(_ => signal)

  lines = [20, 21, 22].map(pid => {
    if signaled().has(pid) { "signaled {pid} sleep\n" } else { "untried  {pid} sleep\n" }
  })

  untried = if total < 3 { ", {3 - total} untried" } else { "" }
  expect applied.output == "{lines.join("")}SIGTERM: {total} signaled, 0 gone, 0 changed{untried}\n"
}

test "whichever read an interrupt comes before, it lets no signal of either kind be begun" {
  set_time_limit(120s)    // It runs apply 250 times.
  sim.set_max_delay(0ms)  // So there's the same number of reads each time.
  start_workers(3)
  save_plan("wait 100ms\nthen KILL")
  (applied, sent_before) = apply_during(() => interrupt(:int), most_reads: 250)

  total = signaled().size
  expect if sent_before is some(before) { total <= before + 1 } else { total == 6 }
  expect Signals.exit_signal == sent_before.map(_ => SignalKind.int)

  lines = [20, 21, 22].map(pid => if sent(:kill).has(pid) {
    "signaled {pid} sleep: still running after SIGKILL\n"
  } else if sent(:term).has(pid) {
    "signaled {pid} sleep: still running, not sent SIGKILL: interrupted\n"
  } else {
    "untried  {pid} sleep\n"
  })

  expect applied.output.starts_with(lines.join(""))
  expect applied.output.ends_with(
    "\n0 exited, {sent(:term).size} still running, {sent(:kill).size} sent SIGKILL\n"
  )
}

test "an interrupt ends the watch or either wait at once, and the report shows how things stand" {
  start_workers(3)
  save_plan("wait 2s\nthen KILL", "arg is worker and not active")
  (time, report) = each(
    (
      500ms,
      "untried  20 sleep\nuntried  21 sleep\nuntried  22 sleep\n"
        + "SIGTERM: 0 signaled, 0 gone, 0 changed, 3 untried\n"
        + "0 exited, 0 still running, 0 sent SIGKILL\n",
    ),
    (
      2s,
      "signaled 20 sleep: still running, not sent SIGKILL: interrupted\n"
        + "signaled 21 sleep: still running, not sent SIGKILL: interrupted\n"
        + "signaled 22 sleep: exited\n"
        + "SIGTERM: 3 signaled, 0 gone, 0 changed\n1 exited, 2 still running, 0 sent SIGKILL\n",
    ),
    (
      4s,
      "signaled 20 sleep: still running after SIGKILL\n"
        + "signaled 21 sleep: still running after SIGKILL\n"
        + "signaled 22 sleep: exited after SIGKILL\n"
        + "SIGTERM: 3 signaled, 0 gone, 0 changed\n1 exited, 2 still running, 3 sent SIGKILL\n",
    ),
  )

  signal = each(SignalKind.int, :term, :hup)
  Signals.after(time + 1ms, signal)  // The fake only wakes a wait for one that's already scheduled.
  (applied, took) = apply_beside(() => {
    pause(time)
    reap(22)
  })

  expect applied.output == report and Signals.exit_signal == signal and took < time + 50ms
  expect sent(:kill).size == if time == 4s { 3 } else { 0 }
}

// What may become of worker 20 while `apply` is suspended. Its place in the tree and its activity
// only count for the first signal.
table Shift   | spares_second: Bool {
  execs       | true
  moves       | true
  is_orphaned | false
  wakes       | false
}

fn Shift.happen(self) {
  spawn(match self {
    :execs => Task { pid: 20, stack: 8000 }
    :moves => Task { pid: 20, folder: "/tmp" }
    :is_orphaned => Task { pid: 20, parent: 1 }
    :wakes => Task { pid: 20, state: :runnable }
  })
}

test "whichever read Ctrl-Z comes before, a process that changes during the pause isn't signaled" {
  set_time_limit(120s)    // It runs apply 600 times.
  sim.set_max_delay(0ms)  // So there's the same number of reads each time.
  boot()
  for task in [Task { pid: 10, parent: 1 }, Task { pid: 20 }] { spawn(task) }
  query = "parent pid is 10 and folder is /srv/app and not active"
  expect sigplan("plan -r 10 -o p --wait 100ms --then KILL '{query}'").exit_code == 0

  shift = each(Shift.all)
  (_, expected) = apply_during(() => {
    if Signals.levels.lists(:tstp) { return 2 }  // It isn't suspended, so there's no pause.
    shift.happen()
    if signaled().is_empty() or shift.spares_second { signaled().size } else { 2 }
  }, most_reads: 150)

  expect signaled().size == (expected else 2)
}
