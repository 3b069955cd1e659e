// Has a target exit or be upgraded just before each read that `apply` makes.
import sim
import ../fake_linux { ProcLinks, Task, ThreadState, reap, sent, signaled, spawn }
import ../main
import ./harness { apply_during, save_plan, start_workers }

with main

test "a target that exits is never reported as changed, whichever read it comes before" {
  start_workers()
  save_plan()
  is_reaped = each(true, false)
  (applied, _) = apply_during(() => {
    if is_reaped { reap(20) } else { fake_linux.exit(Task { pid: 20 }) }
  })

  expect applied.exit_code == 0
  expect applied.output.starts_with(if signaled().has(20) { "signaled 20" } else { "gone     20" })
}

test "a target that any of its threads has ended is never changed, whatever the other then shows" {
  set_time_limit(120s)  // It runs apply 1,300 times.
  start_workers()
  save_plan()
  other = each(ThreadState.all.filter(state => state is :asleep or state.is_ending))

  // The thread that ends a process kills the rest, so at most one of the two shows no sign.
  main_thread: ThreadState = if other is :asleep { :dead } else { each(:dead, :ended) }
  (applied, _) = apply_during(() => {
    fake_linux.exit(Task { pid: 20, threads: 2 }, main_thread)
    fake_linux.set_thread(20, 120, other)
  })

  expect applied.exit_code == 0
  expect applied.output.starts_with(if signaled().has(20) { "signaled 20" } else { "gone     20" })
}

test "a target that exits is never said to be spared the second signal, whichever read is next" {
  set_time_limit(120s)    // It runs apply 400 times.
  sim.set_max_delay(0ms)  // So there's the same number of reads each time.
  start_workers(3)
  save_plan("wait 100ms\nthen KILL", "pid is 20")
  is_reaped = each(true, false)
  (applied, _) = apply_during(() => {
    if is_reaped { reap(20) } else { spawn(Task { pid: 20, started: 99 }) }
  }, most_reads: 200)

  expect not applied.output.contains("not sent")
  expect applied.output.contains("after SIGKILL") == sent(:kill).has(20)
}

test "a target gets both its signals, whichever read an upgrade comes before" {
  set_time_limit(120s)    // It runs apply 200 times.
  sim.set_max_delay(0ms)  // So there's the same number of reads each time.
  with Disk = ProcLinks {} {
    start_workers(3)
    save_plan("wait 100ms\nthen KILL", "pid is 20 and program is /usr/bin/sleep")
    _ = apply_during(() => fake_linux.make_stale(Task { pid: 20 }), most_reads: 200)
    expect sent(:term) == [20] and sent(:kill) == [20]
  }
}
