// Waits for targets to exit, and sends the second signal.
import tasks
import unix
import ../fake_linux { Task, ThreadState, reap, sent, signaled, spawn }
import ../main
import ./harness { Run, apply_beside, pause, save_plan, start_workers }

with main

test "a wait ends once the signaled targets have exited, whatever the others do" {
  start_workers(3)
  save_plan("wait {each("10s", "2562047h")}")
  spawn(Task { pid: 22 })
  (applied, took) = apply_beside(() => {
    pause(1s)
    reap(21)
    pause(1s)
    fake_linux.exit(Task { pid: 20 })
  })

  expect 2s <= took < 2.1s
  expect applied == Run {
    exit_code: 1,
    output: "signaled 20 sleep: exited\nsignaled 21 sleep: exited\n"
      + "changed  22 sleep: it no longer matches\n"
      + "SIGTERM: 2 signaled, 0 gone, 1 changed\n2 exited, 0 still running\n",
  }
}

test "targets that outlast the wait are still running, and give exit code 1" {
  start_workers(3)
  save_plan("wait 2s")
  (applied, took) = apply_beside(() => {
    pause(1s)
    reap(21)
  })

  expect 2s <= took < 2.1s and signaled() == [20, 21, 22]
  expect applied == Run {
    exit_code: 1,
    output: "signaled 20 sleep: still running\nsignaled 21 sleep: exited\n"
      + "signaled 22 sleep: still running\n"
      + "SIGTERM: 3 signaled, 0 gone, 0 changed\n1 exited, 2 still running\n",
  }
}

test "a wait ends at once if every entry has already been reaped" {
  start_workers(3)
  save_plan("wait 1h")
  for pid in [20, 21, 22] { reap(pid) }
  (applied, took) = apply_beside(() => {})
  expect took < 100ms and applied.exit_code == 0
  expect applied.output.ends_with("0 signaled, 3 gone, 0 changed\n0 exited, 0 still running\n")
}

test "those that outlast the wait get the second signal, and are waited for once more" {
  start_workers(3)
  save_plan("wait 2s\nthen KILL")
  (applied, took) = apply_beside(() => {
    pause(1.99s)
    expect sent(:kill).is_empty()
    reap(20)
    pause(1s)
    reap(21)
  })

  expect 4s <= took < 4.1s and sent(:term) == [20, 21, 22] and sent(:kill) == [21, 22]
  expect applied == Run {
    exit_code: 1,
    output: "signaled 20 sleep: exited\nsignaled 21 sleep: exited after SIGKILL\n"
      + "signaled 22 sleep: still running after SIGKILL\n"
      + "SIGTERM: 3 signaled, 0 gone, 0 changed\n2 exited, 1 still running, 2 sent SIGKILL\n",
  }
}

test "a target gets the second signal though the first orphaned or woke it, but its child doesn't" {
  start_workers(3)
  save_plan("wait 2s\nthen KILL", "arg is worker and parent program is make and not active")
  (applied, took) = apply_beside(() => {
    pause(2s)  // The watch takes 1s.
    reap(10)
    for pid in [20, 21, 22] {
      spawn(Task { pid, parent: 1, arguments: ["worker"], state: :runnable })
    }

    spawn(Task { pid: 23, parent: 20, arguments: ["worker"] })
    pause(1.5s)
    for pid in sent(:kill) { reap(pid) }
  })

  expect 3.5s <= took < 3.6s and sent(:kill) == [20, 21, 22] and applied.exit_code == 0
  expect applied.output.ends_with("\n3 exited, 0 still running, 3 sent SIGKILL\n")
}

// Has worker 20 begin to exit, with its main thread and any other in each state that they can be.
// Returns whether they've all finished.
fn begin_exit() -> Bool {
  main_thread = each(ThreadState.exiting, :dying, :ended, :dead)
  if each(true, false) {
    fake_linux.exit(Task { pid: 20 }, main_thread)
    return main_thread.has_finished()
  }

  other = each(ThreadState.all.filter(state => state.is_ending))
  fake_linux.exit(Task { pid: 20, threads: 2 }, main_thread)
  fake_linux.set_thread(20, 120, other)
  main_thread.has_finished() and other.has_finished()
}

test "a target has exited just if all its threads have finished, and gets no signal meanwhile" {
  start_workers(3)
  save_plan("wait 2s\nthen KILL", "pid is 20")
  (begins, if_finished, if_not, deadline) = each(
    (1s, "exited", "still running, not sent SIGKILL: it's exiting", 2s),
    (3s, "exited after SIGKILL", "still running after SIGKILL", 4s),
  )

  ((applied, took), has_finished) = tasks.all(
    () => apply_beside(() => {}),
    () => {
      pause(begins)
      begin_exit()
    },
  )

  (ending, exit_code, due) = if has_finished {
    (if_finished, 0, begins)
  } else {
    (if_not, 1, deadline)
  }

  expect applied.output.starts_with("signaled 20 sleep: {ending}\n")
  expect applied.exit_code == exit_code and due <= took < due + 100ms
  expect sent(:kill).has(20) == (begins > 2s)
}

test "the first wait lasts while an entry that's gone is exiting, and the report is the same" {
  start_workers(3)
  save_plan("wait 2s\nthen KILL", "pid is 20 or pid is 21")
  has_finished = begin_exit()
  finishes = each(1s, 3s)
  is_alone = each(true, false)
  if is_alone { reap(21) }
  (applied, took) = apply_beside(() => {
    pause(100ms)
    reap(21)
    pause(finishes - 100ms)
    reap(20)
  })

  due = if not has_finished { min(finishes, 2s) } else if is_alone { 0s } else { 100ms }
  expect due <= took < due + 100ms and sent(:kill).is_empty()
  expect applied == Run {
    output: "gone     20 sleep\n"
      + if is_alone {
        "gone     21 sleep\nSIGTERM: 0 signaled, 2 gone, 0 changed\n"
          + "0 exited, 0 still running, 0 sent SIGKILL\n"
      } else {
        "signaled 21 sleep: exited\nSIGTERM: 1 signaled, 1 gone, 0 changed\n"
          + "1 exited, 0 still running, 0 sent SIGKILL\n"
      },
  }
}

// What may keep worker 20 from getting the second signal.
table Obstacle | reason: Str {
  execs        | "it's running another program"
  moves        | "it no longer matches"
  hides_folder | "whether it still matches is unknown"
  hides_exe    | "its program can't be read"
  hides_stat   | "it can't be read"
  is_protected | "access is denied"
}

fn Obstacle.arise(self) {
  match self {
    :execs => spawn(Task { pid: 20, arguments: ["worker"], stack: 8000 })
    :moves => spawn(Task { pid: 20, arguments: ["worker"], folder: "/tmp" })
    :hides_folder => Fs.denied = ["/proc/20/cwd"]
    :hides_exe => Fs.denied = ["/proc/20/exe"]
    :hides_stat => Fs.denied = ["/proc/20/stat"]
    :is_protected => unix.ProcessControl.signal_exact.answer_next(:failed(:denied))
  }
}

test "a target that isn't sent the second signal isn't waited for, but may exit by the end" {
  start_workers(3)
  save_plan("wait 2s\nthen KILL", "arg is worker and folder is /srv/app")
  obstacle = each(Obstacle.all)
  exits = each(true, false)
  (applied, took) = apply_beside(() => {
    pause(1s)
    obstacle.arise()
    pause(1.5s)
    if exits {
      Fs.denied = []
      reap(20)
    }

    for pid in [21, 22] { reap(pid) }
  })

  expect 2.5s <= took < 2.6s and sent(:kill) == [21, 22]
  expect applied.exit_code == if exits { 0 } else { 1 }
  ending = if exits { "exited" } else { "still running, not sent SIGKILL: {obstacle.reason}" }
  expect applied.output.starts_with("signaled 20 sleep: {ending}\n")
}

test "an entry that wasn't sent the first signal isn't sent the second, though it would pass now" {
  start_workers(3)
  save_plan("wait 2s\nthen KILL")
  unix.ProcessControl.signal_exact.answer_next(:failed(:denied))
  spawn(Task { pid: 21 })
  _ = apply_beside(() => {
    pause(1s)
    spawn(Task { pid: 21, arguments: ["worker"] })
  })

  expect sent(:term) == [22] and sent(:kill) == [22]
}
