import sim
import sockets { FakeSignals }
import system { FakeDisk }
import unix { FakeProcess }
import ./fake_linux { Task, spawn }
import ./interrupts { put_off }
import ./process { Program }

with Fs, Disk, FileInfo, FileControl = FakeDisk.new()

with unix.Process, unix.ProcessControl = FakeProcess { live_pids: [20, 21, 22] },
  Signals = FakeSignals.new()

fn start(pid: selection.TargetPid) -> Target {
  spawn(Task { pid })
  Target { pid, started: pid, program: Program { name: "sleep", device: 8, inode: 1 } }
}

// What may happen to process 20 once it has been signaled.
table Event        | is_exit: Bool {
  carries_on       | false
  is_stopped       | false
  execs            | false
  ends_main_thread | false
  hides_stat       | false
  hides_folder     | false
  is_a_zombie      | true
  is_reaped        | true
  pid_is_reused    | true
}

fn Event.happen(self) {
  match self {
    :carries_on => {}
    :is_stopped => spawn(Task { pid: 20, state: :stopped })
    :execs => spawn(Task { pid: 20, program: "/usr/bin/psql", stack: 8000 })
    :ends_main_thread => spawn(Task { pid: 20, state: :ended, threads: 2 })
    :hides_stat => Fs.denied = ["/proc/20/stat"]
    :hides_folder => fake_linux.remove_folder(20)
    :is_a_zombie => fake_linux.exit(Task { pid: 20 })
    :is_reaped => fake_linux.reap(20)
    :pid_is_reused => spawn(Task { pid: 20, started: 99 })
  }
}

test "a target has exited just if it has finished exiting, or another process has its pid" {
  target = start(20)
  event = each(Event.all)
  event.happen()
  expect wait_for([target], Clock.monotonic() + 1s, put_off())
    == if event.is_exit {
      Waited { end: :all_exited, running: [] }
    } else {
      Waited { end: :time_is_up, running: [target] }
    }
}

test "one wait covers all, and ends with the last exit, the deadline or an interrupt" {
  sim.set_max_delay(0ms)  // The time that it takes is compared closely.
  targets = [start(20), start(21), start(22)]
  lives = targets.map(_ => each(100ms, 300ms, 2s))
  (interrupt, stop) = each((200ms, End.interrupted), (1h, End.time_is_up))
  limit = min(interrupt, 1s)
  began = Clock.monotonic()
  held = put_off()
  Signals.after(interrupt, :int)
  ((waited, took), _) = tasks.all(
    () => (wait_for(targets, began + 1s, held), Clock.monotonic() - began),
    () => _ = tasks.map([0, 1, 2], at => {
      _ = tasks.sleep(lives[at])
      fake_linux.exit(Task { pid: 20 + at })
    }),
  )

  running = targets.filter(target => lives[target.pid - 20] > limit)
  expect waited == Waited { end: if running.is_empty() { :all_exited } else { stop }, running }
  due = min(lives.max() else 0s, limit)
  expect due <= took <= due + 20ms
}
