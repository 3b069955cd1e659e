import sim
import system { At, FakeDisk }
import unix { FakeProcess }
import ../fake_linux { Task, ThreadState, first_seen_as, set_thread, spawn, write }
import ./inspection { inspect }
import ./liveness { has_exited, stat }

with Fs, Disk, FileInfo, FileControl = FakeDisk.new(), unix.Process = FakeProcess.new()

// Process 30's main thread has exited, and its others are 31 and up.
fn leave_threads(states: [ThreadState]) {
  spawn(Task { pid: 30 })
  fake_linux.exit(Task { pid: 30, threads: 1 + states.size })
  for at, state in states { set_thread(30, 31 + at, state) }
}

test "a process is gone just if none of its threads will run again, and has exited once all have" {
  states = [each(ThreadState.all), each(ThreadState.all)]
  leave_threads(states)
  expect (inspect(30) is :gone) == states.all(state => state.is_ending)
  expect has_exited(30, 30) == states.all(state => state.has_finished())
}

test "a thread that can't be read isn't taken to have ended" {
  leave_threads([each(:exiting, :ended)])
  match each(0..3) {
    0 => Fs.denied = ["/proc/30/task"]
    1 => Fs.denied = ["/proc/30/task/31/stat"]
    else => write("/proc/30/task/31/stat", "31 (sleep")
  }

  expect stat(30) is :running(_) and not has_exited(30, 30)
}

test "a process isn't gone if its last thread hands over to another, during any read" {
  leave_threads([:asleep])
  heir = each(30, 32)  // A thread that execs takes over the main thread's id.
  operation = each(1..=30)
  (exit_code, handed_over) = sim.pause_at_file_operation(
    operation,
    1m,
    () => sim.process(() => if stat(30) is :running(_) { 0 } else { 1 }),
    _ => {
      set_thread(30, heir, :asleep)
      fake_linux.remove("/proc/30/task/31")
    },
  )

  if operation == 30 { expect handed_over is none }  // So no read was left out.
  expect exit_code == 0
}

test "a process isn't gone if the thread that killed its main one goes on to finish an exec" {
  spawn(Task { pid: 30, threads: 2 })
  fake_linux.exit(Task { pid: 30, threads: 2 }, :dead)
  delay = each(1ms, 10ms, 40ms)
  sim.set_max_delay(0ms)  // So the exec comes when it's meant to.
  (sighting, _) = tasks.all(
    () => stat(30),
    () => {
      _ = tasks.sleep(delay)
      spawn(Task { pid: 30, stack: 8000 })
    },
  )

  expect sighting is :running(_)
}

type Pace = Int where 0 <= it <= 4

// Goes over the fake disk. Each thread of process 30 starts the next, exits and disappears, and
// `paces` says how many of those steps come before each read in turn.
data Relay { paces: [Pace; 3], reads: Int = 0, steps: Int = 0 }

fn Relay.advance(edit self) {
  for _ in 0..@paces[@reads % 3] {
    thread = 31 + @steps / 3
    match @steps % 3 {
      0 => set_thread(30, thread + 1, :asleep)
      1 => set_thread(30, thread, :ended)
      else => fake_linux.remove("/proc/30/task/{thread}")
    }

    @steps += 1
  }

  threads = if @steps % 3 == 0 { 2 } else { 3 }
  write("/proc/30/stat", fake_linux.stat_line(Task { pid: 30, state: :ended, threads }))
  @reads += 1
}

Relay is Fs {
  fn read(edit self, at: At, max_bytes: Int) -> Fs.read {
    @advance() catch _ { panic("the fake disk works") }
    Fs.read(at, max_bytes)
  }

  forward begin, write, list, list_with_stat, stat_path, prefetch
  forward mkdir, mkdir_above, rename, remove
}

test "a process that always has a live thread is running, at whatever pace its threads come and go" (
  paces: [Pace; 3],
) {
  set_time_limit(120s)  // It changes the disk before each of thousands of reads.
  leave_threads([:asleep])
  with Fs = Relay { paces } { expect stat(30) is :running(_) and not has_exited(30, 30) }
}

test "a thread that's read just as it takes its SIGKILL isn't taken to be alive" {
  leave_threads([:took_kill])
  for _ in ["the process", "its main thread"] {
    first_seen_as(Task { pid: 30, state: :ended, threads: 2 })
  }

  first_seen_as(Task { pid: 31 })
  expect stat(30) is :gone
}

// Linux shows that of a main thread that's released while its stat file is being made.
test "a process whose stat file counts no threads is gone just if none is left" {
  has_execed = each(true, false)  // Another thread has then taken the main thread's place.
  spawn(Task { pid: 30 })
  if not has_execed { fake_linux.exit(Task { pid: 30 }) }
  first_seen_as(Task { pid: 30, state: :ended, threads: 0 })
  expect (stat(30) is :gone) == not has_execed
}

test "a process isn't gone though its live thread is missed in three searches running, or in all" {
  leave_threads([:asleep])
  for _ in 0..each(3, max_searches) { Fs.list.answer_next(:ok(["30"])) }
  expect stat(30) is :running(_)
}
