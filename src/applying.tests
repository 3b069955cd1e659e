import io
import sockets { FakeSignals }
import system { FakeDisk }
import unix { FakeProcess }
import ./fake_linux { Task, boot, reap, signaled, spawn, write }
import ./interrupts { put_off }
import ./planning
import ./syntax

with Fs, Disk, FileInfo, FileControl = FakeDisk.new()
with unix.Process, ProcessControl = FakeProcess { live_pids: [10, 20, 21, 22, 30, 40, 50] }
with Signals = FakeSignals.new()

fn worker(pid: Int) -> Task { Task { pid, arguments: ["worker"] } }

const make = Task { pid: 10, parent: 1, program: "/usr/bin/make", arguments: ["make"] }

// Starts the workers 20 and 21 under process 10, and plans to signal both.
fn plan_for(query: Str = "arg is worker and not folder under /tmp") -> Plan {
  boot()
  for task in [make, worker(20), worker(21)] { spawn(task) }
  io.make_folders("/tmp")
  planned = plan.parse(planning.make(10, syntax.parse(query), :usr1, 1s).text)
  expect planned.targets.map(target => Int(target.pid)) == [20, 21]
  planned
}

fn outcomes_of(planned: Plan) -> List<Outcome> { apply(planned, put_off()).outcomes }

test "each target gets the plan's signal, and a newer match gets none" {
  planned = plan_for()
  spawn(worker(22))
  expect outcomes_of(planned) == [:signaled, :signaled]
  expect signaled() == [20, 21]
  expect ProcessControl.sent_signals.all(signal => signal.what == :usr1 and not signal.group)
}

// What may happen to worker 20 while its plan is being reviewed.
table Event      | outcome: Outcome {
  exits          | :gone
  is_a_zombie    | :gone
  pid_is_reused  | :changed(:start_time)
  execs_namesake | :changed(:program)
  execs_script   | :changed(:program)
  hides_program  | :changed(:unknown_program)
  hides_wholly   | :changed(:hidden)
  is_orphaned    | :changed(:not_in_tree)
  runs_this      | :changed(:caller)
  moves          | :changed(:no_match)
  retitles       | :changed(:no_match)
  hides_folder   | :changed(:undecided)
}

fn Event.happen(self) {
  match self {
    :exits => reap(20)
    :is_a_zombie => spawn(Task { ..worker(20), state: :ended })
    :pid_is_reused => spawn(Task { ..worker(20), started: 99 })
    :execs_namesake => spawn(Task { ..worker(20), program: "/opt/sleep" })
    :execs_script => spawn(Task { ..worker(20), name: "backup.sh" })
    :hides_program => Fs.denied = ["/proc/20/exe"]
    :hides_wholly => Fs.denied = ["/proc/20/stat"]
    :is_orphaned => spawn(Task { ..worker(20), parent: 1 })
    :runs_this => spawn(Task { pid: 4242, parent: 20 })
    :moves => spawn(Task { ..worker(20), folder: "/tmp" })
    :retitles => spawn(Task { ..worker(20), arguments: ["leader"] })
    :hides_folder => Fs.denied = ["/proc/20/cwd"]
  }
}

test "an entry that's gone or changed is skipped, and the next is still signaled" {
  planned = plan_for()
  event = each(Event.all)
  event.happen()
  expect outcomes_of(planned) == [event.outcome, :signaled]
  expect signaled() == [21]
}

test "whatever its command line becomes, a match is signaled just if it hasn't done an exec" (
  arguments: List<Text>,
  new_stack: u32,
) {
  planned = plan_for("parent pid is 10")
  has_execed = each(true, false)
  stack = if has_execed { each(0, 7001 + Int(new_stack)) } else { 7000 }  // It's 0 during an exec.
  spawn(Task { pid: 20, arguments, stack })
  expect outcomes_of(planned)[0] == if has_execed { :changed(:program) } else { :signaled }
}

test "outcomes follow the plan's order, even if the reviewer has changed it" {
  var planned = plan_for()
  planned.targets.reverse()
  event = each(Event.all)
  event.happen()
  expect outcomes_of(planned) == [:signaled, event.outcome]
}

test "nothing is in the tree once its root has gone, even if the root's pid is reused" {
  planned = plan_for()
  if each(true, false) { reap(10) } else { spawn(Task { ..make, started: 15 }) }
  expect outcomes_of(planned) == [:changed(:not_in_tree), :changed(:not_in_tree)]
  expect signaled().is_empty()
}

test "parentage is checked afresh" {
  planned = plan_for("parent program is make")
  (first_word, change) = each(("bash", Change.no_match), ("make", Change.undecided))
  spawn(Task { ..make, program: "/usr/bin/bash", arguments: [first_word] })
  expect outcomes_of(planned) == [:changed(change), :changed(change)]
}

test "activity is watched afresh" {
  planned = plan_for("arg is worker and not active")
  spawn(Task { ..worker(20), state: :runnable })
  expect outcomes_of(planned) == [:changed(:no_match), :signaled]
}

test "a plan from another boot is refused" {
  planned = plan_for()
  write("/proc/sys/kernel/random/boot_id", "second-boot\n")
  expect apply(planned, put_off()) fails OtherBoot {}
  expect signaled().is_empty()
}

test "a pid that's reused between the check and the signal isn't signaled" {
  planned = plan_for()
  ProcessControl.start_times[20] = 99
  expect outcomes_of(planned) == [:gone, :signaled]
  expect signaled() == [21]
}

test "a signal that the kernel refuses isn't reported as sent" {
  planned = plan_for()
  ProcessControl.signal_exact.answer_next(:failed(:denied))
  expect outcomes_of(planned) == [:failed(:denied), :signaled]
}

test "an interrupt during the watch leaves every entry untried, at once" {
  var planned = plan_for("arg is worker and not active")
  planned.terms.window = 1h
  began = Clock.monotonic()
  Signals.after(10s, :int)
  expect outcomes_of(planned) == [:untried, :untried]
  expect signaled().is_empty() and Clock.monotonic() - began < 11s
}

test "a plan is still applied if interrupts can't be caught" {
  planned = plan_for("arg is worker and not active")
  Signals.catch.answer_next(:failed(:too_many))
  expect outcomes_of(planned) == [:signaled, :signaled]
}

// Changes process 21 after the survey, as the signal to an earlier entry might.
fn outcome_if_next_becomes(after: Task) -> Outcome {
  planned = plan_for()
  seen = survey.look(10)
  spawn(after)
  apply_entry(planned.targets[1], :usr1, planned.terms, seen)
}

test "each entry is read again just before its own signal" {
  (after, change) = each(
    (Task { ..worker(21), program: "/usr/bin/psql" }, Change.program),
    (Task { ..worker(21), folder: "/tmp" }, Change.no_match),
  )
  expect outcome_if_next_becomes(after) == :changed(change)
}

test "an entry that an earlier signal orphaned is still signaled" {
  expect outcome_if_next_becomes(Task { ..worker(21), parent: 1 }) == :signaled
}
