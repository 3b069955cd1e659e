// These tests run the real main against a fake /proc.
import file_details
import shlex
import sim
import sockets { FakeSignals }
import system { FakeDisk, FakeEnv, FakeLog, FakeStdout }
import tasks
import unix { FakeProcess, SignalKind }
import ./fake_linux { ProcLinks, Task, boot, reap, sent, signaled, spawn }
import ./model { Job, Machine, Question, Slot, Traits }

with Fs, Disk, FileInfo, FileControl = FakeDisk.new()
with unix.Process, unix.ProcessControl = FakeProcess { live_pids: [1, 10, 20, 21, 22, 40] }
with Env = FakeEnv { trusts_arguments: true }, Log = FakeLog {}, Stdout, Console = FakeStdout {}
with Signals = FakeSignals.new()

data Run { exit_code: u8 = 0, output: Text = "", errors: Text = "" }

fn sigplan(arguments: Str) -> Run {
  Env.arguments = shlex.split(arguments) else panic("the test's quotes are closed")
  Stdout.out = []
  Log.lines = []
  exit_code = main()
  Run { exit_code, output: Stdout.out.utf8_lossy(), errors: Log.lines.join("\n") }
}

fn refusal(message: Str) -> Run { Run { exit_code: 2, errors: "sigplan: {message}" } }

// Starts workers from 20 up, under process 10.
fn start_workers(count: Int = 2) {
  boot()
  spawn(Task { pid: 10, parent: 1, program: "/usr/bin/make", arguments: ["make"] })
  for pid in 20..20 + count { spawn(Task { pid, arguments: ["worker"] }) }
}

test "a plan is printed, or saved privately" {
  start_workers()
  printed = plan.parse(sigplan("plan --root 10 'arg is worker'").output)
  expect printed.targets.size == 2 and printed.terms.signal == :term and printed.terms.window == 1s

  expect sigplan("plan -r 10 -s hup -w 5s -o p 'arg is worker'") == Run {
    output: "2 to get SIGHUP, 1 near miss, 0 others in the tree. Review p, and then apply it.\n",
  }

  saved = plan.parse(io.read("p"))
  expect saved.targets == printed.targets
    and saved.terms.signal == :hup
    and saved.terms.window == 5s
  expect file_details.metadata("p", true)?.mode == 0o600
}

test "a plan is never replaced" {
  start_workers()
  io.save("p", "reviewed")
  expect sigplan("plan -r 10 -o p active") == refusal(`"p": it already exists`)
  expect io.read_text("p") == "reviewed"
}

test "each mistake in a request for a plan is explained" {
  start_workers()
  expect sigplan("plan -r 99 active") == refusal("process 99 isn't running, or can't be read")
  expect sigplan("plan -r 10 'age > 5m and (active'")
    == refusal("the query is invalid: expected `and`, `or` or `)`, but found the end")
  expect sigplan("plan -r 10 -s STAB active")
    == refusal("--signal has to be a signal's name or number, such as TERM or 15")
  expect sigplan("plan -r 10 'folder under /nowhere'")
    == refusal(`"/nowhere": no such file or folder`)
  expect sigplan(each("plan active", "plan -r 0 active", "plan -r 10 -w 1ms active")).exit_code == 2
}

test "a wait and a second signal are in the plan just if they're asked for" {
  start_workers()
  (options, lines, signals) = each(
    ("", "", "SIGTERM"),
    ("--wait 10s", "wait 10s\n", "SIGTERM"),
    ("--then 9 --wait 90s", "wait 1m30s\nthen KILL\n", "SIGTERM, then SIGKILL after 1m30s"),
  )

  summary = "2 to get {signals}, 1 near miss, 0 others in the tree."
  expect sigplan("plan -r 10 -o p {options} 'arg is worker'")
    == Run { output: "{summary} Review p, and then apply it.\n" }
  expect io.read_text("p").starts_with("# {summary}\n")
  expect io.read_text("p").contains("\nsignal TERM\nwatch 1s\n{lines}where arg is worker\n")
}

test "a bad wait or second signal is refused, before the root is looked for" {
  boot()
  (options, message) = each(
    ("--wait 1m30s --then 9", "process 4194304 isn't running, or can't be read"),
    ("--then KILL", "--then needs --wait (see --help)"),
    ("--wait 50ms", "--wait: has to be at least 100ms (see --help)"),
    ("--wait 10", "--wait has to be a length of time, such as 250ms, 30s or 1h30m (see --help)"),
    ("--wait 10s --then HARDER", "--then has to be a signal's name or number, such as TERM or 15"),
  )

  expect sigplan("plan --root 4194304 --out p {options} 'age > 1h'") == refusal(message)
  expect not io.exists("p")
}

test "a test that can never be true is refused, before the root is looked for" {
  boot()
  for file in ["notes.txt", "logs/today"] { fake_linux.write("./{file}", "to do\n") }
  io.save("backup.sh", "#!/bin/sh\nsleep 1\n")
  script = "./backup.sh is a script, whose program is its interpreter. Name it with `arg`"
  (query, message) = each(
    ("not folder under notes.txt", "notes.txt isn't a folder"),
    ("age > 1h or parent (not folder is logs/today)", "logs/today isn't a folder"),
    ("not program is ./logs", "./logs isn't a regular file"),
    ("not program is ./backup.sh", script),
    ("ancestor program is ./backup.sh", script),
    (`not program is ""`, "the program's name is empty"),
  )

  expect sigplan("plan --root 4194304 --out p '{query}'")
    == refusal("a test can never be true: {message}")
  expect not io.exists("p")
}

test "a test that could be true is accepted" {
  boot()
  io.make_folders("logs")
  io.save("tool", "\u{7f}ELF #!\n")
  io.save("backup.sh", "#!/bin/sh\nsleep 1\n")
  query =
    `folder under logs and not program is ./tool and not program is backup.sh and not arg is ""`
  expect sigplan("plan --root 4194304 '{query}'")
    == refusal("process 4194304 isn't running, or can't be read")
}

test "`stale` is one word that goes wherever a test can, and is an ordinary value" {
  boot()
  fake_linux.write("./bin/web", "the new version\n")
  accepted = "process 4194304 isn't running, or can't be read"
  (query, message) = each(
    ("program is web and stale", accepted),
    ("not stale and (parent stale or ancestor (stale and age > 1h))", accepted),
    ("stale and (arg is stale or program is stale)", accepted),
    ("stale web", "the query is invalid: expected `and` or `or`, but found web"),
    ("stale and program is ./bin/web", accepted),
    ("stale and program is ./bin/removed", `"./bin/removed": no such file or folder`),
  )

  expect sigplan("plan --root 4194304 '{query}'") == refusal(message)
}

const other_boot = "the plan is from another machine, or from before a reboot"
const job_line = "target 4194304 job started 1 device 1 inode 1 stack 1\n"

// Returns a plan from another boot, which has `rest` after its `watch` line. Since a plan is read
// before its boot is checked, the refusal shows whether it was valid.
fn foreign_plan(rest: Str) -> Text {
  "sigplan 1\nboot 00000000-0000-0000-0000-000000000000\nroot 4194304 started 1\n"
    + "signal TERM\nwatch 1s\n{rest}"
}

fn apply_text(text: Str) -> Run {
  io.save("p", text)
  sigplan("apply p")
}

test "a plan's `where` line can have `stale`" {
  boot()
  text = foreign_plan("wait 10s\nthen KILL\nwhere program is web and stale\n\n{job_line}")

  expect apply_text(text) == refusal(other_boot)
}

test "a plan that lists a pid twice, lists process 1 or lacks a part is invalid" {
  boot()
  (rest, message) = each(
    ("where age > 1h\n\n{job_line}{job_line}", "line 9: process 4194304 is listed twice"),
    (
      "where age > 1h\n\ntarget 1 init started 1 device 1 inode 1 stack 1\n",
      "line 8: expected `target PID NAME started TICKS device NUMBER inode NUMBER [stack NUMBER]`",
    ),
    ("wait\nwhere age > 1h\n\n{job_line}", "line 6: expected `wait TIME`"),
    ("wait 10s\nthen KILL\n", "it ends before its `where` line"),
  )

  expect apply_text(foreign_plan(rest)) == refusal("the plan is invalid: {message}")
}

test "a plan may have CR LF, an indented comment, a quoted name and no stack" {
  boot()
  target = "target 4194304 \"Web Content\" started 1 device 1 inode 1\n"
  text = foreign_plan("where age > 1h\n\n  # {job_line}{target}")
  expect apply_text(text.replace("\n", "\r\n")) == refusal(other_boot)
}

test "a stray wildcard or too short a watch is refused, before the root is looked for" {
  boot()
  (arguments, message) = each(
    ("'not arg is keep*'", "wildcards"),
    ("--watch 50ms 'not active'", "--watch: has to be at least 100ms"),
    (
      `--signal sighup --watch 100ms 'not arg is "keep*" and (arg like keep* or cpu > 150%)'`,
      "process 4194304 isn't running",
    ),
  )

  refused = sigplan("plan --root 4194304 {arguments}")
  expect refused.exit_code == 2 and refused.output.is_empty() and refused.errors.contains(message)
}

test "after an upgrade, `program is` finds every worker, and `stale` the old ones, with no watch"
    with Disk = ProcLinks {} {
  start_workers()
  for pid in [20, 21] {
    spawn(Task { pid, program: "/usr/sbin/web", is_stale: true })
  }

  fake_linux.write("/usr/sbin/web", "the new version")
  spawn(Task { pid: 22, program: "/usr/sbin/web" })
  (query, targets): (Str, List<Int>) = each(
    ("program is web", [20, 21, 22]),
    ("program is /usr/sbin/web", [20, 21, 22]),
    ("program is web and stale", [20, 21]),
    ("not stale", [10, 22]),
    (`program is "web (deleted)"`, []),
  )

  began = Clock.monotonic()
  expect pids_after("target ", sigplan("plan -r 10 -w 1h '{query}'").output) == targets
  expect Clock.monotonic() - began < 1h
}

test "a plan's mention of a stopped target is only a comment" {
  boot()
  state = "state    stopped, so it can't act on a signal until it's continued\n"
  (preface, then, details, message) = each(
    (
      "# 1 to get SIGTERM, then SIGKILL after 10s, 0 near misses, 0 others in the tree.\n"
        + "# 1 of the targets is stopped.\n\n",
      "KILL",
      "#   age      1h\n#   {state}#   parent   outside the tree\n",
      other_boot,
    ),
    ("", "KILL", state, "the plan is invalid: line 11: expected `target PID NAME"),
    ("", "CONT", "", other_boot),
  )

  text = foreign_plan("wait 10s\nthen {then}\nwhere not active\n\n{job_line}{details}")
  applied = apply_text("{preface}{text}")
  expect applied.exit_code == 2 and applied.output.is_empty()
  expect applied.errors.starts_with("sigplan: {message}")
}

test "`stopped` is no test, and the signals that stop and continue a job can be planned" {
  boot()
  accepted = "process 4194304 isn't running, or can't be read"
  tests = "age, folder, arg, program, stale, pid, cpu, active, parent, ancestor"
  (arguments, message) = each(
    ("--wait 10s --then CONT 'not active'", accepted),
    ("'not stopped'", "the query is invalid: expected {tests}, not or `(`, but found stopped"),
    ("--signal TSTP 'arg is stopped'", accepted),
  )

  expect sigplan("plan --root 4194304 {arguments}") == refusal(message)
}

// Saves a plan for process 10's tree as p, and adds any `lines` to its header as a reviewer might.
fn save_plan(lines: Str? = none, query: Str = "arg is worker") {
  expect sigplan("plan -r 10 -o p '{query}'").exit_code == 0
  expect signaled().is_empty()
  if lines is some(added) {
    io.save("p", io.read_text("p").replace("\nwhere ", "\n{added}\nwhere "))
  }
}

test "applying a plan reports each entry" {
  start_workers()
  save_plan()
  reap(20)
  expect sigplan("apply p") == Run {
    output: "gone     20 sleep\nsignaled 21 sleep\nSIGTERM: 1 signaled, 1 gone, 0 changed\n",
  }
}

test "an entry that changed or failed gives exit code 1" {
  start_workers()
  save_plan()
  spawn(Task { pid: 20 })
  expect sigplan("apply p") == Run {
    exit_code: 1,
    output: "changed  20 sleep: it no longer matches\nsignaled 21 sleep\n"
      + "SIGTERM: 1 signaled, 0 gone, 1 changed\n",
  }

  reap(20)
  unix.ProcessControl.signal_exact.answer_next(:failed(:denied))
  expect sigplan("apply p") == Run {
    exit_code: 1,
    output: "gone     20 sleep\nfailed   21 sleep: access is denied\n"
      + "SIGTERM: 0 signaled, 1 gone, 0 changed, 1 failed\n",
  }
}

test "a target whose threads are all on their way out is gone" {
  start_workers()
  save_plan()
  fake_linux.exit(Task { pid: 20, threads: 2 })
  fake_linux.set_stage(20, 120, :exiting)
  expect sigplan("apply p") == Run {
    output: "gone     20 sleep\nsignaled 21 sleep\nSIGTERM: 1 signaled, 1 gone, 0 changed\n",
  }
}

test "a target is gone once another thread has killed its main one, though that one shows no sign" {
  start_workers()
  save_plan()
  fake_linux.exit(Task { pid: 20, threads: 2 }, :dead)
  fake_linux.set_stage(20, 120, :alive)
  expect sigplan("apply p") == Run {
    output: "gone     20 sleep\nsignaled 21 sleep\nSIGTERM: 1 signaled, 1 gone, 0 changed\n",
  }
}

test "a target whose parent can't be read isn't said to have left the tree" {
  start_workers()
  save_plan()
  Fs.denied = ["/proc/10/stat"]
  expect sigplan("apply p") == Run {
    exit_code: 1,
    output: "changed  20 sleep: it can't be found in the tree\n"
      + "changed  21 sleep: it can't be found in the tree\n"
      + "SIGTERM: 0 signaled, 0 gone, 2 changed\n",
  }
}

test "a target that /proc hides altogether isn't reported as gone" {
  start_workers()
  save_plan()
  fake_linux.remove_folder(20)  // As `hidepid=2` does once it has become another user's.
  expect sigplan("apply p") == Run {
    exit_code: 1,
    output: "changed  20 sleep: it can't be read\nsignaled 21 sleep\n"
      + "SIGTERM: 1 signaled, 0 gone, 1 changed\n",
  }
}

test "a target that the reviewer struck out is spared" {
  start_workers()
  save_plan()
  io.save("p", io.read_text("p").replace("target 20", "# target 20"))
  expect sigplan("apply p").exit_code == 0
  expect signaled() == [21]
}

test "a plan with no stacks, as earlier versions wrote, goes by each program's file and name" {
  start_workers()
  save_plan()
  io.save("p", io.read_text("p").replace(" stack 7000", ""))
  spawn(Task { pid: 20, arguments: ["worker"], stack: 8000 })
  spawn(Task { pid: 21, arguments: ["worker"], program: "/opt/sleep" })
  expect sigplan("apply p").output
    == "signaled 20 sleep\n"
      + "changed  21 sleep: it's running another program\nSIGTERM: 1 signaled, 0 gone, 1 changed\n"
}

test "a process whose stack the kernel doesn't show is still planned and signaled" {
  start_workers()
  spawn(Task { pid: 20, arguments: ["worker"], stack: 0 })
  expect not sigplan("plan -r 10 'pid is 20'").output.contains("stack")
  expect sigplan("plan -r 10 -o p 'pid is 20'").exit_code == 0
  expect sigplan("apply p").exit_code == 0 and signaled() == [20]
}

test "a plan for a deeply nested query can be applied" {
  start_workers()
  query = "pid is 5 or age > 0s and (".repeat(600) + "age > 0s" + ")".repeat(600)
  unix.Process.time_asleep += 1h
  expect sigplan("plan -r 20 -o p '{query}'").exit_code == 0
  expect sigplan("apply p").exit_code == 0
  expect signaled() == [20]
}

test "a plan is applied though its query has a test that can never be true" {
  start_workers()
  save_plan()
  never_true = each(`program is ""`, "program is /srv", "folder is /usr/bin/make")
  io.save("p", io.read_text("p").replace("where ", "where not {never_true} and "))
  io.save("old", io.read_text("p").replace("first-boot", "earlier-boot"))
  expect sigplan("apply old") == refusal(other_boot)
  expect sigplan("apply p").exit_code == 0 and signaled() == [20, 21]
}

test "a plan that's missing, damaged or from another boot signals nothing" {
  start_workers()
  save_plan()
  text = io.read_text("p")
  io.save("damaged", text.replace("watch 1s", "watch"))
  io.save("stale", text.replace("first-boot", "earlier-boot"))
  expect sigplan("apply missing") == refusal(`"missing": no such file or folder`)
  expect sigplan("apply damaged") == refusal("the plan is invalid: line 8: expected `watch TIME`")
  expect sigplan("apply stale") == refusal(other_boot)
  expect signaled().is_empty()
}

test "a /proc from another pid namespace signals nothing" {
  start_workers()
  save_plan()
  unix.Process.own_pid = 2
  expect sigplan("apply p") == refusal("/proc belongs to another pid namespace")
  expect signaled().is_empty()
}

test "lost output is an error" {
  start_workers()
  Stdout.lost = true
  expect sigplan("plan -r 10 'arg is worker'").exit_code == 3
}

// Applies the saved plan, and makes a change just before one of its reads. A test that calls this
// runs once for each read. It also returns the change's result, or none if `apply` ended first.
fn apply_during<T>(change: concurrent fn() -> T, most_reads: Int = 100) -> (Run, T?) {
  operation = each(1..=most_reads)
  (exit_code, changed) = sim.pause_at_file_operation(
    operation,
    1m,
    () => sim.process(() => sigplan("apply p").exit_code),
    _ => change(),
  )

  if operation == 1 { expect changed is not none }
  if operation == most_reads { expect changed is none }  // So no read was left out.
  output = Stdout.out.utf8_lossy()
  (Run { exit_code: exit_code else panic("it isn't killed"), output }, changed)
}

// Returns how many signals had been sent before the interrupt.
fn interrupt(signal: SignalKind) -> Int {
  Signals.after(0s, signal)
  signaled().size
}

test "a target that exits is never reported as changed, whichever read it comes before" {
  start_workers()
  save_plan()
  is_reaped = each(true, false)
  (applied, _) = apply_during(() => {
    if is_reaped { reap(20) } else { fake_linux.exit(Task { pid: 20 }) }
  })

  expect applied.exit_code == 0
  expect applied.output.starts_with(if signaled().has(20) { "signaled 20" } else { "gone     20" })
}

test "a target that any of its threads has ended is never changed, whatever the other then shows" {
  set_time_limit(120s)  // It runs apply 1,300 times.
  start_workers()
  save_plan()
  other = each(fake_linux.Stage.all)

  // The thread that ends a process kills the rest, so at most one of the two shows no sign.
  main_thread: fake_linux.Stage = if other is :alive { :dead } else { each(:dead, :ended) }
  (applied, _) = apply_during(() => {
    fake_linux.exit(Task { pid: 20, threads: 2 }, main_thread)
    fake_linux.set_stage(20, 120, other)
  })

  expect applied.exit_code == 0
  expect applied.output.starts_with(if signaled().has(20) { "signaled 20" } else { "gone     20" })
}

test "whichever read an interrupt comes before, no entry is begun after it, and all are reported" {
  set_time_limit(120s)  // It runs apply 450 times.
  start_workers(3)
  save_plan()
  signal = each(SignalKind.int, :term, :hup)
  (applied, sent_before) = apply_during(() => interrupt(signal), most_reads: 150)

  total = signaled().size
  expect if sent_before is some(before) { total <= before + 1 } else { total == 3 }
  expect Signals.exit_signal == sent_before.map(_ => signal)

  lines = [20, 21, 22].map(pid => {
    if signaled().has(pid) { "signaled {pid} sleep\n" } else { "untried  {pid} sleep\n" }
  })

  untried = if total < 3 { ", {3 - total} untried" } else { "" }
  expect applied.output == "{lines.join("")}SIGTERM: {total} signaled, 0 gone, 0 changed{untried}\n"
}

// Applies the saved plan while the machine changes, and also returns how long that took.
fn apply_beside(changes: concurrent fn()) -> (Run, Duration) {
  sim.set_max_delay(0ms)  // So the changes come when they're meant to.
  began = Clock.monotonic()
  tasks.all(() => (sigplan("apply p"), Clock.monotonic() - began), changes).0
}

fn pause(time: Duration) { _ = tasks.sleep(time) }

test "a wait ends once the signaled targets have exited, whatever the others do" {
  start_workers(3)
  save_plan("wait {each("10s", "2562047h")}")
  spawn(Task { pid: 22 })
  (applied, took) = apply_beside(() => {
    pause(1s)
    reap(21)
    pause(1s)
    fake_linux.exit(Task { pid: 20 })
  })

  expect 2s <= took < 2.1s
  expect applied == Run {
    exit_code: 1,
    output: "signaled 20 sleep: exited\nsignaled 21 sleep: exited\n"
      + "changed  22 sleep: it no longer matches\n"
      + "SIGTERM: 2 signaled, 0 gone, 1 changed\n2 exited, 0 still running\n",
  }
}

test "targets that outlast the wait are still running, and give exit code 1" {
  start_workers(3)
  save_plan("wait 2s")
  (applied, took) = apply_beside(() => {
    pause(1s)
    reap(21)
  })

  expect 2s <= took < 2.1s and signaled() == [20, 21, 22]
  expect applied == Run {
    exit_code: 1,
    output: "signaled 20 sleep: still running\nsignaled 21 sleep: exited\n"
      + "signaled 22 sleep: still running\n"
      + "SIGTERM: 3 signaled, 0 gone, 0 changed\n1 exited, 2 still running\n",
  }
}

test "a wait ends at once if every entry has already been reaped" {
  start_workers(3)
  save_plan("wait 1h")
  for pid in [20, 21, 22] { reap(pid) }
  (applied, took) = apply_beside(() => {})
  expect took < 100ms and applied.exit_code == 0
  expect applied.output.ends_with("0 signaled, 3 gone, 0 changed\n0 exited, 0 still running\n")
}

test "a plan's `wait` and `then` lines are checked before its boot is" {
  boot()
  (lines, message) = each(
    ("wait 10s\nthen KILL", other_boot),
    ("wait 10s\n# then KILL", other_boot),
    ("# wait 10s\nthen KILL", "the plan is invalid: line 7: `then` needs a `wait` line before it"),
    ("wait 10s\nthen KILL\nthen KILL", "the plan is invalid: line 8: expected `where QUERY`"),
  )

  text = foreign_plan("{lines}\nwhere age > 1h\n\n{job_line}")
  expect apply_text(text) == refusal(message)
}

test "those that outlast the wait get the second signal, and are waited for once more" {
  start_workers(3)
  save_plan("wait 2s\nthen KILL")
  (applied, took) = apply_beside(() => {
    pause(1.99s)
    expect sent(:kill).is_empty()
    reap(20)
    pause(1s)
    reap(21)
  })

  expect 4s <= took < 4.1s and sent(:term) == [20, 21, 22] and sent(:kill) == [21, 22]
  expect applied == Run {
    exit_code: 1,
    output: "signaled 20 sleep: exited\nsignaled 21 sleep: exited after SIGKILL\n"
      + "signaled 22 sleep: still running after SIGKILL\n"
      + "SIGTERM: 3 signaled, 0 gone, 0 changed\n2 exited, 1 still running, 2 sent SIGKILL\n",
  }
}

test "a target gets the second signal though the first orphaned or woke it, but its child doesn't" {
  start_workers(3)
  save_plan("wait 2s\nthen KILL", "arg is worker and parent program is make and not active")
  (applied, took) = apply_beside(() => {
    pause(2s)  // The watch takes 1s.
    reap(10)
    for pid in [20, 21, 22] {
      spawn(Task { pid, parent: 1, arguments: ["worker"], state: "R" })
    }

    spawn(Task { pid: 23, parent: 20, arguments: ["worker"] })
    pause(1.5s)
    for pid in sent(:kill) { reap(pid) }
  })

  expect 3.5s <= took < 3.6s and sent(:kill) == [20, 21, 22] and applied.exit_code == 0
  expect applied.output.ends_with("\n3 exited, 0 still running, 3 sent SIGKILL\n")
}

// Has worker 20 begin to exit, with its main thread and any other at each stage that they can be.
// Returns whether they've all finished.
fn begin_exit() -> Bool {
  main_thread = each(fake_linux.Stage.exiting, :dying, :ended, :dead)
  if each(true, false) {
    fake_linux.exit(Task { pid: 20 }, main_thread)
    return main_thread.state == "Z"
  }

  other = each(fake_linux.Stage.all.filter(stage => stage != :alive))
  fake_linux.exit(Task { pid: 20, threads: 2 }, main_thread)
  fake_linux.set_stage(20, 120, other)
  main_thread.state == "Z" and other.state == "Z"
}

test "a target has exited just if all its threads have finished, and gets no signal meanwhile" {
  start_workers(3)
  save_plan("wait 2s\nthen KILL", "pid is 20")
  (begins, if_finished, if_not, deadline) = each(
    (1s, "exited", "still running, not sent SIGKILL: it's exiting", 2s),
    (3s, "exited after SIGKILL", "still running after SIGKILL", 4s),
  )

  ((applied, took), has_finished) = tasks.all(
    () => apply_beside(() => {}),
    () => {
      pause(begins)
      begin_exit()
    },
  )

  (ending, exit_code, due) = if has_finished {
    (if_finished, 0, begins)
  } else {
    (if_not, 1, deadline)
  }

  expect applied.output.starts_with("signaled 20 sleep: {ending}\n")
  expect applied.exit_code == exit_code and due <= took < due + 100ms
  expect sent(:kill).has(20) == (begins > 2s)
}

test "the first wait lasts while an entry that's gone is exiting, and the report is the same" {
  start_workers(3)
  save_plan("wait 2s\nthen KILL", "pid is 20 or pid is 21")
  has_finished = begin_exit()
  finishes = each(1s, 3s)
  is_alone = each(true, false)
  if is_alone { reap(21) }
  (applied, took) = apply_beside(() => {
    pause(100ms)
    reap(21)
    pause(finishes - 100ms)
    reap(20)
  })

  due = if not has_finished { min(finishes, 2s) } else if is_alone { 0s } else { 100ms }
  expect due <= took < due + 100ms and sent(:kill).is_empty()
  expect applied == Run {
    output: "gone     20 sleep\n"
      + if is_alone {
        "gone     21 sleep\nSIGTERM: 0 signaled, 2 gone, 0 changed\n"
          + "0 exited, 0 still running, 0 sent SIGKILL\n"
      } else {
        "signaled 21 sleep: exited\nSIGTERM: 1 signaled, 1 gone, 0 changed\n"
          + "1 exited, 0 still running, 0 sent SIGKILL\n"
      },
  }
}

// What may keep worker 20 from getting the second signal.
table Obstacle | reason: Str {
  execs        | "it's running another program"
  moves        | "it no longer matches"
  hides_folder | "whether it still matches is unknown"
  hides_exe    | "its program can't be read"
  hides_stat   | "it can't be read"
  is_protected | "access is denied"
}

fn Obstacle.arise(self) {
  match self {
    :execs => spawn(Task { pid: 20, arguments: ["worker"], stack: 8000 })
    :moves => spawn(Task { pid: 20, arguments: ["worker"], folder: "/tmp" })
    :hides_folder => Fs.denied = ["/proc/20/cwd"]
    :hides_exe => Fs.denied = ["/proc/20/exe"]
    :hides_stat => Fs.denied = ["/proc/20/stat"]
    :is_protected => unix.ProcessControl.signal_exact.answer_next(:failed(:denied))
  }
}

test "a target that isn't sent the second signal isn't waited for, but may exit by the end" {
  start_workers(3)
  save_plan("wait 2s\nthen KILL", "arg is worker and folder is /srv/app")
  obstacle = each(Obstacle.all)
  exits = each(true, false)
  (applied, took) = apply_beside(() => {
    pause(1s)
    obstacle.arise()
    pause(1.5s)
    if exits {
      Fs.denied = []
      reap(20)
    }

    for pid in [21, 22] { reap(pid) }
  })

  expect 2.5s <= took < 2.6s and sent(:kill) == [21, 22]
  expect applied.exit_code == if exits { 0 } else { 1 }
  ending = if exits { "exited" } else { "still running, not sent SIGKILL: {obstacle.reason}" }
  expect applied.output.starts_with("signaled 20 sleep: {ending}\n")
}

test "an entry that wasn't sent the first signal isn't sent the second, though it would pass now" {
  start_workers(3)
  save_plan("wait 2s\nthen KILL")
  unix.ProcessControl.signal_exact.answer_next(:failed(:denied))
  spawn(Task { pid: 21 })
  _ = apply_beside(() => {
    pause(1s)
    spawn(Task { pid: 21, arguments: ["worker"] })
  })

  expect sent(:term) == [22] and sent(:kill) == [22]
}

test "an interrupt ends the watch or either wait at once, and the report shows how things stand" {
  start_workers(3)
  save_plan("wait 2s\nthen KILL", "arg is worker and not active")
  (time, report) = each(
    (
      500ms,
      "untried  20 sleep\nuntried  21 sleep\nuntried  22 sleep\n"
        + "SIGTERM: 0 signaled, 0 gone, 0 changed, 3 untried\n"
        + "0 exited, 0 still running, 0 sent SIGKILL\n",
    ),
    (
      2s,
      "signaled 20 sleep: still running, not sent SIGKILL: interrupted\n"
        + "signaled 21 sleep: still running, not sent SIGKILL: interrupted\n"
        + "signaled 22 sleep: exited\n"
        + "SIGTERM: 3 signaled, 0 gone, 0 changed\n1 exited, 2 still running, 0 sent SIGKILL\n",
    ),
    (
      4s,
      "signaled 20 sleep: still running after SIGKILL\n"
        + "signaled 21 sleep: still running after SIGKILL\n"
        + "signaled 22 sleep: exited after SIGKILL\n"
        + "SIGTERM: 3 signaled, 0 gone, 0 changed\n1 exited, 2 still running, 3 sent SIGKILL\n",
    ),
  )

  signal = each(SignalKind.int, :term, :hup)
  Signals.after(time + 1ms, signal)  // The fake only wakes a wait for one that's already scheduled.
  (applied, took) = apply_beside(() => {
    pause(time)
    reap(22)
  })

  expect applied.output == report and Signals.exit_signal == signal and took < time + 50ms
  expect sent(:kill).size == if time == 4s { 3 } else { 0 }
}

test "whichever read an interrupt comes before, it lets no signal of either kind be begun" {
  set_time_limit(120s)    // It runs apply 250 times.
  sim.set_max_delay(0ms)  // So there's the same number of reads each time.
  start_workers(3)
  save_plan("wait 100ms\nthen KILL")
  (applied, sent_before) = apply_during(() => interrupt(:int), most_reads: 250)

  total = signaled().size
  expect if sent_before is some(before) { total <= before + 1 } else { total == 6 }
  expect Signals.exit_signal == sent_before.map(_ => SignalKind.int)

  lines = [20, 21, 22].map(pid => if sent(:kill).has(pid) {
    "signaled {pid} sleep: still running after SIGKILL\n"
  } else if sent(:term).has(pid) {
    "signaled {pid} sleep: still running, not sent SIGKILL: interrupted\n"
  } else {
    "untried  {pid} sleep\n"
  })

  expect applied.output.starts_with(lines.join(""))
  expect applied.output.ends_with(
    "\n0 exited, {sent(:term).size} still running, {sent(:kill).size} sent SIGKILL\n"
  )
}

test "a target that exits is never said to be spared the second signal, whichever read is next" {
  set_time_limit(120s)    // It runs apply 400 times.
  sim.set_max_delay(0ms)  // So there's the same number of reads each time.
  start_workers(3)
  save_plan("wait 100ms\nthen KILL", "pid is 20")
  is_reaped = each(true, false)
  (applied, _) = apply_during(() => {
    if is_reaped { reap(20) } else { spawn(Task { pid: 20, started: 99 }) }
  }, most_reads: 200)

  expect not applied.output.contains("not sent")
  expect applied.output.contains("after SIGKILL") == sent(:kill).has(20)
}

test "a target gets both its signals, whichever read an upgrade comes before"
    with Disk = ProcLinks {} {
  set_time_limit(120s)    // It runs apply 200 times.
  sim.set_max_delay(0ms)  // So there's the same number of reads each time.
  start_workers(3)
  save_plan("wait 100ms\nthen KILL", "pid is 20 and program is /usr/bin/sleep")
  _ = apply_during(() => fake_linux.make_stale(Task { pid: 20 }), most_reads: 200)
  expect sent(:term) == [20] and sent(:kill) == [20]
}

// What may become of worker 20 while `apply` is suspended. Its place in the tree and its activity
// only count for the first signal.
table Shift   | spares_second: Bool {
  execs       | true
  moves       | true
  is_orphaned | false
  wakes       | false
}

fn Shift.happen(self) {
  spawn(match self {
    :execs => Task { pid: 20, stack: 8000 }
    :moves => Task { pid: 20, folder: "/tmp" }
    :is_orphaned => Task { pid: 20, parent: 1 }
    :wakes => Task { pid: 20, state: "R" }
  })
}

test "whichever read Ctrl-Z comes before, a process that changes during the pause isn't signaled" {
  set_time_limit(120s)    // It runs apply 600 times.
  sim.set_max_delay(0ms)  // So there's the same number of reads each time.
  boot()
  for task in [Task { pid: 10, parent: 1 }, Task { pid: 20 }] { spawn(task) }
  query = "parent pid is 10 and folder is /srv/app and not active"
  expect sigplan("plan -r 10 -o p --wait 100ms --then KILL '{query}'").exit_code == 0

  shift = each(Shift.all)
  (_, expected) = apply_during(() => {
    if Signals.levels.lists(:tstp) { return 2 }  // It isn't suspended, so there's no pause.
    shift.happen()
    if signaled().is_empty() or shift.spares_second { signaled().size } else { 2 }
  }, most_reads: 150)

  expect signaled().size == (expected else 2)
}

// What may happen to a job while the plan is being reviewed.
type Event =
  | struck_out
  | exits
  | loses_its_pid
  | is_orphaned
  | execs
  | is_upgraded
  | becomes(Traits)

// The first job is the root. Each slot picks a parent among the jobs before it, or else init.
fn machine_of(jobs: [(Slot, Traits)]) -> Machine {
  var machine = Machine()
  for at, (slot, traits) in jobs {
    pid = model.root + at
    parent = if at == 0 or slot == 4 { 1 } else { pid - 1 - slot % at }
    machine[pid] = Job { parent, started: pid, traits }
  }

  machine
}

fn after_events(planned: Machine, events: [(Slot, Event)]) -> Machine {
  var machine = copy planned
  for (slot, event) in events {
    pid = model.root + slot
    match event {
      :struck_out => {}
      :exits => _ = machine.swap_remove(pid)
      :loses_its_pid => machine[pid] = Job { ..planned[pid], started: 100 + pid }
      :is_orphaned => machine[pid] = Job { ..planned[pid], parent: 1 }
      :execs => machine[pid] = Job { ..planned[pid], execs: 1 }
      :is_upgraded => {
        traits = Traits { ..planned[pid].traits, is_stale: true }
        machine[pid] = Job { ..planned[pid], traits }
      }
      :becomes(traits) => machine[pid] = Job { ..planned[pid], traits }
    }
  }

  machine
}

fn install(machine: Machine, in_place_of: Machine = Map()) {
  Fs.denied = []
  for pid, _ in in_place_of { reap(pid) }
  for pid, job in machine { spawn(job.task(pid)) }
  for folder in model.Folder.all { io.make_folders(system.any_path(folder.path)) }
  Fs.denied = machine.map((pid, job) => "/proc/{pid}/{job.traits.secret.name}")
  unix.ProcessControl.live_pids = machine.keys()
}

// Returns the number that follows the prefix, in each line that begins with it.
fn pids_after(prefix: Str, text: Str) -> List<Int> {
  text.lines()
    .filter_map(line => (try line.strip_prefix(prefix)).trim().cut(' ').0.to_int())
    .sorted()
}

// Checks that the plan says just which of its entries are stopped, and how many of its targets.
fn expect_warnings(text: Str, machine: Machine, targets: [Int]) {
  warning = "#   state    stopped, so it can't act on a signal until it's continued"
  for entry in text.split_text("\n\n") {
    [pid] = (pids_after("target ", entry) + pids_after("# near miss ", entry)) else continue
    lines = entry.lines()
    is_stopped = machine[pid].traits.is_stopped()
    expect lines[4].starts_with("#   age ") and (lines[5] == warning) == is_stopped
    expect entry.contains("stopped") == is_stopped
  }

  expect text.lines()[1].starts_with(match targets.count(pid => machine[pid].traits.is_stopped()) {
    0 => "# Only the `target` lines"
    1 => "# 1 of the targets is stopped."
    count => "# {count} of the targets are stopped."
  })
}

test "planning and applying agree with a plain model" (
  jobs: [(Slot, Traits); 5],
  events: [(Slot, Event); 2],
  drawn: Question,
) with Disk = ProcLinks {} {
  question = each(drawn, Question.negation(drawn))  // One of the two usually has many targets.
  planned = machine_of(jobs)
  current = after_events(planned, events)
  boot()
  install(planned)
  drafted = sigplan("plan -r {model.root} '{question.spelled()}'")
  var targets = planned.keys().filter(pid => model.is_target(planned, pid, question))
  expect drafted.exit_code == 0 and signaled().is_empty()
  expect pids_after("target ", drafted.output) == targets
  expect pids_after("# near miss ", drafted.output)
    == planned.keys().filter(pid => model.is_near_miss(planned, pid, question))

  expect_warnings(drafted.output, planned, targets)

  var text = drafted.output
  for (slot, event) in events {
    if event is not :struck_out { continue }
    text = text.replace("target {model.root + slot} ", "#target {model.root + slot} ")
    targets.retain(pid => pid != model.root + slot)
  }

  io.save("p", text)
  install(current, in_place_of: planned)
  applied = sigplan("apply p")
  for word in ["signaled", "gone", "changed"] {
    expected = targets.filter(pid => model.outcome(planned, current, pid, question) == word)
    expect pids_after(word, applied.output) == expected
    if word == "signaled" { expect signaled().sorted() == expected }
    if word == "changed" {
      expect applied.exit_code == if expected.is_empty() { 0 } else { 1 }
    }
  }
}

test "waiting and following up agree with a plain model" (
  jobs: [(Slot, Traits); 5],
  events: [(Slot, Event); 3],
  drawn: Question,
) with Disk = ProcLinks {} {
  question = each(drawn, Question.negation(drawn))
  before = machine_of(jobs)
  after = after_events(before, events)
  boot()
  install(before)
  options = "--watch 100ms --wait 200ms --then KILL"
  expect sigplan("plan -r {model.root} -o p {options} '{question.spelled()}'").exit_code == 0
  (applied, _) = apply_beside(() => {
    pause(155ms)  // This is during the wait, whether or not there was a watch.
    install(after, in_place_of: before)
  })

  targets = before.keys().filter(pid => model.is_target(before, pid, question))
  fates = targets.map(pid => model.fate(before, after, pid, question))
  expect sent(:term).sorted() == targets
  expect sent(:kill)
    == sent(:term).filter(pid => model.fate(before, after, pid, question) == :is_followed_up)

  for at, pid in targets {
    ending = match fates[at] {
      :exits => "exited\n"
      :is_spared => "still running, not sent SIGKILL: "
      :is_followed_up => "still running after SIGKILL\n"
    }

    expect applied.output.contains("signaled {pid} {before[pid].task(pid).name else ""}: {ending}")
  }

  exited = fates.count(fate => fate is :exits)
  running = targets.size - exited
  expect applied.exit_code == if running > 0 { 1 } else { 0 }
  expect applied.output.ends_with(
    "\n{exited} exited, {running} still running, {sent(:kill).size} sent SIGKILL\n"
  )
}

test "`program is` agrees with the plain model, wherever a process shows a name" (traits: Traits)
    with Disk = ProcLinks {} {
  name = each(model.Name.all)
  question = each(Question.program_is(name), Question.negation(:program_is(name)))
  machine = machine_of([(0, traits)])
  boot()
  install(machine)
  drafted = sigplan("plan -r {model.root} '{question.spelled()}'").output
  answer = question.answer([traits])
  expect drafted.contains("\ntarget ") == (answer == model.yes)
  expect drafted.contains("whether it matches is unknown") == (answer == model.unknown)
}

test "whichever reads fail, only an unchanged match is signaled, and the report says so" {
  start_workers(3)
  io.make_folders("/tmp")
  save_plan(query: "not (arg is make or arg is leader or folder is /tmp)")
  spawn(Task { pid: 20, arguments: ["worker"], folder: "/tmp" })
  spawn(Task { pid: 21, arguments: ["leader"] })

  applied = simulate(() => sigplan("apply p"))
  expect signaled().all(pid => pid == 22)
  expect pids_after("gone", applied.output).is_empty()
  match applied.exit_code {
    2 => expect signaled().is_empty() and applied.output.is_empty()
    3 => expect applied.errors.starts_with("sigplan: output was lost")
    else => {
      expect applied.exit_code == 1 and applied.output.lines().size == 4
      expect pids_after("signaled", applied.output) == signaled()
    }
  }
}

test "whichever reads fail, none that runs is said to have exited, and none gets a stray signal" {
  start_workers(3)
  save_plan("wait 100ms\nthen KILL")
  applied = simulate(() => sigplan("apply p"))
  expect sent(:kill) == sent(:term).filter(pid => sent(:kill).has(pid))
  expect not applied.output.contains(": exited")
  if applied.exit_code == 2 { expect signaled().is_empty() }
  if applied.exit_code is 0 | 1 {
    expect applied.exit_code == 1
      and applied.output.ends_with(
        "\n0 exited, {sent(:term).size} still running, {sent(:kill).size} sent SIGKILL\n"
      )
  }
}

test "whichever reads fail, a plan shows every match, or says that it's incomplete" {
  start_workers()
  drafted = simulate(() => sigplan("plan -r 10 'arg is worker'"))
  if drafted.exit_code != 0 {
    expect drafted.exit_code is 2 | 3 and not drafted.errors.is_empty()
    return
  }

  shown = pids_after("target ", drafted.output) + pids_after("# near miss ", drafted.output)
  expect (shown.has(20) and shown.has(21)) or drafted.output.contains("couldn't be read at all")
}
