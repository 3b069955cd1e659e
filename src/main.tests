// These tests run the real main against a fake /proc.
import file_details
import shlex
import system { FakeDisk, FakeEnv, FakeLog, FakeStdout }
import unix { FakeProcess }
import ./fake_linux { Task, boot, spawn }

with Fs, Disk, FileInfo, FileControl = FakeDisk.new()
with unix.Process, unix.ProcessControl = FakeProcess { live_pids: [1, 10, 20, 21, 22, 40] }
with Env = FakeEnv { trusts_arguments: true }, Log = FakeLog {}, Stdout, Console = FakeStdout {}

data Run { exit_code: u8 = 0, output: Text = "", errors: Text = "" }

fn sigplan(arguments: Str) -> Run {
  Env.arguments = shlex.split(arguments) else panic("the test's quotes are closed")
  Stdout.out = []
  Log.lines = []
  exit_code = main()
  Run { exit_code, output: Stdout.out.utf8_lossy(), errors: Log.lines.join("\n") }
}

fn refusal(message: Str) -> Run { Run { exit_code: 2, errors: "sigplan: {message}" } }

fn start_workers() {
  boot()
  spawn(Task { pid: 10, parent: 1, program: "/usr/bin/make", arguments: ["make"] })
  for pid in [20, 21] { spawn(Task { pid, arguments: ["worker"] }) }
}

test "a plan is printed, or saved privately" {
  start_workers()
  printed = plan.parse(sigplan("plan --root 10 'arg is worker'").output)
  expect printed.targets.size == 2 and printed.terms.signal == :term and printed.terms.window == 1s

  expect sigplan("plan -r 10 -s hup -w 5s -o p 'arg is worker'") == Run {
    output: "2 to get SIGHUP, 1 near miss, 0 others in the tree. Review p, and then apply it.\n",
  }

  saved = plan.parse(io.read("p"))
  expect saved.targets == printed.targets
    and saved.terms.signal == :hup
    and saved.terms.window == 5s
  expect file_details.metadata("p", true)?.mode == 0o600
}

test "a plan is never replaced" {
  start_workers()
  io.save("p", "reviewed")
  expect sigplan("plan -r 10 -o p active") == refusal(`"p": it already exists`)
  expect io.read_text("p") == "reviewed"
}

test "each mistake in a request for a plan is explained" {
  start_workers()
  expect sigplan("plan -r 99 active") == refusal("process 99 isn't running, or can't be read")
  expect sigplan("plan -r 10 'age > 5m and (active'")
    == refusal("the query is invalid: expected `and`, `or` or `)`, but found the end")
  expect sigplan("plan -r 10 -s STAB active")
    == refusal("--signal has to be a signal's name or number, such as TERM or 15")
  expect sigplan("plan -r 10 'folder under /nowhere'")
    == refusal(`"/nowhere": no such file or folder`)
  expect sigplan(each("plan active", "plan -r 0 active", "plan -r 10 -w 1ms active")).exit_code == 2
}

fn signaled() -> List<Int> { unix.ProcessControl.sent_signals.map(signal => signal.pid) }

fn save_plan() {
  start_workers()
  expect sigplan("plan -r 10 -o p 'arg is worker'").exit_code == 0
  expect signaled().is_empty()
}

test "applying a plan reports each entry" {
  save_plan()
  fake_linux.reap(20)
  expect sigplan("apply p") == Run {
    output: "gone     20 sleep\nsignaled 21 sleep\nSIGTERM: 1 signaled, 1 gone, 0 changed\n",
  }
}

test "an entry that changed or failed gives exit code 1" {
  save_plan()
  spawn(Task { pid: 20 })
  expect sigplan("apply p") == Run {
    exit_code: 1,
    output: "changed  20 sleep: it no longer matches\nsignaled 21 sleep\n"
      + "SIGTERM: 1 signaled, 0 gone, 1 changed\n",
  }

  fake_linux.reap(20)
  unix.ProcessControl.signal_exact.answer_next(:failed(:denied))
  expect sigplan("apply p") == Run {
    exit_code: 1,
    output: "gone     20 sleep\nfailed   21 sleep: access is denied\n"
      + "SIGTERM: 0 signaled, 1 gone, 0 changed, 1 failed\n",
  }
}

test "a target that the reviewer struck out is spared" {
  save_plan()
  io.save("p", io.read_text("p").replace("target 20", "# target 20"))
  expect sigplan("apply p").exit_code == 0
  expect signaled() == [21]
}

test "a plan for a deeply nested query can be applied" {
  start_workers()
  query = "pid is 5 or age > 0s and (".repeat(600) + "age > 0s" + ")".repeat(600)
  unix.Process.time_asleep += 1h
  expect sigplan("plan -r 20 -o p '{query}'").exit_code == 0
  expect sigplan("apply p").exit_code == 0
  expect signaled() == [20]
}

test "a plan that's missing, damaged or from another boot signals nothing" {
  save_plan()
  text = io.read_text("p")
  io.save("damaged", text.replace("watch 1s", "watch"))
  io.save("stale", text.replace("first-boot", "earlier-boot"))
  expect sigplan("apply missing") == refusal(`"missing": no such file or folder`)
  expect sigplan("apply damaged") == refusal("the plan is invalid: line 8: expected `watch TIME`")
  expect sigplan("apply stale")
    == refusal("the plan is from another machine, or from before a reboot")
  expect signaled().is_empty()
}

test "a /proc from another pid namespace signals nothing" {
  save_plan()
  unix.Process.own_pid = 2
  expect sigplan("apply p") == refusal("/proc belongs to another pid namespace")
  expect signaled().is_empty()
}

test "lost output is an error" {
  start_workers()
  Stdout.lost = true
  expect sigplan("plan -r 10 'arg is worker'").exit_code == 3
}
