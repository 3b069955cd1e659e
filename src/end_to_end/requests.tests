// What `plan` makes of its command line, and what it refuses.
import file_details
import io
import ../fake_linux { ProcLinks, Task, boot, spawn }
import ../main
import ../plan
import ./harness { Run, pids_after, refusal, sigplan, start_workers }

with main

test "a plan is printed, or saved privately" {
  start_workers()
  printed = plan.parse(sigplan("plan --root 10 'arg is worker'").output)
  expect printed.targets.size == 2 and printed.terms.signal == :term and printed.terms.window == 1s

  expect sigplan("plan -r 10 -s hup -w 5s -o p 'arg is worker'") == Run {
    output: "2 to get SIGHUP, 1 near miss, 0 others in the tree. Review p, and then apply it.\n",
  }

  saved = plan.parse(io.read("p"))
  expect saved.targets == printed.targets
    and saved.terms.signal == :hup
    and saved.terms.window == 5s
  expect file_details.metadata("p", true)?.mode == 0o600
}

test "a plan is never replaced" {
  start_workers()
  io.save("p", "reviewed")
  expect sigplan("plan -r 10 -o p active") == refusal(`"p": it already exists`)
  expect io.read_text("p") == "reviewed"
}

test "each mistake in a request for a plan is explained" {
  start_workers()
  expect sigplan("plan -r 99 active") == refusal("process 99 isn't running, or can't be read")
  expect sigplan("plan -r 10 'age > 5m and (active'")
    == refusal("the query is invalid: expected `and`, `or` or `)`, but found the end")
  expect sigplan("plan -r 10 -s STAB active")
    == refusal("--signal has to be a signal's name or number, such as TERM or 15")
  expect sigplan("plan -r 10 'folder under /nowhere'")
    == refusal(`"/nowhere": no such file or folder`)
  expect sigplan(each("plan active", "plan -r 0 active", "plan -r 10 -w 1ms active")).exit_code == 2
}

test "a wait and a second signal are in the plan just if they're asked for" {
  start_workers()
  (options, lines, signals) = each(
    ("", "", "SIGTERM"),
    ("--wait 10s", "wait 10s\n", "SIGTERM"),
    ("--then 9 --wait 90s", "wait 1m30s\nthen KILL\n", "SIGTERM, then SIGKILL after 1m30s"),
  )

  summary = "2 to get {signals}, 1 near miss, 0 others in the tree."
  expect sigplan("plan -r 10 -o p {options} 'arg is worker'")
    == Run { output: "{summary} Review p, and then apply it.\n" }
  expect io.read_text("p").starts_with("# {summary}\n")
  expect io.read_text("p").contains("\nsignal TERM\nwatch 1s\n{lines}where arg is worker\n")
}

test "a bad wait or second signal is refused, before the root is looked for" {
  boot()
  (options, message) = each(
    ("--wait 1m30s --then 9", "process 4194304 isn't running, or can't be read"),
    ("--then KILL", "--then needs --wait (see --help)"),
    ("--wait 50ms", "--wait: has to be at least 100ms (see --help)"),
    ("--wait 10", "--wait has to be a length of time, such as 250ms, 30s or 1h30m (see --help)"),
    ("--wait 10s --then HARDER", "--then has to be a signal's name or number, such as TERM or 15"),
  )

  expect sigplan("plan --root 4194304 --out p {options} 'age > 1h'") == refusal(message)
  expect not io.exists("p")
}

test "a test that can never be true is refused, before the root is looked for" {
  boot()
  for file in ["notes.txt", "logs/today"] { fake_linux.write("./{file}", "to do\n") }
  io.save("backup.sh", "#!/bin/sh\nsleep 1\n")
  script = "./backup.sh is a script, whose program is its interpreter. Name it with `arg`"
  (query, message) = each(
    ("not folder under notes.txt", "notes.txt isn't a folder"),
    ("age > 1h or parent (not folder is logs/today)", "logs/today isn't a folder"),
    ("not program is ./logs", "./logs isn't a regular file"),
    ("not program is ./backup.sh", script),
    ("ancestor program is ./backup.sh", script),
    (`not program is ""`, "the program's name is empty"),
  )

  expect sigplan("plan --root 4194304 --out p '{query}'")
    == refusal("a test can never be true: {message}")
  expect not io.exists("p")
}

test "a test that could be true is accepted" {
  boot()
  io.make_folders("logs")
  io.save("tool", "\u{7f}ELF #!\n")
  io.save("backup.sh", "#!/bin/sh\nsleep 1\n")
  query =
    `folder under logs and not program is ./tool and not program is backup.sh and not arg is ""`
  expect sigplan("plan --root 4194304 '{query}'")
    == refusal("process 4194304 isn't running, or can't be read")
}

test "`stale` is one word that goes wherever a test can, and is an ordinary value" {
  boot()
  fake_linux.write("./bin/web", "the new version\n")
  accepted = "process 4194304 isn't running, or can't be read"
  (query, message) = each(
    ("program is web and stale", accepted),
    ("not stale and (parent stale or ancestor (stale and age > 1h))", accepted),
    ("stale and (arg is stale or program is stale)", accepted),
    ("stale web", "the query is invalid: expected `and` or `or`, but found web"),
    ("stale and program is ./bin/web", accepted),
    ("stale and program is ./bin/removed", `"./bin/removed": no such file or folder`),
  )

  expect sigplan("plan --root 4194304 '{query}'") == refusal(message)
}

test "a stray wildcard or too short a watch is refused, before the root is looked for" {
  boot()
  (arguments, message) = each(
    ("'not arg is keep*'", "wildcards"),
    ("--watch 50ms 'not active'", "--watch: has to be at least 100ms"),
    (
      `--signal sighup --watch 100ms 'not arg is "keep*" and (arg like keep* or cpu > 150%)'`,
      "process 4194304 isn't running",
    ),
  )

  refused = sigplan("plan --root 4194304 {arguments}")
  expect refused.exit_code == 2 and refused.output.is_empty() and refused.errors.contains(message)
}

test "after an upgrade, `program is` finds every worker, and `stale` the old ones, with no watch" {
  with Disk = ProcLinks {} {
    start_workers()
    for pid in [20, 21] {
      spawn(Task { pid, program: "/usr/sbin/web", is_stale: true })
    }

    fake_linux.write("/usr/sbin/web", "the new version")
    spawn(Task { pid: 22, program: "/usr/sbin/web" })
    (query, targets): (Str, List<Int>) = each(
      ("program is web", [20, 21, 22]),
      ("program is /usr/sbin/web", [20, 21, 22]),
      ("program is web and stale", [20, 21]),
      ("not stale", [10, 22]),
      (`program is "web (deleted)"`, []),
    )

    began = Clock.monotonic()
    expect pids_after("target ", sigplan("plan -r 10 -w 1h '{query}'").output) == targets
    expect Clock.monotonic() - began < 1h
  }
}

test "`stopped` is no test, and the signals that stop and continue a job can be planned" {
  boot()
  accepted = "process 4194304 isn't running, or can't be read"
  tests = "age, folder, arg, program, stale, pid, cpu, active, parent, ancestor"
  (arguments, message) = each(
    ("--wait 10s --then CONT 'not active'", accepted),
    ("'not stopped'", "the query is invalid: expected {tests}, not or `(`, but found stopped"),
    ("--signal TSTP 'arg is stopped'", accepted),
  )

  expect sigplan("plan --root 4194304 {arguments}") == refusal(message)
}

test "lost output is an error" {
  start_workers()
  Stdout.lost = true
  expect sigplan("plan -r 10 'arg is worker'").exit_code == 3
}
