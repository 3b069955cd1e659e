// Which files `apply` takes for a plan, and which it refuses.
import io
import unix
import ../fake_linux { Task, boot, signaled, spawn }
import ../main
import ./harness { Run, other_boot, refusal, save_plan, sigplan, start_workers }

with main

const job_line = "target 4194304 job started 1 device 1 inode 1 stack 1\n"

// Returns a plan from another boot, which has `rest` after its `watch` line. Since a plan is read
// before its boot is checked, the refusal shows whether it was valid.
fn foreign_plan(rest: Str) -> Text {
  "sigplan 1\nboot 00000000-0000-0000-0000-000000000000\nroot 4194304 started 1\n"
    + "signal TERM\nwatch 1s\n{rest}"
}

fn apply_text(text: Str) -> Run {
  io.save("p", text)
  sigplan("apply p")
}

test "a plan that's missing, damaged or from another boot signals nothing" {
  start_workers()
  save_plan()
  text = io.read_text("p")
  io.save("damaged", text.replace("watch 1s", "watch"))
  io.save("stale", text.replace("first-boot", "earlier-boot"))
  expect sigplan("apply missing") == refusal(`"missing": no such file or folder`)
  expect sigplan("apply damaged") == refusal("the plan is invalid: line 8: expected `watch TIME`")
  expect sigplan("apply stale") == refusal(other_boot)
  expect signaled().is_empty()
}

test "a plan's `where` line can have `stale`" {
  boot()
  text = foreign_plan("wait 10s\nthen KILL\nwhere program is web and stale\n\n{job_line}")

  expect apply_text(text) == refusal(other_boot)
}

test "a plan that lists a pid twice, lists process 1 or lacks a part is invalid" {
  boot()
  (rest, message) = each(
    ("where age > 1h\n\n{job_line}{job_line}", "line 9: process 4194304 is listed twice"),
    (
      "where age > 1h\n\ntarget 1 init started 1 device 1 inode 1 stack 1\n",
      "line 8: expected `target PID NAME started TICKS device NUMBER inode NUMBER [stack NUMBER]`",
    ),
    ("wait\nwhere age > 1h\n\n{job_line}", "line 6: expected `wait TIME`"),
    ("wait 10s\nthen KILL\n", "it ends before its `where` line"),
  )

  expect apply_text(foreign_plan(rest)) == refusal("the plan is invalid: {message}")
}

test "a plan may have CR LF, an indented comment, a quoted name and no stack" {
  boot()
  target = "target 4194304 \"Web Content\" started 1 device 1 inode 1\n"
  text = foreign_plan("where age > 1h\n\n  # {job_line}{target}")
  expect apply_text(text.replace("\n", "\r\n")) == refusal(other_boot)
}

test "a plan's mention of a stopped target is only a comment" {
  boot()
  state = "state    stopped, so it can't act on a signal until it's continued\n"
  (preface, then, details, message) = each(
    (
      "# 1 to get SIGTERM, then SIGKILL after 10s, 0 near misses, 0 others in the tree.\n"
        + "# 1 of the targets is stopped.\n\n",
      "KILL",
      "#   age      1h\n#   {state}#   parent   outside the tree\n",
      other_boot,
    ),
    ("", "KILL", state, "the plan is invalid: line 11: expected `target PID NAME"),
    ("", "CONT", "", other_boot),
  )

  text = foreign_plan("wait 10s\nthen {then}\nwhere not active\n\n{job_line}{details}")
  applied = apply_text("{preface}{text}")
  expect applied.exit_code == 2 and applied.output.is_empty()
  expect applied.errors.starts_with("sigplan: {message}")
}

test "a plan's `wait` and `then` lines are checked before its boot is" {
  boot()
  (lines, message) = each(
    ("wait 10s\nthen KILL", other_boot),
    ("wait 10s\n# then KILL", other_boot),
    ("# wait 10s\nthen KILL", "the plan is invalid: line 7: `then` needs a `wait` line before it"),
    ("wait 10s\nthen KILL\nthen KILL", "the plan is invalid: line 8: expected `where QUERY`"),
  )

  text = foreign_plan("{lines}\nwhere age > 1h\n\n{job_line}")
  expect apply_text(text) == refusal(message)
}

test "a target that the reviewer struck out is spared" {
  start_workers()
  save_plan()
  io.save("p", io.read_text("p").replace("target 20", "# target 20"))
  expect sigplan("apply p").exit_code == 0
  expect signaled() == [21]
}

test "a plan with no stacks, as earlier versions wrote, goes by each program's file and name" {
  start_workers()
  save_plan()
  io.save("p", io.read_text("p").replace(" stack 7000", ""))
  spawn(Task { pid: 20, arguments: ["worker"], stack: 8000 })
  spawn(Task { pid: 21, arguments: ["worker"], program: "/opt/sleep" })
  expect sigplan("apply p").output
    == "signaled 20 sleep\n"
      + "changed  21 sleep: it's running another program\nSIGTERM: 1 signaled, 0 gone, 1 changed\n"
}

test "a plan for a deeply nested query can be applied" {
  start_workers()
  query = "pid is 5 or age > 0s and (".repeat(600) + "age > 0s" + ")".repeat(600)
  unix.Process.time_asleep += 1h
  expect sigplan("plan -r 20 -o p '{query}'").exit_code == 0
  expect sigplan("apply p").exit_code == 0
  expect signaled() == [20]
}

test "a plan is applied though its query has a test that can never be true" {
  start_workers()
  save_plan()
  never_true = each(`program is ""`, "program is /srv", "folder is /usr/bin/make")
  io.save("p", io.read_text("p").replace("where ", "where not {never_true} and "))
  io.save("old", io.read_text("p").replace("first-boot", "earlier-boot"))
  expect sigplan("apply old") == refusal(other_boot)
  expect sigplan("apply p").exit_code == 0 and signaled() == [20, 21]
}
