// Helpers for the tests in this folder, which run the real main against a fake /proc.
import io
import shlex
import sim
import tasks
import ../fake_linux { Task, boot, signaled, spawn }
import ../main

with main

pub data Run { exit_code: u8 = 0, output: Text = "", errors: Text = "" }

pub fn sigplan(arguments: Str) -> Run {
  Env.arguments = shlex.split(arguments) else panic("the test's quotes are closed")
  Stdout.out = []
  Log.lines = []
  exit_code = main.main()
  Run { exit_code, output: Stdout.out.utf8_lossy(), errors: Log.lines.join("\n") }
}

pub fn refusal(message: Str) -> Run { Run { exit_code: 2, errors: "sigplan: {message}" } }

pub const other_boot = "the plan is from another machine, or from before a reboot"

// Starts workers from 20 up, under process 10.
pub fn start_workers(count: Int = 2) {
  boot()
  spawn(Task { pid: 10, parent: 1, program: "/usr/bin/make", arguments: ["make"] })
  for pid in 20..20 + count { spawn(Task { pid, arguments: ["worker"] }) }
}

// Saves a plan for process 10's tree as p, and adds any `lines` to its header as a reviewer might.
pub fn save_plan(lines: Str? = none, query: Str = "arg is worker") {
  expect sigplan("plan -r 10 -o p '{query}'").exit_code == 0
  expect signaled().is_empty()
  if lines is some(added) {
    io.save("p", io.read_text("p").replace("\nwhere ", "\n{added}\nwhere "))
  }
}

// Applies the saved plan, and makes a change just before one of its reads. A test that calls this
// runs once for each read. It also returns the change's result, or none if `apply` ended first.
pub fn apply_during<T>(change: concurrent fn() -> T, most_reads: Int = 100) -> (Run, T?) {
  operation = each(1..=most_reads)
  (exit_code, changed) = sim.pause_at_file_operation(
    operation,
    1m,
    () => sim.process(() => sigplan("apply p").exit_code),
    _ => change(),
  )

  if operation == 1 { expect changed is not none }
  if operation == most_reads { expect changed is none }  // So no read was left out.
  output = Stdout.out.utf8_lossy()
  (Run { exit_code: exit_code else panic("it isn't killed"), output }, changed)
}

// Applies the saved plan while the machine changes, and also returns how long that took.
pub fn apply_beside(changes: concurrent fn()) -> (Run, Duration) {
  sim.set_max_delay(0ms)  // So the changes come when they're meant to.
  began = Clock.monotonic()
  tasks.all(() => (sigplan("apply p"), Clock.monotonic() - began), changes).0
}

pub fn pause(time: Duration) { _ = tasks.sleep(time) }

// Returns the number that follows the prefix, in each line that begins with it.
pub fn pids_after(prefix: Str, text: Str) -> List<Int> {
  text.lines()
    .filter_map(line => (try line.strip_prefix(prefix)).trim().cut(' ').0.to_int())
    .sorted()
}
