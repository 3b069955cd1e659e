// What holds whichever reads fail.
import io
import ../fake_linux { Task, sent, signaled, spawn }
import ../main
import ./harness { pids_after, save_plan, sigplan, start_workers }

with main

test "whichever reads fail, only an unchanged match is signaled, and the report says so" {
  start_workers(3)
  io.make_folders("/tmp")
  save_plan(query: "not (arg is make or arg is leader or folder is /tmp)")
  spawn(Task { pid: 20, arguments: ["worker"], folder: "/tmp" })
  spawn(Task { pid: 21, arguments: ["leader"] })

  applied = simulate(() => sigplan("apply p"))
  expect signaled().all(pid => pid == 22)
  expect pids_after("gone", applied.output).is_empty()
  match applied.exit_code {
    2 => expect signaled().is_empty() and applied.output.is_empty()
    3 => expect applied.errors.starts_with("sigplan: output was lost")
    else => {
      expect applied.exit_code == 1 and applied.output.lines().size == 4
      expect pids_after("signaled", applied.output) == signaled()
    }
  }
}

test "whichever reads fail, none that runs is said to have exited, and none gets a stray signal" {
  start_workers(3)
  save_plan("wait 100ms\nthen KILL")
  applied = simulate(() => sigplan("apply p"))
  expect sent(:kill) == sent(:term).filter(pid => sent(:kill).has(pid))
  expect not applied.output.contains(": exited")
  if applied.exit_code == 2 { expect signaled().is_empty() }
  if applied.exit_code is 0 | 1 {
    expect applied.exit_code == 1
      and applied.output.ends_with(
        "\n0 exited, {sent(:term).size} still running, {sent(:kill).size} sent SIGKILL\n"
      )
  }
}

test "whichever reads fail, a plan shows every match, or says that it's incomplete" {
  start_workers()
  drafted = simulate(() => sigplan("plan -r 10 'arg is worker'"))
  if drafted.exit_code != 0 {
    expect drafted.exit_code is 2 | 3 and not drafted.errors.is_empty()
    return
  }

  shown = pids_after("target ", drafted.output) + pids_after("# near miss ", drafted.output)
  expect (shown.has(20) and shown.has(21)) or drafted.output.contains("couldn't be read at all")
}
