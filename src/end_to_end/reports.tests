// What `apply` reports of each entry, and its exit code.
import unix
import ../fake_linux { Task, reap, signaled, spawn }
import ../main
import ./harness { Run, refusal, save_plan, sigplan, start_workers }

with main

test "applying a plan reports each entry" {
  start_workers()
  save_plan()
  reap(20)
  expect sigplan("apply p") == Run {
    output: "gone     20 sleep\nsignaled 21 sleep\nSIGTERM: 1 signaled, 1 gone, 0 changed\n",
  }
}

test "an entry that changed or failed gives exit code 1" {
  start_workers()
  save_plan()
  spawn(Task { pid: 20 })
  expect sigplan("apply p") == Run {
    exit_code: 1,
    output: "changed  20 sleep: it no longer matches\nsignaled 21 sleep\n"
      + "SIGTERM: 1 signaled, 0 gone, 1 changed\n",
  }

  reap(20)
  unix.ProcessControl.signal_exact.answer_next(:failed(:denied))
  expect sigplan("apply p") == Run {
    exit_code: 1,
    output: "gone     20 sleep\nfailed   21 sleep: access is denied\n"
      + "SIGTERM: 0 signaled, 1 gone, 0 changed, 1 failed\n",
  }
}

test "a target whose threads are all on their way out is gone" {
  start_workers()
  save_plan()
  fake_linux.exit(Task { pid: 20, threads: 2 })
  fake_linux.set_thread(20, 120, :exiting)
  expect sigplan("apply p") == Run {
    output: "gone     20 sleep\nsignaled 21 sleep\nSIGTERM: 1 signaled, 1 gone, 0 changed\n",
  }
}

test "a target is gone once another thread has killed its main one, though that one shows no sign" {
  start_workers()
  save_plan()
  fake_linux.exit(Task { pid: 20, threads: 2 }, :dead)
  fake_linux.set_thread(20, 120, :asleep)
  expect sigplan("apply p") == Run {
    output: "gone     20 sleep\nsignaled 21 sleep\nSIGTERM: 1 signaled, 1 gone, 0 changed\n",
  }
}

test "a target whose parent can't be read isn't said to have left the tree" {
  start_workers()
  save_plan()
  Fs.denied = ["/proc/10/stat"]
  expect sigplan("apply p") == Run {
    exit_code: 1,
    output: "changed  20 sleep: it can't be found in the tree\n"
      + "changed  21 sleep: it can't be found in the tree\n"
      + "SIGTERM: 0 signaled, 0 gone, 2 changed\n",
  }
}

test "a target that /proc hides altogether isn't reported as gone" {
  start_workers()
  save_plan()
  fake_linux.remove_folder(20)  // As `hidepid=2` does once it has become another user's.
  expect sigplan("apply p") == Run {
    exit_code: 1,
    output: "changed  20 sleep: it can't be read\nsignaled 21 sleep\n"
      + "SIGTERM: 1 signaled, 0 gone, 1 changed\n",
  }
}

test "a process whose stack the kernel doesn't show is still planned and signaled" {
  start_workers()
  spawn(Task { pid: 20, arguments: ["worker"], stack: 0 })
  expect not sigplan("plan -r 10 'pid is 20'").output.contains("stack")
  expect sigplan("plan -r 10 -o p 'pid is 20'").exit_code == 0
  expect sigplan("apply p").exit_code == 0 and signaled() == [20]
}

test "a /proc from another pid namespace signals nothing" {
  start_workers()
  save_plan()
  unix.Process.own_pid = 2
  expect sigplan("apply p") == refusal("/proc belongs to another pid namespace")
  expect signaled().is_empty()
}
