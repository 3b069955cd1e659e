// Compares both commands with the plain model, on generated trees, queries and changes.
import io
import system
import unix
import ../fake_linux { ProcLinks, boot, reap, sent, signaled, spawn }
import ../main
import ../model { Job, Machine, Question, Slot, Traits }
import ./harness { apply_beside, pause, pids_after, sigplan }

with main

// What may happen to a job while the plan is being reviewed.
type Event =
  | struck_out
  | exits
  | loses_its_pid
  | is_orphaned
  | execs
  | is_upgraded
  | becomes(Traits)

// The first job is the root. Each slot picks a parent among the jobs before it, or else init.
fn machine_of(jobs: [(Slot, Traits)]) -> Machine {
  var machine = Machine()
  for at, (slot, traits) in jobs {
    pid = model.root + at
    parent = if at == 0 or slot == 4 { 1 } else { pid - 1 - slot % at }
    machine[pid] = Job { parent, started: pid, traits }
  }

  machine
}

fn after_events(planned: Machine, events: [(Slot, Event)]) -> Machine {
  var machine = copy planned
  for (slot, event) in events {
    pid = model.root + slot
    match event {
      :struck_out => {}
      :exits => _ = machine.swap_remove(pid)
      :loses_its_pid => machine[pid] = Job { ..planned[pid], started: 100 + pid }
      :is_orphaned => machine[pid] = Job { ..planned[pid], parent: 1 }
      :execs => machine[pid] = Job { ..planned[pid], execs: 1 }
      :is_upgraded => {
        traits = Traits { ..planned[pid].traits, is_stale: true }
        machine[pid] = Job { ..planned[pid], traits }
      }
      :becomes(traits) => machine[pid] = Job { ..planned[pid], traits }
    }
  }

  machine
}

fn install(machine: Machine, in_place_of: Machine = Map()) {
  Fs.denied = []
  for pid, _ in in_place_of { reap(pid) }
  for pid, job in machine { spawn(job.task(pid)) }
  for folder in model.Folder.all { io.make_folders(system.any_path(folder.path)) }
  Fs.denied = machine.map((pid, job) => "/proc/{pid}/{job.traits.secret.name}")
  unix.ProcessControl.live_pids = machine.keys()
}

// Checks that the plan says just which of its entries are stopped, and how many of its targets.
fn expect_warnings(text: Str, machine: Machine, targets: [Int]) {
  warning = "#   state    stopped, so it can't act on a signal until it's continued"
  for entry in text.split_text("\n\n") {
    [pid] = (pids_after("target ", entry) + pids_after("# near miss ", entry)) else continue
    lines = entry.lines()
    is_stopped = machine[pid].traits.is_stopped()
    expect lines[4].starts_with("#   age ") and (lines[5] == warning) == is_stopped
    expect entry.contains("stopped") == is_stopped
  }

  expect text.lines()[1].starts_with(match targets.count(pid => machine[pid].traits.is_stopped()) {
    0 => "# Only the `target` lines"
    1 => "# 1 of the targets is stopped."
    count => "# {count} of the targets are stopped."
  })
}

test "planning and applying agree with a plain model" (
  jobs: [(Slot, Traits); 5],
  events: [(Slot, Event); 2],
  drawn: Question,
) {
  with Disk = ProcLinks {} {
    question = each(drawn, Question.negation(drawn))  // One of the two usually has many targets.
    planned = machine_of(jobs)
    current = after_events(planned, events)
    boot()
    install(planned)
    drafted = sigplan("plan -r {model.root} '{question.spelled()}'")
    var targets = planned.keys().filter(pid => model.is_target(planned, pid, question))
    expect drafted.exit_code == 0 and signaled().is_empty()
    expect pids_after("target ", drafted.output) == targets
    expect pids_after("# near miss ", drafted.output)
      == planned.keys().filter(pid => model.is_near_miss(planned, pid, question))

    expect_warnings(drafted.output, planned, targets)

    var text = drafted.output
    for (slot, event) in events {
      if event is not :struck_out { continue }
      text = text.replace("target {model.root + slot} ", "#target {model.root + slot} ")
      targets.retain(pid => pid != model.root + slot)
    }

    io.save("p", text)
    install(current, in_place_of: planned)
    applied = sigplan("apply p")
    for word in ["signaled", "gone", "changed"] {
      expected = targets.filter(pid => model.outcome(planned, current, pid, question) == word)
      expect pids_after(word, applied.output) == expected
      if word == "signaled" { expect signaled().sorted() == expected }
      if word == "changed" {
        expect applied.exit_code == if expected.is_empty() { 0 } else { 1 }
      }
    }
  }
}

test "waiting and following up agree with a plain model" (
  jobs: [(Slot, Traits); 5],
  events: [(Slot, Event); 3],
  drawn: Question,
) {
  with Disk = ProcLinks {} {
    question = each(drawn, Question.negation(drawn))
    before = machine_of(jobs)
    after = after_events(before, events)
    boot()
    install(before)
    options = "--watch 100ms --wait 200ms --then KILL"
    expect sigplan("plan -r {model.root} -o p {options} '{question.spelled()}'").exit_code == 0
    (applied, _) = apply_beside(() => {
      pause(155ms)  // This is during the wait, whether or not there was a watch.
      install(after, in_place_of: before)
    })

    targets = before.keys().filter(pid => model.is_target(before, pid, question))
    fates = targets.map(pid => model.fate(before, after, pid, question))
    expect sent(:term).sorted() == targets
    expect sent(:kill)
      == sent(:term).filter(pid => model.fate(before, after, pid, question) == :is_followed_up)

    for at, pid in targets {
      ending = match fates[at] {
        :exits => "exited\n"
        :is_spared => "still running, not sent SIGKILL: "
        :is_followed_up => "still running after SIGKILL\n"
      }

      expect applied.output.contains(
        "signaled {pid} {before[pid].task(pid).name else ""}: {ending}"
      )
    }

    exited = fates.count(fate => fate is :exits)
    running = targets.size - exited
    expect applied.exit_code == if running > 0 { 1 } else { 0 }
    expect applied.output.ends_with(
      "\n{exited} exited, {running} still running, {sent(:kill).size} sent SIGKILL\n"
    )
  }
}

test "`program is` agrees with the plain model, wherever a process shows a name" (traits: Traits) {
  with Disk = ProcLinks {} {
    name = each(model.Name.all)
    question = each(Question.program_is(name), Question.negation(:program_is(name)))
    machine = machine_of([(0, traits)])
    boot()
    install(machine)
    drafted = sigplan("plan -r {model.root} '{question.spelled()}'").output
    answer = question.answer([traits])
    expect drafted.contains("\ntarget ") == (answer == model.yes)
    expect drafted.contains("whether it matches is unknown") == (answer == model.unknown)
  }
}
