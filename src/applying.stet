// Applies a plan. This is the only module that may send a signal.
import system { FsError }
import unix { ProcessControl, SignalKind }
import ./activity { Window }
import ./interrupts { Interrupts, ignoring_ctrl_z }
import ./matching { Verdict, judge }
import ./plan { Plan, Terms, Wait }
import ./process { Process }
import ./procfs/inspection
import ./procfs/liveness
import ./procfs/machine
import ./selection { Target, are_distinct }
import ./survey { Survey }
import ./waiting { Waited }

pub type Outcome = signaled | gone | changed(Change) | failed(FsError) | untried

// Why an entry is skipped, though a process has its pid.
pub table Change  | explanation: Str {
  start_time      | "its pid now belongs to a process with another start time"
  program         | "it's running another program"
  unknown_program | "its program can't be read"
  hidden          | "it can't be read"
  not_in_tree     | "it can't be found in the tree"
  caller          | "this command is running under it"
  no_match        | "it no longer matches"
  undecided       | "whether it still matches is unknown"
}

pub data OtherBoot {}

// `outcomes` has one for each of the plan's targets, in order.
pub data Results { outcomes: List<Outcome>, aftermath: Aftermath = Aftermath {} }

// How the signaled targets stand at the end, by pid. It's empty if the plan has no wait.
pub data Aftermath {
  running: Set<Int> = Set(),

  // What came of the second signal, if the plan has one, for each that outlasted the first wait.
  follow_ups: Map<Int, Outcome> = Map(),
}

// What came of trying one signal on each of several targets. `outcomes` is in their order, and
// `last_signal` is when the round began if it sent none.
data Round {
  outcomes: List<Outcome>,
  signaled: List<Target>,
  gone: List<Target>,
  last_signal: MonotonicTime,
}

// Only an interrupt leaves an entry untried.
fn Round.was_interrupted(self) -> Bool { @outcomes.has(:untried) }

pub fn apply(plan: Plan, interrupts: Interrupts) -> Results {
  proved require are_distinct(plan.targets)
  claim if succeeds { result.outcomes.size == plan.targets.size }

  // The first round is of the plan's signal to the plan's targets. There's at most one more. It's
  // of the signal that the plan names, to targets that were sent the first, and after the whole
  // wait.
  claim never uses apply_entry except [send_round]
  claim before send_round(targets, signal, _, _, _) {
    are_distinct(targets)
      and if not send_round called {
        targets == plan.targets and signal == plan.terms.signal
      } else {
        send_round.calls.size == 1
          and last send_round returned first
          and plan.terms.wait is some(wait)
          and wait.then == signal
          and (every target in targets { was_signaled(target) })
          and (any Clock.monotonic() returned now { now >= first.last_signal + wait.time })
      }
  }

  claim before apply_entry(target, _, used, _) {
    plan.targets.has(target) and used == plan.terms and not Interrupts.has_come returned true
  }

  claim before ProcessControl.signal_exact(pid, started, signal) {
    (signal == plan.terms.signal or plan.terms.wait is some(wait) and wait.then == signal)
      and plan.targets.any(target => target.pid == pid and target.started == started)
  }

  // The outcomes are those of the first round.
  claim if succeeds {
    if send_round called {
      send_round.calls[0].result is some(first) and result.outcomes == first.outcomes
    } else {
      Interrupts.has_come returned true and result.outcomes.all(outcome => outcome is :untried)
    }
  }

  // An entry is only reported as signaled if its own signal was accepted, and no signal is hidden.
  claim if succeeds {
    every at, outcome in result.outcomes {
      if outcome == :signaled { was_signaled(plan.targets[at]) }
    }
  }

  claim if succeeds {
    result.outcomes.count(outcome => outcome is :signaled)
        + result.aftermath.follow_ups.values().count(outcome => outcome is :signaled)
      == ProcessControl.signal_exact.calls.count(call => call.result is :done)
  }

  // The wait is the plan's, and is for that round. Without one, there's nothing more.
  claim before follow_up(first, wait, _, _, _) {
    plan.terms.wait == wait and last send_round returned round and first == round
  }

  claim if succeeds {
    (last follow_up returned aftermath and identical(result.aftermath, aftermath))
      or (waiting.wait_for never called
        and result.aftermath == Aftermath {}
        and (plan.terms.wait is none or send_round never called))
  }

  // A signaled target is only left out of those that are running if it was seen to have exited.
  claim if succeeds and plan.terms.wait is not none {
    every at, target in plan.targets {
      if result.outcomes[at] == :signaled {
        result.aftermath.running.has(target.pid) or was_seen_to_exit(target)
      }
    }
  }

  // If it fails, there's no report, so there mustn't have been a signal.
  claim if fails { ProcessControl.signal_exact never called }

  claim before ProcessControl.signal_exact(_, _, _) {
    any machine.identify_boot() returned boot { boot == plan.terms.boot }
  }

  // The tree is read afresh, and with the plan's own watch if the query asks about activity.
  claim before apply_entry(_, _, _, seen) {
    last survey.look(root, _) returned fresh and identical(fresh, seen) and root == plan.terms.root
  }

  claim before survey.look(_, earlier) {
    last survey.watch(root, watched) returned samples
      and identical(samples, earlier)
      and root == plan.terms.root
      and (watched == plan.terms.window or not plan.terms.query.needs_activity())
  }

  terms = plan.terms
  if machine.identify_boot() != terms.boot { fail OtherBoot {} }

  (seen, first) = send_first_round(plan, interrupts) catch e {
    // An interrupt cancels the watch or the reading of the tree, which then fails.
    if not interrupts.has_come() { fail e }
    return Results { outcomes: List.filled(plan.targets.size, Outcome.untried) }
  }

  wait = terms.wait else return Results { outcomes: first.outcomes }
  Results { outcomes: first.outcomes, aftermath: follow_up(first, wait, terms, seen, interrupts) }
}

// Surveys the tree, and sends the plan's signal to the targets that pass their checks.
fn send_first_round(plan: Plan, interrupts: Interrupts) -> (Survey, Round) {
  terms = plan.terms
  window: Window? = if terms.query.needs_activity() { terms.window } else { none }
  earlier = interrupts.may_cancel(() => survey.watch(terms.root, window))

  // Parentage and activity are settled before the first signal. Otherwise a signal that ends a
  // parent would orphan the children that are listed after it, and so spare them. They're part of
  // each entry's check, so Ctrl-Z is ignored from here.
  ignoring_ctrl_z(() => {
    seen = interrupts.may_cancel(() => survey.look(terms.root, earlier))
    round = send_round(plan.targets, terms.signal, terms, seen, interrupts)
    (seen, round)
  })
}

// Waits for those that the first round signaled or found gone, and sends any second signal to the
// signaled that remain. `seen` is still the survey from before the first round, which may have
// orphaned or woken them.
fn follow_up(
  first: Round,
  wait: Wait,
  terms: Terms,
  seen: Survey,
  interrupts: Interrupts,
) -> Aftermath {
  proved require seen.root == terms.root and are_distinct(first.signaled)
  claim every target in first.signaled {
    result.running.has(target.pid) or was_seen_to_exit(target)
  }

  // Each wait is for just those that the latest round signaled, and is counted from its last
  // signal. What's left of the first is for those that were gone, since they may still be exiting.
  claim before waiting.wait_for(targets, deadline, _) {
    if send_round called {
      last send_round returned second
        and targets == second.signaled
        and deadline == second.last_signal + wait.time
    } else {
      targets == (if waiting.wait_for called { first.gone } else { first.signaled })
        and deadline == first.last_signal + wait.time
    }
  }

  claim waiting.wait_for.calls[0].result is some(waited)
    and (waited.end != :all_exited or waiting.wait_for(first.gone) called)

  // Only an interrupt keeps the second round from those that outlast the wait.
  claim if wait.then is not none and result.running.size > 0 {
    send_round called or first.was_interrupted() or Interrupts.has_come returned true
  }

  claim before send_round(targets, _, _, _, _) {
    last waiting.wait_for returned waited and targets == waited.running
  }

  // The follow-ups are that round's outcomes, and without it none is said to have been sent.
  claim if send_round called {
    last send_round(targets, _, _, _, _) returned second
      and result.follow_ups.size == targets.size
      and every at, target in targets {
        result.follow_ups.get(target.pid) == second.outcomes.get(at)
      }
  } else {
    every _, outcome in result.follow_ups { outcome == :untried }
  }

  claim result.follow_ups.values().count(outcome => outcome is :signaled)
    == ProcessControl.signal_exact.calls.count(call => call.result is :done)

  waited = wait_after_first(first, wait.time, interrupts)
  survivors = waited.running
  signal = wait.then else return Aftermath { running: pids_of(survivors) }
  if waited.end == :time_is_up and not first.was_interrupted() {
    return send_second_round(survivors, signal, wait.time, terms, seen, interrupts)
  }

  // Either there are no survivors, or an interrupt keeps the second signal from them.
  follow_ups = Map.of(survivors, target => (Int(target.pid), Outcome.untried))
  Aftermath { running: pids_of(survivors), follow_ups }
}

// The answer is about the signaled targets alone. Those that were gone may still be exiting, so
// they get what's left of the wait. Nothing is left if it ended at its deadline or by an interrupt.
fn wait_after_first(first: Round, time: Window, interrupts: Interrupts) -> Waited {
  deadline = first.last_signal + time
  waited = waiting.wait_for(first.signaled, deadline, interrupts)
  if waited.end == :all_exited { _ = waiting.wait_for(first.gone, deadline, interrupts) }
  waited
}

// Checks the survivors again, sends the signal to those that pass, and waits for them.
fn send_second_round(
  survivors: [Target],
  signal: SignalKind,
  time: Window,
  terms: Terms,
  seen: Survey,
  interrupts: Interrupts,
) -> Aftermath {
  proved require seen.root == terms.root and are_distinct(survivors)
  claim every target in survivors { result.running.has(target.pid) or was_seen_to_exit(target) }

  second = ignoring_ctrl_z(() => send_round(survivors, signal, terms, seen, interrupts))
  stubborn = waiting.wait_for(second.signaled, second.last_signal + time, interrupts).running

  // Those that weren't sent it aren't waited for, but may have exited by the end.
  running = stubborn + waiting.still_running(passed_over(survivors, second.outcomes))
  prove every target in second.signaled { running.has(target) or was_seen_to_exit(target) }
  prove every target in survivors { running.has(target) or was_seen_to_exit(target) }
  Aftermath { running: pids_of(running), follow_ups: by_pid(survivors, second.outcomes) }
}

// Returns the targets that weren't sent a round's signal, and may still be running.
fn passed_over(targets: [Target], outcomes: [Outcome]) -> List<Target> {
  require outcomes.size == targets.size
  claim every at, target in targets {
    outcomes[at] == :signaled or shows_exit(outcomes[at]) or result.has(target)
  }

  var found = List<Target>()
  for at, target in targets {
    if not (outcomes[at] is :signaled or shows_exit(outcomes[at])) { found.push(target) }
  }

  found
}

fn by_pid(targets: [Target], outcomes: [Outcome]) -> Map<Int, Outcome> {
  require outcomes.size == targets.size
  claim if are_distinct(targets) {
    result.values() == outcomes
      and every at, target in targets { result.get(target.pid) == outcomes[at] }
  }

  var found = Map<Int, Outcome>()
  for at, target in targets {
    invariant every pid, _ in found {
      any done in 0..at { targets[done].pid == pid }
    }

    invariant if are_distinct(targets) {
      found.values() == outcomes[..at]
        and every done in 0..at { found.get(targets[done].pid) == outcomes[done] }
    }

    found[target.pid] = outcomes[at]
  }

  found
}

// A target has exited if another process has its pid. The outcome `gone` doesn't show as much,
// since that target may still be exiting.
fn shows_exit(outcome: Outcome) -> Bool { outcome is :changed(:start_time) }

spec fn was_seen_to_exit(target: Target) -> Bool {
  liveness.has_exited(target.pid, target.started) returned true
    or apply_entry(target) returned :changed(:start_time)
}

fn pids_of(targets: [Target]) -> Set<Int> {
  claim every target in targets { result.has(target.pid) }

  Set.of(targets.map(target => Int(target.pid)))
}

fn send_round(
  targets: [Target],
  signal: SignalKind,
  terms: Terms,
  seen: Survey,
  interrupts: Interrupts,
) -> Round {
  proved require seen.root == terms.root
  claim result.outcomes.size == targets.size

  // Each entry is handled once, in order, and its outcome goes in its own place. Just those that
  // weren't reached are untried.
  claim before apply_entry(target, sent, _, _) {
    targets.get(apply_entry.calls.size) == target and sent == signal
  }

  claim apply_entry.calls.size <= targets.size and every at, outcome in result.outcomes {
    if at < apply_entry.calls.size {
      apply_entry.calls[at].result == outcome and outcome != :untried
    } else {
      outcome == :untried
    }
  }

  // Before each entry it's asked afresh whether an interrupt has come, and nothing else stops it.
  claim before apply_entry(_, _, _, _) {
    Interrupts.has_come.calls.size == apply_entry.calls.size + 1
      and not Interrupts.has_come returned true
  }

  claim result.outcomes.has(:untried) == (Interrupts.has_come returned true)

  // The outcomes agree with what the kernel accepted.
  claim every at, outcome in result.outcomes {
    if outcome == :signaled { was_signaled(targets[at]) }
  }

  claim result.outcomes.count(outcome => outcome is :signaled)
    == ProcessControl.signal_exact.calls.count(call => call.result is :done)

  claim every at, target in targets {
    if result.outcomes[at] == :signaled { result.signaled.has(target) }
  }

  claim every at, target in targets {
    if result.outcomes[at] == :gone { result.gone.has(target) }
  }

  claim every at, target in targets {
    if shows_exit(result.outcomes[at]) { was_seen_to_exit(target) }
  }

  claim every target in result.signaled { targets.has(target) and was_signaled(target) }
  claim if are_distinct(targets) { are_distinct(result.signaled) }

  // The clock is read after the last signal.
  claim last Clock.monotonic returned now and result.last_signal == now
  claim after apply_entry(_, _, _, _) returned :signaled { Clock.monotonic called }

  var outcomes = List<Outcome>(), signaled = List<Target>(), gone = List<Target>()
  var last_signal = Clock.monotonic()
  for done, target in targets {
    invariant outcomes.size == done and apply_entry.calls.size == done
    invariant Interrupts.has_come.calls.size == done and not Interrupts.has_come returned true

    invariant outcomes.count(outcome => outcome is :signaled)
      == ProcessControl.signal_exact.calls.count(call => call.result is :done)

    if interrupts.has_come() { break }
    outcome = apply_entry(target, signal, terms, seen)
    outcomes.push(outcome)
    if outcome is :gone { gone.push(target) }
    if outcome is :signaled {
      signaled.push(target)
      last_signal = Clock.monotonic()
    }
  }

  outcomes.grow_to(targets.size, :untried)
  Round { outcomes, signaled, gone, last_signal }
}

spec fn was_signaled(target: Target) -> Bool {
  any ProcessControl.signal_exact(pid, started, _) returned answer {
    pid == target.pid and started == target.started and answer == :done
  }
}

fn apply_entry(target: Target, signal: SignalKind, terms: Terms, seen: Survey) -> Outcome {
  proved require seen.root == terms.root

  // The process has just been read, and has the start time and program that the plan gives.
  claim before ProcessControl.signal_exact(pid, started, sent) {
    sent == signal
      and pid == target.pid
      and started == target.started
      and last inspection.inspect(pid) returned sighting
      and sighting is :running(process)
      and process.started == target.started
      and runs_planned_program(target, process)
      and still_matches(target, process, terms, seen)
  }

  claim after find_change(_, _, _, _) returned none { ProcessControl.signal_exact called }
  claim ProcessControl.signal_exact.calls.size <= 1
  claim (result == :signaled) == (ProcessControl.signal_exact returned :done)
  claim ProcessControl.signal_exact.calls.count(call => call.result is :done)
    == if result is :signaled { 1 } else { 0 }
  claim if result == :signaled { was_signaled(target) }

  // It's gone if /proc or the kernel says so. It has changed if it's there, and can't be shown to
  // be the same and to match. Only in the remaining case is it sent anything.
  claim last inspection.inspect(pid) returned sighting and pid == target.pid and match sighting {
    :gone => result == :gone and ProcessControl.signal_exact never called
    :hidden(_) => result == :changed(:hidden) and ProcessControl.signal_exact never called
    :running(process) => if is_unchanged(target, process, terms, seen) {
      last ProcessControl.signal_exact returned answer and match answer {
        :done => result == :signaled
        :failed(:missing) => result == :gone
        :failed(reason) => result == :failed(reason)
      }
    } else {
      result is :changed(change)
        and has_changed(change, target, process, terms, seen)
        and ProcessControl.signal_exact never called
    }
  }

  process = match inspection.inspect(target.pid) {
    :running(found) => found
    :gone => return :gone
    :hidden(_) => return :changed(:hidden)
  }

  if find_change(target, process, terms, seen) is some(change) { return :changed(change) }

  // This can't reach a process that has taken over the pid since it was inspected.
  match ProcessControl.signal_exact(target.pid, target.started, signal) {
    :done => :signaled
    :failed(:missing) => :gone
    :failed(reason) => :failed(reason)
  }
}

spec fn is_unchanged(target: Target, process: Process, terms: Terms, seen: Survey) -> Bool {
  process.started == target.started
    and runs_planned_program(target, process)
    and still_matches(target, process, terms, seen)
}

spec fn runs_planned_program(target: Target, process: Process) -> Bool {
  process.program is :known(program)
    and program.name == target.program.name
    and program.device == target.program.device
    and program.inode == target.program.inode
    and (target.program.stack is none or program.stack == target.program.stack)
}

// Whether the process is in the plan's tree, and what can be read of it shows that it matches.
spec fn still_matches(target: Target, process: Process, terms: Terms, seen: Survey) -> Bool {
  not seen.callers.has(target.pid) and verdict_in_tree(target, process, terms, seen) == :yes
}

// Returns none if the process isn't in the plan's tree.
spec fn verdict_in_tree(target: Target, process: Process, terms: Terms, seen: Survey) -> Verdict? {
  if process.pid == target.pid
      and seen.root == terms.root
      and seen.members.get(terms.root) is some(root)
      and root.started == terms.root_started
      and seen.members.get(target.pid) is some(member)
      and member.started == target.started {
    judge(terms.query, seen.lineage(Frozen.of(Process { ..process, activity: member.activity })))
  } else {
    none
  }
}

// Whether this reason for skipping the process is true.
spec fn has_changed(
  change: Change,
  target: Target,
  process: Process,
  terms: Terms,
  seen: Survey,
) -> Bool {
  match change {
    :start_time => process.started != target.started
    :program => process.program is :known(_) and not runs_planned_program(target, process)
    :unknown_program => process.program is :unreadable(_)
    :hidden => false
    :not_in_tree => verdict_in_tree(target, process, terms, seen) is none
    :caller => seen.callers.has(target.pid)
    :no_match => verdict_in_tree(target, process, terms, seen) == :no
    :undecided => verdict_in_tree(target, process, terms, seen) == :unknown
  }
}

// Returns none if the process is still the target, and still matches.
fn find_change(target: Target, process: Process, terms: Terms, seen: Survey) -> Change? {
  proved require process.pid == target.pid and seen.root == terms.root
  claim (result is none) == is_unchanged(target, process, terms, seen)
  claim if result is some(change) { has_changed(change, target, process, terms, seen) }

  if process.started != target.started { return :start_time }
  :known(program) = process.program else return :unknown_program
  if not program.is_still(target.program) { return :program }

  _ = seen.find(terms.root, terms.root_started) else return :not_in_tree
  member = seen.find(target.pid, target.started) else return :not_in_tree
  if seen.callers.has(target.pid) { return :caller }

  current = Process { ..process, activity: member.activity }
  match judge(terms.query, seen.lineage(Frozen.of(current))) {
    :yes => none
    :no => :no_match
    :unknown => :undecided
  }
}
