// Applies a plan. This is the only module that may send a signal.
import system { FsError }
import unix { ProcessControl }
import ./matching { judge }
import ./plan { Plan, Terms }
import ./process { Process }
import ./procfs
import ./selection { Target }
import ./survey { Survey }

pub type Outcome = signaled | gone | changed(Change) | failed(FsError)

// Why an entry is skipped, though a process has its pid.
pub table Change  | explanation: Str {
  start_time      | "its pid now belongs to a process with another start time"
  program         | "it's running another program"
  unknown_program | "its program can't be read"
  hidden          | "it can't be read"
  left_tree       | "it's no longer in the tree"
  caller          | "this command is running under it"
  no_match        | "it no longer matches"
  undecided       | "whether it still matches is unknown"
}

pub data OtherBoot {}

// Returns an outcome for each of the plan's targets, in order.
pub fn apply(plan: Plan) -> List<Outcome> {
  claim if succeeds { result.size == plan.targets.size }
  claim if succeeds {
    result.count(outcome => outcome is :signaled)
      == ProcessControl.signal_exact.calls.count(call => call.result is :done)
  }

  claim before ProcessControl.signal_exact(_, _, _) {
    any procfs.identify_boot() returned boot { boot == plan.terms.boot }
  }

  // The tree is read afresh, and with the plan's own watch if the query asks about activity.
  claim before apply_entry(_, _, seen) {
    last survey.look(root, window) returned fresh
      and identical(fresh, seen)
      and root == plan.terms.root
      and (window == plan.terms.window or not plan.terms.query.needs_activity())
  }

  terms = plan.terms
  if procfs.identify_boot() != terms.boot { fail OtherBoot {} }

  // Parentage and activity are settled before the first signal. Otherwise a signal that ends a
  // parent would orphan the children that are listed after it, and so spare them.
  seen = survey.look(terms.root, if terms.query.needs_activity() { terms.window } else { none })

  var outcomes = List<Outcome>()
  for target in plan.targets {
    invariant outcomes.count(outcome => outcome is :signaled)
      == ProcessControl.signal_exact.calls.count(call => call.result is :done)

    outcomes.push(apply_entry(target, terms, seen))
  }

  outcomes
}

fn apply_entry(target: Target, terms: Terms, seen: Survey) -> Outcome {
  proved require seen.root == terms.root

  // The process has just been read, and has the start time and program that the plan gives.
  claim before ProcessControl.signal_exact(pid, started, _) {
    pid == target.pid
      and started == target.started
      and last procfs.inspect(pid) returned sighting
      and sighting is :running(process)
      and process.started == target.started
      and process.program == :known(target.program)
      and still_matches(target, process, terms, seen)
  }

  claim after find_change(_, _, _, _) returned none { ProcessControl.signal_exact called }
  claim ProcessControl.signal_exact.calls.size <= 1
  claim (result == :signaled) == (ProcessControl.signal_exact returned :done)

  process = match procfs.inspect(target.pid) {
    :running(found) => found
    :gone => return :gone
    :hidden(_) => return :changed(:hidden)
  }

  if find_change(target, process, terms, seen) is some(change) { return :changed(change) }

  // This can't reach a process that has taken over the pid since it was inspected.
  match ProcessControl.signal_exact(target.pid, target.started, terms.signal) {
    :done => :signaled
    :failed(:missing) => :gone
    :failed(reason) => :failed(reason)
  }
}

// Whether the process is in the plan's tree, and what can be read of it shows that it matches.
spec fn still_matches(target: Target, process: Process, terms: Terms, seen: Survey) -> Bool {
  process.pid == target.pid
    and seen.root == terms.root
    and seen.members.get(terms.root) is some(root)
    and root.started == terms.root_started
    and seen.members.get(target.pid) is some(member)
    and member.started == target.started
    and not seen.callers.has(target.pid)
    and judge(terms.query, seen.lineage(Frozen.of(Process {
      ..process,
      activity: member.activity,
    }))) == :yes
}

// Returns none if the process is still the target, and still matches.
fn find_change(target: Target, process: Process, terms: Terms, seen: Survey) -> Change? {
  proved require process.pid == target.pid and seen.root == terms.root
  claim (result is none)
    == (process.started == target.started
      and process.program == :known(target.program)
      and still_matches(target, process, terms, seen))

  if process.started != target.started { return :start_time }
  :known(program) = process.program else return :unknown_program
  if program != target.program { return :program }

  _ = seen.find(terms.root, terms.root_started) else return :left_tree
  member = seen.find(target.pid, target.started) else return :left_tree
  if seen.callers.has(target.pid) { return :caller }

  current = Process { ..process, activity: member.activity }
  match judge(terms.query, seen.lineage(Frozen.of(current))) {
    :yes => none
    :no => :no_match
    :unknown => :undecided
  }
}
