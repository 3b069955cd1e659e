// The command line: reads the arguments, runs a command and reports its failure.
import cli
import io
import sockets
import system
import unix
import ./activity { Window }
import ./applying
import ./interrupts
import ./plan { Wait }
import ./planning
import ./procfs/inspection
import ./procfs/machine
import ./query { Pid }
import ./summary
import ./survey
import ./syntax
import ./vetting
import ./words { SyntaxError }

// Every signal is one that the plan names, and goes to a pid and start time that the plan lists.
claim before unix.ProcessControl.signal_exact(pid, started, signal) {
  any plan.parse(_) returned reviewed {
    (signal == reviewed.terms.signal or reviewed.terms.wait is some(wait) and wait.then == signal)
      and reviewed.targets.any(target => target.pid == pid and target.started == started)
  }
}

// Each entry is checked against the program and the query that the plan gives.
claim before applying.apply_entry(target, _, terms, _) {
  any plan.parse(_) returned reviewed { reviewed.targets.has(target) and terms == reviewed.terms }
}

// Ctrl-Z is caught from before a process is read until it has been signaled.
claim before sockets.receive_signals(caught, _) { caught.has(:tstp) }

claim before unix.ProcessControl.signal_exact(pid, _, _) inside sockets.receive_signals {
  inspection.inspect(pid) returned _
}

// There's no other way to signal a process or to start one.
claim never uses programs except [applying.apply_entry]
claim never uses programs except [unix.ProcessControl.signal_exact]

// Selects processes by their properties, and writes a plan for you to review before any is
// signaled.
//
// A QUERY is one argument. It joins these tests with and, or, not and parentheses:
//   age > 2h, age < 30s                how long ago it started
//   folder is DIR, folder under DIR    its working folder
//   arg is TEXT, arg like PATTERN      one whole argument, exactly or with * and ?
//   program is NAME, program is PATH   the file that it runs
//   stale                              that file has been deleted or replaced
//   pid is N                           its process id
//   active                             it ran at all while it was watched
//   cpu > 50%, cpu < 5%                its share of one core while it was watched
//   parent TEST, ancestor TEST         the same, about those above it in the tree
//
// Commands:
type Command =
  | plan(query: Text, PlanOptions)  // write a plan, and signal nothing
  | apply(plan: cli.File)  // signal the plan's targets that are still the same and still match

Command is cli.Cli

data PlanOptions {
  root: Pid,              // look at this process and all below it
  out: cli.File?,         // save the plan in this new file, and don't print it
  signal: Text = "TERM",  // the signal to plan
  watch: Window = 1s,     // how long to watch for activity
  wait: Window?,          // have apply wait this long for the targets to exit
  then: Text?,            // the signal for those that are still running after the wait
} where then is none or wait is not none, "--then needs --wait"

PlanOptions is cli.Cli {
  root as "-r --root PID",
  out as "-o --out FILE",
  signal as "-s --signal NAME",
  watch as "-w --watch TIME",
  wait as "--wait TIME",
  then as "--then SIGNAL"
}

data UnknownSignal { option: Text }
data LostOutput { cause: io.Error }

fn run_plan(query_text: Str, options: PlanOptions) -> u8 {
  claim never uses programs

  // What's saved or printed is the draft for the query and the options that were given.
  claim if succeeds {
    last planning.make(root, asked, planned_signal, window, planned_wait) returned draft
      and root == options.root
      and planned_signal == plan.parse_signal(options.signal)
      and window == options.watch
      and planned_wait?.time == options.wait
      and if options.then is some(name) {
        planned_wait is some(Wait { then: some(second), .. }) and plan.parse_signal(name) == second
      } else {
        planned_wait?.then is none
      }
      and syntax.parse(query_text) == asked
      and if options.out is some(file) {
        last io.save_new_private(path, text) returned _
          and path == file.path()
          and text == draft.text
      } else {
        io.printed() == draft.text
      }
  }

  query = syntax.parse(query_text)
  signal = read_signal("--signal", options.signal)
  then: unix.SignalKind? = if options.then is some(name) {
    read_signal("--then", name)
  } else {
    none
  }

  wait = options.wait.map(time => Wait { time, then })
  draft = planning.make(options.root, query, signal, options.watch, wait)
  if options.out is some(file) {
    // A plan that has been reviewed is never replaced. It's private, since arguments can be secret.
    io.save_new_private(file.path(), draft.text)
    print("{draft.summary}. Review {words.quote(file.text())}, and then apply it.\n")
  } else {
    print(draft.text)
  }

  0
}

fn read_signal(option: Str, name: Str) -> unix.SignalKind {
  plan.parse_signal(name) else fail UnknownSignal { option }
}

// Nothing is printed until the last signal, so that a slow reader can't let the checks go stale.
fn run_apply(file: cli.File) -> u8 {
  // The plan that's applied is the one in the file, and it's applied once.
  claim before applying.apply(reviewed, _) {
    not applying.apply called
      and last io.read(path, _) returned contents
      and path == file.path()
      and last plan.parse(bytes) returned parsed
      and bytes == contents
      and parsed == reviewed
  }

  // What's printed is the report of what was done, and the exit code is 0 unless an entry was
  // skipped, refused or untried, or is still running after a wait.
  claim if succeeds {
    last applying.apply(reviewed, _) returned results
      and io.printed() == summary.format(reviewed, results).join("")
      and result
        == if results.outcomes.any(outcome => outcome is :changed(_) | :failed(_) | :untried)
            or results.aftermath.running.size > 0 {
              1
            } else {
              0
            }
  }

  // Any other failure comes before the first signal.
  claim if fails and not fails LostOutput(_) { unix.ProcessControl.signal_exact never called }

  reviewed = plan.parse(io.read(file.path()))
  held = interrupts.put_off()  // This lasts until the report has been printed.
  results = applying.apply(reviewed, held)
  print(summary.format(reviewed, results).join(""))
  is_all_done = results.outcomes.all(outcome => outcome is :signaled | :gone)
  if is_all_done and results.aftermath.running.is_empty() { 0 } else { 1 }
}

fn print(text: Str) {
  io.write_stdout(text) catch cause { fail LostOutput { cause } }
}

fn report(exit_code: u8, message: Str) -> u8 {
  io.report(exit_code, "sigplan: {system.unquoted_line(message)}")
}

fn main() -> u8 {
  command = cli.read<Command>("sigplan") catch e { return cli.report(e) }
  run(command) catch failure {
    match failure {
      SyntaxError(e) => report(2, "the query is invalid: {e.message}")
      UnknownSignal(e) =>
        report(2, "{e.option} has to be a signal's name or number, such as TERM or 15")
      vetting.NeverTrue(e) => report(2, "a test can never be true: {e.reason}")
      planning.NoRoot(e) => report(2, "process {e.pid} isn't running, or can't be read")
      plan.InvalidPlan(e) => report(2, "the plan is invalid: {e.message}")
      applying.OtherBoot(_) =>
        report(2, "the plan is from another machine, or from before a reboot")
      machine.ForeignProc(_) => report(2, "/proc belongs to another pid namespace")
      survey.Interrupted(_) => report(2, "the wait for activity was interrupted")
      io.Error(e) => report(2, "{e}")
      LostOutput(e) => report(3, "output was lost: {e.cause}")
    }
  }
}

fn run(command: Command) -> u8 {
  match command {
    :plan(query, options) => run_plan(query, options)
    :apply(file) => run_apply(file)
  }
}
