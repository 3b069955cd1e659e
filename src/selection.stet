// Decides which processes go in a plan, and which came close.
import ./matching { Verdict, judge }
import ./process { Lineage, Process, Program }
import ./query { Query }

// Process 1 is never signaled, since its death ends the machine or the container.
pub type TargetPid = Int where it > 1

// All that's needed to recognize a process later.
pub data Target { pid: TargetPid, started: Int, program: Program }

pub spec fn identifies(target: Target, process: Process) -> Bool {
  target.pid == process.pid
    and target.started == process.started
    and process.program == :known(target.program)
}

pub spec fn are_distinct(targets: [Target]) -> Bool {
  every later in 0..targets.size {
    every at in 0..later { targets[at].pid != targets[later].pid }
  }
}

pub type Standing = target(Target) | near_miss(Miss) | far

pub table Miss    | explanation: Str {
  one_test_away   | "it would match if one test came out differently"
  undecided       | "whether it matches is unknown"
  init            | "it matches, but process 1 is never signaled"
  caller          | "it matches, but this command is running under it"
  unknown_program | "it matches, but its program can't be read, so it couldn't be recognized later"
}

// `callers` are the pids of this program and of all that it runs under.
pub fn assess(query: Query, lineage: Lineage, callers: Set<Int>) -> Standing {
  require not lineage.is_empty()
  claim (result is :target(_))
    == (judge(query, lineage) == :yes
      and lineage[0].pid > 1
      and not callers.has(lineage[0].pid)
      and lineage[0].program is :known(_))
  claim if result is :target(target) { identifies(target, lineage[0].value) }

  process = lineage[0].value
  match judge(query, lineage) {
    :no if distance(query, lineage, true) > 1 => :far
    :no => :near_miss(:one_test_away)
    :unknown => :near_miss(:undecided)
    :yes => {
      pid = TargetPid.of(process.pid) else return :near_miss(:init)
      if callers.has(pid) { return :near_miss(:caller) }
      :known(program) = process.program else return :near_miss(:unknown_program)
      :target(Target { pid, started: process.started, program })
    }
  }
}

// Returns how few tests would have to come out differently for the query to have this answer. All
// that follows a `parent` or an `ancestor` counts as one test.
fn distance(query: Query, lineage: Lineage, answer: Bool) -> Int {
  match query {
    :negation(inner) => distance(inner, lineage, not answer)
    :both(left, right) | :either(left, right) => {
      a = distance(left, lineage, answer)
      b = distance(right, lineage, answer)
      needs_both_sides = (query is :both(_, _)) == answer
      if needs_both_sides { a + b } else { min(a, b) }
    }
    :check(_) | :parent(_) | :ancestor(_) => {
      wanted: Verdict = if answer { :yes } else { :no }
      if judge(query, lineage) == wanted { 0 } else { 1 }
    }
  }
}
