import ./samples { hidden, lineage_of, running, worker }
import ./syntax

fn standing(text: Str, process: Process = worker()) -> Standing {
  assess(syntax.parse(text), lineage_of([process, running(20, "sh")]), Set.of([77]))
}

test "a match is a target, named by its start time and program" {
  program = Program { name: "python3", device: 8, inode: 300 }
  expect standing("arg is worker.py") == :target(Target { pid: 30, started: 3000, program })
}

test "a near miss is one test away" {
  expect standing(
    each(
      "arg is worker",
      "active and age > 1h",
      "not (active and age > 1m)",
      "active and (pid is 1 or age > 1h)",
      "active and parent (active and program is make)",
    )
  ) == :near_miss(:one_test_away)
}

test "two tests away is no near miss" {
  expect standing(
    each(
      "not active and age > 1h",
      "not (active or age > 1m)",
      "pid is 1 and (pid is 2 or age > 1h)",
    )
  ) == :far
}

test "an unknown answer is a near miss, however many tests are unknown" {
  expect standing("not active and not folder is /srv", hidden(30)) == :near_miss(:undecided)
}

test "some matches are spared" {
  expect standing("age > 1s", running(1, "init")) == :near_miss(:init)
  expect standing("age > 1s", running(77, "bash")) == :near_miss(:caller)
  expect standing("age > 1s", hidden(30)) == :near_miss(:unknown_program)
}

test "only a match is no distance from matching" (query: Query) {
  lineage = lineage_of([each(worker(), hidden(30)), running(20, "sh")])
  expect (distance(query, lineage, true) == 0) == (judge(query, lineage) == :yes)
}
