const sample = """
  # A comment may come first.
  sigplan 1
  boot b0bc7ecb
  root 10 started 100
  signal HUP
  watch 2s
  where not active

  target 30 "Web Content" started 300 device 8 inode 77
  #   yes      not active
    # target 31 sleep started 310 device 8 inode 78

  """

test "a plan is read, without the targets that are commented out" {
  query: Query = :negation(:check(:active))
  program = Program { name: "Web Content", device: 8, inode: 77 }
  expect parse(sample.replace("\n", each("\n", "\r\n"))) == Plan {
    terms: Terms { boot: "b0bc7ecb", root: 10, root_started: 100, signal: :hup, window: 2s, query },
    targets: [Target { pid: 30, started: 300, program }],
  }
}

fn refusal(from: Str, to: Str) -> Text {
  _ = parse(sample.replace(from, to)) catch e { return e.message }
  "accepted"
}

const bad_target =
  "expected `target PID NAME started TICKS device NUMBER inode NUMBER [stack NUMBER]`"

test "a mistake anywhere makes the plan invalid" {
  expect refusal("sigplan 1", "sigplan 2") == "it doesn't begin with `sigplan 1`"
  expect refusal(sample, "sigplan 1") == "it ends before its `where` line"
  expect refusal("root 10", "root 0") == "line 4: expected `root PID started TICKS`"
  expect refusal("started 100", "") == "line 4: expected `root PID started TICKS`"
  expect refusal("boot b", "reboot b") == "line 3: expected `boot ID`"
  expect refusal(`Content"`, "Content") == "line 9: a quote isn't closed"
  expect refusal("HUP", "HOP") == "line 5: expected `signal NAME`"
  expect refusal("2s", "1ms") == "line 6: expected `watch TIME`"
  expect refusal("where not active", "") == "line 9: expected `where QUERY`"
  expect refusal("where not active", "where active active")
    == "line 7: expected `and` or `or`, but found active"
  expect refusal("target 30", each("target 1", "target 0", "target -30")) == "line 9: {bad_target}"
  expect refusal("inode 77", "inode 77 # not this one") == "line 9: {bad_target}"
  expect refusal("inode 77", "inode 77 {each("stack", "stack x", "stack 1 2", "heap 1")}")
    == "line 9: {bad_target}"
  expect refusal("#   yes      not active", "signal KILL") == "line 10: {bad_target}"
  expect refusal("# target 31", "target 30") == "line 11: process 30 is listed twice"
  expect parse([0xff]) fails InvalidPlan { message: "it isn't UTF-8 text" }
}

test "a wait stands once, between `watch` and `where`" {
  expect parse(sample.replace("where", "wait 1m30s\nwhere")).terms.wait == Wait { time: 90s }
  expect parse(sample.replace("where", "# wait 10s\nwhere")).terms.wait is none

  expect refusal("where", "wait{each("", " 99ms", " 10", " -1s", " 1s 2s", "s 1s")}\nwhere")
    == "line 7: expected `wait TIME`"
  expect refusal("where", "wait 1s\nwait 1s\nwhere") == "line 8: expected `where QUERY`"
  expect refusal("watch", "wait 1s\nwatch") == "line 6: expected `watch TIME`"
  expect refusal("target 30", "wait 1s\ntarget 30") == "line 9: {bad_target}"
  expect refusal(sample, sample.cut_text("where").0 + "wait 1s")
    == "it ends before its `where` line"
}

test "a second signal stands once, just after the wait" {
  expect parse(sample.replace("where", "wait 10s\n# why\nthen 9\nwhere")).terms.wait
    == Wait { time: 10s, then: :kill }
  expect parse(sample.replace("where", "wait 10s\n# then KILL\nwhere")).terms.wait
    == Wait { time: 10s }

  expect refusal("where", "wait 1s\nthen{each("", " HARDER", " 0", " KILL HUP")}\nwhere")
    == "line 8: expected `then NAME`"
  expect refusal("where", each("then KILL\nwhere", "then KILL\nwait 1s\nwhere"))
    == "line 7: `then` needs a `wait` line before it"
  expect refusal("where", "wait 1s\nthen KILL\nthen KILL\nwhere")
    == "line 9: expected `where QUERY`"
  expect refusal("where not active", "wait 1s\nwhere active\nthen KILL") == "line 9: {bad_target}"
}

test "a target line can't be disguised" {
  disguised = each("'target' 30", `"\x74arget" 30`, `target "3\x30"`, "target 030")
  expect refusal("target 30", disguised) == "line 9: {bad_target}"
}

test parse_signal {
  "TERM"    => some(:term)
  "SIGKILL" => some(:kill)
  "usr1"    => some(:usr1)
  "9"       => some(:kill)
  "0"       => none
  "SIG"     => none
}

test "a plan reads back, whatever its comments say" (terms: Terms, target: Target, remark: Text) {
  forged = format_target(Target { ..target, pid: 2 })
  var writer = Writer()
  writer.add_terms(terms)
  writer.add_comments(["{remark}\n{forged}\n"])
  writer.add_target(target)
  expect parse(writer.text) == Plan { terms, targets: [target] }
}
