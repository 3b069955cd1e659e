import file_details
import io
import sim
import system { FakeDisk }
import tasks
import unix { FakeProcess }
import ./fake_linux { Task, boot, link, spawn }
import ./procfs/machine
import ./syntax
import ./words

with Fs, Disk, FileInfo, FileControl = FakeDisk.new(), unix.Process = FakeProcess.new()

fn draft(query: Str, root: Pid = 10) -> Draft { make(root, syntax.parse(query), :term, 1s) }

fn targets(query: Str, root: Pid = 10) -> List<Int> {
  plan.parse(draft(query, root).text).targets.map(target => Int(target.pid))
}

// Process 10 is the root of a build. Process 50 looks like its worker, but is outside it.
fn start_build() {
  boot()
  spawn(Task { pid: 10, parent: 1, program: "/usr/bin/make", arguments: ["make"], folder: "/srv" })
  spawn(Task { pid: 20, arguments: ["worker"] })
  spawn(Task { pid: 21, arguments: ["worker-2"] })
  spawn(Task { pid: 22, arguments: ["worker"], folder: "/srv/app-old" })
  spawn(Task { pid: 50, parent: 1, arguments: ["worker"] })
}

test "a plan explains each match and each near miss" {
  sim.set_max_delay(0ms)  // The plan shows ages, so reads must take no time.
  start_build()
  unix.Process.time_asleep += 1h + 500ms
  file = file_details.metadata("/usr/bin/sleep", true) else panic("the program exists")
  expect draft("arg is worker and folder under /srv/app").text == """
    # 1 to get SIGTERM, 2 near misses, 1 other in the tree.
    # Only the `target` lines can lead to a signal. To spare one, delete it or put # before it.

    sigplan 1
    boot first-boot
    root 10 started 10
    signal TERM
    watch 1s
    where arg is worker and folder under /srv/app

    target 20 sleep started 20 device {file.device} inode {file.inode} stack 7000
    #   command  worker
    #   program  /usr/bin/sleep
    #   folder   /srv/app
    #   age      1h
    #   parent   10 make
    #   yes      arg is worker  (it has worker)
    #   yes      folder under /srv/app  (it's in /srv/app)

    # near miss 21 sleep: it would match if one test came out differently
    #   command  worker-2
    #   program  /usr/bin/sleep
    #   folder   /srv/app
    #   age      1h
    #   parent   10 make
    #   no       arg is worker  (it has worker-2)
    #   yes      folder under /srv/app  (it's in /srv/app)

    # near miss 22 sleep: it would match if one test came out differently
    #   command  worker
    #   program  /usr/bin/sleep
    #   folder   /srv/app-old
    #   age      1h
    #   parent   10 make
    #   yes      arg is worker  (it has worker)
    #   no       folder under /srv/app  (it's in /srv/app-old)

    """
}

test "a process is shown as stopped just if it has a stopped thread, and none that can run" {
  start_build()
  states = [0, 1, 2].map(_ => each(fake_linux.ThreadState.asleep, :stopped, :traced, :ended))
  spawn(Task { pid: 20, arguments: ["worker"], state: states[0], threads: 3 })
  for at, state in states { fake_linux.set_thread(20, 20 + at, state) }
  expect draft("arg is worker").text.contains("#   state    stopped")
    == ((states.has(:stopped) or states.has(:traced)) and not states.has(:asleep))
}

test "init, this program and the shell that runs it are never targets" {
  start_build()
  expect targets("not arg is x", root: 1) == [10, 50, 20, 21, 22]
}

test "negating an unreadable folder doesn't make a target" {
  start_build()
  Fs.denied = ["/proc/20/cwd"]
  expect targets("not folder under /srv/app") == [10, 22]
}

test "a path means what it leads to, however it's spelled" {
  start_build()
  link("/srv/app", "/current")
  link("/usr/bin", "/bin")
  expect targets("not folder under {each("/current", "/srv//app/", "../srv/app")}") == [10, 22]
  expect targets("parent program is /bin/make and folder is /current") == [20, 21]
}

test "a path is resolved wherever it stands in the query" {
  start_build()
  link("/srv/app", "/current")
  link("/usr/bin/make", "/builder")
  shape = each("parent #", "ancestor #", "not #", "# and #", "# or #")
  (typed, resolved) = each(
    ("folder is /current", "folder is /srv/app"),
    ("folder under /current", "folder under /srv/app"),
    ("program is /builder", "program is /usr/bin/make"),
  )

  written = plan.parse(draft(shape.replace("#", typed)).text)
  expect written.terms.query == syntax.parse(shape.replace("#", resolved))
}

test "a name selects no process whose own name has more before it or after it" {
  boot()
  spawn(Task { pid: 10, parent: 1 })
  for at, name in ["job", each("job2", "job-2", "job 2", "job.", "myjob", "my job", "jo", "JOB")] {
    spawn(Task { pid: 20 + at, program: "/bin/{name}", arguments: [name], folder: "/srv/{name}" })
  }

  expect targets(
    each(
      "arg is job",
      "arg like job",
      "program is job",
      "program is /bin/job",
      "folder is /srv/job",
      "folder under /srv/job",
    )
  ) == [20]
}

test "a path that leads nowhere is refused" {
  start_build()
  expect draft(
    each("not folder under /srv/ap", "folder under ''", "not program is /usr/bin/mak")
  ) fails io.Error { .. }
}

// What a path may lead to, and whether a process could be in it, or have it as its program.
table Thing         | contents: Str? | is_folder: Bool | is_program: Bool {
  folder            | none           | true            | false
  binary            | "\u{7f}ELF #!" | false           | true
  empty_file        | ""             | false           | true
  comment           | "#"            | false           | true
  script            | "#!/bin/sh\n"  | false           | false
  shortest_script   | "#!"           | false           | false
  unreadable_script | "#!/bin/sh\n"  | false           | true
}

test "wherever it stands, a path is accepted just if it leads to what its test could be true of" {
  boot()
  thing = each(Thing.all)
  if thing.contents is some(text) { io.save("/thing", text) } else { io.make_folders("/thing") }
  if thing is :unreadable_script {
    file_details.set_metadata(io.open_to_write("/thing"), mode: 0o111)
  }

  link("/thing", "/link")

  kind = each("folder is", "folder under", "program is")
  path = each("/thing", "/link")
  shape = each("#", "parent #", "ancestor #", "not #", "# and pid is 1", "pid is 1 or #")
  is_accepted = {
    _ = draft(shape.replace("#", "{kind} {path}"), root: 40)
    true
  } catch _ {
    false
  }

  expect is_accepted == if kind == "program is" { thing.is_program } else { thing.is_folder }
}

test "activity is watched if any part of the query asks about it" {
  start_build()
  expect targets("arg is worker and parent not {each("active", "cpu > 5%")}") == [20, 22]
}

test "a process that wakes just once in a long watch isn't planned as idle" {
  start_build()
  wakes_after = each(1s, 30s, 59s)
  (made, _) = tasks.all(
    () => make(10, syntax.parse("arg is worker and not active"), :term, 1m),
    () => {
      _ = tasks.sleep(wakes_after)
      fake_linux.set_thread(20, 20, :asleep, switches: 1)
    },
  )

  expect made.contents.targets.map(target => Int(target.pid)) == [22]
}

test "a process can't write a target into the plan" {
  start_build()
  forged = "\ntarget 50 sleep started 50 device 1 inode 1\n"
  spawn(Task { pid: 23, name: forged, arguments: [forged], folder: "/srv/{forged}" })
  expect targets("pid is 20") == [20]
  expect targets("pid is 23") == [23]
}

test "a plan reads back, whatever bytes a process or a query holds" (bytes: List<u8>) {
  start_build()
  text = system.decode_file_name(bytes.filter(byte => byte != 0))
  spawn(Task { pid: 23, name: text, arguments: ["odd", text] })
  made = draft("arg is odd and arg is {words.quote(text)}")
  expect plan.parse(made.text) == made.contents
  expect made.contents.targets.map(target => (Int(target.pid), copy target.program.name))
    == [(23, text)]
}

test "the plan says when processes couldn't be read" {
  start_build()
  Fs.denied = ["/proc/20/stat"]
  expect draft("arg is worker").text.contains("# 1 process couldn't be read at all.")
}

test "there's no plan without the root, or with another namespace's /proc" {
  start_build()
  expect draft("active", root: 99) fails NoRoot { pid: 99 }
  unix.Process.own_pid = 2
  expect draft("active") fails machine.ForeignProc {}
}
