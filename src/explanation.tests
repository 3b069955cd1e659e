import ./samples { hidden, lineage_of, running, worker }

fn explained(text: Str, processes: [Process]) -> Text {
  explain(syntax.parse(text), lineage_of(processes)).join("\n")
}

test "each test is shown with its answer and what was seen" {
  query = "age > 1h and not folder under /tmp and (arg is worker or program is python3 or cpu > 5%)"
  expect explained(query, [worker()]) == """
    no       age > 1h  (it's 10m old)
    yes      not folder under /tmp  (it's in /srv/app)
    yes      any of:
    no         arg is worker  (it has python3 worker.py --queue=mail)
    yes        program is python3  (it runs /usr/bin/python3)
    yes        cpu > 5%  (it ran, and used 250ms of CPU time in 1s)
    """
}

test "an unknown answer says what couldn't be read" {
  expect explained("not (pid is 30 and folder is /srv)", [hidden(30)]) == """
    unknown  not:
    unknown    all of:
    yes          pid is 30  (it's 30)
    unknown      folder is /srv  (unreadable: access was denied)
    """
}

test "a name that isn't the file's is shown beside the file" {
  python = Process { ..worker(), location: :known(Location { path: "/usr/bin/python3.11" }) }
  expect explained("not program is python3 and program is python3.11", [python]) == """
    unknown  not program is python3  (it goes by python3, but runs /usr/bin/python3.11)
    yes      program is python3.11  (it runs /usr/bin/python3.11)
    """

  expect explained("program is py", [Process { ..python, arguments: :known(["bin/py"]) }])
    == "unknown  program is py  (it goes by bin/py, but runs /usr/bin/python3.11)"
  expect explained("program is py", [Process { ..python, arguments: :unreadable(:denied) }])
    == "unknown  program is py  (it goes by python3 and runs /usr/bin/python3.11, "
      + "but its command line is unreadable: access was denied)"
}

test "a stale program is shown with its ending, which is outside any quotes" {
  (location, shown) = each(
    (Location { path: "/usr/sbin/web", is_stale: true }, "/usr/sbin/web (deleted)"),
    (Location { path: "/my app/web", is_stale: true }, `"/my app/web" (deleted)`),
    (Location { path: "/usr/sbin/web" }, "/usr/sbin/web"),
  )

  web = Process { ..worker(), location: :known(location) }
  expect describe(lineage_of([web]))[1] == "program  {shown}"
  expect explained("program is web", [web]) == "yes      program is web  (it runs {shown})"
  expect explained("stale", [web])
    == "{if location.is_stale { "yes" } else { "no " }}      stale  (it runs {shown})"
  expect explained("program is python3", [web])
    == "unknown  program is python3  (it goes by python3, but runs {shown})"
}

test "parentage names the relative that decided it" {
  query = "parent not active and ancestor program is make and ancestor program is sshd"
    + " and ancestor pid is 5"
  expect explained(query, [worker(), running(20, "sh"), hidden(15), running(10, "make")]) == """
    yes      parent 20 sh:
    yes        not active  (it didn't run in 1s)
    yes      ancestor 10 make:
    yes        program is make  (it runs /usr/bin/make)
    unknown  ancestor 15 secret:
    unknown    program is sshd  (unreadable: access was denied)
    no       ancestor pid is 5  (it's under 20 sh, 15 secret, 10 make)
    """
}

test "the root has no relatives in the tree" {
  expect explained("parent active and ancestor active", [worker()]) == """
    unknown  parent active  (outside the tree)
    no       ancestor active  (it's the root)
    """
}

test "a description has the whole command line, with its words apart" {
  process = Process { ..worker(), arguments: :known(["sh", "-c", "a b\n"]), age: 90.5s }
  expect describe(lineage_of([process, running(20, "sh")])).join("\n")
    == `command  sh -c "a b\x0a"`
      + "\nprogram  /usr/bin/python3\nfolder   /srv/app\nage      1m30s\nparent   20 sh"
}

type Link = ancestor | not_ancestor | ancestor_parent | ancestor_and | ancestor_or

// Work that multiplied with each link would take hours.
test "any nest of relatives is judged and explained in time" (links: [Link; 12], test: Test) {
  var query = Query.check(test)
  for link in links {
    query = match link {
      :ancestor => :ancestor(query)
      :not_ancestor => :negation(:ancestor(query))
      :ancestor_parent => :ancestor(:parent(query))
      :ancestor_and => :ancestor(:both(:check(test), query))
      :ancestor_or => :ancestor(:either(query, :check(test)))
    }
  }

  lineage = lineage_of(List.filled_by(50, at => running(100 - at, "sh")))
  expect explain(query, lineage)[0].starts_with(judge(query, lineage).name)
}
