// What a query means, as README.md defines it. This shares no code with `judge`, which is proved to
// agree with it.
part of matching

// Whether what was seen of the lineage establishes that the query has this answer. Nothing is
// established by the mere lack of evidence for the other answer.
pub spec fn shows(lineage: Lineage, query: Query, answer: Bool) -> Bool {
  if lineage.is_empty() { return false }
  above = lineage[1..]
  match query {
    :check(test) => can_tell(test, lineage[0].value) and passes(test, lineage[0].value) == answer
    :parent(inner) => shows(above, inner, answer)
    :ancestor(inner) if answer => any at in 0..above.size { shows(above[at..], inner, true) }
    :ancestor(inner) => every at in 0..above.size { shows(above[at..], inner, false) }
    :negation(inner) => shows(lineage, inner, not answer)
    :both(a, b) if answer => shows(lineage, a, true) and shows(lineage, b, true)
    :both(a, b) => shows(lineage, a, false) or shows(lineage, b, false)
    :either(a, b) if answer => shows(lineage, a, true) or shows(lineage, b, true)
    :either(a, b) => shows(lineage, a, false) and shows(lineage, b, false)
  }
}

spec fn can_tell(test: Test, process: Process) -> Bool {
  match test {
    :pid(_) | :age(_, _) => true
    :folder_is(_) | :folder_under(_) => process.folder is :known(_)
    :argument_is(_) | :argument_like(_) => process.arguments is :known(_)
    :program_is(name) => process.location is :known(_)
      and (name.has('/') or passes(test, process) or has_only_other_names(process, name))
    :stale => process.location is :known(_)
    :active | :cpu(_, _) => process.activity is :known(_)
  }
}

spec fn has_only_other_names(process: Process, name: [u8]) -> Bool {
  process.name != name
    and process.arguments is :known(arguments)
    and (arguments.is_empty() or (arguments[0] != name and not arguments[0].ends_with("/" + name)))
}

spec fn passes(test: Test, process: Process) -> Bool {
  match test {
    :pid(pid) => process.pid == pid
    :age(:above, limit) => process.age > limit
    :age(:below, limit) => process.age < limit
    :folder_is(path) => process.folder is :known(folder) and folder == path
    :folder_under(top) => process.folder is :known(folder)
      and (folder == top or folder.starts_with(if top == "/" { "/" } else { top + "/" }))
    :argument_is(text) => process.arguments is :known(arguments)
      and any argument in arguments { argument == text }
    :argument_like(pattern) => process.arguments is :known(arguments)
      and any argument in arguments { glob.matches_wildcard(pattern, argument) }
    :program_is(name) => process.location is :known(Location { path, .. })
      and if name.has('/') { path == name } else { path.ends_with("/" + name) }
    :stale => process.location is :known(location) and location.is_stale
    :active => process.activity is :known(activity) and activity.has_run
    :cpu(:above, percent) => process.activity is :known(activity)
      and activity.cpu.micros() * 100 > activity.watched.micros() * percent
    :cpu(:below, percent) => process.activity is :known(activity)
      and activity.cpu.micros() * 100 < activity.watched.micros() * percent
  }
}
