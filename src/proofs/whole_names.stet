// Why part of a name never matches, unless the operator wrote a wildcard, and nor does a name that
// a process gives itself.
part of matching

// No test that names one thing is passed by a process that has a longer or shorter name in its
// place, such as worker-2 for worker.
pub proof fn part_of_a_name_never_matches(test: Test, lineage: Lineage) {
  require judge(:check(test), lineage) == :yes
  claim not lineage.is_empty() and has_whole_name(test, lineage[0].value)

  if test is :argument_like(pattern)
      and is_literal(pattern)
      and lineage[0].arguments is :known(arguments) {
    prove every argument in arguments {
      if glob.matches_wildcard(pattern, argument) { argument == pattern }
    } by {
      literal_matches_itself(pattern, argument)
    }
  }
}

// Whether `program is` matches depends on the file alone.
pub proof fn own_name_never_makes_a_match(name: Text, a: Lineage, b: Lineage) {
  require not a.is_empty() and not b.is_empty() and a[0].location == b[0].location
  claim (judge(:check(:program_is(name)), a) == :yes)
    == (judge(:check(:program_is(name)), b) == :yes)
}

// `not program is NAME` only matches a process that's seen to go by other names.
pub proof fn own_name_is_spared(name: Text, lineage: Lineage) {
  require not name.has('/') and judge(:negation(:check(:program_is(name))), lineage) == :yes
  claim not lineage.is_empty()
    and lineage[0].name != name
    and lineage[0].arguments is :known(arguments)
    and (arguments.is_empty() or not ("/" + arguments[0]).ends_with("/" + name))
}

spec fn has_whole_name(test: Test, process: Process) -> Bool {
  match test {
    :argument_is(text) => process.arguments is :known(arguments) and arguments.has(text)
    :argument_like(text) =>
      process.arguments is :known(arguments) and (arguments.has(text) or not is_literal(text))
    :folder_is(name) => process.folder == :known(name)
    :folder_under(name) => process.folder is :known(path)
      and path.starts_with(name)
      and (path.size == name.size or name == "/" or path[name.size] == '/')
    :program_is(name) => process.location is :known(Location { path, .. })
      and path.ends_with(name)
      and (path.size == name.size or (not name.has('/') and path[path.size - name.size - 1] == '/'))
    :pid(_) | :age(_, _) | :stale | :active | :cpu(_, _) => true
  }
}

spec fn is_literal(pattern: [u8]) -> Bool {
  every byte in pattern { byte != '*' and byte != '?' and byte != '\\' }
}

proof fn literal_matches_itself(pattern: [u8], text: [u8]) {
  require is_literal(pattern)
  claim glob.matches_bytewise(pattern, text) == (pattern == text)

  if pattern.size > 0 and text.size > 0 { literal_matches_itself(pattern[1..], text[1..]) }
}
