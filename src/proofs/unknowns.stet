// Why a property that can't be read never makes a process match.
part of matching

// Whether `seen` is `actual`, except that any of its properties may have been unreadable.
pub spec fn is_view_of(seen: Process, actual: Process) -> Bool {
  seen.pid == actual.pid
    and seen.name == actual.name
    and seen.age == actual.age
    and (seen.location is :unreadable(_) or seen.location == actual.location)
    and (seen.folder is :unreadable(_) or seen.folder == actual.folder)
    and (seen.arguments is :unreadable(_) or seen.arguments == actual.arguments)
    and (seen.activity is :unreadable(_) or seen.activity == actual.activity)
}

pub spec fn are_views_of(seen: Lineage, actual: Lineage) -> Bool {
  seen.size == actual.size
    and every at in 0..seen.size { is_view_of(seen[at].value, actual[at].value) }
}

// A process that matches would match whatever its unreadable properties, and those of its
// ancestors, really are.
pub proof fn unknowns_never_make_a_match(query: Query, seen: Lineage, actual: Lineage) {
  require are_views_of(seen, actual)
  claim if judge(query, seen) == :yes { judge(query, actual) == :yes }

  answer_stands(query, seen, actual, true)
}

proof fn answer_stands(query: Query, seen: Lineage, actual: Lineage, answer: Bool) {
  require are_views_of(seen, actual)
  claim if shows(seen, query, answer) { shows(actual, query, answer) }

  if seen.is_empty() { return }
  match query {
    :check(test) => test_stands(test, seen[0].value, actual[0].value)
    :parent(inner) => answer_stands(inner, seen[1..], actual[1..], answer)
    :ancestor(inner) => {
      prove every at in 0..seen.size - 1 {
        if shows(seen[1..][at..], inner, answer) { shows(actual[1..][at..], inner, answer) }
      } by {
        answer_stands(inner, seen[1..][at..], actual[1..][at..], answer)
      }
    }
    :negation(inner) => answer_stands(inner, seen, actual, not answer)
    :both(a, b) | :either(a, b) => {
      answer_stands(a, seen, actual, answer)
      answer_stands(b, seen, actual, answer)
    }
  }
}

proof fn test_stands(test: Test, seen: Process, actual: Process) {
  require is_view_of(seen, actual)
  claim judge_test(test, seen) == :unknown or judge_test(test, seen) == judge_test(test, actual)
}
