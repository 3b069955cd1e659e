// The description of the processes that the operator is looking for.

pub type Query =
  | check(Test)
  | parent(Query)
  | ancestor(Query)
  | negation(Query)
  | both(Query, Query)
  | either(Query, Query)

pub fn Query.needs_activity(self) -> Bool {
  match self {
    :check(test) => test is :active | :cpu(_, _)
    :parent(inner) | :ancestor(inner) | :negation(inner) => inner.needs_activity()
    :both(left, right) | :either(left, right) => left.needs_activity() or right.needs_activity()
  }
}

// A question about one property of one process.
pub type Test =
  | pid(Pid)
  | age(Comparison, Age)
  | folder_is(Text)
  | folder_under(Text)
  | argument_is(Text)
  | argument_like(Text)
  | program_is(Text)  // a whole path, or else the whole of a file's name
  | stale
  | active
  | cpu(Comparison, percent: u32)

pub type Pid = Int where it > 0
pub type Age = Duration where it >= 0s

pub table Comparison | symbol: Str {
  above              | ">"
  below              | "<"
}
