import ./samples { hidden, lineage_of, running, worker }

fn on_worker(test: Test) -> Verdict { judge(:check(test), lineage_of([worker()])) }

test on_worker {
  :pid(30)                        => :yes
  :pid(3)                         => :no
  :age(:above, 9m)                => :yes
  :age(:above, 10m)               => :no
  :age(:below, 10m)               => :no
  :age(:below, 11m)               => :yes
  :folder_is("/srv/app")          => :yes
  :folder_is("/srv")              => :no
  :folder_under("/")              => :yes
  :folder_under("/srv")           => :yes
  :folder_under("/srv/app")       => :yes
  :folder_under("/srv/ap")        => :no
  :folder_under("/srv/app/logs")  => :no
  :argument_is("worker.py")       => :yes
  :argument_is("worker")          => :no
  :argument_is("worker*")         => :no
  :argument_like("--queue=*")     => :yes
  :argument_like("w?rker.py")     => :yes
  :argument_like("worker")        => :no
  :argument_like("worker*mail")   => :no
  :argument_like(`worker\.py`)    => :yes
  :argument_like(`worker\*`)      => :no
  :program_is("python3")          => :yes
  :program_is("/usr/bin/python3") => :yes
  :program_is("python")           => :no
  :program_is("thon3")            => :no
  :program_is("/bin/python3")     => :no
  :stale                          => :no
  :active                         => :yes
  :cpu(:above, 24)                => :yes
  :cpu(:above, 25)                => :no
  :cpu(:below, 25)                => :no
  :cpu(:below, 26)                => :yes
}

test "a test of an unreadable property is unknown, and so is its negation" (test: Test) {
  if test is :pid(_) | :age(_, _) { return }
  expect judge(:check(test), lineage_of([hidden(30)])) == :unknown
  expect judge(:negation(:check(test)), lineage_of([hidden(30)])) == :unknown
}

// Judges a process whose name is python3, and whose file is python3.11.
fn on_python(name: Str, command: Str?) -> Verdict {
  arguments: Reading<List<Text>> = if command is some(line) {
    :known(line.split(' ').map(word => copy word))
  } else {
    :unreadable(:empty)
  }

  process = Process {
    ..worker(),
    location: :known(Location { path: "/usr/bin/python3.11" }),
    arguments,
  }

  judge(:check(:program_is(name)), lineage_of([process]))
}

test on_python {
  "python3", some("x")       => :unknown
  "py", some("py x")         => :unknown
  "py", some("/bin/py")      => :unknown
  "py", none                 => :unknown
  "py", some("x py")         => :no
  "py", some("/bin/spy")     => :no
  "py", some("/py/x")        => :no
  "python3.11", some("x")    => :yes
  "python3.11", none         => :yes
  "/bin/py", some("/bin/py") => :no
  "/bin/py", none            => :no
}

// Returns a query that has this verdict on `hidden(30)`.
table giving(verdict: Verdict) -> Query {
  :yes     => :check(:pid(30))
  :no      => :check(:pid(31))
  :unknown => :check(:active)
}

table rank(verdict: Verdict) -> Int {
  :no      => 0
  :unknown => 1
  :yes     => 2
}

test "`and` takes the worse answer, `or` the better one, and `not` turns it over" {
  a = each(Verdict.all)
  b = each(Verdict.all)
  lineage = lineage_of([hidden(30)])
  expect rank(judge(:both(giving(a), giving(b)), lineage)) == min(rank(a), rank(b))
  expect rank(judge(:either(giving(a), giving(b)), lineage)) == max(rank(a), rank(b))
  expect rank(judge(:negation(giving(a)), lineage)) == 2 - rank(a)
}

fn runs(name: Str) -> Query { :check(:program_is(name)) }

test "parent looks one step up, and ancestor as far as the root" {
  lineage = lineage_of([worker(), running(20, "sh"), running(10, "make")])
  expect judge(:parent(runs("sh")), lineage) == :yes
  expect judge(:parent(runs("make")), lineage) == :no
  expect judge(:parent(:parent(runs("make"))), lineage) == :yes
  expect judge(:ancestor(runs("make")), lineage) == :yes
  expect judge(:ancestor(runs("python3")), lineage) == :no
  expect judge(:ancestor(:both(runs("sh"), :check(:pid(10)))), lineage) == :no
}

test "the root's parent is unknown, and it has no ancestor in the tree" {
  root = lineage_of([worker()])
  expect judge(:parent(runs("sh")), root) == :unknown
  expect judge(:negation(:parent(runs("sh"))), root) == :unknown
  expect judge(:ancestor(runs("sh")), root) == :no
}

test "a hidden ancestor might be the one" {
  lineage = lineage_of([worker(), hidden(20), running(10, "make")])
  expect judge(:negation(:ancestor(runs("sshd"))), lineage) == :unknown
  expect judge(:ancestor(runs("make")), lineage) == :yes
}

test "nested ancestors are judged promptly in a deep tree" {
  lineage = lineage_of(List.filled_by(200, at => running(300 - at, "sh")))
  var query = runs("make")
  for _ in 0..6 { query = :ancestor(:both(runs("sh"), query)) }
  expect judge(query, lineage) == :no
}
