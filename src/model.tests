// A small machine, and what README.md says about it. This shares no code with the program.
import ./fake_linux { Task, ThreadState }

// Each name is part of another, and so is each folder.
pub type Name = job | job2 | myjob

pub table Folder | path: Str {
  app            | "/srv/app"
  app_old        | "/srv/app-old"
  logs           | "/srv/app/logs"
}

pub type Secret = nothing | cwd | cmdline | exe
pub type Slot = Int where 0 <= it <= 4

// Where a job shows a name of its own choosing.
pub type Alias = nowhere | as_name(Name) | as_word(Name) | as_path(Name)

// Why a job that isn't busy doesn't run.
pub table Rest | state: ThreadState | is_stopped: Bool {
  asleep       | :asleep            | false
  suspended    | :stopped           | true
  debugged     | :traced            | true
}

pub data Traits {
  program: Name,
  is_stale: Bool,
  alias: Alias,
  argument: Name,
  folder: Folder,
  is_busy: Bool,
  rest: Rest,
  secret: Secret,
}

pub fn Traits.is_stopped(self) -> Bool { not @is_busy and @rest.is_stopped }

fn Traits.shown_name(self) -> Name {
  if @alias is :as_name(name) { name } else { @program }
}

fn Traits.first_word(self) -> Text {
  match @alias {
    :as_word(name) => name.name
    :as_path(name) => "/opt/{name.name}"
    else => "run"
  }
}

pub data Job { parent: Int, started: Int, traits: Traits, execs: Int = 0 }

// The jobs by pid. The tree's root is 10.
pub type Machine = Map<Int, Job>

pub const root = 10

pub fn Job.task(self, pid: Int) -> Task {
  Task {
    pid,
    parent: @parent,
    started: @started,
    program: "/bin/{@traits.program.name}",
    is_stale: @traits.is_stale,
    name: @traits.shown_name().name,
    arguments: [@traits.first_word(), @traits.argument.name],
    folder: @traits.folder.path,
    state: if @traits.is_busy { :runnable } else { @traits.rest.state },
    stack: 7000 + @execs,
  }
}

// Returns none if the job isn't in the tree.
pub fn line_to_root(machine: Machine, pid: Int) -> List<Traits>? {
  job = try machine.get(pid)
  if pid == root { return [job.traits] }
  if (try machine.get(job.parent)).started > job.started { return none }
  [job.traits] + try line_to_root(machine, job.parent)
}

pub type Question =
  | program_is(Name)
  | arg_is(Name)
  | arg_starts_with(Name)
  | folder_is(Folder)
  | folder_under(Folder)
  | stale
  | active
  | parent(Question)
  | ancestor(Question)
  | negation(Question)
  | both(Question, Question)
  | either(Question, Question)

// Has only the parentheses that are needed. `binding` is 0 beside `or`, 1 beside `and`, and 2 after
// a word such as `not`.
pub fn Question.spelled(self, binding: Int = 0) -> Text {
  match self {
    :program_is(name) => "program is {name.name}"
    :arg_is(name) => "arg is {name.name}"
    :arg_starts_with(name) => "arg like {name.name}*"
    :folder_is(folder) => "folder is {folder.path}"
    :folder_under(folder) => "folder under {folder.path}/"
    :stale => "stale"
    :active => "active"
    :parent(inner) => "parent {inner.spelled(2)}"
    :ancestor(inner) => "ancestor {inner.spelled(2)}"
    :negation(inner) => "not {inner.spelled(2)}"
    :both(a, b) if binding <= 1 => "{a.spelled(1)} and {b.spelled(1)}"
    :either(a, b) if binding == 0 => "{a.spelled()} or {b.spelled()}"
    :both(_, _) | :either(_, _) => "({@spelled()})"
  }
}

// With answers in this order, `and` takes the lesser, and `or` the greater.
pub const no = -1
pub const unknown = 0
pub const yes = 1

pub fn Question.answer(self, line: [Traits]) -> Int {
  job = line.first() else return unknown
  match self {
    :program_is(name) if job.program == name => job.unless_secret(:exe, true)
    :program_is(name) => match job.alias {
      :as_name(alias) | :as_word(alias) | :as_path(alias) if alias == name => unknown
      else => if job.secret is :exe | :cmdline { unknown } else { no }
    }
    :arg_is(name) => job.unless_secret(:cmdline, job.has_word(name))
    :arg_starts_with(name) =>
      job.unless_secret(:cmdline, job.has_word(name) or (name == :job and job.has_word(:job2)))
    :folder_is(folder) => job.unless_secret(:cwd, job.folder == folder)
    :folder_under(folder) =>
      job.unless_secret(:cwd, job.folder == folder or (folder == :app and job.folder == :logs))
    :stale => job.unless_secret(:exe, job.is_stale)
    :active => if job.is_busy { yes } else { no }
    :parent(inner) => inner.answer(line[1..])
    :ancestor(inner) =>
      List.filled_by(line.size - 1, at => inner.answer(line[at + 1..])).max() else no
    :negation(inner) => -inner.answer(line)
    :both(a, b) => min(a.answer(line), b.answer(line))
    :either(a, b) => max(a.answer(line), b.answer(line))
  }
}

fn Traits.has_word(self, name: Name) -> Bool { @argument == name or @alias == :as_word(name) }

fn Traits.unless_secret(self, file: Secret, is_true: Bool) -> Int {
  if @secret == file { unknown } else if is_true { yes } else { no }
}

// Returns the answers that it could have if one test came out differently.
pub fn Question.nearby_answers(self, line: [Traits]) -> List<Int> {
  match self {
    :negation(inner) => inner.nearby_answers(line).map(answer => -answer)
    :both(a, b) => a.nearby_answers(line).map(answer => min(answer, b.answer(line)))
      + b.nearby_answers(line).map(answer => min(answer, a.answer(line)))
    :either(a, b) => a.nearby_answers(line).map(answer => max(answer, b.answer(line)))
      + b.nearby_answers(line).map(answer => max(answer, a.answer(line)))
    else => [no, yes]
  }
}

pub fn is_target(machine: Machine, pid: Int, question: Question) -> Bool {
  line_to_root(machine, pid) is some(line)
    and question.answer(line) == yes
    and line[0].secret != :exe
}

pub fn is_near_miss(machine: Machine, pid: Int, question: Question) -> Bool {
  line = line_to_root(machine, pid) else return false
  not is_target(machine, pid, question)
    and (question.answer(line) != no or question.nearby_answers(line).has(yes))
}

// Returns the word that a target's line in the report begins with.
pub fn outcome(planned: Machine, current: Machine, pid: Int, question: Question) -> Text {
  job = current.get(pid) else return "gone"
  is_same = job.started == planned[pid].started
    and job.execs == planned[pid].execs
    and job.traits.program == planned[pid].traits.program
    and job.traits.shown_name() == planned[pid].traits.shown_name()
  has_root = current.get(root)?.started == planned[root].started
  if is_same and has_root and is_target(current, pid, question) { "signaled" } else { "changed" }
}

pub type Fate = exits | is_spared | is_followed_up

// For a target that was sent the first signal on the machine `before`, which is `after` once the
// wait is over.
pub fn fate(before: Machine, after: Machine, pid: Int, question: Question) -> Fate {
  was = before[pid]
  job = after.get(pid) else return :exits
  if job.started != was.started { return :exits }

  is_same = job.execs == was.execs
    and job.traits.program == was.traits.program
    and job.traits.shown_name() == was.traits.shown_name()

  // Its place in the tree, its ancestors and its activity stay as they were.
  var judged = copy before
  judged[pid] = Job { ..was, traits: Traits { ..job.traits, is_busy: was.traits.is_busy } }
  if is_same and is_target(judged, pid, question) { :is_followed_up } else { :is_spared }
}
