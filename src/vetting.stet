// Vets a query before it goes in a plan. Negating a test that can never be true would match the
// very processes that it was meant to spare, so such a test is either mended or refused.
import io
import system
import ./query { Query, Test }
import ./words { quote }

pub data NeverTrue { reason: Text }

// The kernel reports paths with their links resolved, so this returns the query with its own
// resolved too. It fails at the first test that could never be true even then.
pub fn resolve_or_refuse(query: Query) -> Query {
  claim if succeeds { differs_only_in_paths(result, query) }

  match query {
    :check(test) => :check(vet_test(test))
    :parent(inner) => :parent(resolve_or_refuse(inner))
    :ancestor(inner) => :ancestor(resolve_or_refuse(inner))
    :negation(inner) => :negation(resolve_or_refuse(inner))
    :both(left, right) => :both(resolve_or_refuse(left), resolve_or_refuse(right))
    :either(left, right) => :either(resolve_or_refuse(left), resolve_or_refuse(right))
  }
}

pub spec fn differs_only_in_paths(a: Query, b: Query) -> Bool {
  match (a, b) {
    (:check(:folder_is(_)), :check(:folder_is(_))) => true
    (:check(:folder_under(_)), :check(:folder_under(_))) => true
    (:check(:program_is(_)), :check(:program_is(path))) if path.has('/') => true
    (:check(x), :check(y)) => x == y
    (:parent(x), :parent(y)) | (:ancestor(x), :ancestor(y)) | (:negation(x), :negation(y)) =>
      differs_only_in_paths(x, y)
    (:both(w, x), :both(y, z)) | (:either(w, x), :either(y, z)) =>
      differs_only_in_paths(w, y) and differs_only_in_paths(x, z)
    else => false
  }
}

fn vet_test(test: Test) -> Test {
  match test {
    :folder_is(path) => :folder_is(vet_folder(path))
    :folder_under(path) => :folder_under(vet_folder(path))
    :program_is("") => fail NeverTrue { reason: "the program's name is empty" }
    :program_is(path) if path.has('/') => :program_is(vet_program(path))
    else => test
  }
}

fn vet_folder(text: Str) -> Text {
  path = system.any_path(text)
  resolved = io.real_path(path)
  if io.stat(path)?.kind != :folder { fail NeverTrue { reason: "{quote(text)} isn't a folder" } }
  resolved
}

fn vet_program(text: Str) -> Text {
  path = system.any_path(text)
  resolved = io.real_path(path)
  if io.stat(path)?.kind != :file {
    fail NeverTrue { reason: "{quote(text)} isn't a regular file" }
  }

  if is_script(path) {
    fail NeverTrue {
      reason: "{quote(text)} is a script, whose program is its interpreter. Name it with `arg`",
    }
  }

  resolved
}

// A file that can't be read may still be a program that others can run.
fn is_script(file: Path) -> Bool {
  start = io.open(file).read_exact(0, 2) catch _ { return false }
  start is some(['#', '!'])
}
