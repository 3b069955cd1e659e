// Works out a process tree from a listing. The listing isn't made in an instant, so it may name a
// parent that has exited, or whose pid has gone to another process.
import ./procfs { Stat }

// Returns the root and all below it, with each process after its parent.
pub fn members(listing: Map<Int, Stat>, root: Int) -> List<Stat> {
  var children = Map<Int, List<Stat>>()
  for pid, stat in listing {
    if pid != root and has_parent(listing, stat) {
      children.get_or_insert(stat.parent, []).push(stat)
    }
  }

  var found: List<Stat> = [listing.get(root) else return []], next = 0
  while next < found.size {
    found.append(children.swap_remove(found[next].pid) else [])
    next += 1
  }

  found
}

// Returns the pids of the process and of all above it.
pub fn chain(listing: Map<Int, Stat>, pid: Int) -> Set<Int> {
  var found = Set<Int>(), next = pid
  while not found.has(next) {
    found.add(next)
    stat = listing.get(next) else break
    if has_parent(listing, stat) { next = stat.parent }
  }

  found
}

// A process that's younger than the child has only inherited the pid of the child's parent.
fn has_parent(listing: Map<Int, Stat>, child: Stat) -> Bool {
  listing.get(child.parent) is some(parent) and parent.started <= child.started
}
