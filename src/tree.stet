// Works out a process tree from a listing. The listing isn't made in an instant, so it may name a
// parent that has exited, or whose pid has gone to another process.
import ./procfs/stat_file { Stat }

// Whether each process is listed under its own pid.
pub spec fn is_listing(listing: Map<Int, Stat>) -> Bool {
  every pid, stat in listing { stat.pid == pid }
}

pub spec fn is_child_of(child: Stat, parent: Stat) -> Bool {
  child.parent == parent.pid and child.started >= parent.started
}

// Returns the root and all below it, with each process after its parent.
pub fn members(listing: Map<Int, Stat>, root: Int) -> List<Stat> {
  proved require is_listing(listing)
  claim result.first() == listing.get(root)
  claim every stat in result { listing.get(stat.pid) == stat }

  // Nothing from outside the tree gets in.
  claim every at in 1..result.size {
    result[at].pid != root and any above in 0..at { is_child_of(result[at], result[above]) }
  }

  // No child of a member is left out.
  claim every parent in result {
    every _, stat in listing {
      if is_child_of(stat, parent) { result.has(stat) }
    }
  }

  var children = Map<Int, List<Stat>>()
  for pid, stat in listing {
    invariant are_grouped_by_parent(children, listing, root)
    invariant every other, child in listing {
      if not _rest.has(other) and other != root and has_parent(listing, child) {
        children.get(child.parent) is some(group) and group.has(child)
      }
    }

    if pid != root and has_parent(listing, stat) {
      children.get_or_insert(stat.parent, []).push(stat)
    }
  }

  var found: List<Stat> = [listing.get(root) else return []], next = 0
  while next < found.size {
    invariant are_grouped_by_parent(children, listing, root)
    invariant every stat in found { listing.get(stat.pid) == stat }
    invariant every at in 0..next { not children.has(found[at].pid) }
    invariant every other, child in listing {
      if other != root and has_parent(listing, child) {
        found.has(child) or (children.get(child.parent) is some(group) and group.has(child))
      }
    }

    found.append(children.swap_remove(found[next].pid) else [])
    next += 1
  }

  found
}

spec fn are_grouped_by_parent(
  children: Map<Int, List<Stat>>,
  listing: Map<Int, Stat>,
  root: Int,
) -> Bool {
  every parent, group in children {
    every child in group {
      listing.get(child.pid) == child
        and child.pid != root
        and listing.get(parent) is some(above)
        and is_child_of(child, above)
    }
  }
}

// Returns the pids of the process and of all above it.
pub fn chain(listing: Map<Int, Stat>, pid: Int) -> Set<Int> {
  proved require is_listing(listing)
  claim result.has(pid)

  // It goes all the way up.
  claim every below in result {
    if listing.get(below) is some(child)
        and listing.get(child.parent) is some(parent)
        and is_child_of(child, parent) {
      result.has(parent.pid)
    }
  }

  // It has nothing but parents besides.
  claim every above in result {
    above == pid or any below in result { listing.get(below)?.parent == above }
  }

  var found = Set<Int>(), next = pid
  while not found.has(next) {
    invariant next == pid
      or (found.has(pid) and any below in found { listing.get(below)?.parent == next })
    invariant every below in found {
      if listing.get(below) is some(child) and has_parent(listing, child) {
        found.has(child.parent) or child.parent == next
      }
    }

    invariant every above in found {
      above == pid or any below in found { listing.get(below)?.parent == above }
    }

    found.add(next)
    stat = listing.get(next) else break
    if has_parent(listing, stat) { next = stat.parent }
  }

  found
}

// A process that's younger than the child has only inherited the pid of the child's parent.
fn has_parent(listing: Map<Int, Stat>, child: Stat) -> Bool {
  listing.get(child.parent) is some(parent) and parent.started <= child.started
}
