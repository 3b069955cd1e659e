import ./procfs/stat_file { ThreadStat }

// Each row is a pid, its parent's, and its start time.
fn listing_of(rows: [(Int, Int, Int)]) -> Map<Int, Stat> {
  Map.of(rows, ((pid, parent, started)) => {
    (
      pid,
      Stat {
        pid,
        name: "",
        parent,
        started,
        cpu: 0s,
        thread_count: 1,
        stack: none,
        thread: ThreadStat { stage: :alive, is_killed: false, is_stopped: false },
      },
    )
  })
}

test "a tree has its root and all below it, parents first" {
  listing = listing_of([(1, 0, 0), (3, 40, 9), (10, 1, 1), (11, 1, 1), (20, 10, 2), (40, 20, 3)])
  expect members(listing, 10).map(stat => stat.pid) == [10, 20, 40, 3]
  expect members(listing, 99).is_empty()
  expect chain(listing, 40) == Set.of([40, 20, 10, 1])
}

test "a process that took a dead parent's pid doesn't adopt its children" {
  listing = listing_of([(10, 1, 1), (20, 10, 50), (30, 20, 5)])
  expect members(listing, 10).map(stat => stat.pid) == [10, 20]
}

// With so few values, listings often have ties, loops and missing parents.
type Small = Int where 0 <= it <= 5

test "a process is in a tree, once, if climbing from it reaches the root" (
  rows: List<(Small, Small, Small)>,
  root: Small,
) {
  listing = listing_of(rows.map(row => (Int(row.0), Int(row.1), Int(row.2))))
  found = members(listing, root)
  for pid, stat in listing {
    var above = stat
    for _ in 0..6 {
      parent = listing.get(above.parent) else break
      if above.pid != root and parent.started <= above.started { above = parent }
    }

    expect found.count(member => member.pid == pid) == if above.pid == root { 1 } else { 0 }
    expect chain(listing, pid).has(root) == (above.pid == root)
  }
}
