// Looks at every process in a tree.
import tasks
import unix
import ./activity { Sample, Window }
import ./process { Activity, Process, Reading }
import ./procfs/inspection
import ./procfs/liveness
import ./procfs/machine
import ./procfs/sampling
import ./procfs/stat_file { Stat }
import ./tree

pub type Survey {
  pub readonly root: Int,

  // The processes of the tree by pid, with the root first and each one after its parent.
  pub readonly members: Map<Int, Frozen<Process>>,

  // The parent of each member but the root.
  parents: Map<Int, Int>,

  // This program's own process, and a set of that and all that it runs under.
  pub readonly own_pid: Int,
  pub readonly callers: Set<Int>,

  // How many processes on the machine couldn't be read, and so couldn't be placed in or out of the
  // tree.
  pub readonly hidden: Int,
}
  claim @callers.has(@own_pid)
  claim every pid, member in @members { member.pid == pid and @parents.has(pid) == (pid != @root) }

  // A parent is a member too, and isn't a younger process that has taken the parent's pid.
  claim every pid, parent in @parents {
    @members.get(pid) is some(below)
      and @members.get(parent) is some(above)
      and above.started <= below.started
  }

pub data Interrupted {}

// How each process of a tree stood at the start of a watch, by pid.
pub type Samples = Map<Int, Reading<Sample>>

// Samples the tree, and then waits out the window. Without one, it does neither.
pub fn watch(root: Int, window: Window?) -> Samples {
  var samples = Samples()
  time = window else return samples
  for listed in tree.members(list_processes().0, root) {
    samples[listed.pid] = sampling.sample(listed.pid)
  }

  if tasks.sleep(time) != :woke { fail Interrupted {} }
  samples
}

// Each process's activity is measured since the `earlier` samples. The survey has no members if the
// root isn't running.
pub fn look(root: Int, earlier: Samples = Map()) -> Survey {
  claim if succeeds { result.root == root }

  // Each member's start time and parent are those of the latest listing.
  claim if succeeds {
    last list_processes returned listed
      and agrees_with(result, listed.0)
      and last unix.Process.pid returned own
      and result.own_pid == own
      and result.callers == tree.chain(listed.0, own)
  }

  // Each member has the properties that were read of it.
  claim if succeeds {
    every _, member in result.members {
      any inspection.inspect(_) returned sighting {
        sighting is :running(process)
          and member.value == Process { ..process, activity: member.activity }
      }
    }
  }

  // No process is left out for being unreadable without being counted.
  claim if succeeds {
    last list_processes returned listed
      and result.hidden
        == listed.1 + inspection.inspect.calls.count(call => call.result is :hidden(_))
  }

  (listing, hidden) = list_processes()
  own_pid = unix.Process.pid()
  callers = tree.chain(listing, own_pid)
  var survey = Survey { root, members: Map(), parents: Map(), own_pid, callers, hidden }
  for listed in tree.members(listing, root) {
    invariant agrees_with(survey, listing) and survey.own_pid == own_pid
    invariant survey.hidden
      == hidden + inspection.inspect.calls.count(call => call.result is :hidden(_))
    invariant every _, member in survey.members {
      any inspection.inspect(_) returned sighting {
        sighting is :running(process)
          and member.value == Process { ..process, activity: member.activity }
      }
    }

    // If its parent has exited since the listing, it has been orphaned.
    if listed.pid != root and not survey.members.has(listed.parent) { continue }

    measured: Reading<Activity> = if earlier.get(listed.pid) is some(before) {
      activity.between(before, sampling.sample(listed.pid))
    } else {
      :unreadable(:not_watched)
    }

    inspected = inspection.inspect(listed.pid)
    if inspected is :hidden(_) { survey.hidden += 1 }
    :running(process) = inspected else continue
    if process.started != listed.started { continue }

    survey.members[listed.pid] = Frozen.of(Process { ..process, activity: measured })
    if listed.pid != root { survey.parents[listed.pid] = listed.parent }
  }

  survey
}

spec fn agrees_with(survey: Survey, listing: Map<Int, Stat>) -> Bool {
  every pid, member in survey.members {
    listing.get(pid) is some(stat)
      and member.started == stat.started
      and (pid == survey.root or survey.parents.get(pid) == stat.parent)
  }
}

fn list_processes() -> (Map<Int, Stat>, Int) {
  claim if succeeds { tree.is_listing(result.0) }
  claim if succeeds {
    result.1 == liveness.stat.calls.count(call => call.result is :hidden(_))
  }

  claim if succeeds {
    every _, listed in result.0 {
      any liveness.stat(_) returned sighting { sighting == :running(listed) }
    }
  }

  var listing = Map<Int, Stat>(), hidden = 0
  for pid in machine.list_pids() {
    match liveness.stat(pid) {
      :running(stat) => listing[pid] = stat
      :gone => {}
      :hidden(_) => hidden += 1
    }
  }

  (listing, hidden)
}

// Returns the member that has this pid and start time.
pub fn Survey.find(self, pid: Int, started: Int) -> Frozen<Process>? {
  member = try @members.get(pid)
  if member.started == started { member } else { none }
}

// Returns the process, followed by the ancestors that its pid had in the survey, up to the root.
pub fn Survey.lineage(self, take process: Frozen<Process>) -> List<Frozen<Process>> {
  proved require @members.has(process.pid)
  claim result.size > 0 and result[0] == process and result[result.size - 1].pid == @root
  claim every at in 1..result.size {
    @parents.get(result[at - 1].pid) is some(parent) and @members.get(parent) == result[at]
  }

  var pid = process.pid, lineage: List<Frozen<Process>> = [process]
  while @parents.get(pid) is some(parent) {
    lineage.push(@members.get(parent) else panic("a member's parent is a member"))
    pid = parent
  }

  lineage
}
