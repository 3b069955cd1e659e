// What was seen of a process. Nothing here touches the machine.

// A property of a process, or the reason that it couldn't be read.
pub type Reading<T> = known(T) | unreadable(Reason)

pub table Reason | explanation: Str {
  denied         | "access was denied"
  missing        | "it has been deleted, or can't be reached from here"
  empty          | "the kernel shows none"
  ambiguous      | "what the kernel shows is ambiguous"
  unsteady       | "it changed while it was being read"
  not_watched    | "the process wasn't watched from start to finish"
  failed         | "reading it failed"
}

// The program that a process runs. The file is named by its device and inode, which stay the same
// if it's renamed or deleted. The kernel's name for the process tells apart commands that share a
// file.
//
// `stack` is the address at which the process's stack begins. Linux picks that at random in each
// exec, so it tells apart two runs of one file, such as two scripts. It's none if the kernel
// doesn't show it, or a plan doesn't give it.
pub data Program { name: Text, device: Int, inode: Int, stack: Int? = none }

// The kernel shows no stack in the middle of an exec, so losing one is a change too.
pub fn Program.is_still(self, earlier: Program) -> Bool {
  self == Program { ..earlier, stack: earlier.stack else @stack }
}

// Where a program's file is. If it's stale, the file has been deleted or replaced, and this is
// where it was.
pub data Location { path: Text, is_stale: Bool = false }

// What Linux shows after the path of a stale program.
pub const stale_ending = " (deleted)"

// What a process did while it was watched. `cpu` is the total of its threads.
pub data Activity { watched: Duration, cpu: Duration, has_run: Bool }

// `started` counts the kernel's ticks since boot. With `pid`, it names one process of that boot.
pub data Process {
  pid: Int,
  started: Int,
  name: Text,
  age: Duration,
  is_stopped: Bool = false,  // by a signal or a debugger
  program: Reading<Program>,
  location: Reading<Location>,
  folder: Reading<Text>,
  arguments: Reading<List<Text>>,
  activity: Reading<Activity>,
}

// A process, and then its parent, and so on up to the root of the tree.
pub type Lineage = [Frozen<Process>]
