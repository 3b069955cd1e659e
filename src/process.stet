// What was seen of a process. Nothing here touches the machine.

// A property of a process, or the reason that it couldn't be read.
pub type Reading<T> = known(T) | unreadable(Reason)

pub table Reason | explanation: Str {
  denied         | "access was denied"
  missing        | "it has been deleted, or can't be reached from here"
  empty          | "the kernel shows none"
  unsteady       | "it changed while it was being read"
  not_watched    | "the process wasn't watched from start to finish"
  failed         | "reading it failed"
}

// The program that a process runs. The file is named by its device and inode, which stay the same
// if it's renamed or deleted. The kernel's name for the process tells apart commands that share a
// file, and some scripts that share an interpreter: not those that are run through `env`, or whose
// names begin with the same 15 bytes.
pub data Program { name: Text, device: Int, inode: Int }

// What a process did while it was watched. `cpu` is the total of its threads.
pub data Activity { watched: Duration, cpu: Duration, has_run: Bool }

// `started` counts the kernel's ticks since boot. With `pid`, it names one process of that boot.
pub data Process {
  pid: Int,
  started: Int,
  name: Text,
  age: Duration,
  program: Reading<Program>,
  program_path: Reading<Text>,
  folder: Reading<Text>,
  arguments: Reading<List<Text>>,
  activity: Reading<Activity>,
}

// A process, and then its parent, and so on up to the root of the tree.
pub type Lineage = [Frozen<Process>]
