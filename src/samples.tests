// Processes for the tests of the modules that don't touch the machine.
import ./process { Activity, Location, Process, Program }

// A ten-minute-old Python worker in /srv/app, which used a quarter of a core.
pub fn worker() -> Process {
  Process {
    pid: 30,
    started: 3000,
    name: "python3",
    age: 10m,
    program: :known(Program { name: "python3", device: 8, inode: 300 }),
    location: :known(Location { path: "/usr/bin/python3" }),
    folder: :known("/srv/app"),
    arguments: :known(["python3", "worker.py", "--queue=mail"]),
    activity: :known(Activity { watched: 1s, cpu: 250ms, has_run: true }),
  }
}

// An idle process that runs /usr/bin/NAME with no arguments.
pub fn running(pid: Int, name: Str) -> Process {
  Process {
    ..worker(),
    pid,
    name,
    program: :known(Program { name, device: 8, inode: pid }),
    location: :known(Location { path: "/usr/bin/{name}" }),
    arguments: :known([name]),
    activity: :known(Activity { watched: 1s, cpu: 0s, has_run: false }),
  }
}

// A process of which nothing can be read but its pid, name and age.
pub fn hidden(pid: Int) -> Process {
  Process {
    ..running(pid, "secret"),
    program: :unreadable(:denied),
    location: :unreadable(:denied),
    folder: :unreadable(:denied),
    arguments: :unreadable(:denied),
    activity: :unreadable(:denied),
  }
}

pub fn lineage_of(processes: [Process]) -> List<Frozen<Process>> {
  processes.map(each_one => Frozen.of(each_one))
}
