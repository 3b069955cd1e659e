// Follows a process's links to its program and its folder, and works out where a stale program was.
// This is the only module that may follow a link wherever it leads.
import file_details
import io
import ../process { Location, Program, Reading, stale_ending }
import ./failures { reason_for }
import ./mappings
import ./stat_file { Stat }

internal fn read_program(process: Stat) -> Reading<Program> {
  claim if result is :known(program) {
    last file_details.metadata returned found
      and found is some(file)
      and program.name == process.name
      and program.device == file.device
      and program.inode == file.inode
      and program.stack == process.stack
  }

  link: Path = "/proc/{process.pid}/exe"
  found = file_details.metadata(link.any_links(), true) catch e {
    return :unreadable(reason_for(e))
  }

  file = found else return :unreadable(:missing)
  :known(Program {
    name: process.name,
    device: file.device,
    inode: file.inode,
    stack: process.stack,
  })
}

internal fn read_location(pid: Int, reading: Reading<Program>) -> Reading<Location> {
  // A known path is the link's, or else what the mappings show for this program.
  claim if result is :known(location) {
    (not location.is_stale and last read_link returned path and path == :known(location.path))
      or (reading is :known(program)
        and last io.read returned maps
        and result == mappings.locate(program, maps))
  }

  program = match reading {
    :known(found) => found
    :unreadable(reason) => return :unreadable(reason)
  }

  match read_link("/proc/{pid}/exe") {
    :known(path) => {
      is_marked = is_marked_deleted(pid, program, path) catch e {
        return :unreadable(reason_for(e))
      }

      if not is_marked { return :known(Location { path }) }
    }
    :unreadable(:missing) => {}
    :unreadable(reason) => return :unreadable(reason)
  }

  // The link still has the path, but `file_details.link_target` is denied in /proc.
  maps = io.read("/proc/{pid}/maps") catch e { return :unreadable(reason_for(e)) }
  mappings.locate(program, maps)
}

// The ending isn't Linux's if the file really has that name, here or in the process's container.
fn is_marked_deleted(pid: Int, program: Program, shown: Str) -> Bool {
  shown.ends_with(stale_ending)
    and not is_file_at(program, "/", shown)
    and not is_file_at(program, "/proc/{pid}/root", shown)
}

fn is_file_at(program: Program, root: Path, path: Str) -> Bool {
  place = root.inside(path.trim_prefix("/")) else return false

  // The ending can make a name longer than any file's.
  found = file_details.metadata(place.any_links(), false) catch io.Error { reason: :invalid, .. } {
    return false
  }

  found is some(file) and file.device == program.device and file.inode == program.inode
}

// The path is missing once the file has no name left. If it was deleted but has another hard link,
// the path has Linux's ending.
internal fn read_link(link: Path) -> Reading<Text> {
  claim if result is :known(known) { last io.real_path returned real and real == known }

  path = io.real_path(link.any_links()) catch e { return :unreadable(reason_for(e)) }
  :known(path)
}
