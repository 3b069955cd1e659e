// Finds a program in /proc/PID/maps, which lists the files in a process's memory.
import system
import ../process { Location, Program, Reading, stale_ending }

data Mapping { device: [u8], inode: Int, shown: [u8] }

internal fn locate(program: Program, maps: [u8]) -> Reading<Location> {
  // The path is never that of another inode, such as a library's.
  claim if result is :known(_) {
    any line in maps.parts('\n') {
      parse_mapping(line) is some(mapping)
        and mapping.inode == program.inode
        and result == location_of(system.decode_file_name(mapping.shown))
    }
  }

  var mappings = maps.split('\n').filter_map(line => parse_mapping(line))
  mappings.retain(mapping => mapping.inode == program.inode)

  // Some file systems, such as btrfs, show another device here than they give for the file.
  device = format_device(program.device)
  if mappings.any(mapping => mapping.device == device) {
    mappings.retain(mapping => mapping.device == device)
  }

  // The file has a line for each of its parts, and the ending may appear between two of them.
  shown = (mappings.last() else return :unreadable(:missing)).shown
  if mappings.all(
    mapping => mapping.shown == shown or mapping.shown == shown.strip_suffix(stale_ending)
  ) {
    location_of(system.decode_file_name(shown))
  } else {
    :unreadable(:ambiguous)
  }
}

// A line has addresses, permissions, an offset, a device and an inode, and then any file's path.
fn parse_mapping(line: [u8]) -> Mapping? {
  start = try line.find('/')
  [_, _, _, device, inode] = line[..start].words().list() else return none
  Mapping { device, inode: try inode.parse_digits(10), shown: line[start..] }
}

// Splits the number as major(3) and minor(3) do.
fn format_device(device: Int) -> Text {
  major = (device >> 8) & 0xfff
  minor = (device & 0xff) | ((device >> 12) & 0xfff00)
  "{major.hex(2)}:{minor.hex(2)}"
}

fn location_of(shown: Str) -> Reading<Location> {
  // Just one ending is taken off, and that's what makes it stale.
  claim if result is :known(location) {
    location.is_stale == shown.ends_with(" (deleted)")
      and shown == location.path + if location.is_stale { " (deleted)" } else { "" }
  }

  claim result is :known(_) or shown.contains(`\012`) or shown.starts_with("/memfd:")

  // Linux writes a line break like this, and also writes those four characters as they are.
  if shown.contains(`\012`) { return :unreadable(:ambiguous) }

  // A process chooses the label of a file in memory, so with a slash it could pass for any program.
  if shown.strip_prefix("/memfd:") is some(label) and label.has('/') {
    return :unreadable(:ambiguous)
  }

  :known(Location {
    path: shown.trim_suffix(stale_ending),
    is_stale: shown.ends_with(stale_ending),
  })
}
