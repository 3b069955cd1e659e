// Reads what's true of the whole machine: which boot this is, when it began and what's running.
import io
import unix
import ./stat_file { parse_stat }

pub data ForeignProc {}

// Returns the id of this boot. Fails if /proc belongs to another pid namespace, since its pids
// would then name other processes than those that this program's signals reach.
pub fn identify_boot() -> Text {
  own = parse_stat(io.read("/proc/self/stat"))
  if own?.pid != unix.Process.pid() { fail ForeignProc {} }
  io.read_text("/proc/sys/kernel/random/boot_id").trim()
}

pub fn list_pids() -> List<Int> {
  io.list_names("/proc").filter_map(name => name.parse_digits(10))
}

internal fn since_boot() -> Duration { 1us * (unix.Process.read_clock(:since_boot) / 1000) }
