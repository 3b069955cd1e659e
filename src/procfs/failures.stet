// Tells why a read in /proc failed.
import io
import ../process { Reason }

// The kernel has several errors for a task that exits during a read, so look for its folder.
internal fn is_missing(folder: Path) -> Bool {
  not (io.exists(folder) catch _ { true })
}

internal fn reason_for(error: io.Error) -> Reason {
  match error.reason {
    :denied => :denied
    :missing => :missing
    else => :failed
  }
}
