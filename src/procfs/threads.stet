// Asks what's true of all of a process's threads, which come and go while they're being read.
import io
import tasks
import ./failures { is_missing }
import ./stat_file { Stat, ThreadStat, parse_stat, read_stat }

// How many times a process's threads are searched, and how far apart, while it's unclear whether
// they're all ending.
const max_searches = 50
const search_interval = 1ms

// A main thread that exits before the others is a zombie, though its process still runs. If it was
// killed, another thread has begun an exit or an exec. Those look alike for a moment, and if it
// lasts, it's taken for an exit.
internal fn all_threads_ending(first: Stat) -> Bool {
  claim if result { first.thread.stage != :alive }
  claim if first.thread.stage != :alive and first.thread_count == 1 { result }

  var process = first
  for _ in 0..max_searches {
    if process.thread.stage == :alive { return false }
    if process.thread_count == 1 { return true }

    match search_threads(first.pid, thread => thread.is_killed or thread.stage != :alive) {
      :all_pass => return true
      :one_fails if not process.thread.is_killed => return false
      :one_fails | :unclear => _ = tasks.sleep(search_interval)
    }

    process = match read_stat(first.pid) {
      :found(again) if again.started == first.started => again
      :found(_) | :reaped => return true
      :hidden(_) => return false
    }
  }

  process.thread.is_killed
}

// The kernel stops counting any other thread once it has finished, unless a debugger holds it.
internal fn all_threads_finished(process: Stat) -> Bool {
  claim result
    == (process.thread.stage == :finished
      and (process.thread_count == 1 or search_threads returned :all_pass))

  process.thread.stage == :finished
    and (process.thread_count == 1
      or search_threads(process.pid, thread => thread.stage == :finished) == :all_pass)
}

// Only the threads that are alive count, since the main one may have ended. A debugger can stop
// some and not others.
internal fn all_threads_stopped(process: Stat) -> Bool {
  if process.thread_count == 1 { return process.thread.is_stopped }
  is_halted(process.thread) and search_threads(process.pid, is_halted) == :all_pass
}

fn is_halted(thread: ThreadStat) -> Bool { thread.is_stopped or thread.stage != :alive }

type Search = all_pass | one_fails | unclear

// Finds whether every thread passed when it was read. One that can't be read fails. If a thread
// can't stop passing, as it can't stop ending, there was also an instant at which all of them
// passed. That doesn't follow for `is_halted`, since a stopped thread can be continued.
fn search_threads(pid: Int, passes: fn(ThreadStat) -> Bool) -> Search {
  ids = io.list_names("/proc/{pid}/task") catch _ {
    return if failures.is_missing("/proc/{pid}") { :unclear } else { :one_fails }
  }

  var passed = List<Path>()
  for id in ids {
    folder: Path = "/proc/{pid}/task/{id}"

    // For the instant in which a thread takes its SIGKILL, it shows neither sign of being killed.
    if thread_passes(folder, passes) or thread_passes(folder, passes) {
      passed.push(folder)
    } else if not failures.is_missing(folder) {
      return :one_fails
    }
  }

  // The listing lacks any thread that started after it, so check it against the kernel's count. The
  // threads that passed before the count and still exist after it must add up to it.
  :found(process) = read_stat(pid) else return :unclear
  remaining = passed.count(folder => io.exists(folder) catch _ { false })

  // A count of 0 says nothing. Linux shows it if the main thread is released while its file is
  // being made, which also happens when another thread takes its place in an exec.
  if passes(process.thread) and 0 < process.thread_count <= remaining {
    :all_pass
  } else {
    :unclear
  }
}

fn thread_passes(folder: Path, passes: fn(ThreadStat) -> Bool) -> Bool {
  bytes = io.read("{folder}/stat") catch _ { return false }
  parse_stat(bytes) is some(found) and passes(found.thread)
}
