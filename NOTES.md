# Notes

## Rules that must always hold
1. Nothing is signaled unless it's in the plan that I reviewed, even if it matches now. Making a plan
   signals nothing, and no process can write itself into one.
2. A process isn't signaled if its start time or program has changed, if it no longer matches, or if
   it has left the tree, even if that happened while Ctrl-Z had `apply` suspended. Any exec is a
   change of program, within the limits that README.md gives.
3. What can't be read never makes a process match, however I negate it.
4. Part of a name never matches, unless I wrote a wildcard, and a name that a process gives itself
   never makes `program is` match.
5. A process that matches `program is` still matches after its file is deleted, or a new one is moved
   over it, within the limits that README.md gives.
6. A second signal goes only to a target that was sent the first, at most once, after the whole wait,
   and only if the plan that I reviewed names that signal.
7. Every entry is reported once, even when I interrupt. It's reported as signaled just if its signal
   was sent, and as exited only if it has finished exiting. Doubt never gives `exited`.

## Other rules

### Queries
- `ancestor` stops at the root, so `not ancestor program is sshd` matches in a tree that's wholly
  under sshd. The root's `parent` is unknown.
- These are unknown too: the path of a deleted folder, `stale` wherever the program's path is unknown,
  and the activity of a process that starts during the watch.
- A process whose main thread has ended before its others has an unknown program, folder and command
  line, and so is sent neither signal.
- CPU time is counted in steps of 10 ms, so in a watch of 1s, `cpu` can be off by about 2% of a core.
- `*` or `?` in an unquoted value is refused, except after `arg like`, in whose pattern a backslash
  makes the next character literal.
- Between double quotes, `\"`, `\\` and `\xNN` are escapes. Plans show control characters and invalid
  UTF-8 that way.
- A query that's nested over 1,000 deep is refused. A plan's `where` line may be 2,000 deep, since it
  adds parentheses wherever `and` meets `or`.

### The tree
- A process that /proc lists but won't describe is left out of the tree, with all below it, and the
  plan says how many there were. One that /proc hides altogether (`hidepid=2`) isn't counted, and as
  a target it's reported as `changed`.
- If the root has exited, every entry that's still running has left the tree. A process also isn't
  found in it if one above it exits while the tree is being read.
- A process is stopped if all its threads that haven't ended are. So it isn't if a debugger holds only
  some, or if one can't be read.
- Both commands refuse a /proc that belongs to another pid namespace.

### Plans
- A plan is refused whole if it's from another boot, has a line that isn't understood, or lists a pid
  twice. A line's first word and a target's pid have to be unquoted, and followed by a space.
- A plan doesn't expire, and applying it again signals again whatever still passes the checks.
- `apply` takes the `where` line as it's written, with today's meaning even if an earlier version
  wrote it. It resolves no path there, and refuses no test for being never true.
- `then` may name the same signal as `signal`.

### Applying
- Signals go in the plan's order, which has parents first. Parentage and activity are read once,
  before the first signal, so that ending a parent doesn't spare its children.
- A target that no longer shows a stack is in an exec, and so counts as running another program.
- A process is `gone` once its main thread is exiting and every other is exiting or being killed, so a
  zombie is gone. So is one whose pid another process takes between the start of its check and its
  signal.
- An entry that's being checked when an interrupt comes is finished, and so may be sent the signal
  that it was being checked for, whether that's the first or the second.
- A signal that `apply` was started to ignore, as under `nohup`, is no interrupt. If it can't catch
  signals, for want of a thread or a descriptor, it still applies the plan, and one ends it at once.

### Waiting
- Each wait is counted from the last signal that the kernel accepted. If it accepted no second signal,
  there's no second wait.
- If nothing was signaled, a plan with a `wait` still waits for its `gone` entries, counting from the
  start of the checks, and its report still has the last line.
- A target that isn't sent the second signal isn't waited for again, even if it's exiting, but it's
  reported as `exited` if it has exited by the end.
