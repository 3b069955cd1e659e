# Notes

## Open questions
- If a plan has a `wait` but nothing was signaled, should `apply` wait for `gone` entries that are
  still exiting? For now it does, since a restart could otherwise find their port held.

## Rules that must always hold
1. Nothing is signaled unless it's in the plan that I reviewed, even if it matches now.
2. A process whose start time or program has changed isn't signaled. Any exec is a change of
   program, within the limit that README.md gives.
3. A process that no longer matches, or has left the tree, isn't signaled.
4. What can't be read never makes a process match, however I negate it.
5. Part of a name never matches, unless I wrote a wildcard.
6. Making a plan signals nothing, and no process can write itself into a plan.
7. Every entry is reported once, and as signaled just if its signal was sent, even when I interrupt.
8. A name that a process gives itself never makes `program is` match.
9. A second signal goes only to a target that was sent the first, at most once, after the whole
   wait, and only if the plan that I reviewed names that signal.
10. A process that's reported as exited has finished exiting. Doubt never gives `exited`.
11. A process that matches `program is` still matches after its file is deleted, or a new one is
    moved over it, within the limits that README.md gives.
12. Ctrl-Z never lets a signal reach a process that changed during the pause.

## Other rules
- An entry that passes every check can still be refused by the kernel. It's reported as `failed`,
  since it's neither signaled, gone nor changed.
- A near miss is a process in the tree that would match if one test came out differently, or whose
  answer is unknown, or that matches but has to be spared.
- The root belongs to its tree, so it can be a target.
- `ancestor` stops at the root, so `not ancestor program is sshd` matches in a tree that's wholly
  under sshd. The root's `parent` is unknown.
- The processes that sigplan is running under are spared only up to the first that can't be read, so
  one above that can be a target.
- Parentage and activity are read once, before the first signal, so that ending a parent doesn't
  spare its children. All else is read again just before each signal. Signals go in the plan's
  order, which has parents first, and the report is printed after the last, and after any wait.
- An entry that's being checked when an interrupt comes is finished, and so may be sent the signal
  that it was being checked for, whether that's the first or the second.
- Each wait is counted from the last signal that the kernel accepted. If it accepted no first
  signal, the first wait is counted from the start of the checks. If it accepted no second signal,
  there's no second wait.
- A target that isn't sent the second signal isn't waited for again, even if it's exiting, but it's
  reported as `exited` if it has exited by the end.
- With `wait`, the report has its last line even if nothing was signaled.
- `then` may name the same signal as `signal`.
- An earlier version's plan has its targets recognized as they were, but its query takes today's
  meaning.
- A signal that `apply` was started to ignore, as under `nohup`, is no interrupt. If it can't catch
  signals, for want of a thread or a descriptor, it still applies the plan, and one ends it at once.
- If the root has exited, every entry that's still running has left the tree. A process also isn't
  found in the tree if one above it exits, or can't be read, while the tree is being read.
- A program is the same if its file's device and inode, the kernel's name for the process and any
  `stack` that the plan gives are. So deleting or upgrading the file isn't a change, but a process
  that renames itself has changed. So has one that no longer shows a stack, as it's in an exec.
- A process is gone once its main thread is exiting and every other is exiting or being killed,
  though it may still be freeing its memory. So a zombie is gone. README.md has the rule for when
  Linux doesn't show that.
- A pid that another process has taken is reported as changed, or as gone if that happens between
  the start of its check and its signal.
- A process is stopped if all its threads that haven't ended are. So it isn't if a debugger holds
  only some, or if one can't be read. The count of stopped targets is in the plan alone, and not in
  the line that `--out` prints.
- A deleted folder has an unknown path.
- Where a program's path is unknown, so is `stale`.
- A process whose main thread has exited before its others has an unknown program, folder and
  command line, and so is never signaled. If the first signal leaves it that way, it's still
  running, and isn't sent the second.
- Paths in a query are resolved and checked only when the plan is made. `apply` refuses no test for
  being never true, and compares a path that's typed into a plan's `where` line just as it's
  spelled.
- `*` or `?` in an unquoted value is refused, except after `arg like`. Between double quotes, `\"`,
  `\\` and `\xNN` are escapes. Plans show control characters and invalid UTF-8 that way.
- In the pattern of `arg like`, a backslash makes the next character literal.
- A query that's nested over 1,000 deep is refused. A plan's `where` line may be 2,000 deep, since
  it adds parentheses wherever `and` meets `or`.
- With a query of one test, every process in the tree that fails it is a near miss.
- The activity of a process that starts during the watch is unknown. CPU time is counted in steps of
  10 ms, so in a watch of 1s, `cpu` can be off by about 2% of a core.
- A plan is refused whole if it's from another boot, has a line that isn't understood, or lists a
  pid twice. It doesn't expire, and applying it again signals again whatever still passes the
  checks.
- In a plan, a line's first word and a target's pid are unquoted, and each is followed by a space.
- A process that /proc lists but won't describe is left out of the tree, with all below it, and the
  plan says how many there were. One that /proc hides altogether (`hidepid=2`) isn't counted, and
  as a target it's reported as changed.
- Both commands refuse a /proc that belongs to another pid namespace.
