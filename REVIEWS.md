# Reviews

## 2027-01-07, of 12e82b2

I ran the built program on real processes, and found four small bugs. None of them sends a signal
that shouldn't be sent.

What I tried:
- About 3,500 queries on processes with random odd names, folders and arguments, on ext4 and tmpfs,
  before and after their programs and folders were deleted or replaced.
- Paths and plans reached through links, a plan cut at every byte, doubled or given CRLF, `plan` piped
  into `apply`, two `apply`s at once, interrupts, a full disk and few descriptors.
- The edges of times, signals and nesting, 14,000 tests in a query, 130,000 arguments, 3,000 threads,
  a tree 4,000 deep, and access denied for want of capabilities.

I couldn't try containers, `hidepid` or other users, and didn't try a reused pid.

### Bugs, worst first

1. **A worker that's exiting is sometimes reported as `changed`, and `apply` exits with 1.**
   - Input: a C master forks 40 workers. In each, the main thread and 8 others `pause()`, and one more
     calls `exit(0)` when a pipe from the master closes. Plan `age > 0s` with the master as the root,
     and apply it, so that the master's TERM sets the workers exiting.
   - Right: each worker is `signaled` or `gone`, and the exit code is 0. README.md says that `gone`
     means "It has exited, or is exiting", and nothing else happened to them.
   - Seen: `changed  PID mt: its program can't be read` for one worker, and exit code 1, in 3 of 1,300
     such runs on 4 cores. It didn't happen in 300 runs with the workers on one core.
2. **With one `ancestor` inside another, `plan` takes minutes on a very deep tree.**
   - Input: a chain of 2,500 processes, each the parent of the next, as a runaway recursive script
     leaves, and `not ancestor (program is make and ancestor program is sshd)`.
   - Right: a second or two. `apply` checks that same plan in 1.1 s, and planning
     `not ancestor program is make` takes 1.2 s, for a plan of the same size.
   - Seen: 132 s, or 9 s at a depth of 1,000.
3. **A deleted program stops matching if it has another hard link, and its path has `..` next to a
   backslash.**
   - Input: run `'a..\b/web'`, which has a hard link elsewhere. Plan `program is web`, delete
     `'a..\b/web'`, and apply. The folders `'..\a'` and `'a\..'` also make it unknown, but `'a\b'`
     doesn't.
   - Right: `signaled`, by rule 11 in NOTES.md. The folder can be searched, so none of README.md's
     limits applies.
   - Seen: `changed  PID web: whether it still matches is unknown`, and advice on standard error to
     edit package.stet. A new plan calls the program `unreadable: access was denied`.
4. **A plan says `access was denied` where it wasn't.**
   - Input: as root, plan `program is NAME` for a process whose main thread has called `pthread_exit`
     while another runs. Or plan for one whose folder and program have paths of over 4,096 bytes.
   - Right: unknown, but for a true reason. For the first, Linux says that there's no such file.
   - Seen: `unreadable: access was denied`, which sends the operator looking for more privilege.

### For the owner to decide

These look deliberate, or could fairly be wanted, but could hurt. I saw each one.

- **`exited` can come while the target still holds its port.** NOTES.md counts a process as gone once
  it has begun to exit. After `apply` had waited and returned 0, a server's port couldn't be bound for
  another 45 ms if it had 1 GB of memory, or 200 ms with 4 GB, in 10 runs of 10. So
  `sigplan apply stop.plan && start-server` can fail. Should a wait last until the exit is complete?
- **A negation can target what it was meant to spare:**
  - `not program is /usr/bin/perl` targets a process that was started as perl5.36.0, which Debian
    makes a hard link to that same file. README.md says just "Links are resolved".
  - After an upgrade, `not program is bin/web` targets the old workers if their file was renamed to
    web.old before it was deleted, or if bin/web is a symbolic link that now leads to a new version.
  - `not arg is --keep` targets a process that has rewritten its command line as the one word
    `worker --keep`.
  - `not program is backup.sh` targets that script if it begins `#!/usr/bin/env bash`.
  - `not ancestor program is bash` matches under a bash that's above the root.
- **A worker that retitles itself escapes the second signal.** A Perl worker that answers TERM with
  `$0 = "worker: draining"` gets `not sent SIGKILL: it's running another program`, though it did no
  exec. That sets its name as well as its command line, and NOTES.md counts a new name as a change.
- **Under `setarch -R`, an exec can be missed.** `python3 a.py` did an exec of `python3 b.py` after the
  plan was made, and was signaled. README.md gives this limit, but neither the plan nor the report
  warns of it.
