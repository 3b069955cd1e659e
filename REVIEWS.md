# Reviews

## 2027-01-07, of 12e82b2

I ran the built program on real processes, and found four small bugs. None of them sends a signal
that shouldn't be sent.

What I tried:
- About 3,500 queries on processes with random odd names, folders and arguments, on ext4 and tmpfs,
  before and after their programs and folders were deleted or replaced.
- Paths and plans reached through links, a plan cut at every byte, doubled or given CRLF, `plan` piped
  into `apply`, two `apply`s at once, interrupts, a full disk and few descriptors.
- The edges of times, signals and nesting, 14,000 tests in a query, 130,000 arguments, 3,000 threads,
  a tree 4,000 deep, and access denied for want of capabilities.

I couldn't try containers, `hidepid` or other users, and didn't try a reused pid.

### Bugs, worst first

1. **A worker that's exiting is sometimes reported as `changed`, and `apply` exits with 1.**
   - Input: a C master forks 40 workers. In each, the main thread and 8 others `pause()`, and one more
     calls `exit(0)` when a pipe from the master closes. Plan `age > 0s` with the master as the root,
     and apply it, so that the master's TERM sets the workers exiting.
   - Right: each worker is `signaled` or `gone`, and the exit code is 0. README.md says that `gone`
     means "It has exited, or is exiting", and nothing else happened to them.
   - Seen: `changed  PID mt: its program can't be read` for one worker, and exit code 1, in 3 of 1,300
     such runs on 4 cores. It didn't happen in 300 runs with the workers on one core.
2. **With one `ancestor` inside another, `plan` takes minutes on a very deep tree.**
   - Input: a chain of 2,500 processes, each the parent of the next, as a runaway recursive script
     leaves, and `not ancestor (program is make and ancestor program is sshd)`.
   - Right: a second or two. `apply` checks that same plan in 1.1 s, and planning
     `not ancestor program is make` takes 1.2 s, for a plan of the same size.
   - Seen: 132 s, or 9 s at a depth of 1,000.
3. **A deleted program stops matching if it has another hard link, and its path has `..` next to a
   backslash.**
   - Input: run `'a..\b/web'`, which has a hard link elsewhere. Plan `program is web`, delete
     `'a..\b/web'`, and apply. The folders `'..\a'` and `'a\..'` also make it unknown, but `'a\b'`
     doesn't.
   - Right: `signaled`, by rule 11 in NOTES.md. The folder can be searched, so none of README.md's
     limits applies.
   - Seen: `changed  PID web: whether it still matches is unknown`, and advice on standard error to
     edit package.stet. A new plan calls the program `unreadable: access was denied`.
4. **A plan says `access was denied` where it wasn't.**
   - Input: as root, plan `program is NAME` for a process whose main thread has called `pthread_exit`
     while another runs. Or plan for one whose folder and program have paths of over 4,096 bytes.
   - Right: unknown, but for a true reason. For the first, Linux says that there's no such file.
   - Seen: `unreadable: access was denied`, which sends the operator looking for more privilege.

### For the owner to decide

These look deliberate, or could fairly be wanted, but could hurt. I saw each one.

- **`exited` can come while the target still holds its port.** NOTES.md counts a process as gone once
  it has begun to exit. After `apply` had waited and returned 0, a server's port couldn't be bound for
  another 45 ms if it had 1 GB of memory, or 200 ms with 4 GB, in 10 runs of 10. So
  `sigplan apply stop.plan && start-server` can fail. Should a wait last until the exit is complete?
- **A negation can target what it was meant to spare:**
  - `not program is /usr/bin/perl` targets a process that was started as perl5.36.0, which Debian
    makes a hard link to that same file. README.md says just "Links are resolved".
  - After an upgrade, `not program is bin/web` targets the old workers if their file was renamed to
    web.old before it was deleted, or if bin/web is a symbolic link that now leads to a new version.
  - `not arg is --keep` targets a process that has rewritten its command line as the one word
    `worker --keep`.
  - `not program is backup.sh` targets that script if it begins `#!/usr/bin/env bash`.
  - `not ancestor program is bash` matches under a bash that's above the root.
- **A worker that retitles itself escapes the second signal.** A Perl worker that answers TERM with
  `$0 = "worker: draining"` gets `not sent SIGKILL: it's running another program`, though it did no
  exec. That sets its name as well as its command line, and NOTES.md counts a new name as a change.
- **Under `setarch -R`, an exec can be missed.** `python3 a.py` did an exec of `python3 b.py` after the
  plan was made, and was signaled. README.md gives this limit, but neither the plan nor the report
  warns of it.

## 2027-01-07, of 83be7ed

The code is the same as in the review above, so its findings stand, and I looked elsewhere. I ran the
built program on real processes, and found one small bug.

What I tried:
- A pid that was really reused: a target's, before `apply` and during its wait, and the root's.
- Sending each signal that `plan` accepts, other than STOP, and applying to processes with odd names.
- Twelve ways to delete or replace a program, with and without another hard link, on ext4 and tmpfs,
  and 150 upgrades that raced with `apply`.
- Processes that nonstop exec, fork, start threads, change folder or change their mappings.
- Ctrl-Z, Ctrl-Backslash, `timeout`, closed standard streams, a wait of 10,000 years, and odd paths
  in a query and in `--out`.
- 10,000 targets with a watch and two signals, 1,000 tests on 1,000 processes, and long command lines
  that many processes share.

I couldn't try containers, `hidepid` or other users either.

### Bugs

1. **A running process is reported as `exited` or `gone` if its main thread has ended and its other
   threads are short-lived.**
   - Input: a C program in which each detached thread starts the next and returns. Its main thread
     waits for TERM with `sigwait`, and then calls `pthread_exit`. Plan `program is relay` with
     `--wait 1s --then KILL`, and apply.
   - Right: `still running` and exit code 1, by rule 10 in NOTES.md. That's the answer if each thread
     sleeps for 100 µs first. README.md says that new threads could hide a running one, but rule 10
     has no such limit, and here it's the usual result.
   - Seen: `signaled PID relay: exited` and exit code 0 in 20 runs of 20, or in 5 of 20 if each thread
     sleeps for 20 µs. The process ran on. With no sleep, applying the plan again said `gone` in 19
     of 20, and 199 of 200 new plans left out its child, with no warning.

### For the owner to decide

These look deliberate, or could fairly be wanted, but could hurt. I saw each one.

- **After Ctrl-Z and `fg`, `apply` can signal a process that has long been running another program.**
  I suspended it partway through 300 targets, had the rest exec `sleep`, and resumed it a second
  later. In 5 runs of 20, one `sleep` got TERM. README.md allows for an exec in "the instant" between
  a check and its signal, but here that instant lasts as long as the pause. Should an entry be checked
  again after one?
- **A stopped target gets KILL without a chance to act on TERM.** A Python job that saves its work on
  TERM was suspended, as by Ctrl-Z, so it matched `not active`. With `--wait 1s --then KILL` it
  `exited after SIGKILL`, and saved nothing. Nothing in the plan showed that it was stopped.
- **Ctrl-Backslash (QUIT) during a wait loses the whole report,** though signals have been sent, and
  prints a stack trace. README.md promises the report only for INT, TERM and HUP.
- **More queries that target what they were meant to spare:**
  - `not program is perl5` spares a process that was started through a link of that name, but targets
    it once it has set `$0 = "worker: idle"`. README.md says that such a query "spares a process that
    was started as python3", and servers often retitle themselves.
  - `not program is ./job.py` is accepted if that file has no `#!` and can't be executed, and targets
    `python3 job.py`.
  - `not arg like worker[12]` targets `worker1`, since brackets are literal.
  - `not program is sleep` targets a `sleep` that was started through ld-linux-x86-64.so.2.
  - `program is /usr/bin/rbash` targets a plain bash, since rbash is a link to it.
- **A plan leaves out a process whose parent is still exiting, and doesn't say so.** The root was a
  subreaper, so the child never left the tree. Just after TERM to a parent with 2 GB of memory, the
  child was neither a target nor a near miss, and an earlier plan called it `changed`, in 5 runs of 5.
  A plan made once the parent had gone had it again. NOTES.md gives this limit.
- **Long command lines make a plan too big to review.** A script that's given 5,000 file names and
  forks for each gives a plan of 500 MB for `pid is N`, which takes 2.4 GB of memory to make. A parent
  with 60,000 arguments and 200 children gives 250 MB for `parent arg is job`. Should comments shorten
  a command line?
