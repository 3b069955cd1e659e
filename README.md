# sigplan

Selects Linux processes by their properties, writes a plan for you to review, and later signals only
those that are still the same and still match.

Build it with `stet release -o out/sigplan`, and put out/ on your PATH. Then try it in a shell:

    sleep 300 & sleep 3000 &
    sigplan plan --root $$ --out nap.plan 'program is sleep and arg is 300 and not active'
    cat nap.plan
    sigplan apply nap.plan

## Planning

`sigplan plan --root PID QUERY` looks at that process and all below it, and signals nothing.

| Option | |
|-|-|
| `--out FILE` | Saves the plan in a new file that only you can read. Without it, the plan is printed. |
| `--signal NAME` | The signal to plan, such as `HUP` or `9`. It's `TERM` by default. |
| `--watch TIME` | How long to watch, if the query asks about activity. It's 1s by default, and at least 100ms. |
| `--wait TIME` | How long `apply` is to wait for the targets to exit. It's at least 100ms. Without it, there's no wait. |
| `--then SIGNAL` | A second signal, for targets that are still running after the wait. It needs `--wait`. |

The query is one argument. It joins these tests with parentheses, `not`, `and` and `or`, which bind
in that order. Quote a value that has spaces or any of `()<>"'`.

| Test | True if |
|-|-|
| `age > 2h`, `age < 30s` | It started that long ago. |
| `folder is DIR`, `folder under DIR` | Its working folder is DIR, or for `under`, DIR or below it. |
| `arg is TEXT` | One whole word of its command line, which may be the first, is exactly TEXT. |
| `arg like PATTERN` | The same, with `*` and `?` as wildcards. |
| `program is NAME`, `program is PATH` | The file that it runs has that whole name or path. Links are resolved, so `python3` may really be `python3.11`. A script's program is its interpreter, so name a script with `arg`. |
| `stale` | The file that it runs has been deleted, or a new one has been moved over it. |
| `pid is N` | It has that process id. |
| `active` | Any of its threads ran, or was waiting to, while it was watched. Its children don't count. |
| `cpu > 50%`, `cpu < 5%` | It used that share of one core while it was watched. |
| `parent TEST`, `ancestor TEST` | Its parent, or any process above it in the tree, passes TEST, as in `parent (program is make and age > 1h)`. |

A test of something that can't be read, such as another user's folder, is *unknown*, and so is its
negation. `unknown or yes` is yes, and `unknown and no` is no. Only yes is a match.

`plan` refuses these tests wherever they stand, since they can never be true and their negations would
match everything. Links are followed first.
- A path that leads nowhere.
- `folder is` or `folder under` with something that isn't a folder.
- `program is PATH` with something that isn't a regular file, or with a file that begins `#!`. A file
  that can't be read is accepted.
- `program is ""`.

A process can choose its name, so that never makes `program is` match. But where its file has another
name, `program is NAME` is unknown if NAME is the name that the plan shows for it, if the first word
of its command line is NAME or ends with `/NAME`, or if its command line can't be read. So
`not program is python3` spares a process that was started as python3, though it runs python3.11.

That also spares a script that's run directly and names its interpreter, as with `#!/bin/bash`,
since the kernel names the process after it. But `not program is backup.sh` **doesn't spare** a
script that begins `#!/usr/bin/env bash`, one that's run as `bash backup.sh`, or one whose name is
over 15 bytes, where the kernel cuts it. Spare those with `arg`, as in `not arg like *backup.sh`.

### After an upgrade

Linux shows a deleted or replaced program as `/usr/sbin/web (deleted)`, and so do a plan's comments.
Such a process is `stale`, and `program is` judges the path without that ending. So `program is web`
chooses old and new workers alike, even if the upgrade comes before `apply` or during its wait, and
`program is web and stale` chooses just the old ones. Ask for a removed program by its name.

**The path isn't looked up again, even for a process in a container.** So `program is /usr/sbin/web`
also matches a stale process whose /usr/sbin/web was its container's, and never yours.

- A file that was only renamed isn't stale, and has its new path. So if an upgrade renames web to
  web.old and then deletes that, the program is web.old.
- A file that's really named `web (deleted)` keeps that whole name, and isn't stale until it's
  deleted. A deleted web with a hard link of just that name looks the same.
- A program that's run from memory (`memfd_create`) is stale, with the path `/memfd:LABEL`. If the
  label has a slash, the path is unknown, since a process could choose `x/web` to pass for web.
- A stale path is read from /proc/PID/maps. It's unknown if it has a line break or `\012`, which look
  alike there, or if the process has unmapped its file or has mapped it under two names.
- It's also unknown if the file has another hard link, and you may not search the folder that it was
  in, since the ending could then be part of its name.

## Reviewing

The plan is plain text. After the query, it has an entry for each match and each near miss:

    target 812 sleep started 101225 device 65024 inode 247766 stack 140727812444576
    #   command  sleep 300
    #   program  /usr/bin/sleep
    #   folder   /home/ann
    #   age      1.01s
    #   parent   790 bash
    #   yes      program is sleep  (it runs /usr/bin/sleep)
    #   yes      arg is 300  (it has sleep 300)
    #   yes      not active  (it didn't run in 1s)

    # near miss 813 sleep: it would match if one test came out differently
    #   ...
    #   no       arg is 300  (it has sleep 3000)

To spare a process, delete its `target` line or put `#` before it. A near miss is never signaled.
It's a process that's one test away, or whose answer is unknown, or that matches but is spared:
process 1, those that sigplan is running under, and any whose program can't be read.

An entry that's stopped, by a signal or a debugger, has one more comment after its `age`:

    #   state    stopped, so it can't act on a signal until it's continued

If any targets are, a line such as `# 2 of the targets are stopped.` follows the plan's summary. Being
stopped is no test and no change, and `apply` sends just the plan's signals. So `--then KILL` would
end such a job before it could save its work. `--wait 1s --then CONT` lets it act on TERM, unless a
debugger is holding it.

`--wait` and `--then` become lines such as `wait 10s` and `then KILL`, in that order, between `watch`
and `where`. You can edit, add or strike out either, but `then` needs `wait`.

## Applying

`sigplan apply PLAN` checks each target afresh, and prints a line for it:

| | |
|-|-|
| `signaled` | The signal was sent. Unless the plan has a `wait`, sigplan doesn't see what it does. |
| `gone` | It has exited, or is exiting. |
| `changed` | It was skipped, for the reason given: its start time or program differs, it can't be found in the tree, it no longer matches, or that can't be told. |
| `failed` | The kernel refused the signal. |
| `untried` | sigplan was interrupted before it reached this entry, which was sent nothing. |

The exit code is 1 if any entry was `changed` or `failed`, or is still running after a wait, 2 for a
mistake or an error before any signal, 3 if output was lost, and otherwise 0.

A process whose main thread has ended still runs while any other thread does. Where Linux doesn't
show whether it's exiting, sigplan looks again for about 50 ms, and then takes it to be exiting just
if its main thread was killed. An exec by another thread kills the main one too, so one that stalls
for that long is `gone`. And a process that its main thread ends can be `changed`, if another thread
stalls in the instant of taking its kill.

A target that has done an exec is running another program, even if the file and the name are the
same, as when one script execs another. One that has only rewritten its command line is not. sigplan
tells by `stack`, the address at which the process's stack begins, which Linux picks at random in
each exec. It can miss an exec if that address repeats, which is rare unless address randomization
is off (`setarch -R`, a debugger, or `kernel.randomize_va_space=0`). Then the file and the name
decide. So they do if the `target` line has no `stack`, because an earlier version wrote it or the
kernel showed none.

Once it has read the plan, `apply` answers INT (Ctrl-C), TERM or HUP by starting no further entry and
printing the whole report. It then ends by that signal. During the watch, that leaves every entry
untried. A second Ctrl-C may still lose the report, and so may a stuck reader, which is given 5 s.

Ctrl-Z suspends the watch and the waits. It's **ignored** while either signal is being sent, and
while the tree is being read for the first, so it never comes between an entry's check and its
signal. STOP can still come between them, and so can TTIN and TTOU, which sigplan doesn't catch.

From Linux 5.3, a signal can't reach a process that reuses the pid after the check. But Linux can't
check and signal in one step, so a process that execs in the instant between them still gets it.

### Waiting and following up

With `wait`, `apply` then waits until every signaled target has exited, or that long has passed since
the last signal. A target has exited once all its threads have finished exiting, as a zombie's have,
or another process has its pid. Otherwise it's still running, even if it has done an exec, can't be
read, or is exiting and so may still hold its memory and its ports.

Within the same time, that wait also lasts until each `gone` entry has finished exiting. One that
outlasts it is still just `gone`, and doesn't change the exit code.

With `then`, each target that's still running is checked again, in the plan's order, and is sent the
second signal if it passes. There's then one more wait, for those that were sent it. A target's place
in the tree, its ancestors and its activity stay as they were read before the first signal. So a
worker that was orphaned gets the second signal, but one that has done an exec or no longer matches
doesn't. Nor does one that's exiting, or a child that was started meanwhile.

The report comes at the end, and says how each signaled process then stands:

    signaled 811 master: exited
    signaled 812 worker: exited after SIGKILL
    signaled 813 worker: still running after SIGKILL
    signaled 814 worker: still running, not sent SIGKILL: it no longer matches
    signaled 815 worker: still running, not sent SIGKILL: it's exiting
    gone     816 worker
    SIGTERM: 5 signaled, 1 gone, 0 changed
    2 exited, 3 still running, 2 sent SIGKILL

An interrupt ends either wait at once, and no further entry is started for either signal. A running
target that it keeps from the second signal has the reason `interrupted`.

## What's proved, and what's only tested

### Proved

Matching:
- Each test, and `and`, `or`, `not`, `parent` and `ancestor`, answers as described above for what
  was read. What `*` and `?` match is left to the glob library, and is only tested.
- Part of a name never matches: `arg`, `program` and `folder` compare whole words and names, so
  /srv/app-old isn't under /srv/app. That includes `arg like`, if its pattern has no `*`, `?` or
  `\`.
- Whether `program is` matches depends only on the path that was read for the process's file. Another
  hard link to that file is another path, so negating one doesn't spare the other.
- `not program is NAME` never matches a process that goes by NAME, or whose command line can't be
  read.
- `program is` gives the same answer for a path whether or not it's stale. A stale path is one that
  /proc/PID/maps shows for the program's inode, less one ` (deleted)`.
- A match never depends on what couldn't be read, of the process or of its ancestors.
- A folder, program or command line that couldn't be read is unknown. A command line is cut into
  words at its NULs and nowhere else.

The tree:
- Every process in the tree but the root has its parent in the tree, and that parent is no younger.
  `parent` and `ancestor` follow those parents, as far as the root.
- The processes that sigplan is running under are spared, up to the first that can't be read.
- Each process that's left out because it can't be read is counted. Showing that count in the plan is
  only tested.

Planning:
- Making a plan signals nothing.
- The plan that's saved or printed has a `target` line for each process that was found in the tree,
  matches and needn't be spared, and for no other. Nothing in a name, a folder or an argument can
  add such a line or hide one.

Applying:
- The entries are just the file's `target` lines that weren't struck out, in order, and each has the
  pid that its line shows. No pid is there twice.
- Every signal goes to a pid and start time that the plan lists, and a target's first is the plan's
  `signal`. A plan from another boot signals nothing.
- Just before each signal, the process is read again. It has to have the planned start time, file,
  name and any `stack`, be in the tree, match the query, and not be one that sigplan is running
  under. If it passes, the signal is tried. Its place in the tree, its ancestors and its activity
  are read earlier in the same run.
- sigplan asks for Ctrl-Z to be ignored from before that reading until after the signal, first or
  second.
- sigplan checks for an interrupt before each entry, and starts none after it has seen one. Only the
  entries that it didn't start are `untried`. Each other is handled once for the first signal.
- The report has a line for every entry, with its pid and its own outcome: `signaled` if the kernel
  accepted the first signal, `failed` if the kernel refused it, `gone` if the process was seen to be
  gone, and otherwise `changed`.
- A `changed` entry really failed the check that's named. But "it's running another program" only
  means that its file, name or `stack` differs, so it's also said of a process that renamed itself.
- After reading a process, sigplan checks again whether it's gone. One that's missing from /proc is
  only `gone` if the kernel agrees.
- If the report is printed and there was no interrupt, the exit code is 1 if an entry was `changed`
  or `failed` or the wait left something running, and otherwise 0.
- The only error that can follow a signal is lost output. A crash isn't ruled out, and would lose the
  report.

Waiting and following up:
- A second signal is the one that was read as the plan's `then`. It goes only to a target that was
  sent the first, at most once, and only when the whole wait has passed since the last first signal.
- Every target that outlasts the wait is checked for it, and is tried if it passes, unless sigplan
  is interrupted. Once it has seen an interrupt, it starts no entry for either signal.
- A signaled target's line says `exited` only if it had disappeared, its main thread was seen to have
  finished exiting, or another process was seen to have its pid. Otherwise it says `still running`,
  as it does if the process can't be read. If it had other threads, a search had to find that they'd
  finished too, and that search is only tested.
- If the signaled targets all exit in the first wait, the `gone` entries are then waited for, to the
  same deadline.
- A plan without `wait` has no wait and no second signal.

**`gone` doesn't mean that a process has finished exiting.** What's proved is that it had disappeared,
or that its main thread had begun to exit. That its other threads are ending too is only tested.
Without a `wait`, it may still hold its memory and its ports for a moment after `apply` returns.

### Checked on every run

Before a plan is saved or printed, it's read back, and has to give the same query, signals, wait,
root and targets that were meant.

### Only tested

The proofs take what the kernel returns as given, and stop at these jobs:
- Reading a signal's name and a query's text, resolving its paths, and refusing tests that can never
  be true. Resolving is proved to change nothing else.
- Reading a plan's header, with its `wait` and `then`, and the start time and program in a `target`
  line.
- Choosing the files in /proc, reading the fields of a stat file, and working out age and activity.
- Noticing that a program has been deleted, telling Linux's ending from part of a name, and finding
  the program's line among the mappings. So that a match outlasts an upgrade rests on tests too.
- Telling an exec by the stack's address, which rests on what Linux does.
- Telling whether a process that has several threads is exiting, or has finished. They can't all be
  read at one instant, so those that are seen have to make up the kernel's own count of them.
- Finding every process. The search of a listing is proved to miss no descendant, but making that
  listing and then reading each descendant are only tested.
- Ending a wait promptly, and reporting a target that has exited as such.
- That Ctrl-Z is really ignored, that it's also ignored while the tree is read, and that it suspends
  the watch and the waits.
- Catching an interrupt, cutting the watch short, and ending by the signal.
- Finding near misses and stopped processes, and the wording of a plan's comments and of the report's reasons and totals,
  and of what a line says about the second signal.

The tests use a fake /proc. One compares both commands with a plain model, on generated trees,
queries and changes, and others make each read fail, or make an exit, an upgrade, an interrupt or
Ctrl-Z come before each read. The scripts in test/ use real processes, and threads.sh needs a C
compiler. Denied access, `hidepid` and containers are only tested on the fake.
