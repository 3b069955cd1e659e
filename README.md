# sigplan

sigplan is for stopping Linux processes without killing the wrong one. You describe the processes by
their properties, such as their age, folder or arguments, and it writes a plan that explains each
match and each near miss. Once you've reviewed the plan, it signals only the listed processes that are
still the same and still match.

## A first run

Build it in this folder, and put it on your PATH:

    stet release -o out/sigplan
    export PATH="$PWD/out:$PATH"

These commands start two sleeps under your shell, plan to end just one, show the plan and apply it:

    cd "$(mktemp -d)"
    sleep 300 & sleep 3000 &
    sigplan plan --root $$ --out nap.plan 'program is sleep and arg is 300'
    cat nap.plan
    sigplan apply nap.plan

The last command prints a report like this one, with your own pid:

    signaled 812 sleep
    SIGTERM: 1 signaled, 0 gone, 0 changed

`sleep 3000` is still running, since part of a word never matches. End it with `kill $!`.

The next three sections explain each step. Before you rely on `not` to spare a process, also read the
[limits](#limits).

## Planning

`sigplan plan --root PID QUERY` looks at a tree, which is that process and all below it. It signals
nothing.

| Option | What it does |
|-|-|
| `--out FILE` | Saves the plan in a new file that only you can read. Without it, the plan is printed. |
| `--signal NAME` | The signal to plan, such as `HUP` or `9`. It's `TERM` by default. |
| `--watch TIME` | How long to watch, if the query asks about activity. It's 1s by default, and at least 100ms. |
| `--wait TIME` | How long `apply` is to wait for the targets to exit. It's at least 100ms. Without it, there's no wait. |
| `--then SIGNAL` | A second signal, for targets that are still running after the wait. It needs `--wait`. |

The query is one argument. It joins these tests with parentheses, `not`, `and` and `or`, which bind
in that order. Quote a value that has spaces or any of `()<>"'`.

| Test | It's true of a process if |
|-|-|
| `age > 2h`, `age < 30s` | It started that long ago. |
| `folder is DIR`, `folder under DIR` | Its working folder is DIR, or for `under`, DIR or below it. |
| `arg is TEXT` | One whole word of its command line, which may be the first, is exactly TEXT. |
| `arg like PATTERN` | The same, with `*` and `?` as wildcards. |
| `program is NAME`, `program is PATH` | The file that it runs has that whole name or path. Links are resolved, so `python3` may really be `python3.11`. A script's program is its interpreter, so name a script with `arg`. |
| `stale` | The file that it runs has been deleted, or a new one has been moved over it. |
| `pid is N` | It has that process id. |
| `active` | Any of its threads ran, or was waiting to, while it was watched. Its children don't count. |
| `cpu > 50%`, `cpu < 5%` | It used that share of one core while it was watched. |
| `parent TEST`, `ancestor TEST` | Its parent, or any process above it in the tree, passes TEST, as in `parent (program is make and age > 1h)`. |

A test of something that can't be read, such as another user's folder, is *unknown*, and so is its
negation. `unknown or yes` is yes, and `unknown and no` is no. Only yes is a match.

`plan` refuses a test that can never be true, wherever it stands, since its negation would match
everything. So once links are followed, these have to hold:
- A path has to lead somewhere.
- `folder is` and `folder under` need a folder.
- `program is PATH` needs a regular file that doesn't begin `#!`. A file that can't be read is
  accepted.
- `program is NAME` needs a name that isn't empty.

A process can choose its name, so that never makes `program is` match. But where its file has another
name, `program is NAME` is unknown if NAME is the name that the plan shows for it, if the first word
of its command line is NAME or ends with `/NAME`, or if its command line can't be read. So
`not program is python3` spares a process that runs python3.11, for as long as it goes by python3. It
also spares a script by its name, if that's run directly and names its interpreter, as with
`#!/bin/bash`.

After an upgrade, Linux shows a deleted or replaced program as `/usr/sbin/web (deleted)`, and so do a
plan's comments. Such a process is `stale`, and `program is` judges the path without that ending. So
`program is web` chooses old and new workers alike, even if the upgrade comes before `apply` or during
its wait, and `program is web and stale` chooses just the old ones. Ask for a removed program by its
name.

## Reviewing

The plan is plain text. After the query, it has an entry for each match and each near miss:

    target 812 sleep started 101225 device 65024 inode 247766 stack 140727812444576
    #   command  sleep 300
    #   program  /usr/bin/sleep
    #   folder   /home/ann
    #   age      1.01s
    #   parent   790 bash
    #   yes      program is sleep  (it runs /usr/bin/sleep)
    #   yes      arg is 300  (it has sleep 300)

    # near miss 813 sleep: it would match if one test came out differently
    #   ...
    #   no       arg is 300  (it has sleep 3000)

To spare a process, delete its `target` line or put `#` before it.

A near miss is never signaled. It's a process that would match if one test came out differently, so
with a query of one test, every process that fails it is one. So is a process whose answer is unknown,
or that matches but has to be spared. sigplan spares process 1, the processes that it's running under,
and any whose program can't be read.

An entry that's stopped, by a signal or a debugger, has one more comment after its `age`:

    #   state    stopped, so it can't act on a signal until it's continued

If any targets are, a line such as `# 2 of the targets are stopped.` follows the plan's summary. Being
stopped is no test and no change, and `apply` sends just the plan's signals. So `--then KILL` would
end such a job before it could save its work. `--wait 1s --then CONT` lets it act on TERM, unless a
debugger is holding it.

`--wait` and `--then` become lines such as `wait 10s` and `then KILL`, in that order, between `watch`
and `where`. You can edit, add or strike out either, but `then` needs `wait`.

## Applying

`sigplan apply PLAN` checks each target afresh, and signals it if it passes. Once it has finished, it
prints a line for each, which begins with one of these words:

| Word | What it means |
|-|-|
| `signaled` | The signal was sent. Unless the plan has a `wait`, sigplan doesn't see what it does. |
| `gone` | It has exited, or is exiting. |
| `changed` | It was skipped, for the reason given: its start time or program differs, it can't be found in the tree, it no longer matches, or that can't be told. |
| `failed` | The kernel refused the signal. |
| `untried` | sigplan was interrupted before it reached this entry, which was sent nothing. |

The exit code is 1 if any entry was `changed` or `failed`, or is still running after a wait, 2 for a
mistake or an error before any signal, 3 if output was lost, and otherwise 0.

A target is running another program if the kernel's name for it or its file's device and inode have
changed, or if it has done an exec, as when one script execs another. sigplan tells an exec by `stack`,
the address at which the process's stack begins, which Linux picks at random each time. Deleting or
upgrading the file is no change of program, and nor is rewriting just the command line.

Once it has read the plan, `apply` answers INT (Ctrl-C), TERM or HUP by starting no further entry and
printing the whole report. It then ends by that signal. During the watch, that leaves every entry
untried.

Ctrl-Z suspends the watch and the waits. It's **ignored** while either signal is being sent, and
while the tree is being read for the first, so it never comes between an entry's check and its
signal.

### Waiting and following up

With `wait`, `apply` then waits until every signaled target has exited, or that long has passed since
the last signal. A target has exited once all its threads have finished exiting, as a zombie's have,
or another process has its pid. Otherwise it's still running, even if it has done an exec, can't be
read, or is exiting and so may still hold its memory and its ports.

Within the same time, that wait also lasts until each `gone` entry has finished exiting. One that
outlasts it is still just `gone`, and doesn't change the exit code.

With `then`, each target that's still running is checked again, in the plan's order, and is sent the
second signal if it passes. There's then one more wait, for those that were sent it. A target's place
in the tree, its ancestors and its activity stay as they were read before the first signal. So a
worker that was orphaned gets the second signal, but one that has done an exec or no longer matches
doesn't. Nor does one that's exiting, or a child that was started meanwhile.

The report comes at the end, and says how each signaled process then stands:

    signaled 811 master: exited
    signaled 812 worker: exited after SIGKILL
    signaled 813 worker: still running after SIGKILL
    signaled 814 worker: still running, not sent SIGKILL: it no longer matches
    signaled 815 worker: still running, not sent SIGKILL: it's exiting
    gone     816 worker
    SIGTERM: 5 signaled, 1 gone, 0 changed
    2 exited, 3 still running, 2 sent SIGKILL

An interrupt ends either wait at once, and no further entry is started for either signal. A running
target that it keeps from the second signal has the reason `interrupted`.

## What's proved, and what's only tested

The compiler proves the rules in the first list for every input. The proofs take what the kernel
returns as given.

### Proved

**Matching**
- Each test, and `and`, `or`, `not`, `parent` and `ancestor`, answers as described above for what
  was read. What `*` and `?` match is left to the glob library, and is only tested.
- Part of a name never matches: `arg`, `program` and `folder` compare whole words and names, so
  /srv/app-old isn't under /srv/app. That includes `arg like`, if its pattern has no `*`, `?` or
  `\`.
- Whether `program is` matches depends only on the path that was read for the process's file.
- `not program is NAME` never matches a process that goes by NAME, or whose command line can't be
  read.
- `program is` gives the same answer for a path whether or not it's stale. A stale path is one that
  /proc/PID/maps shows for the program's inode, less one ` (deleted)`.
- A match never depends on what couldn't be read, of the process or of its ancestors.
- A folder, program or command line that couldn't be read is unknown. A command line is cut into
  words at its NULs and nowhere else.

**The tree**
- Every process in the tree but the root has its parent in the tree, and that parent is no younger.
  `parent` and `ancestor` follow those parents, as far as the root.
- The processes that sigplan is running under are spared, up to the first that can't be read.
- Each process that's left out because it can't be read is counted. Showing that count in the plan is
  only tested.

**Planning**
- Making a plan signals nothing.
- The plan that's saved or printed has a `target` line for each process that was found in the tree,
  matches and needn't be spared, and for no other. Nothing in a name, a folder or an argument can
  add such a line or hide one.

**Applying**
- The entries are just the file's `target` lines that weren't struck out, in order, and each has the
  pid that its line shows. No pid is there twice.
- Every signal goes to a pid and start time that the plan lists, and a target's first is the plan's
  `signal`. A plan from another boot signals nothing.
- Just before each signal, the process is read again. It has to have the planned start time, file,
  name and any `stack`, be in the tree, match the query, and not be one that sigplan is running
  under. If it passes, the signal is tried. Its place in the tree, its ancestors and its activity
  are read earlier in the same run.
- sigplan asks for Ctrl-Z to be ignored from before that reading until after the signal, first or
  second.
- sigplan checks for an interrupt before each entry, and starts none after it has seen one. Only the
  entries that it didn't start are `untried`. Each other is handled once for the first signal.
- The report has a line for every entry, with its pid and its own outcome: `signaled` if the kernel
  accepted the first signal, `failed` if the kernel refused it, `gone` if the process was seen to be
  gone, and otherwise `changed`.
- A `changed` entry really failed the check that's named. But "it's running another program" only
  means that its file, name or `stack` differs, so it's also said of a process that renamed itself.
- After reading a process, sigplan checks again whether it's gone. One that's missing from /proc is
  only `gone` if the kernel agrees.
- A `gone` process had disappeared or lost its pid to another, or its main thread had begun to exit.
  That its other threads are ending too is only tested.
- If the report is printed and there was no interrupt, the exit code is 1 if an entry was `changed`
  or `failed` or the wait left something running, and otherwise 0.
- The only error that can follow a signal is lost output. A crash isn't ruled out, and would lose the
  report.

**Waiting and following up**
- A second signal is the one that was read as the plan's `then`. It goes only to a target that was
  sent the first, at most once, and only when the whole wait has passed since the last first signal.
- Every target that outlasts the wait is checked for it, and is tried if it passes, unless sigplan
  is interrupted. Once it has seen an interrupt, it starts no entry for either signal.
- A signaled target's line says `exited` only if it had disappeared, its main thread was seen to have
  finished exiting, or another process was seen to have its pid. Otherwise it says `still running`,
  as it does if the process can't be read. If it had other threads, a search had to find that they'd
  finished too, and that search is only tested.
- If the signaled targets all exit in the first wait, the `gone` entries are then waited for, to the
  same deadline.
- A plan without `wait` has no wait and no second signal.

### Checked on every run

Before a plan is saved or printed, it's read back, and has to give the same query, signals, wait,
root and targets that were meant.

### Only tested

The proofs stop at these jobs, so only tests show that sigplan does them correctly:
- It reads a signal's name and a query's text, resolves the query's paths, and refuses tests that can
  never be true. Resolving is proved to change nothing else.
- It reads a plan's header, with its `wait` and `then`, and the start time and program in a `target`
  line.
- It chooses the files in /proc, reads the fields of a stat file, and works out age and activity.
- It notices that a program has been deleted, tells Linux's ending from part of a name, and finds the
  program's line among the mappings. So that a match outlasts an upgrade rests on tests too.
- It tells an exec by the stack's address, which rests on what Linux does.
- It tells whether a process that has several threads is exiting, or has finished. They can't all be
  read at one instant, so those that are seen have to make up the kernel's own count of them.
- It finds every process. The search of a listing is proved to miss no descendant, but making that
  listing and then reading each descendant are only tested.
- It ends a wait promptly, and reports a target that has exited as such.
- It really ignores Ctrl-Z, also while the tree is read, and lets it suspend the watch and the waits.
- It catches an interrupt, cuts the watch short, and ends by the signal.
- It finds near misses and stopped processes. It words a plan's comments, the report's reasons and
  totals, and what a line says about the second signal.

`stet prove` runs the proofs, and `stet test --scripts` runs the tests. Most tests use a fake /proc.
Those in src/end_to_end/ compare both commands with a plain model, on generated trees, queries and
changes. They also make reads fail, and make an exit, an upgrade, an interrupt or Ctrl-Z come before
each read. The scripts in test/ use real processes, and threads.sh needs a C compiler. Denied access,
`hidepid` and containers are only tested on the fake.

## Limits

### A negation may not spare what you meant
Look at the plan's targets, since each of these leaves a process among them:
- `not program is NAME` stops sparing a process that was started through a link called NAME once it
  retitles itself, as servers often do.
- `not program is backup.sh` doesn't spare a script that begins `#!/usr/bin/env bash`, one that's run
  as `bash backup.sh`, or one whose name is over 15 bytes, where the kernel cuts it. Spare those with
  `arg`, as in `not arg like *backup.sh`.
- `not program is ./job.py` is accepted if that script has no `#!`, but doesn't spare
  `python3 job.py`.
- `not program is sleep` doesn't spare a sleep that's run through the loader, ld-linux, since that is
  then its program.
- `not program is bin/web` doesn't spare old workers once bin/web is a link that leads to a new
  version.
- Another hard link to a file is another path, so negating one doesn't spare the other.
- `not arg is --keep` doesn't spare a process that has rewritten its command line as the one word
  `worker --keep`.
- Brackets in `arg like` are literal, so `not arg like worker[12]` doesn't spare worker1.

### Programs and their paths
- `program is /usr/bin/rbash` matches any bash, since rbash is a link to it.
- A stale path isn't looked up again, even for a process in a container. So `program is /usr/sbin/web`
  also matches a stale process whose /usr/sbin/web was its container's, and never yours.
- A file that was only renamed isn't stale, and has its new path. So if an upgrade renames web to
  web.old and then deletes that, the program is web.old.
- A file that's really named `web (deleted)` keeps that whole name, and isn't stale until it's
  deleted. A deleted web with a hard link of just that name looks the same.
- A program that's run from memory (`memfd_create`) is stale, with the path `/memfd:LABEL`. If the
  label has a slash, the path is unknown, since a process could choose `x/web` to pass for web.
- A stale path is read from /proc/PID/maps. It's unknown if it has a line break or `\012`, which look
  alike there, or if the process has unmapped its file or has mapped it under two names.
- A deleted program that has another hard link is unknown if you may not search the folder that it was
  in, since the ending could then be part of its name. It's also unknown if its path has `..` next to a
  backslash.

### Plans
- A process is left out of the tree while its parent, or any process above it, is exiting. The plan
  doesn't say so, and `apply` reports such a target as `changed`.
- The processes that sigplan is running under are spared only up to the first that can't be read, so
  one above that can be a target.
- A plan also says `access was denied` of a process whose main thread has ended, though more privilege
  wouldn't help.
- A query that has one `ancestor` inside another takes about 9 s to plan on a chain of 1,000 processes.
- Command lines are never shortened, so 1,000 forks with 5,000 arguments make a plan of 100 MB.

### Telling that a target has changed or gone
- sigplan can miss an exec if the stack's address repeats, which is rare unless address randomization
  is off (`setarch -R`, a debugger, or `kernel.randomize_va_space=0`). Then the file and the name
  decide. So they do if the `target` line has no `stack`, because an earlier version wrote it or the
  kernel showed none.
- A process that renames itself is taken to be running another program. So a worker that does that on
  TERM gets no second signal.
- From Linux 5.3, a signal can't reach a process that reuses the pid after the check. But Linux can't
  check and signal in one step, so a process that execs in the instant between them still gets it.
- STOP can suspend sigplan between an entry's check and its signal. So can TTIN and TTOU, which it
  doesn't catch.
- `gone` doesn't mean that a process has finished exiting. Without a `wait`, it may still hold its
  memory and its ports for a moment after `apply` returns.
- A process whose main thread has ended still runs while any other thread does. Where Linux doesn't
  show whether it's exiting, sigplan looks again for about 50 ms, and then takes it to be exiting just
  if its main thread was killed. An exec by another thread kills the main one too, so one that stalls
  for that long is `gone`. And a process that its main thread ends can be `changed`, if another thread
  stalls in the instant of taking its kill.

### Losing the report
- QUIT (Ctrl-Backslash) loses the report, even if signals have been sent.
- After an interrupt, a second Ctrl-C may lose it too, and so may a stuck reader, which is given 5 s.
